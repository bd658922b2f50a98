// These tests run the real main, and the real Python, on a simulated machine. So do those in
// command/, which has a file for each subject.
import server/scenarios { CommandResult, run_command }
import ./drawn_table { DrawnTable }
import ./model { Small, SmallCap, SmallLimits, stretches_at }
import ./old_module { OldModule }
import ./printed

const example: [u8] = embed "../example/assays.csv"

pub fn run_on(table: [u8], options: Str) -> CommandResult {
  var outcome = CommandResult {}
  scenarios.run(main, autostart: false, () => {
    scenarios.write_file("in.csv", table)
    outcome = run_command("in.csv {options}")
  })

  outcome
}

test "the example in README.md" with scenarios {
  stdout = """
    Hole DH-01
    New method: 3 stretches, score 20.595
    Old method: 2 stretches, score 20.015

     From     To  Length  Grade  Waste   Score
    41.00  44.00    3.00  5.025   0.00  13.575
    46.00  48.20    2.20  1.781   0.00   2.820
    49.00  51.00    2.00  2.600   1.00   4.200

    Where they differ  Gain  Method   From     To  Length  Grade  Waste   Score
    41.00 to 48.20     0.58  new     41.00  44.00    3.00  5.025   0.00  13.575
                             new     46.00  48.20    2.20  1.781   0.00   2.820
                             old     41.00  48.20    7.20  2.696   2.00  15.815

    Hole DH-02
    New method: 1 stretch, score 2.125
    Old method: 1 stretch, score 2.125

     From     To  Length  Grade  Waste  Score
    11.00  13.50    2.50  1.350   0.00  2.125

    The methods agree.

    """
  stderr = """
    best-intervals: line 2: grade '<0.01' is beyond the assay's range, and counts as 0
    best-intervals: line 9: grade 'NR' isn't an assay, so the row is left out

    """
  expect run_on(example, "--grade au --cutoff 0.5 --min-length 2 --max-waste 3")
    == CommandResult { stdout, stderr }
}

test "the example of a cap and parts in README.md" with scenarios {
  beginning = """
    Hole DH-01
    New method: 1 stretch, score 15.815
    Old method: 1 stretch, score 15.815
    Without --max-stretches: 3 stretches, score 20.645

                From     To  Length  Grade  Waste   Score
               41.00  48.20    7.20  2.696   2.00  15.815
    including  42.50  44.00    1.50  6.850

    """
  expect run_on(example, "--grade au --cutoff 0.5 --max-stretches 1 --including 5").stdout
    .starts_with(beginning)
}

fn options_for(limits: Limits, including: Measure?, grade_places: GradePlaces?) -> Text {
  var options = "--cutoff {limits.cutoff} --min-length {limits.min_length}"
  if limits.max_waste is some(most) { options.add(" --max-waste {most}") }
  if limits.max_waste_run is some(most) { options.add(" --max-waste-run {most}") }
  if limits.max_stretches is some(cap) { options.add(" --max-stretches {cap}") }
  if including is some(grade) { options.add(" --including {grade}") }
  if grade_places is some(count) { options.add(" --grade-places {count}") }
  options
}

test "each hole of a drawn table is reported from its own rows, with every note" (
  seed: u64,
  small: SmallLimits,
  cap: SmallCap?,
  extra: Small?,
  grade_places: GradePlaces?,
) with scenarios {
  (drawn, limits) = (DrawnTable(seed), small.limits(cap))
  including = extra.map(count => model.tenths(small.cutoff + count + 1))
  outcome = run_on(drawn.text, options_for(limits, including, grade_places))
  expect outcome.exit_code == 0
  expect outcome.stderr == drawn.notes.map(note => "best-intervals: {note}\n").join("")

  reports = "\n{outcome.stdout}".split_text("\nHole ").list()[1..]
  expect reports.size == drawn.holes.size
  for at, hole in drawn.holes {
    text = "Hole {reports[at]}"
    printed.expect_report(text, hole.name, hole.samples, limits, including, grade_places)
  }
}

test "with no minimum length, the shortest sample is a stretch" with scenarios {
  expect run_on("from,to,grade\n0,1e-9,2\n", "--cutoff 1").stdout
    .starts_with("New method: 1 stretch, score 0.000000001\n")
}

test "each waste option sets its own limit" with scenarios {
  (option, count) = each(
    ("--max-waste 2", "1 stretch"),
    ("--max-waste 1", "0 stretches"),
    ("--max-waste-run 1", "1 stretch"),
    ("--max-waste-run 0.9", "0 stretches"),
  )
  table = "from,to,grade\n0,1,9\n1,2,0\n2,3,9\n3,4,0\n4,5,9\n"
  expect run_on(table, "--cutoff 1 --min-length 5 {option}").stdout
    .starts_with("New method: {count},")
}

test "stretches may touch, and each keeps the waste limits by itself" with scenarios {
  table = "from,to,grade\n0,1,9\n1,2,0\n2,3,0\n3,4,9\n"
  expect run_on(table, "--cutoff 1 --min-length 2 --max-waste-run 1").stdout
    .starts_with("New method: 2 stretches, score 14.00\n")
}

test "a mistake in any hole exits with 1, and reports no stretches" with scenarios {
  stderr = "best-intervals: line 3: 'high' isn't a grade\n"
  expect run_on("hole,from,to,grade\nA,0,1,5\nB,0,1,high\n", "--cutoff 1")
    == CommandResult { exit_code: 1, stderr }
}

test "a wrong option exits with 2" with scenarios {
  options = each("", "--cutoff -1", "--cutoff 0.0000000001", "--cutoff 1 --max-waste -1")
  outcome = run_on(example, "--grade au {options}")
  expect outcome.exit_code == 2 and outcome.stdout.is_empty()
}

test "a file that isn't UTF-8 exits with 2" with scenarios {
  outcome = run_on([0xff], "--cutoff 1")
  expect outcome.exit_code == 2 and outcome.stderr.contains("UTF-8")
}

test "an old selection that breaks the limits exits with 3" with scenarios {
  OldModule.grow.answer_next(stretches_at([(0, 1)]))
  stderr = "best-intervals: the old module's selection breaks the limits\n"
  expect run_on("from,to,grade\n0,1,0\n", "--cutoff 1") == CommandResult { exit_code: 3, stderr }
}

test "--max-stretches says what was given up, in each hole that had more" with scenarios {
  table = """
    hole,from,to,grade
    A,0,1,5
    A,1,2,0
    A,2,3,4
    A,3,4,0.5
    A,4,5,6
    A,5,6,0
    A,6,7,0
    A,7,8,0
    A,8,9,3
    A,9,10,0
    A,10,11,0
    A,11,12,0
    A,12,13,2
    B,0,1,3
    B,1,2,0
    B,2,3,4
    """
  stdout = """
    Hole A
    New method: 2 stretches, score 12.50
    Old method: 2 stretches, score 12.50
    Without --max-stretches: 5 stretches, score 15.00

    From    To  Length  Grade  Waste  Score
    0.00  5.00    5.00  3.100   2.00  10.50
    8.00  9.00    1.00  3.000   0.00   2.00

    The methods agree.

    Hole B
    New method: 2 stretches, score 5.00
    Old method: 1 stretch, score 4.00

    From    To  Length  Grade  Waste  Score
    0.00  1.00    1.00  3.000   0.00   2.00
    2.00  3.00    1.00  4.000   0.00   3.00

    Where they differ  Gain  Method  From    To  Length  Grade  Waste  Score
    0.00 to 3.00       1.00  new     0.00  1.00    1.00  3.000   0.00   2.00
                             new     2.00  3.00    1.00  4.000   0.00   3.00
                             old     0.00  3.00    3.00  2.333   1.00   4.00

    """
  expect run_on(table, "--cutoff 1 --max-waste-run 2 --max-stretches 2") == CommandResult { stdout }
}

test "giving up one place for another is a negative gain" with scenarios {
  table = """
    hole,from,to,grade
    A,0,1,4
    A,1,2,4
    A,2,3,0
    A,3,4,5
    A,4,5,0.5
    A,5,6,1.5
    A,7,8,8
    """
  stdout = """
    Hole A
    New method: 1 stretch, score 9.00
    Old method: 1 stretch, score 7.00
    Without --max-stretches: 4 stretches, score 17.50

    From    To  Length  Grade  Waste  Score
    0.00  4.00    4.00  3.250   1.00   9.00

    Where they differ   Gain  Method  From    To  Length  Grade  Waste  Score
    0.00 to 4.00        9.00  new     0.00  4.00    4.00  3.250   1.00   9.00
    7.00 to 8.00       -7.00  old     7.00  8.00    1.00  8.000   0.00   7.00

    """
  expect run_on(table, "--cutoff 1 --max-waste 1 --max-stretches 1") == CommandResult { stdout }
}

test "under a cap, the two methods break ties in their own ways" with scenarios {
  table = """
    hole,from,to,grade
    A,0,1,3
    A,2,3,3
    B,0,1,3
    B,2,3,2
    B,3,4,2
    """
  stdout = """
    Hole A
    New method: 1 stretch, score 2.00
    Old method: 1 stretch, score 2.00
    Without --max-stretches: 2 stretches, score 4.00

    From    To  Length  Grade  Waste  Score
    0.00  1.00    1.00  3.000   0.00   2.00

    The methods agree.

    Hole B
    New method: 1 stretch, score 2.00
    Old method: 1 stretch, score 2.00
    Without --max-stretches: 2 stretches, score 4.00

    From    To  Length  Grade  Waste  Score
    2.00  4.00    2.00  2.000   0.00   2.00

    Where they differ   Gain  Method  From    To  Length  Grade  Waste  Score
    0.00 to 1.00       -2.00  old     0.00  1.00    1.00  3.000   0.00   2.00
    2.00 to 4.00        2.00  new     2.00  4.00    2.00  2.000   0.00   2.00

    """
  expect run_on(table, "--cutoff 1 --max-stretches 1") == CommandResult { stdout }
}

test "--max-stretches takes a whole number from 1 to 100" with scenarios {
  table = "hole,from,to,grade\nA,0,1,2\nA,1,2,9\n"
  expect run_on(table, "--cutoff 1 --max-stretches {each(1, 100)}") == run_on(table, "--cutoff 1")

  outcome = run_on(table, "--cutoff 1 --max-stretches={each("0", "101", "-1", "1.5", "two", "")}")
  expect outcome.exit_code == 2 and outcome.stdout.is_empty()
}

test "--including adds a column only to a table that has a part" with scenarios {
  table = """
    hole,from,to,grade
    A,0,1,2
    A,1,1.5,40
    A,1.5,2.5,1.5
    A,2.5,3.5,5
    A,3.5,4.5,6
    A,4.5,5.5,2
    A,6.5,9.5,7
    B,0,1,2
    B,1,2,3
    B,2,3,4
    """
  stdout = """
    Hole A
    New method: 2 stretches, score 49.00
    Old method: 2 stretches, score 49.00

               From    To  Length   Grade  Waste  Score
               0.00  5.50    5.50   6.636   0.00  31.00
    including  1.00  1.50    0.50  40.000
    including  2.50  4.50    2.00   5.500
               6.50  9.50    3.00   7.000   0.00  18.00

    The methods agree.

    Hole B
    New method: 1 stretch, score 6.00
    Old method: 1 stretch, score 6.00

    From    To  Length  Grade  Waste  Score
    0.00  3.00    3.00  3.000   0.00   6.00

    The methods agree.

    """
  expect run_on(table, "--cutoff 1 --min-length 3 --including 5") == CommandResult { stdout }
}

test "the cap and the waste limits apply to each stretch's parts" with scenarios {
  table = """
    hole,from,to,grade
    A,0,1,2
    A,1,2,9
    A,2,3,4
    A,3,4,8
    A,4,5,3
    A,5,6,3
    A,6,7,7
    A,7,8,0
    A,8,9,2
    B,0,1,9
    B,1,2,4
    B,2,3,4
    B,3,4,8
    B,4,5,2
    """
  stdout = """
    Hole A
    New method: 1 stretch, score 29.00
    Old method: 1 stretch, score 29.00
    Without --max-stretches: 2 stretches, score 30.00

               From    To  Length  Grade  Waste  Score
               0.00  9.00    9.00  4.222   1.00  29.00
    including  1.00  4.00    3.00  7.000

    The methods agree.

    Hole B
    New method: 1 stretch, score 22.00
    Old method: 1 stretch, score 22.00

               From    To  Length  Grade  Waste  Score
               0.00  5.00    5.00  5.400   0.00  22.00
    including  0.00  1.00    1.00  9.000

    The methods agree.

    """
  expect run_on(table, "--cutoff 1 --max-waste-run 1 --max-stretches 1 --including 5")
    == CommandResult { stdout }
}

test "a part's grade never reads as below --including" with scenarios {
  table = """
    hole,from,to,grade
    A,0,1,1.624
    A,1,2,5.125
    A,2,4,5.1255
    """
  stdout = """
    Hole A
    New method: 1 stretch, score 13.00
    Old method: 1 stretch, score 13.00

               From    To  Length   Grade  Waste  Score
               0.00  4.00    4.00  4.250    0.00  13.00
    including  1.00  4.00    3.00  5.1253

    The methods agree.

    """
  expect run_on(table, "--cutoff 1 --including 5.125") == CommandResult { stdout }
}

test "--including takes a grade above the cutoff" with scenarios {
  table = "hole,from,to,grade\nA,0,1,2\nA,1,2,9\n"
  expect run_on(table, "--cutoff 1 --including 1.000000001") == run_on(table, "--cutoff 1")

  outcome = run_on(table, "--cutoff 1 --including={each("1", "0.5", "-5", "2e9", "rich", "")}")
  expect outcome.exit_code == 2 and outcome.stdout.is_empty()
}

test "--grade-places is for the stretches and both methods' rows" with scenarios {
  table = """
    from,to,grade
    41,42.5,3.2
    42.5,44,6.85
    44,46,0.21
    46,48.2,1.781
    50,52,3.5
    """
  stdout = """
    New method: 3 stretches, score 22.3932
    Old method: 2 stretches, score 21.8132

     From     To  Length  Grade  Waste    Score
    41.00  44.00    3.00   5.02   0.00  13.5750
    46.00  48.20    2.20   1.78   0.00   2.8182
    50.00  52.00    2.00   3.50   0.00   6.0000

    Where they differ  Gain  Method   From     To  Length  Grade  Waste    Score
    41.00 to 48.20     0.58  new     41.00  44.00    3.00   5.02   0.00  13.5750
                             new     46.00  48.20    2.20   1.78   0.00   2.8182
                             old     41.00  48.20    7.20   2.69   2.00  15.8132

    """
  expect run_on(table, "--cutoff 0.5 --grade-places 2") == CommandResult { stdout }
}

test "with no places, a grade has no point" with scenarios {
  table = """
    hole,from,to,Ag
    RC-7,10,11,45
    RC-7,11,12,310.9
    RC-7,12,13,12
    RC-7,13,15,99.9
    RC-8,0,1,30
    RC-8,1,2,4
    """
  stdout = """
    Hole RC-7
    New method: 2 stretches, score 435.70
    Old method: 1 stretch, score 417.70

     From     To  Length  Grade  Waste   Score
    10.00  12.00    2.00    177   0.00  295.90
    13.00  15.00    2.00     99   0.00  139.80

    Where they differ   Gain  Method   From     To  Length  Grade  Waste   Score
    10.00 to 15.00     18.00  new     10.00  12.00    2.00    177   0.00  295.90
                              new     13.00  15.00    2.00     99   0.00  139.80
                              old     10.00  15.00    5.00    113   1.00  417.70

    Hole RC-8
    New method: 1 stretch, score 0.00
    Old method: 1 stretch, score 0.00

    From    To  Length  Grade  Waste  Score
    0.00  1.00    1.00     30   0.00   0.00

    The methods agree.

    """
  expect run_on(table, "--grade Ag --cutoff 30 --grade-places 0") == CommandResult { stdout }
}

test "--grade-places works with a cap and parts" with scenarios {
  table = """
    from,to,grade
    0,1,0.9
    1,1.7,38.19
    1.7,3,0.2
    3,4,5.04
    4,5,1.3
    8,10,0.57
    12,13,0.51
    """
  stdout = """
    New method: 2 stretches, score 32.123
    Old method: 2 stretches, score 31.873
    Without --max-stretches: 4 stretches, score 32.273

               From    To  Length  Grade  Waste   Score
               0.00  1.70    1.70   16.2   0.00  26.783
    including  1.00  1.70    0.70   38.1
               3.00  5.00    2.00    3.1   0.00   5.340
    including  3.00  4.00    1.00    5.0

    Where they differ   Gain  Method  From     To  Length  Grade  Waste   Score
    0.00 to 5.00        0.39  new     0.00   1.70    1.70   16.2   0.00  26.783
                              new     3.00   5.00    2.00    3.1   0.00   5.340
                              old     0.00   5.00    5.00    6.8   1.30  31.733
    8.00 to 10.00      -0.14  old     8.00  10.00    2.00    0.5   0.00   0.140

    """
  expect run_on(table, "--cutoff 0.5 --max-stretches 2 --including 5 --grade-places 1")
    == CommandResult { stdout }
}

test "more places show more of the true grade" with scenarios {
  table = """
    from,to,grade
    0,1,2
    1,3,4
    5,6,1.25
    """
  stdout = """
    New method: 2 stretches, score 7.25
    Old method: 2 stretches, score 7.25

    From    To  Length    Grade  Waste  Score
    0.00  3.00    3.00  3.33333   0.00   7.00
    5.00  6.00    1.00  1.25000   0.00   0.25

    The methods agree.

    """
  expect run_on(table, "--cutoff 1 --grade-places 5") == CommandResult { stdout }
}

test "the most places are nine, for a part too" with scenarios {
  table = """
    from,to,grade
    0,1,1
    1,2,4
    2,4,9
    4,7,1
    """
  stdout = """
    New method: 1 stretch, score 22.50
    Old method: 1 stretch, score 22.50

               From    To  Length        Grade  Waste  Score
               0.00  7.00    7.00  3.714285714   0.00  22.50
    including  1.00  4.00    3.00  7.333333333

    The methods agree.

    """
  expect run_on(table, "--cutoff 0.5 --including 3.125 --grade-places 9")
    == CommandResult { stdout }
}

test "--grade-places takes a whole number from 0 to 9" with scenarios {
  count = each("10", "1.5", "-1", "two", "")
  outcome = run_on("from,to,grade\n0,1,2\n", "--cutoff 1 --grade-places={count}")
  expect outcome.exit_code == 2 and outcome.stdout.is_empty()
  expect outcome.stderr.contains("--grade-places")
}

test "the help has --grade-places" with scenarios {
  expect run_on("", "--help").stdout.contains("--grade-places N")
}

test "with too few places, a grade gets just enough not to read as below the cutoff"
    with scenarios {
  table = """
    hole,from,to,grade
    A,0,1,0.57
    A,2,3,2.696
    B,0,1,2.696
    """
  stdout = """
    Hole A
    New method: 2 stretches, score 2.266
    Old method: 2 stretches, score 2.266

    From    To  Length  Grade  Waste  Score
    0.00  1.00    1.00    0.5   0.00  0.070
    2.00  3.00    1.00    2     0.00  2.196

    The methods agree.

    Hole B
    New method: 1 stretch, score 2.196
    Old method: 1 stretch, score 2.196

    From    To  Length  Grade  Waste  Score
    0.00  1.00    1.00      2   0.00  2.196

    The methods agree.

    """
  expect run_on(table, "--cutoff 0.5 --grade-places 0") == CommandResult { stdout }
}

test "with too few places, a part's grade doesn't read as below --including" with scenarios {
  table = "from,to,grade\n0,1,2\n1,2,5.139\n"
  expect run_on(table, "--cutoff 1 --including 5.125 --grade-places 1").stdout.lines()[3..6] == [
    "           From    To  Length  Grade  Waste  Score",
    "           0.00  2.00    2.00   3.5    0.00  5.139",
    "including  1.00  2.00    1.00   5.13",
  ]
}

test "a grade isn't filled out with zeros to match one that needs more places" with scenarios {
  table = """
    hole,from,to,grade
    A,0,1,2.696
    A,2,3,0.27
    A,4,5,12.04
    A,5,6,0
    A,6,7,0.26
    """
  stdout = """
    Hole A
    New method: 4 stretches, score 14.266
    Old method: 3 stretches, score 14.016

    From    To  Length  Grade  Waste   Score
    0.00  1.00    1.00   2.6    0.00   2.446
    2.00  3.00    1.00   0.27   0.00   0.020
    4.00  5.00    1.00  12.0    0.00  11.790
    6.00  7.00    1.00   0.26   0.00   0.010

    Where they differ  Gain  Method  From    To  Length  Grade  Waste  Score
    4.00 to 7.00       0.25  new     4.00  5.00    1.00  12.0    0.00  11.79
                             new     6.00  7.00    1.00   0.26   0.00   0.01
                             old     4.00  7.00    3.00   4.1    1.00  11.55

    """
  expect run_on(table, "--cutoff 0.25 --grade-places 1") == CommandResult { stdout }
}

test "a grade with no point lines up with the others, and ends a part's line" with scenarios {
  table = """
    hole,from,to,grade
    A,0,1,9.87
    A,1,2,0.6
    A,3,4,0.57
    A,5,6,5.7
    A,6,7,1
    """
  stdout = """
    Hole A
    New method: 3 stretches, score 15.24
    Old method: 3 stretches, score 15.24

               From    To  Length  Grade  Waste  Score
               0.00  2.00    2.00    5     0.00   9.47
    including  0.00  1.00    1.00    9
               3.00  4.00    1.00    0.5   0.00   0.07
               5.00  7.00    2.00    3     0.00   5.70
    including  5.00  6.00    1.00    5.7

    The methods agree.

    """
  expect run_on(table, "--cutoff 0.5 --including 5.5 --grade-places 0") == CommandResult { stdout }
}

test "a part's grade isn't filled out to the places of a finer cutoff" with scenarios {
  table = "from,to,grade\n0,1,1\n1,2,9.87654\n"
  expect run_on(table, "--cutoff 0.125 --including 5").stdout.lines()[3..6] == [
    "           From    To  Length   Grade  Waste     Score",
    "           0.00  2.00    2.00  5.4382   0.00  10.62654",
    "including  1.00  2.00    1.00  9.876",
  ]
}
