// These tests run the real main, and the real Python, on a simulated machine. So do those in
// command/, which has a file for each subject.
import server/scenarios { CommandResult, run_command }
import ./drawn_table { DrawnTable }
import ./model { Small, SmallCap, SmallLimits }
import ./printed

pub const example: [u8] = embed "../example/assays.csv"

pub fn run_on(table: [u8], options: Str) -> CommandResult {
  var outcome = CommandResult {}
  scenarios.run(main, autostart: false, () => {
    scenarios.write_file("in.csv", table)
    outcome = run_command("in.csv {options}")
  })

  outcome
}

test "the example in README.md" with scenarios {
  stdout = """
    Hole DH-01
    New method: 3 stretches, score 20.595
    Old method: 2 stretches, score 20.015

     From     To  Length  Grade  Waste   Score
    41.00  44.00    3.00  5.025   0.00  13.575
    46.00  48.20    2.20  1.781   0.00   2.820
    49.00  51.00    2.00  2.600   1.00   4.200

    Where they differ  Gain  Method   From     To  Length  Grade  Waste   Score
    41.00 to 48.20     0.58  new     41.00  44.00    3.00  5.025   0.00  13.575
                             new     46.00  48.20    2.20  1.781   0.00   2.820
                             old     41.00  48.20    7.20  2.696   2.00  15.815

    Hole DH-02
    New method: 1 stretch, score 2.125
    Old method: 1 stretch, score 2.125

     From     To  Length  Grade  Waste  Score
    11.00  13.50    2.50  1.350   0.00  2.125

    The methods agree.

    """
  stderr = """
    best-intervals: line 2: grade '<0.01' is beyond the assay's range, and counts as 0
    best-intervals: line 9: grade 'NR' isn't an assay, so the row is left out

    """
  expect run_on(example, "--grade au --cutoff 0.5 --min-length 2 --max-waste 3")
    == CommandResult { stdout, stderr }
}

test "the example of a cap and parts in README.md" with scenarios {
  beginning = """
    Hole DH-01
    New method: 1 stretch, score 15.815
    Old method: 1 stretch, score 15.815
    Without --max-stretches: 3 stretches, score 20.645

                From     To  Length  Grade  Waste   Score
               41.00  48.20    7.20  2.696   2.00  15.815
    including  42.50  44.00    1.50  6.850

    """
  expect run_on(example, "--grade au --cutoff 0.5 --max-stretches 1 --including 5").stdout
    .starts_with(beginning)
}

fn options_for(limits: Limits, including: Measure?, grade_places: GradePlaces?) -> Text {
  var options = "--cutoff {limits.cutoff} --min-length {limits.min_length}"
  if limits.max_waste is some(most) { options.add(" --max-waste {most}") }
  if limits.max_waste_run is some(most) { options.add(" --max-waste-run {most}") }
  if limits.max_stretches is some(cap) { options.add(" --max-stretches {cap}") }
  if including is some(grade) { options.add(" --including {grade}") }
  if grade_places is some(count) { options.add(" --grade-places {count}") }
  options
}

test "each hole of a drawn table is reported from its own rows, with every note" (
  seed: u64,
  small: SmallLimits,
  cap: SmallCap?,
  extra: Small?,
  grade_places: GradePlaces?,
) with scenarios {
  (drawn, limits) = (DrawnTable(seed), small.limits(cap))
  including = extra.map(count => model.tenths(small.cutoff + count + 1))
  outcome = run_on(drawn.text, options_for(limits, including, grade_places))
  expect outcome.exit_code == 0
  expect outcome.stderr == drawn.notes.map(note => "best-intervals: {note}\n").join("")

  reports = "\n{outcome.stdout}".split_text("\nHole ").list()[1..]
  expect reports.size == drawn.holes.size
  for at, hole in drawn.holes {
    text = "Hole {reports[at]}"
    printed.expect_report(text, hole.name, hole.samples, limits, including, grade_places)
  }
}
