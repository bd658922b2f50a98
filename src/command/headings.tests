// Which columns the command reads, and when it refuses a table for its headings.
import server/scenarios { CommandResult }
import /src/main { run_on }

test "a heading that's exactly the name wins over looser matches" with scenarios {
  table = "sample,from,to,Au(+),Au(-),Au\nS1,0,1,40,2,3.5\nS2,1,3,9,1.5,2\n"
  stdout = """
    New method: 1 stretch, score 4.50
    Old method: 1 stretch, score 4.50

    From    To  Length  Grade  Waste  Score
    0.00  3.00    3.00  2.500   0.00   4.50

    The methods agree.

    """
  expect run_on(table, "--cutoff 1 --grade Au --one-hole") == CommandResult { stdout }
}

test "--grade Au doesn't read the fine fraction, Au(-)" with scenarios {
  expect run_on("hole,from,to,Au (g/t),Au(-),Au(+)\nA,0,1,8,2,300\n", "--cutoff 1 --grade Au")
    == CommandResult { exit_code: 1, stderr: "best-intervals: line 1: no column is named Au\n" }
}

test "--grade ignores a hyphen that joins two words, but not a minus sign" with scenarios {
  table = "hole,from,to,Au(-) ppm,Au(+) ppm,Au-ppm\nA,0,1,2,300,8\n"
  stdout = """
    Hole A
    New method: 1 stretch, score 7.00
    Old method: 1 stretch, score 7.00

    From    To  Length  Grade  Waste  Score
    0.00  1.00    1.00  8.000   0.00   7.00

    The methods agree.

    """
  expect run_on(table, "--cutoff 1 --grade au_ppm") == CommandResult { stdout }
}

test "one column can't serve as two" with scenarios {
  (option, message) = each(
    ("--grade to", "column 3 ('to') can't be both to and grade"),
    ("--grade hole", "column 1 ('hole') can't be both hole and grade"),
    ("--hole from", "column 2 ('from') can't be both hole and from"),
  )
  expect run_on("hole,from,to,grade\nA,0,1,0.1\nA,1,2,0.2\n", "--cutoff 1 {option}")
    == CommandResult { exit_code: 1, stderr: "best-intervals: line 1: {message}\n" }
}

test "a blank heading matches no name" with scenarios {
  option = each("--grade", "--hole")
  (name, message) = each(("_", "no column is named _"), ("", "a blank name matches no column"))
  expect run_on(",hole,from,to,grade\n7,A,0,1,0.1\n", "--cutoff 1 {option}={name}")
    == CommandResult { exit_code: 1, stderr: "best-intervals: line 1: {message}\n" }
}

test "a table whose holes are under an unknown heading is refused" with scenarios {
  stderr = "best-intervals: line 1: no column is named hole. Use --hole COLUMN to say which has "
    + "the holes' names, or --one-hole if the table is one hole\n"
  expect run_on("Borehole,from,to,grade\nA,0,1,5\nB,1,2,5\n", "--cutoff 1")
    == CommandResult { exit_code: 1, stderr }
}

test "--hole names the holes' column, and a usual heading is then an ordinary one" with scenarios {
  table = """
    Hole No,dhid,from,to,grade
    A,7,0,1,5
    A,7,1,2,0.1
    B,7,0,1,0.2
    B,7,1,2,9
    B,7,2,3,4
    """
  stdout = """
    Hole A
    New method: 1 stretch, score 4.00
    Old method: 1 stretch, score 4.00

    From    To  Length  Grade  Waste  Score
    0.00  1.00    1.00  5.000   0.00   4.00

    The methods agree.

    Hole B
    New method: 1 stretch, score 11.00
    Old method: 1 stretch, score 11.00

    From    To  Length  Grade  Waste  Score
    1.00  3.00    2.00  6.500   0.00  11.00

    The methods agree.

    """
  expect run_on(table, "--cutoff 1 --hole hole_no") == CommandResult { stdout }
}

test "a table is refused if no column matches --hole" with scenarios {
  table = each("hole,from,to,grade\nA,0,1,5\n", "from,to,grade\n0,1,5\n")
  expect run_on(table, "--cutoff 1 --hole DDH")
    == CommandResult { exit_code: 1, stderr: "best-intervals: line 1: no column is named DDH\n" }
}

test "with --one-hole, a table is reported as if it had no other columns" with scenarios {
  plain = run_on("from,to,grade\n0,1,5\n1,2,5\n", "--cutoff 1")
  expect plain.stdout.starts_with("New method: 1 stretch,") and plain.stderr.is_empty()

  table = each("sample,from,to,grade\nS1,0,1,5\nS2,1,2,5\n", "from,to,grade\n0,1,5\n1,2,5\n")
  expect run_on(table, "--cutoff 1 --one-hole") == plain
}

test "--one-hole doesn't join the holes of a table that has a hole column" with scenarios {
  stdout = """
    Hole A
    New method: 1 stretch, score 4.00
    Old method: 1 stretch, score 4.00

    From    To  Length  Grade  Waste  Score
    0.00  1.00    1.00  5.000   0.00   4.00

    The methods agree.

    Hole B
    New method: 1 stretch, score 4.00
    Old method: 1 stretch, score 4.00

    From    To  Length  Grade  Waste  Score
    1.00  2.00    1.00  5.000   0.00   4.00

    The methods agree.

    """
  expect run_on("hole,from,to,grade\nA,0,1,5\nB,1,2,5\n", "--cutoff 1 --one-hole")
    == CommandResult { stdout }
}

test "--hole with --one-hole exits with 2" with scenarios {
  table = "Borehole,from,to,grade\nA,0,1,5\nB,1,2,5\n"
  outcome = run_on(table, "--cutoff 1 --hole Borehole --one-hole")
  expect outcome.exit_code == 2 and outcome.stdout.is_empty()
  expect outcome.stderr.contains("--hole and --one-hole can't both be given")
}
