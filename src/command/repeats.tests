// Which assay stands, of several for the same core.
import server/scenarios { CommandResult }
import /src/main { run_on }

test "a repeat's note gives both grades, and says which stands" with scenarios {
  table = "hole,from,to,grade,type\nA,0,1,8.5,STANDARD\nA,0,1,0.02,CORE\n"
  stdout = """
    Hole A
    New method: 1 stretch, score 7.50
    Old method: 1 stretch, score 7.50

    From    To  Length  Grade  Waste  Score
    0.00  1.00    1.00  8.500   0.00   7.50

    The methods agree.

    """
  stderr = "best-intervals: line 3: repeats line 2, so it's left out: "
    + "grade '8.5' stands, not '0.02'\n"
  expect run_on(table, "--cutoff 1") == CommandResult { stdout, stderr }
}

test "a re-assay replaces a reading that's above the range, in either order" with scenarios {
  (rows, note) = each(
    ("A,1,2,>10\nA,1,2,85.2\n", "line 3: repeats line 4"),
    ("A,1,2,85.2\nA,1,2,>10\n", "line 4: repeats line 3"),
  )
  stdout = """
    Hole A
    New method: 1 stretch, score 85.20
    Old method: 1 stretch, score 85.20

    From    To  Length   Grade  Waste  Score
    0.00  2.00    2.00  43.600   0.00  85.20

    The methods agree.

    """
  stderr = "best-intervals: {note}, so it's left out: grade '85.2' stands, not '>10'\n"
  expect run_on("hole,from,to,grade\nA,0,1,2\n{rows}", "--cutoff 1")
    == CommandResult { stdout, stderr }
}

test "a > reading gives way to a higher one or any other assay, and a < to none" with scenarios {
  table = """
    hole,from,to,grade
    A,0,1,>10
    A,0,1,>100
    A,0,1,>50
    A,1,2,<0.01
    A,1,2,7
    A,2,3,>10
    A,2,3,NS
    A,2,3,9.5
    A,2,3,12
    """
  stdout = """
    Hole A
    New method: 2 stretches, score 107.50
    Old method: 2 stretches, score 107.50

    From    To  Length    Grade  Waste  Score
    0.00  1.00    1.00  100.000   0.00  99.00
    2.00  3.00    1.00    9.500   0.00   8.50

    The methods agree.

    """
  stderr = """
    best-intervals: line 2: repeats line 3, so it's left out: grade '>100' stands, not '>10'
    best-intervals: line 3: grade '>100' is beyond the assay's range, and counts as 100
    best-intervals: line 4: repeats line 3, so it's left out: grade '>100' stands, not '>50'
    best-intervals: line 5: grade '<0.01' is beyond the assay's range, and counts as 0
    best-intervals: line 6: repeats line 5, so it's left out: grade '<0.01' stands, not '7'
    best-intervals: line 7: repeats line 9, so it's left out: grade '9.5' stands, not '>10'
    best-intervals: line 8: grade 'NS' isn't an assay, so the row is left out
    best-intervals: line 10: repeats line 9, so it's left out: grade '9.5' stands, not '12'

    """
  expect run_on(table, "--cutoff 1 --max-waste 0") == CommandResult { stdout, stderr }
}
