// --including, which shows each stretch's rich parts.
import server/scenarios { CommandResult }
import /src/main { run_on }

test "--including takes a grade above the cutoff" with scenarios {
  table = "hole,from,to,grade\nA,0,1,2\nA,1,2,9\n"
  expect run_on(table, "--cutoff 1 --including 1.000000001") == run_on(table, "--cutoff 1")

  outcome = run_on(table, "--cutoff 1 --including={each("1", "0.5", "-5", "2e9", "rich", "")}")
  expect outcome.exit_code == 2 and outcome.stdout.is_empty()
}

test "--including adds a column only to a table that has a part" with scenarios {
  table = """
    hole,from,to,grade
    A,0,1,2
    A,1,1.5,40
    A,1.5,2.5,1.5
    A,2.5,3.5,5
    A,3.5,4.5,6
    A,4.5,5.5,2
    A,6.5,9.5,7
    B,0,1,2
    B,1,2,3
    B,2,3,4
    """
  stdout = """
    Hole A
    New method: 2 stretches, score 49.00
    Old method: 2 stretches, score 49.00

               From    To  Length   Grade  Waste  Score
               0.00  5.50    5.50   6.636   0.00  31.00
    including  1.00  1.50    0.50  40.000
    including  2.50  4.50    2.00   5.500
               6.50  9.50    3.00   7.000   0.00  18.00

    The methods agree.

    Hole B
    New method: 1 stretch, score 6.00
    Old method: 1 stretch, score 6.00

    From    To  Length  Grade  Waste  Score
    0.00  3.00    3.00  3.000   0.00   6.00

    The methods agree.

    """
  expect run_on(table, "--cutoff 1 --min-length 3 --including 5") == CommandResult { stdout }
}

test "the cap and the waste limits apply to each stretch's parts" with scenarios {
  table = """
    hole,from,to,grade
    A,0,1,2
    A,1,2,9
    A,2,3,4
    A,3,4,8
    A,4,5,3
    A,5,6,3
    A,6,7,7
    A,7,8,0
    A,8,9,2
    B,0,1,9
    B,1,2,4
    B,2,3,4
    B,3,4,8
    B,4,5,2
    """
  stdout = """
    Hole A
    New method: 1 stretch, score 29.00
    Old method: 1 stretch, score 29.00
    Without --max-stretches: 2 stretches, score 30.00

               From    To  Length  Grade  Waste  Score
               0.00  9.00    9.00  4.222   1.00  29.00
    including  1.00  4.00    3.00  7.000

    The methods agree.

    Hole B
    New method: 1 stretch, score 22.00
    Old method: 1 stretch, score 22.00

               From    To  Length  Grade  Waste  Score
               0.00  5.00    5.00  5.400   0.00  22.00
    including  0.00  1.00    1.00  9.000

    The methods agree.

    """
  expect run_on(table, "--cutoff 1 --max-waste-run 1 --max-stretches 1 --including 5")
    == CommandResult { stdout }
}

test "a part's grade never reads as below --including" with scenarios {
  table = """
    hole,from,to,grade
    A,0,1,1.624
    A,1,2,5.125
    A,2,4,5.1255
    """
  stdout = """
    Hole A
    New method: 1 stretch, score 13.00
    Old method: 1 stretch, score 13.00

               From    To  Length   Grade  Waste  Score
               0.00  4.00    4.00  4.250    0.00  13.00
    including  1.00  4.00    3.00  5.1253

    The methods agree.

    """
  expect run_on(table, "--cutoff 1 --including 5.125") == CommandResult { stdout }
}

test "a part keeps its own places, between stretches that a small gap keeps apart" with scenarios {
  table = "hole,from,to,grade\nA,0,1,1\nA,1,2,9.87654\nA,2.1,3,0.125\n"
  stdout = """
    Hole A
    New method: 2 stretches, score 10.62654
    Old method: 2 stretches, score 10.62654

               From    To  Length   Grade  Waste     Score
               0.00  2.00    2.00  5.4382   0.00  10.62654
    including  1.00  2.00    1.00  9.876
               2.10  3.00    0.90  0.1250   0.00   0.00000

    The methods agree.

    """
  stderr = "best-intervals: line 4: the gap from 2 to 2.1 above it counts as missing core\n"
  expect run_on(table, "--cutoff 0.125 --including 5") == CommandResult { stdout, stderr }
}
