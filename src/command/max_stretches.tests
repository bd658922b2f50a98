// --max-stretches, which caps the number of stretches in a hole.
import server/scenarios { CommandResult }
import /src/main { run_on }

test "--max-stretches takes a whole number from 1 to 100" with scenarios {
  table = "hole,from,to,grade\nA,0,1,2\nA,1,2,9\n"
  expect run_on(table, "--cutoff 1 --max-stretches {each(1, 100)}") == run_on(table, "--cutoff 1")

  outcome = run_on(table, "--cutoff 1 --max-stretches={each("0", "101", "-1", "1.5", "two", "")}")
  expect outcome.exit_code == 2 and outcome.stdout.is_empty()
}

test "--max-stretches says what was given up, in each hole that had more" with scenarios {
  table = """
    hole,from,to,grade
    A,0,1,5
    A,1,2,0
    A,2,3,4
    A,3,4,0.5
    A,4,5,6
    A,5,6,0
    A,6,7,0
    A,7,8,0
    A,8,9,3
    A,9,10,0
    A,10,11,0
    A,11,12,0
    A,12,13,2
    B,0,1,3
    B,1,2,0
    B,2,3,4
    """
  stdout = """
    Hole A
    New method: 2 stretches, score 12.50
    Old method: 2 stretches, score 12.50
    Without --max-stretches: 5 stretches, score 15.00

    From    To  Length  Grade  Waste  Score
    0.00  5.00    5.00  3.100   2.00  10.50
    8.00  9.00    1.00  3.000   0.00   2.00

    The methods agree.

    Hole B
    New method: 2 stretches, score 5.00
    Old method: 1 stretch, score 4.00

    From    To  Length  Grade  Waste  Score
    0.00  1.00    1.00  3.000   0.00   2.00
    2.00  3.00    1.00  4.000   0.00   3.00

    Where they differ  Gain  Method  From    To  Length  Grade  Waste  Score
    0.00 to 3.00       1.00  new     0.00  1.00    1.00  3.000   0.00   2.00
                             new     2.00  3.00    1.00  4.000   0.00   3.00
                             old     0.00  3.00    3.00  2.333   1.00   4.00

    """
  expect run_on(table, "--cutoff 1 --max-waste-run 2 --max-stretches 2") == CommandResult { stdout }
}

test "giving up one place for another is a negative gain" with scenarios {
  table = """
    hole,from,to,grade
    A,0,1,4
    A,1,2,4
    A,2,3,0
    A,3,4,5
    A,4,5,0.5
    A,5,6,1.5
    A,7,8,8
    """
  stdout = """
    Hole A
    New method: 1 stretch, score 9.00
    Old method: 1 stretch, score 7.00
    Without --max-stretches: 4 stretches, score 17.50

    From    To  Length  Grade  Waste  Score
    0.00  4.00    4.00  3.250   1.00   9.00

    Where they differ   Gain  Method  From    To  Length  Grade  Waste  Score
    0.00 to 4.00        9.00  new     0.00  4.00    4.00  3.250   1.00   9.00
    7.00 to 8.00       -7.00  old     7.00  8.00    1.00  8.000   0.00   7.00

    """
  expect run_on(table, "--cutoff 1 --max-waste 1 --max-stretches 1") == CommandResult { stdout }
}

test "under a cap, the two methods break ties in their own ways" with scenarios {
  table = """
    hole,from,to,grade
    A,0,1,3
    A,2,3,3
    B,0,1,3
    B,2,3,2
    B,3,4,2
    """
  stdout = """
    Hole A
    New method: 1 stretch, score 2.00
    Old method: 1 stretch, score 2.00
    Without --max-stretches: 2 stretches, score 4.00

    From    To  Length  Grade  Waste  Score
    0.00  1.00    1.00  3.000   0.00   2.00

    The methods agree.

    Hole B
    New method: 1 stretch, score 2.00
    Old method: 1 stretch, score 2.00
    Without --max-stretches: 2 stretches, score 4.00

    From    To  Length  Grade  Waste  Score
    2.00  4.00    2.00  2.000   0.00   2.00

    Where they differ   Gain  Method  From    To  Length  Grade  Waste  Score
    0.00 to 1.00       -2.00  old     0.00  1.00    1.00  3.000   0.00   2.00
    2.00 to 4.00        2.00  new     2.00  4.00    2.00  2.000   0.00   2.00

    """
  expect run_on(table, "--cutoff 1 --max-stretches 1") == CommandResult { stdout }
}
