// How many places a grade is written with, with --grade-places and without.
import server/scenarios { CommandResult }
import /src/main { run_on }

test "--grade-places takes a whole number from 0 to 9" with scenarios {
  count = each("10", "1.5", "-1", "two", "")
  outcome = run_on("from,to,grade\n0,1,2\n", "--cutoff 1 --grade-places={count}")
  expect outcome.exit_code == 2 and outcome.stdout.is_empty()
  expect outcome.stderr.contains("--grade-places")
}

test "the help has --grade-places" with scenarios {
  expect run_on("", "--help").stdout.contains("--grade-places N")
}

test "--grade-places is for the stretches and both methods' rows" with scenarios {
  table = """
    from,to,grade
    41,42.5,3.2
    42.5,44,6.85
    44,46,0.21
    46,48.2,1.781
    50,52,3.5
    """
  stdout = """
    New method: 3 stretches, score 22.3932
    Old method: 2 stretches, score 21.8132

     From     To  Length  Grade  Waste    Score
    41.00  44.00    3.00   5.02   0.00  13.5750
    46.00  48.20    2.20   1.78   0.00   2.8182
    50.00  52.00    2.00   3.50   0.00   6.0000

    Where they differ  Gain  Method   From     To  Length  Grade  Waste    Score
    41.00 to 48.20     0.58  new     41.00  44.00    3.00   5.02   0.00  13.5750
                             new     46.00  48.20    2.20   1.78   0.00   2.8182
                             old     41.00  48.20    7.20   2.69   2.00  15.8132

    """
  expect run_on(table, "--cutoff 0.5 --grade-places 2") == CommandResult { stdout }
}

test "with no places, a grade has no point" with scenarios {
  table = """
    hole,from,to,Ag
    RC-7,10,11,45
    RC-7,11,12,310.9
    RC-7,12,13,12
    RC-7,13,15,99.9
    RC-8,0,1,30
    RC-8,1,2,4
    """
  stdout = """
    Hole RC-7
    New method: 2 stretches, score 435.70
    Old method: 1 stretch, score 417.70

     From     To  Length  Grade  Waste   Score
    10.00  12.00    2.00    177   0.00  295.90
    13.00  15.00    2.00     99   0.00  139.80

    Where they differ   Gain  Method   From     To  Length  Grade  Waste   Score
    10.00 to 15.00     18.00  new     10.00  12.00    2.00    177   0.00  295.90
                              new     13.00  15.00    2.00     99   0.00  139.80
                              old     10.00  15.00    5.00    113   1.00  417.70

    Hole RC-8
    New method: 1 stretch, score 0.00
    Old method: 1 stretch, score 0.00

    From    To  Length  Grade  Waste  Score
    0.00  1.00    1.00     30   0.00   0.00

    The methods agree.

    """
  expect run_on(table, "--grade Ag --cutoff 30 --grade-places 0") == CommandResult { stdout }
}

test "--grade-places works with a cap and parts" with scenarios {
  table = """
    from,to,grade
    0,1,0.9
    1,1.7,38.19
    1.7,3,0.2
    3,4,5.04
    4,5,1.3
    8,10,0.57
    12,13,0.51
    """
  stdout = """
    New method: 2 stretches, score 32.123
    Old method: 2 stretches, score 31.873
    Without --max-stretches: 4 stretches, score 32.273

               From    To  Length  Grade  Waste   Score
               0.00  1.70    1.70   16.2   0.00  26.783
    including  1.00  1.70    0.70   38.1
               3.00  5.00    2.00    3.1   0.00   5.340
    including  3.00  4.00    1.00    5.0

    Where they differ   Gain  Method  From     To  Length  Grade  Waste   Score
    0.00 to 5.00        0.39  new     0.00   1.70    1.70   16.2   0.00  26.783
                              new     3.00   5.00    2.00    3.1   0.00   5.340
                              old     0.00   5.00    5.00    6.8   1.30  31.733
    8.00 to 10.00      -0.14  old     8.00  10.00    2.00    0.5   0.00   0.140

    """
  expect run_on(table, "--cutoff 0.5 --max-stretches 2 --including 5 --grade-places 1")
    == CommandResult { stdout }
}

test "more places show more of the true grade" with scenarios {
  table = """
    from,to,grade
    0,1,2
    1,3,4
    5,6,1.25
    """
  stdout = """
    New method: 2 stretches, score 7.25
    Old method: 2 stretches, score 7.25

    From    To  Length    Grade  Waste  Score
    0.00  3.00    3.00  3.33333   0.00   7.00
    5.00  6.00    1.00  1.25000   0.00   0.25

    The methods agree.

    """
  expect run_on(table, "--cutoff 1 --grade-places 5") == CommandResult { stdout }
}

test "the most places are nine, for a part too" with scenarios {
  table = """
    from,to,grade
    0,1,1
    1,2,4
    2,4,9
    4,7,1
    """
  stdout = """
    New method: 1 stretch, score 22.50
    Old method: 1 stretch, score 22.50

               From    To  Length        Grade  Waste  Score
               0.00  7.00    7.00  3.714285714   0.00  22.50
    including  1.00  4.00    3.00  7.333333333

    The methods agree.

    """
  expect run_on(table, "--cutoff 0.5 --including 3.125 --grade-places 9")
    == CommandResult { stdout }
}

test "with too few places, a grade gets just enough not to read as below the cutoff"
    with scenarios {
  table = """
    hole,from,to,grade
    A,0,1,0.57
    A,2,3,2.696
    B,0,1,2.696
    """
  stdout = """
    Hole A
    New method: 2 stretches, score 2.266
    Old method: 2 stretches, score 2.266

    From    To  Length  Grade  Waste  Score
    0.00  1.00    1.00    0.5   0.00  0.070
    2.00  3.00    1.00    2     0.00  2.196

    The methods agree.

    Hole B
    New method: 1 stretch, score 2.196
    Old method: 1 stretch, score 2.196

    From    To  Length  Grade  Waste  Score
    0.00  1.00    1.00      2   0.00  2.196

    The methods agree.

    """
  expect run_on(table, "--cutoff 0.5 --grade-places 0") == CommandResult { stdout }
}

test "with too few places, a part's grade doesn't read as below --including" with scenarios {
  table = "from,to,grade\n0,1,2\n1,2,5.139\n"
  expect run_on(table, "--cutoff 1 --including 5.125 --grade-places 1").stdout.lines()[3..6] == [
    "           From    To  Length  Grade  Waste  Score",
    "           0.00  2.00    2.00   3.5    0.00  5.139",
    "including  1.00  2.00    1.00   5.13",
  ]
}

test "a grade isn't filled out with zeros to match one that needs more places" with scenarios {
  table = """
    hole,from,to,grade
    A,0,1,2.696
    A,2,3,0.27
    A,4,5,12.04
    A,5,6,0
    A,6,7,0.26
    """
  stdout = """
    Hole A
    New method: 4 stretches, score 14.266
    Old method: 3 stretches, score 14.016

    From    To  Length  Grade  Waste   Score
    0.00  1.00    1.00   2.6    0.00   2.446
    2.00  3.00    1.00   0.27   0.00   0.020
    4.00  5.00    1.00  12.0    0.00  11.790
    6.00  7.00    1.00   0.26   0.00   0.010

    Where they differ  Gain  Method  From    To  Length  Grade  Waste  Score
    4.00 to 7.00       0.25  new     4.00  5.00    1.00  12.0    0.00  11.79
                             new     6.00  7.00    1.00   0.26   0.00   0.01
                             old     4.00  7.00    3.00   4.1    1.00  11.55

    """
  expect run_on(table, "--cutoff 0.25 --grade-places 1") == CommandResult { stdout }
}

test "a grade with no point lines up with the others, and ends a part's line" with scenarios {
  table = """
    hole,from,to,grade
    A,0,1,9.87
    A,1,2,0.6
    A,3,4,0.57
    A,5,6,5.7
    A,6,7,1
    """
  stdout = """
    Hole A
    New method: 3 stretches, score 15.24
    Old method: 3 stretches, score 15.24

               From    To  Length  Grade  Waste  Score
               0.00  2.00    2.00    5     0.00   9.47
    including  0.00  1.00    1.00    9
               3.00  4.00    1.00    0.5   0.00   0.07
               5.00  7.00    2.00    3     0.00   5.70
    including  5.00  6.00    1.00    5.7

    The methods agree.

    """
  expect run_on(table, "--cutoff 0.5 --including 5.5 --grade-places 0") == CommandResult { stdout }
}

test "a part's grade isn't filled out to the places of a finer cutoff" with scenarios {
  table = "from,to,grade\n0,1,1\n1,2,9.87654\n"
  expect run_on(table, "--cutoff 0.125 --including 5").stdout.lines()[3..6] == [
    "           From    To  Length   Grade  Waste     Score",
    "           0.00  2.00    2.00  5.4382   0.00  10.62654",
    "including  1.00  2.00    1.00  9.876",
  ]
}
