// --min-length, --max-waste and --max-waste-run.
import server/scenarios { CommandResult }
import /src/main { run_on }

test "with no minimum length, the shortest sample is a stretch" with scenarios {
  expect run_on("from,to,grade\n0,1e-9,2\n", "--cutoff 1").stdout
    .starts_with("New method: 1 stretch, score 0.000000001\n")
}

test "each waste option sets its own limit" with scenarios {
  (option, count) = each(
    ("--max-waste 2", "1 stretch"),
    ("--max-waste 1", "0 stretches"),
    ("--max-waste-run 1", "1 stretch"),
    ("--max-waste-run 0.9", "0 stretches"),
  )
  table = "from,to,grade\n0,1,9\n1,2,0\n2,3,9\n3,4,0\n4,5,9\n"
  expect run_on(table, "--cutoff 1 --min-length 5 {option}").stdout
    .starts_with("New method: {count},")
}

test "stretches may touch, and each keeps the waste limits by itself" with scenarios {
  table = "from,to,grade\n0,1,9\n1,2,0\n2,3,0\n3,4,9\n"
  expect run_on(table, "--cutoff 1 --min-length 2 --max-waste-run 1").stdout
    .starts_with("New method: 2 stretches, score 14.00\n")
}

test "two stretches that touch are shown as two, each with its own waste" with scenarios {
  table = "hole,from,to,grade\nA,0,1,9\nA,1,2,0\nA,2,3,0\nA,3,4,9\n"
  stdout = """
    Hole A
    New method: 2 stretches, score 14.00
    Old method: 2 stretches, score 14.00

    From    To  Length  Grade  Waste  Score
    0.00  2.00    2.00  4.500   1.00   7.00
    2.00  4.00    2.00  4.500   1.00   7.00

    The methods agree.

    """
  expect run_on(table, "--cutoff 1 --min-length 2 --max-waste-run 1") == CommandResult { stdout }
}

test "the minimum length may join the old method's stretches, or save one that it drops"
    with scenarios {
  table = """
    hole,from,to,grade
    A,0,1,2
    A,1,2,0
    A,2,3,0.5
    A,3,4,2
    B,0,1,0.1
    B,1,2,1.2
    B,2,3,0.5
    B,3,4,1.4
    """
  stdout = """
    Hole A
    New method: 1 stretch, score 0.50
    Old method: 2 stretches, score 0.50

    From    To  Length  Grade  Waste  Score
    0.00  4.00    4.00  1.125   2.00   0.50

    Where they differ  Gain  Method  From    To  Length  Grade  Waste  Score
    0.00 to 4.00       0.00  new     0.00  4.00    4.00  1.125   2.00   0.50
                             old     0.00  2.00    2.00  1.000   1.00   0.00
                             old     2.00  4.00    2.00  1.250   1.00   0.50

    Hole B
    New method: 1 stretch, score 0.10
    Old method: 0 stretches, score 0.00

    From    To  Length  Grade  Waste  Score
    1.00  4.00    3.00  1.033   1.00   0.10

    Where they differ  Gain  Method  From    To  Length  Grade  Waste  Score
    1.00 to 4.00       0.10  new     1.00  4.00    3.00  1.033   1.00   0.10

    """
  expect run_on(table, "--cutoff 1 --min-length 2") == CommandResult { stdout }
}
