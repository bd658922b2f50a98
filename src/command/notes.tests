// The notes on lost rows and small gaps. Those on repeats are in repeats.tests.
import server/scenarios { CommandResult }
import /src/main { run_on }

test "every note is printed, however many there are" with scenarios {
  count = 300
  outcome = run_on("from,to,grade\n{",,1\n".repeat(count)}", "--cutoff 1")
  expect outcome.exit_code == 0 and outcome.stdout == "The table has no samples.\n"
  expect outcome.stderr
    == List
      .filled_by(count, at => {
        "best-intervals: line {at + 2}: no depths, so it's left out as a control sample\n"
      })
      .join("")
}

test "a row that's lost between two ditto marks has a note" with scenarios {
  table = """
    hole,from,to,grade,rock
    A,0,1,2,granite
    A,1,2,3,"
    A,2,3,50,"
    A,3,4,2,schist
    """
  outcome = run_on(table, "--cutoff 1")
  expect outcome.stderr == "best-intervals: line 3: a quoted cell joins lines 3 to 4 into one row\n"
  expect outcome.exit_code == 0 and outcome.stdout.starts_with("Hole A\nNew method: 2 stretches,")
}

test "a millimeter's gap is noted, and is still missing core" with scenarios {
  expect run_on(
    "hole,from,to,grade\nA,0,1,9\nA,1,2,9\nA,2.001,3,9\n",
    "--cutoff 1 --min-length 2.5",
  )
    == CommandResult {
      stdout: "Hole A\nNew method: 0 stretches, score 0.00\nOld method: 0 stretches, score 0.00\n",
      stderr: "best-intervals: line 4: the gap from 2 to 2.001 above it counts as missing core\n",
    }
}

test "rows that ditto marks join are noted, and the last --cutoff wins" with scenarios {
  table = """
    hole,from,to,grade,rock
    A,0,1,2,granite
    A,1,2,3,"
    A,2,3,50,"
    A,3,4,2,schist
    """
  stdout = """
    Hole A
    New method: 2 stretches, score 4.00
    Old method: 2 stretches, score 4.00

    From    To  Length  Grade  Waste  Score
    0.00  2.00    2.00  2.500   0.00   3.00
    3.00  4.00    1.00  2.000   0.00   1.00

    The methods agree.

    """
  stderr = "best-intervals: line 3: a quoted cell joins lines 3 to 4 into one row\n"
  expect run_on(table, "--cutoff 5 --cutoff 1") == CommandResult { stdout, stderr }
}
