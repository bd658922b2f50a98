// The exit code for each kind of failure.
import server/scenarios { CommandResult }
import /src/main { example, run_on }
import /src/model { stretches_at }
import /src/old_module { OldModule }

test "a mistake in any hole exits with 1, and reports no stretches" with scenarios {
  stderr = "best-intervals: line 3: 'high' isn't a grade\n"
  expect run_on("hole,from,to,grade\nA,0,1,5\nB,0,1,high\n", "--cutoff 1")
    == CommandResult { exit_code: 1, stderr }
}

test "a wrong option exits with 2" with scenarios {
  options = each("", "--cutoff -1", "--cutoff 0.0000000001", "--cutoff 1 --max-waste -1")
  outcome = run_on(example, "--grade au {options}")
  expect outcome.exit_code == 2 and outcome.stdout.is_empty()
}

test "a file that isn't UTF-8 exits with 2" with scenarios {
  outcome = run_on([0xff], "--cutoff 1")
  expect outcome.exit_code == 2 and outcome.stderr.contains("UTF-8")
}

test "an old selection that breaks the limits exits with 3" with scenarios {
  OldModule.grow.answer_next(stretches_at([(0, 1)]))
  stderr = "best-intervals: the old module's selection breaks the limits\n"
  expect run_on("from,to,grade\n0,1,0\n", "--cutoff 1") == CommandResult { exit_code: 3, stderr }
}

test "an overlap with a row that has no assay exits with 1" with scenarios {
  table = "hole,from,to,grade\nA,0,1,5\nB,0,2,5\nB,1,3,NS\n"
  stderr = "best-intervals: line 4: this sample overlaps the one on line 3\n"
  expect run_on(table, "--cutoff 1") == CommandResult { exit_code: 1, stderr }
}

test "floating-point noise in a depth exits with 1" with scenarios {
  table = "hole,from,to,grade\nA,0,1.2000000000000002,5\n"
  stderr = "best-intervals: line 2: 1.2000000000000002 is over a billion, or has more than "
    + "9 decimal places\n"
  expect run_on(table, "--cutoff 1") == CommandResult { exit_code: 1, stderr }
}
