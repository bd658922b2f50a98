// --min-length, --max-waste and --max-waste-run.
import server/scenarios
import /src/main { run_on }

test "with no minimum length, the shortest sample is a stretch" with scenarios {
  expect run_on("from,to,grade\n0,1e-9,2\n", "--cutoff 1").stdout
    .starts_with("New method: 1 stretch, score 0.000000001\n")
}

test "each waste option sets its own limit" with scenarios {
  (option, count) = each(
    ("--max-waste 2", "1 stretch"),
    ("--max-waste 1", "0 stretches"),
    ("--max-waste-run 1", "1 stretch"),
    ("--max-waste-run 0.9", "0 stretches"),
  )
  table = "from,to,grade\n0,1,9\n1,2,0\n2,3,9\n3,4,0\n4,5,9\n"
  expect run_on(table, "--cutoff 1 --min-length 5 {option}").stdout
    .starts_with("New method: {count},")
}

test "stretches may touch, and each keeps the waste limits by itself" with scenarios {
  table = "from,to,grade\n0,1,9\n1,2,0\n2,3,0\n3,4,9\n"
  expect run_on(table, "--cutoff 1 --min-length 2 --max-waste-run 1").stdout
    .starts_with("New method: 2 stretches, score 14.00\n")
}
