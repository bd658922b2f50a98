// Which holes the command finds in a table.
import server/scenarios { CommandResult }
import /src/main { run_on }

test "a table with only a header has nothing to report" with scenarios {
  expect run_on("from,to,grade\n", "--cutoff 1")
    == CommandResult { stdout: "The table has no samples.\n" }
}

test "a hole is reported even if its grades are all 0, or it has no assays" with scenarios {
  nothing = "New method: 0 stretches, score 0.00\nOld method: 0 stretches, score 0.00\n"
  expect run_on("hole,from,to,grade\nA,0,1,0\nA,1,2,0\nB,0,1,LNR\n", "--cutoff 1")
    == CommandResult {
      stdout: "Hole A\n{nothing}\nHole B\n{nothing}",
      stderr: "best-intervals: line 4: grade 'LNR' isn't an assay, so the row is left out\n",
    }
}

test "a byte-order mark before a row doesn't split its hole" with scenarios {
  table = "hole,from,to,grade\nDH1,0,1,9\n\u{feff}DH1,1,2,9\n\u{feff}\"DH1\",2,3,6\n"
  stdout = """
    Hole DH1
    New method: 1 stretch, score 21.00
    Old method: 1 stretch, score 21.00

    From    To  Length  Grade  Waste  Score
    0.00  3.00    3.00  8.000   0.00  21.00

    The methods agree.

    """
  expect run_on(table, "--cutoff 1 --min-length 3") == CommandResult { stdout }
}

test "a table is refused if two holes differ only in case or invisibly" with scenarios {
  (name, shown) = each(("dh1", "dh1"), ("DH\u{200b}1", `DH\u200b1`))
  stderr = "best-intervals: line 3: hole '{shown}' differs from 'DH1' on line 2 only in case or by "
    + "invisible characters\n"
  expect run_on("hole,from,to,grade\nDH1,0,1,9\n{name},1,2,9\nDH1,2,3,9\n", "--cutoff 1")
    == CommandResult { exit_code: 1, stderr }
}

test "a table with a hole column and no rows has nothing to report" with scenarios {
  table = "hole,from,to,grade\n"
  stdout = "The table has no samples.\n"
  expect run_on(table, "--cutoff 1") == CommandResult { stdout }
}

test "an untidy export's holes are reported in the order that they first appear" with scenarios {
  table = "BHID,Depth From,Depth To,Au (ppm),rock\r\nDD2,2,3,4,schist\r\nSTD-1,,,8.5,\r\n"
    + "DD1,0,1,LNR,\r\n\r\nDD2,0,1,3,granite\r\nDD2,1,2,-99,\r\nDD2,3,4,<0.01,schist\r\n"
  stdout = """
    Hole DD2
    New method: 1 stretch, score 2.00
    Old method: 1 stretch, score 2.00

    From    To  Length  Grade  Waste  Score
    2.00  4.00    2.00  2.000   1.00   2.00

    The methods agree.

    Hole DD1
    New method: 0 stretches, score 0.00
    Old method: 0 stretches, score 0.00

    """
  stderr = """
    best-intervals: line 3: no depths, so it's left out as a control sample
    best-intervals: line 4: grade 'LNR' isn't an assay, so the row is left out
    best-intervals: line 7: grade '-99' isn't an assay, so the row is left out
    best-intervals: line 8: grade '<0.01' is beyond the assay's range, and counts as 0

    """
  expect run_on(table, "--cutoff 1 --grade au_ppm --min-length 2")
    == CommandResult { stdout, stderr }
}
