test "words line up at the left, and numbers at their points" {
  table = lay_out([
    Column.of_words("Rock", ["granite", "", "tuff"]),
    Column.of_numbers("Au", ["-12.5", "3", "0.125"]),
    Column.of_numbers("Length", ["1", "20.5", "3"]),
  ])
  expect table.lines() == [
    "Rock          Au  Length",
    "granite  -12.5       1",
    "           3        20.5",
    "tuff       0.125     3",
  ]
}

test "a line ends at its last cell that isn't blank" {
  table = lay_out([Column.of_numbers("Au", ["2", "2.25"]), Column.of_numbers("Ag", ["", "7.5"])])
  expect table == "  Au   Ag\n2\n2.25  7.5\n"
}
