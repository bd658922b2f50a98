test "the old module cleans a table into exact samples" {
  text = "hole,from,to,au\nB,1.5,3,<0.01\nA,-0,1e1,0.1000000000000\nB,0,1.5,2.25\nB,3,4,NS\n"
  cleaned = SampleTable.read(text, Layout { grade_heading: "Au" })
  expect cleaned.holes == [
    Hole {
      name: "B",
      samples: [Sample { from: 0, to: 1.5, grade: 2.25 }, Sample { from: 1.5, to: 3, grade: 0 }],
    },
    Hole { name: "A", samples: [Sample { from: 0, to: 10, grade: 0.1 }] },
  ]
  expect cleaned.notes.map(note => note.line) == [2, 5]
}

test "the old module's refusal comes with its line" {
  expect SampleTable.read("from,to,grade\n0,2,1\n1,3,1\n", Layout {}) fails BadTable {
    line: 3,
    message: "this sample overlaps the one on line 2",
  }
}

test "a number that can't be held exactly is refused, and not rounded" {
  row = each(
    "0,1,0.4999999999",
    "0,1,1.2000000000000002",
    "0,1.0000000001,1",
    "0,1000000000.1,1",
    "0,1,1e999",
  )
  expect SampleTable.read("from,to,grade\n{row}\n", Layout {}) fails BadTable { line: 2, .. }
}

test "a number that's never used isn't refused for its size" {
  rows = each("0,1,2\n0,1,1e99\n", "0,1,>1e99\n0,1,2\n", "0,1,2\n1,2.0000000001,NS\n")
  cleaned = SampleTable.read("from,to,grade\n{rows}", Layout {})
  expect cleaned.holes[0].samples == [Sample { from: 0, to: 1, grade: 2 }]
  expect cleaned.notes.size == 1
}

test "the largest and the finest numbers are accepted" {
  cleaned = SampleTable.read("from,to,grade\n1e-9,1e9,1e9\n", Layout {})
  expect cleaned.holes[0].samples
    == [Sample { from: 0.000000001, to: 1_000_000_000, grade: 1_000_000_000 }]
}

test "a gap is noted just if it's 0.1 or less, at any depth and in either order" {
  end: Number = each(0.000000001, 0.2, 0.7, 1, 1234.5, 999_999_998.999999999)
  (gap, is_noted): (Number, Bool) = each(
    (0, false),
    (0.000000001, true),
    (0.099999999, true),
    (0.1, true),
    (0.100000001, false),
    (1, false),
  )
  (above, below) = ("0,{end},1\n", "{end + gap},1e9,1\n")
  (rows, line) = each((above + below, 3), (below + above, 2))
  note = Note { line, message: "the gap from {end} to {end + gap} above it counts as missing core" }
  expect SampleTable.read("from,to,grade\n{rows}", Layout {}).notes
    == if is_noted { [note] } else { [] }
}

test "the notes are in order of line, and a gap's is the last on its line" {
  text = "from,to,grade,remark\n1.1,2,<1,\"two\nlines\"\n,,5,\n0,1,2,\n2.05,3,2,\n3,4,NS,\n"
  notes = SampleTable.read(text, Layout { is_one_hole: true }).notes
  expect notes.map(note => "{note.line}: {note.message}") == [
    "2: a quoted cell joins lines 2 to 3 into one row",
    "2: grade '<1' is beyond the assay's range, and counts as 0",
    "2: the gap from 1 to 1.1 above it counts as missing core",
    "4: no depths, so it's left out as a control sample",
    "6: the gap from 2 to 2.05 above it counts as missing core",
    "7: grade 'NS' isn't an assay, so the row is left out",
  ]
}

// Few pieces, so that generated rows often repeat, overlap and touch.
table Cell   | text: Str {
  zero       | "0"
  one        | "1"
  two        | "2.0"
  blank      | ""
  below      | "<1"
  above      | ">1e999"
  negative   | "-1"
  quote      | "\""
  break_line | "\r"
  nul        | "\u{0}"
}

test "any rows are cleaned or refused, without a crash" (
  rows: List<(Cell, Cell, Cell)>,
  end: Text,
) {
  lines = rows.map(((from, to, grade)) => "{from.text},{to.text},{grade.text}\n").join("")
  _ = SampleTable.read("from,to,grade\n{lines}{end}", Layout {}) catch bad {
    expect bad.line >= 2
    return
  }
}
