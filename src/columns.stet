// Lays out columns of text as a table, with their headings on its first line.
import unicode

// Words are lined up at the left, and numbers at their points.
pub type Kind = words | numbers

// A cell may be blank.
pub data Column { heading: Text, kind: Kind, cells: List<Text> }

pub fn Column.of_words(heading: Str, take cells: List<Text>) -> Column {
  Column { heading, kind: :words, cells }
}

pub fn Column.of_numbers(heading: Str, take cells: List<Text>) -> Column {
  Column { heading, kind: :numbers, cells }
}

pub spec fn have_rows(columns: [Column], count: Int) -> Bool {
  columns.size > 0 and every column in columns { column.cells.size == count }
}

pub fn lay_out(columns: [Column]) -> Text {
  proved require columns.size > 0 and have_rows(columns, columns[0].cells.size)

  // The text is what the library made of every heading and cell, each in its own place.
  claim any unicode.format_table(given, _) returned laid_out {
    result == laid_out and given.size == 1 + columns[0].cells.size and every line, cells in given {
      cells.size == columns.size
        and every at, column in columns { is_indented(cells[at], column.on_line(line)) }
    }
  }

  lined_up = columns.map(column => column.lined_up())
  lines = List.filled_by(1 + columns[0].cells.size, line => lined_up.map(cells => cells[line]))
  unicode.format_table(lines, alignments: [])
}

spec fn Column.on_line(self, line: Int) -> Text {
  require 0 <= line <= @cells.size

  if line == 0 { @heading } else { @cells[line - 1] }
}

// Whether it's the same text, but for spaces in front of it.
spec fn is_indented(indented: Text, text: Text) -> Bool {
  indented == text or any width: Int { indented == text.pad_start(width) }
}

// Returns the heading and then the cells, to be aligned at the left. Numbers are indented until
// their points line up, and the longest fraction ends where the heading does. Nothing is added
// after a number or to a blank, since that could leave spaces at the end of a line.
fn Column.lined_up(self) -> List<Text> {
  claim result.size == 1 + @cells.size
  claim every line, cell in result { is_indented(cell, @on_line(line)) }

  if @kind is :words { return [@heading] + @cells }

  var whole = 0, fraction = 0
  for cell in @cells {
    whole = max(whole, whole_width(cell))
    fraction = max(fraction, cell.size - whole_width(cell))
  }

  point = max(whole, @heading.size - fraction)
  [@heading.pad_start(point + fraction)] + @cells.map(cell => {
    if cell.is_empty() { "" } else { cell.pad_start(point + cell.size - whole_width(cell)) }
  })
}

fn whole_width(number: Str) -> Int { number.find_or_end('.') }
