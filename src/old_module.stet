// The old Python module, in legacy/drillhole. old_module.py answers the port.
import ./rules { Limits, Stretch }
import ./samples { Sample }

// What the user says about a table's columns.
pub data Layout {
  grade_heading: Text = "grade",
  hole_heading: Text? = none,  // If it's none, the usual headings are looked for.
  is_one_hole: Bool = false,   // A table with no hole column is one hole, whatever else it has.
}

// The numbers are decimal text, since Python's may be too large or too fine for a Measure.
pub data Row { line: Int, top: Text, bottom: Text, grade: Text }
pub data CleanedHole { name: Text, rows: List<Row> }

// Says how a row was changed, why it was left out, or that there's a small gap above it.
pub data Note { line: Int, message: Text }
pub data CleanedTable { holes: List<CleanedHole>, notes: List<Note> }
pub data BadTable { line: Int, message: Text }

pub port OldModule {
  clean(table: Str, layout: Layout) readonly -> CleanedTable fails BadTable
  grow(samples: [Sample], limits: Limits) readonly -> List<Stretch>
}
