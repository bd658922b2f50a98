// The old Python module, in legacy/drillhole. old_module.py answers the port.
import ./rules { Limits, Stretch }
import ./samples { Sample }

// The numbers are decimal text, since Python's may be too large or too fine for a Measure.
pub data Row { line: Int, top: Text, bottom: Text, grade: Text }
pub data CleanedHole { name: Text, rows: List<Row> }

// Says how a row was changed, or why it was left out.
pub data Note { line: Int, message: Text }
pub data CleanedTable { holes: List<CleanedHole>, notes: List<Note> }
pub data BadTable { line: Int, message: Text }

pub port OldModule {
  clean(table: Str, grade_heading: Str) readonly -> CleanedTable fails BadTable
  grow(samples: [Sample], limits: Limits) readonly -> List<Stretch>
}
