// Reads a sample table. The old module cleans it, and what comes back is checked here.
import ./old_module { BadTable, Note, OldModule, Row }
import ./samples { Hole, Measure, Number, Sample, Samples }

pub data SampleTable { holes: List<Hole>, notes: List<Note> }

pub fn SampleTable.read(text: Str, grade_heading: Str) -> SampleTable {
  cleaned = OldModule.clean(text, grade_heading)
  holes = cleaned.holes.map(hole => Hole { name: hole.name, samples: read_samples(hole.rows) })
  SampleTable { holes, notes: cleaned.notes }
}

fn read_samples(rows: [Row]) -> Samples {
  Samples.of(rows.map(read_sample)) else panic("cleaning sorts the samples and refuses overlaps")
}

fn read_sample(row: Row) -> Sample {
  Sample {
    from: read_measure(row.top, row.line),
    to: read_measure(row.bottom, row.line),
    grade: read_measure(row.grade, row.line),
  }
}

fn read_measure(text: Str, line: Int) -> Measure {
  if Number.read(text) is some(number) and Measure.of(number) is some(measure) { return measure }
  fail BadTable { line, message: "{text} is over a billion, or has more than 9 decimal places" }
}
