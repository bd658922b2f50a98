// Reads a sample table. The old module cleans it, and what comes back is checked here. Small gaps
// are noted here too, once the depths are known to be exact.
import ./old_module { BadTable, CleanedHole, Layout, Note, OldModule, Row }
import ./samples { Hole, Measure, Number, Sample, Samples }

const widest_noted_gap: Number = 0.1

pub data SampleTable { holes: List<Hole>, notes: List<Note> }

pub fn SampleTable.read(text: Str, layout: Layout) -> SampleTable {
  // No note, hole or row that the old module returns is lost, changed or moved to another hole.
  // The only notes that are added are those on gaps.
  claim if succeeds {
    any OldModule.clean(given, given_layout) returned answer {
      given == text
        and given_layout == layout
        and (any gap_notes(_, _) returned gaps {
          is_permutation(result.notes, answer.notes + gaps)
        })
        and result.holes.size == answer.holes.size
        and every at, hole in answer.holes {
          result.holes[at].name == hole.name and are_read_from(result.holes[at].samples, hole.rows)
        }
    }
  }

  claim if succeeds {
    any OldModule.clean(_, _) returned answer {
      every at, hole in result.holes {
        are_small_gaps_noted(hole.samples, answer.holes[at].rows, result.notes)
      }
    }
  }

  cleaned = OldModule.clean(text, layout)
  holes = cleaned.holes.map(hole => Hole { name: hole.name, samples: read_samples(hole.rows) })
  var notes = cleaned.notes + gap_notes(holes, cleaned.holes)
  notes.sort_by_int(note => note.line)
  SampleTable { holes, notes }
}

spec fn are_read_from(samples: [Sample], rows: [Row]) -> Bool {
  samples.size == rows.size and every at, row in rows {
    Number.read(row.top) == samples[at].from
      and Number.read(row.bottom) == samples[at].to
      and Number.read(row.grade) == samples[at].grade
  }
}

// Each gap of 0.1 or less has a note on the deeper sample's line, which gives both depths.
spec fn are_small_gaps_noted(samples: [Sample], rows: [Row], notes: [Note]) -> Bool {
  samples.size == rows.size and every at in 1..rows.size {
    if 0 < samples[at].from.units - samples[at - 1].to.units <= pow10(8) {
      any note in notes {
        note.line == rows[at].line
          and note.message.starts_with("the gap from {rows[at - 1].bottom} to {rows[at].top} ")
      }
    }
  }
}

// A small gap is likely to be a typing slip, and no stretch can cross it.
fn gap_notes(holes: [Hole], cleaned: [CleanedHole]) -> List<Note> {
  proved require holes.size == cleaned.size
  proved require every at, hole in holes { hole.samples.size == cleaned[at].rows.size }
  claim every at, hole in holes { are_small_gaps_noted(hole.samples, cleaned[at].rows, result) }

  var notes = List<Note>()
  for at, hole in holes { notes.append(gap_notes_in(hole.samples, cleaned[at].rows)) }

  notes
}

fn gap_notes_in(samples: [Sample], rows: [Row]) -> List<Note> {
  proved require samples.size == rows.size
  claim are_small_gaps_noted(samples, rows, result)

  var notes = List<Note>()
  for at in 1..rows.size {
    if 0 < samples[at].from - samples[at - 1].to <= widest_noted_gap {
      message =
        "the gap from {rows[at - 1].bottom} to {rows[at].top} above it counts as missing core"
      notes.push(Note { line: rows[at].line, message })
    }
  }

  notes
}

fn read_samples(rows: [Row]) -> Samples {
  claim if succeeds { are_read_from(result, rows) }

  Samples.of(rows.map(read_sample)) else panic("cleaning sorts the samples and refuses overlaps")
}

fn read_sample(row: Row) -> Sample {
  Sample {
    from: read_measure(row.top, row.line),
    to: read_measure(row.bottom, row.line),
    grade: read_measure(row.grade, row.line),
  }
}

fn read_measure(text: Str, line: Int) -> Measure {
  if Number.read(text) is some(number) and Measure.of(number) is some(measure) { return measure }
  fail BadTable { line, message: "{text} is over a billion, or has more than 9 decimal places" }
}
