// Reads a sample table. The old module cleans it, and what comes back is checked here. Small gaps
// are noted here too, once the depths are known to be exact.
import ./old_module { BadTable, CleanedHole, Layout, Note, OldModule, Row }
import ./samples { Hole, Measure, Number, Sample, Samples }

const widest_noted_gap: Number = 0.1

pub data SampleTable { holes: List<Hole>, notes: List<Note> }

pub fn SampleTable.read(text: Str, layout: Layout) -> SampleTable {
  // No note, hole or row that the old module returns is lost, changed or moved to another hole.
  // The only notes that are added are those on gaps.
  claim if succeeds {
    any OldModule.clean(given, given_layout) returned answer {
      given == text
        and given_layout == layout
        and are_holes_of(result.holes, answer.holes, result.notes)
        and any read_holes(_) returned (_, gaps) {
          is_permutation(result.notes, answer.notes + gaps)
        }
    }
  }

  // The notes are in order of line. Those on one line are the cleaning's, in the order that it gave
  // them, and then the gap's.
  claim if succeeds {
    result.notes.sorted(is_on_earlier_line)
      and any OldModule.clean(_, _) returned answer {
        any read_holes(_) returned (_, gaps) {
          keeps_ties(result.notes, answer.notes + gaps, is_on_earlier_line)
        }
      }
  }

  cleaned = OldModule.clean(text, layout)
  (holes, gaps) = read_holes(cleaned.holes)
  var notes = cleaned.notes + gaps
  notes.sort_by_int(note => note.line)
  SampleTable { holes, notes }
}

spec fn is_on_earlier_line(note: Note, other: Note) -> Bool { note.line < other.line }

// Whether they're just the cleaned holes, and the notes have all of their small gaps.
spec fn are_holes_of(holes: [Hole], cleaned: [CleanedHole], notes: [Note]) -> Bool {
  holes.size == cleaned.size and every at, hole in holes {
    hole.name == cleaned[at].name
      and are_read_from(hole.samples, cleaned[at].rows)
      and are_small_gaps_noted(hole.samples, cleaned[at].rows, notes)
  }
}

spec fn are_read_from(samples: [Sample], rows: [Row]) -> Bool {
  samples.size == rows.size and every at, row in rows {
    Number.read(row.top) == samples[at].from
      and Number.read(row.bottom) == samples[at].to
      and Number.read(row.grade) == samples[at].grade
  }
}

// Each gap of 0.1 or less has a note on the deeper sample's line, which gives both depths. The
// 0.1 is written out again, so that a change to widest_noted_gap can't change this too.
spec fn are_small_gaps_noted(samples: [Sample], rows: [Row], notes: [Note]) -> Bool {
  samples.size == rows.size and every at in 1..rows.size {
    if 0 < samples[at].from - samples[at - 1].to <= 0.1 {
      any note in notes {
        note.line == rows[at].line
          and note.message.starts_with("the gap from {rows[at - 1].bottom} to {rows[at].top} ")
      }
    }
  }
}

spec fn are_on_gaps(notes: [Note]) -> Bool {
  every note in notes { note.message.starts_with("the gap from ") }
}

// Returns the holes, and the notes on their small gaps.
fn read_holes(cleaned: [CleanedHole]) -> (List<Hole>, List<Note>) {
  claim if succeeds {
    are_holes_of(result.0, cleaned, result.1) and are_on_gaps(result.1)
  }

  var holes = List<Hole>(), gaps = List<Note>()
  for hole in cleaned {
    (samples, own_gaps) = read_rows(hole.rows)
    holes.push(Hole { name: hole.name, samples })
    gaps.append(own_gaps)
  }

  (holes, gaps)
}

// Returns one hole's samples, and the notes on its small gaps.
fn read_rows(rows: [Row]) -> (Samples, List<Note>) {
  claim if succeeds {
    are_read_from(result.0, rows)
      and are_small_gaps_noted(result.0, rows, result.1)
      and are_on_gaps(result.1)
  }

  var samples = List<Sample>(), gaps = List<Note>()
  for at, row in rows {
    invariant are_read_from(samples, rows[..at])
      and are_small_gaps_noted(samples, rows[..at], gaps)
      and are_on_gaps(gaps)

    sample = read_sample(row)
    if samples.last() is some(above) and is_small_gap(above, sample) {
      gaps.push(gap_note(above: rows[at - 1], below: row))
    }

    samples.push(sample)
  }

  in_order = Samples.of(samples) else panic("cleaning sorts the samples and refuses overlaps")
  (in_order, gaps)
}

// A small gap is likely to be a typing slip, and no stretch can cross it.
fn is_small_gap(above: Sample, below: Sample) -> Bool {
  0 < below.from - above.to <= widest_noted_gap
}

fn gap_note(above: Row, below: Row) -> Note {
  message = "the gap from {above.bottom} to {below.top} above it counts as missing core"
  Note { line: below.line, message }
}

fn read_sample(row: Row) -> Sample {
  Sample {
    from: read_measure(row.top, row.line),
    to: read_measure(row.bottom, row.line),
    grade: read_measure(row.grade, row.line),
  }
}

fn read_measure(text: Str, line: Int) -> Measure {
  if Number.read(text) is some(number) and Measure.of(number) is some(measure) { return measure }
  fail BadTable { line, message: "{text} is over a billion, or has more than 9 decimal places" }
}
