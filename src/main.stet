import cli
import io
import printf
import system
import unix { Stderr }
import ./comparison { Comparison, GreedyBrokeLimits }
import ./figures { GradePlaces }
import ./old_module { BadTable, Layout, Note }
import ./report
import ./rules { Limits, StretchCount }
import ./sample_table { SampleTable }
import ./samples { Hole, Measure }

// Selects the stretches of each drillhole with the most metal above a cutoff, and shows where the
// old greedy method differs. TABLE is a CSV file with the columns from, to, grade and perhaps hole.
data Options {
  table: cli.File,
  cutoff: Measure,               // the lowest grade that isn't waste
  min_length: Measure?,          // the shortest stretch to report
  max_waste: Measure?,           // the most waste in one stretch
  max_waste_run: Measure?,       // the longest unbroken waste in a stretch
  max_stretches: StretchCount?,  // the most stretches in one hole
  including: Measure?,           // show each stretch's parts that reach this grade
  grade_places: GradePlaces?,    // round grades down to N places (0 to 9), never below the cutoff
  grade: Text = "grade",         // the column that has the grades
  hole: Text?,                   // the column that has the holes' names
  one_hole: Bool,                // read a table that has no hole column as one hole
}
  where hole is none or not one_hole, "--hole and --one-hole can't both be given",
    including is not some(rich) or rich > cutoff, "--including must be above --cutoff"

Options is cli.Cli {
  table as "TABLE",
  cutoff as "--cutoff GRADE",
  min_length as "--min-length LENGTH",
  max_waste as "--max-waste LENGTH",
  max_waste_run as "--max-waste-run LENGTH",
  max_stretches as "--max-stretches N",
  including as "--including GRADE",
  grade_places as "--grade-places N",
  grade as "--grade COLUMN",
  hole as "--hole COLUMN"
}

fn Options.limits(self) -> Limits {
  Limits {
    cutoff: @cutoff,
    min_length: @min_length else 0,
    max_waste: @max_waste,
    max_waste_run: @max_waste_run,
    max_stretches: @max_stretches,
  }
}

fn Options.layout(self) -> Layout {
  Layout { grade_heading: @grade, hole_heading: @hole, is_one_hole: @one_hole }
}

data NotesLost {}

fn note_line(note: Note) -> Text {
  "best-intervals: line {note.line}: {printf.replace_control_chars(note.message)}\n"
}

spec fn are_printed(notes: [Note]) -> Bool {
  notes.is_empty() or Stderr.write(notes.map(note_line).join("")) returned :done
}

// Log.line would ignore a write that failed, and rows would then be dropped without a word.
fn print_notes(notes: [Note]) {
  claim succeeds == are_printed(notes)

  if notes.is_empty() { return }
  if Stderr.write(notes.map(note_line).join("")) is not :done { fail NotesLost {} }
}

fn report_holes(
  holes: [Hole],
  limits: Limits,
  including: Measure?,
  grade_places: GradePlaces?,
) -> Text {
  // Each hole is reported once and in order, under its own name and from its own samples.
  claim before report.of_hole(name, comparison, asked) {
    holes.get(report.of_hole.calls.size) is some(hole)
      and name == hole.name
      and comparison.profile.samples == hole.samples
      and comparison.profile.limits == limits
      and comparison.including == including
      and asked == grade_places
  }

  claim if succeeds and not holes.is_empty() {
    report.of_hole.calls.size == holes.size
      and result == report.of_hole.calls.map(call => call.result else "").join("\n")
  }

  if holes.is_empty() { return "The table has no samples.\n" }
  reports = holes.map(hole => {
    report.of_hole(hole.name, Comparison(hole.samples, limits, including), grade_places)
  })

  // Without this step, the proof needs the longer search.
  prove reports == report.of_hole.calls.map(call => call.result else "")
  reports.join("\n")
}

// Makes the whole report before any is printed, so that a failure can't leave a part of one.
fn make_report(options: Options) -> Text {
  cleaned = SampleTable.read(io.read_text(options.table.path()), options.layout())
  print_notes(cleaned.notes)
  report_holes(cleaned.holes, options.limits(), options.including, options.grade_places)
}

// What's printed is the report of all the cleaned holes, and only once all the notes are out.
claim before io.write_stdout(text) {
  any SampleTable.read(_, _) returned cleaned {
    are_printed(cleaned.notes) and any report_holes(holes, _, _, _) returned whole {
      holes == cleaned.holes and text == whole.bytes
    }
  }
}

claim never uses Stdout except [io.write_stdout, cli.read, cli.report]

fn main() -> u8 {
  options = cli.read<Options>("best-intervals") catch e { return cli.report(e) }
  text = make_report(options) catch e {
    return match e {
      BadTable(bad) =>
        io.report(1, "best-intervals: line {bad.line}: {system.unquoted_line(bad.message)}")
      io.Error(reason) => io.report(2, "best-intervals: {reason}")
      NotesLost(_) => io.report(3, "best-intervals: the notes on the cleaning were lost")
      GreedyBrokeLimits(_) =>
        io.report(3, "best-intervals: the old module's selection breaks the limits")
    }
  }

  io.write_stdout(text) catch e { return io.report(3, "best-intervals: output was lost: {e}") }
  0
}
