// Draws untidy tables of several holes, and says what cleaning should make of them.
import random { Rng }
import ./model { Piece }
import ./samples { Hole, Measure, Sample }

pub data DrawnTable { text: Text, holes: List<Hole>, notes: List<Text> }

// How a row's grade is written. A control sample has a grade but no depths.
type Reading = plain | below_range | above_range | no_assay | control
data DrawnRow { hole: Text, sample: Sample, reading: Reading }

const names: List<Text> = ["A", "c", "A 1", "B", "10", "9"]
const readings = [Reading.below_range, :above_range, :no_assay, :control]

pub fn DrawnTable.new(seed: u64) -> DrawnTable {
  var rng = random.new(seed), rows = List<DrawnRow>()
  for name in rng.sample(names, rng.between(2, names.size)) {
    rows.append(draw_hole(edit rng, name))
  }

  rng.shuffle(edit rows)
  DrawnTable {
    text: "hole,from,to,grade\n{rows.map(row => row.line()).join("")}",
    holes: cleaned_holes(rows),
    notes: List.filled_by(rows.size, at => notes_on(rows, at)).flat_map(notes => notes),
  }
}

// All holes start near the top, so their depths clash. Some are barren, and some rows repeat.
fn draw_hole(edit rng: Rng, name: Str) -> List<DrawnRow> {
  richest = if rng.chance(0.2) { 0 } else { 6 }
  pieces = List.filled_by(rng.between(1, 9), _ => {
    Piece { length: rng.between(1, 3), grade: 0, skipped: rng.below(7) }
  })

  var rows = List<DrawnRow>()
  for piece in model.hole_of(pieces) {
    for _ in 0..if rng.chance(0.2) { rng.between(2, 4) } else { 1 } {
      sample = Sample { ..piece, grade: model.tenths(rng.between(0, richest)) }
      reading = if rng.chance(0.3) { readings[rng.below(readings.size)] } else { :plain }
      rows.push(DrawnRow { hole: name, sample, reading })
    }
  }

  rows
}

fn written(number: Measure) -> Text { number.text().without_trailing_zeros() }

fn DrawnRow.cell(self) -> Text {
  match @reading {
    :plain | :control => written(@sample.grade)
    :below_range => "<{written(@sample.grade)}"
    :above_range => ">{written(@sample.grade)}"
    :no_assay => "LNR"
  }
}

fn DrawnRow.line(self) -> Text {
  depths = if @reading is :control { "," } else { "{written(@sample.from)},{written(@sample.to)}" }
  "{@hole},{depths},{@cell()}\n"
}

fn DrawnRow.assay(self) -> Sample? {
  match @reading {
    :plain | :above_range => @sample
    :below_range => Sample { ..@sample, grade: 0 }
    :no_assay | :control => none
  }
}

// The position of the row whose assay stands, for a core that has one.
fn standing_assay(rows: [DrawnRow], row: DrawnRow) -> Size {
  var above_range = List<Size>()
  for at, other in rows {
    if other.hole != row.hole or other.sample.from != row.sample.from { continue }
    match other.reading {
      :plain | :below_range => return at
      :above_range => above_range.push(at)
      :no_assay | :control => {}
    }
  }

  above_range.max_by(at => (rows[at].sample.grade, -at)) else panic("the core has no assay")
}

fn cleaned_holes(rows: [DrawnRow]) -> List<Hole> {
  var by_name = Map<Text, List<Sample>>()
  for at, row in rows {
    if row.reading is :control { continue }
    edit samples = by_name.get_or_insert(row.hole, [])
    if row.assay() is some(sample) and standing_assay(rows, row) == at { samples.push(sample) }
  }

  by_name.map((name, samples) => Hole { name, samples: samples.sorted_by(sample => sample.from) })
}

// The header is line 1, so the row at position 0 is line 2.
fn notes_on(rows: [DrawnRow], at: Size) -> List<Text> {
  row = rows[at]
  about_grade = "line {at + 2}: grade '{row.cell()}'"
  assay = row.assay() else {
    if row.reading is :no_assay {
      return ["{about_grade} isn't an assay, so the row is left out"]
    }

    return ["line {at + 2}: no depths, so it's left out as a control sample"]
  }

  standing = standing_assay(rows, row)
  if standing != at {
    grades = "grade '{rows[standing].cell()}' stands, not '{row.cell()}'"
    return ["line {at + 2}: repeats line {standing + 2}, so it's left out: {grades}"]
  }

  var notes = List<Text>()
  if row.reading is not :plain {
    notes.push("{about_grade} is beyond the assay's range, and counts as {written(assay.grade)}")
  }

  assayed = rows.filter(other => other.hole == row.hole and other.assay() is not none)
  ends = assayed.map(other => other.sample.to).filter(end => end <= assay.from)
  if ends.max() is some(end) and end < assay.from <= end + 0.1 {
    gap = "the gap from {written(end)} to {written(assay.from)}"
    notes.push("line {at + 2}: {gap} above it counts as missing core")
  }

  notes
}
