// Checks every word of a hole's printed report against the plain model.
import decimal
import ./figures { GradePlaces }
import ./model { total }
import ./rules { Limits, Stretch }
import ./samples { Measure, Number, Sample }

const stretch_headings = "From To Length Grade Waste Score"

// The hole has to be small enough to search.
pub fn expect_report(
  text: Str,
  name: Str,
  samples: [Sample],
  limits: Limits,
  including: Measure? = none,
  grade_places: GradePlaces? = none,
) {
  lines = text.lines().filter(line => not line.is_empty()).map(without_padding)

  best = model.best_by_search(samples, limits)
  greedy = model.old_selection(samples, limits)
  var expected: List<Text> = if name.is_empty() { [] } else { ["Hole {name}"] }
  expected.push("New method: {summary(samples, limits, best)}")
  expected.push("Old method: {summary(samples, limits, greedy)}")
  uncapped = model.best_by_search(samples, Limits { ..limits, max_stretches: none })
  if limits.max_stretches is some(cap) and uncapped.size > cap {
    expected.push("Without --max-stretches: {summary(samples, limits, uncapped)}")
  }

  if not best.is_empty() { expected.push(stretch_headings) }
  for stretch in best {
    expected.push(row(samples, limits, stretch, grade_places))
    if including is some(grade) {
      expected.append(part_rows(samples[stretch.start..stretch.end], limits, grade, grade_places))
    }
  }

  if best != greedy {
    expected.push("Where they differ Gain Method {stretch_headings}")
    expected.append(difference_rows(samples, limits, best, greedy, grade_places))
  } else if not best.is_empty() {
    expected.push("The methods agree.")
  }

  expect lines == expected
  expect text.lines().all(line => not line.ends_with(" "))
  for section in text.split_text("\n\n") { expect_grades_lined_up(section.lines()) }
}

// Splits a table's row into what's before its grade, the grade, and the rest. It's none for any
// other line.
pub fn cut_at_grade(line: Str) -> (Str, Str, Str)? {
  if line.starts_with("Hole ") or line.contains(":") or not line.bytes.any(b => b.is_digit()) {
    return none
  }

  var end = line.size
  if not line.starts_with("including") {
    for _ in 0..2 { end = line[..end].cut_last(' ').0.trim_end().size }
  }

  start = (try line[..end].find_last(' ')) + 1
  (line[..start], line[start..end], line[end..])
}

// The points are in one column, and the longest fraction ends where the heading does.
fn expect_grades_lined_up(lines: [Str]) {
  rows = lines.filter_map(cut_at_grade)
  if rows.is_empty() { return }
  expect Set.of(rows.map(((before, grade, _)) => before.size + grade.find_or_end('.'))).size == 1
  expect rows.map(((before, grade, _)) => before.size + grade.size).max()
    == lines[0].find_bytes("Grade").map(start => start + "Grade".size)
}

// Leaves out the spaces and zeros that line up the columns. A grade has no such zeros.
fn without_padding(line: Str) -> Text {
  (before, grade, after) = cut_at_grade(line) else (line, "", "")
  (plain_words(before) + grade.words().map(word => "{word}") + plain_words(after)).join(" ")
}

fn plain_words(text: Str) -> List<Text> { text.words().map(word => word.without_trailing_zeros()) }

fn exact(units: i128, places: decimal.Places = 9) -> Text {
  decimal.text(units, places).without_trailing_zeros()
}

fn rounded_down(grade_units: i128, cutoff: Number, grade_places: GradePlaces?) -> Text {
  if grade_places is some(asked) {
    return cut_short(decimal.text(grade_units, 9), cutoff, asked)
  }

  cutoff_places = (exact(cutoff.units).cut('.').1 else "").size
  places = (cutoff_places + 1).clamp(3, 9)
  decimal.text(grade_units / Int.pow(10, 9 - places), places)
}

// Drops digits from the end, until only those that were asked for are left or the next would take
// the grade below the cutoff.
fn cut_short(grade: Str, cutoff: Number, asked: GradePlaces) -> Text {
  shorter = grade[..grade.size - 1]
  has_spare = (grade.cut('.').1 else "").size > asked
  if has_spare and Number.read(shorter.trim_suffix(".")) is some(rest) and rest >= cutoff {
    cut_short(shorter, cutoff, asked)
  } else {
    grade.trim_suffix(".")
  }
}

fn summary(samples: [Sample], limits: Limits, stretches: [Stretch]) -> Text {
  noun = if stretches.size == 1 { "stretch" } else { "stretches" }
  "{stretches.size} {noun}, score {exact(total(samples, limits, stretches), 18)}"
}

fn row(samples: [Sample], limits: Limits, stretch: Stretch, grade_places: GradePlaces?) -> Text {
  core = samples[stretch.start..stretch.end]
  [
    exact(core[0].from.units),
    exact(core[core.size - 1].to.units),
    exact(model.length(core)),
    rounded_down(model.metal(core) / model.length(core), limits.cutoff, grade_places),
    exact(model.waste(core, limits)),
    exact(model.score(core, limits), 18),
  ].join(" ")
}

fn part_rows(
  core: [Sample],
  limits: Limits,
  grade: Measure,
  grade_places: GradePlaces?,
) -> List<Text> {
  part_limits = Limits {
    cutoff: grade,
    max_waste: limits.max_waste,
    max_waste_run: limits.max_waste_run,
    max_stretches: limits.max_stretches,
  }

  parts = model.best_by_search(core, part_limits)
  if parts == [Stretch { start: 0, end: core.size }] { return [] }
  parts.map(part => {
    "including {row(core, part_limits, part, grade_places).words().list()[..4].join(" ")}"
  })
}

// Cuts the hole wherever neither method has a stretch across, and compares the pieces.
fn difference_rows(
  samples: [Sample],
  limits: Limits,
  best: [Stretch],
  greedy: [Stretch],
  grade_places: GradePlaces?,
) -> List<Text> {
  var rows = List<Text>(), start = 0
  for end in 1..=samples.size {
    if (best + greedy).any(stretch => stretch.start < end < stretch.end) { continue }
    in_best = best.filter(stretch => start <= stretch.start < end)
    in_greedy = greedy.filter(stretch => start <= stretch.start < end)
    if in_best != in_greedy {
      var own = in_best.map(stretch => "new {row(samples, limits, stretch, grade_places)}")
      own.append(in_greedy.map(stretch => "old {row(samples, limits, stretch, grade_places)}"))
      depths = "{exact(samples[start].from.units)} to {exact(samples[end - 1].to.units)}"
      gain = total(samples, limits, in_best) - total(samples, limits, in_greedy)
      own[0] = "{depths} {exact(gain, 18)} {own[0]}"
      rows.append(own)
    }

    start = end
  }

  rows
}
