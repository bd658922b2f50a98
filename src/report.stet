// Lays out one hole's stretches, and the differences between the methods, for a person to read.
part proofs/report

import printf
import unicode
import ./comparison { Comparison }
import ./differences { Difference }
import ./figures { Figure, GradePlaces, number_in }
import ./parts { Parts }
import ./profile { Profile }
import ./rules { Stretch, is_allowed, selection_score }
import ./samples { Measure, Sample }
import ./row_rules { gain_of, is_label_of, is_part_row_of, is_row_of }

const stretch_headings: List<Text> = ["From", "To", "Length", "Grade", "Waste", "Score"]
const stretch_alignments: List<unicode.Align> = [:right, :right, :right, :left, :right, :right]
const label_headings: List<Text> = ["Where they differ", "Gain", "Method"]
const grade_column = 3
const part_cell_count = 4  // A part's row ends with its grade.

pub fn of_hole(name: Str, comparison: Comparison, grade_places: GradePlaces? = none) -> Text {
  claim name.is_empty() or result.starts_with("Hole {printf.replace_control_chars(name)}\n")
  claim result.contains("New method: {summary(comparison.profile, comparison.best)}\n")
  claim result.contains("Old method: {summary(comparison.profile, comparison.greedy)}\n")
  claim comparison.best == comparison.uncapped
    or result.contains(
      "Without --max-stretches: {summary(comparison.profile, comparison.uncapped)}\n"
    )

  // The first table is of the whole best selection and its parts, and the second is of all the
  // differences.
  claim comparison.best.is_empty()
    or any stretches_table(given, shown, parts, asked) returned laid_out {
      given == comparison.profile
        and shown == comparison.best
        and parts == comparison.parts
        and asked == grade_places
        and result.contains(laid_out)
    }

  claim comparison.best == comparison.greedy
    or any differences_table(given, shown, asked) returned laid_out {
      given == comparison.profile
        and differences.between(comparison.best, comparison.greedy) returned shown
        and asked == grade_places
        and result.ends_with(laid_out)
    }

  profile = comparison.profile
  var text = if name.is_empty() { "" } else { "Hole {printf.replace_control_chars(name)}\n" }
  text.add("New method: {summary(profile, comparison.best)}\n")
  text.add("Old method: {summary(profile, comparison.greedy)}\n")
  if comparison.best != comparison.uncapped {
    text.add("Without --max-stretches: {summary(profile, comparison.uncapped)}\n")
  }

  spec table_start = text.size + 1
  if not comparison.best.is_empty() {
    text.add("\n{stretches_table(profile, comparison.best, comparison.parts, grade_places)}")
  }

  proof differences.selection_is_apart(profile.samples, profile.limits, comparison.best)
  proof differences.selection_is_apart(profile.samples, profile.limits, comparison.greedy)
  found = differences.between(comparison.best, comparison.greedy)
  prove every difference in found { can_show(profile, difference) } by {
    if profile.limits.max_stretches is none {
      differences.gain_is_never_negative(
        profile.samples, profile.limits, comparison.best, comparison.greedy, difference,
      )
    }
  }

  if not found.is_empty() {
    text.add("\n{differences_table(profile, found, grade_places)}")
  } else if not comparison.best.is_empty() {
    text.add("\nThe methods agree.\n")
  }

  // This says where the first table is, since the prover can't search the text for it.
  prove every stretches_table(_, _, _, _) returned laid_out {
    appears_at(text.bytes, laid_out.bytes, table_start)
  }

  text
}

spec fn are_allowed(profile: Profile, stretches: [Stretch]) -> Bool {
  every stretch in stretches { is_allowed(profile.samples, profile.limits, stretch) }
}

fn summary(profile: Profile, stretches: [Stretch]) -> Text {
  proved require are_allowed(profile, stretches)
  claim any score: Text {
    result == "{stretches.size.with_noun("stretch", "stretches")}, score {score}"
      and number_in(score.bytes, 18)
        == selection_score(profile.samples, profile.limits.cutoff, stretches)
  }

  score = Figure.of_score(profile.total_score(stretches)).text()
  "{stretches.size.with_noun("stretch", "stretches")}, score {score}"
}

fn stretches_table(
  profile: Profile,
  stretches: [Stretch],
  parts: [Parts],
  grade_places: GradePlaces?,
) -> Text {
  proved require are_allowed(profile, stretches)
  claim any stretch_rows(given, shown, their_parts, asked) returned rows {
    given == profile
      and shown == stretches
      and their_parts == parts
      and asked == grade_places
      and if rows.size == stretches.size {
        lays_out(result, stretch_headings, rows)
      } else {
        lays_out(result, labeled(stretch_headings), rows.map(labeled))
      }
  }

  rows = stretch_rows(profile, stretches, parts, grade_places)
  if rows.size == stretches.size { return format_table([stretch_headings] + rows, []) }
  format_table([labeled(stretch_headings)] + rows.map(labeled), [:left])
}

// Adds the first column of a table that has parts.
fn labeled(cells: List<Text>) -> List<Text> {
  claim result.size == cells.size + 1 and result[1..] == cells

  label: Text = if cells.size == part_cell_count { "including" } else { "" }
  [label] + cells
}

// How many rows the first `count` stretches have, with their parts.
spec fn rows_above(parts: [Parts], count: Int) -> Int {
  require count >= 0

  count + parts[..min(count, parts.size)].sum(own => own.shown().size)
}

// Each stretch has a row, and its parts' rows follow it.
fn stretch_rows(
  profile: Profile,
  stretches: [Stretch],
  parts: [Parts],
  grade_places: GradePlaces?,
) -> List<List<Text>> {
  proved require are_allowed(profile, stretches)
  claim result.size == rows_above(parts, stretches.size)
  claim every at, stretch in stretches {
    row = rows_above(parts, at)
    is_row_of(result[row], profile.samples, profile.limits.cutoff, stretch, grade_places)
      and if parts.get(at) is some(own) {
        every rank, part in own.shown() {
          is_part_row_of(
            result[row + 1 + rank],
            own.profile.samples,
            own.profile.limits.cutoff,
            part,
            grade_places,
          )
        }
      }
  }

  entry_rows(profile, stretches, entries_of(profile, stretches, parts), grade_places)
}

// A row shows the stretch at position `at`, or a part of it. A part has a profile of its own.
data Entry { at: Size, is_part: Bool, profile: read Profile, span: Stretch }

fn entries_of(profile: Profile, stretches: [Stretch], parts: [Parts]) -> List<Entry> {
  proved require are_allowed(profile, stretches)
  claim result.size == rows_above(parts, stretches.size)
  claim every entry in result { entry.is_among(profile, stretches) }
  claim every at in 0..stretches.size { lists_stretch(result, rows_above(parts, at), at, parts) }

  var entries = List<Entry>()
  for at, stretch in stretches {
    invariant entries.size == rows_above(parts, at)
    invariant every entry in entries { entry.is_among(profile, stretches) }

    // Rows are only added at the end, so each earlier stretch and its parts stay where they were.
    invariant every done in 0..at { lists_stretch(entries, rows_above(parts, done), done, parts) }

    entries.push(Entry { at, is_part: false, profile, span: stretch })
    if parts.get(at) is some(own) {
      shown = own.shown()
      entries.append(shown.map(span => Entry { at, is_part: true, profile: own.profile, span }))
    }
  }

  entries
}

fn entry_rows(
  profile: Profile,
  stretches: [Stretch],
  entries: [Entry],
  grade_places: GradePlaces?,
) -> List<List<Text>> {
  proved require every entry in entries { entry.is_among(profile, stretches) }
  claim result.size == entries.size
  claim every row, entry in entries { entry.is_shown_by(result[row], grade_places) }

  tops = figures.column(entries.map(entry => top(entry.profile, entry.span)))
  bottoms = figures.column(entries.map(entry => bottom(entry.profile, entry.span)))
  lengths =
    figures.column(entries.map(entry => Figure.of_measure(entry.profile.length(entry.span))))
  grades = entries.map(entry => grade(entry.profile, entry.span, grade_places))
  wastes = figures.column(stretches.map(stretch => Figure.of_measure(profile.waste(stretch))))
  scores = figures.column(stretches.map(stretch => Figure.of_score(profile.score(stretch))))

  rows = List<List<Text>>.filled_by(entries.size, row => {
    entry = entries[row]
    cells: List<Text> = [tops[row], bottoms[row], lengths[row], grades[row]]
    if entry.is_part { cells } else { cells + [wastes[entry.at], scores[entry.at]] }
  })

  prove every row, entry in entries { entry.is_shown_by(rows[row], grade_places) } by {
    rules.all_core_is_assayed_and_meets_cutoff(
      entry.profile.samples, entry.profile.limits, entry.span,
    )
  }

  rows
}

fn grade(profile: Profile, stretch: Stretch, grade_places: GradePlaces?) -> Text {
  proved require is_allowed(profile.samples, profile.limits, stretch)

  figures.grade_text(
    profile.score(stretch),
    profile.length(stretch),
    profile.limits.cutoff,
    grade_places,
  )
}

fn top(profile: Profile, stretch: Stretch) -> Figure {
  Figure.of_measure(profile.samples[stretch.start].from.units)
}

fn bottom(profile: Profile, stretch: Stretch) -> Figure {
  Figure.of_measure(profile.samples[stretch.end - 1].to.units)
}

fn differences_table(profile: Profile, found: [Difference], grade_places: GradePlaces?) -> Text {
  proved require every difference in found { can_show(profile, difference) }
  claim any difference_rows(given, shown, asked) returned rows {
    given == profile
      and shown == found
      and asked == grade_places
      and lays_out(result, label_headings + stretch_headings, rows)
  }

  headings = label_headings + stretch_headings
  rows = difference_rows(profile, found, grade_places)
  format_table([headings] + rows, [:left, :right, :left])
}

spec fn rows_for(found: [Difference]) -> Int {
  found.sum(difference => difference.best.size + difference.greedy.size)
}

// Each difference has a row for each of its stretches, the new method's first.
fn difference_rows(
  profile: Profile,
  found: [Difference],
  grade_places: GradePlaces?,
) -> List<List<Text>> {
  proved require every difference in found { can_show(profile, difference) }
  claim result.size == rows_for(found)
  claim every at, difference in found {
    every row, stretch in difference.best + difference.greedy {
      cells = result[rows_for(found[..at]) + row]
      cells.size >= 3
        and is_label_of(cells[..3], profile, difference, row)
        and is_row_of(cells[3..], profile.samples, profile.limits.cutoff, stretch, grade_places)
    }
  }

  gains = figures.column(found.map(difference => gain(profile, difference)))
  var labels = List<List<Text>>(), stretches = List<Stretch>()
  for at, difference in found {
    invariant labels.size == stretches.size and stretches.size == rows_for(found[..at])
    invariant every done in 0..at {
      every row, stretch in found[done].best + found[done].greedy {
        index = rows_for(found[..done]) + row
        0 <= index < labels.size
          and stretches[index] == stretch
          and is_label_of(labels[index], profile, found[done], row)
      }
    }

    labels.append(labels_of(profile, difference, gains[at]))
    stretches.append(difference.best + difference.greedy)
  }

  cells = stretch_rows(profile, stretches, parts: [], grade_places)
  List.filled_by(cells.size, row => labels[row] + cells[row])
}

fn labels_of(profile: Profile, difference: Difference, gain_text: Str) -> List<List<Text>> {
  proved require number_in(gain_text.bytes, 18) == gain_of(profile, difference)
  claim result.size == difference.best.size + difference.greedy.size
  claim every row, cells in result { is_label_of(cells, profile, difference, row) }

  (from, to) = (top(profile, difference.span).text(), bottom(profile, difference.span).text())
  List.filled_by(difference.best.size + difference.greedy.size, row => {
    method: Text = if row < difference.best.size { "new" } else { "old" }
    if row == 0 { ["{from} to {to}", gain_text, method] } else { ["", "", method] }
  })
}

spec fn can_show(profile: Profile, difference: Difference) -> Bool {
  are_allowed(profile, difference.best)
    and are_allowed(profile, difference.greedy)
    and if profile.limits.max_stretches is none { gain_of(profile, difference) >= 0 }
}

fn gain(profile: Profile, difference: Difference) -> Figure {
  claim result.scale == 18 and result.units == gain_of(profile, difference)

  Figure.of_score(profile.total_score(difference.best) - profile.total_score(difference.greedy))
}

// Whether the text is what the library made of these headings and all of these rows.
spec fn lays_out(text: Str, headings: List<Text>, rows: List<List<Text>>) -> Bool {
  any unicode.format_table(given, _) returned laid_out {
    is_indented_from(given, [headings] + rows) and text == laid_out
  }
}

// Whether it has the same cells, but for spaces in front of them.
spec fn is_indented_from(indented: [List<Text>], rows: [List<Text>]) -> Bool {
  indented.size == rows.size and every row, cells in rows {
    indented[row].size == cells.size and every column, cell in cells {
      indented[row][column] == cell
        or any width: Int { indented[row][column] == cell.pad_start(width) }
    }
  }
}

// The rows end with a stretch's cells, and `leading` aligns the columns before those.
fn format_table(rows: [List<Text>], take leading: List<unicode.Align>) -> Text {
  lined_up = with_points_lined_up(rows, leading.size + grade_column)
  unicode.format_table(lined_up, leading + stretch_alignments)
}

// Indents a column's cells, so that aligning them left lines up their points and puts the heading
// at the right. Spaces after them would be left at the end of a part's line.
fn with_points_lined_up(rows: [List<Text>], column: Size) -> List<List<Text>> {
  claim is_indented_from(result, rows)

  var whole = 0, fraction = 0
  for cells in rows[1..] {
    whole = max(whole, cells[column].size - fraction_width(cells[column]))
    fraction = max(fraction, fraction_width(cells[column]))
  }

  width = max(whole + fraction, rows[0][column].size)
  List.filled_by(rows.size, row => {
    var cells = rows[row]
    spare = if row == 0 { 0 } else { fraction - fraction_width(cells[column]) }
    cells[column] = cells[column].pad_start(width - spare)
    cells
  })
}

// This counts the point, if there is one.
fn fraction_width(number: Str) -> Int { number.size - number.find_or_end('.') }
