// Makes the columns of a hole's two tables. row_rules.stet states what each row has to say.
part proofs/tables

import ./columns { Column, have_rows }
import ./differences { Difference }
import ./figures { Figure, GradePlaces }
import ./parts { Parts }
import ./profile { Profile }
import ./row_rules { Entry, are_depths_of, gain_of, is_labeled }
import ./rules { Stretch, is_allowed }

pub spec fn are_allowed(profile: Profile, stretches: [Stretch]) -> Bool {
  every stretch in stretches { is_allowed(profile.samples, profile.limits, stretch) }
}

// How many rows the first `count` stretches have, with their parts.
spec fn rows_above(parts: [Parts], count: Int) -> Int {
  require count >= 0

  count + parts[..min(count, parts.size)].sum(own => own.shown().size)
}

// Each stretch has a row, and its parts' rows follow it. If there are any, a first column marks
// them.
pub fn of_stretches(
  profile: Profile,
  stretches: [Stretch],
  parts: [Parts],
  grade_places: GradePlaces?,
) -> List<Column> {
  proved require are_allowed(profile, stretches)
  spec row_count = rows_above(parts, stretches.size)
  claim have_rows(result, row_count)
  claim result.size == if row_count == stretches.size { 6 } else { 7 }
  claim every at, stretch in stretches {
    row = rows_above(parts, at)
    Entry { profile, span: stretch, is_part: false }.is_shown_in(result, row, grade_places)
      and if parts.get(at) is some(own) {
        every rank, part in own.shown() {
          entry = Entry { profile: own.profile, span: part, is_part: true }
          entry.is_shown_in(result, row + 1 + rank, grade_places)
        }
      }
  }

  entries = entries_of(profile, stretches, parts)
  measured = figure_columns(entries, grade_places)
  if not entries.any(entry => entry.is_part) { return measured }
  marks = Column.of_words("", entries.map(entry => if entry.is_part { "including" } else { "" }))
  [marks] + measured
}

fn entries_of(profile: Profile, stretches: [Stretch], parts: [Parts]) -> List<Entry> {
  proved require are_allowed(profile, stretches)
  claim result.size == rows_above(parts, stretches.size) and can_measure(result)
  claim result.any(entry => entry.is_part) == (result.size > stretches.size)
  claim every at, stretch in stretches { lists_stretch(result, profile, stretch, parts, at) }

  var entries = List<Entry>()
  for at, stretch in stretches {
    invariant entries.size == rows_above(parts, at) and can_measure(entries)
    invariant entries.size >= at and entries.any(entry => entry.is_part) == (entries.size > at)

    entries.push(Entry { profile, span: stretch, is_part: false })
    if parts.get(at) is some(own) {
      entries.append(own.shown().map(span => Entry { profile: own.profile, span, is_part: true }))
    }
  }

  entries
}

spec fn rows_for(found: [Difference]) -> Int {
  found.sum(difference => difference.best.size + difference.greedy.size)
}

pub spec fn can_show(profile: Profile, difference: Difference) -> Bool {
  are_allowed(profile, difference.best)
    and are_allowed(profile, difference.greedy)
    and if profile.limits.max_stretches is none { gain_of(profile, difference) >= 0 }
}

// Each difference has a row for each of its stretches, the new method's first.
pub fn of_differences(
  profile: Profile,
  found: [Difference],
  grade_places: GradePlaces?,
) -> List<Column> {
  proved require every difference in found { can_show(profile, difference) }
  claim have_rows(result, rows_for(found)) and result.size == 9
  claim every at, difference in found {
    every rank, stretch in difference.best + difference.greedy {
      row = rows_for(found[..at]) + rank
      is_labeled(result, row, profile, difference, rank)
        and Entry { profile, span: stretch, is_part: false }.is_shown_in(result, row, grade_places)
    }
  }

  choices = choices_in(found)
  entries = choices.map(choice => Entry { profile, span: choice.stretch(), is_part: false })
  label_columns(profile, choices) + figure_columns(entries, grade_places)
}

// One of the stretches that the methods chose in a difference, counting the new method's first.
data Choice { difference: read Difference, rank: Size }

fn choices_in(found: [Difference]) -> List<Choice> {
  claim result.size == rows_for(found)
  claim every choice in result { choice.is_among(found) }
  claim every at in 0..found.size { lists_difference(result, found, at) }

  var choices = List<Choice>()
  for difference in found {
    count = difference.best.size + difference.greedy.size
    choices.append(List.filled_by(count, rank => Choice { difference, rank }))
  }

  choices
}

fn Choice.is_new(self) -> Bool { @rank < @difference.best.size }

fn Choice.stretch(self) -> Stretch {
  (best, greedy) = (@difference.best, @difference.greedy)
  if @is_new() { best[@rank] } else { greedy[@rank - best.size] }
}

// A difference's depths and gain are on its first row alone.
fn Choice.depths(self, profile: Profile) -> Text {
  claim if @rank == 0 { are_depths_of(result, profile.samples, @difference.span) }

  if @rank > 0 { return "" }
  (from, to) = (top(profile, @difference.span).text(), bottom(profile, @difference.span).text())
  "{from} to {to}"
}

fn Choice.gain(self, profile: Profile) -> Figure? {
  if @rank > 0 { return none }
  Figure.of_score(profile.total_score(@difference.best) - profile.total_score(@difference.greedy))
}

fn label_columns(profile: Profile, choices: [Choice]) -> List<Column> {
  claim have_rows(result, choices.size) and result.size == 3
  claim every row, choice in choices {
    is_labeled(result, row, profile, choice.difference, choice.rank)
  }

  [
    Column.of_words("Where they differ", choices.map(choice => choice.depths(profile))),
    exact_column("Gain", choices.map(choice => choice.gain(profile))),
    Column.of_words("Method", choices.map(choice => if choice.is_new() { "new" } else { "old" })),
  ]
}

// The columns that both tables end with.
fn figure_columns(entries: [Entry], grade_places: GradePlaces?) -> List<Column> {
  proved require can_measure(entries)
  claim have_rows(result, entries.size) and result.size == 6
  claim every row, entry in entries { entry.is_shown_in(result, row, grade_places) } by {
    rules.all_core_is_assayed_and_meets_cutoff(
      entry.profile.samples, entry.profile.limits, entry.span,
    )
  }

  grades = entries.map(entry => {
    (profile, span) = (entry.profile, entry.span)
    cutoff = profile.limits.cutoff
    figures.grade_text(profile.score(span), profile.length(span), cutoff, grade_places)
  })

  [
    exact_column("From", entries.map(entry => top(entry.profile, entry.span))),
    exact_column("To", entries.map(entry => bottom(entry.profile, entry.span))),
    exact_column("Length", entries.map(entry => length(entry))),
    Column.of_numbers("Grade", grades),
    exact_column("Waste", entries.map(waste)),
    exact_column("Score", entries.map(score)),
  ]
}

fn exact_column(heading: Str, exact: [Figure?]) -> Column {
  proved require figures.have_one_scale(exact)

  Column.of_numbers(heading, figures.with_same_places(exact))
}

fn top(profile: Profile, stretch: Stretch) -> Figure {
  Figure.of_measure(profile.samples[stretch.start].from.units)
}

fn bottom(profile: Profile, stretch: Stretch) -> Figure {
  Figure.of_measure(profile.samples[stretch.end - 1].to.units)
}

fn length(entry: Entry) -> Figure { Figure.of_measure(entry.profile.length(entry.span)) }

// A part's row ends with its grade, so it has no waste or score.
fn waste(entry: Entry) -> Figure? {
  if entry.is_part { none } else { Figure.of_measure(entry.profile.waste(entry.span)) }
}

fn score(entry: Entry) -> Figure? {
  if entry.is_part { none } else { Figure.of_score(entry.profile.score(entry.span)) }
}
