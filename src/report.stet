// Lays out one hole's stretches, and the differences between the methods, for a person to read.
import printf
import unicode
import ./comparison { Comparison }
import ./differences { Difference }
import ./figures { Figure }
import ./profile { Profile }
import ./rules { Stretch }

const stretch_headings: List<Text> = ["From", "To", "Length", "Grade", "Waste", "Score"]

pub fn of_hole(name: Str, comparison: Comparison) -> Text {
  profile = comparison.profile
  var text = if name.is_empty() { "" } else { "Hole {printf.replace_control_chars(name)}\n" }
  text.add("New method: {summary(profile, comparison.best)}\n")
  text.add("Old method: {summary(profile, comparison.greedy)}\n")

  if not comparison.best.is_empty() {
    text.add("\n{format_table([stretch_headings] + stretch_rows(profile, comparison.best), [])}")
  }

  found = differences.between(comparison.best, comparison.greedy)
  if not found.is_empty() {
    text.add("\n{differences_table(profile, found)}")
  } else if not comparison.best.is_empty() {
    text.add("\nThe methods agree.\n")
  }

  text
}

fn summary(profile: Profile, stretches: [Stretch]) -> Text {
  score = Figure.of_score(profile.total_score(stretches))
  "{stretches.size.with_noun("stretch", "stretches")}, score {score}"
}

// The cells below stretch_headings, with a row for each stretch.
fn stretch_rows(profile: Profile, stretches: [Stretch]) -> List<List<Text>> {
  cutoff = profile.limits.cutoff
  columns = [
    figures.column(stretches.map(stretch => top(profile, stretch))),
    figures.column(stretches.map(stretch => bottom(profile, stretch))),
    figures.column(stretches.map(stretch => Figure.of_measure(profile.length(stretch)))),
    figures.column(stretches.map(stretch => {
      Figure.of_grade(profile.score(stretch), profile.length(stretch), cutoff)
    })),
    figures.column(stretches.map(stretch => Figure.of_measure(profile.waste(stretch)))),
    figures.column(stretches.map(stretch => Figure.of_score(profile.score(stretch)))),
  ]
  List.filled_by(stretches.size, row => columns.map(column => column[row]))
}

fn top(profile: Profile, stretch: Stretch) -> Figure {
  Figure.of_measure(profile.samples[stretch.start].from.units)
}

fn bottom(profile: Profile, stretch: Stretch) -> Figure {
  Figure.of_measure(profile.samples[stretch.end - 1].to.units)
}

// Each difference has a row for each of its stretches. Its depths and gain are on the first.
fn differences_table(profile: Profile, found: [Difference]) -> Text {
  gains = figures.column(found.map(difference => gain(profile, difference)))
  var labels = List<List<Text>>(), stretches = List<Stretch>()
  for at, difference in found {
    depths = "{top(profile, difference.span)} to {bottom(profile, difference.span)}"
    for row, stretch in difference.best + difference.greedy {
      method: Text = if row < difference.best.size { "new" } else { "old" }
      labels.push(if row == 0 { [depths, gains[at], method] } else { ["", "", method] })
      stretches.push(stretch)
    }
  }

  var rows: List<List<Text>> = [["Where they differ", "Gain", "Method"]]
  rows[0].extend(stretch_headings)
  for row, cells in stretch_rows(profile, stretches) { rows.push(labels[row] + cells) }
  format_table(rows, [:left, :right, :left])
}

// It's never negative, or swapping in the old stretches would improve on the best selection.
fn gain(profile: Profile, difference: Difference) -> Figure {
  Figure.of_score(profile.total_score(difference.best) - profile.total_score(difference.greedy))
}

// The rows end with a stretch's cells, and `leading` aligns the columns before those.
fn format_table(rows: [List<Text>], take leading: List<unicode.Align>) -> Text {
  unicode.format_table(rows, leading + List.filled(stretch_headings.size, unicode.Align.right))
}
