// What each row of the report's tables has to say. The spec functions are only for claims.
import ./columns { Column }
import ./differences { Difference }
import ./figures { GradePlaces, number_in }
import ./profile { Profile }
import ./rules { Stretch }
import ./samples { Measure, Sample }

// What a row is about: a stretch, or a part of one. A part has a profile of its own, whose cutoff
// is the grade that it was selected for.
pub data Entry { profile: read Profile, span: Stretch, is_part: Bool }

// Whether this row of the last six columns says what a reader would work out from the samples.
pub spec fn Entry.is_shown_in(
  self,
  columns: [Column],
  row: Int,
  grade_places: GradePlaces?,
) -> Bool {
  (samples, cutoff) = (@profile.samples, @profile.limits.cutoff)
  [.., from, to, length, grade, waste, score] = columns else return false
  if not has_row(columns, row) or @span.end > samples.size { return false }

  core = samples[@span.start..@span.end]
  (true_length, metal) = (rules.length_of(core), rules.metal_of(core))
  number_in(from.cells[row].bytes, 9) == samples[@span.start].from.units
    and number_in(to.cells[row].bytes, 9) == samples[@span.end - 1].to.units
    and number_in(length.cells[row].bytes, 9) == true_length
    and is_grade_of(grade.cells[row].bytes, metal, true_length, cutoff, grade_places)
    and if @is_part {
      waste.cells[row].is_empty() and score.cells[row].is_empty()
    } else {
      number_in(waste.cells[row].bytes, 9) == rules.waste_of(core, cutoff)
        and number_in(score.cells[row].bytes, 18) == metal - cutoff.units * true_length
    }
}

spec fn has_row(columns: [Column], row: Int) -> Bool {
  every column in columns { 0 <= row < column.cells.size }
}

// It's never below the cutoff or above the true grade. It's within 0.001 of the true grade, or
// within one in the last place that was asked for, and is then the true grade cut short. It's also
// within one in the last place that's written, so each of its digits is the true grade's.
spec fn is_grade_of(
  cell: [u8],
  metal: Int,
  length: Int,
  cutoff: Measure,
  grade_places: GradePlaces?,
) -> Bool {
  number_in(cell, 9) is some(grade)
    and grade >= cutoff.units
    and grade * length <= metal < (grade + pow10(9 - (grade_places else 3))) * length
    and metal < (grade + pow10(9 - figures.places_written(cell))) * length
    and if grade_places is some(count) {
      length > 0 and grade == figures.cut_short(metal / length, count, cutoff)
    }
}

// Whether this row of the first three columns is right for a difference's stretch of this rank. The
// new method's come first, and the difference's depths and gain are on its first row.
pub spec fn is_labeled(
  columns: [Column],
  row: Int,
  profile: Profile,
  difference: Difference,
  rank: Int,
) -> Bool {
  [depths, gain, method, ..] = columns else return false
  has_row(columns, row)
    and method.cells[row] == (if rank < difference.best.size { "new" } else { "old" })
    and if rank == 0 {
      are_depths_of(depths.cells[row], profile.samples, difference.span)
        and number_in(gain.cells[row].bytes, 18) == gain_of(profile, difference)
    }
}

pub spec fn are_depths_of(cell: Text, samples: [Sample], span: Stretch) -> Bool {
  span.end <= samples.size and any from: Text, to: Text {
    cell == "{from} to {to}"
      and number_in(from.bytes, 9) == samples[span.start].from.units
      and number_in(to.bytes, 9) == samples[span.end - 1].to.units
  }
}

pub spec fn gain_of(profile: Profile, difference: Difference) -> Int {
  differences.gain_of(profile.samples, profile.limits.cutoff, difference)
}
