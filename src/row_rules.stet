// What each row of the report's tables has to say. This is for claims, and is never run.
import ./differences { Difference }
import ./figures { GradePlaces, number_in }
import ./profile { Profile }
import ./rules { Stretch }
import ./samples { Measure, Sample }

// Whether these cells, from From to Score, say what a reader would work out from the samples.
pub spec fn is_row_of(
  cells: [Text],
  samples: [Sample],
  cutoff: Measure,
  stretch: Stretch,
  grade_places: GradePlaces?,
) -> Bool {
  if cells.size != 6 or not begins_row_of(cells, samples, cutoff, stretch, grade_places) {
    return false
  }

  core = samples[stretch.start..stretch.end]
  number_in(cells[4].bytes, 9) == rules.waste_of(core, cutoff)
    and number_in(cells[5].bytes, 18) == rules.metal_of(core) - cutoff.units * rules.length_of(core)
}

// A part's cutoff is the grade that it was selected for.
pub spec fn is_part_row_of(
  cells: [Text],
  samples: [Sample],
  cutoff: Measure,
  part: Stretch,
  grade_places: GradePlaces?,
) -> Bool {
  cells.size == 4 and begins_row_of(cells, samples, cutoff, part, grade_places)
}

spec fn begins_row_of(
  cells: [Text],
  samples: [Sample],
  cutoff: Measure,
  stretch: Stretch,
  grade_places: GradePlaces?,
) -> Bool {
  if cells.size < 4 or stretch.end > samples.size { return false }
  core = samples[stretch.start..stretch.end]
  number_in(cells[0].bytes, 9) == samples[stretch.start].from.units
    and number_in(cells[1].bytes, 9) == samples[stretch.end - 1].to.units
    and number_in(cells[2].bytes, 9) == rules.length_of(core)
    and is_grade_of(
      cells[3].bytes,
      rules.metal_of(core),
      rules.length_of(core),
      cutoff,
      grade_places,
    )
}

// It's never below the cutoff or above the true grade. It's within 0.001 of the true grade, or
// within one in the last place that was asked for, and is then the true grade cut short. It's also
// within one in the last place that's written, so each of its digits is the true grade's.
spec fn is_grade_of(
  cell: [u8],
  metal: Int,
  length: Int,
  cutoff: Measure,
  grade_places: GradePlaces?,
) -> Bool {
  number_in(cell, 9) is some(grade)
    and grade >= cutoff.units
    and grade * length <= metal < (grade + pow10(9 - (grade_places else 3))) * length
    and metal < (grade + pow10(9 - figures.places_written(cell))) * length
    and if grade_places is some(count) {
      length > 0 and grade == figures.cut_short(metal / length, count, cutoff)
    }
}

// A difference's depths and gain are on its first row.
pub spec fn is_label_of(cells: [Text], profile: Profile, difference: Difference, row: Int) -> Bool {
  cells.size == 3
    and cells[2] == (if row < difference.best.size { "new" } else { "old" })
    and if row == 0 {
      are_depths_of(cells[0], profile.samples, difference.span)
        and number_in(cells[1].bytes, 18) == gain_of(profile, difference)
    }
}

spec fn are_depths_of(cell: Text, samples: [Sample], span: Stretch) -> Bool {
  span.end <= samples.size and any from: Text, to: Text {
    cell == "{from} to {to}"
      and number_in(from.bytes, 9) == samples[span.start].from.units
      and number_in(to.bytes, 9) == samples[span.end - 1].to.units
  }
}

pub spec fn gain_of(profile: Profile, difference: Difference) -> Int {
  differences.gain_of(profile.samples, profile.limits.cutoff, difference)
}
