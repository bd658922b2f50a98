// What a stretch is, and the limits that it has to keep.
part proofs/rules

import ./samples { Measure, Sample, Samples }

pub type StretchCount = Int where 1 <= it <= 100, "must be a whole number from 1 to 100"

// Waste is core whose grade is below the cutoff. A limit of none allows any amount.
pub data Limits {
  cutoff: Measure,
  min_length: Measure = 0,
  max_waste: Measure? = none,
  max_waste_run: Measure? = none,
  max_stretches: StretchCount? = none,  // The cap on one hole's stretches.
}

// The slice `start..end` of a hole's samples, so it can't split one.
pub data Stretch { start: Size, end: Size } where start < end

// A length times a grade, in the product of their units, so it has 18 decimal places. A score is
// the metal above the cutoff.
pub type Metal = i128

// The rest of this file states the rules for claims. It's never run, and its arithmetic is exact.

pub spec fn sample_length(sample: Sample) -> Int { sample.to.units - sample.from.units }

pub spec fn length_of(core: [Sample]) -> Int { core.sum(sample => sample_length(sample)) }

pub spec fn metal_of(core: [Sample]) -> Int {
  core.sum(sample => sample_length(sample) * sample.grade.units)
}

pub spec fn score_of(core: [Sample], cutoff: Measure) -> Int {
  core.sum(sample => sample_length(sample) * (sample.grade.units - cutoff.units))
}

pub spec fn waste_of(core: [Sample], cutoff: Measure) -> Int {
  core.sum(sample => if sample.grade < cutoff { sample_length(sample) } else { 0 })
}

pub spec fn is_at_most(length: Int, limit: Measure?) -> Bool {
  if limit is some(most) { length <= most.units } else { true }
}

pub spec fn is_unbroken(samples: [Sample], start: Int, end: Int) -> Bool {
  require 0 <= start <= end <= samples.size

  every at in start + 1..end { samples[at - 1].to == samples[at].from }
}

// Whether these samples are all waste, and add up to more than the limit on one run.
pub spec fn is_long_run(samples: [Sample], limits: Limits, start: Int, end: Int) -> Bool {
  require 0 <= start <= end <= samples.size

  (every at in start..end { samples[at].grade < limits.cutoff })
    and not is_at_most(waste_of(samples[start..end], limits.cutoff), limits.max_waste_run)
}

// Whether these samples have no missing core between them, and keep both waste limits.
pub spec fn can_join(samples: [Sample], limits: Limits, start: Int, end: Int) -> Bool {
  require 0 <= start <= end <= samples.size

  is_unbroken(samples, start, end)
    and is_at_most(waste_of(samples[start..end], limits.cutoff), limits.max_waste)
    and every run_end in start..=end {
      every run_start in start..run_end { not is_long_run(samples, limits, run_start, run_end) }
    }
}

pub spec fn is_allowed(samples: [Sample], limits: Limits, stretch: Stretch) -> Bool {
  stretch.end <= samples.size
    and can_join(samples, limits, stretch.start, stretch.end)
    and samples[stretch.end - 1].to.units - samples[stretch.start].from.units
      >= limits.min_length.units
    and score_of(samples[stretch.start..stretch.end], limits.cutoff) >= 0
}

// Whether the stretches keep every limit except the cap on their number.
pub spec fn is_uncapped_selection(samples: [Sample], limits: Limits, stretches: [Stretch]) -> Bool {
  (every stretch in stretches { is_allowed(samples, limits, stretch) })
    and every at in 1..stretches.size { stretches[at - 1].end <= stretches[at].start }
}

pub spec fn is_within_cap(count: Int, limits: Limits) -> Bool {
  if limits.max_stretches is some(most) { count <= most } else { true }
}

pub spec fn is_selection(samples: [Sample], limits: Limits, stretches: [Stretch]) -> Bool {
  is_uncapped_selection(samples, limits, stretches) and is_within_cap(stretches.size, limits)
}

pub spec fn stretch_score(samples: [Sample], cutoff: Measure, stretch: Stretch) -> Int {
  if stretch.end > samples.size { return 0 }
  score_of(samples[stretch.start..stretch.end], cutoff)
}

pub spec fn selection_score(samples: [Sample], cutoff: Measure, stretches: [Stretch]) -> Int {
  stretches.sum(stretch => stretch_score(samples, cutoff, stretch))
}

pub spec fn is_unbeaten(samples: [Sample], limits: Limits, stretches: [Stretch]) -> Bool {
  every other: List<Stretch> {
    if is_selection(samples, limits, other) {
      selection_score(samples, limits.cutoff, other)
        <= selection_score(samples, limits.cutoff, stretches)
    }
  }
}

pub spec fn is_best_uncapped(samples: [Sample], limits: Limits, stretches: [Stretch]) -> Bool {
  is_uncapped_selection(samples, limits, stretches) and every other: List<Stretch> {
    if is_uncapped_selection(samples, limits, other) {
      selection_score(samples, limits.cutoff, other)
        <= selection_score(samples, limits.cutoff, stretches)
    }
  }
}

// What a geologist would check from the reported depths, without knowing the rules above.

pub proof fn no_depth_is_reported_twice(
  samples: Samples,
  limits: Limits,
  stretches: [Stretch],
  upper: Size,
  lower: Size,
) {
  require is_selection(samples, limits, stretches) and upper < lower < stretches.size
  claim samples[stretches[upper].end - 1].to <= samples[stretches[lower].start].from
  decreases lower

  if upper < lower - 1 {
    no_depth_is_reported_twice(samples, limits, stretches, upper, lower - 1)
  }

  depths_increase(samples, stretches[lower - 1].end, stretches[lower].start)
}

pub proof fn all_core_is_assayed_and_meets_cutoff(
  samples: Samples,
  limits: Limits,
  stretch: Stretch,
) {
  require is_allowed(samples, limits, stretch)

  spec core = samples[stretch.start..stretch.end]
  spec length = samples[stretch.end - 1].to.units - samples[stretch.start].from.units
  claim length_of(core) == length and length > 0
  claim metal_of(core) >= limits.cutoff.units * length
  claim metal_of(core) == limits.cutoff.units * length + score_of(core, limits.cutoff)

  lengths_add_up(samples, stretch.start, stretch.end)
  score_is_metal_above_cutoff(core, limits.cutoff)
}
