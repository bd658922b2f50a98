// Running totals down one hole, which measure any stretch and judge it in constant time.
part proofs/profile

import ./rules { Limits, Metal, Stretch, can_join, is_at_most, score_of, waste_of }
import ./samples { Measure, Sample, Samples }

// Each list has an entry for every boundary between samples, from 0 to samples.size.
pub type Profile {
  pub readonly samples: Samples,
  pub readonly limits: Limits,
  pub readonly score_above: List<Metal>,
  waste_above: List<Int>,

  // The first sample from which a stretch can reach this boundary with no missing core, and within
  // the waste limits. It's the boundary itself if there is none.
  pub readonly earliest_starts: List<Size>,
}
  claim are_running_scores(@samples, @limits.cutoff, @score_above)
  claim are_running_waste(@samples, @limits.cutoff, @waste_above)
  claim are_earliest_starts(@samples, @limits, @earliest_starts)

pub spec fn are_running_scores(samples: [Sample], cutoff: Measure, totals: [Metal]) -> Bool {
  totals.size == samples.size + 1
    and every end, total in totals { total == score_of(samples[..end], cutoff) }
}

spec fn are_running_waste(samples: [Sample], cutoff: Measure, totals: [Int]) -> Bool {
  totals.size == samples.size + 1
    and every end, total in totals { total == waste_of(samples[..end], cutoff) }
}

spec fn is_earliest_start(samples: [Sample], limits: Limits, start: Int, end: Int) -> Bool {
  0 <= start <= end <= samples.size
    and can_join(samples, limits, start, end)
    and every earlier in 0..start { not can_join(samples, limits, earlier, end) }
}

pub spec fn are_earliest_starts(samples: [Sample], limits: Limits, starts: [Size]) -> Bool {
  starts.size == samples.size + 1
    and every end, start in starts { is_earliest_start(samples, limits, start, end) }
}

pub fn Profile.new(take samples: Samples, limits: Limits) -> Profile {
  claim result.samples == old samples and result.limits == limits

  score_above = running_scores(samples, limits.cutoff)
  waste_above = running_waste(samples, limits.cutoff)
  earliest_starts = find_earliest_starts(samples, limits, waste_above)
  Profile { samples, limits, score_above, waste_above, earliest_starts }
}

fn running_scores(samples: [Sample], cutoff: Measure) -> List<Metal> {
  claim are_running_scores(samples, cutoff, result)

  var totals: List<Metal> = [0]
  for at, sample in samples {
    length = sample.to.units - sample.from.units
    totals.push(totals[at] + i128(length) * (sample.grade.units - cutoff.units))
  }

  totals
}

fn running_waste(samples: [Sample], cutoff: Measure) -> List<Int> {
  claim are_running_waste(samples, cutoff, result)

  var totals: List<Int> = [0]
  for at, sample in samples {
    waste = if sample.grade < cutoff { sample.to.units - sample.from.units } else { 0 }
    totals.push(totals[at] + waste)
  }

  totals
}

// Shortening a stretch never adds waste or a gap, so the earliest start only moves down the hole.
fn find_earliest_starts(samples: [Sample], limits: Limits, waste_above: [Int]) -> List<Size> {
  proved require are_running_waste(samples, limits.cutoff, waste_above)
  claim are_earliest_starts(samples, limits, result)

  var starts: List<Size> = [0]
  var start = 0, run_start = 0
  for at, sample in samples {
    invariant starts.size == at + 1
    invariant is_earliest_start(samples, limits, start, at)
    invariant is_last_run(samples, limits.cutoff, run_start, at)

    end = at + 1
    if at > 0 and samples[at - 1].to != sample.from { start = at }
    if sample.grade >= limits.cutoff { run_start = end }
    while start < end {
      invariant every earlier in 0..start { not can_join(samples, limits, earlier, end) }

      proof joining_one_more(samples, limits, start, run_start, end)
      proof sums_between(samples, limits.cutoff, max(start, run_start), end)
      waste = waste_above[end] - waste_above[start]
      last_run = waste_above[end] - waste_above[max(start, run_start)]
      if is_within(waste, limits.max_waste) and is_within(last_run, limits.max_waste_run) { break }
      start += 1
    }

    starts.push(start)
  }

  starts
}

fn is_within(length: Int, limit: Measure?) -> Bool {
  limit is not some(most) or length <= most.units
}

// Lengths are in a Measure's units.
pub fn Profile.length(self, stretch: Stretch) -> Int {
  @samples[stretch.end - 1].to.units - @samples[stretch.start].from.units
}

pub fn Profile.waste(self, stretch: Stretch) -> Int {
  claim result == waste_of(@samples[stretch.start..stretch.end], @limits.cutoff)

  @waste_above[stretch.end] - @waste_above[stretch.start]
}

pub fn Profile.score(self, stretch: Stretch) -> Metal {
  claim result == rules.stretch_score(@samples, @limits.cutoff, stretch)

  @score_above[stretch.end] - @score_above[stretch.start]
}

pub fn Profile.total_score(self, stretches: [Stretch]) -> Metal {
  claim result == rules.selection_score(@samples, @limits.cutoff, stretches)

  stretches.sum(stretch => @score(stretch))
}

pub fn Profile.is_long_enough(self, stretch: Stretch) -> Bool {
  @length(stretch) >= @limits.min_length.units
}

pub fn Profile.allows(self, stretch: Stretch) -> Bool {
  claim result == rules.is_allowed(@samples, @limits, stretch)

  stretch.end <= @samples.size
    and stretch.start >= @earliest_starts[stretch.end]
    and @is_long_enough(stretch)
    and @score(stretch) >= 0
}

// Whether the stretches are few enough, are all allowed, and follow each other down the hole with
// no overlap.
pub fn Profile.allows_all(self, stretches: [Stretch]) -> Bool {
  claim result == rules.is_selection(@samples, @limits, stretches)

  (@limits.max_stretches is not some(most) or stretches.size <= most)
    and stretches.all(stretch => @allows(stretch))
    and every at in 1..stretches.size { stretches[at - 1].end <= stretches[at].start }
}
