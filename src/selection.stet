// Selects the stretches with the most metal above cutoff, by dynamic programming.
//
// The best plan down to a boundary either leaves out the sample above that boundary, or ends there
// with a stretch that's added to the best plan down to the stretch's start. The starts that the
// limits allow form a window that slides down the hole, so the whole takes linear time.
part proofs/selection

import ./profile { Profile }
import ./rules { Limits, Metal, Stretch, is_allowed, is_selection, selection_score, stretch_score }
import ./samples { Sample }
import ./window { Window }

// Compared field by field. The length makes core that's exactly at the cutoff count, and the last
// field keeps a run of ore in one piece.
data Merit { score: Metal, length: Int, minus_count: Int }

Merit is Ordered

// The best selection among the samples above a boundary. If its last stretch ends at that boundary,
// last_start is where that stretch starts.
data Plan { merit: Merit, last_start: Size? }

// Returns the best selection, in depth order.
pub fn best_stretches(profile: Profile) -> List<Stretch> {
  spec samples = profile.samples
  spec limits = profile.limits
  claim is_selection(samples, limits, result)
  claim every other: List<Stretch> {
    if is_selection(samples, limits, other) {
      selection_score(samples, limits.cutoff, other)
        <= selection_score(samples, limits.cutoff, result)
    }
  }

  plans = best_plans(profile)
  prove every other: List<Stretch> {
    if is_selection(samples, limits, other) {
      selection_score(samples, limits.cutoff, other) <= plans[samples.size].merit.score
    }
  } by {
    no_selection_beats_plan(samples, limits, plans, other, samples.size)
  }

  trace_back(profile, plans)
}

fn best_plans(profile: Profile) -> List<Plan> {
  claim result.size == profile.samples.size + 1
  claim are_best_plans(profile.samples, profile.limits, result)

  var plans: List<Plan> = [
    Plan { merit: Merit { score: 0, length: 0, minus_count: 0 }, last_start: none },
  ]
  var starts = Window<Merit>()
  for end in 1..profile.samples.size + 1 {
    invariant plans.size == end and are_best_plans(profile.samples, profile.limits, plans)
    invariant starts.values.size < end and are_starts(profile, plans, starts.values, end - 1)

    while starts.values.size < end {
      invariant starts.values.size <= end and are_starts(profile, plans, starts.values, end)

      start = starts.values.size
      if not profile.is_long_enough(Stretch { start, end }) { break }
      starts.push(merit_as_start(profile, plans[start].merit, start))
    }

    proof window_has_allowed_starts(profile, plans, starts.values, end)

    // A stretch below the cutoff never wins here, since it does worse than leaving its samples out.
    var plan = Plan { merit: plans[end - 1].merit, last_start: none }
    if starts.greatest_from(profile.earliest_starts[end]) is some(start) {
      merit = merit_with(profile, plans[start].merit, Stretch { start, end })
      if merit > plan.merit { plan = Plan { merit, last_start: start } }
    }

    prove is_best_plan(profile.samples, profile.limits, plans, end, plan)
    plans.push(plan)
  }

  plans
}

fn merit_with(profile: Profile, above: Merit, stretch: Stretch) -> Merit {
  Merit {
    score: above.score + profile.score(stretch),
    length: above.length + profile.length(stretch),
    minus_count: above.minus_count - 1,
  }
}

// The part of merit_with that depends on the start alone, which ranks the starts for every end.
fn merit_as_start(profile: Profile, above: Merit, start: Size) -> Merit {
  Merit {
    score: above.score - profile.score_above[start],
    length: above.length - profile.samples[start].from.units,
    minus_count: above.minus_count,
  }
}

fn trace_back(profile: Profile, plans: [Plan]) -> List<Stretch> {
  spec samples = profile.samples
  spec limits = profile.limits
  proved require plans.size == samples.size + 1 and are_best_plans(samples, limits, plans)
  claim is_selection(samples, limits, result)
  claim selection_score(samples, limits.cutoff, result) == plans[samples.size].merit.score

  var stretches = List<Stretch>(), end = profile.samples.size
  while end > 0 {
    invariant every stretch in stretches {
      is_allowed(samples, limits, stretch) and stretch.start >= end
    }

    invariant every at in 1..stretches.size { stretches[at].end <= stretches[at - 1].start }
    invariant plans[end].merit.score + selection_score(samples, limits.cutoff, stretches)
      == plans[samples.size].merit.score

    if plans[end].last_start is some(start) {
      stretches.push(Stretch { start, end })
      end = start
    } else {
      end -= 1
    }
  }

  stretches.reverse()
  stretches
}
