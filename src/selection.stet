// Selects the stretches with the most metal above cutoff, by dynamic programming.
//
// The best plan down to a boundary either leaves out the sample above that boundary, or ends there
// with a stretch that's added to the best plan down to the stretch's start. The starts that the
// limits allow form a window that slides down the hole, so the whole takes linear time.
//
// That takes one pass. Under a cap, there's also one for each stretch that's allowed, which adds
// its stretches to the plans of the pass before, and so finds the best with up to one stretch more.
part proofs/selection

import ./profile { Profile }
import ./rules {
  Limits, Metal, Stretch, StretchCount, is_allowed, is_best_uncapped, is_selection, is_unbeaten,
  is_uncapped_selection, is_within_cap, selection_score, stretch_score,
}
import ./samples { Sample }
import ./window { Window }

// Compared field by field. The length makes core that's exactly at the cutoff count, and the last
// field keeps a run of ore in one piece.
data Merit { score: Metal, length: Int, minus_count: Int }

Merit is Ordered

// The best selection among the samples above a boundary. If its last stretch ends at that boundary,
// last_start is where that stretch starts.
data Plan { merit: Merit, last_start: Size? }

const empty_plan = Plan { merit: Merit { score: 0, length: 0, minus_count: 0 }, last_start: none }

// All that's kept of one pass. A hundred passes' whole plans would take too much memory.
type Pass { last_starts: List<Size?>, plans: ProofOnly<List<Plan>> }
  claim @last_starts.size == @plans.size
  claim every end, plan in @plans { @last_starts[end] == plan.last_start }

// The best selection, and what it would be with no cap on the number of stretches. Each is in depth
// order.
pub data Best { stretches: List<Stretch>, uncapped: List<Stretch> }

pub fn best_stretches(profile: Profile) -> Best {
  spec samples = profile.samples
  spec limits = profile.limits
  claim is_selection(samples, limits, result.stretches)
  claim is_unbeaten(samples, limits, result.stretches)
  claim is_best_uncapped(samples, limits, result.uncapped)
  claim if is_within_cap(result.uncapped.size, limits) { result.stretches == result.uncapped }

  uncapped = best_uncapped(profile)
  if profile.limits.max_stretches is some(cap) and uncapped.size > cap {
    return Best { stretches: best_capped(profile, cap), uncapped }
  }

  Best { stretches: uncapped, uncapped }
}

fn best_uncapped(profile: Profile) -> List<Stretch> {
  spec samples = profile.samples
  spec limits = profile.limits
  claim is_best_uncapped(samples, limits, result)

  plans = best_plans(profile, fewer: none)
  prove every other: List<Stretch> {
    if is_uncapped_selection(samples, limits, other) {
      selection_score(samples, limits.cutoff, other) <= plans[samples.size].merit.score
    }
  } by {
    no_selection_beats_plan(samples, limits, plans, other, samples.size)
  }

  trace_back(profile, [Pass(plans)])
}

fn best_capped(profile: Profile, cap: StretchCount) -> List<Stretch> {
  spec samples = profile.samples
  spec limits = profile.limits
  proved require limits.max_stretches == cap
  claim is_selection(samples, limits, result) and is_unbeaten(samples, limits, result)

  var plans = List.filled(profile.samples.size + 1, empty_plan)
  var passes: List<Pass> = [Pass(plans)]
  for count in 0..cap {
    // The pass at each position has the best plans of up to that many stretches.
    invariant passes.size == count + 1 and are_passes(samples, limits, passes)
    invariant passes[count].plans == plans and are_earned(samples, limits, plans)

    plans = best_plans(profile, fewer: plans)
    passes.push(Pass(plans))
  }

  prove every other: List<Stretch> {
    if is_uncapped_selection(samples, limits, other) and other.size <= cap {
      selection_score(samples, limits.cutoff, other) <= passes[cap].plans[samples.size].merit.score
    }
  } by {
    no_selection_beats_pass(samples, limits, passes, other, cap, samples.size)
  }

  trace_back(profile, passes)
}

fn Pass.new(plans: List<Plan>) -> Pass {
  Pass { last_starts: plans.map(plan => plan.last_start), plans: proof_only(plans) }
}

// A stretch is added to the plans in `fewer`. If that's none, it's added to the very plans that are
// being made, which can then have any number.
fn best_plans(profile: Profile, fewer: [Plan]?) -> List<Plan> {
  spec samples = profile.samples
  spec limits = profile.limits
  proved require if fewer is some(given) { are_earned(samples, limits, given) }
  claim are_earned(samples, limits, result)
  claim are_best_plans(samples, limits, fewer else result, result)

  var plans: List<Plan> = [empty_plan]
  var starts = Window<Merit>()
  for end in 1..profile.samples.size + 1 {
    invariant plans.size == end and are_best_plans(samples, limits, fewer else plans, plans)
    invariant starts.values.size < end
      and are_starts(profile, fewer else plans, starts.values, end - 1)
    invariant if fewer is some(given) {
      every at, plan in plans { plan.merit.score >= given[at].merit.score }
    }

    bases = fewer else plans
    while starts.values.size < end {
      invariant starts.values.size <= end and are_starts(profile, bases, starts.values, end)

      start = starts.values.size
      if not profile.is_long_enough(Stretch { start, end }) { break }
      starts.push(merit_as_start(profile, bases[start].merit, start))
    }

    proof window_has_allowed_starts(profile, bases, starts.values, end)

    // A stretch below the cutoff never wins here, since it does worse than leaving its samples out.
    // Nor does one that only ties, so the plan whose last stretch ends shallower is kept.
    var plan = Plan { merit: plans[end - 1].merit, last_start: none }
    if starts.greatest_from(profile.earliest_starts[end]) is some(start) {
      merit = merit_with(profile, bases[start].merit, Stretch { start, end })
      if merit > plan.merit { plan = Plan { merit, last_start: start } }
    }

    prove is_best_plan(samples, limits, bases, plans, end, plan)
    plans.push(plan)
  }

  plans
}

fn merit_with(profile: Profile, above: Merit, stretch: Stretch) -> Merit {
  Merit {
    score: above.score + profile.score(stretch),
    length: above.length + profile.length(stretch),
    minus_count: above.minus_count - 1,
  }
}

// The part of merit_with that depends on the start alone, which ranks the starts for every end.
fn merit_as_start(profile: Profile, above: Merit, start: Size) -> Merit {
  Merit {
    score: above.score - profile.score_above[start],
    length: above.length - profile.samples[start].from.units,
    minus_count: above.minus_count,
  }
}

// Reads off the last pass's plan for the whole hole, from the bottom up.
fn trace_back(profile: Profile, passes: [Pass]) -> List<Stretch> {
  spec samples = profile.samples
  spec limits = profile.limits
  proved require can_trace(samples, limits, passes)
  spec best_score = passes[passes.size - 1].plans[samples.size].merit.score
  claim is_uncapped_selection(samples, limits, result)
  claim selection_score(samples, limits.cutoff, result) == best_score
  claim if passes[0].is_empty() { result.size < passes.size }

  var stretches = List<Stretch>(), end = profile.samples.size, pass = passes.size - 1
  while end > 0 {
    invariant every stretch in stretches {
      is_allowed(samples, limits, stretch) and stretch.start >= end
    }

    invariant passes[pass].plans[end].merit.score
        + selection_score(samples, limits.cutoff, stretches)
      == best_score

    // Each stretch uses up a pass, which is what keeps the cap.
    invariant if passes[0].is_empty() { stretches.size + pass == passes.size - 1 }

    if passes[pass].last_starts[end] is some(start) {
      stretches.push(Stretch { start, end })
      end = start
      pass = base_of(pass)
    } else {
      end -= 1
    }
  }

  stretches.reverse()
  stretches
}

// The pass whose plans this one adds its stretches to. The first adds any that it has to its own.
fn base_of(pass: Size) -> Size { max(pass - 1, 0) }
