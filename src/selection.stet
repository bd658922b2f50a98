// Selects the stretches with the most metal above cutoff, by dynamic programming.
//
// The best plan down to a boundary either leaves out the sample above that boundary, or ends there
// with a stretch that's added to the best plan down to the stretch's start. The starts that the
// limits allow form a window that slides down the hole, so the whole takes linear time.
import ./profile { Profile }
import ./rules { Metal, Stretch }
import ./window { Window }

// Compared field by field. The length makes core that's exactly at the cutoff count, and the last
// field keeps a run of ore in one piece.
data Merit { score: Metal, length: Int, minus_count: Int }

Merit is Ordered

// The best selection among the samples above a boundary. If its last stretch ends at that boundary,
// last_start is where that stretch starts.
data Plan { merit: Merit, last_start: Size? }

// Returns the best selection, in depth order.
pub fn best_stretches(profile: Profile) -> List<Stretch> { trace_back(best_plans(profile)) }

fn best_plans(profile: Profile) -> List<Plan> {
  var plans: List<Plan> = [
    Plan { merit: Merit { score: 0, length: 0, minus_count: 0 }, last_start: none },
  ]
  var starts = Window<Merit>()
  for end in 1..profile.samples.size + 1 {
    while starts.values.size < end {
      start = starts.values.size
      if not profile.is_long_enough(Stretch { start, end }) { break }
      starts.push(merit_as_start(profile, plans[start].merit, start))
    }

    // A stretch below the cutoff never wins here, since it does worse than leaving its samples out.
    var plan = Plan { merit: plans[end - 1].merit, last_start: none }
    if starts.greatest_from(profile.earliest_starts[end]) is some(start) {
      merit = merit_with(profile, plans[start].merit, Stretch { start, end })
      if merit > plan.merit { plan = Plan { merit, last_start: start } }
    }

    plans.push(plan)
  }

  plans
}

fn merit_with(profile: Profile, above: Merit, stretch: Stretch) -> Merit {
  Merit {
    score: above.score + profile.score(stretch),
    length: above.length + profile.length(stretch),
    minus_count: above.minus_count - 1,
  }
}

// The part of merit_with that depends on the start alone, which ranks the starts for every end.
fn merit_as_start(profile: Profile, above: Merit, start: Size) -> Merit {
  Merit {
    score: above.score - profile.score_above[start],
    length: above.length - profile.samples[start].from.units,
    minus_count: above.minus_count,
  }
}

fn trace_back(plans: [Plan]) -> List<Stretch> {
  var stretches = List<Stretch>(), end = plans.size - 1
  while end > 0 {
    if plans[end].last_start is some(start) {
      stretches.push(Stretch { start, end })
      end = start
    } else {
      end -= 1
    }
  }

  stretches.reverse()
  stretches
}
