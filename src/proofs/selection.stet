part of selection

// Whether the plan scores just what its last step gives.
spec fn is_reached(
  samples: [Sample],
  limits: Limits,
  bases: [Plan],
  plans: [Plan],
  end: Size,
  plan: Plan,
) -> Bool {
  require end <= plans.size and end <= bases.size

  score = plan.merit.score
  match plan.last_start {
    none => score == if end == 0 { 0 } else { plans[end - 1].merit.score }
    some(start) => start < end
      and is_allowed(samples, limits, Stretch { start, end })
      and score
        == bases[start].merit.score + stretch_score(samples, limits.cutoff, Stretch { start, end })
  }
}

// The recurrence: whether `plan` is the best down to `end`, given the plans above it, and the bases
// that a stretch can be added to.
spec fn is_best_plan(
  samples: [Sample],
  limits: Limits,
  bases: [Plan],
  plans: [Plan],
  end: Size,
  plan: Plan,
) -> Bool {
  require end <= plans.size and end <= bases.size

  score = plan.merit.score
  is_reached(samples, limits, bases, plans, end, plan) and score >= 0 and every start in 0..end {
    score >= plans[start].merit.score
      and if is_allowed(samples, limits, Stretch { start, end }) {
        score
          >= bases[start].merit.score
            + stretch_score(samples, limits.cutoff, Stretch { start, end })
      }
  }
}

spec fn are_best_plans(samples: [Sample], limits: Limits, bases: [Plan], plans: [Plan]) -> Bool {
  plans.size <= bases.size <= samples.size + 1
    and plans.size <= 1 << 56
    and every end, plan in plans { is_best_plan(samples, limits, bases, plans, end, plan) }
}

// Whether the plan scores no more than its own last step gives. A pass that builds on such plans
// can take the same steps, so it never does worse than they do.
spec fn is_earned(samples: [Sample], limits: Limits, plans: [Plan], end: Size) -> Bool {
  require end < plans.size

  score = plans[end].merit.score
  match plans[end].last_start {
    none => score <= if end == 0 { 0 } else { plans[end - 1].merit.score }
    some(start) => start < end
      and is_allowed(samples, limits, Stretch { start, end })
      and score
        <= plans[start].merit.score + stretch_score(samples, limits.cutoff, Stretch { start, end })
  }
}

spec fn are_earned(samples: [Sample], limits: Limits, plans: [Plan]) -> Bool {
  plans.size == samples.size + 1
    and plans.size <= 1 << 56
    and every end in 0..plans.size { is_earned(samples, limits, plans, end) }
}

spec fn Pass.is_empty(self) -> Bool {
  every plan in @plans { plan.merit.score == 0 and plan.last_start is none }
}

spec fn can_trace(samples: [Sample], limits: Limits, passes: [Pass]) -> Bool {
  passes.size > 0
    and passes.size <= 1 << 56
    and (every pass in passes { pass.plans.size == samples.size + 1 })
    and every at, pass in passes {
      every end, plan in pass.plans {
        is_reached(samples, limits, passes[base_of(at)].plans, pass.plans, end, plan)
      }
    }
}

// Under a cap, the first pass has no stretches, and each of the others builds on the one before.
spec fn are_passes(samples: [Sample], limits: Limits, passes: [Pass]) -> Bool {
  passes.size > 0
    and (every pass in passes { pass.plans.size == samples.size + 1 })
    and passes[0].is_empty()
    and every count in 1..passes.size {
      are_best_plans(samples, limits, passes[count - 1].plans, passes[count].plans)
    }
}

// Whether each value ranks its start, and a stretch from there to `end` is long enough.
spec fn are_starts(profile: Profile, bases: [Plan], values: [Merit], end: Int) -> Bool {
  values.size <= end <= profile.samples.size
    and values.size <= bases.size
    and every start, value in values {
      value.score == bases[start].merit.score - profile.score_above[start]
        and profile.samples[end - 1].to.units - profile.samples[start].from.units
          >= profile.limits.min_length.units
    }
}

proof fn window_has_allowed_starts(profile: Profile, bases: [Plan], values: [Merit], end: Size) {
  spec samples = profile.samples
  spec limits = profile.limits

  require end >= 1 and are_starts(profile, bases, values, end)
  require values.size == end
    or samples[end - 1].to.units - samples[values.size].from.units < limits.min_length.units

  claim every start in 0..end {
    stretch_score(samples, limits.cutoff, Stretch { start, end })
      == profile.score_above[end] - profile.score_above[start]
  }

  claim every start in 0..end {
    is_allowed(samples, limits, Stretch { start, end })
      == (profile.earliest_starts[end] <= start < values.size
        and profile.score_above[end] >= profile.score_above[start])
  } by {
    profile_sums(profile, start, end)
    if start >= values.size { rules.depths_increase(samples, values.size, start) }
  }
}

proof fn profile_sums(profile: Profile, start: Size, end: Size) {
  require start < end <= profile.samples.size
  claim stretch_score(profile.samples, profile.limits.cutoff, Stretch { start, end })
    == profile.score_above[end] - profile.score_above[start]
  claim rules.can_join(profile.samples, profile.limits, start, end)
    == (start >= profile.earliest_starts[end])
}

// By induction on the selection, leaving off its last stretch.
proof fn no_selection_beats_plan(
  samples: [Sample],
  limits: Limits,
  plans: [Plan],
  other: [Stretch],
  end: Size,
) {
  require are_best_plans(samples, limits, plans, plans) and end < plans.size
  require is_uncapped_selection(samples, limits, other)
  require other.size == 0 or other[other.size - 1].end <= end
  claim selection_score(samples, limits.cutoff, other) <= plans[end].merit.score
  decreases other.size

  if other.last() is some(last) {
    no_selection_beats_plan(samples, limits, plans, other[..other.size - 1], last.start)
  }
}

// The same induction, which goes back one pass for each stretch.
proof fn no_selection_beats_pass(
  samples: [Sample],
  limits: Limits,
  passes: [Pass],
  other: [Stretch],
  count: Int,
  end: Size,
) {
  require are_passes(samples, limits, passes) and other.size <= count < passes.size
  require is_uncapped_selection(samples, limits, other) and end <= samples.size
  require other.size == 0 or other[other.size - 1].end <= end
  claim selection_score(samples, limits.cutoff, other) <= passes[count].plans[end].merit.score
  decreases other.size

  if other.last() is some(last) {
    no_selection_beats_pass(samples, limits, passes, other[..other.size - 1], count - 1, last.start)
  }
}
