part of selection

// The recurrence: whether `plan` is the best down to `end`, given the plans above it.
spec fn is_best_plan(
  samples: [Sample],
  limits: Limits,
  plans: [Plan],
  end: Size,
  plan: Plan,
) -> Bool {
  require end <= plans.size

  score = plan.merit.score
  is_reached = match plan.last_start {
    none => score == if end == 0 { 0 } else { plans[end - 1].merit.score }
    some(start) => start < end
      and is_allowed(samples, limits, Stretch { start, end })
      and score
        == plans[start].merit.score + stretch_score(samples, limits.cutoff, Stretch { start, end })
  }

  is_reached and score >= 0 and every start in 0..end {
    score >= plans[start].merit.score
      and if is_allowed(samples, limits, Stretch { start, end }) {
        score
          >= plans[start].merit.score
            + stretch_score(samples, limits.cutoff, Stretch { start, end })
      }
  }
}

spec fn are_best_plans(samples: [Sample], limits: Limits, plans: [Plan]) -> Bool {
  plans.size <= samples.size + 1
    and plans.size <= 1 << 56
    and every end, plan in plans { is_best_plan(samples, limits, plans, end, plan) }
}

// Whether each value ranks its start, and a stretch from there to `end` is long enough.
spec fn are_starts(profile: Profile, plans: [Plan], values: [Merit], end: Int) -> Bool {
  values.size <= end <= profile.samples.size
    and values.size <= plans.size
    and every start, value in values {
      value.score == plans[start].merit.score - profile.score_above[start]
        and profile.samples[end - 1].to.units - profile.samples[start].from.units
          >= profile.limits.min_length.units
    }
}

proof fn window_has_allowed_starts(profile: Profile, plans: [Plan], values: [Merit], end: Size) {
  spec samples = profile.samples
  spec limits = profile.limits

  require end >= 1 and are_starts(profile, plans, values, end)
  require values.size == end
    or samples[end - 1].to.units - samples[values.size].from.units < limits.min_length.units

  claim every start in 0..end {
    stretch_score(samples, limits.cutoff, Stretch { start, end })
      == profile.score_above[end] - profile.score_above[start]
  }

  claim every start in 0..end {
    is_allowed(samples, limits, Stretch { start, end })
      == (profile.earliest_starts[end] <= start < values.size
        and profile.score_above[end] >= profile.score_above[start])
  } by {
    profile_sums(profile, start, end)
    if start >= values.size { rules.depths_increase(samples, values.size, start) }
  }
}

proof fn profile_sums(profile: Profile, start: Size, end: Size) {
  require start < end <= profile.samples.size
  claim stretch_score(profile.samples, profile.limits.cutoff, Stretch { start, end })
    == profile.score_above[end] - profile.score_above[start]
  claim rules.can_join(profile.samples, profile.limits, start, end)
    == (start >= profile.earliest_starts[end])
}

// By induction on the selection, leaving off its last stretch.
proof fn no_selection_beats_plan(
  samples: [Sample],
  limits: Limits,
  plans: [Plan],
  other: [Stretch],
  end: Size,
) {
  require are_best_plans(samples, limits, plans) and end < plans.size
  require is_uncapped_selection(samples, limits, other)
  require other.size == 0 or other[other.size - 1].end <= end
  claim selection_score(samples, limits.cutoff, other) <= plans[end].merit.score
  decreases other.size

  if other.last() is some(last) {
    no_selection_beats_plan(samples, limits, plans, other[..other.size - 1], last.start)
  }
}
