// Both methods' selections for one hole. Nothing can be proved about the old module's Python, so
// its selection is checked against the limits here.
import ./old_module { OldModule }
import ./parts { Parts }
import ./profile { Profile }
import ./rules {
  Limits, Stretch, is_best_uncapped, is_selection, is_unbeaten, is_within_cap, selection_score,
}
import ./samples { Measure, Sample, Samples }
import ./selection { Best }

pub type Comparison {
  pub readonly profile: Profile,
  pub readonly best: List<Stretch>,
  pub readonly greedy: List<Stretch>,
  pub readonly uncapped: List<Stretch>,  // What the new method would select with no cap.
  pub readonly including: Measure?,
  // Those of each of the best stretches, if there's a grade for them.
  pub readonly parts: List<Parts>,
}
  claim is_selection(@profile.samples, @profile.limits, @best)
  claim is_selection(@profile.samples, @profile.limits, @greedy)
  claim is_unbeaten(@profile.samples, @profile.limits, @best)
  claim selection_score(@profile.samples, @profile.limits.cutoff, @best)
    >= selection_score(@profile.samples, @profile.limits.cutoff, @greedy)
  claim is_best_uncapped(@profile.samples, @profile.limits, @uncapped)
  claim is_within_cap(@uncapped.size, @profile.limits) == (@best == @uncapped)
  claim are_all_parts(@parts, @profile.samples, @profile.limits, @best, @including)

spec fn are_all_parts(
  parts: [Parts],
  samples: [Sample],
  limits: Limits,
  stretches: [Stretch],
  including: Measure?,
) -> Bool {
  grade = including else return parts.is_empty()
  parts.size == stretches.size and every at, stretch in stretches {
    stretch.end <= samples.size
      and parts[at].are_of(samples[stretch.start..stretch.end], limits, grade)
  }
}

pub data GreedyBrokeLimits {}

pub fn Comparison.new(samples: Samples, limits: Limits, including: Measure? = none) -> Comparison {
  claim if succeeds {
    result.profile.samples == samples
      and result.profile.limits == limits
      and result.including == including
  }

  // The old module's selection is shown as it was made, and is refused only if it breaks the
  // limits.
  claim any OldModule.grow(given_samples, given_limits) returned grown {
    given_samples == samples
      and given_limits == limits
      and succeeds == is_selection(samples, limits, grown)
      and if succeeds { result.greedy == grown }
  }

  greedy = OldModule.grow(samples, limits)
  profile = Profile(samples, limits)
  if not profile.allows_all(greedy) { fail GreedyBrokeLimits {} }
  Best { stretches: best, uncapped } = selection.best_stretches(profile)
  parts = match including {
    some(grade) => best.map(stretch => Parts(samples[stretch.start..stretch.end], limits, grade))
    none => []
  }

  Comparison { profile, best, greedy, uncapped, including, parts }
}
