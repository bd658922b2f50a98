// Both methods' selections for one hole. Nothing can be proved about the old module's Python, so
// its selection is checked against the limits here.
import ./old_module { OldModule }
import ./profile { Profile }
import ./rules { Limits, Stretch }
import ./samples { Samples }
import ./selection

pub type Comparison {
  pub readonly profile: Profile,
  pub readonly best: List<Stretch>,
  pub readonly greedy: List<Stretch>,
}

pub data GreedyBrokeLimits {}

pub fn Comparison.new(samples: Samples, limits: Limits) -> Comparison {
  greedy = OldModule.grow(samples, limits)
  profile = Profile(samples, limits)
  if not profile.allows_all(greedy) { fail GreedyBrokeLimits {} }
  best = selection.best_stretches(profile)
  Comparison { profile, best, greedy }
}
