// The rich parts of one stretch, which are selected as if that stretch were a whole hole.
import ./profile { Profile }
import ./rules { Limits, Stretch, is_selection, is_unbeaten }
import ./samples { Measure, Sample, Samples }
import ./selection

// The profile has the stretch's samples and no others, so positions count from its first.
pub type Parts { pub readonly profile: Profile, pub readonly best: List<Stretch> }
  claim is_selection(@profile.samples, @profile.limits, @best)
  claim is_unbeaten(@profile.samples, @profile.limits, @best)

// Whether they're from this core, with the grade as the cutoff, no minimum length and the hole's
// other limits.
pub spec fn Parts.are_of(self, core: [Sample], limits: Limits, grade: Measure) -> Bool {
  @profile.samples == core and @profile.limits == Limits { ..limits, cutoff: grade, min_length: 0 }
}

pub fn Parts.new(take core: Samples, limits: Limits, grade: Measure) -> Parts {
  claim result.are_of(old core, limits, grade)

  profile = Profile(core, Limits { ..limits, cutoff: grade, min_length: 0 })
  best = selection.best_stretches(profile).stretches
  Parts { profile, best }
}

// A part that's the whole stretch would say nothing new.
pub fn Parts.shown(self) -> List<Stretch> {
  claim is_selection(@profile.samples, @profile.limits, result)
  claim if @best is [only] and only.start == 0 and only.end == @profile.samples.size {
    result.is_empty()
  } else {
    result == @best
  }

  @best.filter(part => part.start > 0 or part.end < @profile.samples.size)
}
