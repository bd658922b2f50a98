part of profile

pub proof fn sums_between(samples: [Sample], cutoff: Measure, start: Int, end: Int) {
  require 0 <= start <= end <= samples.size
  claim waste_of(samples[start..end], cutoff)
    == waste_of(samples[..end], cutoff) - waste_of(samples[..start], cutoff)
  claim score_of(samples[start..end], cutoff)
    == score_of(samples[..end], cutoff) - score_of(samples[..start], cutoff)
}

// Whether `start..end` is all of the unbroken waste just above `end`, which may be none.
spec fn is_last_run(samples: [Sample], cutoff: Measure, start: Int, end: Int) -> Bool {
  0 <= start <= end <= samples.size
    and (start == 0 or samples[start - 1].grade >= cutoff)
    and every at in start..end { samples[at].grade < cutoff }
}

// Of the runs in a stretch, only the last can grow when a sample is added.
proof fn joining_one_more(samples: [Sample], limits: Limits, start: Int, run_start: Int, end: Int) {
  require 0 <= start < end and is_last_run(samples, limits.cutoff, run_start, end)
  require can_join(samples, limits, start, end - 1) and rules.is_unbroken(samples, start, end)
  claim can_join(samples, limits, start, end)
    == (is_at_most(waste_of(samples[start..end], limits.cutoff), limits.max_waste)
      and is_at_most(
        waste_of(samples[max(start, run_start)..end], limits.cutoff),
        limits.max_waste_run,
      ))

  spec first = max(start, run_start)
  prove every later in first..end {
    waste_of(samples[later..end], limits.cutoff) <= waste_of(samples[first..end], limits.cutoff)
  }
}
