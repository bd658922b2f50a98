part of rules

pub proof fn depths_increase(samples: [Sample], first: Int, later: Int) {
  require 0 <= first <= later < samples.size
  require every at in 1..samples.size { samples[at - 1].to <= samples[at].from }
  claim samples[first].from <= samples[later].from
  decreases later

  if first < later { depths_increase(samples, first, later - 1) }
}

proof fn lengths_add_up(samples: [Sample], start: Int, end: Int) {
  require 0 <= start < end <= samples.size and is_unbroken(samples, start, end)
  claim length_of(samples[start..end]) == samples[end - 1].to.units - samples[start].from.units
  decreases end

  if start < end - 1 { lengths_add_up(samples, start, end - 1) }
}

proof fn score_is_metal_above_cutoff(core: [Sample], cutoff: Measure) {
  claim score_of(core, cutoff) == metal_of(core) - cutoff.units * length_of(core)
  decreases core.size

  if core.size > 0 { score_is_metal_above_cutoff(core[..core.size - 1], cutoff) }
}
