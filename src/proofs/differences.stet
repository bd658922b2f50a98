part of differences

// Whether the first `count` stretches are above the boundary, and the rest are below it.
spec fn splits_at(stretches: [Stretch], count: Int, boundary: Int) -> Bool {
  0 <= count <= stretches.size
    and (every at in 0..count { stretches[at].end <= boundary })
    and every at in count..stretches.size { boundary <= stretches[at].start }
}

// Whether the stretches begin with those that are listed, which are in the span, and go on below
// it.
spec fn leads(listed: [Stretch], stretches: [Stretch], span: Stretch) -> Bool {
  splits_at(stretches, listed.size, span.end)
    and listed == stretches[..listed.size]
    and every stretch in stretches { span.start <= stretch.start }
}

proof fn group_is_share(
  stretches: [Stretch],
  next: Int,
  reached: Int,
  listed: [Stretch],
  span: Stretch,
) {
  require splits_at(stretches, next, reached) and reached <= span.start
  require leads(listed, stretches[next..], span)
  claim is_share(listed, stretches, span)
  claim splits_at(stretches, next + listed.size, span.end)
  claim listed == stretches[next..next + listed.size]
  claim every at in next..next + listed.size { is_inside(stretches[at], span) }
}

proof fn selection_is_apart(samples: [Sample], limits: Limits, stretches: [Stretch]) {
  require is_selection(samples, limits, stretches)
  claim are_apart(stretches)
  decreases stretches.size

  if stretches.size > 1 {
    selection_is_apart(samples, limits, stretches[..stretches.size - 1])
  }
}

proof fn score_splits(samples: [Sample], limits: Limits, stretches: [Stretch], span: Stretch) {
  require every stretch in stretches {
    is_inside(stretch, span) or stretch.end <= span.start or span.end <= stretch.start
  }

  spec cutoff = limits.cutoff
  claim selection_score(samples, cutoff, stretches)
    == selection_score(samples, cutoff, stretches.filter(stretch => stretch.end <= span.start))
      + selection_score(samples, cutoff, stretches.filter(stretch => is_inside(stretch, span)))
      + selection_score(samples, cutoff, stretches.filter(stretch => span.end <= stretch.start))
}

// So any selection fits in a List, and is among those that is_unbeaten covers.
proof fn selection_is_no_longer(samples: [Sample], limits: Limits, stretches: [Stretch]) {
  require is_selection(samples, limits, stretches)
  claim if stretches.last() is some(last) { stretches.size <= last.end <= samples.size }
  decreases stretches.size

  if stretches.size > 1 {
    selection_is_no_longer(samples, limits, stretches[..stretches.size - 1])
  }
}
