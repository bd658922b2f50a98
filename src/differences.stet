// Finds the places in a hole where two selections differ.
part proofs/differences

import ./rules { Limits, Stretch, is_selection, is_unbeaten, selection_score }
import ./samples { Measure, Sample }

// Stretches that overlap each other, directly or through others, and the span that they cover.
// Either list may be empty.
pub data Difference { span: Stretch, best: List<Stretch>, greedy: List<Stretch> }

pub spec fn are_apart(stretches: [Stretch]) -> Bool {
  every lower in 0..stretches.size {
    every upper in 0..lower { stretches[upper].end <= stretches[lower].start }
  }
}

pub spec fn is_inside(stretch: Stretch, span: Stretch) -> Bool {
  span.start <= stretch.start and stretch.end <= span.end
}

// Whether `listed` is all that a selection has in the span, and the rest is wholly outside it.
pub spec fn is_share(listed: [Stretch], stretches: [Stretch], span: Stretch) -> Bool {
  listed == stretches.filter(stretch => is_inside(stretch, span)) and every stretch in stretches {
    is_inside(stretch, span) or stretch.end <= span.start or span.end <= stretch.start
  }
}

pub spec fn is_difference(found: Difference, best: [Stretch], greedy: [Stretch]) -> Bool {
  is_share(found.best, best, found.span)
    and is_share(found.greedy, greedy, found.span)
    and found.best != found.greedy
}

pub spec fn gain_of(samples: [Sample], cutoff: Measure, found: Difference) -> Int {
  selection_score(samples, cutoff, found.best) - selection_score(samples, cutoff, found.greedy)
}

pub spec fn total_gain(samples: [Sample], cutoff: Measure, found: [Difference]) -> Int {
  found.sum(difference => gain_of(samples, cutoff, difference))
}

pub fn between(best: [Stretch], greedy: [Stretch]) -> List<Difference> {
  proved require are_apart(best) and are_apart(greedy)
  claim every difference in result { is_difference(difference, best, greedy) }
  claim every at in 1..result.size { result[at - 1].span.end <= result[at].span.start }

  // No disagreement is left out.
  claim every stretch in best { greedy.has(stretch) or is_listed(stretch, result) }
  claim every stretch in greedy { best.has(stretch) or is_listed(stretch, result) }
  claim result.is_empty() == (best == greedy)

  // The gains add up to the new total minus the old.
  claim every samples: List<Sample>, cutoff: Measure {
    total_gain(samples, cutoff, result)
      == selection_score(samples, cutoff, best) - selection_score(samples, cutoff, greedy)
  }

  var found = List<Difference>(), next_best = 0, next_greedy = 0
  spec var reached = 0
  while next_best < best.size or next_greedy < greedy.size {
    invariant splits_at(best, next_best, reached) and splits_at(greedy, next_greedy, reached)
    invariant every difference in found {
      is_difference(difference, best, greedy) and difference.span.end <= reached
    }

    invariant every at in 0..next_best { greedy.has(best[at]) or is_listed(best[at], found) }
    invariant every at in 0..next_greedy { best.has(greedy[at]) or is_listed(greedy[at], found) }
    invariant if found.is_empty() { best[..next_best] == greedy[..next_greedy] }
    invariant every samples: List<Sample>, cutoff: Measure {
      total_gain(samples, cutoff, found)
        == selection_score(samples, cutoff, best[..next_best])
          - selection_score(samples, cutoff, greedy[..next_greedy])
    }

    group = first_group(best[next_best..], greedy[next_greedy..])

    // What came before is above the group and the rest is below, so it has all that's in its span.
    proof group_is_share(best, next_best, reached, group.best, group.span)

    // The same goes for the old method's stretches.
    proof group_is_share(greedy, next_greedy, reached, group.greedy, group.span)
    spec reached = group.span.end
    next_best += group.best.size
    next_greedy += group.greedy.size
    if group.best != group.greedy { found.push(group) }
  }

  found
}

spec fn is_listed(stretch: Stretch, found: [Difference]) -> Bool {
  any difference in found { is_inside(stretch, difference.span) }
}

// Gathers the topmost stretch and all that overlap it, whether or not the methods agree on them.
fn first_group(best: [Stretch], greedy: [Stretch]) -> Difference {
  proved require are_apart(best) and are_apart(greedy) and best.size + greedy.size > 0
  claim leads(result.best, best, result.span) and leads(result.greedy, greedy, result.span)
  claim (result.best.size > 0 and best[0].start == result.span.start)
    or (result.greedy.size > 0 and greedy[0].start == result.span.start)

  is_best_first = greedy.is_empty() or (not best.is_empty() and best[0].start <= greedy[0].start)
  var span = if is_best_first { best[0] } else { greedy[0] }
  var best_count = 0, greedy_count = 0
  loop {
    // The span covers all that has been gathered.
    invariant (every at in 0..best_count { best[at].end <= span.end })
      and every at in 0..greedy_count { greedy[at].end <= span.end }

    if best.get(best_count) is some(next) and next.start < span.end {
      span.end = max(span.end, next.end)
      best_count += 1
    } else if greedy.get(greedy_count) is some(next) and next.start < span.end {
      span.end = max(span.end, next.end)
      greedy_count += 1
    } else {
      return Difference { span, best: best[..best_count], greedy: greedy[..greedy_count] }
    }
  }
}

// Otherwise, swapping in the old method's stretches there would improve on the best selection.
// Under a cap, the swap might leave too many.
pub proof fn gain_is_never_negative(
  samples: [Sample],
  limits: Limits,
  best: [Stretch],
  greedy: [Stretch],
  found: Difference,
) {
  require samples.size <= Size.max_items() and limits.max_stretches is none
  require is_selection(samples, limits, best) and is_unbeaten(samples, limits, best)
  require is_selection(samples, limits, greedy) and is_difference(found, best, greedy)
  claim selection_score(samples, limits.cutoff, found.best)
    >= selection_score(samples, limits.cutoff, found.greedy)

  spec above = best.filter(stretch => stretch.end <= found.span.start)
  spec below = best.filter(stretch => found.span.end <= stretch.start)
  selection_is_apart(samples, limits, best)
  selection_is_apart(samples, limits, greedy)
  prove are_apart(above) and are_apart(found.greedy) and are_apart(below)

  // The swap keeps the rules, since no stretch of either selection crosses an end of the span.
  prove is_selection(samples, limits, above + found.greedy + below)
  selection_is_no_longer(samples, limits, above + found.greedy + below)
  score_splits(samples, limits, best, found.span)
}
