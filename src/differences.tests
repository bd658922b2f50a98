import ./comparison { Comparison }
import ./model { Piece, SmallCap, SmallLimits, hole_of, stretches_at }

fn spans(best: [(Size, Size)], greedy: [(Size, Size)]) -> List<(Size, Size)> {
  between(stretches_at(best), stretches_at(greedy)).map(found => (found.span.start, found.span.end))
}

test "a stretch that both methods chose is no difference" {
  expect spans([(0, 2), (2, 3)], [(0, 2), (2, 3)]).is_empty()
}

test "a chain of overlaps is one difference" {
  expect spans([(0, 2), (3, 5), (6, 7)], [(1, 4), (4, 9)]) == [(0, 9)]
}

test "stretches that only touch are separate differences" {
  expect spans([(0, 2), (4, 5)], [(2, 4), (4, 5)]) == [(0, 2), (2, 4)]
}

test "every disagreement is listed once, and none is a loss" (
  pieces: List<Piece>,
  small: SmallLimits,
) {
  comparison = Comparison(hole_of(pieces), small.limits())
  (best, greedy, profile) = (comparison.best, comparison.greedy, comparison.profile)
  found = between(best, greedy)
  expect found.flat_map(difference => difference.best)
    == best.filter(stretch => not greedy.has(stretch))
  expect found.flat_map(difference => difference.greedy)
    == greedy.filter(stretch => not best.has(stretch))
  for difference in found {
    expect profile.total_score(difference.best) >= profile.total_score(difference.greedy)
  }
}

test "under a cap, the gains add up to the new total minus the old" (
  pieces: List<Piece>,
  small: SmallLimits,
  cap: SmallCap,
) {
  comparison = Comparison(hole_of(pieces), small.limits(cap))
  (best, greedy, profile) = (comparison.best, comparison.greedy, comparison.profile)
  gains = between(best, greedy).map(found => {
    profile.total_score(found.best) - profile.total_score(found.greedy)
  })

  expect gains.sum() == profile.total_score(best) - profile.total_score(greedy)
}
