import ./model { Piece, SmallLimits, hole_of, hole_with, stretches_at }

test "the old method dilutes two rich samples with the waste between them" {
  comparison = Comparison(hole_with("9 0 0 3"), Limits { cutoff: 1 })
  expect comparison.greedy == stretches_at([(0, 4)])
  expect comparison.best == stretches_at([(0, 1), (3, 4)])
}

test "the old method is given each limit" {
  samples = hole_with("9 0 2 0 2 0 0 2")
  expect Comparison(samples, Limits { cutoff: 1, max_waste_run: 1 }).greedy
    == stretches_at([(0, 5), (7, 8)])
  expect Comparison(samples, Limits { cutoff: 1, max_waste: 1, min_length: 3 }).greedy
    == stretches_at([(0, 3)])
}

test "an old selection that breaks the limits is refused" {
  // These overlap, bridge the gap, miss the cutoff and leave the hole.
  wrong: List<List<(Size, Size)>> = [[(0, 2), (1, 2)], [(1, 3)], [(3, 4)], [(2, 5)]]
  OldModule.grow.answer_next(stretches_at(wrong[each(0..4)]))
  expect Comparison(hole_with("5 5 x 5 0"), Limits { cutoff: 1 }) fails GreedyBrokeLimits {}
}

test "an old selection with too many stretches is refused" {
  OldModule.grow.answer_next(stretches_at([(0, 1), (1, 2)]))
  expect Comparison(hole_with("5 x 5"), Limits {
    cutoff: 1,
    max_stretches: 1,
  }) fails GreedyBrokeLimits {}
}

test "the old module keeps the limits, and never wins" (pieces: List<Piece>, small: SmallLimits) {
  (samples, limits) = (hole_of(pieces), small.limits(cap: each(none, 1, 3)))
  comparison = Comparison(samples, limits)
  expect comparison.greedy.all(s => model.is_reportable(samples[s.start..s.end], limits))
  expect comparison.best.sum(s => model.score(samples[s.start..s.end], limits))
    >= comparison.greedy.sum(s => model.score(samples[s.start..s.end], limits))
}

test "the old module selects as NOTES.md says" (pieces: List<Piece>, small: SmallLimits) {
  (samples, limits) = (hole_of(pieces), small.limits(cap: each(none, 1, 3)))
  expect Comparison(samples, limits).greedy == model.old_selection(samples, limits)
}

test "the old module breaks ties as NOTES.md says, in every hole of five samples" {
  limits = Limits { ..each(model.tight_limits), max_stretches: each(none, 1) }
  for samples in model.holes_of_five() {
    expect Comparison(samples, limits).greedy == model.old_selection(samples, limits)
  }
}
