import ./comparison { Comparison }
import ./model { Piece, Small, SmallCap, SmallLimits, hole_of, hole_with, stretches_at, tenths }

fn above_five(grades: Str, limits: Limits) -> List<Stretch> {
  Parts(hole_with(grades), limits, grade: 5).shown()
}

test "a part has no minimum length, and may be exactly at the grade" {
  expect above_five("2 40 1.5 5 2", Limits { cutoff: 1, min_length: 3 })
    == stretches_at([(1, 2), (3, 4)])
}

test "a part that's the whole stretch isn't shown" {
  expect above_five("7 5 9", Limits { cutoff: 1 }).is_empty()
  expect above_five("9 4 9", Limits { cutoff: 1, max_stretches: 1 }).is_empty()
}

test "the waste in a part is the core below its grade" {
  (grades, limits) = ("2 9 4 8 2", Limits { cutoff: 1, max_stretches: 1 })
  expect above_five(grades, limits) == stretches_at([(1, 4)])
  expect above_five(grades, Limits { ..limits, max_waste: 0.9 }) == stretches_at([(1, 2)])
  expect above_five(grades, Limits { ..limits, max_waste_run: 0.9 }) == stretches_at([(1, 2)])
}

test "each stretch has a cap of its own on its parts" {
  samples = hole_with("9 1 1 8 1 1 7 x 7 1 1 8 1 1 9")
  comparison = Comparison(samples, Limits { cutoff: 1, max_stretches: 2 }, including: 5)
  expect comparison.parts.map(parts => parts.shown())
    == [stretches_at([(0, 1), (3, 4)]), stretches_at([(3, 4), (6, 7)])]
}

test "parts change neither method's stretches" (
  pieces: List<Piece>,
  small: SmallLimits,
  cap: SmallCap?,
  extra: Small,
) {
  (samples, limits) = (hole_of(pieces), small.limits(cap))
  plain = Comparison(samples, limits)
  rich = Comparison(samples, limits, including: tenths(small.cutoff + extra + 1))
  expect (rich.best, rich.greedy, rich.uncapped) == (plain.best, plain.greedy, plain.uncapped)
  expect plain.parts.is_empty() and rich.parts.size == rich.best.size
}
