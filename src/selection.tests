import ./model { Piece, SmallCap, SmallLimits, hole_of, hole_with, stretches_at }
import ./rules { Limits }
import ./samples { Sample }

fn best(grades: Str, limits: Limits) -> List<Stretch> {
  best_stretches(Profile(hole_with(grades), limits)).stretches
}

test "a hole with no ore has no stretches" {
  expect best(each("", "0 0.9 0"), Limits { cutoff: 1 }).is_empty()
}

test "waste is left out unless the minimum length needs it" {
  expect best("5 5 0 5", Limits { cutoff: 1 }) == stretches_at([(0, 2), (3, 4)])
  expect best("5 5 0 5", Limits { cutoff: 1, min_length: 3 }) == stretches_at([(0, 4)])
  expect best("0 5 0.5", Limits { cutoff: 1, min_length: 2 }) == stretches_at([(1, 3)])
}

test "a waste limit can rule out a rich sample" {
  expect best("0 99 0", Limits { cutoff: 1, min_length: 2, max_waste: 0 }).is_empty()
  expect best("9 0 0 9", Limits { cutoff: 1, min_length: 4, max_waste_run: 1 }).is_empty()
}

test "ore on the two sides of missing core isn't joined" {
  expect best("5 x 5 5", Limits { cutoff: 1, min_length: 2 }) == stretches_at([(1, 3)])
}

test "core exactly at the cutoff is reported, in one piece" {
  expect best("1 1 3 1 0 1", Limits { cutoff: 1 }) == stretches_at([(0, 4), (5, 6)])
}

test "the largest numbers don't overflow" {
  samples: List<Sample> = [
    Sample { from: 0, to: 500_000_000, grade: 1_000_000_000 },
    Sample { from: 500_000_000, to: 1_000_000_000, grade: 1_000_000_000 },
  ]
  profile = Profile(samples, Limits { cutoff: each(0, 1_000_000_000) })
  expect best_stretches(profile).stretches == stretches_at([(0, 2)])
}

test "a cap joins pieces across waste, or leaves ore out" {
  expect best("5 0 5 0 0 0 3", Limits { cutoff: 1, max_stretches: 2 })
    == stretches_at([(0, 3), (6, 7)])
  expect best("5 0 5 0 0 0 3", Limits { cutoff: 1, max_stretches: 1 }) == stretches_at([(0, 3)])
}

test "a cap never makes a stretch bridge missing core or break a waste limit" {
  (grades, limits) = each(
    ("5 x 6", Limits { cutoff: 1 }),
    ("5 0 6", Limits { cutoff: 1, max_waste: 0.9 }),
    ("5 0 6", Limits { cutoff: 1, max_waste_run: 0.9 }),
  )
  size = hole_with(grades).size
  expect best(grades, Limits { ..limits, max_stretches: 1 }) == stretches_at([(size - 1, size)])
}

test "of equal scores under a cap, the most core wins, and then the shallower end" {
  expect best("3 x 2 2", Limits { cutoff: 1, max_stretches: 1 }) == stretches_at([(1, 3)])
  expect best("3 x 3", Limits { cutoff: 1, max_stretches: 1 }) == stretches_at([(0, 1)])
  expect best("3 x 3 x 9", Limits { cutoff: 1, max_stretches: 2 }) == stretches_at([(0, 1), (2, 3)])
}

test "the largest cap keeps the hundred best stretches" {
  grades = List.filled_by(101, at => "{at + 2}").join(" x ")
  expect best(grades, Limits { cutoff: 1, max_stretches: 100 })
    == List.filled_by(100, at => Stretch { start: at + 1, end: at + 2 })
}

test "the selection is the best of all" (pieces: List<Piece>, small: SmallLimits) {
  (samples, limits) = (hole_of(pieces.first_items(9)), small.limits(cap: each(none, 1, 2, 3)))
  expect best_stretches(Profile(samples, limits)).stretches == model.best_by_search(samples, limits)
}

test "ties are broken as NOTES.md says, in every hole of five samples" {
  limits = Limits { ..each(model.tight_limits), max_stretches: each(none, 1, 2) }
  for samples in model.holes_of_five() {
    expect best_stretches(Profile(samples, limits)).stretches
      == model.best_by_search(samples, limits)
  }
}

test "a hole that's within the cap keeps its very stretches" (
  pieces: List<Piece>,
  small: SmallLimits,
  cap: SmallCap,
) {
  samples = hole_of(pieces)
  uncapped = best_stretches(Profile(samples, small.limits())).stretches
  capped = best_stretches(Profile(samples, small.limits(cap))).stretches
  expect capped.size <= cap and (uncapped.size > cap or capped == uncapped)
}
