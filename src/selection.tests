import ./model { Piece, SmallLimits, hole_of, hole_with, stretches_at }
import ./rules { Limits }
import ./samples { Sample }

fn best(grades: Str, limits: Limits) -> List<Stretch> {
  best_stretches(Profile(hole_with(grades), limits))
}

test "a hole with no ore has no stretches" {
  expect best(each("", "0 0.9 0"), Limits { cutoff: 1 }).is_empty()
}

test "waste is left out unless the minimum length needs it" {
  expect best("5 5 0 5", Limits { cutoff: 1 }) == stretches_at([(0, 2), (3, 4)])
  expect best("5 5 0 5", Limits { cutoff: 1, min_length: 3 }) == stretches_at([(0, 4)])
  expect best("0 5 0.5", Limits { cutoff: 1, min_length: 2 }) == stretches_at([(1, 3)])
}

test "a waste limit can rule out a rich sample" {
  expect best("0 99 0", Limits { cutoff: 1, min_length: 2, max_waste: 0 }).is_empty()
  expect best("9 0 0 9", Limits { cutoff: 1, min_length: 4, max_waste_run: 1 }).is_empty()
}

test "ore on the two sides of missing core isn't joined" {
  expect best("5 x 5 5", Limits { cutoff: 1, min_length: 2 }) == stretches_at([(1, 3)])
}

test "core exactly at the cutoff is reported, in one piece" {
  expect best("1 1 3 1 0 1", Limits { cutoff: 1 }) == stretches_at([(0, 4), (5, 6)])
}

test "the largest numbers don't overflow" {
  samples: List<Sample> = [
    Sample { from: 0, to: 500_000_000, grade: 1_000_000_000 },
    Sample { from: 500_000_000, to: 1_000_000_000, grade: 1_000_000_000 },
  ]
  profile = Profile(samples, Limits { cutoff: each(0, 1_000_000_000) })
  expect best_stretches(profile) == stretches_at([(0, 2)])
}

test "the selection is as good as the best of all" (pieces: List<Piece>, small: SmallLimits) {
  (samples, limits) = (hole_of(pieces.first_items(9)), small.limits())
  stretches = best_stretches(Profile(samples, limits))

  var score: i128 = 0, length = 0, previous_end = 0
  for stretch in stretches {
    core = samples[stretch.start..stretch.end]
    expect stretch.start >= previous_end and model.is_reportable(core, limits)
    score += model.score(core, limits)
    length += model.length(core)
    previous_end = stretch.end
  }

  expect (score, length, -stretches.size) == model.best_by_search(samples, limits)
}
