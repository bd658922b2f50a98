import ./model { Piece, SmallLimits, hole_of, hole_with, stretches_at }

fn allows_whole(grades: Str, limits: Limits) -> Bool {
  samples = hole_with(grades)
  Profile(samples, limits).allows(Stretch { start: 0, end: samples.size })
}

test "a stretch exactly at the cutoff is allowed, and one a hair below isn't" {
  expect allows_whole("0.1 0.2 0.6", Limits { cutoff: 0.3 })
  expect not allows_whole("0.1 0.2 0.599999999", Limits { cutoff: 0.3 })
}

test "missing core can't be bridged" { expect not allows_whole("9 x 9", Limits { cutoff: 1 }) }

test "each limit allows its own value and no more" {
  grades = "9 0 0 1 0 9"
  expect allows_whole(grades, Limits { cutoff: 1, min_length: 6, max_waste: 3, max_waste_run: 2 })
  expect not allows_whole(grades, Limits { cutoff: 1, min_length: 6.000000001 })
  expect not allows_whole(grades, Limits { cutoff: 1, max_waste: 2.999999999 })
  expect not allows_whole(grades, Limits { cutoff: 1, max_waste_run: 1.999999999 })
}

test "stretches may touch, but can't overlap, go back up or leave the hole" {
  profile = Profile(hole_with("2 2 2"), Limits { cutoff: 1 })
  expect profile.allows_all(stretches_at([(0, 1), (1, 3)]))
  expect not profile.allows_all(stretches_at([(0, 2), (1, 3)]))
  expect not profile.allows_all(stretches_at([(2, 3), (0, 1)]))
  expect not profile.allows_all(stretches_at([(2, 4)]))
}

test "every stretch is judged as its samples say" (pieces: List<Piece>, small: SmallLimits) {
  (samples, limits) = (hole_of(pieces.first_items(20)), small.limits())
  profile = Profile(samples, limits)
  for end in 1..=samples.size {
    for start in 0..end {
      (stretch, core) = (Stretch { start, end }, samples[start..end])
      expect profile.allows(stretch) == model.is_reportable(core, limits)
      expect profile.score(stretch) == model.score(core, limits)
      expect profile.waste(stretch) == model.waste(core, limits)
    }
  }
}
