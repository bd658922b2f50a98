// Small holes for tests, and a slow, plain version of the rules that shares no logic with the code.
import ./rules { Limits, Stretch }
import ./samples { Measure, Number, Sample, Samples }

// The ranges are narrow, so that ties and values exactly at a limit are common.
pub type Small = Int where 0 <= it <= 6
pub type Thickness = Int where 1 <= it <= 3
pub type SmallCap = Int where 1 <= it <= 3
pub data Piece { length: Thickness, grade: Small, skipped: Small }
pub data SmallLimits { cutoff: Small, min_length: Small, max_waste: Small?, max_waste_run: Small? }

pub fn tenths(count: Int) -> Measure { Number.units(count * 100_000_000) }

// About one piece in seven has missing core above it.
pub fn hole_of(pieces: [Piece]) -> Samples {
  var samples = List<Sample>(), depth = 0
  for piece in pieces {
    if piece.skipped == 5 { depth += 1 }
    (from, to) = (tenths(depth), tenths(depth + piece.length))
    samples.push(Sample { from, to, grade: tenths(piece.grade) })
    depth += piece.length
  }

  samples
}

pub fn SmallLimits.limits(self, cap: SmallCap? = none) -> Limits {
  Limits {
    cutoff: tenths(@cutoff),
    min_length: tenths(@min_length),
    max_waste: @max_waste.map(tenths),
    max_waste_run: @max_waste_run.map(tenths),
    max_stretches: cap,
  }
}

// Samples of length 1 from depth 0, with these grades. An x is missing core.
pub fn hole_with(grades: Str) -> Samples {
  var samples = List<Sample>()
  for at, word in grades.words().list() {
    if word == "x" { continue }
    grade = Number.read(word) else panic("a grade is a number or x")
    samples.push(Sample { from: Number(at), to: Number(at + 1), grade })
  }

  samples
}

// Every hole of five samples with two grades of waste and two of ore, at a cutoff of 1.
pub fn holes_of_five() -> List<Samples> {
  grades: List<Text> = ["0", "0.5", "1.5", "2"]
  List.filled_by(grades.size.pow(5), hole => {
    hole_with(List.filled_by(5, at => grades[hole / grades.size.pow(at) % grades.size]).join(" "))
  })
}

pub const tight_limits = [
  Limits { cutoff: 1 },
  Limits { cutoff: 1, min_length: 2 },
  Limits { cutoff: 1, min_length: 3, max_waste: 1 },
  Limits { cutoff: 1, min_length: 2, max_waste_run: 1 },
]

pub fn stretches_at(slices: [(Size, Size)]) -> List<Stretch> {
  slices.map(((start, end)) => Stretch { start, end })
}

pub fn length(core: [Sample]) -> Int { core.sum(sample => (sample.to - sample.from).units) }

pub fn metal(core: [Sample]) -> i128 {
  core.sum(sample => i128((sample.to - sample.from).units) * sample.grade.units)
}

pub fn score(core: [Sample], limits: Limits) -> i128 {
  metal(core) - i128(length(core)) * limits.cutoff.units
}

pub fn waste(core: [Sample], limits: Limits) -> Int {
  length(core.filter(sample => sample.grade < limits.cutoff))
}

pub fn is_reportable(core: [Sample], limits: Limits) -> Bool {
  if length(core) != (core[core.size - 1].to - core[0].from).units { return false }
  if limits.max_waste is some(most) and waste(core, limits) > most.units { return false }

  var run = 0
  for sample in core {
    run = if sample.grade < limits.cutoff { run + (sample.to - sample.from).units } else { 0 }
    if limits.max_waste_run is some(most) and run > most.units { return false }
  }

  length(core) >= limits.min_length.units and score(core, limits) >= 0
}

pub fn total(samples: [Sample], limits: Limits, stretches: [Stretch]) -> i128 {
  stretches.sum(stretch => score(samples[stretch.start..stretch.end], limits))
}

// Tries every selection. The greatest score wins, then the most core, then the fewest stretches,
// and then the shallowest ends, from the last stretch up.
pub fn best_by_search(samples: [Sample], limits: Limits) -> List<Stretch> {
  cap = limits.max_stretches else samples.size
  selections_above(samples, limits, samples.size, cap).max_by(stretches => {
    core = stretches.sum(stretch => length(samples[stretch.start..stretch.end]))
    minus_ends = stretches.reversed().map(stretch => -stretch.end)
    (total(samples, limits, stretches), core, -stretches.size, minus_ends)
  }) else panic("the empty selection is always allowed")
}

fn selections_above(
  samples: [Sample],
  limits: Limits,
  end: Size,
  cap: Size,
) -> List<List<Stretch>> {
  if end == 0 or cap == 0 { return [[]] }
  var selections = selections_above(samples, limits, end - 1, cap)
  for start in 0..end {
    if not is_reportable(samples[start..end], limits) { continue }
    for above in selections_above(samples, limits, start, cap - 1) {
      selections.push(above + [Stretch { start, end }])
    }
  }

  selections
}

// The old method as README.md and NOTES.md describe it, which judges the whole stretch again at
// each step.
pub fn old_selection(samples: [Sample], limits: Limits) -> List<Stretch> {
  var is_used = List.filled(samples.size, false), stretches = List<Stretch>()
  for seed in List.filled_by(samples.size, at => at).sorted_by(at => -samples[at].grade.units) {
    if is_used[seed] or samples[seed].grade < limits.cutoff { continue }
    stretch = trimmed(samples, limits, grown(samples, limits, is_used, seed))
    for at in stretch.start..stretch.end { is_used[at] = true }
    if is_reportable(samples[stretch.start..stretch.end], limits) { stretches.push(stretch) }
  }

  ranked = stretches.sorted_by(stretch => {
    (-score(samples[stretch.start..stretch.end], limits), stretch.start)
  })

  ranked.first_items(limits.max_stretches else ranked.size).sorted_by(stretch => stretch.start)
}

fn grown(samples: [Sample], limits: Limits, is_used: [Bool], seed: Size) -> Stretch {
  any_length = Limits { ..limits, min_length: 0 }
  var start = seed, end = seed + 1
  loop {
    can_go_up =
      start > 0 and not is_used[start - 1] and is_reportable(samples[start - 1..end], any_length)
    can_go_down =
      end < samples.size and not is_used[end] and is_reportable(samples[start..end + 1], any_length)
    if can_go_up and (not can_go_down or samples[start - 1].grade >= samples[end].grade) {
      start -= 1
    } else if can_go_down {
      end += 1
    } else {
      return Stretch { start, end }
    }
  }
}

fn trimmed(samples: [Sample], limits: Limits, stretch: Stretch) -> Stretch {
  (start, end) = (stretch.start, stretch.end)
  (top, bottom) = (samples[start].grade, samples[end - 1].grade)
  can_cut_top = top < limits.cutoff and length(samples[start + 1..end]) >= limits.min_length.units
  can_cut_bottom =
    bottom < limits.cutoff and length(samples[start..end - 1]) >= limits.min_length.units
  if can_cut_top and (not can_cut_bottom or top < bottom) {
    trimmed(samples, limits, Stretch { start: start + 1, end })
  } else if can_cut_bottom {
    trimmed(samples, limits, Stretch { start, end: end - 1 })
  } else {
    stretch
  }
}
