import random
import ./model { Piece, SmallLimits, hole_of, hole_with }
import ./printed
import ./rules { Limits }
import ./samples { Measure, Number, Sample }

fn report(name: Str, grades: Str, limits: Limits) -> Text {
  of_hole(name, Comparison(hole_with(grades), limits))
}

test "a hole with no ore has no tables" {
  expect report("A", "0 0", Limits { cutoff: 1 })
    == "Hole A\nNew method: 0 stretches, score 0.00\nOld method: 0 stretches, score 0.00\n"
}

test "a hole's name can't control the terminal" {
  expect report("A\u{1b}[2J\n", "0", Limits { cutoff: 1 })
    .starts_with("Hole A\u{fffd}[2J\u{fffd}\n")
}

test "agreement is stated" {
  expect report("", "0 2 3 0", Limits { cutoff: 1 }) == """
    New method: 1 stretch, score 3.00
    Old method: 1 stretch, score 3.00

    From    To  Length  Grade  Waste  Score
    1.00  3.00    2.00  2.500   0.00   3.00

    The methods agree.

    """
}

test "each difference shows both methods' stretches" {
  expect report("", "9 9 0 0 3 3 x 4 4 x 2 2 0.125 2 2", Limits { cutoff: 1, min_length: 2 }) == """
    New method: 5 stretches, score 30.00
    Old method: 3 stretches, score 27.125

     From     To  Length  Grade  Waste  Score
     0.00   2.00    2.00  9.000   0.00  16.00
     4.00   6.00    2.00  3.000   0.00   4.00
     7.00   9.00    2.00  4.000   0.00   6.00
    10.00  12.00    2.00  2.000   0.00   2.00
    13.00  15.00    2.00  2.000   0.00   2.00

    Where they differ   Gain  Method   From     To  Length  Grade  Waste   Score
    0.00 to 6.00       2.000  new      0.00   2.00    2.00  9.000   0.00  16.000
                              new      4.00   6.00    2.00  3.000   0.00   4.000
                              old      0.00   6.00    6.00  4.000   2.00  18.000
    10.00 to 15.00     0.875  new     10.00  12.00    2.00  2.000   0.00   2.000
                              new     13.00  15.00    2.00  2.000   0.00   2.000
                              old     10.00  15.00    5.00  1.625   1.00   3.125

    """
}

fn number(word: Str) -> Number { Number.read(word) else panic("a cell is a number") }

test "each printed row can be recomputed from its depths" (
  pieces: List<Piece>,
  small: SmallLimits,
) {
  (samples, limits) = (hole_of(pieces), small.limits())
  for line in of_hole("", Comparison(samples, limits)).lines() {
    if line.contains("method") or not line.contains(".") { continue }  // It isn't a row.
    cells = line.words().list().last_items(6).map(number)
    [from, to, length, grade, waste, score] = cells else panic("a row ends with six figures")
    core = samples.filter(sample => from <= sample.from and sample.to <= to)
    expect model.is_reportable(core, limits)
    expect length == to - from and length.units == model.length(core)
    expect waste.units == model.waste(core, limits)
    expect i128(score.units) * 1_000_000_000 == model.score(core, limits)
    expect grade >= limits.cutoff
    expect i128(grade.units) * length.units <= model.metal(core)
    expect i128((grade + 0.001).units) * length.units > model.metal(core)
  }
}

test "the whole report is as the model says" (pieces: List<Piece>, small: SmallLimits) {
  (samples, limits) = (hole_of(pieces.first_items(9)), small.limits(cap: each(none, 1, 2)))
  printed.expect_report(of_hole("A", Comparison(samples, limits)), "A", samples, limits)
}

test "the whole report is as the model says, for every hole of five samples" {
  limits = Limits { ..each(model.tight_limits), max_stretches: each(none, 1) }
  for samples in model.holes_of_five() {
    printed.expect_report(of_hole("A", Comparison(samples, limits)), "A", samples, limits)
  }
}

test "the parts are as the model says, for every hole of five samples" {
  limits = Limits { ..each(model.tight_limits), max_stretches: each(none, 1) }
  including: Measure = each(1.5, 1.6)
  for samples in model.holes_of_five() {
    text = of_hole("A", Comparison(samples, limits, including))
    printed.expect_report(text, "A", samples, limits, including)
  }
}

test "parts share the depths' places, but each grade has those of its own cutoff" {
  samples: List<Sample> = [
    Sample { from: 0, to: 0.125, grade: 2 },
    Sample { from: 0.125, to: 1.125, grade: 6 },
    Sample { from: 1.125, to: 3.125, grade: 7 },
  ]
  expect of_hole("", Comparison(samples, Limits { cutoff: 1.0001 }, including: 5)).lines()[3..6]
    == [
      "            From     To  Length    Grade  Waste       Score",
      "           0.000  3.125   3.125  6.48000   0.00  17.1246875",
      "including  0.125  3.125   3.000  6.666",
    ]
  expect of_hole("", Comparison(samples[..2], Limits { cutoff: 1 }, including: 5.0001))
      .lines()[3..6]
    == [
      "            From     To  Length    Grade  Waste  Score",
      "           0.000  1.125   1.125  5.555     0.00  5.125",
      "including  0.125  1.125   1.000  6.00000",
    ]
}

// From the finest number to the largest, with all the counts of places between them.
fn wide_measure(edit rng: random.Rng) -> Measure {
  step = Int.pow(10, rng.below(19))
  largest = 1_000_000_000_000_000_000
  units = min(rng.below(10) * step, largest)
  Number.units(if rng.chance(0.3) { largest - units } else { units })
}

test "the whole report is exact for numbers of any size" (seed: u64, grade_places: GradePlaces) {
  var rng = random.new(seed)
  depths = Set.of(List.filled_by(8, _ => wide_measure(edit rng))).keys().sorted()
  samples = List.filled_by(depths.size - 1, at => {
    Sample { from: depths[at], to: depths[at + 1], grade: wide_measure(edit rng) }
  })

  limits = Limits {
    cutoff: wide_measure(edit rng),
    min_length: wide_measure(edit rng),
    max_waste: if rng.chance(0.5) { wide_measure(edit rng) } else { none },
    max_waste_run: if rng.chance(0.5) { wide_measure(edit rng) } else { none },
    max_stretches: each(none, 1),
  }

  plain = Comparison(samples, limits)
  printed.expect_report(of_hole("A", plain), "A", samples, limits)
  printed.expect_report(of_hole("A", plain, grade_places), "A", samples, limits, none, grade_places)

  including = wide_measure(edit rng)
  if including <= limits.cutoff { return }
  comparison = Comparison(samples, limits, including)
  printed.expect_report(of_hole("A", comparison), "A", samples, limits, including)

  text = of_hole("A", comparison, grade_places)
  printed.expect_report(text, "A", samples, limits, including, grade_places)
}

// Returns the words of each of a report's lines, without any grade.
fn words_but_grades(text: Str) -> List<Text> {
  text.lines().map(line => {
    (before, _, after) = printed.cut_at_grade(line) else (line, "", "")
    "{before}{after}".words().list().join(" ")
  })
}

fn places_of(word: Str) -> Int { (word.cut('.').1 else "").size }

test "only the grades change, and each has no more places than were asked for or it needs" (
  pieces: List<Piece>,
  small: SmallLimits,
  grade_places: GradePlaces,
) {
  limits = Limits { ..small.limits(cap: each(none, 2)), cutoff: each(0, 0.2, 0.225) }
  comparison = Comparison(hole_of(pieces), limits, including: 0.375)
  asked = of_hole("A", comparison, grade_places)
  expect words_but_grades(asked) == words_but_grades(of_hole("A", comparison))

  for (_, cell, _) in asked.lines().filter_map(printed.cut_at_grade) {
    expect places_of(cell) == max(grade_places, places_of(cell.without_trailing_zeros()))
  }
}
