const one = 1_000_000_000

// The grade that's shown for core of length 3 with this much metal.
fn grade_of(metal: Number, cutoff: Measure, asked: GradePlaces? = none) -> Text {
  score = i128(metal.units - 3 * cutoff.units) * one
  grade_text(score, 3 * one, cutoff, asked)
}

test "depths and scores are written in full" {
  expect Figure.of_measure(0).text() == "0.00"
  expect Figure.of_measure(120 * one).text() == "120.00"
  expect Figure.of_measure(1_524_000_000).text() == "1.524"
  expect Figure.of_score(1).text() == "0.000000000000000001"
}

test "a column has the places that its finest figure needs" {
  expect with_same_places([Figure.of_measure(one), none, Figure.of_measure(1_524_000_000)])
    == ["1.000", "", "1.524"]
}

test "a score below zero has a minus sign, however small it is" {
  scores: List<Metal> = [-1_000_000_000_000_000_000, -125_000_000_000_000_000, 0]
  expect with_same_places(scores.map(score => some(Figure.of_score(score))))
    == ["-1.000", "-0.125", "0.000"]
  expect Figure.of_score(-1).text() == "-0.000000000000000001"
}

test "a grade is rounded down, but never to below the cutoff" {
  expect grade_of(2, cutoff: 0.5) == "0.666"
  expect grade_of(1, cutoff: 0.3333) == "0.33333"
  expect grade_of(1, cutoff: 0.333333333) == "0.333333333"
  expect grade_of(3, cutoff: 1) == "1.000"
}

test "a grade has the places that were asked for" {
  expect grade_of(8.088, cutoff: 0.5, asked: 2) == "2.69"
  expect grade_of(8.088, cutoff: 0.5, asked: 1) == "2.6"
  expect grade_of(10.5, cutoff: 0.5, asked: 2) == "3.50"
  expect grade_of(10, cutoff: 1, asked: 5) == "3.33333"
  expect grade_of(10, cutoff: 1, asked: 9) == "3.333333333"
}

test "a grade with no places has no point, and keeps the zeros before it" {
  expect grade_of(8.088, cutoff: 0.5, asked: 0) == "2"
  expect grade_of(300, cutoff: 30, asked: 0) == "100"
  expect grade_of(2, cutoff: 0, asked: 0) == "0"
}

test "a grade gets more places than were asked for only to reach the cutoff" {
  expect grade_of(5.7, cutoff: 0.125, asked: 0) == "1"
  expect grade_of(0.87, cutoff: 0.125, asked: 0) == "0.2"
  expect grade_of(0.417, cutoff: 0.125, asked: 0) == "0.13"
  expect grade_of(0.3777, cutoff: 0.125, asked: 0) == "0.125"
  expect grade_of(1, cutoff: 0.333333333, asked: 8) == "0.333333333"
}

test "a measure reads back as it was" (measure: Measure) {
  expect Number.read(Figure.of_measure(measure.units).text()) == measure
}

test "a written grade is from the cutoff to the true grade" (a: Measure, b: Measure, extra: u8) {
  (cutoff, grade, length) = (min(a, b), max(a, b), 256)
  score = i128(grade.units - cutoff.units) * length + extra
  shown = Number.read(grade_text(score, length, cutoff)) else panic("it's a number")
  expect cutoff <= shown <= grade and grade - shown < 0.001
}

test "a grade to any places is the true one cut short, and never below the cutoff" (
  a: Measure,
  b: Measure,
  extra: u8,
  asked: GradePlaces,
) {
  (cutoff, grade, length) = (min(a, b), max(a, b), 256)
  score = i128(grade.units - cutoff.units) * length + extra
  text = grade_text(score, length, cutoff, asked)
  expect grade.text().starts_with(text) and (text.cut('.').1 else "").size >= asked
  expect Number.read(text) is some(shown) and shown >= cutoff
}
