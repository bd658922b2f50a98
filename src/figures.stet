// Writes the report's numbers. Only a grade is ever rounded.
part proofs/figures

import ./rules { Metal }
import ./samples { Measure, Number, places }

const least_places = 2
const least_grade_places = 3

pub type GradePlaces = Int where 0 <= it <= 9, "must be a whole number from 0 to 9"

// A number that's written exactly, and is `units` divided by 10 to the power of `scale`.
pub type Figure { pub readonly units: i128, pub readonly scale: Int }
  where least_places <= @scale <= 18

// What a reader takes the text for, in units of that many decimal places. A number below zero
// begins with a minus sign, and no other does.
pub spec fn number_in(text: [u8], scale: Int) -> Int? {
  opaque

  if text.first() != '-' { return unsigned_number_in(text, scale) }
  magnitude = try unsigned_number_in(text[1..], scale)
  if magnitude > 0 { -magnitude } else { none }
}

// It's none unless the text is digits, and then perhaps a point and more digits, with no more
// places than the scale.
spec fn unsigned_number_in(text: [u8], scale: Int) -> Int? {
  opaque

  if are_digits(text) { return value_of_digits(text, 10) * pow10(scale) }
  point = try text.find_where(byte => byte == '.')
  (whole, fraction) = (text[..point], text[point + 1..])
  if not are_digits(whole) or not are_digits(fraction) or fraction.size > scale { return none }
  value_of_digits(whole, 10) * pow10(scale)
    + value_of_digits(fraction, 10) * pow10(scale - fraction.size)
}

// How many decimal places a number is written with.
pub spec fn places_written(text: [u8]) -> Int {
  point = text.find_where(byte => byte == '.') else return 0
  text.size - point - 1
}

spec fn are_digits(text: [u8]) -> Bool {
  text.size > 0 and every byte in text { '0' <= byte <= '9' }
}

pub fn Figure.of_measure(units: Int) -> Figure { Figure { units, scale: places } }

pub fn Figure.of_score(score: Metal) -> Figure { Figure { units: score, scale: 2 * places } }

// A grade rounded down to this many places, or to the fewest more at which it meets the cutoff.
pub spec fn cut_short(grade: Int, count: Int, cutoff: Measure) -> Int {
  decreases max(9 - count, 0)

  rounded = grade - grade % pow10(9 - count)
  if rounded >= cutoff.units or count >= 9 { rounded } else { cut_short(grade, count + 1, cutoff) }
}

// The length-weighted grade of core that has this score and length, rounded down to the places that
// were asked for, or else to the usual ones. It returns text, since a Figure may be filled out with
// zeros, which would be false digits after a rounded grade.
pub fn grade_text(score: Metal, length: Int, cutoff: Measure, asked: GradePlaces? = none) -> Text {
  proved require score >= 0
  require length > 0
  spec metal = score + cutoff.units * length
  claim number_in(result.bytes, 9) is some(grade)
    and grade >= cutoff.units
    and grade * length <= metal < (grade + pow10(9 - (asked else 3))) * length
    and metal < (grade + pow10(9 - places_written(result.bytes))) * length
    and if asked is some(count) { grade == cut_short(metal / length, count, cutoff) }

  finest = score / length + cutoff.units
  var shown: Int =
    asked else (places_in(cutoff.units, places) + 1).clamp(least_grade_places, places)

  // It must never read as below the cutoff, even if that takes more places than were asked for.
  spec fewest = shown
  while rounded_down(finest, shown) < cutoff.units {
    invariant cut_short(finest, shown, cutoff) == cut_short(finest, fewest, cutoff)

    shown += 1
  }

  Figure { units: rounded_down(finest, shown), scale: places }.to_places(shown)
}

fn rounded_down(units: i128, shown: GradePlaces) -> i128 {
  require units >= 0
  claim result == units - units % pow10(9 - shown)

  step = Int.pow(10, places - shown)
  units / step * step
}

fn places_in(units: i128, scale: Int) -> Int {
  require units >= 0 and scale >= 0
  claim 0 <= result <= scale and units % pow10(scale - result) == 0

  var rest = units, count = scale
  while count > 0 and rest % 10 == 0 {
    invariant 0 <= count <= scale and rest >= 0 and units == rest * pow10(scale - count)

    rest /= 10
    count -= 1
  }

  count
}

// Whether nothing is lost by writing it with this many places.
spec fn Figure.fits(self, shown: Int) -> Bool {
  0 <= shown <= @scale and max(@units, -@units) % pow10(@scale - shown) == 0
}

fn Figure.places_needed(self) -> Int {
  claim 0 <= result <= @scale and every shown in result..=@scale { @fits(shown) }

  needed = places_in(@units.abs(), @scale)
  prove every shown in needed..=@scale { @fits(shown) }

  max(needed, least_places)
}

fn Figure.to_places(self, shown: Int) -> Text {
  proved require @fits(shown)
  claim number_in(result.bytes, @scale) == @units
  claim places_written(result.bytes) == shown

  sign = if @units < 0 { "-" } else { "" }
  digits = @units.abs().text().pad_start(@scale + 1, '0')
  point = digits.size - @scale
  proof padded_digits(@units.abs(), @scale + 1)
  if shown == 0 {
    proof whole_reads_back(digits.bytes, @scale)
    return "{sign}{digits[..point]}"
  }

  proof point_reads_back(digits.bytes, @scale, shown)
  "{sign}{digits[..point]}.{digits[point..point + shown]}"
}

pub Figure is Shown {
  fn text(self) -> Text {
    claim number_in(result.bytes, @scale) == @units

    @to_places(@places_needed())
  }
}

pub spec fn have_one_scale(figures: [Figure?]) -> Bool {
  every one in figures {
    every other in figures { one is none or other is none or one?.scale == other?.scale }
  }
}

// Writes figures of one kind with as many places as the finest needs, and none as a blank.
pub fn with_same_places(figures: [Figure?]) -> List<Text> {
  proved require have_one_scale(figures)
  claim result.size == figures.size
  claim every at, given in figures {
    match given {
      some(figure) => number_in(result[at].bytes, figure.scale) == figure.units
      none => result[at].is_empty()
    }
  }

  needed = figures.map(given => if given is some(figure) { figure.places_needed() } else { 0 })
  shown = needed.max() else return []
  figures.map(given => if given is some(figure) { figure.to_places(shown) } else { "" })
}
