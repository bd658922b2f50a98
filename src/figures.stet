// Writes the report's numbers. Only a grade is ever rounded.
import ./rules { Metal }
import ./samples { Measure, Number, places }

const least_places = 2
const least_grade_places = 3

// A number that's written exactly, and is `units` divided by 10 to the power of `scale`.
pub type Figure { units: i128, scale: Int, least_places: Int } where units >= 0

pub fn Figure.of_measure(units: Int) -> Figure { Figure { units, scale: places, least_places } }

pub fn Figure.of_score(score: Metal) -> Figure {
  Figure { units: score, scale: 2 * places, least_places }
}

// The length-weighted grade of core that has this score and length.
pub fn Figure.of_grade(score: Metal, length: Int, cutoff: Measure) -> Figure {
  shown = (places_in(cutoff.units, places) + 1).clamp(least_grade_places, places)
  units = rounded_grade(score, length, cutoff, step: Int.pow(10, places - shown))
  Figure { units, scale: places, least_places: shown }
}

// Rounds the grade down to a whole number of steps above the cutoff.
fn rounded_grade(score: Metal, length: Int, cutoff: Measure, step: Int) -> i128 {
  require score >= 0 and length > 0 and step > 0
  spec metal = score + cutoff.units * length
  claim result >= cutoff.units
  claim result * length <= metal < (result + step) * length

  score / (i128(length) * step) * step + cutoff.units
}

fn places_in(units: i128, scale: Int) -> Int {
  var rest = units, count = scale
  while count > 0 and rest % 10 == 0 {
    rest /= 10
    count -= 1
  }

  count
}

fn Figure.places_needed(self) -> Int { max(places_in(@units, @scale), @least_places) }

fn Figure.to_places(self, shown: Int) -> Text {
  digits = @units.text().pad_start(@scale + 1, '0')
  point = digits.size - @scale
  "{digits[..point]}.{digits[point..point + shown]}"
}

pub Figure is Shown {
  fn text(self) -> Text { @to_places(@places_needed()) }
}

// Writes figures of one kind with the same number of places, so that their points line up.
pub fn column(figures: [Figure]) -> List<Text> {
  shown = figures.map(figure => figure.places_needed()).max() else return []
  figures.map(figure => figure.to_places(shown))
}
