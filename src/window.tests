type Value = Int where 0 <= it <= 4
type Distance = Int where 0 <= it <= 2
type Step = push(Value) | slide(Distance)

test "a window agrees with a search of the list" (steps: List<Step>) {
  var window = Window<Int>(), values = List<Int>(), first = 0
  for step in steps {
    match step {
      :push(value) => {
        window.push(value)
        values.push(value)
      }
      :slide(distance) => {
        first += distance
        var expected: Size? = none
        for at in first..values.size {
          if expected is not some(best) or values[at] > values[best] { expected = at }
        }

        expect window.greatest_from(first) == expected
      }
    }
  }
}
