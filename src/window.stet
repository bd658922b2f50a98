// The greatest value in a window that slides along a growing list, in constant time on average.

pub type Window<T: Ordered + Plain> {
  pub readonly values: List<T> = [],
  pub readonly first: Size = 0,

  // The positions of the values that no later one beats, in order. No other can be the greatest.
  leaders: Deque<Size> = Deque(),
}

pub fn Window.new<T: Ordered + Plain>() -> Window<T> { Window {} }

pub fn Window.push(edit self, value: T) {
  while @leaders.last() is some(last) and @values[last] < value { @leaders.pop_back() }
  @leaders.push_back(@values.size)
  @values.push(value)
}

// Moves the window's start to `first`, and returns the position of its greatest value. Of equal
// values, it's the earliest.
pub fn Window.greatest_from(edit self, first: Size) -> Size? {
  require first >= @first

  @first = first
  while @leaders.first() is some(leader) {
    if leader >= first { return leader }
    @leaders.pop_front()
  }

  none
}
