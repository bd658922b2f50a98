// The greatest value in a window that slides along a growing list, in constant time on average.

pub type Window<T: Ordered + Plain> {
  pub readonly values: List<T> = [],
  pub readonly first: Size = 0,

  // The positions of the values that no later one beats, in order. No other can be the greatest.
  leaders: Deque<Size> = Deque(),
}
  claim are_leaders(@values, @first, @leaders.items())
  claim after_leaders(@leaders.items(), @leaders.size, @first) >= @values.size

// Where the window goes on after the first `count` leaders.
spec fn after_leaders(leaders: [Int], count: Int, first: Int) -> Int {
  require 0 <= count <= leaders.size

  if count == 0 { first } else { max(first, leaders[count - 1] + 1) }
}

// Each leader is the greatest of all that follows the leader before it.
spec fn are_leaders<T: Ordered + Exact>(values: [T], first: Size, leaders: [Int]) -> Bool {
  every rank, leader in leaders {
    0 <= leader < values.size
      and (every earlier in 0..rank {
        0 <= leaders[earlier] < leader and values[leaders[earlier]] >= values[leader]
      })
      and every at in after_leaders(leaders, rank, first)..values.size {
        values[at] <= values[leader]
      }
  }
}

pub fn Window.new<T: Ordered + Plain>() -> Window<T> {
  claim result.values.size == 0 and result.first == 0

  Window {}
}

pub fn Window.push(edit self, value: T) {
  claim @values == old @values + [value] and @first == old @first

  while @leaders.last() is some(last) and @values[last] < value {
    // The new value is at least as great as everything that the dropped leaders stood for.
    invariant every at in after_leaders(@leaders.items(), @leaders.size, @first)..@values.size {
      @values[at] <= value
    }

    @leaders.pop_back()
  }

  @leaders.push_back(@values.size)
  @values.push(value)
}

// Moves the window's start to `first`, and returns the position of its greatest value. Of equal
// values, it's the earliest.
pub fn Window.greatest_from(edit self, first: Size) -> Size? {
  require first >= @first
  claim @values == old @values and @first == first
  claim (result is none) == (first >= @values.size)
  claim if result is some(greatest) {
    first <= greatest < @values.size
      and every at in first..@values.size { @values[at] <= @values[greatest] }
  }

  @first = first
  while @leaders.first() is some(leader) {
    if leader >= first { return leader }
    @leaders.pop_front()
  }

  none
}
