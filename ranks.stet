// The ways to name a rank before the number of items is known.

pub type Rank =
  | smallest(Int)       // :smallest(1) is the minimum.
  | largest(Int)        // :largest(1) is the maximum.
  | low_median          // The middle item, or the lower of the two middle ones.
  | high_median         // The middle item, or the higher of the two middle ones.
  | quantile(Int, Int)  // :quantile(99, 100) is the least item that 99% are at or below.

// Whether some stream has this rank.
pub fn Rank.is_valid(self) -> Bool {
  match self {
    :smallest(n) | :largest(n) => n >= 1
    :low_median | :high_median => true
    :quantile(part, whole) => 0 <= part <= whole and whole >= 1
  }
}

// Returns the rank's index in a sorted list of `count` items, or none if it has no such rank.
// For a stream with weights, that list has every copy, so `count` is the total weight.
pub fn Rank.position(self, count: Size) -> Size? {
  claim if result is some(at) { at < count and @is_at(at, count) }
  claim (result is none)
    == (not @is_valid() or count == 0 or (self is :smallest(n) | :largest(n) and n > count))

  if not @is_valid() or count == 0 { return none }
  match self {
    :smallest(n) => if n <= count { n - 1 } else { none }
    :largest(n) => if n <= count { count - n } else { none }
    :low_median => (count - 1) / 2
    :high_median => count / 2
    :quantile(part, whole) => {
      covered = count.mul_div(part, whole, :ceiling) else never
      if covered == 0 { 0 } else { covered - 1 }
    }
  }
}

// Whether the rank is that of index `at` in a sorted list, going by the items on each side of it.
pub spec fn Rank.is_at(self, at: Int, count: Int) -> Bool {
  before = at
  after = count - 1 - at
  match self {
    :smallest(n) => before == n - 1
    :largest(n) => after == n - 1
    :low_median => after == before or after == before + 1
    :high_median => before == after or before == after + 1
    :quantile(part, whole) => {
      (before + 1) * whole >= count * part and (before == 0 or before * whole < count * part)
    }
  }
}
