// What is known about one rank, and how to read that from a stream's marks.

import ./marks { Mark, count_below, count_through, gap }

// The answer is greater than `low` and less than `high`. At most `candidates` items are.
pub data Bracket<T: Owned> { low: T, high: T, candidates: Size }

pub type Progress<T: Owned> = settled(T) | open(Bracket<T>)

// Whether this is so of the item at `position` in a full sort of `items`.
pub spec fn Progress.is_true_of<T: Ordered + Owned>(self, items: [T], position: Int) -> Bool {
  match self {
    :settled(item) => count_below(items, item) <= position < count_through(items, item)
    :open(bracket) => {
      count_through(items, bracket.low) <= position < count_below(items, bracket.high)
        and count_below(items, bracket.high) - count_through(items, bracket.low)
          <= bracket.candidates
    }
  }
}

// Returns what ascending marks show about the item at `position` in a full sort. Returns none if
// they neither settle it nor bound it on both sides.
pub fn locate<T: Ordered + Owned + Copy>(marks: [Mark<T>], position: Size) -> Progress<T>? {
  claim every items: List<T> {
    if result is some(found) and every mark in marks { mark.is_true_of(items) } {
      found.is_true_of(items, position)
    }
  }

  // The marks before `start` are surely below the answer, and those from `end` on are surely above.
  start = marks.partition_point(mark => mark.latest + mark.copies <= position)
  end = marks.partition_point(mark => mark.earliest <= position)

  first = try marks.get(start)
  if first.latest <= position < first.earliest + first.copies { return :settled(first.item) }

  low = try marks.get(start - 1)
  high = try marks.get(end)
  :open(Bracket { low: low.item, high: high.item, candidates: gap(low, high) })
}

// Whether this keeps an earlier answer, or is strictly inside an earlier bracket. That's so after
// every pass that has the same items as the one before.
pub fn Progress.follows<T: Ordered + Owned>(self, earlier: Progress<T>) -> Bool {
  match (earlier, self) {
    (:settled(before), :settled(now)) => now == before
    (:settled(_), :open(_)) => false
    (:open(before), :settled(now)) => before.low < now < before.high
    (:open(before), :open(now)) => {
      before.low <= now.low and now.high <= before.high and now.candidates < before.candidates
    }
  }
}
