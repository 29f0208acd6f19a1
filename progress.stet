// What is known about one rank, and how to read that from a stream's marks.

import ./marks { Mark, are_in_sequence, weight_below, weight_through, gap }

// The answer is greater than `low` and less than `high`. The items that are weigh at most
// `candidates`.
pub data Bracket<T: Owned> { low: T, high: T, candidates: Size }

pub type Progress<T: Owned> = settled(T) | open(Bracket<T>)

// The items that this keeps in memory.
pub spec fn Progress.stored(self) -> [T] {
  match self {
    :settled(item) => [item]
    :open(bracket) => [bracket.low, bracket.high]
  }
}

// Whether this is so of the item at `position` in a full sort of `items`.
pub spec fn Progress.is_true_of<T: Ordered + Owned>(self, items: [T], position: Int) -> Bool {
  match self {
    :settled(item) => weight_below(items, item) <= position < weight_through(items, item)
    :open(bracket) => {
      weight_through(items, bracket.low) <= position < weight_below(items, bracket.high)
        and weight_below(items, bracket.high) - weight_through(items, bracket.low)
          <= bracket.candidates
    }
  }
}

// The positions in a full sort of `items` whose items could be the answer, as a start and an end.
pub spec fn Progress.span<T: Ordered + Owned>(self, items: [T]) -> (Int, Int) {
  match self {
    :settled(item) => (weight_below(items, item), weight_through(items, item))
    :open(bracket) => (weight_through(items, bracket.low), weight_below(items, bracket.high))
  }
}

// Whether `span` has an exact mark at or below `position`, and one at or above it. Such marks have
// to settle the position, or else be ruled out themselves.
pub spec fn pins<T: Owned>(marks: [Mark<T>], position: Int, span: (Int, Int)) -> Bool {
  (any mark in marks { is_exact(mark) and span.0 <= mark.earliest <= position })
    and any mark in marks {
      is_exact(mark) and position < mark.earliest + mark.copies <= span.1
    }
}

pub spec fn is_exact<T: Owned>(mark: Mark<T>) -> Bool {
  mark.earliest == mark.latest and mark.copies >= 1
}

// Returns what ascending marks show about the item at `position` in a full sort. Returns none if
// they neither settle it nor bound it on both sides.
// It's inline so that its caller can prove that the gap isn't negative.
pub inline fn locate<T: Ordered + Owned + Copy>(marks: [Mark<T>], position: Size) -> Progress<T>? {
  claim every items: List<T> {
    if result is some(found) and every mark in marks { mark.is_true_of(items) } {
      found.is_true_of(items, position)
    }
  }

  claim every span: (Int, Int), total: Size {
    if are_in_sequence(marks, total) and pins(marks, position, span) {
      result is some(found)
        and if found is :open(bracket) {
          bracket.candidates < span.1 - span.0
            and (any low in marks {
              low.item == bracket.low and span.0 < low.earliest + low.copies
            })
            and any high in marks { high.item == bracket.high and high.latest < span.1 }
        }
    }
  }

  // The marks before `start` are surely below the answer, and those from `end` on are surely above.
  start = marks.partition_point(mark => mark.latest + mark.copies <= position)
  end = marks.partition_point(mark => mark.earliest <= position)

  first = try marks.get(start)
  if first.latest <= position < first.earliest + first.copies { return :settled(first.item) }

  low = try marks.get(start - 1)
  high = try marks.get(end)
  :open(Bracket { low: low.item, high: high.item, candidates: gap(low, high) })
}

// Whether this keeps an earlier answer, or is strictly inside an earlier bracket. That's so after
// every pass that has the same items as the one before.
pub fn Progress.follows<T: Ordered + Owned>(self, earlier: Progress<T>) -> Bool {
  match (earlier, self) {
    (:settled(before), :settled(now)) => now == before
    (:settled(_), :open(_)) => false
    (:open(before), :settled(now)) => before.low < now < before.high
    (:open(before), :open(now)) => {
      before.low < now.low and now.high < before.high and now.candidates < before.candidates
    }
  }
}

pub proof fn pinned_rank_advances<T: Ordered + Owned + Copy>(
  marks: [Mark<T>],
  position: Size,
  items: [T],
  earlier: Progress<T>,
) {
  require items.size <= 1 << 56,
    are_in_sequence(marks, items.size),
    every mark in marks { mark.is_true_of(items) }
  claim if earlier.is_true_of(items, position) and pins(marks, position, earlier.span(items)) {
    locate(marks, position) is some(found) and found.follows(earlier)
  }

  if earlier.is_true_of(items, position)
      and pins(marks, position, earlier.span(items))
      and locate(marks, position) is some(found) {
    // Weights follow the order of their bounds, so a narrower span means narrower bounds.
    prove every a: T, b: T {
      if a <= b {
        weight_below(items, a) <= weight_below(items, b)
          and weight_through(items, a) <= weight_through(items, b)
      }
    }

    prove every a: T, b: T {
      if a < b { weight_through(items, a) <= weight_below(items, b) }
    }
  }
}

// If what follows is true, the earlier progress can only be wrong about its candidates.
pub proof fn earlier_still_holds<T: Ordered + Owned>(
  now: Progress<T>,
  earlier: Progress<T>,
  items: [T],
  position: Int,
) {
  claim if now.is_true_of(items, position) and now.follows(earlier) {
    earlier.is_true_of(items, position)
      or (earlier is :open(b)
        and b.low < b.high
        and weight_below(items, b.high) - weight_through(items, b.low) > b.candidates)
  }
}

pub proof fn stored_bounds<T: Owned>(known: [Progress<T>]) {
  spec size = known.flat_map(one => one.stored()).size
  claim size == known.sum(one => if one is :open(_) { 2 } else { 1 }) and size <= 2 * known.size

  if known.size > 0 { stored_bounds(known[..known.size - 1]) }
}
