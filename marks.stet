// A mark records roughly where one item would be in a full sort of the stream. A short list of
// marks can stand for a stream of any length, and dropping some of them leaves the rest true.
//
// Positions here are among the copies that weighted items stand for. The proofs' lists of `items`
// have every copy written out, so a count of their entries is a weight.

import ./weights { Weight, Weighted, copies_of, paired, prefix_weighs_less, written_out }

// In a full sort, `copies` items that equal `item` are side by side, and the first of them has an
// index from `earliest` to `latest`. If the two differ, the stream may have more copies than that.
pub data Mark<T: Owned> { item: T, earliest: Size, latest: Size, copies: Size }

pub spec fn weight_below<T: Exact + Ordered>(items: [T], bound: T) -> Int {
  items.count(item => item < bound)
}

pub spec fn weight_through<T: Exact + Ordered>(items: [T], bound: T) -> Int {
  items.count(item => item <= bound)
}

pub spec fn Mark.is_true_of<T: Ordered + Owned>(self, items: [T]) -> Bool {
  @earliest <= weight_below(items, @item) <= @latest
    and @earliest + @copies <= weight_through(items, @item) <= @latest + @copies
}

// Whether the marks ascend, and each is a true mark of one of the items.
pub spec fn describes<T: Ordered + Owned>(marks: [Mark<T>], items: [T]) -> Bool {
  (every mark in marks { mark.is_true_of(items) and items.has(mark.item) })
    and every j in 0..marks.size {
      every i in 0..j { marks[i].item < marks[j].item }
    }
}

pub proof fn reordered<T: Ordered + Owned>(marks: [Mark<T>], items: [T], others: [T]) {
  require describes(marks, items), is_permutation(items, others)
  claim describes(marks, others)
}

// Whether all of this mark's copies come before the other's, at the earliest and at the latest.
pub spec fn Mark.precedes(self, other: Mark<T>, shift: Int) -> Bool {
  @earliest + @copies <= other.earliest + shift and @latest + @copies <= other.latest + shift
}

pub spec fn Mark.fits_in(self, total: Int) -> Bool {
  @earliest <= @latest and @latest + @copies <= total
}

pub spec fn are_in_sequence<T: Owned>(marks: [Mark<T>], total: Int) -> Bool {
  (every mark in marks { mark.fits_in(total) }) and every j in 0..marks.size {
    every i in 0..j { marks[i].precedes(marks[j], 0) }
  }
}

// Whether the marks reach both ends of a stream that weighs `total`, and are exact there.
pub spec fn spans<T: Owned>(marks: [Mark<T>], total: Int) -> Bool {
  are_in_sequence(marks, total)
    and (every mark in marks { mark.copies >= 1 })
    and if marks.size == 0 {
      total == 0
    } else {
      marks[0].latest == 0
        and marks[marks.size - 1].earliest + marks[marks.size - 1].copies == total
    }
}

// Returns the mark as it is once smaller items of that `weight` have joined the stream.
pub fn Mark.shifted(take self, weight: Size) -> Mark<T> {
  @earliest += weight
  @latest += weight
  self
}

// Takes the ascending marks of a stream that weighs `marked_weight`, and returns those of the same
// stream with a sorted batch added to it. Items are moved and never copied, so none is held twice.
// `weights` has the weight of each item of the batch, or is empty if they all weigh 1.
pub fn merge<T: Ordered + Owned>(
  take marks: List<Mark<T>>,
  marked_weight: Size,
  take batch: List<T>,
  weights: [Weight],
  items: ProofOnly<List<T>>,
) -> List<Mark<T>> {
  spec entries = paired(old batch, weights)
  spec all = written_out(entries)
  spec is_sound = marked_weight == items.size
    and describes(old marks, items)
    and (old batch).sorted((a, b) => a < b)
  claim if is_sound { describes(result, items + all) }
  spec did_span = spans(old marks, marked_weight)
  claim if did_span { spans(result, marked_weight + all.size) }
  claim result.size <= old marks.size + old batch.size

  spec start_size = marks.size
  var merged = List<Mark<T>>(), added: Size = 0
  merged.reserve(marks.size + batch.size)
  marks.reverse()  // The least is now last, where it's cheap to remove.
  for at, item in take batch {
    invariant added == written_out(entries[..at]).size
    invariant merged.size + marks.size <= start_size + at
    invariant if did_span { will_span(merged, marks, marked_weight, added) }
    invariant if is_sound { is_merging(merged, marks, items, written_out(entries[..at])) }
    invariant if is_sound {
      at == entries.size or every mark in merged { mark.item <= entries[at].item }
    }

    prove added + entries[at].weight <= all.size by { prefix_weighs_less(entries, at) }
    while marks.last() is some(next) and next.item <= item {
      invariant merged.size + marks.size <= start_size + at
      invariant if did_span { will_span(merged, marks, marked_weight, added) }
      invariant if is_sound { is_merging(merged, marks, items, written_out(entries[..at])) }
      invariant if is_sound {
        every mark in merged { mark.item <= item }
      }

      spec left = marks
      merged.push((marks.pop() else never).shifted(added))
      proof mark_moves(merged, left, items, written_out(entries[..at]))
    }

    // Any of the old items that are below the next mark may be below this item too.
    latest = (marks.last()?.latest else marked_weight) + added
    weight = weights.get(at) else 1
    spec before = merged
    append(edit merged, item, weight, latest, proof_only(items + written_out(entries[..at])))
    proof item_joins(before, merged, marks, items, written_out(entries[..at]), entries[at])
    prove identical(
      written_out(entries[..at + 1]),
      written_out(entries[..at]) + copies_of(entries[at].item, weight),
    )
    added += weight
  }

  while marks.pop() is some(mark) {
    invariant merged.size + marks.size <= start_size + entries.size
    invariant if did_span { will_span(merged, marks, marked_weight, added) }
    invariant if is_sound { is_merging(merged, marks, items, all) }

    spec left = marks + [mark]
    merged.push(mark.shifted(added))
    proof mark_moves(merged, left, items, all)
  }

  merged
}

// Partway through a merge, the marks that are left descend, and are above all that's been merged.
spec fn is_merging<T: Ordered + Owned>(
  merged: [Mark<T>],
  left: [Mark<T>],
  items: [T],
  added: [T],
) -> Bool {
  describes(merged, items + added)
    and (every mark in left { mark.is_true_of(items) and items.has(mark.item) })
    and (every j in 0..left.size {
      every i in 0..j { left[i].item > left[j].item }
    })
    and (every mark in left {
      every item in added { item < mark.item }
    })
    and (every mark in left {
      every done in merged { done.item < mark.item }
    })
}

// The last of `merged` has just come from the end of `left`.
proof fn mark_moves<T: Ordered + Owned>(
  merged: [Mark<T>],
  left: [Mark<T>],
  items: [T],
  added: [T],
) {
  require merged.size > 0 and left.size > 0

  spec was = left[left.size - 1]
  spec now = merged[merged.size - 1]

  require identical(now.item, was.item) and now.copies == was.copies
  require now.earliest == was.earliest + added.size and now.latest == was.latest + added.size

  claim if is_merging(merged[..merged.size - 1], left, items, added) {
    is_merging(merged, left[..left.size - 1], items, added)
  }
}

proof fn item_joins<T: Ordered + Owned>(
  before: [Mark<T>],
  merged: [Mark<T>],
  left: [Mark<T>],
  items: [T],
  added: [T],
  entry: Weighted<T>,
) {
  spec copies = copies_of(entry.item, entry.weight)
  claim if is_merging(before, left, items, added)
      and describes(merged, items + added + copies)
      and (every mark in merged { mark.item <= entry.item })
      and (left.size == 0 or entry.item < left[left.size - 1].item) {
    is_merging(merged, left, items, added + copies)
  }
}

spec fn will_span<T: Owned>(
  merged: [Mark<T>],
  left: [Mark<T>],
  marked_weight: Int,
  added: Int,
) -> Bool {
  are_in_sequence(merged, marked_weight + added)
    and (every mark in merged { mark.copies >= 1 })
    and (every mark in left { mark.copies >= 1 and mark.fits_in(marked_weight) })
    and (every j in 0..left.size {
      every i in 0..j { left[j].precedes(left[i], 0) }
    })
    and (every mark in left {
      every done in merged { done.precedes(mark, added) }
    })
    and (if merged.size > 0 {
      merged[0].latest == 0
    } else {
      added == 0 and (left.last()?.latest else marked_weight) == 0
    })
    and (if left.size > 0 {
      left[0].earliest + left[0].copies == marked_weight
    } else {
      merged.size == 0
        or merged[merged.size - 1].earliest + merged[merged.size - 1].copies
          == marked_weight + added
    })
}

// Records an item that no mark is above, and that has a weight of at most `latest` below it.
fn append<T: Ordered + Owned>(
  edit marks: List<Mark<T>>,
  take item: T,
  weight: Weight,
  latest: Size,
  items: ProofOnly<List<T>>,
) {
  spec is_sound = describes(old marks, items)
    and (every mark in old marks { mark.item <= old item })
    and (weight_through(items, old item) <= latest
      or any mark in old marks { mark.item == old item })
  claim if is_sound {
    describes(marks, items + copies_of(old item, weight))
      and every mark in marks { mark.item <= old item }
  }

  claim marks.size <= old marks.size + 1

  var earliest = 0
  if edit marks.last() is some(last) {
    if last.item == item {
      last.copies += weight
      return
    }

    earliest = last.earliest + last.copies
  }

  marks.push(Mark { item, earliest, latest, copies: weight })
}

// Returns the most weight that can lie strictly between two marks, of which `low` is the lower.
pub fn gap<T: Owned>(low: Mark<T>, high: Mark<T>) -> Int {
  high.latest - (low.earliest + low.copies)
}
