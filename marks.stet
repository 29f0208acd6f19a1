// A mark records roughly where one item would be in a full sort of the stream. A short list of
// marks can stand for a stream of any length, and dropping some of them leaves the rest true.

// In a full sort, `copies` items that equal `item` are side by side, and the first of them has an
// index from `earliest` to `latest`. If the two differ, the stream may have more copies than that.
pub data Mark<T: Owned> { item: T, earliest: Size, latest: Size, copies: Size }

// Returns the mark as it is once `count` smaller items have joined the stream.
pub fn Mark.shifted(take self, count: Size) -> Mark<T> {
  @earliest += count
  @latest += count
  self
}

// Takes the ascending marks of a stream of `count` items, and returns those of the same stream with
// a sorted batch added to it. Items are moved and never copied, so none is held twice.
pub fn merge<T: Ordered + Owned>(
  take marks: List<Mark<T>>,
  count: Size,
  take batch: List<T>,
) -> List<Mark<T>> {
  batch_size = batch.size
  var merged = List<Mark<T>>()
  merged.reserve(marks.size + batch_size)
  marks.reverse()  // The least is now last, where it's cheap to remove.
  for added, item in take batch {
    while marks.last() is some(next) and next.item <= item {
      merged.push((marks.pop() else never).shifted(added))
    }

    // Any of the old items that are below the next mark may be below this item too.
    append(edit merged, item, (marks.last()?.latest else count) + added)
  }

  while marks.pop() is some(mark) { merged.push(mark.shifted(batch_size)) }
  merged
}

// Records an item that no mark is above, and that at most `latest` items are below.
fn append<T: Ordered + Owned>(edit marks: List<Mark<T>>, take item: T, latest: Size) {
  var earliest = 0
  if edit marks.last() is some(last) {
    if last.item == item {
      last.copies += 1
      return
    }

    earliest = last.earliest + last.copies
  }

  marks.push(Mark { item, earliest, latest, copies: 1 })
}

// Returns the most items that can lie strictly between two marks, of which `low` is the lower.
pub fn gap<T: Owned>(low: Mark<T>, high: Mark<T>) -> Int {
  high.latest - (low.earliest + low.copies)
}
