// The items that a summary hasn't merged yet, in the order that they came.

import ./weights { Weight, Weighted, copies_of, paired, written_out }

// A batch is plain until an item weighs more than 1, so a stream without weights stores none.
pub type Batch<T: Owned> = plain(List<T>) | weighted(List<Weighted<T>>)

pub spec fn Batch.entries(self) -> [Weighted<T>] {
  match self {
    :plain(items) => paired(items, [])
    :weighted(entries) => entries
  }
}

pub fn Batch.size(self) -> Size {
  claim result == @entries().size

  match self {
    :plain(items) => items.size
    :weighted(entries) => entries.size
  }
}

pub inline fn Batch.push(edit self, take item: T, weight: Weight) {
  claim identical(@entries(), (old self).entries() + [Weighted { item: old item, weight }])

  if weight > 1 and edit self is :plain(items) { self = :weighted(weighing_one(items.take())) }
  match edit self {
    :plain(items) => items.push(item)
    :weighted(entries) => entries.push(Weighted { item, weight })
  }
}

fn weighing_one<T: Owned>(take items: List<T>) -> List<Weighted<T>> {
  claim identical(result, paired(old items, []))

  var entries = List<Weighted<T>>()
  for item in take items { entries.push(Weighted { item, weight: 1 }) }
  entries
}

// Returns the mean weight of the items, as if none weighed more than `most`.
pub fn Batch.mean_weight(self, most: Int) -> Int {
  require most >= 1
  claim 1 <= result <= most

  :weighted(entries) = self else return 1
  if entries.is_empty() { return 1 }
  var total: i128 = 0
  for at, entry in entries {
    invariant at <= total <= at * most

    total += min(entry.weight, most)
  }

  Int(total / entries.size)
}

// Returns the items in ascending order, and their weights unless they all weigh 1.
pub fn Batch.into_sorted<T: Ordered + Owned>(take self) -> (List<T>, List<Weight>) {
  claim result.0.sorted((a, b) => a < b)
  claim is_permutation(paired(result.0, result.1), (old self).entries())

  match take self {
    :plain(items) => {
      spec unsorted = items
      sorted = items.sorted()
      proof reordered_items(sorted, unsorted)
      (sorted, [])
    }
    :weighted(entries) => sort_and_split(entries)
  }
}

fn sort_and_split<T: Ordered + Owned>(take entries: List<Weighted<T>>) -> (List<T>, List<Weight>) {
  claim result.0.sorted((a, b) => a < b)
  claim is_permutation(paired(result.0, result.1), old entries)

  entries.sort_with((a, b) => a.item < b.item)  // `sort_by` could copy each item, as its key.
  spec in_order = entries
  weights = entries.map(entry => entry.weight)
  var items = List<T>()
  items.reserve(entries.size)
  for entry in take entries { items.push(entry.item) }
  prove identical(paired(items, weights), in_order)
  (items, weights)
}

proof fn reordered_items<T: Owned>(items: [T], others: [T]) {
  require is_permutation(items, others)
  claim is_permutation(paired(items, []), paired(others, []))

  prove identical(paired(items, []), items.map(item => Weighted { item, weight: 1 }))
  prove identical(paired(others, []), others.map(item => Weighted { item, weight: 1 }))
}
