// An item of weight w stands for w copies of itself. The code only adds weights up, and the claims
// are about the list that has every copy written out.

// An item of weight 0 is dropped before it gets this far.
pub type Weight = Size where it >= 1

pub data Weighted<T: Owned> { item: T, weight: Weight }

// The rest is only for proofs.

pub spec fn copies_of<T: Exact>(item: T, count: Int) -> [T] {
  claim result.size == max(count, 0)
  claim every one in result { identical(one, item) }

  if count <= 0 { [] } else { copies_of(item, count - 1) + [item] }
}

pub spec fn written_out<T: Owned>(entries: [Weighted<T>]) -> [T] {
  entries.flat_map(entry => copies_of(entry.item, entry.weight))
}

// Each item with its weight, which is 1 where `weights` has none for it.
pub spec fn paired<T: Owned>(items: [T], weights: [Weight]) -> [Weighted<T>] {
  range_list(0, items.size).map(at => Weighted { item: items[at], weight: weights.get(at) else 1 })
}
