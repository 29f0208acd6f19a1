// An item of weight w stands for w copies of itself. The code only adds weights up, and the claims
// are about the list that has every copy written out.

// An item of weight 0 is dropped before it gets this far.
pub type Weight = Size where it >= 1

pub data Weighted<T: Owned> { item: T, weight: Weight }

// The rest is only for proofs.

pub spec fn copies_of<T: Owned>(item: T, weight: Int) -> [T] {
  claim result.size == max(weight, 0)
  claim every one in result { identical(one, item) }

  if weight <= 0 { [] } else { copies_of(item, weight - 1) + [item] }
}

pub spec fn written_out<T: Owned>(entries: [Weighted<T>]) -> [T] {
  claim result.size == entries.sum(entry => entry.weight)

  last = entries.last() else return []
  written_out(entries[..entries.size - 1]) + copies_of(last.item, last.weight)
}

// Each item with its weight, which is 1 where `weights` has none for it.
pub spec fn paired<T: Owned>(items: [T], weights: [Weight]) -> [Weighted<T>] {
  range_list(0, items.size).map(at => Weighted { item: items[at], weight: weights.get(at) else 1 })
}

pub proof fn prefix_weighs_less<T: Owned>(entries: [Weighted<T>], at: Int) {
  require 0 <= at < entries.size
  claim written_out(entries[..at]).size + entries[at].weight <= written_out(entries).size
}

pub proof fn reordered_copies<T: Owned>(entries: [Weighted<T>], others: [Weighted<T>]) {
  require is_permutation(entries, others)
  claim is_permutation(written_out(entries), written_out(others))

  prove every item in written_out(entries) + written_out(others) {
    written_out(entries).count_of(item) == written_out(others).count_of(item)
  } by {
    count_is_weight(entries, item)
    count_is_weight(others, item)  // The two sums have the same terms.
  }
}

proof fn count_is_weight<T: Owned>(entries: [Weighted<T>], item: T) {
  claim written_out(entries).count_of(item)
    == entries.sum(entry => if identical(entry.item, item) { entry.weight } else { 0 })

  if entries.size > 0 { count_is_weight(entries[..entries.size - 1], item) }
}
