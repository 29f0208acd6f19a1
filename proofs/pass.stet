// The private definitions and lemmas that pass.stet's proofs use.

part of pass

spec fn Stretch.fits_in(self, room: Int) -> Bool {
  self is not :open(summary, _) or summary.capacity <= room
}

spec fn ascends<T: Ordered>(fences: [T]) -> Bool {
  every j in 0..fences.size {
    every i in 0..j { fences[i] < fences[j] }
  }
}

proof fn dedup_ascends<T: Ordered>(in_order: [T]) {
  require in_order.sorted((a, b) => a < b)
  claim ascends(in_order.deduped())
  claim every item: T { in_order.deduped().has(item) == in_order.has(item) }

  if in_order.size > 0 { dedup_ascends(in_order[..in_order.size - 1]) }
}

spec fn is_in_stretch<T: Ordered>(item: T, fences: [T], at: Int) -> Bool {
  (not (0 < at <= fences.size) or fences[at - 1] < item)
    and (not (0 <= at < fences.size) or item < fences[at])
}

spec fn in_stretch<T: Ordered>(items: [T], fences: [T], at: Int) -> [T] {
  items.filter(item => is_in_stretch(item, fences, at))
}

// All of an item's copies go to the same stretch or fence.
proof fn copies_land_together<T: Ordered + Owned>(items: [T], fences: [T], item: T, weight: Size) {
  spec copies = copies_of(item, weight)
  claim every at in 0..fences.size + 1 {
    identical(
      in_stretch(items + copies, fences, at),
      if is_in_stretch(item, fences, at) {
        in_stretch(items, fences, at) + copies
      } else {
        in_stretch(items, fences, at)
      },
    )
  }

  claim every fence in fences {
    (items + copies).count(one => one == fence)
      == items.count(one => one == fence) + if item == fence { weight } else { 0 }
  }
}

spec fn Stretch.has_seen(self, items: [T]) -> Bool {
  @weight() == items.size and (self is not :open(summary, _) or identical(summary.items(), items))
}

// Whether the first and the last of the positions start..end have exact marks.
spec fn has_ends<T: Owned>(marks: [Mark<T>], start: Int, end: Int) -> Bool {
  start == end
    or ((any mark in marks { is_exact(mark) and mark.earliest == start })
      and any mark in marks { is_exact(mark) and mark.earliest + mark.copies == end })
}

proof fn pins_stretch<T: Ordered + Owned + Copy>(
  before: [Mark<T>],
  marks: [Mark<T>],
  pass: Pass<T>,
  at: Int,
) {
  require 0 <= at <= pass.fences.size, before.is_prefix_of(marks)

  spec start = weight_before(pass.items, pass.fences, at)
  spec end = start + pass.stretches[at].weight()

  require pins_all(before, pass, start)
  require pass.stretches[at] is :closed(_) or has_ends(marks, start, end)

  claim pins_all(marks, pass, end)

  stretch_weights(pass.items, pass.fences, at)
  prove every known: Progress<T>, position: Size {
    if start <= position < end and pass.watches(known) and known.is_true_of(pass.items, position) {
      pass.stretches[at] is :open(_, _)
        and known.span(pass.items).0 <= start
        and end <= known.span(pass.items).1
    }
  } by {
    if known is :settled(item) { fence_is_outside(pass.items, pass.fences, at, item) }
    if known is :open(bracket) {
      fence_is_outside(pass.items, pass.fences, at, bracket.low)
      fence_is_outside(pass.items, pass.fences, at, bracket.high)
    }
  }
}

// Each fence is wholly below the stretch at `at`, or wholly above it.
proof fn fence_is_outside<T: Ordered>(items: [T], fences: [T], at: Int, fence: T) {
  require ascends(fences), 0 <= at <= fences.size
  claim if fences.has(fence) {
    (at > 0
        and fence <= fences[at - 1]
        and weight_through(items, fence) <= weight_before(items, fences, at))
      or (at < fences.size
        and fences[at] <= fence
        and weight_below(items, fences[at]) <= weight_below(items, fence))
  }
}

proof fn pins_fence<T: Ordered + Owned + Copy>(before: [Mark<T>], fence: Mark<T>, pass: Pass<T>) {
  require fence.earliest == fence.latest == weight_below(pass.items, fence.item)
  require fence.earliest + fence.copies == weight_through(pass.items, fence.item)
  require pins_all(before, pass, fence.earliest)
  claim pins_all(before + [fence], pass, fence.earliest + fence.copies)
}

// The weight that's below the stretch at `at`.
spec fn weight_before<T: Ordered>(items: [T], fences: [T], at: Int) -> Int {
  if at <= 0 {
    0
  } else if at <= fences.size {
    weight_through(items, fences[at - 1])
  } else {
    items.size
  }
}

// A position within a stretch becomes one within the stream by adding what's below the stretch.
proof fn stretch_weights<T: Ordered>(items: [T], fences: [T], at: Int) {
  require ascends(fences), 0 <= at <= fences.size

  spec inside = in_stretch(items, fences, at)
  spec before = weight_before(items, fences, at)
  claim every item: T {
    if inside.has(item) {
      weight_below(items, item) == before + weight_below(inside, item)
        and weight_through(items, item) == before + weight_through(inside, item)
    }
  }

  claim if at == fences.size { items.size == before + inside.size }
  claim if at < fences.size {
    weight_below(items, fences[at]) == before + inside.size
      and weight_through(items, fences[at])
        == before + inside.size + items.count(item => item == fences[at])
  }
}

// A stretch's share is a summary's capacity, and one item more for its sample.
proof fn within_shares<T: Ordered + Owned + Copy>(stretches: [Stretch<T>], capacity: Int) {
  require every stretch in stretches { stretch.fits_in(capacity) }
  claim stretches.sum(stretch => stretch.stored().size)
    <= stretches.count(stretch => stretch is :open(_, _)) * (capacity + 1)

  if stretches.size > 0 { within_shares(stretches[1..], capacity) }
}

proof fn stored_size<T: Ordered + Owned + Copy>(stretches: [Stretch<T>]) {
  claim stretches.flat_map(stretch => stretch.stored()).size
    == stretches.sum(stretch => stretch.stored().size)

  if stretches.size > 0 { stored_size(stretches[..stretches.size - 1]) }
}

spec fn has_bounds<T: Ordered + Owned>(fences: [T], known: Progress<T>) -> Bool {
  match known {
    :settled(item) => fences.has(item)
    :open(bracket) => fences.has(bracket.low) and fences.has(bracket.high)
  }
}

spec fn is_opened<T: Ordered + Owned>(fences: [T], is_open: [Bool], known: Progress<T>) -> Bool {
  known is not :open(bracket) or every at in 1..fences.size {
    if bracket.low <= fences[at - 1] and fences[at] <= bracket.high {
      at < is_open.size and is_open[at]
    }
  }
}
