// Summarizes any number of items in a given amount of memory, as a list of marks.
//
// Items wait in a batch until the memory is full. Then they're merged into the marks, and the marks
// are thinned to half of the memory. The least and the greatest item are always kept, so their
// marks are exact, and that's why every pass rules something out.

import ./batch { Batch }
import ./marks { Mark, describes, gap, merge, reordered, spans }
import ./weights { Weight, copies_of, paired, reordered_copies, written_out }

// Half of this holds the least and the greatest item.
pub const least_capacity = 4

pub type Capacity = Int where it >= least_capacity

// The limit on gaps grows in steps that double, so it can overshoot the widest gap by as much
// again.
type Gap = Int where 0 <= it <= 2 * Size.largest()

pub type Summary<T: Ordered + Owned + Copy> {
  // The room that it has taken so far. room.stet decides when that grows or shrinks.
  pub readonly capacity: Capacity,
  pub readonly weight: Size = 0,  // That of every item that has been added.
  marks: List<Mark<T>> = [],
  max_gap: Gap = 0,  // The most weight that may lie between two neighboring marks.
  batch: Batch<T> = :plain([]),
  marked: ProofOnly<List<T>> = proof_only([]),
}
  claim describes(@marks, @marked) and spans(@marks, @marked.size)
  claim @marks.size + @batch.size() <= @capacity
  claim @weight == @marked.size + written_out(@batch.entries()).size

// Every item that has been added, in that order, and as many times as it weighs.
pub spec fn Summary.items(self) -> [T] { @marked + written_out(@batch.entries()) }

// The items that are in memory.
pub spec fn Summary.stored(self) -> [T] {
  @marks.map(mark => mark.item) + @batch.entries().map(entry => entry.item)
}

pub fn Summary.new(capacity: Capacity) -> Summary<T> {
  claim result.items().size == 0 and result.capacity == capacity

  Summary { capacity }
}

// Returns how many items are in memory.
pub fn Summary.held(self) -> Int {
  claim result == @stored().size and result <= @capacity

  @marks.size + @batch.size()
}

pub fn Summary.is_full(self) -> Bool { @held() >= @capacity }

// One that's full has to grow or make room first.
pub inline fn Summary.add(edit self, item: T, weight: Weight) {
  require not @is_full(), @weight <= Size.largest() - weight
  claim identical(@items(), (old self).items() + copies_of(item, weight))
    and @capacity == old @capacity
  claim @held() == (old self).held() + 1

  @batch.push(item, weight)
  @weight += weight
}

// Whether it has ever had to make room, and so no longer has every item as it came.
pub fn Summary.has_merged(self) -> Bool { not @marks.is_empty() }

// Takes room for one more item.
pub fn Summary.grow(edit self) {
  claim identical(self, Summary { ..old self, capacity: old @capacity + 1 })

  @capacity += 1
}

// Frees at least half of the capacity, by keeping less detail. Returns how many items it dropped.
pub fn Summary.make_room(edit self) -> Size {
  claim identical(@items(), (old self).items()) and @capacity == old @capacity and not @is_full()
  claim result == (old self).held() - @held()

  @compact(@capacity)
}

// Keeps to `most` items, and frees the rest. Marks are only dropped if what's held doesn't fit.
// Returns how many items it dropped.
pub fn Summary.shrink_to(edit self, most: Capacity) -> Size {
  claim identical(@items(), (old self).items()) and @capacity == min(most, old @capacity)
  claim result == (old self).held() - @held()

  if most >= @capacity { return 0 }
  dropped = if @held() > most { @compact(most) } else { 0 }
  @marks.shrink_to_fit()
  @capacity = most
  dropped
}

// Returns the marks in ascending order. They're all exact if the items fit in the capacity, or if
// the different ones fit in half of it.
pub fn Summary.into_marks(take self) -> List<Mark<T>> {
  claim describes(result, (old self).items()) and spans(result, (old self).items().size)
  claim result.size <= (old self).stored().size

  @merge_batch()
  @marks
}

// Leaves only marks, and at most half of `capacity`. Returns how many items it dropped.
fn Summary.compact(edit self, capacity: Capacity) -> Size {
  claim identical(@items(), (old self).items()) and @capacity == old @capacity
  claim @marks.size <= capacity / 2 and @batch.size() == 0
  claim result == (old self).held() - @held()

  before = @held()

  // Gaps grow by about an item's weight a batch. But an item that outweighs them keeps its mark,
  // so the rest of its weight doesn't widen them.
  step = @batch.mean_weight(most: @max_gap + 1)
  @merge_batch()
  @thin(capacity, step)
  before - @held()
}

fn Summary.merge_batch(edit self) {
  claim never panics
  claim identical(@marked, (old self).items()) and @batch.size() == 0 and @capacity == old @capacity
  claim @marks.size <= (old self).stored().size

  spec items = @items()
  spec entries = @batch.entries()
  (batch, weights) = replace(edit @batch, :plain([])).into_sorted()
  spec sorted = paired(batch, weights)
  proof reordered_copies(sorted, entries)
  prove @marked.size + written_out(sorted).size == @weight
  marked_weight = if @marks.last() is some(last) { last.earliest + last.copies } else { 0 }
  prove marked_weight == @marked.size
  @marks = merge(replace(edit @marks, []), marked_weight, batch, weights, @marked)
  proof reordered(@marks, @marked + written_out(sorted), items)
  @marked = proof_only(items)
}

// If the limit on gaps has to grow, it tries `step` more first.
fn Summary.thin(edit self, capacity: Capacity, take step: Int) {
  require 1 <= step <= @max_gap + 1
  claim @marks.size <= capacity / 2 and @marks.size <= old @marks.size
  claim identical(self, Summary { ..old self, marks: @marks, max_gap: @max_gap })

  room = capacity / 2
  if @marks.size <= room { return }

  // A gap never closes, and a stream can land in the widest one batch after batch. So the limit
  // grows only by about as much as it has to. Growing it by a percentage would compound.
  var needed = needed_marks(@marks, @max_gap)
  while needed.size > room {
    invariant are_ascending_indexes(needed, @marks.size) and has_both_ends(needed, @marks.size)

    // A step at most doubles the limit, and the largest limit leaves only the two ends.
    invariant 1 <= step <= @max_gap + 1 and (@max_gap < Size.largest() or needed.size == 2)
    decreases 2 * Size.largest() - @max_gap

    @max_gap += step
    step *= 2
    needed = needed_marks(@marks, @max_gap)
  }

  keep_only(edit @marks, needed)
}

// Returns the indexes of the first mark, the last, and as few others as `max_gap` allows.
fn needed_marks<T: Owned>(marks: [Mark<T>], max_gap: Gap) -> List<Int> {
  require marks.size >= 2
  claim are_ascending_indexes(result, marks.size) and has_both_ends(result, marks.size)
  claim max_gap < Size.largest() or result.size == 2

  var needed = List<Int>(), previous = 0
  needed.reserve(marks.size)
  needed.push(0)
  for at in 1..marks.size - 1 {
    if gap(marks[previous], marks[at + 1]) > max_gap {
      needed.push(at)
      previous = at
    }
  }

  needed.push(marks.size - 1)
  needed
}

fn keep_only<T: Owned>(edit marks: List<Mark<T>>, indexes: [Int]) {
  spec is_sound = are_ascending_indexes(indexes, old marks.size)
  claim if is_sound {
    marks.size == indexes.size and every i, at in indexes { identical(marks[i], (old marks)[at]) }
  }

  for kept, at in indexes {
    invariant not is_sound
      or every i in kept..indexes.size { identical(marks[indexes[i]], (old marks)[indexes[i]]) }

    marks.swap(kept, at)
  }

  marks.truncate(indexes.size)
}

spec fn are_ascending_indexes(indexes: [Int], size: Int) -> Bool {
  indexes.size <= size and every j, at in indexes {
    j <= at < size and every i in 0..j { indexes[i] < at }
  }
}

spec fn has_both_ends(indexes: [Int], size: Int) -> Bool {
  indexes.size > 0 and indexes[0] == 0 and indexes[indexes.size - 1] == size - 1
}
