// Summarizes any number of items in a fixed amount of memory, as a list of marks.
//
// Items wait in a batch until the memory is full. Then they're merged into the marks, and the marks
// are thinned to half of the memory. The least and the greatest item are always kept, so their
// marks are exact, and that's why every pass rules something out.

import sorted
import ./marks { Mark, gap, merge }

// Half of this holds the least and the greatest item.
pub type Capacity = Int where it >= 4

pub type Summary<T: Ordered + Owned + Copy> {
  capacity: Capacity,
  marks: List<Mark<T>> = [],
  marked_count: Size = 0,  // How many items the marks stand for.
  max_gap: Size = 0,       // The most items that may lie between two neighboring marks.
  batch: List<T> = [],
}

pub fn Summary.new(capacity: Capacity) -> Summary<T> { Summary { capacity } }

// Returns how many items are in memory.
pub fn Summary.held(self) -> Int { @marks.size + @batch.size }

pub fn Summary.add(edit self, item: T) {
  if @held() >= @capacity {
    @merge_batch()
    @thin()
  }

  @batch.push(item)
}

// Returns the marks in ascending order. They're all exact if the items fit in the capacity, or if
// the different ones fit in half of it.
pub fn Summary.into_marks(take self) -> List<Mark<T>> {
  @merge_batch()
  @marks
}

fn Summary.merge_batch(edit self) {
  var batch = replace(edit @batch, [])
  sorted.sort_unstable(edit batch, (a, b) => a < b)
  added = batch.size
  @marks = merge(replace(edit @marks, []), @marked_count, batch)
  @marked_count += added
}

fn Summary.thin(edit self) {
  room = @capacity / 2
  if @marks.size <= room { return }

  // A gap never closes, and a stream can land in the widest one batch after batch. So the limit
  // grows only by about as much as it has to. Growing it by a percentage would compound.
  var step = 1
  while count_needed(@marks, @max_gap) > room {
    @max_gap += step
    step *= 2
  }

  drop_unneeded(edit @marks, @max_gap)
}

// Whether the mark at `at` has to stay, if `previous` is the last one that stayed.
fn is_needed<T: Owned>(marks: [Mark<T>], previous: Int, at: Int, max_gap: Size) -> Bool {
  at == 0 or at == marks.size - 1 or gap(marks[previous], marks[at + 1]) > max_gap
}

fn count_needed<T: Owned>(marks: [Mark<T>], max_gap: Size) -> Int {
  var count = 0, previous = 0
  for at in 0..marks.size {
    if is_needed(marks, previous, at, max_gap) {
      previous = at
      count += 1
    }
  }

  count
}

fn drop_unneeded<T: Owned>(edit marks: List<Mark<T>>, max_gap: Size) {
  var kept = 0
  for at in 0..marks.size {
    if is_needed(marks, kept - 1, at, max_gap) {
      marks.swap(kept, at)
      kept += 1
    }
  }

  marks.truncate(kept)
}
