// One reading of the stream.
//
// The bounds and answers found so far are fences, which cut the order into stretches. Items on a
// fence are counted, and so are those in each stretch. Only a stretch inside an open bracket gets a
// summary. Brackets may overlap, but stretches don't, so each item is summarized at most once.

import ./marks { Mark }
import ./progress { Progress }
import ./summary { Summary }

type Stretch<T: Ordered + Owned + Copy> { count: Size = 0, summary: Summary<T>? }

// stretches[i] is just below fences[i], and the last stretch is above them all.
pub type Pass<T: Ordered + Owned + Copy> {
  fences: List<T>,
  fence_counts: List<Size>,
  stretches: List<Stretch<T>>,
  pub readonly count: Size = 0,
}

// Starts a pass that summarizes everything, in a `memory` of that many items.
pub fn Pass.first(memory: Int) -> Pass<T> { Pass.fenced([], [true], memory) }

// Starts a pass that summarizes what's inside the open brackets. The summaries share `memory`.
pub fn Pass.next(known: [Progress<T>], memory: Int) -> Pass<T> {
  var fences = List<T>()
  for progress in known {
    match progress {
      :settled(item) => fences.push(item)
      :open(bracket) => {
        fences.push(bracket.low)
        fences.push(bracket.high)
      }
    }
  }

  fences.sort()
  fences.dedup()

  var is_open = List.filled(fences.size + 1, false)
  for progress in known {
    :open(bracket) = progress else continue
    for at in place(fences, bracket.low)..place(fences, bracket.high) { is_open[at + 1] = true }
  }

  Pass.fenced(fences, is_open, memory)
}

fn Pass.fenced(take fences: List<T>, is_open: [Bool], memory: Int) -> Pass<T> {
  open_count = is_open.count(open => open)
  stretches = is_open.map(open => Stretch<T> {
    summary: if open { Summary.new(memory / open_count) } else { none },
  })

  Pass { fence_counts: List.filled(fences.size, 0), fences, stretches }
}

// Returns how many of the fences are below `item`.
fn place<T: Ordered>(fences: [T], item: T) -> Int { fences.partition_point(fence => fence < item) }

// Returns how many items are in memory.
pub fn Pass.held(self) -> Int {
  @fences.size + @stretches.sum(stretch => stretch.summary?.held() else 0)
}

pub fn Pass.add(edit self, item: T) {
  @count += 1
  at = place(@fences, item)
  if at < @fences.size and @fences[at] == item {
    @fence_counts[at] += 1
    return
  }

  edit stretch = @stretches[at]
  stretch.count += 1
  if edit stretch.summary is some(summary) { summary.add(item) }
}

// Returns the marks of the whole stream in ascending order, with an exact one for each fence.
pub fn Pass.into_marks(take self) -> List<Mark<T>> {
  Pass { fences, fence_counts, stretches, .. } = take self
  var marks = List<Mark<T>>(), below = 0, fences_left = fences
  fences_left.reverse()
  for at, stretch in take stretches {
    if take stretch.summary is some(summary) {
      for mark in take summary.into_marks() { marks.push(mark.shifted(below)) }
    }

    below += stretch.count
    if fences_left.pop() is some(item) {
      marks.push(Mark { item, earliest: below, latest: below, copies: fence_counts[at] })
      below += fence_counts[at]
    }
  }

  marks
}
