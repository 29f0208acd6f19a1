// One reading of the stream.
//
// The bounds and answers found so far are fences, which cut the order into stretches. Items on a
// fence are counted, and so are those in each stretch. Only a stretch inside an open bracket gets a
// summary. Brackets may overlap, but stretches don't, so each item is summarized at most once.
//
// A summary of a few dozen items can learn next to nothing from a stream in an unlucky order. So
// each open stretch also draws one of its items at random. If that turns out to be inside a new
// bracket, it's a pivot: one more fence in the next pass, which splits the bracket as in
// quickselect.

import random
import ./marks { Mark, count_below, count_through }
import ./progress { Progress }
import ./summary { Summary }

type Stretch<T: Ordered + Owned + Copy> { count: Size = 0, summary: Summary<T>?, sample: T? = none }

// stretches[i] is just below fences[i], and the last stretch is above them all.
pub type Pass<T: Ordered + Owned + Copy> {
  fences: List<T>,
  fence_counts: List<Size>,
  stretches: List<Stretch<T>>,
  rng: random.Rng,
  pub readonly count: Size = 0,
  pub readonly items: ProofOnly<List<T>> = proof_only([]),
}
  claim @count == @items.size
  claim @fence_counts.size == @fences.size and @stretches.size == @fences.size + 1
  claim ascends(@fences)
  claim every at, fence in @fences { @fence_counts[at] == @items.count(item => item == fence) }
  claim every at, stretch in @stretches { stretch.has_seen(in_stretch(@items, @fences, at)) }
  claim every stretch in @stretches { stretch.sample is none or stretch.summary is not none }

// The most items that the pass can ever hold.
pub spec fn Pass.allowance(self) -> Int {
  @fences.size + @stretches.sum(stretch => stretch.allowance())
}

spec fn Stretch.allowance(self) -> Int {
  if @summary is some(summary) { summary.capacity + 1 } else { 0 }
}

spec fn ascends<T: Ordered>(fences: [T]) -> Bool {
  every j in 0..fences.size {
    every i in 0..j { fences[i] < fences[j] }
  }
}

spec fn is_in_stretch<T: Ordered>(item: T, fences: [T], at: Int) -> Bool {
  (not (0 < at <= fences.size) or fences[at - 1] < item)
    and (not (0 <= at < fences.size) or item < fences[at])
}

spec fn in_stretch<T: Ordered>(items: [T], fences: [T], at: Int) -> [T] {
  items.filter(item => is_in_stretch(item, fences, at))
}

spec fn Stretch.has_seen(self, items: [T]) -> Bool {
  @count == items.size and (@summary is not some(summary) or summary.items() == items)
}

// Starts a pass that summarizes everything, in a `memory` of that many items.
pub fn Pass.first(memory: Int) -> Pass<T> {
  claim result.items == [] and result.allowance() <= memory

  Pass.fenced([], [true], memory, 0)
}

// Starts a pass that summarizes what's inside the open brackets. The summaries share `memory`.
// Each pass needs a new `seed`, or an unlucky draw would be repeated.
pub fn Pass.next(known: [Progress<T>], pivots: [T], memory: Int, seed: u64) -> Pass<T> {
  claim result.items == []
  claim result.allowance() <= max(memory, 0) + pivots.size + 2 * known.size

  var fences = copy pivots
  for done, progress in known {
    invariant fences.size <= pivots.size + 2 * done

    match progress {
      :settled(item) => fences.push(item)
      :open(bracket) => {
        fences.push(bracket.low)
        fences.push(bracket.high)
      }
    }
  }

  fences.sort()
  fences.dedup()

  var is_open = List.filled(fences.size + 1, false)
  for progress in known {
    :open(bracket) = progress else continue
    for at in place(fences, bracket.low)..place(fences, bracket.high) { is_open[at + 1] = true }
  }

  Pass.fenced(fences, is_open, memory, seed)
}

fn Pass.fenced(take fences: List<T>, is_open: [Bool], memory: Int, seed: u64) -> Pass<T> {
  require every i in 1..fences.size { fences[i - 1] < fences[i] }
  require is_open.size == fences.size + 1
  claim result.items == [] and result.allowance() <= max(memory, 0) + old fences.size

  open_count = is_open.count(open => open)

  // One item of each share is for the sample.
  stretches = is_open.map(open => Stretch<T> {
    summary: if open { Summary.new(memory / open_count - 1) } else { none },
  })

  proof if open_count > 0 { equal_shares(stretches, is_open, memory / open_count) }
  Pass { fence_counts: List.filled(fences.size, 0), fences, stretches, rng: random.new(seed) }
}

// Returns how many of the fences are below `item`.
fn place<T: Ordered>(fences: [T], item: T) -> Int { fences.partition_point(fence => fence < item) }

// Returns how many items are in memory.
pub fn Pass.held(self) -> Int {
  claim result <= @allowance()

  @fences.size + @stretches.sum(stretch => {
    (stretch.summary?.held() else 0) + Int(stretch.sample is not none)
  })
}

pub fn Pass.add(edit self, item: T) {
  claim @items == old @items + [item] and @allowance() == (old self).allowance()

  @count += 1
  @items = proof_only(@items + [item])
  at = place(@fences, item)
  if at < @fences.size and @fences[at] == item {
    @fence_counts[at] += 1
    return
  }

  edit stretch = @stretches[at]
  stretch.count += 1
  if edit stretch.summary is some(summary) {
    summary.add(item)
    if @rng.below(stretch.count) == 0 { stretch.sample = item }
  }
}

// Removes the item that each open stretch drew, and returns them in ascending order.
pub fn Pass.take_samples(edit self) -> List<T> {
  claim @items == old @items

  var samples = List<T>()
  for edit stretch in @stretches {
    if stretch.sample.take() is some(item) { samples.push(item) }
  }

  samples
}

// Returns the ascending `samples` that are inside an open bracket, and at most one for each.
pub fn choose_pivots<T: Ordered + Owned + Copy>(known: [Progress<T>], samples: [T]) -> List<T> {
  claim result.size <= known.size

  known.filter_map(progress => {
    :open(bracket) = progress else return none
    sample = try samples.get(samples.partition_point(item => item <= bracket.low))
    if sample < bracket.high { some(sample) } else { none }
  })
}

// Returns the marks of the whole stream in ascending order, with an exact one for each fence.
pub fn Pass.into_marks(take self) -> List<Mark<T>> {
  claim every mark in result { mark.is_true_of(old @items) }

  spec items = @items
  spec all_fences = @fences
  Pass { fences, fence_counts, stretches, .. } = take self
  var marks = List<Mark<T>>(), below = 0, fences_left = fences
  fences_left.reverse()
  for at, stretch in take stretches {
    invariant every mark in marks { mark.is_true_of(items) }
    invariant fences_left == all_fences[min(at, all_fences.size)..].reversed()
    invariant at > all_fences.size or below == count_before(items, all_fences, at)

    proof stretch_counts(items, all_fences, at)
    if take stretch.summary is some(summary) {
      for mark in take summary.into_marks() { marks.push(mark.shifted(below)) }
    }

    below += stretch.count
    if fences_left.pop() is some(item) {
      marks.push(Mark { item, earliest: below, latest: below, copies: fence_counts[at] })
      below += fence_counts[at]
    }
  }

  marks
}

// How many items are below the stretch at `at`.
spec fn count_before<T: Ordered>(items: [T], fences: [T], at: Int) -> Int {
  if 0 < at <= fences.size { count_through(items, fences[at - 1]) } else { 0 }
}

// A count within a stretch becomes one within the stream by adding what's below the stretch.
proof fn stretch_counts<T: Ordered>(items: [T], fences: [T], at: Int) {
  require ascends(fences), 0 <= at <= fences.size

  spec inside = in_stretch(items, fences, at)
  spec before = count_before(items, fences, at)
  claim every item in inside {
    count_below(items, item) == before + count_below(inside, item)
      and count_through(items, item) == before + count_through(inside, item)
  }

  claim if at < fences.size {
    count_below(items, fences[at]) == before + inside.size
      and count_through(items, fences[at])
        == before + inside.size + items.count(item => item == fences[at])
  }
}

proof fn equal_shares<T: Ordered + Owned + Copy>(
  stretches: [Stretch<T>],
  is_open: [Bool],
  share: Int,
) {
  require stretches.size == is_open.size
  require every at, stretch in stretches {
    stretch.allowance() == if is_open[at] { share } else { 0 }
  }

  claim stretches.sum(stretch => stretch.allowance()) == share * is_open.count(open => open)

  if stretches.size > 0 { equal_shares(stretches[1..], is_open[1..], share) }
}
