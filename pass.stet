// One reading of the stream.
//
// The bounds and answers found so far are fences, which cut the order into stretches. Each fence
// and each stretch adds up its weight. Only a stretch inside an open bracket gets a summary.
// Brackets may overlap, but stretches don't, so each item is summarized at most once.
//
// A summary of a few dozen items can learn next to nothing from a stream in an unlucky order. So
// each open stretch also draws one of its items at random. If that turns out to be inside a new
// bracket, it's a pivot: one more fence in the next pass, which splits the bracket as in
// quickselect.
//
// An item is as likely to be drawn as the copies that it stands for would be together.

part proofs/pass

import random
import ./checksum { Fingerprint }
import ./marks { Mark, are_in_sequence, spans, weight_below, weight_through }
import ./progress { Progress, is_exact, pins }
import ./room { Room }
import ./summary { Capacity, Summary, least_capacity }
import ./totals { Totals }
import ./weights { copies_of }

// The least memory that an open stretch needs, for its summary and its sample.
pub const least_share = least_capacity + 1

// A closed stretch only adds up its weight. An open one has a summary, and a sample.
type Stretch<T: Ordered + Owned + Copy> = closed(Size) | open(Summary<T>, T?)

fn Stretch.weight(self) -> Size {
  match self {
    :closed(weight) => weight
    :open(summary, _) => summary.weight
  }
}

// stretches[i] is just below fences[i], and the last stretch is above them all.
pub type Pass<T: Ordered + Owned + Copy> {
  fences: List<T>,
  fence_weights: List<Size>,
  stretches: List<Stretch<T>>,
  held_in_stretches: Int = 0,  // The items in their summaries and samples.
  open_count: Size,
  room: Room,
  rng: random.Rng,
  pub readonly totals: Totals = Totals.new(),
  // Each item, as many times as it weighs.
  pub readonly items: ProofOnly<List<T>> = proof_only([]),
}
  claim @totals.weight == @items.size
  claim @fence_weights.size == @fences.size and @stretches.size == @fences.size + 1
  claim ascends(@fences)
  claim every at, fence in @fences { @fence_weights[at] == @items.count(item => item == fence) }
  claim every at, stretch in @stretches { stretch.has_seen(in_stretch(@items, @fences, at)) }
  claim @held_in_stretches == @stretches.sum(stretch => stretch.stored().size)
  claim @open_count == @stretches.count(stretch => stretch is :open(_, _))
  claim every stretch in @stretches { stretch.fits_in(@room.most_taken) }
  claim @allowance() <= Int.max_value() - 2  // So counting an item and its sample can't overflow.

// Starts a pass that summarizes everything, in a `memory` of that many items.
pub fn Pass.first(memory: Int) -> Pass<T> {
  claim result.is_empty() and result.stored().size == 0 and result.allowance() <= memory
  claim result.summarizes_all()

  Pass.fenced([], [true], memory, 0)
}

// Starts a pass that summarizes what's inside the open brackets. The summaries share `memory`.
// Each pass needs a new `seed`, or an unlucky draw would be repeated.
// It's inline so that each caller can prove that its `memory` is enough.
pub inline fn Pass.next(known: [Progress<T>], pivots: [T], memory: Int, seed: u64) -> Pass<T> {
  claim result.is_empty() and result.stored().size <= pivots.size + 2 * known.size
  claim result.allowance() <= max(memory, 0) + pivots.size + 2 * known.size
  claim every progress in known { result.watches(progress) }

  var fences = copy pivots
  for done, progress in known {
    invariant every earlier in known[..done] { has_bounds(fences, earlier) }

    match progress {
      :settled(item) => fences.push(item)
      :open(bracket) => {
        fences.push(bracket.low)
        fences.push(bracket.high)
      }
    }
  }

  // The fences keep to their share of the memory even before the repeats are removed.
  prove fences.size <= pivots.size + 2 * known.size
  fences.sort()
  spec in_order = fences
  fences.dedup()
  proof dedup_ascends(in_order)

  var is_open = List.filled(fences.size + 1, false)
  for done, progress in known {
    invariant every earlier in known[..done] { is_opened(fences, is_open, earlier) }

    :open(bracket) = progress else continue
    for at in place(fences, bracket.low)..place(fences, bracket.high) { is_open[at + 1] = true }
  }

  // The callers leave enough memory for this many open stretches.
  prove is_open.count(open => open) <= pivots.size + 2 * known.size + 1
  Pass.fenced(fences, is_open, memory, seed)
}

fn Pass.fenced(take fences: List<T>, is_open: [Bool], memory: Int, seed: u64) -> Pass<T> {
  require every i in 1..fences.size { fences[i - 1] < fences[i] }
  require is_open.size == fences.size + 1
  require memory >= least_share * is_open.count(open => open)
  require memory <= Int.max_value() - 2 - fences.size
  claim result.is_empty() and result.allowance() <= max(memory, 0) + old fences.size
  claim identical(result.fences, old fences) and result.stored().size == old fences.size
  claim every at, stretch in result.stretches { (stretch is :open(_, _)) == is_open[at] }

  open_count = is_open.count(open => open)
  room = Room.new(ceiling_for(memory, open_count))
  stretches = is_open.map(open => {
    if open { Stretch<T>.open(Summary.new(least_capacity), none) } else { :closed(0) }
  })

  fence_weights = List.filled(fences.size, Size(0))
  Pass { fences, fence_weights, stretches, open_count, room, rng: random.new(seed) }
}

// Shares out a new `memory` among the summaries, by the rule in room.stet. What's been fed still
// counts, though a summary that no longer fits keeps less detail.
pub fn Pass.resize(edit self, memory: Int) {
  require least_share * @stretches.size <= memory <= Int.max_value() - 2 - @fences.size
  claim identical(self, Pass {
    ..old self,
    stretches: @stretches,
    held_in_stretches: @held_in_stretches,
    room: @room,
  })

  claim @allowance() <= memory + @fence_count()
  claim every known: Progress<T> { @watches(known) == (old self).watches(known) }
  claim @summarizes_all() == (old self).summarizes_all()

  must_shrink = @room.resize(ceiling_for(memory, @open_count))
  if not must_shrink { return }
  for edit stretch in @stretches {
    invariant @held_in_stretches == @stretches.sum(one => one.stored().size)

    if edit stretch is :open(summary, _) { @held_in_stretches -= summary.shrink_to(@room.ceiling) }
  }
}

// Returns what each summary may grow to. One item of an open stretch's share is for its sample.
fn ceiling_for(memory: Int, open_count: Size) -> Capacity {
  require memory >= least_share * open_count
  claim open_count * (result + 1) <= memory

  if open_count == 0 { return least_capacity }  // There's no summary to use it.
  memory / open_count - 1
}

// Returns how many of the fences are below `item`.
fn place<T: Ordered>(fences: [T], item: T) -> Int {
  claim 0 <= result <= fences.size
  claim if ascends(fences) {
    every at, fence in fences { (fence < item) == (at < result) }
  }

  fences.partition_point(fence => fence < item)
}

// Whether every item goes into one summary, as in a first pass.
pub fn Pass.summarizes_all(self) -> Bool {
  @fences.is_empty() and @stretches.first() is some(:open(_, _))
}

// Returns the exact weight of the items that are strictly between two of the fences.
pub fn Pass.weight_between(self, low: T, high: T) -> Int {
  claim never panics
  claim if low < high and @has_fence(low) and @has_fence(high) {
    result == weight_below(@items, high) - weight_through(@items, low)
  }

  (first, last) = (place(@fences, low), place(@fences, high))
  if first >= last { return 0 }
  var total = 0
  for at in first + 1..last {
    invariant total
      == weight_before(@items, @fences, at) - weight_before(@items, @fences, first + 1)

    proof stretch_weights(@items, @fences, at)
    total += @stretches[at].weight() + @fence_weights[at]
  }

  proof stretch_weights(@items, @fences, last)
  total + @stretches[last].weight()
}

// Returns how many items are in memory.
pub fn Pass.held(self) -> Int {
  claim never panics
  claim result == @stored().size and result <= @allowance()

  proof within_shares(@stretches, @room.ceiling)
  @fences.size + @held_in_stretches
}

// Puts an item on its fence or in its stretch. This is inline, as are `Totals.add`, `Summary.add`
// and `Batch.push`, so that an item without a weight pays nothing for the items that have one.
pub inline fn Pass.add(
  edit self,
  item: T,
  given_weight: Size? = none,
  fingerprint: Fingerprint? = none,
) {
  claim identical(@items, old @items + copies_of(item, given_weight else 1))
  claim @totals.given_weight == old @totals.given_weight + (given_weight else 0)
  claim @allowance() == (old self).allowance() and @fence_count() == (old self).fence_count()
  claim identical(@totals.fingerprints, old @totals.fingerprints + [fingerprint])
  claim every known: Progress<T> { @watches(known) == (old self).watches(known) }
  claim @summarizes_all() == (old self).summarizes_all()

  proof within_shares(@stretches, @room.ceiling)
  @totals.add(given_weight, fingerprint)
  weight = given_weight else 1
  proof copies_land_together(@items, @fences, item, weight)
  @items = proof_only(@items + copies_of(item, weight))
  if weight == 0 { return }

  at = place(@fences, item)
  if at < @fences.size and @fences[at] == item {
    @fence_weights[at] += weight
    return
  }

  match edit @stretches[at] {
    :closed(total) => total += weight
    :open(summary, sample) => {
      if summary.is_full() { @held_in_stretches -= @room.make_way(edit summary) }
      summary.add(item, weight)
      @held_in_stretches += 1

      // The item becomes the sample with a chance that's its share of the stretch's weight so far.
      if @rng.below(summary.weight) < weight {
        if sample is none { @held_in_stretches += 1 }
        sample = item
      }
    }
  }
}

// Removes the item that each open stretch drew, and returns them in ascending order.
pub fn Pass.take_samples(edit self) -> List<T> {
  claim identical(@items, old @items) and @stored().size + result.size == (old self).stored().size
  claim every known: Progress<T> { @watches(known) == (old self).watches(known) }
  claim @summarizes_all() == (old self).summarizes_all()

  var samples = List<T>()
  for edit stretch in @stretches {
    invariant @stretches.sum(one => one.stored().size) + samples.size
      == (old @stretches).sum(one => one.stored().size)

    if edit stretch is :open(_, sample) and sample.take() is some(item) { samples.push(item) }
  }

  @held_in_stretches -= samples.size
  samples
}

// Returns the ascending `samples` that are inside an open bracket, and at most one for each.
pub fn choose_pivots<T: Ordered + Owned + Copy>(known: [Progress<T>], samples: [T]) -> List<T> {
  claim result.size <= known.size

  known.filter_map(progress => {
    :open(bracket) = progress else return none
    sample = try samples.get(samples.partition_point(item => item <= bracket.low))
    if sample < bracket.high { some(sample) } else { none }
  })
}

// Returns the marks of the whole stream in ascending order, with an exact one for each fence.
pub fn Pass.into_marks(take self) -> List<Mark<T>> {
  claim never panics
  claim every mark in result { mark.is_true_of(old @items) }
  claim are_in_sequence(result, old @items.size) and result.size <= (old self).stored().size
  claim pins_all(result, old self, old @items.size)
  claim if (old self).summarizes_all() { has_ends(result, 0, old @items.size) }

  spec whole = self
  most_marks = @held()
  Pass { fences, fence_weights, stretches, .. } = take self
  var marks = List<Mark<T>>(), below = 0, fences_left = fences
  fences_left.reverse()
  for at, stretch in take stretches {
    invariant identical(fences_left, whole.fences[min(at, whole.fences.size)..].reversed())
    invariant below == weight_before(whole.items, whole.fences, at)
    invariant every mark in marks { mark.is_true_of(whole.items) }
    invariant are_in_sequence(marks, below)
    invariant marks.size + fences_left.size
      <= whole.fences.size + whole.stretches[..at].sum(done => done.stored().size)
    invariant pins_all(marks, whole, below)
    invariant if whole.summarizes_all() { has_ends(marks, 0, below) }

    spec before_stretch = marks
    proof stretch_weights(whole.items, whole.fences, at)
    stretch_weight = stretch.weight()
    if take stretch is :open(summary, _) {
      more = summary.into_marks()

      // A list that grows by doubling could take room for twice the marks. And making room any
      // sooner would add to the peak of the merge above, whose summary may have all of the memory.
      marks.reserve(most_marks - marks.size)
      append_shifted(edit marks, more, below)
    }

    proof pins_stretch(before_stretch, marks, whole, at)
    below += stretch_weight
    if fences_left.pop() is some(item) {
      spec before_fence = marks
      marks.push(Mark { item, earliest: below, latest: below, copies: fence_weights[at] })
      proof pins_fence(before_fence, marks[marks.size - 1], whole)
      below += fence_weights[at]
    }
  }

  marks
}

fn append_shifted<T: Owned + Copy>(
  edit marks: List<Mark<T>>,
  take more: List<Mark<T>>,
  below: Size,
) {
  claim marks.size == old marks.size + old more.size
    and identical(marks[..old marks.size], old marks)
  claim every i, mark in old more { identical(marks[old marks.size + i], mark.shifted(below)) }
  claim every more_weight: Size {
    if are_in_sequence(old marks, below) and spans(old more, more_weight) {
      are_in_sequence(marks, below + more_weight) and has_ends(marks, below, below + more_weight)
    }
  }

  for mark in take more { marks.push(mark.shifted(below)) }
}

// The claims above are written in terms of these definitions, which are never compiled.

pub spec fn Pass.is_empty(self) -> Bool { @totals.fingerprints.size == 0 and @totals.weight == 0 }

// The items that are in memory.
pub spec fn Pass.stored(self) -> [T] {
  claim result.size == @fences.size + @stretches.sum(stretch => stretch.stored().size)
  claim result.size <= @allowance()

  proof stored_size(@stretches)
  proof within_shares(@stretches, @room.ceiling)

  @fences + @stretches.flat_map(stretch => stretch.stored())
}

spec fn Stretch.stored(self) -> [T] {
  :open(summary, sample) = self else return []
  summary.stored() + if sample is some(item) { [item] } else { [] }
}

pub spec fn Pass.fence_count(self) -> Int { @fences.size }

pub spec fn Pass.has_fence(self, item: T) -> Bool { @fences.has(item) }

// The most items that the pass can ever hold.
pub spec fn Pass.allowance(self) -> Int { @fences.size + @open_count * (@room.ceiling + 1) }

// Whether the pass has a fence on this answer, or on these bounds with summaries between them.
pub spec fn Pass.watches(self, known: Progress<T>) -> Bool {
  match known {
    :settled(item) => @fences.has(item)
    :open(bracket) => {
      @fences.has(bracket.low) and @fences.has(bracket.high) and every at in 1..@fences.size {
        if bracket.low <= @fences[at - 1] and @fences[at] <= bracket.high {
          @stretches[at] is :open(_, _)
        }
      }
    }
  }
}

// Whether the marks pin each position up to `end` that the pass was watching for.
pub spec fn pins_all<T: Ordered + Owned + Copy>(marks: [Mark<T>], pass: Pass<T>, end: Int) -> Bool {
  every known: Progress<T>, position: Size {
    if position < end and pass.watches(known) and known.is_true_of(pass.items, position) {
      pins(marks, position, known.span(pass.items))
    }
  }
}
