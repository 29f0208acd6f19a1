// Finds exact ranks, such as the median, in a stream that's too large to hold, by reading it a few
// times. The caller does the reading:
//
//     var finder = reread.Finder<Int>.new([:low_median], memory_limit: 1000)
//     loop {
//       for amount in amounts { finder.add(amount) }
//       if finder.end_pass() is :done(answers) { return answers[0] }
//     }

pub module

// Each call claims that it ends and doesn't panic. A `must` line can't take the place of those
// claims, since every importer would then have to prove the guards for its own type of item.

import ./budget { budgeted_ranks, summary_memory }
import ./budget { bounds_per_rank, fences_per_rank, pivots_per_rank, spare_per_rank }
import ./checksum { Checksum, checksums_compare, differ_in_one }
import ./pass { Pass, choose_pivots, least_share }
import ./progress { earlier_still_holds, locate, pinned_rank_advances, pins, stored_bounds }
import ./ranks
import ./totals { Totals, count_up }
import ./weights { copies_of }

// One of :smallest(n), :largest(n), :low_median, :high_median and :quantile(part, whole).
pub type Rank = ranks.Rank

// A rank is either :settled(item) or :open(bracket).
pub type Progress<T: Owned> = progress.Progress<T>

// The answer is strictly between `low` and `high`, where the items weigh at most `candidates`.
pub type Bracket<T: Owned> = progress.Bracket<T>

// Any whole number that changes if its item is misread, such as the item or a hash of its row.
pub type Fingerprint = checksum.Fingerprint

// The least memory limit is this many items for each rank, and a search for none needs as much as
// one for a single rank. budget.stet says why.
pub const min_memory_per_rank = 32

// The weights that are given in one pass may total this much.
pub const max_given_weight = 10_000_000_000_000_000

// Both cases have an entry for each rank, in the order that the ranks were named.
pub type Outcome<T: Owned> = done(List<T>) | read_again(List<Progress<T>>)

pub type SetupError = invalid_rank(Rank) | too_little_memory(Shortfall)
pub data Shortfall { memory_limit: Int, needed: Int }

// An item is or contains a NaN. It has no place in the order, so it would make other ranks wrong.
pub data Unordered {}

// A weight is below 0, or would take the weights given in this pass past `max_given_weight`.
pub type WeightError = negative_weight | too_much_weight

// Why a pass was thrown away. `judge_first_pass` and `judge_replay` have every reason, in order.
pub type Rejection =
  | too_few_items(MissingRank)
  | wrong_count(CountMismatch)
  | items_changed  // The count is right, but the items, weights or fingerprints aren't.

pub data CountMismatch { expected: Size, found: Size }

// `count` is the pass's total weight. `item_count` is how many items it had, if that differs.
pub data MissingRank { rank: Rank, count: Size, item_count: Size? = none }

SetupError is Shown {
  fn text(self) -> Text {
    match self {
      :invalid_rank(rank) => "no stream has the rank {rank}"
      :too_little_memory(s) => "memory_limit is {s.memory_limit}, and these ranks need {s.needed}"
    }
  }
}

Unordered is Shown {
  fn text(self) -> Text { "a NaN has no rank" }
}

WeightError is Shown {
  fn text(self) -> Text {
    match self {
      :negative_weight => "a weight can't be negative"
      :too_much_weight => "the weights given in one pass can't total more than 10^16"
    }
  }
}

Rejection is Shown {
  fn text(self) -> Text {
    match self {
      :too_few_items(m) => match m.item_count {
        none => "a stream of {m.count} items has no {m.rank}"
        some(items) => "a stream of {items} items with a total weight of {m.count} has no {m.rank}"
      }
      :wrong_count(c) => "this pass had {c.found} items, but the first had {c.expected}"
      :items_changed => "this pass's items contradict the earlier passes"
    }
  }
}

// A search for some ranks of one stream.
pub type Finder<T: Ordered + Owned + Copy> {
  pub readonly ranks: List<Rank>,
  pub readonly memory_limit: Int,
  pass: Pass<T>,
  pivots: List<T> = [],
  held_in_progress: Int = 0,            // How many bounds and answers `progress` has.
  checksum: Checksum = Checksum.new(),  // That of every pass that's been accepted.
  fingerprints: ProofOnly<List<Fingerprint?>> = proof_only([]),
  // How many passes have been accepted.
  pub readonly passes: Size = 0,
  // How many items the stream has. It's none until a pass has been accepted.
  pub readonly count: Size? = none,
  // What they weigh in all. It's none until then too.
  pub readonly total_weight: Size? = none,
  // What's known about each rank. It's empty until a pass has been accepted.
  pub readonly progress: List<Progress<T>> = [],
}
  claim every rank in @ranks { rank.is_valid() }
  claim (@total_weight is none) == (@count is none)
  claim if @total_weight is some(total) {
    every rank in @ranks { rank.position(total) is not none }
  }

  claim @pass.totals.given_weight <= max_given_weight
  claim @progress.size == if @count is none { 0 } else { @ranks.size }
  claim @held_in_progress == @progress.sum(known => if known is :open(_) { 2 } else { 1 })
  claim every known in @progress { @pass.watches(known) }
  claim @count is not none or @pass.summarizes_all()
  claim @checksum.is_of(@fingerprints)

  // These are the budget, in which a search for no ranks counts as one for a single rank. Even a
  // full pass leaves room for the bounds and pivots, and for the copies that a call makes.
  claim @memory_limit >= min_memory_per_rank * max(@ranks.size, 1)
  claim @pivots.size <= pivots_per_rank * @ranks.size
  claim @pass.fence_count() <= fences_per_rank * @ranks.size
  claim @pass.allowance() + spare_per_rank * max(@ranks.size, 1) <= @memory_limit

// The items of the pass that's under way, each written out as many times as it weighs.
pub spec fn Finder.fed(self) -> [T] { @pass.items }

// How many items that pass has had, whatever they weigh.
pub spec fn Finder.fed_count(self) -> Int { @pass.totals.fingerprints.size }

// The total of the weights that were given in that pass.
pub spec fn Finder.given_weight(self) -> Int { @pass.totals.given_weight }

// Whether that pass has had nothing yet.
pub spec fn Finder.is_between_passes(self) -> Bool {
  @fed().size == 0 and @fed_count() == 0 and @given_weight() == 0
}

// The fingerprint of each item of the pass that's under way, or none where it had none.
pub spec fn Finder.fed_fingerprints(self) -> [Fingerprint?] {
  claim result.size == @fed_count()

  @pass.totals.fingerprints
}

// The same, for the last pass that was accepted.
pub spec fn Finder.accepted_fingerprints(self) -> [Fingerprint?] { @fingerprints }

// The items that are in memory, with an entry for each copy.
pub spec fn Finder.stored(self) -> [T] {
  claim result.size <= @pass.allowance() + (bounds_per_rank + pivots_per_rank) * @ranks.size

  proof stored_bounds(@progress)

  @pass.stored() + @pivots + @progress.flat_map(known => known.stored())
}

// Whether `known` is true of each of the `ranks` in a full sort of `items`.
pub spec fn are_true<T: Ordered + Owned>(known: [Progress<T>], ranks: [Rank], items: [T]) -> Bool {
  known.size == ranks.size and every i, rank in ranks {
    rank.is_valid()
      and Size.of(items.size) is some(weight)
      and rank.position(weight) is some(position)
      and known[i].is_true_of(items, position)
  }
}

// Starts a search for `ranks` that never holds more than `memory_limit` items.
pub fn Finder.new(ranks: [Rank], memory_limit: Int) -> Finder<T> fails SetupError {
  claim terminates
  claim never panics
  spec needed = 32 * max(ranks.size, 1)  // A search for no ranks needs the room of one rank.
  claim succeeds == (ranks.all(rank => rank.is_valid()) and memory_limit >= needed)
  claim if succeeds {
    result.ranks == ranks
      and result.memory_limit == memory_limit
      and result.count is none
      and result.is_between_passes()
  }

  if ranks.first_where(rank => not rank.is_valid()) is some(rank) { fail :invalid_rank(rank) }
  check_memory(ranks, memory_limit)

  Finder { ranks, memory_limit, pass: Pass.first(summary_memory(ranks, memory_limit)) }
}

// Raises or lowers the limit, at any time, and goes on from where the search was. What doesn't fit
// in a lower limit is freed before this returns, so the pass that's under way may narrow less.
pub fn Finder.set_memory_limit(edit self, memory_limit: Int) fails SetupError {
  claim terminates
  claim never panics
  spec needed = 32 * max(old @ranks.size, 1)  // A search for no ranks needs the room of one rank.
  claim if memory_limit >= needed {
    succeeds and @memory_limit == memory_limit
  } else {
    fails :too_little_memory(Shortfall { memory_limit, needed })
  }

  claim if fails or memory_limit == old @memory_limit { identical(self, old self) }

  // Nothing is lost, from the earlier passes or from this one.
  claim identical(self, Finder { ..old self, memory_limit: @memory_limit, pass: @pass })
  claim identical(@fed(), (old self).fed())
    and identical(@fed_fingerprints(), (old self).fed_fingerprints())
    and @given_weight() == (old self).given_weight()

  check_memory(@ranks, memory_limit)
  if memory_limit == @memory_limit { return }
  @pass.resize(summary_memory(@ranks, memory_limit))
  @memory_limit = memory_limit
}

fn check_memory(ranks: [Rank], memory_limit: Int) fails SetupError {
  needed = min_memory_per_rank * budgeted_ranks(ranks)
  if memory_limit < needed { fail :too_little_memory(Shortfall { memory_limit, needed }) }
}

// Returns how many items are in memory now, bounds and answers included.
pub fn Finder.held(self) -> Int {
  claim terminates
  claim never panics
  claim result == @stored().size and result <= @memory_limit

  proof stored_bounds(@progress)
  @pass.held() + @pivots.size + @held_in_progress
}

// Feeds in the next item of this pass. Each pass may bring the items in a different order.
// A replay is rejected unless it has each fingerprint as often as the first accepted pass did.
pub fn Finder.add(edit self, item: T, fingerprint: Fingerprint? = none) fails Unordered {
  claim terminates
  claim never panics except [count_up]
  claim fails == (item != item)
  claim if succeeds { identical(@fed(), (old self).fed() + [item]) }
  claim @given_weight() == (old self).given_weight()
  claim if succeeds {
    identical(@fed_fingerprints(), (old self).fed_fingerprints() + [fingerprint])
  }

  claim identical(self, if fails { old self } else { Finder { ..old self, pass: @pass } })

  if item != item { fail Unordered {} }
  @pass.add(item, none, fingerprint)

  // There was room for a new sample beside the one that it replaced.
  prove @stored().size + 1 <= @memory_limit
}

// Feeds in an item that stands for `weight` copies of itself. Its fingerprint counts once, and
// should cover the weight.
// It's apart from `add` so that a program without weights has no more failures to handle.
pub fn Finder.add_weighted(edit self, item: T, weight: Int, fingerprint: Fingerprint? = none)
    fails Unordered | WeightError {
  claim terminates
  claim never panics except [count_up]
  claim if item != item {
    fails Unordered
  } else if weight < 0 {
    fails :negative_weight
  } else if (old self).given_weight() + weight > 10_000_000_000_000_000 {
    fails :too_much_weight
  } else {
    succeeds
  }

  claim if succeeds {
    identical(@fed(), (old self).fed() + copies_of(item, weight))
      and identical(@fed_fingerprints(), (old self).fed_fingerprints() + [fingerprint])
      and @given_weight() == (old self).given_weight() + weight
  }

  claim identical(self, if fails { old self } else { Finder { ..old self, pass: @pass } })

  if item != item { fail Unordered {} }
  if weight < 0 { fail WeightError.negative_weight }
  if weight > max_given_weight - @pass.totals.given_weight { fail WeightError.too_much_weight }
  @pass.add(item, Size(weight), fingerprint)

  // There was room for a new sample beside the one that it replaced.
  prove @stored().size + 1 <= @memory_limit
}

// Ends this pass, and returns the answers or asks for another. If it fails, the pass is thrown away
// and the earlier ones still count.
pub fn Finder.end_pass(edit self) -> Outcome<T> fails Rejection {
  claim terminates
  claim never panics except [count_up]
  spec items = (old self).fed()
  spec fed_count = (old self).fed_count()
  spec fingerprints = (old self).fed_fingerprints()
  spec earlier_fingerprints = (old self).accepted_fingerprints()
  claim @is_between_passes() and @ranks == old @ranks and @memory_limit == old @memory_limit
  claim if fails { identical(self, Finder { ..old self, pass: @pass }) }

  // A first pass only has to weigh enough. A replay has to agree with what's known.
  claim match old @count {
    none => succeeds == every rank in @ranks { rank.position(old @pass.totals.weight) is not none }
    some(expected) => if fed_count != expected {
      fails :wrong_count(_)
    } else if old @total_weight != items.size or not are_true(old @progress, @ranks, items) {
      fails :items_changed
    } else if is_permutation(fingerprints, earlier_fingerprints) {
      succeeds
    }
  }

  claim if old @count == fed_count and differ_in_one(earlier_fingerprints, fingerprints) {
    fails :items_changed
  }

  claim if succeeds { identical(@accepted_fingerprints(), fingerprints) }

  claim if succeeds {
    @count is some(accepted)
      and accepted == fed_count
      and @total_weight is some(total)
      and total == items.size
      and are_true(@progress, @ranks, items)
  }

  claim if succeeds { @passes == old @passes + 1 }

  claim if succeeds {
    every i, before in old @progress { @progress[i].follows(before) }
  }

  claim if succeeds {
    match result {
      :done(answers) => answers.size == @progress.size
        and every i, answer in answers { @progress[i] == :settled(answer) }
      :read_again(known) => known == @progress and known.any(one => one is :open(_))
    }
  }

  // There's room for the new pass's fences, and then for the new bounds. Until `ended` is gone, its
  // items are only moved, into samples and marks.
  prove @stored().size + (fences_per_rank + bounds_per_rank) * @ranks.size <= @memory_limit
  var ended = replace(edit @pass, @new_pass())
  totals = ended.totals
  samples = ended.take_samples()
  @progress = match @count {
    none => judge_first_pass(@ranks, ended)
    some(first_count) => @judge_replay(ended, first_count)
  }

  @held_in_progress = @progress.sum(known => if known is :open(_) { 2 } else { 1 })

  // Each rank has its bounds and a pivot. There's room for its fences in the next pass, which its
  // new pivot uses first.
  spec known_size = (bounds_per_rank + pivots_per_rank) * @ranks.size
  prove @pass.stored().size + samples.size + known_size + fences_per_rank * @ranks.size
    <= @memory_limit
  @pivots = choose_pivots(@progress, samples)

  // Every stretch of the next pass can have the least summary, and a sample.
  prove summary_memory(@ranks, @memory_limit)
    >= least_share * (@pivots.size + bounds_per_rank * @progress.size + 1)
  @passes = count_up(@passes, 1)
  @count = totals.item_count()
  @total_weight = totals.weight
  @checksum = totals.checksum
  @fingerprints = proof_only(fingerprints)
  @pass = Pass.next(@progress, @pivots, summary_memory(@ranks, @memory_limit), u64(@passes))

  // There's room for the outcome's copy of each rank's bounds.
  prove @pass.stored().size + samples.size + known_size + bounds_per_rank * @ranks.size
    <= @memory_limit
  if @progress.any(known => known is :open(_)) { return :read_again(@progress) }
  :done(@progress.filter_map(known => if known is :settled(item) { some(item) } else { none }))
}

// Forgets the items of this pass, as after a read error, so that it can be started over.
pub fn Finder.restart_pass(edit self) {
  claim terminates
  claim never panics
  claim identical(self, Finder { ..old self, pass: @pass }) and @is_between_passes()

  // There's room for the new pass's fences beside the old pass.
  prove @stored().size + fences_per_rank * @ranks.size <= @memory_limit
  @pass = @new_pass()
}

fn Finder.new_pass(self) -> Pass<T> {
  claim result.is_empty() and result.stored().size <= fences_per_rank * @ranks.size

  memory = summary_memory(@ranks, @memory_limit)
  if @count is none { return Pass.first(memory) }
  Pass.next(@progress, @pivots, memory, u64(@passes))
}

// Returns what a first pass shows about each rank. It's only rejected if it doesn't have them all.
fn judge_first_pass<T: Ordered + Owned + Copy>(
  ranks: [Rank],
  take ended: Pass<T>,
) -> List<Progress<T>> fails Rejection {
  require ended.summarizes_all()
  claim never panics except [count_up]
  claim succeeds == has_ranks(old ended.totals.weight, ranks)
  claim if succeeds { are_true(result, ranks, old ended.items) }

  if ranks.first_where(rank => rank.position(ended.totals.weight) is none) is some(rank) {
    fail :too_few_items(missing_rank(rank, ended.totals))
  }

  locate_all(ranks, ended) else never
}

fn missing_rank(rank: Rank, totals: Totals) -> MissingRank {
  (item_count, weight) = (totals.item_count(), totals.weight)
  MissingRank {
    rank,
    count: weight,
    item_count: if item_count == weight { none } else { item_count },
  }
}

// Returns what a replay shows about each rank, unless it fails one of these checks.
fn Finder.judge_replay(self, take ended: Pass<T>, first_count: Size) -> List<Progress<T>>
    fails Rejection {
  claim never panics except [count_up]
  spec items = old ended.items
  spec fingerprints = old ended.totals.fingerprints
  spec weight = old ended.totals.weight
  spec is_replay = @count == first_count and every known in @progress { (old ended).watches(known) }
  claim if is_replay {
    if fingerprints.size != first_count {
      fails :wrong_count(_)
    } else if @total_weight != items.size
        or differ_in_one(@fingerprints, fingerprints)
        or not are_true(@progress, @ranks, items) {
      fails :items_changed
    } else if is_permutation(fingerprints, @fingerprints) {
      succeeds
    }
  }

  claim if succeeds {
    are_true(result, @ranks, items) and all_follow(result, @progress)
  }

  proof checksums_compare(@checksum, @fingerprints, ended.totals.checksum, fingerprints)

  // It has to have the same number of items, total weight and fingerprints as the first pass.
  item_count = ended.totals.item_count()
  if item_count != first_count {
    fail :wrong_count(CountMismatch { expected: first_count, found: item_count })
  }

  if @total_weight != ended.totals.weight { fail :items_changed }
  if @checksum != ended.totals.checksum { fail :items_changed }

  // No bracket may hold more than its candidates.
  if @progress.any(known => is_overfull(known, ended)) { fail :items_changed }

  // Each rank has to be where the pass was watching for it, on its answer or inside its bracket.
  found = locate_all(@ranks, ended) else fail :items_changed
  if not all_follow(found, @progress) { fail :items_changed }

  prove every i, before in @progress {
    if is_replay and @ranks[i].position(weight) is some(at) { before.is_true_of(items, at) }
  } by {
    if @ranks[i].position(weight) is some(at) { earlier_still_holds(found[i], before, items, at) }
  }

  found
}

fn is_overfull<T: Ordered + Owned + Copy>(known: Progress<T>, ended: Pass<T>) -> Bool {
  known is :open(bracket) and ended.weight_between(bracket.low, bracket.high) > bracket.candidates
}

fn all_follow<T: Ordered + Owned>(found: [Progress<T>], earlier: [Progress<T>]) -> Bool {
  found.size == earlier.size and every i, before in earlier { found[i].follows(before) }
}

// Returns what a pass shows about each rank. It's none if the pass doesn't have one of them, or
// has it where nothing was summarized.
fn locate_all<T: Ordered + Owned + Copy>(ranks: [Rank], take ended: Pass<T>) -> List<Progress<T>>? {
  claim never panics
  spec whole = old ended
  claim if result is some(found) { are_true(found, ranks, whole.items) }
  claim if whole.summarizes_all() and has_ranks(whole.totals.weight, ranks) { result is not none }
  claim every earlier: List<Progress<T>> {
    if are_true(earlier, ranks, whole.items) and every known in earlier { whole.watches(known) } {
      result is some(found) and every i, before in earlier { found[i].follows(before) }
    }
  }

  weight = ended.totals.weight  // Ranks are taken among the copies.
  marks = ended.into_marks()
  var found = List<Progress<T>>()
  for i, rank in ranks {
    invariant are_true(found, ranks[..i], whole.items)
    invariant every done in 0..i {
      every before: Progress<T> {
        if ranks[done].position(weight) is some(at)
            and whole.watches(before)
            and before.is_true_of(whole.items, at) {
          found[done].follows(before)
        }
      }
    }

    position = try rank.position(weight)

    // A first pass marks its least and greatest items exactly, and a replay does so for each
    // stretch that it watches.
    prove if whole.summarizes_all() { pins(marks, position, (0, weight)) }
    prove every before: Progress<T> {
      if whole.watches(before) and before.is_true_of(whole.items, position) {
        locate(marks, position) is some(now) and now.follows(before)
      }
    } by {
      pinned_rank_advances(marks, position, whole.items, before)
    }

    found.push(try locate(marks, position))
  }

  found
}

// Whether a stream of this `weight` has all of the `ranks`.
spec fn has_ranks(weight: Size, ranks: [Rank]) -> Bool {
  every rank in ranks { rank.position(weight) is not none }
}
