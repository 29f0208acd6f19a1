// Laws about whole passes, in terms of a full sort. This file is only here for its proofs, and the
// package's users can't import it.
import ./checksum { Fingerprint, differ_in_one }
import ./marks { weight_below, weight_through }
import ./reread { Finder, Outcome, Progress, Rank, are_true }
import ./weights { copies_of }

// Every Text is within this limit. But a proof's own lists can hold longer ones, unless told.
pub type AnyText = Text where it.size <= Size.max_items()

// These are all the floats that `add` accepts. 0.0 and -0.0 are different, and yet equal.
pub type Number = F64 where not it.is_nan()

// This stands for a caller's own record.
pub data Invoice { cents: Int, payee: Text }
Invoice is Ordered

// What one call feeds in. Each item has a weight or none, and a fingerprint or none.
pub data Row<T: Owned> { item: T, weight: Size?, fingerprint: Fingerprint? }

// A limit, allowed or not, that's set after `passes` accepted passes and `fed` rows of the next.
// The laws take any list of these, so they hold however often the limit changes.
pub data Change { passes: Size, fed: Size, memory_limit: Int }

// Each item, written out as many times as it weighs.
pub spec fn copies_in<T: Owned>(rows: [Row<T>]) -> [T] {
  claim result.size == rows.sum(row => row.weight else 1)

  last = rows.last() else return []
  copies_in(rows[..rows.size - 1]) + copies_of(last.item, last.weight else 1)
}

pub spec fn fingerprints_in<T: Owned>(rows: [Row<T>]) -> [Fingerprint?] {
  rows.map(row => row.fingerprint)
}

pub spec fn are_within_limit<T: Owned>(rows: [Row<T>]) -> Bool {
  rows.sum(row => row.weight else 0) <= 10_000_000_000_000_000
}

// The index of `rank` in a full sort of `items`, if they have it.
pub spec fn index_in<T: Exact>(items: [T], rank: Rank) -> Size? {
  if Size.of(items.size) is some(weight) { rank.position(weight) } else { none }
}

// An insertion sort. std's `sorted` is only for lists that fit in memory, and the copies may not.
pub spec fn full_sort<T: Exact + Ordered>(items: [T]) -> [T] {
  claim is_permutation(result, items) and result.size == items.size
  claim result.sorted((a, b) => a < b)

  last = items.last() else return []
  others = full_sort(items[..items.size - 1])
  at = others.find_where(item => last < item) else others.size
  others[..at] + [last] + others[at..]
}

// Whether each answer is that of a full sort, and each bracket holds its answer and no more weight
// than its candidates.
pub spec fn agrees_with_sort<T: Ordered + Owned>(
  known: [Progress<T>],
  ranks: [Rank],
  items: [T],
) -> Bool {
  in_order = full_sort(items)
  known.size == ranks.size and every i, rank in ranks {
    index_in(items, rank) is some(at) and match known[i] {
      :settled(answer) => answer == in_order[at]
      :open(b) =>
        b.low < in_order[at] < b.high and items.count(item => b.low < item < b.high) <= b.candidates
    }
  }
}

// Generic code is only proved for the types that it's used with, so this uses every call with each.
pub fn use_each_type(
  ranks: [Rank],
  memory_limit: Int,
  changes: [Change],
  ints: [Row<Int>],
  texts: [Row<AnyText>],
  numbers: [Row<Number>],
  invoices: [Row<Invoice>],
) {
  use_every_call(ranks, memory_limit, ints, changes)
  use_every_call(ranks, memory_limit, texts, changes)
  use_every_call(ranks, memory_limit, numbers, changes)
  use_every_call(ranks, memory_limit, invoices, changes)
}

fn use_every_call<T: Ordered + Owned + Copy>(
  ranks: [Rank],
  memory_limit: Int,
  rows: [Row<T>],
  changes: [Change],
) {
  var finder = Finder<T>.new(ranks, memory_limit)
  _ = finder.held()
  if finder.progress.first() is some(known) { ask_progress(known, known) }
  read_twice(edit finder, rows, rows, changes)
  misread_one_weight(edit finder, rows, rows, changes)
  _ = search(ranks, memory_limit, rows, changes)
}

// Exporting a type exports its methods, so an importer can make these calls too, with any values.
pub fn ask_rank(rank: Rank, weight: Size) {
  claim terminates
  claim never panics

  _ = rank.is_valid()
  _ = rank.position(weight)
}

pub fn ask_progress<T: Ordered + Owned>(now: Progress<T>, earlier: Progress<T>) {
  claim terminates
  claim never panics

  _ = now.follows(earlier)
}

// The README's loop. Given ranks that exist, weights that are allowed and the least memory or more,
// it always ends, and with the answers of a full sort. A search for no ranks needs the room of one.
pub fn search<T: Ordered + Owned + Copy>(
  ranks: [Rank],
  memory_limit: Int,
  rows: [Row<T>],
  changes: [Change],
) -> List<T> {
  spec items = copies_in(rows)
  claim terminates
  claim succeeds
    == (memory_limit >= 32 * max(ranks.size, 1)
      and are_within_limit(rows)
      and every rank in ranks { rank.is_valid() and index_in(items, rank) is not none })
  claim if succeeds {
    result.size == ranks.size and every i, rank in ranks {
      index_in(items, rank) is some(at) and result[i] == full_sort(items)[at]
    }
  }

  var finder = Finder<T>.new(ranks, memory_limit)
  if read_all(edit finder, rows, changes) is :done(answers) { return answers }
  loop {
    invariant finder.ranks == ranks and finder.count == rows.size
    invariant finder.total_weight == items.size and are_within_limit(rows)
    invariant are_true(finder.progress, ranks, items)
    invariant identical(finder.accepted_fingerprints(), fingerprints_in(rows))
    decreases work_left(finder.progress)

    spec before = finder.progress
    if read_all(edit finder, rows, changes) is :done(answers) { return answers }

    // No rank's candidates grew, and those of one that's still open fell.
    proof less_work_is_left(before, finder.progress)
  }
}

spec fn work_left<T: Owned>(known: [Progress<T>]) -> Int {
  claim result >= 0

  known.sum(one => if one is :open(bracket) { bracket.candidates + 1 } else { 0 })
}

proof fn less_work_is_left<T: Ordered + Owned>(before: [Progress<T>], now: [Progress<T>]) {
  require now.size == before.size, every i, earlier in before { now[i].follows(earlier) }
  claim work_left(now) <= work_left(before)
  claim if now.any(one => one is :open(_)) { work_left(now) < work_left(before) }

  if now.size > 0 {
    less_work_is_left(before[..now.size - 1], now[..now.size - 1])
  }
}

// Whatever the earlier passes were fed, one that's accepted agrees with a full sort of its items.
pub fn read_all<T: Ordered + Owned + Copy>(
  edit finder: Finder<T>,
  rows: [Row<T>],
  changes: [Change],
) -> Outcome<T> {
  spec items = copies_in(rows)
  spec fingerprints = fingerprints_in(rows)
  spec in_order = full_sort(items)
  claim if succeeds and result is :done(answers) {
    answers.size == finder.ranks.size and every i, rank in finder.ranks {
      index_in(items, rank) is some(at) and answers[i] == in_order[at]
    }
  }

  claim if succeeds and result is :read_again(known) {
    agrees_with_sort(known, finder.ranks, items)
  }

  // No replay is accepted that makes what was shown before it untrue.
  claim if succeeds and old finder.count is not none {
    agrees_with_sort(old finder.progress, finder.ranks, items)
  }

  // A rank stays settled, and one that's still open has tighter bounds and fewer candidates.
  claim if succeeds {
    every i, before in old finder.progress {
      match finder.progress[i] {
        :settled(_) => before is :open(_) or before == finder.progress[i]
        :open(now) => before is :open(wider)
          and wider.low < now.low
          and now.high < wider.high
          and now.candidates < wider.candidates
      }
    }
  }

  // One changed fingerprint is always caught, and nothing is lost by a pass that's rejected.
  claim if old finder.count == rows.size
      and are_within_limit(rows)
      and differ_in_one((old finder).accepted_fingerprints(), fingerprints) {
    fails :items_changed
  }

  claim if old finder.count == rows.size
      and are_within_limit(rows)
      and old finder.total_weight != items.size {
    fails :items_changed
  }

  claim if fails {
    identical(finder.progress, old finder.progress)
      and finder.count == old finder.count
      and finder.total_weight == old finder.total_weight
      and finder.passes == old finder.passes
      and identical(finder.accepted_fingerprints(), (old finder).accepted_fingerprints())
  }

  // The rest carry what's known from one pass to the next.
  claim finder.ranks == old finder.ranks
  claim are_within_limit(rows) or fails :too_much_weight
  claim if old finder.count is none and are_within_limit(rows) {
    succeeds == every rank in finder.ranks { index_in(items, rank) is not none }
  }

  claim if succeeds and result is :read_again(_) { finder.progress.any(one => one is :open(_)) }
  claim if succeeds {
    every i, before in old finder.progress { finder.progress[i].follows(before) }
  }

  claim if succeeds {
    finder.count is some(count)
      and count == rows.size
      and finder.total_weight == items.size
      and are_true(finder.progress, finder.ranks, items)
      and identical(finder.accepted_fingerprints(), fingerprints)
  }

  claim if old finder.count is some(count)
      and count == rows.size
      and are_within_limit(rows)
      and old finder.total_weight == items.size
      and are_true(old finder.progress, old finder.ranks, items)
      and is_permutation(fingerprints, (old finder).accepted_fingerprints()) {
    succeeds
  }

  finder.restart_pass()
  for at, row in rows {
    invariant identical(finder.fed(), copies_in(rows[..at]))
    invariant identical(finder.fed_fingerprints(), fingerprints_in(rows[..at]))
    invariant finder.given_weight() == rows[..at].sum(done => done.weight else 0)

    change_limit(edit finder, changes, fed: at)
    match row.weight {
      some(weight) => finder.add_weighted(row.item, weight, row.fingerprint)
      none => finder.add(row.item, row.fingerprint)
    }
  }

  change_limit(edit finder, changes, fed: rows.size)
  proof weights_place_a_bound(items)
  finder.end_pass()
}

// Makes the changes that are due, and carries on after one that's refused.
fn change_limit<T: Ordered + Owned + Copy>(edit finder: Finder<T>, changes: [Change], fed: Size) {
  for change in changes {
    if change.passes == finder.passes and change.fed == fed {
      finder.set_memory_limit(change.memory_limit) catch _ {}
    }
  }
}

// Reads a replay, if the pass before it is accepted.
pub fn read_twice<T: Ordered + Owned + Copy>(
  edit finder: Finder<T>,
  rows: [Row<T>],
  replay: [Row<T>],
  changes: [Change],
) {
  // The same rows in any order are never rejected, so rereading them always makes progress.
  claim if is_permutation(replay, rows) { succeeds }

  // It doesn't matter which copies or fingerprints come together, or how a weight of 1 is given.
  claim if is_permutation(copies_in(replay), copies_in(rows))
      and is_permutation(fingerprints_in(replay), fingerprints_in(rows))
      and are_within_limit(replay) {
    succeeds
  }

  proof reordered_rows(replay, rows)
  _ = read_all(edit finder, rows, changes) catch _ { return }
  _ = read_all(edit finder, replay, changes)
}

// Whether `replay` is `rows` in any order, but with another weight in one row.
pub spec fn differ_in_one_weight<T: Owned>(rows: [Row<T>], replay: [Row<T>]) -> Bool {
  any at in 0..rows.size {
    any other: Row<T> {
      (other.weight else 1) != (rows[at].weight else 1)
        and is_permutation(replay, rows.with_item_at(at, other))
    }
  }
}

// One changed weight is always caught, with or without fingerprints, and nothing is lost.
pub fn misread_one_weight<T: Ordered + Owned + Copy>(
  edit finder: Finder<T>,
  rows: [Row<T>],
  replay: [Row<T>],
  changes: [Change],
) {
  spec is_misread = old finder.count == rows.size
    and old finder.total_weight == copies_in(rows).size
    and differ_in_one_weight(rows, replay)
  claim if is_misread {
    if are_within_limit(replay) { fails :items_changed } else { fails :too_much_weight }
  }

  claim if is_misread { identical(finder.progress, old finder.progress) }

  proof one_weight_changes_the_total(rows, replay)
  _ = read_all(edit finder, replay, changes)
}

proof fn one_weight_changes_the_total<T: Owned>(rows: [Row<T>], replay: [Row<T>]) {
  claim if differ_in_one_weight(rows, replay) {
    replay.size == rows.size and copies_in(replay).size != copies_in(rows).size
  }

  prove every at in 0..rows.size {
    every other: Row<T> {
      if is_permutation(replay, rows.with_item_at(at, other)) {
        replay.size == rows.size
          and copies_in(replay).size - copies_in(rows).size
            == (other.weight else 1) - (rows[at].weight else 1)
      }
    }
  }
}

proof fn reordered_rows<T: Owned>(rows: [Row<T>], others: [Row<T>]) {
  claim if is_permutation(rows, others) {
    is_permutation(copies_in(rows), copies_in(others))
      and is_permutation(fingerprints_in(rows), fingerprints_in(others))
      and are_within_limit(rows) == are_within_limit(others)
  }

  if is_permutation(rows, others) {
    prove every item in copies_in(rows) + copies_in(others) {
      copies_in(rows).count_of(item) == copies_in(others).count_of(item)
    } by {
      copies_add_up(rows, item)
      copies_add_up(others, item)  // The two sums have the same terms.
    }
  }
}

proof fn copies_add_up<T: Owned>(rows: [Row<T>], item: T) {
  claim copies_in(rows).count_of(item)
    == rows.sum(row => if identical(row.item, item) { row.weight else 1 } else { 0 })

  if rows.size > 0 { copies_add_up(rows[..rows.size - 1], item) }
}

proof fn weights_place_a_bound<T: Ordered + Copy>(items: [T]) {
  spec in_order = full_sort(items)
  claim every bound: T {
    every at in 0..items.size {
      (in_order[at] < bound) == (at < weight_below(items, bound))
        and (in_order[at] <= bound) == (at < weight_through(items, bound))
    }
  } by {
    sorted_weights(in_order, at, bound)
  }
}

proof fn sorted_weights<T: Ordered>(in_order: [T], at: Int, bound: T) {
  require in_order.sorted((a, b) => a < b), 0 <= at < in_order.size
  claim (in_order[at] < bound) == (at < weight_below(in_order, bound))
  claim (in_order[at] <= bound) == (at < weight_through(in_order, bound))
}
