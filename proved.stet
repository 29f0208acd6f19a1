// Laws about whole passes, in terms of a full sort. This file is only here for its proofs, and the
// package's users can't import it.
import ./checksum { Fingerprint, differ_in_one }
import ./marks { count_below, count_through }
import ./reread { Finder, Outcome, Progress, Rank, are_true }

// Every Text is within this limit. But a proof's own lists can hold longer ones, unless told.
pub type AnyText = Text where it.size <= Size.max_items()

// These are all the floats that `add` accepts. 0.0 and -0.0 are different, and yet equal.
pub type Number = F64 where not it.is_nan()

// This stands for a caller's own record.
pub data Invoice { cents: Int, payee: Text }
Invoice is Ordered

// Generic code is only proved for the types that it's used with, so this uses every call with each.
pub fn use_each_type(
  ranks: [Rank],
  memory_limit: Int,
  ints: [Int],
  texts: [AnyText],
  numbers: [Number],
  invoices: [Invoice],
  fingerprints: [Fingerprint?],
) {
  use_every_call(ranks, memory_limit, ints, fingerprints)
  use_every_call(ranks, memory_limit, texts, fingerprints)
  use_every_call(ranks, memory_limit, numbers, fingerprints)
  use_every_call(ranks, memory_limit, invoices, fingerprints)
}

fn use_every_call<T: Ordered + Owned + Copy>(
  ranks: [Rank],
  memory_limit: Int,
  items: [T],
  fingerprints: [Fingerprint?],
) {
  if fingerprints.size != items.size { return }
  var finder = Finder<T>.new(ranks, memory_limit)
  _ = finder.held()
  if finder.progress.first() is some(known) { ask_progress(known, known) }
  read_twice(edit finder, items, fingerprints, items, fingerprints)
  _ = search(ranks, memory_limit, items, fingerprints)
}

// Exporting a type exports its methods, so an importer can make these calls too, with any values.
pub fn ask_rank(rank: Rank, count: Size) {
  claim terminates
  claim never panics

  _ = rank.is_valid()
  _ = rank.position(count)
}

pub fn ask_progress<T: Ordered + Owned>(now: Progress<T>, earlier: Progress<T>) {
  claim terminates
  claim never panics

  _ = now.follows(earlier)
}

// The README's loop. Given ranks that exist and the least memory or more, it always ends, and with
// the answers of a full sort. Here and below, each item has a fingerprint or none.
pub fn search<T: Ordered + Owned + Copy>(
  ranks: [Rank],
  memory_limit: Int,
  items: [T],
  fingerprints: [Fingerprint?],
) -> List<T> {
  require fingerprints.size == items.size
  claim terminates
  claim succeeds
    == (memory_limit >= 32 * max(ranks.size, 1)
      and every rank in ranks { rank.is_valid() and rank.position(items.size) is not none })
  claim if succeeds {
    result.size == ranks.size and every i, rank in ranks {
      rank.position(items.size) is some(at) and result[i] == items.sorted()[at]
    }
  }

  var finder = Finder<T>.new(ranks, memory_limit)
  if read_all(edit finder, items, fingerprints) is :done(answers) { return answers }
  loop {
    invariant finder.ranks == ranks and finder.count == items.size
    invariant are_true(finder.progress, ranks, items)
    invariant identical(finder.accepted_fingerprints(), fingerprints)
    decreases work_left(finder.progress)

    if read_all(edit finder, items, fingerprints) is :done(answers) { return answers }
  }
}

spec fn work_left<T: Owned>(known: [Progress<T>]) -> Int {
  claim result >= 0

  known.sum(one => if one is :open(bracket) { bracket.candidates + 1 } else { 0 })
}

// Whatever the earlier passes were fed, one that's accepted agrees with a full sort of its items.
pub fn read_all<T: Ordered + Owned + Copy>(
  edit finder: Finder<T>,
  items: [T],
  fingerprints: [Fingerprint?],
) -> Outcome<T> {
  require fingerprints.size == items.size
  spec in_order = items.sorted()
  claim if succeeds and result is :done(answers) {
    answers.size == finder.ranks.size and every i, rank in finder.ranks {
      rank.position(items.size) is some(at) and answers[i] == in_order[at]
    }
  }

  claim if succeeds and result is :read_again(known) {
    known.size == finder.ranks.size and every i, rank in finder.ranks {
      rank.position(items.size) is some(at) and match known[i] {
        :settled(answer) => answer == in_order[at]
        :open(b) => b.low < in_order[at] < b.high
          and items.count(item => b.low < item < b.high) <= b.candidates
      }
    }
  }

  // A rank stays settled, and one that's still open has tighter bounds and fewer candidates.
  claim if succeeds {
    every i, before in old finder.progress {
      match finder.progress[i] {
        :settled(_) => before is :open(_) or before == finder.progress[i]
        :open(now) => before is :open(wider)
          and wider.low < now.low
          and now.high < wider.high
          and now.candidates < wider.candidates
      }
    }
  }

  // One changed fingerprint is always caught, and nothing is lost by a pass that's rejected.
  claim if old finder.count == items.size
      and differ_in_one((old finder).accepted_fingerprints(), fingerprints) {
    fails :items_changed
  }

  claim if fails {
    identical(finder.progress, old finder.progress)
      and finder.count == old finder.count
      and finder.passes == old finder.passes
      and identical(finder.accepted_fingerprints(), (old finder).accepted_fingerprints())
  }

  // The rest carry what's known from one pass to the next.
  claim finder.ranks == old finder.ranks
  claim if old finder.count is none {
    succeeds == every rank in finder.ranks { rank.position(items.size) is not none }
  }

  claim if succeeds and result is :read_again(_) { finder.progress.any(one => one is :open(_)) }
  claim if succeeds {
    every i, before in old finder.progress { finder.progress[i].follows(before) }
  }

  claim if succeeds {
    finder.count is some(count)
      and count == items.size
      and are_true(finder.progress, finder.ranks, items)
      and identical(finder.accepted_fingerprints(), fingerprints)
  }

  claim if old finder.count is some(count)
      and count == items.size
      and are_true(old finder.progress, old finder.ranks, items)
      and is_permutation(fingerprints, (old finder).accepted_fingerprints()) {
    succeeds
  }

  finder.restart_pass()
  for at, item in items {
    invariant identical(finder.fed(), items[..at])
    invariant identical(finder.fed_fingerprints(), fingerprints[..at])

    finder.add(item, fingerprints[at])
  }

  proof counts_place_a_bound(items)
  finder.end_pass()
}

// The same items and fingerprints in any order are never rejected, so rereading them always makes
// progress.
pub fn read_twice<T: Ordered + Owned + Copy>(
  edit finder: Finder<T>,
  items: [T],
  fingerprints: [Fingerprint?],
  replay: [T],
  replay_fingerprints: [Fingerprint?],
) {
  require fingerprints.size == items.size and replay_fingerprints.size == replay.size
  claim if is_permutation(replay, items) and is_permutation(replay_fingerprints, fingerprints) {
    succeeds
  }

  _ = read_all(edit finder, items, fingerprints) catch _ { return }
  _ = read_all(edit finder, replay, replay_fingerprints)
}

proof fn counts_place_a_bound<T: Ordered + Copy>(items: [T]) {
  spec in_order = items.sorted()
  claim every bound: T {
    every at in 0..items.size {
      (in_order[at] < bound) == (at < count_below(items, bound))
        and (in_order[at] <= bound) == (at < count_through(items, bound))
    }
  } by {
    sorted_counts(in_order, at, bound)
  }
}

proof fn sorted_counts<T: Ordered>(in_order: [T], at: Int, bound: T) {
  require in_order.sorted((a, b) => a < b), 0 <= at < in_order.size
  claim (in_order[at] < bound) == (at < count_below(in_order, bound))
  claim (in_order[at] <= bound) == (at < count_through(in_order, bound))
}
