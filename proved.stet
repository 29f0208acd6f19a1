// Laws about whole passes, in terms of a full sort. This file is only here for its proofs, and the
// package's users can't import it.
import ./marks { count_below, count_through }
import ./reread { Finder, Outcome, are_true }

// Whatever the earlier passes were fed, one that's accepted agrees with a full sort of its items.
pub fn read_all(edit finder: Finder<Int>, items: [Int]) -> Outcome<Int> {
  spec in_order = items.sorted()
  claim if succeeds and result is :done(answers) {
    answers.size == finder.ranks.size and every i, rank in finder.ranks {
      rank.position(items.size) is some(at) and answers[i] == in_order[at]
    }
  }

  claim if succeeds and result is :read_again(known) {
    known.size == finder.ranks.size and every i, rank in finder.ranks {
      rank.position(items.size) is some(at) and match known[i] {
        :settled(answer) => answer == in_order[at]
        :open(b) => b.low < in_order[at] < b.high
          and items.count(item => b.low < item < b.high) <= b.candidates
      }
    }
  }

  // A rank stays settled, and one that's still open has tighter bounds and fewer candidates.
  claim if succeeds {
    every i, before in old finder.progress {
      match finder.progress[i] {
        :settled(_) => before is :open(_) or before == finder.progress[i]
        :open(now) => before is :open(wider)
          and wider.low < now.low
          and now.high < wider.high
          and now.candidates < wider.candidates
      }
    }
  }

  // These two carry what's known from one pass to the next.
  claim if succeeds {
    finder.count is some(count)
      and count == items.size
      and are_true(finder.progress, finder.ranks, items)
  }

  claim if old finder.count is some(count)
      and count == items.size
      and are_true(old finder.progress, old finder.ranks, items) {
    succeeds
  }

  finder.restart_pass()
  for at, item in items {
    invariant finder.fed() == items[..at]

    finder.add(item)
  }

  proof counts_place_a_bound(items)
  finder.end_pass()
}

// The same items in any order are never rejected, so rereading them always makes progress.
pub fn read_twice(edit finder: Finder<Int>, items: [Int], replay: [Int]) {
  claim if is_permutation(replay, items) { succeeds }

  _ = read_all(edit finder, items) catch _ { return }
  _ = read_all(edit finder, replay)
}

proof fn counts_place_a_bound(items: [Int]) {
  spec in_order = items.sorted()
  claim every bound: Int {
    every at in 0..items.size {
      (in_order[at] < bound) == (at < count_below(items, bound))
        and (in_order[at] <= bound) == (at < count_through(items, bound))
    }
  } by {
    sorted_counts(in_order, at, bound)
  }
}

proof fn sorted_counts(in_order: [Int], at: Int, bound: Int) {
  require in_order.sorted((a, b) => a < b), 0 <= at < in_order.size
  claim (in_order[at] < bound) == (at < count_below(in_order, bound))
  claim (in_order[at] <= bound) == (at < count_through(in_order, bound))
}
