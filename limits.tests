// Checks searches whose memory limit changes.
import ./reread { Finder, Outcome, Rank, Shortfall }

// Each number from 0 to `count - 1`, once.
fn scattered(count: Size) -> List<Int> { List.filled_by(count, row => row * 7919 % count) }

fn read_pass(edit finder: Finder<Int>, items: [Int]) -> Outcome<Int> {
  for item in items { finder.add(item) }
  finder.end_pass()
}

fn read_until_done(edit finder: Finder<Int>, items: [Int]) -> List<Int> {
  loop {
    if read_pass(edit finder, items) is :done(answers) { return answers }
  }
}

fn bounds(finder: Finder<Int>) -> (Int, Int)? {
  if finder.progress.first() is some(:open(bracket)) { (bracket.low, bracket.high) } else { none }
}

test "a limit that's raised between passes applies to the very next one" {
  items = scattered(10_000)
  var finder = Finder<Int>.new([:low_median], 32)
  expect read_pass(edit finder, items) is :read_again(_) and bounds(finder) == (4623, 5674)

  var unchanged = copy finder
  finder.set_memory_limit(100_000)
  expect finder.memory_limit == 100_000 and finder.progress == unchanged.progress
  expect finder.count == 10_000 and finder.total_weight == 10_000 and finder.passes == 1
  expect read_pass(edit finder, items) == :done([4999])
  expect read_until_done(edit unchanged, items) == [4999] and unchanged.passes == 5
}

test "a limit that's changed before anything is fed is as good as the first" {
  items = scattered(10_000)
  var raised = Finder<Int>.new([:low_median], 32)
  raised.set_memory_limit(100_000)
  expect read_pass(edit raised, items) == :done([4999])

  var lowered = Finder<Int>.new([:low_median], 100_000)
  lowered.set_memory_limit(32)
  expect read_pass(edit lowered, items) is :read_again(_) and bounds(lowered) == (4623, 5674)
  expect read_until_done(edit lowered, items) == [4999] and lowered.passes == 5
}

test "a limit that's lowered between passes keeps the bounds" {
  set_time_limit(120s)
  items = scattered(1_000_000)
  var finder = Finder<Int>.new([:low_median], 1000)
  expect read_pass(edit finder, items) is :read_again(_) and bounds(finder) == (498_897, 502_404)
  finder.set_memory_limit(32)
  expect bounds(finder) == (498_897, 502_404)
  expect read_until_done(edit finder, items) == [499_999]
}

test "a limit that's too low for the ranks is refused, with what's needed" {
  var finder = Finder<Int>.new([:low_median, :high_median, :quantile(99, 100)], 1000)
  for memory_limit in [95, 0, -1, Int.min_value()] {
    expect finder.set_memory_limit(memory_limit) fails :too_little_memory(Shortfall {
      memory_limit,
      needed: 96,
    })

    expect finder.memory_limit == 1000
  }

  finder.set_memory_limit(96)
  expect finder.memory_limit == 96
  expect read_until_done(edit finder, scattered(10_000)) == [4999, 5000, 9899]
  expect finder.set_memory_limit(95) fails :too_little_memory(_)  // Settled ranks count too.
}

test "a search for no ranks needs a limit of 32" {
  var finder = Finder<Int>.new([], 1000)
  for item in scattered(500) { finder.add(item) }
  expect finder.set_memory_limit(31) fails :too_little_memory(Shortfall {
    memory_limit: 31,
    needed: 32,
  })

  finder.set_memory_limit(32)
  expect finder.held() <= 32 and finder.end_pass() == :done([])
}

test "the weights from before and after a change are in the same pass" {
  items = scattered(10_000)
  var finder = Finder<Int>.new([:low_median], 32)
  for item in items[..5000] { finder.add_weighted(item, item) }
  finder.set_memory_limit(100_000)
  for item in items[5000..] { finder.add_weighted(item, item) }
  _ = finder.end_pass()
  expect finder.count == 10_000 and finder.total_weight == 49_995_000

  for item in items { finder.add_weighted(item, item) }
  expect finder.end_pass() == :done([7071])
}

fn read_checked(edit finder: Finder<Int>, items: [Int], fingerprint_of_17: Int) -> Outcome<Int> {
  for item in items {
    finder.add(item, if item == 17 { fingerprint_of_17 } else { item })
  }

  finder.end_pass()
}

test "the first pass's fingerprints and count outlast a change" {
  items = scattered(10_000)
  var finder = Finder<Int>.new([:low_median], 32)
  _ = read_checked(edit finder, items, 17)
  finder.set_memory_limit(100_000)
  expect read_checked(edit finder, items, 18) fails :items_changed
  expect read_checked(edit finder, items.filter(item => item != 17), 17) fails :wrong_count(_)
  expect read_checked(edit finder, items, 17) == :done([4999]) and finder.passes == 2

  finder.set_memory_limit(32)
  expect read_checked(edit finder, items, 17) == :done([4999])
  expect read_checked(edit finder, items, 18) fails :items_changed
}

test "the same limit again, or one that's refused, changes nothing" {
  items = scattered(10_000)
  var finder = Finder<Int>.new([:low_median], 32), undisturbed = copy finder
  loop {
    for at, item in items {
      finder.add(item)
      if at % 1000 == 999 {
        finder.set_memory_limit(32)
        expect finder.set_memory_limit(31) fails :too_little_memory(_)
      }
    }

    outcome = finder.end_pass()
    expect outcome == read_pass(edit undisturbed, items)
    if outcome is :done(_) { break }
  }

  expect finder.progress == [:settled(4999)] and finder.passes == 5
}

test "a limit that's lowered partway through a pass holds at once" {
  items = scattered(10_000)
  cut_at = each(1, 5000, 10_000)
  var finder = Finder<Int>.new([:low_median], each(100_000, Int.max_value()))
  for item in items[..cut_at] { finder.add(item) }
  finder.set_memory_limit(32)
  for item in items[cut_at..] {
    expect finder.held() <= 32
    finder.add(item)
  }

  expect finder.held() <= 32
  expect finder.end_pass() is :read_again(_) and finder.count == 10_000
  expect read_until_done(edit finder, items) == [4999]
}

test "the pass after a restarted or rejected one has the extra room" {
  items = scattered(10_000)
  var finder = Finder<Int>.new([:low_median], 32)
  _ = read_pass(edit finder, items)
  for item in items[..9000] { finder.add(item) }
  finder.set_memory_limit(100_000)
  if each(true, false) {
    finder.restart_pass()
  } else {
    expect finder.end_pass() fails :wrong_count(_)
  }

  expect read_pass(edit finder, items) == :done([4999])
}

test "a pass that has only had items of weight 0 keeps them" {
  var finder = Finder<Int>.new([:low_median], 100)
  finder.add_weighted(1, 0, fingerprint: 1)
  finder.set_memory_limit(each(32, 1000))
  expect read_pass(edit finder, [5]) == :done([5]) and finder.count == 2

  finder.add_weighted(1, 0, fingerprint: 1)
  expect read_pass(edit finder, [5]) == :done([5])
}
