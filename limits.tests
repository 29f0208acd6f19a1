// Checks searches whose memory limit changes.
import random
import sim
import ./helpers { Order, Row, amounts, arranged, bare, between, feed, fingerprinted }
import ./helpers { read_pass, read_until_done, scattered }
import ./model { check_search_by, weight_where }
import ./reread { Finder, Outcome, Rank, Shortfall }

fn bounds(finder: Finder<Int>) -> (Int, Int)? {
  if finder.progress.first() is some(:open(bracket)) { (bracket.low, bracket.high) } else { none }
}

test "a limit that's raised between passes applies to the very next one" {
  rows = bare(scattered(10_000))
  var finder = Finder<Int>.new([:low_median], 32)
  expect read_pass(edit finder, rows) is :read_again(_) and bounds(finder) == (4623, 5674)

  var unchanged = copy finder
  finder.set_memory_limit(100_000)
  expect finder.memory_limit == 100_000 and finder.progress == unchanged.progress
  expect finder.count == 10_000 and finder.total_weight == 10_000 and finder.passes == 1
  expect read_pass(edit finder, rows) == :done([4999])
  expect read_until_done(edit unchanged, rows) == [4999] and unchanged.passes == 5
}

test "a limit that's changed before anything is fed is as good as the first" {
  rows = bare(scattered(10_000))
  var raised = Finder<Int>.new([:low_median], 32)
  raised.set_memory_limit(100_000)
  expect read_pass(edit raised, rows) == :done([4999])

  var lowered = Finder<Int>.new([:low_median], 100_000)
  lowered.set_memory_limit(32)
  expect read_pass(edit lowered, rows) is :read_again(_) and bounds(lowered) == (4623, 5674)
  expect read_until_done(edit lowered, rows) == [4999] and lowered.passes == 5
}

test "a limit that's lowered between passes keeps the bounds" {
  set_time_limit(120s)
  rows = bare(scattered(1_000_000))
  var finder = Finder<Int>.new([:low_median], 1000)
  expect read_pass(edit finder, rows) is :read_again(_) and bounds(finder) == (498_897, 502_404)
  finder.set_memory_limit(32)
  expect bounds(finder) == (498_897, 502_404)
  expect read_until_done(edit finder, rows) == [499_999]
}

test "a limit that's too low for the ranks is refused, with what's needed" {
  var finder = Finder<Int>.new([:low_median, :high_median, :quantile(99, 100)], 1000)
  for memory_limit in [95, 0, -1, Int.min_value()] {
    expect finder.set_memory_limit(memory_limit) fails :too_little_memory(Shortfall {
      memory_limit,
      needed: 96,
    })

    expect finder.memory_limit == 1000
  }

  finder.set_memory_limit(96)
  expect finder.memory_limit == 96
  expect read_until_done(edit finder, bare(scattered(10_000))) == [4999, 5000, 9899]
  expect finder.set_memory_limit(95) fails :too_little_memory(_)  // Settled ranks count too.
}

test "a search for no ranks needs a limit of 32" {
  var finder = Finder<Int>.new([], 1000)
  feed(edit finder, bare(scattered(500)))
  expect finder.set_memory_limit(31) fails :too_little_memory(Shortfall {
    memory_limit: 31,
    needed: 32,
  })

  finder.set_memory_limit(32)
  expect finder.held() <= 32 and finder.end_pass() == :done([])
}

test "the weights from before and after a change are in the same pass" {
  rows = amounts(scattered(10_000))
  var finder = Finder<Int>.new([:low_median], 32)
  feed(edit finder, rows[..5000])
  finder.set_memory_limit(100_000)
  _ = read_pass(edit finder, rows[5000..])
  expect finder.count == 10_000 and finder.total_weight == 49_995_000
  expect read_pass(edit finder, rows) == :done([7071])
}

test "the first pass's fingerprints and count outlast a change" {
  rows = fingerprinted(scattered(10_000))
  misread = rows.map(row => if row.item == 17 { Row { item: 17, fingerprint: 18 } } else { row })
  var finder = Finder<Int>.new([:low_median], 32)
  _ = read_pass(edit finder, rows)
  finder.set_memory_limit(100_000)
  expect read_pass(edit finder, misread) fails :items_changed
  expect read_pass(edit finder, rows.filter(row => row.item != 17)) fails :wrong_count(_)
  expect read_pass(edit finder, rows) == :done([4999]) and finder.passes == 2

  finder.set_memory_limit(32)
  expect read_pass(edit finder, rows) == :done([4999])
  expect read_pass(edit finder, misread) fails :items_changed
}

test "the same limit again, or one that's refused, changes nothing" {
  rows = bare(scattered(10_000))
  var finder = Finder<Int>.new([:low_median], 32), undisturbed = copy finder
  loop {
    for at, row in rows {
      finder.add(row.item)
      if at % 1000 == 999 {
        finder.set_memory_limit(32)
        expect finder.set_memory_limit(31) fails :too_little_memory(_)
      }
    }

    outcome = finder.end_pass()
    expect outcome == read_pass(edit undisturbed, rows)
    if outcome is :done(_) { break }
  }

  expect finder.progress == [:settled(4999)] and finder.passes == 5
}

test "a limit that's lowered partway through a pass holds at once" {
  rows = bare(scattered(10_000))
  cut_at = each(1, 5000, 10_000)
  var finder = Finder<Int>.new([:low_median], each(100_000, Int.max_value()))
  feed(edit finder, rows[..cut_at])
  finder.set_memory_limit(32)
  expect finder.memory_limit == 32 and finder.held() <= 32
  expect read_pass(edit finder, rows[cut_at..]) is :read_again(_) and finder.count == 10_000
  expect read_until_done(edit finder, rows) == [4999]
}

test "a brief dip in the limit lasts for the whole pass" {
  rows = bare(scattered(10_000))
  var finder = Finder<Int>.new([:low_median], 100_000), steady = copy finder
  expect read_pass(edit steady, rows) == :done([4999])

  feed(edit finder, rows[..100])
  finder.set_memory_limit(32)
  finder.set_memory_limit(100_000)
  expect read_pass(edit finder, rows[100..]) == :read_again([between(4735, 6355, 1619)])
  expect read_pass(edit finder, rows) == :done([4999])
}

test "the pass after a restarted or rejected one has the extra room" {
  rows = bare(scattered(10_000))
  var finder = Finder<Int>.new([:low_median], 32)
  _ = read_pass(edit finder, rows)
  feed(edit finder, rows[..9000])
  finder.set_memory_limit(100_000)
  if each(true, false) {
    finder.restart_pass()
  } else {
    expect finder.end_pass() fails :wrong_count(_)
  }

  expect read_pass(edit finder, rows) == :done([4999])
}

test "a pass that has only had items of weight 0 keeps them" {
  var finder = Finder<Int>.new([:low_median], 100)
  finder.add_weighted(1, 0, fingerprint: 1)
  finder.set_memory_limit(each(32, 1000))
  expect read_pass(edit finder, bare([5])) == :done([5]) and finder.count == 2

  finder.add_weighted(1, 0, fingerprint: 1)
  expect read_pass(edit finder, bare([5])) == :done([5])
}

test "a change before any pass gives it what it would have had, whatever came between" (
  limits: List<u16>,
  last: u8,
) {
  rows = bare(scattered(2000))
  ranks: List<Rank> = [:low_median, :quantile(1, 10)]
  memory_limit = 64 + Int(last)
  var finder = Finder<Int>.new(ranks, 5000), plain = Finder<Int>.new(ranks, memory_limit)
  loop {
    for spare in limits { finder.set_memory_limit(64 + Int(spare)) }
    finder.set_memory_limit(memory_limit)
    outcome = read_pass(edit finder, rows)
    expect outcome == read_pass(edit plain, rows)
    if outcome is :done(_) { break }
  }
}

test "a change between passes gives the same pass as restarting after it" (spares: List<u8>) {
  rows = bare(scattered(2000))
  var finder = Finder<Int>.new([:low_median, :quantile(1, 10)], 100)
  for spare in spares.first_items(4) {
    finder.set_memory_limit(64 + Int(spare))
    var restarted = copy finder
    restarted.restart_pass()
    expect read_pass(edit finder, rows) == read_pass(edit restarted, rows)
  }
}

// Sets a limit that's usually near the least, and is sometimes refused.
fn change_at_random<T: Ordered + Owned + Copy>(edit finder: Finder<T>, edit rng: random.Rng) {
  before = copy finder
  needed = 32 * finder.ranks.size
  memory_limit = needed - 3 + rng.below(1 << (2 + rng.below(8)))
  if memory_limit < needed {
    expect finder.set_memory_limit(memory_limit) fails :too_little_memory(_)
    expect finder.memory_limit == before.memory_limit and finder.held() == before.held()
  } else {
    finder.set_memory_limit(memory_limit)
    expect finder.memory_limit == memory_limit and finder.held() <= memory_limit
  }

  expect finder.progress == before.progress and finder.passes == before.passes
  expect finder.count == before.count and finder.total_weight == before.total_weight
}

// Reads a pass, and changes the limit before about one row in `rarity` and after the last. It may
// restart the pass a few times first.
fn read_changing<T: Ordered + Owned + Copy>(
  edit finder: Finder<T>,
  rows: [Row<T>],
  rarity: Int,
  edit rng: random.Rng,
) -> Outcome<T> {
  loop {
    for row in rows {
      if rng.below(rarity) == 0 { change_at_random(edit finder, edit rng) }
      feed(edit finder, [row])
    }

    change_at_random(edit finder, edit rng)
    if rng.below(5) != 0 { return finder.end_pass() }
    finder.restart_pass()
  }
}

// Draws some rows and ranks, and checks a search whose limit changes all the way through.
fn check_drawn_changes<T: Ordered + Owned + Copy>(seed: u16, order: Order, item_for: fn(Int) -> T) {
  var rng = random.new(u64(seed))
  (duplicates, heaviest, rarity) = (1 + rng.below(3), rng.below(3) * 4, 1 << rng.below(9))
  numbers = arranged(order, 1 + rng.below(800))
  rows = List.filled_by(numbers.size, at => {
    weight = if heaviest == 0 or numbers[at] == 0 { 1 } else { rng.below(heaviest) }
    Row { item: item_for(numbers[at] / duplicates), weight, fingerprint: i128(at) }
  })

  total = weight_where(rows, _ => true)
  positions = List.filled_by(1 + rng.below(3), _ => rng.below(total))
  _ = check_search_by(rows, positions, 1000, (edit finder) => {
    read_changing(edit finder, rows, rarity, edit rng)
  })
}

test "every pass agrees with a full sort, however often the limit changes" (
  seed: u16,
  order: Order,
) {
  check_drawn_changes(seed, order, n => n)
}

test "the limit can change for any ordered type of item" (seed: u16, order: Order) {
  check_drawn_changes(seed, order, n => "{n}")
  check_drawn_changes(seed, order, n => (if n % 2 == 0 { 0.0 } else { -0.0 }, n / 3))
}

test "a limit that keeps changing takes about the passes that its lowest would" {
  rows = bare(arranged(each(Order.all), 20_000))
  period = each(1, 7, 1000)
  var finder = Finder<Int>.new([:low_median], 100), steady = copy finder
  expect read_until_done(edit steady, rows) == [9999]
  loop {
    for at, row in rows {
      finder.set_memory_limit(if at / period % 2 == 0 { 5000 } else { 100 })
      finder.add(row.item)
    }

    if finder.end_pass() is :done(_) { break }
  }

  expect finder.progress == [:settled(9999)] and finder.passes <= steady.passes + 1
}

// Returns the bytes that a long pass asks the heap for, if its limit is `limit_at` each row.
fn bytes_to_read(limit_at: fn(Int) -> Int) -> Int {
  items = scattered(6000)
  var finder = Finder<Int>.new([:low_median], limit_at(0))
  sim.bytes_allocated(() => {
    for at, item in items {
      finder.set_memory_limit(limit_at(at))
      finder.add(item)
    }
  })
}

test "a limit that's lowered a little at every item doesn't move the summary each time" {
  steady = bytes_to_read(_ => 2000)
  expect bytes_to_read(at => 2000 - at % 2) <= 2 * steady
  expect bytes_to_read(at => 2000 - at / 4) <= 2 * steady
}

test "README.md's search makes room for its candidates, and takes two passes" {
  set_time_limit(120s)
  rows = bare(scattered(1_000_000))
  var finder = Finder<Int>.new([:low_median], 32)
  while read_pass(edit finder, rows) is :read_again(known) {
    if known[0] is :open(bracket) {
      finder.set_memory_limit(min(2 * bracket.candidates + 32, 1_000_000))
    }
  }

  expect finder.progress == [:settled(499_999)] and finder.passes == 2
}

test "twice a rank's candidates and 32 more is room enough to settle it" (
  count: u16,
  order: Order,
) {
  rows = bare(arranged(order, 1 + Int(count) % 5000))
  var finder = Finder<Int>.new([:low_median], 32)
  if read_pass(edit finder, rows) is :read_again([:open(bracket)]) {
    finder.set_memory_limit(2 * bracket.candidates + 32)
    expect read_pass(edit finder, rows) == :done([(rows.size - 1) / 2])
  }
}
