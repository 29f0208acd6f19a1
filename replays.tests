// Checks which replays are accepted when there are no fingerprints, and only the progress can tell.
import random
import ./helpers { Order, arranged }
import ./reread { Bracket, Finder, Outcome, Progress, Rank }

// Each number from 0 to 9,999.
const scattered = List.filled_by(10_000, row => row * 7919 % 10_000)

fn scattered_with(other: Int, from: Int, through: Int) -> List<Int> {
  scattered.map(item => if from <= item <= through { other } else { item })
}

fn between(low: Int, high: Int, candidates: Size) -> Progress<Int> {
  :open(Bracket { low, high, candidates })
}

fn read_items(edit finder: Finder<Int>, items: [Int]) -> Outcome<Int> {
  for item in items { finder.add(item) }
  finder.end_pass()
}

// Each row is an item and its weight.
fn read_rows(edit finder: Finder<Int>, rows: [(Int, Int)]) -> Outcome<Int> {
  for (item, weight) in rows { finder.add_weighted(item, weight) }
  finder.end_pass()
}

test "a replay with more items in a bracket than its candidates is rejected, and nothing is lost" {
  var finder = Finder<Int>.new([:low_median], 1000)
  known = [between(4989, 5013, 30)].list()
  expect read_items(edit finder, scattered) == :read_again(known)
  expect read_items(edit finder, List.filled(10_000, 5000)) fails :items_changed
  expect read_items(edit finder, scattered_with(5000, from: 0, through: 7)) fails :items_changed
  expect finder.progress == known and finder.passes == 1
  expect read_items(edit finder, scattered) == :done([4999])
}

test "a replay with just as many items in a bracket as its candidates is accepted" {
  var finder = Finder<Int>.new([:low_median], 1000)
  _ = read_items(edit finder, scattered)
  expect read_items(edit finder, scattered_with(5000, from: 0, through: 6)) == :done([5000])
}

test "what's in a bracket is compared with its candidates by weight" {
  rows = scattered.map(item => (item, item))
  var finder = Finder<Int>.new([:low_median], 1000)
  expect read_rows(edit finder, rows) == :read_again([between(7061, 7083, 148_512)])
  misread = scattered.map(item => (item, item + Int(item == 7070) - Int(item == 17)))
  expect read_rows(edit finder, misread) fails :items_changed
  expect read_rows(edit finder, rows.reversed()) == :done([7071])
}

test "a replay that contradicts only a later rank's candidates is rejected" {
  var finder = Finder<Int>.new([:low_median, :quantile(99, 100)], 1000)
  expect read_items(edit finder, scattered)
    == :read_again([between(4976, 5019, 42), between(9879, 9917, 38)])
  misread = scattered_with(9899, from: 9950, through: 9999)
  expect read_items(edit finder, misread) fails :items_changed
  expect read_items(edit finder, scattered) == :done([4999, 9899])
}

// The slow model: whether `known` is so of the item at `position` in the sorted copies.
fn is_true_of(known: Progress<Int>, in_order: [Int], position: Int) -> Bool {
  match known {
    :settled(item) => item == in_order[position]
    :open(b) => b.low < in_order[position] < b.high
      and in_order.count(item => b.low < item < b.high) <= b.candidates
  }
}

// Misreads a few of the items as ones that are on, between or just outside what's known of a rank.
fn misread_near(
  take rows: List<(Int, Int)>,
  known: Progress<Int>,
  edit rng: random.Rng,
) -> List<(Int, Int)> {
  (low, high) = match known {
    :settled(item) => (item, item)
    :open(b) => (b.low, b.high)
  }

  for _ in 0..rng.below(1 << rng.below(7)) {
    rows[rng.below(rows.size)].0 = low - 1 + rng.below(high - low + 3)
  }

  rows
}

test "a replay is accepted just when the progress of every rank is true of it" (
  seed: u16,
  order: Order,
) {
  var rng = random.new(u64(seed))
  (duplicates, heaviest) = (1 + rng.below(3), rng.below(3) * 3)
  var rows = arranged(order, 100 + rng.below(900)).map(n => {
    (n / duplicates, if heaviest == 0 or n == 0 { 1 } else { rng.below(heaviest) })
  })

  // The ranks are often so close that their brackets overlap.
  total = rows.sum(row => row.1)
  (start, spread) = (rng.below(total), 1 << rng.below(11))
  positions = List.filled_by(1 + rng.below(3), _ => (start + rng.below(spread)) % total)
  var finder = Finder<Int>.new(positions.map(at => Rank.smallest(at + 1)), 32 * positions.size)
  _ = read_rows(edit finder, rows)
  for _ in 0..12 {
    before = copy finder
    replay = misread_near(rows, before.progress[rng.below(positions.size)], edit rng)
    in_order = replay.flat_map(((item, weight)) => List.filled(weight, item)).sorted()
    if List
        .filled_by(positions.size, i => is_true_of(before.progress[i], in_order, positions[i]))
        .has(false) {
      expect read_rows(edit finder, replay) fails :items_changed
      expect finder.progress == before.progress and finder.passes == before.passes
    } else {
      expect read_rows(edit finder, replay) succeeds
      rows = replay
    }
  }
}
