// Checks which replays are accepted when there are no fingerprints, and only the progress can tell.
import random
import ./helpers { Order, amounts, arranged, bare, between, weighing }
import ./helpers { read_pass, scattered, with_misreads }
import ./reread { Finder, Progress, Rank }

const numbers = scattered(10_000)

// Returns the numbers with a whole range of them misread as `other`.
fn collapsed_onto(other: Int, from: Int, through: Int) -> List<Int> {
  numbers.map(item => if from <= item <= through { other } else { item })
}

test "a replay with more items in a bracket than its candidates is rejected, and nothing is lost" {
  var finder = Finder<Int>.new([:low_median], 1000)
  known = [between(4989, 5013, 30)].list()
  expect read_pass(edit finder, bare(numbers)) == :read_again(known)
  expect read_pass(edit finder, bare(List.filled(10_000, 5000))) fails :items_changed
  misread = collapsed_onto(5000, from: 0, through: 7)
  expect read_pass(edit finder, bare(misread)) fails :items_changed
  expect finder.progress == known and finder.passes == 1
  expect read_pass(edit finder, bare(numbers)) == :done([4999])
}

test "a replay with just as many items in a bracket as its candidates is accepted" {
  var finder = Finder<Int>.new([:low_median], 1000)
  _ = read_pass(edit finder, bare(numbers))
  misread = collapsed_onto(5000, from: 0, through: 6)
  expect read_pass(edit finder, bare(misread)) == :done([5000])
}

test "a misread that the progress allows moves the answer, and a good read is then rejected" {
  var finder = Finder<Int>.new([:low_median], 1000)
  _ = read_pass(edit finder, bare(numbers))
  expect read_pass(edit finder, bare(with_misreads(numbers, [(17, 9017)]))) == :done([5000])
  expect read_pass(edit finder, bare(numbers)) fails :items_changed
}

test "what's in a bracket is compared with its candidates by weight" {
  rows = amounts(numbers)
  var finder = Finder<Int>.new([:low_median], 1000)
  expect read_pass(edit finder, rows) == :read_again([between(7061, 7083, 148_512)])
  misread = weighing(numbers.map(item => (item, item + Int(item == 7070) - Int(item == 17))))
  expect read_pass(edit finder, misread) fails :items_changed
  expect read_pass(edit finder, rows.reversed()) == :done([7071])
}

test "a replay that contradicts only a later rank's candidates is rejected" {
  var finder = Finder<Int>.new([:low_median, :quantile(99, 100)], 1000)
  expect read_pass(edit finder, bare(numbers))
    == :read_again([between(4976, 5019, 42), between(9879, 9917, 38)])
  misread = collapsed_onto(9899, from: 9950, through: 9999)
  expect read_pass(edit finder, bare(misread)) fails :items_changed
  expect read_pass(edit finder, bare(numbers)) == :done([4999, 9899])
}

// The slow model: whether `known` is so of the item at `position` in the sorted copies.
fn is_true_of(known: Progress<Int>, in_order: [Int], position: Int) -> Bool {
  match known {
    :settled(item) => item == in_order[position]
    :open(b) => b.low < in_order[position] < b.high
      and in_order.count(item => b.low < item < b.high) <= b.candidates
  }
}

// Misreads a few of the items as ones that are on, between or just outside what's known of a rank.
fn misread_near(
  take pairs: List<(Int, Int)>,
  known: Progress<Int>,
  edit rng: random.Rng,
) -> List<(Int, Int)> {
  (low, high) = match known {
    :settled(item) => (item, item)
    :open(b) => (b.low, b.high)
  }

  for _ in 0..rng.below(1 << rng.below(7)) {
    pairs[rng.below(pairs.size)].0 = low - 1 + rng.below(high - low + 3)
  }

  pairs
}

test "a replay is accepted just when the progress of every rank is true of it" (
  seed: u16,
  order: Order,
) {
  var rng = random.new(u64(seed))
  (duplicates, heaviest) = (1 + rng.below(3), rng.below(3) * 3)
  var pairs = arranged(order, 100 + rng.below(900)).map(n => {
    (n / duplicates, if heaviest == 0 or n == 0 { 1 } else { rng.below(heaviest) })
  })

  // The ranks are often so close that their brackets overlap.
  total = pairs.sum(row => row.1)
  (start, spread) = (rng.below(total), 1 << rng.below(11))
  positions = List.filled_by(1 + rng.below(3), _ => (start + rng.below(spread)) % total)
  var finder = Finder<Int>.new(positions.map(at => Rank.smallest(at + 1)), 32 * positions.size)
  _ = read_pass(edit finder, weighing(pairs))
  for _ in 0..12 {
    before = copy finder
    replay = misread_near(pairs, before.progress[rng.below(positions.size)], edit rng)
    in_order = replay.flat_map(((item, weight)) => List.filled(weight, item)).sorted()
    if List
        .filled_by(positions.size, i => is_true_of(before.progress[i], in_order, positions[i]))
        .has(false) {
      expect read_pass(edit finder, weighing(replay)) fails :items_changed
      expect finder.progress == before.progress and finder.passes == before.passes
    } else {
      expect read_pass(edit finder, weighing(replay)) succeeds
      pairs = replay
    }
  }
}
