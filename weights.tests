// Checks searches whose items come with weights.
import random
import ./helpers { Order, Row, amounts, arranged, bare, weighing }
import ./helpers { read_pass, read_until_done, rejection_of, scattered }
import ./model { check_search, copy_at, weight_where }
import ./reread { CountMismatch, Finder, MissingRank, Rank, Unordered }

// Up to half of the rows have no weight or weigh 0, and the rest are as uneven as the seed says.
fn check_drawn_rows<T: Ordered + Owned + Copy>(seed: u16, size: u8, item_for: fn(Int) -> T) {
  var rng = random.new(u64(seed))
  (spread, bits, kinds) = (1 + rng.below(1000), 1 + rng.below(44), 4 + rng.below(20))
  var rows = List.filled_by(3 * Int(size), _ => {
    weight: Int? = match rng.below(kinds) {
      0 => none
      1 => 0
      else => 1 + rng.below(1 << rng.below(bits))
    }

    Row { item: item_for(rng.below(spread)), weight }
  })

  rows.push(Row { item: item_for(0) })

  // The last copy of one item and the first of the next are where a slip by one would show.
  pivot = rows[rng.below(rows.size)].item
  (edge, total) = (weight_where(rows, item => item <= pivot), weight_where(rows, _ => true))
  positions = [edge - 1, edge, rng.below(total)].filter(at => 0 <= at < total)
  _ = check_search(rows, positions, 32 * positions.size)
  _ = check_search(rows, positions[..1], 32)
}

test "every pass agrees with a full sort of the copies" (seed: u16, size: u8) {
  check_drawn_rows(seed, size, n => n)
}

test "any ordered type of item can have a weight" (seed: u16, size: u8) {
  check_drawn_rows(seed, size / 2, n => "{n}")
  check_drawn_rows(seed, size / 2, n => (if n % 2 == 0 { 0.0 } else { -0.0 }, n / 3))
}

test "weights of 1 give the same bounds as no weights" {
  items = arranged(each(Order.all), 2000)
  var finder = Finder<Int>.new([:low_median], 32), plain = copy finder
  loop {
    outcome = read_pass(edit finder, items.map(item => Row { item, weight: 1 }))
    expect outcome == read_pass(edit plain, bare(items))
    if outcome is :done(_) { break }
  }
}

test "every kind of rank is taken among the copies" {
  ranks: List<Rank> = [:low_median, :high_median, :smallest(3), :largest(3), :quantile(9, 10)]
  var finder = Finder<Int>.new(ranks, 1000)
  finder.add(30)
  expect finder.total_weight is none
  rows = weighing([(10, 2), (20, 0), (40, 2), (10, 1)])
  expect read_pass(edit finder, rows) == :done([10, 30, 10, 30, 40])
  expect finder.count == 5 and finder.total_weight == 6
}

test "the quantiles at both ends pass over items of weight 0" {
  ranks: List<Rank> = [:quantile(0, 1), :quantile(1, 1), :quantile(1, 2), :quantile(2, 4)]
  var finder = Finder<Int>.new(ranks, 1000)
  rows = weighing([(5, 0), (10, 1), (20, 1), (30, 2), (40, 0)])
  expect read_pass(edit finder, rows) == :done([10, 30, 20, 20])
}

test "an item of weight 0 is never an answer, and too few items goes by the weight" {
  var finder = Finder<Int>.new([:smallest(1), :largest(1)], 1000)
  expect read_pass(edit finder, weighing([(1, 0), (9, 0)])) fails :too_few_items(MissingRank {
    rank: :smallest(1),
    count: 0,
    item_count: 2,
  })

  expect finder.count is none and finder.total_weight is none
  rows = weighing([(1, 0), (5, 2), (7, 2), (9, 0)])
  expect read_pass(edit finder, rows) == :done([5, 7])
  expect finder.count == 4 and finder.total_weight == 4

  var fifth = Finder<Int>.new([:smallest(5)], 1000)
  expect read_pass(edit fifth, rows) fails :too_few_items(MissingRank {
    rank: :smallest(5),
    count: 4,
    item_count: none,
  })

  expect read_pass(edit fifth, weighing([(8, 5)])) == :done([8])
}

test "too few items gives both their number and their weight, if those differ" {
  var finder = Finder<Int>.new([:smallest(5)], 1000)
  rows = weighing([(1, 3), (2, 1)])
  expect read_pass(edit finder, rows) fails :too_few_items(MissingRank { count: 4, .. })
  expect rejection_of(edit finder, rows)
    == "a stream of 2 items with a total weight of 4 has no smallest(5)"
  expect rejection_of(edit finder, bare([1, 2])) == "a stream of 2 items has no smallest(5)"
}

test "every number of items in a rejection is how many were fed, whatever they weigh" (
  weights: List<u8?>,
) {
  rows = weights.map(weight => Row { item: 7, weight: weight.map(drawn => Int(drawn) % 3) })
  total = weight_where(rows, _ => true)
  var finder = Finder<Int>.new([:largest(total + 1)], 32)
  weighing_text = if total == rows.size { "" } else { " with a total weight of {total}" }
  expect rejection_of(edit finder, rows)
    == "a stream of {rows.size} items{weighing_text} has no largest({total + 1})"

  expect rejection_of(edit finder, rows + weighing([(7, 5)])) == "accepted"
  expect rejection_of(edit finder, rows)
    == "this pass had {rows.size} items, but the first had {rows.size + 1}"
}

test "the median by money of a million amounts takes a few passes" {
  set_time_limit(120s)
  var finder = Finder<Int>.new([:low_median], each(1000, 32))
  expect read_until_done(edit finder, amounts(scattered(1_000_000))) == [707_106]
  expect finder.count == 1_000_000 and finder.total_weight == 499_999_500_000
  expect finder.memory_limit == 32 or finder.passes <= 4
}

test "a NaN and a negative weight are refused, and leave no trace" {
  var finder = Finder<F64>.new([:low_median], 1000)
  finder.add_weighted(0.5, 1, fingerprint: 1)
  weight = each(0, 1, -1, Int.max_value())
  expect finder.add_weighted(0.0 / 0.0, weight, fingerprint: 2) fails Unordered {}
  expect finder.add_weighted(9.5, each(-1, Int.min_value()), fingerprint: 3) fails :negative_weight
  finder.add_weighted(1.5, 1, fingerprint: 4)
  finder.add_weighted(2.5, 3, fingerprint: 5)
  expect finder.end_pass() == :done([2.5])
  expect finder.count == 3 and finder.total_weight == 5

  for (item, again, fingerprint) in [(2.5, 3, 5), (1.5, 1, 4), (0.5, 1, 1)] {
    finder.add_weighted(item, again, fingerprint)
  }

  expect finder.end_pass() == :done([2.5])
}

test "the weights given in each pass may total 10^16, besides the items that have none" {
  var finder = Finder<Int>.new([:low_median, :high_median, :largest(1)], 1000)
  for is_plain_first in [false, true] {
    if is_plain_first { finder.add(3) }
    finder.add_weighted(1, 5_000_000_000_000_000)
    finder.add_weighted(2, 5_000_000_000_000_000)
    expect finder.add_weighted(4, 1) fails :too_much_weight
    expect finder.add_weighted(4, 9_223_372_036_854_775_807) fails :too_much_weight
    finder.add_weighted(4, 0)
    if not is_plain_first { finder.add(3) }
    expect finder.end_pass() == :done([2, 2, 3])
    expect finder.count == 4 and finder.total_weight == 10_000_000_000_000_001
  }
}

test "a replay with one other weight or count is rejected, and nothing is lost" {
  rows = amounts(scattered(10_000))
  var finder = Finder<Int>.new([:low_median], 1000)
  :read_again(known) = read_pass(edit finder, rows) else panic("it took one pass")
  misread = rows.map(row => if row.item == 17 { Row { item: 17, weight: 18 } } else { row })
  expect read_pass(edit finder, misread) fails :items_changed
  dropped = each(0, 17)  // Only one of these changes the total weight too.
  expect read_pass(edit finder, rows.filter(row => row.item != dropped)) fails :wrong_count(
    CountMismatch { expected: 10_000, found: 9999 }
  )
  expect finder.progress == known and finder.passes == 1

  finder.add_weighted(5, 100)
  finder.restart_pass()
  expect read_until_done(edit finder, rows.reversed()) == [7071]
  expect finder.total_weight == 49_995_000
}

test "one changed weight is rejected after every pass, even the last" (at: u8, other: u8?) {
  rows = amounts(scattered(256))
  var misread = copy rows, finder = Finder<Int>.new([:low_median], 32), undisturbed = copy finder
  misread[at].weight = other.map(weight => Int(weight))
  is_changed = (misread[at].weight else 1) != rows[at].weight
  loop {
    outcome = read_pass(edit finder, rows)
    expect outcome == read_pass(edit undisturbed, rows)
    if is_changed { expect read_pass(edit finder, misread) fails :items_changed }
    expect finder.progress == undisturbed.progress and finder.total_weight == 32_640
    if outcome is :done(_) { break }
  }
}

test "a replay that's too light for its rank has changed" {
  var finder = Finder<Int>.new([:smallest(5)], 32)
  expect read_pass(edit finder, weighing([(8, 5)])) == :done([8])
  expect read_pass(edit finder, weighing([(8, each(0, 4))])) fails :items_changed
}

test "the weight of a rejected or restarted pass doesn't count toward the next one's limit" {
  var finder = Finder<Int>.new([:low_median], 32)
  rows = weighing([(7, 10_000_000_000_000_000)])
  finder.add_weighted(1, 10_000_000_000_000_000)
  finder.restart_pass()
  expect read_pass(edit finder, rows) == :done([7])
  expect read_pass(edit finder, rows + weighing([(8, 0)])) fails :wrong_count(_)
  expect read_pass(edit finder, rows) == :done([7])
}

// Each triple is an item, its weight and its fingerprint.
fn rows_of(triples: [(Int, Int, Int)]) -> List<Row<Int>> {
  triples.map(((item, weight, fingerprint)) => Row { item, weight, fingerprint: i128(fingerprint) })
}

test "a fingerprint counts once, whatever its item weighs" {
  var finder = Finder<Int>.new([:low_median], 1000)
  expect read_pass(edit finder, rows_of([(1, 0, 10), (5, 3, 11), (9, 1, 12)])) == :done([5])
  expect read_pass(edit finder, rows_of([(1, 0, 13), (5, 3, 11), (9, 1, 12)])) fails :items_changed
  finder.add(9, fingerprint: 12)
  expect read_pass(edit finder, rows_of([(5, 3, 11), (1, 0, 10)])) == :done([5])

  // Weights that cancel pass unless they contradict the answer, but another total never does.
  expect read_pass(edit finder, rows_of([(1, 1, 10), (5, 2, 11), (9, 1, 12)])) == :done([5])
  expect read_pass(edit finder, rows_of([(1, 3, 10), (5, 0, 11), (9, 1, 12)])) fails :items_changed
  expect read_pass(edit finder, rows_of([(1, 0, 10), (5, 4, 11), (9, 1, 12)])) fails :items_changed
}

test "an item whose weight has moved to another is no longer an answer or a bound" (
  moves: List<(u8, u8)>,
) {
  var weights = List.filled(256, 3), finder = Finder<Int>.new([:low_median], 32)
  for (from, to) in moves {
    // Most of the moves are near the median, where the bounds and pivots are.
    moved = replace(edit weights[112 + Int(from) % 32], 0)
    weights[to] += moved
    rows = arranged(:converging, 256).map(item => Row { item, weight: weights[item] })
    _ = read_pass(edit finder, rows) catch :items_changed { continue }
    match finder.progress[0] {
      :settled(item) => expect item == copy_at(rows, 383)
      :open(b) => expect weights[b.low] > 0 and weights[b.high] > 0
    }
  }
}
