import random
import ./helpers { Order, arranged, bare, feed, read_pass, read_until_done, rejection_of }
import ./model { check_search }

fn find<T: Ordered + Owned + Copy>(items: [T], ranks: [Rank], memory_limit: Int) -> List<T> {
  var finder = Finder<T>.new(ranks, memory_limit)
  read_until_done(edit finder, bare(items))
}

test "every pass agrees with a full sort" (
  seed: u16,
  size: u8,
  spread: u8,
  picks: (u16, u16, u16),
) {
  var rng = random.new(u64(seed))
  items = List.filled_by(1 + 3 * Int(size), _ => rng.below(1 + Int(spread) * Int(spread)))
  positions = [picks.0, picks.1, picks.2][..1 + Int(seed) % 3].map(pick => Int(pick) % items.size)
  _ = check_search(bare(items), positions, min_memory_per_rank * positions.size)
}

test "every rank is found in the least memory, in any order and with any duplicates" {
  copies = each(1, 3)
  items = arranged(each(Order.all), 120).map(item => item / copies)
  for at in 0..items.size { _ = check_search(bare(items), [at], min_memory_per_rank) }
}

test "many ranks share the least memory" {
  positions = List.filled_by(20, i => 1400 + i * i)
  _ = check_search(bare(arranged(each(Order.all), 3000)), positions, min_memory_per_rank * 20)
}

test "a rank at the edge of a huge run of duplicates is found" {
  items = arranged(each(Order.all), 3000).map(item => if 500 <= item < 2500 { 500 } else { item })
  _ = check_search(bare(items), [each(499, 500, 1500, 2499, 2500)], min_memory_per_rank)
}

test "a stream that's fifty times the memory takes at most three passes" {
  expect check_search(bare(arranged(each(Order.all), 20_000)), [9999, 10_000], 400) <= 3
}

test "the least memory still halves a converging stream every pass or two" {
  items = arranged(:converging, 20_000)
  var finder = Finder<Int>.new([:low_median], min_memory_per_rank)
  while read_pass(edit finder, bare(items)) is :read_again(_) { expect finder.passes < 25 }
  expect finder.progress == [:settled(9999)]
}

test "a stream that fits takes one pass" {
  expect check_search(bare(arranged(:shuffled, 900)), [450], 1000) == 1
}

test "answers come in the order that the ranks were named" {
  ranks: List<Rank> = [:largest(1), :high_median, :quantile(1, 4), :low_median, :largest(1)]
  expect find(arranged(:shuffled, 1000), ranks, 200) == [999, 500, 249, 499, 999]
}

data Version { major: Int, label: Text }
Version is Ordered

test "items can be of any ordered type" {
  numbers = arranged(:shuffled, 301)
  expect find(numbers.map(n => "row {n.zero_pad(3)}"), [:low_median], 32) == ["row 150"]
  expect find(numbers.map(n => F64(n) / 4.0), [:low_median], 32) == [37.5]
  versions = numbers.map(n => Version { major: n / 100, label: (n % 100).zero_pad(2) })
  expect find(versions, [:low_median], 32) == [Version { major: 1, label: "50" }]
}

// Searches a stream that has the `awkward` items many times over, among `ordinary` ones, which are
// too many to fit. It looks for each awkward item, and for one rank at random.
fn check_mixed_stream<T: Ordered + Owned + Copy>(awkward: [T], ordinary: fn(Int) -> T, seed: u16) {
  var rng = random.new(u64(seed)), items = copy awkward
  for _ in 0..400 {
    items.push(
      if rng.below(3) == 0 and rng.choice(awkward) is some(item) {
        item
      } else {
        ordinary(rng.below(300))
      }
    )
  }

  rng.shuffle(edit items)
  var positions = awkward.map(one => items.count(item => item < one))
  positions.push(rng.below(items.size))
  for at in positions { _ = check_search(bare(items), [at], min_memory_per_rank) }
  _ = check_search(bare(items), positions, min_memory_per_rank * positions.size)
}

test "texts agree with a full sort" (text: Text, seed: u16) {
  awkward: List<Text> = [text, "", "1", "10", "é", "e\u{301}", "\u{10ffff}"]
  check_mixed_stream(awkward, n => "{n}", seed)
}

test "floats agree with a full sort" (bits: u64, seed: u16) {
  drawn = F64.from_bits(bits)
  var awkward: List<F64> = [0.0, -0.0, F64.from_bits(1), F64.infinity(), -F64.infinity()]
  if not drawn.is_nan() { awkward.push(drawn) }  // Refusing a NaN has its own test.
  check_mixed_stream(awkward, n => F64(n - 150) / 7.0, seed)
}

test "records agree with a full sort" (version: Version, seed: u16) {
  awkward = [version, Version { ..version, label: "" }, Version { major: 1, label: "" }]
  check_mixed_stream(awkward, n => Version { major: n % 3, label: "{n / 3}" }, seed)
}

test "tuples that are equal but for the sign of a zero agree with a full sort" (seed: u16) {
  awkward = [(0.0, 50), (-0.0, 50), (-0.0, 51)]
  check_mixed_stream(awkward, n => (if n % 2 == 0 { 0.0 } else { -0.0 }, n / 3), seed)
}

test "the ends of a type's range are ordinary items" {
  (least, most) = (Int.min_value(), Int.max_value())
  expect find([most, least, most, 0], [:smallest(1), :high_median], most) == [least, most]
}

expect find([1, 2], [], 32) == []

test "a rank that the stream is too short for is rejected, and the count stays open" {
  var finder = Finder<Int>.new([:smallest(3)], 32)
  expect finder.end_pass() fails :too_few_items(MissingRank {
    rank: :smallest(3),
    count: 0,
    item_count: none,
  })

  expect read_pass(edit finder, bare([1, 2])) fails :too_few_items(MissingRank {
    rank: :smallest(3),
    count: 2,
    item_count: none,
  })

  expect read_pass(edit finder, bare([9, 8, 7])) == :done([9])
}

test "a bad rank or too little memory is refused at the start" {
  expect Finder<Int>.new([:low_median, :smallest(0)], 99) fails :invalid_rank(:smallest(0))
  needed = 2 * min_memory_per_rank
  memory_limit = each(needed - 1, 0, Int.min_value())
  expect Finder<Int>.new([:low_median, :high_median], memory_limit) fails :too_little_memory(
    Shortfall { memory_limit, needed }
  )
}

// Returns the message that a new search is refused with.
fn refusal_of(ranks: [Rank], memory_limit: Int) -> Text {
  _ = Finder<Int>.new(ranks, memory_limit) catch e { return "{e}" }
  "started"
}

test "the first bad rank is the one that's reported, even with too little memory" {
  ranks: List<Rank> = [:low_median, :quantile(3, 2), :smallest(0)]
  expect Finder<Int>.new(ranks, 0) fails :invalid_rank(:quantile(3, 2))
  expect refusal_of(ranks, 0) == "no stream has the rank quantile(3, 2)"
}

test "a search for no ranks needs a limit of 32, and can be of an empty stream" {
  expect refusal_of([], 31) == "memory_limit is 31, and these ranks need 32"
  var finder = Finder<Int>.new([], 32)
  expect finder.end_pass() == :done([]) and finder.count == 0
  expect rejection_of(edit finder, bare([7, 8])) == "this pass had 2 items, but the first had 0"
}

test "the first missing rank is the one that's reported, and the others aren't kept" {
  var finder = Finder<Int>.new([:low_median, :largest(9), :smallest(4)], 1000)
  expect rejection_of(edit finder, bare([1, 2, 3])) == "a stream of 3 items has no largest(9)"
  expect finder.passes == 0 and finder.count is none and finder.progress.is_empty()
}

test "a replay with a different count is rejected, and nothing is lost" {
  items = arranged(:shuffled, 2000)
  bad = each(items[..0], items[1..], items + [7], items + items)
  var finder = Finder<Int>.new([:low_median, :smallest(1)], 64), undisturbed = copy finder
  loop {
    outcome = read_pass(edit finder, bare(items))
    expect outcome == read_pass(edit undisturbed, bare(items))
    expect read_pass(edit finder, bare(bad)) fails :wrong_count(CountMismatch {
      expected: 2000,
      found: bad.size,
    })

    expect finder.progress == undisturbed.progress and finder.count == 2000
    if outcome is :done(_) { break }
  }

  expect read_pass(edit finder, bare(items)) == :done([999, 0])
}

test "a restarted pass leaves no trace" {
  items = arranged(:shuffled, 2000)
  var finder = Finder<Int>.new([:low_median], 32), undisturbed = copy finder
  loop {
    feed(edit finder, bare(items[..700]))
    finder.restart_pass()
    outcome = read_pass(edit finder, bare(items))
    expect outcome == read_pass(edit undisturbed, bare(items))
    if outcome is :done(_) { break }
  }
}

test "a replay that moves a rank out of its bracket is rejected, and nothing is lost" {
  items = arranged(:shuffled, 2000)
  var finder = Finder<Int>.new([:low_median], 100)
  expect read_pass(edit finder, bare(items)) is :read_again(_)
  before = copy finder.progress
  shift = each(-5000, 5000)
  expect read_pass(edit finder, bare(items.map(item => item + shift))) fails :items_changed
  expect finder.progress == before
  expect read_pass(edit finder, bare(items)) == :done([999])
}

test "a replay that changes a settled rank is rejected" {
  var finder = Finder<Int>.new([:low_median], 32)
  expect read_pass(edit finder, bare([1, 2, 3])) == :done([2])
  expect read_pass(edit finder, bare(each([1, 3, 3], [1, 1, 3]))) fails :items_changed
}

test "answers are exact for the last pass, even if items changed" (edits: List<(u8, u8)>) {
  var items = arranged(:shuffled, 256), finder = Finder<Int>.new([:smallest(9), :largest(99)], 64)
  for (at, value) in edits {
    items[at] = value
    outcome = read_pass(edit finder, bare(items)) catch :items_changed { continue }
    if outcome is :done(answers) { expect answers == [items.sorted()[8], items.sorted()[157]] }
  }
}

test "a NaN is refused and isn't counted, but an infinity is an ordinary item" {
  var finder = Finder<F64>.new([:smallest(1), :low_median], 64)
  expect finder.add(0.0 / 0.0) fails Unordered {}
  expect read_pass(edit finder, bare([0.0, -F64.infinity(), -0.0])) == :done([-F64.infinity(), 0.0])
  expect finder.count == 3

  var pairs = Finder<(Int, F64)>.new([:low_median], 32)
  expect pairs.add((1, 0.0 / 0.0)) fails Unordered {}
}

test "a NaN's refusal says why" {
  var finder = Finder<F64>.new([:low_median], 1000), message = ""
  finder.add(0.0 / 0.0) catch e { message = "{e}" }
  expect message == "a NaN has no rank"
}

test "NaNs that are refused in the middle of a search leave no trace" {
  items = arranged(:shuffled, 2000).map(n => F64(n))
  var finder = Finder<F64>.new([:low_median], 32), undisturbed = copy finder
  loop {
    for at, item in items {
      if at % 7 == 0 { expect finder.add(0.0 / 0.0) fails Unordered {} }
      finder.add(item)
    }

    outcome = finder.end_pass()
    expect outcome == read_pass(edit undisturbed, bare(items))
    if outcome is :done(_) { break }
  }

  expect finder.progress == [:settled(999.0)]
}
