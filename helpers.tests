// The streams that the tests share, and the one way to feed them to a finder.
import random
import ./marks { Mark }
import ./reread { Bracket, Finder, Fingerprint, Outcome, Progress }

// A converging stream closes in on its median from both sides, which is hard on a summary.
pub type Order = shuffled | rising | falling | converging | diverging

// Returns each number in 0..count once, so that the item of each rank is its own position.
pub fn arranged(order: Order, count: Size) -> List<Int> {
  converging = List.filled_by(count, i => if i % 2 == 0 { i / 2 } else { count - 1 - i / 2 })
  match order {
    :rising => List.filled_by(count, i => i)
    :falling => List.filled_by(count, i => count - 1 - i)
    :converging => converging
    :diverging => converging.reversed()
    :shuffled => {
      var items = copy converging, rng = random.new(1)
      rng.shuffle(edit items)
      items
    }
  }
}

// Returns each number in 0..count once, in the order that README.md's examples use.
pub fn scattered(count: Size) -> List<Int> { List.filled_by(count, row => row * 7919 % count) }

// Returns `items` with the second of each pair in place of the first.
pub fn with_misreads(items: [Int], misreads: [(Int, Int)]) -> List<Int> {
  items.map(item => misreads.first_where(pair => pair.0 == item)?.1 else item)
}

// What one call feeds in. A row that has a weight goes to `add_weighted`, and any other to `add`.
pub data Row<T: Owned> { item: T, weight: Int? = none, fingerprint: Fingerprint? = none }

// These rows have no weights and no fingerprints.
pub fn bare<T: Owned + Copy>(items: [T]) -> List<Row<T>> { items.map(item => Row { item }) }

// Each item is its own fingerprint.
pub fn fingerprinted(items: [Int]) -> List<Row<Int>> {
  items.map(item => Row { item, fingerprint: i128(item) })
}

// Each item is its own weight.
pub fn amounts(items: [Int]) -> List<Row<Int>> { items.map(item => Row { item, weight: item }) }

// Each pair is an item and its weight.
pub fn weighing(pairs: [(Int, Int)]) -> List<Row<Int>> {
  pairs.map(((item, weight)) => Row { item, weight })
}

// Feeds in the rows, and expects the finder to be within its limit after each.
pub fn feed<T: Ordered + Owned + Copy>(edit finder: Finder<T>, rows: [Row<T>]) {
  for row in rows {
    match row.weight {
      some(weight) => finder.add_weighted(row.item, weight, row.fingerprint)
      none => finder.add(row.item, row.fingerprint)
    }

    expect finder.held() <= finder.memory_limit
  }
}

// Feeds in the rows, and ends the pass.
pub fn read_pass<T: Ordered + Owned + Copy>(edit finder: Finder<T>, rows: [Row<T>]) -> Outcome<T> {
  feed(edit finder, rows)
  finder.end_pass()
}

pub fn read_until_done<T: Ordered + Owned + Copy>(
  edit finder: Finder<T>,
  rows: [Row<T>],
) -> List<T> {
  loop {
    if read_pass(edit finder, rows) is :done(answers) { return answers }
  }
}

// Returns the message that a pass of `rows` is rejected with.
pub fn rejection_of(edit finder: Finder<Int>, rows: [Row<Int>]) -> Text {
  _ = read_pass(edit finder, rows) catch e { return "{e}" }
  "accepted"
}

pub fn between(low: Int, high: Int, candidates: Size = 0) -> Progress<Int> {
  :open(Bracket { low, high, candidates })
}

// Expects the marks to ascend, and each to say only what a count of the items confirms.
pub fn expect_true_marks(marks: [Mark<Int>], items: [Int]) {
  for i, mark in marks {
    expect i == 0 or marks[i - 1].item < mark.item
    expect mark.earliest <= items.count(item => item < mark.item) <= mark.latest
    expect mark.earliest <= items.count(item => item <= mark.item) - mark.copies <= mark.latest
  }
}
