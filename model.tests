// The slow model of a search, and the one check of a whole search against it.
import ./helpers { Row, read_pass }
import ./reread { Finder, Outcome, Progress, Rank }

pub fn weight_where<T: Owned>(rows: [Row<T>], is_counted: fn(T) -> Bool) -> Int {
  rows.sum(row => if is_counted(row.item) { row.weight else 1 } else { 0 })
}

// Returns the item at `position` if the rows were written out and sorted.
pub fn copy_at<T: Ordered + Owned + Copy>(rows: [Row<T>], position: Int) -> T {
  var passed = 0
  for row in rows.sorted_by(row => row.item) {
    passed += row.weight else 1
    if position < passed { return row.item }
  }

  panic("the rows don't weigh that much")
}

// Searches for the copies at `positions`, and checks every pass against the model. Each pass
// reverses the order of the one before. Returns how many passes the answers took.
pub fn check_search<T: Ordered + Owned + Copy>(
  rows: [Row<T>],
  positions: [Int],
  memory_limit: Int,
) -> Int {
  var replay = copy rows
  check_search_by(rows, positions, memory_limit, (edit finder) => {
    outcome = read_pass(edit finder, replay)
    expect finder.memory_limit == memory_limit
    replay.reverse()
    outcome
  })
}

// The same, for a test that has its own way to read one whole pass of the rows.
pub fn check_search_by<T: Ordered + Owned + Copy, E>(
  rows: [Row<T>],
  positions: [Int],
  memory_limit: Int,
  read_once: fn(edit Finder<T>) -> Outcome<T> fails E,
) -> Int {
  answers = positions.map(at => copy_at(rows, at))
  total = weight_where(rows, _ => true)
  var finder = Finder<T>.new(positions.map(at => Rank.smallest(at + 1)), memory_limit)
  var left = List.filled(positions.size, Left { actual: total, reported: total })
  var passes = 0, has_answers = false
  loop {
    outcome = read_once(edit finder)
    passes += 1
    expect finder.passes == passes and finder.count == rows.size and finder.total_weight == total
    expect finder.progress.size == positions.size
    for i, known in finder.progress { left[i] = check_progress(known, answers[i], rows, left[i]) }

    is_open = finder.progress.any(known => known is :open(_))
    expect outcome == if is_open { :read_again(finder.progress) } else { :done(answers) }

    // One more pass is read after the answers are in, and it has to give them again.
    if has_answers { return passes - 1 }
    has_answers = not is_open
  }
}

// The weight that could still be a rank's answer, in fact and as the finder reported it.
data Left { actual: Int, reported: Int }

// Expects `known` to be true, and to leave less than `before` unless the rank is settled. Returns
// what it leaves.
fn check_progress<T: Ordered + Owned>(
  known: Progress<T>,
  answer: T,
  rows: [Row<T>],
  before: Left,
) -> Left {
  match known {
    :settled(item) => {
      expect item == answer
      Left { actual: 0, reported: 0 }
    }
    :open(b) => {
      actual = weight_where(rows, item => b.low < item < b.high)
      expect b.low < answer < b.high
      expect actual < before.actual and actual <= b.candidates < before.reported
      expect weight_where(rows, item => item == b.low) > 0
      expect weight_where(rows, item => item == b.high) > 0
      Left { actual, reported: b.candidates }
    }
  }
}
