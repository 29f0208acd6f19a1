// Checks which passes are accepted when the items come with fingerprints.
import random
import ./helpers { Row, arranged, bare, feed, fingerprinted }
import ./helpers { read_pass, rejection_of, scattered, with_misreads }
import ./reread { CountMismatch, Finder, Fingerprint, Unordered }

// What happens to the rows in one pass. Each u8 chooses a row.
type Reading =
  | faithful
  | misread(u8, Fingerprint?)
  | bit_flipped(u8, u8)
  | moved_between(u8, u8, i8)
  | overwritten(u8, u8)
  | cut_short(u8)
  | restarted(u8)

// Whether the passes have each fingerprint equally often.
fn have_same_fingerprints(rows: [Row<Int>], others: [Row<Int>]) -> Bool {
  rows.filter_map(row => row.fingerprint).sorted()
    == others.filter_map(row => row.fingerprint).sorted()
}

// The items stay the same, so that only the fingerprints can give a change away.
fn as_read(take rows: List<Row<Int>>, reading: Reading) -> List<Row<Int>> {
  match reading {
    :faithful => {}
    :misread(at, other) => rows[at].fingerprint = other
    :bit_flipped(at, bit) => {
      rows[at].fingerprint = rows[at].fingerprint.map(one => one ^ (i128(1) <<% (Int(bit) % 128)))
    }
    :moved_between(from, to, amount) => {
      rows[from].fingerprint = rows[from].fingerprint.map(one => one - amount)
      rows[to].fingerprint = rows[to].fingerprint.map(one => one + amount)
    }
    :overwritten(at, source) => rows[at].fingerprint = rows[source].fingerprint
    :cut_short(size) | :restarted(size) => rows.truncate(size)
  }

  rows
}

test "a replay is accepted just when it has the first pass's fingerprints" (
  readings: List<Reading>,
  seed: u16,
) {
  // The fingerprints are small and repeat. For some seeds, a few items or all of them have none.
  without = [0, 0, 10, 256][seed % 4]
  rows = arranged(:shuffled, 256)
    .map(item => Row { item, fingerprint: if item < without { none } else { i128(item / 2 - 60) } })

  // `plain` only gets the good passes, and no fingerprints.
  var finder = Finder<Int>.new([:low_median], 32), plain = copy finder, rng = random.new(seed)
  for reading in [Reading.faithful] + readings + [Reading.faithful] {
    var pass = as_read(rows, reading)
    rng.shuffle(edit pass)
    feed(edit finder, pass)
    if reading is :restarted(_) {
      finder.restart_pass()
    } else if pass.size != rows.size {
      expect finder.end_pass() fails :wrong_count(_)
    } else if not have_same_fingerprints(pass, rows) {
      expect finder.end_pass() fails :items_changed
    } else {
      feed(edit plain, bare(pass.map(row => row.item)))
      expect finder.held() == plain.held()
      expect finder.end_pass() == plain.end_pass()
    }

    expect finder.progress == plain.progress
    expect finder.passes == plain.passes and finder.count == 256
  }
}

const numbers = scattered(10_000)

fn misread_numbers(misreads: [(Int, Int)]) -> List<Row<Int>> {
  fingerprinted(with_misreads(numbers, misreads))
}

test "one misread item is rejected, and nothing is lost" {
  var finder = Finder<Int>.new([:low_median], 1000)
  :read_again(known) = read_pass(edit finder, fingerprinted(numbers)) else panic("it took one pass")
  expect read_pass(edit finder, misread_numbers([(17, 9017)])) fails :items_changed
  expect finder.passes == 1 and finder.count == 10_000 and finder.progress == known
  expect read_pass(edit finder, fingerprinted(numbers)) == :done([4999])
}

test "changes that cancel in a total are rejected, and another order isn't" {
  var finder = Finder<Int>.new([:low_median], 1000)
  _ = read_pass(edit finder, fingerprinted(numbers))
  expect read_pass(edit finder, misread_numbers([(17, 18), (9017, 9016)])) fails :items_changed
  expect read_pass(edit finder, misread_numbers([(16, 17), (18, 19)])) fails :items_changed
  expect read_pass(edit finder, fingerprinted(numbers.sorted().reversed())) == :done([4999])
}

test "how often each fingerprint occurs is checked, even after the answers are in" {
  var finder = Finder<Int>.new([:low_median], 1000), plain = copy finder
  expect read_pass(edit finder, fingerprinted([1, 1, 5, 8, 9])) == :done([5])
  expect read_pass(edit finder, fingerprinted([2, 2, 5, 8, 9])) fails :items_changed
  expect read_pass(edit finder, fingerprinted([1, 5, 5, 8, 9])) fails :items_changed
  expect read_pass(edit finder, fingerprinted([9, 1, 8, 1, 5])) == :done([5])

  for items in [[1, 1, 5, 8, 9], [2, 2, 5, 8, 9], [1, 5, 5, 8, 9], [9, 1, 8, 1, 5]] {
    expect read_pass(edit plain, bare(items)) == :done([5])
  }
}

test "a wrong count is still reported as one, and a restart forgets the fingerprints" {
  var finder = Finder<Int>.new([:low_median], 1000)
  _ = read_pass(edit finder, fingerprinted(numbers))
  short = fingerprinted(numbers.filter(item => item != 17))
  expect read_pass(edit finder, short) fails :wrong_count(CountMismatch {
    expected: 10_000,
    found: 9999,
  })

  feed(edit finder, fingerprinted([1, 2, 3]))
  finder.restart_pass()
  expect read_pass(edit finder, fingerprinted(numbers)) == :done([4999])
}

test "a first pass that's rejected doesn't fix the fingerprints" {
  var finder = Finder<Int>.new([:smallest(3)], 1000)
  expect read_pass(edit finder, fingerprinted([7, 8])) fails :too_few_items(_)
  expect read_pass(edit finder, fingerprinted([1, 2, 3])) == :done([3])
  expect read_pass(edit finder, fingerprinted([3, 2, 1])) == :done([3])
}

test "a first pass that's cut short is trusted, and the whole stream is then rejected" {
  rows = fingerprinted(numbers)
  var finder = Finder<Int>.new([:low_median], 1000)
  expect read_pass(edit finder, rows[..100]) == :done([4791])
  expect rejection_of(edit finder, rows) == "this pass had 10000 items, but the first had 100"
}

test "a refused NaN's fingerprint doesn't count" {
  var finder = Finder<F64>.new([:low_median], 1000)
  finder.add(0.5, fingerprint: 10)
  expect finder.add(0.0 / 0.0, fingerprint: 99) fails Unordered {}
  finder.add(1.5, fingerprint: 11)
  finder.add(2.5, fingerprint: 12)
  expect finder.end_pass() == :done([1.5])

  for (item, fingerprint) in [(2.5, 12), (1.5, 11), (0.5, 10)] { finder.add(item, fingerprint) }
  expect finder.end_pass() == :done([1.5])
  for (item, fingerprint) in [(2.5, 12), (1.5, 11), (0.5, 13)] { finder.add(item, fingerprint) }
  expect finder.end_pass() fails :items_changed
}

test "fingerprints can't be dropped or begun after the first pass" {
  items = each([0, 0, 0], [1, 2, 3])
  var checked = Finder<Int>.new([:low_median], 32), plain = copy checked
  expect read_pass(edit checked, fingerprinted(items)) == read_pass(edit plain, bare(items))
  expect read_pass(edit checked, bare(items)) fails :items_changed
  expect read_pass(edit plain, fingerprinted(items)) fails :items_changed
}

test "the same fingerprints don't excuse items that contradict an answer" {
  var finder = Finder<Int>.new([:low_median], 32)
  expect read_pass(edit finder, fingerprinted([1, 2, 3])) == :done([2])
  for fingerprint in [1, 2, 3] { finder.add(9, fingerprint) }
  expect finder.end_pass() fails :items_changed
  expect read_pass(edit finder, fingerprinted([3, 2, 1])) == :done([2])
}
