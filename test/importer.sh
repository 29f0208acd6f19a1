#!/bin/sh
# Adds the package to another program, releases that program and runs it. A release checks the
# package's generic code again for the program's own types, so it can fail where this project's
# own proofs and tests pass.
set -e
package=$(pwd)
scratch=$(mktemp -d)
trap 'rm -rf "$scratch"' EXIT

cd "$scratch"
stet new auditor tool empty > /dev/null
cd auditor
stet add "$package" me/reread

# A `require` stops a program that breaks it, so no call that an importer can reach may have one.
stet doc me/reread -v > calls.txt
grep -q 'pub fn Rank.position' calls.txt
if grep 'pub fn.*require' calls.txt; then exit 1; fi

# Prints README.md's first block in the language $1.
readme_block() { sed -n "/^\`\`\`$1\$/,/^\`\`\`\$/p" "$package/README.md" | sed '1d; /^```$/,$d'; }

readme_block stet > src/main.stet
stet run src/main.stet > found.txt
test -s found.txt
readme_block text | diff - found.txt

cat > src/main.stet <<'END'
import fnv
import me/reread { Finder, Fingerprint, MissingRank, Rank, SetupError, Unordered, WeightError }

data Invoice { cents: Int, payee: Text }
Invoice is Ordered

// A program that gives no weights has only a NaN to handle.
fn add_all<T: Ordered + Owned + Copy>(edit finder: Finder<T>, items: [T]) fails Unordered {
  for item in items { finder.add(item) }
}

fn median<T: Ordered + Owned + Copy>(items: [T]) -> T {
  var finder = Finder<T>.new([:low_median], memory_limit: 32)
  loop {
    add_all(edit finder, items)
    if finder.end_pass() is :done(answers) { return answers[0] }
  }
}

fn weighted_median<T: Ordered + Owned + Copy>(numbers: [Int], item_for: fn(Int) -> T) -> T {
  var finder = Finder<T>.new([:low_median], memory_limit: 32)
  loop {
    for n in numbers { finder.add_weighted(item_for(n), weight: n, fingerprint: n) }
    if finder.end_pass() is :done(answers) { return answers[0] }
  }
}

fn refusal(item: F64, weight: Int) -> Text {
  var finder = Finder<F64>.new([:low_median], memory_limit: 32)
  finder.add_weighted(item, weight) catch e {
    return match e {
      Unordered(_) => "NaN"
      WeightError(reason) => reason.name
    }
  }

  "taken"
}

// Whether a replay that starts with `misread` is rejected, though that can't move the answer.
fn is_caught<T: Ordered + Owned + Copy>(
  items: [T],
  misread: T,
  fingerprint: fn(T) -> Fingerprint,
) -> Bool {
  var finder = Finder<T>.new([:largest(1)], memory_limit: 32)
  for item in items { finder.add(item, fingerprint(item)) }
  _ = finder.end_pass()
  finder.add(misread, fingerprint(misread))
  for item in items[1..] { finder.add(item, fingerprint(item)) }
  _ = finder.end_pass() catch :items_changed { return true }
  false
}

// Changes the limit before every item, so a change that's slow would never finish.
fn median_changing<T: Ordered + Owned + Copy>(
  count: Int,
  limits: [Int; 2],
  item_for: fn(Int) -> T,
) -> T {
  var finder = Finder<T>.new([:low_median], memory_limit: limits[0])
  loop {
    for row in 0..count {
      finder.set_memory_limit(limits[row / 1000 % 2] - row % 2)
      finder.add(item_for(row * 7919 % count))
    }

    if finder.end_pass() is :done(answers) { return answers[0] }
  }
}

fn limit_after(memory_limit: Int) -> Text {
  var finder = Finder<F64>.new([:low_median], memory_limit: 1000)
  finder.set_memory_limit(memory_limit) catch SetupError(reason) { return "{reason}" }
  "{finder.memory_limit}"
}

// A program can build a MissingRank from its rank and count alone, and compare it.
fn is_reported_missing(rank: Rank) -> Bool {
  var finder = Finder<Int>.new([rank], memory_limit: 32)
  finder.add(1)
  _ = finder.end_pass() catch :too_few_items(m) { return m == MissingRank { rank, count: 1 } }
  false
}

fn main() {
  // This has each number from 0 to 999 three times.
  numbers = List.filled_by(3000, i => i * 7919 % 1000)
  Console.print("{median(numbers)}")
  Console.print(median(numbers.map(n => "row {n.zero_pad(3)}")))
  Console.print("{median(numbers.map(n => F64(n) / 4.0))}")
  Console.print("{median(numbers.map(n => (n / 100, F64(n % 100) / 2.0)))}")
  Console.print("{median(numbers.map(n => Invoice { cents: n / 10, payee: "no. {n % 10}" }))}")

  Console.print(weighted_median<Text>(numbers, n => "row {n.zero_pad(3)}"))
  Console.print("{weighted_median(numbers, n => (n / 100, F64(n % 100) / 2.0))}")
  for (item, weight) in [(0.0 / 0.0, -1), (1.0, -1), (1.0, Int.max_value()), (1.0, 0)] {
    Console.print(refusal(item, weight))
  }

  // A fingerprint can be a negative Int, or a u64.
  Console.print("{is_caught(numbers, -1, n => n)}")
  Console.print("{is_caught(numbers.map(n => "{n}"), "1", row => fnv.hash_64(row))}")
  Console.print("{is_caught(numbers.map(n => F64(n)), -0.5, x => x.bits())}")

  for rank in [Rank.smallest(0), :quantile(1, 0)] {
    Console.print(if rank.position(10) is some(at) { "{at}" } else { "no position" })
  }

  Console.print("{median_changing(16_000_000, [1_000_000, 999_000], n => n)}")
  Console.print(median_changing<Text>(10_000, [5000, 33], n => "row {n.zero_pad(4)}"))
  for memory_limit in [32, 31] { Console.print(limit_after(memory_limit)) }
  Console.print("{is_reported_missing(:smallest(2))}")
}
END

cat > expected.txt <<'END'
499
row 499
124.75
(4, 49.5)
Invoice { cents: 49, payee: "no. 9" }
row 707
(7, 3.5)
NaN
negative_weight
too_much_weight
taken
true
true
true
no position
no position
7999999
row 4999
32
memory_limit is 31, and these ranks need 32
true
END

stet release
out/main > found.txt
diff expected.txt found.txt
