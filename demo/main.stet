// Prints the exact median and 99th percentile of a file that has a whole number on each line.
// A second number on a line is that item's weight.
// Usage: demo FILE MEMORY_LIMIT
import io
import reread { Finder, Fingerprint, Progress, Rank, WeightError }

const ranks: List<Rank> = [:low_median, :high_median, :quantile(99, 100)]
const blanks = ascii_set(" \t")

type Fault = not_a_number | spaced_thousands | refused_weight(WeightError)
data BadLine { line_number: Int, fault: Fault }

BadLine is Shown {
  fn text(self) -> Text {
    match @fault {
      :not_a_number => "line {@line_number} isn't a whole number"
      :spaced_thousands =>
        "line {@line_number} is refused: numbers can't have spaces between thousands"
      :refused_weight(reason) => "the weight on line {@line_number} is refused: {reason}"
    }
  }
}

// Whether a trimmed line of two numbers is like `1 050`. One like `2 500` could be meant as an item
// and its weight, so it's let through. The line has already been parsed, and only digits can follow
// the 0 that begins its second number, so the pattern needn't test the last two bytes.
fn has_spaced_thousands(line: [u8]) -> Bool { line is [.., '0'..='9', ' ', '0', _, _] }

// Returns the item and the weight of a trimmed line that has both.
fn parse_weighted(line: [u8]) -> (Int, Int)? {
  end = try line.find_in(blanks)
  (try line[..end].to_int(), try line[line.skip(end, blanks)..].to_int())
}

// Each number has half of the bits, so no two rows share a fingerprint.
fn fingerprint_of(item: Int, weight: Int) -> Fingerprint {
  (i128(weight) << 64) | i128(u64.wrap(item))
}

// Feeds in the whole file, and returns whether any line had a weight.
fn feed_file(edit finder: Finder<Int>, path: Path) -> Bool {
  var line_number = 0, has_weights = false
  io.open(path).each_line(line => {
    line_number += 1
    text = line.trim()
    if text.to_int() is some(item) { return finder.add(item, fingerprint_of(item, 1)) }

    (item, weight) = parse_weighted(text) else fail BadLine { line_number, fault: :not_a_number }
    if has_spaced_thousands(text) { fail BadLine { line_number, fault: :spaced_thousands } }
    has_weights = true
    finder.add_weighted(item, weight, fingerprint_of(item, weight)) catch WeightError(reason) {
      fail BadLine { line_number, fault: :refused_weight(reason) }
    }
  })

  has_weights
}

fn describe(progress: Progress<Int>, has_weights: Bool) -> Text {
  match progress {
    :settled(item) => "{item}"
    :open(b) if has_weights => "between {b.low} and {b.high}, weighing at most {b.candidates}"
    :open(b) => "between {b.low} and {b.high}, among at most {b.candidates} items"
  }
}

fn main() -> u8 {
  [path, limit] = Env.args() else return usage()
  var finder = Finder<Int>.new(ranks, memory_limit: limit.to_int() else return usage())
  loop {
    (has_weights, outcome) = (feed_file(edit finder, "{path}"), finder.end_pass()) catch e {
      // After a good pass, a bad line or a rejected pass means that the file isn't what it was.
      if finder.passes > 0 and e is not io.Error(_) { Log.line("the items changed between passes") }
      fail e
    }

    Console.print("After pass {finder.passes}:")
    for i, progress in finder.progress {
      Console.print("  {ranks[i]} is {describe(progress, has_weights)}")
    }

    if outcome is :done(_) { return 0 }
  }
}

fn usage() -> u8 {
  Log.line("usage: demo FILE MEMORY_LIMIT")
  2
}
