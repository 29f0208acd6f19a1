// Prints the exact median and 99th percentile of a file that has a whole number on each line.
// Usage: demo FILE MEMORY_LIMIT
import io
import reread { Finder, Outcome, Progress, Rank }

const ranks: List<Rank> = [:low_median, :high_median, :quantile(99, 100)]

data NotANumber { line_number: Int }

NotANumber is Shown {
  fn text(self) -> Text { "line {@line_number} isn't a whole number" }
}

fn read_pass(edit finder: Finder<Int>, path: Path) -> Outcome<Int> {
  var line_number = 0
  io.open(path).each_line(line => {
    line_number += 1
    number = line.trim().to_int() else fail NotANumber { line_number }
    finder.add(number, fingerprint: number)
  })

  finder.end_pass()
}

fn describe(progress: Progress<Int>) -> Text {
  match progress {
    :settled(item) => "{item}"
    :open(b) => "between {b.low} and {b.high}, among at most {b.candidates} items"
  }
}

fn main() -> u8 {
  [path, limit] = Env.args() else return usage()
  var finder = Finder<Int>.new(ranks, memory_limit: limit.to_int() else return usage())
  loop {
    outcome = read_pass(edit finder, "{path}") catch e {
      // After a good pass, a bad line or a rejected pass means that the file isn't what it was.
      if finder.passes > 0 and e is not io.Error(_) { Log.line("the items changed between passes") }
      fail e
    }

    Console.print("After pass {finder.passes}:")
    for i, progress in finder.progress { Console.print("  {ranks[i]} is {describe(progress)}") }
    if outcome is :done(_) { return 0 }
  }
}

fn usage() -> u8 {
  Log.line("usage: demo FILE MEMORY_LIMIT")
  2
}
