// Searches a scattered stream for 999 quantiles, with one more call at every item.
// Usage: many_ranks CALL COUNT
import reread { Finder, Rank }

// How the limit, which starts at 100,000, is set before each item.
type Call = no_call | wobble | double | fall

fn main() -> u8 {
  [call_name, count_text] = Env.args() else return usage()
  call = Call.from_name("{call_name}") else return usage()
  count = count_text.to_int() else return usage()

  ranks = List.filled_by(999, i => Rank.quantile(i + 1, 1000))
  var finder = Finder<Int>.new(ranks, memory_limit: 100_000)
  loop {
    for row in 0..count {
      match call {
        :no_call => {}
        :wobble => finder.set_memory_limit(100_000 + row % 2)
        :double => finder.set_memory_limit(100_000 + 100_000 * (row % 2))
        :fall => finder.set_memory_limit(100_000 + count - 1 - row)
      }

      finder.add(row * 7919 % count)
    }

    if finder.end_pass() is :done(answers) {
      Console.print("{finder.passes} passes")
      for answer in answers { Console.print("{answer}") }
      return 0
    }
  }
}

fn usage() -> u8 {
  Log.line("usage: many_ranks no_call|wobble|double|fall COUNT")
  2
}
