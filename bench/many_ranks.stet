// Searches a scattered stream for 999 quantiles, with one more call at every item.
// Usage: many_ranks CALL COUNT
import reread { Finder, Rank }

// The limit starts at 100,000. Three of these set it before each item, and `ask` calls held()
// after.
type Call = no_call | wobble | double | fall | ask

fn main() -> u8 {
  [call_name, count_text] = Env.args() else return usage()
  call = Call.from_name("{call_name}") else return usage()
  count = count_text.to_int() else return usage()

  ranks = List.filled_by(999, i => Rank.quantile(i + 1, 1000))
  var finder = Finder<Int>.new(ranks, memory_limit: 100_000), most_held = 0
  loop {
    for row in 0..count {
      match call {
        :no_call | :ask => {}
        :wobble => finder.set_memory_limit(100_000 + row % 2)
        :double => finder.set_memory_limit(100_000 + 100_000 * (row % 2))
        :fall => finder.set_memory_limit(100_000 + count - 1 - row)
      }

      finder.add(row * 7919 % count)
      if call is :ask { most_held = max(most_held, finder.held()) }
    }

    if finder.end_pass() is :done(answers) {
      Console.print("{finder.passes} passes{if call is :ask { ", {most_held} held" } else { "" }}")
      for answer in answers { Console.print("{answer}") }
      return 0
    }
  }
}

fn usage() -> u8 {
  Log.line("usage: many_ranks no_call|wobble|double|fall|ask COUNT")
  2
}
