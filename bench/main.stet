// Times a search for the median of a generated stream, which is never stored.
// Usage: bench ORDER COUNT MEMORY_LIMIT [WEIGHTS]
import reread

type Order = scattered | rising | converging
type Weights = even | by_value | uneven | few_huge

// Each order has every number in 0..count once, so the right answer is known. For `scattered`, the
// count has to be a power of two.
fn item_at(order: Order, i: Int, count: Int) -> Int {
  match order {
    :rising => i
    :converging => if i % 2 == 0 { i / 2 } else { count - 1 - i / 2 }
    :scattered => {
      mask = u64(count - 1)
      mixed = (u64(i) *% 0x9e37_79b9_7f4a_7c15) & mask
      Int(((mixed ^ (mixed >> 11)) *% 0xbf58_476d_1ce4_e5b9) & mask)
    }
  }
}

// With up to 2^24 items, each kind stays within the limit on a pass's weights.
fn weight_of(weights: Weights, item: Int) -> Int {
  match weights {
    :even => 500_000_000
    :by_value => item
    :uneven => 1 << (item % 31)
    :few_huge => if item % 10_007 == 0 { 1_000_000_000_000 } else { 1 }
  }
}

fn main() -> u8 {
  args = Env.args()
  [order_name, count_text, limit_text, ..] = args else return usage()
  order = Order.from_name("{order_name}") else return usage()
  count = count_text.to_int() else return usage()
  memory_limit = limit_text.to_int() else return usage()
  weights = args.get(3).map(name => Weights.from_name("{name}")) else none
  if args.size != 3 + Int(weights is not none) { return usage() }

  var finder = reread.Finder<Int>.new([:high_median], memory_limit), passes = 0
  start = Clock.monotonic()
  loop {
    if weights is some(kind) {
      for i in 0..count {
        item = item_at(order, i, count)
        finder.add_weighted(item, weight_of(kind, item))
      }
    } else {
      for i in 0..count { finder.add(item_at(order, i, count)) }
    }

    passes += 1
    if finder.end_pass() is :done(answers) {
      Console.print("median {answers[0]} after {passes} passes in {Clock.monotonic() - start}")
      return 0
    }
  }
}

fn usage() -> u8 {
  Log.line("usage: bench scattered|rising|converging COUNT MEMORY_LIMIT [WEIGHTS]")
  Log.line("WEIGHTS is even, by_value, uneven or few_huge")
  2
}
