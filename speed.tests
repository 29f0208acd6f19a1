// Checks that a call which can be made at every item costs no more for having many ranks. A test
// counts CPU time in steps, so these don't depend on the machine.
import random
import tasks
import ./helpers { Order, arranged }
import ./reread { Finder, Rank }

const item_count = 100_000

// That's about four times what a pass needs. Visiting each rank at each item would take far more.
const time_for_a_pass = 100ms

// Searches for evenly spaced ranks from the least memory, and calls `at_each` before each item.
fn check_time(rank_count: Size, order: Order, at_each: concurrent fn(edit Finder<Int>, Int)) {
  items = arranged(order, item_count)
  ranks = List.filled_by(rank_count, i => Rank.smallest(1 + i * item_count / rank_count))
  var finder = Finder<Int>.new(ranks, 32 * rank_count)
  loop {
    finder = tasks.isolated(limits: tasks.Limits { cpu: :total(time_for_a_pass) }, () => {
      var reading = copy finder
      for row, item in items {
        at_each(edit reading, row)
        reading.add(item)
      }

      reading
    })

    if finder.end_pass() is :done(answers) {
      expect answers == List.filled_by(rank_count, i => i * item_count / rank_count)
      return
    }
  }
}

type Movement = alternating | falling | rising | at_random

test "any change of the limit at every item is cheap, however many ranks there are" (
  movement: Movement,
  order: Order,
  seed: u16,
) {
  // The limit moves above the least, by steps of any size, and starts over after `period` items.
  var rng = random.new(u64(seed))
  (step, period) = (1 << rng.below(1 + rng.below(40)), 2 << rng.below(17))
  steps_up = List.filled_by(item_count, row => match movement {
    :alternating => row % 2
    :falling => (item_count - row) % period
    :rising => row % period
    :at_random => rng.below(period)
  })

  rank_count = [1000, 1000, 1000, 1][seed % 4]
  check_time(rank_count, order, (edit finder, row) => {
    finder.set_memory_limit(32 * rank_count + step * steps_up[row])
  })
}

test "all that can be asked of a finder is cheap at every item, however many ranks there are" {
  rank_count = each(1, 1000)
  check_time(rank_count, each(Order.all), (edit finder, _row) => {
    expect finder.held() <= finder.memory_limit and finder.ranks.size == rank_count
    expect finder.count == finder.total_weight
    expect finder.progress.is_empty() == (finder.passes == 0)
  })
}
