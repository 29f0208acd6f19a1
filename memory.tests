// Checks the memory limit against the heap itself, so it doesn't rely on the package's own counts.
// A test can't see the heap's peak, so test/memory.sh measures the `pub` functions for that.
import sim
import ./helpers { Order, arranged }
import ./reread { Finder, Rank }

// An item this heavy outweighs all of a small finder's own lists, so bytes can be read as items.
const heavy_bytes = 1 << 16

type Heavy = List<Int>

fn heavy_item() -> Heavy { List.filled(heavy_bytes / 8, 0) }

fn spread_ranks(count: Size) -> List<Rank> {
  List.filled_by(count, i => Rank.quantile(i + 1, count + 1))
}

// When weights start late, a full batch has to make room for them. Some of them are 0.
pub type Weights = unweighted | all_weighted | late_weights

fn add_row<T: Ordered + Owned + Copy>(edit finder: Finder<T>, item: T, row: Int, weights: Weights) {
  if weights is :unweighted or (weights is :late_weights and row < finder.memory_limit / 2) {
    finder.add(item)
  } else {
    finder.add_weighted(item, if row % 50 == 49 { 0 } else { 1_000_000 + row })
  }
}

// The one `item` is reused, so the caller holds exactly one item throughout.
fn feed_heavy(edit finder: Finder<Heavy>, edit item: Heavy, numbers: [Int], weights: Weights) {
  for n in numbers {
    item[0] = n
    add_row(edit finder, item, n, weights)
  }
}

// Counts the items that are really there, whatever fields they're in, by weighing a copy.
fn weighed_items(finder: Finder<Heavy>) -> Int {
  var copies = List<Finder<Heavy>>()
  bytes = sim.bytes_allocated(() => copies.push(finder))
  expect copies.size == 1
  bytes / heavy_bytes
}

test "held() counts every item that a finder really holds" {
  numbers = arranged(each(Order.all), 200)
  weights = each(Weights.all)
  var finder = Finder<Heavy>.new(spread_ranks(2) + [:smallest(1)], 96), item = heavy_item()
  loop {
    for n in numbers {
      feed_heavy(edit finder, edit item, [n], weights)
      expect finder.held() == weighed_items(finder)
    }

    outcome = finder.end_pass()
    expect finder.held() == weighed_items(finder)
    if outcome is :done(_) { break }
  }

  expect finder.passes > 1
}

test "held() counts every item that a finder really holds as its limit changes" {
  weights = each(Weights.all)
  var finder = Finder<Heavy>.new(spread_ranks(2), 64), item = heavy_item()
  loop {
    for at, numbers in arranged(:shuffled, 600).chunks(100) {
      feed_heavy(edit finder, edit item, numbers, weights)
      finder.set_memory_limit([150, 100, 64][at % 3])
      expect finder.held() == weighed_items(finder) and finder.held() <= finder.memory_limit
    }

    if finder.end_pass() is :done(_) { break }
  }

  expect finder.passes > 1
}

// Returns all the bytes that a search asks the heap for.
fn bytes_to_search(numbers: [Int], has_fingerprints: Bool) -> Int {
  sim.bytes_allocated(() => {
    var finder = Finder<Int>.new([:low_median], 100)
    loop {
      for n in numbers {
        finder.add(n, if has_fingerprints { i128(n) } else { none })
      }

      if finder.end_pass() is :done(_) { break }
    }
  })
}

test "fingerprints take nothing from the heap, however long the stream" {
  numbers = arranged(:shuffled, each(10, 20_000))
  expect bytes_to_search(numbers, true) == bytes_to_search(numbers, false)
}

// Searches streams of many lengths, so that some passes end with every summary full. Before each
// pass that's accepted, one is restarted, and one is rejected for its count.
pub fn search_heavy_items(rank_count: Size, memory_limit: Int, weights: Weights) {
  var item = heavy_item()
  for count in 40..300 by 5 {
    for order in Order.all {
      numbers = arranged(order, count)
      var finder = Finder<Heavy>.new(spread_ranks(rank_count), memory_limit)
      loop {
        feed_heavy(edit finder, edit item, numbers, weights)
        finder.restart_pass()
        if finder.passes > 0 {
          feed_heavy(edit finder, edit item, numbers[1..], weights)
          expect finder.end_pass() fails :wrong_count(_)
        }

        feed_heavy(edit finder, edit item, numbers, weights)
        if finder.end_pass() is :done(_) { break }
      }
    }
  }
}

// Searches streams of items that own nothing. The streams are made as they're read, so only the
// finder is on the heap. A list wastes the most just after it has doubled, so this tries many
// lengths, both without duplicates and with almost nothing else.
fn search_flat_items<T: Ordered + Owned + Copy>(
  rank_count: Size,
  memory_limit: Int,
  weights: Weights,
  item_for: fn(Int) -> T,
) {
  for step in -20 * rank_count..30 {
    count = if step < 0 { memory_limit + step + 1 } else { memory_limit * (step + 3) / 2 }
    for different in [count, count / 3, 3] {
      var finder = Finder<T>.new(spread_ranks(rank_count), memory_limit)
      loop {
        for i in 0..count {
          add_row(edit finder, item_for(i * 7919 % different), i, weights)
        }

        if finder.end_pass() is :done(_) { break }
      }
    }
  }
}

pub fn search_int_arrays<words>(rank_count: Size, memory_limit: Int, weights: Weights) {
  search_flat_items(rank_count, memory_limit, weights, n => [n; words])
}

pub fn search_f32s(rank_count: Size, memory_limit: Int, weights: Weights) {
  search_flat_items(rank_count, memory_limit, weights, n => F32(n))
}

// An item of bytes can have any width, and so gets every amount of padding where it's stored.
pub fn search_byte_arrays<width>(rank_count: Size, memory_limit: Int, weights: Weights) {
  search_flat_items(rank_count, memory_limit, weights, n => {
    var item = [u8(0); width]
    for at in 0..min(width, 8) { item[at] = u8.wrap(n >> (8 * at)) }
    item
  })
}

// Searches streams so long that the ranks' brackets fill the memory again in the second pass.
pub fn search_long_streams(rank_count: Size, memory_limit: Int, weights: Weights) {
  for step in 1..40 {
    count = memory_limit * memory_limit * step / 150
    var finder = Finder<u16>.new(spread_ranks(rank_count), memory_limit)
    loop {
      for i in 0..count { add_row(edit finder, u16(i * 7919 % count), i, weights) }
      if finder.end_pass() is :done(_) { break }
    }
  }
}

// Lowers the limit in each pass, and has another job take all that was given back, at `item_bytes`
// an item. So the peak is only within `memory_limit` if the finder keeps to the lower one.
fn search_giving_back<T: Ordered + Owned + Copy>(
  rank_count: Size,
  memory_limit: Int,
  weights: Weights,
  item_bytes: Int,
  item_for: fn(Int) -> T,
) {
  count = 3 * memory_limit
  least = 32 * max(rank_count, 1)
  for lower in [least, (least + memory_limit) / 2, memory_limit - 1] {
    for cut_at in 0..=count by count / 9 {
      for different in [count, 3] {
        var finder = Finder<T>.new(spread_ranks(rank_count), memory_limit)
        loop {
          finder.set_memory_limit(memory_limit)
          for i in 0..cut_at {
            add_row(edit finder, item_for(i * 7919 % different), i, weights)
          }

          finder.set_memory_limit(lower)
          other_job = List.filled((memory_limit - lower) * item_bytes, u8(1))
          for i in cut_at..count {
            add_row(edit finder, item_for(i * 7919 % different), i, weights)
          }

          is_done = finder.end_pass() is :done(_)
          expect other_job.last() == 1
          if is_done { break }
        }
      }
    }
  }
}

pub fn give_back_heavy_items(rank_count: Size, memory_limit: Int, weights: Weights) {
  search_giving_back(rank_count, memory_limit, weights, heavy_bytes, n => {
    var item = heavy_item()
    item[0] = n
    item
  })
}

// The other job goes by README.md's figures for an Int.
pub fn give_back_ints(rank_count: Size, memory_limit: Int, weights: Weights) {
  item_bytes = if weights is :unweighted { 100 } else { 108 }
  search_giving_back(rank_count, memory_limit, weights, item_bytes, n => n)
}
