import ./helpers { Order, arranged, expect_true_marks }

// Adds an item without taking more room. room.tests has the summaries that grow as they fill.
fn Summary.feed(edit self, item: T, weight: Weight) {
  if @is_full() { _ = @make_room() }
  @add(item, weight)
}

fn summarize(items: [Int], capacity: Capacity) -> List<Mark<Int>> {
  summarize_weighted(items.map(item => (item, 1)), capacity)
}

fn summarize_weighted(pairs: [(Int, Int)], capacity: Capacity) -> List<Mark<Int>> {
  var summary = Summary<Int>.new(capacity)
  for (item, weight) in pairs {
    summary.feed(item, weight)
    expect summary.held() <= capacity
  }

  summary.into_marks()
}

fn is_exact(mark: Mark<Int>) -> Bool { mark.earliest == mark.latest }

test "the marks are true, and the two ends are exact" (bytes: List<u8>, spare: u8) {
  items = bytes.map(byte => Int(byte))
  marks = summarize(items, 4 + Int(spare) % 8)
  expect_true_marks(marks, items)
  expect marks.first()?.item == items.min() and marks.last()?.item == items.max()
  expect marks.is_empty() or (is_exact(marks[0]) and is_exact(marks[marks.size - 1]))
}

test "items that just fit are all kept" {
  marks = summarize(arranged(each(Order.all), 100), 100)
  expect marks.size == 100 and marks.all(is_exact)
}

test "a long stream with few different items is kept exactly" {
  marks = summarize(arranged(each(Order.all), 5000).map(item => item % 10), 20)
  expect marks.size == 10 and marks.all(mark => is_exact(mark) and mark.copies == 500)
}

test "the gaps stay small in any order" {
  order = each(Order.all)
  items = arranged(order, 20_000)
  marks = summarize(items, 400)
  expect_true_marks(marks, items)

  // Two hundred evenly spaced marks would have gaps of 100.
  limit = if order is :converging { 1500 } else { 250 }
  for i in 1..marks.size { expect gap(marks[i - 1], marks[i]) <= limit }
}

test "the marks of weighted items are true of their copies" (bytes: List<(u8, u8)>, spare: u8) {
  pairs = bytes.map(((item, weight)) => (Int(item), [1, 1, 1, 2, 30][weight % 5]))
  copies = pairs.flat_map(((item, weight)) => List.filled(weight, item))
  marks = summarize_weighted(pairs, 4 + Int(spare) % 8)
  expect_true_marks(marks, copies)
  expect marks.first()?.item == copies.min() and marks.last()?.item == copies.max()
  expect marks.is_empty() or (is_exact(marks[0]) and is_exact(marks[marks.size - 1]))
}

test "an item takes one place, whatever it weighs" {
  marks = summarize_weighted(arranged(each(Order.all), 100).map(item => (item, 1 << 40)), 100)
  expect marks.size == 100 and marks.all(mark => is_exact(mark) and mark.copies == 1 << 40)
}

test "the gaps stay as small among heavy items, and a few huge ones don't widen them" {
  order = each(Order.all)
  weight = each(1, 1_000_000)
  pairs =
    arranged(order, 20_000).map(item => (item, if item % 2000 == 7 { 1 << 50 } else { weight }))
  marks = summarize_weighted(pairs, 400)
  limit = if order is :converging { 1500 } else { 250 }
  for i in 1..marks.size { expect gap(marks[i - 1], marks[i]) <= limit * weight }
}

test "the marks stay true, and the two ends exact, as the capacity changes" (
  steps: List<(List<(u8, u8)>, u8)>,
) {
  var summary = Summary<Int>.new(40), copies = List<Int>()
  for (bytes, spare) in steps {
    for (item, drawn) in bytes {
      weight = [1, 1, 1, 2, 30][drawn % 5]
      summary.feed(item, weight)
      copies.grow_by(weight, item)
    }

    capacity = 4 + Int(spare) % 32
    before = summary.capacity
    _ = summary.shrink_to(capacity)
    expect summary.held() <= summary.capacity == min(capacity, before)
    for _ in before..capacity { summary.grow() }
    expect summary.capacity == capacity
  }

  marks = summary.into_marks()
  expect_true_marks(marks, copies)
  expect marks.first()?.item == copies.min() and marks.last()?.item == copies.max()
  expect marks.is_empty() or (is_exact(marks[0]) and is_exact(marks[marks.size - 1]))
}

test "items that just fit a lower capacity are all kept" {
  items = arranged(each(Order.all), 100)
  early = each(100, 60)
  var summary = Summary<Int>.new(1000)
  for item in items[..early] { summary.feed(item, 1) }
  expect summary.shrink_to(100) == 0
  for item in items[early..] { summary.feed(item, 1) }
  marks = summary.into_marks()
  expect marks.size == 100 and marks.all(is_exact)
}

test "the gaps stay small when the capacity is cut partway" {
  order = each(Order.all)
  cut_at = each(5000, 19_999)
  var summary = Summary<Int>.new(10_000)
  for at, item in arranged(order, 20_000) {
    if at == cut_at { _ = summary.shrink_to(400) }
    summary.feed(item, 1)
  }

  // These are the limits for a capacity that was 400 all along.
  marks = summary.into_marks()
  limit = if order is :converging { 1500 } else { 250 }
  for i in 1..marks.size { expect gap(marks[i - 1], marks[i]) <= limit }
}
