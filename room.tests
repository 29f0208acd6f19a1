import ./helpers { Order, arranged }

// Adds the items, and expects the summary to stay within its room.
fn fill(edit room: Room, edit summary: Summary<Int>, items: [Int]) {
  for item in items {
    if summary.is_full() { _ = room.make_way(edit summary) }
    summary.add(item, 1)
    expect summary.held() <= summary.capacity <= room.most_taken <= room.ceiling
  }
}

test "a summary takes room as it fills, and makes room once it's at the ceiling" {
  var room = Room.new(10), summary = Summary<Int>.new(least_capacity)
  for item in 1..=10 {
    fill(edit room, edit summary, [item])
    expect summary.held() == item and summary.capacity == max(item, least_capacity)
    expect room.most_taken == summary.capacity
  }

  expect room.make_way(edit summary) >= 5 and summary.capacity == 10
}

test "items that just fit a new ceiling are all kept" {
  items = arranged(each(Order.all), 100)
  (ceiling, early) = each((1000, 100), (1000, 60), (60, 60))
  var room = Room.new(ceiling), summary = Summary<Int>.new(least_capacity)
  fill(edit room, edit summary, items[..early])
  expect not room.resize(100) and room.ceiling == 100
  fill(edit room, edit summary, items[early..])
  marks = summary.into_marks()
  expect marks.size == 100 and marks.all(mark => mark.earliest == mark.latest)
}

test "a higher ceiling is no use to a summary that has had to make room" {
  var room = Room.new(10), summary = Summary<Int>.new(least_capacity)
  fill(edit room, edit summary, arranged(:shuffled, 11))
  expect not room.resize(100) and room.ceiling == 100
  fill(edit room, edit summary, arranged(:shuffled, 100))
  expect summary.capacity == 10
}

test "giving room back lowers the ceiling by an eighth or more, and it doesn't rise again" {
  (most, ceiling) = each((79, 70), (70, 70), (20, 20))
  var room = Room.new(80), summary = Summary<Int>.new(least_capacity)
  fill(edit room, edit summary, arranged(:shuffled, 80))
  expect room.resize(most) and room.ceiling == ceiling
  expect not room.resize(1000) and room.ceiling == ceiling
}
