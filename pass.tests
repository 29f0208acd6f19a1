import ./helpers { Order, arranged, between, expect_true_marks }

fn marks_after(take pass: Pass<Int>, items: [Int]) -> List<Mark<Int>> {
  for item in items { pass.add(item) }
  expect pass.totals.item_count() == items.size
  pass.into_marks()
}

test "only the fences and what's inside a bracket are marked" {
  items = arranged(each(Order.all), 100)
  marks = marks_after(Pass.next([between(70, 73), :settled(5), between(71, 75)], [], 15, 1), items)
  expect marks.map(mark => mark.item) == [5, 70, 71, 72, 73, 74, 75]
  expect marks.all(mark => mark.earliest == mark.item and mark.latest == mark.item)
}

fn summary_count(pass: Pass<Int>) -> Int { pass.stretches.count(stretch => stretch is :open(_, _)) }

test "ranks with the same bracket share a summary, and a settled rank needs none" {
  expect summary_count(Pass.next([between(1, 9), between(1, 9), :settled(20)], [], 15, 1)) == 1
}

test "the memory goes to the brackets that are still open" {
  items = arranged(:shuffled, 300)
  alone = marks_after(Pass.next([between(0, 101), :settled(200)], [], 101, 1), items)
  expect alone.size == 103
  halved = marks_after(Pass.next([between(0, 101), between(150, 251)], [], 101, 1), items)
  expect halved.size <= 104
}

test "the marks are true, however the brackets overlap" (bytes: List<u8>, ends: List<(u8, u8)>) {
  items = bytes.map(byte => Int(byte))
  known = ends.map(((a, b)) => if a < b { between(a, b) } else { :settled(Int(a)) })
  expect_true_marks(marks_after(Pass.next(known, [], 10 * known.size, 1), items), items)
  expect_true_marks(marks_after(Pass.first(5), items), items)
}

test "a pivot splits a bracket, and is marked exactly" {
  pass = Pass.next([between(0, 99)], [40], 10, 1)
  expect summary_count(pass) == 2
  marks = marks_after(pass, arranged(:converging, 100))
  expect marks.has(Mark { item: 40, earliest: 40, latest: 40, copies: 1 })
}

test "extra room goes to a bracket that hasn't run out, though another has" {
  var pass = Pass.next([between(0, 101), between(150, 251)], [], 20, 1)
  for item in 0..155 { pass.add(item) }
  pass.resize(1000)
  for item in 155..300 { pass.add(item) }
  marks = pass.into_marks()
  expect marks.count(mark => 0 < mark.item < 101) <= 9
  expect marks.count(mark => 150 < mark.item < 251) == 100
}

test "less memory costs nothing while every summary still fits" {
  var pass = Pass.next([between(0, 101), between(150, 251)], [], 1000, 1)
  for at, item in arranged(each(Order.all), 300) {
    pass.resize(2 * min(at + 13, 101))
    pass.resize(1000)
    pass.add(item)
  }

  expect pass.into_marks().size == 204
}

test "a pass gives back at most an eighth more than it's asked to" (steps: List<(List<u8>, u8)>) {
  var pass = Pass.next([between(0, 101), between(150, 251)], [], 40, 1)
  for (items, spare) in steps {
    for item in items { pass.add(item) }
    (before, most) = (pass.room.ceiling, 12 + Int(spare) % 32)
    pass.resize(2 * (most + 1))
    expect min(most, before - before / 8) <= pass.room.ceiling <= most
    expect pass.held() <= 4 + 2 * (most + 1)
  }
}

expect choose_pivots([between(1, 5), :settled(7), between(8, 12)], [1, 3, 7, 12]) == [3]
