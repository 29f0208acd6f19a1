import ./marks { merge }

// These could come from [10, 10, 15, 20, 20, 20, 25, 30].
fn sample_marks() -> List<Mark<Int>> {
  [
    Mark { item: 10, earliest: 0, latest: 0, copies: 2 },
    Mark { item: 20, earliest: 2, latest: 3, copies: 3 },
    Mark { item: 30, earliest: 7, latest: 7, copies: 1 },
  ]
}

test "an uncertain mark settles the positions that its copies cover either way" {
  expect locate(sample_marks(), each(3, 4)) == :settled(20)
}

test "a position that a mark may or may not cover is bracketed by that mark's neighbors" {
  expect locate(sample_marks(), each(2, 5)) == :open(Bracket { low: 10, high: 30, candidates: 5 })
}

expect locate(sample_marks(), 6) == :open(Bracket { low: 20, high: 30, candidates: 2 })

test "a position beyond the marks isn't located" {
  expect locate(sample_marks(), 8) is none
  expect locate(sample_marks()[1..], 0) is none
  expect locate(sample_marks()[..2], 5) is none
}

test "exact marks settle every position" (items: List<u8>) {
  in_order = items.sorted()
  marks = merge<u8>([], 0, in_order, [], proof_only([]))
  for position, item in in_order { expect locate(marks, position) == :settled(item) }
}
