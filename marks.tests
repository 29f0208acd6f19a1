import ./helpers { expect_true_marks }

test "one batch gets exact marks, with its duplicates folded together" {
  expect merge<Int>([], 0, [3, 3, 7], [], proof_only([])) == [
    Mark { item: 3, earliest: 0, latest: 0, copies: 2 },
    Mark { item: 7, earliest: 2, latest: 2, copies: 1 },
  ]
}

test "a new item is as uncertain as the gap that it lands in" {
  var marks = merge<Int>([], 0, [10, 20, 30, 40], [], proof_only([]))
  marks.remove_range(1, 3)
  expect merge(marks, 4, [25], [], proof_only([10, 20, 30, 40])) == [
    Mark { item: 10, earliest: 0, latest: 0, copies: 1 },
    Mark { item: 25, earliest: 1, latest: 3, copies: 1 },
    Mark { item: 40, earliest: 4, latest: 4, copies: 1 },
  ]
}

test "marks stay true, whichever are dropped between batches" (steps: List<(List<u8>, u8)>) {
  var marks = List<Mark<Int>>(), seen = List<Int>()
  for (bytes, dropped) in steps {
    batch = bytes.map(byte => Int(byte) % 16).sorted()
    marks = merge(marks, seen.size, batch, [], proof_only(seen))
    seen.extend(batch)
    expect_true_marks(marks, seen)
    marks.retain(mark => (dropped >> (mark.item % 8)) & 1 == 0)
  }
}

test "an item's weight is its number of copies, and moves the marks above it" {
  marks = merge<Int>([], 0, [10, 30], [], proof_only([]))
  expect merge(marks, 2, [10, 20, 20], [2, 500, 1], proof_only([10, 30])) == [
    Mark { item: 10, earliest: 0, latest: 0, copies: 3 },
    Mark { item: 20, earliest: 3, latest: 3, copies: 501 },
    Mark { item: 30, earliest: 504, latest: 504, copies: 1 },
  ]
}

test "weighted items get the marks of their copies" (steps: List<(List<(u8, u8)>, u8)>) {
  var marks = List<Mark<Int>>(), seen = List<Int>()
  for (bytes, dropped) in steps {
    pairs = bytes.map(((item, weight)) => (Int(item) % 16, 1 + Int(weight) % 5)).sorted()
    copies = pairs.flat_map(((item, weight)) => List.filled(weight, item))
    expected = merge(marks, seen.size, copies, [], proof_only(seen))
    weights = pairs.map(pair => Weight(pair.1))
    marks = merge(marks, seen.size, pairs.map(pair => pair.0), weights, proof_only(seen))
    expect marks == expected
    seen.extend(copies)
    marks.retain(mark => (dropped >> (mark.item % 8)) & 1 == 0)
  }
}
