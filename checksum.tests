fn checksum_of(fingerprints: [Fingerprint]) -> Checksum {
  var checksum = Checksum.new()
  for fingerprint in fingerprints { checksum = checksum.plus(fingerprint) }
  checksum
}

// Nearly all of these cancel in a total with many others, and some in a total of squares too.
test "no two choices of three plain numbers have the same checksum" {
  step: i128 = each(1, 100, 1 << 32, 1 << 58, 1 << 64)
  var seen = Set<Checksum>(), choices = 0
  for a in -16..48 {
    for b in a..48 {
      for c in b..48 {
        seen.add(checksum_of([step * a, step * b, step * c]))
        choices += 1
      }
    }
  }

  expect seen.size == choices
}

test "two of a number don't pass for nothing and its double" {
  for n in 1..10_000 { expect checksum_of([n, n]) != checksum_of([0, 2 * n]) }
}

test "an Int isn't taken for the u64 with the same bits" {
  expect checksum_of([-1]) != checksum_of([u64.max_value()])
  expect checksum_of([-1, 1 << 63]) != checksum_of([u64.max_value(), Int.min_value()])
}

test "the sums wrap, and still ignore the order" {
  (least, most) = (i128.min_value(), i128.max_value())
  expect checksum_of([most, most, least]) == checksum_of([least, most, most])
}
