expect Rank.smallest(1).position(5) == 0
expect Rank.smallest(5).position(5) == 4
expect Rank.smallest(6).position(5) is none
expect Rank.largest(1).position(5) == 4
expect Rank.largest(5).position(5) == 0
expect Rank.largest(6).position(5) is none

test "the two medians differ only when the count is even" {
  expect Rank.low_median.position(5) == 2 and Rank.high_median.position(5) == 2
  expect Rank.low_median.position(6) == 2 and Rank.high_median.position(6) == 3
}

test "an empty stream has no ranks" {
  rank: Rank = each(:smallest(1), :largest(1), :low_median, :high_median, :quantile(0, 1))
  expect rank.position(0) is none
}

test "a quantile is the first item that covers its share" {
  for count in 1..30 {
    for part in 0..=12 {
      var covered = 1
      while covered * 12 < count * part { covered += 1 }
      expect Rank.quantile(part, 12).position(count) == covered - 1
    }
  }
}

test "a quantile of huge numbers doesn't overflow" {
  whole = Int.max_value()
  expect Rank.quantile(whole - 1, whole).position(1 << 56) == (1 << 56) - 1
}

test "a rank that no stream has isn't valid" {
  rank: Rank = each(:smallest(0), :largest(-1), :quantile(-1, 2), :quantile(3, 2), :quantile(0, 0))
  expect not rank.is_valid()
}

test "an impossible rank has no position" {
  rank: Rank = each(:smallest(0), :largest(-1), :quantile(-1, 2), :quantile(3, 2), :quantile(1, 0))
  expect rank.position(each(0, 10)) is none
}
