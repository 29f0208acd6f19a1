fn batch_of(pairs: [(Int, Int)]) -> Batch<Int> {
  var batch: Batch<Int> = :plain([])
  for (item, weight) in pairs { batch.push(item, weight) }
  expect batch.size() == pairs.size
  batch
}

test "a batch stores no weights while every item weighs 1" {
  (items, weights) = batch_of([(30, 1), (10, 1)]).into_sorted()
  expect items == [10, 30] and weights.is_empty()
}

test "each weight stays with its item, and those before the first weigh 1" {
  (items, weights) = batch_of([(30, 1), (40, 7), (10, 1), (20, 5)]).into_sorted()
  expect items == [10, 20, 30, 40] and weights == [1, 5, 1, 7]
}

expect batch_of([(1, 1), (2, 1)]).mean_weight(10) == 1
expect batch_of([(1, 1), (2, 4), (3, 1000)]).mean_weight(10) == 5
