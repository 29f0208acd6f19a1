test "an item counts once whatever it weighs, and weighs 1 if it isn't given a weight" {
  var totals = Totals.new()
  totals.add(none, none)
  totals.add(0, fingerprint: 7)
  totals.add(500, none)
  expect totals.item_count() == 3 and totals.weight == 501 and totals.given_weight == 500
  expect totals.checksum == Checksum.new().plus(7)
}
