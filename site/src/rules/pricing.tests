test "a price that meets the target exactly isn't raised" {
  expect suggested_price(Ratio.whole(3), 70, :half_dollar) == 10.00
  expect meets_target(10.00, Ratio.whole(3), 70)
  expect margin_at(10.00, Ratio.whole(3)) == 70.0
}

test "the least bit more takes the price up a step" {
  cost = Ratio(3_000_001, 1_000_000)
  expect suggested_price(cost, 70, :cent) == 10.01
  expect suggested_price(cost, 70, :quarter) == 10.25
  expect suggested_price(cost, 70, :half_dollar) == 10.50
  expect suggested_price(cost, 70, :ninety_five) == 10.95
  expect suggested_price(cost, 70, :dollar) == 11.00
  expect not meets_target(10.00, cost, 70)
  expect margin_at(10.00, cost) == 69.9
}

test "odd plates" {
  expect suggested_price(Ratio(996, 100), 0, :ninety_five) == 10.95
  expect suggested_price(Ratio.whole(0), 70, :dollar) == 0
  expect suggested_price(Ratio.whole(1), 99, :cent) == 100
  expect suggested_price(Ratio.whole(Int.max_value()), 70, :cent) is none
  expect margin_at(2.00, Ratio.whole(3)) == -50.0
  expect margin_at(0, Ratio.whole(3)) is none
}

test "the margin that's shown agrees with the verdict" (cents: u16, mills: u16, target: Margin) {
  (price, cost) = (Dollars.units(Int(cents) + 1), Ratio(mills, 1000))
  shown = margin_at(price, cost) else panic("a price above zero has a margin")
  expect (shown >= Percent(target)) == meets_target(price, cost, target)
}
