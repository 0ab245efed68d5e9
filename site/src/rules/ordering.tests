import ./examples { bought, dollars, unit_amount }

fn flour_order(cases: Ratio) -> Order {
  flour = Item.ingredient(bought("flour", unit_amount(10, :kg), 100.00))
  order_for(flour, dollars(100), Need { count: cases })
}

test "exactly two cases are two to order, and a gram more makes three" {
  expect flour_order(Ratio.whole(2))
    == Order { untrimmed: Ratio.whole(20), unit: :kg, packs: Ratio.whole(2), cost: dollars(200) }
  expect flour_order(Ratio(20_001, 10_000)).packs == Ratio.whole(3)
}

test "less than a kilo is given in grams" {
  expect flour_order(Ratio(1, 10)).unit == :kg
  expect flour_order(Ratio(9, 100))
    == Order { untrimmed: Ratio.whole(900), unit: :g, packs: Ratio.whole(1), cost: dollars(9) }
}
