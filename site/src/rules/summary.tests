import ./examples { bought, dollars, unit_amount }
import ./items { Ingredient }

test "a dish is priced by the portion, and its menu price is held to the target" {
  dish = Dish { portions: 4, target_margin: 75 }
  expect summarize(dish, dollars(12))
    == DishSummary { portion: dollars(3), suggested: 12.00, standing: :unpriced }
  expect summarize(Dish { ..dish, menu_price: 12.00 }, dollars(12)).standing == :on_target

  short = summarize(Dish { ..dish, menu_price: 11.99 }, dollars(12))
  expect short.standing == :under_target and short.margin == 74.9
}

test "a unit cost allows for trim" {
  trout = Ingredient { ..bought("trout", unit_amount(80, :oz), none), trim: 40 }
  expect unit_cost(:ingredient(trout), dollars(30)) == (dollars(10), :lb)
}

test "a plate that's given away has a price and misses its target, but has no margin" {
  free = summarize(Dish { portions: 4, menu_price: 0.00 }, dollars(12))
  expect free.standing == :under_target and free.margin is none
}

test "a unit cost is by the kilo, pound, liter, cup or piece, to suit how it's bought" {
  cases: [(Int, Unit, Int, Unit)] = [
    (500, :g, 48, :kg), (2, :kg, 12, :kg), (8, :oz, 48, :lb), (3, :lb, 8, :lb),
    (750, :ml, 32, :liter), (4, :liter, 6, :liter), (1, :quart, 6, :cup), (4, :fl_oz, 48, :cup),
    (1, :dozen, 2, :piece),
  ]
  for (size, unit, cost, per) in cases {
    item = Item.ingredient(bought("a", unit_amount(size, unit), 24.00))
    expect unit_cost(item, dollars(24)) == (dollars(cost), per)
  }
}
