import ./examples { bought, measure }
import ./items { Ingredient }

fn dollars(count: Int) -> Cost { Cost { known: Ratio.whole(count), is_complete: true } }

test "a dish is priced by the portion, and its menu price is held to the target" {
  dish = Dish { portions: 4, target_margin: 75 }
  expect summarize(dish, dollars(12))
    == DishSummary { portion: dollars(3), suggested: 12.00, standing: :unpriced }
  expect summarize(Dish { ..dish, menu_price: 12.00 }, dollars(12)).standing == :on_target

  short = summarize(Dish { ..dish, menu_price: 11.99 }, dollars(12))
  expect short.standing == :under_target and short.margin == 74.9
}

test "a unit cost allows for trim" {
  trout = Ingredient { ..bought("trout", measure(80, :oz), none), trim: 40 }
  expect unit_cost(:ingredient(trout), dollars(30)) == (dollars(10), :lb)
}
