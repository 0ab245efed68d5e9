import ./examples { bought, dish, kitchen_of, line, sauce, unit_amount }
import ./items { Ingredient, Trim }
import ./pricing { Dollars }
import ./units { Conversions, Unit }

type Use = (u8, Unit?)
type Entry = buy(Unit, u16?, Trim, Conversions) | simmer(Unit, List<Use>) | plate(List<Use>)

// Each recipe uses some of the items before it.
fn kitchen_from(entries: [Entry]) -> Kitchen {
  var all: List<Item> = [:ingredient(bought("0", unit_amount(3, :lb), 7.00))]
  for entry in entries[..min(entries.size, 12)] {
    name = "{all.size}"
    item = match entry {
      :buy(unit, cents, trim, conversions) => {
        price = cents.map(count => pricing.Price(Dollars.units(count)))
        Item.ingredient(Ingredient {
          ..bought(name, unit_amount(7, unit), price),
          trim,
          conversions,
        })
      }
      :simmer(unit, used) => sauce(name, unit_amount(3, unit), lines_from(used, all.size))
      :plate(used) => dish(name, 4, lines_from(used, all.size))
    }

    all.push(item)
  }

  kitchen_of(all.reversed())
}

fn lines_from(used: [Use], earlier: Int) -> List<Line> {
  used[..min(used.size, 4)].map(
    ((number, unit)) => line(Int(number) + 1, unit, "{Int(number) % earlier}")
  )
}

test "a cost is incomplete just when a reason can be given" (entries: List<Entry>) {
  made = kitchen_from(entries)
  for id, cost in costing.cost_everything(made) {
    expect cost.is_complete == gaps(made, id).is_empty()
  }
}

test "each gap is named once, however deep it is" {
  made = kitchen_of([
    :ingredient(bought("limes", unit_amount(40, :piece), none)),
    sauce("rub", unit_amount(1, :kg), []),
    sauce("salsa", unit_amount(1, :cup), [line(1, :tbsp, "limes"), line(1, :tsp, "limes")]),
    dish("rice", 1, [line(5, :g, "rub")]),
    dish("tacos", 1, [line(1, :tbsp, "salsa"), line(90, :g, "rice")]),
  ])
  expect gaps(made, "tacos") == Set.of([
    Gap { item: "limes", lack: :price },
    Gap { item: "limes", lack: :density },
    Gap { item: "limes", lack: :piece_weight },
    Gap { item: "rub", lack: :lines },
    Gap { item: "rice", lack: :not_by_portion },
  ])
}

test "the raw purchases add up to exactly the recipe's cost" (entries: List<Entry>) {
  made = kitchen_from(entries)
  costs = costing.cost_everything(made)
  for id, cost in costs {
    var total = Ratio.whole(0)
    for raw, need in purchases(made, id, Ratio.whole(1)) {
      total = total.plus(costing.whole_cost(costs, raw).known.times(need.count))
    }

    expect total == cost.known
  }
}

test "purchases gather every route, and doubt just what's under a line that can't be converted" {
  made = kitchen_of([
    dish("roast", 1, [line(1, :liter, "stock"), line(3, none, "gravy"), line(5, :g, "glaze")]),
    sauce("gravy", unit_amount(1, :liter), [line(2, :liter, "stock"), line(1, none, "wine")]),
    sauce("glaze", unit_amount(1, :cup), [line(1, none, "syrup")]),
    sauce("syrup", unit_amount(1, :cup), [line(1, none, "wine"), line(1, :kg, "sugar")]),
    sauce("stock", unit_amount(4, :liter), [line(2, :kg, "bones")]),
    :ingredient(Ingredient { ..bought("bones", unit_amount(10, :kg), none), trim: 20 }),
    :ingredient(bought("wine", unit_amount(750, :ml), 9.00)),
    :ingredient(bought("sugar", unit_amount(1, :kg), 2.00)),
    :ingredient(bought("salt", unit_amount(1, :kg), 1.00)),
  ])

  // Two roasts take 14 liters of stock, so 7 kg of bones, or 8.75 kg before they're trimmed.
  expect purchases(made, "roast", Ratio.whole(2)) == Map.of_pairs([
    ("bones", Need { count: Ratio(7, 8) }),
    ("wine", Need { count: Ratio.whole(6), is_complete: false }),
    ("sugar", Need { count: Ratio.whole(0), is_complete: false }),
  ])
}
