import ./examples { bought, dish, kitchen_of, line, measure, sauce }
import ./items { Ingredient, Trim }
import ./pricing { Dollars }
import ./units { Conversions, Unit }

type Use = (u8, Unit?)
type Entry = buy(Unit, u16?, Trim, Conversions) | simmer(Unit, List<Use>) | plate(List<Use>)

// Each recipe uses some of the items before it.
fn kitchen_from(entries: [Entry]) -> Kitchen {
  var all: List<Item> = [:ingredient(bought("0", measure(3, :lb), 7.00))]
  for entry in entries[..min(entries.size, 12)] {
    name = "{all.size}"
    item = match entry {
      :buy(unit, cents, trim, conversions) => {
        price = cents.map(count => pricing.Price(Dollars.units(count)))
        Item.ingredient(Ingredient { ..bought(name, measure(7, unit), price), trim, conversions })
      }
      :simmer(unit, used) => sauce(name, measure(3, unit), lines_from(used, all.size))
      :plate(used) => dish(name, 4, lines_from(used, all.size))
    }

    all.push(item)
  }

  kitchen_of(all.reversed())
}

fn lines_from(used: [Use], earlier: Int) -> List<Line> {
  used[..min(used.size, 4)].map(
    ((number, unit)) => line(Int(number) + 1, unit, "{Int(number) % earlier}")
  )
}

test "a cost is incomplete just when a reason can be given" (entries: List<Entry>) {
  made = kitchen_from(entries)
  for id, cost in costing.cost_everything(made) {
    expect cost.is_complete == gaps(made, id).is_empty()
  }
}

test "each gap is named once, however deep it is" {
  made = kitchen_of([
    :ingredient(bought("limes", measure(40, :piece), none)),
    sauce("rub", measure(1, :kg), []),
    sauce("salsa", measure(1, :cup), [line(1, :tbsp, "limes"), line(1, :tsp, "limes")]),
    dish("rice", 1, [line(5, :g, "rub")]),
    dish("tacos", 1, [line(1, :tbsp, "salsa"), line(90, :g, "rice")]),
  ])
  expect gaps(made, "tacos") == Set.of([
    Gap { item: "limes", lack: :price },
    Gap { item: "limes", lack: :density },
    Gap { item: "limes", lack: :piece_weight },
    Gap { item: "rub", lack: :lines },
    Gap { item: "rice", lack: :not_by_portion },
  ])
}

test "the raw purchases add up to exactly the recipe's cost" (entries: List<Entry>) {
  made = kitchen_from(entries)
  costs = costing.cost_everything(made)
  for id, cost in costs {
    var total = Ratio.whole(0)
    for raw, need in purchases(made, id, Ratio.whole(1)) {
      total = total.plus(costing.whole_cost(costs, raw).known.times(need.count))
    }

    expect total == cost.known
  }
}
