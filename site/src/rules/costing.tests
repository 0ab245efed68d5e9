import ./examples { bought, count, dish, garlic, kitchen_of, line, measures, sauce, unit_amount }
import ./items { Line, OwnMeasure }
import ./units { Conversions, Density }

fn cents(count: Int) -> Cost { Cost { known: Ratio(count, 100), is_complete: true } }

fn at_least(count: Int) -> Cost { Cost { ..cents(count), is_complete: false } }

fn cost_of(lines: List<Line>, others: List<Item>) -> Cost {
  whole_cost(cost_everything(kitchen_of(others + [dish("dish", 1, lines)])), "dish")
}

fn onions() -> Item {
  :ingredient(Ingredient {
    ..bought("onions", unit_amount(10, :kg), 20.00),
    trim: 20,
    conversions: Conversions {
      density: Density { volume: unit_amount(1, :cup), weight: unit_amount(160, :g) },
      piece_weight: unit_amount(250, :g),
    },
  })
}

test "what's weighed or spooned has to be bought with its peel" {
  expect cost_of([line(400, :g, "onions")], [onions()]) == cents(100)
  expect cost_of([line(1, :cup, "onions")], [onions()]) == cents(40)
}

test "whole pieces and packs already have their peel" {
  expect cost_of([line(3, :piece, "onions")], [onions()]) == cents(150)
  expect cost_of([line(2, none, "onions")], [onions()]) == cents(4000)
}

test "a sauce costs its share of a batch, at every level" {
  stock = sauce("stock", unit_amount(4, :liter), [line(8, :kg, "onions")])  // $20.00
  gravy = sauce("gravy", unit_amount(1, :cup), [line(800, :ml, "stock")])   // $4.00
  side = dish("side", 4, [line(2, none, "gravy")])                          // $8.00
  lines = [line(2, :tbsp, "gravy"), line(200, :ml, "stock"), line(3, :piece, "side")]
  expect cost_of(lines, [side, gravy, stock, onions()]) == cents(50 + 100 + 600)
}

test "a spoonful with no stated weight makes every recipe above it incomplete" {
  flour = Item.ingredient(bought("flour", unit_amount(1, :kg), 2.00))
  roux = sauce("roux", unit_amount(100, :g), [line(1, :tbsp, "flour"), line(1, :piece, "onions")])
  expect cost_of([line(50, :g, "roux")], [roux, flour, onions()]) == at_least(25)
}

test "a sauce needs its own conversion, and doesn't borrow its ingredients'" {
  jam = sauce("jam", unit_amount(1, :cup), [line(1, :cup, "onions")])
  expect cost_of([line(50, :g, "jam")], [jam, onions()]) == at_least(0)
}

test "a missing price or an unwritten sauce is incomplete, but a price of nothing is a price" {
  cases: [(pricing.Price?, Cost)] = [(none, at_least(0)), (0.00, cents(0))]
  for (price, expected) in cases {
    water = Item.ingredient(bought("water", unit_amount(1, :liter), price))
    expect cost_of([line(1, :cup, "water")], [water]) == expected
  }

  expect cost_of([line(1, :g, "rub")], [sauce("rub", unit_amount(1, :kg), [])]) == at_least(0)
}

test "sauces that share sauces aren't costed over and over" {
  var all: List<Item> = [onions(), dish("0", 1, [line(1, none, "onions")])]
  for level in 1..=40 {
    below = line(1, none, "{level - 1}")
    all.push(dish("{level}", 1, [below, below]))
  }

  expect cost_of([line(1, none, "40")], all) == cents(2000 * Int(2).pow(40))
}

test "a trimmed measure has the trim added, and one that's as bought doesn't" {
  expect cost_of([count(6, "clove", "garlic")], [:ingredient(garlic())]) == cents(30)
  expect cost_of([count(2, "head", "garlic")], [:ingredient(garlic())]) == cents(100)
}

test "a measure in pieces loses nothing either way, and one in cups is converted" {
  :ingredient(plain) = onions() else panic("they're bought")
  is_as_bought = each(false, true)
  measured = Item.ingredient(Ingredient {
    ..plain,
    measures: measures([
      OwnMeasure { name: "net", size: unit_amount(3, :piece), is_as_bought },
      OwnMeasure { name: "scoop", size: unit_amount(2, :cup), is_as_bought },
    ]),
  })

  expect cost_of([count(2, "net", "onions")], [measured]) == cents(300)
  expect cost_of([count(2, "scoop", "onions")], [measured])
    == cents(if is_as_bought { 128 } else { 160 })
}

test "a measure is never a conversion" {
  spoon = OwnMeasure { name: "spoon", size: unit_amount(1, :tsp) }
  minced = Item.ingredient(Ingredient { ..garlic(), measures: measures([spoon]) })
  expect cost_of([count(1, "spoon", "garlic")], [minced]) == at_least(0)
  expect cost_of([line(1, :piece, "garlic")], [:ingredient(garlic())]) == at_least(0)
}
