import ../sample
import ../words
import ./amount { Amount }
import ./costing { cost_everything, whole_cost }
import ./examples { count, dish, garlic, kitchen_of, line, measures, unit_amount, written }
import ./holding { Inexact }
import ./items { Line, Pack, Quantity, Recipe, Sauce, Trim }
import ./kitchen { Kitchen }
import ./pricing { Price }
import ./ratio { Ratio }
import ./units { Density, UnitAmount, Unit }

fn amount(typed: Str) -> Amount {
  Amount.parse(typed) else panic("a test's amounts can be read")
}

// One of the bistro's ingredients, in another pack.
fn repacked(id: Id, pack: Pack, size: Str, unit: Unit, price: Price) -> Ingredient {
  bistro = sample.bistro()
  :ingredient(was) = bistro.item(id) else panic("it's an ingredient")
  Ingredient { ..was, pack, contents: UnitAmount { amount: amount(size), unit }, price }
}

fn bistro_buying(id: Id, now: Ingredient) -> Kitchen {
  var bistro = sample.bistro()
  bistro.put(id, :ingredient(now))
  bistro
}

fn asked_about(kitchen: Kitchen, id: Id, now: Item) -> List<Use> {
  questioned(kitchen.items, id, kitchen.item(id), now)
}

fn packs_of(id: Id, typed: Str) -> Line {
  Line { id: typed, item: id, quantity: Quantity { amount: amount(typed), unit: none } }
}

test "a line gets what was left after trimming, so no cost moves" {
  bistro = bistro_buying("thyme", repacked("thyme", :bag, "1", :lb, 36.00))
  expect written(bistro, "veal-stock", only: "thyme") == ["0.325 oz Thyme $1.13"]
  expect words.cost(whole_cost(cost_everything(bistro), "veal-stock")) == "$36.59"

  before = cost_everything(sample.bistro())
  for id, cost in cost_everything(bistro) { expect id == "thyme" or cost == whole_cost(before, id) }
}

test "it's the old trim that counts" {
  picked = Ingredient { ..repacked("thyme", :bag, "1", :lb, 36.00), trim: 0 }
  expect written(bistro_buying("thyme", picked), "veal-stock", only: "thyme")
    == ["0.325 oz Thyme $0.73"]
}

test "pieces lose nothing to trimming" {
  var bistro = sample.bistro()
  lines = bistro.item("coq-au-vin").lines() + [packs_of("eggs", "1/2")]
  bistro.put("coq-au-vin", dish("Coq au vin", 6, lines))
  expect written(bistro, "coq-au-vin", only: "eggs") == ["½ case Eggs $26.10"]

  bistro.put("eggs", :ingredient(repacked("eggs", :carton, "30", :piece, 8.70)))
  expect written(bistro, "coq-au-vin", only: "eggs") == ["7.5 dozen Eggs $26.10"]
  expect written(bistro, "aioli", only: "eggs") == ["3 pieces Eggs $0.87"]
}

test "a pack that holds just as much keeps the count" {
  bistro = bistro_buying("red-wine", repacked("red-wine", :jug, "0.75", :liter, 9.00))
  expect written(bistro, "coq-au-vin", only: "red-wine") == ["1 jug Red wine $9.00"]
}

test "750 g is as much as 750 ml only by a stated conversion" {
  var boxed = repacked("red-wine", :box, "750", :g, 9.00)
  expect written(bistro_buying("red-wine", boxed), "coq-au-vin", only: "red-wine")
    == ["750 ml Red wine $?"]

  boxed.conversions.density = Density {
    volume: unit_amount(1, :liter),
    weight: unit_amount(1, :kg),
  }

  expect written(bistro_buying("red-wine", boxed), "coq-au-vin", only: "red-wine")
    == ["1 box Red wine $9.00"]
}

test "an ounce of picked leaves isn't as much as an ounce on the stalk, but a piece is a piece" {
  picked = Ingredient { ..repacked("thyme", :tub, "1", :oz, 4.00), trim: 0 }
  expect written(bistro_buying("thyme", picked), "veal-stock", only: "thyme")
    == ["0.325 oz Thyme $1.30"]

  var bistro = sample.bistro()
  bistro.put("flan", dish("Flan", 1, [packs_of("eggs", "1/2")]))
  bistro.put("eggs", :ingredient(Ingredient {
    ..repacked("eggs", :box, "180", :piece, 52.20),
    trim: 0,
  }))

  expect written(bistro, "flan", only: "eggs") == ["½ box Eggs $26.10"]
}

test "a count follows a new size of the same kind of pack only if the counts are kept" {
  magnum = repacked("red-wine", :bottle, "1500", :ml, 16.00)
  expect written(bistro_buying("red-wine", magnum), "coq-au-vin", only: "red-wine")
    == ["750 ml Red wine $8.00"]

  var bistro = sample.bistro()
  listed = asked_about(bistro, "red-wine", :ingredient(magnum))
  bistro.put_keeping_counts("red-wine", :ingredient(magnum), Set.of(listed))
  expect written(bistro, "coq-au-vin", only: "red-wine") == ["1 bottle Red wine $16.00"]
}

test "a size is the same by the conversion that's saved with it, or else by the one before" {
  (before, after, asks): (Int?, Int?, Bool) = each(
    (none, none, true),
    (none, 1000, false),
    (1000, 1000, false),
    (1000, none, false),
    (500, 1000, false),
    (1000, 500, true),
    (500, none, true),
  )
  bistro = bistro_buying("red-wine", wine_of_750(:ml, before))
  expect asked_about(bistro, "red-wine", :ingredient(wine_of_750(:g, after))).is_empty() != asks
  expect asked_about(bistro, "red-wine", :ingredient(wine_of_750(:ml, after))).is_empty()
}

fn wine_of_750(unit: Unit, grams_in_a_liter: Int?) -> Ingredient {
  var wine = repacked("red-wine", :bottle, "750", unit, 9.00)
  if grams_in_a_liter is some(grams) {
    wine.conversions.density = Density {
      volume: unit_amount(1, :liter),
      weight: unit_amount(grams, :g),
    }
  }

  wine
}

test "batches and portions stay as they're written" {
  var bistro = sample.bistro()
  feast = dish("Feast", 1, [line(1, none, "coq-au-vin"), line(2, :piece, "coq-au-vin")])
  bistro.put("feast", feast)
  bistro.put("coq-au-vin", dish("Coq au vin", 12, bistro.item("coq-au-vin").lines()))
  bistro.put("red-wine", :ingredient(repacked("red-wine", :case, "9", :liter, 96.00)))
  expect bistro.item("feast") == feast
}

test "every count of the old pack is rewritten, once, and no other ingredient's" {
  var bistro = sample.bistro()
  lines = [packs_of("red-wine", "1/7"), packs_of("white-wine", "1"), packs_of("red-wine", "2")]
  bistro.put("punch", dish("Punch", 1, lines))
  bistro.put("red-wine", :ingredient(repacked("red-wine", :case, "9", :liter, 96.00)))
  bistro.put("red-wine", :ingredient(repacked("red-wine", :box, "3", :liter, 42.00)))
  expect written(bistro, "punch", only: "red-wine")
    == ["107 1/7 ml Red wine $1.50", "1500 ml Red wine $21.00"]
  expect written(bistro, "punch", only: "white-wine") == ["1 bottle White wine $8.25"]
}

test "an amount that can't be kept exactly refuses the whole change" {
  var bistro = sample.bistro()
  bistro.put("tea", dish("Tea", 1, [packs_of("thyme", "0.00001"), packs_of("red-wine", "2000")]))
  before = copy bistro

  thyme = Item.ingredient(repacked("thyme", :bag, "1", :lb, 36.00))
  wine = Item.ingredient(repacked("red-wine", :case, "9", :liter, 96.00))
  expect bistro.put("thyme", thyme) fails Inexact { recipe_name: "Tea", counted: "bunch" }
  expect bistro.put("red-wine", wine) fails Inexact { recipe_name: "Tea", counted: "bottle" }
  expect bistro == before
}

type Small = Int where 1 <= it <= 99

test "an everyday count is never refused, and costs the same from a larger pack at the same rate" (
  top: Small,
  bottom: Small,
  size: Small,
  unit: Unit,
  trim: Trim,
  times: Small,
) {
  was = Ingredient { name: "a", pack: :bag, contents: unit_amount(size, unit), price: 1.00, trim }
  now = Ingredient {
    ..was,
    pack: :sack,
    contents: unit_amount(size * times, unit),
    price: Price.units(100 * times),
  }

  quantity = Quantity { amount: Amount { top, bottom }, unit: none }
  var kitchen =
    kitchen_of([:ingredient(was), dish("b", 1, [Line { id: "a", item: "a", quantity }])])
  kitchen.put("a", :ingredient(now))
  expect whole_cost(cost_everything(kitchen), "b").known == quantity.amount.ratio()
}

fn soup_with_garlic() -> Kitchen {
  lines = [count(6, "clove", "garlic"), count(2, "head", "garlic"), line(1, none, "garlic")]
  kitchen_of([:ingredient(garlic()), dish("soup", 1, lines)])
}

test "a measure is asked about just when it's switched, or isn't the same size in the same kind" {
  clove = garlic().measures["clove"]
  (changed, asks) = each(
    (OwnMeasure { ..clove, name: "tooth", plural: "teeth" }, false),
    (OwnMeasure { ..clove, size: UnitAmount { amount: amount("0.004"), unit: :kg } }, false),
    (OwnMeasure { ..clove, size: unit_amount(5, :g) }, true),
    (OwnMeasure { ..clove, size: unit_amount(4, :ml) }, true),
    (OwnMeasure { ..clove, is_as_bought: true }, true),
  )
  var now = garlic(), kitchen = soup_with_garlic()
  now.measures["clove"] = changed
  now.conversions.density = Density { volume: unit_amount(1, :ml), weight: unit_amount(1, :g) }
  expect asked_about(kitchen, "garlic", :ingredient(now)).map(use => use.line.id)
    == if asks { ["clove"] } else { [] }

  kitchen.put("garlic", :ingredient(now))
  expected = if asks { line(24, :g, "garlic") } else { count(6, "clove", "garlic") }
  expect kitchen.item("soup").lines()[0].quantity == expected.quantity
}

test "an answer keeps only the counts that it lists, and never one of something that has gone" {
  var now = Ingredient { ..garlic(), pack: :case, contents: unit_amount(2, :kg), price: 20.00 }
  now.measures["clove"].size = unit_amount(5, :g)
  if each(true, false) {
    now.measures["head"].size = unit_amount(60, :g)
  } else {
    _ = now.measures.swap_remove("head")
  }

  var kitchen = soup_with_garlic()
  lines = copy kitchen.item("soup").lines()
  head = if now.measures.has("head") { count(3, "head", "garlic") } else { lines[1] }
  kept = [lines[0], head, lines[2]].map(it => Use { recipe: "soup", line: it })
  kitchen.put_keeping_counts("garlic", :ingredient(now), Set.of(kept))
  expect written(kitchen, "soup", only: "garlic")
    == ["6 cloves garlic $0.38", "80 g garlic $1.00", "0.8 kg garlic $10.00"]
}

test "removing a measure moves no cost, and leaves what the old trim did" (
  number: Small,
  size: Small,
  unit: Unit,
  trim: Trim,
  is_as_bought: Bool,
  is_sauce: Bool,
) {
  own = measures([OwnMeasure { name: "scoop", size: unit_amount(size, unit), is_as_bought }])
  bought = Ingredient { name: "a", pack: :bag, contents: unit_amount(7, unit), price: 3.00, trim }
  sauce = Sauce { makes: unit_amount(7, unit) }
  (was, now): (Item, Item) = if is_sauce {
    made = Recipe { name: "a", role: :sauce(sauce), lines: [line(1, none, "garlic")] }
    (:recipe(Recipe { ..made, role: :sauce(Sauce { ..sauce, measures: own }) }), :recipe(made))
  } else {
    (:ingredient(Ingredient { ..bought, measures: own }), :ingredient(bought))
  }

  above = [dish("b", 3, [count(number, "scoop", "a")]), dish("c", 1, [line(2, :piece, "b")])]
  var kitchen = kitchen_of([Item.ingredient(garlic()), was] + above)
  before = cost_everything(kitchen)
  kitchen.put("a", now)
  expect cost_everything(kitchen) == before

  left = if is_as_bought and not is_sauce and unit.kind != :count { 100 - trim } else { 100 }
  held = kitchen.item("b").lines()[0].quantity
  expect held.unit == :standard(unit) and held.amount.ratio() == Ratio(number * size * left, 100)
}
