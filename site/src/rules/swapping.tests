import ../sample
import ./amount { Amount }
import ./examples { count, dish, garlic, kitchen_of, line, measures, sauce, unit_amount, written }
import ./items { Ingredient, Line, LineUnit, OwnMeasure, Quantity, Recipe, Sauce, Trim }
import ./kitchen { Kitchen }
import ./ratio { Ratio }
import ./units { Unit }

fn swap_of(from: Id, to: Id, recipes: [Id]) -> Swap { Swap { from, to, recipes: Set.of(recipes) } }

test "a count becomes what it held, even if the new item has the same pack and measures" {
  peeled = Ingredient { ..garlic(), name: "peeled", trim: 0, price: 20.00 }
  lines = [
    count(6, "clove", "garlic"),
    line(1, none, "peeled"),
    count(2, "head", "garlic"),
    line(1, none, "garlic"),
    line(3, :piece, "garlic"),
  ]
  var kitchen = kitchen_of([:ingredient(garlic()), :ingredient(peeled), dish("soup", 1, lines)])
  kitchen.swap(swap_of("garlic", "peeled", ["soup"]))
  expect written(kitchen, "soup") == [
    "24 g peeled $0.48",
    "1 bag peeled $20.00",
    "80 g peeled $1.60",
    "0.8 kg peeled $16.00",
    "3 pieces peeled $?",
  ]
}

test "a swap that would put a recipe inside itself is refused, and names it" {
  var bistro = sample.bistro()
  (ticked, recipe_name) = each(("demi-glace", "Demi-glace"), ("bordelaise", "Bordelaise"))
  expect bistro.swap(swap_of("red-wine", "bordelaise", ["coq-au-vin", ticked])) fails WouldLoop {
    recipe_name,
    sauce_name: "Bordelaise",
  }

  expect bistro == sample.bistro()

  // The sauce may have the old item in it, so long as it keeps it.
  bistro.swap(swap_of("red-wine", "bordelaise", ["coq-au-vin"]))
  expect written(bistro, "coq-au-vin")[1].starts_with("750 ml Bordelaise")
}

test "an amount that can't be kept exactly refuses the whole swap, if its recipe is ticked" {
  var bistro = sample.bistro()
  bistro.put("vat", dish("Vat", 1, [line(200_000, none, "veal-stock")]))
  before = copy bistro
  expect bistro.swap(swap_of("veal-stock", "red-wine", ["onion-soup", "vat"])) fails Inexact {
    recipe_name: "Vat",
    counted: "batch",
  }

  expect bistro == before
  expect bistro.swap(swap_of("veal-stock", "red-wine", ["onion-soup"])) succeeds
}

type Small = Int where 1 <= it <= 99
type Counting = standard | whole | trimmed | as_bought

test "a swapped line has what its count held after trimming, by a model in whole numbers" (
  top: Small,
  bottom: Small,
  size: Small,
  unit: Unit,
  trim: Trim,
  counting: Counting,
  is_sauce: Bool,
) {
  scoop = OwnMeasure {
    name: "scoop",
    size: unit_amount(size, unit),
    is_as_bought: counting == :as_bought,
  }

  (whole, own) = (unit_amount(size + 1, unit), measures([scoop]))
  was: Item = if is_sauce {
    :recipe(Recipe { name: "a", role: :sauce(Sauce { makes: whole, measures: own }) })
  } else {
    :ingredient(Ingredient { ..garlic(), name: "a", contents: whole, trim, measures: own })
  }

  left = if is_sauce or unit.kind == :count { 100 } else { 100 - trim }
  (counted, hundredths): (LineUnit?, Int) = match counting {
    :standard => (:standard(unit), 100)
    :whole => (none, (size + 1) * left)
    :trimmed => (:own("scoop"), size * 100)
    :as_bought => (:own("scoop"), size * left)
  }

  quantity = Quantity { amount: Amount { top, bottom }, unit: counted }
  user = dish("b", 1, [Line { id: "1", item: "a", quantity }])
  var kitchen = kitchen_of([was, :ingredient(garlic()), user])
  kitchen.swap(swap_of("a", "garlic", ["b"]))

  now = kitchen.item("b").lines()[0].quantity
  expect now.unit == :standard(unit) and now.amount.ratio() == Ratio(top * hundredths, bottom * 100)
  expect counting != :standard or now == quantity
}

type Name = a | b | c | d | e

// Each sauce makes 2 L, and uses a batch of each of the others that it's linked to.
fn linked(links: [(Name, Name)], swap: Swap? = none) -> Items {
  Map.of(Name.all, name => {
    var lines = List<Line>()
    for at, (user, used) in links {
      if user != name or Int(used) <= Int(user) { continue }
      made = if swap is some(it) and it.recipes.has(user.name) and it.from == used.name {
        line(2, :liter, it.to)
      } else {
        line(1, none, used.name)
      }

      lines.push(Line { ..made, id: "{at}" })
    }

    (Text(name.name), sauce(name.name, unit_amount(2, :liter), lines))
  })
}

test "a swap gives the kitchen that would be typed by hand, or is refused if that has a loop" (
  links: List<(Name, Name)>,
  from: Name,
  to: Name,
  ticked: List<Name>,
) {
  swap = swap_of(from.name, to.name, ticked.map(name => Text(name.name)))
  var kitchen = Kitchen.from_items(linked(links))
  by_hand = Kitchen.from_items(linked(links, swap: swap)) catch _ {
    expect kitchen.swap(swap) fails WouldLoop { .. }
    expect kitchen.items == linked(links)
    return
  }

  kitchen.swap(swap)
  expect kitchen == by_hand
}
