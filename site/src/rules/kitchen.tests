import json
import ./amount { Amount }
import ./examples { bought, count, dish, garlic, kitchen_of, line, sauce, unit_amount }
import ./items { Dish, Ingredient, Line, Quantity, Recipe }
import ./units { Conversions, Density, Unit }

fn using(name: Str, used: [Text]) -> Item { dish(name, 1, used.map(id => line(1, none, id))) }

test "a recipe can't use itself, directly or through others" {
  var kitchen = kitchen_of([using("a", ["b"]), using("b", ["c"]), using("c", [])])
  expect kitchen.put("c", using("c", ["c"])) fails :looped(["c", "c"])
  expect kitchen.put("c", using("c", ["b"])) fails :looped(["b", "c", "b"])
  expect kitchen.put("c", using("c", ["a"])) fails :looped(["a", "b", "c", "a"])

  kitchen.put("b", using("b", []))
  kitchen.put("c", using("c", ["a"]))
  expect kitchen.users_of("b") == Set.of(["a", "c"])
}

test "a new recipe can't use itself, or what isn't there" {
  var kitchen = kitchen_of([using("a", [])])
  expect kitchen.put("b", using("b", ["a", "b"])) fails :looped(["b", "b"])
  expect kitchen.put("b", using("b", ["a", "gone"])) fails :missing("gone")
  expect kitchen.put("b", using("b", ["a", "a"])) succeeds
}

test "what's in use can't be removed" {
  var kitchen = kitchen_of([using("a", ["b"]), using("b", [])])
  expect kitchen.remove("b") fails :missing("b")
  kitchen.remove("a")
  kitchen.remove("b")
}

test "a saved kitchen reads back, unless it has a loop" {
  kitchen = kitchen_of([using("a", ["b"]), using("b", [])])
  saved = json.encode(kitchen)
  expect json.try_decode<Kitchen>(saved) == kitchen
  expect json.try_decode<Kitchen>(saved.replace(`"item":"b"`, `"item":"a"`)) is none
}

type Name = a | b | c | d | e

// The slow and obvious way. With five recipes, no path needs more than five steps.
fn reaches(links: [(Name, Name)], from: Name, to: Name, steps: Int = 5) -> Bool {
  steps > 0
    and Name.all.any(
      next => links.has((from, next)) and (next == to or reaches(links, next, to, steps: steps - 1))
    )
}

test "just the lines that would close a loop are refused" (tried: List<(Name, Name)>) {
  var kitchen = kitchen_of(Name.all.map(name => using(name.name, [])))
  var links = List<(Name, Name)>()
  for (user, used) in tried {
    longer = dish(user.name, 1, kitchen.item(user.name).lines() + [line(1, none, used.name)])
    if user == used or reaches(links, used, user) {
      expect kitchen.put(user.name, longer) fails :looped(_)
    } else {
      kitchen.put(user.name, longer)
      links.push((user, used))
    }
  }

  for used in Name.all {
    users = kitchen.users_of(used.name)
    for user in Name.all { expect users.has(user.name) == reaches(links, user, used) }
  }
}

test "what two sauces share is listed once, after both, in whatever order they were entered" {
  var all = [
    using("c", ["d"]),
    using("a", ["d", "b"]),
    using("d", []),
    using("b", ["c"]),
    using("e", ["d"]),
  ]
  if each(false, true) { all.reverse() }
  kitchen = kitchen_of(all)
  expect kitchen.top_down("a") == ["a", "b", "c", "d"]
  expect kitchen.top_down("gone").is_empty() and kitchen.users_of("gone").is_empty()
}

test "a saved recipe whose lines can't be told apart isn't read" {
  saved = json.encode(kitchen_of([using("a", ["b", "c"]), using("b", []), using("c", [])]))
  expect json.try_decode<Kitchen>(saved.replace(`"id":"c"`, `"id":"b"`)) is none
}

const first_backup: Str = embed "first_backup.json"

test "a backup from the first version reads as it was written" {
  density = Density { volume: unit_amount(1, :cup), weight: unit_amount(160, :g) }
  conversions = Conversions { density, piece_weight: unit_amount(250, :g) }
  half = Quantity { amount: Amount { top: 5, bottom: 10 }, unit: none }
  soup = Dish { portions: 8, target_margin: 75, rounding: :ninety_five, menu_price: 14.95 }
  written = kitchen_of([
    :recipe(Recipe {
      name: "soup",
      role: :dish(soup),
      lines: [Line { id: "1", item: "stock", quantity: half }],
    }),
    sauce("stock", unit_amount(8, :quart), [line(4, :piece, "onions"), line(2, :gallon, "water")]),
    :ingredient(Ingredient {
      ..bought("onions", unit_amount(25, :lb), 19.50),
      trim: 12,
      conversions,
    }),
    :ingredient(bought("water", unit_amount(1, :liter), none)),
  ])
  expect json.try_decode<Kitchen>(first_backup) == written
}

test "a recipe whose lines can't be told apart doesn't cost the cook her whole kitchen" {
  var kitchen = kitchen_of([using("b", [])])
  twice = [line(1, none, "b"), line(2, none, "b")]
  recipe = Recipe { name: "a", role: :dish(Dish { portions: 1 }), lines: twice }
  expect kitchen.put("a", :recipe(recipe)) fails :repeated_line
  expect json.try_decode<Kitchen>(json.encode(kitchen)) == kitchen
}

test "a line that was saved before there were measures keeps its unit, and is saved the same way" {
  names = "g kg oz lb tsp tbsp fl_oz cup pint quart gallon ml liter piece dozen".words().list()
  for at, unit in Unit.all {
    saved = `{"amount":{"top":3,"bottom":1},"unit":"?"}`.replace("?", names[at])
    kitchen = kitchen_of([using("b", []), dish("a", 1, [line(3, unit, "b")])])
    expect json.encode(kitchen).contains(saved)
    expect json.try_decode<Kitchen>(json.encode(kitchen)) == kitchen
  }
}

test "no line can count a measure that its item doesn't have, even in a file" {
  var kitchen = kitchen_of([:ingredient(garlic()), dish("soup", 1, [count(6, "clove", "garlic")])])
  expect kitchen.put("a", dish("a", 1, [count(1, "sprig", "garlic")])) fails :missing_measure
  expect kitchen.put("a", dish("a", 1, [count(1, "clove", "soup")])) fails :missing_measure

  saved = json.encode(kitchen)
  expect json.try_decode<Kitchen>(saved) == kitchen
  expect json.try_decode<Kitchen>(saved.replace(`"clove":`, `"other":`)) is none
}
