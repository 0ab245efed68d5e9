import json
import ./examples { dish, kitchen_of, line }

fn using(name: Str, used: [Text]) -> Item { dish(name, 1, used.map(id => line(1, none, id))) }

test "a recipe can't use itself, directly or through others" {
  var kitchen = kitchen_of([using("a", ["b"]), using("b", ["c"]), using("c", [])])
  expect kitchen.put("c", using("c", ["c"])) fails :looped(["c", "c"])
  expect kitchen.put("c", using("c", ["b"])) fails :looped(["b", "c", "b"])
  expect kitchen.put("c", using("c", ["a"])) fails :looped(["a", "b", "c", "a"])

  kitchen.put("b", using("b", []))
  kitchen.put("c", using("c", ["a"]))
  expect kitchen.users_of("b") == Set.of(["a", "c"])
}

test "what's in use can't be removed" {
  var kitchen = kitchen_of([using("a", ["b"]), using("b", [])])
  expect kitchen.remove("b") fails :missing("b")
  kitchen.remove("a")
  kitchen.remove("b")
}

test "a saved kitchen reads back, unless it has a loop" {
  kitchen = kitchen_of([using("a", ["b"]), using("b", [])])
  saved = json.encode(kitchen)
  expect json.try_decode<Kitchen>(saved) == kitchen
  expect json.try_decode<Kitchen>(saved.replace(`"item":"b"`, `"item":"a"`)) is none
}

type Name = a | b | c | d | e

// The slow and obvious way. With five recipes, no path needs more than five steps.
fn reaches(links: [(Name, Name)], from: Name, to: Name, steps: Int = 5) -> Bool {
  steps > 0
    and Name.all.any(
      next => links.has((from, next)) and (next == to or reaches(links, next, to, steps: steps - 1))
    )
}

test "just the lines that would close a loop are refused" (tried: List<(Name, Name)>) {
  var kitchen = kitchen_of(Name.all.map(name => using(name.name, [])))
  var links = List<(Name, Name)>()
  for (user, used) in tried {
    longer = dish(user.name, 1, kitchen.item(user.name).lines() + [line(1, none, used.name)])
    if user == used or reaches(links, used, user) {
      expect kitchen.put(user.name, longer) fails :looped(_)
    } else {
      kitchen.put(user.name, longer)
      links.push((user, used))
    }
  }

  for used in Name.all {
    users = kitchen.users_of(used.name)
    for user in Name.all { expect users.has(user.name) == reaches(links, user, used) }
  }
}

test "a saved recipe whose lines can't be told apart isn't read" {
  saved = json.encode(kitchen_of([using("a", ["b", "c"]), using("b", []), using("c", [])]))
  expect json.try_decode<Kitchen>(saved.replace(`"id":"c"`, `"id":"b"`)) is none
}
