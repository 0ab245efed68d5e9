import ./rules/examples { bought, count, dish, garlic, kitchen_of, line, unit_amount }
import ./sample

fn unfolded(kitchen: Kitchen, id: Str) -> List<Row> {
  lines = kitchen.item(id).lines()
  unfold(kitchen, costing.cost_everything(kitchen), lines, Set.of(all_branches(kitchen, lines)))
}

fn every_row(rows: [Row]) -> List<Row> { rows.flat_map(row => [row] + every_row(row.children)) }

test "Unfold all opens every line of every recipe, and each row has an id of its own" {
  bistro = sample.bistro()
  for id, _ in bistro.items {
    rows = every_row(unfolded(bistro, id))
    expect rows.all(row => row.children.is_empty() == (row.sort is :step | :gap))
    expect Set.of(rows.map(row => row.id)).size == rows.size
  }
}

test "Unfold all stops short of a vast tree, and what stays folded still has its cost" {
  var all: List<Item> = [:ingredient(bought("0", unit_amount(1, :kg), 1.00))]
  for level in 1..=30 {
    below = line(1, none, "{level - 1}")
    all.push(dish("{level}", 1, [below, Line { ..below, id: "again" }]))
  }

  rows = every_row(unfolded(kitchen_of(all), "30"))
  expect rows.count(row => not row.children.is_empty()) == 300

  var total = Ratio.whole(0)
  for row in rows {
    if row.children.is_empty() and row.cost is some(cost) { total = total.plus(cost.known) }
  }

  expect total == Ratio.whole(Int(2).pow(30))
}

test "a count's working starts with what it comes to, and is scaled in its own measure" {
  paste = dish("paste", 4, [count(6, "clove", "garlic"), count(2, "head", "garlic")])
  kitchen = kitchen_of([:ingredient(garlic()), paste, dish("soup", 1, [line(1, :piece, "paste")])])
  expect every_row(unfolded(kitchen, "soup"))[2..].map(row => "{row.quantity} {row.label}") == [
    "1.5 cloves garlic",
    "6 g as 1 clove = 4 g",
    "7.5 g before 20% is trimmed away",
    "0.0075 bag of 1 kg, at $10.00 a bag",
    "0.5 head garlic",
    "25 g as 1 head = 50 g, as bought",
    "0.025 bag of 1 kg, at $10.00 a bag",
  ]
}
