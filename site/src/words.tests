import ./rules/examples

test "money is written to the cent, and a trace isn't called nothing" {
  expect money(Ratio(1_234_567_895, 1000)) == "$1,234,567.90"
  expect money(Ratio(1, 1000)) == "<$0.01"
  expect money(Ratio.whole(0)) == "$0.00"
}

test "an incomplete cost is marked" {
  expect cost(Cost { known: Ratio(3, 2), is_complete: true }) == "$1.50"
  expect cost(Cost { known: Ratio(3, 2), is_complete: false }) == "$1.50+"
  expect cost(Cost { known: Ratio.whole(0), is_complete: false }) == "$?"
}

test "numbers have three figures, and no idle zeros" {
  values = [
    Ratio.whole(1200), Ratio(200, 3), Ratio.whole(10), Ratio(1, 2), Ratio(1, 3000), Ratio.whole(0),
  ]
  expect values.map(number) == ["1,200", "66.7", "10", "0.5", "0.000333", "0"]
}

test "a unit is named for what it counts" {
  leeks = Item.ingredient(examples.bought("leeks", examples.unit_amount(1, :kg), none))
  pie = examples.dish("pie", 6, [])
  expect amount_of(leeks, Ratio.whole(2), none) == "2 cases"
  expect amount_of(leeks, Ratio.whole(2), :standard(:piece)) == "2 pieces"
  expect amount_of(leeks, Ratio(3, 2), :standard(:cup)) == "1.5 cups"
  expect amount_of(pie, Ratio(1, 2), none) == "0.5 batch"
  expect amount_of(pie, Ratio.whole(2), :standard(:piece)) == "2 portions"
}
