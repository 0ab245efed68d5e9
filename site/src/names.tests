import ./rules/examples { bought, kitchen_of, unit_amount }

test "accents decide between plurals, and no other plural is known" {
  (typed, names, first): (Str, List<Str>, Str) = each(
    ("pâté", ["Pâte", "Pâtes", "Pâtés"], "Pâtés"),
    ("pate", ["Pâté", "Pâtés"], "Pâté"),
    ("berry", ["Berries", "Berry jam"], "Berry jam"),
  )
  kitchen = kitchen_of(names.map(name => Item.ingredient(bought(name, unit_amount(6, :kg), none))))
  expect items_called(typed, kitchen).first() == first
}
