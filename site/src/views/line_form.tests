import test_tabs { css, open_tab }

with test_tabs

test "a line's amount and unit are changed, with the cost shown first" {
  tab = open_tab("/recipes/steak-frites")
  tab.click("Change Parsley")
  tab.type("Amount", "0")
  tab.click("Save")
  expect tab.is_visible(drafts.amount_advice)

  tab.type("Amount", "1 1/2")
  tab.type("Unit", "piece")
  expect tab.is_visible("It comes by weight, so this unit will need a conversion.")
  tab.type("Unit", "bunch")
  expect tab.is_visible("That comes to $1.80")
  tab.click("Save")
  expect tab.texts(css(".entry"))[5..] == ["1½ bunches Parsley $1.80"]
  expect tab.texts(css(".total b")) == ["$44.42"]
}

test "a line is removed, and Undo puts it back" {
  tab = open_tab("/recipes/steak-frites")
  tab.click("Change Butter")
  tab.click("Remove line")
  expect tab.texts(css(".total b")) == ["$42.32"]
  tab.click("Undo")
  expect tab.texts(css(".entry"))[4] == "4 tbsp Butter $0.55"
}
