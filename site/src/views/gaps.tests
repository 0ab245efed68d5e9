import test_tabs { css, open_tab }
import ../steps { add_line, reprice }

with test_tabs

test "a missing conversion is explained, and filled in from the card" {
  tab = open_tab("/recipes/honey-madeleines")
  expect tab.texts(css(".gap")) == ["Honey has no stated weight for a spoon or a cup of it."]
  tab.click("Weigh a cup")
  expect tab.is_focused("Weight of that volume")
  tab.type("Weight of that volume", "340")
  tab.press("enter")
  expect tab.count(css(".gap")) == 0 and tab.texts(css("output")) == ["$7.00"]
}

test "a price that's missing three sauces down is named on the dish" {
  tab = open_tab("/pantry")
  reprice(tab, "Thyme", "")
  tab.visit("/recipes/steak-frites")
  expect tab.texts(css(".gap")) == ["Thyme has no price."]
  expect tab.texts(css(".entry"))[1] == "¾ cup Bordelaise house-made $4.22+"
}

test "a missing piece weight and a dish that's weighed each get their own reason" {
  tab = open_tab("/recipes/frites")
  for typed in ["2 pieces potatoes", "100 g onion soup"] { add_line(tab, typed) }

  expect tab.texts(css(".gap")) == [
    "Potatoes has no stated weight for one piece.",
    "Onion soup is a dish, so its line has to count portions.",
  ]
}

test "a piece is weighed from the card, and has no trim added" {
  tab = open_tab("/recipes/frites")
  add_line(tab, "2 pieces potatoes")
  expect tab.texts(css(".entry"))[2..] == ["2 pieces Potatoes $?"]

  tab.click("Weigh a piece")
  expect tab.is_focused("Weight of one piece")
  tab.type("Weight of one piece", "200")
  tab.click("Save")
  expect tab.texts(css(".entry"))[2..] == ["2 pieces Potatoes $0.55"]
  expect tab.texts(css(".figure")).has("Cost per kg $4.13")
}
