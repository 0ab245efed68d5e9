import test_tabs { css, open_tab }
import ../steps { set_menu_price }

with test_tabs

test "an underpriced dish is brought up to its target" {
  tab = open_tab("/recipes/trout-meuniere")
  expect tab.texts(css(".figure")) == [
    "2 portions $15.70", "Portion cost $7.85", "Target margin 70%", "Margin 64.3%",
    "Food cost 35.7%",
  ]
  expect tab.texts(css("output")) == ["$26.50"] and tab.is_visible("Under target")

  tab.click("Use this price")
  tab.reload()
  expect tab.value("Menu price") == "26.50" and tab.is_disabled("Use this price")
  expect tab.is_visible("70.3%") and tab.is_visible("On target")
}

test "the suggested price follows the target and the rounding" {
  tab = open_tab("/recipes/trout-meuniere")
  tab.type("Target margin", "75")
  expect tab.texts(css("output")) == ["$31.50"]
  tab.type("Round up to", "end in .95")
  expect tab.texts(css("output")) == ["$31.95"]
}

test "a menu price can be typed or cleared, but nonsense leaves it alone" {
  tab = open_tab("/recipes/trout-meuniere")
  for typed in ["5", "-3", "cheap"] {
    set_menu_price(tab, typed)
    expect tab.is_visible("-57.1%")
  }

  set_menu_price(tab, "")
  expect tab.is_visible("No menu price")
}

test "an incomplete dish gets neither a price nor a margin" {
  tab = open_tab("/recipes/honey-madeleines")
  set_menu_price(tab, "9")
  expect tab.texts(css(".figure"))
    == ["4 portions $2.64+", "Portion cost $0.66+", "Target margin 85%"]
  expect tab.count(css("output")) == 0 and tab.is_visible("Incomplete")
}

test "a sauce shows its cost, and where it ends up" {
  tab = open_tab("/recipes/demi-glace")
  expect tab.texts(css(".figure")) == ["Batch of 1 qt $16.56", "Cost per cup $4.14"]
  expect tab.texts(css(".users a")) == ["Bordelaise", "Steak frites", "Coq au vin"]
}

test "a slide of the target is one step to undo" {
  tab = open_tab("/recipes/trout-meuniere")
  for percent in ["71", "72", "73"] { tab.type("Target margin", percent) }
  tab.click("Undo")
  expect tab.value("Target margin") == "70" and tab.is_disabled("Undo")
  tab.click("Redo")
  expect tab.value("Target margin") == "73"
  tab.press("ctrl+z")
  expect tab.value("Target margin") == "70"
}

test "two tabs keep each other's changes, and neither can undo the other's" {
  (first, second) = (open_tab("/recipes/trout-meuniere"), open_tab("/recipes/trout-meuniere"))
  first.type("Target margin", "75")
  second.type("Round up to", "a whole dollar")
  expect first.texts(css("output")) == ["$32.00"] and second.texts(css("output")) == ["$32.00"]
  expect first.is_disabled("Undo")
}
