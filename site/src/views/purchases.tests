import test_tabs { css, open_tab }

with test_tabs

test "a banquet's purchases count trim, and gather what comes by several sauces" {
  tab = open_tab("/recipes/steak-frites")
  tab.click("Raw purchases")
  tab.type("Portions to cook", "40")
  expect tab.texts(css("tbody tr"))[..4] == [
    "Hanger steak 24.4 lb 3 cases $339.02",
    "Potatoes 36.7 lb 1 sack $22.78",
    "Red wine 1,739 ml 3 bottles $20.87",
    "Veal bones 7.91 lb 1 case $17.80",
  ]
  expect tab.texts(css("tbody tr")).has("Eggs 6 pieces 1 case $1.74")
  expect tab.texts(css(".total b")) == ["$428.72"]
}

test "an amount that can't be converted is listed as unknown" {
  tab = open_tab("/recipes/honey-madeleines")
  tab.click("Raw purchases")
  expect tab.texts(css("tbody tr")).last() == "Honey ? ? $?"
}
