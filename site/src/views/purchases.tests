import test_tabs { css, open_tab }

with test_tabs

test "a banquet's purchases count trim, and gather what comes by several sauces" {
  tab = open_tab("/recipes/steak-frites")
  tab.click("Raw purchases")
  tab.type("Portions to cook", "40")
  expect tab.texts(css("tbody tr"))[..4] == [
    "Hanger steak 24.4 lb 3 cases $339.02",
    "Potatoes 36.7 lb 1 sack $22.78",
    "Red wine 1,739 ml 3 bottles $20.87",
    "Veal bones 7.91 lb 1 case $17.80",
  ]
  expect tab.texts(css("tbody tr")).has("Eggs 6 pieces 1 case $1.74")
  expect tab.texts(css(".total b")) == ["$428.72"]
}

test "an amount that can't be converted is listed as unknown" {
  tab = open_tab("/recipes/honey-madeleines")
  tab.click("Raw purchases")
  expect tab.texts(css("tbody tr")).last() == "Honey ? ? $?"
}

test "a sauce is scaled by batches, and an amount that's partly known says so" {
  tab = open_tab("/recipes/frites")
  tab.type("Add a line", "1 cup potatoes")
  tab.press("enter")
  tab.click("Raw purchases")
  tab.type("Batches to make", "4")
  expect tab.texts(css("tbody tr"))
    == ["Potatoes at least 55.1 lb at least 2 sacks $34.17+", "Sunflower oil 96 fl oz 1 jug $13.20"]
}

test "an open order follows a new price, and a blank count means one batch" {
  (tab, pantry) = (open_tab("/recipes/steak-frites"), open_tab("/pantry"))
  tab.click("Raw purchases")
  tab.type("Portions to cook", "40")
  pantry.type("Price of Veal bones", "225")
  pantry.press("enter")
  expect tab.texts(css("tbody tr"))[1] == "Veal bones 7.91 lb 1 case $35.60"

  tab.type("Portions to cook", "")
  expect tab.texts(css("tbody tr"))[1] == "Veal bones 12.7 oz 1 case $3.56"
}

test "an order can be for part of a batch" {
  tab = open_tab("/recipes/veal-stock")
  tab.click("Raw purchases")
  tab.type("Batches to make", "3.5")
  expect tab.texts(css("tbody tr"))[0] == "Veal bones 52.5 lb 2 cases $118.13"
  expect tab.texts(css(".total b")) == ["$128.08"]

  tab.type("Batches to make", "1/2")
  expect tab.texts(css("tbody tr"))[0] == "Veal bones 7.5 lb 1 case $16.88"
  expect tab.texts(css(".total b")) == ["$18.30"]
}
