import test_tabs { css, open_tab }
import ../steps { add_line, portion_cost, reprice }

with test_tabs

test "a banquet's purchases count trim, and gather what comes by several sauces" {
  tab = open_tab("/recipes/steak-frites")
  tab.click("Raw purchases")
  tab.type("Portions to cook", "40")
  expect tab.texts(css("tbody tr"))[..4] == [
    "Hanger steak 24.4 lb 3 cases $339.02",
    "Potatoes 36.7 lb 1 sack $22.78",
    "Red wine 1,739 ml 3 bottles $20.87",
    "Veal bones 7.91 lb 1 case $17.80",
  ]
  expect tab.texts(css("tbody tr")).has("Eggs 6 pieces 1 case $1.74")
  expect tab.texts(css(".total b")) == ["$428.72"]
}

test "an amount that can't be converted is listed as unknown" {
  tab = open_tab("/recipes/honey-madeleines")
  tab.click("Raw purchases")
  expect tab.texts(css("tbody tr")).last() == "Honey ? ? $?"
}

test "a sauce is scaled by batches, and an amount that's partly known says so" {
  tab = open_tab("/recipes/frites")
  add_line(tab, "1 cup potatoes")
  tab.click("Raw purchases")
  tab.type("Batches to make", "4")
  expect tab.texts(css("tbody tr"))
    == ["Potatoes at least 55.1 lb at least 2 sacks $34.17+", "Sunflower oil 96 fl oz 1 jug $13.20"]
}

test "an open order follows a new price, and a blank count means one batch" {
  (tab, pantry) = (open_tab("/recipes/steak-frites"), open_tab("/pantry"))
  tab.click("Raw purchases")
  tab.type("Portions to cook", "40")
  reprice(pantry, "Veal bones", "225")
  expect tab.texts(css("tbody tr"))[1] == "Veal bones 7.91 lb 1 case $35.60"

  tab.type("Portions to cook", "")
  expect tab.texts(css("tbody tr"))[1] == "Veal bones 12.7 oz 1 case $3.56"
}

test "an order can be for part of a batch" {
  tab = open_tab("/recipes/veal-stock")
  tab.click("Raw purchases")
  tab.type("Batches to make", "3.5")
  expect tab.texts(css("tbody tr"))[0] == "Veal bones 52.5 lb 2 cases $118.13"
  expect tab.texts(css(".total b")) == ["$128.08"]

  tab.type("Batches to make", "1/2")
  expect tab.texts(css("tbody tr"))[0] == "Veal bones 7.5 lb 1 case $16.88"
  expect tab.texts(css(".total b")) == ["$18.30"]
}

// `cases` has what's typed, and the untrimmed amount of the dearest purchase if there's an order.
fn check_orders(recipe: Str, field: Str, advice: Str, cases: [(Str, Str?)]) {
  tab = open_tab("/recipes/{recipe}")
  tab.click("Raw purchases")
  for (typed, amount) in cases {
    tab.type(field, typed)
    for stage in ["typing", "left", "printing"] {
      if stage == "left" {
        tab.press("enter")
        tab.focus("Print")
      }

      tab.set_printing(stage == "printing")
      expect tab.value(field) == typed
      expect tab.is_visible(advice) == (amount is none)
      if amount is some(expected) {
        expect tab.texts(css("tbody td"))[1] == expected and tab.count(css(".total")) == 1
      } else {
        expect tab.count(css("table, .total")) == 0
      }
    }

    tab.set_printing(false)
  }
}

test "a sauce's order is for the batches that stand above it, or there's none" {
  set_time_limit(120s)
  advice = "Enter an amount above zero, such as 2, 0.75 or 1 1/2."
  check_orders("veal-stock", "Batches to make", advice, [
    ("2", "30 lb"), ("0", none), ("2 1/2", "37.5 lb"), ("lots", none), ("", "15 lb"),
    ("1⅓", "20 lb"), ("-2", none), (" .2 ", "3 lb"), ("1/0", none), ("2,5", "37.5 lb"),
    ("1,500", none), ("3.", none), (" ", "15 lb"), ("2 batches", none),
    ("999999", "14,999,985 lb"), ("1000000", none),
  ])
}

// Four portions take 2 lb of steak, which is 2.44 lb before it's trimmed.
test "a dish's order is for the whole portions that stand above it, or there's none" {
  set_time_limit(120s)
  check_orders("steak-frites", "Portions to cook", "Enter a whole number, from 1 up.", [
    ("41", "25 lb"), ("20.5", none), ("", "2.44 lb"), ("0", none), (" +82 ", "50 lb"),
    ("1/2", none), ("4,100", "2,500 lb"), ("4,1", none), ("4.100", none), ("٤١", "25 lb"),
    ("-4", none), ("lots", none), ("4100000", "2,500,000 lb"), ("99999999999999999999", none),
  ])
}

test "a long number isn't cut off above its order" {
  tab = open_tab("/recipes/veal-stock")
  tab.click("Raw purchases")
  tab.type("Batches to make", "1200 15/16")
  tab.set_printing(each(false, true))
  expect not tab.overflows_horizontally("Batches to make")
}

test "portions of another dish are costed, and ordered down to what's bought" {
  tab = open_tab("/recipes/coq-au-vin")
  add_line(tab, "2 portions onion soup")
  expect tab.texts(css(".entry"))[6..] == ["2 portions Onion soup house-made $7.46"]
  expect portion_cost(tab) == "$7.66"

  tab.click("Raw purchases")
  tab.type("Portions to cook", "60")
  rows = tab.texts(css("tbody tr"))
  expect rows.has("Veal bones 25.8 lb 1 case $58.01") and rows.has("Gruyère 1.88 lb 1 pack $30.65")
  expect tab.texts(css(".total b")) == ["$459.71"]
}
