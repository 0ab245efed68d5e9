import test_tabs { css, open_tab }
import ../steps { reprice }

with test_tabs

test "an ingredient shows what it costs once it's trimmed" {
  tab = open_tab("/pantry")
  tab.type("Search the pantry", "trout")
  expect tab.texts(css("tbody tr")) == ["Whole trout case of 10 lb $ 45% $15.27 per lb 1"]
  expect tab.value("Price of Whole trout") == "84.00"
}

test "a new price reaches every dish, through three sauces and in another tab" {
  (tab, menu) = (open_tab("/pantry"), open_tab("/"))
  reprice(tab, "Veal bones", "225")
  expect tab.texts(css(".ripple li")) == [
    "Veal stock $1.14 → $2.20 per cup",
    "Demi-glace $4.14 → $7.30 per cup",
    "Bordelaise $5.71 → $8.08 per cup",
    "Steak frites Under target $10.72 → $11.16 per portion",
    "Coq au vin On target $6.42 → $6.95 per portion",
    "Onion soup Under target $3.73 → $5.05 per portion",
  ]
  expect menu.texts(css(".portion-cost"))
    == ["$6.95", "$0.66+", "$7.61", "$5.05", "$11.16", "$7.85"]

  tab.click("Undo")
  expect tab.value("Price of Veal bones") == "112.50" and tab.count(css(".ripple li")) == 0
}

test "a price that's cleared makes its dishes incomplete, and a bad one changes nothing" {
  tab = open_tab("/pantry")
  reprice(tab, "Mussels", "-4")
  expect tab.is_disabled("Undo")

  reprice(tab, "Mussels", "")
  expect tab.texts(css(".ripple li")) == ["Moules marinières Incomplete $7.61 → $2.99+ per portion"]
}

test "a price is kept when the cook leaves without pressing Enter" {
  tab = open_tab("/pantry")
  tab.type("Price of Mussels", "77")
  tab.click(css("nav a", text: "Recipes"))
  expect tab.is_visible("$12.22")
}

test "an ingredient counts the recipes that it reaches through sauces" {
  tab = open_tab("/pantry")
  tab.type("Search the pantry", "veal")
  expect tab.texts(css("tbody tr")) == ["Veal bones case of 50 lb $ – $2.25 per lb 6"]
}

test "Back doesn't throw away a price that's been typed" {
  tab = open_tab("/")
  tab.click(css("nav a", text: "Pantry"))
  tab.type("Price of Mussels", "77")
  tab.back()
  tab.click(css("nav a", text: "Recipes"))
  expect tab.texts(css(".portion-cost"))[2] == "$12.22"
}
