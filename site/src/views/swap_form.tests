import test_tabs { BrowserTab, css, open_tab, role }
import ../other_tab { saved_text }
import ../steps { add_line, pack_of, portion_cost, reprice, save_new_ingredient }
import ./measuring { measure_garlic }

with test_tabs

// Opens the swap from the pantry.
fn start_swap(pantry: BrowserTab, name: Str) {
  pantry.click(role(:button, name))
  pantry.click("Use something else")
}

fn choose(tab: BrowserTab, name: Str, unticked: [Str] = []) {
  tab.type("Use", name)
  tab.press("enter")
  for recipe in unticked { tab.click(role(:checkbox, recipe)) }
}

fn swap_for(tab: BrowserTab, name: Str, unticked: [Str] = []) {
  choose(tab, name, unticked: unticked)
  tab.click("Swap")
}

fn listed(tab: BrowserTab) -> List<Text> { tab.texts(css(".swap-form fieldset label")) }

fn reached(tab: BrowserTab) -> List<Text> { tab.texts(css(".ripple li a")) }

fn lines_of(recipe: Str) -> List<Text> { open_tab("/recipes/{recipe}").texts(css(".entry")) }

fn portion_of(recipe: Str) -> Text { portion_cost(open_tab("/recipes/{recipe}")) }

fn wine_lines() -> List<Text> {
  ["demi-glace", "bordelaise", "coq-au-vin"].map(recipe => lines_of(recipe)[1])
}

const white_wine_lines: List<Text> = [
  "1 cup White wine $2.60",
  "375 ml White wine $4.13",
  "750 ml White wine $8.25",
]

test "red wine becomes white in three recipes, and one Undo brings it back" {
  set_time_limit(120s)
  tab = open_tab("/pantry")
  start_swap(tab, "Red wine")
  expect listed(tab) == ["Demi-glace", "Bordelaise", "Coq au vin"]
  expect listed(tab).all(recipe => tab.is_checked(role(:checkbox, recipe)))
  swap_for(tab, "White wine")
  expect tab.count(css("dialog")) == 0 and wine_lines() == white_wine_lines
  expect tab.texts(css(".ripple h2")) == ["White wine instead of Red wine"]

  // Moules marinières had white wine all along.
  expect tab.texts(css(".ripple li")) == [
    "Demi-glace $4.14 → $4.08 per cup",
    "Bordelaise $5.71 → $5.48 per cup",
    "Steak frites On target $10.72 → $10.67 per portion",
    "Coq au vin On target $6.42 → $6.28 per portion",
  ]

  tab.click(role(:button, "Red wine"))
  expect tab.is_enabled("Delete") and not tab.is_visible("Use something else")
  tab.click("Cancel")
  tab.click("Undo")
  expect wine_lines()
    == ["1 cup Red wine $2.84", "½ bottle Red wine $4.50", "1 bottle Red wine $9.00"]
  expect tab.is_disabled("Undo") and reached(tab) == []
}

test "half a bunch of thyme becomes what was left of it, in parsley" {
  set_time_limit(120s)
  tab = open_tab("/pantry")
  start_swap(tab, "Thyme")
  swap_for(tab, "Parsley")
  expect lines_of("veal-stock")[2] == "0.325 oz Parsley $0.31"
  expect portion_of("onion-soup") == "$3.70"
}

test "only the ticked recipes lose their butter, and oil has its own conversions" {
  set_time_limit(120s)
  tab = open_tab("/pantry")
  start_swap(tab, "Butter")
  swap_for(tab, "Sunflower oil", unticked: ["Bordelaise", "Steak frites", "Honey madeleines"])
  expect reached(tab) == ["Trout meunière", "Onion soup"]
  expect lines_of("trout-meuniere")[1] == "6 tbsp Sunflower oil $0.41"
  expect portion_of("trout-meuniere") == "$7.64"
  expect lines_of("onion-soup")[4] == "100 g Sunflower oil $?"
  expect portion_of("onion-soup") == "$3.61+"
  expect lines_of("steak-frites")[4] == "4 tbsp Butter $0.55"
  expect portion_of("steak-frites") == "$10.72"
}

test "a recipe that already has the new item keeps both lines" {
  set_time_limit(120s)
  tab = open_tab("/pantry")
  start_swap(tab, "Heavy cream")
  swap_for(tab, "Aioli")
  lines = lines_of("moules-marinieres")
  expect lines[2] == "½ cup Aioli house-made $0.73" and lines[5] == "4 tbsp Aioli house-made $0.36"
  expect portion_of("moules-marinieres") == "$7.55"
}

test "a stock that was made is bought, and a quarter of a batch is 2 qt" {
  set_time_limit(120s)
  tab = open_tab("/pantry")
  tab.click("New ingredient")
  save_new_ingredient(tab, "Boxed stock", pack_of("carton", "1", "qt", "4.50"))
  add_line(open_tab("/recipes/coq-au-vin"), "1/4 batch veal stock")
  tab.visit("/recipes/veal-stock")
  own_lines = tab.texts(css(".entry"))
  for button in ["Edit", "Use something else"] { tab.click(button) }
  swap_for(tab, "Boxed stock")

  expect lines_of("demi-glace")[0] == "3 qt Boxed stock $13.50"
  expect lines_of("onion-soup")[1] == "2½ qt Boxed stock $11.25"
  expect lines_of("coq-au-vin")[6] == "2 qt Boxed stock $9.00"
  expect own_lines.size == 3 and tab.texts(css(".entry")) == own_lines
  expect reached(tab) == ["Demi-glace", "Bordelaise", "Steak frites", "Coq au vin", "Onion soup"]
}

test "an amount with too many digits refuses the swap, until its recipe is unticked" {
  set_time_limit(120s)
  add_line(open_tab("/recipes/aioli"), "2000 bottles red wine")
  tab = open_tab("/pantry")
  saved = saved_text(tab)
  start_swap(tab, "Red wine")
  swap_for(tab, "White wine")
  expect tab.has_text(css(".toast"), "That wasn't saved. Aioli uses it by the bottle")
  expect tab.has_text(css(".toast"), "too many digits")
  expect saved_text(tab) == saved and tab.value("Use") == "White wine"
  expect lines_of("coq-au-vin")[1] == "1 bottle Red wine $9.00"

  tab.click(role(:checkbox, "Aioli"))
  tab.click("Swap")
  expect wine_lines() == white_wine_lines
  expect lines_of("aioli")[4] == "2000 bottles Red wine $18,000.00"
}

test "a sauce can't be swapped into what it's made of, and the ticks stay" {
  set_time_limit(120s)
  tab = open_tab("/pantry")
  start_swap(tab, "Red wine")
  swap_for(tab, "Bordelaise", unticked: ["Bordelaise"])
  expect tab.has_text(css(".toast"), "Using Bordelaise would put Demi-glace inside itself.")
  expect listed(tab).map(recipe => tab.is_checked(role(:checkbox, recipe))) == [true, false, true]
  expect saved_text(tab) is none

  tab.click(role(:checkbox, "Demi-glace"))
  tab.click("Swap")
  expect lines_of("coq-au-vin")[1].starts_with("750 ml Bordelaise")
}

test "cloves and heads become what they held" {
  set_time_limit(120s)
  (tab, card) = (open_tab("/pantry"), open_tab("/recipes/onion-soup"))
  measure_garlic(tab)
  for typed in ["6 cloves garlic", "2 heads garlic"] { add_line(card, typed) }
  start_swap(tab, "Garlic")
  swap_for(tab, "Shallots")
  expect card.texts(css(".entry"))[5..] == ["24 g Shallots $0.18", "87 g Shallots $0.64"]
}

test "a form with unsaved changes offers no swap until they're taken back" {
  set_time_limit(120s)
  tab = open_tab("/pantry")
  tab.click("Red wine")
  for (field, new, old_text) in [
    ("Pack price", "12", "9.00"), ("Pack price", "lots", "9"), ("Name", "Merlot", "Red wine"),
  ] {
    tab.type(field, new)
    expect tab.is_disabled("Use something else")
    tab.type(field, old_text)
    expect tab.is_enabled("Use something else")
  }
}

test "a measure that Add a line has offered is an unsaved change" {
  tab = open_tab("/recipes/veal-stock")
  tab.type("Add a line", "4 sprigs thyme")
  tab.click("New measure “sprig” of Thyme…")
  expect tab.is_disabled("Use something else")
  tab.click("Remove measure 1")
  tab.click("Use something else")
  swap_for(tab, "Parsley")
  expect tab.count(css("dialog")) == 0
    and tab.texts(css(".entry"))[2..] == ["0.325 oz Parsley $0.31"]
}

test "a dish offers no swap, even if it's in use" {
  add_line(open_tab("/recipes/steak-frites"), "1 portion onion soup")
  tab = open_tab("/recipes/onion-soup")
  tab.click("Edit")
  expect tab.is_disabled("Delete") and not tab.is_visible("Use something else")
}

test "Swap needs a tick, and a pick that's neither the old item nor a dish" {
  set_time_limit(120s)
  tab = open_tab("/pantry")
  start_swap(tab, "Red wine")
  expect tab.value("Use") == "" and tab.is_disabled("Swap")
  tab.click("Use")
  offered = tab.texts(css("[role=option] span"))
  expect offered.size == 27 and offered.has("Aioli") and offered.has("White wine")
  for name in ["Red wine", "Coq au vin", "Whit"] {
    tab.type("Use", name)
    expect not offered.has(name) and tab.is_disabled("Swap")
  }

  tab.click(css("[role=option]"))
  expect tab.value("Use") == "White wine" and tab.is_enabled("Swap")
  for recipe in listed(tab) { tab.click(role(:checkbox, recipe)) }
  tab.press_in("Use", "enter")
  expect tab.is_disabled("Swap") and saved_text(tab) is none
  tab.click(role(:checkbox, "Bordelaise"))
  expect tab.is_enabled("Swap")

  tab.type("Use", "White wines")
  expect tab.is_disabled("Swap")
  tab.type("Use", " parsley ")
  expect tab.is_enabled("Swap")
}

test "Cancel and Escape go back to the form, and leave nothing behind" {
  set_time_limit(120s)
  tab = open_tab("/pantry")
  start_swap(tab, "Red wine")
  if each(true, false) {
    choose(tab, "White wine", unticked: each([], ["Bordelaise"]))
  }

  if each(true, false) {
    tab.press("escape")
  } else {
    tab.click(css(".swap-form button", text: "Cancel"))
  }

  expect listed(tab) == [] and tab.is_focused("Use something else")
  expect tab.value("Name") == "Red wine" and saved_text(tab) is none

  tab.press("enter")
  expect tab.value("Use") == "" and tab.is_checked(role(:checkbox, "Bordelaise"))
}

test "leaving asks first once something has been picked" {
  tab = open_tab("/")
  tab.click(css("nav a", text: "Pantry"))
  start_swap(tab, "Red wine")
  is_picked = each(true, false)
  if is_picked { choose(tab, "White wine") }
  tab.back()
  expect tab.address() == if is_picked { "/pantry" } else { "/" }
}

test "an ingredient that's swapped from a card shows what it reached there" {
  tab = open_tab("/recipes/honey-madeleines")
  for button in ["Weigh a cup", "Use something else"] { tab.click(button) }
  swap_for(tab, "Butter")
  expect tab.texts(css(".ripple li"))
    == ["Honey madeleines No menu price $0.66+ → $0.87 per portion"]
}

test "a swap shows what it reached even if no cost moves" {
  tab = open_tab("/pantry")
  reprice(tab, "White wine", "9")
  start_swap(tab, "White wine")
  swap_for(tab, "Red wine")
  expect reached(tab) == ["Moules marinières"]
}
