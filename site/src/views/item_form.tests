import test_tabs { css, open_tab, role }
import ../other_tab { saved_text }
import ../steps { add_line, edit_ingredient, fill_in, pack_of, portion_cost, reprice }
import ./measuring { add_measure }

with test_tabs

test "an ingredient is added once its mistakes are put right" {
  tab = open_tab("/pantry")
  tab.click("New ingredient")
  expect tab.value("Pack size") == ""
  tab.type("Pack size", "lots")
  tab.click("Save")
  expect tab.is_visible("Give it a name.") and tab.is_focused("Name")

  tab.type("Name", "Artichokes")
  tab.click("Save")
  expect tab.is_focused("Pack size")

  tab.type("Pack size", "12 1/2")
  tab.type("Pack price", "30")
  tab.type("Percent trimmed", "100")
  tab.click("Save")
  expect tab.count(css("dialog")) == 1

  tab.type("Percent trimmed", "60")
  tab.click("Save")
  expect tab.texts(css("tbody tr"))[0] == "Artichokes case of 12½ lb $ 60% $6.00 per lb 0"
}

test "a stated density completes the dish that was waiting for it" {
  tab = open_tab("/pantry")
  tab.click("Honey")
  tab.type("Weight of that volume", "340")
  tab.click("Save")
  expect tab.texts(css(".ripple li"))
    == ["Honey madeleines No menu price $0.66+ → $1.05 per portion"]
}

test "a form that's abandoned leaves nothing behind" {
  tab = open_tab("/pantry")
  tab.click("Honey")
  tab.type("Name", "Syrup")
  tab.press("escape")
  tab.click("Honey")
  expect tab.value("Name") == "Honey"
}

test "only what no recipe uses can be deleted" {
  tab = open_tab("/pantry")
  tab.click("Garlic")
  expect tab.is_disabled("Delete") and tab.is_visible("It can't be deleted while it's in Aioli.")
  tab.click("Cancel")

  tab.click("New ingredient")
  tab.type("Name", "Capers")
  tab.type("Pack size", "2")
  tab.click("Save")
  tab.click("Capers")
  tab.click("Delete")
  expect not tab.is_visible(role(:button, "Capers"))
  tab.click("Undo")
  expect tab.is_visible(role(:button, "Capers"))
}

test "a form left open can't put back a price that another tab has changed" {
  (slow, quick) = (open_tab("/pantry"), open_tab("/pantry"))
  slow.click("Honey")
  reprice(quick, "Honey", "40")
  slow.click("Save")
  expect slow.has_text(css(".toast"), "changed since you opened it")
  slow.click("Cancel")
  expect slow.value("Price of Honey") == "40.00"
}

test "a new dish opens on its empty card, and can be deleted from there" {
  tab = open_tab("/")
  tab.click("New dish")
  tab.type("Name", "Cassoulet")
  tab.type("Portions", "")
  tab.click("Save")
  expect tab.is_visible("Say how many portions it makes.")

  tab.type("Portions", "6")
  tab.click("Save")
  expect tab.is_visible("Dish · makes 6 portions") and tab.is_visible("Incomplete")

  tab.click("Edit")
  tab.click("Delete")
  expect tab.address() == "/" and tab.count(css(".dish")) == 6
}

test "a sauce that's reduced further costs more by the cup" {
  tab = open_tab("/recipes/demi-glace")
  tab.click("Edit")
  tab.type("Batch size: unit", "pt")
  tab.click("Save")
  expect tab.texts(css(".figure")) == ["Batch of 1 pt $16.56", "Cost per cup $8.28"]
}

test "a duplicate is changed without touching the original" {
  tab = open_tab("/recipes/coq-au-vin")
  tab.click("Duplicate")
  tab.click("Edit")
  tab.type("Portions", "10")
  tab.click("Save")
  tab.click(css("nav a", text: "Recipes"))
  expect tab.texts(css(".dish h2"))[..2] == ["Coq au vin", "Coq au vin 2"]
  expect tab.texts(css(".portion-cost"))[..2] == ["$6.42", "$3.85"]
}

test "wine that's now bought by the case is still a bottle's worth in the coq au vin" {
  set_time_limit(120s)
  tab = open_tab("/pantry")
  edit_ingredient(tab, "Red wine", pack_of("case", "9", "L", "96"))
  tab.click("Save")
  expect tab.is_visible(
    "Rewrote bottles of Red wine as what they held, in Bordelaise and Coq au vin."
  )

  tab.visit("/recipes/coq-au-vin")
  for _ in 0..2 {
    expect tab.texts(css(".entry"))[1] == "750 ml Red wine $8.00"
    expect portion_cost(tab) == "$6.24"
    expect tab.texts(css("output")) == ["$22.50"]
    tab.reload()
  }

  tab.visit("/recipes/bordelaise")
  expect tab.texts(css(".entry"))[1] == "375 ml Red wine $4.00"
  expect tab.texts(css(".total b")) == ["$10.80"]
  tab.visit("/recipes/demi-glace")
  expect tab.texts(css(".entry"))[1] == "1 cup Red wine $2.52"
  tab.visit("/recipes/steak-frites")
  expect portion_cost(tab) == "$10.66" and tab.is_visible("On target")
}

test "one Undo brings back the old pack and its lines together" {
  tab = open_tab("/pantry")
  edit_ingredient(tab, "Red wine", pack_of("case", "9", "L", "96"))
  tab.click("Save")
  tab.click("Undo")
  expect tab.texts(css("tbody tr")).has("Red wine bottle of 750 ml $ – $12.00 per L 4")
  expect tab.value("Price of Red wine") == "9.00" and tab.is_disabled("Undo")

  tab.click(css("nav a", text: "Recipes"))
  tab.click(css(`a[href="/recipes/coq-au-vin"]`))
  expect tab.texts(css(".entry"))[1] == "1 bottle Red wine $9.00"
  expect portion_cost(tab) == "$6.42"

  tab.click("Redo")
  expect tab.texts(css(".entry"))[1] == "750 ml Red wine $8.00"
  expect portion_cost(tab) == "$6.24"
  expect tab.texts(css("output")) == ["$22.50"]
  tab.visit("/recipes/bordelaise")
  expect tab.texts(css(".entry"))[1] == "375 ml Red wine $4.00"
}

test "a rewritten line is named though no cost moves, and can be opened and saved unchanged" {
  tab = open_tab("/pantry")
  edit_ingredient(tab, "Thyme", pack_of("bag", "1", "lb", "36"))
  tab.click("Save")
  expect tab.is_visible("Rewrote bunches of Thyme as what they held, in Veal stock.")

  tab.visit("/recipes/veal-stock")
  tab.click("Change Thyme")
  tab.click("Save")
  expect tab.count(css("dialog")) == 0 and tab.is_disabled("Undo")
  expect tab.texts(css(".entry"))[2] == "0.325 oz Thyme $1.13"
  expect tab.texts(css(".total b")) == ["$36.59"]
}

test "a rewritten line is incomplete until its conversion is stated" {
  tab = open_tab("/pantry")
  edit_ingredient(tab, "Red wine", pack_of("box", "10", "kg", "100"))
  tab.click("Save")
  tab.visit("/recipes/coq-au-vin")
  expect tab.texts(css(".entry"))[1] == "750 ml Red wine $?"
  expect portion_cost(tab) == "$4.80+"
  expect tab.is_visible("Incomplete") and tab.count(css("output")) == 0

  tab.click("Weigh a cup")
  tab.type("Volume: unit", "L")
  tab.type("Weight of that volume", "1")
  tab.type("Weight of that volume: unit", "kg")
  tab.click("Save")
  expect tab.texts(css(".entry"))[1] == "750 ml Red wine $7.50"
  expect portion_cost(tab) == "$6.15"
}

test "lines that keep their count follow the new pack, and no recipe is named" {
  set_time_limit(120s)
  (pack, size, unit, price, portion) =
    each(("jug", "0.75", "L", "9", "$6.42"), ("bottle", "1500", "ml", "16", "$7.57"))
  tab = open_tab("/pantry")
  edit_ingredient(tab, "Red wine", pack_of(pack, size, unit, price))
  tab.click("Save")
  if pack == "bottle" { tab.click("Keep the counts") }
  expect tab.texts(css("tbody tr")).any(row => row.starts_with("Red wine {pack} of {size} {unit}"))
  expect tab.count(css(".toast")) == 0

  tab.visit("/recipes/coq-au-vin")
  expect tab.texts(css(".entry"))[1] == "1 {pack} Red wine ${price}.00"
  expect portion_cost(tab) == "{portion}"
}

test "a new pack is refused, with the reason, if a line's amount can't be kept" {
  tab = open_tab("/recipes/veal-stock")
  add_line(tab, "0.33333 bunch thyme")
  tab.visit("/pantry")
  saved = saved_text(tab)

  edit_ingredient(tab, "Thyme", pack_of("bag", "1", "lb", "36"))
  tab.click("Save")
  expect tab.has_text(css(".toast"), "That wasn't saved. Veal stock uses it by the bunch")
  expect tab.has_text(css(".toast"), "too many digits to keep exactly")
  expect tab.value("Pack") == "bag" and saved_text(tab) == saved
}

test "a count that another tab adds while the form is open is rewritten and named too" {
  (pantry, card) = (open_tab("/pantry"), open_tab("/recipes/onion-soup"))
  edit_ingredient(pantry, "White wine", pack_of("case", "9", "L", "96"))
  add_line(card, "1/3 bottle white wine")
  pantry.click("Save")
  expect pantry.is_visible("Rewrote bottles of White wine as what they held, in Onion soup.")
  expect card.texts(css(".entry")).last() == "250 ml White wine $2.67"
}

test "a bigger bottle doesn't double the wine unasked" {
  tab = open_tab("/pantry")
  edit_ingredient(tab, "Red wine", pack_of("bottle", "1500", "ml", "16"))
  tab.press("enter")
  tab.press("enter")
  tab.visit("/recipes/coq-au-vin")
  expect tab.texts(css(".entry"))[1] == "1 bottle Red wine $9.00"
}

test "a measure is kept once its mistakes are put right, and one that's taken out isn't" {
  set_time_limit(120s)
  tab = open_tab("/pantry")
  tab.click("Garlic")
  add_measure(tab, 1, "oz", "1", "g")
  tab.click("Add a measure")
  expect tab.is_focused("Name of measure 2")
  tab.type("Name of measure 2", "clove")
  tab.click("Save")
  expect tab.is_visible(drafts.amount_advice) and tab.is_focused("Size of measure 2")

  tab.type("Size of measure 2", "4")
  tab.click("Save")
  expect tab.is_visible("“oz” is already a unit, so it can't be a measure.")
  expect tab.is_focused("Name of measure 1")

  tab.click("Remove measure 1")
  expect tab.count(css("dialog .alert")) == 0
  tab.click("Save")
  tab.reload()
  tab.click("Garlic")
  expect tab.count(css(".own-measure")) == 1 and not tab.is_checked("As bought: measure 1")
  expect tab.value("Name of measure 1") == "clove" and tab.value("Size of measure 1") == "4"
}

test "a sauce has measures, which its duplicate keeps, and a dish has none" {
  set_time_limit(120s)
  tab = open_tab("/recipes/veal-stock")
  tab.click("Edit")
  add_measure(tab, 1, "ladle", "6", "fl oz")
  expect not tab.is_visible("As bought: measure 1")
  for button in ["Save", "Duplicate", "Edit"] { tab.click(button) }
  expect tab.value("Name") == "Veal stock 2" and tab.value("Name of measure 1") == "ladle"

  tab.visit("/recipes/coq-au-vin")
  tab.click("Edit")
  expect not tab.is_visible("Add a measure")
}

test "a form's buttons stay in view while the rest scrolls, on a laptop and a phone" {
  set_time_limit(120s)
  (width, height) = each((1280, 720), (390, 800))
  tab = open_tab("/pantry")
  tab.resize(width, height)
  tab.click("Red wine")
  buttons = ["Use something else", "Delete", "Cancel", "Save"]
  boxes = buttons.map(button => tab.bounding_box(button))
  form = tab.bounding_box(css("dialog"))
  expect form.y >= 0.0 and form.y + form.height <= F64(height)
  for box in boxes {
    expect box.y >= form.y and box.y + box.height <= form.y + form.height
    expect box.x >= 0.0 and box.x + box.width <= F64(width)
  }

  // The field that has the focus isn't hidden behind them.
  for _ in 0..3 { tab.click("Add a measure") }
  field = tab.bounding_box("Name of measure 3")
  expect field.y >= form.y and field.y + field.height <= tab.bounding_box(css("dialog footer")).y
  expect buttons.map(button => tab.bounding_box(button)) == boxes
}

test "a mistake and its field are in view, wherever the form was when Save was pressed" {
  set_time_limit(120s)
  tab = open_tab("/pantry")
  tab.resize(390, 800)
  tab.click("Red wine")
  for number in 1..=3 { add_measure(tab, number, "glass{number}", "150", "ml") }
  field = each("Name", "Size of measure 1")
  tab.type(field, "")
  tab.focus(each("Name", "Plural of measure 3"))
  tab.click("Save")

  (box, objection) = (tab.bounding_box(field), tab.bounding_box(css("dialog .alert")))
  expect box.y >= tab.bounding_box(css("dialog")).y and objection.y >= box.y + box.height
  expect objection.y + objection.height <= tab.bounding_box(css("dialog footer")).y
}

test "each duplicate takes the next number, and can't take another item's name" {
  tab = open_tab("/recipes/coq-au-vin")
  tab.click("Duplicate")
  expect tab.texts(css("h1")) == ["Coq au vin 2"]
  tab.back()
  tab.click("Duplicate")
  expect tab.texts(css("h1")) == ["Coq au vin 3"]

  tab.click("Edit")
  tab.type("Name", "BUTTER")
  tab.click("Save")
  expect tab.is_visible("You already have something called BUTTER.") and tab.is_focused("Name")
}

test "a new sauce is incomplete, has nothing to buy, and can be deleted" {
  tab = open_tab("/")
  tab.click("New sauce")
  fill_in(tab, [("Name", "Jus"), ("Batch size", "1"), ("Batch size: unit", "qt")])
  tab.click("Save")
  expect tab.is_visible("Incomplete") and tab.is_visible("No recipe uses it yet.")

  tab.click("Raw purchases")
  expect tab.is_visible("There's nothing to buy yet.") and tab.texts(css(".total b")) == ["$?"]

  for button in ["Edit", "Delete"] { tab.click(button) }
  expect tab.is_visible("Deleted Jus. Undo brings it back.")
}
