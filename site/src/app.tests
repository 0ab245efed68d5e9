import test_tabs { css, open_tab }
import ./other_tab { change_ingredient_unheard }
import ./rules/examples
import ./steps { add_line, fill_in, pack_of, portion_cost, reprice }

with test_tabs

test "an unknown address leads back to the recipes" {
  tab = open_tab("/cellar")
  tab.click("Back to the recipes")
  expect tab.is_visible("What does each plate cost?")
}

test "a printed card keeps its figures, and drops its controls" {
  tab = open_tab("/recipes/trout-meuniere")
  expect tab.is_visible("Print") and tab.is_visible(css(".add-line"))
  tab.set_printing(true)
  expect not tab.is_visible("Print") and not tab.is_visible(css(".add-line"))
  expect tab.is_visible("$7.85") and tab.is_visible("$26.50")
}

test "an unfolded card fits a phone, and can be read to its end" {
  tab = open_tab("/recipes/steak-frites")
  tab.resize(360, 740)
  tab.click("Unfold all")
  tab.hover(css(".total"))
  expect tab.texts(css(".entry")).last() == "0.208 bunch of 60 g, at $1.20 a bunch"
  expect not tab.overflows_horizontally(css("html"))
}

test "the other screens fit a phone, where the list of changed costs can be put away" {
  tab = open_tab("/")
  tab.resize(360, 740)
  expect not tab.overflows_horizontally(css("html"))
  tab.click(css("nav a", text: "Pantry"))
  reprice(tab, "Butter", "199")
  expect tab.count(css(".ripple li")) == 5 and not tab.overflows_horizontally(css("html"))
  tab.click("Close")
  expect tab.count(css(".ripple li")) == 0
}

test "Undo doesn't erase a change that this tab hasn't yet heard of" {
  tab = open_tab("/pantry")
  reprice(tab, "Butter", "199")
  change_ingredient_unheard(tab, "mussels", mussels => mussels.price = 44.00)
  tab.click("Undo")
  expect tab.value("Price of Mussels") == "44.00"
}

test "random use breaks nothing" {
  set_time_limit(120s)
  open_tab(each("/", "/pantry", "/recipes/honey-madeleines")).run_random_steps(40)
}

test "a cook costs a dish from an empty kitchen, writing its sauce on the way" {
  set_time_limit(120s)
  tab = open_tab("/")
  for button in ["Start your own kitchen", "Replace", "New dish"] { tab.click(button) }
  tab.type("Name", "Toast")
  tab.click("Save")

  tab.type("Add a line", "2 tbsp Jam")
  tab.click("New sauce “Jam”…")
  tab.type("Batch size", "1")
  tab.click("Save")
  expect tab.texts(css(".gap")) == ["Jam has nothing in it yet."]

  tab.click("Write it")
  add_line(tab, "4 lb Plums")
  tab.type("Pack size", "20")
  tab.type("Pack price", "64")
  tab.type("Percent trimmed", "20")
  tab.click("Save")

  // Five pounds of plums, at $3.20, make 64 tablespoons.
  tab.click("Toast")
  expect tab.texts(css(".entry")) == ["2 tbsp Jam house-made $0.50"]
  expect tab.texts(css("output")) == ["$2.00"]
}

test "whatever saves a recipe in a tab that missed a new pack, it has as much wine as before" {
  set_time_limit(120s)
  tab = open_tab("/recipes/coq-au-vin")
  tab.type("Target margin", "75")
  change_ingredient_unheard(tab, "red-wine", wine => {
    wine = examples.bought("Red wine", examples.unit_amount(9, :liter), 108.00)
  })

  buttons =
    each("Duplicate", "Change Red wine,Save", "Change Shallots,Save", "Edit,Save", "Use this price")
  for button in buttons.split(',') { tab.click(button) }
  tab.reload()
  expect tab.texts(css(".entry"))[1] == "750 ml Red wine $9.00"
}

test "leaving asks first just while a price or a form has something that isn't saved" {
  set_time_limit(120s)
  (address, opener, field) = each(
    ("/pantry", "", "Price of Honey"),
    ("/pantry", "Honey", "Percent trimmed"),
    ("/recipes/onion-soup", "", "Menu price"),
    ("/recipes/onion-soup", "Edit", "Portions"),
    ("/recipes/onion-soup", "Change Butter", "Amount"),
  )
  tab = open_tab("/")
  tab.click(css("a[href='{address}']"))
  if opener != "" { tab.click(opener) }

  stage = each("untouched", "typed", "saved")
  if stage == "untouched" { tab.focus(field) } else { tab.type(field, "19") }
  if stage == "saved" { tab.press("enter") }

  // A test's tab says no when it's asked.
  tab.back()
  if stage == "typed" {
    expect tab.address() == address and tab.value(field) == "19"
    tab.reload()
    expect tab.browser_messages().last() == "Leave site?"
  } else {
    expect tab.address() == "/" and tab.browser_messages().is_empty()
  }
}

test "a stray click outside a form loses nothing" {
  tab = open_tab("/recipes/onion-soup")
  (opener, field) = each(("Edit", "Portions"), ("Change Butter", "Amount"))
  tab.click(opener)
  tab.type(field, "19")
  tab.point_at(css("dialog"), -20.0, -20.0)
  tab.pointer_down()
  tab.pointer_up()
  expect tab.count(css("dialog")) == 1 and tab.value(field) == "19"
}

test "the example in README.md runs as it's shown" {
  set_time_limit(120s)
  tab = open_tab("/")
  for button in ["Start your own kitchen", "Replace", "New dish"] { tab.click(button) }
  fill_in(tab, [("Name", "Mash"), ("Portions", "4")])
  tab.click("Save")

  add_line(tab, "2 lb Potatoes")
  fill_in(tab, pack_of("sack", "50", "lb", "32") + [("Percent trimmed", "20")])
  tab.click("Save")
  add_line(tab, "4 tbsp Butter")
  fill_in(tab, pack_of("box", "1", "lb", "4.40"))
  tab.click("Save")
  expect tab.texts(css(".entry")) == ["2 lb Potatoes $1.60", "4 tbsp Butter $?"]

  tab.click("Weigh a cup")
  tab.type("Weight of that volume", "227")
  tab.click("Save")
  expect tab.texts(css(".entry"))[1] == "4 tbsp Butter $0.55"
  expect tab.texts(css(".total b")) == ["$2.15"] and portion_cost(tab) == "$0.54"
  expect tab.value("Target margin") == "70" and tab.texts(css("output")) == ["$2.00"]

  tab.click("Use this price")
  expect tab.texts(css(".figure")).has("Margin 73.1%") and tab.is_visible("On target")

  tab.click(css("nav a", text: "Pantry"))
  reprice(tab, "Potatoes", "48")
  expect tab.texts(css(".ripple li")) == ["Mash Under target $0.54 → $0.74 per portion"]
}
