import test_tabs { css, open_tab }
import ../other_tab { change_ingredient_unheard }
import ../rules/examples
import ../steps { add_line, edit_ingredient, fill_in, pack_of }
import ./measuring { give_measure, measure_garlic }

with test_tabs

test "a line's amount and unit are changed, with the cost shown first" {
  tab = open_tab("/recipes/steak-frites")
  tab.click("Change Parsley")
  tab.type("Amount", "0")
  tab.click("Save")
  expect tab.is_visible(drafts.amount_advice)

  tab.type("Amount", "1 1/2")
  tab.type("Unit", "piece")
  expect tab.is_visible("It comes by weight, so this unit will need a conversion.")
  tab.type("Unit", "bunch")
  expect tab.is_visible("That comes to $1.80")
  tab.click("Save")
  expect tab.texts(css(".entry"))[5..] == ["1½ bunches Parsley $1.80"]
  expect tab.texts(css(".total b")) == ["$44.42"]
}

test "a line is removed, and Undo puts it back" {
  tab = open_tab("/recipes/steak-frites")
  tab.click("Change Butter")
  tab.click("Remove line")
  expect tab.texts(css(".total b")) == ["$42.32"]
  tab.click("Undo")
  expect tab.texts(css(".entry"))[4] == "4 tbsp Butter $0.55"
}

test "a form left open on 1 bottle can't save it as 1 case" {
  set_time_limit(120s)
  (card, pantry) = (open_tab("/recipes/coq-au-vin"), open_tab("/pantry"))
  card.click("Change Red wine")
  edit_ingredient(pantry, "Red wine", pack_of("case", "9000", "ml", "96"))
  pantry.click("Save")

  card.click("Save")
  expect card.texts(css(".entry"))[1] == "750 ml Red wine $8.00"
  expect card.has_text(css(".toast"), "changed since you opened it")

  card.type("Unit", "L")
  card.click("Save")
  expect card.texts(css(".entry"))[1] == "1 L Red wine $10.67"
}

test "a tab that hasn't heard of the case can't add a bottle as one" {
  tab = open_tab("/recipes/demi-glace")
  tab.click("Change Red wine")
  tab.click("Remove line")
  tab.type("Add a line", "1 bottle red wine")
  change_ingredient_unheard(tab, "red-wine", wine => {
    (wine.pack, wine.contents) = (:case, examples.unit_amount(9000, :ml))
  })

  tab.press("enter")
  expect tab.count(css(".entry")) == 1
  expect tab.has_text(css(".toast"), "changed since you opened it")
}

test "a form left open can't put back an amount that another tab has changed" {
  (slow, quick) = (open_tab("/recipes/steak-frites"), open_tab("/recipes/steak-frites"))
  slow.click("Change Butter")
  quick.click("Change Butter")
  quick.type("Amount", "8")
  quick.click("Save")

  slow.click("Save")
  expect quick.texts(css(".entry"))[4] == "8 tbsp Butter $1.10"
  expect slow.has_text(css(".toast"), "changed since you opened it")
}

test "the form offers the item's own measures, and opens again on the one that was saved" {
  set_time_limit(120s)
  tab = open_tab("/pantry")
  measure_garlic(tab)
  tab.visit("/recipes/aioli")
  tab.click("Change Garlic")
  expect tab.texts(css("option"))[..4] == ["bag", "clove", "head", "g"]
  tab.type("Amount", "6")
  tab.type("Unit", "clove")
  expect tab.is_visible("That comes to $0.33")
  tab.click("Save")

  tab.click("Change Garlic")
  tab.type("Amount", "1")
  tab.click("Save")
  expect tab.texts(css(".entry"))[2] == "1 clove Garlic $0.05"
}

test "a count is refused if another tab has resized, switched or removed its measure" {
  set_time_limit(120s)
  (card, pantry) = (open_tab("/recipes/aioli"), open_tab("/pantry"))
  measure_garlic(pantry)
  card.click("Change Garlic")
  card.type("Unit", "clove")

  pantry.click("Garlic")
  change =
    each("Size of measure 1", "As bought: measure 1", "Remove measure 1", "Name of measure 1")
  match change {
    "Size of measure 1" => pantry.type(change, "5")
    "Name of measure 1" => pantry.type(change, "toe")
    else => pantry.click(change)
  }

  pantry.click("Save")
  card.click("Save")
  if change == "Name of measure 1" {
    expect card.texts(css(".entry"))[2] == "4 toes Garlic $0.22"
  } else {
    expect card.has_text(css(".toast"), "changed since you opened it")
    expect card.texts(css(".entry"))[2] == "4 tsp Garlic $0.16"
  }
}

test "a form says that its measure has been removed, and can then be saved in grams" {
  set_time_limit(120s)
  (pantry, card) = (open_tab("/pantry"), open_tab("/recipes/aioli"))
  give_measure(pantry, "Garlic", "clove", "4", "g")
  card.click("Change Garlic")
  card.type("Unit", "clove")
  expect card.is_visible("That comes to $0.22")

  for button in ["Garlic", "Remove measure 1", "Save"] { pantry.click(button) }
  expect card.is_visible("That measure has been removed in another tab.")

  fill_in(card, [("Amount", "20"), ("Unit", "g")])
  card.click("Save")
  expect card.texts(css(".entry"))[2] == "20 g Garlic $0.27"
}

test "a form left open on 1 batch is refused once another tab has written out what that holds" {
  set_time_limit(120s)
  (slow, quick) = (open_tab("/recipes/coq-au-vin"), open_tab("/recipes/coq-au-vin"))
  add_line(slow, "1 batch frites")
  for tab in [slow, quick] { tab.click("Change Frites") }
  fill_in(quick, [("Amount", "3"), ("Unit", "kg")])
  quick.click("Save")

  slow.click("Save")
  expect slow.has_text(css(".toast"), "changed since you opened it")
  expect quick.texts(css(".entry .quantity"))[6..] == ["3 kg"]
}
