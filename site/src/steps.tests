// Steps that the page tests share.
import test_tabs { BrowserTab, css, role }

pub fn add_line(card: BrowserTab, typed: Str) {
  card.type("Add a line", typed)
  card.press("enter")
}

pub fn reprice(pantry: BrowserTab, ingredient: Str, price: Str) {
  pantry.type("Price of {ingredient}", price)
  pantry.press("enter")
}

pub fn set_menu_price(card: BrowserTab, price: Str) {
  card.type("Menu price", price)
  card.press("enter")
}

pub fn portion_cost(card: BrowserTab) -> Text {
  costs = card.texts(css(".figure")).filter_map(it => it.strip_prefix("Portion cost "))
  [only] = costs else panic("a dish's card gives one portion cost")
  only
}

// Each of `fields` is a label, and what to type or pick there.
pub fn fill_in(tab: BrowserTab, fields: [(Str, Str)]) {
  for (label, text) in fields { tab.type(label, text) }
}

// The fields that say how an ingredient is bought.
pub fn pack_of(pack: Str, size: Str, unit: Str, price: Str) -> List<(Str, Str)> {
  [("Pack", pack), ("Pack size", size), ("Pack size: unit", unit), ("Pack price", price)]
}

// Fills in an ingredient's form, and leaves it open.
pub fn edit_ingredient(pantry: BrowserTab, name: Str, fields: [(Str, Str)]) {
  pantry.click(role(:button, name))
  fill_in(pantry, fields)
}

// The same, and then presses Enter.
pub fn change_ingredient(pantry: BrowserTab, name: Str, fields: [(Str, Str)]) {
  edit_ingredient(pantry, name, fields)
  pantry.press_in("Pack size", "enter")
}

// Fills in the form for a new ingredient, which is already open, and saves it.
pub fn save_new_ingredient(tab: BrowserTab, name: Str, fields: [(Str, Str)]) {
  tab.type("Name", name)
  fill_in(tab, fields)
  tab.click("Save")
}
