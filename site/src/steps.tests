// Steps that the page tests share.
import test_tabs { BrowserTab, css }

pub fn add_line(card: BrowserTab, typed: Str) {
  card.type("Add a line", typed)
  card.press("enter")
}

pub fn reprice(pantry: BrowserTab, ingredient: Str, price: Str) {
  pantry.type("Price of {ingredient}", price)
  pantry.press("enter")
}

pub fn set_menu_price(card: BrowserTab, price: Str) {
  card.type("Menu price", price)
  card.press("enter")
}

pub fn portion_cost(card: BrowserTab) -> Text {
  costs = card.texts(css(".figure")).filter_map(it => it.strip_prefix("Portion cost "))
  [only] = costs else panic("a dish's card gives one portion cost")
  only
}
