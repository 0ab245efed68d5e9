// Steps that read what the browser has saved, and that save as another tab would.
import json
import test_tabs { BrowserTab }
import ./rules/items { Ingredient, Line, Quantity }
import ./rules/kitchen { Kitchen }

pub fn saved_text(tab: BrowserTab) -> Text? { tab.stored(:unsent, "kitchen") }

pub fn saved_by(tab: BrowserTab) -> Kitchen? { json.try_decode<Kitchen>(try saved_text(tab)) }

pub fn save_text(tab: BrowserTab, text: Str, is_heard: Bool = true) {
  tab.store(:unsent, "kitchen", text, is_heard: is_heard)
}

// The tab isn't told, as if it had been asleep.
pub fn save_unheard(tab: BrowserTab, kitchen: Kitchen) {
  save_text(tab, json.encode(kitchen), is_heard: false)
}

fn change_unheard<E>(tab: BrowserTab, change: fn(edit Kitchen) fails E) fails E {
  var kitchen = saved_by(tab) else panic("the test has saved a kitchen")
  change(edit kitchen)
  save_unheard(tab, kitchen)
}

// The line at `at` keeps its place and its id.
pub fn replace_line_unheard(tab: BrowserTab, recipe: Str, at: Size, used: Str, quantity: Quantity) {
  change_unheard(tab, kitchen => {
    var item = copy kitchen.item(recipe)
    if edit item is :recipe(it) {
      it.lines[at] = Line { id: it.lines[at].id, item: used, quantity }
    }

    kitchen.put(recipe, item)
  })
}

pub fn change_ingredient_unheard(tab: BrowserTab, id: Str, change: fn(edit Ingredient)) {
  change_unheard(tab, kitchen => {
    var item = copy kitchen.item(id)
    if edit item is :ingredient(ingredient) { change(edit ingredient) }
    kitchen.put(id, item)
  })
}
