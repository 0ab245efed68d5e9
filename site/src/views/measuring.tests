// Steps that the tests of an item's own measures share.
import test_tabs { BrowserTab, role }

// Adds the `number`th measure to the form that's open.
pub fn add_measure(tab: BrowserTab, number: Int, name: Str, size: Str, unit: Str) {
  tab.click("Add a measure")
  tab.type("Name of measure {number}", name)
  tab.type("Size of measure {number}", size)
  tab.type("Size of measure {number}: unit", unit)
}

// Gives an ingredient its first measure, from the pantry.
pub fn give_measure(tab: BrowserTab, ingredient: Str, name: Str, size: Str, unit: Str) {
  tab.click(role(:button, ingredient))
  add_measure(tab, 1, name, size, unit)
  tab.click("Save")
}

// A trimmed clove of 4 g, and a head of 50 g as bought.
pub fn measure_garlic(pantry: BrowserTab) {
  pantry.click(role(:button, "Garlic"))
  add_measure(pantry, 1, "clove", "4", "g")
  add_measure(pantry, 2, "head", "50", "g")
  pantry.click("As bought: measure 2")
  pantry.click("Save")
}
