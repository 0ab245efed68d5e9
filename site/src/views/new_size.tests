import test_tabs { BrowserTab, css, open_tab, role }
import ../other_tab { replace_line_unheard, saved_text }
import ../rules/amount { Amount }
import ../steps { add_line, change_ingredient, portion_cost }
import ./measuring { add_measure, give_measure, measure_garlic }

with test_tabs

fn listed(tab: BrowserTab) -> List<Text> { tab.texts(css(".new-size li")) }

test "a case that's corrected to 9 L asks, keeps the amounts, and is one step to undo" {
  set_time_limit(120s)
  (tab, card) = (open_tab("/pantry"), open_tab("/recipes/coq-au-vin"))
  change_ingredient(tab, "Red wine", [("Pack", "case")])
  expect tab.count(css("dialog")) == 0

  change_ingredient(tab, "Red wine", [
    ("Pack size", "9"), ("Pack size: unit", "L"), ("Pack price", "96"),
  ])
  expect listed(tab) == ["Bordelaise (½ case, 375 ml)", "Coq au vin (1 case, 750 ml)"]
  expect tab.has_text(css(".new-size"), "A case of Red wine held 750 ml, and will hold 9 L.")
  tab.click("Keep the amounts")
  expect tab.is_visible(
    "Rewrote cases of Red wine as what they held, in Bordelaise and Coq au vin."
  )
  expect card.texts(css(".entry"))[1] == "750 ml Red wine $8.00"
  expect portion_cost(card) == "$6.24"
  expect open_tab("/recipes/bordelaise").texts(css(".total b")) == ["$10.80"]

  tab.click("Undo")
  expect tab.texts(css("tbody tr")).has("Red wine case of 750 ml $ – $12.00 per L 4")
  expect card.texts(css(".entry"))[1] == "1 case Red wine $9.00"
  expect portion_cost(card) == "$6.42"
}

test "nothing is saved or lost until the cook chooses, and kept counts follow the new size" {
  set_time_limit(120s)
  (tab, card) = (open_tab("/pantry"), open_tab("/recipes/coq-au-vin"))
  change_ingredient(tab, "Red wine", [("Pack size", "1500"), ("Pack price", "16")])
  tab.press("enter")
  if each(true, false) { tab.click("Back") } else { tab.press("escape") }
  expect listed(tab) == [] and saved_text(tab) is none
  expect tab.value("Pack size") == "1500" and tab.value("Pack price").to_float() == 16.0

  tab.click("Save")
  tab.click("Keep the counts")
  expect tab.count(css("dialog")) == 0 and tab.count(css(".toast")) == 0
  expect card.texts(css(".entry"))[1] == "1 bottle Red wine $16.00"
  expect portion_cost(card) == "$7.57"

  tab.click("Undo")
  expect portion_cost(card) == "$6.42" and tab.is_disabled("Undo")
}

test "a double click on Save doesn't press the answer that opens under it" {
  tab = open_tab("/pantry")
  tab.resize(1280, 380)
  tab.click("Red wine")
  tab.type("Pack size", "1500")
  tab.hover("Save")
  save = tab.bounding_box("Save")
  tab.double_click("Save")
  expect saved_text(tab) is none
  expect tab.bounding_box("Keep the counts").overlaps(save)
}

test "what a bunch held goes by the old trim" {
  set_time_limit(120s)
  (answer, line) =
    each(("Keep the amounts", "0.325 oz Thyme $0.73"), ("Keep the counts", "½ bunch Thyme $2.25"))
  tab = open_tab("/pantry")
  change_ingredient(tab, "Thyme", [
    ("Pack size", "2"), ("Pack price", "4.50"), ("Percent trimmed", "0"),
  ])
  expect listed(tab) == ["Veal stock (½ bunch, 0.325 oz)"]
  tab.click(answer)
  tab.visit("/recipes/veal-stock")
  expect tab.texts(css(".entry"))[2] == line
}

test "nothing is asked if no line counts the pack, or its size is the same" {
  set_time_limit(120s)
  tab = open_tab("/pantry")
  change_ingredient(tab, "Butter", [("Pack size", "30")])
  expect tab.texts(css("tbody tr")).any(row => row.starts_with("Butter case of 30 lb"))
  change_ingredient(tab, "Red wine", [
    ("Pack size", "0.75"), ("Pack size: unit", "L"), ("Pack price", "10"),
  ])
  change_ingredient(tab, "Thyme", [("Percent trimmed", "20")])
  expect tab.count(css("dialog")) == 0

  tab.visit("/recipes/coq-au-vin")
  expect tab.texts(css(".entry"))[1] == "1 bottle Red wine $10.00"
  tab.visit("/recipes/veal-stock")
  expect tab.texts(css(".entry"))[2] == "½ bunch Thyme $1.13"
}

test "a batch is whatever its recipe makes" {
  set_time_limit(120s)
  (card, aioli) = (open_tab("/recipes/coq-au-vin"), open_tab("/recipes/aioli"))
  add_line(card, "1 batch aioli")
  aioli.click("Edit")
  aioli.type("Batch size", "5")
  aioli.click("Save")
  expect aioli.count(css("dialog")) == 0 and aioli.is_visible("House sauce · makes 5 cups")
  expect card.texts(css(".entry")).last() == "1 batch Aioli house-made $3.64"
}

test "the counts can still be kept once the amounts have been refused" {
  set_time_limit(120s)
  (card, tab) = (open_tab("/recipes/onion-soup"), open_tab("/pantry"))
  add_line(card, "2000 bottles white wine")
  saved = saved_text(card)
  change_ingredient(tab, "White wine", [
    ("Pack size", "1"), ("Pack size: unit", "L"), ("Pack price", "11"),
  ])
  expect listed(tab) == ["Onion soup (2000 bottles, 1,500,000 ml)"]

  tab.click("Keep the amounts")
  expect tab.has_text(css(".toast"), "That wasn't saved. Onion soup uses it by the bottle")
  expect saved_text(tab) == saved

  tab.click("Keep the counts")
  expect card.texts(css(".entry")).last() == "2000 bottles White wine $22,000.00"
}

test "a count that this tab hadn't heard of is asked about too" {
  set_time_limit(120s)
  tab = open_tab("/pantry")
  change_ingredient(tab, "Butter", [("Pack size", "30")])
  half_a_case = Quantity { amount: Amount { top: 1, bottom: 2 }, unit: none }
  replace_line_unheard(tab, "veal-stock", 2, "butter", half_a_case)
  saved = saved_text(tab)
  change_ingredient(tab, "Butter", [("Pack size", "20")])
  expect listed(tab) == ["Veal stock (½ case, 15 lb)"] and saved_text(tab) == saved
}

test "an open question follows another tab's lines, and its answer can't undo that tab's price" {
  set_time_limit(120s)
  (tab, other) = (open_tab("/pantry"), open_tab("/recipes/aioli"))
  change_ingredient(tab, "Thyme", [("Pack size", "2")])
  add_line(other, "2 bunches thyme")
  expect listed(tab) == ["Veal stock (½ bunch, 0.325 oz)", "Aioli (2 bunches, 1.3 oz)"]

  other.visit("/pantry")
  change_ingredient(other, "Thyme", [("Pack price", "3")])
  saved = saved_text(other)
  for answer in ["Keep the amounts", "Keep the counts", "Back"] { tab.click(answer) }
  expect tab.has_text(css(".toast"), "changed since you opened it")
  expect saved_text(tab) == saved and tab.value("Pack size") == "2"
}

test "a form left open on 1 bottle can't save it as a bigger one" {
  set_time_limit(120s)
  (card, pantry) = (open_tab("/recipes/coq-au-vin"), open_tab("/pantry"))
  card.click("Change Red wine")
  change_ingredient(pantry, "Red wine", [("Pack size", "1500"), ("Pack price", "16")])
  pantry.click("Keep the amounts")

  card.click("Save")
  expect card.has_text(css(".toast"), "changed since you opened it")
  expect card.texts(css(".entry"))[1] == "750 ml Red wine $8.00"
}

// The pantry, and the card for Coq au vin with 6 cloves and 2 heads of garlic.
fn open_with_garlic() -> (BrowserTab, BrowserTab) {
  (tab, card) = (open_tab("/pantry"), open_tab("/recipes/coq-au-vin"))
  measure_garlic(tab)
  add_line(card, "6 cloves garlic")
  add_line(card, "2 garlic heads")
  (tab, card)
}

fn added(card: BrowserTab) -> List<Text> { card.texts(css(".entry"))[6..] }

const garlic_lines: List<Text> = ["6 cloves Garlic $0.33", "2 heads Garlic $1.19"]

test "two measures that change size are one question, and either answer is one step to undo" {
  set_time_limit(120s)
  (tab, card) = open_with_garlic()
  sizes: [(Str, Str)] = [("Size of measure 1", "5"), ("Size of measure 2", "60")]
  change_ingredient(tab, "Garlic", sizes)
  expect listed(tab) == ["Coq au vin (6 cloves, 24 g)", "Coq au vin (2 heads, 87 g)"]
  expect tab.texts(css(".new-size p")) == [
    "One clove of Garlic held 4 g, and will hold 5 g. One head of Garlic held 50 g, and will hold 60 g. It's counted by the clove and the head in:",
  ]

  tab.click("Keep the amounts")
  expect tab.is_visible("Rewrote cloves and heads of Garlic as what they held, in Coq au vin.")
  expect added(card) == ["24 g Garlic $0.33", "87 g Garlic $1.19"]
  tab.click("Undo")
  expect added(card) == garlic_lines and tab.is_disabled("Undo")

  change_ingredient(tab, "Garlic", sizes)
  tab.click("Keep the counts")
  expect added(card) == ["6 cloves Garlic $0.41", "2 heads Garlic $1.43"]
  expect portion_cost(card) == "$6.73"
  expect tab.texts(css(".ripple li")).has("Coq au vin On target $6.67 → $6.73 per portion")
  tab.click("Undo")
  expect added(card) == garlic_lines
}

test "a new name, the same size, a new trim and a removal don't ask" {
  set_time_limit(120s)
  (tab, card) = open_with_garlic()
  change_ingredient(tab, "Garlic", [
    ("Name of measure 1", "tooth"),
    ("Plural of measure 1", "teeth"),
  ])
  expect added(card) == ["6 teeth Garlic $0.33", "2 heads Garlic $1.19"]
  tab.click("Undo")

  change_ingredient(tab, "Garlic", [
    ("Size of measure 1", "0.004"),
    ("Size of measure 1: unit", "kg"),
  ])
  expect added(card) == garlic_lines and tab.count(css("dialog")) == 0
  tab.click("Undo")

  change_ingredient(tab, "Garlic", [("Percent trimmed", "50")])
  expect added(card) == ["6 cloves Garlic $0.57", "2 heads Garlic $1.19"]
  expect tab.count(css(".toast")) == 0
  tab.click("Undo")

  tab.click(role(:button, "Garlic"))
  tab.type("Percent trimmed", "50")
  for button in ["Remove measure 2", "Save"] { tab.click(button) }
  expect added(card) == ["6 cloves Garlic $0.57", "87 g Garlic $2.07"]
  expect tab.is_visible("Rewrote heads of Garlic as what they held, in Coq au vin.")
}

test "a switch to trimmed asks, and two measures that swap names keep their lines" {
  set_time_limit(120s)
  (tab, card) = open_with_garlic()
  tab.click(role(:button, "Garlic"))
  tab.type("Name of measure 1", "head")
  tab.type("Name of measure 2", "clove")
  for button in ["As bought: measure 2", "Save"] { tab.click(button) }
  expect listed(tab) == ["Coq au vin (2 heads, 87 g)"]
  expect tab.has_text(css(".new-size"), "held 50 g as bought, and will hold 50 g trimmed.")
  tab.click("Keep the counts")
  expect added(card) == ["6 heads Garlic $0.33", "2 cloves Garlic $1.37"]
}

test "keeping the count of sprigs doesn't turn half a bunch into half a bag" {
  set_time_limit(120s)
  (tab, card) = (open_tab("/pantry"), open_tab("/recipes/coq-au-vin"))
  give_measure(tab, "Thyme", "sprig", "0.5", "g")
  add_line(card, "4 sprigs thyme")
  change_ingredient(tab, "Thyme", [
    ("Pack", "bag"), ("Pack size: unit", "lb"), ("Pack price", "32"), ("Size of measure 1", "1"),
  ])

  expect listed(tab) == ["Coq au vin (4 sprigs, 2 g)"]
  tab.click("Keep the counts")
  expect tab.is_visible("Rewrote bunches of Thyme as what they held, in Veal stock.")
  expect added(card) == ["4 sprigs Thyme $0.43"]
  card.visit("/recipes/veal-stock")
  expect card.texts(css(".entry"))[2] == "0.325 oz Thyme $1.00"
}

test "a pack and a measure share a question, whose answer misses a line that it didn't list" {
  set_time_limit(120s)
  (tab, card) = (open_tab("/pantry"), open_tab("/recipes/coq-au-vin"))
  give_measure(tab, "Thyme", "sprig", "0.5", "g")
  add_line(card, "4 sprigs thyme")
  change_ingredient(tab, "Thyme", [("Pack size", "2"), ("Size of measure 1", "1")])
  expect listed(tab) == ["Veal stock (½ bunch, 0.325 oz)", "Coq au vin (4 sprigs, 2 g)"]

  // Another tab makes Aioli's lemon 1 bunch of thyme.
  replace_line_unheard(tab, "aioli", 3, "thyme", Quantity { amount: Amount { top: 1 }, unit: none })

  tab.click("Keep the counts")
  expect tab.is_visible("Rewrote bunches of Thyme as what they held, in Aioli.")
  expect added(card) == ["4 sprigs Thyme $0.24"]
  card.visit("/recipes/aioli")
  expect card.texts(css(".entry"))[3] == "0.65 oz Thyme $1.13"
  card.visit("/recipes/veal-stock")
  expect card.texts(css(".entry"))[2] == "½ bunch Thyme $1.13"
}

test "a sauce's new ladle asks, and its card shows the recipes that were reached" {
  set_time_limit(120s)
  (tab, card) = (open_tab("/recipes/veal-stock"), open_tab("/recipes/bordelaise"))
  tab.click("Edit")
  add_measure(tab, 1, "ladle", "6", "fl oz")
  tab.click("Save")
  add_line(card, "2 ladles veal stock")

  tab.click("Edit")
  tab.type("Size of measure 1", "12")
  tab.click("Save")
  expect listed(tab) == ["Bordelaise (2 ladles, 12 fl oz)"]
  if each(true, false) {
    tab.click("Keep the counts")
    expect card.texts(css(".entry"))[4] == "2 ladles Veal stock house-made $3.43"
    expect tab.texts(css(".ripple li")).has("Steak frites Under target $10.88 → $11.04 per portion")
  } else {
    tab.click("Keep the amounts")
    expect card.texts(css(".entry"))[4] == "12 fl oz Veal stock house-made $1.72"
    expect tab.is_visible("Rewrote ladles of Veal stock as what they held, in Bordelaise.")
  }
}

test "a question whose last line another tab removes says so, and rewrites nothing" {
  set_time_limit(120s)
  (tab, card) = (open_tab("/pantry"), open_tab("/recipes/veal-stock"))
  change_ingredient(tab, "Thyme", [("Pack size", "2")])
  expect listed(tab) == ["Veal stock (½ bunch, 0.325 oz)"]

  for button in ["Change Thyme", "Remove line"] { card.click(button) }
  expect listed(tab) == [] and tab.is_visible("No line counts it any more.")

  tab.click("Keep the amounts")
  expect tab.texts(css("tbody tr")).has("Thyme bunch of 2 oz $ 35% $27.69 per lb 0")
  expect tab.count(css("dialog")) == 0 and tab.count(css(".toast")) == 0
}
