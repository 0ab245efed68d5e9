import test_tabs { css, open_tab, role }
import unicode
import ../other_tab { change_ingredient_unheard }
import ../rules/examples
import ../steps { add_line, edit_ingredient, pack_of, portion_cost, reprice, save_new_ingredient }
import ./measuring { add_measure, give_measure, measure_garlic }

with test_tabs

test "a line is typed in one go, and a second Enter adds nothing" {
  tab = open_tab("/recipes/demi-glace")
  tab.type("Add a line", "1/2 bunch thy")
  expect tab.texts(role(:option))[0] == "Thyme ½ bunch · $1.13"
  tab.press("enter")
  tab.press("enter")
  expect tab.texts(css(".entry"))[2..] == ["½ bunch Thyme $1.13"]
  expect tab.texts(css(".total b")) == ["$17.69"] and tab.value("Add a line") == ""
}

test "a line with no amount asks for one" {
  tab = open_tab("/recipes/demi-glace")
  add_line(tab, "butter")
  tab.type("Amount", "1/4")
  tab.press("enter")
  expect tab.texts(css(".entry"))[2..] == ["¼ lb Butter $1.10"]
}

test "something new is entered on the way, and canceling keeps what was typed" {
  tab = open_tab("/recipes/demi-glace")
  add_line(tab, "4 oz Bacon")
  tab.click("Cancel")
  expect tab.value("Add a line") == "4 oz Bacon" and tab.is_disabled("Undo")

  add_line(tab, "8 oz Bacon")
  tab.type("Pack size", "15")
  tab.type("Pack price", "90")
  tab.click("Save")
  expect tab.texts(css(".entry"))[2..] == ["8 oz Bacon $3.00"]
}

test "a recipe can't be put in itself, or in anything that it's made from" {
  tab = open_tab("/recipes/veal-stock")
  tab.type("Add a line", "1 cup veal stock")
  expect tab.texts(role(:option)) == ["Veal stock A recipe can't contain itself"]
  tab.press("enter")
  tab.type("Add a line", "1 cup bordelaise")
  expect tab.texts(role(:option)) == ["Bordelaise It already contains this recipe"]
  tab.press("enter")
  expect tab.count(css(".entry")) == 3
}

test "two tabs can't make a loop between them" {
  (aioli, frites) = (open_tab("/recipes/aioli"), open_tab("/recipes/frites"))
  add_line(aioli, "1 frites")
  aioli.type("Amount", "1")
  add_line(frites, "1 cup aioli")
  aioli.click("Save")
  expect aioli.has_text(css(".toast"), "It would put a recipe inside itself.")
}

test "an ingredient is found by its own name, though it starts with a number or has a near twin" {
  (name, typed, offered) = each(
    ("1000 Island dressing", "1000 island dressing", "1000 Island dressing case of 115 pieces"),
    ("2% milk", "2% mi", "2% milk case of 115 pieces"),
    ("Frités", "2 frités", "Frités 2 pieces · $0.83"),
  )
  tab = open_tab("/pantry")
  tab.click("Lemons")
  tab.type("Name", name)
  tab.click("Save")

  tab.visit("/recipes/demi-glace")
  tab.type("Add a line", typed)
  expect tab.texts(role(:option))[0] == offered
}

test "two shallots don't become two pounds" {
  tab = open_tab("/recipes/coq-au-vin")
  add_line(tab, "2 shallots")
  tab.press("enter")
  expect tab.texts(css(".entry"))[6..] == []
  expect tab.value("Amount") == "" and tab.has_text(css("dialog"), "bag of 5 lb")

  tab.type("Amount", "3")
  tab.type("Unit", "oz")
  tab.click("Save")
  add_line(tab, "2 onions")
  expect tab.texts(css(".entry"))[6..] == ["3 oz Shallots $0.63", "2 pieces Onions $0.86"]
}

test "a number is saved with what was typed after it, or else the cook is asked from blank" {
  set_time_limit(120s)
  (name, comes_in, understood): (Str, Str, List<Str>) = each(
    ("Shallots", "bag of 5 lb", ["oz"]),
    ("Red wine", "bottle of 750 ml", ["oz", "bottles"]),
    ("Eggs", "case of 15 dozen", ["", "oz", "cases"]),
    ("Aioli", "batch of 2½ cups", ["oz", "batches"]),
    ("Onion soup", "batch of 8 portions", ["", "oz", "batches"]),
  )
  tab = open_tab("/recipes/coq-au-vin")
  for word in ["", "oz", "bottles", "cases", "jars", "batches"] {
    add_line(tab, "2 {word} {name}")
    tab.press("enter")
    added = tab.texts(css(".entry .quantity"))[6..]
    if understood.has(word) {
      counted = if word != "" { word } else if name == "Eggs" { "pieces" } else { "portions" }
      expect added == ["2 {counted}"]
      tab.click("Undo")
    } else {
      expect added == []
      expect tab.value("Amount") == "" and tab.has_text(css("dialog"), comes_in)
      tab.click("Cancel")
    }
  }
}

test "something that's just been made is asked about from blank, and is kept if that's canceled" {
  set_time_limit(120s)
  (kind, comes_in) = each(("ingredient", "case of 20 lb"), ("sauce", "batch of 20 qt"))
  tab = open_tab("/recipes/coq-au-vin")
  tab.type("Add a line", each("2 leeks", "2 bunches leeks"))
  tab.click("New {kind} “leeks”…")
  tab.type("Name", "Leeks")
  tab.type(css("#whole"), "20")
  if kind == "ingredient" { tab.type("Pack price", "30") }
  tab.press("enter")
  tab.press("enter")
  expect tab.texts(css(".entry"))[6..] == []
  expect tab.value("Amount") == "" and tab.has_text(css("dialog"), comes_in)

  tab.click("Cancel")
  expect portion_cost(tab) == "$6.42"
  tab.visit(if kind == "ingredient" { "/pantry" } else { "/" })
  expect tab.has_text(css("main"), "Leeks")
}

test "cloves and heads of garlic are added at once, printed, and ordered by the bag" {
  set_time_limit(120s)
  tab = open_tab("/pantry")
  measure_garlic(tab)
  tab.visit("/recipes/coq-au-vin")
  tab.type("Add a line", "6 cloves garlic")
  expect tab.texts(css("[role=option]")) == ["Garlic 6 cloves · $0.33"]
  tab.press("enter")
  add_line(tab, "2 garlic heads")
  tab.set_printing(true)
  expect tab.texts(css(".entry"))[6..] == ["6 cloves Garlic $0.33", "2 heads Garlic $1.19"]
  expect portion_cost(tab) == "$6.67"

  tab.set_printing(false)
  tab.click(css(".quantity", text: "6 cloves"))
  expect tab.texts(css(".entry-step")) == [
    "24 g as 1 clove = 4 g",
    "27.6 g before 13% is trimmed away",
    "0.0608 bag of 1 lb, at $5.40 a bag",
  ]

  tab.click("Raw purchases")
  tab.type("Portions to cook", "60")
  expect tab.texts(css("tbody tr")).has("Garlic 2.81 lb 3 bags $15.19")
}

test "wine that comes by the case can be counted by the bottle" {
  set_time_limit(120s)
  (tab, card) = (open_tab("/pantry"), open_tab("/recipes/onion-soup"))
  edit_ingredient(tab, "Red wine", pack_of("case", "9", "L", "96"))
  add_measure(tab, 1, "bottle", "750", "ml")
  tab.click("Save")
  expect open_tab("/recipes/coq-au-vin").texts(css(".entry"))[1] == "750 ml Red wine $8.00"
  add_line(card, "1/2 bottle red wine")
  add_line(card, "1 jug red wine")
  expect card.texts(css(".entry"))[5..] == ["½ bottle Red wine $4.00"]
  expect card.value("Amount") == ""

  tab.click("Red wine")
  add_measure(tab, 2, "", "1", "L")
  for (name, reason) in [("Cups", "a unit"), ("case", "the pack"), ("bottles", "another measure")] {
    tab.type("Name of measure 2", name)
    tab.click("Save")
    expect tab.has_text(css("dialog .alert"), reason)
  }

  tab.click("Remove measure 2")
  tab.type("Pack", "bottle")
  tab.click("Save")
  expect tab.is_visible("“bottle” can't be both a measure and the pack that it comes in.")
}

test "a ladle of stock is scaled in ladles, follows a new price, and can't go in the stock" {
  set_time_limit(120s)
  (stock, tab) = (open_tab("/recipes/veal-stock"), open_tab("/recipes/bordelaise"))
  stock.click("Edit")
  add_measure(stock, 1, "ladle", "6", "fl oz")
  stock.click("Save")
  stock.type("Add a line", "1 ladle veal stock")
  expect stock.texts(role(:option)) == ["Veal stock A recipe can't contain itself"]
  stock.press("enter")
  expect stock.count(css(".entry")) == 3

  add_line(tab, "2 ladles of veal stock")
  add_line(tab, "1 ladle demi-glace")
  expect tab.texts(css(".entry"))[4..] == ["2 ladles Veal stock house-made $1.72"]

  stock.visit("/recipes/steak-frites")
  stock.click(css(".what", text: "Bordelaise house-made"))
  expect stock.texts(css(".entry")).has("0.75 ladle Veal stock house-made $0.64")
  expect portion_cost(stock) == "$10.88"

  stock.visit("/pantry")
  reprice(stock, "Veal bones", "225")
  expect tab.texts(css(".entry"))[4] == "2 ladles Veal stock house-made $3.30"
}

test "a drizzle needs the weight of a spoon, and a flat of eggs loses nothing" {
  set_time_limit(120s)
  tab = open_tab("/pantry")
  give_measure(tab, "Honey", "drizzle", "1", "tsp")
  give_measure(tab, "Eggs", "flat", "30", "piece")
  tab.visit("/recipes/coq-au-vin")
  add_line(tab, "3 drizzles honey")
  expect tab.texts(css(".entry"))[6..] == ["3 drizzles Honey $?"]
  expect portion_cost(tab) == "$6.42+"
  expect tab.texts(css(".gap")) == ["Honey has no stated weight for a spoon or a cup of it."]

  tab.click("Weigh a cup")
  tab.type("Weight of that volume", "340")
  tab.click("Save")
  add_line(tab, "1 flat eggs")
  expect tab.texts(css(".entry"))[6..] == ["3 drizzles Honey $0.26", "1 flat Eggs $8.70"]
}

test "a tab that hasn't heard of a clove's new size can't add cloves" {
  set_time_limit(120s)
  tab = open_tab("/pantry")
  give_measure(tab, "Garlic", "clove", "4", "g")
  tab.visit("/recipes/coq-au-vin")
  tab.type("Add a line", "6 cloves garlic")
  change_ingredient_unheard(tab, "garlic", garlic => {
    for _, edit clove in garlic.measures { clove.size = examples.unit_amount(5, :g) }
  })

  tab.press("enter")
  expect tab.count(css(".entry")) == 6
    and tab.has_text(css(".toast"), "changed since you opened it")
}

test "an unknown word is made a measure on the way, and the line is added" {
  set_time_limit(120s)
  tab = open_tab("/recipes/coq-au-vin")
  tab.type("Add a line", "4 sprigs thyme")
  expect tab.texts(css("[role=option]")) == [
    "New ingredient “sprigs thyme”…",
    "New sauce “sprigs thyme”…",
    "New measure “sprig” of Thyme…",
  ]

  tab.click("New measure “sprig” of Thyme…")
  expect tab.value("Name") == "Thyme" and tab.value("Name of measure 1") == "sprig"
  expect tab.value("Size of measure 1") == "" and tab.is_focused("Size of measure 1")
  tab.press("enter")
  expect tab.is_visible(drafts.amount_advice)

  tab.type("Size of measure 1", "0.5")
  tab.press("enter")
  expect tab.texts(css(".entry"))[6..] == ["4 sprigs Thyme $0.24"] and tab.value("Add a line") == ""
}

test "if the word doesn't become a measure, two slices don't become two onions" {
  set_time_limit(120s)
  tab = open_tab("/recipes/coq-au-vin")
  tab.type("Add a line", "2 slices onions")
  tab.click("New measure “slice” of Onions…")
  tab.type("Size of measure 1", "20")
  if each(true, false) {
    tab.type("Name of measure 1", "ring")
  } else {
    tab.click("Remove measure 1")
  }

  tab.click("Save")
  expect tab.count(css(".entry")) == 6 and tab.value("Amount") == ""

  tab.click("Cancel")
  add_line(tab, "2 onions")
  expect tab.texts(css(".entry"))[6..] == ["2 pieces Onions $0.86"]
}

test "a new measure isn't a way to put a recipe inside itself" {
  tab = open_tab("/recipes/veal-stock")
  tab.type("Add a line", "1 ladle demi-glace")
  expect tab.texts(css("[role=option][aria-disabled=true]"))
    == ["New measure “ladle” of Demi-glace… It already contains this recipe"]
}

test "eight slices don't become eight loaves when the name is corrected" {
  tab = open_tab("/recipes/onion-soup")
  add_line(tab, "8 slices sourdough")
  save_new_ingredient(tab, "Sourdough", pack_of("case", "6", "piece", "30"))
  expect tab.texts(css(".entry"))[5..] == [] and tab.value("Amount") == ""
  expect portion_cost(tab) == "$3.73"

  tab.type("Amount", "½")
  tab.click("Save")
  expect tab.texts(css(".entry"))[5..] == ["½ piece Sourdough $2.50"]
}

test "a pound and four ounces don't become a pound when the name is corrected" {
  tab = open_tab("/recipes/coq-au-vin")
  add_line(tab, "1 lb 4 oz lardons")
  save_new_ingredient(tab, "Lardons", pack_of("case", "10", "lb", "80"))
  expect tab.texts(css(".entry"))[6..] == [] and tab.value("Amount") == ""

  tab.type("Amount", "20")
  tab.type("Unit", "oz")
  tab.click("Save")
  expect tab.texts(css(".entry"))[6..] == ["20 oz Lardons $10.00"]
  expect tab.texts(css(".figure")).has("Margin 71.1%") and tab.is_visible("Under target")
}

test "a new ingredient that's only given a capital is added at once" {
  tab = open_tab("/recipes/coq-au-vin")
  add_line(tab, "8 oz lardons")
  save_new_ingredient(tab, "Lardons", pack_of("case", "10", "lb", "80"))
  expect tab.texts(css(".entry"))[6..] == ["8 oz Lardons $4.00"] and tab.count(css("dialog")) == 0
}

test "something new is added at once under the name that was offered, and under no other" {
  set_time_limit(120s)
  (kind, unit) = each(("ingredient", "piece"), ("sauce", "lb"))
  (typed, offered, amount) = each(
    ("8 slices pâté", "slices pâté", if unit == "piece" { some("8 pieces") } else { none }),
    ("1 cup plus 2 tbsp pâté", "plus 2 tbsp pâté", some("1 cup")),
    ("1 pound pâté", "pâté", some("1 lb")),
  )
  same = [offered, unicode.upper(offered), " {offered} "]
  others: List<Text> = ["Pâté", "pound pâté", typed, "{offered}s", offered.replace("â", "a"), "Ham"]

  tab = open_tab("/recipes/demi-glace")
  for name in same + others.filter(other => unicode.lower(other) != offered) {
    tab.type("Add a line", typed)
    tab.click("New {kind} “{offered}”…")
    tab.type("Name", name)
    size = if kind == "sauce" { "Batch size" } else { "Pack size" }
    tab.type(size, "6")
    tab.type("{size}: unit", unit)
    tab.click("Save")

    added = tab.texts(css(".entry .quantity"))[2..]
    if same.has(name) and amount is some(expected) {
      expect added == [expected]
      tab.click("Undo")
    } else {
      expect added == [] and tab.value("Amount") == ""
      tab.click("Cancel")
    }

    tab.click("Undo")
  }
}

test "five grams of cloves aren't five cloves of garlic" {
  set_time_limit(120s)
  tab = open_tab("/pantry")
  give_measure(tab, "Garlic", "clove", "4", "g")
  tab.visit("/recipes/coq-au-vin")
  for typed in ["5 g cloves", "5g cloves"] {
    tab.type("Add a line", typed)
    expect tab.texts(css("[role=option]")) == ["New ingredient “cloves”…", "New sauce “cloves”…"]
  }

  add_line(tab, "6 cloves gar")
  expect tab.texts(css(".entry"))[6..] == ["6 cloves Garlic $0.33"]
}

test "one egg isn't an eggplant, and a kilo of potato isn't starch" {
  set_time_limit(120s)
  tab = open_tab("/pantry")
  tab.click("New ingredient")
  save_new_ingredient(tab, "Eggplant", pack_of("case", "24", "piece", "30"))
  tab.click("New ingredient")
  save_new_ingredient(tab, "Potato starch", pack_of("case", "5", "lb", "20"))

  tab.visit("/recipes/coq-au-vin")
  for typed in ["1 egg", "1 eggp", "1 kg potato", "1 kg potato starch"] { add_line(tab, typed) }
  expect tab.texts(css(".entry"))[6..] == [
    "1 piece Eggs $0.29",
    "1 piece Eggplant $1.25",
    "1 kg Potatoes $1.71",
    "1 kg Potato starch $8.82",
  ]

  tab.visit("/pantry")
  for button in ["Butter", "Use something else"] { tab.click(button) }
  tab.type("Use", "egg")
  tab.press("enter")
  expect tab.value("Use") == "Eggs"
}

test "a pack's word may begin a name before a measure, and portions of bread are pieces" {
  set_time_limit(120s)
  tab = open_tab("/pantry")
  give_measure(tab, "Baguette", "slice", "1/12", "piece")
  tab.visit("/recipes/coq-au-vin")
  for typed in ["2 bag slices", "4 portions baguette"] { add_line(tab, typed) }
  expect tab.texts(css(".entry"))[6..] == ["2 slices Baguette $0.42", "4 pieces Baguette $10.00"]
}
