import test_tabs { css, open_tab, role }

with test_tabs

test "a line is typed in one go, and a second Enter adds nothing" {
  tab = open_tab("/recipes/demi-glace")
  tab.type("Add a line", "1/2 bunch thy")
  expect tab.texts(role(:option))[0] == "Thyme ½ bunch · $1.13"
  tab.press("enter")
  tab.press("enter")
  expect tab.texts(css(".entry"))[2..] == ["½ bunch Thyme $1.13"]
  expect tab.texts(css(".total b")) == ["$17.69"] and tab.value("Add a line") == ""
}

test "a line with no amount asks for one" {
  tab = open_tab("/recipes/demi-glace")
  tab.type("Add a line", "butter")
  tab.press("enter")
  tab.type("Amount", "1/4")
  tab.press("enter")
  expect tab.texts(css(".entry"))[2..] == ["¼ lb Butter $1.10"]
}

test "something new is entered on the way, and canceling keeps what was typed" {
  tab = open_tab("/recipes/demi-glace")
  tab.type("Add a line", "4 oz Bacon")
  tab.press("enter")
  tab.click("Cancel")
  expect tab.value("Add a line") == "4 oz Bacon" and tab.is_disabled("Undo")

  tab.type("Add a line", "8 oz Bacon")
  tab.press("enter")
  tab.type("Pack size", "15")
  tab.type("Pack price", "90")
  tab.click("Save")
  expect tab.texts(css(".entry"))[2..] == ["8 oz Bacon $3.00"]
}

test "a recipe can't be put in itself, or in anything that it's made from" {
  tab = open_tab("/recipes/veal-stock")
  tab.type("Add a line", "1 cup veal stock")
  expect tab.texts(role(:option)) == ["Veal stock A recipe can't contain itself"]
  tab.press("enter")
  tab.type("Add a line", "1 cup bordelaise")
  expect tab.texts(role(:option)) == ["Bordelaise It already contains this recipe"]
  tab.press("enter")
  expect tab.count(css(".entry")) == 3
}

test "two tabs can't make a loop between them" {
  (aioli, frites) = (open_tab("/recipes/aioli"), open_tab("/recipes/frites"))
  aioli.type("Add a line", "1 frites")
  aioli.press("enter")
  aioli.type("Amount", "1")
  frites.type("Add a line", "1 cup aioli")
  frites.press("enter")
  aioli.click("Save")
  expect aioli.has_text(css(".toast"), "It would put a recipe inside itself.")
}

test "an ingredient is found by its own name, though it starts with a number or has a near twin" {
  (name, typed, offered) = each(
    ("1000 Island dressing", "1000 island dressing", "1000 Island dressing case of 115 pieces"),
    ("2% milk", "2% mi", "2% milk case of 115 pieces"),
    ("Frités", "2 frités", "Frités 2 pieces · $0.83"),
  )
  tab = open_tab("/pantry")
  tab.click("Lemons")
  tab.type("Name", name)
  tab.click("Save")

  tab.visit("/recipes/demi-glace")
  tab.type("Add a line", typed)
  expect tab.texts(role(:option))[0] == offered
}

test "two shallots don't become two pounds" {
  tab = open_tab("/recipes/coq-au-vin")
  tab.type("Add a line", "2 shallots")
  tab.press("enter")
  tab.press("enter")
  expect tab.texts(css(".entry"))[6..] == []
  expect tab.value("Amount") == "" and tab.has_text(css("dialog"), "bag of 5 lb")

  tab.type("Amount", "3")
  tab.type("Unit", "oz")
  tab.click("Save")
  tab.type("Add a line", "2 onions")
  tab.press("enter")
  expect tab.texts(css(".entry"))[6..] == ["3 oz Shallots $0.63", "2 pieces Onions $0.86"]
}

test "a number is saved with what was typed after it, or else the cook is asked from blank" {
  set_time_limit(120s)
  (name, comes_in, understood): (Str, Str, List<Str>) = each(
    ("Shallots", "bag of 5 lb", ["oz"]),
    ("Red wine", "bottle of 750 ml", ["oz", "bottles"]),
    ("Eggs", "case of 15 dozen", ["", "oz", "cases"]),
    ("Aioli", "batch of 2½ cups", ["oz", "batches"]),
    ("Onion soup", "batch of 8 portions", ["", "oz", "batches"]),
  )
  tab = open_tab("/recipes/coq-au-vin")
  for word in ["", "oz", "bottles", "cases", "jars", "batches"] {
    tab.type("Add a line", "2 {word} {name}")
    tab.press("enter")
    tab.press("enter")
    added = tab.texts(css(".entry .quantity"))[6..]
    if understood.has(word) {
      counted = if word != "" { word } else if name == "Eggs" { "pieces" } else { "portions" }
      expect added == ["2 {counted}"]
      tab.click("Undo")
    } else {
      expect added == []
      expect tab.value("Amount") == "" and tab.has_text(css("dialog"), comes_in)
      tab.click("Cancel")
    }
  }
}

test "something that's just been made is asked about from blank, and is kept if that's canceled" {
  set_time_limit(120s)
  (kind, comes_in) = each(("ingredient", "case of 20 lb"), ("sauce", "batch of 20 qt"))
  tab = open_tab("/recipes/coq-au-vin")
  tab.type("Add a line", each("2 leeks", "2 bunches leeks"))
  tab.click("New {kind} “leeks”…")
  tab.type("Name", "Leeks")
  tab.type(css("#whole"), "20")
  if kind == "ingredient" { tab.type("Pack price", "30") }
  tab.press("enter")
  tab.press("enter")
  expect tab.texts(css(".entry"))[6..] == []
  expect tab.value("Amount") == "" and tab.has_text(css("dialog"), comes_in)

  tab.click("Cancel")
  expect tab.texts(css(".figure"))[1] == "Portion cost $6.42"
  tab.visit(if kind == "ingredient" { "/pantry" } else { "/" })
  expect tab.has_text(css("main"), "Leeks")
}
