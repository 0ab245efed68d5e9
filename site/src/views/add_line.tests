import test_tabs { css, open_tab, role }

with test_tabs

test "a line is typed in one go, and a second Enter adds nothing" {
  tab = open_tab("/recipes/demi-glace")
  tab.type("Add a line", "1/2 bunch thy")
  expect tab.texts(role(:option))[0] == "Thyme ½ bunch · $1.13"
  tab.press("enter")
  tab.press("enter")
  expect tab.texts(css(".entry"))[2..] == ["½ bunch Thyme $1.13"]
  expect tab.texts(css(".total b")) == ["$17.69"] and tab.value("Add a line") == ""
}

test "a line with no amount asks for one" {
  tab = open_tab("/recipes/demi-glace")
  tab.type("Add a line", "butter")
  tab.press("enter")
  tab.type("Amount", "1/4")
  tab.press("enter")
  expect tab.texts(css(".entry"))[2..] == ["¼ lb Butter $1.10"]
}

test "something new is entered on the way, and canceling keeps what was typed" {
  tab = open_tab("/recipes/demi-glace")
  tab.type("Add a line", "4 oz Bacon")
  tab.press("enter")
  tab.click("Cancel")
  expect tab.value("Add a line") == "4 oz Bacon" and tab.is_disabled("Undo")

  tab.type("Add a line", "8 oz Bacon")
  tab.press("enter")
  tab.type("Pack size", "15")
  tab.type("Pack price", "90")
  tab.click("Save")
  expect tab.texts(css(".entry"))[2..] == ["8 oz Bacon $3.00"]
}

test "a recipe can't be put in itself, or in anything that it's made from" {
  tab = open_tab("/recipes/veal-stock")
  tab.type("Add a line", "1 cup veal stock")
  expect tab.texts(role(:option)) == ["Veal stock A recipe can't contain itself"]
  tab.press("enter")
  tab.type("Add a line", "1 cup bordelaise")
  expect tab.texts(role(:option)) == ["Bordelaise It already contains this recipe"]
  tab.press("enter")
  expect tab.count(css(".entry")) == 3
}

test "two tabs can't make a loop between them" {
  (aioli, frites) = (open_tab("/recipes/aioli"), open_tab("/recipes/frites"))
  aioli.type("Add a line", "1 frites")
  aioli.press("enter")
  frites.type("Add a line", "1 cup aioli")
  frites.press("enter")
  aioli.click("Save")
  expect aioli.has_text(css(".toast"), "It would put a recipe inside itself.")
}

test "an ingredient is found by its own name, though it starts with a number or has a near twin" {
  (name, typed, offered) = each(
    ("1000 Island dressing", "1000 island dressing", "1000 Island dressing case of 115 pieces"),
    ("2% milk", "2% mi", "2% milk case of 115 pieces"),
    ("Frités", "2 frités", "Frités 2 pieces · $0.83"),
  )
  tab = open_tab("/pantry")
  tab.click("Lemons")
  tab.type("Name", name)
  tab.click("Save")

  tab.visit("/recipes/demi-glace")
  tab.type("Add a line", typed)
  expect tab.texts(role(:option))[0] == offered
}

test "two shallots don't become two pounds" {
  tab = open_tab("/recipes/coq-au-vin")
  tab.type("Add a line", "2 shallots")
  tab.press("enter")
  tab.press("enter")
  expect tab.texts(css(".entry"))[6..] == []
  expect tab.value("Amount") == "" and tab.has_text(css("dialog"), "bag of 5 lb")

  tab.type("Amount", "3")
  tab.type("Unit", "oz")
  tab.click("Save")
  tab.type("Add a line", "2 onions")
  tab.press("enter")
  expect tab.texts(css(".entry"))[6..] == ["3 oz Shallots $0.63", "2 pieces Onions $0.86"]
}
