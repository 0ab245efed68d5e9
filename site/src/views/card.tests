import json
import test_tabs { css, open_tab }
import ../other_tab { save_text }
import ../sample
import ../steps { add_line }

with test_tabs

test "a card lists its lines and their costs" {
  tab = open_tab("/")
  tab.click(css("h2", text: "Steak frites"))
  expect tab.texts(css(".entry")) == [
    "2 lb Hanger steak $33.90",
    "¾ cup Bordelaise house-made $4.28",
    "800 g Frites house-made $3.16",
    "½ cup Aioli house-made $0.73",
    "4 tbsp Butter $0.55",
    "2 tbsp Parsley $0.25",
  ]
  expect tab.texts(css(".total b")) == ["$42.87"]
}

test "a line unfolds through its conversion and its trim, to the pack" {
  tab = open_tab("/recipes/steak-frites")
  tab.click(css(".what", text: "Parsley"))
  expect tab.texts(css(".entry-step")) == [
    "7.5 g by weight, as 1 cup = 60 g",
    "12.5 g before 40% is trimmed away",
    "0.208 bunch of 60 g, at $1.20 a bunch",
  ]
}

test "a sauce unfolds through other sauces, scaled to what this dish uses" {
  tab = open_tab("/recipes/steak-frites")
  for sauce in ["Bordelaise", "Demi-glace", "Veal stock"] {
    tab.click(css(".what", text: "{sauce} house-made"))
  }

  expect tab.texts(css(".entry"))[2..10] == [
    "0.375 batch of 2 cups, at $11.42 a batch",
    "0.563 cup Demi-glace house-made $2.33",
    "0.141 batch of 1 qt, at $16.56 a batch",
    "0.422 qt Veal stock house-made $1.93",
    "0.0527 batch of 8 qt, at $36.59 a batch",
    "0.791 lb Veal bones $1.78",
    "0.211 piece Onions $0.09",
    "0.0264 bunch Thyme $0.06",
  ]
  tab.click("Fold all")
  expect tab.count(css(".entry")) == 6
  tab.click("Unfold all")
  expect tab.texts(css(".entry-step")).has("0.0158 case of 50 lb, at $112.50 a case")
}

test "the working stops where a conversion is missing" {
  tab = open_tab("/recipes/honey-madeleines")
  tab.click(css(".what", text: "Honey"))
  expect tab.texts(css(".entry"))[3..6] == [
    "6 tbsp Honey $?",
    "? by weight, as no conversion from volume is stated",
    "? of 5 lb, at $27.50 a jar",
  ]
  expect tab.texts(css(".total b")) == ["$2.64+"]
}

test "only a recipe has a card" {
  tab = open_tab("/recipes/{each("butter", "gone")}")
  expect tab.is_visible("There's no such recipe")
}

test "a sauce that can't be converted still unfolds, but gives no amounts" {
  tab = open_tab("/recipes/frites")
  add_line(tab, "50 g demi")
  tab.click(css(".what", text: "Demi-glace house-made"))
  expect tab.texts(css(".entry"))[5..] == ["? Veal stock house-made $?", "? Red wine $?"]
}

test "a line's dot has the color of its helping on the plate" {
  tab = open_tab("/recipes/steak-frites")
  expect tab.attribute(css(`.helping[stroke-dasharray="0 79.1 10.0 100"]`), "stroke") == "#e0a030"
  dot = tab.attribute(css(`[aria-posinset="2"] .swatch`), "style") else ""
  expect dot.replace("rgb(224, 160, 48)", "#e0a030").contains("#e0a030")
}

test "a line keeps its own figures, whatever id a backup gave it" {
  tab = open_tab("/recipes/steak-frites")
  id = json.encode(each("aioli/eggs", "aioli#0"))
  save_text(tab, json.encode(sample.bistro()).replace(`"id":"hanger-steak"`, `"id":` + id))
  tab.click(css(".what", text: "Aioli house-made"))
  expect tab.texts(css(".entry"))[0] == "2 lb Hanger steak $33.90"
  expect tab.count(css(".entry")) == 11

  tab.click("Change Hanger steak")
  expect tab.value("Amount") == "2"
}
