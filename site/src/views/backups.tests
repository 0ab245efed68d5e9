import test_tabs { BrowserTab, css, open_tab, role, wait }
import ../other_tab { save_text, saved_text }
import ../rules/kitchen { Items }
import ../steps { add_line, reprice }
import ./measuring { give_measure }

with test_tabs

fn choose_backup(tab: BrowserTab, contents: [u8]) {
  tab.add_file("backup.json", "application/json", contents)
  tab.click("Kitchen")
  tab.click("Restore a backup")
  tab.type("Choose a file", "backup.json")
}

test "a backup brings back a kitchen that was cleared" {
  tab = open_tab("/pantry")
  tab.type("Price of Mussels", "77")
  tab.click("Kitchen")
  tab.click("Download a backup")
  tab.click("Kitchen")
  tab.click("Start an empty kitchen")
  tab.click("Replace")
  expect tab.count(css(".dish")) == 0 and tab.is_visible("There are no sauces yet.")

  choose_backup(tab, tab.downloads()[0].body)
  tab.click("Replace")
  expect tab.count(css(".dish")) == 6 and tab.is_visible("$12.22")
}

test "a file with a loop, a missing item or nonsense in it changes nothing" {
  good = json.encode(sample.bistro())
  bad = good.replace(`"item":"veal-bones"`, each(`"item":"bordelaise"`, `"item":"gone"`, "?"))
  tab = open_tab("/")
  choose_backup(tab, bad)
  expect tab.is_visible("That isn't a backup from this page, or it's damaged.")
  expect tab.count(css(".dish")) == 6
}

test "clearing the sample can be declined, or undone" {
  tab = open_tab("/")
  tab.click("Start your own kitchen")
  tab.click("Cancel")
  expect tab.count(css(".dish")) == 6

  tab.click("Start your own kitchen")
  tab.click("Replace")
  tab.click(css("nav a", text: "Pantry"))
  expect tab.is_visible("The pantry is bare. Add what you buy.")
  tab.click("Undo")
  expect tab.value("Price of Mussels") == "38.50"
}

test "a saved kitchen that can't be read is reported" {
  tab = open_tab("/")
  save_text(tab, "scrambled")
  tab.reload()
  expect tab.has_text(css("main .alert"), "couldn't be read")
}

test "a backup is refused if one of its cards couldn't be opened" {
  (id, opens) = each(("", false), ("..", false), ("a/..", false), ("a/b?c#d", true), ("...", true))
  tab = open_tab("/")
  backup = json.encode(sample.bistro()).replace(`"onion-soup"`, json.encode(id))
  choose_backup(tab, backup)
  if opens {
    tab.click("Replace")
    tab.click(css("h2", text: "Onion soup"))
    expect tab.texts(css("h1")) == ["Onion soup"]
  } else {
    expect tab.is_visible("That isn't a backup from this page, or it's damaged.")
  }
}

test "the question before a kitchen is replaced says that another tab can end Undo" {
  (tab, other) = (open_tab("/"), open_tab("/"))
  tab.click("Start your own kitchen")
  question = tab.texts(css("dialog"))[0]
  tab.click("Replace")

  other.click("New dish")
  other.type("Name", "Toast")
  other.click("Save")
  expect tab.is_disabled("Undo")
  expect question.contains("another tab")
}

const offer_in_menu = "Download the damaged kitchen"

fn download_from_menu(tab: BrowserTab, choice: Str) -> Text {
  before = tab.downloads().size
  tab.click("Kitchen")
  tab.click(role(:menuitem, choice))
  tab.downloads()[before].text()
}

test "a kitchen that can't be read can be downloaded, and isn't mixed up with a backup" {
  set_time_limit(120s)
  broken = `{"Gruyère": broken`
  tab = open_tab("/pantry")
  tab.click("Kitchen")
  expect tab.is_visible("Download a backup") and not tab.is_visible(offer_in_menu)

  save_text(tab, broken)
  tab.reload()
  tab.click(css("main .alert button"))
  expect tab.downloads()[0].text() == broken
  expect saved_text(tab) == broken and tab.is_disabled("Undo")

  for step in ["reprice", "reload", "empty"] {
    match step {
      "reprice" => reprice(tab, "Butter", "199")
      "reload" => tab.reload()
      else => {
        for button in ["Kitchen", "Start an empty kitchen", "Replace"] { tab.click(button) }
      }
    }

    shown = if step == "empty" {
      `{}`
    } else {
      json.encode(sample.bistro()).replace("158.40", "199.00")
    }

    expect download_from_menu(tab, offer_in_menu) == broken
    expect download_from_menu(tab, "Download a backup") == shown
  }

  expect tab.downloads()[1..3].map(file => file.name)
    == ["cost-of-a-plate-damaged.json", "cost-of-a-plate.json"]
}

test "the latest damaged kitchen is downloaded unaltered, whatever came before it or since" {
  set_time_limit(120s)
  tab = open_tab("/pantry")
  next = each("reprice", "restore", "reprice in another tab", "reprice with no room")
  texts: List<Text> = each(
    [" é\r\n\t🧀 \n"],
    [json.encode(sample.bistro()).replace(`"item":"veal-bones"`, `"item":"gone"`)],
    ["first", ""],
    ["first", "second", "third", "first", "fourth"],
  )
  for text in texts {
    tab.set_storage_full(false)
    save_text(tab, text)
    tab.visit("/pantry")
    expect download_from_menu(tab, offer_in_menu) == text

    tab.set_storage_full(next == "reprice with no room")
    match next {
      "restore" => {
        choose_backup(tab, `{}`)
        tab.click("Replace")
      }
      "reprice in another tab" => reprice(open_tab("/pantry"), "Butter", "199")
      else => reprice(tab, "Butter", "199")
    }

    expect download_from_menu(tab, offer_in_menu) == text
    tab.reload()
    expect download_from_menu(tab, offer_in_menu) == text
  }
}

test "damage that a tab saves over without hearing of it is offered too, however often it comes" {
  set_time_limit(120s)
  tab = open_tab("/pantry")
  for round in 1..=11 {
    save_text(tab, "damage {round}", is_heard: false)
    reprice(tab, "Butter", "{round}")
    expect download_from_menu(tab, offer_in_menu) == "damage {round}"

    // A browser starts only ten downloads a second.
    wait(1s)
  }
}

test "9000 sticks can't be rewritten, go into a backup, and aren't restored without their stick" {
  set_time_limit(120s)
  (tab, card) = (open_tab("/pantry"), open_tab("/recipes/aioli"))
  give_measure(tab, "Butter", "stick", "113", "g")
  add_line(card, "9000 sticks butter")
  saved = saved_text(tab)
  for button in ["Butter", "Remove measure 1", "Save"] { tab.click(button) }
  expect tab.has_text(css(".toast"), "That wasn't saved. Aioli uses it by the stick")
  expect tab.has_text(css(".toast"), "too many digits") and saved_text(tab) == saved
  tab.click("Cancel")

  backup = download_from_menu(tab, "Download a backup")
  for button in ["Kitchen", "Start an empty kitchen", "Replace"] { tab.click(button) }
  choose_backup(tab, backup)
  tab.click("Replace")
  expect card.texts(css(".entry"))[4] == "9000 sticks Butter $9,865.25"

  var edited = json.decode<Items>(backup)
  if edit edited["butter"] is :ingredient(butter) { butter.measures.clear() }
  for text in [json.encode(edited), backup.replace(`"stick"`, `"cup"`)] {
    choose_backup(tab, text)
    expect tab.is_visible("That isn't a backup from this page, or it's damaged.")
    tab.click("Cancel")
  }
}
