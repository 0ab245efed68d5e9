import json
import test_tabs { BrowserTab, css, open_tab }
import ./other_tab { save_text, save_unheard, saved_by, saved_text }
import ./rules/examples { bought, dish, kitchen_of, line, unit_amount }
import ./rules/units { Unit }
import ./steps { add_line, portion_cost, reprice, set_menu_price }

with test_tabs

fn salt() -> Item { :ingredient(bought("salt", unit_amount(1, :kg), 0.00)) }

fn brine() -> Item { dish("brine", 1, [line(50, :g, "salt")]) }

fn open_with(address: Str, all: [Item]) -> BrowserTab {
  tab = open_tab(address)
  save_text(tab, json.encode(kitchen_of(all)))
  tab
}

test "a tab that's behind can't delete what a recipe has come to use" {
  tab = open_with("/pantry", [salt()])
  tab.click("salt")
  save_unheard(tab, kitchen_of([salt(), brine()]))
  tab.click("Delete")
  expect tab.texts(css(".toast")).size == 1
  expect tab.has_text(css(".toast"), "It would leave a recipe without something that it uses.")
  expect saved_by(tab) == kitchen_of([salt(), brine()])
}

test "a tab that's behind can't bring back a deleted recipe, or use a deleted ingredient" {
  tab = open_with("/recipes/brine", [salt(), brine()])
  left = each(salt(), dish("brine", 1, []))
  tab.type("Add a line", "1 kg salt")
  save_unheard(tab, kitchen_of([left]))
  tab.press("enter")
  expect tab.has_text(css(".toast"), "That wasn't saved.")
  expect saved_by(tab) == kitchen_of([left])
}

test "Undo goes back a hundred steps" {
  set_time_limit(120s)
  tab = open_with("/pantry", [salt()])
  for price in 1..=101 { reprice(tab, "salt", "{price}") }

  for _ in 0..100 { tab.click("Undo") }
  expect tab.value("Price of salt") == "1.00" and tab.is_disabled("Undo")
}

test "any form that's saved untouched leaves the kitchen as another tab has since made it" {
  set_time_limit(120s)
  cupful = line(1, :cup, "salt")
  tab = open_with("/recipes/brine", [salt(), dish("brine", 1, [cupful])])
  tab.click(each("Edit", "Weigh a cup", "Change salt"))
  made = each(
    [salt(), dish("brine", 1, [Line { ..cupful, id: "another" }])],
    [salt(), dish("brine", 1, [line(2, :cup, "salt")])],
    [salt(), dish("brine", 1, [line(1, :oz, "salt")])],
    [salt(), dish("brine", 6, [cupful])],
    [Item.ingredient(bought("salt", unit_amount(2, :kg), 3.00)), dish("brine", 1, [cupful])],
  )
  save_unheard(tab, kitchen_of(made))

  tab.click("Save")
  expect saved_by(tab) == kitchen_of(made)
}

test "a line is saved beside whatever else another tab has done to its recipe" {
  tab = open_with("/recipes/brine", [salt(), brine()])
  tab.click("Change salt")
  tab.type("Amount", "60")
  more = Line { ..line(1, :oz, "salt"), id: "more" }
  save_unheard(tab, kitchen_of([salt(), dish("brine", 6, [more, line(50, :g, "salt")])]))
  tab.click("Save")
  expect saved_by(tab) == kitchen_of([salt(), dish("brine", 6, [more, line(60, :g, "salt")])])
}

test "a full browser isn't passed over in silence once its first notice is dismissed" {
  tab = open_with("/pantry", [salt()])
  tab.set_storage_full(true)
  reprice(tab, "salt", "1")
  tab.click("Dismiss")
  reprice(tab, "salt", "2")
  expect tab.has_text(css("body"), "couldn't be saved")
}

test "after any change, every screen warns just while there's something that a reload would lose" {
  tab = open_with("/pantry", [salt()])
  reprice(tab, "salt", "1")
  before = saved_by(tab)

  tab.set_storage_full(each(false, true))
  buttons = each("Undo", "salt,Delete", "Kitchen,Load the sample bistro,Replace")
  for button in buttons.split(',') { tab.click(button) }
  for screen in ["Recipes", "Pantry"] {
    tab.click(css("nav a", text: screen))
    is_warned = tab.count(css("main .alert"), showing: "couldn't be saved") == 1
    expect is_warned == (saved_by(tab) == before)
  }

  // The next save that works has the earlier change too.
  tab.set_storage_full(false)
  tab.click("New ingredient")
  tab.type("Name", "pepper")
  tab.type("Pack size", "1")
  tab.click("Save")
  expect tab.count(css("main .alert")) == 0
  shown = tab.texts(css("tbody tr"))
  tab.reload()
  expect tab.texts(css("tbody tr")) == shown
}

test "a backup has the newest work, even if this tab hadn't heard of it or couldn't save it" {
  tab = open_with("/recipes/brine", [salt(), brine()])
  if each(true, false) {
    save_unheard(tab, kitchen_of([salt()]))
  } else {
    tab.set_storage_full(true)
    for button in ["Edit", "Delete"] { tab.click(button) }
  }

  for button in ["Kitchen", "Download a backup"] { tab.click(button) }
  expect json.try_decode<Kitchen>(tab.downloads()[0].text()) == kitchen_of([salt()])
}

test "a price's ripple leaves out what another tab had already changed" {
  tab = open_with("/pantry", [salt(), brine()])
  save_unheard(tab, kitchen_of([:ingredient(bought("salt", unit_amount(1, :kg), 10.00)), brine()]))
  reprice(tab, "salt", "20")
  expect tab.texts(css(".ripple li p")) == ["$0.50 → $1.00 per portion"]
}

fn flakes() -> Item { :ingredient(bought("flakes", unit_amount(1, :lb), 9.00)) }

fn cure() -> Item { dish("cure", 1, [line(2, none, "salt")]) }

// The line keeps its id.
fn swapped(top: Int, unit: Unit) -> Line { Line { ..line(top, unit, "flakes"), id: "salt" } }

fn pick_flakes_for_salt() -> BrowserTab {
  tab = open_with("/pantry", [salt(), flakes(), brine(), cure()])
  for button in ["salt", "Use something else"] { tab.click(button) }
  tab.type("Use", "flakes")
  tab.press("enter")
  tab
}

test "a line's form can't put back what another tab has swapped out" {
  set_time_limit(120s)
  pantry = pick_flakes_for_salt()
  card = open_tab(each("/recipes/cure", "/recipes/brine"))
  card.click("Change salt")
  pantry.click("Swap")
  made = saved_by(pantry)
  card.click("Save")
  expect card.has_text(css(".toast"), "changed since you opened it") and saved_by(card) == made
}

test "a swap is refused if another tab has changed the old item, or taken away the new one" {
  tab = pick_flakes_for_salt()
  made: List<Item> = each(
    [Item.ingredient(bought("salt", unit_amount(5, :kg), 0.00)), flakes(), brine(), cure()],
    [flakes()],
    [salt(), brine(), cure()],
    [salt(), dish("flakes", 1, []), brine(), cure()],
  )
  save_unheard(tab, kitchen_of(made))
  tab.click("Swap")
  expect tab.has_text(css(".toast"), "changed since you opened it")
  expect saved_by(tab) == kitchen_of(made)
}

test "a swap names a ticked recipe that has lost the old item, and can then be made without it" {
  tab = pick_flakes_for_salt()
  others: List<Item> = if each(true, false) { [dish("cure", 1, [])] } else { [] }
  save_unheard(tab, kitchen_of([salt(), flakes(), brine()] + others))
  tab.click("Swap")
  expect tab.has_text(css(".toast"), "cure no longer has salt")
  expect saved_by(tab) == kitchen_of([salt(), flakes(), brine()] + others)

  tab.click("Swap")
  expect saved_by(tab)
    == kitchen_of([salt(), flakes(), dish("brine", 1, [swapped(50, :g)])] + others)
}

test "a swap takes a ticked recipe as another tab has left it, and no recipe that wasn't listed" {
  tab = pick_flakes_for_salt()
  more = Line { ..line(3, none, "salt"), id: "more" }
  unseen = dish("pickle", 1, [line(1, :oz, "salt")])
  save_unheard(tab, kitchen_of([
    salt(),
    flakes(),
    dish("brine", 6, [line(60, :g, "salt"), more]),
    cure(),
    unseen,
  ]))
  tab.click("Swap")
  expect saved_by(tab) == kitchen_of([
    salt(),
    flakes(),
    dish("brine", 6, [swapped(60, :g), Line { ..swapped(3, :kg), id: "more" }]),
    dish("cure", 1, [swapped(2, :kg)]),
    unseen,
  ])
}

test "two tabs can't make the same swap twice" {
  (slow, quick) = (pick_flakes_for_salt(), pick_flakes_for_salt())
  quick.click("Swap")
  expect slow.is_visible("No recipe uses it any more.") and slow.is_disabled("Swap")
}

fn is_out_of_date_in(tab: BrowserTab) -> Bool {
  tab.count(css("main .alert"), showing: "This tab is out of date") == 1
}

test "after a failed save, Undo doesn't erase the price that another tab has saved" {
  set_time_limit(120s)
  tab = open_tab("/pantry")
  reprice(tab, "Eggs", "53")
  tab.visit("/recipes/coq-au-vin")
  tab.set_storage_full(true)
  add_line(tab, "2 tbsp butter")
  expect tab.has_text(css("main .alert"), "couldn't be saved") and not is_out_of_date_in(tab)

  // A real browser that's full still has room for a price of the same length.
  tab.set_storage_full(false)
  other = open_tab("/pantry")
  reprice(other, "Chicken legs", "190")
  tab.press_in("Print", "ctrl+z")
  expect saved_by(tab)?.item("chicken-legs") is some(:ingredient(legs)) and legs.price == 190.00
  expect tab.is_disabled("Undo") and tab.is_disabled("Redo") and is_out_of_date_in(tab)
  expect tab.texts(css(".entry"))[6..] == ["2 tbsp Butter $0.28"]

  for button in ["Kitchen", "Download a backup"] { tab.click(button) }
  expect json.decode<Kitchen>(tab.downloads()[0].text()).item("coq-au-vin").calls_for("butter")

  tab.reload()
  expect tab.texts(css(".entry"))[0] == "5 lb Chicken legs $26.39"
  expect tab.count(css(".entry")) == 6 and tab.count(css("main .alert")) == 0
}

// What one tab should have, in a kitchen where only one dish's menu price changes.
data TabModel {
  price: Int = 1,
  undos: List<Int> = [],
  redos: List<Int> = [],
  is_out_of_date: Bool = false,
}

data BrowserModel { tabs: List<TabModel>, saved: Int = 1, is_full: Bool = false }

type Move = new_price | undo | redo | reload
data Turn { is_second_tab: Bool, move: Move, is_full: Bool }
type Turns = List<Turn> where it.size <= 8

fn BrowserModel.play(edit self, at: Size, move: Move, new_price: Int) {
  edit tab = @tabs[at]
  was = tab.price
  match move {
    :new_price => (tab.price, tab.undos, tab.redos) = (new_price, tab.undos + [was], [])
    :undo => {
      tab.price = tab.undos.pop() else return
      tab.redos.push(was)
    }
    :redo => {
      tab.price = tab.redos.pop() else return
      tab.undos.push(was)
    }
    :reload => tab = TabModel { price: @saved }
  }

  if @is_full or tab.is_out_of_date or tab.price == @saved { return }
  (price, other) = (tab.price, copy @tabs[1 - at])
  @tabs[1 - at] = if other.is_out_of_date or other.price != @saved {
    TabModel { price: other.price, is_out_of_date: true }
  } else {
    TabModel { price }
  }

  @saved = price
}

fn toast_at(price: Int) -> Item {
  menu_price = json.decode<Price>("{price}")
  :recipe(items.Recipe { name: "toast", role: :dish(Dish { portions: 1, menu_price }) })
}

fn play_in_two_tabs(turns: [Turn]) {
  tabs = [open_with("/recipes/toast", [toast_at(1)]), open_tab("/recipes/toast")]
  var model = BrowserModel { tabs: [TabModel {}, TabModel {}] }
  for number, turn in turns {
    at = if turn.is_second_tab { 1 } else { 0 }
    tabs[at].set_storage_full(turn.is_full)
    match turn.move {
      :new_price => { set_menu_price(tabs[at], "{number + 2}.00") }
      :undo => tabs[at].press_in("Print", "ctrl+z")
      :redo => tabs[at].press_in("Print", "ctrl+shift+z")
      :reload => tabs[at].reload()
    }

    model.is_full = turn.is_full
    model.play(at, turn.move, number + 2)
    expect saved_by(tabs[0]) == kitchen_of([toast_at(model.saved)])
    for which, expected in model.tabs {
      tab = tabs[which]
      expect tab.value("Menu price") == "{expected.price}.00"
      expect tab.is_disabled("Undo") == expected.undos.is_empty()
      expect tab.is_disabled("Redo") == expected.redos.is_empty()
      expect is_out_of_date_in(tab) == expected.is_out_of_date
      expect (tab.count(css("main .alert")) == 1)
        == (expected.is_out_of_date or expected.price != model.saved)
    }
  }
}

test "two tabs keep each other's work, whenever the browser is full" (turns: Turns) {
  set_time_limit(120s)
  play_in_two_tabs(turns)
}

test "whichever save failed, a tab that's out of date saves nothing, and undoes only what's new" {
  set_time_limit(120s)
  first = [Move.new_price, :new_price, :undo].map(move => Turn {
    is_second_tab: false,
    move,
    is_full: false,
  })

  failed = Turn { is_second_tab: false, move: each(Move.new_price, :undo, :redo), is_full: true }

  // The second tab may leave the saved kitchen just as it found it.
  seconds: List<Move> = each([Move.new_price], [Move.new_price, :undo])
  lasts = [Move.undo, :redo, :new_price, :undo, :undo, :redo, :reload, :new_price]
  play_in_two_tabs(
    first
      + [failed]
      + seconds.map(move => Turn { is_second_tab: true, move, is_full: false })
      + lasts.map(move => Turn { is_second_tab: false, move, is_full: false })
  )
}

test "a tab with unsaved changes that slept through another's save finds out before it acts" {
  set_time_limit(120s)
  tab = open_with("/recipes/toast", [toast_at(1)])
  tab.set_storage_full(true)
  for price in ["2", "3"] { set_menu_price(tab, price) }

  tab.click("Undo")
  tab.set_storage_full(false)
  save_unheard(tab, kitchen_of([toast_at(9)]))
  buttons = each("Undo", "Redo", "Duplicate", "Edit,Delete", "Kitchen,Download a backup")
  for button in buttons.split(',') { tab.click(button) }
  expect saved_by(tab) == kitchen_of([toast_at(9)]) and is_out_of_date_in(tab)

  tab.press_in("Kitchen", "ctrl+z")
  for button in ["Kitchen", "Download a backup"] { tab.click(button) }
  expect tab.downloads().last()?.text() == json.encode(kitchen_of([toast_at(2)]))
  expect saved_by(tab) == kitchen_of([toast_at(9)])
}

test "a tab that's out of date can swap and undo it, and the saved kitchen doesn't change" {
  set_time_limit(120s)
  tab = open_tab("/pantry")
  tab.set_storage_full(true)
  reprice(tab, "Eggs", "53")
  tab.set_storage_full(false)
  other = open_tab("/pantry")
  reprice(other, "Chicken legs", "190")
  saved = saved_text(other)
  expect is_out_of_date_in(tab)

  for button in ["Red wine", "Use something else"] { tab.click(button) }
  tab.type("Use", "White wine")
  tab.press("enter")
  tab.click("Swap")
  expect tab.is_visible("The change reached 4 recipes.") and saved_text(tab) == saved
  expect tab.texts(css(".ripple li")).has("Coq au vin On target $6.42 → $6.28 per portion")

  tab.click("Undo")
  expect tab.texts(css("tbody tr")).has("Red wine bottle of 750 ml $ – $12.00 per L 4")
  expect tab.is_disabled("Undo") and saved_text(tab) == saved

  other.visit("/recipes/coq-au-vin")
  expect other.texts(css(".entry"))[1] == "1 bottle Red wine $9.00"
  expect portion_cost(other) == "$8.09"
}
