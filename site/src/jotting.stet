// Reads a line as a cook would jot it down, such as "1 1/2 tbsp butter" or "200g of flour".
import unicode
import ./names { find_name, is_found_by, items_called }
import ./rules/amount { Amount }
import ./rules/items { Id, Item, Pack, Quantity }
import ./rules/kitchen { Kitchen }
import ./rules/units { Unit }

pub type Counted = unit(Unit) | pack(Pack) | batch

// A way to read the line as a count of an item's own measure, as in "6 cloves garlic".
pub data Reading { amount: Amount, word: Text, name: Text }

pub data Jotting {
  amount: Amount? = none,
  counted: Counted? = none,
  name: Text,
  readings: List<Reading> = [],
}

const long_names: [(Str, Unit)] = [
  ("gram", :g), ("kilo", :kg), ("kilogram", :kg), ("ounce", :oz), ("pound", :lb),
  ("teaspoon", :tsp), ("tablespoon", :tbsp), ("tbs", :tbsp), ("floz", :fl_oz),
  ("fluid ounce", :fl_oz), ("milliliter", :ml), ("millilitre", :ml), ("litre", :liter),
  ("each", :piece), ("portion", :piece),
]

pub fn Jotting.parse(typed: Str, kitchen: Kitchen) -> Jotting {
  jotting = read_without_measures(typed, kitchen)

  // A name that's typed whole wins. But another pack's name before it may be one of its measures.
  if find_name(kitchen, jotting.name) is not none and jotting.counted is not some(:pack(_)) {
    return jotting
  }

  Jotting { ..jotting, readings: readings_of(typed, kitchen) }
}

// A name may start with a number or a unit, as "1000 Island dressing" and "pound cake" do. If one
// of the kitchen's is typed whole, it keeps that start, unless what follows is a name by itself.
fn read_without_measures(typed: Str, kitchen: Kitchen) -> Jotting {
  plain = read_plainly(typed)
  if find_name(kitchen, plain.name) is not none { return plain }

  words = typed.words().list()
  for start in 0..words.size {
    (lead, name) = (read_plainly(words[..start].join(" ")), words[start..].join(" "))
    if lead.name.is_empty() and find_name(kitchen, name) is not none {
      return Jotting { ..lead, name }
    }
  }

  plain
}

// The measure may be the first word after the amount, or the last. But a unit there stays a unit,
// unless it begins a whole name: "2 pound cake slices" counts slices, and "5 g cloves" isn't
// garlic.
fn readings_of(typed: Str, kitchen: Kitchen) -> List<Reading> {
  has_unit = read_plainly(typed).counted is some(:unit(_))
  var found = List<Reading>()
  for (amount, rest) in amounts_in(typed) {
    words = rest.words().list()
    if find_name(kitchen, name_in(words)) is not none { return [] }
    if words.size < 2 { continue }
    last = words.size - 1
    word_first = Reading { amount, word: words[0], name: name_in(words[1..]) }
    word_last = Reading { amount, word: words[last], name: name_in(words[..last]) }
    if not has_unit {
      found.extend([word_first, word_last])
    } else if find_name(kitchen, word_last.name) is not none {
      found.push(word_last)
    }
  }

  found.filter(reading => not reading.name.is_empty())
}

// Each amount that the line could start with, and what follows it. That may start with a number
// too.
fn amounts_in(typed: Str) -> List<(Amount, Text)> {
  var found = List<(Amount, Text)>()
  if leading_amount(typed.trim()) is some((amount, rest)) {
    found.push((amount, rest.words().list().join(" ")))
  }

  words = typed.words().list()
  for length in [2, 1] {
    if words.size > length and Amount.parse(words[..length].join(" ")) is some(amount) {
      split = (amount, words[length..].join(" "))
      if not found.has(split) { found.push(split) }
    }
  }

  found
}

fn name_in(words: [Str]) -> Text {
  words[if words.first() == "of" { 1 } else { 0 }..].join(" ")
}

fn read_plainly(typed: Str) -> Jotting {
  (amount, rest) = leading_amount(typed.trim()) else return Jotting { name: typed.trim() }

  var words = rest.words().list(), counted: Counted? = none
  for length in [2, 1] {
    if words.size >= length and read_counted(words[..length].join(" ")) is some(found) {
      counted = found
      words.remove_range(0, length)
      break
    }
  }

  Jotting { amount, counted, name: name_in(words) }
}

fn leading_amount(text: Str) -> (Amount, Str)? {
  var figures = ""
  for char in text.chars {
    if not "0123456789 .,/½⅓⅔¼¾⅛⅜⅝⅞".contains("{char}") { break }
    figures.push_char(char)
  }

  // These belong to a name, as in "2% milk" or "5-spice".
  rest = text[figures.size..]
  if rest.starts_with("%") or rest.starts_with("-") { return none }
  (try Amount.parse(figures), rest)
}

pub fn read_counted(typed: Str) -> Counted? {
  word = typed.lower_ascii().replace(".", "")
  singular = word.strip_suffix("s") else word
  for unit in Unit.all {
    if singular == unit.name or singular == unit.label.lower_ascii() { return :unit(unit) }
  }

  for (name, unit) in long_names {
    if word == name or singular == name { return :unit(unit) }
  }

  if word is "batch" | "batches" { return :batch }
  :pack(try Pack.all.first_where(pack => word == pack.name or word == pack.plural))
}

// Returns none if the cook has to be asked, as for "1 bottle" of a wine that comes by the case.
pub fn Jotting.quantity_of(self, item: Item) -> Quantity? {
  plain = @plain_quantity_of(item)
  if plain is not none and is_found_by(@name, item) { return plain }
  for reading in @readings {
    if is_found_by(reading.name, item) and reading.quantity_of(item) is some(count) { return count }
  }

  plain
}

// Returns none unless the word is the name or the plural of one of the item's measures.
pub fn Reading.quantity_of(self, item: Item) -> Quantity? {
  for id, own in item.measures() {
    if [own.name, own.plural_name()].any(it => unicode.name_key(it) == unicode.name_key(@word)) {
      return Quantity { amount: @amount, unit: :own(id) }
    }
  }

  none
}

fn Jotting.plain_quantity_of(self, item: Item) -> Quantity? {
  amount = try @amount
  match @counted {
    some(:unit(unit)) => Quantity { amount, unit: :standard(unit) }
    some(:pack(named)) if item is :ingredient(bought) and bought.pack == named => Quantity {
      amount,
      unit: none,
    }
    some(:batch) if item is :recipe(_) => Quantity { amount, unit: none }
    none if is_countable(item) => Quantity { amount, unit: :standard(:piece) }
    else => none
  }
}

fn is_countable(item: Item) -> Bool {
  item.whole().unit.kind == :count or item.conversions().piece_weight is not none
}

// The items that the line could mean, with the likeliest first. Those in `barred` can't be picked.
pub fn Jotting.matches(self, kitchen: Kitchen, barred: Set<Id> = Set()) -> List<Id> {
  plain = items_called(@name, kitchen)
  is_added_plainly = plain.first_where(id => not barred.has(id)) is some(first)
    and @plain_quantity_of(kitchen.item(first)) is not none

  var named = List<Id>(), begun = List<Id>()
  for reading in @readings {
    // "2 cloves garlic" isn't Garlic confit, even if that alone has cloves.
    if find_name(kitchen, reading.name) is some(id) {
      if reading.quantity_of(kitchen.item(id)) is not none { named.push(id) }
    } else {
      called = items_called(reading.name, kitchen)
      begun.extend(called.filter(id => reading.quantity_of(kitchen.item(id)) is not none))
    }
  }

  // A measure never takes a line that would be added at once without it.
  ranked = if is_added_plainly { plain + named + begun } else { named + plain + begun }
  var seen = Set<Id>()
  ranked.filter(id => seen.add(id))
}

// Whether the line has the whole name of an item, with or without one of its measures.
pub fn Jotting.names_an_item(self, kitchen: Kitchen) -> Bool {
  find_name(kitchen, @name) is not none or @readings.any(reading => {
    find_name(kitchen, reading.name) is some(id)
      and reading.quantity_of(kitchen.item(id)) is not none
  })
}

// The unknown words that could become measures, each with the item whose whole name is beside it.
pub fn Jotting.new_measures(self, kitchen: Kitchen) -> List<(Id, Reading)> {
  if @names_an_item(kitchen) { return [] }
  @readings.filter_map(reading => {
    id = try find_name(kitchen, reading.name)
    word = unicode.name_key(reading.word)
    is_known = word == "of" or read_counted(word) is not none or Amount.parse(word) is not none
    if is_known or kitchen.item(id).dish() is not none { none } else { (id, reading) }
  })
}

// What a new measure would be called.
pub fn Reading.singular(self) -> Text {
  is_plural = @amount.top > @amount.bottom and @word.size > 1 and @word.lower_ascii().ends_with("s")
  if is_plural { @word[..@word.size - 1] } else { @word }
}
