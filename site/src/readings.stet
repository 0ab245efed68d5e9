// The ways in which the words of a typed line could be read. This knows nothing of what's in the
// kitchen, so jotting.stet chooses among them.
import unicode
import ./rules/amount { Amount }
import ./rules/items { Id, Item, LineUnit, Pack, Quantity }
import ./rules/units { Unit }

// A `measure` is a word that's taken for one of the item's own, such as "cloves".
pub type Counted = unit(Unit) | pack(Pack) | batch | measure(Text)

// One way to read a line: so many, of something that's counted, of an item with this name.
pub data Reading { amount: Amount? = none, counted: Counted? = none, name: Text }

pub const long_names: [(Str, Unit)] = [
  ("gram", :g), ("kilo", :kg), ("kilogram", :kg), ("ounce", :oz), ("pound", :lb),
  ("teaspoon", :tsp), ("tablespoon", :tbsp), ("tbs", :tbsp), ("floz", :fl_oz),
  ("fluid ounce", :fl_oz), ("milliliter", :ml), ("millilitre", :ml), ("litre", :liter),
  ("each", :piece), ("portion", :piece),
]

// An amount, then a unit, a pack or a batch, and then the name. Each takes all that it can.
pub fn usual(typed: Str) -> Reading {
  (amount, words) = split_off_amount(typed) else return Reading { name: typed.trim() }
  for length in [2, 1] {
    if words.size >= length and read_counted(words[..length].join(" ")) is some(counted) {
      return Reading { amount, counted, name: name_in(words[length..]) }
    }
  }

  Reading { amount, name: name_in(words) }
}

// A name may start with a number or a unit, as "1000 Island dressing" and "pound cake" do. These
// readings let it start at each word that has nothing but an amount before it, earliest first.
pub fn with_longer_names(typed: Str) -> List<Reading> {
  words = typed.words().list()
  var found = List<Reading>()
  for start in 0..words.size {
    lead = usual(words[..start].join(" "))
    if lead.name.is_empty() {
      found.push(Reading { ..lead, name: words[start..].join(" ") })
    }
  }

  found
}

// All that follows the amount is the name, as in "6 garlic cloves".
pub fn with_nothing_counted(typed: Str) -> List<Reading> {
  splits(typed).map(((amount, words)) => Reading { amount, name: name_in(words) })
}

// The last word is a measure, as in "6 garlic cloves", or the first after the amount is. A unit is
// never taken for that first word.
pub fn with_measures(typed: Str) -> List<Reading> {
  has_unit = usual(typed).is_in_a_unit()
  var found = List<Reading>()
  for (amount, words) in splits(typed) {
    if words.size < 2 { continue }
    last = words.size - 1
    if not has_unit {
      found.push(Reading { amount, counted: :measure(words[0]), name: name_in(words[1..]) })
    }

    found.push(Reading { amount, counted: :measure(words[last]), name: name_in(words[..last]) })
  }

  found.filter(reading => not reading.name.is_empty())
}

pub fn Reading.is_in_a_unit(self) -> Bool { @counted is some(:unit(_)) }

// An amount, and the words that follow it.
type Split = (Amount, List<Text>)

// Each amount that the line could start with, since the name may start with a number too.
fn splits(typed: Str) -> List<Split> {
  var found = List<Split>()
  if split_off_amount(typed) is some(longest) { found.push(longest) }

  words = words_in(typed)
  for length in [2, 1] {
    if words.size > length and split_off_amount(words[..length].join(" ")) is some((amount, [])) {
      split: Split = (amount, words[length..])
      if not found.has(split) { found.push(split) }
    }
  }

  found
}

// The amount is all of the figures that the text starts with.
fn split_off_amount(typed: Str) -> Split? {
  text = typed.trim()
  var figures = ""
  for char in text.chars {
    if not "0123456789 .,/½⅓⅔¼¾⅛⅜⅝⅞".contains("{char}") { break }
    figures.push_char(char)
  }

  // These belong to a name, as in "2% milk" or "5-spice".
  rest = text[figures.size..]
  if rest.starts_with("%") or rest.starts_with("-") { return none }
  (try Amount.parse(figures), words_in(rest))
}

fn words_in(text: Str) -> List<Text> { text.words().list().map(word => Text(word)) }

fn name_in(words: [Text]) -> Text {
  words[if words.first() == "of" { 1 } else { 0 }..].join(" ")
}

// Returns none for a word that's neither a unit, a batch nor a pack.
pub fn read_counted(typed: Str) -> Counted? {
  word = typed.lower_ascii().replace(".", "")
  singular = word.strip_suffix("s") else word
  for unit in Unit.all {
    if singular == unit.name or singular == unit.label.lower_ascii() { return :unit(unit) }
  }

  for (name, unit) in long_names {
    if word == name or singular == name { return :unit(unit) }
  }

  if word is "batch" | "batches" { return :batch }
  :pack(try Pack.all.first_where(pack => word == pack.name or word == pack.plural))
}

// Returns none if the item isn't counted that way, as for "1 bottle" of a wine that comes by the
// case. The name is taken to be this item's.
pub fn Reading.quantity_of(self, item: Item) -> Quantity? {
  amount = try @amount
  unit: LineUnit? = match @counted {
    some(:unit(standard)) => :standard(standard)
    some(:pack(named)) if item is :ingredient(bought) and bought.pack == named => none
    some(:batch) if item is :recipe(_) => none
    some(:measure(word)) => :own(try find_measure(item, word))
    none if is_countable(item) => :standard(:piece)
    else => return none
  }

  Quantity { amount, unit }
}

fn find_measure(item: Item, word: Str) -> Id? {
  wanted = unicode.name_key(word)
  for id, own in item.measures() {
    if [own.name, own.plural_name()].any(it => unicode.name_key(it) == wanted) { return id }
  }

  none
}

fn is_countable(item: Item) -> Bool {
  item.whole().unit.kind == :count or item.conversions().piece_weight is not none
}

// What a measure would be called, if one were made of this reading's word. Returns none if the word
// already means something else.
pub fn Reading.new_measure_name(self) -> Text? {
  (some(amount), some(:measure(word))) = (@amount, @counted) else return none
  folded = unicode.name_key(word)
  if folded == "of" or read_counted(folded) is not none or Amount.parse(folded) is not none {
    return none
  }

  is_plural = amount.top > amount.bottom and word.size > 1 and word.lower_ascii().ends_with("s")
  if is_plural { Text(word[..word.size - 1]) } else { word }
}
