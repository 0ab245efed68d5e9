// Reads a line as a cook would jot it down, such as "1 1/2 tbsp butter" or "200g of flour".
import text_search
import ./drafts { find_name }
import ./rules/amount { Amount }
import ./rules/items { Id, Item, Pack, Quantity }
import ./rules/kitchen { Kitchen }
import ./rules/units { Unit }

pub type Counted = unit(Unit) | pack(Pack) | batch

pub data Jotting { amount: Amount? = none, counted: Counted? = none, name: Text }

const long_names: [(Str, Unit)] = [
  ("gram", :g), ("kilo", :kg), ("kilogram", :kg), ("ounce", :oz), ("pound", :lb),
  ("teaspoon", :tsp), ("tablespoon", :tbsp), ("tbs", :tbsp), ("floz", :fl_oz),
  ("fluid ounce", :fl_oz), ("milliliter", :ml), ("millilitre", :ml), ("litre", :liter),
  ("each", :piece), ("portion", :piece),
]

// A name may start with a number or a unit, as "1000 Island dressing" and "pound cake" do. If one
// of the kitchen's is typed whole, it keeps that start, unless what follows is a name by itself.
pub fn Jotting.parse(typed: Str, kitchen: Kitchen) -> Jotting {
  plain = read_plainly(typed)
  if find_name(kitchen, plain.name) is not none { return plain }

  words = typed.words().list()
  for start in 0..words.size {
    (lead, name) = (read_plainly(words[..start].join(" ")), words[start..].join(" "))
    if lead.name.is_empty() and find_name(kitchen, name) is not none {
      return Jotting { ..lead, name }
    }
  }

  plain
}

fn read_plainly(typed: Str) -> Jotting {
  (amount, rest) = leading_amount(typed.trim()) else return Jotting { name: typed.trim() }

  var words = rest.words().list(), counted: Counted? = none
  for length in [2, 1] {
    if words.size >= length and read_counted(words[..length].join(" ")) is some(found) {
      counted = found
      words.remove_range(0, length)
      break
    }
  }

  if words.first() == "of" { words.remove_range(0, 1) }
  Jotting { amount, counted, name: words.join(" ") }
}

fn leading_amount(text: Str) -> (Amount, Str)? {
  var figures = ""
  for char in text.chars {
    if not "0123456789 .,/½⅓⅔¼¾⅛⅜⅝⅞".contains("{char}") { break }
    figures.push_char(char)
  }

  // These belong to a name, as in "2% milk" or "5-spice".
  rest = text[figures.size..]
  if rest.starts_with("%") or rest.starts_with("-") { return none }
  (try Amount.parse(figures), rest)
}

pub fn read_counted(typed: Str) -> Counted? {
  word = typed.lower_ascii().replace(".", "")
  singular = word.strip_suffix("s") else word
  for unit in Unit.all {
    if singular == unit.name or singular == unit.label.lower_ascii() { return :unit(unit) }
  }

  for (name, unit) in long_names {
    if word == name or singular == name { return :unit(unit) }
  }

  if word is "batch" | "batches" { return :batch }
  :pack(try Pack.all.first_where(pack => word == pack.name or word == pack.plural))
}

// Returns none if the cook has to be asked, as for "1 bottle" of a wine that comes by the case.
pub fn Jotting.quantity_of(self, item: Item) -> Quantity? {
  amount = try @amount
  match @counted {
    some(:unit(unit)) => Quantity { amount, unit: :standard(unit) }
    some(:pack(named)) if item is :ingredient(bought) and bought.pack == named => Quantity {
      amount,
      unit: none,
    }
    some(:batch) if item is :recipe(_) => Quantity { amount, unit: none }
    none if is_countable(item) => Quantity { amount, unit: :standard(:piece) }
    else => none
  }
}

fn is_countable(item: Item) -> Bool {
  item.whole().unit.kind == :count or item.conversions().piece_weight is not none
}

// The items that the name could mean, with the likeliest first. A dish is seldom the one.
pub fn Jotting.matches(self, kitchen: Kitchen) -> List<Id> {
  wanted = text_search.fold(@name)
  exact = find_name(kitchen, @name)
  var found = List<(Bool, Bool, Size, Text, Id)>()
  for id, item in kitchen.items {
    name = text_search.fold(item.title())

    // Only the start of a word counts, or "salt" would find unsalted butter.
    if " {name}".find_bytes(" {wanted}") is some(at) {
      found.push((exact != id, item.dish() is not none and name != wanted, at, name, id))
    }
  }

  found.sorted().map(((_, _, _, _, id)) => id)
}
