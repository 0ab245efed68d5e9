// What a cook means by a line that she jots down, such as "1 1/2 tbsp butter" or "6 cloves garlic".
import ./names { find_name, is_found_by, items_called }
import ./readings { Reading }
import ./rules/items { Id, Item, Quantity }
import ./rules/kitchen { Kitchen }

// An unknown word that could become one of this item's measures, under this name.
pub data NewMeasure { item: Id, name: Text, reading: Reading }

pub type Jotting {
  // The line as it reads without measures.
  pub readonly plain: Reading,

  // Whether it has the whole name of an item, with or without one of that item's measures.
  pub readonly names_an_item: Bool,

  // Its readings as a count of a measure, and the items that have such a measure. Those whose names
  // are typed whole are `named`, and the rest are `begun`.
  measured: List<Reading> = [],
  named: List<Id> = [],
  begun: List<Id> = [],

  pub readonly new_measures: List<NewMeasure> = [],
}

// This is where readings are chosen, and at each step a name that's typed whole wins.
pub fn Jotting.parse(typed: Str, kitchen: Kitchen) -> Jotting {
  // 1. Without measures, the line is read as usual, unless only a longer name is whole. So
  // "1 pound cake" is one Pound cake, if there's no Cake.
  usual = readings.usual(typed)
  whole = ([usual] + readings.with_longer_names(typed)).first_where(it => is_whole(it, kitchen))
  var jotting = Jotting { plain: whole else usual, names_an_item: whole is not none }

  // 2. A whole name leaves no word over to be a measure, so "6 garlic cloves" is Garlic cloves if
  // there are any. But the "bottle" of "1 bottle wine" may be a measure, if wine comes by the case.
  if whole is some(reading) and reading.counted is not some(:pack(_)) { return jotting }
  if readings.with_nothing_counted(typed).any(it => is_whole(it, kitchen)) { return jotting }

  // 3. Beside a measure, a whole name means that item alone, so "2 cloves garlic" is never Garlic
  // confit. Only a whole name can take over a unit's word: "2 pound cake slices" counts slices, but
  // "5 g cloves" isn't garlic.
  for reading in readings.with_measures(typed) {
    match find_name(kitchen, reading.name) {
      some(id) => jotting.add_named(reading, id, kitchen.item(id))
      none => if not usual.is_in_a_unit() { jotting.add_begun(reading, kitchen) }
    }
  }

  if jotting.names_an_item { jotting.new_measures = [] }
  jotting
}

fn is_whole(reading: Reading, kitchen: Kitchen) -> Bool {
  find_name(kitchen, reading.name) is not none
}

fn Jotting.add_named(edit self, reading: Reading, id: Id, item: Item) {
  @measured.push(reading)
  if reading.quantity_of(item) is not none {
    @named.push(id)
    @names_an_item = true
  } else if not item.is_dish() and reading.new_measure_name() is some(name) {
    @new_measures.push(NewMeasure { item: id, name, reading })
  }
}

fn Jotting.add_begun(edit self, reading: Reading, kitchen: Kitchen) {
  @measured.push(reading)
  called = items_called(reading.name, kitchen)
  @begun.extend(called.filter(id => reading.quantity_of(kitchen.item(id)) is not none))
}

// The items that the line could mean, with the likeliest first. Those in `barred` can't be picked.
pub fn Jotting.matches(self, kitchen: Kitchen, barred: Set<Id> = Set()) -> List<Id> {
  plain = items_called(@plain.name, kitchen)
  is_added_plainly = plain.first_where(id => not barred.has(id)) is some(first)
    and @plain.quantity_of(kitchen.item(first)) is not none

  // A measure never takes a line that would be added at once without it.
  ranked = if is_added_plainly { plain + @named + @begun } else { @named + plain + @begun }
  var seen = Set<Id>()
  ranked.filter(id => seen.add(id))
}

// How much of the item that was picked, by the first reading that has its name and fits it. Returns
// none if the cook has to be asked.
pub fn Jotting.quantity_for(self, item: Item) -> Quantity? {
  for reading in [@plain] + @measured {
    if reading.quantity_of(item) is some(quantity) and is_found_by(reading.name, item) {
      return quantity
    }
  }

  @plain.quantity_of(item)
}
