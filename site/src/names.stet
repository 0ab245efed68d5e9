// Finds items by their names, whether those are typed whole or only begun.
import text_search
import unicode
import ./rules/items { Id, Item }
import ./rules/kitchen { Kitchen }

// The item that has just this name, whatever its capitals.
pub fn find_name(kitchen: Kitchen, name: Str) -> Id? {
  wanted = unicode.name_key(name)
  for id, item in kitchen.items {
    if unicode.name_key(item.title()) == wanted { return id }
  }

  none
}

// How an item's name fits what was typed, from the likeliest to the least. A loose fit ignores
// accents. A dish is seldom the one.
type Fit = whole | plural | loosely_whole | loosely_plural | part | part_of_a_dish

// The items with a word that starts as what was typed does. The likeliest comes first.
pub fn items_called(typed: Str, kitchen: Kitchen) -> List<Id> {
  (wanted, typed_key) = (text_search.fold(typed), unicode.name_key(typed))
  exact = find_name(kitchen, typed)
  var found = List<(Int, Size, Text, Id)>()
  for id, item in kitchen.items {
    name = text_search.fold(item.title())
    at = find_word(name, wanted) else continue
    fit: Fit = if exact == id {
      :whole
    } else if is_plural_of(name, wanted) {
      if is_plural_of(unicode.name_key(item.title()), typed_key) {
        :plural
      } else {
        :loosely_plural
      }
    } else if name == wanted {
      :loosely_whole
    } else if item.is_dish() {
      :part_of_a_dish
    } else {
      :part
    }

    found.push((Int(fit), at, name, id))
  }

  found.sorted().map(((_, _, _, id)) => id)
}

fn is_plural_of(name: Str, singular: Str) -> Bool {
  name.strip_prefix(singular) is some("s" | "es")
}

// Whether what was typed is the item's whole name, or is enough for `items_called` to find it.
pub fn is_found_by(typed: Str, item: Item) -> Bool {
  find_word(text_search.fold(item.title()), text_search.fold(typed)) is not none
    or unicode.name_key(item.title()) == unicode.name_key(typed)
}

// Only the start of a word counts, or "salt" would find unsalted butter.
fn find_word(name: Str, wanted: Str) -> Size? { " {name}".find_bytes(" {wanted}") }
