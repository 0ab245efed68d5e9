// Reads how much of a recipe is to be cooked, as a number of its batches.
import unicode
import ./rules/amount { Amount }
import ./rules/items { Item }
import ./rules/ratio { Ratio }

type Count = Int where it >= 1

// Returns none unless it's an amount of a sauce, whole portions of a dish, or a blank.
pub fn read_batches(typed: Str, item: Item) -> Ratio? {
  if typed.is_blank() { return Ratio.whole(1) }
  dish = item.dish() else return (try Amount.parse(typed)).ratio()
  Ratio(try read_portions(typed), dish.portions)
}

// The digits may be of any script, and may have commas between the thousands.
fn read_portions(typed: Str) -> Count? {
  var plain = ""
  for char in unicode.trim(typed).chars {
    plain.add(if unicode.digit_value(char) is some(digit) { "{digit}" } else { "{char}" })
  }

  portions = try plain.replace(",", "").to_int()
  if plain.has(',') and plain != portions.with_commas() { return none }
  Count.of(portions)
}
