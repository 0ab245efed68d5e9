// What becomes of a line such as "1 bottle", once the wine is bought by the case or the magnum.
import ./amount { Amount }
import ./costing
import ./fraction
import ./items { Id, Ingredient, Item, Pack, Quantity, Recipe }
import ./kitchen { Items }
import ./meaning {
  has_same_size, have_as_much, holds_the_same, is_as_much, is_same_but_for_lines, needs_rewriting,
  part_kept, true_amount, true_conversion, true_size, true_unit,
}
import ./ratio { Ratio }

// The recipe counts these packs, and no line could say exactly what they held.
pub data Inexact { recipe_name: Text, pack: Pack }

// Whether a count of the old packs would be another amount if it counted the new ones.
pub fn outdates_counts(was: Ingredient, now: Ingredient) -> Bool {
  claim result == needs_rewriting(was, now)

  if now.pack == was.pack { not is_same_size(was, now) } else { not holds_as_much(was, now) }
}

// A new size of the same pack may be a bigger bottle, or may only put a mistake right. So the cook
// has to say what becomes of the lines that count it.
pub fn needs_answer(items: Items, id: Id, item: Item) -> Bool {
  claim result
    == (items.get(id) is some(:ingredient(was))
      and item is :ingredient(now)
      and now.pack == was.pack
      and not has_same_size(was, now)
      and any _, user in items {
        any line in user.lines() { line.item == id and line.quantity.unit is none }
      })

  items.get(id) is some(:ingredient(was))
    and item is :ingredient(now)
    and now.pack == was.pack
    and outdates_counts(was, now)
    and items.any((_, user) => user.lines().any(line => line.counts_packs_of(id)))
}

fn is_same_size(was: Ingredient, now: Ingredient) -> Bool {
  claim result == has_same_size(was, now)

  kind = was.contents.unit.kind
  held = now.conversions.convert(now.contents, kind)
    else was.conversions.convert(now.contents, kind)
    else return false
  held.is_same_as(was.contents.in_base_units())
}

// Both as it comes, and once it's trimmed.
fn holds_as_much(was: Ingredient, now: Ingredient) -> Bool {
  claim result == holds_the_same(was, now)
  claim if result {
    every amount: Amount {
      is_as_much(amount, was, Quantity { amount, unit: none }, now)
    }
  }

  kind = was.contents.unit.kind
  held = now.conversions.convert(now.contents, kind) else return false
  if not held.is_same_as(was.contents.in_base_units()) { return false }
  if kind != :count and now.trim != was.trim { return false }

  spec holds = true_conversion(now.conversions, now.contents, kind)
  proof fraction.equal_products(
    holds,
    part_kept(now, kind),
    true_size(was.contents),
    part_kept(was, kind),
  )

  true
}

// Rewrites each line that counts packs of this ingredient as what those packs held.
pub fn spell_out(items: Items, id: Id, was: Ingredient) -> Items {
  claim succeeds == every _, item in items { can_spell_out(item, id, was) }
  claim if succeeds {
    every user: Id { result.has(user) == items.has(user) }
  }

  claim if succeeds {
    every user, item in items { is_spelled_out(item, result[user], id, was) }
  }

  var changed = items
  for user, item in items { changed[user] = spell_out_in(item, id, was) }
  changed
}

pub spec fn can_spell_out(item: Item, id: Id, was: Ingredient) -> Bool {
  every line in item.lines() {
    if line.item == id and line.quantity.unit is none {
      held_in(line.quantity.amount, was) is not none
    }
  }
}

// Its lines no longer depend on how the ingredient is bought.
pub spec fn is_spelled_out(before: Item, after: Item, id: Id, was: Ingredient) -> Bool {
  is_same_but_for_lines(before, after)
    and every now: Ingredient { have_as_much(before.lines(), after.lines(), id, was, now) }
    and after.lines().size == before.lines().size
    and every at, line in before.lines() {
      if line.item == id and line.quantity.unit is none {
        after.lines()[at].quantity.unit == :standard(was.contents.unit)
      }
    }
}

fn spell_out_in(item: Item, id: Id, was: Ingredient) -> Item {
  claim succeeds == can_spell_out(item, id, was)
  claim if succeeds { is_spelled_out(item, result, id, was) }

  :recipe(recipe) = item else return item
  var lines = recipe.lines
  for at, line in recipe.lines {
    if line.counts_packs_of(id) {
      lines[at].quantity = held_in(line.quantity.amount, was)
        else fail Inexact { recipe_name: recipe.name, pack: was.pack }
    }
  }

  :recipe(Recipe { ..recipe, lines })
}

// What that many packs put into a recipe. Returns none if no line could say it exactly.
pub fn held_in(packs: Amount, bought: Ingredient) -> Quantity? {
  claim if result is some(held) { held.unit == :standard(bought.contents.unit) }
  claim if result is some(held) {
    every now: Ingredient { is_as_much(packs, bought, held, now) }
  }

  unit = bought.contents.unit
  amount = try Amount.exactly(total_in(packs, bought))

  spec whole = true_amount(packs).times(true_amount(bought.contents.amount))
  spec left = whole.times(part_kept(bought, unit.kind))
  proof fraction.equal_products(true_amount(amount), true_unit(unit), left, true_unit(unit))
  Quantity { amount, unit: :standard(unit) }
}

// It's in the unit of the pack's size, and after trimming.
pub fn total_in(packs: Amount, bought: Ingredient) -> Ratio {
  spec whole = true_amount(packs).times(true_amount(bought.contents.amount))
  claim result.equals(whole.times(part_kept(bought, bought.contents.unit.kind)))

  kind = bought.contents.unit.kind
  kept = if kind == :count { Ratio.whole(1) } else { costing.usable_part(bought) }
  prove kept.equals(part_kept(bought, kind))
  packs.ratio().times(bought.contents.amount.ratio()).times(kept)
}
