// What becomes of a line such as "1 bottle" or "6 cloves", once the wine is bought by the case or
// the clove has another size.
import ./amount { Amount }
import ./fraction
import ./holding_meaning {
  equals_old_packs, left_after, part_kept, says_what_it_held, true_holding,
}
import ./items { Id, Ingredient, Item, Line, LineUnit, OwnMeasure, Quantity, Recipe, Trim }
import ./kitchen { Items }
import ./meaning { true_amount, true_conversion, true_size, true_unit }
import ./ratio { Ratio }
import ./repacking_meaning {
  can_spell_out, has_same_size, holds_the_same, is_questioned, is_same_measure, is_spelled_out,
  line_keeps_amount, pack_holds_another_amount, true_fate,
}
import ./units { Measure }

// The recipe counts this pack or measure, and no line could say exactly what they held.
pub data Inexact { recipe_name: Text, counted: Text }

// One line of one recipe, as the cook saw it.
pub data Use { recipe: Id, line: Line }

// A new size may be a bigger bottle, or may only put a mistake right, so the cook has to be asked.
pub type Fate = stays | asked | rewritten

// What saving an item does to the lines that have it in this unit.
pub fn fate_of(was: Item, now: Item, unit: LineUnit?) -> Fate {
  claim result == true_fate(was, now, unit)

  if unit is some(:own(id)) and was.measures().get(id) is some(before) {
    after = now.measures().get(id) else return :rewritten
    if not measures_as_much(before, after) { return :asked }
  }

  if unit is none
      and was is :ingredient(before)
      and now is :ingredient(after)
      and outdates_counts(before, after) {
    return if after.pack == before.pack { :asked } else { :rewritten }
  }

  :stays
}

pub fn outdates_any(was: Item, now: Item) -> Bool {
  claim result == any unit: LineUnit? { true_fate(was, now, unit) != :stays }

  fate_of(was, now, none) != :stays
    or was.measures().any((id, _) => fate_of(was, now, :own(id)) != :stays)
}

// The lines that the cook has to be asked about, before an item is saved.
pub fn questioned(items: Items, id: Id, was: Item, now: Item) -> List<Use> {
  claim every use: Use { result.has(use) == is_questioned(items, use, id, was, now) }

  var found = List<Use>()
  for recipe, user in items {
    invariant every use: Use {
      found.has(use) == (not _rest.has(use.recipe) and is_questioned(items, use, id, was, now))
    }

    spec before = found
    for at, line in user.lines() {
      invariant every use: Use {
        found.has(use)
          == (before.has(use)
            or (use.recipe == recipe
              and user.lines()[..at].has(use.line)
              and is_questioned(items, use, id, was, now)))
      }

      if line.item == id and fate_of(was, now, line.quantity.unit) == :asked {
        found.push(Use { recipe, line })
      }
    }
  }

  found
}

pub proof fn a_count_that_stays_keeps_its_amount(count: Quantity, was: Item, now: Item) {
  require was.has_unit(count.unit) and true_fate(was, now, count.unit) == :stays
  claim line_keeps_amount(count, was, count, now)

  if count.unit is some(:own(id)) {
    (before, after) = (was.measures()[id], now.measures()[id])
    fraction.equal_products(
      true_amount(count.amount),
      true_holding(was, after),
      true_amount(count.amount),
      true_holding(was, before),
    )
  }

  if count.unit is none
      and was is :ingredient(before)
      and now is :ingredient(after)
      and after.pack != before.pack {
    kind = before.contents.unit.kind
    holds = true_conversion(after.conversions, after.contents, kind)
    fraction.equal_products(
      holds,
      part_kept(after, kind),
      true_size(before.contents),
      part_kept(before, kind),
    )
  }
}

fn measures_as_much(was: OwnMeasure, now: OwnMeasure) -> Bool {
  claim result == is_same_measure(was, now)

  now.is_as_bought == was.is_as_bought
    and now.size.unit.kind == was.size.unit.kind
    and now.size.in_base_units().is_same_as(was.size.in_base_units())
}

// Whether a count of the old packs would be another amount if it counted the new ones.
fn outdates_counts(was: Ingredient, now: Ingredient) -> Bool {
  claim result == pack_holds_another_amount(was, now)

  if now.pack == was.pack { not is_same_size(was, now) } else { not holds_as_much(was, now) }
}

fn is_same_size(was: Ingredient, now: Ingredient) -> Bool {
  claim result == has_same_size(was, now)

  kind = was.contents.unit.kind
  held = now.conversions.convert(now.contents, kind)
    else was.conversions.convert(now.contents, kind)
    else return false
  held.is_same_as(was.contents.in_base_units())
}

// Both as it comes, and once it's trimmed.
fn holds_as_much(was: Ingredient, now: Ingredient) -> Bool {
  claim result == holds_the_same(was, now)
  claim if result {
    every amount: Amount {
      equals_old_packs(amount, was, Quantity { amount, unit: none }, now)
    }
  }

  kind = was.contents.unit.kind
  held = now.conversions.convert(now.contents, kind) else return false
  if not held.is_same_as(was.contents.in_base_units()) { return false }
  if kind != :count and now.trim != was.trim { return false }

  spec holds = true_conversion(now.conversions, now.contents, kind)
  proof fraction.equal_products(
    holds,
    part_kept(now, kind),
    true_size(was.contents),
    part_kept(was, kind),
  )

  true
}

// Rewrites each line whose count would become another amount, as what it held. The cook has chosen
// to keep the counts of those in `kept`.
pub fn spell_out(items: Items, id: Id, was: Item, now: Item, kept: Set<Use>) -> Items {
  claim succeeds == every user, item in items { can_spell_out(user, item, id, was, now, kept) }
  claim if succeeds {
    every user: Id { result.has(user) == items.has(user) }
  }

  claim if succeeds {
    every user, item in items { is_spelled_out(user, item, result[user], id, was, now, kept) }
  }

  var changed = items
  for user, item in items { changed[user] = spell_out_in(user, item, id, was, now, kept) }
  changed
}

fn spell_out_in(user: Id, item: Item, id: Id, was: Item, now: Item, kept: Set<Use>) -> Item {
  claim succeeds == can_spell_out(user, item, id, was, now, kept)
  claim if succeeds { is_spelled_out(user, item, result, id, was, now, kept) }

  :recipe(recipe) = item else return item
  var lines = recipe.lines
  for at, line in recipe.lines {
    if line.item != id { continue }
    fate = fate_of(was, now, line.quantity.unit)
    if fate == :stays or (fate == :asked and kept.has(Use { recipe: user, line })) { continue }
    lines[at].quantity = spelled_out(line.quantity, was) else {
      one = holding_of(was, line.quantity.unit) else panic("only a pack or a measure is outdated")
      fail Inexact { recipe_name: recipe.name, counted: one.name }
    }
  }

  :recipe(Recipe { ..recipe, lines })
}

// What's in one pack or measure, and how much of that is thrown away.
pub data Holding { name: Text, size: Measure, trim: Trim }

// Returns none for a batch or a standard unit, which are never rewritten.
pub fn holding_of(item: Item, unit: LineUnit?) -> Holding? {
  if unit is some(:own(id)) {
    own = item.measure(id)
    trim = if item is :ingredient(bought) and own.is_as_bought { bought.trim } else { 0 }
    return Holding { name: own.name, size: own.size, trim }
  }

  if unit is none and item is :ingredient(bought) {
    return Holding { name: bought.pack.name, size: bought.contents, trim: bought.trim }
  }

  none
}

// What a count of packs or measures puts into a recipe. Returns none if no line could say it
// exactly.
pub fn spelled_out(count: Quantity, item: Item) -> Quantity? {
  claim if result is some(held) { says_what_it_held(count, item, held) }

  held_in(count.amount, try holding_of(item, count.unit))
}

pub fn held_in(count: Amount, one: Holding) -> Quantity? {
  spec went_in =
    true_amount(count).times(true_size(one.size).times(left_after(one.trim, one.size.unit.kind)))
  claim if result is some(held) {
    held.unit == :standard(one.size.unit)
      and true_size(Measure { amount: held.amount, unit: one.size.unit }).equals(went_in)
  }

  unit = one.size.unit
  amount = try Amount.exactly(total_in(count, one))

  spec whole = true_amount(count).times(true_amount(one.size.amount))
  spec left = whole.times(left_after(one.trim, unit.kind))
  proof fraction.equal_products(true_amount(amount), true_unit(unit), left, true_unit(unit))
  Quantity { amount, unit: :standard(unit) }
}

// It's in the unit of the size, and after trimming.
pub fn total_in(count: Amount, one: Holding) -> Ratio {
  spec whole = true_amount(count).times(true_amount(one.size.amount))
  claim result.equals(whole.times(left_after(one.trim, one.size.unit.kind)))

  kind = one.size.unit.kind
  kept = if kind == :count { Ratio.whole(1) } else { Ratio(100 - one.trim, 100) }
  prove kept.equals(left_after(one.trim, kind))
  count.ratio().times(one.size.amount.ratio()).times(kept)
}
