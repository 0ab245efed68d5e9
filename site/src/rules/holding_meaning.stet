// How much a line puts into its recipe, whatever it counts, for the proofs. None of this runs.
import ./amount { Amount }
import ./fraction { Fraction }
import ./holding { Use, spelled_out }
import ./items { Id, Ingredient, Item, LineUnit, OwnMeasure, Quantity, Trim }
import ./kitchen { Items }
import ./meaning { true_amount, true_conversion, true_size, true_unit }
import ./units { Kind, UnitAmount, Unit }

// The grams, milliliters or pieces that a line puts into its recipe.
spec fn true_input(item: Item, quantity: Quantity) -> Fraction {
  one = match quantity.unit {
    some(:standard(unit)) => true_unit(unit)
    some(:own(id)) => true_holding(item, item.measures()[id])
    none => match item {
      :ingredient(bought) => true_yield(bought, bought.contents.unit.kind)
      :recipe(_) => true_size(item.whole())
    }
  }

  true_amount(quantity.amount).times(one)
}

// The grams, milliliters or pieces that one of a measure puts into a recipe.
pub spec fn true_holding(item: Item, own: OwnMeasure) -> Fraction {
  trim = if item is :ingredient(bought) and own.is_as_bought { bought.trim } else { 0 }
  true_size(own.size).times(left_after(trim, own.size.unit.kind))
}

// The grams, milliliters or pieces that one pack puts into a recipe.
pub spec fn true_yield(bought: Ingredient, kind: Kind) -> Fraction {
  require can_convert(bought, kind)

  true_conversion(bought.conversions, bought.contents, kind).times(part_kept(bought, kind))
}

pub spec fn part_kept(bought: Ingredient, kind: Kind) -> Fraction { left_after(bought.trim, kind) }

pub spec fn left_after(trim: Trim, kind: Kind) -> Fraction {
  Fraction { top: if kind == :count { 100 } else { 100 - trim }, bottom: 100 }
}

pub spec fn can_convert(bought: Ingredient, kind: Kind) -> Bool {
  bought_by = bought.contents.unit.kind
  kind == bought_by
    or (bought.conversions.can_weigh(kind) and bought.conversions.can_weigh(bought_by))
}

// A line's own unit, or that of the size of the measure, the pack or the batch that it counts.
pub spec fn sized_in(item: Item, unit: LineUnit?) -> Unit {
  match unit {
    some(:standard(standard)) => standard
    some(:own(id)) => item.measures()[id].size.unit
    none => item.whole().unit
  }
}

// The two are the same weight, the same volume or the same number of pieces, each of its own item.
pub spec fn is_same_input(before: Quantity, was: Item, after: Quantity, now: Item) -> Bool {
  sized_in(now, after.unit).kind == sized_in(was, before.unit).kind
    and true_input(now, after).equals(true_input(was, before))
}

// A quantity of the ingredient as it's now bought puts in just what that many old packs did.
pub spec fn equals_old_packs(
  packs: Amount,
  was: Ingredient,
  quantity: Quantity,
  now: Ingredient,
) -> Bool {
  kind = was.contents.unit.kind
  went_in = true_amount(packs).times(true_yield(was, kind))
  match quantity.unit {
    some(:own(_)) => false
    some(:standard(unit)) =>
      unit.kind == kind and true_size(UnitAmount { amount: quantity.amount, unit }).equals(went_in)
    none => can_convert(now, kind)
      and true_amount(quantity.amount).times(true_yield(now, kind)).equals(went_in)
  }
}

// A quantity puts in just what that many of the old measure did. A new trim changes what's left of
// an as-bought measure whether or not the measure changes, so both sides go by the old one.
pub spec fn equals_old_measures(
  count: Amount,
  own: OwnMeasure,
  was: Item,
  quantity: Quantity,
  now: Item,
) -> Bool {
  went_in = true_amount(count).times(true_holding(was, own))
  match quantity.unit {
    some(:standard(unit)) => unit.kind == own.size.unit.kind
      and true_size(UnitAmount { amount: quantity.amount, unit }).equals(went_in)
    some(:own(id)) => now.measures().get(id) is some(changed)
      and changed.size.unit.kind == own.size.unit.kind
      and true_amount(quantity.amount).times(true_holding(was, changed)).equals(went_in)
    none => false
  }
}

// It's in the unit of the old size, and is as much however the item changes.
pub spec fn says_what_it_held(count: Quantity, was: Item, held: Quantity) -> Bool {
  match count.unit {
    some(:standard(_)) => false
    some(:own(id)) => was.measures().get(id) is some(own)
      and held.unit == :standard(own.size.unit)
      and every now: Item { equals_old_measures(count.amount, own, was, held, now) }
    none => was is :ingredient(bought)
      and held.unit == :standard(bought.contents.unit)
      and every now: Ingredient { equals_old_packs(count.amount, bought, held, now) }
  }
}

// It's as written, or else in the unit of the size of what it counted.
pub spec fn restates_in_standard_unit(before: Quantity, was: Item, after: Quantity) -> Bool {
  after.unit == :standard(sized_in(was, before.unit))
    and (before.unit is not some(:standard(_)) or after == before)
    and is_same_input(before, was, after, was)
}

pub spec fn is_same_but_for_lines(before: Item, after: Item) -> Bool {
  match (before, after) {
    (:recipe(was), :recipe(now)) => now.name == was.name and identical(now.role, was.role)
    else => identical(after, before)
  }
}

pub spec fn counts_a_pack_or_measure(item: Item, unit: LineUnit?) -> Bool {
  unit is some(:own(_)) or (unit is none and item is :ingredient(_))
}

pub spec fn is_use_of(items: Items, use: Use, id: Id) -> Bool {
  items.get(use.recipe) is some(recipe) and recipe.lines().has(use.line) and use.line.item == id
}

pub spec fn can_spell_out_chosen(id: Id, item: Item, chosen: Set<Use>, was: Item) -> Bool {
  every line in item.lines() {
    if chosen.has(Use { recipe: id, line }) { spelled_out(line.quantity, was) is not none }
  }
}

// Just the chosen lines have changed, and each has kept its place.
pub spec fn has_chosen_spelled_out(
  id: Id,
  before: Item,
  after: Item,
  chosen: Set<Use>,
  was: Item,
  to: Id,
) -> Bool {
  is_same_but_for_lines(before, after)
    and after.lines().size == before.lines().size
    and every at, line in before.lines() {
      written = after.lines()[at]
      if chosen.has(Use { recipe: id, line }) {
        written.id == line.id
          and written.item == to
          and spelled_out(line.quantity, was) == written.quantity
      } else {
        written == line
      }
    }
}
