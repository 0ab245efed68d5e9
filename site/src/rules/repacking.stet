// What becomes of a line such as "1 bottle" or "6 cloves", once the wine is bought by the case or
// the clove has another size.
import ./amount { Amount }
import ./fraction
import ./holding { Use }
import ./holding_meaning { equals_old_packs, part_kept, true_holding }
import ./items { Id, Ingredient, Item, LineUnit, OwnMeasure, Quantity }
import ./kitchen { Items }
import ./meaning { true_amount, true_conversion, true_size }
import ./repacking_meaning {
  can_spell_out, has_same_size, holds_the_same, is_questioned, is_same_measure, is_spelled_out,
  line_keeps_amount, pack_holds_another_amount, true_fate,
}

// A new size may be a bigger bottle, or may only put a mistake right, so the cook has to be asked.
pub type Fate = stays | asked | rewritten

// What saving an item does to the lines that have it in this unit.
pub fn fate_of(was: Item, now: Item, unit: LineUnit?) -> Fate {
  claim result == true_fate(was, now, unit)

  if unit is some(:own(id)) and was.measures().get(id) is some(before) {
    after = now.measures().get(id) else return :rewritten
    if not measures_as_much(before, after) { return :asked }
  }

  if unit is none
      and was is :ingredient(before)
      and now is :ingredient(after)
      and outdates_counts(before, after) {
    return if after.pack == before.pack { :asked } else { :rewritten }
  }

  :stays
}

pub fn outdates_any(was: Item, now: Item) -> Bool {
  claim result == any unit: LineUnit? { true_fate(was, now, unit) != :stays }

  fate_of(was, now, none) != :stays
    or was.measures().any((id, _) => fate_of(was, now, :own(id)) != :stays)
}

// The lines that the cook has to be asked about, before an item is saved.
pub fn questioned(items: Items, id: Id, was: Item, now: Item) -> List<Use> {
  claim every use: Use { result.has(use) == is_questioned(items, use, id, was, now) }

  holding.uses_of(items, id).filter(use => fate_of(was, now, use.line.quantity.unit) == :asked)
}

pub proof fn a_count_that_stays_keeps_its_amount(count: Quantity, was: Item, now: Item) {
  require was.has_unit(count.unit) and true_fate(was, now, count.unit) == :stays
  claim line_keeps_amount(count, was, count, now)

  if count.unit is some(:own(id)) {
    (before, after) = (was.measures()[id], now.measures()[id])
    fraction.equal_products(
      true_amount(count.amount),
      true_holding(was, after),
      true_amount(count.amount),
      true_holding(was, before),
    )
  }

  if count.unit is none
      and was is :ingredient(before)
      and now is :ingredient(after)
      and after.pack != before.pack {
    kind = before.contents.unit.kind
    holds = true_conversion(after.conversions, after.contents, kind)
    fraction.equal_products(
      holds,
      part_kept(after, kind),
      true_size(before.contents),
      part_kept(before, kind),
    )
  }
}

fn measures_as_much(was: OwnMeasure, now: OwnMeasure) -> Bool {
  claim result == is_same_measure(was, now)

  now.is_as_bought == was.is_as_bought
    and now.size.unit.kind == was.size.unit.kind
    and now.size.in_base_units().is_same_as(was.size.in_base_units())
}

// Whether a count of the old packs would be another amount if it counted the new ones.
fn outdates_counts(was: Ingredient, now: Ingredient) -> Bool {
  claim result == pack_holds_another_amount(was, now)

  if now.pack == was.pack { not is_same_size(was, now) } else { not holds_as_much(was, now) }
}

fn is_same_size(was: Ingredient, now: Ingredient) -> Bool {
  claim result == has_same_size(was, now)

  kind = was.contents.unit.kind
  held = now.conversions.convert(now.contents, kind)
    else was.conversions.convert(now.contents, kind)
    else return false
  held.is_same_as(was.contents.in_base_units())
}

// Both as it comes, and once it's trimmed.
fn holds_as_much(was: Ingredient, now: Ingredient) -> Bool {
  claim result == holds_the_same(was, now)
  claim if result {
    every amount: Amount {
      equals_old_packs(amount, was, Quantity { amount, unit: none }, now)
    }
  }

  kind = was.contents.unit.kind
  held = now.conversions.convert(now.contents, kind) else return false
  if not held.is_same_as(was.contents.in_base_units()) { return false }
  if kind != :count and now.trim != was.trim { return false }

  spec holds = true_conversion(now.conversions, now.contents, kind)
  proof fraction.equal_products(
    holds,
    part_kept(now, kind),
    true_size(was.contents),
    part_kept(was, kind),
  )

  true
}

// Rewrites each line whose count would become another amount, as what it held. The cook has chosen
// to keep the counts of those in `kept`.
pub fn spell_out(items: Items, id: Id, was: Item, now: Item, kept: Set<Use>) -> Items {
  claim succeeds == every user, item in items { can_spell_out(user, item, id, was, now, kept) }
  claim if succeeds {
    every user: Id { result.has(user) == items.has(user) }
  }

  claim if succeeds {
    every user, item in items { is_spelled_out(user, item, result[user], id, was, now, kept) }
  }

  chosen = holding.uses_of(items, id).filter(use => {
    fate = fate_of(was, now, use.line.quantity.unit)
    fate == :rewritten or (fate == :asked and not kept.has(use))
  })

  holding.spell_out_lines(items, Set.of(chosen), was, id)
}
