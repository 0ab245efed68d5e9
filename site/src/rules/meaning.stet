// What a cost means, for the proofs. It goes all the way down to today's prices every time, and
// remembers nothing on the way. None of this runs, and costing.stet is proved to agree with it.
import ./amount { Amount }
import ./fraction { Fraction }
import ./items { Id, Ingredient, Item, Line, LineUnit, OwnMeasure, Quantity, Trim }
import ./kitchen { Items, Kitchen }
import ./repacking { Fate, Use }
import ./units { Conversions, Kind, Measure, Unit }

pub spec fn true_cost(kitchen: Kitchen, id: Id) -> Fraction {
  require kitchen.items.has(id)
  decreases (kitchen.rank(id), 1, 0)

  cost_of_first_lines(kitchen, id, kitchen.items[id].lines().size)
}

// A line that can't be converted adds nothing.
pub spec fn cost_of_first_lines(kitchen: Kitchen, id: Id, count: Int) -> Fraction {
  require kitchen.items.has(id) and 0 <= count <= kitchen.items[id].lines().size
  decreases (kitchen.rank(id), 0, count)

  if count == 0 {
    return Fraction { top: cents_paid(kitchen.items[id]), bottom: 100 }
  }

  line = kitchen.items[id].lines()[count - 1]
  earlier = cost_of_first_lines(kitchen, id, count - 1)
  used = kitchen.items[line.item]
  if lacks_conversion(used, line.quantity) { return earlier }
  earlier.plus(true_cost(kitchen, line.item).times(true_share(used, line.quantity)))
}

pub spec fn true_line_cost(kitchen: Kitchen, line: Line) -> Fraction {
  if not converts(kitchen, line) { return fraction.zero() }
  true_cost(kitchen, line.item).times(true_share(kitchen.items[line.item], line.quantity))
}

pub spec fn is_line_known(kitchen: Kitchen, line: Line) -> Bool {
  converts(kitchen, line) and is_fully_known(kitchen, line.item)
}

pub spec fn converts(kitchen: Kitchen, line: Line) -> Bool {
  kitchen.items.get(line.item) is some(used) and not lacks_conversion(used, line.quantity)
}

// The packs of a raw ingredient that go into one batch, by every route together.
pub spec fn true_packs(kitchen: Kitchen, id: Id, raw: Id) -> Fraction {
  require kitchen.items.has(id)
  decreases (kitchen.rank(id), 1, 0)

  packs_in_first_lines(kitchen, id, raw, kitchen.items[id].lines().size)
}

pub spec fn packs_in_first_lines(kitchen: Kitchen, id: Id, raw: Id, count: Int) -> Fraction {
  require kitchen.items.has(id) and 0 <= count <= kitchen.items[id].lines().size
  decreases (kitchen.rank(id), 0, count)

  if count == 0 {
    return Fraction { top: if id == raw and is_bought(kitchen, id) { 1 } else { 0 }, bottom: 1 }
  }

  line = kitchen.items[id].lines()[count - 1]
  earlier = packs_in_first_lines(kitchen, id, raw, count - 1)
  if not converts(kitchen, line) { return earlier }
  earlier.plus(
    true_packs(kitchen, line.item, raw).times(true_share(kitchen.items[line.item], line.quantity))
  )
}

pub spec fn is_bought(kitchen: Kitchen, id: Id) -> Bool {
  kitchen.items.get(id) is some(:ingredient(_))
}

// Some route from the recipe down to the item has a line that can't be converted.
pub spec fn is_in_doubt(kitchen: Kitchen, recipe: Id, id: Id) -> Bool {
  opaque

  any user: Id {
    kitchen.is_or_contains(recipe, user) and any line in kitchen.items[user].lines() {
      not converts(kitchen, line) and kitchen.is_or_contains(line.item, id)
    }
  }
}

// The packs or batches that a quantity uses up.
pub spec fn true_share(item: Item, quantity: Quantity) -> Fraction {
  require not lacks_conversion(item, quantity)
  claim result.top > 0

  unit = quantity.unit else return true_amount(quantity.amount)
  untrimmed = true_converted(item, quantity.amount, unit).over(true_size(item.whole()))
  if item is :ingredient(ingredient) and has_trim_added(item, unit) {
    untrimmed.over(Fraction { top: 100 - ingredient.trim, bottom: 100 })
  } else {
    untrimmed
  }
}

pub spec fn has_trim_added(item: Item, unit: LineUnit) -> Bool {
  true_kind(item, unit) is some(:weight | :volume)
    and not (unit is :own(id) and item.measures()[id].is_as_bought)
}

// It's none for a measure that the item doesn't have, which no line in a kitchen counts.
pub spec fn true_kind(item: Item, unit: LineUnit) -> Kind? {
  match unit {
    :standard(standard) => standard.kind
    :own(id) => (try item.measures().get(id)).size.unit.kind
  }
}

// A count of a measure is that many times its size, which is converted as any line would be.
pub spec fn true_converted(item: Item, amount: Amount, unit: LineUnit) -> Fraction {
  require not lacks_conversion(item, Quantity { amount, unit })
  claim result.top > 0

  (stated, to) = (item.conversions(), item.whole().unit.kind)
  match unit {
    :standard(standard) => true_conversion(stated, Measure { amount, unit: standard }, to)
    :own(id) => true_amount(amount).times(true_conversion(stated, item.measures()[id].size, to))
  }
}

pub spec fn true_conversion(stated: Conversions, measure: Measure, to: Kind) -> Fraction {
  require measure.unit.kind == to or (stated.can_weigh(measure.unit.kind) and stated.can_weigh(to))
  claim result.top > 0

  if measure.unit.kind == to { return true_size(measure) }
  true_size(measure).times(true_grams(stated, measure.unit.kind)).over(true_grams(stated, to))
}

pub spec fn true_grams(stated: Conversions, kind: Kind) -> Fraction {
  require stated.can_weigh(kind)
  claim result.top > 0

  if kind == :volume and stated.density is some(density) {
    true_size(density.weight).over(true_size(density.volume))
  } else if kind == :count and stated.piece_weight is some(weight) {
    true_size(weight)
  } else {
    Fraction { top: 1, bottom: 1 }
  }
}

pub spec fn true_size(measure: Measure) -> Fraction {
  claim result.top > 0

  true_amount(measure.amount).times(true_unit(measure.unit))
}

pub spec fn true_unit(unit: Unit) -> Fraction {
  Fraction { top: unit.size.units, bottom: 100_000_000_000 }
}

pub spec fn true_amount(amount: Amount) -> Fraction {
  Fraction { top: amount.top, bottom: amount.bottom }
}

pub spec fn cents_paid(item: Item) -> Int {
  if item is :ingredient(ingredient) and ingredient.price is some(price) { price.units } else { 0 }
}

// Nothing is missing here, or anywhere below.
pub spec fn is_fully_known(kitchen: Kitchen, id: Id) -> Bool {
  require kitchen.items.has(id)
  decreases (kitchen.rank(id), 1, 0)

  are_first_lines_known(kitchen, id, kitchen.items[id].lines().size)
}

pub spec fn are_first_lines_known(kitchen: Kitchen, id: Id, count: Int) -> Bool {
  require kitchen.items.has(id) and 0 <= count <= kitchen.items[id].lines().size
  decreases (kitchen.rank(id), 0, count)

  if count == 0 { return is_filled_in(kitchen.items[id]) }
  line = kitchen.items[id].lines()[count - 1]
  are_first_lines_known(kitchen, id, count - 1)
    and not lacks_conversion(kitchen.items[line.item], line.quantity)
    and is_fully_known(kitchen, line.item)
}

pub spec fn is_filled_in(item: Item) -> Bool {
  match item {
    :ingredient(ingredient) => ingredient.price is not none
    :recipe(recipe) => recipe.lines.size > 0
  }
}

// The item is used by one kind of measure and bought or made by another, and nothing links them.
pub spec fn lacks_conversion(item: Item, quantity: Quantity) -> Bool {
  bought_by = item.whole().unit.kind
  stated = item.conversions()
  unit = quantity.unit else return false
  kind = true_kind(item, unit) else return true
  kind != bought_by and not (stated.can_weigh(kind) and stated.can_weigh(bought_by))
}

pub spec fn is_repacked(before: Item, after: Item) -> Bool {
  before is :ingredient(was) and after is :ingredient(now) and is_another_pack(was, now)
}

// It's another size of the same pack, or it's another kind of pack that holds another amount,
// either as it comes or once it's trimmed.
pub spec fn needs_rewriting(was: Ingredient, now: Ingredient) -> Bool {
  if now.pack == was.pack { not has_same_size(was, now) } else { not holds_the_same(was, now) }
}

pub spec fn holds_the_same(was: Ingredient, now: Ingredient) -> Bool {
  opaque

  kind = was.contents.unit.kind
  can_measure(now, kind)
    and true_conversion(now.conversions, now.contents, kind).equals(true_size(was.contents))
    and part_kept(now, kind) == part_kept(was, kind)
}

// It's another kind of pack, or another size.
pub spec fn is_another_pack(was: Ingredient, now: Ingredient) -> Bool {
  now.pack != was.pack or not has_same_size(was, now)
}

// As it comes, whatever the trim. The old conversions count only if the new ones can't tell.
pub spec fn has_same_size(was: Ingredient, now: Ingredient) -> Bool {
  opaque

  claim if now.contents == was.contents { result }

  (from, to) = (now.contents.unit.kind, was.contents.unit.kind)
  stated = if can_measure(now, to) { now.conversions } else { was.conversions }
  (from == to or (stated.can_weigh(from) and stated.can_weigh(to)))
    and true_conversion(stated, now.contents, to).equals(true_size(was.contents))
}

// Apart from the item that was saved, that is.
pub spec fn differ_only_in_lines(before: Items, after: Items, saved: Id) -> Bool {
  every id: Id {
    id == saved or match (before.get(id), after.get(id)) {
      (some(was), some(now)) => is_same_but_for_lines(was, now)
      (none, none) => true
      else => false
    }
  }
}

pub spec fn is_same_but_for_lines(before: Item, after: Item) -> Bool {
  match (before, after) {
    (:recipe(was), :recipe(now)) => now.name == was.name and identical(now.role, was.role)
    else => identical(after, before)
  }
}

pub spec fn true_fate(was: Item, now: Item, unit: LineUnit?) -> Fate {
  match unit {
    some(:standard(_)) => :stays
    some(:own(id)) => match (was.measures().get(id), now.measures().get(id)) {
      (some(_), none) => :rewritten
      (some(before), some(after)) if not is_same_measure(before, after) => :asked
      else => :stays
    }
    none => match (was, now) {
      (:ingredient(before), :ingredient(after)) if needs_rewriting(before, after) => if after.pack
          == before.pack {
        :asked
      } else {
        :rewritten
      }
      else => :stays
    }
  }
}

// Whatever it's called, and in any unit of the same kind.
pub spec fn is_same_measure(was: OwnMeasure, now: OwnMeasure) -> Bool {
  now.is_as_bought == was.is_as_bought
    and now.size.unit.kind == was.size.unit.kind
    and true_size(now.size).equals(true_size(was.size))
}

// It comes in another pack or size, or one of its measures has gone or has changed in any way.
pub spec fn is_recounted(was: Item, now: Item) -> Bool {
  is_repacked(was, now) or any id, own in was.measures() { now.measures().get(id) != own }
}

// If something has come to be counted in another way, every line has as much as it had, unless its
// count was kept.
pub spec fn keeps_amounts(before: Items, after: Items, kept: Set<Use>) -> Bool {
  every id, was in before {
    if after.get(id) is some(now) and is_recounted(was, now) {
      every user, recipe in before {
        user == id
          or (after.get(user) is some(changed)
            and have_as_much(user, recipe.lines(), changed.lines(), id, was, now, kept))
      }
    }
  }
}

pub spec fn have_as_much(
  recipe: Id,
  before: [Line],
  after: [Line],
  id: Id,
  was: Item,
  now: Item,
  kept: Set<Use>,
) -> Bool {
  after.size == before.size and every at, line in before {
    if line.item != id {
      after[at] == line
    } else {
      after[at].id == line.id
        and after[at].item == id
        and (has_as_much(line.quantity, was, after[at].quantity, now)
          or (after[at] == line and kept.has(Use { recipe, line })))
    }
  }
}

pub spec fn has_as_much(before: Quantity, was: Item, after: Quantity, now: Item) -> Bool {
  if before.unit is some(:own(id))
      and was.measures().get(id) is some(own)
      and now.measures().get(id) != own {
    is_as_much_as_measured(before.amount, own, was, after, now)
  } else if before.unit is none
      and was is :ingredient(bought)
      and now is :ingredient(rebought)
      and is_another_pack(bought, rebought) {
    is_as_much(before.amount, bought, after, rebought)
  } else {
    after == before
  }
}

// A quantity puts in just what that many of the old measure did. A new trim changes what's left of
// an as-bought measure whether or not the measure changes, so both sides go by the old one.
pub spec fn is_as_much_as_measured(
  count: Amount,
  own: OwnMeasure,
  was: Item,
  quantity: Quantity,
  now: Item,
) -> Bool {
  went_in = true_amount(count).times(true_holding(was, own))
  match quantity.unit {
    some(:standard(unit)) => unit.kind == own.size.unit.kind
      and true_size(Measure { amount: quantity.amount, unit }).equals(went_in)
    some(:own(id)) => now.measures().get(id) is some(changed)
      and changed.size.unit.kind == own.size.unit.kind
      and true_amount(quantity.amount).times(true_holding(was, changed)).equals(went_in)
    none => false
  }
}

// Every line of every recipe puts in as much as it did, whatever it's now a line for.
pub spec fn all_put_in_as_much(before: Items, after: Items) -> Bool {
  every id, recipe in before {
    after.get(id) is some(changed)
      and changed.lines().size == recipe.lines().size
      and every at, line in recipe.lines() {
        written = changed.lines()[at]
        before.get(line.item) is some(was)
          and after.get(written.item) is some(now)
          and puts_in_as_much(line.quantity, was, written.quantity, now)
      }
  }
}

// The two are the same weight, the same volume or the same number of pieces, each of its own item.
pub spec fn puts_in_as_much(before: Quantity, was: Item, after: Quantity, now: Item) -> Bool {
  sized_in(now, after.unit).kind == sized_in(was, before.unit).kind
    and true_input(now, after).equals(true_input(was, before))
}

// The grams, milliliters or pieces that a line puts into its recipe.
spec fn true_input(item: Item, quantity: Quantity) -> Fraction {
  one = match quantity.unit {
    some(:standard(unit)) => true_unit(unit)
    some(:own(id)) => true_holding(item, item.measures()[id])
    none => match item {
      :ingredient(bought) => true_yield(bought, bought.contents.unit.kind)
      :recipe(_) => true_size(item.whole())
    }
  }

  true_amount(quantity.amount).times(one)
}

// A line's own unit, or that of the size of the measure, the pack or the batch that it counts.
pub spec fn sized_in(item: Item, unit: LineUnit?) -> Unit {
  match unit {
    some(:standard(standard)) => standard
    some(:own(id)) => item.measures()[id].size.unit
    none => item.whole().unit
  }
}

// The grams, milliliters or pieces that one of a measure puts into a recipe.
pub spec fn true_holding(item: Item, own: OwnMeasure) -> Fraction {
  trim = if item is :ingredient(bought) and own.is_as_bought { bought.trim } else { 0 }
  true_size(own.size).times(left_after(trim, own.size.unit.kind))
}

// A quantity of the ingredient as it's now bought puts in just what that many old packs did.
pub spec fn is_as_much(
  packs: Amount,
  was: Ingredient,
  quantity: Quantity,
  now: Ingredient,
) -> Bool {
  kind = was.contents.unit.kind
  went_in = true_amount(packs).times(true_yield(was, kind))
  match quantity.unit {
    some(:own(_)) => false
    some(:standard(unit)) =>
      unit.kind == kind and true_size(Measure { amount: quantity.amount, unit }).equals(went_in)
    none => can_measure(now, kind)
      and true_amount(quantity.amount).times(true_yield(now, kind)).equals(went_in)
  }
}

// The grams, milliliters or pieces that one pack puts into a recipe.
pub spec fn true_yield(bought: Ingredient, kind: Kind) -> Fraction {
  require can_measure(bought, kind)

  true_conversion(bought.conversions, bought.contents, kind).times(part_kept(bought, kind))
}

pub spec fn part_kept(bought: Ingredient, kind: Kind) -> Fraction { left_after(bought.trim, kind) }

pub spec fn left_after(trim: Trim, kind: Kind) -> Fraction {
  Fraction { top: if kind == :count { 100 } else { 100 - trim }, bottom: 100 }
}

pub spec fn can_measure(bought: Ingredient, kind: Kind) -> Bool {
  bought_by = bought.contents.unit.kind
  kind == bought_by
    or (bought.conversions.can_weigh(kind) and bought.conversions.can_weigh(bought_by))
}
