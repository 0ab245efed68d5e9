// What a cost means, for the proofs. It goes all the way down to today's prices every time, and
// remembers nothing on the way. None of this runs, and costing.stet is proved to agree with it.
import ./amount { Amount }
import ./fraction { Fraction }
import ./items { Id, Item, Line, LineUnit, Quantity }
import ./kitchen { Kitchen }
import ./units { Conversions, Kind, UnitAmount, Unit }

pub spec fn true_cost(kitchen: Kitchen, id: Id) -> Fraction {
  require kitchen.items.has(id)
  decreases (kitchen.rank(id), 1, 0)

  cost_of_first_lines(kitchen, id, kitchen.items[id].lines().size)
}

// A line that can't be converted adds nothing.
pub spec fn cost_of_first_lines(kitchen: Kitchen, id: Id, count: Int) -> Fraction {
  require kitchen.items.has(id) and 0 <= count <= kitchen.items[id].lines().size
  decreases (kitchen.rank(id), 0, count)

  if count == 0 {
    return Fraction { top: cents_paid(kitchen.items[id]), bottom: 100 }
  }

  line = kitchen.items[id].lines()[count - 1]
  earlier = cost_of_first_lines(kitchen, id, count - 1)
  used = kitchen.items[line.item]
  if lacks_conversion(used, line.quantity) { return earlier }
  earlier.plus(true_cost(kitchen, line.item).times(true_share(used, line.quantity)))
}

pub spec fn true_line_cost(kitchen: Kitchen, line: Line) -> Fraction {
  if not converts(kitchen, line) { return fraction.zero() }
  true_cost(kitchen, line.item).times(true_share(kitchen.items[line.item], line.quantity))
}

pub spec fn is_line_known(kitchen: Kitchen, line: Line) -> Bool {
  converts(kitchen, line) and is_fully_known(kitchen, line.item)
}

pub spec fn converts(kitchen: Kitchen, line: Line) -> Bool {
  kitchen.items.get(line.item) is some(used) and not lacks_conversion(used, line.quantity)
}

// The packs of a raw ingredient that go into one batch, by every route together.
pub spec fn true_packs(kitchen: Kitchen, id: Id, raw: Id) -> Fraction {
  require kitchen.items.has(id)
  decreases (kitchen.rank(id), 1, 0)

  packs_in_first_lines(kitchen, id, raw, kitchen.items[id].lines().size)
}

pub spec fn packs_in_first_lines(kitchen: Kitchen, id: Id, raw: Id, count: Int) -> Fraction {
  require kitchen.items.has(id) and 0 <= count <= kitchen.items[id].lines().size
  decreases (kitchen.rank(id), 0, count)

  if count == 0 {
    return Fraction { top: if id == raw and is_bought(kitchen, id) { 1 } else { 0 }, bottom: 1 }
  }

  line = kitchen.items[id].lines()[count - 1]
  earlier = packs_in_first_lines(kitchen, id, raw, count - 1)
  if not converts(kitchen, line) { return earlier }
  earlier.plus(
    true_packs(kitchen, line.item, raw).times(true_share(kitchen.items[line.item], line.quantity))
  )
}

pub spec fn is_bought(kitchen: Kitchen, id: Id) -> Bool {
  kitchen.items.get(id) is some(:ingredient(_))
}

// Some route from the recipe down to the item has a line that can't be converted.
pub spec fn is_in_doubt(kitchen: Kitchen, recipe: Id, id: Id) -> Bool {
  opaque

  any user: Id {
    kitchen.is_or_contains(recipe, user) and any line in kitchen.items[user].lines() {
      not converts(kitchen, line) and kitchen.is_or_contains(line.item, id)
    }
  }
}

// The packs or batches that a quantity uses up.
pub spec fn true_share(item: Item, quantity: Quantity) -> Fraction {
  require not lacks_conversion(item, quantity)
  claim result.top > 0

  unit = quantity.unit else return true_amount(quantity.amount)
  untrimmed = true_converted(item, quantity.amount, unit).over(true_size(item.whole()))
  if item is :ingredient(ingredient) and has_trim_added(item, unit) {
    untrimmed.over(Fraction { top: 100 - ingredient.trim, bottom: 100 })
  } else {
    untrimmed
  }
}

pub spec fn has_trim_added(item: Item, unit: LineUnit) -> Bool {
  true_kind(item, unit) is some(:weight | :volume)
    and not (unit is :own(id) and item.measures()[id].is_as_bought)
}

// It's none for a measure that the item doesn't have, which no line in a kitchen counts.
pub spec fn true_kind(item: Item, unit: LineUnit) -> Kind? {
  match unit {
    :standard(standard) => standard.kind
    :own(id) => (try item.measures().get(id)).size.unit.kind
  }
}

// A count of a measure is that many times its size, which is converted as any line would be.
pub spec fn true_converted(item: Item, amount: Amount, unit: LineUnit) -> Fraction {
  require not lacks_conversion(item, Quantity { amount, unit })
  claim result.top > 0

  (stated, to) = (item.conversions(), item.whole().unit.kind)
  match unit {
    :standard(standard) => true_conversion(stated, UnitAmount { amount, unit: standard }, to)
    :own(id) => true_amount(amount).times(true_conversion(stated, item.measures()[id].size, to))
  }
}

pub spec fn true_conversion(stated: Conversions, given: UnitAmount, to: Kind) -> Fraction {
  require given.unit.kind == to or (stated.can_weigh(given.unit.kind) and stated.can_weigh(to))
  claim result.top > 0

  if given.unit.kind == to { return true_size(given) }
  true_size(given).times(true_grams(stated, given.unit.kind)).over(true_grams(stated, to))
}

pub spec fn true_grams(stated: Conversions, kind: Kind) -> Fraction {
  require stated.can_weigh(kind)
  claim result.top > 0

  if kind == :volume and stated.density is some(density) {
    true_size(density.weight).over(true_size(density.volume))
  } else if kind == :count and stated.piece_weight is some(weight) {
    true_size(weight)
  } else {
    Fraction { top: 1, bottom: 1 }
  }
}

pub spec fn true_size(given: UnitAmount) -> Fraction {
  claim result.top > 0

  true_amount(given.amount).times(true_unit(given.unit))
}

pub spec fn true_unit(unit: Unit) -> Fraction {
  Fraction { top: unit.size.units, bottom: 100_000_000_000 }
}

pub spec fn true_amount(amount: Amount) -> Fraction {
  Fraction { top: amount.top, bottom: amount.bottom }
}

pub spec fn cents_paid(item: Item) -> Int {
  if item is :ingredient(ingredient) and ingredient.price is some(price) { price.units } else { 0 }
}

// Nothing is missing here, or anywhere below.
pub spec fn is_fully_known(kitchen: Kitchen, id: Id) -> Bool {
  require kitchen.items.has(id)
  decreases (kitchen.rank(id), 1, 0)

  are_first_lines_known(kitchen, id, kitchen.items[id].lines().size)
}

pub spec fn are_first_lines_known(kitchen: Kitchen, id: Id, count: Int) -> Bool {
  require kitchen.items.has(id) and 0 <= count <= kitchen.items[id].lines().size
  decreases (kitchen.rank(id), 0, count)

  if count == 0 { return is_filled_in(kitchen.items[id]) }
  line = kitchen.items[id].lines()[count - 1]
  are_first_lines_known(kitchen, id, count - 1)
    and not lacks_conversion(kitchen.items[line.item], line.quantity)
    and is_fully_known(kitchen, line.item)
}

pub spec fn is_filled_in(item: Item) -> Bool {
  match item {
    :ingredient(ingredient) => ingredient.price is not none
    :recipe(recipe) => recipe.lines.size > 0
  }
}

// The item is used by one kind of unit and bought or made by another, and nothing links them.
pub spec fn lacks_conversion(item: Item, quantity: Quantity) -> Bool {
  bought_by = item.whole().unit.kind
  stated = item.conversions()
  unit = quantity.unit else return false
  kind = true_kind(item, unit) else return true
  kind != bought_by and not (stated.can_weigh(kind) and stated.can_weigh(bought_by))
}
