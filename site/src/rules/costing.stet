// What a pack, a line and a batch cost.
import ./amount { Amount }
import ./items { Id, Ingredient, Item, Line, LineUnit, Quantity }
import ./kitchen { Kitchen }
import ./pricing
import ./ratio { Ratio }
import ./meaning {
  are_first_lines_known, cost_of_first_lines, is_fully_known, is_line_known, lacks_conversion,
  true_converted, true_cost, true_line_cost, true_share,
}
import ./units { UnitAmount }

// An incomplete cost has only the part that's known, so the real one is at least that much.
pub data Cost { known: Ratio, is_complete: Bool }

// The cost of one whole pack or batch of each item.
pub type Costs = Map<Id, Cost>

pub fn Cost.unknown() -> Cost { Cost { known: Ratio.whole(0), is_complete: false } }

pub fn Cost.plus(self, other: Cost) -> Cost {
  Cost { known: @known.plus(other.known), is_complete: @is_complete and other.is_complete }
}

pub fn Cost.times(self, share: Ratio) -> Cost {
  Cost { known: @known.times(share), is_complete: @is_complete }
}

// A cook weighs or spoons what's left after trimming, but counts onions and bunches as they come.
pub fn is_measured_after_trim(item: Item, unit: LineUnit) -> Bool {
  if unit is :own(id) and item.measure(id).is_as_bought { return false }
  item.kind_of(unit) != :count
}

pub fn usable_part(ingredient: Ingredient) -> Ratio {
  claim result.top() > 0

  Ratio(100 - ingredient.trim, 100)
}

// How many packs or batches of the item a quantity uses up, counting what's thrown away.
pub fn share_of(item: Item, quantity: Quantity) -> Ratio? {
  claim (result is none) == lacks_conversion(item, quantity)
  claim if result is some(share) { share.equals(true_share(item, quantity)) }

  unit = quantity.unit else return quantity.amount.ratio()
  whole = item.whole()
  needed = try converted(item, quantity.amount, unit)
  share = needed.over(whole.in_base_units())
  if item is :ingredient(ingredient) and is_measured_after_trim(item, unit) {
    share.over(usable_part(ingredient))
  } else {
    share
  }
}

// In grams, milliliters or pieces, whichever the item is bought or made by.
pub fn converted(item: Item, amount: Amount, unit: LineUnit) -> Ratio? {
  claim (result is none) == lacks_conversion(item, Quantity { amount, unit })
  claim if result is some(needed) { needed.equals(true_converted(item, amount, unit)) }

  (stated, to) = (item.conversions(), item.whole().unit.kind)
  match unit {
    :standard(standard) => stated.convert(UnitAmount { amount, unit: standard }, to)
    :own(id) => amount.ratio().times(try stated.convert(item.measure(id).size, to))
  }
}

// A recipe with no lines isn't free. It just hasn't been written yet.
pub fn cost_before_lines(item: Item) -> Cost {
  match item {
    :ingredient(ingredient) => {
      price = ingredient.price else return Cost.unknown()
      Cost { known: pricing.exact(price), is_complete: true }
    }
    :recipe(recipe) => Cost { known: Ratio.whole(0), is_complete: not recipe.lines.is_empty() }
  }
}

// Each sauce is costed once, however many recipes it's in.
pub fn cost_everything(kitchen: Kitchen) -> Costs {
  claim are_right(result, kitchen)

  var costs = Costs()
  for id, _ in kitchen.items { _ = add_cost(kitchen, id, edit costs) }
  costs
}

pub spec fn are_right(costs: Costs, kitchen: Kitchen) -> Bool {
  every id, _ in kitchen.items { costs.get(id) is some(cost) and is_right(cost, kitchen, id) }
}

spec fn is_right(cost: Cost, kitchen: Kitchen, id: Id) -> Bool {
  kitchen.items.has(id)
    and cost.known.equals(true_cost(kitchen, id))
    and cost.is_complete == is_fully_known(kitchen, id)
}

fn add_cost(kitchen: Kitchen, id: Id, edit costs: Costs) -> Cost {
  proved require kitchen.items.has(id)
  proved require every done, cost in costs { is_right(cost, kitchen, done) }
  claim is_right(result, kitchen, id) and costs.has(id)
  claim every done, cost in costs { is_right(cost, kitchen, done) }
  claim every done, _ in old costs { costs.has(done) }

  if costs.get(id) is some(cost) { return cost }

  item = kitchen.item(id)
  var total = cost_before_lines(item)
  for at, line in item.lines() {
    invariant every done, cost in costs { is_right(cost, kitchen, done) }
    invariant total.known.equals(cost_of_first_lines(kitchen, id, at))
    invariant total.is_complete == are_first_lines_known(kitchen, id, at)

    whole = add_cost(kitchen, line.item, edit costs)
    match share_of(kitchen.item(line.item), line.quantity) {
      some(share) => total = total.plus(whole.times(share))
      none => total.is_complete = false
    }
  }

  costs[id] = total
  total
}

// For an id from the kitchen that was costed.
pub fn whole_cost(costs: Costs, id: Str) -> read Cost {
  costs.get(id) else panic("every item has a cost")
}

pub fn line_cost(kitchen: Kitchen, costs: Costs, line: Line) -> Cost {
  claim if are_right(costs, kitchen) {
    result.known.equals(true_line_cost(kitchen, line))
      and result.is_complete == is_line_known(kitchen, line)
  }

  share = share_of(kitchen.item(line.item), line.quantity) else return Cost.unknown()
  whole_cost(costs, line.item).times(share)
}
