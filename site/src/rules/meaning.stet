// What a cost means, for the proofs. It goes all the way down to today's prices every time, and
// remembers nothing on the way. None of this runs, and costing.stet is proved to agree with it.
import ./costing { share_of }
import ./fraction { Fraction }
import ./items { Id, Item, Quantity }
import ./kitchen { Kitchen }

pub spec fn true_cost(kitchen: Kitchen, id: Id) -> Fraction {
  require kitchen.items.has(id)
  decreases (kitchen.rank(id), 1, 0)

  cost_of_first_lines(kitchen, id, kitchen.items[id].lines().size)
}

// A line that can't be converted adds nothing.
pub spec fn cost_of_first_lines(kitchen: Kitchen, id: Id, count: Int) -> Fraction {
  require kitchen.items.has(id) and 0 <= count <= kitchen.items[id].lines().size
  decreases (kitchen.rank(id), 0, count)

  if count == 0 {
    return Fraction { top: cents_paid(kitchen.items[id]), bottom: 100 }
  }

  line = kitchen.items[id].lines()[count - 1]
  earlier = cost_of_first_lines(kitchen, id, count - 1)
  share = share_of(kitchen.items[line.item], line.quantity) else return earlier
  earlier.plus(true_cost(kitchen, line.item).times(share.value()))
}

pub spec fn cents_paid(item: Item) -> Int {
  if item is :ingredient(ingredient) and ingredient.price is some(price) { price.units } else { 0 }
}

// Nothing is missing here, or anywhere below.
pub spec fn is_fully_known(kitchen: Kitchen, id: Id) -> Bool {
  require kitchen.items.has(id)
  decreases (kitchen.rank(id), 1, 0)

  are_first_lines_known(kitchen, id, kitchen.items[id].lines().size)
}

pub spec fn are_first_lines_known(kitchen: Kitchen, id: Id, count: Int) -> Bool {
  require kitchen.items.has(id) and 0 <= count <= kitchen.items[id].lines().size
  decreases (kitchen.rank(id), 0, count)

  if count == 0 { return is_filled_in(kitchen.items[id]) }
  line = kitchen.items[id].lines()[count - 1]
  are_first_lines_known(kitchen, id, count - 1)
    and not lacks_conversion(kitchen.items[line.item], line.quantity)
    and is_fully_known(kitchen, line.item)
}

pub spec fn is_filled_in(item: Item) -> Bool {
  match item {
    :ingredient(ingredient) => ingredient.price is not none
    :recipe(recipe) => recipe.lines.size > 0
  }
}

// The item is used by one kind of measure and bought or made by another, and nothing links them.
pub spec fn lacks_conversion(item: Item, quantity: Quantity) -> Bool {
  bought_by = item.whole().unit.kind
  stated = item.conversions()
  quantity.unit is some(unit)
    and unit.kind != bought_by
    and not (stated.can_weigh(unit.kind) and stated.can_weigh(bought_by))
}
