// The harms that must never come to a cook, as theorems about the costs in meaning.stet. Each
// `chain` leads from a dish, through any number of sauces, down to something that's in it.
import ./fraction { Fraction }
import ./items { Id, Ingredient, Line }
import ./kitchen { Kitchen, has_line_for, is_chain }
import ./meaning {
  are_first_lines_known, cents_paid, converts, cost_of_first_lines, is_filled_in, is_fully_known,
  is_line_known, true_line_cost, lacks_conversion, true_cost, true_kind, true_share,
}

// No dish keeps its old cost after a price in it has gone up. Swap the kitchens for a price cut.
pub proof fn a_price_reaches_every_dish(cheap: Kitchen, dear: Kitchen, chain: [Id]) {
  require chain.size > 0 and is_chain(cheap.items, chain)
  require is_price_rise(cheap, dear, chain[chain.size - 1])
  require cheap.items.has(chain[0]) and is_fully_known(cheap, chain[0])
  claim true_cost(cheap, chain[0]).is_below(true_cost(dear, chain[0]))
  decreases chain.size

  if chain.size > 1 {
    count = cheap.items[chain[0]].lines().size
    prove has_line_for(cheap.items, chain[0], chain[1])
    known_lines_are_known(cheap, chain[0], count)
    a_price_reaches_every_dish(cheap, dear, chain[1..])
    lines_pass_on_a_rise(cheap, dear, chain[chain.size - 1], chain[0], count)
  }
}

// The list of recipes that a change reached leaves out none whose cost has moved.
pub proof fn a_change_reaches_only_its_users(before: Kitchen, after: Kitchen, changed: Id, id: Id) {
  require every other: Id {
    other == changed or before.items.get(other) == after.items.get(other)
  }

  require after.items.has(id) and not after.is_or_contains(id, changed)
  claim true_cost(after, id) == true_cost(before, id)
  claim is_fully_known(after, id) == is_fully_known(before, id)

  lines_are_untouched(before, after, changed, id, after.items[id].lines().size)
}

// A card's total hides no cost that isn't on a line, and counts none twice.
pub proof fn lines_add_up_to_the_total(kitchen: Kitchen, id: Id) {
  require kitchen.items.get(id) is some(:recipe(_))

  spec lines = kitchen.items[id].lines()
  claim true_cost(kitchen, id)
    .equals(fraction.total(lines.map(line => true_line_cost(kitchen, line))))
  claim is_fully_known(kitchen, id)
    == (lines.size > 0 and every line in lines { is_line_known(kitchen, line) })

  first_lines_add_up(kitchen, id, lines.size)
  known_lines_are_known(kitchen, id, lines.size)
}

// Nor does a sauce that's unfolded, however much of it is used.
pub proof fn an_unfolded_sauce_adds_up(kitchen: Kitchen, line: Line, batches: Fraction) {
  require converts(kitchen, line) and kitchen.items[line.item] is :recipe(_)

  spec sauce = kitchen.items[line.item]
  spec used = true_share(sauce, line.quantity).times(batches)
  spec rows = sauce.lines().map(inner => true_line_cost(kitchen, inner).times(used))
  claim fraction.total(rows).equals(true_line_cost(kitchen, line).times(batches))

  costs = sauce.lines().map(inner => true_line_cost(kitchen, inner))
  whole = true_cost(kitchen, line.item)
  lines_add_up_to_the_total(kitchen, line.item)
  fraction.total_scales(costs, rows, used)
  fraction.equal_products(whole, used, fraction.total(costs), used)
  fraction.both_equal(fraction.total(costs).times(used), fraction.total(rows), whole.times(used))
}

// No dish is called complete if, anywhere inside it, a volume is used of something that comes by
// weight, or the other way round, and the cook hasn't said what a volume of it weighs.
pub proof fn no_density_is_guessed(kitchen: Kitchen, chain: [Id]) {
  require chain.size > 0 and is_chain(kitchen.items, chain) and kitchen.items.has(chain[0])
  require needs_a_guess(kitchen, chain[chain.size - 1])
  claim not is_fully_known(kitchen, chain[0])
  decreases chain.size

  known_lines_are_known(kitchen, chain[0], kitchen.items[chain[0]].lines().size)
  if chain.size > 1 { no_density_is_guessed(kitchen, chain[1..]) }
}

spec fn needs_a_guess(kitchen: Kitchen, id: Id) -> Bool {
  kitchen.items.get(id) is some(recipe) and any line in recipe.lines() {
    used = kitchen.items[line.item]
    line.quantity.unit is some(unit)
      and used.conversions().density is none
      and true_kind(used, unit) is some(kind)
      and (kind, used.whole().unit.kind) is (:volume, :weight) | (:weight, :volume)
  }
}

// The two kitchens differ only in that one ingredient costs more in the second.
spec fn is_price_rise(cheap: Kitchen, dear: Kitchen, raised: Id) -> Bool {
  cheap.items.get(raised) is some(:ingredient(was))
    and dear.items.get(raised) is some(:ingredient(now))
    and now == Ingredient { ..was, price: now.price }
    and cents_paid(cheap.items[raised]) < cents_paid(dear.items[raised])
    and every id: Id { id == raised or cheap.items.get(id) == dear.items.get(id) }
}

pub proof fn known_lines_are_known(kitchen: Kitchen, id: Id, count: Int) {
  require kitchen.items.has(id) and 0 <= count <= kitchen.items[id].lines().size
  claim are_first_lines_known(kitchen, id, count)
    == (is_filled_in(kitchen.items[id]) and every line in kitchen.items[id].lines()[..count] {
      is_fully_known(kitchen, line.item)
        and not lacks_conversion(kitchen.items[line.item], line.quantity)
    })

  if count > 0 { known_lines_are_known(kitchen, id, count - 1) }
}

proof fn lines_pass_on_a_rise(cheap: Kitchen, dear: Kitchen, raised: Id, id: Id, count: Int) {
  require is_price_rise(cheap, dear, raised)
  require cheap.items.has(id) and 0 <= count <= cheap.items[id].lines().size
  claim not cost_of_first_lines(dear, id, count).is_below(cost_of_first_lines(cheap, id, count))
  claim every line in cheap.items[id].lines()[..count] {
    lacks_conversion(cheap.items[line.item], line.quantity)
      or not true_cost(cheap, line.item).is_below(true_cost(dear, line.item))
      or cost_of_first_lines(cheap, id, count).is_below(cost_of_first_lines(dear, id, count))
  }

  decreases (cheap.rank(id), count)

  if count == 0 { return }
  line = cheap.items[id].lines()[count - 1]
  lines_pass_on_a_rise(cheap, dear, raised, id, count - 1)
  lines_pass_on_a_rise(cheap, dear, raised, line.item, cheap.items[line.item].lines().size)
  used = cheap.items[line.item]
  prove lacks_conversion(used, line.quantity)
    == lacks_conversion(dear.items[line.item], line.quantity)
  if not lacks_conversion(used, line.quantity) {
    prove true_share(used, line.quantity) == true_share(dear.items[line.item], line.quantity)
    fraction.sum_rises(
      cost_of_first_lines(cheap, id, count - 1),
      true_cost(cheap, line.item),
      cost_of_first_lines(dear, id, count - 1),
      true_cost(dear, line.item),
      true_share(used, line.quantity),
    )
  }
}

proof fn lines_are_untouched(before: Kitchen, after: Kitchen, changed: Id, id: Id, count: Int) {
  require every other: Id {
    other == changed or before.items.get(other) == after.items.get(other)
  }

  require after.items.has(id) and not after.is_or_contains(id, changed)
  require 0 <= count <= after.items[id].lines().size
  claim cost_of_first_lines(after, id, count) == cost_of_first_lines(before, id, count)
  claim are_first_lines_known(after, id, count) == are_first_lines_known(before, id, count)
  decreases (after.rank(id), count)

  if count == 0 { return }
  line = after.items[id].lines()[count - 1]
  lines_are_untouched(before, after, changed, id, count - 1)
  lines_are_untouched(before, after, changed, line.item, after.items[line.item].lines().size)
}

proof fn first_lines_add_up(kitchen: Kitchen, id: Id, count: Int) {
  require kitchen.items.get(id) is some(:recipe(recipe)) and 0 <= count <= recipe.lines.size

  spec costs = kitchen.items[id].lines().map(line => true_line_cost(kitchen, line))
  claim cost_of_first_lines(kitchen, id, count).equals(fraction.total(costs[..count]))

  if count == 0 { return }
  first_lines_add_up(kitchen, id, count - 1)
  last = costs[count - 1]
  fraction.equal_sums(
    cost_of_first_lines(kitchen, id, count - 1),
    last,
    fraction.total(costs[..count - 1]),
    last,
  )
}
