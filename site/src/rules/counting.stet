// The theorem that a count of a measure costs what the amount that it holds would, in every recipe
// above it. None of this runs.
import ./fraction { Fraction }
import ./holding_meaning { equals_old_measures, is_same_but_for_lines, left_after }
import ./items { Id, Item, Quantity }
import ./kitchen { Kitchen }
import ./meaning {
  are_first_lines_known, cost_of_first_lines, is_fully_known, lacks_conversion, true_amount,
  true_conversion, true_converted, true_cost, true_grams, true_share, true_size,
}
import ./units { Conversions, Kind, UnitAmount }

pub proof fn a_count_costs_what_it_holds(counted: Kitchen, written: Kitchen, recipe: Id) {
  require is_written_out(counted, written) and counted.items.has(recipe)
  claim true_cost(written, recipe).equals(true_cost(counted, recipe))
  claim is_fully_known(written, recipe) == is_fully_known(counted, recipe)

  lines_cost_the_same(counted, written, recipe, counted.items[recipe].lines().size)
}

// The kitchens differ only in that some counts of measures are written as what they hold.
spec fn is_written_out(counted: Kitchen, written: Kitchen) -> Bool {
  every id, item in counted.items {
    written.items.get(id) is some(twin)
      and is_same_but_for_lines(item, twin)
      and twin.lines().size == item.lines().size
      and every at, line in item.lines() {
        other = twin.lines()[at]
        other.item == line.item
          and (other.quantity == line.quantity
            or holds(counted.items[line.item], line.quantity, other.quantity))
      }
  }
}

spec fn holds(item: Item, count: Quantity, held: Quantity) -> Bool {
  opaque

  count.unit is some(:own(id))
    and item.measures().get(id) is some(own)
    and held.unit is some(:standard(_))
    and equals_old_measures(count.amount, own, item, held, item)
}

proof fn lines_cost_the_same(counted: Kitchen, written: Kitchen, id: Id, count: Int) {
  require is_written_out(counted, written)
  require counted.items.has(id) and 0 <= count <= counted.items[id].lines().size
  claim cost_of_first_lines(written, id, count).equals(cost_of_first_lines(counted, id, count))
  claim are_first_lines_known(written, id, count) == are_first_lines_known(counted, id, count)
  decreases (counted.rank(id), count)

  if count == 0 { return }
  line = counted.items[id].lines()[count - 1]
  other = written.items[id].lines()[count - 1]
  (used, twin) = (counted.items[line.item], written.items[line.item])
  lines_cost_the_same(counted, written, id, count - 1)
  lines_cost_the_same(counted, written, line.item, used.lines().size)
  a_share_ignores_lines(used, twin, other.quantity)
  if other.quantity != line.quantity {
    a_count_is_the_same_share(used, line.quantity, other.quantity)
  }

  if lacks_conversion(used, line.quantity) { return }
  (whole, new_whole) = (true_cost(counted, line.item), true_cost(written, line.item))
  (share, new_share) = (true_share(used, line.quantity), true_share(twin, other.quantity))
  fraction.equal_products(new_whole, new_share, whole, share)
  fraction.equal_sums(
    cost_of_first_lines(written, id, count - 1),
    new_whole.times(new_share),
    cost_of_first_lines(counted, id, count - 1),
    whole.times(share),
  )
}

pub proof fn a_share_ignores_lines(item: Item, twin: Item, quantity: Quantity) {
  require is_same_but_for_lines(item, twin)
  claim lacks_conversion(twin, quantity) == lacks_conversion(item, quantity)
  claim lacks_conversion(item, quantity) or true_share(twin, quantity) == true_share(item, quantity)
}

proof fn a_count_is_the_same_share(item: Item, count: Quantity, held: Quantity) {
  require holds(item, count, held)
  claim lacks_conversion(item, held) == lacks_conversion(item, count)
  claim lacks_conversion(item, count) or true_share(item, held).equals(true_share(item, count))

  some(:own(id)) = count.unit else return
  some(:standard(unit)) = held.unit else return
  if lacks_conversion(item, count) { return }
  own = item.measures()[id]
  trim = if item is :ingredient(bought) { bought.trim } else { 0 }
  usable = left_after(trim, unit.kind)
  left = left_after(if own.is_as_bought { trim } else { 0 }, unit.kind)
  given = UnitAmount { amount: held.amount, unit }
  conversion_scales(
    item.conversions(),
    given,
    own.size,
    item.whole().unit.kind,
    true_amount(count.amount),
    left,
  )
  (a, b) = (
    true_converted(item, held.amount, :standard(unit)),
    true_converted(item, count.amount, :own(id)),
  )
  trim_cancels(a, b, left, true_size(item.whole()), usable)
}

proof fn conversion_scales(
  stated: Conversions,
  held: UnitAmount,
  size: UnitAmount,
  to: Kind,
  count: Fraction,
  left: Fraction,
) {
  require held.unit.kind == size.unit.kind
  require size.unit.kind == to or (stated.can_weigh(size.unit.kind) and stated.can_weigh(to))
  require true_size(held).equals(count.times(true_size(size).times(left)))
  claim true_conversion(stated, held, to)
    .equals(count.times(true_conversion(stated, size, to)).times(left))

  if size.unit.kind == to { return }
  (grams, divisor) = (true_grams(stated, size.unit.kind), true_grams(stated, to))
  a_rate_moves_inside(true_size(held), count, true_size(size), left, grams, divisor)
}

proof fn a_rate_moves_inside(
  held: Fraction,
  count: Fraction,
  size: Fraction,
  left: Fraction,
  grams: Fraction,
  divisor: Fraction,
) {
  require divisor.top > 0 and held.equals(count.times(size.times(left)))
  claim held.times(grams)
    .over(divisor)
    .equals(count.times(size.times(grams).over(divisor)).times(left))

  rate = grams.over(divisor)
  fraction.equal_products(held, rate, count.times(size.times(left)), rate)
  prove count.times(size.times(grams).over(divisor)).times(left)
    == count.times(size.times(left)).times(rate)
}

// What's lost from an as-bought measure is just what's added back to the amount that it leaves.
proof fn trim_cancels(
  held: Fraction,
  count: Fraction,
  left: Fraction,
  whole: Fraction,
  usable: Fraction,
) {
  require left.top > 0 and whole.top > 0 and usable.top > 0 and held.equals(count.times(left))
  claim held.over(whole).over(left).equals(count.over(whole))
  claim if left.top == left.bottom {
    held.over(whole).equals(count.over(whole))
      and held.over(whole).over(usable).equals(count.over(whole).over(usable))
  }
}
