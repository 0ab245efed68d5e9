// The theorem that another kind of pack, at the same price by weight, volume or piece, changes no
// cost. None of this runs.
import ./amount { Amount }
import ./counting
import ./fraction { Fraction }
import ./holding_meaning { can_convert, equals_old_packs, part_kept }
import ./items { Id, Ingredient, Quantity }
import ./kitchen { Kitchen }
import ./meaning {
  are_first_lines_known, cents_paid, cost_of_first_lines, is_fully_known, lacks_conversion,
  true_amount, true_conversion, true_converted, true_cost, true_grams, true_share, true_size,
}
import ./repacking_meaning { differ_only_in_lines, keeps_amounts, recipe_keeps_amounts }
import ./units { Conversions, Kind, UnitAmount }

pub proof fn a_new_pack_changes_no_cost(before: Kitchen, after: Kitchen, saved: Id, recipe: Id) {
  require is_new_pack_at_same_rate(before, after, saved)
  require before.items.has(recipe) and recipe != saved
  claim true_cost(after, recipe).equals(true_cost(before, recipe))
  claim is_fully_known(after, recipe) == is_fully_known(before, recipe)

  lines_cost_the_same(before, after, saved, recipe, before.items[recipe].lines().size)
}

// The last two conditions are what Kitchen.put is proved to do.
spec fn is_new_pack_at_same_rate(before: Kitchen, after: Kitchen, saved: Id) -> Bool {
  before.items.get(saved) is some(:ingredient(was))
    and after.items.get(saved) is some(:ingredient(now))
    and now.pack != was.pack
    and is_same_rate(was, now)
    and differ_only_in_lines(before.items, after.items, saved)
    and keeps_amounts(before.items, after.items, Set())
}

spec fn is_same_rate(was: Ingredient, now: Ingredient) -> Bool {
  now.trim == was.trim
    and now.conversions == was.conversions
    and identical(now.measures, was.measures)
    and (now.price is none) == (was.price is none)
    and can_convert(now, was.contents.unit.kind)
    and paid(now).over(new_size(was, now)).equals(paid(was).over(true_size(was.contents)))
}

spec fn paid(bought: Ingredient) -> Fraction {
  Fraction { top: cents_paid(:ingredient(bought)), bottom: 100 }
}

// What the new pack holds, in the old one's kind of unit.
spec fn new_size(was: Ingredient, now: Ingredient) -> Fraction {
  require can_convert(now, was.contents.unit.kind)

  true_conversion(now.conversions, now.contents, was.contents.unit.kind)
}

proof fn lines_cost_the_same(before: Kitchen, after: Kitchen, saved: Id, id: Id, count: Int) {
  require is_new_pack_at_same_rate(before, after, saved)
  require before.items.has(id) and id != saved and 0 <= count <= before.items[id].lines().size
  claim cost_of_first_lines(after, id, count).equals(cost_of_first_lines(before, id, count))
  claim are_first_lines_known(after, id, count) == are_first_lines_known(before, id, count)
  decreases (before.rank(id), count)

  if count == 0 { return }
  :ingredient(was) = before.items[saved] else return
  :ingredient(now) = after.items[saved] else return
  prove recipe_keeps_amounts(
    id,
    before.items[id].lines(),
    after.items[id].lines(),
    saved,
    :ingredient(was),
    :ingredient(now),
    Set(),
  )
  line = before.items[id].lines()[count - 1]
  new_line = after.items[id].lines()[count - 1]
  lines_cost_the_same(before, after, saved, id, count - 1)
  if line.item == saved {
    a_line_costs_the_same(was, line.quantity, now, new_line.quantity)
    prove true_cost(before, saved) == paid(was) and true_cost(after, saved) == paid(now)
  } else {
    lines_cost_the_same(before, after, saved, line.item, before.items[line.item].lines().size)
  }

  prove lacks_conversion(after.items[line.item], new_line.quantity)
    == lacks_conversion(before.items[line.item], line.quantity)
  prove is_fully_known(after, line.item) == is_fully_known(before, line.item)
  if lacks_conversion(before.items[line.item], line.quantity) { return }
  whole = true_cost(before, line.item)
  new_whole = true_cost(after, line.item)
  share = true_share(before.items[line.item], line.quantity)
  new_share = true_share(after.items[line.item], new_line.quantity)
  if line.item != saved {
    counting.a_share_ignores_lines(before.items[line.item], after.items[line.item], line.quantity)
    prove new_share == share
    fraction.equal_products(new_whole, new_share, whole, share)
  }

  fraction.equal_sums(
    cost_of_first_lines(after, id, count - 1),
    new_whole.times(new_share),
    cost_of_first_lines(before, id, count - 1),
    whole.times(share),
  )
}

proof fn a_line_costs_the_same(
  was: Ingredient,
  before: Quantity,
  now: Ingredient,
  after: Quantity,
) {
  require is_same_rate(was, now)
  require if before.unit is none {
    equals_old_packs(before.amount, was, after, now)
  } else {
    after == before
  }

  claim lacks_conversion(:ingredient(now), after) == lacks_conversion(:ingredient(was), before)
  claim lacks_conversion(:ingredient(was), before)
    or paid(now)
      .times(true_share(:ingredient(now), after))
      .equals(paid(was).times(true_share(:ingredient(was), before)))

  if lacks_conversion(:ingredient(was), before) { return }
  size = true_size(was.contents)
  kept = part_kept(was, was.contents.unit.kind)
  share = true_share(:ingredient(was), before)
  new_share = true_share(:ingredient(now), after)
  if after.unit is not none {
    a_quantity_buys_as_much(was, now, after)
    if before.unit is none {
      a_rewritten_line_is_as_many_packs(before.amount, was, after)
      fraction.equal_products(true_share(:ingredient(was), after), size, share, size)
      fraction.both_equal(
        true_share(:ingredient(was), after).times(size),
        new_share.times(new_size(was, now)),
        share.times(size),
      )
    }
  } else {
    fraction.last_factor_cancels(new_share, new_size(was, now), share, size, kept)
  }

  fraction.divisors_cancel(paid(now), new_size(was, now), new_share, paid(was), size, share)
}

proof fn a_quantity_buys_as_much(was: Ingredient, now: Ingredient, quantity: Quantity) {
  require now.trim == was.trim
    and now.conversions == was.conversions
    and identical(now.measures, was.measures)
    and can_convert(now, was.contents.unit.kind)
  require quantity.unit is not none and not lacks_conversion(:ingredient(was), quantity)
  claim true_share(:ingredient(now), quantity)
    .times(new_size(was, now))
    .equals(true_share(:ingredient(was), quantity).times(true_size(was.contents)))

  unit = quantity.unit else return
  given = match unit {
    :standard(standard) => UnitAmount { amount: quantity.amount, unit: standard }
    :own(id) => was.measures[id].size
  }

  conversions_agree(now.conversions, given, now.contents, was.contents.unit.kind)
  if unit is :own(_) {
    a_count_scales_both_sides(
      true_amount(quantity.amount),
      true_conversion(now.conversions, given, now.contents.unit.kind),
      true_size(now.contents),
      new_size(was, now),
      true_conversion(was.conversions, given, was.contents.unit.kind),
    )
  }

  fraction.equal_shares(
    true_converted(:ingredient(now), quantity.amount, unit).over(true_size(now.contents)),
    new_size(was, now),
    true_converted(:ingredient(was), quantity.amount, unit),
    true_size(was.contents),
    part_kept(was, given.unit.kind),
  )
}

proof fn a_count_scales_both_sides(
  count: Fraction,
  one: Fraction,
  pack: Fraction,
  size: Fraction,
  needed: Fraction,
) {
  require pack.top > 0 and one.over(pack).times(size).equals(needed)
  claim count.times(one).over(pack).times(size).equals(count.times(needed))
}

// It comes to the same to convert an amount by way of a number of packs.
proof fn conversions_agree(stated: Conversions, given: UnitAmount, pack: UnitAmount, to: Kind) {
  require pack.unit.kind == to or (stated.can_weigh(pack.unit.kind) and stated.can_weigh(to))
  require given.unit.kind == to or (stated.can_weigh(given.unit.kind) and stated.can_weigh(to))

  spec packs = true_conversion(stated, given, pack.unit.kind).over(true_size(pack))
  claim packs.times(true_conversion(stated, pack, to)).equals(true_conversion(stated, given, to))

  if pack.unit.kind == to { return }
  (via, target) = (true_grams(stated, pack.unit.kind), true_grams(stated, to))
  halfway = true_conversion(stated, given, pack.unit.kind)
  direct = true_conversion(stated, given, to)
  if given.unit.kind != pack.unit.kind {
    grams = true_size(given).times(true_grams(stated, given.unit.kind))
    fraction.middle_cancels(grams, via, Fraction { top: target.bottom, bottom: target.top }, direct)
  }

  prove halfway.times(via.over(target)).equals(direct)
  prove true_conversion(stated, pack, to) == true_size(pack).times(via.over(target))

  // The pack's size is divided out and multiplied back in.
  fraction.middle_cancels(halfway, true_size(pack), via.over(target), direct)
}

proof fn a_rewritten_line_is_as_many_packs(packs: Amount, was: Ingredient, quantity: Quantity) {
  require quantity.unit is not none and equals_old_packs(packs, was, quantity, was)
  claim true_share(:ingredient(was), quantity).equals(true_amount(packs))
}
