// Traces a recipe down through all of its sauces.
import ./costing
import ./fraction { Fraction }
import ./items { Id, Item, Line, Quantity }
import ./kitchen {
  Kitchen, contains_what_it_contains, ranks_differ, has_line_for, is_in_by_way_of_a_user,
}
import ./meaning {
  cents_paid, converts, cost_of_first_lines, is_bought, is_in_doubt, packs_in_first_lines,
  true_cost, true_kind, true_packs, true_share, is_filled_in, is_fully_known, lacks_conversion,
}
import ./promises
import ./ratio { Ratio }
import ./units { Kind }

part tracing_gaps
part tracing_purchases

// A dish has no conversions, so one that's used by weight or volume is `not_by_portion`.
pub type Lack = price | density | piece_weight | lines | not_by_portion

pub data Gap { item: Id, lack: Lack }

// Every reason why a recipe's cost is incomplete, each given once.
pub fn gaps(kitchen: Kitchen, recipe: Id) -> Set<Gap> {
  claim every gap: Gap {
    result.has(gap) == any id: Id {
      kitchen.is_or_contains(recipe, id) and has_gap(kitchen, id, gap)
    }
  }

  claim if kitchen.items.has(recipe) { result.is_empty() == is_fully_known(kitchen, recipe) } by {
    is_known_without_gaps(kitchen, recipe)
  }

  var found = Set<Gap>()
  inside = kitchen.top_down(recipe)
  for at, id in inside {
    invariant every gap: Gap {
      found.has(gap) == any done in inside[..at] { has_gap(kitchen, done, gap) }
    }

    add_gaps(kitchen, id, edit found)
  }

  found
}

fn add_gaps(kitchen: Kitchen, id: Id, edit found: Set<Gap>) {
  claim every gap: Gap {
    found.has(gap) == ((old found).has(gap) or has_gap(kitchen, id, gap))
  }

  item = kitchen.item(id)
  if item is :ingredient(bought) and bought.price is none {
    found.add(Gap { item: id, lack: :price })
  }

  if item is :recipe(made) and made.lines.is_empty() { found.add(Gap { item: id, lack: :lines }) }
  spec before = found
  for at, line in item.lines() {
    invariant every gap: Gap {
      found.has(gap)
        == (before.has(gap) or any done in item.lines()[..at] { line_has_gap(kitchen, done, gap) })
    }

    found.extend(line_gaps(kitchen, line))
  }
}

fn line_gaps(kitchen: Kitchen, line: Line) -> List<Gap> {
  claim every gap: Gap { result.has(gap) == line_has_gap(kitchen, line, gap) }

  missing_conversions(kitchen.item(line.item), line).map(lack => Gap { item: line.item, lack })
}

fn missing_conversions(used: Item, line: Line) -> List<Lack> {
  claim every lack: Lack {
    result.has(lack) == stops_conversion(lack, used, line.quantity)
  }

  unit = line.quantity.unit else return []
  kinds = [used.kind_of(unit), used.whole().unit.kind]
  if kinds[0] == kinds[1] { return [] }
  if used.is_dish() { return [:not_by_portion] }

  unweighed = kinds.filter(kind => used.conversions().grams_in_one(kind) is none)
  unweighed.map(kind => if kind == Kind.volume { Lack.density } else { Lack.piece_weight })
}

// The gap is in this item itself, or in one of its own lines.
spec fn has_gap(kitchen: Kitchen, id: Id, gap: Gap) -> Bool {
  item = kitchen.items.get(id) else return false
  (not is_filled_in(item) and gap == blank_in(id, item))
    or any line in item.lines() { line_has_gap(kitchen, line, gap) }
}

spec fn blank_in(id: Id, item: Item) -> Gap {
  Gap { item: id, lack: if item is :ingredient(_) { :price } else { :lines } }
}

spec fn line_has_gap(kitchen: Kitchen, line: Line, gap: Gap) -> Bool {
  opaque

  gap.item == line.item
    and kitchen.items.get(line.item) is some(used)
    and stops_conversion(gap.lack, used, line.quantity)
}

spec fn stops_conversion(lack: Lack, used: Item, quantity: Quantity) -> Bool {
  unit = quantity.unit else return false
  from = true_kind(used, unit) else return false
  to = used.whole().unit.kind
  is_dish = used is :recipe(recipe) and recipe.role is :dish(_)
  from != to and match lack {
    :not_by_portion => is_dish
    :density =>
      not is_dish and (from == :volume or to == :volume) and used.conversions().density is none
    :piece_weight =>
      not is_dish and (from == :count or to == :count) and used.conversions().piece_weight is none
    :price | :lines => false
  }
}

// A number of packs or batches. If it's incomplete, some use of the item couldn't be converted.
pub data Need { count: Ratio, is_complete: Bool = true }

// The packs of each raw ingredient that go into this many batches, by every route together.
pub fn purchases(kitchen: Kitchen, recipe: Id, batches: Ratio) -> Map<Id, Need> {
  require kitchen.items.has(recipe)
  claim every id: Id {
    result.has(id) == (is_bought(kitchen, id) and kitchen.is_or_contains(recipe, id))
  }

  claim every id, need in result { need.is_complete == not is_in_doubt(kitchen, recipe, id) }
  claim every id, need in result {
    need.count.equals(true_packs(kitchen, recipe, id).times(batches.value()))
  }

  // At today's prices, they come to exactly what the card says.
  claim bill(kitchen, result).equals(true_cost(kitchen, recipe).times(batches.value()))

  var needs = all_needs(kitchen, recipe, batches)
  spec all = needs
  needs.retain((id, _) => kitchen.item(id) is :ingredient(_))
  proof what_is_bought_is_all_that_is_left(kitchen, recipe, batches.value(), all, needs)
  needs
}

spec fn bill(kitchen: Kitchen, needs: Map<Id, Need>) -> Fraction {
  fraction.total(kitchen.items.keys().map(id => charge(kitchen, needs, id)))
}

spec fn charge(kitchen: Kitchen, needs: Map<Id, Need>, id: Id) -> Fraction {
  if not kitchen.items.has(id) { return fraction.zero() }
  need = needs.get(id) else return fraction.zero()
  Fraction { top: cents_paid(kitchen.items[id]), bottom: 100 }.times(need.count.value())
}

// This has the batches of each sauce too.
fn all_needs(kitchen: Kitchen, recipe: Id, batches: Ratio) -> Map<Id, Need> {
  proved require kitchen.items.has(recipe)
  claim every id: Id { result.has(id) == kitchen.is_or_contains(recipe, id) } by {
    is_in_by_way_of_a_user(kitchen, recipe, id)
  }

  claim every id: Id { is_doubted(result, id) == is_in_doubt(kitchen, recipe, id) } by {
    doubt_comes_from_a_user(kitchen, recipe, id)
  }

  claim accounts_for(kitchen, result, 0, recipe, batches.value())

  var needs = Map<Id, Need>()
  needs[recipe] = Need { count: batches }
  inside = kitchen.top_down(recipe)
  spec var level = kitchen.rank(recipe) + 1
  proof the_recipe_accounts_for_itself(kitchen, needs, recipe)
  for at, id in inside {
    invariant every used: Id {
      needs.has(used)
        == (used == recipe or any user in inside[..at] { has_line_for(kitchen.items, user, used) })
    }

    invariant every used, _ in needs { inside.has(used) }
    invariant every used: Id {
      is_doubted(needs, used)
        == any user in inside[..at] { passes_doubt(kitchen, recipe, user, used) }
    }

    invariant level >= 0 and every i, other in inside { (kitchen.rank(other) >= level) == (i < at) }

    // What's bought and what's still to be made are together worth just the recipe.
    invariant accounts_for(kitchen, needs, level, recipe, batches.value())

    spec before = needs
    prove needs.has(id) by { is_in_by_way_of_a_user(kitchen, recipe, id) }
    prove is_doubted(needs, id) == is_in_doubt(kitchen, recipe, id) by {
      doubt_comes_from_a_user(kitchen, recipe, id)
    }

    proof nothing_lies_between(kitchen, needs, level, kitchen.rank(id) + 1, recipe, batches.value())
    pass_down(kitchen, id, edit needs)
    prove every used, _ in needs { inside.has(used) } by {
      is_in_by_way_of_a_user(kitchen, recipe, used)
    }

    proof still_accounts_for(kitchen, before, needs, kitchen.rank(id), recipe, batches.value())
    spec level = kitchen.rank(id)
  }

  proof nothing_lies_between(kitchen, needs, level, 0, recipe, batches.value())
  needs
}

// Adds what goes into all the batches that are needed of this item.
fn pass_down(kitchen: Kitchen, id: Id, edit needs: Map<Id, Need>) {
  proved require kitchen.items.has(id) and needs.has(id)
  claim every used: Id {
    needs.has(used) == ((old needs).has(used) or has_line_for(kitchen.items, id, used))
  }

  claim every used: Id {
    is_doubted(needs, used)
      == (is_doubted(old needs, used)
        or casts_doubt(kitchen, kitchen.items[id].lines(), is_doubted(old needs, id), used))
  }

  claim keeps_worth(kitchen, old needs, needs, kitchen.rank(id))

  made = copy (needs.get(id) else panic("an item comes after a recipe that uses it"))
  lines = kitchen.item(id).lines()
  proof passing_starts(kitchen, needs, id)
  for at, line in lines {
    invariant every used: Id {
      needs.has(used) == ((old needs).has(used) or any done in lines[..at] { done.item == used })
    }

    invariant every used: Id {
      is_doubted(needs, used)
        == (is_doubted(old needs, used)
          or casts_doubt(kitchen, lines[..at], not made.is_complete, used))
    }

    invariant has_passed_down(kitchen, old needs, needs, id, at)

    spec before = needs
    add_need(kitchen, line, made, edit needs)
    proof a_line_passes_down(kitchen, old needs, before, needs, id, at)
  }

  proof passing_ends(kitchen, old needs, needs, id)
}

fn add_need(kitchen: Kitchen, line: Line, made: Need, edit needs: Map<Id, Need>) {
  claim every id: Id { needs.has(id) == ((old needs).has(id) or id == line.item) }
  claim every id: Id {
    is_doubted(needs, id)
      == (is_doubted(old needs, id)
        or (id == line.item and not (made.is_complete and converts(kitchen, line))))
  }

  claim adds_line(kitchen, old needs, needs, line, made.count.value())

  edit need = needs.get_or_insert(line.item, Need { count: Ratio.whole(0) })
  share = costing.share_of(kitchen.item(line.item), line.quantity)
  prove need.count.equals(need.count.value()) and made.count.equals(made.count.value())
  if share is some(known) { need.count = need.count.plus(known.times(made.count)) }
  if share is none or not made.is_complete { need.is_complete = false }
}
