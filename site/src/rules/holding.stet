// Turns a count of packs, batches or measures into what it held, for a save or for a swap.
import ./amount { Amount }
import ./fraction
import ./holding_meaning {
  can_spell_out_chosen, counts_a_pack_or_measure, has_chosen_spelled_out, is_use_of, left_after,
  restates_in_standard_unit, says_what_it_held,
}
import ./items { Id, Item, Line, LineUnit, Quantity, Recipe, Trim }
import ./kitchen { Items }
import ./meaning { true_amount, true_size, true_unit }
import ./ratio { Ratio }
import ./units { UnitAmount }

// One line of one recipe.
pub data Use { recipe: Id, line: Line }

// The recipe counts this pack, batch or measure, and no line could say exactly what they held.
pub data Inexact { recipe_name: Text, counted: Text }

// What's in one of whatever a line counts, and how much of that is thrown away.
pub data Holding { name: Text, size: UnitAmount, trim: Trim = 0 }

pub fn holding_of(item: Item, unit: LineUnit?) -> Holding {
  match unit {
    some(:standard(standard)) => Holding {
      name: standard.label,
      size: UnitAmount { amount: Amount { top: 1 }, unit: standard },
    }
    some(:own(id)) => {
      own = item.measure(id)
      trim = if item is :ingredient(bought) and own.is_as_bought { bought.trim } else { 0 }
      Holding { name: own.name, size: own.size, trim }
    }
    none => match item {
      :ingredient(bought) => Holding {
        name: bought.pack.name,
        size: bought.contents,
        trim: bought.trim,
      }
      :recipe(_) => Holding { name: "batch", size: item.whole() }
    }
  }
}

// What a quantity puts into a recipe, in a standard unit and after trimming. One that's already in
// such a unit stays as it's written. Returns none if no line could say it exactly.
pub fn spelled_out(quantity: Quantity, item: Item) -> Quantity? {
  claim if result is some(held) { restates_in_standard_unit(quantity, item, held) }
  claim if result is some(held) and counts_a_pack_or_measure(item, quantity.unit) {
    says_what_it_held(quantity, item, held)
  }

  if quantity.unit is some(:standard(_)) { return quantity }
  held_in(quantity.amount, holding_of(item, quantity.unit))
}

fn held_in(count: Amount, one: Holding) -> Quantity? {
  spec went_in =
    true_amount(count).times(true_size(one.size).times(left_after(one.trim, one.size.unit.kind)))
  claim if result is some(held) {
    held.unit == :standard(one.size.unit)
      and true_size(UnitAmount { amount: held.amount, unit: one.size.unit }).equals(went_in)
  }

  unit = one.size.unit
  amount = try Amount.exactly(total_in(count, one))

  spec whole = true_amount(count).times(true_amount(one.size.amount))
  spec left = whole.times(left_after(one.trim, unit.kind))
  proof fraction.equal_products(true_amount(amount), true_unit(unit), left, true_unit(unit))
  Quantity { amount, unit: :standard(unit) }
}

// It's in the unit of the size, and after trimming.
pub fn total_in(count: Amount, one: Holding) -> Ratio {
  spec whole = true_amount(count).times(true_amount(one.size.amount))
  claim result.equals(whole.times(left_after(one.trim, one.size.unit.kind)))

  kind = one.size.unit.kind
  kept = if kind == :count { Ratio.whole(1) } else { Ratio(100 - one.trim, 100) }
  prove kept.equals(left_after(one.trim, kind))
  count.ratio().times(one.size.amount.ratio()).times(kept)
}

// Every line for this item, in the order of the recipes and then of their lines.
pub fn uses_of(items: Items, id: Id) -> List<Use> {
  claim every use: Use { result.has(use) == is_use_of(items, use, id) }

  var found = List<Use>()
  for recipe, user in items {
    invariant every use: Use {
      found.has(use) == (not _rest.has(use.recipe) and is_use_of(items, use, id))
    }

    spec before = found
    for at, line in user.lines() {
      invariant every use: Use {
        found.has(use)
          == (before.has(use)
            or (use.recipe == recipe and user.lines()[..at].has(use.line) and use.line.item == id))
      }

      if line.item == id { found.push(Use { recipe, line }) }
    }
  }

  found
}

// Spells out the chosen lines, which are lines for `was`, and makes them lines for `to`.
pub fn spell_out_lines(items: Items, chosen: Set<Use>, was: Item, to: Id) -> Items {
  claim succeeds == every id, item in items { can_spell_out_chosen(id, item, chosen, was) }
  claim if fails Inexact { recipe_name, .. } {
    any id, item in items {
      item.title() == recipe_name and not can_spell_out_chosen(id, item, chosen, was)
    }
  }

  claim if succeeds {
    (every id: Id { result.has(id) == items.has(id) }) and every id, item in items {
      has_chosen_spelled_out(id, item, result[id], chosen, was, to)
    }
  }

  var changed = items
  for id, item in items { changed[id] = spell_out_in(id, item, chosen, was, to) }
  changed
}

fn spell_out_in(id: Id, item: Item, chosen: Set<Use>, was: Item, to: Id) -> Item {
  claim succeeds == can_spell_out_chosen(id, item, chosen, was)
  claim if fails Inexact { recipe_name, .. } { recipe_name == item.title() }
  claim if succeeds { has_chosen_spelled_out(id, item, result, chosen, was, to) }

  :recipe(recipe) = item else return item
  var lines = recipe.lines
  for at, line in recipe.lines {
    if not chosen.has(Use { recipe: id, line }) { continue }
    quantity = spelled_out(line.quantity, was) else fail Inexact {
      recipe_name: recipe.name,
      counted: holding_of(was, line.quantity.unit).name,
    }

    lines[at] = Line { id: line.id, item: to, quantity }
  }

  :recipe(Recipe { ..recipe, lines })
}
