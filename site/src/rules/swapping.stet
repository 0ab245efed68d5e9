// What becomes of a recipe's lines, when something else is used in place of one of its items.
import ./holding_meaning { restates_in_standard_unit }
import ./items { Id, Item, Line, Quantity, Recipe }
import ./kitchen { Items }
import ./repacking { Holding, Inexact }
import ./swapping_meaning { can_swap, is_swapped }

// In these recipes, every line for `from` is to become a line for `to`.
pub data Swap { from: Id, to: Id, recipes: Set<Id> }

// The recipe is the sauce that was picked, or is in it.
pub data WouldLoop { recipe_name: Text, sauce_name: Text }

// `was` is the item that's swapped out.
pub fn swap_lines(items: Items, swap: Swap, was: Item) -> Items {
  claim succeeds == every id, item in items { can_swap(swap, was, id, item) }
  claim if fails Inexact { recipe_name, .. } {
    any id, item in items {
      item.title() == recipe_name and not can_swap(swap, was, id, item)
    }
  }

  claim if succeeds {
    (every id: Id { result.has(id) == items.has(id) })
      and every id, item in items { is_swapped(swap, was, id, item, result[id]) }
  }

  var changed = items
  for id, item in items { changed[id] = swap_lines_in(id, item, swap, was) }
  changed
}

fn swap_lines_in(id: Id, item: Item, swap: Swap, was: Item) -> Item {
  claim succeeds == can_swap(swap, was, id, item)
  claim if fails Inexact { recipe_name, .. } { recipe_name == item.title() }
  claim if succeeds { is_swapped(swap, was, id, item, result) }

  :recipe(recipe) = item else return item
  if not swap.recipes.has(id) { return item }
  var lines = recipe.lines
  for at, line in recipe.lines {
    if line.item != swap.from { continue }
    quantity = in_standard_unit(line.quantity, was)
      else fail Inexact { recipe_name: recipe.name, counted: counted_by(line.quantity, was).name }
    lines[at] = Line { id: line.id, item: swap.to, quantity }
  }

  :recipe(Recipe { ..recipe, lines })
}

// A pack, a batch or a measure belongs to one item, so a count of it can't pass to another. Returns
// none if no line could say exactly what it held.
pub fn in_standard_unit(quantity: Quantity, item: Item) -> Quantity? {
  claim if result is some(standard) { restates_in_standard_unit(quantity, item, standard) }

  if quantity.unit is some(:standard(_)) { return quantity }
  repacking.held_in(quantity.amount, counted_by(quantity, item))
}

fn counted_by(count: Quantity, item: Item) -> Holding {
  repacking.holding_of(item, count.unit) else Holding { name: "batch", size: item.whole(), trim: 0 }
}
