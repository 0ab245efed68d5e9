// What becomes of a recipe's lines, when something else is used in place of one of its items.
import ./items { Id, Item, Line, Quantity, Recipe }
import ./kitchen { Items }
import ./meaning { is_same_but_for_lines, puts_in_as_much, sized_in }
import ./repacking { Holding, Inexact }

// In these recipes, every line for `from` is to become a line for `to`.
pub data Swap { from: Id, to: Id, recipes: Set<Id> }

// The recipe is the sauce that was picked, or is in it.
pub data WouldLoop { recipe_name: Text, sauce_name: Text }

pub spec fn is_to_swap(swap: Swap, recipe: Id, line: Line) -> Bool {
  swap.recipes.has(recipe) and line.item == swap.from
}

pub spec fn can_swap(swap: Swap, was: Item, id: Id, item: Item) -> Bool {
  every line in item.lines() {
    if is_to_swap(swap, id, line) { in_standard_unit(line.quantity, was) is not none }
  }
}

// Just the lines that were to be swapped have changed, and each has kept its place.
pub spec fn is_swapped(swap: Swap, was: Item, id: Id, before: Item, after: Item) -> Bool {
  is_same_but_for_lines(before, after)
    and after.lines().size == before.lines().size
    and every at, line in before.lines() {
      written = after.lines()[at]
      if is_to_swap(swap, id, line) {
        written.id == line.id
          and written.item == swap.to
          and says_as_much(line.quantity, was, written.quantity)
      } else {
        written == line
      }
    }
}

// It's as written, or else in the unit of the size of what it counted.
spec fn says_as_much(before: Quantity, was: Item, after: Quantity) -> Bool {
  after.unit == :standard(sized_in(was, before.unit))
    and (before.unit is not some(:standard(_)) or after == before)
    and puts_in_as_much(before, was, after, was)
}

// `was` is the item that's swapped out.
pub fn swap_lines(items: Items, swap: Swap, was: Item) -> Items {
  claim succeeds == every id, item in items { can_swap(swap, was, id, item) }
  claim if fails Inexact { recipe_name, .. } {
    any id, item in items {
      item.title() == recipe_name and not can_swap(swap, was, id, item)
    }
  }

  claim if succeeds {
    (every id: Id { result.has(id) == items.has(id) })
      and every id, item in items { is_swapped(swap, was, id, item, result[id]) }
  }

  var changed = items
  for id, item in items { changed[id] = swap_lines_in(id, item, swap, was) }
  changed
}

fn swap_lines_in(id: Id, item: Item, swap: Swap, was: Item) -> Item {
  claim succeeds == can_swap(swap, was, id, item)
  claim if fails Inexact { recipe_name, .. } { recipe_name == item.title() }
  claim if succeeds { is_swapped(swap, was, id, item, result) }

  :recipe(recipe) = item else return item
  if not swap.recipes.has(id) { return item }
  var lines = recipe.lines
  for at, line in recipe.lines {
    if line.item != swap.from { continue }
    quantity = in_standard_unit(line.quantity, was)
      else fail Inexact { recipe_name: recipe.name, counted: counted_by(line.quantity, was).name }
    lines[at] = Line { id: line.id, item: swap.to, quantity }
  }

  :recipe(Recipe { ..recipe, lines })
}

// A pack, a batch or a measure belongs to one item, so a count of it can't pass to another. Returns
// none if no line could say exactly what it held.
fn in_standard_unit(quantity: Quantity, item: Item) -> Quantity? {
  claim if result is some(standard) { says_as_much(quantity, item, standard) }

  if quantity.unit is some(:standard(_)) { return quantity }
  repacking.held_in(quantity.amount, counted_by(quantity, item))
}

fn counted_by(count: Quantity, item: Item) -> Holding {
  repacking.holding_of(item, count.unit) else Holding { name: "batch", size: item.whole(), trim: 0 }
}
