// What becomes of a recipe's lines, when something else is used in place of one of its items.
import ./holding { Inexact }
import ./items { Id, Item }
import ./kitchen { Items }
import ./swapping_meaning { can_swap, is_swapped }

// In these recipes, every line for `from` is to become a line for `to`.
pub data Swap { from: Id, to: Id, recipes: Set<Id> }

// The recipe is the sauce that was picked, or is in it.
pub data WouldLoop { recipe_name: Text, sauce_name: Text }

// `was` is the item that's swapped out.
pub fn swap_lines(items: Items, swap: Swap, was: Item) -> Items {
  claim succeeds == every id, item in items { can_swap(swap, was, id, item) }
  claim if fails Inexact { recipe_name, .. } {
    any id, item in items {
      item.title() == recipe_name and not can_swap(swap, was, id, item)
    }
  }

  claim if succeeds {
    (every id: Id { result.has(id) == items.has(id) })
      and every id, item in items { is_swapped(swap, was, id, item, result[id]) }
  }

  // A pack, a batch or a measure belongs to one item, so a count of it can't pass to another.
  chosen = holding.uses_of(items, swap.from).filter(use => swap.recipes.has(use.recipe))
  holding.spell_out_lines(items, Set.of(chosen), was, swap.to)
}
