// What a swap has to do to each line. None of this runs, and swapping.stet and Kitchen.swap are
// proved to agree with it.
import ./holding { spelled_out }
import ./holding_meaning { is_same_but_for_lines, is_same_input, restates_in_standard_unit }
import ./items { Id, Item, Line }
import ./kitchen { Items }
import ./swapping { Swap }

pub spec fn is_to_swap(swap: Swap, recipe: Id, line: Line) -> Bool {
  swap.recipes.has(recipe) and line.item == swap.from
}

pub spec fn can_swap(swap: Swap, was: Item, id: Id, item: Item) -> Bool {
  every line in item.lines() {
    if is_to_swap(swap, id, line) { spelled_out(line.quantity, was) is not none }
  }
}

// Just the lines that were to be swapped have changed, and each has kept its place.
pub spec fn is_swapped(swap: Swap, was: Item, id: Id, before: Item, after: Item) -> Bool {
  is_same_but_for_lines(before, after)
    and after.lines().size == before.lines().size
    and every at, line in before.lines() {
      written = after.lines()[at]
      if is_to_swap(swap, id, line) {
        written.id == line.id
          and written.item == swap.to
          and restates_in_standard_unit(line.quantity, was, written.quantity)
      } else {
        written == line
      }
    }
}

// Every line of every recipe puts in as much as it did, whatever it's now a line for.
pub spec fn keeps_every_input(before: Items, after: Items) -> Bool {
  every id, recipe in before {
    after.get(id) is some(changed)
      and changed.lines().size == recipe.lines().size
      and every at, line in recipe.lines() {
        written = changed.lines()[at]
        before.get(line.item) is some(was)
          and after.get(written.item) is some(now)
          and is_same_input(line.quantity, was, written.quantity, now)
      }
  }
}
