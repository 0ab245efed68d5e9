// Checks that a change still means what the cook meant, though another tab may have saved since she
// began it. `seen` is the kitchen as she saw it, and `newest` is the one that's about to be
// changed.
import ./rules/holding
import ./rules/items { Id, Item, Line }
import ./rules/kitchen { Kitchen }
import ./rules/repacking
import ./rules/swapping { Swap }

pub type Conflict = changed | no_longer_used(recipe_name: Text, item_name: Text)

// `was` is the item as its form found it, or none for a new one.
pub fn check_item(id: Id, was: Item?, item: Item, seen: Kitchen, newest: Kitchen) {
  if newest.items.get(id) != was or item.lines().any(line => is_outdated(line, seen, newest)) {
    fail Conflict.changed
  }
}

pub fn check_line(recipe: Id, line: Line, seen: Kitchen, newest: Kitchen) {
  if not is_line_as_seen(recipe, line.id, seen, newest) or is_outdated(line, seen, newest) {
    fail Conflict.changed
  }
}

// `was` is the old item, as its form found it.
pub fn check_swap(swap: Swap, was: Item, seen: Kitchen, newest: Kitchen) {
  is_offered = newest.items.get(swap.to) is some(item) and not item.is_dish()
  if newest.items.get(swap.from) != was or not is_offered { fail Conflict.changed }
  for id in swap.recipes {
    if newest.items.get(id) is some(recipe) and recipe.calls_for(swap.from) { continue }
    fail Conflict.no_longer_used(recipe_name: seen.item(id).title(), item_name: was.title())
  }
}

// "1 bottle" mustn't be saved as a case or a bigger bottle that the cook hasn't seen.
fn is_outdated(line: Line, seen: Kitchen, newest: Kitchen) -> Bool {
  seen.items.get(line.item) is some(was)
    and newest.items.get(line.item) is some(now)
    and repacking.fate_of(was, now, line.quantity.unit) != :stays
}

// A line that was only rewritten for a new pack or measure still has as much as the cook saw.
fn is_line_as_seen(recipe: Id, line_id: Str, seen: Kitchen, newest: Kitchen) -> Bool {
  (was, now) = (find_line(seen, recipe, line_id), find_line(newest, recipe, line_id))
  if now == was { return true }

  (some(counted), some(rewritten)) = (was, now) else return false
  item = seen.item(counted.item)

  // Saving an item never rewrites a count of its batches, so someone has edited this one.
  if counted.quantity.unit is none and item is :recipe(_) { return false }
  rewritten.item == counted.item
    and holding.spelled_out(counted.quantity, item) == rewritten.quantity
}

fn find_line(within: Kitchen, recipe: Id, line_id: Str) -> Line? {
  (try within.items.get(recipe)).lines().first_where(line => line.id == line_id)
}
