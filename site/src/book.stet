// The cook's book: the kitchen that's saved in this browser, and every way to change it. No cost is
// ever saved, so none can go stale.
import ./conflicts { Conflict }
import ./history
import ./notices
import ./rules/costing { Costs }
import ./rules/holding { Inexact, Use }
import ./rules/items { Dish, Id, Item, Line }
import ./rules/kitchen { Kitchen, Refusal }
import ./rules/pricing { Price }
import ./rules/repacking
import ./rules/swapping { Swap, WouldLoop }
import ./saving

pub live store = saving.store(on.outside_change: forget_history())
pub live kitchen = @store.kitchen
pub live costs = costing.cost_everything(@kitchen)

// A change that's shown with the recipes that it reached, before and after.
pub type Cause = saved(Id) | swapped(Swap)
pub data Ripple { cause: Cause, costs_before: Costs }

// This is none unless the latest change was a swap, or was to what an ingredient costs or to a
// measure of a sauce.
pub var ripple: Ripple? = none

pub fn dismiss_ripple() { @ripple = none }

// Undoing past another tab's change would erase it.
fn forget_history() {
  history.forget()
  @ripple = none
}

pub fn newest_kitchen() -> Kitchen {
  @store.catch_up()
  @kitchen
}

pub fn step_back() {
  var restored = newest_kitchen()
  if history.step_back(edit restored) { restore(restored) }
}

pub fn step_forward() {
  var restored = newest_kitchen()
  if history.step_forward(edit restored) { restore(restored) }
}

fn restore(restored: Kitchen) {
  @store.change(newest => newest = copy restored)
  @ripple = none
}

// Makes a change as one step to undo, and returns the kitchen as it was. If the change is refused,
// this tells the cook why and returns none. Pass a `cause` to have its ripple shown.
fn commit(
  change: pure fn(edit Kitchen) fails Refusal | Inexact | WouldLoop | Conflict,
  gesture: Text? = none,
  cause: Cause? = none,
) -> ignorable Kitchen? {
  coming = cause.map(it => start_ripple(it))
  before = try notices.unless_refused(() => @store.change(newest => {
    was = copy newest
    change(edit newest)
    was
  }))

  if before != @kitchen {
    history.record(before, gesture)
    @ripple = none
  }

  if coming is some(made) and is_worth_showing(made) { @ripple = made }
  before
}

// What another tab has already changed is no part of it.
fn start_ripple(cause: Cause) -> Ripple {
  @store.catch_up()
  Ripple { cause, costs_before: @costs }
}

fn is_worth_showing(made: Ripple) -> Bool {
  if made.cause is :saved(_) and @costs == made.costs_before { return false }

  // The items can differ if another tab saved at the same moment.
  @costs.all((id, _) => made.costs_before.has(id))
}

// The change is made to the newest copy of the item, so it keeps what another tab has done.
fn change_item(id: Id, change: pure fn(edit Item), gesture: Text? = none, cause: Cause? = none) {
  commit(newest => {
    var item = copy (newest.items.get(id) else fail Conflict.changed)
    change(edit item)
    newest.put(id, item)
  }, gesture: gesture, cause: cause)
}

pub fn change_dish(id: Id, change: pure fn(edit Dish), gesture: Text? = none) {
  change_item(id, item => {
    if edit item is :recipe(recipe) and edit recipe.role is :dish(dish) { change(edit dish) }
  }, gesture: gesture)
}

// Adds a line to a recipe, or replaces the one that has its id. `seen` is the kitchen as it was
// when the cook began the line.
pub fn put_line(id: Id, line: Line, seen: Kitchen) -> Bool {
  commit(newest => {
    conflicts.check_line(id, line, seen, newest)
    var item = copy (newest.items.get(id) else fail Conflict.changed)
    :recipe(recipe) = edit item else return
    match recipe.lines.find_where(other => other.id == line.id) {
      some(at) => recipe.lines[at] = copy line
      none => recipe.lines.push(copy line)
    }

    newest.put(id, item)
  }) is not none
}

pub fn remove_line(id: Id, line_id: Text) {
  change_item(id, item => {
    if edit item is :recipe(recipe) { recipe.lines.retain(line => line.id != line_id) }
  })
}

pub fn set_price(id: Id, price: Price?) {
  change_item(id, item => {
    if edit item is :ingredient(ingredient) { ingredient.price = price }
  }, cause: :saved(id))
}

pub type Outcome = saved | refused | needs_answer

// `was` is the item as the form found it, or none for a new one. After :needs_answer nothing has
// changed, so ask the cook, and call this again with the lines whose counts are to be kept.
pub fn save(id: Id, was: Item?, item: Item, kept: Set<Use>? = none) -> Outcome {
  // This comes before the store is read again, since it has to be what the cook saw.
  seen = copy @kitchen
  @store.catch_up()

  // A form that's out of date is refused below, so there's no point in asking.
  if kept is none
      and was is some(found)
      and @kitchen.items.get(id) == found
      and not repacking.questioned(@kitchen.items, id, found, item).is_empty() {
    return :needs_answer
  }

  has_ripple =
    was is some(found) and (found is :ingredient(_) or found.measures() != item.measures())
  before = commit(
    newest => {
      conflicts.check_item(id, was, item, seen, newest)
      newest.put_keeping_counts(id, item, kept else Set())
    },
    cause: if has_ripple { :saved(id) } else { none },
  ) else return :refused

  if was is not none { notices.name_rewritten(before, @kitchen, id) }
  :saved
}

// `was` is the old item, as its form found it.
pub fn swap(wanted: Swap, was: Item) -> Bool {
  seen = copy @kitchen
  commit(newest => {
    conflicts.check_swap(wanted, was, seen, newest)
    newest.swap(wanted)
  }, cause: :swapped(wanted)) is not none
}

pub fn remove(id: Id) -> Bool { commit(newest => newest.remove(id)) is not none }

pub fn replace_all(replacement: Kitchen) { commit(newest => newest = copy replacement) }

// Ids are random, so that two tabs never hand out the same one.
pub fn new_id() -> Id { Random.below(1 << 48).hex(12) }
