// The cook's book: the kitchen that's saved in this browser, and every way to change it. No cost is
// ever saved, so none can go stale.
import storage
import extra/undo
import widgets/toasts
import ./rules/costing { Costs }
import ./rules/items { Dish, Id, Item }
import ./rules/kitchen { Kitchen, Refusal }
import ./rules/pricing { Price }
import ./sample

live store =
  storage.slot("kitchen", sample.bistro(), area: :unsent, on.outside_change: forget_history())

pub live kitchen = @store.value
pub live costs = costing.cost_everything(@kitchen)

var history = undo.History<Kitchen>.new(max_steps: 100)

// Changes in a row that name the same gesture, such as the drag of a slider, are one step to undo.
var last_gesture: Text? = none

pub data Repricing { ingredient: Id, costs_before: Costs }

// This is none unless the latest change was to what an ingredient costs.
pub var repricing: Repricing? = none

pub live can_undo = @history.can_undo()
pub live can_redo = @history.can_redo()

// Undoing past another tab's change would erase it.
fn forget_history() {
  @history.clear()
  @last_gesture = none
  @repricing = none
}

pub fn step_back() {
  var restored = copy @kitchen
  if @history.undo(edit restored) { restore(restored) }
}

pub fn step_forward() {
  var restored = copy @kitchen
  if @history.redo(edit restored) { restore(restored) }
}

fn restore(restored: Kitchen) {
  @store.set(restored)
  @last_gesture = none
  @repricing = none
}

// If the change is refused, this tells the cook why and returns false.
fn commit(change: pure fn(edit Kitchen) fails Refusal, gesture: Text? = none) -> ignorable Bool {
  before = @store.change(newest => {
    was = copy newest
    change(edit newest)
    was
  }) catch refusal {
    toasts.show(explain(refusal), kind: :error)
    return false
  }

  if before == @kitchen { return true }
  if gesture is none or gesture != @last_gesture { @history.record(before) }
  @last_gesture = gesture
  @repricing = none
  true
}

fn explain(refusal: Refusal) -> Text {
  match refusal {
    :looped(_) => "That would put a recipe inside itself."
    :missing(_) => "That wasn't saved, since something that it needs has been deleted."
  }
}

// The change is made to the newest copy of the item, so it keeps what another tab has done.
fn change_item(id: Id, change: pure fn(edit Item), gesture: Text? = none) -> ignorable Bool {
  commit(newest => {
    var item = copy (newest.items.get(id) else fail Refusal.missing(id))
    change(edit item)
    newest.put(id, item)
  }, gesture: gesture)
}

pub fn change_dish(id: Id, change: pure fn(edit Dish), gesture: Text? = none) {
  change_item(id, item => {
    if edit item is :recipe(recipe) and edit recipe.role is :dish(dish) { change(edit dish) }
  }, gesture: gesture)
}

pub fn set_price(id: Id, price: Price?) {
  costs_before = copy @costs
  change_item(id, item => {
    if edit item is :ingredient(ingredient) { ingredient.price = price }
  })

  if @costs != costs_before { @repricing = Repricing { ingredient: id, costs_before } }
}
