// What the cook is told when a change is refused, or when it has rewritten some lines.
import locale
import widgets/toasts
import ./conflicts { Conflict }
import ./rules/holding { Inexact }
import ./rules/items { Id }
import ./rules/kitchen { Kitchen, Refusal }
import ./rules/swapping { WouldLoop }
import ./words

// If the change is refused, this tells the cook why and returns none.
pub fn unless_refused<R: Owned>(
  change: fn() -> R fails Refusal | Inexact | WouldLoop | Conflict,
) -> R? {
  change() catch failure {
    reason: Text = match failure {
      Refusal(:looped(_)) => "It would put a recipe inside itself."
      Refusal(:missing(_)) => "It would leave a recipe without something that it uses."
      Refusal(:missing_measure) => "A line would count a measure that isn't there."
      Refusal(:repeated_line) => "Two of its lines couldn't be told apart."
      Inexact(use) => "{use.recipe_name} uses it by the {use.counted}, and what that comes to has too many digits to keep exactly. Change that line first."
      WouldLoop(it) => "Using {it.sauce_name} would put {it.recipe_name} inside itself."
      Conflict(:changed) => "This has changed since you opened it, perhaps in another tab."
      Conflict(:no_longer_used(recipe_name, item_name)) =>
        "{recipe_name} no longer has {item_name}. It may have been changed in another tab."
    }

    toasts.show("That wasn't saved. {reason}", kind: :error)
    none
  }
}

// Names the recipes whose lines were rewritten by saving an item, if there are any.
pub fn name_rewritten(before: Kitchen, after: Kitchen, saved: Id) {
  var names = List<Text>(), units = List<Text>()
  for id, item in before.items {
    lines = after.item(id).lines()
    if id == saved or lines == item.lines() { continue }
    names.push(item.title())
    for at, line in item.lines() {
      if line == lines[at] { continue }
      unit = words.unit_of(before.item(saved), line.quantity.unit, true)
      if not units.has(unit) { units.push(unit) }
    }
  }

  if names.is_empty() { return }
  counted = "{locale.list(units)} of {after.item(saved).title()}"
  toasts.show("Rewrote {counted} as what they held, in {locale.list(names)}.", duration: 15s)
}
