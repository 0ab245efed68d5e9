// The dialog that asks what becomes of "1 bottle" or "6 cloves", when those change size.
import locale
import widgets/dialog
import ../book
import ../rules/holding { Use }
import ../rules/items { Id, Item, OwnMeasure, Quantity }
import ../rules/repacking
import ../words

// The answer is the lines whose counts are kept, so it can't cover one that wasn't listed.
pub view NewSizeQuestion(id: Id, was: Item, now: Item, on.answer: Set<Use>, on.close) {
  listed = repacking.questioned(book.kitchen.items, id, was, now)

  <dialog.AlertDialog class="new-size" aria-labelledby="new-size" on.close={on.close()}>
    <form>
      // The focus starts here, so that a second Enter presses nothing.
      <h2 id="new-size" tabindex="-1" autofocus>"Keep the amounts, or the counts?"</h2>
      <p>{introduction(was, now, listed)}</p>
      <ul>
        for use in listed key (use.recipe, use.line.id) {
          count = use.line.quantity
          <li>
            "{book.kitchen.item(use.recipe).title()} ({words.quantity(was, count)}, {held(count, was)})"
          </li>
        }
      </ul>
      <small class="muted">
        "Keep the amounts, and each line is rewritten as what it held, after any trim. Keep the counts, and each follows the new size."
      </small>
      <footer>
        <button type="button" class="ghost aside" on.click={on.close()}>"Back"</button>
        <button type="button" on.click={on.answer(Set())}>"Keep the amounts"</button>
        <button type="button" on.click={on.answer(Set.of(listed))}>"Keep the counts"</button>
      </footer>
    </form>
  </dialog.AlertDialog>
}

fn introduction(was: Item, now: Item, listed: [Use]) -> Text {
  if listed.is_empty() { return "No line counts it any more." }

  var changes = "", names = List<Text>()
  for unit in Set.of(listed.map(use => use.line.quantity.unit)) {
    name = words.unit_of(was, unit, false)
    names.push("the {name}")
    changes.add(
      if unit is some(:own(id)) {
        (before, after) = (was.measure(id), now.measure(id))
        "One {name} of {now.title()} held {size(before, after)}, and will hold {size(after, before)}. "
      } else {
        "A {name} of {now.title()} held {words.whole(was)}, and will hold {words.whole(now)}. "
      }
    )
  }

  "{changes}It's counted by {locale.list(names)} in:"
}

fn size(own: OwnMeasure, other: OwnMeasure) -> Text {
  if own.is_as_bought == other.is_as_bought { return words.unit_amount(own.size) }
  "{words.unit_amount(own.size)} {if own.is_as_bought { "as bought" } else { "trimmed" }}"
}

// It's just what the line would become, or is rounded if no line could say it.
fn held(count: Quantity, item: Item) -> Text {
  if holding.spelled_out(count, item) is some(exact) { return words.quantity(item, exact) }
  one = holding.holding_of(item, count.unit)
  words.amount_of(item, holding.total_in(count.amount, one), :standard(one.size.unit))
}
