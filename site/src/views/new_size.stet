// The dialog that asks what becomes of "1 bottle" when the bottle changes size.
import widgets/dialog
import ../book { Keep }
import ../rules/items { Id, Ingredient, Item, Quantity }
import ../rules/repacking
import ../words

pub view NewSizeQuestion(id: Id, was: Item, now: Item, on.answer: Keep, on.close) {
  :ingredient(bought) = was else return

  <dialog.AlertDialog class="new-size" aria-labelledby="new-size" on.close={on.close()}>
    <form>
      // The focus starts here, so that a second Enter presses nothing.
      <h2 id="new-size" tabindex="-1" autofocus>"Keep the amounts, or the counts?"</h2>
      <p>
        "A {bought.pack.name} of {now.title()} held {words.whole(was)}, and will hold {words.whole(now)}. It's counted by the {bought.pack.name} in:"
      </p>
      <ul>
        for user, recipe in book.kitchen.items key user {
          for line in recipe.lines() if line.counts_packs_of(id) {
            <li>
              "{recipe.title()} ({words.quantity(was, line.quantity)}, {held(line.quantity, bought)})"
            </li>
          }
        }
      </ul>
      <small class="muted">
        "Keep the amounts, and each line is rewritten as what it held, after any trim. Keep the counts, and each follows the new size."
      </small>
      <footer>
        <button type="button" class="ghost aside" on.click={on.close()}>"Back"</button>
        <button type="button" on.click={on.answer(:amounts)}>"Keep the amounts"</button>
        <button type="button" on.click={on.answer(:counts)}>"Keep the counts"</button>
      </footer>
    </form>
  </dialog.AlertDialog>
}

// It's just what the line would become, or is rounded if no line could say it.
fn held(packs: Quantity, bought: Ingredient) -> Text {
  item = Item.ingredient(bought)
  match repacking.held_in(packs.amount, bought) {
    some(exact) => words.quantity(item, exact)
    none => words.amount_of(
      item,
      repacking.total_in(packs.amount, bought),
      :standard(bought.contents.unit),
    )
  }
}
