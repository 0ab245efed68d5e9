// The dialog that uses something else in place of an ingredient or a sauce.
import widgets/combobox
import widgets/dialog
import ../book
import ../names
import ../rules/items { Id, Item }
import ../rules/swapping { Swap }
import ../words
import ./unsaved { AskBeforeLeaving }

// `was` is the item as its own form found it.
pub view SwapForm(id: Id, was: Item, on.swap, on.close) {
  var typed = ""
  var picked: Id? = none
  var unticked = Set<Id>()
  live offered = names.items_called(@typed.trim(), book.kitchen)
    .filter(other => other != id and not book.kitchen.item(other).is_dish())
  live listed = book.kitchen.items.keys().filter(recipe => book.kitchen.item(recipe).calls_for(id))
  live ticked = @listed.filter(recipe => not @unticked.has(recipe))
  live chosen: Swap? = if @picked is some(to) and @offered.has(to) and not @ticked.is_empty() {
    Swap { from: id, to, recipes: Set.of(@ticked) }
  } else {
    none
  }

  // A name that's typed whole is as good as a pick.
  fn search(text: Text) {
    @picked = names.find_name(book.kitchen, text)
    @typed = text
  }

  fn pick(other: Id) {
    @typed = book.kitchen.item(other).title()
    @picked = other
  }

  fn swap() {
    wanted = copy (@chosen else return)
    if book.swap(wanted, was) { on.swap() }
  }

  <dialog.AlertDialog class="long swap-form" aria-labelledby="swap" on.close={on.close()}>
    <form on.submit={swap()}>
      <div class="scrolling">
        <h2 id="swap">"Instead of {was.title()}"</h2>
        <label>
          "Use"
          <combobox.Combobox
            aria-label="Use"
            placeholder="Another ingredient or sauce"
            autofocus
            text={@typed}
            options={@offered}
            mode={if @typed.is_blank() { :suggest } else { :auto_highlight }}
            on.input={search(value)}
            on.pick={pick(value)}
          >
            view row(other) { <Offer id={other}/> }
          </combobox.Combobox>
        </label>
        <fieldset>
          <legend>"In these recipes"</legend>
          for recipe in @listed {
            <label>
              <input
                type="checkbox"
                checked={not @unticked.has(recipe)}
                on.change={
                  if checked { _ = @unticked.swap_remove(recipe) } else { @unticked.add(recipe) }
                }
              />
              {book.kitchen.item(recipe).title()}
            </label>
          }
          if @listed.is_empty() { <p class="muted">"No recipe uses it any more."</p> }
        </fieldset>
        <small class="muted">
          "Each line keeps its amount. A count of packs, batches or measures becomes what it held."
        </small>
      </div>
      <footer>
        <button type="button" on.click={on.close()}>"Cancel"</button>
        <button class="primary" disabled={@chosen is none}>"Swap"</button>
      </footer>
    </form>
  </dialog.AlertDialog>
  if not @typed.is_empty() or not @unticked.is_empty() { <AskBeforeLeaving/> }
}

view Offer(id: Id) {
  item = book.kitchen.items.get(id) else return

  <span>"{item.title()} "</span>
  <small class="muted size">{words.pack_or_batch(item)}</small>
}
