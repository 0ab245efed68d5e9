// The dialog that asks how much of something a recipe uses.
import widgets/dialog
import ../book
import ../drafts
import ../rules/amount { Amount }
import ../rules/costing
import ../rules/items { Id, Item, Line, LineUnit, OwnMeasures, Quantity }
import ../rules/units { Kind, Unit }
import ../words
import ./unsaved { AskBeforeLeaving }

// It starts blank or from a saved line, so no screen can put a number beside a unit that it
// guessed.
pub type LineDraft { pub readonly id: Text, item: Id, amount: Text, unit: LineUnit? }

pub fn LineDraft.blank(id: Text, item: Id, unit: Unit) -> LineDraft {
  LineDraft { id, item, amount: "", unit: :standard(unit) }
}

pub fn LineDraft.from(line: Line) -> LineDraft {
  LineDraft {
    id: line.id,
    item: line.item,
    amount: line.quantity.amount.text(),
    unit: line.quantity.unit,
  }
}

fn LineDraft.line(self) -> Line? {
  Line {
    id: @id,
    item: @item,
    quantity: Quantity { amount: try Amount.parse(@amount), unit: @unit },
  }
}

pub view LineForm(recipe: Id, start: LineDraft, on.save, on.close) {
  var draft = start
  var seen = book.kitchen
  var was_tried = false

  fn save() {
    @was_tried = true
    if @draft.line() is some(line) and book.put_line(recipe, line, @seen) {
      on.save()
      on.close()
    }
  }

  fn remove() {
    book.remove_line(recipe, start.id)
    on.close()
  }

  // Another tab may delete it while this is open.
  item = book.kitchen.items.get(start.item) else return
  is_saved =
    book.kitchen.items.get(recipe) is some(user) and user.lines().any(line => line.id == start.id)

  // A measure that's newer than this form couldn't be checked against what the cook saw.
  offered = (@seen.items.get(start.item) else return).measures()

  <dialog.AlertDialog aria-label="How much {item.title()}?" on.close={on.close()}>
    <form on.submit={save()}>
      <h2>"How much {item.title()}?"</h2>
      <p class="muted">"It comes in a {words.pack_or_batch(item)}."</p>
      <div class="columns">
        <label>"Amount" <input autofocus autocomplete="off" value={edit @draft.amount}/></label>
        <label>"Unit" <UnitSelect item={item} measures={offered} unit={edit @draft.unit}/></label>
      </div>
      if @draft.line() is some(line) {
        <p role="status">{preview(item, line)}</p>
      } else {
        <p role="status" class.danger={@was_tried}>{drafts.amount_advice}</p>
      }
      if item is :recipe(_) {
        <a href="/recipes/{start.item}">"Open the card for {item.title()}"</a>
      }
      <footer>
        if is_saved {
          <button type="button" class="ghost danger aside" on.click={remove()}>
            "Remove line"
          </button>
        }
        <button type="button" on.click={on.close()}>"Cancel"</button>
        <button class="primary">"Save"</button>
      </footer>
    </form>
  </dialog.AlertDialog>
  if @draft != start { <AskBeforeLeaving/> }
}

fn preview(item: Item, line: Line) -> Text {
  if not item.has_unit(line.quantity.unit) {
    return "That measure has been removed in another tab."
  }

  if costing.share_of(item, line.quantity) is none {
    return "It comes by {item.whole().unit.kind.name}, so this unit will need a conversion."
  }

  "That comes to {words.cost(costing.line_cost(book.kitchen, book.costs, line))}"
}

view UnitSelect(item: Item, measures: OwnMeasures, edit unit: LineUnit?) {
  <select value={edit @unit}>
    <option value="">{words.unit_of(item, none, false)}</option>
    for id, own in measures {
      <option value="{LineUnit.own(id)}">{item.measures().get(id)?.name else own.name}</option>
    }
    for kind in Kind.all {
      <optgroup label="By {kind.name}">
        for choice in Unit.all if choice.kind == kind {
          <option value={choice.name}>{words.unit_of(item, :standard(choice), false)}</option>
        }
      </optgroup>
    }
  </select>
}
