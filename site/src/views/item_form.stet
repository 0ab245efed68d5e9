// The dialog that adds, changes or deletes an ingredient, a sauce or a dish.
import locale
import widgets/dialog
import widgets/toasts
import ../book
import ../drafts { Field, ItemDraft, Mistake }
import ../rules/holding { Use }
import ../rules/items { Id, Item }
import ./item_fields { ItemFields }
import ./new_size { NewSizeQuestion }
import ./swap_form { SwapForm }
import ./unsaved { AskBeforeLeaving }

pub data Editing {
  id: Id,
  item: Item,
  is_new: Bool,
  focus: Field = :name,
  new_measure: (Id, Text)? = none,
}

pub fn Editing.start(item: Item) -> Editing { Editing { id: book.new_id(), item, is_new: true } }

pub fn Editing.open(id: Id, focus: Field = :name) -> Editing {
  Editing { id, item: book.kitchen.item(id), is_new: false, focus }
}

// The form opens with one more measure, which has this name and a blank size.
pub fn Editing.with_measure(id: Id, name: Str) -> Editing {
  Editing { ..Editing.open(id, focus: :size), new_measure: (book.new_id(), Text(name)) }
}

fn Editing.first_draft(self) -> ItemDraft {
  var draft = ItemDraft.from(@item)

  // A size that's already filled in is easily overlooked, and every cost is divided by it.
  if @is_new { draft.whole.amount = "" }
  if @new_measure is some((id, name)) { draft.add_measure(id, name) }
  draft
}

// It's open while `editing` has a value.
pub view ItemForm(edit editing: Editing?, on.save: Id, on.delete: Id) {
  if @editing is some(editing) {
    <ItemDialog
      key={editing.id}
      editing={editing}
      on.save={on.save(editing.id)}
      on.delete={on.delete(editing.id)}
      on.close={@editing = none}
    />
  }
}

// The same form, for a caller that keeps more than an Editing while it's open.
pub view ItemDialog(editing: Editing, on.save, on.delete, on.close) {
  var draft = editing.first_draft()
  var mistake: Mistake? = none
  var resized: Item? = none
  var is_swapping = false
  live title = if editing.is_new { "New {noun(editing.item)}" } else { "Edit {noun(editing.item)}" }
  live users = book.kitchen.items.values().filter(item => item.calls_for(editing.id))

  fn save(kept: Set<Use>? = none) {
    item = @draft.finish(book.kitchen, editing.id, editing.item) catch found {
      if found.row is some(row) {
        Window.focus("{found.field.name}-{row}")
      } else {
        Window.focus(found.field.name)
      }

      @mistake = found
      @resized = none
      return
    }

    match book.save(
      editing.id,
      if editing.is_new { none } else { editing.item },
      item,
      kept: kept,
    ) {
      :saved => {
        on.save()
        on.close()
      }
      :needs_answer => @resized = item
      :refused => {}
    }
  }

  fn delete() {
    if not book.remove(editing.id) { return }
    toasts.show("Deleted {editing.item.title()}. Undo brings it back.")
    on.delete()
    on.close()
  }

  // A stray click outside an AlertDialog doesn't lose what's been typed.
  <dialog.AlertDialog class="long" aria-label={@title} on.close={on.close()}>
    <form on.submit={save()} on.input={@mistake = none}>
      <div class="scrolling">
        <h2>{@title}</h2>
        <ItemFields
          item={editing.item}
          draft={edit @draft}
          focus={editing.focus}
          new_measure={editing.new_measure?.0}
          mistake={edit @mistake}
        />
        if not @users.is_empty() {
          <small class="muted">
            "It can't be deleted while it's in {locale.list(@users.map(user => Text(user.title())))}."
          </small>
        }
      </div>
      <footer>
        if not @users.is_empty() and not editing.item.is_dish() {
          // A measure that the form opened with isn't saved either.
          <button
            type="button"
            disabled={@draft != ItemDraft.from(editing.item)}
            on.click={@is_swapping = true}
          >
            "Use something else"
          </button>
        }
        if not editing.is_new {
          <button
            type="button"
            class="ghost danger aside"
            disabled={not @users.is_empty()}
            on.click={delete()}
          >
            "Delete"
          </button>
        }
        <button type="button" on.click={on.close()}>"Cancel"</button>
        <button class="primary">"Save"</button>
      </footer>
    </form>
  </dialog.AlertDialog>
  if @resized is some(resized) {
    <NewSizeQuestion
      id={editing.id}
      was={editing.item}
      now={resized}
      on.answer={save(kept: value)}
      on.close={@resized = none}
    />
  }
  if @is_swapping {
    <SwapForm
      id={editing.id}
      was={editing.item}
      on.swap={on.close()}
      on.close={@is_swapping = false}
    />
  }
  if @draft != editing.first_draft() { <AskBeforeLeaving/> }
}

fn noun(item: Item) -> Text {
  if item is :ingredient(_) { "ingredient" } else if item.is_sauce() { "sauce" } else { "dish" }
}
