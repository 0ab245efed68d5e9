// The field under a card, where a new line is typed in one go.
import unicode
import widgets/combobox
import ../book
import ../drafts
import ../jotting { Jotting, NewMeasure }
import ../readings { Reading }
import ../rules/costing
import ../rules/items { Id, Item, Line, Quantity }
import ../words
import ./item_form { Editing, ItemDialog }
import ./line_form { LineDraft, LineForm }

const max_offered = 50

type Choice = existing(Id) | new_ingredient | new_sauce | new_measure(NewMeasure)

// Returns none for an item that isn't in the kitchen yet.
fn Choice.item(self) -> Id? {
  match self {
    :existing(id) => id
    :new_measure(offer) => offer.item
    :new_ingredient | :new_sauce => none
  }
}

fn choices_for(jotted: Jotting, barred: Set<Id>) -> List<Choice> {
  var choices = jotted.matches(book.kitchen, barred: barred).map(id => Choice.existing(id))
  choices.truncate(max_offered)
  if not jotted.plain.name.is_empty() and not jotted.names_an_item {
    choices.extend([:new_ingredient, :new_sauce])
  }

  choices + jotted.new_measures.map(offer => Choice.new_measure(offer))
}

// What would put the recipe inside itself.
fn barred_from(recipe: Id) -> Set<Id> {
  var barred = book.kitchen.users_of(recipe)
  barred.add(recipe)
  barred
}

// What the cook has to make in a form before the line can be added. For a new measure, it has the
// reading that counts it.
data Detour { editing: Editing, counting: Reading? = none }

// Returns none if the form has changed what the typed amount stood for.
fn Detour.quantity_for(self, saved: Item, jotted: Jotting) -> Quantity? {
  // If the word didn't become a measure, "2 slices onions" mustn't become 2 pieces.
  if @counting is some(reading) { return reading.quantity_of(saved) }

  // The offered name may hold part of the amount, as in "slices sourdough" or "4 oz lardons".
  if unicode.name_key(saved.title()) != unicode.name_key(@editing.item.title()) { return none }
  jotted.quantity_for(saved)
}

pub view AddLine(recipe: Id) {
  var typed = ""
  var detour: Detour? = none
  var asking: LineDraft? = none
  live jotted = Jotting.parse(@typed, book.kitchen)
  live barred = barred_from(recipe)
  live choices = choices_for(@jotted, @barred)
  live looping = @choices.filter(choice => choice.item() is some(id) and @barred.has(id))

  fn pick(choice: Choice) {
    name = copy @jotted.plain.name
    match choice {
      :existing(id) => add(id, @jotted.quantity_for(book.kitchen.item(id)))
      :new_ingredient => @detour = Detour { editing: Editing.start(drafts.new_ingredient(name)) }
      :new_sauce => @detour = Detour { editing: Editing.start(drafts.new_sauce(name)) }
      :new_measure(offer) => {
        editing = Editing.with_measure(offer.item, offer.name)
        @detour = Detour { editing, counting: offer.reading }
      }
    }
  }

  fn add_after(finished: Detour) {
    id = finished.editing.id
    add(id, finished.quantity_for(book.kitchen.item(id), @jotted))
  }

  fn add(item: Id, typed_quantity: Quantity?) {
    id = book.new_id()
    if typed_quantity is some(quantity) {
      if book.put_line(recipe, Line { id, item, quantity }, book.kitchen) { @typed = "" }
    } else {
      @asking = LineDraft.blank(id, item, book.kitchen.item(item).whole().unit)
    }
  }

  <label class="add-line screen-only">
    "Add a line"
    <combobox.Combobox
      aria-label="Add a line"
      placeholder="Such as 2 tbsp butter, or 1/2 bunch thyme"
      text={@typed}
      options={@choices}
      disabled={@looping}
      mode={if @jotted.plain.name.is_empty() { :suggest } else { :auto_highlight }}
      on.input={@typed = value}
      on.pick={pick(value)}
    >
      view row(choice) {
        match choice {
          :existing(id) => <Offer
            id={id}
            recipe={recipe}
            jotted={@jotted}
            would_loop={@looping.has(choice)}
          />
          :new_ingredient => "New ingredient “{@jotted.plain.name}”…"
          :new_sauce => "New sauce “{@jotted.plain.name}”…"
          :new_measure(offer) => <MeasureOffer
            offer={offer}
            recipe={recipe}
            would_loop={@looping.has(choice)}
          />
        }
      }
    </combobox.Combobox>
  </label>
  if @detour is some(detour) {
    <ItemDialog
      key={detour.editing.id}
      editing={detour.editing}
      on.save={add_after(detour)}
      on.close={@detour = none}
    />
  }
  if @asking is some(asking) {
    <LineForm
      key={asking.id}
      recipe={recipe}
      start={asking}
      on.save={@typed = ""}
      on.close={@asking = none}
    />
  }
}

view Offer(id: Id, recipe: Id, jotted: Jotting, would_loop: Bool) {
  item = book.kitchen.items.get(id) else return

  <span>"{item.title()} "</span>
  <small>
    if would_loop {
      {why_barred(id, recipe)}
    } else if jotted.quantity_for(item) is some(quantity) {
      cost = costing.line_cost(book.kitchen, book.costs, Line { id, item: id, quantity })
      "{words.quantity(item, quantity)} · {words.cost(cost)}"
    } else {
      {words.pack_or_batch(item)}
    }
  </small>
}

view MeasureOffer(offer: NewMeasure, recipe: Id, would_loop: Bool) {
  item = book.kitchen.items.get(offer.item) else return

  <span>"New measure “{offer.name}” of {item.title()}… "</span>
  if would_loop { <small>{why_barred(offer.item, recipe)}</small> }
}

fn why_barred(id: Id, recipe: Id) -> Text {
  if id == recipe { "A recipe can't contain itself" } else { "It already contains this recipe" }
}
