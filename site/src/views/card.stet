// The costing card of one recipe.
import icons { Icon }
import router
import widgets/tabs
import ../book
import ../drafts
import ../rules/costing { whole_cost }
import ../rules/items { Id, Item }
import ../words
import ./add_line { AddLine }
import ./gaps { Gaps }
import ./item_form { Editing, ItemForm }
import ./layout { Layout }
import ./lines { Lines }
import ./purchases { Purchases }
import ./receipt { DishReceipt, SauceReceipt }
import ./ripple { RipplePanel }

pub view Card(id: Id) at "/recipes/{id}" in Layout {
  if book.kitchen.items.get(id) is some(item) and item is :recipe(_) {
    <title>"{item.title()} · Cost of a Plate"</title>

    if book.ripple is some(latest) and is_shown_on_cards(latest.cause) {
      <div class="ripple-above screen-only"><RipplePanel/></div>
    }
    <div class="desk">
      <Sheet id={id} item={item}/>
      <aside aria-label="Cost and price">
        if item.dish() is some(dish) {
          <DishReceipt id={id} item={item} dish={dish}/>
        } else {
          <SauceReceipt id={id} item={item}/>
        }
      </aside>
    </div>
  } else {
    <title>"Cost of a Plate"</title>
    <h1>"There's no such recipe"</h1>
    <p>"It may have been deleted. " <a href="/">"Back to the recipes"</a></p>
  }
}

// A sauce is edited from a card, and not in the pantry. A swap can be made from either.
fn is_shown_on_cards(cause: book.Cause) -> Bool {
  match cause {
    :saved(id) => book.kitchen.items.get(id) is some(:recipe(_))
    :swapped(_) => true
  }
}

table Side | label: Str {
  written  | "As written"
  bought   | "Raw purchases"
}

view Sheet(id: Id, item: Item) {
  var side = Side.written

  <div class="recipe-card paper">
    <header>
      <hgroup>
        <h1>{item.title()}</h1>
        <p>"{if item.is_sauce() { "House sauce" } else { "Dish" }} · makes {words.whole(item)}"</p>
      </hgroup>
      <Actions id={id} item={item}/>
    </header>
    <Gaps recipe={id}/>
    <tabs.Tabs
      id="sides"
      class="screen-only"
      aria-label="Sides of the card"
      items={Side.all}
      selected={@side}
      on.select={@side = value}
    >
      view label(side) { {side.label} }
    </tabs.Tabs>
    <tabs.Panel id="sides" class="side">
      match @side {
        :written => <AsWritten id={id} item={item}/>
        :bought => <Purchases id={id} item={item}/>
      }
    </tabs.Panel>
  </div>
}

view AsWritten(id: Id, item: Item) {
  if item.lines().is_empty() {
    <p class="empty">"There's nothing in it yet. Add its first line below."</p>
  } else {
    <Lines recipe={id} lines={item.lines()}/>
    <p class="total">
      <span>"Cost of {words.whole(item)}"</span>
      <b>{words.cost(whole_cost(book.costs, id))}</b>
    </p>
  }
  <AddLine recipe={id}/>
}

view Actions(id: Id, item: Item) {
  var editing: Editing? = none

  fn duplicate() {
    :recipe(recipe) = item else return
    twin = book.new_id()
    if book.save(twin, none, drafts.duplicate(book.kitchen, recipe)) == :saved {
      router.push("/recipes/{twin}")
    }
  }

  <div class="row actions screen-only">
    <button class="ghost" on.click={@editing = Editing.open(id)}>
      <Icon name={icons.pencil}/>"Edit"
    </button>
    <button class="ghost" on.click={duplicate()}><Icon name={icons.copy_plus}/>"Duplicate"</button>
    <button class="ghost" on.click={Window.print()}><Icon name={icons.printer}/>"Print"</button>
  </div>
  <ItemForm editing={edit @editing} on.delete={router.replace("/")}/>
}
