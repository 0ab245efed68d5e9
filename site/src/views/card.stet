// The costing card of one recipe.
import ../book
import ../rules/costing { whole_cost }
import ../rules/items { Id, Item }
import ../words
import ./layout { Layout }
import ./lines { Lines }
import ./receipt { DishReceipt, SauceReceipt }

pub view Card(id: Id) at "/recipes/{id}" in Layout {
  if book.kitchen.items.get(id) is some(item) and item is :recipe(_) {
    <title>"{item.title()} · Cost of a Plate"</title>
    <div class="desk">
      <Sheet id={id} item={item}/>
      <aside aria-label="Cost and price">
        if item.dish() is some(dish) {
          <DishReceipt id={id} item={item} dish={dish}/>
        } else {
          <SauceReceipt id={id} item={item}/>
        }
      </aside>
    </div>
  } else {
    <title>"Cost of a Plate"</title>
    <h1>"There's no such recipe"</h1>
    <p>"It may have been deleted. " <a href="/">"Back to the recipes"</a></p>
  }
}

view Sheet(id: Id, item: Item) {
  <div class="recipe-card paper">
    <header>
      <hgroup>
        <h1>{item.title()}</h1>
        <p>
          "{if item.dish() is none { "House sauce" } else { "Dish" }} · makes {words.whole(item)}"
        </p>
      </hgroup>
    </header>
    if item.lines().is_empty() {
      <p class="empty">"There's nothing in it yet. Add its first line below."</p>
    } else {
      <Lines lines={item.lines()}/>
      <p class="total">
        <span>"Cost of {words.whole(item)}"</span>
        <b>{words.cost(whole_cost(book.costs, id))}</b>
      </p>
    }
  </div>
}
