// The first screen: every dish as a plate, and the sauces behind them.
import icons { Icon }
import locale
import router
import ../book
import ../drafts
import ../rules/costing { whole_cost }
import ../rules/items { Dish, Id, Item }
import ../rules/summary
import ../words
import ./backups
import ./item_form { Editing, ItemForm }
import ./layout { Layout }
import ./plate { Plate }
import ./standing { StandingBadge }

data Listed { key id: Id, item: Item }

fn recipes_by_name() -> List<Listed> {
  var found = List<Listed>()
  for id, item in book.kitchen.items {
    if item is :recipe(_) { found.push(Listed { id, item }) }
  }

  locale.sort_by(edit found, listed => listed.item.title())
  found
}

pub view Recipes() at "/" in Layout {
  var editing: Editing? = none
  live recipes = recipes_by_name()
  live sauces = @recipes.filter(listed => listed.item.is_sauce())

  <title>"Cost of a Plate"</title>
  <header>
    <hgroup>
      <h1>"What does each plate cost?"</h1>
      <p>"Open a dish to follow it through its sauces and trimmings, down to what you buy."</p>
      if book.store.is_first_visit {
        <p>
          "This is a sample bistro to play in. "
          <button class="link" on.click={backups.start_empty()}>"Start your own kitchen"</button>
        </p>
      }
    </hgroup>
    <button class="primary" on.click={@editing = Editing.start(drafts.new_dish())}>
      <Icon name={icons.plus}/>"New dish"
    </button>
  </header>
  if @recipes.size == @sauces.size {
    <p class="empty">"There are no dishes yet. Start one, and add its ingredients as you go."</p>
  }
  <ul class="dishes">
    for listed in @recipes {
      dish = listed.item.dish() else continue
      <li><DishTile listed={listed} dish={dish}/></li>
    }
  </ul>
  <section>
    <header>
      <hgroup>
        <h2>"House sauces"</h2>
        <p>"Stocks, doughs and anything else that goes into another recipe."</p>
      </hgroup>
      <button on.click={@editing = Editing.start(drafts.new_sauce(""))}>
        <Icon name={icons.plus}/>"New sauce"
      </button>
    </header>
    if @sauces.is_empty() { <p class="empty">"There are no sauces yet."</p> }
    <ul class="sauces">
      for listed in @sauces { <li><SauceTile listed={listed}/></li> }
    </ul>
  </section>
  <ItemForm editing={edit @editing} on.save={router.push("/recipes/{value}")}/>
}

view DishTile(listed: Listed, dish: Dish) {
  live figures = summary.summarize(dish, whole_cost(book.costs, listed.id))

  <a class="dish" href="/recipes/{listed.id}">
    <Plate lines={listed.item.lines()}>
      <span class="portion-cost">{words.cost(@figures.portion)}</span>
      <small>"a portion"</small>
    </Plate>
    <div class="about">
      <h2>{listed.item.title()}</h2>
      if dish.menu_price is some(price) { <p>"On the menu at " <b>{words.price(price)}</b></p> }
      if @figures.margin is some(margin) {
        <p>"Margin " <b>"{margin}%"</b> ", target {dish.target_margin}%"</p>
      }
      if @figures.standing != :on_target and @figures.suggested is some(price) {
        <p>"Suggested price " <b>{words.price(price)}</b></p>
      }
      if @figures.standing == :incomplete { <p>"Some of its cost isn't known."</p> }
      <StandingBadge standing={@figures.standing}/>
    </div>
  </a>
}

view SauceTile(listed: Listed) {
  (cost, unit) = summary.unit_cost(listed.item, whole_cost(book.costs, listed.id))

  <a class="sauce" href="/recipes/{listed.id}">
    <h3>{listed.item.title()}</h3>
    <p><b>{words.cost(cost)}</b> " {words.per(listed.item, unit)}"</p>
    <p>"In {book.kitchen.users_of(listed.id).size.with_noun("recipe", "recipes")}"</p>
    if not cost.is_complete { <StandingBadge standing={:incomplete}/> }
  </a>
}
