// The slip beside a card, which has what a portion costs and what to charge for it.
import ../book
import ../rules/costing { whole_cost }
import ../rules/items { Dish, Id, Item }
import ../rules/pricing { Rounding }
import ../rules/summary { DishSummary }
import ../words
import ./plate { Plate }
import ./price_input { PriceInput }
import ./standing { StandingBadge }

pub view DishReceipt(id: Id, item: Item, dish: Dish) {
  live batch = whole_cost(book.costs, id)
  live figures = summary.summarize(dish, @batch)

  <Plate lines={item.lines()}>{words.cost(@figures.portion)}<small>"a portion"</small></Plate>
  <div class="receipt">
    <dl>
      <Figure label={words.whole(item)} value={words.cost(@batch)}/>
      <Figure label="Portion cost" value={words.cost(@figures.portion)}/>
    </dl>
    <Target id={id} dish={dish}/>
    <div class="verdict">
      if @figures.suggested is some(price) {
        <span>"Suggested price"</span>
        <output>{words.price(price)}</output>
        <button
          class="small"
          disabled={dish.menu_price == price}
          on.click={book.change_dish(id, it => it.menu_price = price)}
        >
          "Use this price"
        </button>
      } else if @batch.is_complete {
        "That's too dear to price."
      } else {
        "No price is suggested until the whole cost is known."
      }
    </div>
    <MenuPrice id={id} dish={dish} figures={@figures}/>
  </div>
}

view Target(id: Id, dish: Dish) {
  <div>
    <dl><Figure label="Target margin" value="{dish.target_margin}%"/></dl>
    <input
      type="range"
      aria-label="Target margin"
      min="0"
      max="99"
      value={dish.target_margin}
      on.input={book.change_dish(id, it => it.target_margin = value, gesture: "margin of {id}")}
    />
    <label>
      "Round up to"
      <select value={dish.rounding} on.change={book.change_dish(id, it => it.rounding = value)}>
        for rounding in Rounding.all { <option value={rounding.name}>{rounding.label}</option> }
      </select>
    </label>
  </div>
}

view MenuPrice(id: Id, dish: Dish, figures: DishSummary) {
  <div>
    <label>
      "Menu price"
      <PriceInput
        label="Menu price"
        price={dish.menu_price}
        on.save={book.change_dish(id, it => it.menu_price = value)}
      />
    </label>
    if figures.margin is some(margin) {
      <dl>
        <Figure label="Margin" value="{margin}%"/>
        <Figure label="Food cost" value="{100 - margin}%"/>
      </dl>
    }
    <p><StandingBadge standing={figures.standing}/></p>
  </div>
}

pub view SauceReceipt(id: Id, item: Item) {
  batch = whole_cost(book.costs, id)
  (cost, unit) = summary.unit_cost(item, batch)

  <Plate lines={item.lines()}>{words.cost(cost)}<small>{words.per(item, unit)}</small></Plate>
  <div class="receipt">
    <dl>
      <Figure label="Batch of {words.whole(item)}" value={words.cost(batch)}/>
      <Figure label="Cost {words.per(item, unit)}" value={words.cost(cost)}/>
    </dl>
    if not batch.is_complete { <p><StandingBadge standing={:incomplete}/></p> }
    <div class="users">
      users = book.kitchen.users_of(id)
      if users.is_empty() { "No recipe uses it yet." } else { "It ends up in" }
      for user in users {
        <a href="/recipes/{user}">{book.kitchen.item(user).title()}</a>
      }
    </div>
  </div>
}

view Figure(label: Str, value: Str) {
  <div class="figure"><dt>{label}</dt><dd>{value}</dd></div>
}
