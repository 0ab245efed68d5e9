// Shows each recipe that the latest swap, or change to a price or a measure, has reached.
import icons { Icon }
import ../book { Ripple }
import ../rules/costing { Costs, whole_cost }
import ../rules/items { Id }
import ../rules/summary
import ../words
import ./standing { StandingBadge }

pub view RipplePanel() {
  <aside class="ripple" class.paper={book.ripple is not none} aria-live="polite">
    if book.ripple is some(ripple) {
      <RippleList ripple={ripple}/>
    } else {
      <h2>"New invoice?"</h2>
      <p>
        "Type a new price and press Enter. Every sauce and dish that it reaches will show here."
      </p>
    }
  </aside>
}

view RippleList(ripple: Ripple) {
  (title, users): (Text, Set<Id>) = match ripple.cause {
    :saved(id) => (book.kitchen.item(id).title(), book.kitchen.users_of(id))
    :swapped(swap) => (
      "{book.kitchen.item(swap.to).title()} instead of {book.kitchen.item(swap.from).title()}",
      book.kitchen.reached_from(swap.recipes),
    )
  }

  <button class="ghost icon small" aria-label="Close" on.click={book.dismiss_ripple()}>
    <Icon name={icons.x}/>
  </button>
  <h2>{title}</h2>
  <p>
    if users.is_empty() {
      "No recipe uses it yet."
    } else {
      "The change reached {users.size.with_noun("recipe", "recipes")}."
    }
  </p>
  <ul>
    for id in users { <Change id={id} costs_before={ripple.costs_before}/> }
  </ul>
}

view Change(id: Id, costs_before: Costs) {
  item = book.kitchen.item(id)
  (before, unit) = summary.unit_cost(item, whole_cost(costs_before, id))
  (after, _) = summary.unit_cost(item, whole_cost(book.costs, id))

  <li>
    <a href="/recipes/{id}">{item.title()}</a>
    " "
    if item.dish() is some(dish) {
      <StandingBadge standing={summary.summarize(dish, whole_cost(book.costs, id)).standing}/>
    }
    <p>"{words.cost(before)} → " <b>{words.cost(after)}</b> " {words.per(item, unit)}"</p>
  </li>
}
