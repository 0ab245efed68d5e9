// A recipe as nothing but what's bought, scaled to how much is to be cooked.
import fields
import extra/data_table
import ../book
import ../rules/costing { whole_cost }
import ../rules/items { Id, Item }
import ../rules/ordering
import ../rules/ratio { Ratio }
import ../rules/tracing { Need }
import ../words

type Count = Int where it >= 1, "Enter a whole number, from 1 up."

// `dollars` is only for sorting by.
data Purchase { id: Id, name: Text, amount: Text, order: Text, cost: Text, dollars: F64 }
Purchase is fields.Fields

fn purchase(id: Id, need: Need) -> Purchase {
  item = book.kitchen.item(id)
  order = ordering.order_for(item, whole_cost(book.costs, id), need)
  Purchase {
    id,
    name: item.title(),
    amount: hedged(words.amount_of(item, order.untrimmed, :standard(order.unit)), need),
    order: hedged(words.amount_of(item, order.packs, none), need),
    cost: words.cost(order.cost),
    dollars: order.cost.known.to_float(),
  }
}

fn hedged(text: Str, need: Need) -> Text {
  if need.is_complete { return text }
  if need.count.is_zero() { "?" } else { "at least {text}" }
}

pub view Purchases(id: Id, item: Item) {
  live per_batch = item.dish()?.portions else 1
  var count: Count? = item.dish()?.portions else 1
  live batches = Ratio(@count else @per_batch, @per_batch)
  live rows = tracing.purchases(book.kitchen, id, @batches).map((raw, need) => purchase(raw, need))
  live columns = [
    data_table.column("name", "Ingredient", cell_class: "wrap"),
    data_table.column("amount", "Untrimmed", sortable: false, numeric: true),
    data_table.column("order", "To order", sortable: false, numeric: true),
    data_table.column("dollars", "Cost"),
  ]
  live table =
    data_table.table(@rows, row => row.id, @columns, default_sort: "-dollars", is_paged: false)

  <label>
    if item.dish() is none { "Batches to make" } else { "Portions to cook" }
    <input inputmode="numeric" placeholder="{@per_batch}" value={edit @count}/>
  </label>
  <data_table.Table table={@table} label="What to buy" empty="There's nothing to buy yet.">
    view cell(row, field) {
      if field == "dollars" { {row.cost} } else { "{@table.cell_text(row, field)}" }
    }
  </data_table.Table>
  <p class="total">
    <span>"Cost of what's used"</span>
    <b>{words.cost(whole_cost(book.costs, id).times(@batches))}</b>
  </p>
}
