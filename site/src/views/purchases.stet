// A recipe as nothing but what's bought, scaled to how much is to be cooked.
import fields
import extra/data_table
import ../batches { read_batches }
import ../book
import ../drafts
import ../rules/costing { whole_cost }
import ../rules/items { Id, Item }
import ../rules/ordering
import ../rules/tracing { Need }
import ../words

// `dollars` is only for sorting by.
data Purchase { id: Id, name: Text, amount: Text, order: Text, cost: Text, dollars: F64 }
Purchase is fields.Fields

fn purchase(id: Id, need: Need) -> Purchase {
  item = book.kitchen.item(id)
  order = ordering.order_for(item, whole_cost(book.costs, id), need)
  Purchase {
    id,
    name: item.title(),
    amount: hedged(words.amount_of(item, order.untrimmed, :standard(order.unit)), need),
    order: hedged(words.amount_of(item, order.packs, none), need),
    cost: words.cost(order.cost),
    dollars: order.cost.known.to_float(),
  }
}

fn hedged(text: Str, need: Need) -> Text {
  if need.is_complete { return text }
  if need.count.is_zero() { "?" } else { "at least {text}" }
}

pub view Purchases(id: Id, item: Item) {
  live per_batch = item.dish()?.portions else 1

  // A field that's tied to a number can't tell a blank from a mistake.
  var typed = "{item.dish()?.portions else 1}"
  live batches = read_batches(@typed, item)
  live rows: List<Purchase> = if @batches is some(batches) {
    tracing.purchases(book.kitchen, id, batches).map((raw, need) => purchase(raw, need))
  } else {
    []
  }

  live columns = [
    data_table.column("name", "Ingredient", cell_class: "wrap"),
    data_table.column("amount", "Untrimmed", sortable: false, numeric: true),
    data_table.column("order", "To order", sortable: false, numeric: true),
    data_table.column("dollars", "Cost"),
  ]
  live table =
    data_table.table(@rows, row => row.id, @columns, default_sort: "-dollars", is_paged: false)

  <label>
    if item.is_dish() { "Portions to cook" } else { "Batches to make" }
    <input
      inputmode={if item.is_dish() { "numeric" }}
      autocomplete="off"
      aria-invalid={@batches is none}
      placeholder="{@per_batch}"
      value={edit @typed}
    />
  </label>
  if @batches is some(batches) {
    <data_table.Table table={@table} label="What to buy" empty="There's nothing to buy yet.">
      view cell(row, field) {
        if field == "dollars" { {row.cost} } else { "{@table.cell_text(row, field)}" }
      }
    </data_table.Table>
    <p class="total">
      <span>"Cost of what's used"</span>
      <b>{words.cost(whole_cost(book.costs, id).times(batches))}</b>
    </p>
  } else {
    <p class="alert danger" role="alert">
      if item.is_dish() { "Enter a whole number, from 1 up." } else { {drafts.amount_advice} }
    </p>
  }
}
