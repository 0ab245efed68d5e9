// The ingredients as they're bought, with their prices ready to change.
import fields
import icons { Icon }
import extra/data_table
import ../book
import ../drafts
import ../rules/costing { whole_cost }
import ../rules/items { Id }
import ../rules/pricing { Price }
import ../rules/summary
import ../words
import ./item_form { Editing, ItemForm }
import ./layout { Layout }
import ./price_input { PriceInput }
import ./ripple { RipplePanel }

data Stocked {
  id: Id,
  name: Text,
  pack: Text,
  price: Price?,
  trim: Int,
  usable: Text,
  recipes: Int,
}

Stocked is fields.Fields

fn stocked() -> List<Stocked> {
  var rows = List<Stocked>()
  for id, item in book.kitchen.items {
    :ingredient(ingredient) = item else continue
    (cost, unit) = summary.unit_cost(item, whole_cost(book.costs, id))
    rows.push(Stocked {
      id,
      name: ingredient.name,
      pack: words.pack_or_batch(item),
      price: ingredient.price,
      trim: ingredient.trim,
      usable: "{words.cost(cost)} {words.per(item, unit)}",
      recipes: book.kitchen.users_of(id).size,
    })
  }

  rows
}

pub view Pantry() at "/pantry" in Layout {
  var editing: Editing? = none
  live rows = stocked()
  live columns = [
    data_table.column("name", "Ingredient", cell_class: "wrap"),
    data_table.column("pack", "Bought by the"),
    data_table.column("price", "Price"),
    data_table.column("trim", "Trim"),
    data_table.column("usable", "Ready to use", sortable: false, numeric: true),
    data_table.column("recipes", "Recipes"),
  ]
  live table = data_table.table(@rows, row => row.id, @columns, default_sort: "name")

  <title>"Pantry · Cost of a Plate"</title>
  <header>
    <hgroup>
      <h1>"Pantry"</h1>
      <p>"Everything as it comes through the door: by the case, the bunch or the bottle."</p>
    </hgroup>
    <button class="primary" on.click={@editing = Editing.start(drafts.new_ingredient(""))}>
      <Icon name={icons.plus}/>"New ingredient"
    </button>
  </header>
  <div class="shelves">
    <div class="stack paper">
      <data_table.Search table={@table} label="Search the pantry"/>
      <data_table.Table
        table={@table}
        label="Ingredients"
        empty="The pantry is bare. Add what you buy."
      >
        view cell(row, field) {
          match field {
            "name" => <button class="link" on.click={@editing = Editing.open(row.id)}>
              {row.name}
            </button>
            "price" => <PriceInput
              label="Price of {row.name}"
              price={row.price}
              on.save={book.set_price(row.id, value)}
            />
            "trim" => if row.trim == 0 { "–" } else { "{row.trim}%" }
            else => "{@table.cell_text(row, field)}"
          }
        }
      </data_table.Table>
      <data_table.Footer table={@table}/>
    </div>
    <RipplePanel/>
  </div>
  <ItemForm editing={edit @editing}/>
}
