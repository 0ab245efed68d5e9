// Says why a cost is incomplete, and leads to where each gap is filled.
import ../book
import ../rules/items { Id }
import ../rules/tracing { Lack }
import ./item_form { Editing, ItemForm }

table explain(lack: Lack) -> Str {
  :price          => "has no price."
  :density        => "has no stated weight for a spoon or a cup of it."
  :piece_weight   => "has no stated weight for one piece."
  :lines          => "has nothing in it yet."
  :not_by_portion => "is a dish, so its line has to count portions."
}

pub view Gaps(recipe: Id) {
  var editing: Editing? = none
  live gaps = tracing.gaps(book.kitchen, recipe)

  // An empty card already says that it's empty.
  if @gaps.any(gap => gap.item != recipe) {
    <div class="gaps">
      <strong>"This cost is incomplete"</strong>
      for gap in @gaps key "{gap.item} {gap.lack.name}" {
        <p>
          <span class="gap">
            <b>{book.kitchen.item(gap.item).title()}</b> " {explain(gap.lack)}"
          </span>
          match gap.lack {
            :price => <button
              class="link"
              on.click={@editing = Editing.open(gap.item, focus: :price)}
            >
              "Add its price"
            </button>
            :density => <button
              class="link"
              on.click={@editing = Editing.open(gap.item, focus: :weight)}
            >
              "Weigh a cup"
            </button>
            :piece_weight => <button
              class="link"
              on.click={@editing = Editing.open(gap.item, focus: :piece_weight)}
            >
              "Weigh a piece"
            </button>
            :lines => <a href="/recipes/{gap.item}">"Write it"</a>
            :not_by_portion => {}
          }
        </p>
      }
    </div>
  }
  <ItemForm editing={edit @editing}/>
}
