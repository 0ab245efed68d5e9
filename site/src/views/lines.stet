// A recipe's lines, as a tree that unfolds.
import icons { Icon }
import extra/tree_view
import ../book
import ../rules/items { Id, Line }
import ../unfolding { Row, row_id }
import ../words
import ./line_form { LineDraft, LineForm }
import ./plate { line_color }

fn tree_items(rows: [Row]) -> List<tree_view.Item> {
  rows.map(row => tree_view.Item {
    id: row.id,
    label: row.label,
    children: tree_items(row.children),
    is_branch: row.sort is :ingredient | :recipe,
  })
}

fn flattened(rows: [Row]) -> List<Row> {
  rows.flat_map(row => [Row { ..row, children: [] }] + flattened(row.children))
}

pub view Lines(recipe: Id, lines: [Line]) {
  var draft: LineDraft? = none
  var open = List<Text>()
  live rows = unfolding.unfold(book.kitchen, book.costs, lines, Set.of(@open))
  live rows_by_id = Map.of(flattened(@rows), row => (row.id, row))
  live is_folded = lines.all(line => not @open.has(row_id(line)))

  <div class="legend screen-only">
    <p>"Press a line to see its working."</p>
    <button
      class="ghost small"
      on.click={@open = if @is_folded { unfolding.all_branches(book.kitchen, lines) } else { [] }}
    >
      if @is_folded {
        <Icon name={icons.chevrons_up_down}/>"Unfold all"
      } else {
        <Icon name={icons.chevrons_down_up}/>"Fold all"
      }
    </button>
  </div>
  <tree_view.Tree
    class="lines"
    items={tree_items(@rows)}
    label="Lines"
    open={@open}
    on.open={@open = value}
  >
    view text(drawn) {
      if @rows_by_id.get(drawn.id) is some(row) {
        <RowText
          row={row}
          color={if drawn.depth == 0 { line_color(drawn.number - 1) } else { none }}
        />
      }
    }
    view buttons(drawn) {
      if lines.first_where(line => row_id(line) == drawn.id) is some(line) {
        <button
          class="ghost icon small screen-only"
          aria-label="Change {drawn.label}"
          on.click={@draft = LineDraft.from(line)}
        >
          <Icon name={icons.pencil}/>
        </button>
      }
    }
  </tree_view.Tree>
  if @draft is some(draft) {
    <LineForm key={draft.id} recipe={recipe} start={draft} on.close={@draft = none}/>
  }
}

view RowText(row: Row, color: Literal?) {
  <span class="entry entry-{row.sort.name}" class.top={color is not none}>
    <span class="quantity">"{row.quantity} "</span>
    <span class="what">
      {row.label}
      if row.sort == :recipe { " " <span class="house">"house-made"</span> }
    </span>
    if row.cost is some(cost) {
      <span class="cost" class.warning={not cost.is_complete}>" {words.cost(cost)}"</span>
    }
    <span class="swatch" style.background-color={color else "transparent"}></span>
  </span>
}
