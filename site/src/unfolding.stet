// Unfolds a recipe's lines into the working behind each cost, down to what's bought.
import ./rules/costing { Cost, Costs, whole_cost }
import ./rules/items { Item, Line }
import ./rules/kitchen { Kitchen }
import ./rules/ratio { Ratio }
import ./rules/units { Measure, Unit, small_unit }
import ./words

// A line uses an ingredient or a recipe, a step is a part of its sum, and a gap is a step that
// can't be taken.
pub type Sort = ingredient | recipe | step | gap

// An id is the path of line ids that leads to the row.
pub data Row {
  id: Text,
  sort: Sort,
  quantity: Text,
  label: Text,
  cost: Cost? = none,
  children: List<Row> = [],
}

// Only the lines that are open have children, since sauces that share sauces soon make a vast tree.
pub fn unfold(kitchen: Kitchen, costs: Costs, lines: [Line], open: Set<Text>) -> List<Row> {
  lines.map(line => line_row(kitchen, costs, line, line.id, Ratio.whole(1), open))
}

// The lines to open in order to see everything, or as many of the upper ones as `limit` allows.
pub fn all_branches(kitchen: Kitchen, lines: [Line], limit: Int = 300) -> List<Text> {
  var found = lines.map(line => (line.id, line.item)), next = 0
  while next < found.size and found.size < limit {
    (path, item) = copy found[next]
    for line in kitchen.item(item).lines() { found.push(("{path}/{line.id}", line.item)) }
    next += 1
  }

  found.map(((path, _)) => path)
}

// `batches` is how much is needed of the recipe that has this line, if that's known.
fn line_row(
  kitchen: Kitchen,
  costs: Costs,
  line: Line,
  id: Str,
  batches: Ratio?,
  open: Set<Text>,
) -> Row {
  item = kitchen.item(line.item)
  sort = if item is :recipe(_) { Sort.recipe } else { Sort.ingredient }
  var row = Row { id, sort, quantity: "?", label: item.title(), cost: Cost.unknown() }
  if batches is some(scale) {
    row.cost = costing.line_cost(kitchen, costs, line).times(scale)
    row.quantity = if scale == Ratio.whole(1) {
      words.quantity(item, line.quantity)
    } else {
      words.amount_of(item, line.quantity.amount.ratio().times(scale), line.quantity.unit)
    }
  }

  if not open.has(id) { return row }

  for at, step in steps(item, line, whole_cost(costs, line.item)) {
    quantity = scaled(step.amount, batches).map(amount => words.amount_of(item, amount, step.unit))
    row.children.push(Row {
      id: "{id}#{at}",
      sort: step.sort,
      quantity: quantity else "?",
      label: step.label,
    })
  }

  share = scaled(costing.share_of(item, line.quantity), batches)
  for inner in item.lines() {
    row.children.push(line_row(kitchen, costs, inner, "{id}/{inner.id}", share, open))
  }

  row
}

fn scaled(amount: Ratio?, scale: Ratio?) -> Ratio? { (try amount).times(try scale) }

data Step { sort: Sort = :step, amount: Ratio?, unit: Unit?, label: Text }

fn steps(item: Item, line: Line, whole: Cost) -> List<Step> {
  var found = List<Step>()
  if line.quantity.unit is some(unit) {
    found = measuring_steps(item, line, Measure { amount: line.quantity.amount, unit })
  }

  size = "of {words.whole(item)}"
  amount = costing.share_of(item, line.quantity)
  found.push(
    if item is :ingredient(_) and not whole.is_complete {
      Step { sort: :gap, amount, unit: none, label: "{size}, which has no price" }
    } else {
      Step {
        amount,
        unit: none,
        label: "{size}, at {words.cost(whole)} a {words.unit_of(item, none, false)}",
      }
    }
  )
  found
}

// The conversion and the trim, for a line that needs them.
fn measuring_steps(item: Item, line: Line, used: Measure) -> List<Step> {
  var found = List<Step>(), amount = used.amount.ratio(), unit = used.unit
  kinds = [unit.kind, item.whole().unit.kind]
  if kinds[0] != kinds[1] {
    converted = item.conversions().convert(used, kinds[1]) else {
      label = "by {kinds[1].name}, as no conversion from {kinds[0].name} is stated"
      return [Step { sort: :gap, amount: none, unit: none, label }]
    }

    unit = small_unit(item.whole().unit)
    amount = converted.over(unit.in_base_units())
    stated = kinds.filter_map(kind => words.conversion(item.conversions(), kind)).join(" and ")
    found.push(Step { amount, unit, label: "by {kinds[1].name}, as {stated}" })
  }

  if item is :ingredient(bought)
      and bought.trim > 0
      and costing.is_measured_after_trim(line.quantity) {
    label = "before {bought.trim}% is trimmed away"
    found.push(Step { amount: amount.over(costing.usable_part(bought)), unit, label })
  }

  found
}
