// Unfolds a recipe's lines into the working behind each cost, down to what's bought.
import ./rules/costing { Cost, Costs, are_right, whole_cost }
import ./rules/fraction { Fraction }
import ./rules/items { Item, Line }
import ./rules/kitchen { Kitchen }
import ./rules/meaning { converts, is_line_known, true_line_cost, true_share }
import ./rules/ratio { Ratio }
import ./rules/units { Measure, Unit, small_unit }
import ./words

// A line uses an ingredient or a recipe, a step is a part of its sum, and a gap is a step that
// can't be taken.
pub type Sort = ingredient | recipe | step | gap

// An id is the path of line ids that leads to the row.
pub data Row {
  id: Text,
  sort: Sort,
  quantity: Text,
  label: Text,
  cost: Cost? = none,
  children: List<Row> = [],
}

// Only the lines that are open have children, since sauces that share sauces soon make a vast tree.
pub fn unfold(kitchen: Kitchen, costs: Costs, lines: [Line], open: Set<Text>) -> List<Row> {
  claim result.size == lines.size
  claim if are_right(costs, kitchen) {
    every at, line in lines {
      result[at].id == line.id
        and is_row_for(kitchen, result[at], line, Fraction { top: 1, bottom: 1 }, open)
    }
  }

  lines.map(line => line_row(kitchen, costs, line, line.id, Ratio.whole(1), open))
}

// An open row has its steps, and then a row for each of its item's lines, and so on down.
spec fn is_row_for(
  kitchen: Kitchen,
  row: Row,
  line: Line,
  batches: Fraction?,
  open: Set<Text>,
) -> Bool {
  decreases kitchen.rank(line.item)

  item = kitchen.items.get(line.item) else return false
  if row.label != item.title() or not has_cost_of(kitchen, row.cost, line, batches) { return false }
  if not open.has(row.id) { return row.children.size == 0 }

  first = row.children.size - item.lines().size
  first > 0
    and (every at in 0..first { row.children[at].cost is none })
    and every at, inner in item.lines() {
      is_row_for(
        kitchen,
        row.children[first + at],
        inner,
        batches_below(kitchen, line, batches),
        open,
      )
    }
}

spec fn has_cost_of(kitchen: Kitchen, shown: Cost?, line: Line, batches: Fraction?) -> Bool {
  opaque

  cost = shown else return false
  scale = batches else return cost.known.top() == 0 and not cost.is_complete
  cost.known.equals(true_line_cost(kitchen, line).times(scale))
    and cost.is_complete == is_line_known(kitchen, line)
}

spec fn batches_below(kitchen: Kitchen, line: Line, batches: Fraction?) -> Fraction? {
  if not converts(kitchen, line) { return none }
  true_share(kitchen.items[line.item], line.quantity).times(try batches)
}

spec fn is_exactly(amount: Ratio?, meant: Fraction?) -> Bool {
  if amount is some(known) { meant is some(value) and known.equals(value) } else { meant is none }
}

// The lines to open in order to see everything, or as many of the upper ones as `limit` allows.
pub fn all_branches(kitchen: Kitchen, lines: [Line], limit: Int = 300) -> List<Text> {
  var found = lines.map(line => (line.id, line.item)), next = 0
  while next < found.size and found.size < limit {
    (path, item) = copy found[next]
    for line in kitchen.item(item).lines() { found.push(("{path}/{line.id}", line.item)) }
    next += 1
  }

  found.map(((path, _)) => path)
}

// `batches` is how much is needed of the recipe that has this line, if that's known.
fn line_row(
  kitchen: Kitchen,
  costs: Costs,
  line: Line,
  id: Str,
  batches: Ratio?,
  open: Set<Text>,
) -> Row {
  claim result.id == id
  claim every meant: Fraction? {
    if are_right(costs, kitchen) and is_exactly(batches, meant) {
      is_row_for(kitchen, result, line, meant, open)
    }
  }

  row = folded_row(kitchen, costs, line, id, batches)
  if not open.has(id) { return row }

  item = kitchen.item(line.item)
  var children = step_rows(item, line, whole_cost(costs, line.item), id, batches)
  spec working = children
  share = scaled(costing.share_of(item, line.quantity), batches)
  prove every meant: Fraction? {
    if is_exactly(batches, meant) { is_exactly(share, batches_below(kitchen, line, meant)) }
  }

  for at, inner in item.lines() {
    invariant children.size == working.size + at and children[..working.size] == working
    invariant every meant: Fraction? {
      if are_right(costs, kitchen) and is_exactly(share, meant) {
        every i in 0..at {
          is_row_for(kitchen, children[working.size + i], item.lines()[i], meant, open)
        }
      }
    }

    children.push(line_row(kitchen, costs, inner, "{id}/{inner.id}", share, open))
  }

  Row { ..row, children }
}

fn folded_row(kitchen: Kitchen, costs: Costs, line: Line, id: Str, batches: Ratio?) -> Row {
  claim kitchen.items.get(line.item) is some(item) and result.label == item.title()
  claim result.id == id and result.children.size == 0
  claim every meant: Fraction? {
    if are_right(costs, kitchen) and is_exactly(batches, meant) {
      has_cost_of(kitchen, result.cost, line, meant)
    }
  }

  item = kitchen.item(line.item)
  sort = if item is :recipe(_) { Sort.recipe } else { Sort.ingredient }
  var row = Row { id, sort, quantity: "?", label: item.title(), cost: Cost.unknown() }
  if batches is some(scale) {
    row.cost = costing.line_cost(kitchen, costs, line).times(scale)
    row.quantity = if scale == Ratio.whole(1) {
      words.quantity(item, line.quantity)
    } else {
      words.amount_of(item, line.quantity.amount.ratio().times(scale), line.quantity.unit)
    }
  }

  row
}

fn step_rows(item: Item, line: Line, whole: Cost, id: Str, batches: Ratio?) -> List<Row> {
  claim result.size > 0 and every row in result { row.cost is none }

  var rows = List<Row>()
  for at, step in steps(item, line, whole) {
    quantity = scaled(step.amount, batches).map(amount => words.amount_of(item, amount, step.unit))
    rows.push(Row {
      id: "{id}#{at}",
      sort: step.sort,
      quantity: quantity else "?",
      label: step.label,
    })
  }

  rows
}

fn scaled(amount: Ratio?, scale: Ratio?) -> Ratio? { (try amount).times(try scale) }

data Step { sort: Sort = :step, amount: Ratio?, unit: Unit?, label: Text }

fn steps(item: Item, line: Line, whole: Cost) -> List<Step> {
  claim result.size > 0

  var found = List<Step>()
  if line.quantity.unit is some(unit) {
    found = measuring_steps(item, line, Measure { amount: line.quantity.amount, unit })
  }

  size = "of {words.whole(item)}"
  amount = costing.share_of(item, line.quantity)
  found.push(
    if item is :ingredient(_) and not whole.is_complete {
      Step { sort: :gap, amount, unit: none, label: "{size}, which has no price" }
    } else {
      Step {
        amount,
        unit: none,
        label: "{size}, at {words.cost(whole)} a {words.unit_of(item, none, false)}",
      }
    }
  )
  found
}

// The conversion and the trim, for a line that needs them.
fn measuring_steps(item: Item, line: Line, used: Measure) -> List<Step> {
  var found = List<Step>(), amount = used.amount.ratio(), unit = used.unit
  kinds = [unit.kind, item.whole().unit.kind]
  if kinds[0] != kinds[1] {
    converted = item.conversions().convert(used, kinds[1]) else {
      label = "by {kinds[1].name}, as no conversion from {kinds[0].name} is stated"
      return [Step { sort: :gap, amount: none, unit: none, label }]
    }

    unit = small_unit(item.whole().unit)
    amount = converted.over(unit.in_base_units())
    stated = kinds.filter_map(kind => words.conversion(item.conversions(), kind)).join(" and ")
    found.push(Step { amount, unit, label: "by {kinds[1].name}, as {stated}" })
  }

  if item is :ingredient(bought)
      and bought.trim > 0
      and costing.is_measured_after_trim(line.quantity) {
    label = "before {bought.trim}% is trimmed away"
    found.push(Step { amount: amount.over(costing.usable_part(bought)), unit, label })
  }

  found
}
