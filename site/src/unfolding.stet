// Unfolds a recipe's lines into the working behind each cost, down to what's bought.
import ./rules/amount { Amount }
import ./rules/costing { Cost, Costs, are_right, whole_cost }
import ./rules/fraction { Fraction }
import ./rules/items { Item, Line, LineUnit, Quantity }
import ./rules/kitchen { Kitchen }
import ./rules/meaning {
  converts, has_trim_added, is_line_known, lacks_conversion, true_amount, true_converted,
  true_line_cost, true_share, true_unit,
}
import ./rules/ratio { Ratio }
import ./rules/units { Unit, small_unit }
import ./words

part unfolding_meaning

// A line uses an ingredient or a recipe, a step is a part of its sum, and a gap is a step that
// can't be taken.
pub type Sort = ingredient | recipe | step | gap

// An id is the path of line ids that leads to the row.
pub data Row {
  id: Text,
  sort: Sort,
  quantity: Text,
  label: Text,
  cost: Cost? = none,
  children: List<Row> = [],
}

// A backup can give a line any id, which mustn't be taken for the path to another row.
pub fn row_id(line: Line) -> Text {
  line.id.replace("%", "%25").replace("/", "%2F").replace("#", "%23")
}

// Only the lines that are open have children, since sauces that share sauces soon make a vast tree.
pub fn unfold(kitchen: Kitchen, costs: Costs, lines: [Line], open: Set<Text>) -> List<Row> {
  claim result.size == lines.size
  claim if are_right(costs, kitchen) {
    every at, line in lines {
      is_row_for(kitchen, result[at], line, Fraction { top: 1, bottom: 1 }, open)
    }
  }

  lines.map(line => line_row(kitchen, costs, line, row_id(line), Ratio.whole(1), open))
}

// The lines to open in order to see everything, or as many of the upper ones as `limit` allows.
pub fn all_branches(kitchen: Kitchen, lines: [Line], limit: Int = 300) -> List<Text> {
  var found = lines.map(line => (row_id(line), line.item)), next = 0
  while next < found.size and found.size < limit {
    (path, item) = copy found[next]
    for line in kitchen.item(item).lines() { found.push(("{path}/{row_id(line)}", line.item)) }
    next += 1
  }

  found.map(((path, _)) => path)
}

// `batches` is how much is needed of the recipe that has this line, if that's known.
fn line_row(
  kitchen: Kitchen,
  costs: Costs,
  line: Line,
  id: Str,
  batches: Ratio?,
  open: Set<Text>,
) -> Row {
  claim result.id == id
  claim every meant: Fraction? {
    if are_right(costs, kitchen) and is_exactly(batches, meant) {
      is_row_for(kitchen, result, line, meant, open)
    }
  }

  row = folded_row(kitchen, costs, line, id, batches)
  if not open.has(id) { return row }

  item = kitchen.item(line.item)
  var children = step_rows(item, line, whole_cost(costs, line.item), id, batches)
  spec working = children
  share = scaled(costing.share_of(item, line.quantity), batches)
  prove every meant: Fraction? {
    if is_exactly(batches, meant) { is_exactly(share, batches_below(kitchen, line, meant)) }
  }

  for at, inner in item.lines() {
    invariant children.size == working.size + at and children[..working.size] == working
    invariant every meant: Fraction? {
      if are_right(costs, kitchen) and is_exactly(share, meant) {
        every i in 0..at {
          is_row_for(kitchen, children[working.size + i], item.lines()[i], meant, open)
        }
      }
    }

    children.push(line_row(kitchen, costs, inner, "{id}/{row_id(inner)}", share, open))
  }

  Row { ..row, children }
}

fn folded_row(kitchen: Kitchen, costs: Costs, line: Line, id: Str, batches: Ratio?) -> Row {
  claim kitchen.items.get(line.item) is some(item) and result.label == item.title()
  claim result.id == id and result.children.size == 0
  claim every meant: Fraction? {
    if is_exactly(batches, meant) {
      has_quantity_of(kitchen.items[line.item], result.quantity, line.quantity, meant)
    }
  }

  claim every meant: Fraction? {
    if are_right(costs, kitchen) and is_exactly(batches, meant) {
      has_cost_of(kitchen, result.cost, line, meant)
    }
  }

  item = kitchen.item(line.item)
  sort = if item is :recipe(_) { Sort.recipe } else { Sort.ingredient }
  var row = Row { id, sort, quantity: "?", label: item.title(), cost: Cost.unknown() }
  if batches is some(scale) {
    row.cost = costing.line_cost(kitchen, costs, line).times(scale)
    row.quantity = if scale == Ratio.whole(1) {
      words.quantity(item, line.quantity)
    } else {
      scaled_text(item, line.quantity.amount.ratio(), batches, line.quantity.unit)
    }
  }

  row
}

fn step_rows(item: Item, line: Line, whole: Cost, id: Str, batches: Ratio?) -> List<Row> {
  claim every meant: Fraction? {
    if is_exactly(batches, meant) { is_working_of(item, result, line.quantity, meant) }
  }

  found = steps(item, line, whole)
  List.filled_by(found.size, at => step_row(item, found[at], "{id}#{at}", batches))
}

fn step_row(item: Item, step: Step, id: Str, batches: Ratio?) -> Row {
  claim every figure: Figure {
    every meant: Fraction? {
      if is_figure(step, figure) and is_exactly(batches, meant) {
        shows_figure(item, result, figure, meant)
      }
    }
  }

  Row {
    id,
    sort: step.sort,
    quantity: scaled_text(item, step.amount, batches, step.unit),
    label: step.label,
  }
}

fn scaled(amount: Ratio?, scale: Ratio?) -> Ratio? { (try amount).times(try scale) }

fn scaled_text(item: Item, amount: Ratio?, scale: Ratio?, unit: LineUnit?) -> Text {
  claim every a: Fraction? {
    every b: Fraction? {
      if is_exactly(amount, a) and is_exactly(scale, b) {
        spells(item, result, product(a, b), unit)
      }
    }
  }

  known = scaled(amount, scale) else return "?"
  words.amount_of(item, known, unit)
}

data Step { sort: Sort = :step, amount: Ratio?, unit: LineUnit?, label: Text }

fn steps(item: Item, line: Line, whole: Cost) -> List<Step> {
  claim are_figures(result, true_working(item, line.quantity))

  var found = List<Step>()
  if line.quantity.unit is some(unit) {
    found = counting_steps(item, line.quantity.amount, unit)
      + conversion_and_trim_steps(item, line.quantity.amount, unit)
  }

  size = "of {words.whole(item)}"
  amount = costing.share_of(item, line.quantity)
  found.push(
    if item is :ingredient(_) and not whole.is_complete {
      Step { sort: :gap, amount, unit: none, label: "{size}, which has no price" }
    } else {
      Step {
        amount,
        unit: none,
        label: "{size}, at {words.cost(whole)} a {words.unit_of(item, none, false)}",
      }
    }
  )
  found
}

// What a count of one of the item's own measures comes to.
fn counting_steps(item: Item, count: Amount, written: LineUnit) -> List<Step> {
  claim are_figures(result, true_counting(item, count, written))

  :own(id) = written else return []
  own = item.measure(id)
  (amount, unit) = as_stated(item, count, written)
  label = "as 1 {own.name} = {words.own_size(item, own)}"
  [Step { amount, unit: :standard(unit), label }]
}

// A count of a measure is that many times its size. No trim is taken off, even if it's as bought.
fn as_stated(item: Item, amount: Amount, written: LineUnit) -> (Ratio, Unit) {
  claim item.has_unit(written)
  claim result.0.equals(true_as_stated(item, amount, written).0)
  claim result.1 == true_as_stated(item, amount, written).1

  match written {
    :standard(unit) => (amount.ratio(), unit)
    :own(id) => {
      size = item.measure(id).size
      (amount.ratio().times(size.amount.ratio()), size.unit)
    }
  }
}

// The conversion and the trim, for a line that needs them.
fn conversion_and_trim_steps(item: Item, used: Amount, written: LineUnit) -> List<Step> {
  claim are_figures(
    result,
    if lacks_conversion(item, Quantity { amount: used, unit: written }) {
      [Figure { amount: none, unit: none }]
    } else {
      true_conversion_and_trim(item, used, written)
    },
  )

  kinds = [item.kind_of(written), item.whole().unit.kind]
  if kinds[0] == kinds[1] {
    (amount, unit) = as_stated(item, used, written)
    return trimming_steps(item, written, amount, unit)
  }

  converted = costing.converted(item, used, written) else {
    label = "by {kinds[1].name}, as no conversion from {kinds[0].name} is stated"
    return [Step { sort: :gap, amount: none, unit: none, label }]
  }

  unit = small_unit(item.whole().unit)
  amount = converted.over(unit.in_base_units())
  prove unit.kind == kinds[1]
  stated = kinds.filter_map(kind => words.conversion(item.conversions(), kind)).join(" and ")
  [Step { amount, unit: :standard(unit), label: "by {kinds[1].name}, as {stated}" }]
    + trimming_steps(item, written, amount, unit)
}

fn trimming_steps(item: Item, written: LineUnit, amount: Ratio, unit: Unit) -> List<Step> {
  claim every meant: Fraction {
    if amount.equals(meant) { are_figures(result, before_trim(item, written, meant, unit)) }
  }

  :ingredient(bought) = item else return []
  if bought.trim == 0 or not costing.is_measured_after_trim(item, written) { return [] }
  label = "before {bought.trim}% is trimmed away"
  [Step { amount: amount.over(costing.usable_part(bought)), unit: :standard(unit), label }]
}
