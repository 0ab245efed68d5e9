// What the figures on an unfolded row have to be, in the terms of meaning.stet. None of this runs.
part of unfolding

// An open row has its steps, and then a row for each of its item's lines, and so on down.
spec fn is_row_for(
  kitchen: Kitchen,
  row: Row,
  line: Line,
  batches: Fraction?,
  open: Set<Text>,
) -> Bool {
  decreases kitchen.rank(line.item)

  item = kitchen.items.get(line.item) else return false
  if row.label != item.title() or not has_cost_of(kitchen, row.cost, line, batches) { return false }
  if not has_quantity_of(item, row.quantity, line.quantity, batches) { return false }
  if not open.has(row.id) { return row.children.size == 0 }

  first = row.children.size - item.lines().size
  first >= 0
    and is_working_of(item, row.children[..first], line.quantity, batches)
    and every at, inner in item.lines() {
      is_row_for(
        kitchen,
        row.children[first + at],
        inner,
        batches_below(kitchen, line, batches),
        open,
      )
    }
}

spec fn has_cost_of(kitchen: Kitchen, shown: Cost?, line: Line, batches: Fraction?) -> Bool {
  opaque

  cost = shown else return false
  scale = batches else return cost.known.top() == 0 and not cost.is_complete
  cost.known.equals(true_line_cost(kitchen, line).times(scale))
    and cost.is_complete == is_line_known(kitchen, line)
}

spec fn has_quantity_of(item: Item, text: Str, written: Quantity, batches: Fraction?) -> Bool {
  opaque

  (batches is some(scale) and scale.top == scale.bottom and text == words.quantity(item, written))
    or spells(item, text, product(true_amount(written.amount), batches), written.unit)
}

spec fn is_working_of(item: Item, rows: [Row], written: Quantity, batches: Fraction?) -> Bool {
  opaque

  figures = true_working(item, written)
  rows.size == figures.size
    and every at, row in rows { shows_figure(item, row, figures[at], batches) }
}

spec fn shows_figure(item: Item, row: Row, figure: Figure, batches: Fraction?) -> Bool {
  opaque

  row.cost is none and spells(item, row.quantity, product(figure.amount, batches), figure.unit)
}

spec fn spells(item: Item, text: Str, meant: Fraction?, unit: LineUnit?) -> Bool {
  opaque

  value = meant else return text == "?"
  any amount: Ratio {
    amount.equals(value) and text == words.amount_of(item, amount, unit)
  }
}

spec data Figure { amount: Fraction?, unit: LineUnit? }

// What a count of a measure comes to, the amount once it's converted, then before it's trimmed, and
// last as packs or batches.
spec fn true_working(item: Item, written: Quantity) -> [Figure] {
  unit = written.unit else return [Figure { amount: true_share(item, written), unit: none }]
  counted = true_counting(item, written.amount, unit)
  unknown = Figure { amount: none, unit: none }
  if lacks_conversion(item, written) { return counted + [unknown, unknown] }
  share = Figure { amount: true_share(item, written), unit: none }
  counted + true_conversion_and_trim(item, written.amount, unit) + [share]
}

spec fn true_counting(item: Item, count: Amount, written: LineUnit) -> [Figure] {
  if written is :standard(_) or not item.has_unit(written) { return [] }
  (amount, unit) = true_as_stated(item, count, written)
  [Figure { amount, unit: :standard(unit) }]
}

spec fn true_as_stated(item: Item, amount: Amount, written: LineUnit) -> (Fraction, Unit) {
  require item.has_unit(written)

  match written {
    :standard(unit) => (true_amount(amount), unit)
    :own(id) => {
      size = item.measures()[id].size
      (true_amount(amount).times(true_amount(size.amount)), size.unit)
    }
  }
}

spec fn true_conversion_and_trim(item: Item, used: Amount, written: LineUnit) -> [Figure] {
  require not lacks_conversion(item, Quantity { amount: used, unit: written })

  small = small_unit(item.whole().unit)
  (amount, unit) = true_as_stated(item, used, written)
  if unit.kind == small.kind { return before_trim(item, written, amount, unit) }

  converted = true_converted(item, used, written).over(true_unit(small))
  [Figure { amount: converted, unit: :standard(small) }]
    + before_trim(item, written, converted, small)
}

spec fn before_trim(item: Item, written: LineUnit, amount: Fraction, unit: Unit) -> [Figure] {
  :ingredient(bought) = item else return []
  if bought.trim == 0 or not has_trim_added(item, written) { return [] }
  untrimmed = amount.over(Fraction { top: 100 - bought.trim, bottom: 100 })
  [Figure { amount: untrimmed, unit: :standard(unit) }]
}

spec fn product(amount: Fraction?, scale: Fraction?) -> Fraction? { (try amount).times(try scale) }

spec fn are_figures(found: [Step], figures: [Figure]) -> Bool {
  found.size == figures.size and every at, step in found { is_figure(step, figures[at]) }
}

spec fn is_figure(step: Step, figure: Figure) -> Bool {
  step.unit == figure.unit and is_exactly(step.amount, figure.amount)
}

spec fn batches_below(kitchen: Kitchen, line: Line, batches: Fraction?) -> Fraction? {
  if not converts(kitchen, line) { return none }
  true_share(kitchen.items[line.item], line.quantity).times(try batches)
}

spec fn is_exactly(amount: Ratio?, meant: Fraction?) -> Bool {
  if amount is some(known) { meant is some(value) and known.equals(value) } else { meant is none }
}
