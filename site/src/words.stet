// How money, amounts and units are written on the page.
import ./rules/costing { Cost }
import ./rules/items { Item, LineUnit, OwnMeasure, Quantity }
import ./rules/pricing { Price }
import ./rules/ratio { Ratio }
import ./rules/units { Conversions, Kind, UnitAmount, Unit }

pub fn money(dollars: Ratio) -> Text {
  plain = dollars.to_fixed(2)
  if plain == "0.00" and not dollars.is_zero() { "<$0.01" } else { "${with_commas(plain)}" }
}

pub fn price(dollars: Price) -> Text { money(pricing.exact(dollars)) }

// An incomplete cost is never written as if it were the whole of it.
pub fn cost(found: Cost) -> Text {
  claim found.is_complete or result == "$?" or result.ends_with("+")

  if found.is_complete { return money(found.known) }
  if found.known.is_below(Ratio(1, 100)) { "$?" } else { "{money(found.known)}+" }
}

// Three figures are as many as a kitchen scale deserves.
pub fn number(value: Ratio) -> Text {
  var places: Size = 0, shifted = value
  while not shifted.is_zero() and shifted.is_below(Ratio.whole(100)) {
    shifted = shifted.times(Ratio.whole(10))
    places += 1
  }

  var text = value.to_fixed(places)
  while text.has('.') and (text.ends_with("0") or text.ends_with(".")) {
    text.truncate(text.size - 1)
  }

  with_commas(text)
}

fn with_commas(plain: Str) -> Text {
  point = plain.find('.') else plain.size
  var text = ""
  for at, digit in plain.bytes {
    if 0 < at < point and (point - at) % 3 == 0 { text.push(',') }
    text.push(digit)
  }

  text
}

pub fn unit_amount(written: UnitAmount) -> Text {
  "{written.amount.text()} {unit_name(written.unit, is_plural(written.amount.ratio()))}"
}

pub fn quantity(item: Item, written: Quantity) -> Text {
  "{written.amount.text()} {unit_of(item, written.unit, is_plural(written.amount.ratio()))}"
}

// What's in one pack or batch.
pub fn whole(item: Item) -> Text {
  quantity(item, Quantity { amount: item.whole().amount, unit: :standard(item.whole().unit) })
}

// As in "bag of 5 lb", or "batch of 2 cups".
pub fn pack_or_batch(item: Item) -> Text { "{unit_of(item, none, false)} of {whole(item)}" }

// As in "4 g", or "50 g, as bought".
pub fn own_size(item: Item, own: OwnMeasure) -> Text {
  if item is :ingredient(_) and own.is_as_bought {
    "{unit_amount(own.size)}, as bought"
  } else {
    unit_amount(own.size)
  }
}

// What has been stated about the weight of a volume, or of a piece.
pub fn conversion(stated: Conversions, kind: Kind) -> Text? {
  match kind {
    :weight => none
    :volume => stated.density.map(it => "{unit_amount(it.volume)} = {unit_amount(it.weight)}")
    :count => stated.piece_weight.map(weight => "1 piece = {unit_amount(weight)}")
  }
}

// An amount that was worked out, and not typed.
pub fn amount_of(item: Item, amount: Ratio, unit: LineUnit?) -> Text {
  "{number(amount)} {unit_of(item, unit, is_plural(amount))}"
}

pub fn unit_of(item: Item, unit: LineUnit?, plural: Bool) -> Text {
  if unit is some(:own(id)) {
    own = item.measure(id)
    return if plural { own.plural_name() } else { own.name }
  }

  if unit is some(:standard(named)) {
    if named == :piece and item.is_dish() {
      return if plural { "portions" } else { "portion" }
    }

    return unit_name(named, plural)
  }

  match item {
    :ingredient(ingredient) => if plural { ingredient.pack.plural } else { ingredient.pack.name }
    :recipe(_) => if plural { "batches" } else { "batch" }
  }
}

pub fn per(item: Item, unit: Unit) -> Text { "per {unit_of(item, :standard(unit), false)}" }

fn unit_name(unit: Unit, plural: Bool) -> Text {
  if unit is :cup | :piece and plural { "{unit.label}s" } else { unit.label }
}

fn is_plural(amount: Ratio) -> Bool { Ratio.whole(1).is_below(amount) }
