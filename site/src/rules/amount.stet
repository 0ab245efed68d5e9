// An amount as a cook writes it: 2, 0.75, 1/3, 1 1/2 or 1½.
import json { Json }
import ./meaning { true_amount }
import ./ratio { Ratio }

type Positive = Int where 1 <= it <= 1_000_000_000_000

// A decimal keeps its power of ten, so that it's written back as a decimal and not as a fraction.
pub data Amount { top: Positive, bottom: Positive = 1 }
pub Amount is Json

const max_digits = 6

const glyphs: [(Str, Int, Int)] = [
  ("½", 1, 2), ("⅓", 1, 3), ("⅔", 2, 3), ("¼", 1, 4), ("¾", 3, 4),
  ("⅛", 1, 8), ("⅜", 3, 8), ("⅝", 5, 8), ("⅞", 7, 8),
]

pub fn Amount.ratio(self) -> Ratio {
  claim result.top() > 0 and result.equals(true_amount(self))

  Ratio(@top, @bottom)
}

// An amount that was worked out, as a decimal if it can be one, and otherwise as a fraction.
// Returns none if a cook couldn't type it, since a form that showed it couldn't then be saved.
pub fn Amount.exactly(value: Ratio) -> Amount? {
  claim if result is some(amount) { value.equals(true_amount(amount)) }

  (top, bottom) = try value.top_and_bottom()
  fraction = try amount_of(top, bottom)
  amount = fraction.as_decimal() else fraction
  if Amount.parse(amount.text()) == amount { amount } else { none }
}

fn Amount.as_decimal(self) -> Amount? {
  claim if result is some(decimal) { true_amount(decimal).equals(true_amount(self)) }

  for places in 0..=max_digits {
    bottom = Int(10).pow(places)
    if bottom % @bottom == 0 { return amount_of(@top * (bottom / @bottom), bottom) }
  }

  none
}

// Returns none for anything but an amount above zero.
pub fn Amount.parse(typed: Str) -> Amount? {
  var text: Text = typed
  for (glyph, top, bottom) in glyphs { text = text.replace(glyph, " {top}/{bottom} ") }

  match text.words().list() {
    [only] => if only.has('/') { parse_mixed("0", only) } else { parse_decimal(only) }
    [whole, fraction] => parse_mixed(whole, fraction)
    else => none
  }
}

fn parse_mixed(whole: Str, fraction: Str) -> Amount? {
  (above, some(below)) = fraction.cut('/') else return none
  bottom = try parse_whole(below)
  amount_of((try parse_whole(whole)) * bottom + (try parse_whole(above)), bottom)
}

fn parse_decimal(text: Str) -> Amount? {
  (whole, after_mark) = if text.has(',') { text.cut(',') } else { text.cut('.') }
  decimals = after_mark else return amount_of(try parse_whole(whole), 1)

  // 1,500 is one and a half to some cooks, and a thousand times that to others.
  if text.has(',') and decimals.size == 3 { return none }
  fraction = try parse_whole(decimals)
  bottom = Int(10).pow(decimals.size)
  units = if whole.is_empty() { 0 } else { try parse_whole(whole) }
  amount_of(units * bottom + fraction, bottom)
}

fn parse_whole(text: Str) -> Int? {
  if text.size > max_digits { return none }
  Int(try text.parse_digits(10))
}

fn amount_of(top: Int, bottom: Int) -> Amount? {
  Amount { top: try Positive.of(top), bottom: try Positive.of(bottom) }
}

pub fn Amount.text(self) -> Text {
  (whole, rest) = (@top / @bottom, @top % @bottom)
  if rest == 0 { return "{whole}" }

  for places in 1..=max_digits {
    if @bottom == Int(10).pow(places) { return "{whole}.{rest.zero_pad(places)}" }
  }

  lead = if whole == 0 { "" } else { "{whole}" }
  for (glyph, top, bottom) in glyphs {
    if rest * bottom == top * @bottom { return "{lead}{glyph}" }
  }

  "{lead} {rest}/{@bottom}".trim()
}
