// From the cost of a portion to a price for the menu.
import ./fraction { Fraction }
import ./ratio { Ratio }

const trillion = 1_000_000_000_000

pub type Dollars = Decimal(2)
pub type Price = Dollars where it >= 0

// The percent of the menu price that's left once the food is paid for.
pub type Margin = Int where 0 <= it <= 99

// A price is a whole number of steps, less `short`. Both are in cents.
pub table Rounding | label: Str       | step: Int | short: Int {
  cent             | "the cent"       | 1         | 0
  quarter          | "25 cents"       | 25        | 0
  half_dollar      | "50 cents"       | 50        | 0
  dollar           | "a whole dollar" | 100       | 0
  ninety_five      | "end in .95"     | 100       | 5
}

pub fn exact(price: Price) -> Ratio {
  claim result.equals(Fraction { top: price.units, bottom: 100 })

  Ratio(price.units, 100)
}

// What's left of the price, once the cost is paid, is at least the target's share of it.
spec fn leaves_margin(cents: Int, cost: Ratio, target: Int) -> Bool {
  left = cents * cost.bottom() - 100 * cost.top()
  100 * left >= target * cents * cost.bottom()
}

// The lowest price, in cents, that meets the target.
fn least_cents(cost: Ratio, target: Margin) -> Int? {
  claim if result is some(least) {
    least >= 0 and leaves_margin(least, cost, target) and not leaves_margin(least - 1, cost, target)
  }

  claim if result is none { not leaves_margin(Int.max_value(), cost, target) }
  claim if cost.top() <= trillion * cost.bottom() {
    result is some(least) and least <= 10_000 * trillion
  }

  cost.times_rounded_up(10_000, 100 - target)
}

// Returns none only if the price would be too large to hold.
pub fn suggested_price(cost: Ratio, target: Margin, rounding: Rounding) -> Price? {
  // It meets the target, it's rounded as was asked, and one step less would miss the target.
  claim if result is some(price) { leaves_margin(price.units, cost, target) }
  claim if result is some(price) { (price.units + rounding.short) % rounding.step == 0 }
  claim if result is some(price) { not leaves_margin(price.units - rounding.step, cost, target) }

  // Whatever the target, no plate is sold at a loss.
  claim if result is some(price) { price.units * cost.bottom() >= 100 * cost.top() }
  claim if cost.top() <= trillion * cost.bottom() { result is not none }

  least = try least_cents(cost, target)
  past_step = (least % rounding.step + rounding.short) % rounding.step
  Dollars.units(
    if past_step == 0 { least } else { try least.checked_add(rounding.step - past_step) }
  )
}

pub fn meets_target(price: Price, cost: Ratio, target: Margin) -> Bool {
  claim result == leaves_margin(price.units, cost, target)

  least_cents(cost, target) is some(least) and price.units >= least
}

pub type Percent = Decimal(1)

// What's left of the price, as a percent of it, rounded down to a tenth.
pub spec fn is_margin(shown: Percent, cents: Int, cost: Ratio) -> Bool {
  whole = cents * cost.bottom()
  left = whole - 100 * cost.top()
  shown.units * whole <= 1000 * left < (shown.units + 1) * whole
}

// A plate that's given away has none. Past a trillion dollars of cost, it may be too low to hold.
pub spec fn has_margin(cents: Int, cost: Ratio) -> Bool {
  cents > 0 and cost.top() <= trillion * cost.bottom()
}

// It's rounded down, so that a margin which just misses its target never reads as meeting it.
pub fn margin_at(price: Price, cost: Ratio) -> Percent? {
  claim if result is some(shown) { is_margin(shown, price.units, cost) }
  claim if has_margin(price.units, cost) { result is not none }
  claim if result is some(shown) {
    every target: Margin {
      (shown.units >= 10 * target) == leaves_margin(price.units, cost, target)
    }
  }

  if price == 0 { return none }
  Percent.units(1000 - (try cost.times_rounded_up(100_000, price.units)))
}
