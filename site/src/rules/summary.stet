// The figures at the foot of a card.
import ./amount { Amount }
import ./costing { Cost }
import ./fraction { Fraction }
import ./items { Dish, Item, Quantity }
import ./meaning { true_share }
import ./pricing { Percent, Price }
import ./ratio { Ratio }
import ./units { Unit }

// How the price on the menu stands against the target.
pub type Standing = incomplete | unpriced | on_target | under_target

pub data DishSummary {
  portion: Cost,
  suggested: Price? = none,
  margin: Percent? = none,
  standing: Standing,
}

pub fn summarize(dish: Dish, batch: Cost) -> DishSummary {
  claim result.portion.known.equals(batch.known.value()
    .times(Fraction { top: 1, bottom: dish.portions }))
  claim result.portion.is_complete == batch.is_complete
  claim if batch.is_complete {
    result.suggested
      == pricing.suggested_price(result.portion.known, dish.target_margin, dish.rounding)
  }

  claim (result.standing == :on_target)
    == (batch.is_complete
      and dish.menu_price is some(price)
      and pricing.meets_target(price, result.portion.known, dish.target_margin))

  claim (result.standing == :under_target)
    == (batch.is_complete
      and dish.menu_price is some(price)
      and not pricing.meets_target(price, result.portion.known, dish.target_margin))
  claim (result.standing == :unpriced) == (batch.is_complete and dish.menu_price is none)

  // The margin is that of the menu price, on one portion.
  claim if result.margin is some(shown) {
    dish.menu_price is some(price) and pricing.is_margin(shown, price.units, result.portion.known)
  }

  claim if batch.is_complete
      and dish.menu_price is some(price)
      and pricing.has_margin(price.units, result.portion.known) {
    result.margin is not none
  }

  // The margin never contradicts the badge beside it.
  claim if result.margin is some(shown) {
    result.standing
      == if shown.units >= 10 * dish.target_margin {
        Standing.on_target
      } else {
        Standing.under_target
      }
  }

  // Part of a cost would make any price look better than it is.
  claim if not batch.is_complete {
    result.suggested is none and result.margin is none and result.standing == :incomplete
  }

  portion = batch.times(Ratio(1, dish.portions))
  if not portion.is_complete { return DishSummary { portion, standing: :incomplete } }

  suggested = pricing.suggested_price(portion.known, dish.target_margin, dish.rounding)
  price = dish.menu_price else return DishSummary { portion, suggested, standing: :unpriced }
  margin = pricing.margin_at(price, portion.known)
  is_met = pricing.meets_target(price, portion.known, dish.target_margin)
  DishSummary {
    portion,
    suggested,
    margin,
    standing: if is_met { :on_target } else { :under_target },
  }
}

// What one handy unit of the item costs, once it's ready to use.
pub fn unit_cost(item: Item, whole: Cost) -> (Cost, Unit) {
  claim result.1.kind == item.whole().unit.kind and result.0.is_complete == whole.is_complete
  claim every cost: Fraction {
    if whole.known.equals(cost) {
      result.0.known.equals(cost.times(true_share(item, one_of(result.1))))
    }
  }

  unit = handy_unit(item.whole().unit)
  share = costing.share_of(item, Quantity { amount: Amount { top: 1 }, unit: :standard(unit) })
    else panic("units of one kind always convert")
  (whole.times(share), unit)
}

spec fn one_of(unit: Unit) -> Quantity {
  Quantity { amount: Amount { top: 1 }, unit: :standard(unit) }
}

table handy_unit(unit: Unit) -> Unit {
  :g or :kg        => :kg
  :oz or :lb       => :lb
  :ml or :liter    => :liter
  :piece or :dozen => :piece
  else             => :cup
}
