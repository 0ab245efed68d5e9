// The figures on one row of the raw purchases.
import ./costing { Cost }
import ./fraction { Fraction }
import ./items { Item }
import ./meaning { true_size, true_unit }
import ./ratio { Ratio }
import ./tracing { Need }
import ./units { Unit }

// The cost is that of what's used, and not of the whole packs.
pub data Order { untrimmed: Ratio, unit: Unit, packs: Ratio, cost: Cost }

pub fn order_for(item: Item, pack: Cost, need: Need) -> Order {
  spec needed = need.count.value()
  claim result.unit.kind == item.whole().unit.kind
  claim result.untrimmed.equals(needed.times(true_size(item.whole())).over(true_unit(result.unit)))
  claim result.cost.is_complete == (pack.is_complete and need.is_complete)
  claim every price: Fraction {
    if pack.known.equals(price) { result.cost.known.equals(price.times(needed)) }
  }

  // The cook never runs short, is never left with a whole pack, and can order what's listed.
  claim not result.packs.value().is_below(needed)
  claim result.packs.value().is_below(needed.plus(Fraction { top: 1, bottom: 1 }))
  claim result.packs.bottom() == 1 or needed.top > Int.max_value() * needed.bottom

  prove need.count.equals(needed)
  size = need.count.times(item.whole().in_base_units())
  var unit = item.whole().unit
  if size.is_below(unit.in_base_units()) { unit = units.small_unit(unit) }
  priced = pack.times(need.count)
  Order {
    untrimmed: size.over(unit.in_base_units()),
    unit,
    packs: need.count.times_rounded_up(1, 1).map(whole => Ratio.whole(whole)) else need.count,
    cost: Cost { ..priced, is_complete: priced.is_complete and need.is_complete },
  }
}
