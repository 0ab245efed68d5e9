// Traces a recipe down through all of its sauces.
import ./costing
import ./items { Id, Item, Line, Quantity }
import ./kitchen { Kitchen }
import ./meaning { is_filled_in, is_fully_known, lacks_conversion }
import ./promises
import ./ratio { Ratio }
import ./units { Kind }

part tracing_gaps

// A dish has no conversions, so one that's used by weight or volume is `not_by_portion`.
pub type Lack = price | density | piece_weight | lines | not_by_portion

pub data Gap { item: Id, lack: Lack }

// Every reason why a recipe's cost is incomplete, each given once.
pub fn gaps(kitchen: Kitchen, recipe: Id) -> Set<Gap> {
  claim every gap: Gap {
    result.has(gap) == any id: Id {
      kitchen.is_or_contains(recipe, id) and has_gap(kitchen, id, gap)
    }
  }

  claim if kitchen.items.has(recipe) { result.is_empty() == is_fully_known(kitchen, recipe) } by {
    is_known_without_gaps(kitchen, recipe)
  }

  var found = Set<Gap>()
  inside = kitchen.top_down(recipe)
  for at, id in inside {
    invariant every gap: Gap {
      found.has(gap) == any done in inside[..at] { has_gap(kitchen, done, gap) }
    }

    add_gaps(kitchen, id, edit found)
  }

  found
}

fn add_gaps(kitchen: Kitchen, id: Id, edit found: Set<Gap>) {
  claim every gap: Gap {
    found.has(gap) == ((old found).has(gap) or has_gap(kitchen, id, gap))
  }

  item = kitchen.item(id)
  if item is :ingredient(bought) and bought.price is none {
    found.add(Gap { item: id, lack: :price })
  }

  if item is :recipe(made) and made.lines.is_empty() { found.add(Gap { item: id, lack: :lines }) }
  spec before = found
  for at, line in item.lines() {
    invariant every gap: Gap {
      found.has(gap)
        == (before.has(gap) or any done in item.lines()[..at] { line_has_gap(kitchen, done, gap) })
    }

    found.extend(line_gaps(kitchen, line))
  }
}

fn line_gaps(kitchen: Kitchen, line: Line) -> List<Gap> {
  claim every gap: Gap { result.has(gap) == line_has_gap(kitchen, line, gap) }

  missing_conversions(kitchen.item(line.item), line).map(lack => Gap { item: line.item, lack })
}

fn missing_conversions(used: Item, line: Line) -> List<Lack> {
  claim every lack: Lack {
    result.has(lack) == stops_conversion(lack, used, line.quantity)
  }

  unit = line.quantity.unit else return []
  kinds = [unit.kind, used.whole().unit.kind]
  if kinds[0] == kinds[1] { return [] }
  if used.dish() is not none { return [:not_by_portion] }

  unweighed = kinds.filter(kind => used.conversions().grams_in_one(kind) is none)
  unweighed.map(kind => if kind == Kind.volume { Lack.density } else { Lack.piece_weight })
}

// The gap is in this item itself, or in one of its own lines.
spec fn has_gap(kitchen: Kitchen, id: Id, gap: Gap) -> Bool {
  item = kitchen.items.get(id) else return false
  (not is_filled_in(item) and gap == blank_in(id, item))
    or any line in item.lines() { line_has_gap(kitchen, line, gap) }
}

spec fn blank_in(id: Id, item: Item) -> Gap {
  Gap { item: id, lack: if item is :ingredient(_) { :price } else { :lines } }
}

spec fn line_has_gap(kitchen: Kitchen, line: Line, gap: Gap) -> Bool {
  opaque

  gap.item == line.item
    and kitchen.items.get(line.item) is some(used)
    and stops_conversion(gap.lack, used, line.quantity)
}

spec fn stops_conversion(lack: Lack, used: Item, quantity: Quantity) -> Bool {
  unit = quantity.unit else return false
  (from, to) = (unit.kind, used.whole().unit.kind)
  is_dish = used is :recipe(recipe) and recipe.role is :dish(_)
  from != to and match lack {
    :not_by_portion => is_dish
    :density =>
      not is_dish and (from == :volume or to == :volume) and used.conversions().density is none
    :piece_weight =>
      not is_dish and (from == :count or to == :count) and used.conversions().piece_weight is none
    :price | :lines => false
  }
}

// A number of packs or batches. If it's incomplete, some use of the item couldn't be converted.
pub data Need { count: Ratio, is_complete: Bool = true }

// The packs of each raw ingredient that go into this many batches, by every route together.
pub fn purchases(kitchen: Kitchen, recipe: Id, batches: Ratio) -> Map<Id, Need> {
  var needs = Map<Id, Need>()
  needs[recipe] = Need { count: batches }
  for id in kitchen.top_down(recipe) {
    made = copy (needs.get(id) else panic("an item comes after a recipe that uses it"))
    for line in kitchen.item(id).lines() {
      edit need = needs.get_or_insert(line.item, Need { count: Ratio.whole(0) })
      share = costing.share_of(kitchen.item(line.item), line.quantity)
      if share is some(known) { need.count = need.count.plus(known.times(made.count)) }
      if share is none or not made.is_complete { need.is_complete = false }
    }
  }

  needs.retain((id, _) => kitchen.item(id) is :ingredient(_))
  needs
}
