// Traces a recipe down through all of its sauces.
import ./costing
import ./items { Id, Item, Line }
import ./kitchen { Kitchen }
import ./ratio { Ratio }
import ./units { Kind }

// A dish has no conversions, so one that's used by weight or volume is `not_by_portion`.
pub type Lack = price | density | piece_weight | lines | not_by_portion

pub data Gap { item: Id, lack: Lack }

// Every reason why a recipe's cost is incomplete, each given once.
pub fn gaps(kitchen: Kitchen, recipe: Id) -> Set<Gap> {
  var found = Set<Gap>()
  for id in kitchen.top_down(recipe) {
    item = kitchen.item(id)
    if item is :ingredient(bought) and bought.price is none {
      found.add(Gap { item: id, lack: :price })
    }

    if item is :recipe(made) and made.lines.is_empty() { found.add(Gap { item: id, lack: :lines }) }
    for line in item.lines() {
      for lack in missing_conversions(kitchen.item(line.item), line) {
        found.add(Gap { item: line.item, lack })
      }
    }
  }

  found
}

fn missing_conversions(used: Item, line: Line) -> List<Lack> {
  unit = line.quantity.unit else return []
  kinds = [unit.kind, used.whole().unit.kind]
  if kinds[0] == kinds[1] { return [] }
  if used.dish() is not none { return [:not_by_portion] }

  unweighed = kinds.filter(kind => used.conversions().grams_in_one(kind) is none)
  unweighed.map(kind => if kind == Kind.volume { Lack.density } else { Lack.piece_weight })
}

// A number of packs or batches. If it's incomplete, some use of the item couldn't be converted.
pub data Need { count: Ratio, is_complete: Bool = true }

// The packs of each raw ingredient that go into this many batches, by every route together.
pub fn purchases(kitchen: Kitchen, recipe: Id, batches: Ratio) -> Map<Id, Need> {
  var needs = Map<Id, Need>()
  needs[recipe] = Need { count: batches }
  for id in kitchen.top_down(recipe) {
    made = copy (needs.get(id) else panic("an item comes after a recipe that uses it"))
    for line in kitchen.item(id).lines() {
      edit need = needs.get_or_insert(line.item, Need { count: Ratio.whole(0) })
      share = costing.share_of(kitchen.item(line.item), line.quantity)
      if share is some(known) { need.count = need.count.plus(known.times(made.count)) }
      if share is none or not made.is_complete { need.is_complete = false }
    }
  }

  needs.retain((id, _) => kitchen.item(id) is :ingredient(_))
  needs
}
