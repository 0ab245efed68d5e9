// Why a cost is complete just when there's no gap anywhere in it. None of this runs.
part of tracing

proof fn is_known_without_gaps(kitchen: Kitchen, recipe: Id) {
  require kitchen.items.has(recipe)
  claim is_fully_known(kitchen, recipe) == every id: Id {
    if kitchen.is_or_contains(recipe, id) { is_gapless(kitchen, id) }
  }

  decreases kitchen.rank(recipe)

  item = kitchen.items[recipe]
  promises.known_lines_are_known(kitchen, recipe, item.lines().size)
  gaps_match_what_is_lacking(kitchen, recipe)
  prove every line in item.lines() {
    is_fully_known(kitchen, line.item) == every id: Id {
      if kitchen.is_or_contains(line.item, id) { is_gapless(kitchen, id) }
    }
  } by {
    is_known_without_gaps(kitchen, line.item)
  }
}

spec fn is_gapless(kitchen: Kitchen, id: Id) -> Bool {
  every gap: Gap { not has_gap(kitchen, id, gap) }
}

proof fn gaps_match_what_is_lacking(kitchen: Kitchen, id: Id) {
  require kitchen.items.has(id)

  spec item = kitchen.items[id]
  claim is_gapless(kitchen, id)
    == (is_filled_in(item) and every line in item.lines() {
      not lacks_conversion(kitchen.items[line.item], line.quantity)
    })

  prove every line in item.lines() {
    if lacks_conversion(kitchen.items[line.item], line.quantity) {
      has_gap(kitchen, id, Gap { item: line.item, lack: :density })
        or has_gap(kitchen, id, Gap { item: line.item, lack: :piece_weight })
        or has_gap(kitchen, id, Gap { item: line.item, lack: :not_by_portion })
    }
  }
}
