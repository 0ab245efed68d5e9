// Why saving an item keeps the amounts in other recipes, and finds a loop just when a new line
// leads back to it. None of this runs.
part of kitchen

// The item has been put in, and the lines that had to be rewritten have been.
spec fn is_saved_in(before: Items, after: Items, id: Id, item: Item, kept: Set<Use>) -> Bool {
  identical(after.get(id), some(item))
    and (every other: Id { other == id or after.has(other) == before.has(other) })
    and every other, user in before {
      other == id or match before.get(id) {
        some(was) => is_spelled_out(other, user, after[other], id, was, item, kept)
        none => identical(after[other], user)
      }
    }
}

proof fn a_save_keeps_the_other_lines_sound(
  before: Kitchen,
  after: Items,
  id: Id,
  item: Item,
  kept: Set<Use>,
) {
  require is_saved_in(before.items, after, id, item, kept)
  claim has_same_links(before.items, after, id)
  claim every other, user in after { other == id or has_distinct_lines(user) }
  claim every other, user in after { other == id or has_its_measures(after, user) }
  claim (any line in item.lines() { line.item == id })
    or has_its_measures(after, item) == has_its_measures(before.items, item)

  prove every other, user in before.items {
    other == id or identical(after[other].measures(), user.measures())
  }

  prove every other, user in before.items {
    other == id or has_its_measures(after, after[other])
  } by {
    prove has_its_measures(before.items, user)
  }
}

proof fn a_save_keeps_amounts(before: Kitchen, after: Items, id: Id, item: Item, kept: Set<Use>) {
  require is_saved_in(before.items, after, id, item, kept)
  claim differ_only_in_lines(before.items, after, id)
  claim keeps_amounts(before.items, after, kept)
  claim (before.items.get(id) is some(was) and is_recounted(was, item))
    or every other: Id { other == id or after.get(other) == before.items.get(other) }

  was = before.items.get(id) else return
  prove every other, user in before.items {
    other == id
      or recipe_keeps_amounts(other, user.lines(), after[other].lines(), id, was, item, kept)
  } by {
    if other != id {
      a_save_keeps_amounts_in(other, user, after[other], id, was, item, kept)
    }
  }
}

proof fn a_save_keeps_amounts_in(
  user: Id,
  before: Item,
  after: Item,
  id: Id,
  was: Item,
  now: Item,
  kept: Set<Use>,
) {
  require is_spelled_out(user, before, after, id, was, now, kept)
  require every line in before.lines() { line.item != id or was.has_unit(line.quantity.unit) }
  claim recipe_keeps_amounts(user, before.lines(), after.lines(), id, was, now, kept)

  prove every line in before.lines() {
    if line.item == id and true_fate(was, now, line.quantity.unit) == :stays {
      line_keeps_amount(line.quantity, was, line.quantity, now)
    }
  } by {
    repacking.a_count_that_stays_keeps_its_amount(line.quantity, was, now)
  }
}

// Each item uses what it did, apart from the one that was saved.
spec fn has_same_links(before: Items, after: Items, saved: Id) -> Bool {
  every user: Id {
    every used: Id {
      user == saved or has_line_for(after, user, used) == has_line_for(before, user, used)
    }
  }
}

proof fn still_contains(before: Kitchen, after: Kitchen, user: Id, saved: Id) {
  require has_same_links(before.items, after.items, saved)
  claim if before.contains(user, saved) { after.contains(user, saved) }
  decreases before.rank(user)

  item = before.items.get(user) else return
  line =
    item.lines().first_where(it => it.item == saved or before.contains(it.item, saved)) else return
  still_contains(before, after, line.item, saved)
}

proof fn a_new_loop_needs_a_new_line(before: Kitchen, after: Items, saved: Id, chain: [Id]) {
  require has_same_links(before.items, after, saved) and after.has(saved) and is_loop(after, chain)
  claim leads_back(before, after[saved], saved)

  if not leads_back(before, after[saved], saved) {
    new_ranks_fall_along(before, after, saved, chain, chain.size - 1)
  }
}

// The item that's saved, and all that contain it, are lifted above the rest.
spec fn new_rank(kitchen: Kitchen, saved: Id, id: Id) -> Int {
  kitchen.rank(id)
    + if id == saved or kitchen.contains(id, saved) { kitchen.ranks.size + 1 } else { 0 }
}

proof fn new_ranks_fall_along(before: Kitchen, after: Items, saved: Id, chain: [Id], at: Int) {
  require has_same_links(before.items, after, saved) and after.has(saved)
  require not leads_back(before, after[saved], saved)
  require is_chain(after, chain) and 0 < at < chain.size
  claim new_rank(before, saved, chain[at]) < new_rank(before, saved, chain[0])

  prove has_line_for(after, chain[at - 1], chain[at])

  if at > 1 { new_ranks_fall_along(before, after, saved, chain, at - 1) }
}
