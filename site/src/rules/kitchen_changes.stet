// Why Kitchen.put finds a loop just when a new line leads back to its recipe. None of this runs.
part of kitchen

// Each item uses what it did, apart from the one that was saved.
spec fn has_same_links(before: Items, after: Items, saved: Id) -> Bool {
  every user: Id {
    every used: Id {
      user == saved or has_line_for(after, user, used) == has_line_for(before, user, used)
    }
  }
}

proof fn still_contains(before: Kitchen, after: Kitchen, user: Id, saved: Id) {
  require has_same_links(before.items, after.items, saved)
  claim if before.contains(user, saved) { after.contains(user, saved) }
  decreases before.rank(user)

  item = before.items.get(user) else return
  line =
    item.lines().first_where(it => it.item == saved or before.contains(it.item, saved)) else return
  still_contains(before, after, line.item, saved)
}

proof fn a_new_loop_needs_a_new_line(before: Kitchen, after: Items, saved: Id, chain: [Id]) {
  require has_same_links(before.items, after, saved) and after.has(saved) and is_loop(after, chain)
  claim leads_back(before, after[saved], saved)

  if not leads_back(before, after[saved], saved) {
    new_ranks_fall_along(before, after, saved, chain, chain.size - 1)
  }
}

// The item that's saved, and all that contain it, are lifted above the rest.
spec fn new_rank(kitchen: Kitchen, saved: Id, id: Id) -> Int {
  kitchen.rank(id)
    + if id == saved or kitchen.contains(id, saved) { kitchen.ranks.size + 1 } else { 0 }
}

proof fn new_ranks_fall_along(before: Kitchen, after: Items, saved: Id, chain: [Id], at: Int) {
  require has_same_links(before.items, after, saved) and after.has(saved)
  require not leads_back(before, after[saved], saved)
  require is_chain(after, chain) and 0 < at < chain.size
  claim new_rank(before, saved, chain[at]) < new_rank(before, saved, chain[0])

  prove has_line_for(after, chain[at - 1], chain[at])

  if at > 1 { new_ranks_fall_along(before, after, saved, chain, at - 1) }
}
