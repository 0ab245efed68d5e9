// Why a swap keeps every amount, and why the kitchen always accepts what it makes. None of this
// runs.
part of kitchen

spec fn is_swapped_in(before: Items, after: Items, swap: Swap) -> Bool {
  before.has(swap.from)
    and before.has(swap.to)
    and (every id: Id { after.has(id) == before.has(id) })
    and every id, item in before { is_swapped(swap, before[swap.from], id, item, after[id]) }
}

proof fn a_swap_keeps_amounts(before: Kitchen, after: Items, swap: Swap) {
  require is_swapped_in(before.items, after, swap)
  claim keeps_every_input(before.items, after)
  claim keeps_amounts(before.items, after, Set())

  prove every id, item in before.items { not is_recounted(item, after[id]) }
  prove every id, item in before.items {
    every at, line in item.lines() {
      written = after[id].lines()[at]
      before.items.has(line.item)
        and after.has(written.item)
        and is_same_input(
          line.quantity,
          before.items[line.item],
          written.quantity,
          after[written.item],
        )
    }
  }
}

proof fn a_swap_keeps_lines_sound(before: Kitchen, after: Items, swap: Swap) {
  require is_swapped_in(before.items, after, swap)
  claim every _, item in after { has_distinct_lines(item) }
  claim every _, item in after { has_its_measures(after, item) }
  claim every user: Id {
    every used: Id { not has_line_for(after, user, used) or after.has(used) }
  } by {
    a_link_is_old_or_swapped(before, after, swap, user, used)
  }

  prove every id, item in before.items { identical(after[id].measures(), item.measures()) }
  prove every id, item in before.items { has_its_measures(after, after[id]) } by {
    prove has_its_measures(before.items, item)
  }
}

proof fn a_link_is_old_or_swapped(before: Kitchen, after: Items, swap: Swap, user: Id, used: Id) {
  require is_swapped_in(before.items, after, swap)
  claim if has_line_for(after, user, used) {
    has_line_for(before.items, user, used)
      or (used == swap.to
        and swap.recipes.has(user)
        and has_line_for(before.items, user, swap.from))
  }

  claim if has_line_for(before.items, user, used) { after.has(used) }
}

proof fn a_swap_makes_no_loop(before: Kitchen, after: Items, swap: Swap, chain: [Id]) {
  require is_swapped_in(before.items, after, swap)
  require every id: Id { not before.would_loop(swap, id) }
  claim not is_loop(after, chain)

  if is_loop(after, chain) {
    swapped_ranks_fall_along(before, after, swap, chain, chain.size - 1)
  }
}

// The new item, and all that's in it, stay below the rest.
spec fn swapped_rank(kitchen: Kitchen, swap: Swap, id: Id) -> Int {
  kitchen.rank(id) + if kitchen.is_or_contains(swap.to, id) { 0 } else { kitchen.ranks.size + 1 }
}

proof fn swapped_ranks_fall_along(before: Kitchen, after: Items, swap: Swap, chain: [Id], at: Int) {
  require is_swapped_in(before.items, after, swap)
  require every id: Id { not before.would_loop(swap, id) }
  require is_chain(after, chain) and 0 < at < chain.size
  claim swapped_rank(before, swap, chain[at]) < swapped_rank(before, swap, chain[0])

  (user, used) = (chain[at - 1], chain[at])
  a_link_is_old_or_swapped(before, after, swap, user, used)
  is_in_by_way_of_a_user(before, swap.to, used)
  prove swapped_rank(before, swap, used) < swapped_rank(before, swap, user)

  if at > 1 { swapped_ranks_fall_along(before, after, swap, chain, at - 1) }
}
