// Why passing needs down from the top gives what meaning.stet works out from the bottom. Trading a
// recipe for its lines changes neither the dollars that are outstanding, nor the packs of any one
// ingredient. The recipes at or above a `level` have been traded. None of this runs.
part of tracing

spec type Tally = dollars | packs_of(Id)

spec fn worth_of_first_lines(kitchen: Kitchen, tally: Tally, id: Id, count: Int) -> Fraction {
  require kitchen.items.has(id) and 0 <= count <= kitchen.items[id].lines().size

  match tally {
    :dollars => cost_of_first_lines(kitchen, id, count)
    :packs_of(raw) => packs_in_first_lines(kitchen, id, raw, count)
  }
}

spec fn worth(kitchen: Kitchen, tally: Tally, id: Id) -> Fraction {
  require kitchen.items.has(id)

  worth_of_first_lines(kitchen, tally, id, kitchen.items[id].lines().size)
}

spec fn count_in(needs: Map<Id, Need>, id: Id) -> Fraction {
  if needs.get(id) is some(need) { need.count.value() } else { fraction.zero() }
}

spec fn part(kitchen: Kitchen, tally: Tally, needs: Map<Id, Need>, level: Int, id: Id) -> Fraction {
  if kitchen.items.has(id)
      and needs.has(id)
      and (is_bought(kitchen, id) or kitchen.rank(id) < level) {
    worth(kitchen, tally, id).times(count_in(needs, id))
  } else {
    fraction.zero()
  }
}

spec fn parts(kitchen: Kitchen, tally: Tally, needs: Map<Id, Need>, level: Int) -> [Fraction] {
  kitchen.items.keys().map(id => part(kitchen, tally, needs, level, id))
}

spec fn outstanding(kitchen: Kitchen, tally: Tally, needs: Map<Id, Need>, level: Int) -> Fraction {
  fraction.total(parts(kitchen, tally, needs, level))
}

spec fn place(kitchen: Kitchen, id: Id) -> Int {
  require kitchen.items.has(id)
  claim 0 <= result < kitchen.items.keys().size
  claim every at, other in kitchen.items.keys() { (other == id) == (at == result) }

  kitchen.items.position(id) else 0
}

spec fn accounts_for(
  kitchen: Kitchen,
  needs: Map<Id, Need>,
  level: Int,
  recipe: Id,
  batches: Fraction,
) -> Bool {
  opaque

  kitchen.items.has(recipe) and every tally: Tally {
    outstanding(kitchen, tally, needs, level).equals(worth(kitchen, tally, recipe).times(batches))
  }
}

spec fn keeps_worth(
  kitchen: Kitchen,
  before: Map<Id, Need>,
  after: Map<Id, Need>,
  level: Int,
) -> Bool {
  opaque

  every tally: Tally {
    outstanding(kitchen, tally, after, level).equals(outstanding(kitchen, tally, before, level + 1))
  }
}

spec fn has_passed_down(
  kitchen: Kitchen,
  start: Map<Id, Need>,
  now: Map<Id, Need>,
  id: Id,
  count: Int,
) -> Bool {
  opaque

  require kitchen.items.has(id) and 0 <= count <= kitchen.items[id].lines().size

  if is_bought(kitchen, id) { return identical(now, start) }
  every tally: Tally { is_passed_down(kitchen, tally, start, now, id, count) }
}

spec fn is_passed_down(
  kitchen: Kitchen,
  tally: Tally,
  start: Map<Id, Need>,
  now: Map<Id, Need>,
  id: Id,
  count: Int,
) -> Bool {
  require kitchen.items.has(id) and 0 <= count <= kitchen.items[id].lines().size

  passed = worth_of_first_lines(kitchen, tally, id, count).times(count_in(start, id))
  outstanding(kitchen, tally, now, kitchen.rank(id))
    .equals(outstanding(kitchen, tally, start, kitchen.rank(id)).plus(passed))
}

spec fn adds_line(
  kitchen: Kitchen,
  before: Map<Id, Need>,
  after: Map<Id, Need>,
  line: Line,
  batches: Fraction,
) -> Bool {
  opaque

  (was, now) = (count_in(before, line.item), count_in(after, line.item))
  after.has(line.item)
    and (every id: Id { id == line.item or identical(after.get(id), before.get(id)) })
    and if converts(kitchen, line) {
      now.equals(was.plus(true_share(kitchen.items[line.item], line.quantity).times(batches)))
    } else {
      now == was
    }
}

proof fn the_recipe_accounts_for_itself(kitchen: Kitchen, needs: Map<Id, Need>, recipe: Id) {
  require kitchen.items.has(recipe) and every id: Id { needs.has(id) == (id == recipe) }

  spec level = kitchen.rank(recipe) + 1
  claim accounts_for(kitchen, needs, level, recipe, count_in(needs, recipe))

  prove every tally: Tally {
    outstanding(kitchen, tally, needs, level).equals(part(kitchen, tally, needs, level, recipe))
  } by {
    fraction.total_of_one_part(parts(kitchen, tally, needs, level), place(kitchen, recipe))
  }
}

proof fn nothing_lies_between(
  kitchen: Kitchen,
  needs: Map<Id, Need>,
  high: Int,
  low: Int,
  recipe: Id,
  batches: Fraction,
) {
  require accounts_for(kitchen, needs, high, recipe, batches)
  require every id, _ in needs { (kitchen.rank(id) < high) == (kitchen.rank(id) < low) }
  claim accounts_for(kitchen, needs, low, recipe, batches)

  prove every tally: Tally {
    parts(kitchen, tally, needs, low) == parts(kitchen, tally, needs, high)
  }
}

proof fn still_accounts_for(
  kitchen: Kitchen,
  before: Map<Id, Need>,
  after: Map<Id, Need>,
  level: Int,
  recipe: Id,
  batches: Fraction,
) {
  require accounts_for(kitchen, before, level + 1, recipe, batches)
    and keeps_worth(kitchen, before, after, level)
  claim accounts_for(kitchen, after, level, recipe, batches)

  prove every tally: Tally {
    outstanding(kitchen, tally, after, level).equals(worth(kitchen, tally, recipe).times(batches))
  } by {
    fraction.both_equal(
      outstanding(kitchen, tally, before, level + 1),
      outstanding(kitchen, tally, after, level),
      worth(kitchen, tally, recipe).times(batches),
    )
  }
}

proof fn passing_starts(kitchen: Kitchen, needs: Map<Id, Need>, id: Id) {
  require kitchen.items.has(id)
  claim has_passed_down(kitchen, needs, needs, id, 0)
}

proof fn a_line_passes_down(
  kitchen: Kitchen,
  start: Map<Id, Need>,
  before: Map<Id, Need>,
  after: Map<Id, Need>,
  id: Id,
  at: Int,
) {
  require kitchen.items.has(id) and 0 <= at < kitchen.items[id].lines().size
  require has_passed_down(kitchen, start, before, id, at)
  require adds_line(kitchen, before, after, kitchen.items[id].lines()[at], count_in(start, id))
  claim has_passed_down(kitchen, start, after, id, at + 1)

  (line, level, batches) = (kitchen.items[id].lines()[at], kitchen.rank(id), count_in(start, id))
  prove every tally: Tally { is_passed_down(kitchen, tally, start, after, id, at + 1) } by {
    a_line_adds_its_worth(kitchen, tally, before, after, level, line, batches)
    prove is_passed_down(kitchen, tally, start, before, id, at)
    prove worth_of_first_lines(kitchen, tally, id, at + 1)
      == worth_of_first_lines(kitchen, tally, id, at).plus(line_worth(kitchen, tally, line))
    fraction.like_terms_gather(
      outstanding(kitchen, tally, before, level),
      outstanding(kitchen, tally, after, level),
      outstanding(kitchen, tally, start, level),
      worth_of_first_lines(kitchen, tally, id, at),
      line_worth(kitchen, tally, line),
      batches,
    )
  }
}

spec fn line_worth(kitchen: Kitchen, tally: Tally, line: Line) -> Fraction {
  if not converts(kitchen, line) { return fraction.zero() }
  worth(kitchen, tally, line.item).times(true_share(kitchen.items[line.item], line.quantity))
}

proof fn a_line_adds_its_worth(
  kitchen: Kitchen,
  tally: Tally,
  before: Map<Id, Need>,
  after: Map<Id, Need>,
  level: Int,
  line: Line,
  batches: Fraction,
) {
  require kitchen.items.has(line.item) and kitchen.rank(line.item) < level
  require adds_line(kitchen, before, after, line, batches)

  spec more = line_worth(kitchen, tally, line).times(batches)
  claim outstanding(kitchen, tally, after, level)
    .equals(outstanding(kitchen, tally, before, level).plus(more))

  if converts(kitchen, line) {
    fraction.factor_spreads(
      count_in(after, line.item),
      count_in(before, line.item),
      true_share(kitchen.items[line.item], line.quantity),
      batches,
      worth(kitchen, tally, line.item),
    )
    fraction.same_sum(
      worth(kitchen, tally, line.item).times(count_in(before, line.item)),
      more,
      part(kitchen, tally, after, level, line.item),
      part(kitchen, tally, before, level, line.item),
      more,
    )
  }

  prove part(kitchen, tally, after, level, line.item)
    .equals(part(kitchen, tally, before, level, line.item).plus(more))
  fraction.total_grows_with_a_part(
    parts(kitchen, tally, before, level),
    parts(kitchen, tally, after, level),
    place(kitchen, line.item),
    more,
  )
}

proof fn passing_ends(kitchen: Kitchen, start: Map<Id, Need>, end: Map<Id, Need>, id: Id) {
  require kitchen.items.has(id) and start.has(id)
  require has_passed_down(kitchen, start, end, id, kitchen.items[id].lines().size)

  spec level = kitchen.rank(id)
  claim keeps_worth(kitchen, start, end, level)

  if is_bought(kitchen, id) {
    prove every other, _ in kitchen.items { other == id or kitchen.rank(other) != level } by {
      ranks_differ(kitchen, id, other)
    }

    prove every tally: Tally {
      parts(kitchen, tally, end, level) == parts(kitchen, tally, start, level + 1)
    }

    return
  }

  prove every other, _ in kitchen.items { other == id or kitchen.rank(other) != level } by {
    ranks_differ(kitchen, id, other)
  }

  prove every tally: Tally {
    outstanding(kitchen, tally, end, level).equals(outstanding(kitchen, tally, start, level + 1))
  } by {
    traded = worth(kitchen, tally, id).times(count_in(start, id))
    prove is_passed_down(kitchen, tally, start, end, id, kitchen.items[id].lines().size)
    fraction.total_grows_with_a_part(
      parts(kitchen, tally, start, level),
      parts(kitchen, tally, start, level + 1),
      place(kitchen, id),
      traded,
    )
    fraction.both_equal(
      outstanding(kitchen, tally, start, level).plus(traded),
      outstanding(kitchen, tally, end, level),
      outstanding(kitchen, tally, start, level + 1),
    )
  }
}

proof fn what_is_bought_is_all_that_is_left(
  kitchen: Kitchen,
  recipe: Id,
  batches: Fraction,
  all: Map<Id, Need>,
  bought: Map<Id, Need>,
) {
  require kitchen.items.has(recipe) and accounts_for(kitchen, all, 0, recipe, batches)
  require every id: Id {
    identical(bought.get(id), if is_bought(kitchen, id) { all.get(id) } else { none })
  }

  claim every id, need in bought {
    need.count.equals(true_packs(kitchen, recipe, id).times(batches))
  } by {
    only_it_is_worth_its_packs(kitchen, recipe, batches, all, id)
  }

  claim bill(kitchen, bought).equals(true_cost(kitchen, recipe).times(batches))

  prove every id: Id {
    charge(kitchen, bought, id) == part(kitchen, :dollars, all, 0, id)
  }

  prove kitchen.items.keys().map(id => charge(kitchen, bought, id))
    == parts(kitchen, :dollars, all, 0)
  prove outstanding(kitchen, :dollars, all, 0)
    .equals(worth(kitchen, :dollars, recipe).times(batches))
}

proof fn only_it_is_worth_its_packs(
  kitchen: Kitchen,
  recipe: Id,
  batches: Fraction,
  needs: Map<Id, Need>,
  raw: Id,
) {
  require kitchen.items.has(recipe) and accounts_for(kitchen, needs, 0, recipe, batches)
  require is_bought(kitchen, raw) and needs.has(raw)
  claim count_in(needs, raw).equals(true_packs(kitchen, recipe, raw).times(batches))

  tally = Tally.packs_of(raw)
  prove every id: Id { id == raw or part(kitchen, tally, needs, 0, id).top == 0 }
  prove part(kitchen, tally, needs, 0, raw) == count_in(needs, raw)
  fraction.total_of_one_part(parts(kitchen, tally, needs, 0), place(kitchen, raw))
  fraction.both_equal(
    outstanding(kitchen, tally, needs, 0),
    count_in(needs, raw),
    worth(kitchen, tally, recipe).times(batches),
  )
}

spec fn is_doubted(needs: Map<Id, Need>, id: Id) -> Bool {
  needs.get(id) is some(need) and not need.is_complete
}

spec fn casts_doubt(kitchen: Kitchen, lines: [Line], is_user_doubted: Bool, used: Id) -> Bool {
  any line in lines {
    line.item == used and (is_user_doubted or not converts(kitchen, line))
  }
}

spec fn passes_doubt(kitchen: Kitchen, recipe: Id, user: Id, used: Id) -> Bool {
  kitchen.items.get(user) is some(item)
    and casts_doubt(kitchen, item.lines(), is_in_doubt(kitchen, recipe, user), used)
}

proof fn doubt_comes_from_a_user(kitchen: Kitchen, recipe: Id, used: Id) {
  claim is_in_doubt(kitchen, recipe, used) == any user: Id {
    kitchen.is_or_contains(recipe, user) and passes_doubt(kitchen, recipe, user, used)
  }

  prove every top: Id {
    kitchen.contains(top, used) == any user: Id {
      kitchen.is_or_contains(top, user) and has_line_for(kitchen.items, user, used)
    }
  } by {
    is_in_by_way_of_a_user(kitchen, top, used)
  }

  prove every middle: Id {
    every low: Id {
      if kitchen.is_or_contains(recipe, middle) and kitchen.contains(middle, low) {
        kitchen.contains(recipe, low)
      }
    }
  } by {
    contains_what_it_contains(kitchen, recipe, middle, low)
  }
}
