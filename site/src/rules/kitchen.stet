// All of a cook's ingredients and recipes, kept so that no recipe can contain itself.
import ./holding { Inexact, Use }
import ./holding_meaning { is_same_input }
import ./items { Id, Item }
import ./repacking
import ./repacking_meaning {
  can_spell_out, differ_only_in_lines, is_recounted, is_spelled_out, keeps_amounts,
  line_keeps_amount, recipe_keeps_amounts, true_fate,
}
import ./swapping { Swap, WouldLoop }
import ./swapping_meaning { can_swap, is_swapped, keeps_every_input }

part kitchen_changes
part kitchen_swaps

pub type Items = Map<Id, Item>

// A loop lists the recipes on the way from one back to itself, with that one at both ends.
pub type Refusal = looped(List<Id>) | missing(Id) | repeated_line | missing_measure

// Whatever a recipe uses exists, and ranks below it. Ranks can't fall for ever, so there's no loop.
pub type Kitchen { pub readonly items: Items, ranks: Map<Id, Size> }
  claim every id, _ in @items { @ranks.has(id) }
  claim are_ranked(@items, @ranks) and are_in_order(@ranks)
  claim every _, item in @items { has_distinct_lines(item) }
  // No line counts a measure that its item doesn't have.
  claim every _, item in @items { has_its_measures(@items, item) }
  // Buying something in another pack or size, or changing one of its measures, never changes how
  // much of it goes into any recipe, unless the cook has chosen to keep the counts.
  claim every method except [put_keeping_counts] { keeps_amounts((old self).items, @items, Set()) }

spec fn are_ranked(items: Items, ranks: Map<Id, Size>) -> Bool {
  every id, rank in ranks {
    rank < ranks.size
      and items.get(id) is some(item)
      and every line in item.lines() { ranks.get(line.item) is some(lower) and lower < rank }
  }
}

// So a loop over the ranks comes to a recipe after all that it uses.
spec fn are_in_order(ranks: Map<Id, Size>) -> Bool {
  every at, id in ranks.keys() { ranks.get(id) == at }
}

spec fn has_distinct_lines(item: Item) -> Bool {
  every later in 0..item.lines().size {
    every earlier in 0..later { item.lines()[earlier].id != item.lines()[later].id }
  }
}

spec fn has_its_measures(items: Items, recipe: Item) -> Bool {
  every line in recipe.lines() {
    if line.quantity.unit is some(:own(id)) and items.get(line.item) is some(used) {
      used.measures().has(id)
    }
  }
}

pub spec fn Kitchen.rank(self, id: Id) -> Int { @ranks.get(id) else 0 }

pub spec fn has_line_for(items: Items, user: Id, used: Id) -> Bool {
  items.get(user) is some(item) and any line in item.lines() { line.item == used }
}

// The recipe has a line for the item, or for something that contains it.
pub spec fn Kitchen.contains(self, user: Id, used: Id) -> Bool {
  decreases @rank(user)
  claim if result { @items.has(used) and @rank(used) < @rank(user) }

  @items.get(user) is some(item)
    and any line in item.lines() { line.item == used or @contains(line.item, used) }
}

pub spec fn Kitchen.is_or_contains(self, user: Id, used: Id) -> Bool {
  @items.has(user) and (used == user or @contains(user, used))
}

// Each one in the chain has a line for the next.
pub spec fn is_chain(items: Items, chain: [Id]) -> Bool {
  every i in 1..chain.size { has_line_for(items, chain[i - 1], chain[i]) }
}

spec fn is_loop(items: Items, chain: [Id]) -> Bool {
  chain.size > 1 and is_chain(items, chain) and chain[0] == chain[chain.size - 1]
}

pub proof fn no_recipe_contains_itself(kitchen: Kitchen, chain: [Id]) {
  claim not is_loop(kitchen.items, chain)

  if is_loop(kitchen.items, chain) { ranks_fall_along(kitchen, chain, chain.size - 1) }
}

proof fn ranks_fall_along(kitchen: Kitchen, chain: [Id], at: Int) {
  require is_chain(kitchen.items, chain) and 0 < at < chain.size
  claim kitchen.rank(chain[at]) < kitchen.rank(chain[0])

  if at > 1 { ranks_fall_along(kitchen, chain, at - 1) }
}

pub fn Kitchen.empty() -> Kitchen { Kitchen { items: Map(), ranks: Map() } }

pub fn Kitchen.from_items(take items: Items) -> Kitchen {
  claim if succeeds { identical(result.items, items) }

  // Nothing is refused without cause.
  claim if fails :looped(chain) { is_loop(items, chain) }
  claim if fails :missing(id) {
    not items.has(id) and any user: Id { has_line_for(items, user, id) }
  }

  claim (fails :repeated_line) == any _, item in items { not has_distinct_lines(item) }
  claim if fails :missing_measure {
    (any _, item in items { not has_its_measures(items, item) })
      and every id: Id { not has_line_for(items, id, id) }
  }

  if items.any((_, item) => repeats_a_line(item)) { fail Refusal.repeated_line }
  var ranks = Map<Id, Size>()
  for id, item in items {
    if not ranks.has(id) { add_ranks(items, id, item, [id], edit ranks) }
  }

  prove every id, _ in items { ranks.has(id) }
  prove every id, item in items {
    every line in item.lines() { line.item != id }
  }

  if items.any((_, item) => counts_a_missing_measure(items, item)) { fail Refusal.missing_measure }
  Kitchen { items, ranks }
}

// Ranks an item after all that it uses. `path` is the recipes that led here, and ends with `id`.
fn add_ranks(items: Items, id: Id, item: Item, path: [Id], edit ranks: Map<Id, Size>)
    fails Refusal {
  proved require items.get(id) == item and path.last() == id and is_chain(items, path)
  proved require are_ranked(items, ranks) and every above in path { not ranks.has(above) }
  proved require are_in_order(ranks)
  claim are_ranked(items, ranks) and are_in_order(ranks)
  claim every other, _ in old ranks { ranks.has(other) }
  claim every above in path { above == id or not ranks.has(above) }
  claim if succeeds { ranks.has(id) }
  claim never fails :repeated_line
  claim never fails :missing_measure
  claim if fails :looped(chain) { is_loop(items, chain) }
  claim if fails :missing(used) {
    not items.has(used) and any user: Id { has_line_for(items, user, used) }
  }

  for at, line in item.lines() {
    invariant every above in path { not ranks.has(above) }
    invariant every done in item.lines()[..at] { ranks.has(done.item) }

    if ranks.has(line.item) { continue }
    used = items.get(line.item) else fail Refusal.missing(line.item)
    longer = path + [line.item]
    if path.find(line.item) is some(start) { fail Refusal.looped(longer[start..]) }
    add_ranks(items, line.item, used, longer, edit ranks)
  }

  ranks[id] = ranks.size
}

// Adds an item, or replaces the one that has this id. If that would change what a count of its pack
// or of a measure means, the lines that count it are rewritten as what they held.
pub fn Kitchen.put(edit self, id: Id, item: Item) { @put_keeping_counts(id, item, Set()) }

// The same, except that the lines in `kept` follow the new size of what they count.
pub fn Kitchen.put_keeping_counts(edit self, id: Id, item: Item, kept: Set<Use>) {
  claim if fails { identical(self, old self) } else { @items.get(id) == item }
  claim differ_only_in_lines(old @items, @items, id)
  claim keeps_amounts(old @items, @items, kept)
  claim ((old @items).get(id) is some(was) and is_recounted(was, item))
    or every other: Id { other == id or @items.get(other) == (old @items).get(other) }

  // A recipe is refused just when a line can't be used or told apart, and the reason is true.
  claim fails Inexact
    or (fails Refusal)
      == (not has_distinct_lines(item)
        or not has_its_measures(old @items, item)
        or any line in item.lines() { not (old self).can_use(id, line.item) })
  claim if fails :repeated_line { not has_distinct_lines(item) }
  claim if fails :looped(_) { leads_back(old self, item, id) }
  claim if fails :missing(used) {
    used != id and not (old @items).has(used) and any line in item.lines() { line.item == used }
  }

  claim if fails :missing_measure { not has_its_measures(old @items, item) }

  // Lines are rewritten just when they have to be, and only one that can't be refuses the change.
  claim if (old @items).get(id) is some(was) {
    (fails Inexact)
        == (any other, user in old @items { not can_spell_out(other, user, id, was, item, kept) })
      and (fails or every other, user in old @items {
        other == id
          or (@items.get(other) is some(rewritten)
            and is_spelled_out(other, user, rewritten, id, was, item, kept))
      })
  } else {
    never fails Inexact
  }

  var changed = @items
  if @items.get(id) is some(was) and repacking.outdates_any(was, item) {
    changed = repacking.spell_out(@items, id, was, item, kept)
  }

  changed[id] = item
  spec before = self
  proof a_save_keeps_the_other_lines_sound(before, changed, id, item, kept)
  proof a_save_keeps_amounts(before, changed, id, item, kept)
  prove every chain: List<Id> {
    if is_loop(changed, chain) { leads_back(before, item, id) }
  } by {
    a_new_loop_needs_a_new_line(before, changed, id, chain)
  }

  prove every user: Id {
    every used: Id {
      user == id or not has_line_for(changed, user, used) or changed.has(used)
    }
  }

  self = Kitchen.from_items(changed)
  prove has_its_measures(@items, item) and every line in item.lines() { line.item != id }
  prove every line in item.lines() { not before.contains(line.item, id) } by {
    still_contains(before, self, line.item, id)
  }
}

// A line for `used` would neither dangle nor close a loop.
spec fn Kitchen.can_use(self, user: Id, used: Id) -> Bool {
  @items.has(used) and used != user and not @contains(used, user)
}

spec fn leads_back(kitchen: Kitchen, item: Item, id: Id) -> Bool {
  any line in item.lines() { line.item == id or kitchen.contains(line.item, id) }
}

// Uses one item in place of another, in some recipes.
pub fn Kitchen.swap(edit self, swap: Swap) {
  require @items.has(swap.from) and @items.has(swap.to)
  spec was = (old @items)[swap.from]

  // It changes all of the old item's lines in those recipes and nothing else, or it changes
  // nothing.
  claim if fails { identical(self, old self) }
  claim every id: Id { @items.has(id) == (old @items).has(id) }
  claim fails or every id, item in old @items { is_swapped(swap, was, id, item, @items[id]) }

  // No line of any recipe puts in more or less than it did.
  claim keeps_every_input(old @items, @items)

  // It's refused just when a recipe is in the way, and it names one that is.
  claim never fails Refusal
  claim fails == any id, item in old @items {
    (old self).would_loop(swap, id) or not can_swap(swap, was, id, item)
  }

  claim if fails WouldLoop { recipe_name, .. } {
    any id, item in old @items {
      item.title() == recipe_name and (old self).would_loop(swap, id)
    }
  }

  claim if fails Inexact { recipe_name, .. } {
    any id, item in old @items {
      item.title() == recipe_name and not can_swap(swap, was, id, item)
    }
  }

  for id in @top_down(swap.to) {
    if swap.recipes.has(id) and @item(id).calls_for(swap.from) {
      fail WouldLoop { recipe_name: @item(id).title(), sauce_name: @item(swap.to).title() }
    }
  }

  changed = swapping.swap_lines(@items, swap, @item(swap.from))
  proof a_swap_keeps_amounts(self, changed, swap)
  proof a_swap_keeps_lines_sound(self, changed, swap)
  prove every chain: List<Id> { not is_loop(changed, chain) } by {
    a_swap_makes_no_loop(self, changed, swap, chain)
  }

  self = Kitchen.from_items(changed)
}

spec fn Kitchen.would_loop(self, swap: Swap, recipe: Id) -> Bool {
  swap.recipes.has(recipe)
    and has_line_for(@items, recipe, swap.from)
    and @is_or_contains(swap.to, recipe)
}

// Fails while any recipe uses the item.
pub fn Kitchen.remove(edit self, id: Id) {
  claim if fails { identical(self, old self) } else { not @items.has(id) }
  claim every other: Id { other == id or @items.get(other) == (old @items).get(other) }
  claim fails == any user: Id { has_line_for(old @items, user, id) }
  claim if fails { fails :missing(used) and used == id }

  var changed = @items
  _ = changed.swap_remove(id)
  prove every chain: List<Id> { not is_loop(changed, chain) } by {
    no_recipe_contains_itself(self, chain)
  }

  self = Kitchen.from_items(changed)
}

// For an id that came from this kitchen, as a line's does.
pub fn Kitchen.item(self, id: Str) -> read Item { @items.get(id) else panic("no item has this id") }

// Every recipe that the item ends up in, however many sauces lie between.
pub fn Kitchen.users_of(self, id: Str) -> Set<Id> {
  claim every user: Id { result.has(user) == @contains(user, id) }

  var users = Set<Id>()
  for candidate, _ in @ranks {
    invariant every user: Id {
      users.has(user) == (not _rest.has(user) and @contains(user, id))
    }

    if @item(candidate).lines().any(line => line.item == id or users.has(line.item)) {
      users.add(candidate)
    }
  }

  users
}

// These recipes, and every one that they end up in.
pub fn Kitchen.reached_from(self, recipes: Set<Id>) -> Set<Id> {
  claim every user: Id {
    result.has(user) == any id in recipes { @is_or_contains(user, id) }
  }

  var reached = Set<Id>()
  for candidate, _ in @ranks {
    invariant every user: Id {
      reached.has(user) == (not _rest.has(user) and any id in recipes { @is_or_contains(user, id) })
    }

    if recipes.has(candidate) or @item(candidate).lines().any(line => reached.has(line.item)) {
      reached.add(candidate)
    }
  }

  reached
}

// The item and everything that ends up in it. Each comes after all the recipes that use it.
pub fn Kitchen.top_down(self, id: Str) -> List<Id> {
  claim every used: Id { result.has(used) == @is_or_contains(id, used) }
  claim @is_top_down(result)

  var wanted = Set.of([Text(id)]), found = List<Id>()
  for rank, candidate in reverse @ranks.keys() {
    invariant every used: Id {
      found.has(used) == (@rank(used) >= rank and @is_or_contains(id, used))
    }

    invariant wanted.has(id) and every used in wanted { used == id or @contains(id, used) }
    invariant every user in found {
      every line in @items[user].lines() { wanted.has(line.item) }
    }

    invariant @is_top_down(found)

    proof is_in_by_way_of_a_user(self, id, candidate)
    if not wanted.has(candidate) { continue }
    spec already = wanted
    for at, line in @item(candidate).lines() {
      invariant every used in already { wanted.has(used) }
      invariant every done in @items[candidate].lines()[..at] { wanted.has(done.item) }

      proof is_in_by_way_of_a_user(self, id, line.item)
      wanted.add(line.item)
    }

    found.push(candidate)
  }

  found
}

pub spec fn Kitchen.is_top_down(self, ids: [Id]) -> Bool {
  every later in 0..ids.size {
    every earlier in 0..later { @rank(ids[earlier]) > @rank(ids[later]) }
  }
}

// `contains` takes the first step down from a recipe, and this takes the last.
pub proof fn is_in_by_way_of_a_user(kitchen: Kitchen, top: Id, used: Id) {
  claim kitchen.contains(top, used) == any user: Id {
    kitchen.is_or_contains(top, user) and has_line_for(kitchen.items, user, used)
  }

  decreases kitchen.rank(top)

  item = kitchen.items.get(top) else return
  prove every line in item.lines() {
    kitchen.contains(line.item, used) == any user: Id {
      kitchen.is_or_contains(line.item, user) and has_line_for(kitchen.items, user, used)
    }
  } by {
    is_in_by_way_of_a_user(kitchen, line.item, used)
  }
}

pub proof fn contains_what_it_contains(kitchen: Kitchen, top: Id, middle: Id, low: Id) {
  require kitchen.is_or_contains(top, middle) and kitchen.contains(middle, low)
  claim kitchen.contains(top, low)
  decreases kitchen.rank(top)

  if kitchen.items[top].lines().first_where(it => kitchen.is_or_contains(it.item, middle))
      is some(line) {
    contains_what_it_contains(kitchen, line.item, middle, low)
  }
}

pub proof fn ranks_differ(kitchen: Kitchen, a: Id, b: Id) {
  require kitchen.items.has(a) and kitchen.items.has(b)
  claim a == b or kitchen.rank(a) != kitchen.rank(b)
}

// A saved kitchen is ranked again as it's read, so not even a file can bring in a loop.
pub Kitchen is StandIn {
  rejection = "has a recipe that contains itself, repeats a line or uses something missing"

  fn stand_in(self) -> Items { @items }

  fn from_stand_in(take items: Items) -> Kitchen? {
    claim if result is some(kitchen) { identical(kitchen.items, items) }

    // A kitchen that was saved is never refused.
    claim every saved: Kitchen {
      if identical(saved.items, items) { result is not none }
    } by {
      prove every chain: List<Id> { not is_loop(saved.items, chain) } by {
        no_recipe_contains_itself(saved, chain)
      }
    }

    Kitchen.from_items(items) catch _ { none }
  }
}

fn repeats_a_line(item: Item) -> Bool {
  claim result == not has_distinct_lines(item)

  Set.of(item.lines().map(line => line.id)).size < item.lines().size
}

fn counts_a_missing_measure(items: Items, recipe: Item) -> Bool {
  claim result == not has_its_measures(items, recipe)

  recipe.lines().any(line => {
    items.get(line.item) is some(used) and not used.has_unit(line.quantity.unit)
  })
}
