// What has to become of the lines for an item, when its pack or one of its measures changes. None
// of this runs, and repacking.stet and Kitchen.put are proved to agree with it.
import ./holding { Use, spelled_out }
import ./holding_meaning {
  can_convert, equals_old_measures, equals_old_packs, is_same_but_for_lines, part_kept,
  says_what_it_held,
}
import ./items { Id, Ingredient, Item, Line, LineUnit, OwnMeasure, Quantity }
import ./kitchen { Items }
import ./meaning { true_conversion, true_size }
import ./repacking { Fate }

// What saving an item does to the lines that have it in this unit.
pub spec fn true_fate(was: Item, now: Item, unit: LineUnit?) -> Fate {
  match unit {
    some(:standard(_)) => :stays
    some(:own(id)) => match (was.measures().get(id), now.measures().get(id)) {
      (some(_), none) => :rewritten
      (some(before), some(after)) if not is_same_measure(before, after) => :asked
      else => :stays
    }
    none => {
      (:ingredient(before), :ingredient(after)) = (was, now) else return :stays
      if not pack_holds_another_amount(before, after) { return :stays }
      if after.pack == before.pack { :asked } else { :rewritten }
    }
  }
}

// It's another size of the same pack, or it's another kind of pack that holds another amount,
// either as it comes or once it's trimmed. Whether its counts are then rewritten is `true_fate`'s
// to say.
pub spec fn pack_holds_another_amount(was: Ingredient, now: Ingredient) -> Bool {
  if now.pack == was.pack { not has_same_size(was, now) } else { not holds_the_same(was, now) }
}

// Both as it comes, and once it's trimmed.
pub spec fn holds_the_same(was: Ingredient, now: Ingredient) -> Bool {
  opaque

  kind = was.contents.unit.kind
  can_convert(now, kind)
    and true_conversion(now.conversions, now.contents, kind).equals(true_size(was.contents))
    and part_kept(now, kind) == part_kept(was, kind)
}

// As it comes, whatever the trim. The old conversions count only if the new ones can't tell.
pub spec fn has_same_size(was: Ingredient, now: Ingredient) -> Bool {
  opaque

  claim if now.contents == was.contents { result }

  (from, to) = (now.contents.unit.kind, was.contents.unit.kind)
  stated = if can_convert(now, to) { now.conversions } else { was.conversions }
  (from == to or (stated.can_weigh(from) and stated.can_weigh(to)))
    and true_conversion(stated, now.contents, to).equals(true_size(was.contents))
}

// Whatever it's called, and in any unit of the same kind.
pub spec fn is_same_measure(was: OwnMeasure, now: OwnMeasure) -> Bool {
  now.is_as_bought == was.is_as_bought
    and now.size.unit.kind == was.size.unit.kind
    and true_size(now.size).equals(true_size(was.size))
}

pub spec fn is_questioned(items: Items, use: Use, id: Id, was: Item, now: Item) -> Bool {
  items.get(use.recipe) is some(recipe)
    and recipe.lines().has(use.line)
    and use.line.item == id
    and true_fate(was, now, use.line.quantity.unit) == :asked
}

// An answer counts only for a line that it was asked about.
pub spec fn is_rewritten(use: Use, id: Id, was: Item, now: Item, kept: Set<Use>) -> Bool {
  use.line.item == id and match true_fate(was, now, use.line.quantity.unit) {
    :stays => false
    :asked => not kept.has(use)
    :rewritten => true
  }
}

pub spec fn can_spell_out(
  user: Id,
  item: Item,
  id: Id,
  was: Item,
  now: Item,
  kept: Set<Use>,
) -> Bool {
  every line in item.lines() {
    if is_rewritten(Use { recipe: user, line }, id, was, now, kept) {
      spelled_out(line.quantity, was) is not none
    }
  }
}

pub spec fn is_spelled_out(
  user: Id,
  before: Item,
  after: Item,
  id: Id,
  was: Item,
  now: Item,
  kept: Set<Use>,
) -> Bool {
  is_same_but_for_lines(before, after)
    and after.lines().size == before.lines().size
    and every at, line in before.lines() {
      written = after.lines()[at]
      if is_rewritten(Use { recipe: user, line }, id, was, now, kept) {
        written.id == line.id
          and written.item == id
          and says_what_it_held(line.quantity, was, written.quantity)
      } else {
        written == line
      }
    }
}

// Apart from the item that was saved, that is.
pub spec fn differ_only_in_lines(before: Items, after: Items, saved: Id) -> Bool {
  every id: Id {
    id == saved or match (before.get(id), after.get(id)) {
      (some(was), some(now)) => is_same_but_for_lines(was, now)
      (none, none) => true
      else => false
    }
  }
}

// If something has come to be counted in another way, every line has as much as it had, unless its
// count was kept.
pub spec fn keeps_amounts(before: Items, after: Items, kept: Set<Use>) -> Bool {
  every id, was in before {
    if after.get(id) is some(now) and is_recounted(was, now) {
      every user, recipe in before {
        user == id
          or (after.get(user) is some(changed)
            and recipe_keeps_amounts(user, recipe.lines(), changed.lines(), id, was, now, kept))
      }
    }
  }
}

// The same, for one recipe's lines and one item.
pub spec fn recipe_keeps_amounts(
  recipe: Id,
  before: [Line],
  after: [Line],
  id: Id,
  was: Item,
  now: Item,
  kept: Set<Use>,
) -> Bool {
  after.size == before.size and every at, line in before {
    if line.item != id {
      after[at] == line
    } else {
      after[at].id == line.id
        and after[at].item == id
        and (line_keeps_amount(line.quantity, was, after[at].quantity, now)
          or (after[at] == line and kept.has(Use { recipe, line })))
    }
  }
}

// A count of a pack or a measure that has changed puts in as much as it did. Any other line is as
// it was written.
pub spec fn line_keeps_amount(before: Quantity, was: Item, after: Quantity, now: Item) -> Bool {
  if before.unit is some(:own(id))
      and was.measures().get(id) is some(own)
      and now.measures().get(id) != own {
    equals_old_measures(before.amount, own, was, after, now)
  } else if before.unit is none
      and was is :ingredient(bought)
      and now is :ingredient(rebought)
      and is_another_pack(bought, rebought) {
    equals_old_packs(before.amount, bought, after, rebought)
  } else {
    after == before
  }
}

// It comes in another pack or size, or one of its measures has gone or has changed in any way.
pub spec fn is_recounted(was: Item, now: Item) -> Bool {
  is_repacked(was, now) or any id, own in was.measures() { now.measures().get(id) != own }
}

spec fn is_repacked(before: Item, after: Item) -> Bool {
  before is :ingredient(was) and after is :ingredient(now) and is_another_pack(was, now)
}

// It's another kind of pack, or another size.
spec fn is_another_pack(was: Ingredient, now: Ingredient) -> Bool {
  now.pack != was.pack or not has_same_size(was, now)
}
