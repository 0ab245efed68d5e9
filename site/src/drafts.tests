import ./rules/examples
import ./sample

test "a form that's saved untouched changes nothing" {
  bistro = sample.bistro()
  for id, item in bistro.items { expect ItemDraft.from(item).finish(bistro, id, item) == item }
}

test "a mistake names its field" {
  (bistro, item) = (sample.bistro(), new_ingredient(" BUTTER "))
  var draft = ItemDraft.from(item)
  expect draft.finish(bistro, "new", item) fails Mistake { field: :name, .. }

  (draft.name, draft.volume.amount, draft.weight.amount) = ("Lard", "", "205")
  expect draft.finish(bistro, "new", item) fails Mistake { field: :volume, .. }

  draft.weight.amount = " "
  expect draft.finish(bistro, "new", item).conversions().density is none
}

test "a form that's saved untouched keeps its measures" {
  var garlic = examples.garlic()
  garlic.measures["clove"].plural = "Cloven"
  item = Item.ingredient(garlic)
  expect ItemDraft.from(item).finish(Kitchen.empty(), "garlic", item) == item
}

// What the form says to one more measure for garlic, which has a bag, a clove and a head.
fn objection(name: Str, plural: Str = "") -> Text? {
  item = Item.ingredient(examples.garlic())
  var draft = ItemDraft.from(item)
  draft.add_measure("new", name)
  (draft.measures[2].plural, draft.measures[2].size.amount) = (Text(plural), "1")
  _ = draft.finish(Kitchen.empty(), "garlic", item) catch mistake {
    return "{mistake.field.name} {mistake.row else -1}: {mistake.message}"
  }

  none
}

test "a measure can't be called what a line would read as something else, and the form says which" {
  for (word, reason) in [
    ("Cups", "is already a unit, so it can't be a measure."),
    ("TBSP.", "is already a unit, so it can't be a measure."),
    ("each", "is already a unit, so it can't be a measure."),
    ("l", "is already a unit, so it can't be a measure."),
    ("Batches", "already means a batch, so it can't be a measure."),
    ("BAGS", "can't be both a measure and the pack that it comes in."),
    ("Clove", "already means another measure, the clove."),
    ("heads", "already means another measure, the head."),
  ] {
    expect objection(word) == "name 2: “{word}” {reason}"
    expect objection("toe", plural: word) == "plural 2: “{word}” {reason}"
  }

  expect objection("tb") == "plural 2: “tbs” is already a unit, so it can't be a measure."
}

test "a measure's name is any one word that's free" {
  for name in ["bottle", " Gousse ", "#10", "œil"] { expect objection(name) is none }
  expect objection("fish", plural: "Fish") is none

  advice = "A measure's name and its plural are one word each."
  for name in ["", " ", "big toe"] { expect objection(name) == "name 2: {advice}" }
  expect objection("toe", plural: "big toes") == "plural 2: {advice}"
}
