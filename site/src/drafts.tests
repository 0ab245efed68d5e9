import ./sample

test "a form that's saved untouched changes nothing" {
  bistro = sample.bistro()
  for id, item in bistro.items { expect ItemDraft.from(item).finish(bistro, id, item) == item }
}

test "a mistake names its field" {
  (bistro, item) = (sample.bistro(), new_ingredient(" BUTTER "))
  var draft = ItemDraft.from(item)
  expect draft.finish(bistro, "new", item) fails Mistake { field: :name, .. }

  (draft.name, draft.volume.amount, draft.weight.amount) = ("Lard", "", "205")
  expect draft.finish(bistro, "new", item) fails Mistake { field: :volume, .. }

  draft.weight.amount = " "
  expect draft.finish(bistro, "new", item).conversions().density is none
}
