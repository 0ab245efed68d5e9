// What's been typed into the form for an ingredient or a recipe, and how it becomes one.
import unicode
import ./rules/amount { Amount }
import ./rules/items { Dish, Id, Ingredient, Item, Pack, Portions, Recipe, Sauce, Trim }
import ./rules/kitchen { Kitchen }
import ./rules/pricing { Price }
import ./rules/units { Conversions, Density, Measure, Unit }

pub data MeasureDraft { amount: Text = "", unit: Unit }

pub data ItemDraft {
  name: Text,
  pack: Pack = :case,
  whole: MeasureDraft,
  price: Price? = none,
  trim: Trim? = none,
  portions: Portions? = none,
  volume: MeasureDraft = MeasureDraft { amount: "1", unit: :cup },
  weight: MeasureDraft = MeasureDraft { unit: :g },
  piece_weight: MeasureDraft = MeasureDraft { unit: :g },
}

// Each name is also the id of the field on the page.
pub type Field = name | whole | price | portions | volume | weight | piece_weight

pub data Mistake { field: Field, message: Text }

pub const amount_advice = "Enter an amount above zero, such as 2, 0.75 or 1 1/2."

const one = Amount { top: 1 }

pub fn new_ingredient(name: Str) -> Item {
  :ingredient(Ingredient {
    name,
    pack: :case,
    contents: Measure { amount: one, unit: :lb },
    price: none,
  })
}

pub fn new_sauce(name: Str) -> Item {
  :recipe(Recipe { name, role: :sauce(Sauce { makes: Measure { amount: one, unit: :quart } }) })
}

pub fn new_dish() -> Item {
  :recipe(Recipe { name: "", role: :dish(Dish { portions: 1 }) })
}

pub fn duplicate(kitchen: Kitchen, recipe: Recipe) -> Item {
  var number = 2
  while find_name(kitchen, "{recipe.name} {number}") is not none { number += 1 }
  :recipe(Recipe { ..recipe, name: "{recipe.name} {number}" })
}

pub fn find_name(kitchen: Kitchen, name: Str) -> Id? {
  wanted = unicode.name_key(name)
  for id, item in kitchen.items {
    if unicode.name_key(item.title()) == wanted { return id }
  }

  none
}

fn MeasureDraft.from(measure: Measure) -> MeasureDraft {
  MeasureDraft { amount: measure.amount.text(), unit: measure.unit }
}

fn MeasureDraft.measure(self, field: Field) -> Measure {
  amount = Amount.parse(@amount) else fail Mistake { field, message: amount_advice }
  Measure { amount, unit: @unit }
}

pub fn ItemDraft.from(item: Item) -> ItemDraft {
  var draft = ItemDraft {
    name: item.title(),
    whole: MeasureDraft.from(item.whole()),
    portions: item.dish()?.portions,
  }

  if item is :ingredient(bought) {
    (draft.pack, draft.price, draft.trim) = (bought.pack, bought.price, bought.trim)
  }

  stated = item.conversions()
  if stated.density is some(density) {
    draft.volume = MeasureDraft.from(density.volume)
    draft.weight = MeasureDraft.from(density.weight)
  }

  if stated.piece_weight is some(weight) { draft.piece_weight = MeasureDraft.from(weight) }
  draft
}

// Returns the item as the form would leave it, or fails with the first mistake.
pub fn ItemDraft.finish(self, kitchen: Kitchen, id: Id, item: Item) -> Item fails Mistake {
  name = unicode.trim(@name)
  if name.is_empty() { fail Mistake { field: :name, message: "Give it a name." } }
  if find_name(kitchen, name) is some(other) and other != id {
    fail Mistake { field: :name, message: "You already have something called {name}." }
  }

  match item {
    :ingredient(bought) => :ingredient(Ingredient {
      ..bought,
      name,
      pack: @pack,
      contents: @whole.measure(:whole),
      price: @price,
      trim: @trim else 0,
      conversions: @conversions(),
    })
    :recipe(recipe) => :recipe(Recipe { ..recipe, name, role: @role(recipe.role) })
  }
}

fn ItemDraft.role(self, was: items.Role) -> items.Role {
  match was {
    :dish(dish) => {
      portions = @portions
        else fail Mistake { field: :portions, message: "Say how many portions it makes." }
      :dish(Dish { ..dish, portions })
    }
    :sauce(sauce) =>
      :sauce(Sauce { ..sauce, makes: @whole.measure(:whole), conversions: @conversions() })
  }
}

// A weight that's left blank states nothing.
fn ItemDraft.conversions(self) -> Conversions {
  var stated = Conversions {}
  if not @weight.amount.is_blank() {
    stated.density = Density { volume: @volume.measure(:volume), weight: @weight.measure(:weight) }
  }

  if not @piece_weight.amount.is_blank() {
    stated.piece_weight = @piece_weight.measure(:piece_weight)
  }

  stated
}
