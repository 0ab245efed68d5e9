// What's been typed into the form for an ingredient or a recipe, and how it becomes one.
import unicode
import ./names { find_name }
import ./readings
import ./rules/amount { Amount }
import ./rules/items {
  Dish, Id, Ingredient, Item, OwnMeasure, OwnMeasures, Pack, Portions, Recipe, Sauce, Trim,
}
import ./rules/kitchen { Kitchen }
import ./rules/pricing { Price }
import ./rules/units { Conversions, Density, UnitAmount, Unit, small_unit }

pub data UnitAmountDraft { amount: Text = "", unit: Unit }

pub data OwnMeasureDraft {
  key id: Id,
  name: Text,
  plural: Text = "",
  size: UnitAmountDraft,
  is_as_bought: Bool = false,
}

pub data ItemDraft {
  name: Text,
  pack: Pack = :case,
  whole: UnitAmountDraft,
  price: Price? = none,
  trim: Trim? = none,
  portions: Portions? = none,
  volume: UnitAmountDraft = UnitAmountDraft { amount: "1", unit: :cup },
  weight: UnitAmountDraft = UnitAmountDraft { unit: :g },
  piece_weight: UnitAmountDraft = UnitAmountDraft { unit: :g },
  measures: List<OwnMeasureDraft> = [],
}

// Each name is also the id of the field on the page. In a measure's row, its position follows.
pub type Field = name | whole | price | portions | volume | weight | piece_weight | plural | size

pub data Mistake { field: Field, row: Int? = none, message: Text }

pub const amount_advice = "Enter an amount above zero, such as 2, 0.75 or 1 1/2."

const one = Amount { top: 1 }

pub fn new_ingredient(name: Str) -> Item {
  :ingredient(Ingredient {
    name,
    pack: :case,
    contents: UnitAmount { amount: one, unit: :lb },
    price: none,
  })
}

pub fn new_sauce(name: Str) -> Item {
  :recipe(Recipe { name, role: :sauce(Sauce { makes: UnitAmount { amount: one, unit: :quart } }) })
}

pub fn new_dish() -> Item {
  :recipe(Recipe { name: "", role: :dish(Dish { portions: 1 }) })
}

pub fn duplicate(kitchen: Kitchen, recipe: Recipe) -> Item {
  var number = 2
  while find_name(kitchen, "{recipe.name} {number}") is not none { number += 1 }
  :recipe(Recipe { ..recipe, name: "{recipe.name} {number}" })
}

fn UnitAmountDraft.from(saved: UnitAmount) -> UnitAmountDraft {
  UnitAmountDraft { amount: saved.amount.text(), unit: saved.unit }
}

fn UnitAmountDraft.finish(self, field: Field, row: Int? = none) -> UnitAmount {
  amount = Amount.parse(@amount) else fail Mistake { field, row, message: amount_advice }
  UnitAmount { amount, unit: @unit }
}

pub fn ItemDraft.from(item: Item) -> ItemDraft {
  var draft = ItemDraft {
    name: item.title(),
    whole: UnitAmountDraft.from(item.whole()),
    portions: item.dish()?.portions,
  }

  if item is :ingredient(bought) {
    (draft.pack, draft.price, draft.trim) = (bought.pack, bought.price, bought.trim)
  }

  stated = item.conversions()
  if stated.density is some(density) {
    draft.volume = UnitAmountDraft.from(density.volume)
    draft.weight = UnitAmountDraft.from(density.weight)
  }

  if stated.piece_weight is some(weight) { draft.piece_weight = UnitAmountDraft.from(weight) }
  draft.measures = item.measures().map((id, own) => OwnMeasureDraft {
    id,
    name: own.name,
    plural: own.plural else "",
    size: UnitAmountDraft.from(own.size),
    is_as_bought: own.is_as_bought,
  })

  draft
}

// Its size starts blank, in a unit that needs no conversion.
pub fn ItemDraft.add_measure(edit self, id: Id, name: Str) {
  unit = if @whole.unit.kind == :weight { Unit.g } else { small_unit(@whole.unit) }
  @measures.push(OwnMeasureDraft { id, name, size: UnitAmountDraft { unit } })
}

// Returns the item as the form would leave it, or fails with the first mistake.
pub fn ItemDraft.finish(self, kitchen: Kitchen, id: Id, item: Item) -> Item fails Mistake {
  name = unicode.trim(@name)
  if name.is_empty() { fail Mistake { field: :name, message: "Give it a name." } }
  if find_name(kitchen, name) is some(other) and other != id {
    fail Mistake { field: :name, message: "You already have something called {name}." }
  }

  finished: Item = match item {
    :ingredient(_) => :ingredient(Ingredient {
      name,
      pack: @pack,
      contents: @whole.finish(:whole),
      price: @price,
      trim: @trim else 0,
      conversions: @conversions(),
      measures: @own_measures(),
    })
    :recipe(recipe) => :recipe(Recipe { ..recipe, name, role: @role(recipe.role) })
  }

  check_measure_names(finished)
  finished
}

fn ItemDraft.role(self, was: items.Role) -> items.Role {
  match was {
    :dish(dish) => {
      portions = @portions
        else fail Mistake { field: :portions, message: "Say how many portions it makes." }
      :dish(Dish { ..dish, portions })
    }
    :sauce(_) => :sauce(Sauce {
      makes: @whole.finish(:whole),
      conversions: @conversions(),
      measures: @own_measures(),
    })
  }
}

// A weight that's left blank states nothing.
fn ItemDraft.conversions(self) -> Conversions {
  var stated = Conversions {}
  if not @weight.amount.is_blank() {
    stated.density = Density { volume: @volume.finish(:volume), weight: @weight.finish(:weight) }
  }

  if not @piece_weight.amount.is_blank() {
    stated.piece_weight = @piece_weight.finish(:piece_weight)
  }

  stated
}

fn ItemDraft.own_measures(self) -> OwnMeasures {
  var stated = OwnMeasures()
  for row, draft in @measures {
    plural = unicode.trim(draft.plural)
    stated[draft.id] = OwnMeasure {
      name: unicode.trim(draft.name),
      plural: if plural.is_empty() { none } else { Text(plural) },
      size: draft.size.finish(:size, row: row),
      is_as_bought: draft.is_as_bought,
    }
  }

  stated
}

// Each name and plural has to be one word, which means nothing else beside this item.
pub fn check_measure_names(item: Item) fails Mistake {
  var taken = Map<Text, Text>()
  for row, own in item.measures().values() {
    spellings = [(Field.name, own.name), (Field.plural, own.plural_name())]
    for (field, word) in spellings {
      if objection_to(word, item, taken) is some(message) { fail Mistake { field, row, message } }
    }

    for (_, word) in spellings { taken[unicode.name_key(word)] = own.name }
  }
}

// `taken` has the name of the measure that each word already stands for.
fn objection_to(word: Str, item: Item, taken: Map<Text, Text>) -> Text? {
  if word.words().list() != [word] { return "A measure's name and its plural are one word each." }
  wanted = unicode.name_key(word)
  if taken.get(wanted) is some(other) {
    return "“{word}” already means another measure, the {other}."
  }

  match try readings.read_counted(wanted) {
    :unit(_) => "“{word}” is already a unit, so it can't be a measure."
    :batch => "“{word}” already means a batch, so it can't be a measure."
    :pack(named) if item is :ingredient(bought) and bought.pack == named =>
      "“{word}” can't be both a measure and the pack that it comes in."
    :pack(_) | :measure(_) => none
  }
}
