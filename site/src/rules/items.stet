// What a cook writes down: ingredients as they're bought, and recipes.
import json { Json }
import ./amount { Amount }
import ./pricing { Margin, Price, Rounding }
import ./units { Conversions, Kind, UnitAmount, Unit }

pub type Id = Text

pub table Pack | plural: Str {
  pack         | "packs"
  bag          | "bags"
  bottle       | "bottles"
  box          | "boxes"
  bunch        | "bunches"
  can          | "cans"
  carton       | "cartons"
  case         | "cases"
  jar          | "jars"
  jug          | "jugs"
  sack         | "sacks"
  tub          | "tubs"
}

// The percent of a purchase that's thrown away, as peel, bone or stalk.
pub type Trim = Int where 0 <= it <= 99

// A cook's own word for an amount of one item, such as a clove or a ladle. Its size is taken after
// trimming, unless it's as bought.
pub data OwnMeasure {
  name: Text,
  plural: Text? = none,
  size: UnitAmount,
  is_as_bought: Bool = false,
}

// Each has an id, so that a new name changes no line.
pub type OwnMeasures = Map<Id, OwnMeasure>

pub fn OwnMeasure.plural_name(self) -> Text { @plural else "{@name}s" }

pub data Ingredient {
  name: Text,
  pack: Pack,
  contents: UnitAmount,
  price: Price?,
  trim: Trim = 0,
  conversions: Conversions = Conversions {},
  measures: OwnMeasures = Map(),
}

pub type LineUnit = standard(Unit) | own(Id)

// A standard unit is saved as it was before there were measures. A page from those days refuses
// the other case, and so can't take 6 cloves for 6 bags.
pub LineUnit is Shown {
  fn text(self) -> Text {
    match self {
      :standard(unit) => unit.name
      :own(id) => "measure:{id}"
    }
  }
}

pub LineUnit is FromText {
  fn read(text: Str) -> LineUnit? {
    if text.strip_prefix("measure:") is some(id) { return :own(id) }
    :standard(try Unit.from_name(text))
  }
}

// With no unit, it counts whole packs of an ingredient, or whole batches of a recipe.
pub data Quantity { amount: Amount, unit: LineUnit? }

pub data Line { key id: Text, item: Id, quantity: Quantity }

pub type Portions = Int where 1 <= it <= 999_999, "Enter a whole number of portions."

pub data Dish {
  portions: Portions,
  target_margin: Margin = 70,
  rounding: Rounding = :half_dollar,
  menu_price: Price? = none,
}

// Anything that's made in house to go into other recipes, so a stock or a dough is one too.
pub data Sauce {
  makes: UnitAmount,
  conversions: Conversions = Conversions {},
  measures: OwnMeasures = Map(),
}

pub type Role = dish(Dish) | sauce(Sauce)
pub Role is Json { tag = :member("type") }

pub data Recipe { name: Text, role: Role, lines: List<Line> = [] }

pub type Item = ingredient(Ingredient) | recipe(Recipe)
pub Item is Json { tag = :member("type") }

pub fn Item.title(self) -> Str {
  match self {
    :ingredient(ingredient) => ingredient.name
    :recipe(recipe) => recipe.name
  }
}

pub fn Item.lines(self) -> [Line] {
  claim if self is :recipe(recipe) { result == recipe.lines } else { result.size == 0 }

  match self {
    :ingredient(_) => []
    :recipe(recipe) => recipe.lines
  }
}

pub fn Item.calls_for(self, used: Id) -> Bool { @lines().any(line => line.item == used) }

pub fn Item.dish(self) -> Dish? {
  if self is :recipe(recipe) and recipe.role is :dish(dish) { dish } else { none }
}

pub fn Item.is_dish(self) -> Bool { self is :recipe(recipe) and recipe.role is :dish(_) }

pub fn Item.is_sauce(self) -> Bool { self is :recipe(recipe) and recipe.role is :sauce(_) }

// How much there is in one pack, or in one batch.
pub fn Item.whole(self) -> UnitAmount {
  claim if self is :ingredient(ingredient) { result == ingredient.contents }
  claim if self is :recipe(recipe) and recipe.role is :sauce(sauce) { result == sauce.makes }
  claim if self is :recipe(recipe) and recipe.role is :dish(dish) {
    result.unit == :piece and result.amount.top == dish.portions * result.amount.bottom
  }

  match self {
    :ingredient(ingredient) => ingredient.contents
    :recipe(recipe) => match recipe.role {
      :dish(dish) => UnitAmount { amount: Amount { top: dish.portions }, unit: :piece }
      :sauce(sauce) => sauce.makes
    }
  }
}

pub fn Item.conversions(self) -> Conversions {
  claim if self is :ingredient(ingredient) { result == ingredient.conversions }
  claim if self is :recipe(recipe) and recipe.role is :sauce(sauce) { result == sauce.conversions }
  claim if self is :recipe(recipe) and recipe.role is :dish(_) {
    result.density is none and result.piece_weight is none
  }

  match self {
    :ingredient(ingredient) => ingredient.conversions
    :recipe(recipe) => if recipe.role is :sauce(sauce) { sauce.conversions } else { Conversions {} }
  }
}

const no_measures: OwnMeasures = Map()

pub fn Item.measures(self) -> read OwnMeasures {
  claim if self is :ingredient(ingredient) { identical(result, ingredient.measures) }
  claim if self is :recipe(recipe) and recipe.role is :sauce(sauce) {
    identical(result, sauce.measures)
  }

  claim if self is :recipe(recipe) and recipe.role is :dish(_) { result.size == 0 }

  match self {
    :ingredient(ingredient) => ingredient.measures
    :recipe(recipe) => if recipe.role is :sauce(sauce) { sauce.measures } else { no_measures }
  }
}

// A line for this item could be in that unit.
pub fn Item.has_unit(self, unit: LineUnit?) -> Bool {
  if unit is some(:own(id)) { @measures().has(id) } else { true }
}

// For an id that's one of this item's measures, as a line's is.
pub fn Item.measure(self, id: Str) -> read OwnMeasure {
  claim @measures().get(id) == result

  @measures().get(id) else panic("the item has no such measure")
}

pub fn Item.kind_of(self, unit: LineUnit) -> Kind {
  match unit {
    :standard(standard) => standard.kind
    :own(id) => @measure(id).size.unit.kind
  }
}
