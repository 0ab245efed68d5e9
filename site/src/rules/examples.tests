// Short ways for tests to write ingredients, recipes and costs, and to read a recipe back.
import ../words
import ./amount { Amount }
import ./costing { Cost, cost_everything, line_cost }
import ./items {
  Dish, Ingredient, Item, Line, LineUnit, OwnMeasure, OwnMeasures, Portions, Quantity, Recipe,
  Sauce,
}
import ./kitchen { Kitchen }
import ./pricing { Price }
import ./ratio { Ratio }
import ./units { UnitAmount, Unit }

pub fn unit_amount(top: Int, unit: Unit) -> UnitAmount {
  UnitAmount { amount: Amount { top }, unit }
}

pub fn line(top: Int, unit: Unit?, item: Str) -> Line {
  quantity = Quantity { amount: Amount { top }, unit: unit.map(it => LineUnit.standard(it)) }
  Line { id: item, item, quantity }
}

// A line that counts one of the item's own measures.
pub fn count(top: Int, own: Str, item: Str) -> Line {
  Line { id: own, item, quantity: Quantity { amount: Amount { top }, unit: :own(own) } }
}

// Each measure's name is its id too.
pub fn measures(all: [OwnMeasure]) -> OwnMeasures { Map.of(all, own => (own.name, own)) }

// A bag of 1 kg at $10, with 20% trim, that has a trimmed clove of 4 g and a head of 50 g as
// bought.
pub fn garlic() -> Ingredient {
  Ingredient {
    name: "garlic",
    pack: :bag,
    contents: unit_amount(1, :kg),
    price: 10.00,
    trim: 20,
    measures: measures([
      OwnMeasure { name: "clove", size: unit_amount(4, :g) },
      OwnMeasure { name: "head", size: unit_amount(50, :g), is_as_bought: true },
    ]),
  }
}

pub fn bought(name: Str, contents: UnitAmount, price: Price?) -> Ingredient {
  Ingredient { name, pack: :case, contents, price }
}

// `line` names a line after its item, so a second one for that item needs another id.
fn told_apart(lines: [Line]) -> List<Line> {
  List.filled_by(lines.size, at => {
    is_taken = lines[..at].any(earlier => earlier.id == lines[at].id)
    if is_taken { Line { ..lines[at], id: "line {at}" } } else { lines[at] }
  })
}

pub fn sauce(name: Str, makes: UnitAmount, lines: List<Line>) -> Item {
  :recipe(Recipe { name, role: :sauce(Sauce { makes }), lines: told_apart(lines) })
}

pub fn dish(name: Str, portions: Portions, lines: List<Line>) -> Item {
  :recipe(Recipe { name, role: :dish(Dish { portions }), lines: told_apart(lines) })
}

// Each item's name is its id too.
pub fn kitchen_of(all: [Item]) -> Kitchen {
  Kitchen.from_items(Map.of(all, item => (Text(item.title()), item)))
}

pub fn dollars(whole: Int) -> Cost { Cost { known: Ratio.whole(whole), is_complete: true } }

// A recipe's lines with their costs, or `only` those for one item.
pub fn written(kitchen: Kitchen, recipe: Str, only: Str? = none) -> List<Text> {
  costs = cost_everything(kitchen)
  kitchen.item(recipe).lines().filter(it => only is none or only == it.item).map(it => {
    item = kitchen.item(it.item)
    "{words.quantity(item, it.quantity)} {item.title()} {words.cost(line_cost(kitchen, costs, it))}"
  })
}
