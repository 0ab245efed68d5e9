// Short ways for tests to write ingredients and recipes.
import ./amount { Amount }
import ./items { Dish, Ingredient, Item, Line, Portions, Quantity, Recipe, Sauce }
import ./kitchen { Kitchen }
import ./pricing { Price }
import ./units { Measure, Unit }

pub fn measure(top: Int, unit: Unit) -> Measure { Measure { amount: Amount { top }, unit } }

pub fn line(top: Int, unit: Unit?, item: Str) -> Line {
  Line { id: item, item, quantity: Quantity { amount: Amount { top }, unit } }
}

pub fn bought(name: Str, contents: Measure, price: Price?) -> Ingredient {
  Ingredient { name, pack: :case, contents, price }
}

// `line` names a line after its item, so a second one for that item needs another id.
fn told_apart(lines: [Line]) -> List<Line> {
  List.filled_by(lines.size, at => {
    is_taken = lines[..at].any(earlier => earlier.id == lines[at].id)
    if is_taken { Line { ..lines[at], id: "line {at}" } } else { lines[at] }
  })
}

pub fn sauce(name: Str, makes: Measure, lines: List<Line>) -> Item {
  :recipe(Recipe { name, role: :sauce(Sauce { makes }), lines: told_apart(lines) })
}

pub fn dish(name: Str, portions: Portions, lines: List<Line>) -> Item {
  :recipe(Recipe { name, role: :dish(Dish { portions }), lines: told_apart(lines) })
}

// Each item's name is its id too.
pub fn kitchen_of(all: [Item]) -> Kitchen {
  Kitchen.from_items(Map.of(all, item => (Text(item.title()), item)))
}
