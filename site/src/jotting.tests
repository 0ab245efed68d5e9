import ./rules/examples { bought, dish, kitchen_of, measure }
import ./sample
import ./words

// The line that Enter would add in the sample kitchen, or none if the cook would be asked.
fn added(typed: Str) -> Text? {
  bistro = sample.bistro()
  jotting = Jotting.parse(typed, bistro)
  item = bistro.item(try jotting.matches(bistro).first())
  "{words.quantity(item, try jotting.quantity_of(item))} {item.title()}"
}

test "a line is read in the ways that cooks write it" {
  expect added("1 1/2 Tbsp. butter") == "1½ tbsp Butter"
  expect added("200g of flour") == "200 g Flour"
  expect added("2 fl oz cream") == "2 fl oz Heavy cream"
  expect added("2 oz gruyere") == "2 oz Gruyère"
  expect added("0.5 l stock") == "0.5 L Veal stock"
  expect added("3 lbs potato") == "3 lb Potatoes"
  expect added("2 teaspoons honey") == "2 tsp Honey"
  expect added("½ bottle red") == "½ bottle Red wine"
  expect added("2 batches aioli") == "2 batches Aioli"
  expect added("3 eggs") == "3 pieces Eggs"
  expect added("1 onion") == "1 piece Onions"
  expect added("100 g frites") == "100 g Frites"
}

test "nothing is guessed from a line that's unclear" {
  for typed in [
    "butter", "2 butter", "1 cup ream", "1 case red wine", "1 batch eggs", "0 g flour",
    "1,500 g flour",
  ] {
    expect added(typed) is none
  }
}

test "no text makes the reader panic" (typed: Text) {
  _ = Jotting.parse(each(typed, "1 {typed}"), sample.bistro())
}

table Word | text: Str {
  whole    | "1000"
  fraction | "1/4"
  percent  | "2%"
  hyphened | "5-spice"
  glued    | "7UP"
  unit     | "Pound"
  pack     | "bottle"
  filler   | "of"
  plain    | "duck"
}

test "a name that's typed whole means that item, and only what's before it is the amount" (
  start: List<Word>,
  is_dish: Bool,
) {
  lead = start.map(word => "{word.text} ").join("")
  names = ["pâte", "pâté", "pâté toast"].map(last => "{lead}{last}")
  kitchen = kitchen_of(names.map(name => {
    if is_dish { dish(name, 1, []) } else { :ingredient(bought(name, measure(6, :piece), none)) }
  }))

  three = Amount { top: 3 }
  amounts: [(Str, Quantity?)] = [
    ("", none),
    ("3 ", Quantity { amount: three, unit: :standard(:piece) }),
    ("3 tbsp ", Quantity { amount: three, unit: :standard(:tbsp) }),
    ("3g of ", Quantity { amount: three, unit: :standard(:g) }),
  ]
  for name in names {
    for (typed, quantity) in amounts {
      jotting = Jotting.parse("{typed}{name}", kitchen)
      expect jotting.matches(kitchen).first() == name
      expect jotting.quantity_of(kitchen.item(name)) == quantity
    }
  }
}
