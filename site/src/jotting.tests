import ./rules/amount { Amount }
import ./rules/examples { bought, dish, kitchen_of, measures, unit_amount }
import ./rules/items { Ingredient, OwnMeasure }
import ./rules/units { Unit }
import ./sample
import ./words

// The line that Enter would add in the sample kitchen, or none if the cook would be asked.
fn added(typed: Str) -> Text? { added_in(sample.bistro(), typed) }

fn added_in(kitchen: Kitchen, typed: Str) -> Text? {
  jotting = Jotting.parse(typed, kitchen)
  item = kitchen.item(try jotting.matches(kitchen).first())
  "{words.quantity(item, try jotting.quantity_for(item))} {item.title()}"
}

test "a line is read in the ways that cooks write it" {
  expect added("1 1/2 Tbsp. butter") == "1½ tbsp Butter"
  expect added("200g of flour") == "200 g Flour"
  expect added("2 fl oz cream") == "2 fl oz Heavy cream"
  expect added("2 oz gruyere") == "2 oz Gruyère"
  expect added("0.5 l stock") == "0.5 L Veal stock"
  expect added("3 lbs potato") == "3 lb Potatoes"
  expect added("2 teaspoons honey") == "2 tsp Honey"
  expect added("½ bottle red") == "½ bottle Red wine"
  expect added("2 batches aioli") == "2 batches Aioli"
  expect added("3 eggs") == "3 pieces Eggs"
  expect added("1 onion") == "1 piece Onions"
  expect added("100 g frites") == "100 g Frites"
}

test "nothing is guessed from a line that's unclear" {
  for typed in [
    "butter", "2 butter", "1 cup ream", "1 case red wine", "1 batch eggs", "0 g flour",
    "1,500 g flour",
  ] {
    expect added(typed) is none
  }
}

test "no text makes the reader panic" (typed: Text) {
  _ = Jotting.parse(each(typed, "1 {typed}"), sample.bistro())
}

table Word | text: Str {
  whole    | "1000"
  fraction | "1/4"
  percent  | "2%"
  hyphened | "5-spice"
  glued    | "7UP"
  unit     | "Pound"
  pack     | "bottle"
  filler   | "of"
  plain    | "duck"
}

test "a name that's typed whole means that item, and only what's before it is the amount" (
  start: List<Word>,
  is_dish: Bool,
) {
  lead = start.map(word => "{word.text} ").join("")
  names = ["pâte", "pâté", "pâté toast"].map(last => "{lead}{last}")
  kitchen = kitchen_of(names.map(name => {
    if is_dish {
      dish(name, 1, [])
    } else {
      :ingredient(bought(name, unit_amount(6, :piece), none))
    }
  }))

  three = Amount { top: 3 }
  amounts: [(Str, Quantity?)] = [
    ("", none),
    ("3 ", Quantity { amount: three, unit: :standard(:piece) }),
    ("3 tbsp ", Quantity { amount: three, unit: :standard(:tbsp) }),
    ("3g of ", Quantity { amount: three, unit: :standard(:g) }),
  ]
  for name in names {
    for (typed, quantity) in amounts {
      jotting = Jotting.parse("{typed}{name}", kitchen)
      expect jotting.matches(kitchen).first() == name
      expect jotting.quantity_for(kitchen.item(name)) == quantity
    }
  }
}

// A case of 6 pieces or 6 kg, with measures of these names.
fn stocked(name: Str, unit: Unit, own: [Str] = []) -> Item {
  all = own.map(word => OwnMeasure { name: word, size: unit_amount(1, unit) })
  :ingredient(Ingredient { ..bought(name, unit_amount(6, unit), none), measures: measures(all) })
}

test "a measure is read before or after the name, by its name or its plural" {
  var garlic = examples.garlic()
  garlic.measures["head"] = OwnMeasure { name: "Œil", plural: "yeux", size: unit_amount(1, :g) }
  kitchen = kitchen_of([:ingredient(garlic), stocked("leeks", :kg)])
  for typed in [
    "6 cloves garlic", "6 cloves of garlic", "6 garlic cloves", " 6  CLOVE Garlic ", "6cloves gar",
  ] {
    expect added_in(kitchen, typed) == "6 cloves garlic"
  }

  expect added_in(kitchen, "1 1/2 œil garlic") == "1½ yeux garlic"
  expect added_in(kitchen, "½ garlic yeux") == "½ Œil garlic"
  for typed in [
    "cloves garlic", "6 cloves", "6 cloves of", "6 cloves leeks", "2 œils garlic",
    "2 g garlic cloves",
  ] {
    expect added_in(kitchen, typed) is none
  }
}

test "a measure can have another pack's name, or be of something whose name starts oddly" {
  kitchen = kitchen_of([
    stocked("wine", :kg, own: ["bottle"]),
    stocked("1000 Island", :kg, own: ["ladle"]),
    stocked("pound cake", :piece, own: ["slice"]),
    stocked("cake", :kg),
  ])
  expect added_in(kitchen, "1/2 bottle wine") == "½ bottle wine"
  expect added_in(kitchen, "2 wine bottles") == "2 bottles wine"
  expect added_in(kitchen, "1 jug wine") is none
  expect added_in(kitchen, "2 1000 island ladles") == "2 ladles 1000 Island"
  expect added_in(kitchen, "2 pound cake slices") == "2 slices pound cake"
  expect added_in(kitchen, "2 slices pound cake") == "2 slices pound cake"
}

test "a name that's typed whole wins over a measure, and so does a line that needs none" {
  garlic = stocked("garlic", :kg, own: ["clove", "bottle"])
  (rival, unit, typed, expected): (Str, Unit, Str, Text?) = each(
    ("garlic cloves", :piece, "6 garlic cloves", "6 pieces garlic cloves"),
    ("garlic cloves", :kg, "6 garlic cloves", none),
    ("bottle garlic", :kg, "1 bottle garlic", none),
    ("6 clove garlic", :kg, "6 clove garlic", none),
    ("garlic cloves, peeled", :piece, "6 garlic cloves", "6 pieces garlic cloves, peeled"),
    ("garlic cloves, peeled", :kg, "6 garlic cloves", "6 cloves garlic"),
  )
  expect added_in(kitchen_of([garlic, stocked(rival, unit)]), typed) == expected

  confit = stocked("garlic confit", :kg, own: ["clove"])
  expect added_in(kitchen_of([stocked("garlic", :kg), confit]), "6 cloves garlic") is none
}

type Token = garlic | clove | cloves | bottle | case | lb | of | gar

test "measures change no line that's added at once without them" (
  names: List<(Token, Token?, Bool)>,
  line: (Token, Token?, Token?),
) {
  var plain = List<Item>(), measured = List<Item>()
  for (first, second, is_counted) in names {
    name = [some(first), second].filter_map(it => it?.name).join(" ")
    unit = if is_counted { Unit.piece } else { Unit.kg }
    plain.push(stocked(name, unit))
    measured.push(stocked(name, unit, own: ["clove", "bottle", "garlic", "gar", "of"]))
  }

  typed = "2 " + [some(line.0), line.1, line.2].filter_map(it => it?.name).join(" ")
  if added_in(kitchen_of(plain), typed) is some(before) {
    expect added_in(kitchen_of(measured), typed) == before
  }
}

test "what can't be picked doesn't let a measure take a line from what's next" {
  kitchen = kitchen_of([
    stocked("garlic", :kg, own: ["clove"]),
    stocked("garlic cloves, candied", :kg),
    stocked("garlic cloves, peeled", :piece),
  ])
  jotting = Jotting.parse("6 garlic cloves", kitchen)
  expect jotting.matches(kitchen).first() == "garlic"
  expect jotting.matches(kitchen, barred: Set.of(["garlic cloves, candied"])).last() == "garlic"
}

test "an unknown word beside the whole name of an ingredient or a sauce could be its measure" {
  bistro = sample.bistro()
  cases: [(Str, Text)] = [
    ("4 sprigs thyme", "thyme sprig"),
    ("1 1/2 SPRIGS of Thyme", "thyme SPRIG"),
    ("4 thyme sprigs", "thyme sprig"),
    ("1 glass red wine", "red-wine glass"),
    ("1/2 glass red wine", "red-wine glass"),
    ("2 ladle veal stock", "veal-stock ladle"),
    ("2 s thyme", "thyme s"),
    ("sprigs thyme", ""),
    ("4 sprigs thy", ""),
    ("4 big sprigs thyme", ""),
    ("2 bowls onion soup", ""),
    ("1 jug red wine", ""),
    ("2 thyme cups", ""),
    ("2 thyme of", ""),
    ("2 3 thyme", ""),
  ]
  for (typed, expected) in cases {
    offers = Jotting.parse(typed, bistro).new_measures
    expect offers.map(offer => "{offer.item} {offer.name}").join(", ") == expected
  }

  wines = kitchen_of([stocked("wine", :kg, own: ["glug"]), stocked("red wine", :kg)])
  expect Jotting.parse(each("2 red wine", "2 glugs wine"), wines).new_measures.is_empty()
}

// Every way to write each unit, as a cook might.
fn unit_words() -> List<(Text, Unit)> {
  var spellings = readings.long_names.map(((name, unit)) => (Text(name), unit))
  for unit in Unit.all {
    spellings.extend([(Text(unit.name), unit), (Text(unit.label), unit)])
  }

  spellings.flat_map(((word, unit)) => ["", "s", "."].map(end => ("{word}{end}", unit)))
}

test "whatever is picked, an amount with a unit after it stays in that unit" {
  (lead, amount) = each(
    ("5 ", Amount { top: 5 }),
    ("5", Amount { top: 5 }),
    ("1 1/2 ", Amount { top: 3, bottom: 2 }),
  )
  for (word, unit) in unit_words() {
    names = ["{word}arlic", "wild {word} of the sea", "{word} ham hock", "1/2 {word} tub"]
    kitchen = kitchen_of(names.map(name => stocked(name, :piece, own: ["clove"])))
    for rest in ["cloves", "of cloves", "ham cloves", "cloves ham", "clove wild"] {
      jotting = Jotting.parse("{lead}{word} {rest}", kitchen)
      expect jotting.new_measures.is_empty() and not jotting.names_an_item
      expect jotting.matches(kitchen).is_empty()
      for _, item in kitchen.items {
        expect jotting.quantity_for(item) == Quantity { amount, unit: :standard(unit) }
      }
    }
  }
}

test "a unit's word that begins a whole name leaves its measures to be counted" {
  for (word, _) in unit_words() {
    kitchen = kitchen_of([stocked("{word} ham", :kg, own: ["slice"])])
    for typed in ["2 {word} ham slices", "2 slices {word} ham", "2 slices {word} h"] {
      expect added_in(kitchen, typed) == "2 slices {word} ham"
    }

    expect Jotting.parse("2 {word} ham cubes", kitchen).new_measures.size == 1
  }
}

// What a name could have around the typed word, from the likeliest to the least.
table Likeness | before: Str | after: Str | rank: Int {
  whole        | ""          | ""         | 0
  with_s       | ""          | "S"        | 1
  with_es      | ""          | "es"       | 1
  two_words    | ""          | " paste"   | 2
  possessive   | ""          | "'s"       | 2
  longer       | ""          | "a"        | 2
  past_s       | ""          | "s, dried" | 2
  later        | "Baby "     | ""         | 3
  later_s      | "Baby "     | "s"        | 3
}

test "a whole name is offered first, then one with s or es added, and then the rest" (
  stock: Map<Likeness, Bool>,
) {
  (stem, typed) = each(("Tomate", "tomate"), ("Pâté", "PÂTÉ"), ("Pâté", "pate"))
  var all = List<Item>(), ranks = Map<Text, Int>()
  for likeness, is_dish in stock {
    name = "{likeness.before}{stem}{likeness.after}"
    all.push(if is_dish { dish(name, 1, []) } else { stocked(name, :piece, own: ["slice"]) })

    // Among the rest, dishes come last.
    ranks[name] = likeness.rank + if is_dish and likeness.rank >= 2 { 2 } else { 0 }
  }

  kitchen = kitchen_of(all)
  for line in [typed, "1 {typed}", "1 kg {typed}"] {
    offered = Jotting.parse(line, kitchen).matches(kitchen)
    expect offered.map(id => ranks[id]) == ranks.values().sorted()
  }

  counted = Jotting.parse("2 slices {typed}", kitchen).matches(kitchen).map(id => ranks[id])
  expect counted == counted.sorted()
}
