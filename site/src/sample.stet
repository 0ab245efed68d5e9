// The small bistro that a first visit finds. Its honey has no density, and its trout is priced too
// low, so that there's something to put right.
import text_search
import ./rules/amount { Amount }
import ./rules/items {
  Dish, Ingredient, Item, Line, LineUnit, Pack, Portions, Quantity, Recipe, Sauce, Trim,
}
import ./rules/kitchen { Kitchen }
import ./rules/pricing { Margin, Price }
import ./rules/units { Conversions, Density, UnitAmount, Unit }

pub fn bistro() -> Kitchen {
  all = ingredients() + sauces() + dishes()
  Kitchen.from_items(Map.of(all, item => (id_of(item.title()), item))) catch _ {
    panic("the sample's recipes use only what it lists")
  }
}

fn ingredients() -> List<Item> {
  [
    bought("Hanger steak", :case, unit_amount("10", :lb), 139.00, trim: 18),
    bought("Whole trout", :case, unit_amount("10", :lb), 84.00, trim: 45),
    bought("Chicken legs", :case, unit_amount("40", :lb), 118.00, trim: 10),
    bought("Mussels", :bag, unit_amount("10", :lb), 38.50, trim: 8),
    bought("Veal bones", :case, unit_amount("50", :lb), 112.50),
    bought("Potatoes", :sack, unit_amount("50", :lb), 31.00, trim: 20),
    bought(
      "Onions",
      :sack,
      unit_amount("25", :lb),
      19.50,
      trim: 12,
      cup_grams: "160",
      piece_grams: "250",
    ),
    bought("Shallots", :bag, unit_amount("5", :lb), 14.25, trim: 15, cup_grams: "160"),
    bought("Garlic", :bag, unit_amount("1", :lb), 5.40, trim: 13, cup_grams: "136"),
    bought("Mushrooms", :box, unit_amount("5", :lb), 21.00, trim: 5),
    bought("Lemons", :case, unit_amount("115", :piece), 48.00),
    bought("Parsley", :bunch, unit_amount("60", :g), 1.20, trim: 40, cup_grams: "60"),
    bought("Thyme", :bunch, unit_amount("1", :oz), 2.25, trim: 35),
    bought("Butter", :case, unit_amount("36", :lb), 158.40, cup_grams: "227"),
    bought("Heavy cream", :carton, unit_amount("1", :quart), 6.80),
    bought("Gruyère", :pack, unit_amount("6", :lb), 98.00, trim: 6),
    bought("Eggs", :case, unit_amount("15", :dozen), 52.20, trim: 12, piece_grams: "57"),
    bought("Baguette", :bag, unit_amount("6", :piece), 15.00),
    bought("Flour", :sack, unit_amount("25", :kg), 28.00, cup_grams: "125"),
    bought("Honey", :jar, unit_amount("5", :lb), 27.50),
    bought("Sunflower oil", :jug, unit_amount("1", :gallon), 17.60),
    bought("Red wine", :bottle, unit_amount("750", :ml), 9.00),
    bought("White wine", :bottle, unit_amount("750", :ml), 8.25),
  ]
}

fn sauces() -> List<Item> {
  [
    sauce("Veal stock", unit_amount("8", :quart), [
      line("15", :lb, "Veal bones"), line("4", :piece, "Onions"), line("1/2", none, "Thyme"),
    ]),
    sauce("Demi-glace", unit_amount("1", :quart), [
      line("3", :quart, "Veal stock"), line("1", :cup, "Red wine"),
    ]),
    sauce("Bordelaise", unit_amount("2", :cup), [
      line("1 1/2", :cup, "Demi-glace"), line("1/2", none, "Red wine"),
      line("1/4", :cup, "Shallots"), line("3", :tbsp, "Butter"),
    ]),
    sauce("Aioli", unit_amount("2 1/2", :cup), [
      line("2", :cup, "Sunflower oil"), line("3", :piece, "Eggs"),
      line("4", :tsp, "Garlic"), line("1", :piece, "Lemons"),
    ]),
    sauce("Frites", unit_amount("3", :kg), [
      line("5", :kg, "Potatoes"), line("3", :cup, "Sunflower oil"),
    ]),
  ]
}

fn dishes() -> List<Item> {
  [
    dish("Steak frites", 4, 70, 36.00, [
      line("2", :lb, "Hanger steak"), line("3/4", :cup, "Bordelaise"), line("800", :g, "Frites"),
      line("1/2", :cup, "Aioli"), line("4", :tbsp, "Butter"), line("2", :tbsp, "Parsley"),
    ]),
    dish("Moules marinières", 2, 70, 26.00, [
      line("1", :kg, "Mussels"), line("1", :cup, "White wine"), line("1/2", :cup, "Heavy cream"),
      line("80", :g, "Shallots"), line("400", :g, "Frites"), line("4", :tbsp, "Aioli"),
    ]),
    dish("Trout meunière", 2, 70, 22.00, [
      line("14", :oz, "Whole trout"), line("6", :tbsp, "Butter"), line("400", :g, "Potatoes"),
      line("1", :piece, "Lemons"), line("3", :tbsp, "Parsley"), line("1/4", :cup, "Flour"),
    ]),
    dish("Coq au vin", 6, 72, 28.00, [
      line("5", :lb, "Chicken legs"), line("1", none, "Red wine"), line("1", :lb, "Mushrooms"),
      line("1", :cup, "Demi-glace"), line("12", :oz, "Shallots"), line("1.2", :kg, "Potatoes"),
    ]),
    dish("Onion soup", 8, 75, 15.00, [
      line("2", :kg, "Onions"), line("2 1/2", :quart, "Veal stock"), line("320", :g, "Gruyère"),
      line("1/2", :piece, "Baguette"), line("100", :g, "Butter"),
    ]),
    dish("Honey madeleines", 4, 85, none, [
      line("125", :g, "Butter"), line("3", :piece, "Eggs"), line("1", :cup, "Flour"),
      line("6", :tbsp, "Honey"), line("1", :piece, "Lemons"),
    ]),
  ]
}

fn bought(
  name: Str,
  pack: Pack,
  contents: UnitAmount,
  price: Price,
  trim: Trim = 0,
  cup_grams: Str? = none,
  piece_grams: Str? = none,
) -> Item {
  var conversions = Conversions {}
  if cup_grams is some(grams) {
    conversions.density = Density { volume: unit_amount("1", :cup), weight: unit_amount(grams, :g) }
  }

  if piece_grams is some(grams) { conversions.piece_weight = unit_amount(grams, :g) }
  :ingredient(Ingredient { name, pack, contents, price, trim, conversions })
}

fn sauce(name: Str, makes: UnitAmount, lines: List<Line>) -> Item {
  :recipe(Recipe { name, role: :sauce(Sauce { makes }), lines })
}

fn dish(
  name: Str,
  portions: Portions,
  target_margin: Margin,
  menu_price: Price?,
  lines: List<Line>,
) -> Item {
  :recipe(Recipe { name, role: :dish(Dish { portions, target_margin, menu_price }), lines })
}

fn line(typed: Str, unit: Unit?, name: Str) -> Line {
  quantity = Quantity { amount: amount_of(typed), unit: unit.map(it => LineUnit.standard(it)) }
  Line { id: id_of(name), item: id_of(name), quantity }
}

fn unit_amount(typed: Str, unit: Unit) -> UnitAmount {
  UnitAmount { amount: amount_of(typed), unit }
}

fn amount_of(typed: Str) -> Amount {
  Amount.parse(typed) else panic("the sample's amounts can be read")
}

fn id_of(name: Str) -> Text { text_search.fold(name).replace(" ", "-") }
