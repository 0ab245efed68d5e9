import ./examples { unit_amount }
import ./items { Ingredient }

// Worked out in whole numbers, apart from Ratio and from how an amount is written.
fn could_be_typed(top: Int, bottom: Int) -> Bool {
  var common = top, rest = bottom
  while rest > 0 { (common, rest) = (rest, common % rest) }
  top / bottom <= 999_999 and bottom / common <= 1_000_000
}

test "a count is refused just when what it held couldn't be typed" {
  numbers = [1, 3, 7, 64, 750, 9999, 10_000, 10_001, 999_999]
  for top in numbers {
    for bottom in numbers[..] + [1_000_000] {
      for (size, trim) in [(1, 0), (1, 35), (1, 99), (100, 1), (750, 0), (999_999, 50)] {
        was = Ingredient {
          name: "a",
          pack: :bag,
          contents: unit_amount(size, :oz),
          price: none,
          trim,
        }

        (above, below) = (top * size * (100 - trim), bottom * 100)
        expected = if could_be_typed(above, below) { some(Ratio(above, below)) } else { none }
        packs = Quantity { amount: Amount { top, bottom }, unit: none }
        expect spelled_out(packs, :ingredient(was))?.amount.ratio() == expected
      }
    }
  }
}
