import ./examples { unit_amount }

test "each unit is the right multiple of a smaller one" {
  multiples: [(Unit, Int, Unit)] = [
    (:kg, 1000, :g), (:lb, 16, :oz), (:tbsp, 3, :tsp), (:fl_oz, 2, :tbsp), (:cup, 8, :fl_oz),
    (:pint, 2, :cup), (:quart, 2, :pint), (:gallon, 4, :quart), (:liter, 1000, :ml),
    (:dozen, 12, :piece),
  ]
  for (large, count, small) in multiples {
    expect Conversions {}.convert(unit_amount(count, small), large.kind) == large.in_base_units()
  }
}

test "the US units are tied to the metric ones by their definitions" {
  inch = Ratio(254, 100)
  expect Unit.gallon.in_base_units() == Ratio.whole(231).times(inch).times(inch).times(inch)
  expect Unit.lb.in_base_units() == Ratio(7000 * 6_479_891, 100_000_000)  // 7,000 grains.
}

test "volume and weight are converted only by a stated density" {
  honey = Conversions {
    density: Density { volume: unit_amount(1, :cup), weight: unit_amount(336, :g) },
  }

  expect honey.convert(unit_amount(2, :tbsp), :weight) == Ratio.whole(42)
  expect honey.convert(unit_amount(7, :g), :volume) == Unit.tsp.in_base_units()
  expect honey.convert(unit_amount(1, :piece), :weight) is none

  expect Conversions {}.convert(unit_amount(1, :ml), :weight) is none
  expect Conversions {}.convert(unit_amount(1, :oz), :volume) is none
}

test "spoons become pieces only when both have been weighed" {
  var garlic = Conversions { piece_weight: unit_amount(6, :g) }
  expect garlic.convert(unit_amount(1, :dozen), :weight) == Ratio.whole(72)
  expect garlic.convert(unit_amount(1, :tbsp), :count) is none

  garlic.density = Density { volume: unit_amount(1, :tsp), weight: unit_amount(3, :g) }
  expect garlic.convert(unit_amount(1, :tbsp), :count) == Ratio(3, 2)
}
