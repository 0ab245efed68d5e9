// Units, and the conversions between weight, volume and count.
import json { Json }
import ./amount { Amount }
import ./meaning { true_conversion, true_grams, true_size, true_unit }
import ./ratio { Ratio }

pub type Kind = weight | volume | count

// Grams, milliliters or pieces.
type BaseUnits = Decimal(11)

// Spoons, cups and the rest are the US ones, at their exact legal sizes.
pub table Unit | label: Str | kind: Kind | size: BaseUnits {
  g            | "g"        | :weight    | 1
  kg           | "kg"       | :weight    | 1000
  oz           | "oz"       | :weight    | 28.349523125
  lb           | "lb"       | :weight    | 453.59237
  tsp          | "tsp"      | :volume    | 4.92892159375
  tbsp         | "tbsp"     | :volume    | 14.78676478125
  fl_oz        | "fl oz"    | :volume    | 29.5735295625
  cup          | "cup"      | :volume    | 236.5882365
  pint         | "pt"       | :volume    | 473.176473
  quart        | "qt"       | :volume    | 946.352946
  gallon       | "gal"      | :volume    | 3785.411784
  ml           | "ml"       | :volume    | 1
  liter        | "L"        | :volume    | 1000
  piece        | "piece"    | :count     | 1
  dozen        | "dozen"    | :count     | 12
}

pub fn Unit.in_base_units(self) -> Ratio {
  claim result.top() > 0 and result.equals(true_unit(self))

  Ratio(@size.units, BaseUnits(1).units)
}

// The unit in which to give a little of something that comes in this one.
pub table small_unit(unit: Unit) -> Unit {
  :g or :kg        => :g
  :oz or :lb       => :oz
  :ml or :liter    => :ml
  :piece or :dozen => :piece
  else             => :fl_oz
}

// An amount in a standard unit, such as 2 cups. A clove or a ladle is an OwnMeasure, in items.stet.
pub data UnitAmount { amount: Amount, unit: Unit }

pub fn UnitAmount.in_base_units(self) -> Ratio {
  claim result.top() > 0 and result.equals(true_size(self))

  @amount.ratio().times(@unit.in_base_units())
}

pub type Weight = UnitAmount where it.unit.kind == :weight
pub type Volume = UnitAmount where it.unit.kind == :volume

// As in "1 cup weighs 125 g".
pub data Density { volume: Volume, weight: Weight }

// What the cook has stated about one ingredient or sauce. Nothing is assumed, not even of water.
pub data Conversions { density: Density? = none, piece_weight: Weight? = none }
pub Conversions is Json

pub spec fn Conversions.can_weigh(self, kind: Kind) -> Bool {
  match kind {
    :weight => true
    :volume => @density is not none
    :count => @piece_weight is not none
  }
}

// What one gram, one milliliter or one piece weighs, in grams.
pub fn Conversions.grams_in_one(self, kind: Kind) -> Ratio? {
  claim (result is not none) == @can_weigh(kind)
  claim if result is some(grams) { grams.top() > 0 and grams.equals(true_grams(self, kind)) }

  match kind {
    :weight => Ratio.whole(1)
    :volume => {
      density = try @density
      density.weight.in_base_units().over(density.volume.in_base_units())
    }
    :count => (try @piece_weight).in_base_units()
  }
}

// Returns what's given in grams, milliliters or pieces.
pub fn Conversions.convert(self, given: UnitAmount, to: Kind) -> Ratio? {
  spec from = given.unit.kind
  claim (result is not none) == (from == to or (@can_weigh(from) and @can_weigh(to)))

  claim if result is some(converted) { converted.equals(true_conversion(self, given, to)) }

  // Converting never makes something vanish, and so come free.
  claim if result is some(converted) { converted.top() > 0 }

  if given.unit.kind == to { return given.in_base_units() }
  grams = given.in_base_units().times(try @grams_in_one(given.unit.kind))
  grams.over(try @grams_in_one(to))
}
