// Exact fractions of any size. A teaspoon is a third of a tablespoon, and sauces are made of
// fractions of other sauces, so any fixed number of decimals would tip some price over its step.
import big { Nat }
import ./fraction { Fraction }

// A fraction that's never negative.
pub type Ratio { numerator: Nat, denominator: Nat }
  claim @denominator.value() > 0

pub spec fn Ratio.top(self) -> Int {
  claim result >= 0

  @numerator.value()
}

pub spec fn Ratio.bottom(self) -> Int {
  claim result > 0

  @denominator.value()
}

pub spec fn Ratio.value(self) -> Fraction { Fraction { top: @top(), bottom: @bottom() } }

pub spec fn Ratio.equals(self, other: Fraction) -> Bool {
  opaque

  @value().equals(other)
}

pub fn Ratio.whole(number: Int) -> Ratio {
  require number >= 0
  claim result.top() == number and result.bottom() == 1

  Ratio { numerator: Nat.from_u64(u64(number)), denominator: Nat.from_u64(1) }
}

pub fn Ratio.new(top: Int, bottom: Int) -> Ratio {
  require top >= 0 and bottom > 0
  claim result.equals(Fraction { top, bottom })
  claim (result.top() > 0) == (top > 0)

  reduced(Nat.from_u64(u64(top)), Nat.from_u64(u64(bottom)))
}

// Lowest terms keep the numbers short, and let `==` compare fractions. The library's gcd isn't
// proved, so its answer is only used once it has been seen to divide both.
fn reduced(numerator: Nat, denominator: Nat) -> Ratio {
  proved require denominator.value() > 0
  claim result.top() * denominator.value() == numerator.value() * result.bottom()
  claim (result.top() > 0) == (numerator.value() > 0)

  common = numerator.gcd(denominator)
  if divide_exactly(numerator, common) is some(top)
      and divide_exactly(denominator, common) is some(bottom) {
    return Ratio { numerator: top, denominator: bottom }
  }

  Ratio { numerator, denominator }
}

fn divide_exactly(number: Nat, divisor: Nat) -> Nat? {
  claim if result is some(quotient) { quotient.value() * divisor.value() == number.value() }

  division = try number.div_rem(divisor)
  if division.remainder.is_zero() { division.quotient } else { none }
}

pub fn Ratio.is_zero(self) -> Bool {
  claim result == (@top() == 0)

  @numerator.is_zero()
}

pub fn Ratio.is_below(self, other: Ratio) -> Bool {
  claim result == (@top() * other.bottom() < other.top() * @bottom())

  @numerator.mul(other.denominator).compare(other.numerator.mul(@denominator)) < 0
}

// Unlike `==`, this doesn't depend on both being in their lowest terms, which isn't proved.
pub fn Ratio.is_same_as(self, other: Ratio) -> Bool {
  claim every a: Fraction {
    every b: Fraction {
      if @equals(a) and other.equals(b) { result == a.equals(b) }
    }
  } by {
    fraction.same_comparison(@value(), other.value(), a, b)
  }

  not @is_below(other) and not other.is_below(self)
}

pub fn Ratio.plus(self, other: Ratio) -> Ratio {
  claim every a: Fraction {
    every b: Fraction {
      if @equals(a) and other.equals(b) { result.equals(a.plus(b)) }
    }
  } by {
    fraction.same_sum(@value(), other.value(), result.value(), a, b)
  }

  sum = @numerator.mul(other.denominator).add(other.numerator.mul(@denominator))
  reduced(sum, @denominator.mul(other.denominator))
}

pub fn Ratio.times(self, other: Ratio) -> Ratio {
  claim every a: Fraction {
    every b: Fraction {
      if @equals(a) and other.equals(b) { result.equals(a.times(b)) }
    }
  } by {
    fraction.same_product(@value(), other.value(), result.value(), a, b)
  }

  claim (result.top() > 0) == (@top() > 0 and other.top() > 0)

  reduced(@numerator.mul(other.numerator), @denominator.mul(other.denominator))
}

pub fn Ratio.over(self, other: Ratio) -> Ratio {
  require not other.is_zero()
  claim every a: Fraction {
    every b: Fraction {
      if @equals(a) and other.equals(b) { b.top > 0 and result.equals(a.over(b)) }
    }
  } by {
    fraction.same_quotient(@value(), other.value(), result.value(), a, b)
  }

  claim (result.top() > 0) == (@top() > 0)

  reduced(@numerator.mul(other.denominator), @denominator.mul(other.numerator))
}

// Returns none if either is too large for an Int.
pub fn Ratio.top_and_bottom(self) -> (Int, Int)? {
  claim if result is some((top, bottom)) { top == @top() and bottom == @bottom() }

  (try @numerator.to_integer().to_int(), try @denominator.to_integer().to_int())
}

// Multiplies by `top / bottom` and rounds up. Returns none if that's too large for an Int.
pub fn Ratio.times_rounded_up(self, top: Int, bottom: Int) -> Int? {
  require top >= 0 and bottom > 0
  spec above = @top() * top
  spec below = @bottom() * bottom
  claim if result is some(whole) { whole >= 0 and (whole - 1) * below < above <= whole * below }
  claim if result is none { above > Int.max_value() * below }

  dividend = @numerator.mul(Nat.from_u64(u64(top)))
  divide_rounding_up(dividend, @denominator.mul(Nat.from_u64(u64(bottom))))
}

fn divide_rounding_up(dividend: Nat, divisor: Nat) -> Int? {
  spec above = dividend.value()
  spec below = divisor.value()
  claim if result is some(whole) { whole >= 0 and (whole - 1) * below < above <= whole * below }
  claim if result is none { above > Int.max_value() * below }

  division = dividend.div_rem(divisor) else panic("a denominator is never zero")
  whole = try division.quotient.to_integer().to_int()
  if division.remainder.is_zero() { whole } else { whole.checked_add(1) }
}

// Writes the number with exactly this many decimals. A half is rounded up.
pub fn Ratio.to_fixed(self, places: Size) -> Text {
  scaled = @numerator.mul(Nat.from_u64(10).pow(places))
  division = scaled.shl(1).add(@denominator).div_rem(@denominator.shl(1))
    else panic("a denominator is never zero")
  digits = division.quotient.decimal().pad_start(places + 1, '0')
  point = digits.size - places
  if places == 0 { digits } else { "{digits[..point]}.{digits[point..]}" }
}

// This is only for drawing and sorting. No figure on the page is worked out from a float.
pub fn Ratio.to_float(self) -> F64 {
  @numerator.to_integer().divide_to_float(@denominator.to_integer()) else F64.max_value()
}
