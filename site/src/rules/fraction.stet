// Fractions as they're taught at school, for claims to use. None of this runs.

pub spec data Fraction { top: Int, bottom: Int } where top >= 0 and bottom > 0

pub spec fn Fraction.equals(self, other: Fraction) -> Bool {
  @top * other.bottom == other.top * @bottom
}

pub spec fn Fraction.is_below(self, other: Fraction) -> Bool {
  @top * other.bottom < other.top * @bottom
}

pub spec fn Fraction.plus(self, other: Fraction) -> Fraction {
  Fraction { top: @top * other.bottom + other.top * @bottom, bottom: @bottom * other.bottom }
}

pub spec fn Fraction.times(self, other: Fraction) -> Fraction {
  Fraction { top: @top * other.top, bottom: @bottom * other.bottom }
}

pub spec fn Fraction.over(self, other: Fraction) -> Fraction {
  require other.top > 0

  Fraction { top: @top * other.bottom, bottom: @bottom * other.top }
}

// The next three say that it makes no difference whether fractions are in their lowest terms.
pub proof fn same_sum(x: Fraction, y: Fraction, answer: Fraction, a: Fraction, b: Fraction) {
  require answer.equals(x.plus(y))
  claim if x.equals(a) and y.equals(b) { answer.equals(a.plus(b)) }
}

pub proof fn same_product(x: Fraction, y: Fraction, answer: Fraction, a: Fraction, b: Fraction) {
  require answer.equals(x.times(y))
  claim if x.equals(a) and y.equals(b) { answer.equals(a.times(b)) }
}

pub proof fn same_quotient(x: Fraction, y: Fraction, answer: Fraction, a: Fraction, b: Fraction) {
  require y.top > 0 and answer.equals(x.over(y))
  claim if x.equals(a) and y.equals(b) { b.top > 0 and answer.equals(a.over(b)) }
}

pub proof fn both_equal(x: Fraction, a: Fraction, b: Fraction) {
  require x.equals(a) and x.equals(b)
  claim a.equals(b)
}

pub proof fn equal_products(x: Fraction, y: Fraction, a: Fraction, b: Fraction) {
  require x.equals(a) and y.equals(b)
  claim x.times(y).equals(a.times(b))
}

// `a + b * factor` rises if either term does, so long as neither falls.
pub proof fn sum_rises(
  a: Fraction,
  b: Fraction,
  new_a: Fraction,
  new_b: Fraction,
  factor: Fraction,
) {
  spec sum = a.plus(b.times(factor))
  spec new_sum = new_a.plus(new_b.times(factor))

  require factor.top > 0 and not new_a.is_below(a) and not new_b.is_below(b)

  claim not new_sum.is_below(sum)
  claim if a.is_below(new_a) or b.is_below(new_b) { sum.is_below(new_sum) }

  scaling_keeps_order(b, new_b, factor)
  adding_keeps_order(a, b.times(factor), new_a, new_b.times(factor))
}

proof fn scaling_keeps_order(a: Fraction, b: Fraction, factor: Fraction) {
  require factor.top > 0
  claim a.times(factor).is_below(b.times(factor)) == a.is_below(b)
}

proof fn adding_keeps_order(a: Fraction, b: Fraction, new_a: Fraction, new_b: Fraction) {
  require not new_a.is_below(a) and not new_b.is_below(b)
  claim not new_a.plus(new_b).is_below(a.plus(b))
  claim if a.is_below(new_a) or b.is_below(new_b) { a.plus(b).is_below(new_a.plus(new_b)) }

  first = rise(a, new_a) * (b.bottom * new_b.bottom)
  second = rise(b, new_b) * (a.bottom * new_a.bottom)
  prove rise(a.plus(b), new_a.plus(new_b)) == first + second
}

spec fn rise(from: Fraction, to: Fraction) -> Int { to.top * from.bottom - from.top * to.bottom }
