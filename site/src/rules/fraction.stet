// Fractions as they're taught at school, for claims to use. None of this runs.

pub spec data Fraction { top: Int, bottom: Int } where top >= 0 and bottom > 0

pub spec fn Fraction.equals(self, other: Fraction) -> Bool {
  @top * other.bottom == other.top * @bottom
}

pub spec fn Fraction.plus(self, other: Fraction) -> Fraction {
  Fraction { top: @top * other.bottom + other.top * @bottom, bottom: @bottom * other.bottom }
}

pub spec fn Fraction.times(self, other: Fraction) -> Fraction {
  Fraction { top: @top * other.top, bottom: @bottom * other.bottom }
}

proof fn equality_carries(a: Fraction, b: Fraction, c: Fraction) {
  claim if a.equals(b) and b.equals(c) { a.equals(c) }
}

proof fn equals_add_alike(a: Fraction, b: Fraction, c: Fraction, d: Fraction) {
  claim if a.equals(c) and b.equals(d) { a.plus(b).equals(c.plus(d)) }
}

proof fn equals_scale_alike(a: Fraction, b: Fraction, factor: Fraction) {
  claim if a.equals(b) { a.times(factor).equals(b.times(factor)) }
}

// Reducing the fractions along the way doesn't change `a + b * factor`.
pub proof fn same_sum(
  like_a: Fraction,
  like_b: Fraction,
  factor: Fraction,
  product: Fraction,
  sum: Fraction,
  a: Fraction,
  b: Fraction,
) {
  require like_a.equals(a) and like_b.equals(b)
  require product.equals(like_b.times(factor)) and sum.equals(like_a.plus(product))
  claim sum.equals(a.plus(b.times(factor)))

  equals_scale_alike(like_b, b, factor)
  equality_carries(product, like_b.times(factor), b.times(factor))
  equals_add_alike(like_a, product, a, b.times(factor))
  equality_carries(sum, like_a.plus(product), a.plus(b.times(factor)))
}
