// Fractions as they're taught at school, for claims to use. None of this runs.

pub spec data Fraction { top: Int, bottom: Int } where top >= 0 and bottom > 0

pub spec fn Fraction.equals(self, other: Fraction) -> Bool {
  @top * other.bottom == other.top * @bottom
}

pub spec fn Fraction.is_below(self, other: Fraction) -> Bool {
  @top * other.bottom < other.top * @bottom
}

pub spec fn Fraction.plus(self, other: Fraction) -> Fraction {
  Fraction { top: @top * other.bottom + other.top * @bottom, bottom: @bottom * other.bottom }
}

pub spec fn Fraction.times(self, other: Fraction) -> Fraction {
  Fraction { top: @top * other.top, bottom: @bottom * other.bottom }
}

pub spec fn Fraction.over(self, other: Fraction) -> Fraction {
  require other.top > 0

  Fraction { top: @top * other.bottom, bottom: @bottom * other.top }
}

pub spec fn zero() -> Fraction { Fraction { top: 0, bottom: 1 } }

pub spec fn total(parts: [Fraction]) -> Fraction {
  if parts.size == 0 { zero() } else { total(parts[..parts.size - 1]).plus(parts[parts.size - 1]) }
}

// The next four say that it makes no difference whether fractions are in their lowest terms.
pub proof fn same_sum(x: Fraction, y: Fraction, answer: Fraction, a: Fraction, b: Fraction) {
  require answer.equals(x.plus(y))
  claim if x.equals(a) and y.equals(b) { answer.equals(a.plus(b)) }
}

pub proof fn same_product(x: Fraction, y: Fraction, answer: Fraction, a: Fraction, b: Fraction) {
  require answer.equals(x.times(y))
  claim if x.equals(a) and y.equals(b) { answer.equals(a.times(b)) }
}

pub proof fn same_quotient(x: Fraction, y: Fraction, answer: Fraction, a: Fraction, b: Fraction) {
  require y.top > 0 and answer.equals(x.over(y))
  claim if x.equals(a) and y.equals(b) { b.top > 0 and answer.equals(a.over(b)) }
}

pub proof fn same_comparison(x: Fraction, y: Fraction, a: Fraction, b: Fraction) {
  claim if x.equals(a) and y.equals(b) { x.equals(y) == a.equals(b) }
}

// These are the usual rules of algebra, for fractions that may not be in their lowest terms.
pub proof fn both_equal(x: Fraction, a: Fraction, b: Fraction) {
  require x.equals(a) and x.equals(b)
  claim a.equals(b)
}

pub proof fn equal_products(x: Fraction, y: Fraction, a: Fraction, b: Fraction) {
  require x.equals(a) and y.equals(b)
  claim x.times(y).equals(a.times(b))
}

pub proof fn equal_sums(x: Fraction, y: Fraction, a: Fraction, b: Fraction) {
  require x.equals(a) and y.equals(b)
  claim x.plus(y).equals(a.plus(b))
}

pub proof fn last_factor_cancels(
  x: Fraction,
  y: Fraction,
  a: Fraction,
  b: Fraction,
  last: Fraction,
) {
  require last.top > 0 and x.times(y.times(last)).equals(a.times(b.times(last)))
  claim x.times(y).equals(a.times(b))

  prove rise(x.times(y.times(last)), a.times(b.times(last)))
    == rise(x.times(y), a.times(b)) * (last.top * last.bottom)
  prove rise(x.times(y), a.times(b)) == 0
}

pub proof fn middle_cancels(a: Fraction, middle: Fraction, b: Fraction, product: Fraction) {
  require middle.top > 0 and a.times(b).equals(product)
  claim a.over(middle).times(middle.times(b)).equals(product)
}

// If x/y is a/b, and zy is cb, then xz is ac.
pub proof fn divisors_cancel(
  x: Fraction,
  y: Fraction,
  z: Fraction,
  a: Fraction,
  b: Fraction,
  c: Fraction,
) {
  require y.top > 0 and b.top > 0 and x.over(y).equals(a.over(b)) and z.times(y).equals(c.times(b))
  claim x.times(z).equals(a.times(c))

  equal_products(x.over(y), z.times(y), a.over(b), c.times(b))
  both_equal(x.over(y).times(z.times(y)), a.over(b).times(c.times(b)), x.times(z))
}

// If xy is a, then it's (a/b)b too, and both sides can be divided by the same part.
pub proof fn equal_shares(x: Fraction, y: Fraction, a: Fraction, b: Fraction, part: Fraction) {
  require b.top > 0 and part.top > 0 and x.times(y).equals(a)
  claim x.times(y).equals(a.over(b).times(b))
  claim x.over(part).times(y).equals(a.over(b).over(part).times(b))
}

// `a + b * factor` rises if either term does, so long as neither falls.
pub proof fn sum_rises(
  a: Fraction,
  b: Fraction,
  new_a: Fraction,
  new_b: Fraction,
  factor: Fraction,
) {
  spec sum = a.plus(b.times(factor))
  spec new_sum = new_a.plus(new_b.times(factor))

  require factor.top > 0 and not new_a.is_below(a) and not new_b.is_below(b)

  claim not new_sum.is_below(sum)
  claim if a.is_below(new_a) or b.is_below(new_b) { sum.is_below(new_sum) }

  scaling_keeps_order(b, new_b, factor)
  adding_keeps_order(a, b.times(factor), new_a, new_b.times(factor))
}

proof fn scaling_keeps_order(a: Fraction, b: Fraction, factor: Fraction) {
  require factor.top > 0
  claim a.times(factor).is_below(b.times(factor)) == a.is_below(b)
}

proof fn adding_keeps_order(a: Fraction, b: Fraction, new_a: Fraction, new_b: Fraction) {
  require not new_a.is_below(a) and not new_b.is_below(b)
  claim not new_a.plus(new_b).is_below(a.plus(b))
  claim if a.is_below(new_a) or b.is_below(new_b) { a.plus(b).is_below(new_a.plus(new_b)) }

  first = rise(a, new_a) * (b.bottom * new_b.bottom)
  second = rise(b, new_b) * (a.bottom * new_a.bottom)
  prove rise(a.plus(b), new_a.plus(new_b)) == first + second
}

spec fn rise(from: Fraction, to: Fraction) -> Int { to.top * from.bottom - from.top * to.bottom }

pub proof fn total_of_one_part(parts: [Fraction], at: Int) {
  require 0 <= at and every i in 0..parts.size { i == at or parts[i].top == 0 }
  claim total(parts).equals(if at < parts.size { parts[at] } else { zero() })

  if parts.size > 0 { total_of_one_part(parts[..parts.size - 1], at) }
}

pub proof fn total_grows_with_a_part(
  before: [Fraction],
  after: [Fraction],
  at: Int,
  more: Fraction,
) {
  require 0 <= at < before.size and after.size == before.size
  require every i in 0..before.size { i == at or after[i] == before[i] }
  require after[at].equals(before[at].plus(more))
  claim total(after).equals(total(before).plus(more))
  decreases before.size

  last = before.size - 1
  (was, now) = (total(before[..last]), total(after[..last]))
  if at == last {
    second_term_grows(was, before[last], after[last], more)
  } else {
    total_grows_with_a_part(before[..last], after[..last], at, more)
    first_term_grows(was, now, before[last], more)
  }
}

pub proof fn total_scales(parts: [Fraction], scaled: [Fraction], factor: Fraction) {
  require scaled.size == parts.size
    and every i in 0..parts.size { scaled[i] == parts[i].times(factor) }
  claim total(scaled).equals(total(parts).times(factor))
  decreases parts.size

  if parts.size == 0 { return }
  last = parts.size - 1
  total_scales(parts[..last], scaled[..last], factor)
  like_terms_gather(
    total(scaled[..last]),
    total(scaled),
    zero(),
    total(parts[..last]),
    parts[last],
    factor,
  )
}

proof fn first_term_grows(a: Fraction, new_a: Fraction, b: Fraction, more: Fraction) {
  require new_a.equals(a.plus(more))
  claim new_a.plus(b).equals(a.plus(b).plus(more))
}

proof fn second_term_grows(a: Fraction, b: Fraction, new_b: Fraction, more: Fraction) {
  require new_b.equals(b.plus(more))
  claim a.plus(new_b).equals(a.plus(b).plus(more))
}

// If x is r + az, and y is x + bz, then y is r + (a + b)z.
pub proof fn like_terms_gather(
  x: Fraction,
  y: Fraction,
  r: Fraction,
  a: Fraction,
  b: Fraction,
  z: Fraction,
) {
  require x.equals(r.plus(a.times(z))) and y.equals(x.plus(b.times(z)))
  claim y.equals(r.plus(a.plus(b).times(z)))

  spread = r.plus(a.times(z).plus(b.times(z)))
  prove spread == r.plus(a.times(z)).plus(b.times(z))
  equal_sums(r, a.times(z).plus(b.times(z)), r, a.plus(b).times(z))
  same_sum(x, b.times(z), y, r.plus(a.times(z)), b.times(z))
}

// If x is a + bc, then zx is za + zbc.
pub proof fn factor_spreads(x: Fraction, a: Fraction, b: Fraction, c: Fraction, z: Fraction) {
  require x.equals(a.plus(b.times(c)))
  claim z.times(x).equals(z.times(a).plus(z.times(b).times(c)))
}
