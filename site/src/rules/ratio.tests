type Divisor = u16 where it > 0

test "three thirds are exactly one" {
  third = Ratio(1, 3)
  expect third.plus(third).plus(third) == Ratio.whole(1)
  expect third.times_rounded_up(3, 1) == 1
}

test "fractions agree with whole numbers" (a: u16, b: Divisor, c: Divisor, d: Divisor) {
  (left, right) = (Ratio(a, b), Ratio(c, d))
  expect left.plus(right) == Ratio(Int(a) * d + Int(c) * b, Int(b) * d)
  expect left.times(right).over(right) == left
  expect left.times_rounded_up(c, d) == (Int(a) * c).ceil_div(Int(b) * d)
}

test "a half is rounded up, and only when it's written" {
  expect Ratio(1005, 1000).to_fixed(2) == "1.01"
  expect Ratio(10_049, 10_000).to_fixed(2) == "1.00"
  expect Ratio(1, 20).to_fixed(2) == "0.05"
  expect Ratio(5, 2).to_fixed(0) == "3"
  expect Ratio.whole(0).to_fixed(1) == "0.0"
}

test "numbers can outgrow an Int" {
  large = Ratio.whole(1_000_000_000_000_000_000)
  expect large.times(large).to_fixed(0) == "1{"0".repeat(36)}"
  expect Ratio(1, 4).to_float() == 0.25
}
