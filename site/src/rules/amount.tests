fn rewritten(typed: Str) -> Text? { Amount.parse(typed)?.text() }

test "whole numbers, decimals and fractions are read" {
  for typed in ["1.5", "1,5", "3/2", "1 1/2", "1½", " 1 ½ ", "1.500"] {
    expect Amount.parse(typed)?.ratio() == Ratio(3, 2)
  }

  expect Amount.parse(".05")?.ratio() == Ratio(1, 20)
  expect Amount.parse("999999.999999") is not none
}

test "anything that isn't plainly an amount above zero is refused" {
  for typed in [
    "", "0", "0.0", "0/3", "1/0", "-2", "two", "1 2", "1.2.3", "1,500", "1e3", "½½", "½5",
  ] {
    expect Amount.parse(typed) is none
  }

  expect Amount.parse("9".repeat(30)) is none
  expect Amount.parse("0.{"1".repeat(30)}") is none
}

test "an amount is written in the style that it was typed in" {
  expect rewritten("0.25") == "0.25"
  expect rewritten("1/4") == "¼"
  expect rewritten("5/3") == "1⅔"
  expect rewritten("1 1/16") == "1 1/16"
  expect rewritten("4/2") == "2"
}

test "an amount reads back as the same number" (top: u16, bottom: u16) {
  amount = Amount { top: Int(top) + 1, bottom: Int(bottom) + 1 }
  expect Amount.parse(amount.text())?.ratio() == amount.ratio()
}

test "no text makes the reader panic" (typed: Text) { _ = rewritten(typed) }

fn worked_out(top: Int, bottom: Int) -> Text? { Amount.exactly(Ratio(top, bottom))?.text() }

test worked_out {
  750, 1                     => "750"
  13, 40                     => "0.325"
  13, 60                     => "13/60"
  1, 64                      => "0.015625"
  1, 128                     => "1/128"
  999_999_999_999, 1_000_000 => "999999.999999"
  999_998_999_999, 999_999   => "999999 999998/999999"
  1_000_000, 1               => none
  1, 1_000_001               => none
  1, 10_000_000              => none
  0, 1                       => none
}

test "an amount that has outgrown an Int isn't kept" {
  large = Ratio.whole(Int.max_value())
  expect Amount.exactly(large.times(large)) is none
}
