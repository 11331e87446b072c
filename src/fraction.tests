fn over(numerator: Size, denominator: Denominator) -> Fraction {
  Fraction { numerator, denominator }
}

test "equal fractions are level, however they're written" {
  expect not over(1, 3).is_above(over(2, 6))
  expect not over(2, 6).is_above(over(1, 3))
}

test "fractions that round alike are still told apart" {
  expect over(667, 1000).is_above(over(2, 3))
  huge = 1 << 55
  expect over(huge, huge + 1).is_above(over(huge - 1, huge))
}

expect over(6, 10).lowest_terms() == "3/5"
expect over(0, 4).lowest_terms() == "0"
expect over(4, 4).lowest_terms() == "1"
