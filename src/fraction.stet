// Exact fractions, so that rounding can neither make a tie nor break one.

pub type Denominator = Int where it >= 1
pub data Fraction { numerator: Size, denominator: Denominator }

pub fn Fraction.is_above(self, other: Fraction) -> Bool {
  claim result == (@numerator * other.denominator > other.numerator * @denominator)
  claim never panics

  i128(@numerator) * i128(other.denominator) > i128(other.numerator) * i128(@denominator)
}

// Writes the fraction in lowest terms, so that equal fractions look the same.
pub fn Fraction.lowest_terms(self) -> Text {
  divisor = @numerator.gcd(@denominator)
  if divisor == @denominator { return "{@numerator / divisor}" }
  "{@numerator / divisor}/{@denominator / divisor}"
}
