// An exact number, which is a fraction in its lowest terms. So 1.5, 1.50 and 3/2 are equal, and
// nothing is ever rounded. Arithmetic returns none if its result is too large to hold.
pub type Amount { numerator: Int, denominator: Int } where numerator >= 0 and denominator > 0

pub fn Amount.new(numerator: Int, denominator: Int = 1) -> Amount {
  require numerator >= 0 and denominator > 0
  claim result.numerator * denominator == numerator * result.denominator

  common = numerator.gcd(denominator)
  Amount { numerator: numerator / common, denominator: denominator / common }
}

pub fn Amount.times(self, factor: Int) -> Amount? {
  require factor > 0
  claim if result is some(product) {
    product.numerator * @denominator == @numerator * factor * product.denominator
  }

  Amount(try @numerator.checked_mul(factor), @denominator)
}

pub fn Amount.plus(self, other: Amount) -> Amount? {
  claim if result is some(sum) {
    sum.numerator * (@denominator * other.denominator)
      == (@numerator * other.denominator + other.numerator * @denominator) * sum.denominator
  }

  left = try @numerator.checked_mul(other.denominator)
  right = try other.numerator.checked_mul(@denominator)
  Amount(try left.checked_add(right), try @denominator.checked_mul(other.denominator))
}

pub fn Amount.is_less_than(self, other: Amount) -> Bool {
  i128(@numerator) * other.denominator < i128(other.numerator) * @denominator
}
