// The plain version that the package is tested against: fractions of big integers, with every power
// multiplied out. It calls nothing of the package's.

import big { Integer }

// The denominator is positive.
pub data Ratio { numerator: Integer, denominator: Integer }

pub fn ratio(numerator: Integer, denominator: Integer) -> Ratio {
  if denominator.negative { return ratio(numerator.neg(), denominator.neg()) }
  Ratio { numerator, denominator }
}

pub fn whole(n: i128) -> Ratio { ratio(Integer.from_i128(n), Integer.from_int(1)) }

pub fn power(base: Int, exponent: Int) -> Ratio {
  product = ratio(Integer.from_int(base).pow(exponent.abs()), Integer.from_int(1))
  if exponent < 0 { whole(1).over(product) } else { product }
}

pub fn Ratio.times(self, other: Ratio) -> Ratio {
  ratio(@numerator.mul(other.numerator), @denominator.mul(other.denominator))
}

pub fn Ratio.over(self, other: Ratio) -> Ratio {
  ratio(@numerator.mul(other.denominator), @denominator.mul(other.numerator))
}

pub fn Ratio.compare(self, other: Ratio) -> Int {
  @numerator.mul(other.denominator).compare(other.numerator.mul(@denominator))
}

// The value of a finite double, found by doubling it until it's whole.
pub fn of_float(x: F64) -> Ratio {
  var scaled = x, doublings = 0
  while scaled != scaled.floor() {
    scaled *= 2.0
    doublings += 1
  }

  numerator = Integer.from_float(scaled) else panic("it's finite")
  ratio(numerator, Integer.from_int(1).shl(doublings))
}

pub fn Ratio.in_lowest_terms(self) -> Ratio {
  common = @numerator.magnitude.gcd(@denominator.magnitude).to_integer()
  ratio(divided(@numerator, common, :down), divided(@denominator, common, :down))
}

pub fn divided(n: Integer, divisor: Integer, rounding: Round) -> Integer {
  n.div_rounded(divisor, rounding) else panic("the divisor isn't zero")
}

pub fn is_multiple(n: Integer, of: Integer) -> Bool { divided(n, of, :down).mul(of) == n }

pub fn Ratio.plus(self, other: Ratio) -> Ratio {
  sum = @numerator.mul(other.denominator).add(other.numerator.mul(@denominator))
  ratio(sum, @denominator.mul(other.denominator))
}
