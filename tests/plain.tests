// The plain version that the package is tested against: fractions of big integers, with every power
// multiplied out. It calls nothing of the package's.

import big { Integer }

// The denominator is positive.
pub data Ratio { numerator: Integer, denominator: Integer }

pub fn ratio(numerator: Integer, denominator: Integer) -> Ratio {
  if denominator.negative { return ratio(numerator.neg(), denominator.neg()) }
  Ratio { numerator, denominator }
}

pub fn of_integer(n: Integer) -> Ratio { ratio(n, Integer.from_int(1)) }

pub fn whole(n: i128) -> Ratio { of_integer(Integer.from_i128(n)) }

pub fn power(base: Int, exponent: Int) -> Ratio {
  product = of_integer(Integer.from_int(base).pow(exponent.abs()))
  if exponent < 0 { whole(1).over(product) } else { product }
}

pub fn Ratio.times(self, other: Ratio) -> Ratio {
  ratio(@numerator.mul(other.numerator), @denominator.mul(other.denominator))
}

pub fn Ratio.over(self, other: Ratio) -> Ratio {
  ratio(@numerator.mul(other.denominator), @denominator.mul(other.numerator))
}

pub fn Ratio.compare(self, other: Ratio) -> Int {
  @numerator.mul(other.denominator).compare(other.numerator.mul(@denominator))
}

// The value of a finite double, found by doubling it until it's whole.
pub fn of_float(x: F64) -> Ratio {
  var scaled = x, doublings = 0
  while scaled != scaled.floor() {
    scaled *= 2.0
    doublings += 1
  }

  numerator = Integer.from_float(scaled) else panic("it's finite")
  ratio(numerator, Integer.from_int(1).shl(doublings))
}

pub fn Ratio.in_lowest_terms(self) -> Ratio {
  common = @numerator.magnitude.gcd(@denominator.magnitude).to_integer()
  ratio(divided(@numerator, common, :down), divided(@denominator, common, :down))
}

pub fn divided(n: Integer, divisor: Integer, rounding: Round) -> Integer {
  n.div_rounded(divisor, rounding) else panic("the divisor isn't zero")
}

pub fn is_multiple(n: Integer, of: Integer) -> Bool { divided(n, of, :down).mul(of) == n }

pub fn Ratio.plus(self, other: Ratio) -> Ratio {
  sum = @numerator.mul(other.denominator).add(other.numerator.mul(@denominator))
  ratio(sum, @denominator.mul(other.denominator))
}

pub fn Ratio.size(self) -> Ratio { ratio(@numerator.abs(), @denominator) }

pub fn Ratio.minus(self, other: Ratio) -> Ratio { @plus(other.times(whole(-1))) }

pub fn Ratio.distance_to(self, other: Ratio) -> Ratio { @minus(other).size() }

// The sort is stable, so equal values keep their order.
pub fn sorted_positions(values: [Ratio]) -> List<Size> {
  var positions: List<Size> = List.filled_by(values.size, at => at)
  positions.sort_with((a, b) => values[a].compare(values[b]) < 0)
  positions
}

pub fn first_equals(values: [Ratio]) -> List<Size> {
  values.map(value => {
    values.find_where(other => other.compare(value) == 0) else panic("it equals itself")
  })
}

// The position of the first of each value.
pub fn distinct_positions(values: [Ratio]) -> List<Size> {
  var positions = List<Size>()
  for at, first in first_equals(values) {
    if first == at { positions.push(at) }
  }

  positions
}

pub fn pairs_where(
  left: [Ratio],
  right: [Ratio],
  is_pair: fn(Ratio, Ratio) -> Bool,
) -> List<(Size, Size)> {
  var pairs = List<(Size, Size)>()
  for i, a in left {
    for j, b in right {
      if is_pair(a, b) { pairs.push((i, j)) }
    }
  }

  pairs
}

pub fn join(left: [Ratio], right: [Ratio]) -> List<(Size, Size)> {
  pairs_where(left, right, (a, b) => a.compare(b) == 0)
}

pub data Allowance { absolute: Ratio, relative: Ratio }

pub fn Allowance.matches(self, a: Ratio, b: Ratio) -> Bool {
  larger = if a.size().compare(b.size()) > 0 { a.size() } else { b.size() }
  distance = a.distance_to(b)
  distance.compare(@absolute) <= 0 or distance.compare(@relative.times(larger)) <= 0
}

pub fn decimal_text(coefficient: Integer, tens: Int) -> Text {
  if coefficient.is_zero() { return "0" }
  if coefficient.negative { return "-{decimal_text(coefficient.neg(), tens)}" }
  digits = coefficient.decimal()
  if tens == 0 { return digits }
  if tens > 0 or tens < -digits.size - 6 { return "{digits}e{tens}" }
  point = digits.size + tens
  if point > 0 { "{digits[..point]}.{digits[point..]}" } else { "0.{"0".repeat(-point)}{digits}" }
}

// A finite double is a whole number over 2^places, so it has that many decimal places.
pub fn float_text(x: F64) -> Text {
  value = of_float(x)
  places = value.denominator.magnitude.bit_length() - 1
  decimal_text(value.numerator.mul(Integer.from_int(5).pow(places)), -places)
}
