// Arithmetic on the leading word of a positive number. Each result is rounded outward, so the true
// value is inside its bounds however many steps it took, and no error has to be estimated.

import big { Nat }
import ./magnitude { Magnitude, Order, PositiveNat, Word }

// The number is low * 2^shift if low == high, and otherwise strictly between that and high *
// 2^shift. Having 63 bits leaves room to round up.
pub data Bounds { low: u64, high: u64, shift: Int }
  where 0 < low <= high and 1 << 62 <= high <= 1 << 63

// The bounds of 5^0 to 5^350, which covers each decimal of one word that's in a double's range.
const largest_tabled = 350

const tabled_fives: List<Bounds> =
  List.filled_by(largest_tabled + 1, n => of_nat(Nat.from_u64(5).pow(n)))

pub fn of_word(word: Word) -> Bounds {
  zeros = word.leading_zeros()
  top = word << zeros
  Bounds { low: top >> 1, high: (top >> 1) + (top & 1), shift: 1 - zeros }
}

pub fn of_nat(n: PositiveNat) -> Bounds {
  last = n.limbs.size - 1
  if last == 0 { return of_word(n.limbs[0]) }
  zeros = n.limbs[last].leading_zeros()
  next = n.limbs[last - 1]
  top = (n.limbs[last] << zeros) | (next >> 1 >> (63 - zeros))
  is_cut = (top & 1) != 0 or (next <<% zeros) != 0 or n.limbs[..last - 1].any(limb => limb != 0)
  Bounds { low: top >> 1, high: (top >> 1) + u64(is_cut), shift: 64 * last + 1 - zeros }
}

// The bounds of a magnitude, with 10^tens in place of its own power of ten. The caller has to have
// ruled out an enormous exponent, by size.
pub fn of_magnitude(magnitude: Magnitude, tens: Int) -> Bounds {
  digits = match magnitude {
    :binary(significand, twos) => of_word(significand).shifted(twos)
    :decimal(coefficient, _) => of_word(coefficient)
    :fraction(numerator, denominator) => of_word(numerator).over(of_word(denominator))
    :long(long) => of_nat(long.numerator).over(of_nat(long.denominator)).shifted(long.twos)
  }

  if tens == 0 { return digits }
  fives = power_of_five(tens.abs())
  (if tens > 0 { digits.times(fives) } else { digits.over(fives) }).shifted(tens)
}

fn power_of_five(exponent: Size) -> Bounds {
  if exponent <= largest_tabled { return tabled_fives[exponent] }
  var product = tabled_fives[exponent % largest_tabled], square = tabled_fives[largest_tabled]
  var rest = exponent / largest_tabled
  while rest > 0 {
    if rest % 2 == 1 { product = product.times(square) }
    square = square.times(square)
    rest /= 2
  }

  product
}

fn Bounds.shifted(self, twos: Int) -> Bounds { Bounds { ..self, shift: @shift + twos } }

fn Bounds.times(self, other: Bounds) -> Bounds {
  spec unit = 1 << (result.shift - @shift - other.shift)

  claim result.low * unit <= @low * other.low and @high * other.high <= result.high * unit

  low = i128(@low) * other.low
  high = i128(@high) * other.high
  cut = if high >= 1 << 125 { 63 } else { 62 }
  Bounds {
    low: u64(low >> cut),
    high: u64(((high - 1) >> cut) + 1),
    shift: @shift + other.shift + cut,
  }
}

fn Bounds.over(self, other: Bounds) -> Bounds {
  spec unit = 1 << (@shift - other.shift - result.shift)

  claim result.low * other.high <= @low * unit and @high * unit <= result.high * other.low

  // This is the scale that gives the upper quotient 63 bits. The last case needs a divisor whose
  // lower bound has fallen short of 63 bits itself.
  scale = if @high < other.low { 63 } else if @high / 2 < other.low { 62 } else { 61 }
  (floor, remainder) = shifted_division(@high, scale, other.low)
  is_exact = @low == @high and other.low == other.high
  Bounds {
    low: if is_exact { floor } else { shifted_division(@low, scale, other.high).0 },
    high: floor + u64(remainder != 0),
    shift: @shift - other.shift - scale,
  }
}

// The quotient and remainder of n * 2^scale / divisor.
fn shifted_division(n: u64, scale: Int, divisor: u64) -> (u64, u64) {
  require 61 <= scale <= 63

  claim result.0 * divisor + result.1 == n * (1 << scale) and result.1 < divisor

  (n >> (64 - scale)).div_wide(n <<% scale, divisor)
}

// Returns none if the bounds overlap. Bounds that only touch don't, unless both are exact, and then
// the numbers are equal.
pub fn Bounds.compare(self, other: Bounds) -> Order? {
  gap = @shift - other.shift
  if gap.abs() > 63 { return gap.sign() }
  (up, down) = (max(gap, 0), max(-gap, 0))
  is_below = (i128(@high) << up) <= (i128(other.low) << down)
  is_above = (i128(other.high) << down) <= (i128(@low) << up)
  if is_below or is_above { Int(is_above) - Int(is_below) } else { none }
}
