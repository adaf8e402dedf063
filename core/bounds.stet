// Arithmetic on the leading word of a positive number. Each result is rounded outward, so the true
// value is inside its bounds however many steps it took, and no error has to be estimated.
// estimate.stet says what each kind of approximate number is for.

import big { Nat }
import ./magnitude { Magnitude, Order, PositiveNat, Word }
import ./rational { Rational, binary, five_to }

// Having 63 bits leaves room to round up.
pub data Bounds { low: u64, high: u64, shift: Int }
  where 0 < low <= high and 1 << 62 <= high <= 1 << 63

// The number is low * 2^shift if low == high, and otherwise strictly between that and high *
// 2^shift.
pub spec fn Bounds.holds(self, x: Rational) -> Bool {
  gap = Int(@low != @high)
  x.top > 0 and x.versus(@low, @shift) == gap and x.versus(@high, @shift) == -gap
}

// The bounds of 5^0 to 5^350, which covers each decimal of one word that's in a double's range.
const largest_tabled = 350

type Fives { powers: List<Bounds> }
  claim every n, power in @powers { power.holds(five_to(n)) }

fn Fives.new(count: Size) -> Fives { Fives { powers: List.filled_by(count, n => exact_five(n)) } }

const tabled = Fives(largest_tabled + 1)

fn exact_five(exponent: Size) -> Bounds {
  claim result.holds(five_to(exponent)) by {
    x = binary(big.power(5, exponent), 0)
    rational.substitute(x, five_to(exponent), binary(result.low, result.shift))
    rational.substitute(x, five_to(exponent), binary(result.high, result.shift))
  }

  of_nat(Nat.from_u64(5).pow(exponent))
}

fn of_word(word: Word) -> Bounds {
  claim result.holds(binary(word, 0))

  zeros = word.leading_zeros()
  top = word << zeros
  proof { rational.cross(binary(word, 0), top >> 1, 1 - zeros) }

  Bounds { low: top >> 1, high: (top >> 1) + (top & 1), shift: 1 - zeros }
}

fn of_nat(n: PositiveNat) -> Bounds {
  claim result.holds(binary(n.value(), 0))

  last = n.limbs.size - 1
  if last == 0 { return of_word(n.limbs[0]) }
  zeros = n.limbs[last].leading_zeros()
  next = n.limbs[last - 1]
  top = (n.limbs[last] << zeros) | (next >> 1 >> (63 - zeros))
  is_cut = (top & 1) != 0 or (next <<% zeros) != 0 or n.limbs[..last - 1].any(limb => limb != 0)
  proof {
    head = n.limbs[last] * (1 << 64) + next
    is_longer = n.limbs[..last - 1].any(limb => limb != 0)
    magnitude.leading_limbs(n, last - 1)
    unit = 1 << (65 - zeros)
    prove (top >> 1) * unit <= head < ((top >> 1) + 1) * unit
    prove ((top >> 1) * unit != head) == ((top & 1) != 0 or (next <<% zeros) != 0)

    rational.truncate(binary(n.value(), 0), head, 64 * (last - 1), is_longer, 65 - zeros, top >> 1)
  }

  Bounds { low: top >> 1, high: (top >> 1) + u64(is_cut), shift: 64 * last + 1 - zeros }
}

// The bounds of a magnitude, with 10^tens in place of its own power of ten. The caller has to have
// ruled out an enormous exponent, by size.
pub fn of_magnitude(size: Magnitude, tens: Int) -> Bounds {
  claim result.holds(size.with_tens(tens))

  digits = match size {
    :binary(significand, twos) => of_word(significand).shifted(twos)
    :decimal(coefficient, _) => of_word(coefficient)
    :fraction(numerator, denominator) => of_word(numerator).over(of_word(denominator))
    :wide(wide) => of_nat(wide.numerator).over(of_nat(wide.denominator)).shifted(wide.twos)
  }

  prove digits.holds(size.with_tens(0))
  if tens == 0 { return digits }
  fives = power_of_five(tens.abs())
  (if tens > 0 { digits.times(fives) } else { digits.over(fives) }).shifted(tens)
}

// allow(deep-input): each call halves the exponent, so there are fewer than 56
fn power_of_five(exponent: Size) -> Bounds {
  claim terminates
  claim result.holds(five_to(exponent))

  if exponent <= largest_tabled { return tabled.powers[exponent] }
  root = power_of_five(exponent / 2)
  root.times(root).times(tabled.powers[exponent % 2])
}

fn Bounds.shifted(self, twos: Int) -> Bounds {
  claim every x: Rational {
    if @holds(x) { result.holds(x.shifted(twos)) }
  } by {
    rational.shift(x, @low, @shift, twos)
  }

  Bounds { ..self, shift: @shift + twos }
}

fn Bounds.times(self, other: Bounds) -> Bounds {
  spec unit = 1 << (result.shift - @shift - other.shift)

  claim result.low * unit <= @low * other.low and @high * other.high <= result.high * unit
  claim every x: Rational {
    every y: Rational {
      if @holds(x) and other.holds(y) { result.holds(x.times(y)) }
    }
  } by {
    rational.multiply(x, @low, @shift, y, other.low, other.shift)
    rational.multiply(x, @high, @shift, y, other.high, other.shift)
    rational.move(x.times(y), @low * other.low, @shift + other.shift, result.low, result.shift)
    rational.move(x.times(y), @high * other.high, @shift + other.shift, result.high, result.shift)
  }

  low = i128(@low) * other.low
  high = i128(@high) * other.high
  cut = if high >= 1 << 125 { 63 } else { 62 }
  Bounds {
    low: u64(low >> cut),
    high: u64(((high - 1) >> cut) + 1),
    shift: @shift + other.shift + cut,
  }
}

fn Bounds.over(self, other: Bounds) -> Bounds {
  spec unit = 1 << (@shift - other.shift - result.shift)

  claim result.low * other.high <= @low * unit and @high * unit <= result.high * other.low
  claim every x: Rational {
    every y: Rational {
      if @holds(x) and other.holds(y) { result.holds(x.over(y)) }
    }
  } by {
    if y.top > 0 {
      rational.divide(x, y, result.low, result.shift, other.high, other.shift)
      rational.divide(x, y, result.high, result.shift, other.low, other.shift)
    }

    rational.move(x, @low, @shift, result.low * other.high, result.shift + other.shift)
    rational.move(x, @high, @shift, result.high * other.low, result.shift + other.shift)
  }

  // This is the scale that gives the upper quotient 63 bits. The last case needs a divisor whose
  // lower bound has fallen short of 63 bits itself.
  scale = if @high < other.low { 63 } else if @high / 2 < other.low { 62 } else { 61 }
  (floor, remainder) = shifted_division(@high, scale, other.low)
  is_exact = @low == @high and other.low == other.high
  Bounds {
    low: if is_exact { floor } else { shifted_division(@low, scale, other.high).0 },
    high: floor + u64(remainder != 0),
    shift: @shift - other.shift - scale,
  }
}

// The quotient and remainder of n * 2^scale / divisor.
fn shifted_division(n: u64, scale: Int, divisor: u64) -> (u64, u64) {
  require 61 <= scale <= 63

  claim result.0 * divisor + result.1 == n * (1 << scale) and result.1 < divisor

  (n >> (64 - scale)).div_wide(n <<% scale, divisor)
}

// Returns none if the bounds overlap. Bounds that only touch don't, unless both are exact, and then
// the numbers are equal.
pub fn Bounds.compare(self, other: Bounds) -> Order? {
  claim if result is some(order) {
    every x: Rational {
      every y: Rational {
        if @holds(x) and other.holds(y) { order == x.compare(y) }
      }
    }
  } by {
    rational.move(x, @high, @shift, other.low, other.shift)
    rational.move(x, @low, @shift, other.high, other.shift)
    rational.separate(x, y, other.low, other.shift)
    rational.separate(x, y, other.high, other.shift)
  }

  gap = @shift - other.shift
  if gap.abs() > 63 { return gap.sign() }
  (up, down) = (max(gap, 0), max(-gap, 0))
  is_below = (i128(@high) << up) <= (i128(other.low) << down)
  is_above = (i128(other.high) << down) <= (i128(@low) << up)
  if is_below or is_above { Int(is_above) - Int(is_below) } else { none }
}
