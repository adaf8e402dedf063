// Arithmetic on the two leading words of a positive number. Each result says how far off it may be.
//
// There are three kinds of approximate number, as each does a job that the others can't.
// - An `Estimate` has 128 bits, which is enough to find a key's 85, or to get a coefficient back
//   from a key. It's only positive, and each product or quotient adds to its error.
// - A `Rough`, in rough.stet, has a sign, so it can be added and subtracted. That's for matching
//   and counting. It starts from a key or an estimate, and so has no powers of its own.
// - `Bounds`, in bounds.stet, have only 63 bits, but stay exact while nothing is cut off. So they
//   can show that two numbers are equal, or only touch. That's for ordering.stet, which gets the
//   numbers that are beyond a key's range. With estimates in their place, a tie there went on to
//   long arithmetic, and took 2.5 times as long.
//
// Estimates and bounds are built by like steps, but share none, since they round differently at
// each one.

part proofs/estimate

import big { Nat }
import u128 { U128, mul_wide }
import ./magnitude { Magnitude, PositiveNat }
import ./rational { Rational, binary, five_to }

// About digits * 2^twos, where the top bit of `digits` is set. The true number differs from that by
// no more than `error` parts in 2^127.
pub data Estimate { digits: U128, twos: Int, error: Int }

// An error this large says nothing. Below it, the product of two errors is too small to count.
pub const useless_error = 1 << 60

pub spec fn Estimate.holds(self, x: Rational) -> Bool {
  x.top > 0
    and @digits.value() >= 1 << 127
    and @error >= 0
    and (@error >= useless_error or is_near(x, @digits.value(), @twos, @error))
}

// Whether x is within `error` parts in 2^127 of n * 2^twos.
pub spec fn is_near(x: Rational, n: Int, twos: Int, error: Int) -> Bool {
  opaque

  x.versus(n * ((1 << 127) - error), twos - 127) >= 0
    and x.versus(n * ((1 << 127) + error), twos - 127) <= 0
}

// Whether `size` has the digits of n * 2^twos, with their top bit set.
pub spec fn is_normalized(size: Estimate, n: Int, twos: Int) -> Bool {
  size.twos <= twos and size.digits.value() == n * (1 << (twos - size.twos)) >= 1 << 127
}

// What one product or quotient adds to the error, by the low words that it leaves out.
const step_error = 32

// The powers of five that cover each decimal of two words that's in a double's range.
const largest_tabled = 370

type Fives { powers: List<Estimate> }
  claim every n, power in @powers { power.holds(five_to(n)) and power.error <= 1 }

fn Fives.new(count: Size) -> Fives { Fives { powers: List.filled_by(count, n => exact_five(n)) } }

const tabled = Fives(largest_tabled + 1)

fn exact_five(exponent: Size) -> Estimate {
  claim result.holds(five_to(exponent)) and result.error <= 1 by {
    holds_equal(result, binary(big.power(5, exponent), 0), five_to(exponent))
  }

  of_nat(Nat.from_u64(5).pow(exponent))
}

// The number n * 2^twos, exactly.
pub inline fn of_words(n: U128, twos: Int = 0) -> Estimate {
  require (n.high | n.low) != 0

  claim result.twos == twos - n.leading_zeros() and result.error == 0
  claim result.digits.value() == n.value() * (1 << n.leading_zeros()) >= 1 << 127
  claim result.holds(binary(n.value(), twos)) by { normalized(n.value(), twos, result) }

  is_short = n.high == 0
  (high, low) = (if is_short { n.low } else { n.high }, if is_short { 0 } else { n.low })
  zeros = high.leading_zeros()
  prove ((high <<% zeros) | (low >> 1 >> (63 - zeros))) * (1 << 64) + (low <<% zeros)
      == (high * (1 << 64) + low) * (1 << zeros) by {
    cases zeros
  }

  proof shift_of_sum(zeros, 64)
  Estimate {
    digits: U128 { high: (high <<% zeros) | (low >> 1 >> (63 - zeros)), low: low <<% zeros },
    twos: twos - zeros - 64 * Int(is_short),
    error: 0,
  }
}

pub fn of_nat(n: PositiveNat) -> Estimate {
  claim result.holds(binary(n.value(), 0)) and result.error <= 1
  claim if n.value() < 1 << 128 { is_normalized(result, n.value(), 0) }

  proof magnitude.value_of_few(n.limbs)
  last = n.limbs.size - 1
  if last == 0 { return of_words(U128 { low: n.limbs[0] }) }
  leading = of_words(U128 { high: n.limbs[last], low: n.limbs[last - 1] }, 64 * (last - 1))
  if last == 1 { return leading }
  next = n.limbs[last - 2] >> 1 >> (63 - n.limbs[last].leading_zeros())
  digits = leading.digits.bit_or(U128 { low: next })
  proof three_limbs(n, leading.digits, digits)
  Estimate { ..leading, digits, error: 1 }
}

// A magnitude, with 10^tens in place of its own power of ten.
pub fn of_magnitude(size: Magnitude, tens: Int) -> Estimate {
  claim result.holds(size.with_tens(tens))

  digits = match size {
    :binary(significand, twos) => of_words(U128 { low: significand }, twos)
    :decimal(coefficient, _) => of_words(U128 { low: coefficient })
    :fraction(n, d) => of_words(U128 { low: n }).over(of_words(U128 { low: d }))
    :wide(wide) => of_nat(wide.numerator).over(of_nat(wide.denominator)).shifted(wide.twos)
  }

  digits.times_power_of_ten(tens)
}

pub fn Estimate.times(self, other: Estimate) -> Estimate {
  claim result.error == @error + other.error + step_error
  claim every x: Rational {
    every y: Rational {
      if @holds(x) and other.holds(y) { result.holds(x.times(y)) }
    }
  }

  (a, b) = (@digits, other.digits)
  product = mul_wide(a.high, b.high)
    .wrapping_add(U128 { low: a.high.mul_high(b.low) })
    .wrapping_add(U128 { low: a.low.mul_high(b.high) })
  found = Estimate {
    ..of_words(product, @twos + other.twos + 128),
    error: @error + other.error + step_error,
  }

  prove is_product(product.value(), a.value(), b.value()) by { leading_product(a, b) }
  prove every x: Rational {
    every y: Rational {
      if @holds(x) and other.holds(y) { found.holds(x.times(y)) }
    }
  } by {
    product_holds(self, x, other, y, product.value(), found)
  }

  found
}

pub fn Estimate.over(self, other: Estimate) -> Estimate {
  claim result.error == @error + other.error + step_error
  claim every x: Rational {
    every y: Rational {
      if @holds(x) and other.holds(y) { result.holds(x.over(y)) }
    }
  }

  // Halving this one keeps the quotient within two words.
  (a, b) = (@digits.shr(1), other.digits)
  (high, left) = a.high.div_wide(a.low, b.high)
  (low, _) = left.div_wide(0, b.high)

  // That's too large by the share of the divisor that's in its low word.
  share = mul_wide(high, b.low >> 1)
  excess = U128 { low: share.high.div_wide(share.low, b.high).0 }.shl(1)
  quotient = U128 { high, low }.wrapping_sub(excess)
  found = Estimate {
    ..of_words(quotient, @twos - other.twos - 127),
    error: @error + other.error + step_error,
  }

  prove if @digits.high >= 1 << 63 and b.high >= 1 << 63 {
    is_quotient(quotient.value(), @digits.value(), b.value())
  } by {
    prove a.value() == @digits.value() / 2
    leading_quotient(@digits.value(), b, U128 { high, low }, excess.value())
  }

  prove every x: Rational {
    every y: Rational {
      if @holds(x) and other.holds(y) { found.holds(x.over(y)) }
    }
  } by {
    quotient_holds(self, x, other, y, quotient.value(), found)
  }

  found
}

// No number that fits in memory has enough digits to make up for a larger exponent.
pub fn Estimate.times_power_of_ten(self, tens: Int) -> Estimate {
  require -(1 << 53) <= tens <= 1 << 53

  claim never allocates
  claim every x: Rational {
    if @holds(x) { result.holds(x.times_ten_to(tens)) }
  }

  claim if -largest_tabled <= tens <= largest_tabled { result.error <= @error + step_error + 1 }

  if tens == 0 { return self }
  fives = power_of_five(tens.abs())
  scaled = if tens > 0 { @times(fives) } else { @over(fives) }

  scaled.shifted(tens)
}

pub inline fn Estimate.shifted(self, twos: Int) -> Estimate {
  claim result.error == @error
  claim every x: Rational {
    if @holds(x) { result.holds(x.shifted(twos)) }
  } by {
    near_shifted(x, @digits.value(), @twos, @error, twos)
  }

  Estimate { ..self, twos: @twos + twos }
}

// allow(deep-input): each call halves the exponent, so there are fewer than 56
fn power_of_five(exponent: Size) -> Estimate {
  claim terminates
  claim result.holds(five_to(exponent))
  claim if exponent <= largest_tabled { result.error <= 1 }

  if exponent <= largest_tabled { return tabled.powers[exponent] }
  root = power_of_five(exponent / 2)
  root.times(root).times(tabled.powers[exponent % 2])
}

// The nearest integer, for a number from a half up to 2^126.
pub fn Estimate.rounded(self) -> i128 {
  require -128 <= @twos <= -2

  // A whole number comes back, if the error is under 0.47.
  claim every n in 1..1 << 126 {
    if @holds(binary(n, 0)) and @error < useless_error and 100 * n * @error <= 47 << 127 {
      result == n
    }
  } by {
    (halves, half) = (@digits.shr(-@twos - 1).value(), 1 << (-@twos - 1))
    nearest_whole(n, @digits.value(), @twos, @error)
    rational.two_to(-@twos - 1)
    rational.scaling_keeps_order(halves, 2 * n + 1, half)
  }

  (@digits.shr(-@twos - 1).wrap_to_i128() + 1) >> 1
}
