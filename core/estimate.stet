// Arithmetic on the two leading words of a positive number. Each result says how far off it may be.

import big { Nat }
import u128 { U128, mul_wide }
import ./magnitude { PositiveNat }

// About digits * 2^twos, where the top bit of `digits` is set. The true number differs from that by
// no more than `error` parts in 2^127.
pub data Estimate { digits: U128, twos: Int, error: Int }

// What one product or quotient adds to the error, by the low words that it leaves out.
const step_error = 32

// The powers of five that cover each decimal of two words that's in a double's range.
const largest_tabled = 370

const tabled_fives: List<Estimate> =
  List.filled_by(largest_tabled + 1, n => of_nat(Nat.from_u64(5).pow(n)))

// The number n * 2^twos, exactly.
pub inline fn of_words(n: U128, twos: Int = 0) -> Estimate {
  require (n.high | n.low) != 0

  is_short = n.high == 0
  (high, low) = (if is_short { n.low } else { n.high }, if is_short { 0 } else { n.low })
  zeros = high.leading_zeros()
  Estimate {
    digits: U128 { high: (high <<% zeros) | (low >> 1 >> (63 - zeros)), low: low <<% zeros },
    twos: twos - zeros - 64 * Int(is_short),
    error: 0,
  }
}

pub fn of_nat(n: PositiveNat) -> Estimate {
  last = n.limbs.size - 1
  if last == 0 { return of_words(U128 { low: n.limbs[0] }) }
  leading = of_words(U128 { high: n.limbs[last], low: n.limbs[last - 1] }, 64 * (last - 1))
  if last == 1 { return leading }
  next = n.limbs[last - 2] >> 1 >> (63 - n.limbs[last].leading_zeros())
  Estimate { ..leading, digits: leading.digits.bit_or(U128 { low: next }), error: 1 }
}

pub fn Estimate.times(self, other: Estimate) -> Estimate {
  (a, b) = (@digits, other.digits)
  product = mul_wide(a.high, b.high)
    .wrapping_add(U128 { low: a.high.mul_high(b.low) })
    .wrapping_add(U128 { low: a.low.mul_high(b.high) })
  Estimate {
    ..of_words(product, @twos + other.twos + 128),
    error: @error + other.error + step_error,
  }
}

pub fn Estimate.over(self, other: Estimate) -> Estimate {
  // Halving this one keeps the quotient within two words.
  (a, b) = (@digits.shr(1), other.digits)
  (high, left) = a.high.div_wide(a.low, b.high)
  (low, _) = left.div_wide(0, b.high)

  // That's too large by the share of the divisor that's in its low word.
  share = mul_wide(high, b.low >> 1)
  excess = U128 { low: share.high.div_wide(share.low, b.high).0 }.shl(1)
  quotient = U128 { high, low }.wrapping_sub(excess)
  Estimate {
    ..of_words(quotient, @twos - other.twos - 127),
    error: @error + other.error + step_error,
  }
}

// The caller has to have ruled out an enormous exponent, by size.
pub fn Estimate.times_power_of_ten(self, tens: Int) -> Estimate {
  if tens == 0 { return self }
  fives = power_of_five(tens.abs())
  scaled = if tens > 0 { @times(fives) } else { @over(fives) }
  Estimate { ..scaled, twos: scaled.twos + tens }
}

// allow(deep-input): each call halves the exponent, so there are fewer than 56
fn power_of_five(exponent: Size) -> Estimate {
  claim terminates

  if exponent <= largest_tabled { return tabled_fives[exponent] }
  root = power_of_five(exponent / 2)
  root.times(root).times(tabled_fives[exponent % 2])
}

// The nearest integer, for a number from a half up to 2^126.
pub fn Estimate.rounded(self) -> i128 {
  require -128 <= @twos <= -2

  (@digits.shr(-@twos - 1).wrap_to_i128() + 1) >> 1
}
