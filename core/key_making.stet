// Finds a number's key, by the least arithmetic that its form allows.

part of key

pub inline fn of_float(x: F64) -> Key {
  if x.is_nan() { nan } else { Key { bits: (x + 0.0).bits(), tail: 0 } }
}

pub inline fn of_word(word: Word) -> Key {
  claim result.is_of(binary(word, 0)) and result.is_exact() and -84 <= result.last_bit() <= -21 by {
    exact_word(word, result)
  }

  zeros = word.leading_zeros()
  top = word <<% zeros
  prove top == word * (1 << zeros) and top >= 1 << 63
  Key { bits: (u64(63 + 1022 - zeros) << 52) + (top >> 11), tail: u32.wrap(top <<% 21) }
}

// One over a divisor, rounded up to 128 bits. `exponent` is that of its leading bit.
data Reciprocal { digits: U128, exponent: Int where -64 <= it <= 0 }

spec fn Reciprocal.is_of(self, divisor: Int) -> Bool {
  one = 1 << (127 - @exponent)
  @digits.high >= 1 << 63 and one <= @digits.value() * divisor < one + divisor
}

pub type FewPlaces = Int where 0 <= it <= 18
pub type SmallDivisor = u64 where 0 < it <= 1000

type Reciprocals { of_tens: List<Reciprocal>, of_small: List<Reciprocal> }
  claim every places, factor in @of_tens { factor.is_of(big.power(10, places)) }
  claim every i, factor in @of_small { factor.is_of(i + 1) }

fn Reciprocals.new() -> Reciprocals {
  Reciprocals {
    of_tens: List.filled_by(19, places => reciprocal(u64(10).pow(places))),
    of_small: List.filled_by(1000, i => reciprocal(u64(i + 1))),
  }
}

const reciprocals = Reciprocals()

fn reciprocal(divisor: Word) -> Reciprocal {
  claim result.is_of(divisor)

  width = (divisor - 1).bit_width()
  scaled = Nat.from_u64(1).shl(127 + width).add(Nat.from_u64(divisor - 1))
  limbs = (scaled.div_rem(Nat.from_u64(divisor)) else panic("a word isn't zero")).quotient.limbs
  proof rounded_up(divisor, width, limbs)
  Reciprocal { digits: U128 { high: limbs[1], low: limbs[0] }, exponent: -width }
}

// The key of n / 10^places.
pub inline fn of_short_decimal(n: Word, places: FewPlaces) -> Key {
  claim result.is_of(rational.decimal(n, -places)) by { over_fives(result, n, places) }

  of_product(n, reciprocals.of_tens[places], proof_only(word_fives[places]), proof_only(places))
}

pub inline fn of_fraction(n: Word, d: Word) -> Key {
  claim result.is_of(Rational { top: n, bottom: d })

  if SmallDivisor.of(d) is some(small) {
    return of_product(n, reciprocals.of_small[small - 1], proof_only(small), proof_only(0))
  }

  of_quotient(U128 { low: n }, d, 0)
}

// The product's two leading words are off by less than 1, and are exact if the quotient fits in
// them. The key drops 43 or 44 of their bits. As the divisor's odd part is below 2^42, a quotient
// that the key doesn't hold exactly is more than 2 from any that it does, so the error never shows.
inline fn of_product(
  n: Word,
  factor: Reciprocal,
  odd: ProofOnly<Divisor>,
  twos: ProofOnly<FewPlaces>,
) -> Key {
  proved require factor.is_of(odd * (1 << twos))

  spec x = Rational { top: n, bottom: odd, twos: -twos }

  claim result.is_of(x)

  zeros = n.leading_zeros()
  top = n <<% zeros
  product =
    mul_wide(top, factor.digits.high).wrapping_add(U128 { low: top.mul_high(factor.digits.low) })

  // This doubles the product if its top bit is clear, and takes no branch.
  top_bit = product.high >> 63
  mask = top_bit -% 1
  digits = product.wrapping_add(U128 { high: product.high & mask, low: product.low & mask })
  size = Estimate { digits, twos: factor.exponent + Int(top_bit) - zeros - 64, error: 0 }
  proof {
    prove top == n * (1 << zeros) and top >= 1 << 63
    leading_words_of(top, factor.digits)
    prove product.value() == top * factor.digits.value() / (1 << 64)
    prove product.value() >= 1 << 126
    prove digits.value() == product.value() * if top_bit == 1 { 1 } else { 2 }
    product_shows(x, factor, zeros, product.value(), size)
  }

  of_normal(size, false)
}

// The key of n / d * 2^twos, which has to be in the range of normal doubles. n is below 2^127.
inline fn of_quotient(n: U128, d: Word, twos: Int) -> Key {
  proved require 0 < n.value() < 1 << 127, -64 <= twos <= 0

  spec x = Rational { top: n.value(), bottom: d, twos }

  claim result.is_of(x)

  top = estimate.of_words(n, twos)
  zeros = d.leading_zeros()
  divisor = d <<% zeros

  // Halving the dividend, if it's the larger, gives a quotient that just fills two words.
  halvings = Int(top.digits.high >= divisor)
  dividend = top.digits.shr(halvings)
  (high, left) = dividend.high.div_wide(dividend.low, divisor)
  (low, rest) = left.div_wide(0, divisor)
  quotient = Estimate {
    digits: U128 { high, low },
    twos: top.twos + halvings + zeros - 64,
    error: 0,
  }

  proof {
    raised = n.leading_zeros() - halvings
    prove divisor == d * (1 << zeros) and divisor >= 1 << 63
    prove dividend.value() == n.value() * (1 << raised)
    prove high >= 1 << 63
    shift_of_sum(raised, 64)
    rational.quotient_starts(x, raised + 64, zeros, quotient.digits.value(), rest)
    starts_show(x, quotient, rest != 0)
  }

  of_normal(quotient, rest != 0)
}

// The key of n * 10^tens, or none if it needs long arithmetic.
pub inline fn of_decimal(n: U128, tens: Int) -> Key? {
  require (n.high | n.low) != 0, n.high < 1 << 63

  claim if result is some(found) { found.is_of(rational.decimal(n.value(), tens)) } by {
    if result is some(found) and -word_fives.size < tens <= 0 {
      over_fives(found, n.value(), -tens)
    }
  }

  if -word_fives.size < tens <= 0 { return of_quotient(n, word_fives[-tens], tens) }
  of_scientific(n, tens)
}

fn of_scientific(n: U128, tens: Int) -> Key? {
  claim if result is some(found) { found.is_of(rational.decimal(n.value(), tens)) }

  if n.high == 0 and word_fives.get(tens) is some(fives) {
    size = estimate.of_words(mul_wide(n.low, fives), tens)
    proof times_fives(size, n.low, tens)
    return of_normal(size, false)
  }

  of_estimate(estimate.of_words(n).times_power_of_ten(tens))
}

pub fn of_magnitude(size: Magnitude) -> Key {
  claim result.is_of(size.value())
  claim before scaled_up(_, twos, fives) {
    is_modest(twos, size.bits()) and is_modest(fives, size.bits())
  }

  claim before Estimate.times_power_of_ten(_, tens) { is_modest(tens, size.bits()) }

  if size is :fraction(n, d) { return of_fraction(n, d) }
  scale = scale_of(size.bit_length(), size.tens())
  proof magnitude.inside_scale(size, size.bit_length(), size.tens(), scale)
  proof beyond_keys(size.value(), scale.low, scale.high)
  if scale.low >= 1024 { return too_large }
  if scale.high <= -1106 { return too_small }
  by_leading_words(size) else by_long_division(size)
}

fn by_leading_words(size: Magnitude) -> Key? {
  claim if result is some(found) { found.is_of(size.value()) }

  match size {
    :binary(n, twos) => {
      digits = estimate.of_words(U128 { low: n }, twos)
      proof exact_shows(digits, size.value())
      of_digits(digits, false)
    }
    :decimal(n, tens) => of_decimal(U128 { low: n }, tens)
    :fraction(n, d) => of_fraction(n, d)
    :wide(wide) => of_estimate(estimate.of_magnitude(size, wide.tens))
  }
}

fn by_long_division(size: Magnitude) -> Key {
  claim result.is_of(size.value())

  (top, bottom) = rounding.long_ratio(size, size.tens())

  // The quotient then has 90 or 91 bits, which is enough for a key and fits in an estimate.
  twos = top.bit_length() - bottom.bit_length() - 90
  division =
    top.shl(max(-twos, 0)).div_rem(bottom.shl(max(twos, 0))) else panic("a denominator isn't zero")
  spec (q, left) = (division.quotient.value(), division.remainder.value())
  quotient = estimate.of_nat(division.quotient).shifted(twos)
  is_cut = not division.remainder.is_zero()
  proof {
    x = Rational { top: top.value(), bottom: bottom.value() }
    rational.two_to(max(twos, 0))
    rational.quotient_starts(x, max(-twos, 0), max(twos, 0), q, left)
    rational.substitute(x, size.value(), binary(q, twos))
    rational.substitute(x, size.value(), binary(q + 1, twos))
    magnitude.nat_width(top)
    magnitude.ratio_size(x, top.bit_length(), bottom.bit_length())
    quotient_size(x, q, twos, is_cut)
    short_quotient_shows(size.value(), q, twos, is_cut, quotient)
  }

  of_digits(quotient, is_cut)
}

// Returns none if the error leaves a doubt about the first 84 bits, or about whether more follow.
fn of_estimate(size: Estimate) -> Key? {
  claim if result is some(found) {
    every x: Rational {
      if size.holds(x) { found.is_of(x) }
    }
  } by {
    clear_of_edges(size, x)
  }

  (unit, margin) = (1 << 44, 2 * size.error)
  if margin < Int(size.digits.low % u64(unit)) < unit - margin {
    of_digits(size, true)
  } else {
    none
  }
}

// Whether the first 84 bits of `size` are those of x. `is_cut` says that more follow, even if
// `size` doesn't show them.
spec fn shows(size: Estimate, is_cut: Bool, x: Rational) -> Bool {
  opaque

  n = size.digits.value()
  x.top > 0
    and n >= 1 << 127
    and x.starts_with(n / (1 << 44), size.twos + 44, is_cut or n % (1 << 44) != 0)
}

fn of_digits(size: Estimate, is_cut: Bool) -> Key {
  claim every x: Rational {
    if shows(size, is_cut, x) { result.is_of(x) }
  } by {
    digits_beyond_keys(size, is_cut, x)
    if -1106 <= size.twos + 127 < -1022 { subnormal(size, is_cut, x, result) }
  }

  exponent = size.twos + 127
  if exponent > 1023 { return too_large }
  if exponent >= -1022 { return of_normal(size, is_cut) }

  dropped = 43 - 1022 - exponent
  if dropped >= 128 { return too_small }
  kept = size.digits.shr(dropped)
  is_inexact = is_cut or kept.shl(dropped) != size.digits
  Key { bits: kept.shr(32).low, tail: u32.wrap(kept.low) | u32(is_inexact) }
}

inline fn of_normal(size: Estimate, is_cut: Bool) -> Key {
  proved require -1022 <= size.twos + 127 <= 1023

  claim every x: Rational {
    if shows(size, is_cut, x) { result.is_of(x) }
  } by {
    n = size.digits.value()
    unfold shows(size, is_cut, x)
    prove result.exponent_field() == size.twos + 1150 and result.bits < sign_bit
    prove result.significand() / 2 == n / (1 << 44)
    prove (result.tail % 2 == 1) == (is_cut or n % (1 << 44) != 0)
    unfold result.holds(x)
  }

  U128 { high, low } = size.digits

  // A normal double's leading bit isn't stored, but adding it in makes up the exponent's bias.
  Key {
    bits: (u64(size.twos + 127 + 1022) << 52) + (high >> 11),
    tail: u32.wrap((high <<% 21) | (low >> 43)) | u32(is_cut | ((low <<% 21) != 0)),
  }
}
