// How a number was written, in 24 bits. With its key, that's enough to get an everyday number back,
// since only one coefficient or numerator is close enough to the key.

part proofs/form

import big
import u128 { U128 }
import ./estimate
import ./key { Divisor, Key }
import ./magnitude { Magnitude, Word, word_fives }
import ./rational { Rational }

// The lowest bit is set if the number is loose. The rest is a code: 0 for a float or an integer,
// then one for each exponent of a decimal, and then one for each denominator of a fraction.
//
// A number isn't loose if its key is exact, or if it equals a decimal whose coefficient is below
// `coefficient_limit`. Two such decimals are too far apart to share a key. So numbers that have the
// same key are equal if neither is loose, and also if they have the same form.
pub type Form = u32 where it < 1 << 24

// A key is off by less than one part in 2^84, so it gives these coefficients to within a half.
pub const coefficient_limit: U128 = u128.wrap(9_000_000_000_000_000_000_000_000)

// With these exponents, every such decimal is in the range of normal doubles.
pub type Tens = Int where -300 <= it <= 280
pub type Denominator = u64 where 0 < it < (1 << 23) - first_fraction_code

const whole_decimal_code = 301
pub const first_fraction_code = 600

pub const binary: Form = 0

// What a decimal's coefficient or a fraction's numerator counts.
pub spec fn unit_of(form: Form) -> Rational {
  code = form / 2
  if code <= first_fraction_code {
    rational.decimal(1, code - whole_decimal_code)
  } else {
    Rational { top: 1, bottom: code - first_fraction_code }
  }
}

// The greatest count of units, up to `limit`, that has this key. `is_only_count` shows that there's
// no other.
pub spec fn count_of(found: Key, unit: Rational, limit: Int) -> Int {
  opaque

  decreases limit

  claim 1 <= result <= max(limit, 1)

  if limit <= 1 { return 1 }
  if found.holds(unit.scaled(limit)) { limit } else { count_of(found, unit, limit - 1) }
}

// The true value of a finite, packed number, leaving out its sign.
pub spec fn value_of(found: Key, form: Form) -> Rational {
  if form == binary {
    return rational.binary(found.significand(), found.last_bit())
  }

  unit_of(form).scaled(count_of(found.unsigned(), unit_of(form), key.short_limit()))
}

// Whether a key and a form go together.
pub spec fn fits(found: Key, form: Form) -> Bool {
  x = value_of(found, form)
  if form == binary {
    is_word = -84 <= found.last_bit() <= -21 and found.significand() % (1 << -found.last_bit()) == 0
    return found != key.negative_zero
      and (found.tail == 0 or is_word)
      and (found.exponent_field() < 2047 or found.bits % (1 << 52) == 0 or found == key.nan)
  }

  is_in_range = if form / 2 <= first_fraction_code {
    -300 <= x.fives <= 280 and x.top < coefficient_limit.value()
  } else {
    x.top < 1 << 64
  }

  is_in_range
    and found.is_normal()
    and found.holds(x)
    and (form % 2 == 1 or found.tail % 2 == 0 or key.is_short_decimal(x))
}

// Whether the two stand for x, leaving out the key's sign.
pub spec fn spells(found: Key, form: Form, x: Rational) -> Bool {
  fits(found, form) and found.holds(x) and value_of(found, form).compare(x) == 0
}

pub inline fn of_decimal(tens: Tens) -> Form {
  claim result == 2 * (whole_decimal_code + tens)

  u32(whole_decimal_code + tens) << 1
}

pub inline fn of_fraction(numerator: Word, denominator: Denominator, found: Key) -> Form {
  spec x = Rational { top: numerator, bottom: denominator }

  claim if found.holds(x) { spells(found, result, x) } by { fraction_fits(found, result, x) }

  // This makes it a decimal of nine places, whose coefficient is below the limit.
  is_short_decimal = (numerator < 1 << 52) & (u32(1_000_000_000) % u32(denominator) == 0)
  (u32(first_fraction_code + denominator) << 1) | u32(not (is_short_decimal | found.is_exact()))
}

pub inline fn is_loose(form: Form) -> Bool { (form & 1) == 1 }

// Whether two numbers of these forms are sure to be equal if they have the same key.
pub inline fn key_settles(a: Form, b: Form) -> Bool { (((a | b) & 1) == 0) | (a == b) }

pub type Spelling = binary | decimal(Int) | fraction(Word)

pub inline fn spelling(form: Form) -> Spelling {
  code = Int(form >> 1)
  if code == 0 { return :binary }
  if code <= first_fraction_code { return :decimal(code - whole_decimal_code) }
  :fraction(u64(code - first_fraction_code))
}

pub spec fn has_divisor(form: Form) -> Bool { form < 2 or -18 <= unit_of(form).fives <= 0 }

pub spec fn divisor_for(form: Form) -> Int {
  if form < 2 { 1 } else { unit_of(form).bottom * big.power(5, -unit_of(form).fives) }
}

// What a number has to be multiplied by, to leave only a power of two below the line. Returns none
// for a decimal whose exponent is positive, or below -18.
pub fn divisor_of(form: Form) -> Divisor? {
  claim (result is not none) == has_divisor(form)
  claim if result is some(divisor) { divisor == divisor_for(form) }

  match spelling(form) {
    :binary => 1
    :decimal(tens) => if -18 <= tens <= 0 { word_fives[-tens] } else { none }
    :fraction(d) => d
  }
}

// The magnitude as it was written. It mustn't be zero, an infinity or NaN.
pub fn magnitude_of(found: Key, form: Form) -> Magnitude {
  spec x = value_of(found, form)
  spec is_valid = fits(found, form) and found.exponent_field() < 2047

  claim if is_valid { result.value().compare(x) == 0 }

  match spelling(form) {
    :binary => {
      dropped = if found.tail == 0 { 32 } else { -found.twos() }
      kept = u128.wrap(found.digits()).shr(dropped)
      proof if is_valid { only_zeros_dropped(found, dropped, kept.value()) }
      :binary(kept.low, found.twos() + dropped)
    }
    :decimal(tens) => {
      coefficient = found.estimate().times_power_of_ten(-tens)
      digits = coefficient.rounded()
      proof if is_valid { prove 100 * x.top * coefficient.error <= 47 << 127 }

      magnitude.decimal(u128.wrap(digits), tens)
    }
    :fraction(d) => {
      numerator = found.estimate().times(estimate.of_words(U128 { low: d }))
      top = numerator.rounded()
      proof if is_valid {
        (product, whole) = (x.times(rational.binary(d, 0)), rational.binary(x.top, 0))
        estimate.holds_equal(numerator, product, whole)
      }

      :fraction(u64(top), d)
    }
  }
}
