// How a number was written, in 24 bits. With its key, that's enough to get an everyday number back,
// since only one coefficient or numerator is close enough to the key.

import u128 { U128 }
import ./estimate
import ./key { Divisor, Key }
import ./magnitude { Magnitude, Word, word_fives }

// The lowest bit is set if the number is loose. The rest is a code: 0 for a float or an integer,
// then one for each exponent of a decimal, and then one for each denominator of a fraction.
//
// A number isn't loose if its key is exact, or if it equals a decimal whose coefficient is below
// `coefficient_limit`. Two such decimals are too far apart to share a key. So numbers that have the
// same key are equal if neither is loose, and also if they have the same form.
pub type Form = u32 where it < 1 << 24

// A key is off by less than one part in 2^84, so it gives these coefficients to within a half.
pub const coefficient_limit: U128 = u128.wrap(9_000_000_000_000_000_000_000_000)

// With these exponents, every such decimal is in the range of normal doubles.
pub type Tens = Int where -300 <= it <= 280
pub type Denominator = u64 where 0 < it < (1 << 23) - first_fraction_code

const whole_decimal_code = 301
pub const first_fraction_code = 600

pub const binary: Form = 0

pub inline fn of_decimal(tens: Tens) -> Form { u32(whole_decimal_code + tens) << 1 }

pub inline fn of_fraction(numerator: Word, denominator: Denominator, found: Key) -> Form {
  // This makes it a decimal of nine places, whose coefficient is below the limit.
  is_short_decimal = (numerator < 1 << 52) & (u32(1_000_000_000) % u32(denominator) == 0)
  (u32(first_fraction_code + denominator) << 1) | u32(not (is_short_decimal | found.is_exact()))
}

pub inline fn is_loose(form: Form) -> Bool { (form & 1) == 1 }

// Whether two numbers of these forms are sure to be equal if they have the same key.
pub inline fn key_settles(a: Form, b: Form) -> Bool { (((a | b) & 1) == 0) | (a == b) }

pub type Spelling = binary | decimal(Int) | fraction(Word)

pub inline fn spelling(form: Form) -> Spelling {
  code = Int(form >> 1)
  if code == 0 { return :binary }
  if code <= first_fraction_code { return :decimal(code - whole_decimal_code) }
  :fraction(u64(code - first_fraction_code))
}

// What a number has to be multiplied by, to leave only a power of two below the line. Returns none
// for a decimal whose exponent is positive, or below -18.
pub fn divisor_of(form: Form) -> Divisor? {
  match spelling(form) {
    :binary => 1
    :decimal(tens) => if -18 <= tens <= 0 { word_fives[-tens] } else { none }
    :fraction(d) => d
  }
}

// The magnitude as it was written. It mustn't be zero, an infinity or NaN.
pub fn magnitude_of(found: Key, form: Form) -> Magnitude {
  digits = u128.wrap(found.digits())
  size = estimate.of_words(digits, found.twos())
  match spelling(form) {
    :binary => {
      dropped = if found.tail == 0 { 32 } else { -found.twos() }
      :binary(digits.shr(dropped).low, found.twos() + dropped)
    }
    :decimal(tens) => magnitude.decimal(u128.wrap(size.times_power_of_ten(-tens).rounded()), tens)
    :fraction(d) => :fraction(u64(size.times(estimate.of_words(U128 { low: d })).rounded()), d)
  }
}
