// Orders and hashes integers, binary floats, decimals and fractions by their true values.
//
//     tenth = Number.decimal(1, -1)
//     tenth == Number.fraction(1, 10)        // true
//     tenth.compare(Number.float(0.1))       // -1, since that double is a little over a tenth

pub module

part conversions, lists, text

import big { Integer, Nat }
import ./core/bracket { Bracket }
import ./core/fractions
import ./core/magnitude { Long, Magnitude, PositiveNat }
import ./core/ordering
import ./core/residue
import ./core/rounding

// -1, 0 or 1, as one number is less than, equal to or greater than another.
pub type Order = magnitude.Order

// The prime that hashes are remainders of, which is 2^61 - 1.
pub const hash_prime: u64 = residue.prime

// A number of any type. It allocates only if a part of it needs more than 64 bits.
pub type Number {
  // This has the sign, and settles all but the close calls.
  bracket: Bracket,
  // Zero, the infinities and NaN have none.
  magnitude: Magnitude?,
}

// `==` compares values, as `compare` does.
pub Number is Equal {
  fn equals(self, other: Self) -> Bool { @compare(other) == 0 }
}

pub data ZeroDenominator {}

ZeroDenominator is Shown {
  fn text(self) -> Text { "a fraction's denominator is zero" }
}

// Takes an integer of any built-in type, with or without a sign.
pub fn Number.integer(n: i128) -> Number {
  word = word_of(n) else return Number.big_integer(Integer.from_i128(n))
  if word == 0 { zero() } else { signed(n < 0, :binary(word, 0)) }
}

// Takes an F64 or an F32, at the exact value that it holds. Both zeros are zero.
pub fn Number.float(x: F64) -> Number {
  exact = bracket.of_float(x)
  if x == 0.0 or not x.is_finite() { return Number { bracket: exact, magnitude: none } }
  (significand, twos) = bracket.split_rank(exact.low.abs())
  Number { bracket: exact, magnitude: Magnitude.binary(significand, twos) }
}

// The number coefficient * 10^exponent, so 12.50 is `Number.decimal(1250, -2)`.
pub fn Number.decimal(coefficient: i128, exponent: Int) -> Number {
  word =
    word_of(coefficient) else return Number.big_decimal(Integer.from_i128(coefficient), exponent)
  if word == 0 { zero() } else { signed(coefficient < 0, :decimal(word, exponent)) }
}

// Takes one of the language's own decimals, such as a `Decimal(2)`.
pub fn Number.fixed_point<D: Decimal>(amount: D) -> Number {
  Number.decimal(amount.units, -D.places)
}

// Either part may be negative, and they needn't be in lowest terms.
pub fn Number.fraction(numerator: i128, denominator: i128) -> Number fails ZeroDenominator {
  if denominator == 0 { fail ZeroDenominator {} }
  if numerator == 0 { return zero() }
  if word_of(numerator) is some(top) and word_of(denominator) is some(bottom) {
    return signed((numerator < 0) != (denominator < 0), :fraction(top, bottom))
  }

  Number.big_fraction(Integer.from_i128(numerator), Integer.from_i128(denominator))
}

pub fn Number.big_integer(take n: Integer) -> Number { Number.big_decimal(n, 0) }

pub fn Number.big_decimal(take coefficient: Integer, exponent: Int) -> Number {
  if coefficient.is_zero() { return zero() }
  signed(coefficient.negative, match coefficient.magnitude.to_u64() {
    some(word) => :decimal(word, exponent)
    none => long(coefficient.magnitude, Nat.from_u64(1), exponent)
  })
}

pub fn Number.big_fraction(take numerator: Integer, take denominator: Integer) -> Number
    fails ZeroDenominator {
  if denominator.is_zero() { fail ZeroDenominator {} }
  if numerator.is_zero() { return zero() }
  is_negative = numerator.negative != denominator.negative
  if numerator.magnitude.to_u64() is some(top) and denominator.magnitude.to_u64() is some(bottom) {
    return signed(is_negative, :fraction(top, bottom))
  }

  signed(is_negative, long(numerator.magnitude, denominator.magnitude, 0))
}

// Orders any two numbers by their true values. NaN equals itself, and comes after everything else.
pub fn Number.compare(self, other: Number) -> Order {
  @bracket.compare(other.bracket) else @compare_closely(other)
}

fn Number.compare_closely(self, other: Number) -> Order {
  // No bracket has zero or an infinity inside it, so two that overlap have the same sign too.
  a = @magnitude else panic("zero, the infinities and NaN overlap nothing")
  b = other.magnitude else panic("zero, the infinities and NaN overlap nothing")
  order = ordering.compare(a, b)
  if @is_negative() { -order } else { order }
}

// The value's remainder modulo `hash_prime`, so equal numbers hash alike whatever their types. A
// number that has no remainder hashes to `hash_prime` itself: NaN, an infinity, or a fraction whose
// lowest denominator is a multiple of the prime.
//
// Careful: a small integer hashes to itself, and anyone can make numbers whose hashes collide.
pub fn Number.hash(self) -> u64 {
  size = @magnitude else return if @is_finite() { 0 } else { hash_prime }
  remainder = residue.of_magnitude(size) else return hash_prime
  if @is_negative() { residue.negated(remainder) } else { remainder }
}

pub fn Number.is_negative(self) -> Bool { @bracket.low < 0 }

pub fn Number.is_nan(self) -> Bool { @bracket.low == bracket.nan_rank }

// False only for NaN and the two infinities. A decimal that's too large for a double is finite.
pub fn Number.is_finite(self) -> Bool { @magnitude is not none or @bracket.low == 0 }

fn zero() -> Number { Number.float(0.0) }

inline fn signed(is_negative: Bool, take size: Magnitude) -> Number {
  positive = bracket.of_magnitude(size)
  Number { bracket: if is_negative { positive.negated() } else { positive }, magnitude: size }
}

fn long(take numerator: PositiveNat, take denominator: PositiveNat, tens: Int) -> Magnitude {
  :long(Frozen.of(Long { numerator, denominator, twos: 0, tens }))
}

// The absolute value, if it fits in a word.
fn word_of(n: i128) -> u64? {
  if n < -i128(u64.max_value()) { none } else { u64.of(n.abs()) }
}
