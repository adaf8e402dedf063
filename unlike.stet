// Orders and hashes integers, binary floats, decimals and fractions by their true values.
//
//     tenth = Number.decimal(1, -1)
//     tenth == Number.fraction(1, 10)        // true
//     tenth.compare(Number.float(0.1))       // -1, since that double is a little over a tenth

pub module

must terminate

part ascending
part buckets
part conversions
part counting
part difference_laws
part differences
part ids
part joins
part laws
part lineup
part lists
part operands
part pairing
part ranking
part ruler
part text
part tolerance
part tolerance_laws

import big { Integer, Nat }
import parallel
import u128 { U128 }
import sorted/numbers as vector_sorts { sort_u64s }
import ./core/numerals { Line, most_in_word, word_tens }
import ./core/form { Denominator, Form, Tens, coefficient_limit }
import ./core/fractions
import ./core/gallop
import ./core/key { FewPlaces, Key }
import ./core/link { Link, place_bits }
import ./core/magnitude { Magnitude, Word, wide }
import ./core/ordering
import ./core/rational { Rational, Value }
import ./core/residue
import ./core/rough { Rough }
import ./core/rounding { Counted, Split }
import ./core/splitters { Splitters, lanes }
import ./core/sums { Term, total }
import ./core/within { is_inside, is_within, share_order }
import ./core/yardstick { Yardstick }

// An exponent is only multiplied out under these, and each claims that it's a modest one.
claim never uses magnitude.scaled_up except [
  ordering.compare,
  key.of_magnitude,
  rounding.count_by_division,
  fractions.closest,
  magnitude_text,
  sums.term,
  sums.Term.plus,
  sums.Term.shortened,
]

// -1, 0 or 1, as one number is less than, equal to or greater than another.
pub type Order = magnitude.Order

// The prime that hashes are remainders of, which is 2^61 - 1.
pub const hash_prime: u64 = residue.prime

// A number of any type, in 16 bytes. It allocates only if it's an integer or a decimal of about 25
// digits or more, a decimal whose exponent is beyond about 300 either way, or a fraction whose
// denominator is over 8 million or whose numerator needs more than 64 bits.
pub type Number { stored: Stored }
  claim match @stored {
    :packed(low, high, tail, bits) => form.fits(Key { bits, tail }, form_of(low, high))
    :boxed(parts) => parts.key.holds(parts.magnitude.value())
      and if parts.id is some(n) {
        parts.magnitude.value() == rational.binary(n.value(), 0)
      } else {
        true
      }
  }

// An everyday number is *packed* as a key, which has its sign, its bit length and its first 85
// bits, and a form, which says how it was written. Any other is *boxed*, with its magnitude.
//
// That magnitude is *wide* if its numerator or denominator needs more than a word. Only a number of
// hundreds of digits is *long*, by `yardstick.is_long`. *Long arithmetic* is that of big integers.
type Stored =
  // A key and a form. They're taken apart so that the case's tag fits beside them.
  | packed(u8, u16, u32, u64)
  | boxed(Frozen<Boxed>)

// `id` is a shortcut for some integers, which ids.stet explains.
data Boxed { key: Key, id: U128?, magnitude: Magnitude }

spec fn form_of(low: u8, high: u16) -> Form { u32(high) * 256 + low }

// The number's true value. Each way to make a number claims what this is.
spec fn Number.value(self) -> Value {
  opaque

  found = @key()
  if found == key.nan { return :nan }
  if not found.is_finite() {
    return if found.is_negative() { :minus_infinity } else { :infinity }
  }

  :finite(@size().with_sign(found.is_negative()))
}

// A finite number's absolute value.
spec fn Number.size(self) -> Rational {
  match @stored {
    :packed(low, high, tail, bits) => form.value_of(Key { bits, tail }, form_of(low, high))
    :boxed(parts) => parts.magnitude.value()
  }
}

// `==` compares values, as `compare` does.
pub Number is Equal {
  fn equals(self, other: Self) -> Bool {
    claim result == (@value().compare(other.value()) == 0)

    @compare(other) == 0
  }
}

pub data ZeroDenominator {}

ZeroDenominator is Shown {
  fn text(self) -> Text { "a fraction's denominator is zero" }
}

// Takes an integer of any built-in type, with or without a sign.
pub inline fn Number.integer(n: i128) -> Number {
  claim result.value().is_exactly(Rational { top: n })

  if Int.of(n) is some(small) and small != 0 { return word_integer(small < 0, size_of(small)) }
  if u64.of(n) is some(word) and word != 0 { word_integer(false, word) } else { any_decimal(n, 0) }
}

inline fn word_integer(is_negative: Bool, word: Word) -> Number {
  spec x = Rational { top: word }

  claim result.value().is_exactly(x.with_sign(is_negative))

  size = key.of_word(word)
  proof form.word_fits(size, word)
  signed(is_negative, size, form.binary, proof_only(x))
}

// Takes an F64 or an F32, at the exact value that it holds. Both zeros are zero.
pub inline fn Number.float(x: F64) -> Number {
  claim result.value().compare(rational.of_double(x.bits())) == 0 by {
    spells_double(result, x.bits())
  }

  packed(key.of_float(x), form.binary)
}

// The number coefficient * 10^exponent, so 12.50 is `Number.decimal(1250, -2)`.
pub inline fn Number.decimal(coefficient: i128, exponent: Int) -> Number {
  claim result.value().is_exactly(rational.decimal(coefficient, exponent))

  if Int.of(coefficient) is some(n) and n != 0 and -18 <= exponent <= 0 {
    return short_decimal(n < 0, size_of(n), -exponent)
  }

  any_decimal(coefficient, exponent)
}

inline fn short_decimal(is_negative: Bool, coefficient: Word, places: FewPlaces) -> Number {
  spec x = rational.decimal(coefficient, -places)

  claim result.value().is_exactly(x.with_sign(is_negative))

  size = key.of_short_decimal(coefficient, places)
  proof form.decimal_fits(size, coefficient, -places)
  signed(is_negative, size, form.of_decimal(-places), proof_only(x))
}

fn any_decimal(coefficient: i128, exponent: Int) -> Number {
  claim result.value().is_exactly(rational.decimal(coefficient, exponent))

  if coefficient == 0 { return zero() }
  is_negative = coefficient < 0
  digits = u128.wrap(with_sign(is_negative, coefficient))
  if digits.less(coefficient_limit)
      and Tens.of(exponent) is some(tens)
      and key.of_decimal(digits, tens) is some(size) {
    proof form.decimal_fits(size, digits.value(), tens)
    spec x = rational.decimal(digits.value(), tens)
    return signed(is_negative, size, form.of_decimal(tens), proof_only(x))
  }

  boxed_decimal(is_negative, digits, exponent)
}

fn boxed_decimal(is_negative: Bool, digits: U128, exponent: Int) -> Number {
  boxed(is_negative, magnitude.decimal(digits, exponent))
}

// Takes one of the language's own decimals, such as a `Decimal(2)`.
pub fn Number.fixed_point<D: Decimal>(amount: D) -> Number {
  Number.decimal(amount.units, -D.places)
}

// Either part may be negative, and they needn't be in lowest terms.
pub inline fn Number.fraction(numerator: i128, denominator: i128) -> Number fails ZeroDenominator {
  claim fails == (denominator == 0)
  claim if succeeds {
    result.value().is_exactly(rational.fraction(numerator, denominator))
  }

  if denominator == 0 { fail ZeroDenominator {} }
  if Int.of(numerator) is some(n) and Int.of(denominator) is some(d) and n != 0 and d > 0 {
    return word_fraction(n < 0, size_of(n), u64(d))
  }

  any_fraction(numerator, denominator)
}

fn any_fraction(numerator: i128, denominator: i128) -> Number fails ZeroDenominator {
  proved require denominator != 0

  claim succeeds and result.value().is_exactly(rational.fraction(numerator, denominator))

  if numerator == 0 { return zero() }
  if word_of(numerator) is some(top) and word_of(denominator) is some(bottom) {
    return word_fraction((numerator < 0) != (denominator < 0), top, bottom)
  }

  Number.big_fraction(Integer.from_i128(numerator), Integer.from_i128(denominator))
}

inline fn word_fraction(is_negative: Bool, top: Word, bottom: Word) -> Number {
  spec x = Rational { top, bottom }

  claim result.value().is_exactly(x.with_sign(is_negative))

  denominator = Denominator.of(bottom) else return boxed(is_negative, :fraction(top, bottom))
  size = key.of_fraction(top, bottom)
  signed(is_negative, size, form.of_fraction(top, denominator, size), proof_only(x))
}

pub fn Number.big_integer(take n: Integer) -> Number {
  claim result.value().is_exactly(Rational { top: n.value() })

  Number.big_decimal(n, 0)
}

pub fn Number.big_decimal(take coefficient: Integer, exponent: Int) -> Number {
  claim result.value().is_exactly(rational.decimal(coefficient.value(), exponent))

  if coefficient.to_i128() is some(n) { return Number.decimal(n, exponent) }
  boxed(coefficient.negative, wide(coefficient.magnitude, Nat.from_u64(1), exponent))
}

pub fn Number.big_fraction(take numerator: Integer, take denominator: Integer) -> Number
    fails ZeroDenominator {
  claim fails == (denominator.value() == 0)
  claim if succeeds {
    result.value().is_exactly(rational.fraction(numerator.value(), denominator.value()))
  }

  if denominator.is_zero() { fail ZeroDenominator {} }
  if numerator.is_zero() { return zero() }
  is_negative = numerator.negative != denominator.negative
  if numerator.magnitude.to_u64() is some(top) and denominator.magnitude.to_u64() is some(bottom) {
    return word_fraction(is_negative, top, bottom)
  }

  boxed(is_negative, wide(numerator.magnitude, denominator.magnitude, 0))
}

// Orders any two numbers by their true values. NaN equals itself, and comes after everything else.
pub inline fn Number.compare(self, other: Number) -> Order {
  claim result == @value().compare(other.value())

  proof keys_decide(self, other)
  if @stored is :packed(_, _, _, _) and other.stored is :packed(_, _, _, _) {
    order = @key().order(other.key())
    if (order != 0) | form.key_settles(@form(), other.form()) { return order }
  }

  @compare_closely(other)
}

// Whether the keys and forms alone show that the two are equal.
inline fn Number.is_plainly(self, other: Number) -> Bool {
  claim if result { @value().compare(other.value()) == 0 }

  proof keys_decide(self, other)
  if @stored is :boxed(_) or other.stored is :boxed(_) { return false }
  (a, b) = (@key(), other.key())
  (a.bits == b.bits) & (a.tail == b.tail) & form.key_settles(@form(), other.form())
}

// The keys usually tell two numbers apart, and if they're the same, the forms usually show that the
// numbers are equal. Failing that, two ids go by their words, and the rest by core/ordering.stet.
fn Number.compare_closely(self, other: Number) -> Order {
  claim result == @value().compare(other.value())

  proof keys_decide(self, other)
  if @key().compare(other.key()) is some(order) { return order }

  // They have the same key, and so the same sign.
  order = compare_ids(self, other) else @compare_magnitudes(other)
  proof rational.signs(@size(), other.size())
  if @is_negative() { -order } else { order }
}

fn Number.compare_magnitudes(self, other: Number) -> Order {
  claim result == @size().compare(other.size())

  a = @magnitude() else panic("zero, the infinities and NaN have exact keys")
  b = other.magnitude() else panic("zero, the infinities and NaN have exact keys")
  proof rational.substitute_both(a.value(), @size(), b.value(), other.size())
  ordering.compare(a, b)
}

// The value's remainder modulo `hash_prime`, so equal numbers hash alike whatever their types. A
// number that has no remainder hashes to `hash_prime` itself: NaN, an infinity, or a fraction whose
// lowest denominator is a multiple of the prime.
//
// Careful: a small integer hashes to itself, and anyone can make numbers whose hashes collide.
pub inline fn Number.hash(self) -> u64 {
  claim residue.is_hash(result, @value())

  proof residue.of_signed(@size(), @is_negative())
  if @stored is :boxed(parts) { return parts.hash() }
  found = @key()
  if not found.is_finite() { return hash_prime }
  residue.with_sign(found.is_negative(), residue.of_packed(found, @form()))
}

fn Boxed.hash(self) -> u64 {
  claim residue.is_hash(result, :finite(@magnitude.value().with_sign(@key.is_negative())))

  proof residue.of_signed(@magnitude.value(), @key.is_negative())
  remainder = residue.of_magnitude(@magnitude) else return hash_prime
  residue.with_sign(@key.is_negative(), remainder)
}

pub fn Number.is_negative(self) -> Bool { @key().is_negative() }

pub fn Number.is_nan(self) -> Bool { @key() == key.nan }

// False only for NaN and the two infinities. A decimal that's too large for a double is finite.
pub fn Number.is_finite(self) -> Bool { @key().is_finite() }

inline fn Number.key(self) -> Key {
  match @stored {
    :packed(_, _, tail, bits) => Key { bits, tail }
    :boxed(parts) => parts.key
  }
}

inline fn Number.form(self) -> Form {
  claim if @stored is :packed(low, high, _, _) { result == form_of(low, high) }

  :packed(low, high, _, _) = @stored else panic("it's packed")
  (u32(high) << 8) | u32(low)
}

// Zero, the infinities and NaN have none.
fn Number.magnitude(self) -> Magnitude? {
  claim (result is none) == (not @is_finite() or @size().top == 0)
  claim if result is some(size) { size.value().compare(@size()) == 0 }

  if @stored is :boxed(parts) { return parts.magnitude }
  if @key() == key.zero or not @is_finite() { none } else { form.magnitude_of(@key(), @form()) }
}

inline fn packed(found: Key, written: Form) -> Number {
  proved require form.fits(found, written)

  claim result.key() == found and result.size() == form.value_of(found, written)

  Number { stored: :packed(u8.wrap(written), u16(written >> 8), found.tail, found.bits) }
}

inline fn signed(is_negative: Bool, size: Key, written: Form, x: ProofOnly<Rational>) -> Number {
  proved require not size.is_negative(), form.spells(size, written, x)

  claim result.value().is_exactly(x.with_sign(is_negative))

  found = size.with_sign(is_negative)
  proof form.sign_is_ignored(size, found, written, x)
  proof rational.signs(form.value_of(size, written), x)
  packed(found, written)
}

fn boxed(is_negative: Bool, take size: Magnitude) -> Number {
  spec x = (old size).value()

  claim result.value().is_exactly(x.with_sign(is_negative))

  unsigned = key.of_magnitude(size)
  found = unsigned.with_sign(is_negative)
  Number { stored: :boxed(Frozen.of(Boxed { key: found, id: id_of(size), magnitude: size })) }
}

inline fn zero() -> Number {
  claim every x: Rational {
    if x.top == 0 { result.value().is_exactly(x) }
  }

  packed(key.zero, form.binary)
}

// The absolute value, if it fits in a word.
fn word_of(n: i128) -> u64? {
  if n < -i128(u64.max_value()) { none } else { u64.of(n.abs()) }
}

// These take no branch, since a column's signs are often hard to predict.

inline fn size_of(n: Int) -> u64 {
  claim result == max(n, -n)

  mask = u64.wrap(n >> 63)
  (u64.wrap(n) ^ mask) -% mask
}

// The least i128 stays as it is, which is its absolute value once it's read as unsigned.
inline fn with_sign(is_negative: Bool, n: i128) -> i128 {
  claim result == if is_negative and n != i128.min_value() { -n } else { n }

  n *% (1 - 2 * Int(is_negative))
}
