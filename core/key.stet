// A number's sign, its bit length and its first 85 bits. Equal numbers have the same key whatever
// their types, and a greater number never has a smaller one.

part proofs/key, proofs/key_count, proofs/key_order

import big { Nat }
import u128 { U128, mul_wide }
import ./estimate { Estimate }
import ./magnitude { Magnitude, Order, Twos, Word, is_modest, scale_of, scaled_up, word_fives }
import ./rational { Rational, binary, order_of }
import ./rounding { Counted, Split }

// `bits` are those of the next double toward zero, and `tail` has the 32 bits that follow them. The
// last of those is set if anything was cut off. So an even tail is exact, and with an odd one the
// number is strictly between the keys on either side.
pub data Key { bits: u64, tail: u32 }

const sign_bit: u64 = 1 << 63
const infinity_bits: u64 = 0x7ff << 52
const mantissa_mask: u64 = (1 << 52) - 1

pub const zero = Key { bits: 0, tail: 0 }
pub const negative_zero = Key { bits: sign_bit, tail: 0 }
pub const nan = Key { bits: infinity_bits | (1 << 51), tail: 0 }

// These stand for every number that's beyond them too.
const too_large = Key { bits: infinity_bits - 1, tail: 0xffff_ffff }
const too_small = Key { bits: 0, tail: 1 }

// Without its sign, a finite key stands for significand * 2^last_bit, as a double of 85 bits would.
pub spec fn Key.exponent_field(self) -> Int { @bits % sign_bit / (1 << 52) }

pub spec fn Key.last_bit(self) -> Int { max(@exponent_field(), 1) - 1107 }

pub spec fn Key.significand(self) -> Int {
  (min(@exponent_field(), 1) * (1 << 52) + @bits % (1 << 52)) * (1 << 32) + @tail
}

// Whether this is the key of the positive number x, leaving out its sign.
pub spec fn Key.holds(self, x: Rational) -> Bool {
  opaque

  x.top > 0
    and @exponent_field() < 2047
    and (x.starts_with(@significand() / 2, @last_bit() + 1, @tail % 2 == 1)
      or @exponent_field() == 2046 and @significand() == (1 << 85) - 1 and x.versus(1, 1024) >= 0)
}

// The same, for a key that hasn't been given a sign.
pub spec fn Key.is_of(self, x: Rational) -> Bool { @bits < sign_bit and @holds(x) }

pub spec fn Key.unsigned(self) -> Key { Key { bits: @bits % sign_bit, tail: @tail } }

// Such a key has all 85 bits, and doesn't stand for anything beyond them.
pub spec fn Key.is_normal(self) -> Bool { 0 < @exponent_field() < 2046 }

// A coefficient or a numerator up to this can be told from its neighbors by its key.
pub spec fn short_limit() -> Int { 1 << 83 }

pub spec fn is_short_decimal(x: Rational) -> Bool {
  opaque

  any n in 1..=short_limit() {
    any tens in -400..400 { x.compare(rational.decimal(n, tens)) == 0 }
  }
}

pub inline fn of_float(x: F64) -> Key {
  if x.is_nan() { nan } else { Key { bits: (x + 0.0).bits(), tail: 0 } }
}

pub inline fn of_word(word: Word) -> Key {
  claim result.is_of(binary(word, 0)) and result.is_exact() and -84 <= result.last_bit() <= -21 by {
    exact_word(word, result)
  }

  zeros = word.leading_zeros()
  top = word <<% zeros
  prove top == word * (1 << zeros) and top >= 1 << 63
  Key { bits: (u64(63 + 1022 - zeros) << 52) + (top >> 11), tail: u32.wrap(top <<% 21) }
}

// One over a divisor, rounded up to 128 bits. `exponent` is that of its leading bit.
data Reciprocal { digits: U128, exponent: Int where -64 <= it <= 0 }

spec fn Reciprocal.is_of(self, divisor: Int) -> Bool {
  one = 1 << (127 - @exponent)
  @digits.high >= 1 << 63 and one <= @digits.value() * divisor < one + divisor
}

pub type FewPlaces = Int where 0 <= it <= 18
pub type SmallDivisor = u64 where 0 < it <= 1000

type Reciprocals { of_tens: List<Reciprocal>, of_small: List<Reciprocal> }
  claim every places, factor in @of_tens { factor.is_of(big.power(10, places)) }
  claim every i, factor in @of_small { factor.is_of(i + 1) }

fn Reciprocals.new() -> Reciprocals {
  Reciprocals {
    of_tens: List.filled_by(19, places => reciprocal(u64(10).pow(places))),
    of_small: List.filled_by(1000, i => reciprocal(u64(i + 1))),
  }
}

const reciprocals = Reciprocals()

fn reciprocal(divisor: Word) -> Reciprocal {
  claim result.is_of(divisor)

  width = (divisor - 1).bit_width()
  scaled = Nat.from_u64(1).shl(127 + width).add(Nat.from_u64(divisor - 1))
  limbs = (scaled.div_rem(Nat.from_u64(divisor)) else panic("a word isn't zero")).quotient.limbs
  proof rounded_up(divisor, width, limbs)
  Reciprocal { digits: U128 { high: limbs[1], low: limbs[0] }, exponent: -width }
}

// The key of n / 10^places.
pub inline fn of_short_decimal(n: Word, places: FewPlaces) -> Key {
  claim result.is_of(rational.decimal(n, -places)) by { over_fives(result, n, places) }

  of_product(n, reciprocals.of_tens[places], proof_only(word_fives[places]), proof_only(places))
}

pub inline fn of_fraction(n: Word, d: Word) -> Key {
  claim result.is_of(Rational { top: n, bottom: d })

  if SmallDivisor.of(d) is some(small) {
    return of_product(n, reciprocals.of_small[small - 1], proof_only(small), proof_only(0))
  }

  of_quotient(U128 { low: n }, d, 0)
}

// The product's two leading words are off by less than 1, and are exact if the quotient fits in
// them. The key drops 43 or 44 of their bits. As the divisor's odd part is below 2^42, a quotient
// that the key doesn't hold exactly is more than 2 from any that it does, so the error never shows.
inline fn of_product(
  n: Word,
  factor: Reciprocal,
  odd: ProofOnly<Divisor>,
  twos: ProofOnly<FewPlaces>,
) -> Key {
  proved require factor.is_of(odd * (1 << twos))

  spec x = Rational { top: n, bottom: odd, twos: -twos }

  claim result.is_of(x)

  zeros = n.leading_zeros()
  top = n <<% zeros
  product =
    mul_wide(top, factor.digits.high).wrapping_add(U128 { low: top.mul_high(factor.digits.low) })

  // This doubles the product if its top bit is clear, and takes no branch.
  top_bit = product.high >> 63
  mask = top_bit -% 1
  digits = product.wrapping_add(U128 { high: product.high & mask, low: product.low & mask })
  size = Estimate { digits, twos: factor.exponent + Int(top_bit) - zeros - 64, error: 0 }
  proof {
    prove top == n * (1 << zeros) and top >= 1 << 63
    leading_words_of(top, factor.digits)
    prove product.value() == top * factor.digits.value() / (1 << 64)
    prove product.value() >= 1 << 126
    prove digits.value() == product.value() * if top_bit == 1 { 1 } else { 2 }
    product_shows(x, factor, zeros, product.value(), size)
  }

  of_normal(size, false)
}

// The key of n / d * 2^twos, which has to be in the range of normal doubles. n is below 2^127.
inline fn of_quotient(n: U128, d: Word, twos: Int) -> Key {
  proved require 0 < n.value() < 1 << 127, -64 <= twos <= 0

  spec x = Rational { top: n.value(), bottom: d, twos }

  claim result.is_of(x)

  top = estimate.of_words(n, twos)
  zeros = d.leading_zeros()
  divisor = d <<% zeros

  // Halving the dividend, if it's the larger, gives a quotient that just fills two words.
  halvings = Int(top.digits.high >= divisor)
  dividend = top.digits.shr(halvings)
  (high, left) = dividend.high.div_wide(dividend.low, divisor)
  (low, rest) = left.div_wide(0, divisor)
  quotient = Estimate {
    digits: U128 { high, low },
    twos: top.twos + halvings + zeros - 64,
    error: 0,
  }

  proof {
    raised = n.leading_zeros() - halvings
    prove divisor == d * (1 << zeros) and divisor >= 1 << 63
    prove dividend.value() == n.value() * (1 << raised)
    prove high >= 1 << 63
    shift_of_sum(raised, 64)
    rational.quotient_starts(x, raised + 64, zeros, quotient.digits.value(), rest)
    starts_show(x, quotient, rest != 0)
  }

  of_normal(quotient, rest != 0)
}

// The key of n * 10^tens, or none if it needs long arithmetic.
pub inline fn of_decimal(n: U128, tens: Int) -> Key? {
  require (n.high | n.low) != 0, n.high < 1 << 63

  claim if result is some(found) { found.is_of(rational.decimal(n.value(), tens)) } by {
    if result is some(found) and -word_fives.size < tens <= 0 {
      over_fives(found, n.value(), -tens)
    }
  }

  if -word_fives.size < tens <= 0 { return of_quotient(n, word_fives[-tens], tens) }
  of_scientific(n, tens)
}

fn of_scientific(n: U128, tens: Int) -> Key? {
  claim if result is some(found) { found.is_of(rational.decimal(n.value(), tens)) }

  if n.high == 0 and word_fives.get(tens) is some(fives) {
    size = estimate.of_words(mul_wide(n.low, fives), tens)
    proof times_fives(size, n.low, tens)
    return of_normal(size, false)
  }

  of_estimate(estimate.of_words(n).times_power_of_ten(tens))
}

pub fn of_magnitude(size: Magnitude) -> Key {
  claim result.is_of(size.value())
  claim before scaled_up(_, twos, fives) {
    is_modest(twos, size.bits()) and is_modest(fives, size.bits())
  }

  claim before Estimate.times_power_of_ten(_, tens) { is_modest(tens, size.bits()) }

  if size is :fraction(n, d) { return of_fraction(n, d) }
  scale = scale_of(size.bit_length(), size.tens())
  proof magnitude.inside_scale(size, size.bit_length(), size.tens(), scale)
  proof beyond_keys(size.value(), scale.low, scale.high)
  if scale.low >= 1024 { return too_large }
  if scale.high <= -1106 { return too_small }
  by_leading_words(size) else by_long_division(size)
}

fn by_leading_words(size: Magnitude) -> Key? {
  claim if result is some(found) { found.is_of(size.value()) }

  match size {
    :binary(n, twos) => {
      digits = estimate.of_words(U128 { low: n }, twos)
      proof exact_shows(digits, size.value())
      of_digits(digits, false)
    }
    :decimal(n, tens) => of_decimal(U128 { low: n }, tens)
    :fraction(n, d) => of_fraction(n, d)
    :wide(wide) => of_estimate(estimate.of_magnitude(size, wide.tens))
  }
}

fn by_long_division(size: Magnitude) -> Key {
  claim result.is_of(size.value())

  (top, bottom) = rounding.long_ratio(size, size.tens())

  // The quotient then has 90 or 91 bits, which is enough for a key and fits in an estimate.
  twos = top.bit_length() - bottom.bit_length() - 90
  division =
    top.shl(max(-twos, 0)).div_rem(bottom.shl(max(twos, 0))) else panic("a denominator isn't zero")
  spec (q, left) = (division.quotient.value(), division.remainder.value())
  quotient = estimate.of_nat(division.quotient).shifted(twos)
  is_cut = not division.remainder.is_zero()
  proof {
    x = Rational { top: top.value(), bottom: bottom.value() }
    rational.two_to(max(twos, 0))
    rational.quotient_starts(x, max(-twos, 0), max(twos, 0), q, left)
    rational.substitute(x, size.value(), binary(q, twos))
    rational.substitute(x, size.value(), binary(q + 1, twos))
    magnitude.nat_width(top)
    magnitude.ratio_size(x, top.bit_length(), bottom.bit_length())
    quotient_size(x, q, twos, is_cut)
    short_quotient_shows(size.value(), q, twos, is_cut, quotient)
  }

  of_digits(quotient, is_cut)
}

// Returns none if the error leaves a doubt about the first 84 bits, or about whether more follow.
fn of_estimate(size: Estimate) -> Key? {
  claim if result is some(found) {
    every x: Rational {
      if size.holds(x) { found.is_of(x) }
    }
  } by {
    clear_of_edges(size, x)
  }

  (unit, margin) = (1 << 44, 2 * size.error)
  if margin < Int(size.digits.low % u64(unit)) < unit - margin {
    of_digits(size, true)
  } else {
    none
  }
}

// Whether the first 84 bits of `size` are those of x. `is_cut` says that more follow, even if
// `size` doesn't show them.
spec fn shows(size: Estimate, is_cut: Bool, x: Rational) -> Bool {
  opaque

  n = size.digits.value()
  x.top > 0
    and n >= 1 << 127
    and x.starts_with(n / (1 << 44), size.twos + 44, is_cut or n % (1 << 44) != 0)
}

fn of_digits(size: Estimate, is_cut: Bool) -> Key {
  claim every x: Rational {
    if shows(size, is_cut, x) { result.is_of(x) }
  } by {
    digits_beyond_keys(size, is_cut, x)
    if -1106 <= size.twos + 127 < -1022 { subnormal(size, is_cut, x, result) }
  }

  exponent = size.twos + 127
  if exponent > 1023 { return too_large }
  if exponent >= -1022 { return of_normal(size, is_cut) }

  dropped = 43 - 1022 - exponent
  if dropped >= 128 { return too_small }
  kept = size.digits.shr(dropped)
  is_inexact = is_cut or kept.shl(dropped) != size.digits
  Key { bits: kept.shr(32).low, tail: u32.wrap(kept.low) | u32(is_inexact) }
}

inline fn of_normal(size: Estimate, is_cut: Bool) -> Key {
  proved require -1022 <= size.twos + 127 <= 1023

  claim every x: Rational {
    if shows(size, is_cut, x) { result.is_of(x) }
  } by {
    n = size.digits.value()
    unfold shows(size, is_cut, x)
    prove result.exponent_field() == size.twos + 1150 and result.bits < sign_bit
    prove result.significand() / 2 == n / (1 << 44)
    prove (result.tail % 2 == 1) == (is_cut or n % (1 << 44) != 0)
    unfold result.holds(x)
  }

  U128 { high, low } = size.digits

  // A normal double's leading bit isn't stored, but adding it in makes up the exponent's bias.
  Key {
    bits: (u64(size.twos + 127 + 1022) << 52) + (high >> 11),
    tail: u32.wrap((high <<% 21) | (low >> 43)) | u32(is_cut | ((low <<% 21) != 0)),
  }
}

// The key mustn't be zero's.
pub inline fn Key.with_sign(self, is_negative: Bool) -> Key {
  Key { bits: @bits | (u64(is_negative) << 63), tail: @tail }
}

pub inline fn Key.is_negative(self) -> Bool { @bits >= sign_bit }

pub inline fn Key.is_finite(self) -> Bool { (@bits & ~sign_bit) < infinity_bits }

pub inline fn Key.is_exact(self) -> Bool { (@tail & 1) == 0 }

pub inline fn Key.digits(self) -> i128 {
  claim result == @significand()

  leading_bit = u64((@bits & infinity_bits) != 0) << 52
  (i128((@bits & mantissa_mask) | leading_bit) << 32) | i128(@tail)
}

pub inline fn Key.twos(self) -> Int {
  claim result == @last_bit()

  max(Int((@bits >> 52) & 0x7ff), 1) - 1075 - 32
}

// The number, as far as the key shows it. The key mustn't be zero's.
pub inline fn Key.estimate(self) -> Estimate {
  claim result.error == 1 << 43
  claim every x: Rational {
    if @is_normal() and @holds(x) { result.holds(x) }
  } by {
    within_one(self, x)
    estimate.near_by_units(x, @significand(), @last_bit(), 1 << 43)
    estimate.near_rescaled(x, @significand(), @last_bit(), 1 << 43, @last_bit() - result.twos)
  }

  Estimate { ..estimate.of_words(u128.wrap(@digits()), @twos()), error: 1 << 43 }
}

// A key's digits times one of these fit in an i128.
pub type Divisor = u64 where 0 < it < 1 << 42

// A divisor, and the bits of a product that are worth at least twice as much as it.
pub type Rounder { pub readonly divisor: Divisor, kept_bits: u64 }
  claim @kept_bits == (1 << 64) - (1 << (2 * @divisor - 1).bit_width())

pub inline fn rounder(divisor: Divisor) -> Rounder {
  claim result.divisor == divisor

  Rounder { divisor, kept_bits: ~((u64(1) << (2 * divisor - 1).bit_width()) - 1) }
}

// Whether x is a short numerator over the divisor, times a power of two, and this is its key.
pub spec fn Key.is_over(self, divisor: Int, x: Rational) -> Bool {
  @is_normal() and @holds(x) and x.top <= short_limit() and x.bottom == divisor and x.fives == 0
}

// Without its sign, the number is exactly result / divisor * 2^twos.
//
// The digits are off by less than 1, so their product is off by less than the divisor. The true
// product is a numerator of at most 83 bits followed by zeros, so rounding to those restores it.
pub inline fn Key.numerator_over(self, by: Rounder) -> U128 {
  spec found = Rational { top: result.value(), bottom: by.divisor, twos: @last_bit() }

  claim every x: Rational {
    if @is_over(by.divisor, x) { found.compare(x) == 0 }
  } by {
    if @is_over(by.divisor, x) { restored(self, x, result.value()) }
  }

  claim if by.divisor == 1 and @tail % 2 == 0 { result.value() == @significand() }

  raised = @digits_times(by.divisor).wrapping_add(U128 { low: by.divisor })
  proof masked(raised, (2 * by.divisor - 1).bit_width(), by.kept_bits)
  U128 { high: raised.high, low: raised.low & by.kept_bits }
}

pub inline fn Key.digits_times(self, factor: Divisor) -> U128 {
  claim result.value() == @significand() * factor < 1 << 127

  u128.wrap(@digits()).wrapping_mul(U128 { low: factor })
}

pub spec fn Key.may_count(self, x: Rational, is_loose: Bool) -> Bool {
  @holds(x) and (is_loose or @tail % 2 == 0 or is_short_decimal(x))
}

// Counts the number's magnitude in units of 10^-places, or returns none if the key can't tell. It
// has to be finite. `is_loose` says that the number may differ from a short decimal with that key.
pub inline fn Key.count(self, places: FewPlaces, is_loose: Bool) -> Counted? {
  claim if @significand() == 0 { result is none }
  claim every x: Rational {
    if @may_count(x, is_loose) and result is some(found) { found.is_of(x.times_ten_to(places)) }
  }

  half_bit = -@twos() - places - 1
  prove every x: Rational {
    if @holds(x) and half_bit < 0 { x.times_ten_to(places).versus(1, 64) >= 0 }
  } by {
    too_long_to_count(self, x, places)
  }

  if half_bit < 0 { return :too_many }
  if half_bit > 126 { return none }

  // The true product is less than `margin + 1` from the key's. So the number is on the same side of
  // each multiple of a half as the key is, unless that multiple has this very key.
  fives = word_fives[places]
  margin = (fives - 1) * u64(@tail & 1)
  raised = @digits_times(fives).wrapping_add(U128 { low: margin }).wrap_to_i128()
  halves = raised >> half_bit
  is_at_half = raised - (halves <<% half_bit) <= 2 * margin
  if is_at_half & is_loose { return none }
  proof {
    few_fives(places)
    prove margin == if @tail % 2 == 0 { 0 } else { fives - 1 }
    prove raised == @significand() * fives + margin
    prove halves * (1 << half_bit) <= raised < (halves + 1) * (1 << half_bit)
    prove is_at_half == (raised - halves * (1 << half_bit) <= 2 * margin)
    prove every x: Rational {
      if @may_count(x, is_loose) { has_halves(x.times_ten_to(places), halves, is_at_half) }
    } by {
      counted_halves(self, x, places, halves, is_at_half)
    }

    prove halves >= 0 and halves == 2 * (halves >> 1) + (halves & 1)
  }

  whole = u64.of(halves >> 1) else return :too_many
  :split(Split { whole, rest: 2 * Int(halves & 1) + Int(not is_at_half) })
}

// Rounds to the nearest double, and a tie to the even one.
pub inline fn Key.nearest_double(self) -> F64 {
  claim if @tail == 0 { result.bits() == F64.from_bits(@bits).bits() }

  F64.from_bits(@bits + ((u64(@tail) + 0x7fff_ffff + (@bits & 1)) >> 32))
}

// The key's place among all keys, with zero's at 0 and NaN's last.
pub spec fn Key.place(self) -> Int {
  size = (@bits % sign_bit) * (1 << 32) + @tail
  if @is_negative() { -size } else { size }
}

// Orders the keys themselves, with no branch. No number's key is a negative zero.
pub inline fn Key.order(self, other: Key) -> Order {
  claim if self != negative_zero and other != negative_zero {
    result == order_of(@place(), other.place())
  }

  // Read without signs, two keys are the wrong way round if either is negative.
  (a, b) = (U128 { high: @bits, low: @tail }, U128 { high: other.bits, low: other.tail })
  (Int(b.less(a)) - Int(a.less(b))) * (1 - 2 * Int(max(@bits, other.bits) >> 63))
}

// The key's place, as an unsigned number of 96 bits.
pub spec fn Key.ordinal(self) -> Int { (1 << 95) + @place() - Int(@is_negative()) }

// The leading word of the key, in a form that never falls as the number rises.
pub inline fn Key.rank(self) -> u64 {
  claim result == @ordinal() / (1 << 32)

  @bits ^ (@sign_mask() | sign_bit)
}

pub spec fn Key.bits_above(self, low: Int, zeros: Int) -> Int {
  require zeros >= 0

  (@ordinal() - low * (1 << 32)) * (1 << zeros) / (1 << 32)
}

// How far the key is above the rank `low`, to 64 bits, leaving out `zeros` leading bits that are 0.
pub inline fn Key.leading_bits_above(self, low: u64, zeros: Int) -> u64 {
  require 0 <= zeros < 64

  spec has_room = @rank() - low < 1 << (64 - zeros)

  claim if has_room { result == @bits_above(low, zeros) }

  rest = u64(@tail ^ u32.wrap(@sign_mask())) << 31
  prove rest == @ordinal() % (1 << 32) * (1 << 31)
  proof if has_room and low <= @rank() {
    joined_words(@rank() - low, u32(@ordinal() % (1 << 32)), zeros)
  }

  ((@rank() - low) <<% zeros) | (rest >> (63 - zeros))
}

inline fn Key.sign_mask(self) -> u64 { u64.wrap(Int.wrap(@bits) >> 63) }

// Whether the number may be at this point. A key's own point is three times its place, which leaves
// room for two numbers with one key to be in either order.
spec fn Key.allows(self, point: Int) -> Bool {
  if @is_exact() { point == 3 * @place() } else { 3 * @place() - 3 < point < 3 * @place() + 3 }
}

// Returns none if the keys are the same, and may stand for different numbers.
pub inline fn Key.compare(self, other: Key) -> Order? {
  require self != negative_zero, other != negative_zero

  // An answer is right for any two numbers that the keys may stand for.
  claim if result is some(order) {
    every x: Int {
      every y: Int {
        if @allows(x) and other.allows(y) { order == order_of(x, y) }
      }
    }
  }

  claim if @place() != other.place() { result is not none }

  found = @order(other)
  if (found != 0) | @is_exact() { found } else { none }
}
