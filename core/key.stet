// A number's sign, its bit length and its first 85 bits. Equal numbers have the same key whatever
// their types, and a greater number never has a smaller one.
//
// This file says what a key means, and reads its fields. Each of its parts has one job, and the
// lemmas for that are in the file of the same name in proofs/.

part key_count, key_making, key_numerator, key_order
part proofs/key_count, proofs/key_making, proofs/key_numerator, proofs/key_order

import big { Nat }
import u128 { U128, mul_wide }
import ./estimate { Estimate }
import ./magnitude { Magnitude, Order, Twos, Word, is_modest, scale_of, scaled_up, word_fives }
import ./rational { Rational, binary, order_of }
import ./rounding { Counted, Split }

// `bits` are those of the next double toward zero, and `tail` has the 32 bits that follow them. The
// last of those is set if anything was cut off. So an even tail is exact, and with an odd one the
// number is strictly between the keys on either side.
pub data Key { bits: u64, tail: u32 }

const sign_bit: u64 = 1 << 63
const infinity_bits: u64 = 0x7ff << 52
const mantissa_mask: u64 = (1 << 52) - 1

pub const zero = Key { bits: 0, tail: 0 }
pub const negative_zero = Key { bits: sign_bit, tail: 0 }
pub const nan = Key { bits: infinity_bits | (1 << 51), tail: 0 }

// These stand for every number that's beyond them too.
const too_large = Key { bits: infinity_bits - 1, tail: 0xffff_ffff }
const too_small = Key { bits: 0, tail: 1 }

// What the last bit is worth in the largest finite keys, whose first of 85 bits is worth 2^1023.
pub const largest_twos = 1023 - 84

// Without its sign, a finite key stands for significand * 2^last_bit, as a double of 85 bits would.
pub spec fn Key.exponent_field(self) -> Int { @bits % sign_bit / (1 << 52) }

pub spec fn Key.last_bit(self) -> Int { max(@exponent_field(), 1) - 1107 }

pub spec fn Key.significand(self) -> Int {
  (min(@exponent_field(), 1) * (1 << 52) + @bits % (1 << 52)) * (1 << 32) + @tail
}

// Whether this is the key of the positive number x, leaving out its sign.
pub spec fn Key.holds(self, x: Rational) -> Bool {
  opaque

  x.top > 0
    and @exponent_field() < 2047
    and (x.starts_with(@significand() / 2, @last_bit() + 1, @tail % 2 == 1)
      or @exponent_field() == 2046 and @significand() == (1 << 85) - 1 and x.versus(1, 1024) >= 0)
}

// The same, for a key that hasn't been given a sign.
pub spec fn Key.is_of(self, x: Rational) -> Bool { @bits < sign_bit and @holds(x) }

pub spec fn Key.unsigned(self) -> Key { Key { bits: @bits % sign_bit, tail: @tail } }

// Such a key has all 85 bits, and doesn't stand for anything beyond them.
pub spec fn Key.is_normal(self) -> Bool { 0 < @exponent_field() < 2046 }

// A coefficient or a numerator up to this can be told from its neighbors by its key.
pub spec fn short_limit() -> Int { 1 << 83 }

pub spec fn is_short_decimal(x: Rational) -> Bool {
  opaque

  any n in 1..=short_limit() {
    any tens in -400..400 { x.compare(rational.decimal(n, tens)) == 0 }
  }
}

// The key mustn't be zero's.
pub inline fn Key.with_sign(self, is_negative: Bool) -> Key {
  Key { bits: @bits | (u64(is_negative) << 63), tail: @tail }
}

pub inline fn Key.is_negative(self) -> Bool { @bits >= sign_bit }

pub inline fn Key.is_finite(self) -> Bool { (@bits & ~sign_bit) < infinity_bits }

pub inline fn Key.is_exact(self) -> Bool { (@tail & 1) == 0 }

pub inline fn Key.digits(self) -> i128 {
  claim result == @significand()

  leading_bit = u64((@bits & infinity_bits) != 0) << 52
  (i128((@bits & mantissa_mask) | leading_bit) << 32) | i128(@tail)
}

pub inline fn Key.twos(self) -> Int {
  claim result == @last_bit()

  max(Int((@bits >> 52) & 0x7ff), 1) - 1075 - 32
}

// The number, as far as the key shows it. The key mustn't be zero's.
pub inline fn Key.estimate(self) -> Estimate {
  claim result.error == 1 << 43
  claim every x: Rational {
    if @is_normal() and @holds(x) { result.holds(x) }
  } by {
    within_one(self, x)
    estimate.near_by_units(x, @significand(), @last_bit(), 1 << 43)
    estimate.near_rescaled(x, @significand(), @last_bit(), 1 << 43, @last_bit() - result.twos)
  }

  Estimate { ..estimate.of_words(u128.wrap(@digits()), @twos()), error: 1 << 43 }
}

// A key's digits times one of these fit in an i128.
pub type Divisor = u64 where 0 < it < 1 << 42

pub inline fn Key.digits_times(self, factor: Divisor) -> U128 {
  claim result.value() == @significand() * factor < 1 << 127

  u128.wrap(@digits()).wrapping_mul(U128 { low: factor })
}

// Rounds to the nearest double, and a tie to the even one.
pub inline fn Key.nearest_double(self) -> F64 {
  claim if @tail == 0 { result.bits() == F64.from_bits(@bits).bits() }

  F64.from_bits(@bits + ((u64(@tail) + 0x7fff_ffff + (@bits & 1)) >> 32))
}
