// Rounds a magnitude to a number that fits in a word or two.

import big { Nat }
import u128 { U128 }
import ./magnitude { Magnitude, Order, scale_of, scaled_up, word_product }
import ./rational { Rational }

// What's left after a whole part: 0 for nothing, and 1, 2 or 3 for under, at or over a half.
pub type Rest = Int where 0 <= it <= 3

pub data Split { whole: u64, rest: Rest }

// The whole part, or one more. For a fixed mode this takes no branch.
pub inline fn Split.rounded(self, mode: Round, is_negative: Bool) -> i128 {
  most_dropped = match mode {
    :up => 0
    :down => 3
    :ceiling => 3 * Int(is_negative)
    :floor => 3 * Int(not is_negative)
    :half_up => 1
    :half_down => 2
    :half_even => 2 - Int(@whole & 1)
  }

  i128(@whole) + Int(@rest > most_dropped)
}

// Splits size * 10^places at its point. Returns none if the whole part doesn't fit in a word.
pub fn split(size: Magnitude, places: Int) -> Split? {
  tens = i128(size.tens()) + places
  scale = scale_of(size.bit_length(), tens)
  if scale.low >= 64 { return none }
  if scale.high <= -1 { return Split { whole: 0, rest: 1 } }

  if word_ratio(size, Int(tens)) is some((top, bottom)) {
    (whole, left) = top.divmod(bottom) else panic("a denominator isn't zero")
    if whole.high != 0 { return none }
    missing = bottom.wrapping_sub(left)
    rest = Int(left > missing) - Int(left < missing)
    return Split { whole: whole.low, rest: if left == u128.zero { 0 } else { 2 + rest } }
  }

  (top, bottom) = long_ratio(size, Int(tens))
  division = top.div_rem(bottom) else panic("a denominator isn't zero")
  left = division.remainder
  Split {
    whole: try division.quotient.to_u64(),
    rest: if left.is_zero() { 0 } else { 2 + left.shl(1).compare(bottom) },
  }
}

pub spec fn is_ratio(top: Int, bottom: Int, x: Rational) -> Bool {
  top > 0 and bottom > 0 and Rational { top, bottom }.compare(x) == 0
}

proof fn multiplied_out(x: Rational) {
  spec top = x.top * big.power(5, x.fives) * big.power(2, x.twos)
  spec bottom = x.bottom * big.power(5, -x.fives) * big.power(2, -x.twos)

  require x.top > 0

  claim is_ratio(top, bottom, x)

  unfold Rational { top, bottom }.compare(x)
}

// The magnitude as a numerator and a denominator, with 10^tens in place of its own power of ten.
// The caller has to have ruled out an enormous exponent, by size.
pub fn long_ratio(size: Magnitude, tens: Int) -> (Nat, Nat) {
  claim is_ratio(result.0.value(), result.1.value(), size.with_tens(tens)) by {
    multiplied_out(size.with_tens(tens))
  }

  long = size.widened()
  twos = long.twos + tens
  (scaled_up(long.numerator, twos, tens), scaled_up(long.denominator, -twos, -tens))
}

// The same, if each fits in two words.
pub fn word_ratio(size: Magnitude, tens: Int) -> (U128, U128)? {
  short = try size.short()
  top = try word_product(short.numerator, 1, tens)
  bottom = try word_product(short.denominator, 1, -tens)
  twos = short.twos + tens
  if twos > top.leading_zeros() or -twos > bottom.leading_zeros() { return none }
  (top.shl(max(twos, 0)), bottom.shl(max(-twos, 0)))
}
