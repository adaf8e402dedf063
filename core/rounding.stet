// Rounds a magnitude to a number that fits in a word or two.

part proofs/rounding

import big { Nat }
import u128 { U128 }
import ./magnitude { Magnitude, Order, is_modest, scale_of, scaled_up, word_product }
import ./rational { Rational, order_of }

// What's left after a whole part: 0 for nothing, and 1, 2 or 3 for under, at or over a half.
pub type Rest = Int where 0 <= it <= 3

// A count that's split at its point.
pub data Split { whole: u64, rest: Rest }

pub spec fn Split.is_of(self, x: Rational) -> Bool {
  x.top >= 0 and x.starts_with(2 * @whole + @rest / 2, -1, @rest % 2 == 1)
}

// What every step of counting gives. A shortcut gives a `Counted?`, which is none if it can't tell.
pub type Counted = split(Split) | too_many

pub spec fn Counted.is_of(self, x: Rational) -> Bool {
  match self {
    :split(split) => split.is_of(x)
    :too_many => x.versus(1, 64) >= 0
  }
}

// The whole part, or one more. For a fixed mode this takes no branch.
pub inline fn Split.rounded(self, mode: Round, is_negative: Bool) -> i128 {
  most_dropped = match mode {
    :up => 0
    :down => 3
    :ceiling => 3 * Int(is_negative)
    :floor => 3 * Int(not is_negative)
    :half_up => 1
    :half_down => 2
    :half_even => 2 - Int(@whole & 1)
  }

  i128(@whole) + Int(@rest > most_dropped)
}

// An even count is the number of quarters exactly, and with an odd one the number is strictly
// between the counts on either side.
pub spec fn is_quarters(count: Int, x: Rational) -> Bool {
  x.starts_with(count >> 1, -1, count % 2 != 0)
}

// The split as one signed count, of the kind that `is_quarters` describes.
pub inline fn Split.quarters(self, is_negative: Bool) -> i128 {
  claim every x: Rational {
    if @is_of(x) { is_quarters(result, x.with_sign(is_negative)) }
  } by {
    // The split places the number against the half below it, and the one above.
    side_of(self, x, is_negative, result >> 1)
    side_of(self, x, is_negative, (result >> 1) + 1)
  }

  count = 4 * i128(@whole) + @rest
  if is_negative { -count } else { count }
}

// The count has to be positive.
pub inline fn of_quarters(count: i128) -> Counted {
  claim every x: Rational {
    if x.top > 0 and is_quarters(count, x) { result.is_of(x) }
  } by {
    rational.move(x, count >> 1, -1, 1, 64)
  }

  whole = u64.of(count >> 2) else return :too_many
  :split(Split { whole, rest: Int(count & 3) })
}

// Counts a magnitude in units of 10^-places. It's only divided out if its size leaves a doubt.
pub fn count_by_division(size: Magnitude, places: Int) -> Counted {
  spec x = size.value().times_ten_to(places)

  claim result.is_of(x)
  claim before scaled_up(_, twos, fives) {
    is_modest(twos, size.bits()) and is_modest(fives, size.bits())
  }

  tens = i128(size.tens()) + places
  scale = scale_of(size.bit_length(), tens)
  proof magnitude.inside_scale(size, size.bit_length(), tens, scale)
  proof settled_by_size(x, scale.low, scale.high)
  if scale.low >= 64 { return :too_many }
  if scale.high <= -1 { return :split(Split { whole: 0, rest: 1 }) }

  if word_ratio(size, Int(tens)) is some((top, bottom)) {
    (whole, left) = top.divmod(bottom) else panic("a denominator isn't zero")
    proof divided(x, top.value(), bottom.value(), whole.value(), left.value())
    if whole.high != 0 { return :too_many }
    missing = bottom.wrapping_sub(left)
    rest = Int(left > missing) - Int(left < missing)
    return :split(Split { whole: whole.low, rest: if left == u128.zero { 0 } else { 2 + rest } })
  }

  (top, bottom) = long_ratio(size, Int(tens))
  division = top.div_rem(bottom) else panic("a denominator isn't zero")
  left = division.remainder
  proof divided(x, top.value(), bottom.value(), division.quotient.value(), left.value())
  whole = division.quotient.to_u64() else return :too_many
  :split(Split { whole, rest: if left.is_zero() { 0 } else { 2 + left.shl(1).compare(bottom) } })
}

pub spec fn is_ratio(top: Int, bottom: Int, x: Rational) -> Bool {
  top > 0 and bottom > 0 and Rational { top, bottom }.compare(x) == 0
}

// The magnitude as a numerator and a denominator, with 10^tens in place of its own power of ten.
// Each caller claims that the exponent is modest, by the time that it gets to `scaled_up`.
pub fn long_ratio(size: Magnitude, tens: Int) -> (Nat, Nat) {
  claim is_ratio(result.0.value(), result.1.value(), size.with_tens(tens)) by {
    multiplied_out(size.with_tens(tens))
  }

  wide = size.widened()
  twos = wide.twos + tens
  (scaled_up(wide.numerator, twos, tens), scaled_up(wide.denominator, -twos, -tens))
}

// The same, if each fits in two words.
pub fn word_ratio(size: Magnitude, tens: Int) -> (U128, U128)? {
  claim if result is some((top, bottom)) {
    is_ratio(top.value(), bottom.value(), size.with_tens(tens))
  }

  narrow = try size.narrow()
  top = try word_product(narrow.numerator, 1, tens)
  bottom = try word_product(narrow.denominator, 1, -tens)
  twos = narrow.twos + tens
  if twos > top.leading_zeros() or -twos > bottom.leading_zeros() { return none }
  proof {
    magnitude.shift_fits(top, max(twos, 0))
    rational.two_to(max(-twos, 0))
    multiplied_out(size.with_tens(tens))
  }

  (top.shl(max(twos, 0)), bottom.shl(max(-twos, 0)))
}
