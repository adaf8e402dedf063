// Two doubles that a number lies between. A double's bits are its sign, its bit length and its
// leading word, in that order, so comparing two brackets tries all three at once.

import ./bounds
import ./magnitude { Magnitude, Order, Twos, Word, order_of, scale_of }

// A double's place among the doubles: the bits of its absolute value, with its sign. So both zeros
// have rank 0, and neighbors differ by 1. NaN comes last.
pub type Rank = Int where -nan_rank <= it <= nan_rank

pub const infinity_rank = 0x7ff0_0000_0000_0000
pub const nan_rank = infinity_rank + 1

// The number is that double if low == high, and is otherwise strictly between the two.
pub data Bracket { low: Rank, high: Rank } where low <= high

const too_large = Bracket { low: infinity_rank - 1, high: infinity_rank }
const too_small = Bracket { low: 0, high: 1 }

pub fn of_float(x: F64) -> Bracket {
  size = Int(x.abs().bits())
  rank = if x.is_nan() { nan_rank } else if x < 0.0 { -size } else { size }
  Bracket { low: rank, high: rank }
}

pub fn float_at(rank: Rank) -> F64 {
  size = F64.from_bits(u64(rank.abs()))
  if rank < 0 { -size } else { size }
}

// Every integer below this is a double, as these powers of ten are.
const whole_doubles: u64 = 1 << 53
const whole_tens: List<u64> = List.filled_by(16, n => u64(10).pow(n))

// Most real numbers are a double, or the quotient of two.
pub inline fn of_magnitude(magnitude: Magnitude) -> Bracket {
  match magnitude {
    :binary(n, 0) if n < whole_doubles => of_float(F64(n))
    :decimal(n, tens) if n < whole_doubles and -whole_tens.size < tens <= 0 =>
      of_quotient(n, whole_tens[-tens])
    :fraction(n, d) if max(n, d) < whole_doubles => of_quotient(n, d)
    else => by_leading_words(magnitude)
  }
}

// Dividing doubles gives the nearest one, which leaves only the side that the quotient is on.
fn of_quotient(n: Word, d: Word) -> Bracket {
  require n < whole_doubles, d < whole_doubles

  nearest = Int((F64(n) / F64(d)).bits())
  (significand, twos) = split_rank(nearest)

  // n * 2^-twos and significand * d differ by less than d, so their low words give the difference.
  scaled = if twos > -64 { n <<% -twos } else { 0 }
  excess = Int.wrap(scaled -% significand *% d)
  Bracket { low: nearest - Int(excess < 0), high: nearest + Int(excess > 0) }
}

fn by_leading_words(magnitude: Magnitude) -> Bracket {
  scale = scale_of(magnitude.bit_length(), magnitude.tens())
  if scale.low >= 1024 { return too_large }
  if scale.high <= -1074 { return too_small }

  inside = bounds.of_magnitude(magnitude, magnitude.tens())
  Bracket {
    low: around(inside.low, inside.shift).low,
    high: around(inside.high, inside.shift).high,
  }
}

// The tightest bracket of word * 2^shift, for a word of more than 53 bits.
fn around(word: u64, shift: Int) -> Bracket {
  // This is the exponent of the last bit that a double keeps.
  last = max(word.bit_width() + shift - 53, -1074)
  if last > 971 { return too_large }
  dropped = last - shift
  if dropped >= 64 { return too_small }

  // A normal double's leading bit isn't stored, but adding it in makes up the exponent's bias.
  kept = word >> dropped
  low = ((last + 1074) << 52) + Int(kept)
  Bracket { low, high: low + Int((kept << dropped) != word) }
}

// The double of a finite rank that isn't negative, as a significand and an exponent of two.
pub fn split_rank(rank: Rank) -> (u64, Twos) {
  require 0 <= rank < infinity_rank

  last = max(rank >> 52, 1) - 1075
  (u64(rank - ((last + 1074) << 52)), last)
}

pub fn Bracket.negated(self) -> Bracket { Bracket { low: -@high, high: -@low } }

// Whether the number may be at this place. The double of rank r is at 3 * r, which leaves two
// places in each gap, since two numbers in one gap can be in either order.
spec fn Bracket.allows(self, place: Int) -> Bool {
  if @low == @high { place == 3 * @low } else { 3 * @low < place < 3 * @high }
}

// Returns none if the brackets overlap. Brackets that only touch don't, unless both are the same
// double, and then the numbers are equal.
pub fn Bracket.compare(self, other: Bracket) -> Order? {
  // An answer is right for any two numbers that the brackets may stand for.
  claim if result is some(order) {
    every x: Int {
      every y: Int {
        if @allows(x) and other.allows(y) { order == order_of(x, y) }
      }
    }
  }

  claim if @high < other.low or other.high < @low { result is not none }

  (is_below, is_above) = (@high <= other.low, other.high <= @low)
  if is_below | is_above { Int(is_above) - Int(is_below) } else { none }
}
