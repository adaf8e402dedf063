// Draws the everyday numbers that come closest to fooling a key. Chance almost never finds these,
// so each is solved for.

import random { Rng }
import ./samples { between }

pub const largest_packed_denominator = 8_388_007

// A denominator that's packed, and has no factor in common with ten.
pub fn any_odd_denominator(edit rng: Rng) -> Int {
  tens = largest_packed_denominator / 10
  10 * between(edit rng, 0, [100, tens, tens][rng.below(3)]) + [3, 7][rng.below(2)]
}

// The least positive n for which n * 2^twos * 5^fives / d is `miss` / d above a whole number.
pub fn numerator_missing_by(miss: Int, d: Int, twos: Int, fives: Int) -> Int {
  var n = miss.floor_mod(d)
  for factor in List.filled(twos, 2) + List.filled(fives, 5) {
    while n % factor != 0 { n += d }
    n /= factor
  }

  n
}

expect numerator_missing_by(1, 7, 1, 1) == 5 and numerator_missing_by(-1, 7, 1, 1) == 2

// A numerator that leaves the same remainder as n, and is just below `near` if it can be.
pub fn moved_near(n: Int, d: Int, near: i128) -> i128 { n + max(near / d - 1, 0) * d }
