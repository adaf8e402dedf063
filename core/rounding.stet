// Rounds a magnitude to a number that fits in a word or two.

import ./bracket { Bracket, Rank, split_rank }
import ./magnitude { Magnitude }
import ./ordering

// Returns the rank of the nearest double, and whether that's the magnitude's exact value. `around`
// is its bracket, which isn't a single double.
pub fn nearest_double(size: Magnitude, around: Bracket) -> (Rank, Bool) {
  rank =
    around.low + (around.high - around.low).partition_point(i => rounds_above(size, around.low + i))
  if rank == around.low or rank == around.high { return (rank, false) }
  (significand, twos) = split_rank(rank)
  (rank, ordering.compare(size, :binary(significand, twos)) == 0)
}

// Whether it's past the point halfway to the next double, or is at that point and the next is even.
fn rounds_above(size: Magnitude, rank: Rank) -> Bool {
  (significand, twos) = split_rank(rank)
  order = ordering.compare(size, :binary(2 * significand + 1, twos - 1))
  order > 0 or (order == 0 and significand % 2 == 1)
}
