// Says how far apart two numbers are, rounding once at most.

part of unlike

// Counts this number minus the other in units of 10^-places, as `to_decimal` counts one number.
// Only the count has to fit in an Int. Equal numbers differ by exactly zero, even two NaNs or two
// infinities of one sign, and any other difference with one of those is out of range.
pub fn Number.minus(self, other: Number, places: Int, mode: Round = :half_even) -> Converted<Int> {
  order = @compare(other)
  if order == 0 { return :exact(0) }
  if not @is_finite() or not other.is_finite() { return :out_of_range }

  is_negative = order < 0
  found = if is_negative { split_gap(self, other, places) } else { split_gap(other, self, places) }
  split = found else return :out_of_range
  units = with_sign(is_negative, split.rounded(mode, is_negative))
  converted(Int.of(units) else return :out_of_range, split.rest == 0)
}

// Splits (high - low) * 10^places at its point. Returns none only if that's well beyond an Int.
// Both numbers have to be finite, and `low` the lesser.
fn split_gap(low: Number, high: Number, places: Int) -> Split? {
  from = low.quarters(places) else return split_large_gap(low, high, places)
  to = high.quarters(places) else return split_large_gap(low, high, places)

  // If both are between halves, that leaves the gap below, at or above one multiple of a half.
  var quarters = to - from
  if from % 2 != 0 and to % 2 != 0 {
    quarters += compare_gap(low, high, Number.decimal(5 * (quarters / 2), -1 - places))
  }

  rounding.of_quarters(quarters)
}

inline fn Number.quarters(self, places: Int) -> i128? {
  (try @split(places)).quarters(@is_negative())
}

// Compares high - low with the mark.
fn compare_gap(low: Number, high: Number, mark: Number) -> Order {
  -sums.sign_of([mark.term(), low.term(), high.term().times(-1)])
}

// One of the two is at least 2^64 units from zero. Only a number of much the same size can cancel
// enough of that, and adding such a one never multiplies out an enormous exponent.
fn split_large_gap(low: Number, high: Number, places: Int) -> Split? {
  (first, second) = (high.term(), low.term().times(-1))
  if not first.is_near(second) { return none }
  Term { top, bottom, tens } = first.plus(second)
  rounding.split(long(top.magnitude, bottom, Int(tens)), places)
}
