// Says how far apart two numbers are, rounding once at most.

part of unlike

// The true difference in units of 10^-places, if there is one.
spec fn difference(a: Value, b: Value, places: Int) -> Rational? {
  if a is :finite(x) and b is :finite(y) { return x.minus(y).times_ten_to(places) }
  if a.compare(b) == 0 { Rational { top: 0 } } else { none }
}

spec fn is_count(count: Rational?, n: Int) -> Bool { count is some(x) and x.versus(n, 0) == 0 }

// Whether it isn't n, but rounds to that.
spec fn rounds_to(count: Rational?, n: Int, mode: Round) -> Bool {
  count is some(x) and x.rounds_to(n, mode) and not is_count(count, n)
}

// Counts this number minus the other in units of 10^-places, as `to_decimal` counts one number.
// Only the count has to fit in an Int. Equal numbers differ by exactly zero, even two NaNs or two
// infinities of one sign, and any other difference with one of those is out of range.
pub fn Number.minus(self, other: Number, places: Int, mode: Round = :half_even) -> Converted<Int> {
  spec count = difference(@value(), other.value(), places)

  claim every n: Int { (result == :exact(n)) == is_count(count, n) }
  claim every n: Int { (result == :rounded(n)) == rounds_to(count, n, mode) }

  proof is_signed_gap(self, other, places)
  order = @compare(other)
  prove every n: Int {
    if order == 0 {
      is_count(count, n) == (n == 0) and not rounds_to(count, n, mode)
    }
  } by {
    if count is some(x) {
      rational.signs(x, rational.binary(0, -1))
      rational.signs(x, rational.binary(1, -1))
      rounding.rounds_rightly(Split { whole: 0, rest: 0 }, x, false, mode, n)
    }
  }

  if order == 0 { return :exact(0) }
  if not @is_finite() or not other.is_finite() { return :out_of_range }

  is_negative = order < 0
  found = if is_negative { split_gap(self, other, places) } else { split_gap(other, self, places) }
  prove every n: Int {
    if found is some(parts) {
      is_n = parts.rounded(mode, is_negative) == if is_negative { -n } else { n }
      is_count(count, n) == (is_n and parts.rest == 0)
        and rounds_to(count, n, mode) == (is_n and parts.rest != 0)
    } else {
      not is_count(count, n) and not rounds_to(count, n, mode)
    }
  } by {
    x = if is_negative {
      gap_between(self, other, places)
    } else {
      gap_between(other, self, places)
    }

    if found is some(parts) {
      rounding.rounds_rightly(parts, x, is_negative, mode, n)
    } else {
      rounding.beyond_ints(x, is_negative, mode, n)
    }
  }

  split = found else return :out_of_range
  units = with_sign(is_negative, split.rounded(mode, is_negative))
  converted(Int.of(units) else return :out_of_range, split.rest == 0)
}

spec fn gap_between(low: Number, high: Number, places: Int) -> Rational {
  high.exact().minus(low.exact()).times_ten_to(places)
}

spec fn is_split_gap(found: Split?, low: Number, high: Number, places: Int) -> Bool {
  x = gap_between(low, high, places)
  if found is some(split) { split.is_of(x) } else { rounding.is_beyond_ints(x) }
}

spec fn are_finite_and_rising(low: Number, high: Number) -> Bool {
  low.is_finite() and high.is_finite() and low.exact().compare(high.exact()) < 0
}

// Splits (high - low) * 10^places at its point. Returns none only if that's well beyond an Int.
// Both numbers have to be finite, and `low` the lesser.
fn split_gap(low: Number, high: Number, places: Int) -> Split? {
  claim if are_finite_and_rising(low, high) { is_split_gap(result, low, high, places) }

  // Placing a long number by itself may be a close call, even if placing the gap isn't.
  if low.is_stored_wide() or high.is_stored_wide() {
    proof rational.move(gap_between(low, high, places), 1, 64, 3, 62)
    match split_gap_roughly(low, high, places) {
      :split(split) => return split
      :too_many => return none
      :unsure => {}
    }
  }

  from = low.quarters(places) else return split_large_gap(low, high, places)
  to = high.quarters(places) else return split_large_gap(low, high, places)

  // If both are between halves, that leaves the gap below, at or above one multiple of a half.
  var quarters = to - from
  if from % 2 != 0 and to % 2 != 0 { quarters += compare_gap(low, high, places, quarters / 2) }

  proof {
    (x, y) = (high.exact().times_ten_to(places), low.exact().times_ten_to(places))
    rational.in_places(high.exact(), low.exact(), places)
    rational.antisymmetric(high.exact(), low.exact())
    rational.sign_of_difference(high.exact(), low.exact())
    rounding.quarters_subtract(x, to, y, from)
    rational.move(x.minus(y), 1, 64, 3, 62)
  }

  rounding.of_quarters(quarters)
}

// Goes by the two numbers' leading words.
fn split_gap_roughly(low: Number, high: Number, places: Int) -> Counted {
  claim if are_finite_and_rising(low, high) { result.is_of(gap_between(low, high, places)) }

  // Enormous counts are taken in larger units. If there are too many of those, that settles it.
  fewer = min(i128(places), rough.most_tens - i128(max(low.tens(), high.tens())))
  from = low.rough_count(fewer) else return :unsure
  to = high.rough_count(fewer) else return :unsure
  found = to.minus(from).split()
  proof if are_finite_and_rising(low, high) { gap_in_larger_units(low, high, fewer, places) }
  if fewer == places or found is :too_many { found } else { :unsure }
}

spec fn is_large(n: Number, places: Int) -> Bool {
  n.size().times_ten_to(places).versus(1, 64) >= 0
}

inline fn Number.quarters(self, places: Int) -> i128? {
  claim if result is some(count) {
    rounding.is_quarters(count, @exact().times_ten_to(places))
  } else {
    not @is_finite() or is_large(self, places)
  }

  (try @split(places)).quarters(@is_negative())
}

// Compares (high - low) * 10^places with this many halves.
fn compare_gap(low: Number, high: Number, places: Int, halves: i128) -> Order {
  claim if low.is_finite() and high.is_finite() {
    result == gap_between(low, high, places).versus(halves, -1)
  }

  mark = Term { top: Integer.from_i128(halves), bottom: Nat.from_u64(2), tens: -i128(places) }
  terms = [mark, low.term(), high.term().times(-1)]
  proof if low.is_finite() and high.is_finite() {
    sum_compares_gap(low, high, places, halves, terms[0], terms[1], terms[2])
  }

  -sums.sign_of(terms)
}

// One of the two is at least 2^64 units from zero. Only a number of much the same size can cancel
// enough of that, and adding such a one never multiplies out an enormous exponent.
fn split_large_gap(low: Number, high: Number, places: Int) -> Split? {
  claim if are_finite_and_rising(low, high) and (is_large(low, places) or is_large(high, places)) {
    is_split_gap(result, low, high, places)
  }

  (first, second) = (high.term(), low.term().times(-1))
  spec sum = first.value().plus(second.value())
  spec x = sum.times_ten_to(places)
  proof if are_finite_and_rising(low, high) { terms_make_gap(low, high, places, first, second) }
  if not first.is_near(second) {
    proof if are_finite_and_rising(low, high) {
      sums.far_terms_never_cancel(first, second)
      stays_large(sum, first.value(), high, places)
      stays_large(sum, second.value(), low, places)
    }

    return none
  }

  Term { top, bottom, tens } = first.plus(second)
  found = rounding.split(wide(top.magnitude, bottom, Int(tens)), places)
  proof if are_finite_and_rising(low, high) {
    rational.move(x, 1, 64, 3, 62)
    if found is some(split) {
      rounding.splits_alike(x, gap_between(low, high, places), split)
    }
  }

  found
}
