// Counts a number, or the gap between two, in units of 10^-places, and rounds nothing.
//
// `Number.count` and `count_gap` each try three steps, from the cheapest. Every step gives a
// `Counted`, or none if it can't tell, and the last one always can.

part of unlike

// Counts the number's absolute value. NaN and the infinities are too many.
inline fn Number.count(self, places: Int) -> Counted {
  spec x = @size().times_ten_to(places)

  claim if @is_finite() { result.is_of(x) } else { result is :too_many }

  if not @is_finite() { return :too_many }
  if count_by_key(self, places) is some(found) { return found }

  size = @magnitude() else return :split(Split { whole: 0, rest: 0 })
  prove every n in 0..=1 << 65 {
    every twos: Int {
      size.value().times_ten_to(places).versus(n, twos) == x.versus(n, twos)
    }
  } by {
    rational.substitute(size.value().times_ten_to(places), x, rational.binary(n, twos))
  }

  count_by_leading_words(size, places) else rounding.count_by_division(size, places)
}

inline fn count_by_key(n: Number, places: Int) -> Counted? {
  claim if n.is_finite() and result is some(found) { found.is_of(n.size().times_ten_to(places)) }

  proof has_its_key(n)
  few = try FewPlaces.of(places)
  n.key().count(few, n.stored is :boxed(_) or form.is_loose(n.form()))
}

// A narrow magnitude skips this step, since dividing it out is quick.
fn count_by_leading_words(size: Magnitude, places: Int) -> Counted? {
  claim if result is some(found) { found.is_of(size.value().times_ten_to(places)) }

  :wide(parts) = size else return none
  (try rough.of_count(size, i128(parts.tens) + places)).count()
}

spec fn gap_between(low: Number, high: Number, places: Int) -> Rational {
  high.exact().minus(low.exact()).times_ten_to(places)
}

// A gap only has to fit in an Int, so it may be too many a little before a word is full.
spec fn is_gap(found: Counted, low: Number, high: Number, places: Int) -> Bool {
  x = gap_between(low, high, places)
  match found {
    :split(split) => split.is_of(x)
    :too_many => rounding.is_beyond_ints(x)
  }
}

spec fn are_finite_and_rising(low: Number, high: Number) -> Bool {
  low.is_finite() and high.is_finite() and low.exact().compare(high.exact()) < 0
}

spec fn is_large(n: Number, places: Int) -> Bool {
  n.size().times_ten_to(places).versus(1, 64) >= 0
}

// Counts high - low. Both numbers have to be finite, and `low` the lesser.
fn count_gap(low: Number, high: Number, places: Int) -> Counted {
  claim if are_finite_and_rising(low, high) { is_gap(result, low, high, places) }

  proof rational.move(gap_between(low, high, places), 1, 64, 3, 62)
  gap_by_leading_words(low, high, places)
    else gap_by_quarters(low, high, places)
    else gap_by_subtraction(low, high, places)
}

// Counting a wide number by itself, as the next step does, may be a close call even if counting the
// gap isn't. Other numbers skip this step.
inline fn gap_by_leading_words(low: Number, high: Number, places: Int) -> Counted? {
  claim if are_finite_and_rising(low, high) and result is some(found) {
    found.is_of(gap_between(low, high, places))
  }

  if not low.is_stored_wide() and not high.is_stored_wide() { return none }

  // Enormous counts are taken in larger units. If there are too many of those, that settles it.
  fewer = min(i128(places), rough.most_tens - i128(max(low.tens(), high.tens())))
  (from, to) = (try low.rough_count(fewer), try high.rough_count(fewer))
  found = try to.minus(from).count()
  proof if are_finite_and_rising(low, high) { gap_in_larger_units(low, high, fewer, places) }
  if fewer == places or found is :too_many { found } else { none }
}

// Places each number at or between two multiples of a half. That can't be done for a large one.
inline fn gap_by_quarters(low: Number, high: Number, places: Int) -> Counted? {
  claim if are_finite_and_rising(low, high) {
    if result is some(found) {
      is_gap(found, low, high, places)
    } else {
      is_large(low, places) or is_large(high, places)
    }
  }

  (from, to) = (try low.quarters(places), try high.quarters(places))

  // If both are between halves, that leaves the gap below, at or above one multiple of a half.
  var quarters = to - from
  if from % 2 != 0 and to % 2 != 0 { quarters += compare_gap(low, high, places, quarters / 2) }

  proof {
    (x, y) = (high.exact().times_ten_to(places), low.exact().times_ten_to(places))
    rational.in_places(high.exact(), low.exact(), places)
    rational.antisymmetric(high.exact(), low.exact())
    rational.sign_of_difference(high.exact(), low.exact())
    rounding.quarters_subtract(x, to, y, from)
    rational.move(x.minus(y), 1, 64, 3, 62)
  }

  rounding.of_quarters(quarters)
}

inline fn Number.quarters(self, places: Int) -> i128? {
  claim if result is some(count) {
    rounding.is_quarters(count, @exact().times_ten_to(places))
  } else {
    not @is_finite() or is_large(self, places)
  }

  :split(split) = @count(places) else return none
  split.quarters(@is_negative())
}

// Compares (high - low) * 10^places with this many halves.
fn compare_gap(low: Number, high: Number, places: Int, halves: i128) -> Order {
  claim if low.is_finite() and high.is_finite() {
    result == gap_between(low, high, places).versus(halves, -1)
  }

  mark = Term { top: Integer.from_i128(halves), bottom: Nat.from_u64(2), tens: -i128(places) }
  terms = [mark, low.term(), high.term().times(-1)]
  proof if low.is_finite() and high.is_finite() {
    sum_compares_gap(low, high, places, halves, terms[0], terms[1], terms[2])
  }

  -sums.sign_of(terms)
}

// One of the two is at least 2^64 units from zero. Only a number of much the same size can cancel
// enough of that, and adding such a one never multiplies out an enormous exponent.
fn gap_by_subtraction(low: Number, high: Number, places: Int) -> Counted {
  claim if are_finite_and_rising(low, high) and (is_large(low, places) or is_large(high, places)) {
    is_gap(result, low, high, places)
  }

  (first, second) = (high.term(), low.term().times(-1))
  spec sum = first.value().plus(second.value())
  spec x = sum.times_ten_to(places)
  proof if are_finite_and_rising(low, high) { terms_make_gap(low, high, places, first, second) }
  if not first.is_near(second) {
    proof if are_finite_and_rising(low, high) {
      sums.far_terms_never_cancel(first, second)
      stays_large(sum, first.value(), high, places)
      stays_large(sum, second.value(), low, places)
    }

    return :too_many
  }

  Term { top, bottom, tens } = first.plus(second)
  found = rounding.count_by_division(wide(top.magnitude, bottom, Int(tens)), places)
  proof if are_finite_and_rising(low, high) {
    rational.move(x, 1, 64, 3, 62)
    if found is :split(split) {
      rounding.splits_alike(x, gap_between(low, high, places), split)
    }
  }

  found
}
