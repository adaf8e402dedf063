// Turns a Number into something to calculate with, for matching, pairing off and subtracting. Rough
// bounds are quick but may leave a doubt, and terms are exact but take long arithmetic.

part of unlike

// A finite number's true value.
spec fn Number.exact(self) -> Rational { @size().with_sign(@key().is_negative()) }

// The number as a term of an exact sum. It has to be finite.
fn Number.term(self) -> Term {
  claim if @is_finite() { result.value().compare(@exact()) == 0 } by {
    if @magnitude() is some(size) {
      rational.signs(size.value(), @size())
      rational.transitive(result.value(), size.value().with_sign(@is_negative()), @exact())
    }
  }

  if @magnitude() is some(size) { sums.term(@is_negative(), size) } else { sums.whole(0) }
}

// The bounds that its key gives.
inline fn Number.rough(self) -> Rough? {
  claim if result is some(bounds) { bounds.holds(@exact()) }

  proof has_its_key(self)
  rough.of_key(@key())
}

inline fn Number.rough_size(self) -> Rough? {
  claim if result is some(bounds) { bounds.holds(@size()) }

  found = try @rough()
  if @is_negative() { found.negated() } else { found }
}

// The bounds of high - low.
inline fn rough_gap(low: Number, high: Number) -> Rough? {
  claim if result is some(bounds) { bounds.holds(high.exact().minus(low.exact())) }

  if low.is_negative() == high.is_negative() {
    of_ids = if low.is_negative() { gap_of_ids(high, low) } else { gap_of_ids(low, high) }
    if of_ids is not none { return of_ids }
  }

  (try high.rough()).minus(try low.rough())
}

// The bounds of a finite number times 10^places, from its leading words.
fn Number.rough_count(self, places: i128) -> Rough? {
  claim if @is_finite() and result is some(bounds) { bounds.holds(@exact().times_ten_to(places)) }

  size = @magnitude() else return Rough { low: 0, high: 0, twos: rough.tiny_twos }
  found = try rough.of_count(size, places + size.tens())
  proof rough.holds_equal(found, size.value().times_ten_to(places), @size().times_ten_to(places))
  if @is_negative() { found.negated() } else { found }
}

// The exponent of the last digit that was written, or 0 if it isn't a decimal.
fn Number.tens(self) -> Int {
  if @magnitude() is some(size) { size.tens() } else { 0 }
}

// Whether it's stored as a wide magnitude, whose digits may be of any length.
fn Number.is_stored_wide(self) -> Bool { @stored is :boxed(parts) and parts.magnitude is :wide(_) }

// How many bits those digits take. Any other number has too few to count.
fn Number.wide_bits(self) -> Int {
  :boxed(parts) = @stored else return 0
  :wide(wide) = parts.magnitude else return 0
  wide.numerator.bit_length() + wide.denominator.bit_length()
}
