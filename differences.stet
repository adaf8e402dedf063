// Says how far apart two numbers are, rounding once at most. The counting is in counting.stet.

part of unlike

// The true difference in units of 10^-places, if there is one.
spec fn difference(a: Value, b: Value, places: Int) -> Rational? {
  if a is :finite(x) and b is :finite(y) { return x.minus(y).times_ten_to(places) }
  if a.compare(b) == 0 { Rational { top: 0 } } else { none }
}

spec fn is_count(count: Rational?, n: Int) -> Bool { count is some(x) and x.versus(n, 0) == 0 }

// Whether it isn't n, but rounds to that.
spec fn rounds_to(count: Rational?, n: Int, mode: Round) -> Bool {
  count is some(x) and x.rounds_to(n, mode) and not is_count(count, n)
}

// Counts this number minus the other in units of 10^-places, as `to_decimal` counts one number.
// Only the count has to fit in an Int. Equal numbers differ by exactly zero, even two NaNs or two
// infinities of one sign, and any other difference with one of those is out of range.
pub fn Number.minus(self, other: Number, places: Int, mode: Round = :half_even) -> Converted<Int> {
  spec count = difference(@value(), other.value(), places)

  claim every n: Int { (result == :exact(n)) == is_count(count, n) }
  claim every n: Int { (result == :rounded(n)) == rounds_to(count, n, mode) }

  proof is_signed_gap(self, other, places)
  order = @compare(other)
  prove every n: Int {
    if order == 0 {
      is_count(count, n) == (n == 0) and not rounds_to(count, n, mode)
    }
  } by {
    if count is some(x) {
      rational.signs(x, rational.binary(0, -1))
      rational.signs(x, rational.binary(1, -1))
      rounding.rounds_rightly(Split { whole: 0, rest: 0 }, x, false, mode, n)
    }
  }

  if order == 0 { return :exact(0) }
  if not @is_finite() or not other.is_finite() { return :out_of_range }

  is_negative = order < 0
  found = if is_negative { count_gap(self, other, places) } else { count_gap(other, self, places) }
  prove every n: Int {
    if found is :split(parts) {
      is_n = parts.rounded(mode, is_negative) == if is_negative { -n } else { n }
      is_count(count, n) == (is_n and parts.rest == 0)
        and rounds_to(count, n, mode) == (is_n and parts.rest != 0)
    } else {
      not is_count(count, n) and not rounds_to(count, n, mode)
    }
  } by {
    x = if is_negative {
      gap_between(self, other, places)
    } else {
      gap_between(other, self, places)
    }

    if found is :split(parts) {
      rounding.rounds_rightly(parts, x, is_negative, mode, n)
    } else {
      rounding.beyond_ints(x, is_negative, mode, n)
    }
  }

  :split(split) = found else return :out_of_range
  units = with_sign(is_negative, split.rounded(mode, is_negative))
  converted(Int.of(units) else return :out_of_range, split.rest == 0)
}
