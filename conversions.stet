// Converts a number to a built-in type, and says whether anything was lost.

part of unlike

// The value is inside the case, so that it can't be used without asking what became of it.
pub type Converted<T> = exact(T) | rounded(T) | out_of_range

// Returns the value only if nothing was lost.
pub fn Converted.if_exact(take self) -> T? {
  match take self {
    :exact(value) => value
    :rounded(_) | :out_of_range => none
  }
}

// Whether the number is exactly n units of 10^-places.
spec fn Number.is_count(self, n: Int, places: Int) -> Bool {
  @value() is :finite(x) and x.times_ten_to(places).versus(n, 0) == 0
}

// Whether it isn't, but rounds to that.
spec fn Number.rounds_to(self, n: Int, places: Int, mode: Round) -> Bool {
  @value() is :finite(x) and x.times_ten_to(places).rounds_to(n, mode) and not @is_count(n, places)
}

// Rounds to the nearest double, and a tie to the even one. A finite number that would round to an
// infinity is out of range, and one that's too small for any double is rounded to zero.
pub inline fn Number.to_float(self) -> Converted<F64> {
  claim if result is :exact(x) { @value().compare(rational.of_double(x.bits())) == 0 }
  claim every bits: u64 {
    if @value().compare(rational.of_double(bits)) == 0 { result is :exact(_) }
  } by {
    doubles_have_no_tail(self, bits)
  }

  proof is_double_without_tail(self)
  found = @key()
  nearest = found.nearest_double()
  if not nearest.is_finite() and found.is_finite() { return :out_of_range }
  converted(nearest, found.tail == 0)
}

// NaN and the infinities are out of range, here and in the conversions below.
pub fn Number.to_int(self, mode: Round = :half_even) -> Converted<Int> {
  claim every n: Int { (result == :exact(n)) == @is_count(n, 0) }
  claim every n: Int { (result == :rounded(n)) == @rounds_to(n, 0, mode) }

  @to_decimal(0, mode)
}

pub fn Number.to_u64(self, mode: Round = :half_even) -> Converted<u64> {
  claim every n: u64 { (result == :exact(n)) == @is_count(n, 0) }
  claim every n: u64 { (result == :rounded(n)) == @rounds_to(n, 0, mode) }

  (units, is_exact) = @in_units(0, mode) else return :out_of_range
  converted(u64.of(units) else return :out_of_range, is_exact)
}

// Counts the number in units of 10^-places, so with 2 places 12.5 is 1250. With -3 it's counted in
// thousands.
pub inline fn Number.to_decimal(self, places: Int, mode: Round = :half_even) -> Converted<Int> {
  claim every n: Int { (result == :exact(n)) == @is_count(n, places) }
  claim every n: Int { (result == :rounded(n)) == @rounds_to(n, places, mode) }

  (units, is_exact) = @in_units(places, mode) else return :out_of_range
  converted(Int.of(units) else return :out_of_range, is_exact)
}

// It's in lowest terms, and the denominator is positive.
pub data Fraction { numerator: Int, denominator: Int }

// Rounds to the closest fraction of two Ints whose denominator is within the limit. A tie goes to
// the smaller denominator, and then toward zero. A number beyond an Int's range is out of range.
pub fn Number.to_fraction(self, max_denominator: Int = Int.max_value()) -> Converted<Fraction> {
  require max_denominator >= 1

  claim if result is :exact(found) {
    found.denominator > 0
      and @value().is_exactly(rational.fraction(found.numerator, found.denominator))
  }

  claim every n: Int {
    every d in 1..=max_denominator {
      if @value().is_exactly(rational.fraction(n, d)) { result is :exact(_) }
    }
  } by {
    size_as_fraction(self, n, d)
  }

  // That's what keeps an enormous exponent from being multiplied out there.
  claim before fractions.closest(given, limit, _) { given.value().versus(limit, 0) <= 0 }

  proof has_its_key(self)
  size = @magnitude() else {
    return if @is_finite() {
      :exact(Fraction { numerator: 0, denominator: 1 })
    } else {
      :out_of_range
    }
  }

  prove every y: Rational { size.value().compare(y) == @size().compare(y) } by {
    rational.substitute(size.value(), @size(), y)
  }

  prove every y: Rational { y.compare(size.value()) == y.compare(@size()) }

  max_numerator = u64(Int.max_value()) + u64(@is_negative())
  if ordering.compare(size, :binary(max_numerator, 0)) > 0 { return :out_of_range }
  (terms, is_exact) = fractions.closest(size, max_numerator, u64(max_denominator))
  proof if is_exact {
    found = Rational { top: terms.numerator, bottom: terms.denominator }
    rational.transitive(found, size.value(), @size())
    rational.antisymmetric(found, @size())
    rational.signs(@size(), found)
  }

  numerator = if @is_negative() { -i128(terms.numerator) } else { i128(terms.numerator) }
  converted(Fraction { numerator: Int(numerator), denominator: Int(terms.denominator) }, is_exact)
}

// Returns the rounded count and whether it's exact, or none if it's beyond any 64-bit type.
inline fn Number.in_units(self, places: Int, mode: Round) -> (i128, Bool)? {
  claim every n in 1 - (1 << 64)..1 << 64 {
    (result is some((units, true)) and units == n) == @is_count(n, places)
      and (result is some((count, false)) and count == n) == @rounds_to(n, places, mode)
  } by {
    x = @size().times_ten_to(places)
    if @is_finite() {
      if @count(places) is :split(found) {
        rounding.rounds_rightly(found, x, @is_negative(), mode, n)
      } else {
        rounding.beyond_words(x, @is_negative(), mode, n)
      }
    }
  }

  proof has_its_key(self)
  :split(split) = @count(places) else return none
  (with_sign(@is_negative(), split.rounded(mode, @is_negative())), split.rest == 0)
}

fn converted<T>(take value: T, is_exact: Bool) -> Converted<T> {
  if is_exact { :exact(value) } else { :rounded(value) }
}
