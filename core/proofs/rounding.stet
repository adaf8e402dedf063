// Why a split is right, and gives each way of rounding.

part of rounding

proof fn multiplied_out(x: Rational) {
  spec top = x.top * big.power(5, x.fives) * big.power(2, x.twos)
  spec bottom = x.bottom * big.power(5, -x.fives) * big.power(2, -x.twos)

  require x.top > 0

  claim is_ratio(top, bottom, x)
}

proof fn settled_by_size(x: Rational, low: Int, high: Int) {
  require x.top > 0, x.is_between(low, high)

  claim if low >= 64 { x.versus(1, 64) >= 0 }
  claim if high <= -1 { x.starts_with(0, -1, true) }

  rational.move(x, 1, low, 1, 64)
  rational.move(x, 1, high, 1, -1)
}

proof fn divided(x: Rational, top: Int, bottom: Int, whole: Int, left: Int) {
  require is_ratio(top, bottom, x), 0 <= left < bottom, whole * bottom + left == top

  claim x.starts_with(2 * whole + Int(2 * left >= bottom), -1, left != 0 and 2 * left != bottom)
  claim if whole >= 1 << 64 { x.versus(1, 64) >= 0 }

  (y, halves) = (Rational { top, bottom }, 2 * whole + Int(2 * left >= bottom))
  rational.substitute(y, x, rational.binary(halves, -1))
  rational.substitute(y, x, rational.binary(halves + 1, -1))
  rational.move(x, halves, -1, 1, 64)
}

// A split says which side of each multiple of a half the number is on.
proof fn side_of(split: Split, x: Rational, is_negative: Bool, halves: Int) {
  spec quarters = 4 * split.whole + split.rest

  require split.is_of(x)

  claim x.with_sign(is_negative).versus(halves, -1)
    == order_of(if is_negative { -quarters } else { quarters }, 2 * halves)

  unsigned = if is_negative { -halves } else { halves }
  rational.move(x, quarters / 2, -1, unsigned, -1)
  rational.move(x, quarters / 2 + 1, -1, unsigned, -1)
}

proof fn wholes_as_halves(x: Rational, n: Int) {
  claim x.versus(n, 0) == x.versus(2 * n, -1)

  rational.move(x, n, 0, 2 * n, -1)
}

// `Split.rounded` gives the one integer that the number rounds to.
pub proof fn rounds_rightly(split: Split, x: Rational, is_negative: Bool, mode: Round, n: Int) {
  spec y = x.with_sign(is_negative)
  spec is_count = split.rounded(mode, is_negative) == if is_negative { -n } else { n }

  require split.is_of(x), x.top > 0 or not is_negative

  claim y.rounds_to(n, mode) == is_count
  claim (y.versus(n, 0) == 0) == (is_count and split.rest == 0)

  side_of(split, x, is_negative, 2 * n - 1)
  side_of(split, x, is_negative, 2 * n)
  side_of(split, x, is_negative, 2 * n + 1)
  wholes_as_halves(y, n)
}

pub proof fn beyond_words(x: Rational, is_negative: Bool, mode: Round, n: Int) {
  spec y = x.with_sign(is_negative)

  require x.versus(1, 64) >= 0, -(1 << 64) < n < 1 << 64

  claim not y.rounds_to(n, mode) and y.versus(n, 0) != 0

  far_from(x, is_negative, 2 * n)
  wholes_as_halves(y, n)
}

proof fn far_from(x: Rational, is_negative: Bool, halves: Int) {
  spec unsigned = if is_negative { -halves } else { halves }

  require x.versus(1, 64) >= 0

  claim if unsigned <= 1 << 65 {
    x.with_sign(is_negative).versus(halves, -1) * (1 - 2 * Int(is_negative))
      >= Int(unsigned < 1 << 65)
  }

  rational.move(x, 1, 64, unsigned, -1)
}

// Counts of quarters subtract as their numbers do, unless both are odd. Then the difference is
// within a half of theirs, and one comparison places it.
pub proof fn quarters_subtract(x: Rational, m: Int, y: Rational, n: Int) {
  spec side = if m % 2 != 0 and n % 2 != 0 { x.minus(y).versus((m - n) / 2, -1) } else { 0 }

  require is_quarters(m, x), is_quarters(n, y)

  claim is_quarters(m - n + side, x.minus(y))

  halves_subtract(x, m >> 1, y, n >> 1)
  halves_subtract(x, (m >> 1) + 1, y, n >> 1)
  halves_subtract(x, m >> 1, y, (n >> 1) + 1)
}

proof fn halves_subtract(x: Rational, m: Int, y: Rational, n: Int) {
  claim rational.adds_up(x.versus(m, -1), -y.versus(n, -1), x.minus(y).versus(m - n, -1))

  rational.add_counts(x, m, y.negated(), -n, rational.binary(1, -1))
}

// Three quarters of a word's range is well beyond an Int's.
pub spec fn is_beyond_ints(x: Rational) -> Bool { x.versus(3, 62) >= 0 }

pub proof fn beyond_ints(x: Rational, is_negative: Bool, mode: Round, n: Int) {
  spec y = x.with_sign(is_negative)

  require is_beyond_ints(x), -(1 << 63) <= n < 1 << 63

  claim not y.rounds_to(n, mode) and y.versus(n, 0) != 0

  halves = if is_negative { -2 * n } else { 2 * n }
  rational.move(x, 3, 62, halves, -1)
  rational.move(x, 3, 62, halves + 2, -1)
  rational.signs(x, rational.binary(halves, -1))
  rational.signs(x, rational.binary(halves + 1, -1))
  rational.signs(x, rational.binary(halves + 2, -1))
  wholes_as_halves(y, n)
}

// Equal values round alike.
pub proof fn rounds_alike(x: Rational, y: Rational, mode: Round, n: Int) {
  require x.compare(y) == 0

  claim x.rounds_to(n, mode) == y.rounds_to(n, mode) and x.versus(n, 0) == y.versus(n, 0)

  rational.signs(x, y)
  rational.substitute(x, y, rational.binary(n, 0))
  rational.substitute(x, y, rational.binary(2 * n - 2, -1))
  rational.substitute(x, y, rational.binary(2 * n - 1, -1))
  rational.substitute(x, y, rational.binary(2 * n, -1))
  rational.substitute(x, y, rational.binary(2 * n + 1, -1))
  rational.substitute(x, y, rational.binary(2 * n + 2, -1))
}

// And they split alike.
pub proof fn splits_alike(x: Rational, y: Rational, split: Split) {
  require x.compare(y) == 0

  claim split.is_of(x) == split.is_of(y)

  halves = 2 * split.whole + split.rest / 2
  rational.signs(x, y)
  rational.substitute(x, y, rational.binary(halves, -1))
  rational.substitute(x, y, rational.binary(halves + 1, -1))
}
