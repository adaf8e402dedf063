// The laws of addition. Most follow from counting a few numbers in one unit, which makes them
// whole.

part of rational

proof fn top_in_steps(x: Rational, twos: Int, fives: Int, less_twos: Int, less_fives: Int) {
  require less_twos <= twos <= x.twos, less_fives <= fives <= x.fives

  claim x.top_in(less_twos, less_fives)
    == x.top_in(twos, fives) * (power(5, fives - less_fives) * power(2, twos - less_twos))

  big.exponents_add(2, x.twos - twos, twos - less_twos)
  big.exponents_add(5, x.fives - fives, fives - less_fives)
}

proof fn plus_in_units(a: Rational, b: Rational, twos: Int, fives: Int) {
  spec sum = a.plus(b)

  require twos <= min(a.twos, b.twos), fives <= min(a.fives, b.fives)

  claim sum.bottom == a.bottom * b.bottom
  claim sum.twos == min(a.twos, b.twos) and sum.fives == min(a.fives, b.fives)
  claim sum.top_in(twos, fives)
    == a.top_in(twos, fives) * b.bottom + b.top_in(twos, fives) * a.bottom

  top_in_steps(a, sum.twos, sum.fives, twos, fives)
  top_in_steps(b, sum.twos, sum.fives, twos, fives)
}

pub proof fn commutes(a: Rational, b: Rational) {
  claim a.plus(b) == b.plus(a)
  claim a.plus(b).negated() == a.negated().plus(b.negated())
}

pub proof fn associates(a: Rational, b: Rational, c: Rational) {
  claim a.plus(b).plus(c) == a.plus(b.plus(c))

  (twos, fives) = (min(a.twos, min(b.twos, c.twos)), min(a.fives, min(b.fives, c.fives)))
  plus_in_units(a, b, twos, fives)
  plus_in_units(b, c, twos, fives)
}

proof fn fraction_sums(a: Int, p: Int, b: Int, q: Int, c: Int, r: Int) {
  require p > 0, q > 0, r > 0

  claim order_of((a * r + c * p) * (q * r), (b * r + c * q) * (p * r)) == order_of(a * q, b * p)
}

pub proof fn plus_keeps_order(a: Rational, b: Rational, c: Rational) {
  claim a.plus(c).compare(b.plus(c)) == a.compare(b)

  (twos, fives) = (min(a.twos, min(b.twos, c.twos)), min(a.fives, min(b.fives, c.fives)))
  plus_in_units(a, c, twos, fives)
  plus_in_units(b, c, twos, fives)
  compare_in_units(a, b, twos, fives)
  compare_in_units(a.plus(c), b.plus(c), twos, fives)
  (x, y, z) = (a.top_in(twos, fives), b.top_in(twos, fives), c.top_in(twos, fives))
  fraction_sums(x, a.bottom, y, b.bottom, z, c.bottom)
}

pub proof fn sums(a: Rational, b: Rational, c: Rational, d: Rational) {
  claim adds_up(a.compare(b), c.compare(d), a.plus(c).compare(b.plus(d)))

  plus_keeps_order(c, d, b)
  transitive(a.plus(c), b.plus(c), b.plus(d))
}

pub proof fn plus_zero(a: Rational, zero: Rational) {
  require zero.top == 0

  claim a.plus(zero).compare(a) == 0 and zero.plus(a).compare(a) == 0

  (twos, fives) = (min(a.twos, zero.twos), min(a.fives, zero.fives))
  plus_in_units(a, zero, twos, fives)
  compare_in_units(a.plus(zero), a, twos, fives)
}

pub proof fn sign_of_difference(a: Rational, b: Rational) {
  claim a.minus(b).top.sign() == a.compare(b)

  compare_in_units(a, b, min(a.twos, b.twos), min(a.fives, b.fives))
}

// Whether the number is n of a positive unit.
pub spec fn Rational.counts(self, n: Int, unit: Rational) -> Bool {
  unit.top > 0 and @compare(unit.scaled(n)) == 0
}

pub proof fn multiples(unit: Rational, m: Int, n: Int) {
  require unit.top > 0

  claim unit.scaled(m).compare(unit.scaled(n)) == order_of(m, n)
  claim unit.scaled(m).plus(unit.scaled(n)).counts(m + n, unit)
}

pub proof fn add_counts(x: Rational, m: Int, y: Rational, n: Int, unit: Rational) {
  require unit.top > 0

  claim adds_up(
    x.compare(unit.scaled(m)),
    y.compare(unit.scaled(n)),
    x.plus(y).compare(unit.scaled(m + n)),
  )

  multiples(unit, m, n)
  sums(x, unit.scaled(m), y, unit.scaled(n))
  transitive(x.plus(y), unit.scaled(m).plus(unit.scaled(n)), unit.scaled(m + n))
}

// Numbers behave as their counts do.
pub proof fn by_counts(x: Rational, m: Int, y: Rational, n: Int, unit: Rational) {
  require x.counts(m, unit), y.counts(n, unit)

  claim x.compare(y) == order_of(m, n) and x.top.sign() == m.sign()
  claim x.plus(y).counts(m + n, unit) and x.negated().counts(-m, unit)
  claim x.size().counts(max(m, -m), unit)

  (a, b) = (unit.scaled(m), unit.scaled(n))
  multiples(unit, m, n)
  substitute_both(x, a, y, b)
  signs(x, a)
  add_counts(x, m, y, n, unit)
}

// A unit that both are whole numbers of.
pub spec fn shared_unit(a: Rational, b: Rational) -> Rational {
  Rational {
    top: 1,
    bottom: a.bottom * b.bottom,
    twos: min(a.twos, b.twos),
    fives: min(a.fives, b.fives),
  }
}

// How many of their shared unit are in this number.
pub spec fn Rational.count_beside(self, other: Rational) -> Int {
  @top_in(min(@twos, other.twos), min(@fives, other.fives)) * other.bottom
}

pub proof fn in_shared_unit(a: Rational, b: Rational) {
  spec unit = shared_unit(a, b)

  claim a.counts(a.count_beside(b), unit) and b.counts(b.count_beside(a), unit)

  compare_in_units(a, unit.scaled(a.count_beside(b)), unit.twos, unit.fives)
  compare_in_units(b, unit.scaled(b.count_beside(a)), unit.twos, unit.fives)
}

pub proof fn in_finer_unit(x: Rational, n: Int, coarse: Rational, factor: Int, fine: Rational) {
  require x.counts(n, coarse), coarse.counts(factor, fine)

  claim x.counts(n * factor, fine)

  transitive(x, coarse.scaled(n), fine.scaled(n * factor))
}

pub proof fn distributes(a: Rational, b: Rational, factor: Rational) {
  claim a.plus(b).times(factor).compare(a.times(factor).plus(b.times(factor))) == 0

  (x, y) = (a.times(factor), b.times(factor))
  (twos, fives) = (min(a.twos, b.twos), min(a.fives, b.fives))
  (all_twos, all_fives) = (twos + factor.twos, fives + factor.fives)
  plus_in_units(a, b, twos, fives)
  plus_in_units(x, y, all_twos, all_fives)
  times_in_units(a, factor, twos, fives)
  times_in_units(b, factor, twos, fives)
  times_in_units(a.plus(b), factor, twos, fives)
  compare_in_units(a.plus(b).times(factor), x.plus(y), all_twos, all_fives)
}

proof fn times_in_units(x: Rational, factor: Rational, twos: Int, fives: Int) {
  claim x.times(factor).top_in(twos + factor.twos, fives + factor.fives)
    == x.top_in(twos, fives) * factor.top
}

// Counting in other units changes no order, and no difference.
pub proof fn in_places(a: Rational, b: Rational, places: Int) {
  spec (x, y) = (a.times_ten_to(places), b.times_ten_to(places))

  claim x.compare(y) == a.compare(b)
  claim x.minus(y) == a.minus(b).times_ten_to(places)
}

// Equal values can stand in on both sides of a subtraction.
pub proof fn equal_differences(a: Rational, b: Rational, c: Rational, d: Rational) {
  require a.compare(b) == 0, c.compare(d) == 0

  claim a.minus(c).compare(b.minus(d)) == 0

  signs(c, d)
  sums(a, b, c.negated(), d.negated())
}
