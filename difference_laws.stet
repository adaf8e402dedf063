// The rules of subtraction that are about several calls, and the lemmas that its claims use.

part of unlike

// A number minus any zero is what it converts to.
pub proof fn minus_zero_converts(a: Number, nothing: Number, places: Int, mode: Round) {
  require nothing.value().is_exactly(Rational { top: 0 })

  claim if a.minus(nothing, places, mode) returns found {
    if a.to_decimal(places, mode) returns expected { found == expected }
  }

  rational.plus_zero(a.exact(), nothing.exact().negated())
  x = a.exact().minus(nothing.exact())
  rational.in_places(x, a.exact(), places)
  prove every n: Int {
    is_count(difference(a.value(), nothing.value(), places), n) == a.is_count(n, places)
      and rounds_to(difference(a.value(), nothing.value(), places), n, mode)
        == a.rounds_to(n, places, mode)
  } by {
    rounding.rounds_alike(x.times_ten_to(places), a.exact().times_ten_to(places), mode, n)
  }
}

// It doesn't matter how either number is written.
pub proof fn minus_goes_by_value(
  a: Number,
  b: Number,
  c: Number,
  d: Number,
  places: Int,
  mode: Round,
) {
  require a.value().compare(c.value()) == 0, b.value().compare(d.value()) == 0

  claim if a.minus(b, places, mode) returns found {
    if c.minus(d, places, mode) returns expected { found == expected }
  }

  (first, second) =
    (difference(a.value(), b.value(), places), difference(c.value(), d.value(), places))
  prove every n: Int {
    is_count(first, n) == is_count(second, n)
      and rounds_to(first, n, mode) == rounds_to(second, n, mode)
  } by {
    if a.value() is :finite(w)
        and b.value() is :finite(x)
        and c.value() is :finite(y)
        and d.value() is :finite(z) {
      rational.equal_differences(w, y, x, z)
      rounding.rounds_alike(
        w.minus(x).times_ten_to(places),
        y.minus(z).times_ten_to(places),
        mode,
        n,
      )
    }
  }
}

// No discrepancy is passed off as an exact zero, however small it is, and none is made up.
pub proof fn only_equals_differ_by_zero(a: Number, b: Number, places: Int, mode: Round) {
  claim if a.minus(b, places, mode) returns found {
    (found == :exact(0)) == (a.value().compare(b.value()) == 0)
  }

  rational.sign_of_difference(a.exact(), b.exact())
  if difference(a.value(), b.value(), places) is some(x) {
    rational.signs(x, rational.binary(0, 0))
  }
}

// The difference is the gap with a sign, and the gap is zero just when the two are equal.
proof fn is_signed_gap(a: Number, b: Number, places: Int) {
  spec order = a.value().compare(b.value())
  spec count = difference(a.value(), b.value(), places)

  claim if order == 0 {
    count is some(x) and x.top == 0
  } else if not a.is_finite() or not b.is_finite() {
    count is none
  } else if order < 0 {
    are_finite_and_rising(a, b)
      and gap_between(a, b, places).top > 0
      and count == gap_between(a, b, places).negated()
  } else {
    are_finite_and_rising(b, a) and count == gap_between(b, a, places)
  }

  is_exact_value(a)
  rational.antisymmetric(a.exact(), b.exact())
  rational.sign_of_difference(a.exact(), b.exact())
  rational.commutes(b.exact(), a.exact().negated())
  rational.commutes(b.exact().negated(), a.exact())
}

// In larger units the gap is still positive, and there are no more of them.
proof fn gap_in_larger_units(low: Number, high: Number, fewer: Int, places: Int) {
  spec (x, y) = (gap_between(low, high, fewer), gap_between(low, high, places))

  require are_finite_and_rising(low, high), fewer <= places

  claim x == high.exact().times_ten_to(fewer).minus(low.exact().times_ten_to(fewer)) and x.top > 0
  claim if x.versus(1, 64) >= 0 { y.versus(1, 64) >= 0 }

  rational.in_places(high.exact(), low.exact(), fewer)
  rational.antisymmetric(high.exact(), low.exact())
  rational.sign_of_difference(high.exact(), low.exact())
  prove y.compare(x) >= 0 by { unfold y.compare(x) }
  rational.transitive(y, x, rational.binary(1, 64))
}

proof fn sum_compares_gap(
  low: Number,
  high: Number,
  places: Int,
  halves: Int,
  mark: Term,
  first: Term,
  second: Term,
) {
  require mark.value() == Rational { top: halves, bottom: 2 }.times_ten_to(-places)
  require first.value().compare(low.exact()) == 0
  require second.value().negated().compare(high.exact()) == 0

  claim total([mark, first, second]).top.sign()
    == -gap_between(low, high, places).versus(halves, -1)

  (x, half) = (high.exact().minus(low.exact()), Rational { top: halves, bottom: 2 })
  sums.total_of_one(mark)
  sums.total_of_both([mark], [first, second], mark.value())
  within.absolute_sum(mark.value(), low.exact(), high.exact(), first, second)
  rational.in_places(mark.value(), x, places)
  rational.cross(half, halves, -1)
  rational.substitute(half, rational.binary(halves, -1), x.times_ten_to(places))
  rational.antisymmetric(x.times_ten_to(places), rational.binary(halves, -1))
}

proof fn terms_make_gap(low: Number, high: Number, places: Int, first: Term, second: Term) {
  spec sum = first.value().plus(second.value())
  spec (x, y) = (sum.times_ten_to(places), gap_between(low, high, places))

  require are_finite_and_rising(low, high), first.value().compare(high.exact()) == 0
  require second.value().negated().compare(low.exact()) == 0

  claim sum.top > 0 and x.compare(y) == 0
  claim rounding.is_beyond_ints(x) == rounding.is_beyond_ints(y)
  claim first.value().size().compare(high.size()) == 0
  claim second.value().size().compare(low.size()) == 0

  rational.signs(first.value(), high.exact())
  rational.signs(second.value().negated(), low.exact())
  rational.equal_differences(first.value(), high.exact(), second.value().negated(), low.exact())
  rational.antisymmetric(high.exact(), low.exact())
  rational.sign_of_difference(high.exact(), low.exact())
  rational.signs(sum, high.exact().minus(low.exact()))
  rational.in_places(sum, high.exact().minus(low.exact()), places)
  rational.substitute(x, y, rational.binary(3, 62))
}

proof fn stays_large(sum: Rational, term: Rational, n: Number, places: Int) {
  require sum.top > 0, sums.keeps_most_of(sum, term), term.size().compare(n.size()) == 0

  claim if is_large(n, places) { rounding.is_beyond_ints(sum.times_ten_to(places)) }

  x = term.size().times_ten_to(places)
  rational.substitute(x, n.size().times_ten_to(places), rational.binary(1, 64))

  // Three quarters of 2^64 is 3 * 2^62.
  rational.scale(x, 1, 64, 3)
  rational.shift(x.scaled(3), 3, 64, -2)
  rational.in_places(sum, term.size().scaled(3).shifted(-2), places)
  rational.transitive(sum.times_ten_to(places), x.scaled(3).shifted(-2), rational.binary(3, 62))
}
