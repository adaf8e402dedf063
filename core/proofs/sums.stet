// Why terms can be added in any order, and why the largest of terms that are far apart decides.

part of sums

// The term's size, leaving out its power of ten.
spec fn Term.digits(self) -> Rational { Rational { ..@value().size(), twos: 0, fives: 0 } }

proof fn has_bit_length(term: Term) {
  spec x = term.digits()
  spec length = big.bit_size(x.top) - big.bit_size(x.bottom)

  require x.top != 0

  claim x.is_between(length - 1, length + 1)

  magnitude.nat_width(term.top.magnitude)
  magnitude.ratio_size(x, big.bit_size(x.top), big.bit_size(x.bottom))
}

// A sixteenth of the number's size.
spec fn share_of(x: Rational) -> Rational { x.size().shifted(-margin_bits) }

spec fn outweighs(a: Rational, b: Rational) -> Bool { b.size().compare(share_of(a)) < 0 }

pub spec fn are_apart(terms: [Term]) -> Bool {
  every i in 0..terms.size {
    terms[i].value().top != 0 and every j in 0..i { not terms[j].is_near(terms[i]) }
  }
}

proof fn scales_decide(a: Term, a_length: Int, b: Term, b_length: Int, low: Int) {
  spec gap = rational.decimal(1, a.tens - b.tens)

  require a.value().top != 0, a.digits().is_between(a_length - 1, a_length + 1)
  require b.digits().is_between(b_length - 1, b_length + 1)
  require gap.versus(1, low - a_length + 1) >= 0, low > b_length + margin_bits

  claim outweighs(a.value(), b.value())

  x = a.digits().times(gap)
  rational.multiply(a.digits(), 1, a_length - 1, gap, 1, low - a_length + 1)
  rational.sizes_decide(b.digits(), b_length + 1, x.shifted(-margin_bits), low - margin_bits)
}

proof fn sixteen_shares(x: Rational) {
  require x.top != 0

  claim x.counts(most_terms * x.top.sign(), share_of(x))

  prove big.power(2, 4) == 16
}

proof fn outweighs_in_turn(a: Rational, b: Rational, c: Rational) {
  claim if outweighs(a, b) and outweighs(b, c) { outweighs(a, c) }

  if b.top != 0 {
    sixteen_shares(b)
    rational.by_counts(share_of(b), 1, b.size(), most_terms, share_of(b))
  }

  rational.transitive(c.size(), share_of(b), b.size())
  rational.transitive(c.size(), b.size(), share_of(a))
}

proof fn total_without(terms: [Term], at: Int) {
  require 0 <= at < terms.size

  claim total(terms) == total(terms.without(at)).plus(terms[at].value())

  last = terms.size - 1
  if at < last {
    rest = terms[..last].without(at)
    total_without(terms[..last], at)
    rational.associates(total(rest), terms[at].value(), terms[last].value())
    rational.associates(total(rest), terms[last].value(), terms[at].value())
  }
}

proof fn total_is_small(terms: [Term], unit: Rational) {
  require unit.top > 0, every each in terms { each.value().size().compare(unit) < 0 }

  claim total(terms).compare(unit.scaled(terms.size)) <= 0
  claim total(terms).compare(unit.scaled(-terms.size)) >= 0

  if terms.size == 0 { return }

  last = terms.size - 1
  (rest, x) = (total(terms[..last]), terms[last].value())
  total_is_small(terms[..last], unit)
  rational.signs(x, unit.scaled(-1))
  rational.add_counts(rest, last, x, 1, unit)
  rational.add_counts(rest, -last, x, -1, unit)
}

proof fn largest_decides(terms: [Term], largest: Int) {
  require 0 <= largest < terms.size <= most_terms, terms[largest].value().top != 0
  require every k in 0..terms.size {
    k == largest or outweighs(terms[largest].value(), terms[k].value())
  }

  claim total(terms).top.sign() == terms[largest].value().top.sign()

  (x, rest) = (terms[largest].value(), terms.without(largest))
  (unit, n) = (share_of(x), most_terms * x.top.sign())
  total_without(terms, largest)
  total_is_small(rest, unit)
  sixteen_shares(x)
  rational.add_counts(total(rest), rest.size, x, n, unit)
  rational.add_counts(total(rest), -rest.size, x, n, unit)
  rational.signs(total(terms), unit.scaled(n + rest.size))
  rational.signs(total(terms), unit.scaled(n - rest.size))
}

pub proof fn total_of_one(only: Term) {
  claim total([only]).compare(only.value()) == 0

  rational.plus_zero(only.value(), total([]))
}

pub proof fn total_of_two(a: Term, b: Term) {
  claim total([a, b]).compare(a.value().plus(b.value())) == 0

  total_of_one(a)
  rational.plus_keeps_order(total([a]), a.value(), b.value())
}

// Putting x in place of the first terms moves the total as it moves them.
pub proof fn total_of_both(first: [Term], rest: [Term], x: Rational) {
  spec order = total(first + rest).compare(x.plus(total(rest)))

  claim order == total(first).compare(x)
  claim if order <= 0 {
    total(first + rest).top.sign() <= x.plus(total(rest)).top.sign()
  }

  claim if order >= 0 {
    total(first + rest).top.sign() >= x.plus(total(rest)).top.sign()
  }

  rational.signs(total(first + rest), x.plus(total(rest)))
  if rest.size == 0 {
    rational.plus_zero(x, total(rest))
    rational.substitute(x.plus(total(rest)), x, total(first))
    return
  }

  (fewer, last) = (rest[..rest.size - 1], rest[rest.size - 1].value())
  total_of_both(first, fewer, x)
  rational.associates(x, total(fewer), last)
  rational.plus_keeps_order(total(first + fewer), x.plus(total(fewer)), last)
}

pub proof fn total_of_negated(terms: [Term], negated: [Term]) {
  require negated.size == terms.size
  require every k in 0..terms.size { negated[k].value() == terms[k].value().negated() }

  claim total(negated) == total(terms).negated()
  claim total(negated).plus(total(terms)).compare(total([])) == 0

  if terms.size > 0 {
    last = terms.size - 1
    total_of_negated(terms[..last], negated[..last])
    rational.commutes(total(terms[..last]), terms[last].value())
  }
}

// The sum of terms that aren't near keeps three quarters of the size of each.
pub proof fn far_terms_never_cancel(a: Term, b: Term) {
  spec sum = a.value().plus(b.value())

  require not a.is_near(b)

  claim keeps_most_of(sum, a.value()) and keeps_most_of(sum, b.value())

  // Either may be the larger.
  little_cancels(a.value(), b.value())
  little_cancels(b.value(), a.value())
}

pub spec fn keeps_most_of(sum: Rational, x: Rational) -> Bool {
  sum.size().compare(x.size().scaled(3).shifted(-2)) >= 0
}

proof fn little_cancels(x: Rational, y: Rational) {
  claim if y.top == 0 or outweighs(x, y) {
    keeps_most_of(x.plus(y), x) and keeps_most_of(x.plus(y), y)
  }

  (m, n, unit) = (x.count_beside(y), y.count_beside(x), rational.shared_unit(x, y))
  rational.in_shared_unit(x, y)
  rational.by_counts(x, m, y, n, unit)
  rational.by_counts(y, n, x, m, unit)
  against_share(y.size(), max(n, -n), x.size(), max(m, -m), unit, 1, margin_bits)
  against_share(x.plus(y).size(), max(m + n, -m - n), x.size(), max(m, -m), unit, 3, 2)
  against_share(x.plus(y).size(), max(m + n, -m - n), y.size(), max(n, -n), unit, 3, 2)
}

// Compares x with parts / 2^bits of y, by their counts.
proof fn against_share(
  x: Rational,
  m: Int,
  y: Rational,
  n: Int,
  unit: Rational,
  parts: Int,
  bits: Int,
) {
  require x.counts(m, unit), y.counts(n, unit), parts > 0, bits >= 0

  claim x.compare(y.scaled(parts).shifted(-bits)) == rational.order_of(m * (1 << bits), n * parts)

  share = rational.binary(parts, -bits)
  rational.substitute_both(x, unit.scaled(m), y.times(share), unit.scaled(n).times(share))
  rational.times_keeps_order(rational.binary(m, 0), share.scaled(n), unit)
  rational.cross(rational.binary(m, 0), n * parts, -bits)
}
