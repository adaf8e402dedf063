// What it means for two true values to be within a tolerance, and what follows from that. Nothing
// here is built into a program.

import ./rational { Rational }
import ./sums { Term, total }

pub spec fn is_within(x: Rational, y: Rational, absolute: Rational, relative: Rational) -> Bool {
  difference = y.minus(x).size()
  larger = if x.size().compare(y.size()) > 0 { x.size() } else { y.size() }
  difference.compare(absolute) <= 0 or difference.compare(relative.times(larger)) <= 0
}

// A share of a whole number is compared by clearing the share's own denominator.
spec fn above_line(share: Rational) -> Int { share.cleared(rational.binary(1, 0)) }

spec fn below_line(share: Rational) -> Int { rational.binary(1, 0).cleared(share) }

spec fn is_share_within(m: Int, n: Int, share: Rational) -> Bool {
  max(m - n, n - m) * below_line(share) <= above_line(share) * max(max(m, -m), max(n, -n))
}

proof fn share_of_count(
  d: Rational,
  m: Int,
  larger: Rational,
  n: Int,
  unit: Rational,
  share: Rational,
) {
  require d.counts(m, unit), larger.counts(n, unit)

  claim d.compare(share.times(larger))
    == rational.order_of(m * below_line(share), above_line(share) * n)

  rational.equal_products(share, share, larger, unit.scaled(n))
  rational.substitute_both(d, unit.scaled(m), share.times(larger), share.times(unit.scaled(n)))
  rational.times_keeps_order(rational.binary(m, 0), share.scaled(n), unit)
}

proof fn in_counts(
  x: Rational,
  m: Int,
  y: Rational,
  n: Int,
  unit: Rational,
  absolute: Rational,
  relative: Rational,
) {
  spec gap = max(m - n, n - m)

  require x.counts(m, unit), y.counts(n, unit)

  claim y.minus(x).counts(n - m, unit)
  claim is_within(x, y, absolute, relative)
    == (unit.scaled(gap).compare(absolute) <= 0 or is_share_within(m, n, relative))

  difference = y.minus(x)
  rational.by_counts(x, m, y, n, unit)
  rational.by_counts(y, n, x.negated(), -m, unit)
  rational.by_counts(difference, n - m, x, m, unit)
  rational.by_counts(x.size(), max(m, -m), y.size(), max(n, -n), unit)
  rational.substitute(difference.size(), unit.scaled(gap), absolute)
  share_of_count(difference.size(), gap, x.size(), max(m, -m), unit, relative)
  share_of_count(difference.size(), gap, y.size(), max(n, -n), unit, relative)
}

proof fn is_under_one(share: Rational) {
  require share.top >= 0, share.versus(1, 0) < 0

  claim 0 <= above_line(share) < below_line(share)
}

proof fn shares_between(l: Int, m: Int, n: Int, share: Rational) {
  require l <= m <= n, 0 <= above_line(share) < below_line(share), is_share_within(l, n, share)

  claim is_share_within(l, m, share) and is_share_within(m, n, share)
}

pub proof fn is_kept_between(
  x: Rational,
  y: Rational,
  z: Rational,
  absolute: Rational,
  relative: Rational,
) {
  require x.compare(y) <= 0, y.compare(z) <= 0, is_within(x, z, absolute, relative)
  require relative.top >= 0, relative.versus(1, 0) < 0

  claim is_within(x, y, absolute, relative) and is_within(y, z, absolute, relative)

  coarse = rational.shared_unit(x, y)
  (unit, factor) = (rational.shared_unit(coarse, z), coarse.count_beside(z))
  (l, m, n) = (x.count_beside(y) * factor, y.count_beside(x) * factor, z.count_beside(coarse))
  rational.in_shared_unit(x, y)
  rational.in_shared_unit(coarse, z)
  rational.in_finer_unit(x, x.count_beside(y), coarse, factor, unit)
  rational.by_counts(x, l, y, m, unit)
  rational.by_counts(y, m, z, n, unit)
  in_counts(x, l, z, n, unit, absolute, relative)
  in_counts(x, l, y, m, unit, absolute, relative)
  in_counts(y, m, z, n, unit, absolute, relative)
  if is_share_within(l, n, relative) {
    is_under_one(relative)
    shares_between(l, m, n, relative)
  } else {
    rational.multiples(unit, m - l, n - l)
    rational.multiples(unit, n - m, n - l)
    rational.transitive(unit.scaled(m - l), unit.scaled(n - l), absolute)
    rational.transitive(unit.scaled(n - m), unit.scaled(n - l), absolute)
  }
}

// Whether the two are on one side of zero, and the first is nearer to it.
pub spec fn is_inside(near: Rational, far: Rational) -> Bool {
  (near.top < 0) == (far.top < 0) and near.size().compare(far.size()) < 0
}

// Compares a share of the larger size with the difference.
pub spec fn share_order(share: Rational, smaller: Rational, larger: Rational) -> Int {
  share.times(larger).compare(larger.minus(smaller))
}

pub proof fn by_sides(x: Rational, y: Rational, absolute: Rational, relative: Rational) {
  spec near = if x.top < 0 { y } else { x }
  spec far = if x.top < 0 { x } else { y }
  spec share_one_side = (x.top < 0) == (y.top < 0)

  require x.compare(y) < 0, relative.top >= 0, relative.versus(1, 0) < 0

  claim not share_one_side or is_inside(near, far)
  claim is_within(x, y, absolute, relative)
    == (y.minus(x).compare(absolute) <= 0
      or share_one_side and share_order(relative, near.size(), far.size()) >= 0)

  (m, n, unit) = (x.count_beside(y), y.count_beside(x), rational.shared_unit(x, y))
  (small, large) = if m < 0 { (max(n, -n), -m) } else { (m, n) }
  rational.in_shared_unit(x, y)
  rational.by_counts(x, m, y, n, unit)
  rational.by_counts(y, n, x, m, unit)
  in_counts(x, m, y, n, unit, absolute, relative)
  rational.substitute(y.minus(x), unit.scaled(n - m), absolute)
  is_under_one(relative)
  if share_one_side {
    rational.by_counts(near.size(), small, far.size(), large, unit)
    share_by_counts(relative, near.size(), small, far.size(), large, unit)
  } else {
    prove not is_share_within(m, n, relative) by {
      too_far(n - m, max(-m, n), above_line(relative), below_line(relative))
    }
  }
}

proof fn too_far(gap: Int, larger: Int, p: Int, q: Int) {
  require 0 < larger <= gap, 0 <= p < q

  claim gap * q > p * larger
}

proof fn share_by_counts(
  share: Rational,
  smaller: Rational,
  m: Int,
  larger: Rational,
  n: Int,
  unit: Rational,
) {
  require smaller.counts(m, unit), larger.counts(n, unit)

  claim share_order(share, smaller, larger)
    == rational.order_of(above_line(share) * n, (n - m) * below_line(share))

  rational.by_counts(larger, n, smaller.negated(), -m, unit)
  share_of_count(larger.minus(smaller), n - m, larger, n, unit, share)
  rational.antisymmetric(larger.minus(smaller), share.times(larger))
}

pub proof fn no_share(share: Rational, smaller: Rational, larger: Rational) {
  claim if share.top == 0 and smaller.compare(larger) < 0 {
    share_order(share, smaller, larger) < 0
  }

  rational.sign_of_difference(larger, smaller)
}

pub proof fn absolute_sum(
  part: Rational,
  low: Rational,
  high: Rational,
  first: Term,
  second: Term,
) {
  claim if first.value().compare(low) == 0 and second.value().negated().compare(high) == 0 {
    part.plus(total([first, second])).top.sign() == -high.minus(low).compare(part)
  }

  (sum, difference) = (total([first, second]), high.minus(low))
  sums.total_of_two(first, second)
  rational.signs(second.value(), high.negated())
  rational.sums(first.value(), low, second.value(), high.negated())
  rational.commutes(high, low.negated())
  rational.commutes(low, high.negated())
  rational.transitive(sum, first.value().plus(second.value()), difference.negated())
  rational.plus_keeps_order(sum, difference.negated(), part)
  rational.commutes(part, difference.negated())
  rational.signs(part.plus(sum), part.minus(difference))
  rational.sign_of_difference(part, difference)
  rational.antisymmetric(part, difference)
}

pub proof fn relative_sum(
  part: Rational,
  near: Rational,
  far: Rational,
  top: Rational,
  bottom: Rational,
  first: Term,
  second: Term,
) {
  claim if is_inside(near, far)
      and top.compare(near) == 0
      and bottom.compare(far) == 0
      and bottom.top != 0
      and first.value() == top.with_sign(bottom.top < 0).over(bottom.size())
      and second.value() == (Rational { top: -1 }) {
    part.plus(total([first, second])).top.sign() == share_order(part, near.size(), far.size())
  }

  rational.signs(top, near)
  rational.signs(bottom, far)
  if not is_inside(near, far)
      or top.compare(near) != 0
      or bottom.compare(far) != 0
      or bottom.top == 0 {
    return
  }

  if first.value() != top.with_sign(bottom.top < 0).over(bottom.size())
      or second.value() != (Rational { top: -1 }) {
    return
  }

  (smaller, larger, sum) = (near.size(), far.size(), total([first, second]))
  prove top.with_sign(bottom.top < 0) == top.size()

  // Multiplying by the larger size clears the fraction.
  ratio = first.value()
  rational.equal_products(ratio, ratio, bottom.size(), larger)
  prove ratio.times(bottom.size()).compare(top.size()) == 0 by {
    unfold ratio.times(bottom.size()).compare(top.size())
  }

  rational.substitute_both(ratio.times(bottom.size()), ratio.times(larger), top.size(), smaller)
  rational.antisymmetric(larger.negated(), larger.negated())
  rational.sums(ratio.times(larger), smaller, larger.negated(), larger.negated())
  rational.distributes(ratio, second.value(), larger)
  rational.transitive(
    ratio.plus(second.value()).times(larger),
    ratio.times(larger).minus(larger),
    smaller.minus(larger),
  )
  sums.total_of_two(first, second)
  rational.times_keeps_order(sum, ratio.plus(second.value()), larger)
  rational.transitive(
    sum.times(larger),
    ratio.plus(second.value()).times(larger),
    smaller.minus(larger),
  )

  (allowed, difference) = (part.times(larger), larger.minus(smaller))
  rational.commutes(larger, smaller.negated())
  rational.commutes(smaller, larger.negated())
  rational.sums(allowed, allowed, sum.times(larger), difference.negated())
  rational.distributes(part, sum, larger)
  rational.transitive(
    part.plus(sum).times(larger),
    allowed.plus(sum.times(larger)),
    allowed.minus(difference),
  )
  rational.signs(part.plus(sum).times(larger), allowed.minus(difference))
  rational.sign_of_difference(allowed, difference)
  prove part.plus(sum).times(larger).top.sign() == part.plus(sum).top.sign()
}

pub proof fn is_symmetric(x: Rational, y: Rational, absolute: Rational, relative: Rational) {
  claim is_within(x, y, absolute, relative) == is_within(y, x, absolute, relative)
  claim if x.compare(y) == 0 and absolute.top >= 0 { is_within(x, y, absolute, relative) }

  (m, n, unit) = (x.count_beside(y), y.count_beside(x), rational.shared_unit(x, y))
  rational.in_shared_unit(x, y)
  rational.by_counts(x, m, y, n, unit)
  in_counts(x, m, y, n, unit, absolute, relative)
  in_counts(y, n, x, m, unit, absolute, relative)
  rational.signs(unit.scaled(0), absolute)
}
