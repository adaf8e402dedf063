// The rules of matching that are about several calls, and the lemmas that its claims use.

part of unlike

// It doesn't matter which number comes first, and equal numbers always match.
pub proof fn matching_is_symmetric(tolerance: Tolerance, a: Number, b: Number) {
  claim tolerance.allows(a, b) == tolerance.allows(b, a)
  claim if a.value().compare(b.value()) == 0 { tolerance.allows(a, b) }

  is_exact_value(a)
  is_exact_value(b)
  within.is_symmetric(a.exact(), b.exact(), tolerance.absolute.exact(), tolerance.relative.exact())
}

// With both parts zero, numbers match only if they're equal.
pub proof fn nothing_is_allowed(tolerance: Tolerance, a: Number, b: Number) {
  require tolerance.absolute.exact().top == 0, tolerance.relative.exact().top == 0

  claim tolerance.allows(a, b) == (a.value().compare(b.value()) == 0)

  is_exact_value(a)
  is_exact_value(b)
  (x, y) = (a.exact(), b.exact())
  rational.sign_of_difference(y, x)
  rational.antisymmetric(x, y)
  rational.signs(y.minus(x).size(), tolerance.absolute.exact())
  rational.signs(y.minus(x).size(), tolerance.relative.exact().times(x.size()))
  rational.signs(y.minus(x).size(), tolerance.relative.exact().times(y.size()))
}

// The join and pairing off rest on this. A number that's between two that match matches both. So
// does one that equals either, however it's written.
pub proof fn matches_between(tolerance: Tolerance, a: Number, b: Number, c: Number) {
  require a.value().compare(b.value()) <= 0, b.value().compare(c.value()) <= 0
  require tolerance.allows(a, c)

  claim tolerance.allows(a, b) and tolerance.allows(b, c)

  is_exact_value(a)
  is_exact_value(b)
  is_exact_value(c)
  if a.is_finite() and b.is_finite() and c.is_finite() {
    within.is_kept_between(
      a.exact(),
      b.exact(),
      c.exact(),
      tolerance.absolute.exact(),
      tolerance.relative.exact(),
    )
  }
}

proof fn is_exact_value(n: Number) {
  claim (n.value() is :finite(_)) == n.is_finite()
  claim if n.is_finite() {
    n.value() == :finite(n.exact())
      and n.size() == n.exact().size()
      and n.is_negative() == (n.exact().top < 0)
      and (n.key() == key.zero) == (n.exact().top == 0)
  }

  claim if not n.is_finite() { (n.value() is :minus_infinity) == n.is_negative() }
}

// What it takes for two different numbers to match, by which sides of zero they're on.
proof fn by_sides(tolerance: Tolerance, low: Number, high: Number) {
  spec (x, y) = (low.exact(), high.exact())
  spec near = if low.is_negative() { y } else { x }
  spec far = if low.is_negative() { x } else { y }
  spec share_one_side = low.is_negative() == high.is_negative()

  claim if low.value().compare(high.value()) < 0 {
    if low.is_finite() and high.is_finite() {
      x.compare(y) < 0
        and low.size() == x.size()
        and high.size() == y.size()
        and (not share_one_side or is_inside(near, far))
        and tolerance.allows(low, high)
          == (y.minus(x).compare(tolerance.absolute.exact()) <= 0
            or share_one_side
              and share_order(tolerance.relative.exact(), near.size(), far.size()) >= 0)
    } else {
      not tolerance.allows(low, high)
    }
  }

  is_exact_value(low)
  if low.is_finite() and high.is_finite() and x.compare(y) < 0 {
    within.by_sides(x, y, tolerance.absolute.exact(), tolerance.relative.exact())
  }
}
