// Why the continued fraction finds a magnitude exactly, if any fraction within the limits does.

part of fractions

proof fn too_small(x: Rational, high: Int, p: Int, q: Int) {
  require x.versus(1, high) < 0, high <= -64, p > 0, 0 < q < 1 << 64

  claim not is_ratio(p, q, x)

  y = Rational { top: p, bottom: q }
  rational.cross(y, 1, -64)
  rational.sizes_decide(x, high, y, -64)
}

proof fn canceled(x: Rational, p: Int, q: Int, common: Int) {
  require is_ratio(p * common, q * common, x), common > 0

  claim is_ratio(p, q, x)

  (short, long) = (Rational { top: p, bottom: q }, Rational { top: p * common, bottom: q * common })
  rational.transitive(short, long, x)
}

spec fn determinant(earlier: Terms, last: Terms) -> Int {
  last.numerator * earlier.denominator - earlier.numerator * last.denominator
}

// Whether these are two convergents of `whole`, and top / bottom is what follows them.
spec fn leads_to(whole: Rational, earlier: Terms, last: Terms, top: Int, bottom: Int) -> Bool {
  whole.top == last.numerator * top + earlier.numerator * bottom
    and whole.bottom == last.denominator * top + earlier.denominator * bottom
    and (determinant(earlier, last) == 1 or determinant(earlier, last) == -1)
    and top > 0
}

proof fn last_convergent(whole: Rational, earlier: Terms, last: Terms, top: Int) {
  require leads_to(whole, earlier, last, top, 0), whole.top > 0, whole.twos == 0, whole.fives == 0

  claim is_ratio(last.numerator, last.denominator, whole)
}

// Any terms for the whole number are at least as long as the next convergent's.
proof fn no_shorter_terms(
  whole: Rational,
  earlier: Terms,
  last: Terms,
  top: Int,
  bottom: Int,
  p: Int,
  q: Int,
) {
  require leads_to(whole, earlier, last, top, bottom), bottom > 0, is_ratio(p, q, whole)
  require whole.twos == 0, whole.fives == 0

  claim p >= last.numerator * (top / bottom) + earlier.numerator
  claim q >= last.denominator * (top / bottom) + earlier.denominator

  // The terms are u times the last convergent's, plus v times the earlier one's.
  sign = determinant(earlier, last)
  u = sign * (earlier.denominator * p - earlier.numerator * q)
  v = sign * (last.numerator * q - last.denominator * p)
  prove p * whole.bottom == q * whole.top

  prove p == last.numerator * u + earlier.numerator * v
  prove q == last.denominator * u + earlier.denominator * v
  prove u * bottom == v * top
  prove v >= 1 by {
    if v <= 0 {
      prove u <= 0
      prove last.numerator * u <= 0 and earlier.numerator * v <= 0
    }
  }

  mul_monotonic(top / bottom, u, last.numerator)
  mul_monotonic(top / bottom, u, last.denominator)
}

proof fn within_steps(limit: Int, start: Int, step: Int, count: Int) {
  require start >= 0, step >= 0, count >= 0, step * count + start <= limit

  claim if step > 0 { count <= (limit - start) / step and count <= limit }
}
