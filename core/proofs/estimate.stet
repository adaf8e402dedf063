// Why each estimate is within its error.

part of estimate

pub proof fn holds_equal(size: Estimate, x: Rational, y: Rational) {
  require x.compare(y) == 0, y.top > 0, size.holds(x)

  claim size.holds(y)

  (n, twos, error) = (size.digits.value(), size.twos, size.error)
  rational.substitute(x, y, binary(n * ((1 << 127) - error), twos - 127))
  rational.substitute(x, y, binary(n * ((1 << 127) + error), twos - 127))
  unfold is_near(x, n, twos, error)
}

proof fn near_shifted(x: Rational, n: Int, twos: Int, error: Int, by: Int) {
  claim is_near(x.shifted(by), n, twos + by, error) == is_near(x, n, twos, error)
}

// Shifting the digits up, and the exponent down, changes nothing.
pub proof fn near_rescaled(x: Rational, n: Int, twos: Int, error: Int, zeros: Int) {
  require zeros >= 0, is_near(x, n, twos, error)

  claim is_near(x, n * (1 << zeros), twos - zeros, error)

  (m, low, high) = (n * (1 << zeros), (1 << 127) - error, (1 << 127) + error)
  rational.move(x, n * low, twos - 127, m * low, twos - zeros - 127)
  rational.move(x, n * high, twos - 127, m * high, twos - zeros - 127)
}

proof fn normalized(n: Int, twos: Int, size: Estimate) {
  require n > 0, size.error == 0, is_normalized(size, n, twos)

  claim size.holds(binary(n, twos))

  near_rescaled(binary(n, twos), n, twos, 0, twos - size.twos)
}

// A number that's less than k * 2^twos from n * 2^twos is near it.
pub proof fn near_by_units(x: Rational, n: Int, twos: Int, error: Int) {
  require error >= 0, n >= 0
  require x.versus(n - 1, twos) >= 0, x.versus(n + 1, twos) <= 0, n * error >= 1 << 127

  claim is_near(x, n, twos, error)

  rational.move(x, n - 1, twos, n * ((1 << 127) - error), twos - 127)
  rational.move(x, n + 1, twos, n * ((1 << 127) + error), twos - 127)
}

proof fn three_limbs(n: Nat, leading: U128, digits: U128) {
  spec last = n.limbs.size - 1

  require last >= 2, n.limbs[last] != 0

  spec zeros = n.limbs[last].leading_zeros()

  require leading.value() == (n.limbs[last] * (1 << 64) + n.limbs[last - 1]) * (1 << zeros)
  require digits == leading.bit_or(U128 { low: n.limbs[last - 2] >> 1 >> (63 - zeros) })
  require leading.value() >= 1 << 127

  claim digits.value() >= 1 << 127
  claim is_near(binary(n.value(), 0), digits.value(), 64 * (last - 1) - zeros, 1)

  (x, head) = (binary(n.value(), 0), big.limbs_value(n.limbs[last - 2..]))
  (kept, twos) = (digits.value(), 64 * (last - 1) - zeros)
  magnitude.leading_limbs(n, last - 2)
  filled_in(n.limbs[last] * (1 << 64) + n.limbs[last - 1], n.limbs[last - 2], zeros, leading)
  is_cut = n.limbs[..last - 2].any(limb => limb != 0)
  rational.truncate(x, head, 64 * (last - 2), is_cut, 64 - zeros, kept)
  rational.move(x, kept, twos, kept - 1, twos)
  near_by_units(x, kept, twos, 1)
}

proof fn filled_in(two_limbs: Int, third: u64, zeros: Int, leading: U128) {
  require 0 <= zeros < 64, leading.value() == two_limbs * (1 << zeros)

  spec kept = leading.bit_or(U128 { low: third >> 1 >> (63 - zeros) }).value()

  claim kept >= leading.value()
  claim kept * (1 << (64 - zeros))
    <= two_limbs * (1 << 64) + third
    < (kept + 1) * (1 << (64 - zeros))

  next = third >> 1 >> (63 - zeros)
  prove leading.low % (1 << zeros) == 0 by { cases zeros }
  prove (leading.low | next) == leading.low + next
  prove kept == leading.value() + next
}

// Whether these are the two leading words of a * b, or up to 3 less.
spec fn is_product(product: Int, a: Int, b: Int) -> Bool {
  product * (1 << 128) <= a * b <= (product + 3) * (1 << 128)
}

proof fn leading_product(a: U128, b: U128) {
  spec sum = a.high * b.high + a.high.mul_high(b.low) + a.low.mul_high(b.high)

  claim is_product(sum, a.value(), b.value()) and sum < 1 << 128

  prove a.value() * b.value()
    == a.high * b.high * (1 << 128) + (a.high * b.low + a.low * b.high) * (1 << 64) + a.low * b.low
}

// Errors add, and their product adds less than one more part.
proof fn errors_add(e: Int, f: Int) {
  spec one = 1 << 127

  require -useless_error < e < useless_error, -useless_error < f < useless_error

  claim one * (one + e + f - 1) <= (one + e) * (one + f) <= one * (one + e + f + 1)
}

proof fn product_holds(
  p: Estimate,
  x: Rational,
  q: Estimate,
  y: Rational,
  product: Int,
  found: Estimate,
) {
  require p.holds(x), q.holds(y), is_product(product, p.digits.value(), q.digits.value())
  require is_normalized(found, product, p.twos + q.twos + 128)
  require found.error == p.error + q.error + step_error

  claim found.holds(x.times(y))

  if found.error >= useless_error { return }
  (a, b, twos, one) = (p.digits.value(), q.digits.value(), p.twos + q.twos + 128, 1 << 127)
  (e, f, g) = (p.error, q.error, found.error)
  product_errors(a, b, product, e, f)
  prove is_near(x.times(y), product, twos, g) by {
    rational.multiply(x, a * (one - e), p.twos - 127, y, b * (one - f), q.twos - 127)
    rational.multiply(x, a * (one + e), p.twos - 127, y, b * (one + f), q.twos - 127)
    (low, high) = (a * (one - e) * (b * (one - f)), a * (one + e) * (b * (one + f)))
    rational.move(x.times(y), low, twos - 382, product * (one - g), twos - 127)
    rational.move(x.times(y), high, twos - 382, product * (one + g), twos - 127)
  }

  near_rescaled(x.times(y), product, twos, g, twos - found.twos)
}

proof fn product_errors(a: Int, b: Int, product: Int, e: Int, f: Int) {
  spec one = 1 << 127
  spec g = e + f + step_error

  require a >= one, b >= one, is_product(product, a, b), e >= 0, f >= 0, g < useless_error

  claim product * (one - g) * (1 << 255) <= a * (one - e) * (b * (one - f))
  claim product * (one + g) * (1 << 255) >= a * (one + e) * (b * (one + f))

  errors_add(e, f)
  prove a * b >= 1 << 254
}

// Whether this is within 6 of a * 2^127 / b.
spec fn is_quotient(quotient: Int, a: Int, b: Int) -> Bool {
  (quotient - 6) * b <= a * (1 << 127) <= (quotient + 6) * b
}

proof fn leading_quotient(a: Int, b: U128, rough: U128, excess: Int) {
  spec left = a / 2 * (1 << 64) - rough.value() * b.high
  spec rest = rough.high * (b.low / 2) * 2 - excess * b.high

  require a >= 1 << 127, b.high >= 1 << 63, excess >= 0
  require 0 <= left < b.high, 0 <= rest < 2 * b.high

  claim is_quotient(rough.value() - excess, a, b.value()) and excess < rough.value()

  odd = rough.high * (b.low % 2)
  mul_monotonic(rough.high, 1 << 64, b.low / 2)
  prove excess <= 1 << 65
  prove (rough.value() - excess) * b.value()
    == a / 2 * (1 << 128) + (odd + rest - left) * (1 << 64) + rough.low * b.low - excess * b.low
}

proof fn quotient_holds(
  p: Estimate,
  x: Rational,
  q: Estimate,
  y: Rational,
  quotient: Int,
  found: Estimate,
) {
  require p.holds(x), q.holds(y), is_quotient(quotient, p.digits.value(), q.digits.value())
  require is_normalized(found, quotient, p.twos - q.twos - 127)
  require found.error == p.error + q.error + step_error

  claim found.holds(x.over(y))

  if found.error >= useless_error { return }
  (a, b, twos, one) = (p.digits.value(), q.digits.value(), p.twos - q.twos - 127, 1 << 127)
  (e, f, g) = (p.error, q.error, found.error)
  quotient_errors(a, b, quotient, e, f)
  prove is_near(x.over(y), quotient, twos, g) by {
    (low, high) = (quotient * (one - g), quotient * (one + g))
    rational.divide(x, y, low, twos - 127, b * (one + f), q.twos - 127)
    rational.divide(x, y, high, twos - 127, b * (one - f), q.twos - 127)
    rational.move(x, a * (one - e), p.twos - 127, low * (b * (one + f)), p.twos - 381)
    rational.move(x, a * (one + e), p.twos - 127, high * (b * (one - f)), p.twos - 381)
  }

  near_rescaled(x.over(y), quotient, twos, g, twos - found.twos)
}

proof fn quotient_errors(a: Int, b: Int, quotient: Int, e: Int, f: Int) {
  spec one = 1 << 127
  spec g = e + f + step_error

  require a >= one, one <= b < 2 * one, is_quotient(quotient, a, b)
  require e >= 0, f >= 0, g < useless_error

  claim quotient > 0
  claim quotient * (one - g) * (b * (one + f)) <= a * (one - e) * (1 << 254)
  claim quotient * (one + g) * (b * (one - f)) >= a * (one + e) * (1 << 254)
}

// An estimate's error is less than twice as many units in its last place.
pub proof fn within_units(size: Estimate, x: Rational) {
  require size.holds(x), size.error < useless_error

  claim x.versus(size.digits.value() - 2 * size.error, size.twos) >= 0
  claim x.versus(size.digits.value() + 2 * size.error, size.twos) <= 0

  (n, twos, error) = (size.digits.value(), size.twos, size.error)
  unfold is_near(x, n, twos, error)
  rational.move(x, n * ((1 << 127) - error), twos - 127, n - 2 * error, twos)
  rational.move(x, n * ((1 << 127) + error), twos - 127, n + 2 * error, twos)
}

proof fn nearest_whole(n: Int, digits: Int, twos: Int, error: Int) {
  require n > 0, digits > 0, twos < 0, 0 <= error < useless_error, 100 * n * error <= 47 << 127
  require is_near(binary(n, 0), digits, twos, error)

  claim (2 * n - 1) * (1 << (-twos - 1)) <= digits < (2 * n + 1) * (1 << (-twos - 1))

  (one, half) = (1 << 127, 1 << (-twos - 1))
  rational.cross(binary(n, 0), digits * (one - error), twos - 127)
  rational.cross(binary(n, 0), digits * (one + error), twos - 127)
  shift_of_sum(-twos - 1, 128)
  mul_monotonic((2 * n - 1) * (one + error), 2 * n * one, half)
  rational.scaling_keeps_order((2 * n + 1) * half, digits, one - error)
}
