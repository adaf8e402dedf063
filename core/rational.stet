// True values, which only claims use. Nothing here is built into a program.

part proofs/addition

import big { power }
import u128

pub spec fn order_of(a: Int, b: Int) -> Int {
  if a < b { -1 } else if a == b { 0 } else { 1 }
}

// The number top / bottom * 2^twos * 5^fives. One value has many spellings, so two are equal if
// `compare` gives 0.
pub spec data Rational { top: Int, bottom: Int = 1, twos: Int = 0, fives: Int = 0 } where bottom > 0

pub spec fn binary(n: Int, twos: Int) -> Rational { Rational { top: n, twos } }

pub spec fn decimal(n: Int, tens: Int) -> Rational { Rational { top: n, twos: tens, fives: tens } }

pub spec fn fraction(top: Int, bottom: Int) -> Rational {
  require bottom != 0

  Rational { top, bottom: max(bottom, -bottom) }.with_sign(bottom < 0)
}

pub spec fn five_to(n: Int) -> Rational { Rational { top: 1, fives: n } }

pub spec fn Rational.scaled(self, factor: Int) -> Rational {
  Rational { ..self, top: @top * factor }
}

pub spec fn Rational.with_sign(self, is_negative: Bool) -> Rational {
  Rational { ..self, top: if is_negative { -@top } else { @top } }
}

pub spec fn Rational.shifted(self, twos: Int) -> Rational {
  Rational { ..self, twos: @twos + twos }
}

pub spec fn Rational.times_ten_to(self, tens: Int) -> Rational {
  Rational { ..self, twos: @twos + tens, fives: @fives + tens }
}

pub spec fn Rational.times(self, other: Rational) -> Rational {
  Rational {
    top: @top * other.top,
    bottom: @bottom * other.bottom,
    twos: @twos + other.twos,
    fives: @fives + other.fives,
  }
}

pub spec fn Rational.over(self, other: Rational) -> Rational {
  require other.top > 0

  Rational {
    top: @top * other.bottom,
    bottom: @bottom * other.top,
    twos: @twos - other.twos,
    fives: @fives - other.fives,
  }
}

pub spec fn Rational.negated(self) -> Rational { @with_sign(true) }

pub spec fn Rational.size(self) -> Rational { @with_sign(@top < 0) }

pub spec fn Rational.plus(self, other: Rational) -> Rational {
  opaque

  (twos, fives) = (min(@twos, other.twos), min(@fives, other.fives))
  top = @top_in(twos, fives) * other.bottom + other.top_in(twos, fives) * @bottom
  Rational { top, bottom: @bottom * other.bottom, twos, fives }
}

pub spec fn Rational.minus(self, other: Rational) -> Rational { @plus(other.negated()) }

// The side that this number is on, once its comparison with the other is cleared of fractions. A
// `power` is 1 if its exponent is negative, and that power is then on the other side.
pub spec fn Rational.cleared(self, other: Rational) -> Int {
  @top * other.bottom * power(5, @fives - other.fives) * power(2, @twos - other.twos)
}

pub spec fn Rational.compare(self, other: Rational) -> Int {
  opaque

  claim -1 <= result <= 1

  order_of(@cleared(other), other.cleared(self))
}

// Every value that a Number can have, in ascending order.
pub spec type Value = minus_infinity | finite(Rational) | infinity | nan

spec fn Value.position(self) -> Int {
  match self {
    :minus_infinity => 0
    :finite(_) => 1
    :infinity => 2
    :nan => 3
  }
}

pub spec fn Value.compare(self, other: Value) -> Int {
  if self is :finite(x) and other is :finite(y) { return x.compare(y) }
  order_of(@position(), other.position())
}

pub spec fn Value.is_exactly(self, x: Rational) -> Bool { @compare(:finite(x)) == 0 }

// If a is no greater than b, and b no greater than c, then a is no greater than c, and it equals c
// only if both equal b.
pub proof fn order_is_transitive(a: Value, b: Value, c: Value) {
  claim if a.compare(b) <= 0 and b.compare(c) <= 0 {
    a.compare(c) == min(a.compare(b), b.compare(c))
  }

  claim a.compare(b) == -b.compare(a)

  if a is :finite(x) and b is :finite(y) {
    if c is :finite(z) { transitive(x, y, z) }
  }
}

// What IEEE 754 says that a double's bits mean.
pub spec fn of_double(bits: u64) -> Value {
  (is_negative, exponent, fraction) = (bits >= 1 << 63, bits / (1 << 52) % 2048, bits % (1 << 52))
  if exponent == 2047 and fraction != 0 { return :nan }
  if exponent == 2047 {
    return if is_negative { :minus_infinity } else { :infinity }
  }

  size = if exponent == 0 {
    binary(fraction, -1074)
  } else {
    binary((1 << 52) + fraction, exponent - 1075)
  }

  :finite(size.with_sign(is_negative))
}

// Compares this number with n * 2^twos.
pub spec fn Rational.versus(self, n: Int, twos: Int) -> Int { @compare(binary(n, twos)) }

// Whether the number is above 2^low and below 2^high.
pub spec fn Rational.is_between(self, low: Int, high: Int) -> Bool {
  @versus(1, low) > 0 and @versus(1, high) < 0
}

// Whether n is the number of whole 2^twos in this one, and `is_cut` says that more is left.
pub spec fn Rational.starts_with(self, n: Int, twos: Int, is_cut: Bool) -> Bool {
  @versus(n, twos) == Int(is_cut) and @versus(n + 1, twos) < 0
}

// Whether rounding this number in this way gives the integer n.
pub spec fn Rational.rounds_to(self, n: Int, mode: Round) -> Bool {
  opaque

  side = @versus(2 * n, -1)
  (is_floor, is_ceiling) =
    (side >= 0 and @versus(2 * n + 2, -1) < 0, side <= 0 and @versus(2 * n - 2, -1) > 0)
  (over_lower_half, over_upper_half) = (@versus(2 * n - 1, -1), @versus(2 * n + 1, -1))
  is_nearest = over_lower_half >= 0 and over_upper_half <= 0
  is_tie = over_lower_half == 0 or over_upper_half == 0
  (is_inward, is_outward) = if @top < 0 { (is_ceiling, is_floor) } else { (is_floor, is_ceiling) }
  match mode {
    :floor => is_floor
    :ceiling => is_ceiling
    :down => is_inward
    :up => is_outward
    :half_down => is_nearest and (not is_tie or is_inward)
    :half_up => is_nearest and (not is_tie or is_outward)
    :half_even => is_nearest and (not is_tie or n % 2 == 0)
  }
}

// Whether two orders that don't point opposite ways add up to a third, as < and = do to <.
pub spec fn adds_up(first: Int, second: Int, both: Int) -> Bool {
  (first < 0 or second < 0 or both == max(first, second))
    and (first > 0 or second > 0 or both == min(first, second))
}

pub proof fn scaling_keeps_order(a: Int, b: Int, factor: Int) {
  require factor > 0

  claim order_of(a * factor, b * factor) == order_of(a, b)
}

pub proof fn antisymmetric(a: Rational, b: Rational) { claim a.compare(b) == -b.compare(a) }

// The number's top, in units of 2^twos * 5^fives that are no larger than its own.
pub spec fn Rational.top_in(self, twos: Int, fives: Int) -> Int {
  @top * power(5, @fives - fives) * power(2, @twos - twos)
}

// Any units that are small enough give the same order.
pub proof fn compare_in_units(a: Rational, b: Rational, twos: Int, fives: Int) {
  require twos <= min(a.twos, b.twos), fives <= min(a.fives, b.fives)

  claim a.compare(b) == order_of(a.top_in(twos, fives) * b.bottom, b.top_in(twos, fives) * a.bottom)

  (m, n) = (min(a.twos, b.twos) - twos, min(a.fives, b.fives) - fives)
  common = power(5, n) * power(2, m)
  cleared_in_units(a, b, twos, fives)
  cleared_in_units(b, a, twos, fives)
  scaling_keeps_order(a.cleared(b), b.cleared(a), common)
}

proof fn cleared_in_units(a: Rational, b: Rational, twos: Int, fives: Int) {
  spec m = min(a.twos, b.twos) - twos
  spec n = min(a.fives, b.fives) - fives

  require m >= 0, n >= 0

  claim a.top_in(twos, fives) * b.bottom == a.cleared(b) * (power(5, n) * power(2, m))

  big.exponents_add(2, m, max(a.twos - b.twos, 0))
  big.exponents_add(5, n, max(a.fives - b.fives, 0))
  prove power(2, a.twos - twos) == power(2, m) * power(2, a.twos - b.twos)
  prove power(5, a.fives - fives) == power(5, n) * power(5, a.fives - b.fives)
}

proof fn fractions_are_transitive(a: Int, p: Int, b: Int, q: Int, c: Int, r: Int) {
  require p > 0, q > 0, r > 0

  claim adds_up(order_of(a * q, b * p), order_of(b * r, c * q), order_of(a * r, c * p))
}

pub proof fn transitive(a: Rational, b: Rational, c: Rational) {
  claim adds_up(a.compare(b), b.compare(c), a.compare(c))

  (twos, fives) = (min(a.twos, min(b.twos, c.twos)), min(a.fives, min(b.fives, c.fives)))
  compare_in_units(a, b, twos, fives)
  compare_in_units(b, c, twos, fives)
  compare_in_units(a, c, twos, fives)
  (x, y, z) = (a.top_in(twos, fives), b.top_in(twos, fives), c.top_in(twos, fives))
  fractions_are_transitive(x, a.bottom, y, b.bottom, z, c.bottom)
}

pub proof fn times_keeps_order(a: Rational, b: Rational, factor: Rational) {
  require factor.top > 0

  claim a.times(factor).compare(b.times(factor)) == a.compare(b)

  (x, y) = (a.times(factor), b.times(factor))
  common = factor.top * factor.bottom
  prove y.cleared(x) == b.cleared(a) * common
  scaling_keeps_order(a.cleared(b), b.cleared(a), common)
}

pub proof fn products(a: Rational, b: Rational, c: Rational, d: Rational) {
  require b.top > 0, c.top > 0

  claim adds_up(a.compare(b), c.compare(d), a.times(c).compare(b.times(d)))

  times_keeps_order(c, d, b)
  transitive(a.times(c), b.times(c), b.times(d))
}

// Equal values can stand in for each other.
pub proof fn substitute(a: Rational, b: Rational, other: Rational) {
  require a.compare(b) == 0

  claim a.compare(other) == b.compare(other)

  transitive(a, b, other)
}

// The three ways to write a power of two agree.
pub proof fn two_to(n: Int) {
  require n >= 0

  claim power(2, n) == 1 << n and u128.pow2(n) == 1 << n

  if n > 0 { two_to(n - 1) }
}

// Carries a comparison with m * 2^s over to n * 2^t.
pub proof fn move(x: Rational, m: Int, s: Int, n: Int, t: Int) {
  spec order = order_of(m * (1 << max(s - t, 0)), n * (1 << max(t - s, 0)))

  claim adds_up(x.versus(m, s), order, x.versus(n, t))
  claim adds_up(x.versus(n, t), -order, x.versus(m, s))

  two_to(max(s - t, 0))
  prove binary(m, s).versus(n, t) == order
  transitive(x, binary(m, s), binary(n, t))
}

// Two numbers are in order if n * 2^twos is between them.
pub proof fn separate(x: Rational, y: Rational, n: Int, twos: Int) {
  claim adds_up(x.versus(n, twos), -y.versus(n, twos), x.compare(y))

  transitive(x, binary(n, twos), y)
}

pub proof fn shift(x: Rational, n: Int, twos: Int, by: Int) {
  claim x.shifted(by).versus(n, twos + by) == x.versus(n, twos)
}

pub proof fn multiply(x: Rational, m: Int, s: Int, y: Rational, n: Int, t: Int) {
  require m > 0, y.top > 0

  claim adds_up(x.versus(m, s), y.versus(n, t), x.times(y).versus(m * n, s + t))

  products(x, binary(m, s), y, binary(n, t))
}

// A quotient is compared by multiplying it back.
pub proof fn divide(x: Rational, y: Rational, q: Int, s: Int, n: Int, t: Int) {
  require q > 0, y.top > 0

  claim adds_up(x.over(y).versus(q, s), y.versus(n, t), x.versus(q * n, s + t))

  back = x.over(y).times(y)
  multiply(x.over(y), q, s, y, n, t)
  substitute(back, x, binary(q * n, s + t))
}

// A number that has no powers of five is compared by cross multiplying.
pub proof fn cross(x: Rational, n: Int, twos: Int) {
  require x.fives == 0

  claim x.versus(n, twos)
    == order_of(x.top * (1 << max(x.twos - twos, 0)), n * x.bottom * (1 << max(twos - x.twos, 0)))

  two_to(max(x.twos - twos, 0))
}

// Dropping the last bits of n leaves `kept`.
pub proof fn truncate(x: Rational, n: Int, twos: Int, is_cut: Bool, dropped: Int, kept: Int) {
  require x.starts_with(n, twos, is_cut), dropped >= 0
  require kept * (1 << dropped) <= n < (kept + 1) * (1 << dropped)

  claim x.starts_with(kept, twos + dropped, is_cut or kept * (1 << dropped) != n)

  move(x, n, twos, kept, twos + dropped)
  move(x, n + 1, twos, kept + 1, twos + dropped)
}

pub proof fn sizes_decide(x: Rational, high: Int, y: Rational, low: Int) {
  claim if x.versus(1, high) < 0 and high <= low and y.versus(1, low) >= 0 { x.compare(y) < 0 }

  move(x, 1, high, 1, low)
  separate(x, y, 1, low)
}

// Dividing top * 2^up by bottom * 2^down gives the number's first bits.
pub proof fn quotient_starts(x: Rational, up: Int, down: Int, quotient: Int, remainder: Int) {
  require x.fives == 0, up >= 0, down >= 0, 0 <= remainder < x.bottom * (1 << down)
  require quotient * (x.bottom * (1 << down)) + remainder == x.top * (1 << up)

  claim x.starts_with(quotient, x.twos + down - up, remainder != 0)

  cross(x, quotient * (1 << down), x.twos - up)
  cross(x, (quotient + 1) * (1 << down), x.twos - up)
  move(x, quotient, x.twos + down - up, quotient * (1 << down), x.twos - up)
  move(x, quotient + 1, x.twos + down - up, (quotient + 1) * (1 << down), x.twos - up)
}

// Signs decide if they differ, and two minus signs turn the order round.
pub proof fn signs(a: Rational, b: Rational) {
  claim if a.top.sign() != b.top.sign() or a.top == 0 { a.compare(b) == order_of(a.top, b.top) }
  claim a.with_sign(true).compare(b.with_sign(true)) == -a.compare(b)
}

// Equal values can stand in on both sides of a comparison.
pub proof fn substitute_both(a: Rational, b: Rational, c: Rational, d: Rational) {
  require a.compare(b) == 0, c.compare(d) == 0

  claim a.compare(c) == b.compare(d)

  substitute(a, b, c)
  transitive(b, c, d)
}

pub proof fn scale(x: Rational, n: Int, twos: Int, factor: Int) {
  require factor > 0

  claim x.scaled(factor).versus(n * factor, twos) == x.versus(n, twos)

  times_keeps_order(x, binary(n, twos), binary(factor, 0))
}

pub proof fn equal_products(a: Rational, b: Rational, c: Rational, d: Rational) {
  require a.compare(b) == 0, c.compare(d) == 0

  claim a.times(c).compare(b.times(d)) == 0

  times_keeps_equality(c, d, b)
  transitive(a.times(c), b.times(c), b.times(d))
}

proof fn times_keeps_equality(a: Rational, b: Rational, factor: Rational) {
  require a.compare(b) == 0

  claim a.times(factor).compare(b.times(factor)) == 0

  (x, y) = (a.times(factor), b.times(factor))
  prove x.cleared(y) == a.cleared(b) * (factor.top * factor.bottom)
  prove y.cleared(x) == b.cleared(a) * (factor.top * factor.bottom)
}
