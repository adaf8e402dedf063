// Why a remainder depends only on the value.

part of residue

// Rule 2: equal values hash alike, however they were written.
pub proof fn equal_values_hash_alike(a: Value, b: Value, a_hash: u64, b_hash: u64) {
  require a.compare(b) == 0, is_hash(a_hash, a), is_hash(b_hash, b)

  claim a_hash == b_hash

  if a is :finite(x) and b is :finite(y) {
    of_equal(x, y, a_hash)
    one_remainder(x, a_hash, b_hash)
  }
}

proof fn shown_by(fraction: Invertible, x: Rational, r: Int) {
  require fraction.shows(x, r)

  claim has_remainder(x, r)
}

proof fn of_equal(x: Rational, y: Rational, r: Int) {
  require x.compare(y) == 0

  claim has_remainder(x, r) == has_remainder(y, r)

  prove every f: Invertible { f.shows(x, r) == f.shows(y, r) } by {
    rational.transitive(Rational { top: f.top, bottom: f.bottom }, x, y)
  }
}

// Both sides of a congruence can be multiplied by one factor.
proof fn times(a: Int, b: Int, factor: Int) {
  require is_congruent(a, b, prime)

  claim is_congruent(a * factor, b * factor, prime)
}

// The remainder times the denominator is the numerator, in any terms.
proof fn in_any_terms(f: Invertible, x: Rational, r: Int, top: Int, bottom: Int) {
  require f.shows(x, r), bottom > 0, Rational { top, bottom }.compare(x) == 0

  claim is_congruent(r * bottom, top, prime)

  (shown, other) = (Rational { top: f.top, bottom: f.bottom }, Rational { top, bottom })
  rational.transitive(shown, x, other)
}

proof fn one_remainder(x: Rational, r: Int, s: Int) {
  claim if has_remainder(x, r) { 0 <= r < prime }
  claim if has_remainder(x, r) and has_remainder(x, s) { r == s }

  prove every f: Invertible {
    every g: Invertible {
      if f.shows(x, r) and g.shows(x, s) { r == s }
    }
  } by {
    in_any_terms(f, x, r, g.top, g.bottom)
    times(r * g.bottom, g.top, g.inverse)
    times(g.bottom * g.inverse, 1, r)
  }
}

proof fn has_no_remainder(x: Rational) {
  require x.twos == 0, x.fives == 0, x.top % prime != 0, x.bottom % prime == 0

  claim is_remainder(none, x)

  prove every r in 0..prime { not has_remainder(x, r) } by {
    prove every f: Invertible { not f.shows(x, r) } by { in_any_terms(f, x, r, x.top, x.bottom) }
  }
}

proof fn of_product(x: Rational, a: Int, y: Rational, b: Int) {
  require has_remainder(x, a), has_remainder(y, b)

  claim has_remainder(x.times(y), a * b % prime)

  prove every f: Invertible {
    every g: Invertible {
      if f.shows(x, a) and g.shows(y, b) { has_remainder(x.times(y), a * b % prime) }
    }
  } by {
    product_shown(f, x, a, g, y, b)
  }
}

proof fn product_shown(f: Invertible, x: Rational, a: Int, g: Invertible, y: Rational, b: Int) {
  require f.shows(x, a), g.shows(y, b)

  claim has_remainder(x.times(y), a * b % prime)

  (top, bottom, undoing) = (f.top * g.top, f.bottom * g.bottom, f.inverse * g.inverse)
  (p, q) = (Rational { top: f.top, bottom: f.bottom }, Rational { top: g.top, bottom: g.bottom })
  rational.equal_products(p, x, q, y)
  shown_by(Invertible { top, bottom, inverse: undoing }, x.times(y), a * b % prime)
}

proof fn of_fraction(x: Rational, factor: Int) {
  require x.twos == 0, x.fives == 0, x.top >= 0, factor >= 0, is_inverse(factor, x.bottom % prime)

  claim has_remainder(x, x.top % prime * factor % prime)

  times(x.bottom, x.bottom % prime, factor)
  times(x.top, x.top % prime, factor)
  rational.antisymmetric(x, x)
  r = x.top % prime * factor % prime
  shown_by(Invertible { top: x.top, bottom: x.bottom, inverse: factor }, x, r)
}

proof fn of_whole(n: Int) {
  claim has_remainder(binary(n, 0), n.floor_mod(prime))

  rational.antisymmetric(binary(n, 0), binary(n, 0))
  shown_by(Invertible { top: n, bottom: 1, inverse: 1 }, binary(n, 0), n.floor_mod(prime))
}

proof fn of_inverse(n: Int, r: Residue) {
  spec x = Rational { top: 1, bottom: n }

  require n > 0, is_inverse(r, n)

  claim has_remainder(x, r)

  rational.antisymmetric(x, x)
  shown_by(Invertible { top: 1, bottom: n, inverse: r }, x, r)
}

proof fn canceled(short: Rational, long: Rational, factor: Int) {
  require long == Rational { ..short, top: short.top * factor, bottom: long.bottom }
  require long.bottom == short.bottom * factor

  claim every r in 0..prime { has_remainder(short, r) == has_remainder(long, r) } by {
    of_equal(short, long, r)
  }
}

proof fn rotated(r: Residue, turn: Int) {
  require 0 <= turn < 61

  spec low = (r <<% turn) & prime
  spec high = r >> (61 - turn)

  claim (low | high) == r * (1 << turn) % prime

  prove (low | high) == low + high and (low | high) < prime by bits
  prove r * (1 << turn) == high * (1 << 61) + low
}

proof fn of_small_two_to(twos: Int) {
  require -1 <= twos <= 1

  claim has_remainder(binary(1, twos), 1 << twos.floor_mod(61))

  x = Rational { top: 1 + Int(twos > 0), bottom: 1 + Int(twos < 0) }
  rational.cross(x, 1, twos)
  if twos < 0 { of_inverse(2, 1 << 60) } else { of_whole(x.top) }
}

proof fn of_two_to(twos: Int) {
  decreases max(twos, -twos)

  claim has_remainder(binary(1, twos), 1 << twos.floor_mod(61))

  step = twos.sign()
  of_small_two_to(step)
  if twos == 0 { return }
  (a, b) = (1 << (twos - step).floor_mod(61), 1 << step.floor_mod(61))
  of_two_to(twos - step)
  of_product(binary(1, twos - step), a, binary(1, step), b)
  prove a * b % prime == 1 << twos.floor_mod(61)
}

proof fn of_tens() {
  claim has_remainder(rational.decimal(1, 0), 1) and has_remainder(rational.decimal(1, 1), 10)
  claim has_remainder(rational.decimal(1, -1), tenth)

  (ten, one_tenth) = (binary(10, 0), Rational { top: 1, bottom: 10 })
  of_whole(10)
  of_inverse(10, tenth)
  unfold one_tenth.compare(rational.decimal(1, -1))
  of_equal(ten, rational.decimal(1, 1), 10)
}

spec fn ten_to(tens: Int) -> Int {
  opaque

  decreases max(tens, -tens)

  claim has_remainder(rational.decimal(1, tens), result)

  proof of_tens()

  if tens == 0 { return 1 }
  (rest, factor) = (ten_to(tens - tens.sign()), if tens > 0 { 10 } else { Int(tenth) })
  proof of_product(
    rational.decimal(1, tens - tens.sign()),
    rest,
    rational.decimal(1, tens.sign()),
    factor,
  )
  rest * factor % prime
}

// Powers of two and ten have inverses, so they can't give a remainder to a number that has none.
proof fn powers_change_nothing(x: Rational, twos: Int, tens: Int) {
  spec y = x.times_ten_to(tens).shifted(twos)

  claim if is_remainder(none, x) { is_remainder(none, y) }

  prove every r in 0..prime {
    if is_remainder(none, x) { not has_remainder(y, r) }
  } by {
    (two, ten) = (1 << (-twos).floor_mod(61), ten_to(-tens))
    of_two_to(-twos)
    of_product(y, r, binary(1, -twos), two)
    of_product(x.times_ten_to(tens), r * two % prime, rational.decimal(1, -tens), ten)
    one_remainder(x, r * two % prime * ten % prime, 0)
  }
}

proof fn of_negated(x: Rational, r: Int) {
  require has_remainder(x, r)

  claim has_remainder(x.with_sign(true), (prime - r) % prime)

  of_whole(-1)
  of_product(x, r, binary(-1, 0), prime - 1)
}

pub proof fn of_signed(x: Rational, is_negative: Bool) {
  spec y = x.with_sign(is_negative)

  claim every r in 0..prime {
    if has_remainder(x, r) {
      has_remainder(y, if is_negative { (prime - r) % prime } else { r })
    }
  } by {
    of_negated(x, r)
  }

  claim if is_remainder(none, x) { is_remainder(none, y) }
}

proof fn folded_remainder(n: U128, folded: Int) {
  require folded == (n.low & prime) + (n.shr(61).low & prime) + (n.high >> 58)

  claim folded % prime == n.value() % prime and has_remainder(binary(n.value(), 0), folded % prime)

  of_whole(n.value())
  prove n.value()
    == (n.low & prime) + (n.shr(61).low & prime) * (1 << 61) + (n.high >> 58) * (1 << 122)
}

proof fn of_numerator(found: Key, written: Form, divisor: Int, numerator: Int, r: Int) {
  require divisor > 0

  spec x = Rational { top: numerator, bottom: divisor, twos: found.last_bit() }

  require has_remainder(x.shifted(19 * 61), r), x.compare(form.value_of(found, written)) == 0

  claim has_remainder(form.value_of(found, written), r)

  of_two_to(-19 * 61)
  of_product(x.shifted(19 * 61), r, binary(1, -19 * 61), 1)
  of_equal(x, form.value_of(found, written), r)
}
