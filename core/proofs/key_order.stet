// What two numbers' keys say about the numbers.

part of key

pub proof fn sign_is_ignored(a: Key, b: Key, x: Rational) {
  require a.unsigned() == b.unsigned()

  claim a.holds(x) == b.holds(x)
  claim if a.holds(x) {
    x.top > 0 and a.exponent_field() < 2047 and a.significand() > 0
  }
}

// A number is its exact key, or strictly between the keys on either side.
pub proof fn within_one(found: Key, x: Rational) {
  spec gap = found.tail % 2

  require found.holds(x)

  claim x.top > 0 and found.exponent_field() < 2047
  claim x.versus(found.significand() - gap, found.last_bit()) == gap
  claim x.versus(found.significand() + gap, found.last_bit()) == -gap
    or found.unsigned() == too_large

  (n, twos) = (found.significand(), found.last_bit())
  unfold found.holds(x)
  rational.move(x, n / 2, twos + 1, n - gap, twos)
  rational.move(x, n / 2 + 1, twos + 1, n + gap, twos)
  rational.move(x, 1, 1024, n - gap, twos)
}

pub proof fn keys_order(a: Key, x: Rational, b: Key, y: Rational) {
  require a.holds(x), b.holds(y)

  claim if a.unsigned().place() < b.unsigned().place() { x.compare(y) < 0 }
  claim if a.unsigned() == b.unsigned() and a.tail % 2 == 0 { x.compare(y) == 0 }

  within_one(a, x)
  within_one(b, y)
  (high, low) = (a.significand() + a.tail % 2, b.significand() - b.tail % 2)
  if a.last_bit() < b.last_bit() {
    shift_of_sum(b.last_bit() - a.last_bit() - 1, 1)
    prove high <= 1 << 85 <= low * (1 << (b.last_bit() - a.last_bit()))
  }

  rational.move(x, high, a.last_bit(), low, b.last_bit())
  rational.separate(x, y, low, b.last_bit())
}

// A number well inside the range of doubles has a normal key.
pub proof fn is_normal_inside(found: Key, x: Rational) {
  require found.holds(x), x.versus(1, -1020) >= 0, x.versus(1, 1020) <= 0

  claim found.is_normal()

  gap = found.tail % 2
  within_one(found, x)
  if found.exponent_field() == 0 { rational.move(x, found.significand() + gap, -1106, 1, -1020) }
  if found.exponent_field() == 2046 {
    rational.move(x, found.significand() - gap, largest_twos, 1, 1020)
  }
}

// One unit is more than one part in 2^83 of a short count, and a key's gap is less than that.
pub proof fn too_close(found: Key, unit: Rational, m: Int, n: Int) {
  require found.is_normal(), 0 < m <= short_limit(), n > 0
  require found.holds(unit.scaled(m)), found.holds(unit.scaled(n))

  claim m == n

  (x, y, twos) = (unit.scaled(m), unit.scaled(n), found.last_bit())
  (low, high) = (found.significand() - found.tail % 2, found.significand() + found.tail % 2)
  within_one(found, x)
  within_one(found, y)
  rational.scale(x, low, twos, n)
  rational.scale(x, high, twos, n)
  rational.scale(y, low, twos, m)
  rational.scale(y, high, twos, m)
  rational.move(x.scaled(n), low * n, twos, high * m, twos)
  rational.move(x.scaled(n), low * m, twos, high * n, twos)
  prove low >= 1 << 84
}

proof fn in_smaller_units(found: Key, m: Int, s: Int, n: Int, t: Int) {
  require found.is_normal(), 0 < m <= short_limit(), n > 0, s <= t
  require found.holds(rational.decimal(m, s)), found.holds(rational.decimal(n, t))

  claim rational.decimal(n, t).compare(rational.decimal(m, s)) == 0

  count = n * big.power(5, t - s) * big.power(2, t - s)
  (x, y) = (rational.decimal(n, t), rational.decimal(count, s))
  holds_equal(found, x, y)
  too_close(found, rational.decimal(1, s), m, count)
}

pub proof fn short_decimals_are_apart(found: Key, x: Rational, y: Rational) {
  require found.is_normal(),
    found.holds(x),
    found.holds(y),
    is_short_decimal(x),
    is_short_decimal(y)

  claim x.compare(y) == 0

  prove every m in 1..=short_limit() {
    every s in -400..400 {
      every n in 1..=short_limit() {
        every t in -400..400 {
          if x.compare(rational.decimal(m, s)) == 0 and y.compare(rational.decimal(n, t)) == 0 {
            x.compare(y) == 0
          }
        }
      }
    }
  } by {
    (p, q) = (rational.decimal(m, s), rational.decimal(n, t))
    holds_equal(found, x, p)
    if s <= t { in_smaller_units(found, m, s, n, t) } else { in_smaller_units(found, n, t, m, s) }
    rational.substitute_both(x, p, y, q)
  }
}

pub proof fn is_short(x: Rational, n: Int, tens: Int) {
  require 0 < n <= short_limit(), -400 <= tens < 400, x.compare(rational.decimal(n, tens)) == 0

  claim is_short_decimal(x)
}

proof fn joined_words(high: u64, low: u32, zeros: Int) {
  require 0 <= zeros < 64, high < 1 << (64 - zeros)

  spec upper = high <<% zeros
  spec lower = (u64(low) <<% 31) >> (63 - zeros)

  claim (upper | lower) == (high * (1 << 32) + low) * (1 << zeros) / (1 << 32)
}
