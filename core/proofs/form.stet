// Why a key and a form are enough to get a number back.

part of form

proof fn is_only_count(found: Key, unit: Rational, n: Int, limit: Int) {
  require found.is_normal(), 0 < n <= limit <= key.short_limit(), found.holds(unit.scaled(n))
  decreases limit

  claim count_of(found, unit, limit) == n

  if found.holds(unit.scaled(limit)) {
    key.too_close(found, unit, n, limit)
  } else {
    is_only_count(found, unit, n, limit - 1)
  }
}

proof fn value_is_count(found: Key, form: Form, n: Int) {
  spec x = unit_of(form).scaled(n)

  require form != binary, 0 < n <= key.short_limit(), found.holds(x)
  require x.versus(1, -1020) >= 0, x.versus(1, 1020) <= 0

  claim value_of(found, form) == x and x.compare(x) == 0 and found.is_normal()

  key.is_normal_inside(found, x)
  is_only_count(found.unsigned(), unit_of(form), n, key.short_limit())
}

pub proof fn word_fits(found: Key, word: Word) {
  spec x = rational.binary(word, 0)

  require found.is_of(x), found.tail % 2 == 0, -84 <= found.last_bit() <= -21

  claim spells(found, binary, x)

  key.within_one(found, x)
  rational.antisymmetric(x, value_of(found, binary))
  index_splits(word, 0, 1 << -found.last_bit())
}

pub proof fn decimal_fits(found: Key, n: Int, tens: Tens) {
  spec x = rational.decimal(n, tens)
  spec form = u32(2 * (whole_decimal_code + tens))

  require 0 < n < coefficient_limit.value(), found.holds(x)

  claim spells(found, form, x)

  (count, unit) = (rational.binary(n, 0), rational.decimal(1, tens))
  magnitude.ten_against_two(tens, -1020)
  magnitude.ten_against_two(tens, 937)
  rational.cross(count, 1, 83)
  rational.multiply(count, 1, 83, unit, 1, 937)
  value_is_count(found, form, n)
  key.is_short(x, n, tens)
}

proof fn fraction_fits(found: Key, form: Form, x: Rational) {
  require x.twos == 0, x.fives == 0, 0 < x.top < 1 << 64, form / 2 == first_fraction_code + x.bottom
  require found.holds(x)
  require form % 2 == 1 or found.tail % 2 == 0 or x.top < 1 << 52 and 1_000_000_000 % x.bottom == 0

  claim spells(found, form, x)

  rational.cross(x, 1, -23)
  rational.cross(x, 1, 64)
  rational.move(x, 1, -23, 1, -1020)
  rational.move(x, 1, 64, 1, 1020)
  value_is_count(found, form, x.top)
  if x.top < 1 << 52 and 1_000_000_000 % x.bottom == 0 {
    billionths = x.top * (1_000_000_000 / x.bottom)
    prove 1_000_000_000 / x.bottom * x.bottom == 1_000_000_000
    prove big.power(5, 9) == 1_953_125 and big.power(2, 9) == 512
    unfold x.compare(rational.decimal(billionths, -9))
    key.is_short(x, billionths, -9)
  }
}

pub proof fn sign_is_ignored(size: Key, found: Key, form: Form, x: Rational) {
  require size == found.unsigned(), spells(size, form, x)

  claim spells(found, form, x) and value_of(found, form) == value_of(size, form)
  claim found.exponent_field() < 2047

  key.sign_is_ignored(size, found, x)
  key.sign_is_ignored(size, found, value_of(size, form))
}

// Every packed number has its own key, unless it's zero, an infinity or NaN.
pub proof fn has_its_key(found: Key, form: Form) {
  spec x = value_of(found, form)

  require fits(found, form)

  claim if form == binary { found.tail % 2 == 0 }
  claim if found.exponent_field() < 2047 and found.significand() > 0 { found.holds(x) }

  if form == binary and found.tail != 0 {
    shift_of_sum(1, -found.last_bit() - 1)
    half = 1 << (-found.last_bit() - 1)
    prove found.significand() == 2 * (found.significand() / (2 * half) * half)
  }

  if form == binary and found.exponent_field() < 2047 and found.significand() > 0 {
    rational.antisymmetric(x, x)
  }
}

// Two numbers with one key are equal if `key_settles` says so.
pub proof fn settled_are_equal(found: Key, a: Form, b: Form) {
  spec x = value_of(found, a)
  spec y = value_of(found, b)

  require fits(found, a), fits(found, b)

  claim if key_settles(a, b) { x.compare(y) == 0 }

  if a == b or not key_settles(a, b) { return }
  has_its_key(found, a)
  has_its_key(found, b)
  if found.tail % 2 == 0 {
    key.keys_order(found, x, found, y)
  } else {
    key.short_decimals_are_apart(found, x, y)
  }
}

proof fn only_zeros_dropped(found: Key, dropped: Int, kept: Int) {
  require fits(found, binary), dropped == if found.tail == 0 { 32 } else { -found.last_bit() }
  require kept * u128.pow2(dropped) <= found.significand() < (kept + 1) * u128.pow2(dropped)

  claim 0 <= kept < 1 << 64
  claim rational.binary(kept, found.last_bit() + dropped).compare(value_of(found, binary)) == 0

  rational.two_to(dropped)
  prove found.significand() % (1 << dropped) == 0
  prove found.significand() == kept * (1 << dropped)
}

// A decimal or a fraction, with its powers of five moved below the line.
pub spec fn over_divisor(found: Key, form: Form) -> Rational {
  x = value_of(found, form)
  Rational { top: x.top, bottom: divisor_for(form), twos: x.twos }
}

pub proof fn is_over_divisor(found: Key, form: Form) {
  spec x = over_divisor(found, form)

  require fits(found, form), form != binary, has_divisor(form)

  claim found.is_over(divisor_for(form), x) and x.compare(value_of(found, form)) == 0

  key.holds_equal(found, x, value_of(found, form))
}
