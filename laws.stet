// The rules that are about several calls, and the lemmas that the claims on Number use.

part of unlike

// Rule 6 rests on this. Equal numbers have one key, and a greater number never has a smaller rank
// or smaller leading bits. So equal numbers meet in one bucket, and are neighbors there.
pub proof fn ranks_never_fall(a: Number, b: Number, low: u64, zeros: Size) {
  require a.value().compare(b.value()) <= 0

  claim if a.value().compare(b.value()) == 0 { a.key() == b.key() }
  claim a.key().rank() <= b.key().rank()
  claim a.key().bits_above(low, zeros) <= b.key().bits_above(low, zeros)

  keys_decide(a, b)
}

// A number is zero, an infinity or NaN, with that one's exact key, or else its key holds it.
proof fn has_its_key(n: Number) {
  spec found = n.key()

  claim found != key.negative_zero and found.is_finite() == (found.exponent_field() < 2047)
  claim if not found.is_finite() {
    found.tail == 0 and (found.bits % (1 << 52) == 0 or found == key.nan)
  }

  claim if found == key.zero { n.size().top == 0 }
  claim if found.is_finite() and found != key.zero {
    found.holds(n.size()) and n.size().top > 0 and found.significand() > 0
  }

  if n.stored is :packed(low, high, _, _) { form.has_its_key(found, form_of(low, high)) }
}

// Different keys give the true order. Numbers with one key are equal if it's exact, or if their
// forms settle it.
proof fn keys_decide(a: Number, b: Number) {
  spec order = a.value().compare(b.value())

  claim a.key() != key.negative_zero and b.key() != key.negative_zero
  claim if a.key() != b.key() {
    order == rational.order_of(a.key().place(), b.key().place()) and order != 0
  }

  claim if a.key() == b.key() and a.key().is_exact() { order == 0 }
  claim if a.key() == b.key()
      and a.stored is :packed(a_low, a_high, _, _)
      and b.stored is :packed(b_low, b_high, _, _)
      and form.key_settles(form_of(a_low, a_high), form_of(b_low, b_high)) {
    order == 0
  }

  (p, q, x, y) = (a.key(), b.key(), a.size(), b.size())
  has_its_key(a)
  has_its_key(b)
  if p == q
      and a.stored is :packed(a_low, a_high, _, _)
      and b.stored is :packed(b_low, b_high, _, _) {
    form.settled_are_equal(p, form_of(a_low, a_high), form_of(b_low, b_high))
  }

  rational.signs(x, y)
  rational.signs(x.with_sign(p.is_negative()), y.with_sign(q.is_negative()))
  if p.holds(x) and q.holds(y) {
    key.keys_order(p, x, q, y)
    key.keys_order(q, y, p, x)
  }
}

// A key with no tail spells the double that has the same bits.
proof fn key_of_double(found: Key, x: Rational) {
  require found.tail == 0, rational.of_double(found.bits) == :finite(x)

  spec size = rational.binary(found.significand(), found.last_bit())

  claim size.with_sign(found.is_negative()).compare(x) == 0

  prove x == rational.binary(x.top, x.twos)
  rational.cross(size.with_sign(found.is_negative()), x.top, x.twos)
}

proof fn is_double_without_tail(n: Number) {
  spec found = n.key()

  claim if found.tail == 0 { n.value().compare(rational.of_double(found.bits)) == 0 }
  claim if found.tail == 0 {
    F64.from_bits(found.bits).bits() == found.bits or found == key.nan
  }

  claim found.is_finite() or found.tail == 0

  has_its_key(n)
  if found.tail == 0 and rational.of_double(found.bits) is :finite(x) {
    size = rational.binary(found.significand(), found.last_bit())
    key_of_double(found, x)
    if found == key.zero { rational.signs(n.size(), x) } else { key.within_one(found, n.size()) }
    rational.signs(n.size(), size)
    sign = found.is_negative()
    rational.transitive(n.size().with_sign(sign), size.with_sign(sign), x)
  }
}

proof fn doubles_have_no_tail(n: Number, bits: u64) {
  require n.value().compare(rational.of_double(bits)) == 0

  claim n.key().tail == 0

  (found, double) = (n.key(), Key { bits, tail: 0 })
  has_its_key(n)
  if rational.of_double(bits) is :finite(x) and found != key.zero {
    size = rational.binary(double.significand(), double.last_bit())
    (mine, its) = (n.size().with_sign(found.is_negative()), size.with_sign(double.is_negative()))
    key_of_double(double, x)
    rational.antisymmetric(its, x)
    rational.transitive(mine, x, its)
    rational.signs(mine, its)
    key.holds_itself(double, n.size())
    key.keys_order(found, n.size(), double, n.size())
    key.keys_order(double, n.size(), found, n.size())
  }
}

// Both zeros have zero's key, and every NaN has NaN's.
proof fn spells_double(n: Number, bits: u64) {
  require n.key().tail == 0
  require if bits % (1 << 63) > 0x7ff << 52 {
    n.key() == key.nan
  } else {
    n.key().bits == if bits == 1 << 63 { 0 } else { bits }
  }

  claim n.value().compare(rational.of_double(bits)) == 0

  is_double_without_tail(n)
}

// A number that isn't zero, and equals n / d, has n's sign and is no larger than n.
proof fn size_as_fraction(number: Number, n: Int, d: Int) {
  spec top = max(n, -n)

  require d > 0, number.value().is_exactly(rational.fraction(n, d))

  claim number.key().is_finite()
  claim if number.size().top != 0 {
    number.key().is_negative() == (n < 0)
      and rounding.is_ratio(top, d, number.size())
      and number.size().versus(max(top, (1 << 63) - Int(n > 0)), 0) <= 0
  }

  (x, y, limit) = (number.size(), Rational { top, bottom: d }, max(top, (1 << 63) - Int(n > 0)))
  has_its_key(number)
  rational.signs(x.with_sign(number.key().is_negative()), rational.fraction(n, d))
  rational.signs(x, y)
  rational.cross(y, limit, 0)
  rational.transitive(x, y, rational.binary(limit, 0))
}

// What a mask of the lowest bits does to two words.
proof fn masks(mask: u64, a: u64, b: u64) {
  require mask & (mask +% 1) == 0

  claim ((a ^ b) > mask) == (a | mask != b | mask) by bits
  claim if a <= b { a | mask <= b | mask } by bits
  claim if b <= mask {
    ((a & ~mask) | b) & mask == b and (a & ~mask) | b | mask == a | mask
  } by bits
}
