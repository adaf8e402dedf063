// The rules that are about several calls, and the lemmas that the claims on Number use.

part of unlike

// A number is zero, an infinity or NaN, with that one's exact key, or else its key holds it.
proof fn has_its_key(n: Number) {
  spec found = n.key()

  claim found != key.negative_zero and found.is_finite() == (found.exponent_field() < 2047)
  claim if not found.is_finite() {
    found.tail == 0 and (found.bits % (1 << 52) == 0 or found == key.nan)
  }

  claim if found == key.zero { n.size().top == 0 }
  claim if found.is_finite() and found != key.zero {
    found.holds(n.size()) and n.size().top > 0 and found.significand() > 0
  }

  if n.stored is :packed(low, high, _, _) { form.has_its_key(found, form_of(low, high)) }
  key.sign_is_ignored(found, found, n.size())
}

// Different keys give the true order. Numbers with one key are equal if it's exact, or if their
// forms settle it.
proof fn keys_decide(a: Number, b: Number) {
  spec order = a.value().compare(b.value())

  claim a.key() != key.negative_zero and b.key() != key.negative_zero
  claim if a.key() != b.key() {
    order == rational.order_of(a.key().place(), b.key().place()) and order != 0
  }

  claim if a.key() == b.key() and a.key().is_exact() { order == 0 }
  claim if a.key() == b.key()
      and a.stored is :packed(a_low, a_high, _, _)
      and b.stored is :packed(b_low, b_high, _, _)
      and form.key_settles(form_of(a_low, a_high), form_of(b_low, b_high)) {
    order == 0
  }

  (p, q, x, y) = (a.key(), b.key(), a.size(), b.size())
  has_its_key(a)
  has_its_key(b)
  if p == q
      and a.stored is :packed(a_low, a_high, _, _)
      and b.stored is :packed(b_low, b_high, _, _) {
    form.settled_are_equal(p, form_of(a_low, a_high), form_of(b_low, b_high))
  }

  rational.signs(x, y)
  rational.signs(x.with_sign(p.is_negative()), y.with_sign(q.is_negative()))
  if p.holds(x) and q.holds(y) {
    key.keys_order(p, x, q, y)
    key.keys_order(q, y, p, x)
    rational.antisymmetric(x, y)
  }
}

// A key with no tail spells the double that has the same bits.
proof fn spells_double(n: Number, bits: u64) {
  spec found = n.key()

  require n.size() == rational.binary(found.significand(), found.last_bit()), found.tail == 0
  require if bits % (1 << 63) > 0x7ff << 52 {
    found == key.nan
  } else {
    found.bits == if bits == 1 << 63 { 0 } else { bits }
  }

  claim n.value().compare(rational.of_double(bits)) == 0

  if rational.of_double(bits) is :finite(x) and n.value() is :finite(y) {
    prove x == rational.binary(x.top, x.twos)
    prove y == rational.binary(x.top * (1 << 32), x.twos - 32)
    rational.cross(y, x.top, x.twos)
  }
}
