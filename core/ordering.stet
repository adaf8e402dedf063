// Orders two magnitudes, by the cheapest step that can tell them apart.

import big
import ./bounds
import ./magnitude { Magnitude, Order, Wide, is_modest, scale_of, scaled_up, word_product }
import ./rational { order_of }

pub fn compare(a: Magnitude, b: Magnitude) -> Order {
  claim result == a.value().compare(b.value())
  claim before scaled_up(_, twos, fives) {
    is_modest(twos, a.bits() + b.bits()) and is_modest(fives, a.bits() + b.bits())
  }

  // The power of ten that they share is canceled, and never worked out.
  tens = i128(a.tens()) - b.tens()
  proof rational.times_keeps_order(a.with_tens(tens), b.with_tens(0), rational.decimal(1, b.tens()))
  if by_bit_lengths(a, b, tens) is some(order) { return order }

  // They're of much the same size, so what's left of that power is no longer than their digits.
  // Multiplying single words is as quick as bounding them, and leaves no doubt.
  by_word_products(a, b, Int(tens))
    else by_leading_words(a, b, Int(tens))
    else by_long_products(a.widened(), b.widened(), Int(tens))
}

// In each step, `tens` is a's decimal exponent less b's. A shortcut returns none if it can't tell.

spec fn true_order(a: Magnitude, b: Magnitude, tens: Int) -> Int {
  a.with_tens(tens).compare(b.with_tens(0))
}

fn by_bit_lengths(a: Magnitude, b: Magnitude, tens: i128) -> Order? {
  claim if result is some(order) { order == true_order(a, b, tens) }
  claim never allocates

  left = scale_of(a.bit_length(), tens)
  right = scale_of(b.bit_length(), 0)
  proof {
    (x, y) = (a.with_tens(tens), b.with_tens(0))
    magnitude.inside_scale(a, a.bit_length(), tens, left)
    magnitude.inside_scale(b, b.bit_length(), 0, right)
    rational.sizes_decide(x, left.high, y, right.low)
    rational.sizes_decide(y, right.high, x, left.low)
  }

  if left.high <= right.low { -1 } else if right.high <= left.low { 1 } else { none }
}

fn by_word_products(a: Magnitude, b: Magnitude, tens: Int) -> Order? {
  claim if result is some(order) { order == true_order(a, b, tens) }
  claim never allocates

  (x, y) = (try a.narrow(), try b.narrow())
  left = try word_product(x.numerator, y.denominator, tens)
  right = try word_product(y.numerator, x.denominator, -tens)
  twos = x.twos - y.twos + tens
  longer_by = left.bit_width() + twos - right.bit_width()
  proof {
    (p, q) = (rational.binary(left.value(), twos), rational.binary(right.value(), 0))
    prove true_order(a, b, tens) == p.compare(q)

    magnitude.wide_width(left)
    magnitude.width_in_twos(left.value(), left.bit_width(), twos)
    magnitude.width_in_twos(right.value(), right.bit_width(), 0)
    rational.sizes_decide(p, left.bit_width() + twos, q, right.bit_width() - 1)
    rational.sizes_decide(q, right.bit_width(), p, left.bit_width() - 1 + twos)
    rational.antisymmetric(p, q)
    rational.cross(p, right.value(), 0)
  }

  if longer_by != 0 { return longer_by.sign() }

  // The shifted side ends up as long as the other, so it loses no bits.
  (l, r) = (left.shl(max(twos, 0)), right.shl(max(-twos, 0)))
  proof magnitude.shift_fits(left, max(twos, 0))
  Int(l > r) - Int(l < r)
}

fn by_leading_words(a: Magnitude, b: Magnitude, tens: Int) -> Order? {
  claim if result is some(order) { order == true_order(a, b, tens) }
  claim never allocates

  proof rational.times_keeps_order(
    a.with_tens(tens),
    b.with_tens(0),
    rational.decimal(1, max(-tens, 0)),
  )
  bounds.of_magnitude(a, max(tens, 0)).compare(bounds.of_magnitude(b, max(-tens, 0)))
}

fn by_long_products(a: Wide, b: Wide, tens: Int) -> Order {
  claim result == order_of(cleared(a, b, tens), cleared(b, a, -tens))
  claim result == a.with_tens(tens).compare(b.with_tens(0)) by {
    unfold a.with_tens(tens).compare(b.with_tens(0))
  }

  twos = a.twos - b.twos + tens
  (left, right) = if a.denominator == b.denominator {
    (a.numerator, b.numerator)
  } else {
    (a.numerator.mul(b.denominator), b.numerator.mul(a.denominator))
  }

  (x, y) = (scaled_up(left, twos, tens), scaled_up(right, -twos, -tens))

  // This is the factor that was left out of both sides.
  spec common = if a.denominator == b.denominator { a.denominator.value() } else { 1 }
  prove common > 0
  prove cleared(a, b, tens) == x.value() * common
  prove cleared(b, a, -tens) == y.value() * common
  x.compare(y)
}

// The side that `a` is on, once the comparison with `b` is cleared of fractions and negative
// powers.
spec fn cleared(a: Wide, b: Wide, tens: Int) -> Int {
  a.numerator.value() * b.denominator.value() * big.power(5, tens)
    * big.power(2, a.twos - b.twos + tens)
}
