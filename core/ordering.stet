// Orders two magnitudes, by the cheapest step that can tell them apart.

import ./bounds
import ./magnitude { Long, Magnitude, Order, scale_of, scaled_up }

pub fn compare(a: Magnitude, b: Magnitude) -> Order {
  // The power of ten that they share is canceled, and never worked out.
  tens = i128(a.tens()) - b.tens()
  if by_bit_lengths(a, b, tens) is some(order) { return order }

  // They're of much the same size, so what's left of that power is no longer than their digits.
  by_leading_words(a, b, Int(tens)) else by_long_products(a.widened(), b.widened(), Int(tens))
}

// In each step, `tens` is a's decimal exponent less b's. A shortcut returns none if it can't tell.

fn by_bit_lengths(a: Magnitude, b: Magnitude, tens: i128) -> Order? {
  left = scale_of(a.bit_length(), tens)
  right = scale_of(b.bit_length(), 0)
  if left.high <= right.low { -1 } else if right.high <= left.low { 1 } else { none }
}

fn by_leading_words(a: Magnitude, b: Magnitude, tens: Int) -> Order? {
  bounds.of_magnitude(a, max(tens, 0)).compare(bounds.of_magnitude(b, max(-tens, 0)))
}

fn by_long_products(a: Long, b: Long, tens: Int) -> Order {
  twos = a.twos - b.twos + tens
  (left, right) = if a.denominator == b.denominator {
    (a.numerator, b.numerator)
  } else {
    (a.numerator.mul(b.denominator), b.numerator.mul(a.denominator))
  }

  scaled_up(left, twos, tens).compare(scaled_up(right, -twos, -tens))
}
