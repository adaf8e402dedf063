import big
import random
import ../tests/plain { Ratio, divided, is_multiple, power, whole }
import ../tests/samples {
  any_magnitude, any_nat, any_word, between, magnitude_near, rough_log2, value_of,
}

// Finds the last bit that a key keeps, and divides by that.
fn plain_key(value: Ratio) -> Key {
  var exponent = rough_log2(value)
  if value.compare(power(2, exponent)) < 0 { exponent -= 1 }
  if exponent > 1023 { return too_large }
  last = max(exponent, -1022) - 84
  units = value.over(power(2, last))
  digits = divided(units.numerator, units.denominator, :down).to_i128() else panic("it has 85 bits")
  is_cut = not is_multiple(units.numerator, units.denominator)
  Key {
    bits: (u64(last + 84 + 1022) << 52) + u64(digits >> 32),
    tail: u32.wrap(digits) | u32(is_cut),
  }
}

fn expect_true_key(size: Magnitude) {
  truth = plain_key(value_of(size))
  expect of_magnitude(size) == truth

  // Each step is tried alone, so that the first can't hide the second's mistakes.
  if by_leading_words(size) is some(found) { expect found == truth }
  expect by_long_division(size) == truth
}

test "a key has a magnitude's first 85 bits, in whatever form it comes" (seed: Int) {
  var rng = random.new(seed)
  for _ in 0..10 {
    size = any_magnitude(edit rng)
    expect_true_key(size)
    expect_true_key(magnitude_near(edit rng, value_of(size)))
  }
}

test "keys hold at and beside the points where they change" (seed: Int) {
  var rng = random.new(seed)
  for _ in 0..10 {
    digits = plain.of_integer(any_nat(edit rng, 84).to_integer())
    edge = digits.times(power(2, between(edit rng, -200, 60)))
    expect_true_key(magnitude_near(edit rng, edge))
  }
}

test "keys hold where doubles begin, end and change their spacing" (seed: Int) {
  var rng = random.new(seed)
  for twos in [-1140, -1107, -1106, -1105, -1075, -1074, -1023, -1022, 0, 53, 1023, 1024, 1025] {
    expect_true_key(magnitude_near(edit rng, power(2, twos)))
  }

  expect_true_key(magnitude_near(edit rng, plain.of_float(F64.max_value())))
}

test "multiplying by a reciprocal gives the key that dividing does" (seed: Int) {
  var rng = random.new(seed)
  n = any_word(edit rng)
  for d in 1..=1001 {
    expect of_fraction(n, u64(d)) == of_quotient(U128 { low: n }, u64(d), 0)
  }

  expect of_word(n) == of_quotient(U128 { low: n }, 1, 0)
  for places in 0..=18 {
    fives = word_fives[places]
    for top in [n, max(n - n % fives, fives), u64.max_value()] {
      expect of_short_decimal(top, places) == of_quotient(U128 { low: top }, fives, -places)
    }
  }
}

// These leave remainders of 1, 2, -1 and -2, so they're as close to an exact key as any can be.
test "the reciprocal's error doesn't show on the closest calls" {
  fives = word_fives[18]
  inverse = big.pow_mod(
    Nat.from_u64(fives / 2 + 1),
    Nat.from_u64(u64(each(60..64))),
    Nat.from_u64(fives),
  )?.to_u64() else panic("it's below 5^18")
  step = inverse * each(u64(1), 2) % fives
  for multiple in (1 << 21) - 3..(1 << 21) + 3 {
    for n in [u64(multiple) * fives + step, u64(multiple) * fives - step] {
      expect of_short_decimal(n, 18) == plain_key(whole(n).times(power(10, -18)))
    }
  }
}

test "a float's key splits into that float" (x: F64) {
  found = of_float(x)
  expect found.is_finite() == x.is_finite() and found.is_negative() == (x < 0.0)
  if not x.is_finite() { return }
  expect whole(found.digits()).times(power(2, found.twos())).compare(plain.of_float(x.abs())) == 0
  expect found.nearest_double() == x
}

expect of_magnitude(:decimal(125, -2)) == of_float(1.25) and of_word(3) == of_float(3.0)
expect of_magnitude(:fraction(3, 12)).with_sign(true) == of_float(-0.25)
expect of_magnitude(:decimal(1, Int.max_value())) == too_large
expect of_magnitude(:decimal(u64.max_value(), Int.min_value())) == too_small
expect of_float(-0.0) == zero and of_float(-F64.nan()) == nan

test "keys decide unless they're the same and inexact" {
  (exact, above) = (Key { bits: 5, tail: 2 }, Key { bits: 5, tail: 3 })
  expect exact.compare(exact) == 0 and above.compare(above) is none
  expect exact.compare(above) == -1 and above.compare(exact) == 1
  expect exact.with_sign(true).compare(above.with_sign(true)) == 1
  expect too_small.with_sign(true).compare(zero) == -1 and zero.compare(too_small) == -1
}
