import big { Nat }
import random
import ./magnitude { wide }
import ../tests/samples { any_magnitude, magnitude_near, value_of }

fn expect_true_order(a: Magnitude, b: Magnitude) {
  truth = value_of(a).compare(value_of(b))
  expect compare(a, b) == truth

  // Each step is tried alone, so that an earlier one can't hide its mistakes.
  tens = a.tens() - b.tens()
  if by_bit_lengths(a, b, tens) is some(order) { expect order == truth }
  if by_word_products(a, b, tens) is some(order) { expect order == truth }
  if by_leading_words(a, b, tens) is some(order) { expect order == truth }
  expect by_long_products(a.widened(), b.widened(), tens) == truth
}

test "every step gives the true order, or none" (seed: Int) {
  var rng = random.new(seed)
  for _ in 0..10 {
    a = any_magnitude(edit rng)
    near = magnitude_near(edit rng, value_of(a))
    expect_true_order(a, near)
    expect_true_order(near, a)
    expect_true_order(a, any_magnitude(edit rng))
  }
}

test "enormous exponents are settled by size, or canceled" {
  (least, most) = (Int.min_value(), Int.max_value())
  expect compare(:decimal(1, most), :decimal(u64.max_value(), least)) == 1
  expect compare(:decimal(u64.max_value(), least), :binary(1, -1074)) == -1
  expect compare(:decimal(10, most - 1), :decimal(1, most)) == 0

  digits = Nat.from_u64(10).pow(100)
  one = Nat.from_u64(1)
  expect compare(wide(digits, one, least), :decimal(1, least + 100)) == 0
  expect compare(wide(digits.add(one), one, most - 100), :decimal(1, most)) == 1
}

test "leading words settle what bit lengths can't, even with long digits" {
  one = Nat.from_u64(1)
  digits = wide(Nat.from_u64(10).pow(2000).mul(Nat.from_u64(1_000_000_000_000_001)), one, 0)
  same_length = Magnitude.decimal(1, 2015)
  expect by_bit_lengths(digits, same_length, -2015) is none
  expect by_leading_words(digits, same_length, -2015) == 1
}

// An estimate couldn't, which is why this step has bounds of its own.
test "leading words can show that a wide number equals another, or only just passes it" {
  (one, digits) = (Nat.from_u64(1), Nat.from_u64(10).pow(20))
  expect by_leading_words(wide(digits, one, 900), :decimal(1, 920), -20) == 0

  power = one.shl(2000)
  expect by_leading_words(wide(power.add(one), one, 0), wide(power, one, 0), 0) == 1
}

test "close calls between everyday numbers need no long arithmetic" {
  most = u64.max_value()
  expect by_word_products(:decimal(1, -1), :fraction(1, 10), -1) == 0
  expect by_word_products(:decimal(1, -1), :binary(0x1999_9999_9999_9a, -56), -1) == -1
  expect by_word_products(:fraction(most, most - 1), :fraction(most - 1, most - 2), 0) == -1
  expect by_word_products(:decimal(3_333_333_333_333_333_333, -19), :fraction(1, 3), -19) == -1
  expect by_word_products(:decimal(1, 27), :binary(u64(5).pow(27), 27), 27) == 0
}
