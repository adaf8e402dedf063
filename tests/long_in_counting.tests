// A long number is only multiplied out to count it, or a difference with it, in a close call.

import big { Integer }
import random { Rng }
import unlike { Number }
import ./conversions { plain_to_int }
import ./costs { expect_no_long_arithmetic }
import ./literals { number }
import ./numbers { Sample, any_number, close_to }
import ./plain { Ratio, divided, power, whole }
import ./samples { any_exponent, any_word, rough_log2 }

test "a long third is converted, and taken from prices, without being multiplied out" {
  third = number("0.{"3".repeat(2000)}")
  expect_no_long_arithmetic(() => {
    expect third.to_decimal(2) == :rounded(33) and third.to_int() == :rounded(0)
    for k in 0..100 {
      expect Number.decimal(k, -2).minus(third, 2) == :rounded(k - 33)
    }
  })
}

// The number in cents, and then 0.02 minus it, with 2,000 zeros between its head and its tail.
fn in_cents(head: Str, tail: Str) -> Text {
  long = number("{head}{"0".repeat(2000)}{tail}")
  "{long.to_decimal(2)} {number("0.02").minus(long, 2)}"
}

test in_cents {
  "0.005", ""  => "rounded(0) rounded(2)"
  "0.005", "1" => "rounded(1) rounded(1)"
  "0.25", ""   => "exact(25) exact(-23)"
}

// A fraction of thousands of digits that's the value, or a decimal of as many that's next to it.
fn long_near(edit rng: Rng, value: Ratio) -> Sample {
  if rng.below(2) == 0 {
    factor = Integer.from_int(7).pow(2500)
    long = Number.big_fraction(value.numerator.mul(factor), value.denominator.mul(factor))
    return Sample { number: long, value }
  }

  tens = rough_log2(value) * 3 / 10 - 2000
  units = value.over(power(10, tens))
  digits = divided(units.numerator, units.denominator, :down)
  Sample {
    number: Number.big_decimal(digits, tens),
    value: plain.of_integer(digits).times(power(10, tens)),
  }
}

// A tiny count, one that fits, or one far beyond any word. It's often at or beside a half.
fn any_count(edit rng: Rng) -> Ratio {
  halves = whole(any_word(edit rng)).over(whole([2, -2][rng.below(2)]))
  match rng.below(4) {
    0 => halves
    1 => halves.plus(power(2, -2 - rng.below(70)).times(whole([1, -1][rng.below(2)])))
    2 => halves.over(whole(any_word(edit rng)))
    else => halves.times(power(3, any_exponent(edit rng, 900)))
  }
}

fn is_within_a_millionth(x: Ratio, of: Ratio) -> Bool {
  x.size().times(whole(1_000_000)).compare(of.size()) < 0
}

// Whether a count is very near a whole or a half, and isn't far out of range.
fn is_close_call(count: Ratio) -> Bool {
  halves = divided(count.numerator.mul_int(2), count.denominator, :half_even)
  is_within_a_millionth(count.minus(plain.ratio(halves, Integer.from_int(2))), whole(1))
    and count.size().compare(power(2, 65)) < 0
}

test "any long number is converted rightly, and only multiplied out in a close call" (seed: Int) {
  var rng = random.new(seed)
  (places, units) = (any_exponent(edit rng, 400), any_count(edit rng))
  long = long_near(edit rng, units.over(power(10, places)))
  count = long.value.times(power(10, places))
  for mode in Round.all {
    expect long.number.to_decimal(places, mode) == plain_to_int(count, mode)
  }

  if not is_close_call(count) {
    expect_no_long_arithmetic(() => { _ = long.number.to_decimal(places) })
  }

  if not is_close_call(long.value) {
    expect_no_long_arithmetic(() => { _ = (long.number.to_int(), long.number.to_u64()) })
  }
}

// The long number may be right at a half, as long as the difference isn't.
test "any difference with a long number is right, and only multiplied out if close" (seed: Int) {
  var rng = random.new(seed)
  (places, units, apart) = (any_exponent(edit rng, 400), any_count(edit rng), any_count(edit rng))
  a = long_near(edit rng, units.over(power(10, places)))
  value = units.minus(apart).over(power(10, places))
  b = match rng.below(3) {
    0 => any_number(edit rng)
    1 => close_to(edit rng, value)
    else => long_near(edit rng, value)
  }

  for (x, y) in [(a, b), (b, a)] {
    difference = x.value.minus(y.value)
    count = difference.times(power(10, places))
    for mode in Round.all {
      expect x.number.minus(y.number, places, mode) == plain_to_int(count, mode)
    }

    if not is_close_call(count) and not is_within_a_millionth(difference, a.value) {
      expect_no_long_arithmetic(() => { _ = x.number.minus(y.number, places) })
    }
  }
}

test "an enormous exponent doesn't make a close call" {
  tens = each(-9_000_000_000_000_000_000, -1_000_000, 1_000_000, 9_000_000_000_000_000_000)
  (third, half) = (number("{"3".repeat(2000)}e{tens - 2000}"), Number.decimal(5, tens - 1))
  (as_cents, one) = (2 - tens, Number.integer(1))
  expect_no_long_arithmetic(() => {
    expect third.to_decimal(as_cents) == :rounded(33)
    expect half.minus(third, as_cents) == :rounded(17)
    expect half.minus(third, 2, :up) == if tens < 0 { :rounded(1) } else { :out_of_range }
    expect one.minus(third, 2) == if tens < 0 { :rounded(100) } else { :out_of_range }
  })
}
