import big { Nat }
import random
import u128 { U128 }
import ../tests/plain { Ratio, power, whole }
import ../tests/samples { any_exponent, any_wide_nat }

fn exactly(n: Nat) -> Ratio { plain.of_integer(n.to_integer()) }

fn value_of(estimate: Estimate) -> Ratio {
  digits = Nat.from_limbs([estimate.digits.low, estimate.digits.high])
  exactly(digits).times(power(2, estimate.twos))
}

fn expect_within_error(estimate: Estimate, value: Ratio) {
  expect estimate.digits.bit_width() == 128
  parts_off = value.over(value_of(estimate)).minus(whole(1)).times(power(2, 127))
  expect parts_off.compare(whole(estimate.error)) <= 0
  expect parts_off.compare(whole(-estimate.error)) >= 0
}

test "an estimate is within its error, which stays small" (seed: Int) {
  var rng = random.new(seed)
  for _ in 0..10 {
    (a, b) = (any_wide_nat(edit rng), any_wide_nat(edit rng))
    tens = any_exponent(edit rng, 2000)
    expect_within_error(of_nat(a), exactly(a))
    expect_within_error(of_nat(a).times(of_nat(b)), exactly(a).times(exactly(b)))
    expect_within_error(of_nat(a).over(of_nat(b)), exactly(a).over(exactly(b)))

    scaled = of_nat(a).times_power_of_ten(tens)
    expect_within_error(scaled, exactly(a).times(power(10, tens)))
    expect scaled.error < 1000
  }
}

test "products and quotients hold at the ends of each word's range" {
  (half, most) = (u64(1) << 63, u64.max_value())
  a = of_words(U128 { high: each(half, half + 1, most), low: each(0, 1, half, most) })
  b = of_words(U128 { high: each(half, half + 1, most), low: each(0, 1, half, most) })
  expect_within_error(a.times(b), value_of(a).times(value_of(b)))
  expect_within_error(a.over(b), value_of(a).over(value_of(b)))
}

expect of_words(U128 { low: 1 }, -1).rounded() == 1
expect of_words(U128 { low: 1249 }).times_power_of_ten(-2).rounded() == 12
expect of_words(U128 { low: 1251 }).times_power_of_ten(-2).rounded() == 13
