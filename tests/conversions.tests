import random
import unlike { Converted, Number }
import ./close_calls { any_odd_denominator, moved_near, numerator_missing_by }
import ./everyday { everyday_crowd, everyday_near }
import ./numbers { Sample, any_sample, sample_near }
import ./plain { Ratio, divided, is_multiple, power, whole }
import ./samples { any_exponent, any_word }

fn plain_to_float(value: Ratio) -> Converted<F64> {
  x = value.numerator.divide_to_float(value.denominator) else return :out_of_range
  if plain.of_float(x).compare(value) == 0 { :exact(x) } else { :rounded(x) }
}

fn expect_nearest_double(sample: Sample) {
  expect sample.number.to_float() == plain_to_float(sample.value)
}

test "to_float gives the nearest double, at and between doubles too" (seed: Int) {
  var rng = random.new(seed)
  for _ in 0..5 {
    sample = any_sample(edit rng)
    expect_nearest_double(sample)

    x = sample.value.numerator.divide_to_float(sample.value.denominator) else continue
    if x == 0.0 { continue }
    halfway = plain.of_float(x).plus(plain.of_float(x.nextafter(0.0))).over(whole(2))
    expect_nearest_double(sample_near(edit rng, plain.of_float(x)))
    expect_nearest_double(sample_near(edit rng, halfway))
  }
}

test "to_float is right at both ends of the doubles" (seed: Int) {
  var rng = random.new(seed)
  overflow = whole((1 << 54) - 1).times(power(2, 970))
  for edge in [overflow, power(2, -1075), power(2, -1074), power(2, -1022)] {
    expect_nearest_double(sample_near(edit rng, edge))
  }
}

test "a float comes back as it was" (x: F64) {
  :exact(back) = Number.float(x).to_float() else panic("something was lost")
  expect back == x or (back.is_nan() and x.is_nan())
}

test "a negative zero loses its sign, but a tiny negative number keeps it" {
  zero = Number.float(-0.0)
  expect not zero.is_negative() and "{zero}" == "0"
  expect zero.to_float() is :exact(x) and x.bits() == 0
  expect Number.decimal(-1, -400).to_float() is :rounded(y) and y.bits() == 1 << 63
  expect Number.decimal(1, -400).to_float() is :rounded(z) and z.bits() == 0
}

expect Number.integer((1 << 53) + 1).to_float() == :rounded(9_007_199_254_740_992.0)
expect Number.integer((1 << 53) + 3).to_float() == :rounded(9_007_199_254_740_996.0)
expect Number.decimal(1, Int.max_value()).to_float() == :out_of_range
expect Number.decimal(1, Int.min_value()).to_float() == :rounded(0.0)
expect Number.fraction(3, 4).to_float().if_exact() == 0.75
expect Number.decimal(1, -1).to_float().if_exact() is none

pub fn plain_to_int(value: Ratio, mode: Round) -> Converted<Int> {
  n = divided(value.numerator, value.denominator, mode).to_int() else return :out_of_range
  if is_multiple(value.numerator, value.denominator) { :exact(n) } else { :rounded(n) }
}

fn plain_to_u64(value: Ratio, mode: Round) -> Converted<u64> {
  rounded = divided(value.numerator, value.denominator, mode)
  if rounded.negative { return :out_of_range }
  n = rounded.magnitude.to_u64() else return :out_of_range
  if is_multiple(value.numerator, value.denominator) { :exact(n) } else { :rounded(n) }
}

fn expect_right_rounding(sample: Sample, places: Int) {
  scaled = sample.value.times(power(10, places))
  for mode in Round.all {
    expect sample.number.to_int(mode) == plain_to_int(sample.value, mode)
    expect sample.number.to_u64(mode) == plain_to_u64(sample.value, mode)
    expect sample.number.to_decimal(places, mode) == plain_to_int(scaled, mode)
  }
}

test "integers and decimals are rounded rightly in each mode, near wholes and halves" (seed: Int) {
  var rng = random.new(seed)
  for _ in 0..5 {
    places = any_exponent(edit rng, 400)
    expect_right_rounding(any_sample(edit rng), places)

    halves = whole(any_word(edit rng)).over(whole([1, -1, 2, -2][rng.below(4)]))
    expect_right_rounding(sample_near(edit rng, halves.over(power(10, places))), places)
  }
}

test "everyday numbers are converted as the plain version converts them" (seed: Int) {
  var rng = random.new(seed)
  for written in everyday_crowd(edit rng) {
    expect_nearest_double(written.sample)
    places = rng.below(22) - 1
    expect_right_rounding(written.sample, places)

    halves = whole(any_word(edit rng)).over(whole([1, -1, 2, -2][rng.below(4)]))
    expect_right_rounding(everyday_near(edit rng, halves.over(power(10, places))).sample, places)
  }
}

test "an amount is counted in cents in each of its types, at, beside and between whole cents" {
  tenths = each(5, 10, 15, -25, 999_999_995, -123_456_780)
  step = each(-1, 0, 1)
  for written in [
    everyday.decimal(tenths + step, -3),
    everyday.decimal(i128(tenths) * 1_000_000_000_000_000 + step, -18),
    everyday.fraction(tenths * 7 + step, 7000),
    everyday.float(F64(tenths) / 1000.0),
  ] {
    expect_right_rounding(written.sample, 2)
  }
}

test "a fraction that only just misses a whole or a half isn't taken for it" (seed: Int) {
  var rng = random.new(seed)
  for places in 0..=18 {
    d = any_odd_denominator(edit rng)
    least = numerator_missing_by([1, -1, 2, -2][rng.below(4)], d, places + 1, places)

    // The larger the count, the less of what follows its point is in the key.
    largest = (i128(d) << (64 - rng.below(4))) / Int(10).pow(places)
    n = moved_near(least, d, min(largest, u64.max_value())) * [1, -1][rng.below(2)]
    expect_right_rounding(everyday.fraction(n, d).sample, places)
  }
}

// This fraction has the same key as the decimal that it rounds to.
expect Number.fraction(42_519_835, 5_958_989).to_decimal(18) == :rounded(7_135_410_889_330_388_091)

test "a packed decimal that misses a half by its last digit isn't taken for it" (seed: Int) {
  var rng = random.new(seed)
  for places in 0..=18 {
    halves = 17_999_999_999_999_999_999 - i128(rng.below(1 << 62))
    coefficient = halves * 500_000 + rng.below(3) - 1
    expect_right_rounding(everyday.decimal(coefficient, -6 - places).sample, places)
  }
}

test "numbers of every size are counted, on both sides of where a key can do it" {
  places = each(0, 1, 18)
  for twos in -70..=90 {
    for x in [1.0, -1.5, 2.0.nextafter(0.0)] {
      expect_right_rounding(everyday.float(x.ldexp(twos)).sample, places)
    }
  }
}

test "the ends of each integer type are in range, and no more" (seed: Int) {
  var rng = random.new(seed)
  for edge in [whole(1 << 63), whole(-1 << 63), whole(1 << 64), whole(-1).over(whole(2))] {
    expect_right_rounding(sample_near(edit rng, edge), 0)
  }
}

fn to_u64(text: Str) -> Converted<u64> {
  found = Number.parse(text).to_u64()
  expect found.if_exact() is none
  found
}

// A number is rounded before its range is checked.
test to_u64 {
  "2.5"                    => :rounded(2)
  "3.5"                    => :rounded(4)
  "-0.25"                  => :rounded(0)
  "-0.5"                   => :rounded(0)
  "-0.75"                  => :out_of_range
  "18446744073709551614.5" => :rounded(18_446_744_073_709_551_614)
  "18446744073709551615.5" => :out_of_range
}

test "enormous exponents are converted without being multiplied out" {
  (least, most) = (Int.min_value(), Int.max_value())
  expect Number.decimal(1, most).to_int() == :out_of_range
  expect Number.decimal(-1, least).to_int() == :rounded(0)
  expect Number.decimal(-1, least).to_int(:floor) == :rounded(-1)
  expect Number.decimal(7, most).to_decimal(-most) == :exact(7)
  expect Number.decimal(75, least).to_decimal(most) == :rounded(8)
  expect Number.decimal(1, most).to_decimal(most) == :out_of_range
  expect Number.float(0.1).to_decimal(least, :up) == :rounded(1)
  expect Number.integer(0).to_decimal(most) == :exact(0)
}

test "NaN and the infinities are no integer" {
  number = Number.float(each(F64.nan(), F64.infinity(), -F64.infinity()))
  expect number.to_int() == :out_of_range and number.to_u64() == :out_of_range
}

expect Number.integer(Int.min_value()).to_int() == :exact(Int.min_value())
expect Number.integer(u64.max_value()).to_u64() == :exact(u64.max_value())
expect Number.float(2.675).to_decimal(2, :half_up) == :rounded(267)
expect Number.decimal(2675, -3).to_decimal(2, :half_up) == :rounded(268)
