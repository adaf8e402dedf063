import random
import unlike { Converted, Number }
import ./numbers { Sample, any_sample, sample_near }
import ./plain { Ratio, power, whole }

fn plain_to_float(value: Ratio) -> Converted<F64> {
  x = value.numerator.divide_to_float(value.denominator) else return :out_of_range
  if plain.of_float(x).compare(value) == 0 { :exact(x) } else { :rounded(x) }
}

fn expect_nearest_double(sample: Sample) {
  expect sample.number.to_float() == plain_to_float(sample.value)
}

test "to_float gives the nearest double, at and between doubles too" (seed: Int) {
  var rng = random.new(seed)
  for _ in 0..5 {
    sample = any_sample(edit rng)
    expect_nearest_double(sample)

    x = sample.value.numerator.divide_to_float(sample.value.denominator) else continue
    if x == 0.0 { continue }
    halfway = plain.of_float(x).plus(plain.of_float(x.nextafter(0.0))).over(whole(2))
    expect_nearest_double(sample_near(edit rng, plain.of_float(x)))
    expect_nearest_double(sample_near(edit rng, halfway))
  }
}

test "to_float is right at both ends of the doubles" (seed: Int) {
  var rng = random.new(seed)
  overflow = whole((1 << 54) - 1).times(power(2, 970))
  for edge in [overflow, power(2, -1075), power(2, -1074), power(2, -1022)] {
    expect_nearest_double(sample_near(edit rng, edge))
  }
}

test "a float comes back as it was" (x: F64) {
  :exact(back) = Number.float(x).to_float() else panic("something was lost")
  expect back == x or (back.is_nan() and x.is_nan())
}

expect Number.integer((1 << 53) + 1).to_float() == :rounded(9_007_199_254_740_992.0)
expect Number.integer((1 << 53) + 3).to_float() == :rounded(9_007_199_254_740_996.0)
expect Number.decimal(1, Int.max_value()).to_float() == :out_of_range
expect Number.decimal(1, Int.min_value()).to_float() == :rounded(0.0)
expect Number.fraction(3, 4).to_float().if_exact() == 0.75
expect Number.decimal(1, -1).to_float().if_exact() is none
