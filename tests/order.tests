import big { Integer }
import random
import unlike { Number, ZeroDenominator }
import ./close_calls { any_odd_denominator, moved_near, numerator_missing_by }
import ./everyday { everyday_crowd }
import ./numbers { Sample, crowd, numbers_of, values_of }
import ./plain { divided, power }

fn expect_true_order(samples: [Sample]) {
  for a in samples {
    expect a.number.is_negative() == a.value.numerator.negative
    for b in samples {
      expect a.number.compare(b.number) == a.value.compare(b.value)
    }
  }

  // Grouping has a shortcut of its own for equal keys.
  expect unlike.first_equals(numbers_of(samples)) == plain.first_equals(values_of(samples))
}

test "numbers compare as their true values do" (seed: Int) {
  var rng = random.new(seed)
  expect_true_order(crowd(edit rng))
  expect_true_order(everyday_crowd(edit rng).map(written => written.sample))
}

test "numbers that share their first 85 bits stay apart" {
  most: i128 = 8_999_999_999_999_999_999_999_999
  expect_true_order(
    [
      everyday.fraction(8, 9),
      everyday.fraction(16, 18),
      everyday.decimal(8_888_888_888_888_888_888_888_889, -25),
      everyday.decimal(88_888_888_888_888_888_888_888_889, -26),
      everyday.decimal(888_888_888_888_888_888_888_888_889, -27),
      everyday.fraction(18_446_744_073_709_551_615, 8_000_001),
      everyday.decimal(2_305_842_720_983_353_828_955_771, -12),
      everyday.decimal(most - 1, -9),
      everyday.decimal(most, -9),
      everyday.decimal(most + 1, -9),
      everyday.decimal(most * 100 + 1, -11),
    ].map(written => written.sample)
  )
}

test "a fraction stays apart from the decimal that it only just misses" (seed: Int) {
  var rng = random.new(seed)
  for places in 6..=24 {
    d = any_odd_denominator(edit rng)
    least = numerator_missing_by([1, -1][rng.below(2)], d, places, places)
    largest =
      (i128(d) << (82 - rng.below(22))) / Int(10).pow(places / 2) / Int(10).pow(places - places / 2)
    fraction = everyday.fraction(moved_near(least, d, min(largest, u64.max_value())), d).sample
    units = fraction.value.times(power(10, places))
    coefficient =
      divided(units.numerator, units.denominator, :half_even).to_i128() else panic("it has 83 bits")
    expect_true_order([fraction, everyday.decimal(coefficient, -places).sample])
  }
}

test "decimals that differ in their last digit stay apart, however many digits they have" {
  tens = each(-300, -28, -27, -9, -1, 1, 28, 280)
  for bits in 80..=86 {
    for sixteenths in 16..32 {
      coefficient = i128(sixteenths) << (bits - 4)
      expect_true_order([1, 2, 3, 4].map(step => everyday.decimal(coefficient - step, tens).sample))
    }
  }
}

test "values that are the same double stay apart, and in a transitive order" {
  (least, most) = (Int.min_value(), Int.max_value())
  rising = [
    Number.float(-F64.infinity()),
    Number.decimal(-2, most),
    Number.decimal(-1, most),
    Number.float(-F64.max_value()),
    Number.integer(i128.min_value()),
    Number.integer(i128.min_value() + 1),
    Number.integer(least),
    Number.integer(least + 1),
    Number.float(-5e-324),
    Number.decimal(-1, least),
    Number.integer(0),
    Number.decimal(1, least),
    Number.decimal(1, least + 1),
    Number.decimal(4, -324),
    Number.float(5e-324),
    Number.decimal(5, -324),
    Number.decimal(1, -1),
    Number.float(0.1),
    Number.float(F32(0.1)),
    Number.float(1.0 / 3.0),
    Number.decimal(333_333_333_333_333_333_333_333_333_333, -30),
    Number.fraction(1, 3),
    Number.float(9_007_199_254_740_992.0),
    Number.integer(9_007_199_254_740_993),
    Number.decimal(90_071_992_547_409_931, -1),
    Number.integer(most),
    Number.float(F64(most)),
    Number.integer(u64.max_value()),
    Number.float(F64(u64.max_value())),
    Number.float(1e23),
    Number.decimal(1, 23),
    Number.float(F64.max_value()),
    Number.decimal(17_976_931_348_623_158, 292),
    Number.decimal(9, most - 1),
    Number.decimal(1, most),
    Number.decimal(i128.max_value(), most),
    Number.float(F64.infinity()),
    Number.float(F64.nan()),
  ]

  for i, a in rising {
    for j, b in rising { expect a.compare(b) == (i - j).sign() }
  }
}

type Usd = Decimal(2)

test "one value is equal however it's written" {
  price: Usd = -2.5
  long = Integer.from_int(10).pow(60)
  spellings = [
    Number.float(-2.5),
    Number.decimal(-25, -1),
    Number.fixed_point(price),
    Number.fraction(5, -2),
    Number.fraction(-5 << 100, 2 << 100),
    Number.big_decimal(long.mul_int(-25), -61),
    Number.big_fraction(long.mul_int(15), long.mul_int(-6)),
  ]

  expect spellings.all(a => spellings.all(b => a == b))
  expect Number.fraction(0, -7) == Number.float(-0.0)
  expect Number.big_decimal(Integer.from_int(0), 9)
    == Number.big_fraction(Integer.from_int(0), long)
  expect Number.float(F64.nan()) == Number.float(-F64.nan())
}

type Whole = Decimal(0)
type Ether = Decimal(18)

test "a fixed-point amount keeps its value, with no places or with 18" {
  debt: Whole = -7
  expect Number.fixed_point(debt) == Number.integer(-7)

  balance: Ether = 1.000000000000000001
  found = Number.fixed_point(balance)
  expect "{found}" == "1.000000000000000001" and found.compare(Number.integer(1)) == 1
  expect found.to_decimal(18) == :exact(1_000_000_000_000_000_001)
  expect found.to_float() == :rounded(1.0)
}

test "a fraction over zero is refused" {
  expect Number.fraction(each(0, 1), 0) fails ZeroDenominator {}
  expect Number.big_fraction(Integer.from_int(1), Integer.from_int(0)) fails ZeroDenominator {}
}

test "a float is finite or NaN just as it was" (x: F64) {
  expect Number.float(x).is_finite() == x.is_finite() and Number.float(x).is_nan() == x.is_nan()
}

expect Number.decimal(-1, 400).is_finite() and Number.decimal(1, 400).is_finite()
