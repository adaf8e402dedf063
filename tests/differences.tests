import random { Rng }
import unlike { Converted, Number, pair_off }
import ./conversions { plain_to_int }
import ./everyday
import ./literals { column, number }
import ./numbers { Sample, any_number, close_to }
import ./plain { Ratio, power, whole }
import ./samples { any_exponent, any_word }
import ./tolerances { tolerance }

fn minus(a: Str, b: Str, places: Int) -> Converted<Int> { number(a).minus(number(b), places) }

test minus {
  "19.99", "19.98", 2                                => :exact(1)
  "19.98", "19.99", 2                                => :exact(-1)
  "~19.99", "19.99", 2                               => :rounded(0)
  "~19.99", "19.99", 18                              => :rounded(-1563)

  // Neither number is rounded by itself.
  "0.014", "0.006", 2                                => :rounded(1)
  "4/3", "1/3", 0                                    => :exact(1)
  "1/3", "-1/6", 1                                   => :exact(5)

  // Ties go to the even count.
  "1.025", "1", 2                                    => :rounded(2)
  "1", "1.025", 2                                    => :rounded(-2)
  "13000", "10000", -3                               => :exact(3)
  "12500", "10000", -3                               => :rounded(2)

  // Only the count has to be in range.
  "18446744073709551617", "~18446744073709551616", 0 => :exact(1)
  "1000000000000000000000000000000.25", "1e30", 2    => :exact(25)
  "-1", "9223372036854775807", 0                     => :exact(Int.min_value())
  "9223372036854775807", "-0.4", 0                   => :rounded(Int.max_value())
  "9223372036854775807", "-0.5", 0                   => :out_of_range
  "9223372036854775807", "-1", 0                     => :out_of_range

  "inf", "inf", 2                                    => :exact(0)
  "-inf", "-inf", 2                                  => :exact(0)
  "nan", "nan", 2                                    => :exact(0)
  "~-0.0", "0", 2                                    => :exact(0)
  "~0.25", "1/4", 2                                  => :exact(0)
  "inf", "-inf", 2                                   => :out_of_range
  "inf", "1", 2                                      => :out_of_range
  "1", "nan", 2                                      => :out_of_range
  "nan", "inf", 2                                    => :out_of_range
}

expect number("~19.99").minus(number("19.99"), 2, :floor) == :rounded(-1)
expect number("1.025").minus(number("1"), 2, :half_up) == :rounded(3)
expect number("1").minus(number("1.025"), 2, :floor) == :rounded(-3)

test "each pair of a reconciliation has its difference in cents" {
  (left, right) = (column("~19.99 5 ~19.99 7"), column("19.98 19.99 5.01 4.99 8"))
  pairs = pair_off(left, right, tolerance("0.01", "0")).pairs
  expect pairs == [(0, 1), (1, 3), (2, 0)]
  expect pairs.map(((i, j)) => left[i].minus(right[j], 2)) == [:rounded(0), :exact(1), :rounded(1)]
}

fn expect_true_difference(a: Sample, b: Sample, places: Int) {
  count = a.value.minus(b.value).times(power(10, places))
  for mode in Round.all {
    expect a.number.minus(b.number, places, mode) == plain_to_int(count, mode)
    expect b.number.minus(a.number, places, mode) == plain_to_int(count.times(whole(-1)), mode)
  }
}

// The other number is as near as its type allows to being this many units less.
fn expect_true_difference_near(edit rng: Rng, a: Sample, units: Ratio, places: Int) {
  b = close_to(edit rng, a.value.minus(units.over(power(10, places))))
  expect_true_difference(a, b, places)
}

fn any_halves(edit rng: Rng) -> Ratio {
  halves = if rng.below(2) == 0 { any_word(edit rng) } else { u64(rng.below(8)) }
  whole(halves).over(whole([2, -2][rng.below(2)]))
}

test "any two numbers differ as plain fractions do, near wholes and halves too" (seed: Int) {
  var rng = random.new(seed)
  for _ in 0..5 {
    (a, places) = (any_number(edit rng), any_exponent(edit rng, 400))
    expect_true_difference(a, any_number(edit rng), places)
    units = any_halves(edit rng)
    expect_true_difference_near(edit rng, a, units, places)
  }
}

test "numbers differ as plain fractions do at the ends of an Int and of a word" (seed: Int) {
  var rng = random.new(seed)
  places = any_exponent(edit rng, 400)
  for edge in [whole(0), whole(1 << 63), whole(1 << 64), whole(-1 << 64), whole(1 << 70)] {
    a = close_to(edit rng, edge.over(power(10, places)))
    units = whole((1 << 64) + rng.below(5) - 2).over(whole([2, -2, 1, -1][rng.below(4)]))
    expect_true_difference_near(edit rng, a, units, places)
  }
}

test "small fractions differ rightly on each side of zero, a whole and a half" {
  (d, e) = (each(1, 3, 8), each(2, 6, 8))
  for m in -9..=9 {
    for n in -9..=9 {
      expect_true_difference(everyday.fraction(m, d).sample, everyday.fraction(n, e).sample, 0)
    }
  }
}

test "a finite number minus zero is what it converts to" (seed: Int) {
  var rng = random.new(seed)
  places = any_exponent(edit rng, 400)
  units = any_halves(edit rng)
  for a in [any_number(edit rng), close_to(edit rng, units.over(power(10, places)))] {
    for zero in column("0 ~-0.0 0e-9000000000000000000 0/7") {
      for mode in Round.all {
        expect a.number.minus(zero, places, mode) == a.number.to_decimal(places, mode)
      }
    }
  }
}

test "a tiny number still breaks a tie, and keeps a count from being exact" {
  tiny = Number.decimal(1, Int.min_value())
  expect number("1.5").minus(tiny, 0) == :rounded(1)
  expect tiny.minus(number("-2.5"), 0) == :rounded(3)
  expect number("1").minus(tiny, 0, :down) == :rounded(0)
  expect number("1/3").minus(tiny, 0) == :rounded(0)
  expect number("9223372036854775808").minus(tiny, 0, :floor) == :rounded(Int.max_value())
  expect tiny.minus(number("2e-9223372036854775808"), 0, :floor) == :rounded(-1)
}

test "enormous numbers cancel, and are counted in enormous or tiny units" {
  (least, most) = (Int.min_value(), Int.max_value())
  expect Number.decimal(10, most - 1).minus(Number.decimal(1, most), most) == :exact(0)
  expect Number.decimal(7, most).minus(Number.decimal(25, most - 1), -most) == :rounded(4)
  expect Number.decimal(7, most).minus(Number.decimal(6, most), 0) == :out_of_range
  expect Number.decimal(7, most).minus(Number.decimal(1, least), least, :up) == :rounded(1)
  expect Number.decimal(73, least).minus(Number.decimal(13, least), most) == :exact(6)
  expect Number.decimal(1 << 100, least).minus(Number.decimal((1 << 100) - 30, least), most)
    == :exact(3)
  expect Number.decimal(1, most).minus(Number.decimal(1, least), 0) == :out_of_range
}

// Small coefficients can't make up for 30 places, so wider gaps between the exponents change
// nothing.
test "enormous exponents are subtracted as modest ones are" (seed: Int) {
  answers = [30, 9_000_000_000_000_000_000].map(gap => {
    var rng = random.new(seed)
    exponents = List.filled_by(3, _ => gap * (rng.below(3) - 1) + rng.below(3))
    a = Number.decimal(rng.below(61) - 30, exponents[0])
    b = Number.decimal(rng.below(61) - 30, exponents[1])
    Round.all.map(mode => a.minus(b, -exponents[2], mode))
  })

  expect answers[0] == answers[1]
}
