import random { Rng }
import ../tests/plain { Ratio, power, whole }
import ../tests/samples { any_exponent, any_magnitude, any_word, magnitude_near, value_of }

fn expect_inside(found: Rough, value: Ratio) {
  unit = power(2, found.twos)
  expect whole(found.low).times(unit).compare(value) <= 0
  expect whole(found.high).times(unit).compare(value) >= 0
  if found.sign() is some(sign) { expect sign == value.numerator.sign() }
}

test "sums, differences and products are inside their bounds" (seed: Int) {
  var rng = random.new(seed)
  for _ in 0..10 {
    a = any_magnitude(edit rng)
    b = if rng.below(2) == 0 {
      any_magnitude(edit rng)
    } else {
      magnitude_near(edit rng, value_of(a))
    }

    x = of_key(key.of_magnitude(a)) else continue
    y = of_key(key.of_magnitude(b)) else continue
    minus_b = of_key(key.of_magnitude(b).with_sign(true)) else panic("only its sign differs")
    difference = value_of(a).minus(value_of(b))
    expect_inside(x.plus(y), value_of(a).plus(value_of(b)))
    expect_inside(x.minus(y), difference)
    expect_inside(x.plus(minus_b), difference)
    expect_inside(x.times(y), value_of(a).times(value_of(b)))
  }
}

test "keys tell a double from its decimal, and show that whole numbers tie" {
  rough = [
    key.of_float(19.99),
    key.of_short_decimal(1999, 2),
    key.of_word(3),
    key.of_word(1),
  ].filter_map(found => of_key(found))
  expect rough[0].minus(rough[1]).sign() == -1
  expect rough[2].minus(rough[3]).minus(rough[3].plus(rough[3])).sign() == 0
  expect rough[1].minus(rough[1]).sign() is none
}

test "a count is inside its bounds, which only split it as dividing it out does" (seed: Int) {
  var rng = random.new(seed)
  for _ in 0..10 {
    places = any_exponent(edit rng, 400)
    halves = whole(any_word(edit rng)).over(whole(2))
    size = if rng.below(2) == 0 {
      any_magnitude(edit rng)
    } else {
      magnitude_near(edit rng, halves.over(power(10, places)))
    }

    bounds = of_count(size, size.tens() + places) else panic("the power is modest")
    expect_inside(bounds, value_of(size).times(power(10, places)))
    if bounds.count() is some(found) { expect found == rounding.count_by_division(size, places) }
  }
}

test "bounds that only touch a half leave a doubt" {
  expect Rough { low: 16, high: 20, twos: -5 }.count() is none
  expect Rough { low: 20, high: 32, twos: -5 }.count() is none
  expect Rough { low: 18, high: 30, twos: -5 }.count() == :split(Split { whole: 0, rest: 3 })
}
