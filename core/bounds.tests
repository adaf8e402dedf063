import random
import ../tests/plain { Ratio, power, whole }
import ../tests/samples { any_exponent, any_magnitude, any_wide_nat, value_of }

fn expect_inside(bounds: Bounds, value: Ratio) {
  in_units = value.over(power(2, bounds.shift))
  strictness = Int(bounds.low != bounds.high)
  expect in_units.compare(whole(bounds.low)) == strictness
  expect in_units.compare(whole(bounds.high)) == -strictness
}

test "a magnitude is inside its bounds, and they're narrow" (seed: Int) {
  var rng = random.new(seed)
  for _ in 0..20 {
    magnitude = any_magnitude(edit rng)
    tens = any_exponent(edit rng, 2000)
    bounds = of_magnitude(magnitude, tens)
    expect_inside(bounds, value_of(magnitude).times(power(10, tens - magnitude.tens())))
    expect bounds.high - bounds.low <= 64
  }
}

test "a long number's bounds are as tight as can be" (seed: Int) {
  var rng = random.new(seed)
  n = any_wide_nat(edit rng).shl(rng.below(130))
  bounds = of_nat(n)
  expect_inside(bounds, plain.of_integer(n.to_integer()))
  expect bounds.high - bounds.low <= 1
}

test "products and quotients hold at the ends of a word's range" {
  (least, most) = (u64(1) << 62, u64(1) << 63)
  ends = [least, least + 1, most - 1, most]
  (a, b) = (each(ends), each(ends))
  (a_width, b_width) = (each(u64(0), 2), each(u64(0), 2))
  x = Bounds { low: a - a_width, high: a, shift: 0 }
  y = Bounds { low: b - b_width, high: b, shift: 0 }
  (x_value, y_value) = (whole(a - a_width / 2), whole(b - b_width / 2))
  expect_inside(x.times(y), x_value.times(y_value))
  expect_inside(x.over(y), x_value.over(y_value))
}

test "bounds decide only if they don't overlap" {
  n = u64(3) << 61
  exact = Bounds { low: n, high: n, shift: 0 }
  above = Bounds { ..exact, high: n + 1 }
  expect exact.compare(exact) == 0
  expect exact.compare(above) == -1 and above.compare(exact) == 1
  expect above.compare(above) is none
  expect Bounds { ..above, low: n - 1 }.compare(exact) is none
  expect Bounds { low: 1 << 63, high: 1 << 63, shift: -63 }.compare(of_word(1)) == 0
}
