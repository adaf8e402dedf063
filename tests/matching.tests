import random
import sim
import unlike { Number, Tolerance, ToleranceError }
import ./literals { number }
import ./numbers { any_number, close_to }
import ./plain { power, whole }
import ./tolerances { at_the_edge, tolerance }

// The answer has to be the same whichever comes first.
fn matches(absolute: Str, relative: Str, a: Str, b: Str) -> Bool {
  within = tolerance(absolute, relative)
  expect within.matches(number(a), number(b)) == within.matches(number(b), number(a))
  within.matches(number(a), number(b))
}

test matches {
  "0", "0", "~19.99", "19.99"      => false
  "1.563194018672220408916473388671875e-15", "0", "~19.99", "19.99" => true
  "1.563194018672220408916473388671874e-15", "0", "~19.99", "19.99" => false
  "0", "1e-15", "~19.99", "19.99"  => true
  "0.1", "0", "0", "1/10"          => true
  "0.1", "0", "0", "~0.1"          => false

  "0", "1/10", "9", "10"           => true
  "0", "1/10", "-10", "-9"         => true
  "0", "1/10", "10", "100/9"       => true
  "0", "1/10", "10", "11.12"       => false
  "0", "1/10", "0", "1e-400"       => false
  "0", "1/10", "0", "-1e-400"      => false
  "0", "0.999", "-1", "1"          => false
  "1", "0.01", "5", "6"            => true
  "1", "0.01", "200", "202"        => true
  "1", "0.01", "100", "101.5"      => false

  "0", "0", "nan", "nan"           => true
  "0", "0", "-inf", "-inf"         => true
  "1e400", "0.999", "inf", "-inf"  => false
  "1e400", "0.999", "inf", "nan"   => false
  "1e400", "0.999", "inf", "1e400" => false
  "1e400", "0.999", "0", "nan"     => false
}

test "enormous exponents are matched exactly" {
  (huge, tiny, least) =
    ("1e9000000000000000000", "1e-9000000000000000000", "1e-9223372036854775808")
  expect matches(huge, "0", huge, tiny)
  expect not matches(huge, "0", huge, "-{tiny}") and not matches(huge, "0", huge, "inf")
  expect matches("0", least, least, least)
  expect not matches("0", least, least, "2e-9223372036854775808")
  expect matches("0", "1/2", least, "2e-9223372036854775808")
  expect not matches("0", "0.999", least, "1e9223372036854775807")
}

test "a tolerance is refused, by the name of the part that's wrong" {
  wrong = number(each("-1e-400", "-1/2", "inf", "-inf", "nan"))
  expect Tolerance(absolute: wrong) fails :absolute
  expect Tolerance(relative: wrong) fails :relative
  expect Tolerance(wrong, wrong) fails :absolute
  expect Tolerance(relative: number(each("1", "3/2", "7/7", "1e400"))) fails :relative
}

expect "{ToleranceError.absolute}".contains("absolute")
  and "{ToleranceError.relative}".contains("relative")

test "a part may be a negative zero, or left out, and the relative one may be just under 1" {
  (one, two) = (Number.integer(1), Number.integer(2))
  expect not Tolerance(absolute: Number.float(-0.0)).matches(one, two)
  expect Tolerance().matches(one, one) and not Tolerance().matches(one, two)
  expect Tolerance(relative: number("0.999999999999999999999999999999")).matches(one, two)
}

test "two numbers match just when the plain version says so" (seed: Int) {
  var rng = random.new(seed)
  for _ in 0..10 {
    a = any_number(edit rng)
    step = power(2, -rng.below(100)).times(whole([-1, 1][rng.below(2)]))
    b = match rng.below(3) {
      0 => any_number(edit rng)
      1 => close_to(edit rng, a.value)
      else => close_to(edit rng, a.value.plus(a.value.times(step)))
    }

    drawn = at_the_edge(edit rng, a.value, b.value)
    expected = drawn.allowance.matches(a.value, b.value)
    expect drawn.tolerance.matches(a.number, b.number) == expected
    expect drawn.tolerance.matches(b.number, a.number) == expected
  }
}

test "only a close call allocates" {
  (within, price) = (tolerance("0.01", "1e-6"), number("19.99"))
  other = number(each("~19.99", "19.995", "20.01", "-19.99", "1e-400", "19.{"7".repeat(500)}"))
  expect sim.bytes_allocated(() => { _ = within.matches(price, other) }) == 0
}
