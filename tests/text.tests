import random
import unlike { Number }
import ./everyday { everyday_crowd }
import ./numbers { any_sample }

test "a number's text parses to the same value" (seed: Int) {
  var rng = random.new(seed)
  for _ in 0..20 {
    number = any_sample(edit rng).number
    expect Number.parse("{number}") == number
  }
}

test "any float's or decimal's text parses back" (x: F64, coefficient: i128, tens: Int) {
  expect Number.parse("{Number.float(x)}") == Number.float(x)
  expect Number.parse("{Number.decimal(coefficient, tens)}") == Number.decimal(coefficient, tens)
}

test "an everyday number is written as the plain version writes it, and read back" (seed: Int) {
  var rng = random.new(seed)
  for written in everyday_crowd(edit rng) {
    expect "{written.sample.number}" == written.text
    expect rewritten(written.text) == written.text
    expect Number.parse(written.text) == written.sample.number
  }
}

test "a decimal keeps its digits on both sides of each limit on packing" {
  limit: i128 = 9_000_000_000_000_000_000_000_000
  written = everyday.decimal(
    each(1, -1, 1 << 64, limit - 1, 1 - limit, limit),
    each(-301, -300, -28, -27, 0, 27, 28, 280, 281),
  )
  expect "{written.sample.number}" == written.text
}

fn rewritten(text: Str) -> Text { "{Number.parse(text)}" }

test rewritten {
  "-12"                           => "-12"
  "+007"                          => "7"
  "12.50"                         => "12.50"
  ".5"                            => "0.5"
  "5."                            => "5"
  "-0.0"                          => "0"
  "0.0000001"                     => "0.0000001"
  "0.00000001"                    => "1e-8"
  "1.5E+3"                        => "15e2"
  "-44/14"                        => "-44/14"
  "1/36893488147419103232"        => "1/36893488147419103232"
  "0.1e9223372036854775808"       => "1e9223372036854775807"
  "1e-9223372036854775808"        => "1e-9223372036854775808"
  "1e+00000000000000000000000002" => "1e2"
  "0e99999999999999999999999"     => "0"
  "-Infinity"                     => "-inf"
  "INF"                           => "inf"
  "NaN"                           => "nan"
}

expect "{Number.float(0.1)}" == "0.1000000000000000055511151231257827021181583404541015625"
expect "{Number.float(-1024.0)} {Number.float(1e23)}" == "-1024 99999999999999991611392"

test "anything else is refused, with the reason" {
  for text in [
    "", "-", ".", "e5", "1e", "1e+", "1.2.3", " 1", "1_000", "--1", "-+1", "1/-2", "1/", "1.5/2",
    "1/2/3", "0x10", "0e٣",
  ] {
    expect Number.parse(text) fails :not_a_number
  }

  expect Number.parse("1/00") fails :zero_denominator
  for text in ["1e9223372036854775808", "0.1e-9223372036854775808", "1e99999999999999999999"] {
    expect Number.parse(text) fails :exponent_out_of_range
  }
}

fn refusal(text: Str) -> Text {
  "{Number.parse(text)}" catch e { "{e}" }
}

test refusal {
  "1,000"                 => "it isn't an integer, a decimal or a fraction"
  "1/0"                   => "its denominator is zero"
  "1e9223372036854775808" => "its exponent doesn't fit in 64 bits"
}

expect ("{Number.fraction(1, 0)}" catch e { "{e}" }) == "a fraction's denominator is zero"
