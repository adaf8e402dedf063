// A long number is only multiplied out to count it, or a difference with it, in a close call. Long
// arithmetic allocates, so a call that asks for no memory has done none.

import sim
import unlike { Number }
import ./tolerances { number }

fn expect_no_long_arithmetic(work: fn()) { expect sim.bytes_allocated(work) == 0 }

test "a long third is converted, and taken from prices, without being multiplied out" {
  third = number("0.{"3".repeat(2000)}")
  expect_no_long_arithmetic(() => {
    expect third.to_decimal(2) == :rounded(33) and third.to_int() == :rounded(0)
    for k in 0..100 {
      expect Number.decimal(k, -2).minus(third, 2) == :rounded(k - 33)
    }
  })
}

// The number in cents, and then 0.02 minus it, with 2,000 zeros between its head and its tail.
fn in_cents(head: Str, tail: Str) -> Text {
  long = number("{head}{"0".repeat(2000)}{tail}")
  "{long.to_decimal(2)} {number("0.02").minus(long, 2)}"
}

test in_cents {
  "0.005", ""  => "rounded(0) rounded(2)"
  "0.005", "1" => "rounded(1) rounded(1)"
  "0.25", ""   => "exact(25) exact(-23)"
}
