// Subtracts more pairs, and longer numbers, than a test can.

import big { Integer }
import unlike { Number }
import ./checks { check, check_quick }

const million = 1_000_000
const digits = 200_000

// Rounding each of these to cents first would often be a cent out.
fn amounts() {
  pairs = List.filled_by(million, i => (7919 * i, 7919 * i - i % 1000))
  check("a million amounts with four places", () => pairs.all(((m, n)) => {
    cents = (m - n).mul_div(1, 100, :half_even) else panic("it's small")
    expected = if (m - n) % 100 == 0 { unlike.Converted.exact(cents) } else { :rounded(cents) }
    Number.decimal(m, -4).minus(Number.decimal(n, -4), 2) == expected
  }))
}

fn long_numbers() {
  threes = "3".repeat(digits)
  (under, over) = (Number.parse("0.{threes}"), Number.parse("0.{threes}4"))
  check("a tie that the last digit breaks", () => {
    sixth = Number.fraction(-1, 6)
    under.minus(sixth, 0) == :rounded(0) and over.minus(sixth, 0) == :rounded(1)
  })

  check("a difference in the last place", () => over.minus(under, digits + 1) == :exact(4))
  check("long whole parts that cancel", () => {
    Number.parse("{threes}.25").minus(Number.parse(threes), 2) == :exact(25)
  })

  check("long fractions", () => {
    (d, e) = (Integer.from_int(7).pow(digits), Integer.from_int(11).pow(digits))
    a = Number.big_fraction(d.mul_int(4), d.mul_int(3))
    a.minus(Number.big_fraction(e, e.mul_int(3)), 18) == :exact(Int(10).pow(18))
  })
}

fn a_long_third() {
  (third, calls, limit) = (Number.parse("0.{"3".repeat(digits)}"), 100_000, 5s)
  check_quick(
    "prices less a third",
    () => calls.all_below(k => Number.decimal(k, -2).minus(third, 2) == :rounded(k - 33)),
    limit,
  )
  check_quick(
    "a third in cents",
    () => calls.all_below(_ => third.to_decimal(2) == :rounded(33)),
    limit,
  )
  check_quick(
    "a third as an integer",
    () => calls.all_below(_ => third.to_int() == :rounded(0)),
    limit,
  )
}

fn close_calls() {
  (zeros, two_cents) = ("0".repeat(digits), Number.decimal(2, -2))
  (half, over) = (Number.parse("0.005{zeros}"), Number.parse("0.005{zeros}1"))
  whole = Number.parse("0.25{zeros}")
  check(
    "a long half",
    () => half.to_decimal(2) == :rounded(0) and two_cents.minus(half, 2) == :rounded(2),
  )
  check(
    "just over it",
    () => over.to_decimal(2) == :rounded(1) and two_cents.minus(over, 2) == :rounded(1),
  )
  check(
    "a long whole",
    () => whole.to_decimal(2) == :exact(25) and two_cents.minus(whole, 2) == :exact(-23),
  )
}

fn main() {
  amounts()
  long_numbers()
  a_long_third()
  close_calls()
}
