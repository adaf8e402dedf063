// Runs the inputs that are too large for a test: very long digits, and long columns whose hashes or
// keys are all the same. Quadratic work on any of them would take many minutes.

import big { Integer }
import unlike { Fraction, Number }

const digits = 200_000
const column_size = 200_000

fn check(name: Str, holds: fn() -> Bool) {
  start = Clock.monotonic()
  if not holds() { panic("wrong: {name}") }
  Console.print("{name}: {(Clock.monotonic() - start).ms()} ms")
}

fn long_digits() {
  third = Number.fraction(1, 3)
  under = Number.parse("0.{"3".repeat(digits)}")
  over = Number.parse("0.{"3".repeat(digits - 1)}4")
  one = Number.parse("1{"0".repeat(digits)}e-{digits}")
  check("the last digit decides", () => under.compare(third) < 0 and over.compare(third) > 0)
  check("a long one is 1", () => one == Number.integer(1) and one.hash() == 1)
  check(
    "to a double",
    () => under.to_float() == :rounded(1.0 / 3.0) and one.to_float() == :exact(1.0),
  )
  check("to a decimal", () => under.to_decimal(2, :up) == :rounded(34))
  check(
    "to a fraction",
    () => under.to_fraction() == :rounded(Fraction { numerator: 1, denominator: 3 }),
  )

  factor = Integer.from_i128(unlike.hash_prime).pow(digits / 20)
  unreduced = Number.big_fraction(factor, factor.mul_int(3))
  check("a high power of the prime is canceled", () => unreduced.hash() == third.hash())
}

// Each value comes twice, in descending order.
fn hostile_columns() {
  values = column_size / 2
  colliding = List.filled_by(
    column_size,
    i => Number.integer(i128(unlike.hash_prime) * (values - i % values)),
  )
  check("colliding hashes", () => unlike.without_duplicates(colliding).size == values)
  check("joining them", () => unlike.join(colliding, colliding).size == 4 * values)

  enormous = List.filled_by(column_size, i => Number.decimal(7, Int.max_value() - i % values))
  check("sorting enormous exponents", () => {
    positions = unlike.sorted_positions(enormous)
    column_size.all_below(i => positions[i] == values - 1 - i / 2 + i % 2 * values)
  })
}

fn main() {
  long_digits()
  hostile_columns()
}
