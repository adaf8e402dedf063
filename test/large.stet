// Runs the inputs that are too large for a test: very long digits, and long columns whose hashes or
// keys are all the same. Quadratic work on any of them would take many minutes.

import big { Integer }
import random
import unlike { Fraction, Number }
import ./checks { check }

const digits = 200_000
const column_size = 200_000

fn long_digits() {
  third = Number.fraction(1, 3)
  under = Number.parse("0.{"3".repeat(digits)}")
  over = Number.parse("0.{"3".repeat(digits - 1)}4")
  one = Number.parse("1{"0".repeat(digits)}e-{digits}")
  check("the last digit decides", () => under.compare(third) < 0 and over.compare(third) > 0)
  check("a long one is 1", () => one == Number.integer(1) and one.hash() == 1)
  check(
    "to a double",
    () => under.to_float() == :rounded(1.0 / 3.0) and one.to_float() == :exact(1.0),
  )
  check("to a decimal", () => under.to_decimal(2, :up) == :rounded(34))
  check(
    "to a fraction",
    () => under.to_fraction() == :rounded(Fraction { numerator: 1, denominator: 3 }),
  )

  factor = Integer.from_i128(unlike.hash_prime).pow(digits / 20)
  unreduced = Number.big_fraction(factor, factor.mul_int(3))
  check("a high power of the prime is canceled", () => unreduced.hash() == third.hash())
}

// With so long an exponent, a number's size is only known to within 40 bits until it's divided out.
fn millions_of_zeros() {
  zeros = 23_000_000
  one = Number.big_decimal(Integer.from_int(10).pow(zeros), -zeros)
  check("23 million zeros", () => one == Number.integer(1) and one.to_float() == :exact(1.0))
}

// Each value comes twice, in descending order.
fn hostile_columns() {
  values = column_size / 2
  colliding = List.filled_by(
    column_size,
    i => Number.integer(i128(unlike.hash_prime) * (values - i % values)),
  )
  check("colliding hashes", () => unlike.without_duplicates(colliding).size == values)
  check("joining them", () => unlike.join(colliding, colliding).size == 4 * values)

  enormous = List.filled_by(column_size, i => Number.decimal(7, Int.max_value() - i % values))
  check("sorting enormous exponents", () => {
    positions = unlike.sorted_positions(enormous)
    column_size.all_below(i => positions[i] == values - 1 - i / 2 + i % 2 * values)
  })
}

// Each comparison with the long number takes about a millisecond.
fn long_among_short() {
  long = Number.parse("0.{"3".repeat(digits)}4")
  thirds = [long] + List.filled(column_size, Number.fraction(1, 3))
  check("a long one among ties", () => unlike.sorted_positions(thirds)[column_size] == 0)

  threes: i128 = 333_333_333_333_333_333_333_333_333_333_333_333
  just_under = List.filled_by(column_size, i => Number.decimal(threes - column_size + i, -36))
  check("merging past it", () => unlike.join([Number.integer(0), long], just_under).is_empty())
}

// Tests run on one thread, so this is where the buckets run side by side, at their real sizes.
fn mixed_column() {
  var rng = random.new(1)
  cents = List.filled_by(column_size, _ => rng.below(column_size) - column_size / 2)
  var column = cents.map(n => if rng.below(2) == 0 {
    Number.decimal(n, -2)
  } else {
    Number.fraction(3 * n, 300)
  })

  check_against(cents, column)
  by_cents = cents.sorted_indexes((a, b) => a < b)
  check("sorting", () => unlike.sorted_positions(column).map(at => Int(at)) == by_cents)

  expected = by_cents.map(at => "{column[at]}")
  unlike.sort(edit column)
  check("sorting in place", () => column.map(number => "{number}") == expected)
  check_against(cents.sorted(), column)
}

fn check_against(cents: [Int], column: [Number]) {
  var places = Map<Int, List<Size>>(), pairs = List<(Size, Size)>(), firsts = List<Size>()
  for at, n in cents { places.get_or_insert(n, []).push(at) }
  for i, n in cents {
    equals = places.get(n) else panic("every amount was added")
    firsts.push(equals[0])
    for j in equals { pairs.push((i, j)) }
  }

  check("grouping", () => unlike.first_equals(column) == firsts)
  check("joining", () => unlike.join(column, column) == pairs)
  check(
    "removing duplicates",
    () => unlike.without_duplicates(column) == places.map((_, equals) => column[equals[0]]),
  )
}

fn main() {
  mixed_column()
  long_digits()
  millions_of_zeros()
  hostile_columns()
  long_among_short()
}
