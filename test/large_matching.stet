// Joins and pairs off columns that are too large for a test. Quadratic work on any of them, or
// multiplying out a long number for each row, would take many minutes.

import unlike { Number, Pairing, Tolerance, join_within, pair_off }
import ./checks { check, check_quick }

const million = 1_000_000
const digits = 200_000
const column_size = 200_000

// Left position i has the partner that the function gives.
fn pairs_by(size: Size, partner: fn(Int) -> Int) -> List<(Size, Size)> {
  List.filled_by(size, i => (Size(i), Size(partner(i))))
}

fn all_paired(size: Size, partner: fn(Int) -> Int) -> Pairing {
  Pairing { pairs: pairs_by(size, partner), unpaired_left: [], unpaired_right: [] }
}

fn prices() {
  doubles = List.filled_by(million, i => Number.float(F64(i + 1) / 100.0))
  decimals = List.filled_by(million, i => Number.decimal(million - i, -2))
  expected = all_paired(million, i => million - 1 - i)
  (tight, loose) = (Tolerance(Number.decimal(1, -9)), Tolerance(Number.integer(million)))
  check("joining prices", () => join_within(doubles, decimals, tight) == expected.pairs)
  check("pairing them off", () => pair_off(doubles, decimals, tight) == expected)
  check("when all match", () => pair_off(doubles, decimals, loose) == expected)
}

fn all_match() {
  loose = Tolerance(Number.decimal(1, 30))
  below = List.filled_by(million, i => Number.integer(-1 - i))
  above = List.filled_by(million, i => Number.integer(i))
  in_order = all_paired(million, i => i)
  check("columns that don't overlap", () => pair_off(below, above, loose) == in_order)

  same = List.filled(million, Number.fraction(-1, 3))
  check("one value repeated", () => pair_off(same, above, loose) == in_order)
  check("on both sides", () => pair_off(same, same, loose) == in_order)

  // Each gap is less than the one before, so the first pair is found at the far end.
  even = List.filled_by(million, i => Number.integer(-(2 * (million - i)).pow(2)))
  odd = List.filled_by(million, i => Number.integer(-(2 * (million - i) - 1).pow(2)))
  check("shrinking gaps", () => pair_off(even, odd, loose) == in_order)
}

fn long_numbers() {
  over_a_third = Number.parse("0.{"3".repeat(digits)}4")
  even = List.filled_by(column_size, i => Number.fraction(2 * i, 3))
  odd = List.filled_by(column_size, i => Number.fraction(2 * i + 1, 3))
  check("a long absolute part", () => {
    pair_off(even, odd, Tolerance(over_a_third)) == all_paired(column_size, i => i)
  })

  twos = List.filled_by(column_size, i => Number.decimal(2, i))
  threes = List.filled_by(column_size, i => Number.decimal(3, i))
  check("a long relative part", () => {
    join_within(twos, threes, Tolerance(relative: over_a_third)) == pairs_by(column_size, i => i)
  })

  // Each of these is nearer to zero than the long number is, by too little for a key to show.
  third: i128 = 333_333_333_333_333_333_333_333_333_333_333_333
  others = List.filled_by(column_size, i => Number.decimal(-third + column_size - i, -36))
  zeros = List.filled(column_size, Number.integer(0))
  check("a long number that's always just too far", () => {
    found = pair_off(zeros, others + [over_a_third], Tolerance(Number.integer(1)))
    found.pairs == pairs_by(column_size, i => i) and found.unpaired_right == [column_size]
  })

  check("and just out of reach", () => {
    join_within([over_a_third], others, Tolerance(Number.decimal(2 * third - column_size, -36)))
      .is_empty()
  })
}

fn long_among_tiny() {
  size = 19_000
  ones = List.filled(size, Number.integer(1))
  tiny = List.filled_by(size, i => Number.parse("{"1".repeat(45)}e-{50 * (i + 2)}"))
  two = Tolerance(Number.integer(2))

  too_far = Number.parse("1.{"9".repeat(million)}")
  check_quick("a long number that's further than each tiny one", () => {
    pair_off(ones, tiny + [too_far], two)
      == Pairing { ..all_paired(size, i => i), unpaired_right: [size] }
  })

  halfway = Number.parse("1.{"9".repeat(million / 2)}")
  check_quick("and one that's nearer than half of them", () => {
    expected = all_paired(size, i => if i == 9999 { size } else { i - Int(i > 9999) })
    pair_off(ones, tiny + [halfway], two) == Pairing { ..expected, unpaired_right: [size - 1] }
  })
}

fn two_long_numbers() {
  size = 100_000
  two: i128 = 2_000_000_000_000_000_000_000_000_000_000_000_000
  left = List.filled_by(size, i => Number.decimal(two + i - size / 2, -36))
  right = List.filled(size, Number.integer(1))
    + List.filled(size, Number.integer(3))
    + [1, 3].map(n => Number.parse("{n}.{"0".repeat(digits)}"))
  check_quick("two long numbers that every row is about halfway between", () => {
    found = pair_off(left, right, Tolerance(Number.integer(2)))
    found.pairs == pairs_by(size, i => if i <= size / 2 { i } else { 2 * size - 1 - i })
      and found.unpaired_right.size == size + 2
      and found.unpaired_right[size..] == [2 * size, 2 * size + 1]
  })
}

fn main() {
  prices()
  all_match()
  long_numbers()
  long_among_tiny()
  two_long_numbers()
}
