// One long number, in a column or a tolerance, is multiplied out only a few times.

import random
import unlike { Number, Tolerance, join_within, pair_off }
import ./costs { Meter }
import ./literals { with_threes }

const size = 1000

// A tenth, in units of 10^-36.
const step: i128 = 100_000_000_000_000_000_000_000_000_000_000_000

data Inputs { left: List<Number>, right: List<Number>, tolerance: Tolerance }

fn Inputs.pair(self) { _ = pair_off(@left, @right, @tolerance) }

// Lengthening the number changes no answer, so what that adds is the cost of multiplying it out.
// The join's arithmetic is all in lining up the columns, which pairing off does too.
fn expect_few_long_sums(inputs_with: fn(Int) -> Inputs) {
  (number, third) = (with_threes(1, 10_000), Number.fraction(4, 30 * step))
  meter = Meter(() => { _ = number.compare(third) })
  (shorter, longer) = (inputs_with(2000), inputs_with(10_000))
  expect meter.cost_of(() => longer.pair(), beyond: () => shorter.pair()) < size / 3
}

test "a long absolute part that every difference is a close call with" {
  left = List.filled_by(size, i => Number.fraction(2 * i, 3))
  right = List.filled_by(size, i => Number.fraction(2 * i + 1, 3))
  (last, pairs) = each(("3", 0), ("4", 2 * size - 1))
  inputs = Inputs { left, right, tolerance: Tolerance(Number.parse("0.{"3".repeat(2000)}{last}")) }
  expect join_within(left, right, inputs.tolerance).size == pairs
  expect_few_long_sums(places => {
    Inputs { ..inputs, tolerance: Tolerance(Number.parse("0.{"3".repeat(places)}{last}")) }
  })
}

test "a long relative part that every ratio is a close call with" {
  sign = each(1, -1)
  left = List.filled_by(size, i => Number.decimal(2 * sign, i - size / 2))
  right = List.filled_by(size, i => Number.decimal(3 * sign, i - size / 2))
  (last, pairs) = each(("3", 0), ("4", size))
  tolerance = Tolerance(relative: Number.parse("0.{"3".repeat(2000)}{last}"))
  expect join_within(left, right, tolerance).size == pairs
  expect_few_long_sums(places => {
    Inputs {
      left,
      right,
      tolerance: Tolerance(relative: Number.parse("0.{"3".repeat(places)}{last}")),
    }
  })
}

// There are three tight clusters, equally far apart, and the long number is at or beside one of
// them. So keys can't tell which of its neighbors is nearer, nor whether they match.
test "a long number in a column of close calls" (seed: Int) {
  var rng = random.new(seed)
  spread = [1, 3, size, 50 * size][rng.below(4)]
  var units = [List<i128>(), List<i128>()]
  for cluster in 1..=3 {
    for side in 0..2 {
      (count, width) = ([0, 1, size][rng.below(3)], [1, spread][rng.below(2)])
      units[side].append(List.filled_by(count, _ => cluster * step + rng.below(width)))
    }
  }

  long = (1 + rng.below(3)) * step + [-2 * spread, rng.below(spread), 2 * spread][rng.below(3)]
  short = units.map(side => side.map(n => Number.decimal(n, -36)))
  tolerance = match rng.below(3) {
    0 => Tolerance(Number.integer(1))
    1 => Tolerance(Number.decimal(step, -36))
    else => Tolerance(relative: Number.fraction(1, 2 + rng.below(2)))
  }

  is_on_left = rng.below(2) == 0
  expect_few_long_sums(places => {
    with_long = short[0] + [with_threes(long, places)]
    (left, right) = if is_on_left { (with_long, short[1]) } else { (short[1], with_long) }
    Inputs { left, right, tolerance }
  })
}

test "a long number that's just too far, each time that a repeated one looks for its nearest" {
  sign = each(1, -1)
  left = List.filled(size, Number.decimal(sign * 2 * step, -36))
  nearer = List.filled_by(size, i => Number.decimal(sign * (step + i), -36))
  tolerance = Tolerance(Number.integer(1))
  expect pair_off(left, nearer + [with_threes(sign * 3 * step, 2000)], tolerance).unpaired_right
    == [size]
  expect_few_long_sums(places => {
    Inputs { left, right: nearer + [with_threes(sign * 3 * step, places)], tolerance }
  })
}

// The number just under 2 that has so many nines, and then so many zeros.
fn under_two(nines: Int, zeros: Int) -> Number {
  Number.parse("1.{"9".repeat(nines)}{"0".repeat(zeros)}")
}

test "a long number that's a hair too far, beside ever tinier ones of 45 digits" {
  left = List.filled(size, Number.integer(1))
  tiny = List.filled_by(size, i => Number.parse("{"1".repeat(45)}e-{50 * (i + 2)}"))
  tolerance = Tolerance(Number.integer(2))
  expect pair_off(left, tiny + [under_two(52_000, 0)], tolerance).unpaired_right == [size]
  expect_few_long_sums(zeros => {
    Inputs { left, right: tiny + [under_two(52_000, zeros)], tolerance }
  })
}

// Each row is smaller than the last by a drawn number of places, and has a drawn number of digits.
// Only they keep the long number from a tie, whichever part it plays.
test "a long number beside rows of any length and any size" (seed: Int) {
  var rng = random.new(seed)
  (length, places) = ([1, 30, 45, 120, 400][rng.below(5)], [1, 20, 50][rng.below(3)])
  coefficient = "{["", "-"][rng.below(2)]}{"{1 + rng.below(9)}".repeat(length)}"
  nines = [1, places * size / 2, places * (size + 40)][rng.below(3)]
  (part, is_swapped) = (rng.below(3), rng.below(2) == 0)

  // A relative part is close to the ratios of neighbors, so there it's those that shrink.
  tiny = List.filled_by(size, i => {
    shrunk = if part == 2 { (i + 30) * (i + 31) / 2 } else { i + 30 }
    Number.parse("{coefficient}e-{length + places * shrunk}")
  })

  (ones, twos) = (List.filled(size, Number.integer(1)), List.filled(size, Number.integer(2)))
  three = Tolerance(Number.integer(3))
  expect_few_long_sums(zeros => {
    (left, right, tolerance) = match part {
      0 => (ones, tiny + [under_two(nines, zeros)], three)
      1 => (ones + [Number.parse("1.{"0".repeat(zeros)}")], tiny + twos, three)
      else => {
        share = Number.parse("0.{"9".repeat(nines)}{"0".repeat(zeros)}")
        (ones, tiny, Tolerance(relative: share))
      }
    }

    if is_swapped {
      Inputs { left: right, right: left, tolerance }
    } else {
      Inputs { left, right, tolerance }
    }
  })
}

test "two long numbers that every row is about halfway between" {
  left = List.filled_by(size, i => Number.decimal(20 * step + i - size / 2, -36))
  ends = List.filled(size, Number.integer(1)) + List.filled(size, Number.integer(3))
  expect_few_long_sums(zeros => {
    long = [1, 3].map(n => Number.parse("{n}.{"0".repeat(zeros)}"))
    Inputs { left, right: ends + long, tolerance: Tolerance(Number.integer(2)) }
  })
}

// So many tenths, and then so many zeros.
fn padded(tenths: Int, zeros: Int) -> Number {
  Number.parse("{tenths}{"0".repeat(zeros)}e-{zeros + 1}")
}

// Three points are a tenth apart, and the middle one is in a column of its own. One point has a
// tight cluster of rows, and each of the others has a repeated value, which may be written long.
data Points { first: Int, cluster: Int, rows: List<Number>, is_swapped: Bool }

fn any_points(edit rng: random.Rng) -> Points {
  (first, cluster, is_shrinking) = (rng.below(4) - 2, rng.below(3), rng.below(2) == 0)
  rows = List.filled_by(size, i => if first + cluster == 0 and is_shrinking {
    Number.decimal([step, -step][i % 2] + 1, -70 - 50 * i)
  } else {
    Number.decimal((first + cluster) * step + i - size / 2, -36)
  })

  Points { first, cluster, rows, is_swapped: rng.below(2) == 0 }
}

// `zeros` says how long each point is written, and then the tolerance.
fn Points.inputs(self, zeros: [Int]) -> Inputs {
  at = List.filled_by(3, k => if k == @cluster {
    copy @rows
  } else {
    List.filled(size, padded(@first + k, 0)) + [padded(@first + k, zeros[k])]
  })

  (left, right) = if @is_swapped { (at[1], at[0] + at[2]) } else { (at[0] + at[2], at[1]) }
  Inputs { left, right, tolerance: Tolerance(padded(2, zeros[3])) }
}

test "a few long numbers, of like or unlike lengths, in a column of close calls" (seed: Int) {
  var rng = random.new(seed)
  points = any_points(edit rng)
  percents = List.filled_by(4, _ => [0, 5, 30, 100, 100, 200][rng.below(6)])
  expect_few_long_sums(zeros => points.inputs(percents.map(percent => zeros * percent / 100)))

  answers = [0, 20].map(factor => {
    Inputs { left, right, tolerance } = points.inputs(percents.map(percent => factor * percent))
    pair_off(left, right, tolerance)
  })

  expect answers[0] == answers[1]
}
