// Integers of up to 128 bits are everyday numbers, even when their keys are all the same. Long
// arithmetic allocates, so the bytes that a call asks for show whether it did any.

import big { Integer }
import random { Rng }
import sim
import unlike { Number, Tolerance, join_within, pair_off }
import ./plain { Ratio, whole }
import ./samples { any_nat, between }
import ./tolerances { at_the_edge }

const size = 1000

fn bytes_to_reconcile(left: [Number], right: [Number], tolerance: Tolerance) -> Int {
  sim.bytes_allocated(() => {
    _ = (unlike.sorted_positions(left), unlike.without_duplicates(left))
    _ = (unlike.join(left, right), unlike.pair_off(left, right, tolerance))
  })
}

test "consecutive ids take about the memory to reconcile that small integers do" {
  costs = [0, each(125, 127)].map(twos => {
    first = Integer.from_int(1).shl(twos)
    columns = [7919, 104_729].map(step => {
      List.filled_by(size, i => Number.big_integer(first.add_int(step * i % size)))
    })

    bytes_to_reconcile(columns[0], columns[1], Tolerance())
  })

  expect costs[1] < 3 * costs[0]
}

// Makes it in one of the ways that an integer can arrive.
fn written(edit rng: Rng, n: Integer) -> Number {
  if rng.below(3) == 0 { return Number.parse(n.decimal()) }
  if rng.below(2) == 0 and n.to_i128() is some(short) { return Number.integer(short) }
  Number.big_integer(n)
}

// The first of some ids, which have 64 to 128 bits and either sign. They may be the very greatest,
// or cross from one leading word to the next.
fn any_first(edit rng: Rng, span: Int) -> Integer {
  bits = [128, between(edit rng, 64, 128)][rng.below(2)]
  last = match rng.below(3) {
    0 => any_nat(edit rng, bits).to_integer()
    1 => Integer.from_int(1).shl(bits).sub_int(1)
    else => Integer.from_int(1).shl(bits - 1).add_int(span / 2)
  }

  if rng.below(2) == 0 { last.sub_int(span) } else { last.neg() }
}

test "any two integers of 64 to 128 bits are compared rightly, with no memory" (seed: Int) {
  var rng = random.new(seed)
  span = 1 << rng.below(62)
  first = any_first(edit rng, span)
  (m, n) = (rng.below(span + 1), rng.below(span + 1))
  (a, b) = (written(edit rng, first.add_int(m)), written(edit rng, first.add_int(n)))
  expect a.compare(b) == (m - n).sign() and a == a
  expect sim.bytes_allocated(() => { _ = (a.compare(b), a == a) }) == 0
}

// Moving both columns by the same amount changes no order and no difference.
test "any ids are reconciled as their offsets are, and take about as much memory" (seed: Int) {
  var rng = random.new(seed)
  (step, count) = (1 + rng.below(1 << rng.below(50)), [3, 100, 1000][rng.below(3)])
  first = any_first(edit rng, step * count)
  offsets = List.filled_by(2, _ => List.filled_by(200, _ => step * rng.below(count)))
  small = offsets.map(column => column.map(n => Number.integer(n)))
  ids = offsets.map(column => column.map(n => written(edit rng, first.add_int(n))))
  tolerance = Tolerance(Number.fraction(step * rng.below(5), 2))

  expect unlike.sorted_positions(ids[0]) == unlike.sorted_positions(small[0])
  expect unlike.first_equals(ids[0]) == unlike.first_equals(small[0])
  expect unlike.join(ids[0], ids[1]) == unlike.join(small[0], small[1])
  expect join_within(ids[0], ids[1], tolerance) == join_within(small[0], small[1], tolerance)
  expect pair_off(ids[0], ids[1], tolerance) == pair_off(small[0], small[1], tolerance)
  expect bytes_to_reconcile(ids[0], ids[1], tolerance)
    < 3 * bytes_to_reconcile(small[0], small[1], tolerance)
}

test "ids that are close match just as plain fractions do, by either part" (seed: Int) {
  var rng = random.new(seed)
  first = any_first(edit rng, 1 << 61)
  apart = any_nat(edit rng, between(edit rng, 1, 66)).to_integer()
  (m, n) = (first, if rng.below(8) == 0 { first.neg() } else { first.sub(apart) })
  (x, y) = (plain.of_integer(m), plain.of_integer(n))
  drawn = at_the_edge(edit rng, x, y)
  (a, b) = (written(edit rng, m), written(edit rng, n))
  expect drawn.tolerance.matches(a, b) == drawn.allowance.matches(x, y)
}

test "the greatest id takes its place among other spellings, and the integers just beyond it" {
  limit = Integer.from_int(1).shl(128)
  numbers = [
    Number.big_integer(limit.add_int(1)),
    Number.parse("{limit}.0"),
    Number.big_integer(limit.sub_int(1)),
    Number.float(1.0.ldexp(128)),
    Number.big_integer(limit),
    Number.big_fraction(limit.mul_int(2).sub_int(2), Integer.from_int(2)),
  ]

  expect unlike.sorted_positions(numbers) == [2, 5, 1, 3, 4, 0]
  expect unlike.first_equals(numbers) == [0, 1, 2, 1, 1, 2]
  expect numbers.map(number => number.hash()) == [65, 64, 63, 64, 64, 63]
}

test "the two ends of an i128 are matched and subtracted exactly" {
  (least, most) = (Number.integer(i128.min_value()), Number.integer(i128.max_value()))
  apart = Integer.from_int(1).shl(128).sub_int(1)
  expect Tolerance(Number.big_integer(apart)).matches(least, most)
  expect not Tolerance(Number.big_integer(apart.sub_int(1))).matches(least, most)
  expect least.minus(most, 0) == :out_of_range
  expect least.minus(most, -20) == :rounded(-3_402_823_669_209_384_635)
}
