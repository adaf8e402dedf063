// A close call with a long number multiplies out all of its digits. That allocates, so the bytes
// that a call asks for show how much of that work it did, the same on every machine.

import sim
import unlike { Number }

const thirds = 4000

fn just_over_a_third() -> Number { Number.parse("0.{"3".repeat(2000)}4") }

// How many comparisons of the two would allocate as much as the work does.
fn cost_in_comparisons(a: Number, b: Number, work: fn()) -> Int {
  sim.bytes_allocated(work) / sim.bytes_allocated(() => { _ = a.compare(b) })
}

test "a long decimal is sorted among many thirds without being multiplied out for each" {
  (long, third) = (just_over_a_third(), Number.fraction(1, 3))
  column = [long] + List.filled(thirds, third)
  cost =
    cost_in_comparisons(long, third, () => { expect unlike.sorted_positions(column)[thirds] == 0 })

  expect cost < thirds / 10
}

test "nor is it for each value of a sorted column that it's joined with, on either side" {
  long = just_over_a_third()
  threes: i128 = 333_333_333_333_333_333_333_333_333_333_333_333
  just_under = List.filled_by(2 * thirds, i => Number.decimal(threes - 2 * thirds + i, -36))
  few: List<Number> = [Number.integer(0), just_under[0], long]
  cost = cost_in_comparisons(long, just_under[0], () => {
    expect unlike.join(few, just_under) == [(1, 0)]
    expect unlike.join(just_under + [Number.integer(1)], few) == [(0, 1)]
  })

  expect cost < thirds / 10
}
