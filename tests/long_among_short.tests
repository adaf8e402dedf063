// Sorting and joining multiply out one long number only a few times.

import unlike { Number }
import ./costs { Meter }

const thirds = 4000

fn just_over_a_third() -> Number { Number.parse("0.{"3".repeat(2000)}4") }

test "a long decimal is sorted among many thirds without being multiplied out for each" {
  (long, third) = (just_over_a_third(), Number.fraction(1, 3))
  column = [long] + List.filled(thirds, third)
  meter = Meter(() => { _ = long.compare(third) })
  cost = meter.cost_of(() => { expect unlike.sorted_positions(column)[thirds] == 0 })

  expect cost < thirds / 10
}

test "a long decimal is joined with a sorted column without being multiplied out for each row" {
  long = just_over_a_third()
  threes: i128 = 333_333_333_333_333_333_333_333_333_333_333_333
  just_under = List.filled_by(2 * thirds, i => Number.decimal(threes - 2 * thirds + i, -36))
  few: List<Number> = [Number.integer(0), just_under[0], long]
  meter = Meter(() => { _ = long.compare(just_under[0]) })
  cost = meter.cost_of(() => {
    expect unlike.join(few, just_under) == [(1, 0)]
    expect unlike.join(just_under + [Number.integer(1)], few) == [(0, 1)]
  })

  expect cost < thirds / 10
}
