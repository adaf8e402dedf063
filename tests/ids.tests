// Integers of up to 128 bits are everyday numbers, even when their keys are all the same. Long
// arithmetic allocates, so the bytes that a call asks for show whether it did any.

import big { Integer }
import sim
import unlike { Number, Tolerance }

const size = 1000

fn bytes_to_reconcile(left: [Number], right: [Number], tolerance: Tolerance) -> Int {
  sim.bytes_allocated(() => {
    _ = (unlike.sorted_positions(left), unlike.without_duplicates(left))
    _ = (unlike.join(left, right), unlike.pair_off(left, right, tolerance))
  })
}

test "consecutive ids take about the memory to reconcile that small integers do" {
  costs = [0, each(125, 127)].map(twos => {
    first = Integer.from_int(1).shl(twos)
    columns = [7919, 104_729].map(step => {
      List.filled_by(size, i => Number.big_integer(first.add_int(step * i % size)))
    })

    bytes_to_reconcile(columns[0], columns[1], Tolerance())
  })

  expect costs[1] < 3 * costs[0]
}
