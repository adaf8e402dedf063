// Runs columns of a million consecutive 128-bit ids, which all have the same key.

import big { Integer }
import unlike { Number, Pairing, Tolerance }
import ./checks { check, check_quick }

const million = 1_000_000

fn ids(twos: Size, offset_at: fn(Int) -> Int) -> List<Number> {
  first = Integer.from_int(1).shl(twos)
  List.filled_by(million, i => Number.big_integer(first.add_int(offset_at(i))))
}

// Where each remainder is, in the column that has this step.
fn positions_of(step: Int) -> List<Size> {
  var positions = List<Size>.filled(million, 0)
  for i in 0..million { positions[step * i % million] = i }
  positions
}

fn reconcile(twos: Size) {
  (left, right) = (ids(twos, i => 7919 * i % million), ids(twos, i => 104_729 * i % million))
  on_right = positions_of(104_729)
  pairs = List.filled_by(million, i => (Size(i), on_right[7919 * i % million]))
  check("the first pairs", () => pairs[..3] == [(0, 0), (1, 327_111), (2, 654_222)])
  check("the last pair", () => pairs[million - 1] == (999_999, 672_889))

  var sorted = copy left
  ascending = positions_of(7919).map(at => left[at])
  check_quick("sorting", () => {
    unlike.sort(edit sorted)
    sorted == ascending
  })

  check_quick("removing duplicates", () => unlike.without_duplicates(left) == left)
  check_quick("joining", () => unlike.join(left, right) == pairs)

  (exactly, all_paired) = (Tolerance(), Pairing { pairs, unpaired_left: [], unpaired_right: [] })
  check_quick("pairing off", () => unlike.pair_off(left, right, exactly) == all_paired)
}

// Every difference ties with the tolerance, and with the next difference.
fn neighbors() {
  (even, odd) = (ids(127, i => 2 * (7919 * i % million)), ids(127, i => 2 * i + 1))
  one = Tolerance(Number.integer(1))
  pairs = List.filled_by(million, i => (Size(i), Size(7919 * i % million)))
  check_quick("pairing off neighbors", () => unlike.pair_off(even, odd, one).pairs == pairs)
}

fn main() {
  reconcile(125)
  reconcile(127)
  neighbors()
}
