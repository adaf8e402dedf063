// Times the join within a tolerance, and pairing off, on two columns of a million numbers.

import random
import unlike { Number, Tolerance }

const size = 1_000_000

fn time(
  name: Str,
  left: [Number],
  right: [Number],
  tolerance: Tolerance,
  lists_pairs: Bool = true,
) {
  start = Clock.monotonic()
  paired = unlike.pair_off(left, right, tolerance).pairs.size
  middle = Clock.monotonic()
  Console.print("{name}: {paired} paired off in {(middle - start).ms()} ms")
  if not lists_pairs { return }
  joined = unlike.join_within(left, right, tolerance).size
  Console.print("{name}: {joined} joined in {(Clock.monotonic() - middle).ms()} ms")
}

fn shuffled(seed: Int, number_at: fn(Int) -> Number) -> List<Number> {
  var rng = random.new(seed), column = List.filled_by(size, i => number_at(i))
  rng.shuffle(edit column)
  column
}

fn main() {
  doubles = shuffled(1, i => Number.float(F64(i + 1) / 100.0))
  decimals = shuffled(2, i => Number.decimal(i + 1, -2))
  time("prices, 1e-9", doubles, decimals, Tolerance(Number.decimal(1, -9)))
  time("prices, 1e-15 of each", doubles, decimals, Tolerance(relative: Number.decimal(1, -15)))
  time("prices, a cent", doubles, decimals, Tolerance(Number.decimal(1, -2)))
  time("prices, all match", doubles, decimals, Tolerance(Number.integer(size)), false)

  // Every difference ties with the tolerance, and with the next difference.
  even = shuffled(3, i => Number.decimal(2 * i, -2))
  odd = shuffled(4, i => Number.decimal(2 * i + 1, -2))
  time("cents, all ties", even, odd, Tolerance(Number.decimal(1, -2), Number.decimal(1, -9)))

  var rng = random.new(5)
  readings = List.filled_by(size, _ => Number.float(rng.float()))
  ratios = List.filled_by(size, _ => Number.fraction(rng.below(size), size + rng.below(size)))
  time("random, all match", readings, ratios, Tolerance(Number.integer(1)), false)
}
