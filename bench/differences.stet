// Times `minus` on a million pairs of each kind.

import random { Rng }
import unlike { Number }

const size = 1_000_000

// Each pair is made from a number below a billion, and one below a thousand.
fn time<E>(name: Str, places: Int, pair_of: fn(Int, Int) -> (Number, Number) fails E) {
  var rng = random.new(1), pairs = List<(Number, Number)>()
  for _ in 0..size {
    pairs.push(pair_of(rng.below(1_000_000_000), 1 + rng.below(999)))
  }

  start = Clock.monotonic()
  exact = pairs.count(((a, b)) => a.minus(b, places) is :exact(_))
  Console.print("{name}: {exact} exact in {(Clock.monotonic() - start).ms()} ms")
}

fn price(cents: Int) -> Number { Number.float(F64(cents) / 100.0) }

fn main() {
  time("cents", 2, (n, k) => (Number.decimal(n + k, -2), Number.decimal(n, -2)))
  time("doubles and cents", 2, (n, k) => (price(n + k), Number.decimal(n, -2)))
  time("doubles", 2, (n, k) => (price(n + k), price(n)))
  time("four places", 2, (n, k) => (Number.decimal(n + k, -4), Number.decimal(n, -4)))
  time("fractions and doubles", 2, (n, k) => (Number.fraction(n, k), price(n)))

  // Neither number is a whole count, but their difference is.
  time("four places, whole cents apart", 2, (n, k) => {
    (Number.decimal(100 * (n + k) + 37, -4), Number.decimal(100 * n + 37, -4))
  })

  time("thirds, whole numbers apart", 2, (n, k) => {
    (Number.fraction(3 * (n + k) + 1, 3), Number.fraction(3 * n + 1, 3))
  })

  // Neither number's count fits in a word.
  time("doubles and cents, at 18 places", 18, (n, k) => (price(n + k), Number.decimal(n, -2)))
}
