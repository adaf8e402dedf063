// An enormous exponent never causes an enormous allocation.

import big { Integer }
import sim
import unlike { Number, Tolerance }

// Multiplying out the smallest of these would take 400 KB.
const enormous: List<Int> = [
  1_000_000,
  -1_000_000,
  1 << 40,
  -1 << 40,
  Int.max_value(),
  Int.min_value(),
]

fn spellings(exponent: Int) -> List<Number> {
  long = Integer.from_int(10).pow(60)
  [
    Number.decimal(7, exponent),
    Number.decimal(i128.min_value(), exponent),
    Number.big_decimal(long, exponent),
    Number.big_decimal(long.add_int(1), exponent),
    Number.big_decimal(long.mul_int(10), exponent - exponent.sign()),
    Number.parse("1e{exponent}") catch _ { panic("it's a decimal") },
  ]
}

fn expect_little_memory(work: fn()) { expect sim.bytes_allocated(work) < 4000 }

test "making and converting a number takes little memory, whatever its exponent" {
  exponent = each(enormous)
  expect_little_memory(() => { _ = spellings(exponent) })
  for number in spellings(exponent) {
    expect_little_memory(() => {
      _ = (number.hash(), number.to_float(), number.to_int(), number.to_u64())
      _ = (number.to_fraction(), "{number}")
    })

    for places in enormous {
      expect_little_memory(() => { _ = number.to_decimal(places) })
    }
  }
}

test "counting an everyday number in enormous or tiny units takes little memory" {
  number =
    each(Number.integer(3), Number.float(0.1), Number.decimal(125, -2), Number.fraction(1, 3))
  for places in enormous {
    expect_little_memory(() => { _ = number.to_decimal(places) })
  }
}

test "comparing enormous exponents takes little memory, even where the keys are the same" {
  others = spellings(each(enormous)) + [Number.float(5e-324), Number.float(F64.max_value())]
  for a in spellings(each(enormous)) {
    for b in others {
      expect_little_memory(() => { _ = a.compare(b) })
    }
  }
}

test "matching takes little memory, with an enormous exponent in a number or the tolerance" {
  (limit, exponent) = (each(enormous), each(enormous))
  tolerance = Tolerance(Number.decimal(7, limit), Number.decimal(7, min(limit, -1)))
  for a in spellings(exponent) {
    for b in spellings(limit) + [Number.float(5e-324), Number.integer(-1)] {
      expect_little_memory(() => { _ = tolerance.matches(a, b) })
    }
  }
}

test "subtracting takes little memory, with an enormous exponent in a number or the places" {
  (first, second) = (each(enormous), each(enormous))
  for a in spellings(first) {
    for b in spellings(second) + [Number.float(5e-324), Number.fraction(-1, 3)] {
      // The last one brings the first number's digits to the point.
      for places in enormous + [0, -1 - first] {
        expect_little_memory(() => { _ = a.minus(b, places) })
      }
    }
  }
}

test "joining and pairing off take little memory, whatever the exponents" {
  column = enormous.flat_map(exponent => spellings(exponent)) + [Number.integer(0)]
  others =
    enormous.flat_map(exponent => [Number.decimal(3, exponent), Number.decimal(-3, exponent)])
  long = Number.big_decimal(Integer.from_int(7).pow(1000), each(enormous))
  tolerance = Tolerance(long, Number.decimal(7, Int.min_value()))
  bytes = sim.bytes_allocated(() => {
    _ = unlike.join_within(column + [long], others, tolerance)
    _ = unlike.pair_off(column + [long], others, tolerance)
  })

  expect bytes < 400_000
}
