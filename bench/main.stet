// Times each operation on everyday numbers, and on close calls.

import big { Integer }
import random { Rng }
import unlike { Number }
import extra/timing

const batch = 4096
const column_size = 1_000_000

// An id, a measurement, a price or a share.
fn everyday(edit rng: Rng) -> Number {
  n = rng.below(2_000_000) - 1_000_000
  match rng.below(4) {
    0 => Number.integer(n)
    1 => Number.float(F64(n) * rng.float())
    2 => Number.decimal(n, -rng.below(7))
    else => fraction(n, 1 + rng.below(1000))
  }
}

fn fraction(numerator: Int, denominator: Int) -> Number {
  Number.fraction(numerator, denominator) catch _ { panic("no denominator here is zero") }
}

// A number as it was compared before this package: by cross multiplying big integers.
fn plain_compare(a: (Integer, Integer), b: (Integer, Integer)) -> Int {
  a.0.mul(b.1).compare(b.0.mul(a.1))
}

fn plain_form(number: Number) -> (Integer, Integer) {
  (:exact(f) | :rounded(f)) = number.to_fraction() else panic("it's in range")
  (Integer.from_int(f.numerator), Integer.from_int(f.denominator))
}

fn time_calls(edit rng: Rng) {
  words = List.filled_by(batch, _ => 1 + rng.below(1 << 40))
  mixed = List.filled_by(batch, _ => (everyday(edit rng), everyday(edit rng)))

  ints = timing.inputs(words)
  pairs = timing.inputs(mixed)
  plain_pairs = timing.inputs(mixed.map(((a, b)) => (plain_form(a), plain_form(b))))
  equal = timing.inputs(words.map(n => (Number.decimal(n, -2), fraction(n, 100))))
  far_out =
    timing.inputs(words.map(n => (Number.decimal(n, 900), Number.decimal(i128(n) << 70, 879))))
  long_equal = timing.inputs(
    words.map(n => (Number.decimal(n, -2), Number.decimal(i128(n) * Int(10).pow(18), -20)))
  )
  floats = timing.inputs(words.map(n => Number.float(F64(n) / 7.0)))
  prices = timing.inputs(words.map(n => Number.decimal(n, -2)))
  shares = timing.inputs(words.map(n => fraction(n, 1 + n % 1000)))
  ratios = timing.inputs(words.map(n => fraction(7, n * 8_000_001)))
  texts = timing.inputs(words.map(n => "{Number.decimal(n, -2)}"))
  fives = timing.inputs(List.filled_by(256, _ => List.filled_by(5, _ => everyday(edit rng))))
  long_texts = timing.inputs(words.map(n => "{n}{n}{n}{n}e-400"))

  report = timing.run(timing.Options { time_per_case: 200ms }, (edit bench) => {
    bench.time("make an integer", ints, n => Number.integer(n))
    bench.time("make a float", ints, n => Number.float(F64(n)))
    bench.time("make a decimal", ints, n => Number.decimal(n, -2))
    bench.time("make a fraction", ints, n => fraction(n, 97))
    bench.time("parse a decimal", texts, text => Number.parse(text) catch _ { panic("it's valid") })
    bench.time("compare mixed types", pairs, ((a, b)) => a.compare(b))
    bench.time("  the same by big integers", plain_pairs, ((a, b)) => plain_compare(a, b))
    bench.time("compare a decimal and its fraction", equal, ((a, b)) => a.compare(b))
    bench.time("compare by leading words", far_out, ((a, b)) => a.compare(b))
    bench.time("compare by long products", long_equal, ((a, b)) => a.compare(b))
    bench.time("hash a float", floats, n => n.hash())
    bench.time("hash a decimal", prices, n => n.hash())
    bench.time("hash a small fraction", shares, n => n.hash())
    bench.time("hash a 63-bit fraction", ratios, n => n.hash())
    bench.time("decimal to float", prices, n => n.to_float())
    bench.time("float to decimal", floats, n => n.to_decimal(2))
    bench.time("decimal to fraction", prices, n => n.to_fraction())
    bench.time("write a decimal", prices, n => "{n}")
    bench.time("parse 50 digits", long_texts, text => Number.parse(text) catch _ {
      panic("it's valid")
    })

    bench.time("sort five", fives, five => unlike.sorted_positions(five))
    bench.time("remove duplicates from five", fives, five => unlike.without_duplicates(five))
    bench.time("join five with five", fives, five => unlike.join(five, five))
  })

  Console.print(report.text())
}

fn time_once(name: Str, work: fn() -> Int) {
  start = Clock.monotonic()
  count = work()
  Console.print("{name}: {count.with_commas()} results in {(Clock.monotonic() - start).ms()} ms")
}

fn main() {
  var rng = random.new(1)
  time_calls(edit rng)

  left = List.filled_by(column_size, _ => everyday(edit rng))
  right = List.filled_by(column_size, _ => everyday(edit rng))
  time_once("sort a million", () => unlike.sorted_positions(left).size)
  time_once("remove duplicates from a million", () => unlike.without_duplicates(left).size)
  time_once("join two of a million", () => unlike.join(left, right).size)
}
