// Reconciles two unsorted columns of 3 million numbers, which is the load that the package is tuned
// on. The answers go to standard output, so that two builds can be compared, and the times to
// standard error.
//
// Duplicates are removed and the columns joined once they're sorted, or with `unsorted`, before.

import random { Rng }
import unlike { Number }

const column_size = 3_000_000
const value_count = 1_500_000

// The rows arrive in batches, as from a file, and drawing them isn't timed.
const batch_size = 10_000

type Cell = integer(Int) | float(F64) | decimal(i128, Int) | fraction(Int, Int) | text(Text)

// Draws one of the values, in one of the types that it comes in.
fn any_cell(edit rng: Rng) -> Cell {
  var value = random.new(rng.below(value_count))
  match value.below(10) {
    0 | 1 => {
      id = 1_700_000_000_000_000_000 + value.below(1_000_000_000_000_000)
      if rng.below(4) == 0 { :float(F64(id)) } else { :integer(id) }
    }
    2 => {
      whole = 1 + value.below(1_000_000)
      part = 1 + value.below(whole)
      match rng.below(3) {
        0 => :fraction(part, whole)
        1 => :float(F64(part) / F64(whole))
        else => :decimal(part * 1_000_000_000_000 / whole, -12)
      }
    }
    else => {
      cents = value.below(200_000_001) - 100_000_000
      if rng.below(10) == 0 { return :decimal(i128(cents) * 10_000_000_000_000_000, -18) }
      match rng.below(4) {
        0 => :decimal(cents, -2)
        1 => :decimal(cents * 10_000, -6)
        2 => :float(F64(cents) / 100.0)
        else => :fraction(cents, 100)
      }
    }
  }
}

fn number_in(cell: Cell) -> Number {
  match cell {
    :integer(n) => Number.integer(n)
    :float(x) => Number.float(x)
    :decimal(coefficient, exponent) => Number.decimal(coefficient, exponent)
    :fraction(n, d) => Number.fraction(n, d) catch _ { panic("no denominator here is zero") }
    :text(text) => Number.parse(text) catch _ { panic("the package wrote this text") }
  }
}

type Stopwatch { spent: Map<Text, Duration> = Map() }

fn Stopwatch.time<T: Owned>(edit self, step: Str, work: fn() -> T) -> T {
  start = Clock.monotonic()
  answer = work()
  @spent.get_or_insert(step, 0s) += Clock.monotonic() - start
  answer
}

fn Stopwatch.report(self) {
  var total = 0s
  for step, spent in @spent {
    Log.line("{step}: {spent.ms()} ms")
    total += spent
  }

  Log.line("total: {total.ms()} ms")
}

fn make_column(edit watch: Stopwatch, seed: Int) -> List<Number> {
  var rng = random.new(-seed), column = List<Number>()
  column.reserve(column_size)
  while column.size < column_size {
    cells = List.filled_by(batch_size, _ => {
      cell = any_cell(edit rng)
      if rng.below(4) == 0 { Cell.text("{number_in(cell)}") } else { cell }
    })

    watch.time("make", () => {
      for cell in cells { column.push(number_in(cell)) }
    })
  }

  column
}

// A checksum that depends on the order of what's added to it.
fn mixed(sum: u64, word: u64) -> u64 { (sum ^ word) *% 0x9e37_79b9_7f4a_7c15 +% 1 }

fn hash_all(column: [Number]) -> u64 {
  var sum: u64 = 0
  for number in column { sum = mixed(sum, number.hash()) }
  sum
}

fn count_rises(column: [Number]) -> Int {
  var rises = 0
  for i in 1..column.size { rises += Int(column[i - 1].compare(column[i]) < 0) }
  rises
}

data Tally { sum: u64 = 0, rounded: Int = 0, out_of_range: Int = 0 }

fn to_doubles(column: [Number]) -> Tally {
  var tally = Tally {}
  for number in column {
    match number.to_float() {
      :exact(x) => tally.sum +%= x.bits()
      :rounded(x) => (tally.sum, tally.rounded) = (tally.sum +% x.bits(), tally.rounded + 1)
      :out_of_range => tally.out_of_range += 1
    }
  }

  tally
}

fn to_cents(column: [Number]) -> Tally {
  var tally = Tally {}
  for number in column {
    match number.to_decimal(2) {
      :exact(n) => tally.sum +%= u64.wrap(n)
      :rounded(n) => (tally.sum, tally.rounded) = (tally.sum +% u64.wrap(n), tally.rounded + 1)
      :out_of_range => tally.out_of_range += 1
    }
  }

  tally
}

// Writes a page at a time, as to a file, and returns a checksum of the pages.
fn write_all(column: [Number]) -> u64 {
  var sum: u64 = 0, page = ""
  for numbers in column.chunks(2000) {
    page.clear()
    for number in numbers { page.add("{number}\n") }
    page.add("       ")
    for at in 0..page.size - 7 by 8 { sum = mixed(sum, page.bytes.load_le64(at)) }
  }

  sum
}

// Returns the distinct numbers on the left.
fn reconcile(edit watch: Stopwatch, left: [Number], right: [Number]) -> List<Number> {
  on_right = watch.time("remove duplicates", () => unlike.without_duplicates(right).size)
  pairs = watch.time("join", () => unlike.join(left, right))
  var sum: u64 = 0
  for (i, j) in pairs { sum = mixed(mixed(sum, u64(i)), u64(j)) }
  distinct = watch.time("remove duplicates", () => unlike.without_duplicates(left))
  Console.print("distinct: {distinct.size} and {on_right}, pairs: {pairs.size} {sum}")
  distinct
}

fn main() {
  is_sorted_first = not Env.args().any(arg => arg == "unsorted")
  var watch = Stopwatch {}
  var left = make_column(edit watch, 1), right = make_column(edit watch, 2)
  Console.print("hashes: {watch.time("hash", () => (hash_all(left), hash_all(right)))}")

  var distinct = List<Number>()
  if not is_sorted_first { distinct = reconcile(edit watch, left, right) }
  watch.time("sort", () => unlike.sort(edit left))
  watch.time("sort", () => unlike.sort(edit right))
  if is_sorted_first { distinct = reconcile(edit watch, left, right) }

  Console.print("rises: {watch.time("compare", () => count_rises(left))}")
  Console.print("doubles: {watch.time("to doubles", () => to_doubles(left))}")
  Console.print("cents: {watch.time("to cents", () => to_cents(left))}")
  Console.print("text: {watch.time("write", () => write_all(distinct))}")
  watch.report()
}
