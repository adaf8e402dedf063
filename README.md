# unlike
Orders and hashes integers, binary floats, decimals and fractions by their true values. Converting them all to doubles makes 2^53 + 1 look like 2^53, and a tenth look like `0.1`. Here they stay apart, while 0.25, 25e-2 and 1/4 are equal and hash alike.

Add this folder to your program with `stet add DIR local/unlike`.

```stet
import local/unlike { Number }

fn main() {
  tenth = Number.decimal(1, -1)
  Console.print("{tenth == Number.fraction(2, 20)}")  // true
  Console.print("{tenth.compare(Number.float(0.1))}")  // -1, as that double is over a tenth
  Console.print("{tenth.hash() == Number.parse("0.100").hash()}")  // true

  match Number.integer(9_007_199_254_740_993).to_float() {
    :exact(x) => Console.print("exactly {x}")
    :rounded(x) => Console.print("about {x}")  // about 9007199254740992
    :out_of_range => Console.print("too large")
  }
}
```

demo/main.stet joins, deduplicates and sorts two columns. Build it with `stet build demo/main.stet -o tmp/demo`.

| Call | What it does |
|-|-|
| `Number.integer(n)`, `float(x)`, `decimal(coefficient, exponent)`, `fraction(n, d)` | Makes a number. Only a zero denominator fails. |
| `Number.fixed_point(amount)` | Makes one from a `Decimal(2)` or the like. |
| `Number.big_integer`, `big_decimal`, `big_fraction` | Makes one from `big.Integer`s of any size. |
| `Number.parse(text)`, `"{n}"` | Reads and writes `-12`, `12.50`, `1e-400`, `22/7`, `inf` and `nan`, with no rounding. |
| `a.compare(b)`, `a == b` | Compares values. `compare` gives -1, 0 or 1. |
| `n.hash()` | Gives the value's remainder modulo the prime 2^61 - 1, or the prime itself if there's none. |
| `n.to_float()`, `to_int(mode)`, `to_u64(mode)`, `to_decimal(places, mode)`, `to_fraction(max_denominator)` | Gives `:exact(value)`, `:rounded(value)` or `:out_of_range`. Each rounds to the nearest by default. `.if_exact()` keeps only an exact one. |
| `unlike.sort(edit numbers)`, `sorted_positions(numbers)` | Sorts, and keeps equal numbers in their order. |
| `unlike.without_duplicates(numbers)`, `first_equals(numbers)` | Keeps the first of each value, or says where it is. |
| `unlike.join(left, right)` | Lists the pairs of positions that hold equal values. |

Both zeros are zero. NaN equals itself, and comes after infinity. A Number can't be a Map's key: group by `first_equals`, which takes n log n comparisons at worst, even if someone has made the hashes collide.

## How it compares
Each step runs only if those before it can't tell.

| Step | Time |
|-|-|
| Each number carries two doubles that it lies between, so one test tries signs, bit lengths and the first 53 bits. | 2 ns |
| The shared power of ten is canceled, and bit lengths are tried at any size. Numbers of one word are then cross multiplied in 128 bits. | 23 ns |
| The leading words are multiplied, and rounded outward. | 41 ns |
| The whole numbers are cross multiplied. By now the exponents differ by no more than the digits and a double's range allow. | 120 ns and up |

Making an everyday number takes 6 to 10 ns. Hashing takes 5 ns, or 40 to 230 ns for a fraction. A million mixed numbers are sorted in about 60 ms, and deduplicated in about 90 ms. bench/main.stet gave these times, on one core of a Xeon.

## What's proved
- When the first step decides, it's right for any two numbers between those doubles, and it always decides if there's a gap between the two pairs. That a number is between its doubles is only tested.
- The shortcuts by bit lengths, single words and leading words never allocate.
- A product or a quotient of leading words is rounded outward.
- The last step compares the exact cross products, for the difference of exponents that it's given.
- The hash's reduction of a word, and its multiplication, are right modulo the prime.

The rest is only tested, which includes that `compare` as a whole is exact and transitive, that equal values hash alike, and that conversions report their losses. Comparisons, hashes, conversions, sorts and joins are checked against plain fractions of big integers (tests/plain.tests), on numbers that are drawn to be close or equal. Exponents at both ends of an Int have tests of their own, and test/large.stet runs numbers of 200,000 digits and columns whose hashes all collide. Overflows and indexes that aren't proved are checked at run time.
