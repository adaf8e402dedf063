# unlike
Orders and hashes integers, binary floats, decimals and fractions by their true values. Converting them all to doubles makes 2^53 + 1 look like 2^53, and a tenth look like `0.1`. Here they stay apart, while 0.25, 25e-2 and 1/4 are equal and hash alike.

Add this folder to your program with `stet add DIR local/unlike`.

```stet
import local/unlike { Number }

fn main() {
  tenth = Number.decimal(1, -1)
  Console.print("{tenth == Number.fraction(2, 20)}")  // true
  Console.print("{tenth.compare(Number.float(0.1))}")  // -1, as that double is over a tenth
  Console.print("{tenth.hash() == Number.parse("0.100").hash()}")  // true

  match Number.integer(9_007_199_254_740_993).to_float() {
    :exact(x) => Console.print("exactly {x}")
    :rounded(x) => Console.print("about {x}")  // about 9007199254740992
    :out_of_range => Console.print("too large")
  }
}
```

demo/main.stet joins, deduplicates and sorts two columns. Build it with `stet build demo/main.stet -o tmp/demo`.

| Call | What it does |
|-|-|
| `Number.integer(n)`, `float(x)`, `decimal(coefficient, exponent)`, `fraction(n, d)` | Makes a number. Only a zero denominator fails. |
| `Number.fixed_point(amount)` | Makes one from a `Decimal(2)` or the like. |
| `Number.big_integer`, `big_decimal`, `big_fraction` | Makes one from `big.Integer`s of any size. |
| `Number.parse(text)`, `"{n}"` | Reads and writes `-12`, `12.50`, `1e-400`, `22/7`, `inf` and `nan`, with no rounding. |
| `a.compare(b)`, `a == b` | Compares values. `compare` gives -1, 0 or 1. |
| `n.hash()` | Gives the value's remainder modulo the prime 2^61 - 1, or the prime itself if there's none. |
| `n.to_float()`, `to_int(mode)`, `to_u64(mode)`, `to_decimal(places, mode)`, `to_fraction(max_denominator)` | Gives `:exact(value)`, `:rounded(value)` or `:out_of_range`. Each rounds to the nearest by default. `.if_exact()` keeps only an exact one. |
| `unlike.sort(edit numbers)`, `sorted_positions(numbers)` | Sorts, and keeps equal numbers in their order. |
| `unlike.without_duplicates(numbers)`, `first_equals(numbers)` | Keeps the first of each value, or says where it is. |
| `unlike.join(left, right)` | Lists the pairs of positions that hold equal values. |

Both zeros are zero. NaN equals itself, and comes after infinity. A Number can't be a Map's key: group by `first_equals`, which takes n log n comparisons at worst. The calls on lists use all cores for a long column, and give the same answers on any number of them.

## How it works
A Number is 16 bytes: a *key*, which has its sign, its bit length and its first 85 bits, and a *form*, which says how it was written. That's enough to get an everyday number back exactly. Only a longer one allocates.

Each step of a comparison runs only if those before it can't tell.
1. The keys are compared. If they're the same, the forms usually show that the numbers are equal.
2. The shared power of ten is canceled, and bit lengths are tried at any size. Numbers of one word are then cross multiplied in 128 bits.
3. The leading words are multiplied, and rounded outward.
4. The whole numbers are cross multiplied. By now the exponents differ by no more than the digits and a double's range allow.

To sort, group or join a long column, it's dealt into buckets by value, and each bucket is sorted in one core's cache. Columns that are already sorted are grouped and joined by merging.

## Speed
bench/reconcile.stet reconciles two mixed columns of 3 million numbers in about a second and 200 MB, on four cores of a Xeon. Nearly all of that memory is the columns and the answers. bench/main.stet times single calls and tiny lists.

| Step | Time |
|-|-|
| Making both columns, a quarter by parsing | 290 ms |
| Hashing both | 120 ms |
| Sorting both | 130 ms |
| Removing duplicates from both | 85 ms if they're sorted, and 155 ms if not |
| Joining them | 60 ms if they're sorted, and 175 ms if not |
| Comparing each number of one with the next | 30 ms |
| Converting one to doubles, and to cents | 25 ms, and 55 ms |
| Writing its 1.8 million distinct values | 135 ms |

## What's proved
- When two keys alone decide, they're right for any two numbers that they may stand for, and different keys always decide. That a number gets the right key, and that forms can show two numbers to be equal, is only tested.
- The shortcuts by bit lengths, single words and leading words never allocate.
- A product or a quotient of leading words is rounded outward.
- The last step compares the exact cross products, for the difference of exponents that it's given.
- The hash's reduction of a word, its multiplication and its change of sign are right modulo the prime.

The rest is only tested, which includes that `compare` as a whole is exact and transitive, that equal values hash alike, and that conversions report their losses. Comparisons, hashes, conversions, sorts and joins are checked against plain fractions of big integers (tests/plain.tests), on numbers that are drawn to be close or equal. lists.tests does so with tiny buckets, so that short columns take the paths of long ones. Exponents at both ends of an Int have tests of their own, and test/large.stet runs numbers of 200,000 digits, columns whose hashes or keys are all the same, and a long mixed column on several threads. Overflows and indexes that aren't proved are checked at run time.
