# unlike
This package compares, sorts and joins integers, doubles, decimals and fractions by their true values. It's for data that comes from several sources, each with its own types.

Converting everything to doubles makes different values look equal, such as 2^53 and 2^53 + 1, or a tenth and the double `0.1`. Here those stay apart, while 0.25, 25e-2 and 1/4 are equal and hash alike.

To use it, add this folder to your program with `stet add DIR local/unlike`.

## Sorting, removing duplicates and joining
Make a `Number` of each value, in whatever type it came. A column is a list of them.

```stet
import local/unlike { Number }

fn main() {
  sensor = [0.25, 0.1, 9_007_199_254_740_992.0].map(x => Number.float(x))
  ledger: List<Number> = [
    Number.integer(9_007_199_254_740_993),
    Number.fraction(1, 4),
    Number.decimal(10, -2),
    Number.parse("0.250"),
    Number.parse("-1e400"),
  ]

  // Equal numbers keep their order, and each is still written as it came.
  var sorted = copy ledger
  unlike.sort(edit sorted)
  Console.print("{sorted}")  // [-1e400, 0.10, 1/4, 0.250, 9007199254740993]

  distinct = unlike.without_duplicates(ledger)
  Console.print("{distinct}")  // [9007199254740993, 1/4, 0.10, -1e400]

  // A join lists positions. Only the quarter is in both columns, as no double is exactly a tenth.
  Console.print("{unlike.join(sensor, ledger)}")  // [(0, 1), (0, 3)]
}
```

Both zeros are zero. NaN equals itself, and comes after infinity. A Number can't be a Map's key, so group by `first_equals`, which takes n log n comparisons at worst.

## Reconciling within a tolerance
Two finite numbers *match* when their difference is at most a tolerance's absolute part, or at most its relative part times the larger of their sizes. The parts aren't added together, and nothing is rounded. An infinity matches only itself, and NaN only NaN.

```stet
import local/unlike { Number, Tolerance }

fn main() {
  invoices = [Number.float(19.99), Number.integer(5), Number.integer(7)]
  payments = ["19.98", "19.99", "4.99", "8"].map(text => Number.parse(text))
  a_cent = Tolerance(absolute: Number.decimal(1, -2))

  candidates = unlike.join_within(invoices, payments, a_cent)
  Console.print("{candidates}")  // [(0, 0), (0, 1), (1, 2)]

  // One payment may settle only one invoice.
  settled = unlike.pair_off(invoices, payments, a_cent)
  Console.print("{settled.pairs}")  // [(0, 1), (1, 2)]
  Console.print("{settled.unpaired_left} {settled.unpaired_right}")  // [2] [0, 3]

  // The double 19.99 is a little under 19.99.
  cents_owed = settled.pairs.map(((i, j)) => invoices[i].minus(payments[j], 2))
  Console.print("{cents_owed}")  // [rounded(0), exact(1)]
}
```

`pair_off` takes the free matching pair with the smallest difference, until none is left, even where another choice would make more pairs. A tie goes to the smaller left number, then the smaller right number, then the earlier left position, and then the earlier right.

Matching isn't transitive: within 1, both 4 and 6 match 5. It goes by a double's true value too, so the double 19.99 isn't within a cent of 20.00.

Report a discrepancy with `minus`, since converting each number to cents first would round twice. Equal numbers differ by exactly zero, even two NaNs or two infinities of one sign. Any other difference with an infinity or NaN is out of range.

## The calls
| Call | What it does |
|-|-|
| `Number.integer(n)`, `float(x)`, `decimal(coefficient, exponent)`, `fraction(n, d)` | Makes a number. Only a zero denominator fails. |
| `Number.fixed_point(amount)` | Makes one from a `Decimal(2)` or the like. |
| `Number.big_integer`, `big_decimal`, `big_fraction` | Makes one from `big.Integer`s of any size. |
| `Number.parse(text)`, `"{n}"` | Reads and writes `-12`, `12.50`, `1e-400`, `22/7`, `inf` and `nan`, with no rounding. So "0.1" is exactly a tenth, and a float is written with all of its digits. |
| `a.compare(b)`, `a == b` | Compares values. `compare` gives -1, 0 or 1. |
| `n.hash()` | Gives the value's remainder modulo the prime 2^61 - 1, or the prime itself if there's none. It's for your own tables. The calls on lists go by the order, and agree with it. |
| `n.to_float()`, `to_int(mode)`, `to_u64(mode)`, `to_decimal(places, mode)`, `to_fraction(max_denominator)` | Gives `:exact(value)`, `:rounded(value)` or `:out_of_range`. Each rounds to the nearest by default. `.if_exact()` keeps only an exact one. |
| `a.minus(b, places, mode)` | Counts a - b in units of 10^-places, and answers as `to_decimal` does. Only the count has to fit in an Int. |
| `unlike.sort(edit numbers)`, `sorted_positions(numbers)` | Sorts, and keeps equal numbers in their order. |
| `unlike.without_duplicates(numbers)`, `first_equals(numbers)` | Keeps the first of each value, or says where it is. |
| `unlike.join(left, right)`, `join_within(left, right, tolerance)` | Lists the pairs of positions whose numbers are equal, or match, by left position and then right. |
| `Tolerance(absolute, relative)` | Makes a tolerance, with zero for a part that's left out. It fails with `:absolute` or `:relative` if that part is negative, infinite or NaN, or if the relative part is 1 or more. |
| `tolerance.matches(a, b)` | Says whether two numbers match. |
| `unlike.pair_off(left, right, tolerance)` | Gives `pairs`, `unpaired_left` and `unpaired_right`, each in ascending order. |

## Speed and limits
A Number takes 16 bytes, and most allocate nothing more. On four cores, two mixed columns of 3 million are made, sorted, deduplicated and joined in about a second. Two columns of a million prices are paired off in about half a second, and two of 128-bit integers in a second or two. Sorting and joining use all cores, and give the same answers on any number of them. The programs in bench/ and test/ measure these on your machine.

A *long* number is one of hundreds of digits or more. A few of them don't slow a whole column, but there are limits:
- **A close call may pay for a long number's digits every time.** That's about a millisecond for 200,000 digits. A call is close if two numbers nearly cancel, if a count is very near a whole or a half unit, or if a pair is right at the edge of a tolerance.
- **Some calls may pay for them even if they aren't close.** Those are `to_fraction` and `hash`, and `matches` if a number is beyond a double's range.
- **Each row that holds a long number counts as one of its own,** even if many rows hold the same one. A column that has one in every other row is slow.
- **A column of nothing but close calls is slow.** Sorting a million takes about 8 s if they're 38-digit decimals that share their first 26 digits, and 3 s if they're all beyond a double's range. Integers of up to 128 bits are spared that, but an id that's written with a point or an exponent is a decimal.
- **Reading and writing have no limit on digits.** Ten million take about 1 s to read and 3 s to write, so limit the size of text that you don't trust.

There are three other things to watch for:
- **-0.0 loses its sign.** It converts back to an exact 0.0.
- **Anyone can make numbers whose hashes collide,** and a small integer hashes to itself. Don't key a table of untrusted numbers by `hash` alone.
- **`to_fraction` panics if `max_denominator` is below 1.**

## What's proved, and what's only tested
The proofs are about a number's true value, which is an exact fraction. They say that an answer is right if the call returns one, and they take the claims of Stet's own libraries as given.

| | Proved | Only tested |
|-|-|-|
| Making a number | `integer`, `float`, `decimal`, `fraction` and the `big_` calls give exactly the value that they were given, and only a zero denominator fails. | `fixed_point`, and reading and writing text. |
| Comparing | `compare` and `==` give the true order of any two numbers, and that order is transitive. | |
| Hashing | `hash` is the value's remainder, or the prime if it has none, so equal numbers hash alike. | |
| Sorting, removing duplicates and joining | Only two inner steps are proved: dividing a column by value, and sorting one of its parts. | The answers of `sort`, `join` and the other calls on lists, including that equal numbers keep their order. |
| Converting | An exact answer is the true value, and a value that fits with nothing lost is always called exact. Otherwise `to_int`, `to_u64` and `to_decimal` round correctly in each mode, and are out of range just when the rounded value doesn't fit. | How `to_float` and `to_fraction` round, and when they're out of range. That a fraction is in lowest terms and within `max_denominator`. `if_exact`. |
| Subtracting | `minus` gives the true difference, however the numbers are written. It's exact if it's a whole number of units, and otherwise rounded once in the chosen mode. It's out of range just when that count doesn't fit, or an infinity or NaN meets a different number. A number minus zero gives what `to_decimal` gives. | |
| Matching | Making a tolerance fails just when a part is out of range, and names that part. `matches` is true just when the true difference is within the tolerance, whichever number comes first. | The answers of `join_within`, and that it and `pair_off` agree with `matches`. |
| Pairing off | Each position of either column is listed just once, in a pair or as unpaired. | Which positions are paired, and the order of the lists. |
| Enormous exponents | The function that multiplies out powers is never given an enormous one, whatever the numbers, the tolerance or the places are. | That no other code multiplies out a power. |

Time, memory and the default rounding modes are only tested. That includes that long numbers don't slow a column, and that they're only multiplied out in close calls. The tests compare each call with plain fractions of big integers, on numbers that are drawn to be close or equal, and scripts run columns of a million.

Every loop is proved to end, though `stet add`, which only takes a quick look, warns of some. No proof rules out a panic, since many overflows, indexes and ranges are checked as the code runs. The only known way to cause one is a `max_denominator` below 1. These facts are checked on every call and not proved, so a bug there would give a panic and not a wrong answer:
- Hashing has found an inverse modulo the prime.
- An exact sum only adds terms of much the same size, which keeps enormous exponents from being multiplied out.
- Sorting has put close calls in order.
- Pairing off uses no right position twice, and its search stays within a limit of steps.

To work on the package, start with AGENTS.md.
