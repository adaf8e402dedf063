# unlike
Orders and hashes integers, binary floats, decimals and fractions by their true values. Converting them all to doubles makes 2^53 + 1 look like 2^53, and a tenth look like `0.1`. Here they stay apart, while 0.25, 25e-2 and 1/4 are equal and hash alike.

Add this folder to your program with `stet add DIR local/unlike`.

```stet
import local/unlike { Number }

fn main() {
  tenth = Number.decimal(1, -1)
  Console.print("{tenth == Number.fraction(2, 20)}")  // true
  Console.print("{tenth.compare(Number.float(0.1))}")  // -1, as that double is over a tenth
  Console.print("{tenth.hash() == Number.parse("0.100").hash()}")  // true

  match Number.integer(9_007_199_254_740_993).to_float() {
    :exact(x) => Console.print("exactly {x}")
    :rounded(x) => Console.print("about {x}")  // about 9007199254740992
    :out_of_range => Console.print("too large")
  }
}
```

demo/main.stet joins, deduplicates and sorts two columns. Build it with `stet build demo/main.stet -o tmp/demo`.

| Call | What it does |
|-|-|
| `Number.integer(n)`, `float(x)`, `decimal(coefficient, exponent)`, `fraction(n, d)` | Makes a number. Only a zero denominator fails. |
| `Number.fixed_point(amount)` | Makes one from a `Decimal(2)` or the like. |
| `Number.big_integer`, `big_decimal`, `big_fraction` | Makes one from `big.Integer`s of any size. |
| `Number.parse(text)`, `"{n}"` | Reads and writes `-12`, `12.50`, `1e-400`, `22/7`, `inf` and `nan`, with no rounding. So "0.1" is exactly a tenth, and a float is written with all of its digits. |
| `a.compare(b)`, `a == b` | Compares values. `compare` gives -1, 0 or 1. |
| `n.hash()` | Gives the value's remainder modulo the prime 2^61 - 1, or the prime itself if there's none. |
| `n.to_float()`, `to_int(mode)`, `to_u64(mode)`, `to_decimal(places, mode)`, `to_fraction(max_denominator)` | Gives `:exact(value)`, `:rounded(value)` or `:out_of_range`. Each rounds to the nearest by default. `.if_exact()` keeps only an exact one. |
| `a.minus(b, places, mode)` | Counts a - b in units of 10^-places, and answers as `to_decimal` does. The true difference is rounded once at most, and only the count has to fit in an Int. |
| `unlike.sort(edit numbers)`, `sorted_positions(numbers)` | Sorts, and keeps equal numbers in their order. |
| `unlike.without_duplicates(numbers)`, `first_equals(numbers)` | Keeps the first of each value, or says where it is. |
| `unlike.join(left, right)` | Lists the pairs of positions that hold equal values. |
| `Tolerance(absolute, relative)` | Makes a tolerance from two numbers, each zero if it's left out. It fails with `:absolute` or `:relative` if that part is negative, infinite or NaN, or if the relative part is 1 or more. |
| `tolerance.matches(a, b)` | Says whether two numbers are within the tolerance. |
| `unlike.join_within(left, right, tolerance)` | Lists the pairs of positions whose numbers match, by left position and then right. |
| `unlike.pair_off(left, right, tolerance)` | Pairs each position at most once, closest first. Gives `pairs`, `unpaired_left` and `unpaired_right`, each in ascending order. |

`hash` is for your own tables, which then agree with the calls on lists. Those go by the order, and don't use it. A small integer hashes to itself, and anyone can make numbers whose hashes collide, so don't key a table of untrusted numbers by `hash` alone.

Both zeros are zero. NaN equals itself, and comes after infinity. A Number can't be a Map's key: group by `first_equals`, which takes n log n comparisons at worst. The calls on lists use all cores for a long column, and give the same answers on any number of them. Those that take a tolerance only do so to sort.

## Reconciling within a tolerance
Two finite numbers *match* when their difference is at most the absolute part, or at most the relative part times the larger of their sizes. The parts aren't added together, and nothing is rounded. An infinity matches only itself, and NaN only NaN.

```stet
import local/unlike { Number, Tolerance }

fn main() {
  invoices = [Number.float(19.99), Number.integer(5), Number.float(19.99), Number.integer(7)]
  payments = ["19.98", "19.99", "5.01", "4.99", "8"].map(text => Number.parse(text))
  a_cent = Tolerance(absolute: Number.decimal(1, -2))

  Console.print("{invoices[0] == payments[1]}")  // false, as that double is under 19.99
  Console.print("{a_cent.matches(invoices[0], payments[1])}")  // true

  candidates = unlike.join_within(invoices, payments, a_cent)
  Console.print("{candidates}")  // [(0, 0), (0, 1), (1, 2), (1, 3), (2, 0), (2, 1)]

  // One payment may settle only one invoice.
  settled = unlike.pair_off(invoices, payments, a_cent)
  Console.print("{settled.pairs}")  // [(0, 1), (1, 3), (2, 0)]
  Console.print("unpaid: {settled.unpaired_left}")  // unpaid: [3]
  Console.print("unexplained: {settled.unpaired_right}")  // unexplained: [2, 4]

  for (i, j) in settled.pairs {
    cents = match invoices[i].minus(payments[j], 2) {
      :exact(n) => "exactly {n}"
      :rounded(n) => "about {n}"
      :out_of_range => "too many"
    }

    Console.print("cents owed on invoice {i}: {cents}")  // about 0, exactly 1, and about 1
  }
}
```

`pair_off` takes the free matching pair with the smallest difference, until none is left, even where another choice would make more pairs. A tie goes to the smaller left number, then the smaller right number, then the earlier left position, and then the earlier right.

Matching isn't equality, and isn't transitive: within 1, both 4 and 6 match 5. It goes by a double's true value too, so the double 19.99, which is a little low, isn't within a cent of 20.00.

Report a discrepancy with `minus`, since converting each number to cents first rounds twice: 0.014 and 0.006 both round to 1 cent, but differ by about 1. The two numbers needn't match. Equal numbers differ by exactly zero, even two NaNs or two infinities of one sign, and any other difference with an infinity or NaN is out of range.

## How it works
A Number is 16 bytes: a *key*, which has its sign, its bit length and its first 85 bits, and a *form*, which says how it was written. That's enough to get an everyday number back exactly. Only a longer one allocates.

Each step of a comparison runs only if those before it can't tell.
1. The keys are compared. If they're the same, the forms usually show that the numbers are equal. Integers of up to 128 bits are compared by their two words.
2. The shared power of ten is canceled, and bit lengths are tried at any size. Numbers of one word are then cross multiplied in 128 bits.
3. The leading words are multiplied, and rounded outward.
4. The whole numbers are cross multiplied. By now the exponents differ by no more than the digits and a double's range allow.

To sort, group or join a long column, it's dealt into buckets by value, and each bucket is sorted in one core's cache. Columns that are already sorted are grouped and joined by merging. Among close calls, the sort and the merge both skip ahead in doubling steps, so that a long number isn't compared with every neighbor. Such integers are first sorted by their words.

A match is tried on the keys first. A close call is settled by an exact sum, in which only terms of much the same size are added, so an enormous exponent is never multiplied out. To join or pair off, both columns are sorted together, and each value then matches one run of its neighbors. Pairing off follows each number to its nearest match until two are each other's nearest, and never lists the matching pairs. A long number or tolerance, or two long numbers that keep meeting, are stood in for by short bounds, which are narrowed after each call that they can't settle.

To subtract, each number is placed at or between two multiples of half a unit. If either is right at one, that places the difference too, and otherwise one exact sum does. If a number is 2^64 units or more, the two are subtracted in full when they're of much the same size, and otherwise the difference is out of range. Before any of that, a difference with a long number is bounded by the two numbers' leading words, which settles it unless a multiple of a half is within the bounds. A long number is converted to decimals or an integer in the same way.

## Speed
bench/reconcile.stet reconciles two mixed columns of 3 million numbers in about a second and 200 MB, on four cores of a Xeon. Nearly all of that memory is the columns and the answers. bench/main.stet times single calls and tiny lists.

| Step | Time |
|-|-|
| Making both columns, a quarter by parsing | 290 ms |
| Hashing both | 120 ms |
| Sorting both | 130 ms |
| Removing duplicates from both | 85 ms if they're sorted, and 155 ms if not |
| Joining them | 60 ms if they're sorted, and 175 ms if not |
| Comparing each number of one with the next | 30 ms |
| Converting one to doubles, and to cents | 25 ms, and 55 ms |
| Writing its 1.8 million distinct values | 135 ms |

Integers of up to 128 bits, signed or not, are everyday numbers, even consecutive ids or the IPv6 addresses of one network. test/large_ids.stet sorts a million of them, or removes their duplicates, in about half a second, and joins or pairs off two such columns in about a second.

Other numbers that have the same key are far slower, as each comparison is a close call and one core does them all. Sorting a million takes 8 s if they're 38-digit decimals that share their first 26 digits, and 3 s if they're all beyond a double's range, such as 1e-500.

bench/matching.stet joins and pairs off two shuffled columns of a million. Prices as doubles and as decimals take about half a second, even if every number matches every other. If every difference ties with the tolerance and with its neighbors, the join takes 2 s and pairing off 3 s. Pairing off needs about 100 bytes a number.

bench/differences.stet subtracts a million everyday pairs in about half a second, or in 40 ms if one of each pair is a whole number of units.

A few long numbers don't slow the calls on lists, whatever the other rows hold. Subtracting a number of 200,000 digits takes about half a microsecond, and converting it to cents about 20 ns, unless the call is close.

## Limits
- **A single call that's close may pay for a long number's digits every time.** That's about a millisecond for 200,000 digits. A call is close if two numbers nearly cancel, if a count is very near a whole or a half unit, or if a pair is right at the edge of a tolerance. `to_fraction` may pay for them in any call, and so may `matches` if a number is beyond a double's range.
- **Each row that holds a long number counts as a long number of its own,** even if many rows hold the same one. A column that has one in every other row is slow.
- **An id that's written as a decimal is slow.** With a point or an exponent, a 128-bit id isn't an integer, and may be a close call.
- **-0.0 loses its sign.** It converts back to an exact 0.0.
- **Writing a number has no limit on digits, as reading has none.** Ten million digits take about 1 s to read and 3 s to write, so limit the size of text that you don't trust.

## What's proved
The proofs are about a number's *true value*, which is an exact fraction. They say that an answer is right if the call returns one, and they take the claims of Stet's own libraries as given. The table's numbers are those of the rules in NOTES.md.

| Rule | Proved | Only tested |
|-|-|-|
| Making a number | `integer`, `float`, `decimal`, `fraction` and the `big_` calls give exactly the value that they were given, and only a zero denominator fails. | `fixed_point`, and reading and writing text. |
| 1. Order | `compare` and `==` give the true order of any two numbers, and that order is transitive. | |
| 2. Hashes | `hash` is the value's remainder, or the prime if it has none, so equal numbers hash alike. | |
| 3. Shortcuts | Whenever a shortcut settles a comparison, a match, a difference or a conversion to decimals or an integer, it's right. Comparing bit lengths, single words or leading words never allocates. | That the shortcuts settle as many calls as they should, which only affects speed. |
| 4. Enormous exponents | The function that multiplies out powers is never given an enormous one, whatever the numbers, the tolerance or the places are. Its exponents are at most 3,000 plus about the number of digits being worked on. | That no other code multiplies out a power. |
| 5. Conversions | An exact answer is the true value, and a value that fits with nothing lost is always called exact. Otherwise `to_int`, `to_u64` and `to_decimal` round correctly in each mode, and are out of range just when the rounded value doesn't fit. | How `to_float` and `to_fraction` round, and when they're out of range. That any fraction, even an exact one, is in lowest terms and within `max_denominator`. `if_exact`. |
| 6. Lists | Only two inner steps. A greater number is never given an earlier bucket, and equal numbers are given the same one. Sorting one bucket lists each of its numbers once, in true order, and finds which are equal. Among close calls, that order is checked on every call. | The answers of `sort`, `join` and the other calls on lists, including that equal numbers keep their order. |
| 7. Long numbers in a column | Nothing. | That a few long numbers, or a long tolerance, don't slow a whole column. |
| 8. Matching | Making a tolerance fails just when a part is out of range, and names that part. `matches` is true just when the true difference is within the tolerance, whichever number comes first. With both parts zero, only equal numbers match. If two numbers match, any number between them matches both. | The answers of `join_within`, and that it and `pair_off` agree with `matches`. They test a pair with the same proved code, but choosing which pairs to test isn't proved. |
| 9. Pairing off | Each position of either column is listed just once, in a pair or as unpaired. That a right position isn't used twice is checked on every call. | Which positions are paired: that each pair matches, that no match is left among the unpaired, that the closest go first, and how ties go. The order of the lists. |
| 5. Differences | `minus` gives the true difference, which is exact if it's a whole number of units, and otherwise rounded once in the chosen mode. It's out of range just when that count doesn't fit. It's exactly zero just when the numbers are equal, and any other difference with an infinity or NaN is out of range. It doesn't matter how either number is written, and a number minus zero gives what `to_decimal` gives. | |
| 7. Long numbers in a count | Bounding one number by its leading words never allocates. | That a difference or a conversion only goes on to long arithmetic in a close call. |

For every call, the time and the memory that it takes are only tested, and so is its default rounding mode if it has one. Every loop is proved to end, though `stet add`, which only takes a quick look, reports two that may not.

**Checked at run time.** No proof rules out a panic. About 290 overflows, indexes and ranges are checked as the code runs, and there are 14 calls of `panic`. The only known way to cause one is a `max_denominator` below 1. Five of the proofs lean on such a check, so a bug there would give a panic and not a wrong answer:
- Hashing checks that it has found an inverse modulo the prime.
- An exact sum checks that it only adds terms of much the same size, which rule 4 relies on.
- Sorting checks that it has put close calls in order.
- Pairing off checks that it uses no right position twice.
- Pairing off checks that its search stays within a limit of steps.

To read the proofs, start with core/rational.stet, which defines true values. The longer arguments are in core/proofs/, core/within.stet, laws.stet, tolerance_laws.stet and difference_laws.stet.

**Tests.** Comparisons, hashes, conversions, sorts and joins are checked against plain fractions of big integers (tests/plain.tests), on numbers that are drawn to be close or equal, and on the closest calls, which tests/close_calls.tests solves for. lists.tests does so with tiny buckets, so that short columns take the paths of long ones. tests/exponents.tests measures the memory that enormous exponents take. test/large.stet runs numbers of 200,000 digits and one of 23 million, columns whose hashes or keys are all the same, one long number among 200,000 close ones, and a long mixed column on several threads. Matching, the join within a tolerance and pairing off are checked against the same plain fractions, with tolerances that two of the numbers are right at the edge of. test/large_matching.stet runs them on a million rows, and with numbers and tolerances of 200,000 digits. `minus` is checked against plain fractions in every mode, near wholes, halves and the ends of an Int, and test/large_differences.stet runs it on a million pairs and on numbers of 200,000 digits. tests/long_in_matching.tests and tests/long_in_counting.tests draw long numbers, and measure how often they're multiplied out by the memory that it takes. tests/ids.tests checks that 128-bit ids are reconciled as small integers are, and test/large_ids.stet times a million of them.
