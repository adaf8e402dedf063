# Reviews

## 2027-01-07, at b3a7bbe
This is a second review of the same code, which looked where the one below didn't. One more bug was found, again a slowdown on unusual input. No wrong answer or unexpected panic was seen.

### Bug: a single long number can make `pair_off` take minutes
This takes 163 s, in a program that's built with `stet build`:

```stet
n = 19_000
left = List.filled(n, Number.integer(1))
right = List.filled_by(n, i => Number.parse("{"1".repeat(45)}e-{50 * (i + 2)}"))
  + [Number.parse("1.{"9".repeat(1_000_000)}")]
pairing = unlike.pair_off(left, right, Tolerance(Number.integer(2)))
```

It should take about 0.1 s, as it does with 38 in place of 45. Rule 7 in NOTES.md says that one long number is multiplied out about log(n)^2 times at worst, and not once for each number that's close to it. Here each row costs about 8 ms: 1,000 rows take 7.6 s, and 2,000 take 16 s. With 200,000 nines, 3,900 rows take 4.4 s. The pairs are right in every case.

The input is contrived, but only one cell has more than 45 digits. So narrowing rule 7 to one long number, as the review below suggests, wouldn't make it true.

### For the owner to decide
Rule 7 is about one number and the calls on lists, so it doesn't clearly cover these. Each takes over a minute on 100,000 rows, and README.md warns of none. Should it, or should they be fast?
- **`minus` is slow with a long number, even far from a tie.** Subtracting 0.333…, with 200,000 digits, from each price at 2 places takes 117 s. Comparing it with each takes under 1 ms in all. Reporting the differences after `join_within` is such a loop.
- **`matches` is slow at the edge of a long tolerance.** If that's 0.01 followed by 200,000 zeros, testing pairs that are a cent apart takes 111 s. `join_within` takes 0.2 s on the same columns.
- **One long number may fill many rows,** as a default would. If 0.1 alternates with 0.1 followed by 200,000 zeros, `without_duplicates` takes 72 s. With the long one in a single row, it takes 1 ms.

### What was tried
All but the JavaScript and Wasm runs were from a program that imports the package.
- 1,672 pairs of columns, of 20 to 70,000 rows, were joined, joined within a tolerance, paired off, sorted and grouped, and each pair's difference was taken. All agreed with Python's exact fractions. They had many ties, singles, numbers beyond a double's range, and numbers and tolerances that differ only after hundreds of digits.
- Those answers were the same in a development build, a plain one, one without AVX-512 and a release, and on one core.
- The package's tests pass with `--js` and with `--wasm`, which each run 144 of them.
- Eight joins, pairings and sorts at once, sharing one column, gave the same answers as one at a time.
- Columns of 40 million rows were sorted, deduplicated and joined rightly, in under 2 s each. Pairing off two of them took a minute and 6 GB, which is three times as long for each row as on a million.
- A million rows of each of 12 mixes, such as subnormals, 30-digit amounts and nanosecond times, were paired off in 1.5 s at most. They were subtracted in under a second, but for 2.2 s at 305 places.
- `fixed_point` at 0, 2 and 18 places, the ends of an i128, signaling and negative NaNs, and each error's message were right. So was the hash of a fraction whose two parts share the prime 262,142 times, which took 5 s.

## 2027-01-07, at 2c57a5f
One bug was found, a slowdown on unusual input. No wrong answer or unexpected panic was seen.

### Bug: two long numbers make `pair_off` take minutes
This takes 119 s, in a program that's built with `stet build`:

```stet
n = 100_000
two: i128 = 2_000_000_000_000_000_000_000_000_000_000_000_000
zeros = "0".repeat(200_000)
left = List.filled_by(n, i => Number.decimal(two + i - n / 2, -36))
right = List.filled(n, Number.integer(1)) + List.filled(n, Number.integer(3))
  + [Number.parse("1.{zeros}"), Number.parse("3.{zeros}")]
pairing = unlike.pair_off(left, right, Tolerance(Number.integer(2)))
```

It should take about 0.2 s, as it does if either of those last two numbers, or both, is written without its zeros. Rule 7 in NOTES.md, and its row in README.md, say that a long number is multiplied out about log(n)^2 times at worst, and not once for each number that's close to it. Here each row costs about 1.2 ms: 10,000 rows take 14 s. The pairs have the same count and checksum either way.

The input is contrived, but two cells of 200 KB are all that's long in it. Rule 7 begins "One long number", so the owner may prefer to say that it covers no more than one.

### For the owner to decide
- **Long ids are slow.** With two shuffled columns of a million integers just above 2^125, `join` takes 15 s and `pair_off` 20 s, while `join` takes under 0.1 s on everyday numbers. NOTES.md allows this for close calls, but README.md only gives a time for sorting. Consecutive 128-bit ids and the IPv6 addresses of one network are such columns. Should they count as everyday numbers?
- **Writing a long number is slower than reading it.** Ten million digits take about 1 s to parse, and 3 s more to write. Neither has a limit, and only parsing carries a warning.
- **-0.0 loses its sign,** and `to_float` calls the 0.0 that it gives exact. NOTES.md says so, but README.md only says that both zeros are zero.
- **A `max_denominator` of 0 panics,** as NOTES.md says. That ends a program which passes on a user's limit unchecked.

### What was tried
A program that imports the package was checked against Python's exact fractions. Each value was written in a random one of its possible forms.
- 1.5 million numbers were written, read back, hashed and put through each conversion, in every mode. Many were at ties, or at the ends of a word or of a double's range.
- 1.1 million pairs were compared, subtracted and matched. Most were built from a known difference, or had a tolerance right at their distance.
- 140,000 pairs of short columns, with many ties, were joined within a tolerance and paired off, and checked against trying every pair.
- 18,000 short columns, and 42 of up to 140,000 numbers, were sorted, grouped, deduplicated and joined. Some were already sorted.
- 470,000 texts, valid and damaged, were parsed.
- 150,000 cases with exponents up to the ends of an Int gave the same answers as the same cases with exponents in the thousands.
- Calls were timed on a million rows with tiny and enormous tolerances, NaNs and repeats, and on 100,000 rows with numbers or tolerances of 400,000 digits.
- Both examples in README.md print what they say. `==` goes by value inside lists, tuples and records, and the compiler refuses a Number as a Set's key.
