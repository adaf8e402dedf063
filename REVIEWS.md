# Reviews

## 2027-01-07, at 2c57a5f
One bug was found, a slowdown on unusual input. No wrong answer or unexpected panic was seen.

### Bug: two long numbers make `pair_off` take minutes
This takes 119 s, in a program that's built with `stet build`:

```stet
n = 100_000
two: i128 = 2_000_000_000_000_000_000_000_000_000_000_000_000
zeros = "0".repeat(200_000)
left = List.filled_by(n, i => Number.decimal(two + i - n / 2, -36))
right = List.filled(n, Number.integer(1)) + List.filled(n, Number.integer(3))
  + [Number.parse("1.{zeros}"), Number.parse("3.{zeros}")]
pairing = unlike.pair_off(left, right, Tolerance(Number.integer(2)))
```

It should take about 0.2 s, as it does if either of those last two numbers, or both, is written without its zeros. Rule 7 in NOTES.md, and its row in README.md, say that a long number is multiplied out about log(n)^2 times at worst, and not once for each number that's close to it. Here each row costs about 1.2 ms: 10,000 rows take 14 s. The pairs have the same count and checksum either way.

The input is contrived, but two cells of 200 KB are all that's long in it. Rule 7 begins "One long number", so the owner may prefer to say that it covers no more than one.

### For the owner to decide
- **Long ids are slow.** With two shuffled columns of a million integers just above 2^125, `join` takes 15 s and `pair_off` 20 s, while `join` takes under 0.1 s on everyday numbers. NOTES.md allows this for close calls, but README.md only gives a time for sorting. Consecutive 128-bit ids and the IPv6 addresses of one network are such columns. Should they count as everyday numbers?
- **Writing a long number is slower than reading it.** Ten million digits take about 1 s to parse, and 3 s more to write. Neither has a limit, and only parsing carries a warning.
- **-0.0 loses its sign,** and `to_float` calls the 0.0 that it gives exact. NOTES.md says so, but README.md only says that both zeros are zero.
- **A `max_denominator` of 0 panics,** as NOTES.md says. That ends a program which passes on a user's limit unchecked.

### What was tried
A program that imports the package was checked against Python's exact fractions. Each value was written in a random one of its possible forms.
- 1.5 million numbers were written, read back, hashed and put through each conversion, in every mode. Many were at ties, or at the ends of a word or of a double's range.
- 1.1 million pairs were compared, subtracted and matched. Most were built from a known difference, or had a tolerance right at their distance.
- 140,000 pairs of short columns, with many ties, were joined within a tolerance and paired off, and checked against trying every pair.
- 18,000 short columns, and 42 of up to 140,000 numbers, were sorted, grouped, deduplicated and joined. Some were already sorted.
- 470,000 texts, valid and damaged, were parsed.
- 150,000 cases with exponents up to the ends of an Int gave the same answers as the same cases with exponents in the thousands.
- Calls were timed on a million rows with tiny and enormous tolerances, NaNs and repeats, and on 100,000 rows with numbers or tolerances of 400,000 digits.
- Both examples in README.md print what they say. `==` goes by value inside lists, tuples and records, and the compiler refuses a Number as a Set's key.
