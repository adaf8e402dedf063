# Notes

## Open questions
SPEC.md is silent on these. Each has the answer that the package gives today.
- **Where does NaN go?** The order has to be transitive, so every NaN equals every other, and comes after positive infinity, as in PostgreSQL. So NaNs join with each other.
- **Is -0.0 a value of its own?** No. It's zero, and it converts back to 0.0 with nothing reported lost.
- **Which binary floats?** Doubles, and singles, which widen to doubles exactly. So only a decimal can have an enormous exponent, which may be any 64-bit integer.
- **Must the package's own join and removal of duplicates use the hash?** They don't. They go by the order, which is faster and can't be slowed by colliding hashes. `hash` is for a caller's own tables, which agree with them.
- **Must a column of nothing but close calls be fast?** It isn't. A million 128-bit ids that differ only in their last 40 bits take 8 s to sort, where a million that differ sooner take 0.04 s. Giving such a run a second, longer key might close most of that gap.
- **Should `parse` limit its digits?** It doesn't, and 10 million take 0.7 s. A server that reads untrusted text has to limit its size.
- **Is a `max_denominator` below 1 a caller's mistake?** Yes, so `to_fraction` panics, and doesn't fail.

## Rules that must always hold
1. Two numbers compare as their true values do, whatever their types. So the order is transitive, and different values never look equal.
2. Equal numbers hash alike, however they were written.
3. A shortcut decides only when its bounds can't overlap.
4. An enormous exponent never causes an enormous allocation.
5. A conversion is called exact only if nothing was lost, and is called so whenever nothing was.
6. Sorting, joining and removing duplicates agree on which numbers are equal.
7. One long number doesn't slow a whole column. The calls on lists multiply it out about log(n)^2 times at worst, and not once for each number that's close to it.

## Other rules
- A finite number that would round to an infinite double is out of range, and one that's too small for any double is rounded to zero.
- NaN and the infinities convert exactly to doubles, and are out of range for every other type.
- `to_int`, `to_u64` and `to_decimal` round before they check the range, so -0.25 is a rounded 0 as a u64. `to_fraction` checks first.
- By default a tie rounds to the even value. For `to_fraction` it goes to the smaller denominator, and then toward zero.
- Parsing "0.1" gives exactly a tenth, and a float is printed with all of its digits, so text never changes a value.
- Parsing allows no spaces or digit separators, and no sign on a denominator.
- It's the exponent of a decimal's last digit that has to fit in 64 bits, so "1.0e-9223372036854775808" is refused.
