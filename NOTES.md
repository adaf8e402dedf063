# Notes

## Open questions
None.

## Rules that must always hold
1. Two numbers compare as their true values do, whatever their types. So the order is transitive, and different values never look equal.
2. Equal numbers hash alike, however they were written.
3. A shortcut decides only when its bounds can't overlap.
4. An enormous exponent, in a number, a tolerance or a count of places, never causes an enormous allocation.
5. A conversion is called exact only if nothing was lost, and is called so whenever nothing was.
6. Sorting, joining and removing duplicates agree on which numbers are equal.
7. A few long numbers don't slow a whole column, whatever its other rows hold. The calls on lists multiply each out about log(n)^2 times at worst, and not once for each number that's close to it. That goes for a long part of a tolerance too. Each row that holds a long number counts as one of its own.
8. Two numbers match just when their true difference is within the tolerance, whichever comes first and however they're written. The test, the join and pairing off agree on that.
9. Pairing off uses no position twice, accounts for every position, and never leaves a left and a right number unpaired that match.
10. One number minus another is their true difference, rounded once at most, however they're written. It's called exact just when nothing was lost.
11. A finite number minus zero gives just what converting it to decimals gives.
12. Long arithmetic is only for close calls, in differences and in conversions to decimals and integers, as it is in comparisons. A call is close if two numbers nearly cancel, or the answer is very near a whole or a half unit.

## Other rules
- The binary floats are doubles, and singles, which widen to doubles exactly. So only a decimal can have an enormous exponent, which may be any 64-bit integer.
- -0.0 converts back to 0.0 with nothing reported lost.
- The package's own calls go by the order, and needn't use the hash. `hash` is for a caller's own tables, which agree with them.
- A column of nothing but close calls may be as slow as README.md says.
- A `max_denominator` below 1 is the caller's mistake, so `to_fraction` panics, and doesn't fail.
- A finite number that would round to an infinite double is out of range, and one that's too small for any double is rounded to zero.
- NaN and the infinities convert exactly to doubles, and are out of range for every other type.
- `to_int`, `to_u64`, `to_decimal` and `minus` round before they check the range, so -0.25 is a rounded 0 as a u64. `to_fraction` checks first.
- By default a tie rounds to the even value. For `to_fraction` it goes to the smaller denominator, and then toward zero.
- Parsing "0.1" gives exactly a tenth, and a float is printed with all of its digits, so text never changes a value.
- Parsing allows no spaces or digit separators, and no sign on a denominator.
- It's the exponent of a decimal's last digit that has to fit in 64 bits, so "1.0e-9223372036854775808" is refused.
- If both parts of a tolerance are wrong, the error names the absolute one.
- Two columns of a million everyday numbers are joined or paired off in seconds at most. Only the join's time and memory may grow with the number of matching pairs.
- Integers of up to 128 bits, signed or not, are everyday numbers. Sorting a million, removing their duplicates, and joining or pairing off two such columns each take about 3 s at most. The same value with a point or an exponent is a decimal, and may be a close call.
- A million everyday pairs are subtracted in a second or two at most.
