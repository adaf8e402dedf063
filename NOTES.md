# Notes

## Open questions
None.

## Rules that must always hold
1. Two numbers compare as their true values do, whatever their types. So the order is transitive, and different values never look equal.
2. Equal numbers hash alike, however they were written.
3. A shortcut decides only when its bounds can't overlap.
4. An enormous exponent, in a number, a tolerance or a count of places, never causes an enormous allocation.
5. A conversion or a difference is the true value, rounded once at most, however the numbers are written. It's called exact just when nothing was lost. So a finite number minus zero gives just what converting it to decimals gives.
6. Sorting, joining and removing duplicates agree on which numbers are equal.
7. Long arithmetic is only for close calls, in comparisons, in differences and in conversions to decimals and integers. Even among close calls, a few long numbers or a long tolerance don't slow a whole column, whatever its other rows hold: the calls on lists multiply each out about log(n)^2 times at worst. README.md's limits say which calls are close.
8. Two numbers match just when their true difference is within the tolerance, whichever comes first and however they're written. The test, the join and pairing off agree on that.
9. Pairing off uses no position twice, accounts for every position, and never leaves a left and a right number unpaired that match.

## Other rules
- The binary floats are doubles, and singles, which widen to doubles exactly. So only a decimal can have an enormous exponent, which may be any 64-bit integer.
- A finite number that would round to an infinite double is out of range, and one that's too small for any double is rounded to a zero of its own sign.
- NaN and the infinities convert exactly to doubles, and are out of range for every other type.
- `to_int`, `to_u64`, `to_decimal` and `minus` round before they check the range, so -0.25 is a rounded 0 as a u64. `to_fraction` checks first.
- By default a tie rounds to the even value. For `to_fraction` it goes to the smaller denominator, and then toward zero.
- Parsing allows no spaces or digit separators, and no sign on a denominator.
- It's the exponent of a decimal's last digit that has to fit in 64 bits, so "1.0e-9223372036854775808" is refused.
- If both parts of a tolerance are wrong, the error names the absolute one.
- Two columns of a million everyday numbers are joined or paired off in seconds at most, and a million pairs are subtracted in a second or two. Only the join's time and memory may grow with the number of matching pairs. For integers of up to 128 bits, signed or not, sorting, removing duplicates, joining and pairing off each take about 3 s at most.
