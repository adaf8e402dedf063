# Notes

## Open questions
SPEC.md is silent on these. Each has the answer that the package gives today.
- **Where does NaN go?** The order has to be transitive, so every NaN equals every other, and comes after positive infinity, as in PostgreSQL. So NaNs join with each other.
- **Is -0.0 a value of its own?** No. It's zero, and it converts back to 0.0 with nothing reported lost.
- **Which binary floats?** Doubles, and singles, which widen to doubles exactly. So only a decimal can have an enormous exponent, which may be any 64-bit integer.

## Rules that must always hold
1. Two numbers compare as their true values do, whatever their types. So the order is transitive, and different values never look equal.
2. Equal numbers hash alike, however they were written.
3. A shortcut decides only when its bounds can't overlap.
4. An enormous exponent never causes an enormous allocation.
5. A conversion is called exact only if nothing was lost, and is called so whenever nothing was.
6. Sorting, joining and removing duplicates agree on which numbers are equal.
