# Notes

## Open questions about the spec
- **What is the square root of a value whose digits settle nothing?** The spec only says when a root may be called impossible. A value whose known digits are all zero, or a 2-adic value with too few digits, may or may not be a square. It's refused as `too_few_digits`, which is a different answer from `not_a_square`.
- **How small is a "small fraction"?** Here its numerator and denominator are below 2^63 in size, unless the caller gives another limit, and it's short enough that no other fraction that short matches too.
- **Should a root in an extension stop a lift?** Here it does. In base 3, x^2 + 1 from the start `...` is `root_unclear`, though it has no 3-adic root, and so is x^3 + x, whose only one is 0. The alternative is to search the further digits, and count only p-adic roots.
- **Should `pow(0)` be an exception to rule 2?** Its answer is exactly 1, so every digit is determined, and no value can hold them all. Here it gets as many as its input has. The alternative is to refuse it, or to take a precision.
- **Is `....12` a slip for `...12`?** `parse` reads the fourth dot as the point, which gives `...12 * p^-2`. Values are never written that way, so it could be refused instead.

## Rules that must always hold
1. I'm never shown a digit that my inputs don't determine.
2. Arithmetic and square roots keep every digit that my inputs do determine.
3. A division is refused when the divisor's known digits are all zero, and any other divisor is accepted.
4. I'm told that there's no square root only when the known digits prove it.
5. A lifted root is a root of my polynomial, and the only one that ends in the digits that I started from.
6. A fraction that I'm shown matches every known digit.

## Other rules
- No value is exact. An integer has only the digits that were asked for, so 0 can't be told from a high power of the prime. Only a polynomial's integer coefficients are exact.
- `sqrt` returns the root whose lowest significant digit is the smaller, or in base 2 the one whose significant digits end in 01. In base 2 it has one significant digit fewer than its input.
- `pow(0)` is 1, to as many significant digits as the value has, and at least one. That holds for a value whose known digits are all zero too, but a negative power of one is refused as `zero_divisor`.
- Every digit of a lift's start is taken as known. A start with a wrong digit is refused as `no_root`, and isn't corrected.
- A lift is `root_unclear` whenever a second root is as close to the start as its digits allow, even if that root lies in an extension of the p-adic numbers. For a simple root, a longer start settles it, if the coefficients have digits enough.
- A value whose known digits are all zero matches the fraction 0.
- A value is written with a power, as in `...12 * 5^-7`, if it knows no digit to the left of the point or ends in more than 100 zeros. `parse` needs the leading `...` or `…`.
- Positions run from -2^60 to 2^60, and a result beyond them is refused as `out_of_range`. So is a request for more than 2^48 digits, which would fill tens of terabytes. A lift counts just the significant digits that it would return. Below that, only memory limits the number of significant digits, and running out of it stops the program.
