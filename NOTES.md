# Notes

## Open questions about the spec
- **What is the square root of a value whose digits settle nothing?** The spec only says when a root may be called impossible. A value whose known digits are all zero, or a 2-adic value with too few digits, may or may not be a square. It's refused as `too_few_digits`, which is a different answer from `not_a_square`.
- **How small is a "small fraction"?** Here its numerator and denominator fit in an Int, unless the caller gives another limit, and it's short enough that no other fraction that short matches too.

## Rules that must always hold
1. I'm never shown a digit that my inputs don't determine.
2. Arithmetic and square roots keep every digit that my inputs do determine.
3. A division is refused when the divisor's known digits are all zero, and any other divisor is accepted.
4. I'm told that there's no square root only when the known digits prove it.
5. A lifted root is a root of my polynomial, and the only one that ends in the digits that I started from.
6. A fraction that I'm shown matches every known digit.
