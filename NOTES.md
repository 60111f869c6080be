# Notes

## Open questions about the spec
None.

## Rules that must always hold
1. I'm never shown a digit that my inputs don't determine.
2. Arithmetic and square roots keep every digit that my inputs do determine.
3. A division is refused when the divisor's known digits are all zero, and any other divisor is accepted.
4. I'm told that there's no square root only when the known digits prove it.
5. A lifted root is a root of my polynomial, and the only one that ends in the digits that I started from.
6. A fraction that I'm shown matches every known digit.
7. No root is missing from a list that I'm given, none is there twice, and nothing else is there.
8. Every digit and multiplicity in that list is right, whatever my coefficients' unknown digits are.
9. When I put a root that I was given back into its polynomial, the answer's known digits are all zero. The one exception is a root so far to the right of the point that the answer is `out_of_range`.
10. Writing a coefficient as a zero that's known very far never makes a short list, or its refusal, slow.
11. What README.md tells me about time holds for repeated and close roots too.

## Other rules
- No value is exact. An integer has only the digits that were asked for, so 0 can't be told from a high power of the prime.
- `sqrt` returns the root whose lowest significant digit is the smaller, or in base 2 the one whose significant digits end in 01.
- `pow(0)` is the one exception to rule 2, since no value can hold every digit of 1. It has as many significant digits as the value has, and at least one. That holds for a value whose known digits are all zero too, but a negative power of one is refused as `zero_divisor`.
- Every digit of a lift's start is taken as known. A start with a wrong digit is refused as `no_root`, and isn't corrected.
- A lift is `root_unclear` whenever a second root is as close to the start as its digits allow, even if that root lies in an extension of the p-adic numbers. So in base 3, x^2 + 1 and x^3 + x are both `root_unclear` from the start `...`. For a simple root, a longer start settles it, if the coefficients have digits enough.
- The known digits of p-adic coefficients settle a list only if it's right for every way of filling in the rest, and they single out each root in it. Otherwise it's `root_unclear`, and there's no partial list. So the top coefficient's known digits can't all be zero, and the only repeated root can be a 0 that comes from exact zeros at the bottom. In base 3, x^3 + x + c with c = `...` always has one 3-adic root, but is refused, since no known digit parts that root from the two in an extension.
- A constant polynomial's value is that constant, and the zero polynomial's is all zeros.
- Exact zeros at the top of a polynomial are ignored.
- A fraction is small if its numerator and denominator are below 2^63 in size, unless the caller gives another limit, and it's short enough that no other fraction that short matches too.
- A value whose known digits are all zero matches the fraction 0.
- A value is written with a power, as in `...12 * 5^-7`, if it knows no digit to the left of the point or ends in more than 100 zeros. `parse` needs the leading `...` or `…`, and reads a fourth dot as the point, so `....12` is `...12 * p^-2`.
- Only the answer counts toward `out_of_range`, however far away a polynomial's terms are. An answer of zeros is out of range if they would stop over 2^60 places to the right of the point. A list is `out_of_range` if any root in it would be, with the digits that single it out, unless the list is `root_unclear` too.
