# Reviews

## 2027-01-07, of 505a9eb
I found one bug, which is about speed. I saw no wrong digit, precision, multiplicity or refusal.

### Bug: `roots` takes minutes on x^n - 1 when n is a power of the base
The input is the usual exercise that 1 is the only p-th root of unity in an odd base p:

```stet
var coefficients = List.filled(4002, 0)
coefficients[0] = -1
coefficients[4001] = 1
roots = Polynomial.of_ints(coefficients).roots(Prime(4001), precision: 20)
```

**The right answer** is the one root 1, within seconds. README.md says that `roots` takes about as long as lifting each root that it lists, and lifting this one from `...1` takes 0.01 s. It also says that the search grows with the square of the degree, and takes 0.4 s at degree 1,000 in the largest base. That would be about 6 s here.

**The program** gave the right list after 217 s. Doubling the degree takes about eight times as long, and not four. These are from a built program, to precision 20:

| Polynomial | Base | Time |
|-|-:|-:|
| x^1009 - 1 | 1009 | 3 s |
| x^2003 - 1 | 2003 | 28 s |
| x^4001 - 1 | 4001 | 217 s |
| x^10007 - 1 | 10007 | stopped after 500 s |
| x^2048 - 1 | 2 | 4 s |
| x^4096 - 1 | 2 | 32 s |
| x^8192 - 1 | 2 | 249 s |

For comparison, x^4002 - 1 in base 4001, x^8190 - 1 in base 2 and x^8192 - 1 in base 3 each take under 0.05 s.

### For the owner to decide
Each of these follows from a rule that's written down, but could hurt a user.
- **A wrong guess can pass the check by `value_at`.** In base 2, x^2 - 17 at `...01101001` is `...00000000`, though the root is `...11101001` and a lift from the guess is `no_root`. The digit that would show it is dropped, as the ticket asks. README's example says that putting a root back in checks it, with no warning.
- **A short input can stop the program.** In base 3, the constant 7 at the parsed value `... * 3^1000000000000` runs out of memory, with no `Problem` to catch. The answer has 10^12 digits, and `out_of_range` only starts at 2^48. So a program that parses other people's values needs a limit of its own.
- **A polynomial's value can be shorter than the value that was put in.** In base 5, x^2 at `...012.3` is `...12.34`. This is the open question in NOTES.md. In every shorter answer that I drew, the next digit really wasn't determined.
- **Rule 9 has an exception at the last positions.** In base 3, the root of x^2 that's listed to precision -2^60 is `out_of_range` when it's put back in.
- **`to_big_fraction` is slow with a very long limit.** It takes 59 s to return none for a million digits of the square root of 2 in base 7, with a limit of two million bits. Only a comment in the code warns of that.

### What I tried
A caller that isn't committed ran the package, and exact arithmetic in Python judged it.
- 41,000 rounds of parsing, printing, products, quotients and square roots, in 14 bases from 2 to the largest, with lengths around a word and around each change of method. The shorter ones also had powers, and fractions at their limit. A few known answers had 30 million binary digits, or a million in the largest base.
- 56,000 lists and 140,000 lifts with integer coefficients, in bases 2 to 7, against a search of every digit. The roots were close, repeated, after the point or in an extension. Each listed root was put back in, and each simple one was used as a start.
- 9,700 lists and 13,000 lifts with p-adic coefficients, against drawn ways of filling them in. Where those disagreed with the package, it had said `root_unclear`, and a rarer way of filling them in showed that it was right.
- 350,000 values of polynomials, for their digits and their precision.
- 89,000 calls at positions near 10^12 and up to 2^60, on both sides of the point, to look for panics. None panicked, but about 230 ran out of memory or passed my limit of 3 s. Those that I read asked for some 10^12 digits.
- Odd and malformed text, strong pseudoprimes, and the times for high degrees, many roots and close roots.
