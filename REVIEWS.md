# Reviews

## 2027-01-07, of 505a9eb
I found one bug, which is about speed. I saw no wrong digit, precision, multiplicity or refusal.

### Bug: `roots` takes minutes on x^n - 1 when n is a power of the base
The input is the usual exercise that 1 is the only p-th root of unity in an odd base p:

```stet
var coefficients = List.filled(4002, 0)
coefficients[0] = -1
coefficients[4001] = 1
roots = Polynomial.of_ints(coefficients).roots(Prime(4001), precision: 20)
```

**The right answer** is the one root 1, within seconds. README.md says that `roots` takes about as long as lifting each root that it lists, and lifting this one from `...1` takes 0.01 s. It also says that the search grows with the square of the degree, and takes 0.4 s at degree 1,000 in the largest base. That would be about 6 s here.

**The program** gave the right list after 217 s. Doubling the degree takes about eight times as long, and not four. These are from a built program, to precision 20:

| Polynomial | Base | Time |
|-|-:|-:|
| x^1009 - 1 | 1009 | 3 s |
| x^2003 - 1 | 2003 | 28 s |
| x^4001 - 1 | 4001 | 217 s |
| x^10007 - 1 | 10007 | stopped after 500 s |
| x^2048 - 1 | 2 | 4 s |
| x^4096 - 1 | 2 | 32 s |
| x^8192 - 1 | 2 | 249 s |

For comparison, x^4002 - 1 in base 4001, x^8190 - 1 in base 2 and x^8192 - 1 in base 3 each take under 0.05 s.

### For the owner to decide
Each of these follows from a rule that's written down, but could hurt a user.
- **A wrong guess can pass the check by `value_at`.** In base 2, x^2 - 17 at `...01101001` is `...00000000`, though the root is `...11101001` and a lift from the guess is `no_root`. The digit that would show it is dropped, as the ticket asks. README's example says that putting a root back in checks it, with no warning.
- **A short input can stop the program.** In base 3, the constant 7 at the parsed value `... * 3^1000000000000` runs out of memory, with no `Problem` to catch. The answer has 10^12 digits, and `out_of_range` only starts at 2^48. So a program that parses other people's values needs a limit of its own.
- **A polynomial's value can be shorter than the value that was put in.** In base 5, x^2 at `...012.3` is `...12.34`. This is the open question in NOTES.md. In every shorter answer that I drew, the next digit really wasn't determined.
- **Rule 9 has an exception at the last positions.** In base 3, the root of x^2 that's listed to precision -2^60 is `out_of_range` when it's put back in.
- **`to_big_fraction` is slow with a very long limit.** It takes 59 s to return none for a million digits of the square root of 2 in base 7, with a limit of two million bits. Only a comment in the code warns of that.

### What I tried
A caller that isn't committed ran the package, and exact arithmetic in Python judged it.
- 41,000 rounds of parsing, printing, products, quotients and square roots, in 14 bases from 2 to the largest, with lengths around a word and around each change of method. The shorter ones also had powers, and fractions at their limit. A few known answers had 30 million binary digits, or a million in the largest base.
- 56,000 lists and 140,000 lifts with integer coefficients, in bases 2 to 7, against a search of every digit. The roots were close, repeated, after the point or in an extension. Each listed root was put back in, and each simple one was used as a start.
- 9,700 lists and 13,000 lifts with p-adic coefficients, against drawn ways of filling them in. Where those disagreed with the package, it had said `root_unclear`, and a rarer way of filling them in showed that it was right.
- 350,000 values of polynomials, for their digits and their precision.
- 89,000 calls at positions near 10^12 and up to 2^60, on both sides of the point, to look for panics. None panicked, but about 230 ran out of memory or passed my limit of 3 s. Those that I read asked for some 10^12 digits.
- Odd and malformed text, strong pseudoprimes, and the times for high degrees, many roots and close roots.

## 2027-01-08, of 8c67b28
I found three bugs, all about time or memory where roots are repeated or close. I saw no wrong digit, precision, multiplicity or refusal. The times are from a built program. The last review's bug is still there: x^2003 - 1 took 31 s.

### Bug 1: `roots` doesn't return from a cubic, and keeps taking memory
No value is exact, so a caller may well write 0 as a zero that's known as far as possible. This is x^3 - 3x + 2, which is (x - 1)^2 (x + 2), with such a zero for x^2:

```stet
zero = Padic.zero(Prime(7), max_position)
roots = Polynomial([:int(2), :int(-3), :padic(zero), :int(1)]).roots(Prime(7), precision: 20)
```

**The right answer** is `root_unclear`, by NOTES.md: 1 is a double root if that coefficient is exactly 0, and isn't a root otherwise. Only 20 digits are asked for, and the other coefficients are small integers. Lifting from `...1` gives that refusal in under a millisecond. With the same zero, the roots of x^3 - 7x + 6 are listed as quickly.

**The program** gave no answer, and its memory kept growing. I stopped it at 8 GB, after 82 s. x^4 - 4x^2 + 4 with that zero for x^3 does the same. If the zero has precision 10^9, the cubic is refused after 53 s and 4 GB.

### Bug 2: `lift_root` takes minutes to refuse a long start at a root that's repeated many times
Here f is (x^2 - 2)^25, multiplied out. It has degree 50, and its coefficients fit in an Int. A caller who lifts each listed root further would make this call:

```stet
start = Padic.from_int(Prime(7), 2, precision: 1_000_000).sqrt()
root = f.lift_root(start, precision: 2_000_000)
```

**The right answer** is `root_unclear`, within a second or two. `roots` lists both of f's roots to 2,000,000 digits in 0.1 s, with their multiplicities. In f + x^2 - 2, where the root is simple, the same lift succeeds in 1.2 s.

**The program** gave the right refusal after 130 s, and took 0.8 GB. In the largest base, a start of 100,000 digits took 281 s and 1.7 GB, where the list takes 0.3 s. It needs both a long start and many repeats: (x^2 - 2)^5 takes 1.6 s in base 7.

### Bug 3: many close roots take far longer than README.md says
The input is the product of x - (1 + k * 7^d) for k from 1 to n, with `:integer` coefficients, listed in base 7 to precision 20. This is the least likely of the three to come up.

**The right answer** is those n roots. For very close roots, README.md gives "about a second" if the coefficients have 100,000 digits, and "up to 20 s or so at a million", with no limit on how many roots are close.

**The program** listed the right roots, in these times. README's advice to pass long coefficients as `:padic` only helps in part.

| n | d | Longest coefficient | Time | As `:padic` |
|-:|-:|-:|-:|-:|
| 2 | 50,000 | 100,000 digits | 0.1 s | 0.005 s |
| 10 | 10,000 | 100,000 digits | 1.4 s | 0.3 s |
| 50 | 2,000 | 100,000 digits | 77 s | 36 s |
| 20 | 50,000 | 1,000,000 digits | 189 s | 33 s |

### For the owner to decide
- **A lift isn't cheap when a root has many neighbors, so neither is a list.** In base 2, to precision 20, (x - 1)(x - 2)…(x - n) takes 0.1 s for n = 100, 7 s for 400 and 69 s for 800. At 400 the lifts alone take 5 s, so README's comparison with lifting holds, but nothing warns that the time grows with the cube of the degree.
- **A few digits of a huge integer take seconds.** `from_integer` takes 9 s for the last 20 digits of 2^82589933 - 1 in base 7. It takes 0.5 s if the caller first takes the remainder by 7^20.

### What I tried
The last review searched for roots in bases 2 to 7, so I looked mostly at larger ones. The callers aren't committed, and exact arithmetic in Python judged the drawn cases.
- 151,000 lists and 416,000 lifts, built from known roots in 18 bases up to the largest. The roots were close, nested, repeated, after the point or in an extension, and 59,000 lists had p-adic coefficients. All 349,000 listed roots were put back in, and the answer's precision was checked too. My judge couldn't settle 5,200 lists that were `root_unclear`, with both p-adic coefficients and roots in an extension.
- 15,000 rounds of products, quotients, values and lifts at up to 1,300 words, and powers of the shorter values. Most digits were patterns, such as all the largest, nearly all zero or periodic. The bases included two of the transform's own primes, and the smallest and largest Int were used as exponents, coefficients and parts of fractions.
- The same calls at up to 50,000 digits in an optimized build, a development build and a JavaScript build, which all printed the same. I also added the package to a new program, and ran the tour.
- The times of Chebyshev, Mignotte and iterated quadratic polynomials, and of the exponential series, which were all under half a second. `value_at` met the ticket's second at 100,000 digits in bases 2, 7 and the largest, on both sides of the point.
