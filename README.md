# padic
This is a Stet package of p-adic numbers, for students of number theory and the programs that they write. A p-adic number is written in a prime base p, and its digits run forever to the left. Two such numbers are close when their rightmost digits agree.

The package does arithmetic, takes square roots, finds the roots of polynomials and recognizes small fractions. A program can hold only some of a number's digits, so each value records how many are known, and no operation reports a digit that its inputs don't determine.

## Getting started
Add the package to a program with `stet add DIR local/padic`, where DIR is this folder. The first time, that takes over a minute on four cores. The program's first `stet prove` takes about twenty seconds longer too, since it proves part of the package again.

To make a value, choose a prime and a *precision*, which is the number of digits that are known to the left of the point. So 1/3 in base 7, to precision 8, is `...44444445`. The dots stand for the digits that aren't known.

```stet
import local/padic { Padic, Prime }

fn main() {
  seven = Prime(7)
  third = Padic.from_fraction(seven, 1, 3, precision: 8)
  Console.print("{third}")  // ...44444445

  two = Padic.from_int(seven, 2, precision: 8)
  Console.print("{two.sqrt()}")  // ...21216213

  // Dividing by 49 moves the point, so two fewer digits are known to its left.
  quotient = third.div(Padic.from_int(seven, 49, precision: 20))
  Console.print("{quotient}")  // ...444444.45
  if quotient.to_fraction() is some(fraction) { Console.print("{fraction}") }  // 1/147
}
```

Each example on this page is a whole program, with what it prints in its comments. Save one as src/main.stet, and run `stet run src/main.stet`. For a longer tour, run `stet run demo/main.stet` in this folder.

## Values
The digit at *position* n is worth p^n, so the digits after the point have negative positions. A value knows every digit below its `precision`, so precision 8 means "known modulo p^8". Its `valuation` is the position of its lowest digit that isn't zero, and its *significant* digits run from there up to the precision. For example, `...444444.45` has precision 6, valuation -2 and eight significant digits.

| Call | What it does |
|-|-|
| `Padic.from_int`, `from_fraction`, `zero` | Make a value to a given precision. `from_integer` and `from_big_fraction` take big integers. |
| `"{x}"`, `Padic.parse` | Write and read digit strings: `...3131.32`, or `...12 * 5^-7` away from the point. Bases up to 36 use letters, and larger ones look like `...36:0.35`. |
| `digit(position)` | Returns one digit, or none if it isn't known. |
| `significant_digits()`, `looks_zero()` | Say how many significant digits there are, and whether there are none. |
| `truncate(precision)` | Forgets digits. |
| `agrees_with`, `==` | Compare the digits that both sides know. `==` also needs the same precision. |
| `add`, `sub`, `neg` | Keep the lower precision. |
| `mul`, `div` | Keep the smaller number of significant digits. `div` fails with `zero_divisor` if the divisor's known digits are all zero. |
| `pow(n)` | Gains a significant digit for each factor of p in n. In base 2, an even power of a single significant digit gains one more. |
| `sqrt()` | Returns one root, whose `neg` is the other. It fails with `not_a_square` if the digits prove that there's none, and with `too_few_digits` if they don't settle it. `squareness()` only asks. |
| `to_fraction(limit)` | Returns the small fraction that has all the known digits, or none. The limit is optional, and `to_big_fraction` takes a big one. A match can be chance, unless the value has many more digits than the fraction. |

## Polynomials
A polynomial is made from its coefficients, with the constant first, so `Polynomial.of_ints([-1, 0, 0, 1])` is x^3 - 1.

```stet
import local/padic { Padic, Polynomial, Prime }

fn main() {
  seven = Prime(7)

  // This is the root of x^3 - 1 that ends in 2.
  cubic = Polynomial.of_ints([-1, 0, 0, 1])
  root = cubic.lift_root(Padic.parse(seven, "...2"), precision: 12)
  Console.print("{root}")  // ...443426203642

  // A root that's put back in gives zeros.
  Console.print("{cubic.value_at(root)}")  // ...000000000000

  // These are all the roots of (x - 1)^2 (7x - 1), which need no start.
  roots = Polynomial.of_ints([-1, 9, -15, 7]).roots(seven, precision: 4)
  Console.print("{roots.map(each => each.value)}")  // [...0001, ...0000.1]
  Console.print("{roots.map(each => each.multiplicity)}")  // [2, 1]
}
```

`Polynomial(…)` takes any mix of three kinds of coefficient: `:int` for an Int, `:integer` for a big integer and `:padic` for a value. So `Polynomial([:padic(a.neg()), :int(0), :int(0), :int(1)])` is x^3 - a. An integer is exact, but a p-adic coefficient has unknown digits, which can shorten an answer or leave it unclear.

### Putting a value in
`value_at(x)` returns the polynomial's value, with x's prime and precision. Any digits further left are dropped.

The answer has less precision only where the inputs determine no more. That can happen if x has digits after the point or a negative precision, or if a coefficient is p-adic. In base 5, x^2 at `...012.3` is `...12.34`.

### Lifting a root
To *lift* a root is to work out more of its digits from its last few, which are called the *start*. `lift_root(start, precision)` returns the root that ends in the start's digits. It has the precision that you ask for, or less if p-adic coefficients determine no more.

The call fails with `no_root` if no root ends in those digits. It fails with `root_unclear` if they don't single out one *simple* root, which is a root that isn't repeated.

### Listing every root
`roots(prime, precision)` lists each p-adic root once, as a `Root` with a `value` and a `multiplicity`. Roots that lie only in an extension of the p-adic numbers are left out, so the list may be empty. Of two roots, the first has the smaller digit at the lowest position where they differ.

A root has the precision that you ask for, or less if p-adic coefficients determine no more. If it takes more digits to single it out, even from a root in an extension, it has just that many. So a simple root from the list works as the start of a lift.

The call fails with `root_unclear` in just two cases: the polynomial is zero, or the known digits of its p-adic coefficients don't settle the list.

### Checking a guess
A root gives zeros when it's put back in, but so can a wrong guess. To find out whether a root ends in a guess's digits, lift the guess to its own precision.

```stet
import local/padic { Padic, Polynomial, Prime }

fn main() {
  // In base 2, no root of x^2 - 17 ends in these digits, and yet they give zeros.
  quadratic = Polynomial.of_ints([-17, 0, 1])
  wrong = Padic.parse(Prime(2), "...01101001")
  Console.print("{quadratic.value_at(wrong)}")  // ...00000000

  _ = quadratic.lift_root(wrong, wrong.precision) catch problem {
    Console.print("{problem}")  // no root of the polynomial ends in these digits
  }

  right = Padic.parse(Prime(2), "...11101001")
  Console.print("{quadratic.lift_root(right, right.precision)}")  // ...11101001
}
```

If the lift is `root_unclear`, as it is at a repeated root, list the roots to the guess's precision, and see whether one `agrees_with` the guess. That checks as many digits as the listed root has.

## Speed
The time for arithmetic grows a little faster than the number of digits. A word holds as many digits as fit in 63 bits, which is 22 in base 7. Long values are multiplied by vectorized number-theoretic transforms, and divided by Newton's method. These are rough times in base 7, on one core of a recent Xeon:

| Digits | add | mul | div | sqrt | lift a cubic's root | print |
|-:|-:|-:|-:|-:|-:|-:|
| 20 | 70 ns | 60 ns | 160 ns | 320 ns | 7 µs | 120 ns |
| 1,000 | 140 ns | 2 µs | 3 µs | 9 µs | 25 µs | 2 µs |
| 1,000,000 | 90 µs | 13 ms | 24 ms | 29 ms | 51 ms | 3 ms |
| 100,000,000 | 23 ms | 1.5 s | 5 s | 6 s | 11 s | 0.8 s |

The last row takes 1 GB of memory. To measure your own machine, build with `stet build bench/main.stet -o tmp/bench`, and run `tmp/bench 20 1000 1000000`.

**A polynomial's value** takes about 2√n long products at degree n if the coefficients are small integers, and one more for each p-adic coefficient. At degree 50 and 100,000 digits, that's 12 ms in base 7 and 0.4 s in the largest base.

**A list of roots** takes a search, and then about as long as lifting each root, however far from the point it is. With short coefficients, the search grows with the square of the degree, and takes 0.4 s at degree 1,000 in the largest base. A coefficient that's a zero adds little to a short list or a refusal, however far it's known. So does one with a few far digits, such as `...1 * 7^1000000000001`, except as Limits says.

**Repeated and close roots** cost more, since n roots that share d digits cancel n times d digits of the polynomial's value. These times are for short lists in base 7, with integer coefficients of 100,000 digits. With a million digits, expect 10 to 20 times as long.

| Roots | n = 25 | n = 50 | Grows like |
|-|-:|-:|-|
| One, repeated n times | 2 s | 3 s | n |
| n that part at about the same digit, as 1 + k * 7^2000 do | 0.5 s | 2 s | n^2 |
| n that part one at a time, as 7^(80k) - 1 do | 3 s | 25 s | n^3 |

More roots usually mean longer coefficients too, which adds a factor of n. So in base 2, the time for (x - 1)(x - 2)…(x - n) grows with the cube of n, and is 2 s for n = 800.

Once close roots have parted, each doubling of the further digits adds about the middle row's time, and more as the roots get longer. So that row's 50 roots take 10 s to precision 2,100, and 17 s to 10,000, while lifting any one of them takes a second. A lift at a repeated root is refused in about the time that it takes to list the roots to the start's length.

## Limits
- **The base** can be any prime that fits in an Int. Mixing two primes in one operation, or in a polynomial and its call, is a bug in the caller, and panics.
- **A result** can have up to 2^48 significant digits, and lie up to 2^60 places from the point. Beyond that, the call fails with `out_of_range`.
- **Running out of memory stops the program,** and that can happen far below 2^48 digits, even for a short input. The value of the constant 7 at `... * 3^1000000000000` does it. So a program that parses other people's values needs a limit of its own.
- **The time of `to_big_fraction` grows with the square of the length.** A million digits in base 7, with a limit of two million bits, take about a minute.
- **`from_integer` reads the whole integer,** however few digits are asked for. Twenty digits of 2^82589933 - 1 take about 10 s.
- **A list has to reach the digit where two roots part.** If a coefficient's far digits part a repeated root into p-adic ones, the list is long whatever precision you ask for. With `...4 * 7^1000000000000` for c, x^3 + c x^2 - 3x + 2 has two roots that share 5 * 10^11 digits, so it runs out of memory.
- **A lift may have to reach a coefficient's far digits.** It works out every digit up to them if they cancel the rest of the polynomial's value at the start, or leave a simple root there in place of a repeated one.
- **A refusal may read every digit of a repeated root's own p-adic coefficients.** With a million digits in each coefficient of (x^2 - 2)^25, the list is refused after 8 s. So pass an integer as an integer.

## What's proved
The proofs are about what a call returns or fails with, and don't rule out a panic or a call that never ends. The answers of `lift_root`, `roots` and `value_at` are only tested. laws.stet states the main rules, in terms that meaning.stet defines.

A *short* value has at most 159 words of significant digits. That's 10,017 digits in base 2, 3,498 in base 7, and 159 in the largest bases. Longer ones are multiplied by transforms in floating point, and the proofs of digits stop there.

**No digit is reported unless the inputs determine it.** Whatever the inputs' unknown digits are, the exact answer has every digit of the result, as `digit` reads them.
- At any length, that's proved of `add`, `sub`, `neg`, `truncate`, `from_int`, `from_integer` and `from_fraction`.
- For a short result, it's proved of `mul`, `div`, `pow` and `from_big_fraction`.
- For a short input, it's proved of `sqrt`: every square root has the digits of the result, or of its negative.

**Precision.** At any length, each of those calls returns as many digits as the table under Values says, or as were asked for. `sqrt` keeps the number of significant digits, less one in base 2. `digit` returns a digit exactly for the positions below the precision.

**Comparing.** `agrees_with` is true exactly when the two values have the same digits wherever both are known.

**Divisors.** `div` fails with `zero_divisor` exactly when the divisor's known digits are all zero, and so does a negative power. Other divisions, and all multiplications, succeed if both sides' significant digits lie within 2^58 places of the point.

**Square roots.** At any length, `sqrt` never fails with `not_a_square` if some square has the known digits. It fails with `too_few_digits` exactly when those are all zero, or in base 2 are just ...1 or ...01 at an even valuation. It has no other failure. If the input is short, the result's square has all of the input's digits.

**Fractions.** A fraction that's returned is within the limit and has every known digit. Both are checked on every call, which returns none if the check fails. For `to_fraction`, the check is proved at any length. For `to_big_fraction`, its test of the digits is proved if the value is short or the denominator fits in 159 words. Finding the fraction is only tested.

**Guards.** In core/, no index is out of range, no sum or shift overflows, and nothing is divided by zero. It can still panic on a check of its own, such as for a bad argument or a transform of over 2^36 words.

The proofs about `not_a_square` and a square root's digits assume that the base is a prime. That `Prime` accepts exactly the primes is only tested. All the proofs assume the claims of Stet's own `big` and standard library.

## What's only tested
Each of these has tests, and no proof.
- **The digits of long results.** Products and quotients are compared with big integers on each side of every change of method, and products of drawn sizes with long multiplication. test/million_digits.stet checks a million digits. test/optimized.sh runs that and the tests again on optimized code, which uses the processor's vector instructions.
- **That no more digits are determined than are returned.** The tests fill in the inputs' unknown digits in several ways, and expect the exact answers to differ in the very next digit.
- **All of lifting.** It's tried on drawn polynomials whose roots are fractions, irrational, close, repeated or in an extension. With p-adic coefficients, the verdict and the digits have to be those that several ways of filling them in share. Roots, starts and terms at the last positions have to give the same answers as near the point.
- **That a list has every root once, with the right digits and multiplicity.** It's tried on drawn polynomials of those same kinds, and compared with a search of every digit in small bases. With p-adic coefficients, each one's next few digits are filled in in every way, in bases 2 and 3, and there has to be a list exactly when all of those have the same one. For x^2 - a, it's compared with `sqrt`. test/large_lists.stet checks degree 50 in the largest base, and a million digits.
- **Time, and far coefficients beside repeated roots.** tests/costs.tests limits the work for drawn roots that are repeated or close. Far zeros have to give the exact polynomial's list or be refused, and far digits the answer that near ones do. test/hard_roots.sh limits the time and memory of some large cases.
- **A polynomial's value, and its precision.** Drawn values and coefficients of every kind are compared with exact fractions, for several ways of filling in the unknown digits. If the answer has less precision than the value, two of those have to differ in the very next digit. Listed and lifted roots are put back in, and have to give zeros. Terms at the last positions have to give the same answers as near the point, and test/long_values.stet checks degree 50 at 100,000 digits.
- **Which square root is returned,** and that a small fraction is found whenever there is one, in its lowest terms. Both are compared with a search in a few small bases.
- **Writing and reading text.** So the digits that `digit` returns are proved, and printing the same ones is tested.
- **The examples on this page.** test/importer.sh adds the package to a new program, and runs each of them there.
- **That no valid call panics,** including at the last positions, and that every call ends.

## What's checked at run time
The proofs rely on these checks, each of which panics if it fails.
- Each time a value is made, its lowest significant digit isn't zero, and it has words enough for its digits.
- A divisor's lowest significant digit has an inverse.
- Each step of a square root starts from a guess whose lowest digit isn't zero.
