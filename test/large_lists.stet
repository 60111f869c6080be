// Lists roots at sizes that the other tests don't reach. A search that tried every digit, or took
// close roots a digit at a time, wouldn't finish.
import big { Integer }
import padic { Coefficient, Padic, Polynomial, Prime, Root }

data WrongList { polynomial: Text }

const digits = 1_000_000

fn check(polynomial: Str, found: [Root], expected: [Padic]) {
  if found != expected.map(value => Root { value, multiplicity: 1 }) {
    fail WrongList { polynomial }
  }
}

fn check_largest_base() {
  prime = Prime(9_223_372_036_854_775_783)
  var f: List<Integer> = [Integer.from_int(1)]
  for root in 1..=50 {
    f.insert(0, Integer.from_int(0))
    for at in 0..root { f[at] = f[at].sub(f[at + 1].mul_int(root)) }
  }

  found = Polynomial(f.map(n => Coefficient.integer(n))).roots(prime, 100)
  check("(x - 1) ... (x - 50)", found, List.filled_by(50, at => Padic.from_int(prime, at + 1, 100)))
}

fn check_long_roots() {
  seven = Prime(7)
  x = Padic.from_int(seven, 2, digits).sqrt()
  check("x^2 - 2", Polynomial.of_ints([-2, 0, 1]).roots(seven, digits), [x, x.neg()])

  // Roots that share some digits lose as many of the coefficients'. These differ by 1 where x
  // has 0.
  var shared = digits / 3
  while x.digit(shared) != 0 { shared += 1 }
  y = x.add(Padic.from_integer(seven, Integer.from_int(7).pow(shared), digits))
  close = Polynomial([:padic(x.mul(y)), :padic(x.add(y).neg()), :int(1)])
  check(
    "close roots",
    close.roots(seven, digits),
    [x, y].map(each => each.truncate(digits - shared)),
  )
}

fn main() {
  check_largest_base()
  check_long_roots()
}
