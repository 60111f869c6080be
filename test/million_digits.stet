// Runs each operation on a million digits, and checks its answer with ordinary big integers. The
// other tests use values that are too short to reach the larger transforms.
import big { Integer }
import padic { Padic, Polynomial, Prime }

const digits = 1_000_000

data WrongAnswer { operation: Text, prime: Int }

// Reads a whole number back from its printed digits.
fn integer(x: Padic) -> Integer {
  Integer.parse_radix("{x}".trim_prefix("..."), x.prime.value(), digits) else panic("it's whole")
}

// `square` has to be a square in this base. The cubic is x^3 - x - 6 + 2 p^3, with a root near 2.
fn check_base(p: Int, square: Int) {
  prime = Prime(p)
  modulus = Integer.from_int(p).pow(digits - 1)
  x = Padic.from_int(prime, square, digits).sqrt()
  cubic = Polynomial.of_ints([2 * p.pow(3) - 6, -1, 0, 1])
  y = cubic.lift_root(Padic.from_int(prime, 2, 2), digits)
  (a, b) = (integer(x), integer(y))

  errors: List<(Text, Integer)> = [
    ("sqrt", a.mul(a).sub_int(square)),
    ("lift_root", b.pow(3).sub(b).add_int(2 * p.pow(3) - 6)),
    ("add", integer(x.add(y)).sub(a).sub(b)),
    ("sub", integer(x.sub(y)).sub(a).add(b)),
    ("mul", integer(x.mul(y).truncate(digits)).sub(a.mul(b))),
    ("div", integer(y.div(x)).mul(a).sub(b)),
    ("pow", integer(x.pow(-5)).mul(a).mul_int(square * square).sub_int(1)),
  ]

  for (operation, error) in errors {
    division = error.div_rem_floor(modulus) else panic("the modulus isn't 0")
    if not division.remainder.is_zero() { fail WrongAnswer { operation, prime: p } }
  }

  if Padic.parse(prime, "{y}") != y { fail WrongAnswer { operation: "parse", prime: p } }
  if Padic.from_integer(prime, b, digits) != y {
    fail WrongAnswer { operation: "from_integer", prime: p }
  }

  found = Padic.from_fraction(prime, -355, 113, digits).to_fraction()
  if found.map(fraction => "{fraction}") != "-355/113" or x.to_fraction() is not none {
    fail WrongAnswer { operation: "to_fraction", prime: p }
  }
}

fn main() {
  check_base(2, -7)
  check_base(7, 2)
}
