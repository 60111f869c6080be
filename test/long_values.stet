// Puts values of 100,000 digits into a polynomial of degree 50, whose closed form is a check that
// takes only a power and a few products.
import padic { Padic, Polynomial, Prime }

data WrongValue { prime: Int, valuation: Int }

const digits = 100_000

// The polynomial is 1 - x + x^2 - ... + x^50, which is (x^51 + 1) / (x + 1).
fn check(p: Int, valuation: Int) {
  prime = Prime(p)
  one = Padic.from_int(prime, 1, digits + 2)
  place = Padic.from_int(prime, p, digits + 1).pow(valuation)
  x = Padic.from_fraction(prime, 1_234_567, 1_000_003, digits).mul(place)
  found = Polynomial.of_ints(List.filled_by(51, power => 1 - power % 2 * 2)).value_at(x)

  // With digits after the point, the derivative is about 50 x^49.
  precision = x.precision + if valuation < 0 { 49 * valuation + Int(p == 2) } else { 0 }
  if found.precision != precision or not found.mul(x.add(one)).agrees_with(x.pow(51).add(one)) {
    fail WrongValue { prime: p, valuation }
  }
}

fn main() {
  for p in [2, 7, 9_223_372_036_854_775_783] {
    for valuation in [0, -digits / 2] { check(p, valuation) }
  }
}
