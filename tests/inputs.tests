// Makes the package's values and polynomials from text, or from the exact models' numbers. These
// call the package, so they're kept out of the models.
import big { Integer }
import padic { Coefficient, Padic, Polynomial, Prime }
import ./model { Exact }

pub fn to_padic(number: Exact, p: Int, precision: Int) -> Padic {
  Padic.from_big_fraction(Prime(p), number.top, number.bottom, precision)
}

pub fn of_integers(coefficients: [Integer]) -> Polynomial {
  Polynomial(coefficients.map(n => Coefficient.integer(n)))
}

// Reads coefficients that are separated by commas. One is exact unless it's written with dots.
pub fn parse_polynomial(coefficients: Str, p: Int) -> Polynomial {
  Polynomial(coefficients.split(',').map(text => match text.trim().to_int() {
    some(n) => Coefficient.int(n)
    none => Coefficient.padic(Padic.parse(Prime(p), text.trim()))
  }))
}
