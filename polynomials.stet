// Polynomials, as a caller writes them and as one call works on them.
//
// A `Polynomial` has no base of its own, so the same one can be used in several. It has three
// calls: `value_at` in evaluation.stet, `lift_root` in lifting.stet and `roots` in roots.stet. Each
// makes a `PolynomialInBase`, and works on that by way of terms.stet.
part of padic

// An integer is exact, so it never limits how far a root can be lifted.
pub type Coefficient = int(Int) | integer(Integer) | padic(Padic)

fn Coefficient.is_exact_zero(self) -> Bool {
  self is :int(0) or (self is :integer(n) and n.is_zero())
}

fn Coefficient.to_integer(self) -> Integer? {
  match self {
    :int(n) => Integer.from_int(n)
    :integer(n) => n
    :padic(_) => none
  }
}

// This is for a coefficient that's read just once. Unlike `in_base`, it doesn't convert a big
// integer if the precision leaves it no digits, or too many.
fn Coefficient.to_padic(self, prime: Prime, precision: Position) -> Padic fails Problem {
  match self {
    :int(n) => Padic.from_int(prime, n, precision)
    :integer(n) => Padic.from_integer(prime, n, precision)
    :padic(x) => x.truncate(precision)
  }
}

fn Coefficient.in_base(self, prime: Prime) -> CoefficientInBase {
  from self

  match self {
    :int(n) => :int(n)
    :integer(n) if n.is_zero() => :int(0)
    :integer(n) => :big(SignedDigits(prime, n))
    :padic(x) => :padic(x)
  }
}

pub type Polynomial { coefficients: List<Coefficient> }

// The constant comes first, so [-2, 0, 1] is x^2 - 2.
pub fn Polynomial.new(take coefficients: List<Coefficient>) -> Polynomial {
  Polynomial { coefficients }
}

pub fn Polynomial.of_ints(coefficients: [Int]) -> Polynomial {
  Polynomial(coefficients.map(n => Coefficient.int(n)))
}

fn Polynomial.has_other_prime(self, prime: Prime) -> Bool {
  @coefficients.any(each => each is :padic(x) and x.prime != prime)
}

// In one base

// A call reads each coefficient again and again, and writing a big integer in the base takes as
// long as many products. So that's done once, and a big integer is kept here only as its digits.
type CoefficientInBase = int(Int) | big(SignedDigits) | padic(read Padic)

// All the digits of an integer that isn't zero. The sign is kept apart, since a negative number's
// digits never end.
data SignedDigits { magnitude: Padic, is_negative: Bool }

fn SignedDigits.new(prime: Prime, n: Integer) -> SignedDigits {
  require not n.is_zero()

  SignedDigits { magnitude: whole_magnitude(prime, n), is_negative: n.negative }
}

fn CoefficientInBase.is_negative(self) -> Bool {
  (self is :int(small) and small < 0) or (self is :big(n) and n.is_negative)
}

// Returns none for an exact zero.
fn CoefficientInBase.valuation(self, prime: Prime) -> Position? {
  match self {
    :int(n) => if n == 0 { none } else { prime.radix.zeros_in(u64(i128(n).abs())) }
    :big(n) => n.magnitude.valuation
    :padic(x) => x.valuation
  }
}

// A p-adic coefficient may have fewer digits than are asked for.
fn CoefficientInBase.digits_below(self, prime: Prime, precision: Position) -> Padic fails Problem {
  match self {
    :int(n) => Padic.from_int(prime, n, precision)
    :big(n) if n.is_negative => n.magnitude.with_precision(precision).neg()
    :big(n) => n.magnitude.with_precision(precision)
    :padic(x) => x.truncate(precision)
  }
}

type PolynomialInBase { prime: Prime, coefficients: List<CoefficientInBase> }

fn PolynomialInBase.new(prime: Prime, coefficients: [Coefficient]) -> PolynomialInBase {
  from coefficients

  PolynomialInBase { prime, coefficients: coefficients.map(each => each.in_base(prime)) }
}

fn PolynomialInBase.of_integers(prime: Prime, integers: [Integer]) -> PolynomialInBase {
  from constants

  coefficients = integers.map(n => match n.to_int() {
    some(small) => CoefficientInBase.int(small)
    none => :big(SignedDigits(prime, n))
  })

  PolynomialInBase { prime, coefficients }
}

fn PolynomialInBase.is_exact_zero(self) -> Bool { @coefficients.all(each => each is :int(0)) }

// Returns the valuations of the coefficients up to that of x^last.
fn PolynomialInBase.valuations(self, last: Size) -> List<Position?> {
  @coefficients[..last + 1].map(each => each.valuation(@prime))
}
