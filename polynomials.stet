// Polynomials and their coefficients.
//
// A polynomial has three calls: `value_at` in evaluation.stet, `lift_root` in lifting.stet and
// `roots` in roots.stet. What they share is here and in terms.stet.
part of padic

// An integer is exact, so it never limits how far a root can be lifted.
pub type Coefficient = int(Int) | integer(Integer) | padic(Padic)

fn Coefficient.is_exact_zero(self) -> Bool {
  self is :int(0) or (self is :integer(n) and n.is_zero())
}

fn Coefficient.is_negative(self) -> Bool {
  (self is :int(small) and small < 0) or (self is :integer(n) and n.negative)
}

fn Coefficient.to_integer(self) -> Integer? {
  match self {
    :int(n) => Integer.from_int(n)
    :integer(n) => n
    :padic(_) => none
  }
}

// Returns none for an exact zero.
fn Coefficient.valuation(self, prime: Prime) -> Position? {
  match self {
    :int(n) => if n == 0 { none } else { prime.radix.zeros_in(u64(i128(n).abs())) }
    :integer(n) => if n.is_zero() { none } else { whole_magnitude(prime, n).valuation }
    :padic(x) => x.valuation
  }
}

// A p-adic coefficient may have fewer digits than are asked for.
fn Coefficient.digits_below(self, prime: Prime, precision: Position) -> Padic fails Problem {
  match self {
    :int(n) => Padic.from_int(prime, n, precision)
    :integer(n) => Padic.from_integer(prime, n, precision)
    :padic(x) => x.truncate(precision)
  }
}

pub type Polynomial {
  coefficients: List<Coefficient>,

  // All the digits of each big integer, without its sign. This is empty until `converted` fills it
  // in, for the base of one call.
  magnitudes: List<Padic?> = [],
}

// The constant comes first, so [-2, 0, 1] is x^2 - 2.
pub fn Polynomial.new(take coefficients: List<Coefficient>) -> Polynomial {
  Polynomial { coefficients }
}

pub fn Polynomial.of_ints(coefficients: [Int]) -> Polynomial {
  Polynomial(coefficients.map(n => Coefficient.int(n)))
}

fn Polynomial.is_in_base(self, prime: Prime) -> Bool {
  not @coefficients.any(each => each is :padic(x) and x.prime != prime)
}

// Writing a big integer in the base takes as long as many products, so a call that reads each
// coefficient again and again does this first.
fn Polynomial.converted(take self, prime: Prime) -> Polynomial {
  magnitudes = @coefficients.map(each => {
    if each is :integer(n) and not n.is_zero() { some(whole_magnitude(prime, n)) } else { none }
  })

  Polynomial { ..self, magnitudes }
}

fn Polynomial.valuations(self, prime: Prime) -> List<Position?> {
  List.filled_by(@coefficients.size, power => match @magnitudes.get(power) {
    some(some(magnitude)) => some(magnitude.valuation)
    else => @coefficients[power].valuation(prime)
  })
}

fn Polynomial.digits_below(self, power: Size, prime: Prime, precision: Position) -> Padic
    fails Problem {
  coefficient = @coefficients[power]
  some(some(magnitude)) =
    @magnitudes.get(power) else return coefficient.digits_below(prime, precision)
  digits = magnitude.with_precision(precision)
  if coefficient.is_negative() { digits.neg() } else { digits }
}
