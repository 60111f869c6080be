// Works out a polynomial's terms on a disc, which lifts, lists and values all depend on.
//
// A value that's known to n digits stands for a *disc*: the numbers a + p^n t, where t has no
// digits after the point. That value is the disc's *center*. Write f(a + p^n t) as g0 + g1 t +
// g2 t^2 + ..., and call g0, g1, ... the *terms*. The *lowest* are those of the lowest valuation.
part of padic

// Stands for the polynomial f(p^point x) / p^term, where `point` is the start's valuation, and
// `term` is the lowest that any c x^i has there. The work is done on that one, with the start moved
// to match, so it stays near the point however far away the root and the terms are.
data Scale { point: Int, term: i128 }

// Takes each coefficient's valuation. Returns none if the polynomial is exactly zero.
fn Scale.at(point: Int, valuations: [Position?]) -> Scale? {
  var lowest: i128? = none
  for power, known in valuations {
    valuation = known else continue
    term = valuation + i128(power) * point
    lowest = min(lowest else term, term)
  }

  Scale { point, term: try lowest }
}

fn Polynomial.scale_at(self, start: Padic) -> Scale {
  Scale.at(start.valuation, @valuations(start.prime)) else panic("the polynomial isn't zero")
}

// Returns how many places to the left a coefficient moves.
fn Scale.shift(self, power: Size) -> i128 { i128(power) * @point - @term }

// Returns a coefficient of the scaled polynomial, up to `working` if it's known that far.
fn Polynomial.scaled_coefficient(
  self,
  power: Size,
  prime: Prime,
  scale: Scale,
  working: Position,
) -> Padic fails Problem {
  coefficient = @coefficients.get(power) else return Padic.zero(prime, working)
  shift = scale.shift(power)
  end = working - shift
  if coefficient.is_exact_zero() or end < -max_position { return Padic.zero(prime, working) }

  digits = @digits_below(power, prime, Int(min(end, max_position)))
  digits.moved_to(Int(digits.valuation + shift))
}

// Returns how far the scaled polynomial's coefficients are all known, up to `wanted`.
fn Polynomial.known_precision(self, scale: Scale, wanted: Int) -> Int {
  var known = wanted
  for power, coefficient in @coefficients {
    :padic(x) = coefficient else continue
    determined = x.precision + scale.shift(power)
    if determined < known { known = Int(determined) }
  }

  known
}

// Returns the scaled polynomial's coefficients in powers of x - center, up to that of `last`. They
// have the `working` precision, if they're known that far.
fn Polynomial.expanded(
  self,
  center: Padic,
  scale: Scale,
  last: Size,
  working: Position,
) -> List<Padic> fails Problem {
  size = if center.looks_zero() { last + 1 } else { @coefficients.size }
  var rest = List.filled_by(size, power => @scaled_coefficient(power, center.prime, scale, working))
  if center.looks_zero() { return rest }

  exact_center = center.with_precision(working)
  List.filled_by(last + 1, _ => divide_by_linear(edit rest, exact_center))
}

// Returns enough of the terms g0, g1, ..., g[last] on the center's disc to hold all the lowest,
// with their lowest digit if it's known. It starts at the `working` precision, and only goes
// further if it has to, since both the number of terms and their length grow with that.
fn Polynomial.low_terms(
  self,
  center: Padic,
  scale: Scale,
  last: Size,
  take working: Position,
) -> List<Padic> fails Problem {
  position = center.precision
  loop {
    reached = if position == 0 { last } else { min(last, (working - 1) / position) }
    around = @expanded(center, scale, reached, working)
    terms = List.filled_by(around.size, at => around[at].moved_left(at * position))
    if terms.any(term => term.valuation < working) { return terms }
    working *= 2
  }
}

// The last of the lowest terms on a disc is g[power]. If its known digits are all zero, its true
// valuation may be higher.
data LowestTerm { valuation: i128, power: Size, is_known: Bool }

// Returns the scaled polynomial's lowest term on the center's disc.
fn Polynomial.lowest_term(self, center: Padic, scale: Scale) -> LowestTerm fails Problem {
  terms = @low_terms(center, scale, @coefficients.size - 1, center.precision + 1)
  valuation = terms.map(term => term.valuation).min() else panic("there are terms")
  power = terms.find_last_where(term => term.valuation == valuation) else panic("one is the lowest")
  LowestTerm { valuation, power, is_known: not terms[power].looks_zero() }
}

// Divides a polynomial by x - center, and returns the remainder, which is its value there.
fn divide_by_linear(edit coefficients: List<Padic>, center: Padic) -> Padic fails Problem {
  if coefficients.is_empty() { return Padic.zero(center.prime, center.precision) }
  for power in reverse 1..coefficients.size {
    coefficients[power - 1] = coefficients[power].mul(center).add(coefficients[power - 1])
  }

  coefficients.remove(0)
}
