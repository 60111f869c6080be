// Works out a polynomial's terms on a disc, which lifts, lists and values all depend on.
//
// A value that's known to n digits stands for a *disc*: the numbers a + p^n t, where t has no
// digits after the point. That value is the disc's *center*. Write f(a + p^n t) as g0 + g1 t +
// g2 t^2 + ..., and call g0, g1, ... the *terms*. The *lowest* are those of the lowest valuation.
part of padic

// Stands for the *scaled* polynomial f(p^point x) / p^term, where `point` is the valuation of a
// disc's center, and `term` is the lowest that any c x^i has there. The work is done on that one,
// with the center moved to match, so it stays near the point however far away the disc and the
// terms are.
data Scale { point: Int, term: i128 }

// The polynomial can't be exactly zero.
fn PolynomialInBase.scale_at(self, point: Int) -> Scale {
  var lowest: i128? = none
  for power, coefficient in @coefficients {
    valuation = coefficient.valuation(@prime) else continue
    term = valuation + i128(power) * point
    lowest = min(lowest else term, term)
  }

  Scale { point, term: lowest else panic("the polynomial isn't zero") }
}

// Returns how many places to the left a coefficient moves.
fn Scale.shift(self, power: Size) -> i128 { i128(power) * @point - @term }

// Returns a coefficient of the scaled polynomial, up to `working` if it's known that far.
fn PolynomialInBase.scaled_coefficient(self, power: Size, scale: Scale, working: Position) -> Padic
    fails Problem {
  coefficient = @coefficients[power]
  shift = scale.shift(power)
  end = working - shift
  if coefficient is :int(0) or end < -max_position { return Padic.zero(@prime, working) }

  digits = coefficient.digits_below(@prime, Int(min(end, max_position)))
  digits.moved_left(Int(shift))
}

// Returns the scaled polynomial's first `count` coefficients.
fn PolynomialInBase.scaled_coefficients(
  self,
  count: Size,
  scale: Scale,
  working: Position,
) -> List<Padic> fails Problem {
  List.filled_by(count, power => @scaled_coefficient(power, scale, working))
}

// Returns how far the scaled polynomial's coefficients are all known, up to `wanted`.
fn PolynomialInBase.known_precision(self, scale: Scale, wanted: Int) -> Int {
  var known = wanted
  for power, coefficient in @coefficients {
    :padic(x) = coefficient else continue
    determined = x.precision + scale.shift(power)
    if determined < known { known = Int(determined) }
  }

  known
}

// Gives a scaled polynomial's terms one at a time, since each takes a division by x - a.
type Expansion {
  // What's left of the polynomial after those divisions.
  rest: List<Padic>,

  // This is a, the exact number that has zeros above the center's digits.
  origin: Padic,
  center_precision: Position,

  // The next term is g[power].
  power: Size = 0,
}

// The work is done to the `working` precision, as far as the coefficients are known.
fn PolynomialInBase.expansion(self, center: Padic, scale: Scale, working: Position) -> Expansion
    fails Problem {
  Expansion {
    rest: @scaled_coefficients(@coefficients.size, scale, working),
    origin: center.with_precision(working),
    center_precision: center.precision,
  }
}

fn Expansion.next_term(edit self) -> Padic fails Problem {
  term = divide_by_linear(edit @rest, @origin).moved_left(@power * @center_precision)
  @power += 1
  term
}

// Returns a lower limit on the valuations of all the terms that are left, if any are.
fn Expansion.lower_limit(self) -> Int? {
  lowest = try @rest.min_by(coefficient => coefficient.valuation)
  lowest.valuation + @power * @center_precision
}

// Returns the scaled polynomial's terms g0, g1, ..., g[last] on the center's disc.
fn PolynomialInBase.terms(
  self,
  center: Padic,
  scale: Scale,
  last: Size,
  working: Position,
) -> List<Padic> fails Problem {
  require center.valuation == 0

  // A center with no digits makes x the same as t, so the later coefficients needn't be read.
  if center.looks_zero() { return @scaled_coefficients(last + 1, scale, working) }

  var expansion = @expansion(center, scale, working)
  List.filled_by(last + 1, _ => expansion.next_term())
}

// The term g[i] ends in i times as many zeros as the center has digits. Returns the last i, up to
// `last`, for which it can have another digit below `position`.
fn last_term_below(position: Position, center: Padic, last: Size) -> Size {
  if center.precision == 0 { last } else { min(last, (position - 1) / center.precision) }
}

// Returns enough of the terms g0, g1, ..., g[last] on the center's disc to hold all the lowest,
// with their lowest digit if it's known. It starts at the `working` precision, and only goes
// further if it has to, since both the number of terms and their length grow with that.
fn PolynomialInBase.low_terms(
  self,
  center: Padic,
  scale: Scale,
  last: Size,
  take working: Position,
) -> List<Padic> fails Problem {
  loop {
    terms = @terms(center, scale, last_term_below(working, center, last), working)
    if terms.any(term => term.valuation < working) { return terms }
    working *= 2
  }
}

// The last of the lowest terms on a disc is g[power]. If its known digits are all zero, its true
// valuation may be higher.
data LowestTerm { valuation: i128, power: Size, is_known: Bool }

fn LowestTerm.among(terms: [Padic]) -> LowestTerm {
  var power = 0
  for at, term in terms {
    if term.valuation <= terms[power].valuation { power = at }
  }

  LowestTerm { valuation: terms[power].valuation, power, is_known: not terms[power].looks_zero() }
}

// Divides a polynomial by x - center, and returns the remainder, which is its value there.
fn divide_by_linear(edit coefficients: List<Padic>, center: Padic) -> Padic fails Problem {
  if coefficients.is_empty() { return Padic.zero(center.prime, center.precision) }
  for power in reverse 1..coefficients.size {
    coefficients[power - 1] = coefficients[power].mul(center).add(coefficients[power - 1])
  }

  coefficients.remove(0)
}
