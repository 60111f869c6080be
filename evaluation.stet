// Puts a value into a polynomial.
//
// The answer has the precision of the value that's put in, unless the inputs determine fewer
// digits. So its precision is settled first, and its digits are then worked out with zeros for all
// the unknown ones.
//
// The numbers that the value stands for are a disc, on which the polynomial is g0 + g1 t + ..., as
// in terms.stet. The terms after g0 can cancel for every t, as those of t^2 + t do in the
// last binary digit, so their valuations don't settle the precision. But every value of a
// polynomial of degree n is a sum of whole multiples of those at t = 0, 1, ..., n, so it's enough
// to try them.
part of padic

// Returns the polynomial's value at `x`, up to x's precision, or as far as the inputs determine it
// if that's less. That can happen if x has digits after the point, or a coefficient is p-adic.
//
// An answer of zeros doesn't prove that a root ends in x's digits. `lift_root` finds that out.
pub fn Polynomial.value_at(self, x: Padic) -> Padic fails Problem {
  if @has_other_prime(x.prime) { panic("a coefficient and the value have different primes") }

  // A coefficient's first unknown digit is moved by the power of x that it multiplies.
  var precision = x.precision
  for power, coefficient in @coefficients {
    :padic(c) = coefficient else continue
    determined = c.precision + i128(power) * x.valuation
    if determined < precision { precision = checked_position(determined) }
  }

  top = @coefficients.find_last_where(each => not each.is_exact_zero())
    else return Padic.zero(x.prime, precision)

  // The constant is kept apart, since it may lie any distance to the right of the other terms.
  var others = List.filled(top + 1, CoefficientInBase.int(0))
  for power in 1..=top { others[power] = @coefficients[power].in_base(x.prime) }
  sum = PolynomialInBase { prime: x.prime, coefficients: others }.sum_of_terms(x, precision)
  sum.add(@coefficients[0].to_padic(x.prime, sum.precision))
}

// Returns the value of a polynomial whose constant is 0, up to `precision` if x determines it that
// far. The coefficients have to.
fn PolynomialInBase.sum_of_terms(self, x: Padic, precision: Position) -> Padic fails Problem {
  if @is_exact_zero() { return Padic.zero(x.prime, precision) }
  scale = @scale_at(x.valuation)
  if precision <= scale.term { return Padic.zero(x.prime, precision) }

  center = x.moved_to(0)
  working = @determined_precision(center, scale, precision - scale.term)
  sum = @scaled_value(center.with_precision(working), scale)
  sum.moved_to(checked_position(sum.valuation + scale.term))
}

// This is Horner's rule on blocks of terms, which share the low powers of x. A short coefficient is
// cheap to multiply by, so degree n takes about 2 sqrt(n) long products, and not n.
fn PolynomialInBase.scaled_value(self, x: Padic, scale: Scale) -> Padic fails Problem {
  block = @coefficients.size.isqrt()
  var powers: List<Padic> = [Padic.from_int(x.prime, 1, x.precision)]
  for at in 0..block { powers.push(powers[at].mul(x)) }

  var sum = Padic.zero(x.prime, x.precision)
  for power, coefficient in reverse @coefficients {
    c = @scaled_coefficient(power, scale, x.precision)
    factor = powers[power % block]

    // A negative integer's digits never end, so it's the opposite that's short.
    sum = if coefficient.is_negative() {
      sum.sub(c.neg().mul(factor))
    } else {
      sum.add(c.mul(factor))
    }

    if power > 0 and power % block == 0 { sum = sum.mul(powers[block]) }
  }

  sum
}

// Returns how far the center's digits determine the scaled polynomial's value, up to `wanted`. That
// has no digits after the point, so it's at least as far as the center is known. It's seldom much
// further, though `wanted` may be, so the digits beyond are tried a few at a time.
fn PolynomialInBase.determined_precision(
  self,
  center: Padic,
  scale: Scale,
  wanted: i128,
) -> Position fails Problem {
  var determined = center.precision, extra = 1
  while determined < wanted {
    determined = @shared_precision(center, scale, extra)
    if determined < center.precision + extra { break }
    extra *= 2
  }

  Int(min(determined, wanted))
}

// Returns the lowest position at which two of the scaled polynomial's values on the center's disc
// may differ, looking only `extra` places beyond the center's precision.
fn PolynomialInBase.shared_precision(self, center: Padic, scale: Scale, extra: Position) -> Position
    fails Problem {
  var shared = center.precision + extra
  last = last_term_below(shared, center, @coefficients.size - 1)
  var terms = @terms(center, scale, last, extra)
  terms[0] = Padic.zero(center.prime, shared)
  lowest = LowestTerm.among(terms).valuation
  for t in 1..=last {
    if shared == lowest { break }
    var rest = copy terms
    change = divide_by_linear(edit rest, Padic.from_int(center.prime, t, extra))
    shared = min(shared, change.valuation)
  }

  shared
}

fn checked_position(position: i128) -> Position fails Problem {
  if position < -max_position or position > max_position { fail :out_of_range }
  Int(position)
}
