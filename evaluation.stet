// Puts a value into a polynomial.
//
// The answer has the precision of the value that's put in, unless the inputs determine fewer
// digits. So its precision is settled first, and its digits are then worked out with zeros for all
// the unknown ones.
part of padic

// Returns the polynomial's value at `x`, up to x's precision, or as far as the inputs determine it
// if that's less. That can happen if x has digits after the point, or a coefficient is p-adic.
pub fn Polynomial.value_at(self, x: Padic) -> Padic fails Problem {
  if not @is_in_base(x.prime) { panic("a coefficient and the value have different primes") }

  // A coefficient's first unknown digit is moved by the power of x that it multiplies.
  var precision = x.precision
  for power, coefficient in @coefficients {
    :padic(c) = coefficient else continue
    determined = c.precision + i128(power) * x.valuation
    if determined < precision { precision = checked_position(determined) }
  }

  top = @coefficients.find_last_where(each => not each.is_exact_zero())
    else return Padic.zero(x.prime, precision)

  // The constant is kept apart, since it may lie any distance to the right of the other terms.
  var others = Polynomial(@coefficients[..top + 1])
  constant = replace(edit others.coefficients[0], :int(0))
  sum = others.sum_of_terms(x, precision)
  sum.add(constant.digits_below(x.prime, sum.precision))
}

// Returns the value of a polynomial whose constant is 0, up to `precision` if x determines it that
// far. The coefficients have to.
fn Polynomial.sum_of_terms(self, x: Padic, precision: Position) -> Padic fails Problem {
  scale = Scale.at(x.valuation, @valuations(x.prime)) else return Padic.zero(x.prime, precision)
  if precision <= scale.term { return Padic.zero(x.prime, precision) }

  // The scaled polynomial has no digits after the point, so it's known as far as the center is.
  center = x.moved_to(0)
  working = Int(min(precision - scale.term, center.precision))
  sum = @expanded(center, scale, 0, working)[0]
  sum.moved_to(checked_position(sum.valuation + scale.term))
}

fn checked_position(position: i128) -> Position fails Problem {
  if position < -max_position or position > max_position { fail :out_of_range }
  Int(position)
}
