// Lists all of a polynomial's roots. search.stet finds a start for each one, which is then lifted.
part of padic

pub data Root { value: Padic, multiplicity: Size }

// Returns each p-adic root once. Of two roots, the first has the smaller digit at the lowest
// position where they differ. Each is known to `precision`, or less if the coefficients determine
// no more, or more if it takes more to single it out, even from roots in an extension.
//
// It fails with `root_unclear` for the zero polynomial, and if the known digits of p-adic
// coefficients don't settle the list.
pub fn Polynomial.roots(self, prime: Prime, precision: Position) -> List<Root> fails Problem {
  if @has_other_prime(prime) { panic("a coefficient has a different prime") }

  factored = @factored(prime)
  starts = factored.distinct.single_out_roots(self).map(cluster => cluster.start())

  // The last root reaches furthest to the right, so if it's too long, no other is lifted in vain.
  starts.reversed().map(start => factored.lift(start, precision)).reversed()
}

// The digits that single out a root. Unless they're all zero, `slope` is the valuation there of the
// scaled polynomial's derivative.
data Start { digits: Padic, slope: Position }

data Power { factor: PolynomialInBase, exponent: Size }

// A polynomial's roots, sorted by their multiplicity. `distinct` has each of them once, and the
// product of the `powers` has them as often as the polynomial does.
data Factored { distinct: PolynomialInBase, powers: List<Power> }

// With a p-adic coefficient, only 0 can be sure to be a repeated root, so it's left to the search
// to refuse any other.
fn Polynomial.factored(self, prime: Prime) -> Factored fails Problem {
  zeros = @coefficients.find_where(each => not each.is_exact_zero()) else fail :root_unclear
  rest = without_outer_zeros(@coefficients)
  var factored = if rest.any(each => each is :padic(_)) {
    factor = PolynomialInBase(prime, rest)
    Factored { distinct: factor, powers: [Power { factor, exponent: 1 }] }
  } else {
    Factored.of_integers(prime, rest.filter_map(each => each.to_integer()))
  }

  if zeros > 0 {
    x = PolynomialInBase { prime, coefficients: [:int(0), :int(1)] }
    factored.powers.insert(0, Power { factor: x, exponent: zeros })
    factored.distinct.coefficients.insert(0, :int(0))
  }

  factored
}

// The top coefficient can't be zero.
fn Factored.of_integers(prime: Prime, coefficients: [Integer]) -> Factored {
  from constants

  sorted = factors.by_multiplicity(coefficients)
  powers = sorted.factors.map(each => Power {
    factor: PolynomialInBase.of_integers(prime, each.coefficients),
    exponent: each.multiplicity,
  })

  Factored { distinct: PolynomialInBase.of_integers(prime, sorted.distinct), powers }
}

// Leaves out the exact zeros at both ends, which keeps every root but 0.
fn without_outer_zeros(coefficients: [Coefficient]) -> [Coefficient] {
  bottom = coefficients.find_where(each => not each.is_exact_zero()) else return []
  top = coefficients.find_last_where(each => not each.is_exact_zero()) else panic("one isn't 0")
  coefficients[bottom..top + 1]
}

// The start singles out one root, so only one factor has a root that ends in its digits.
fn Factored.lift(self, start: Start, precision: Position) -> Root fails Problem {
  for power in @powers {
    disc = @disc_in(power.factor, start) else continue
    value = power.factor.lift(disc, start.digits, max(precision, start.digits.precision))
    return Root { value, multiplicity: power.exponent }
  }

  panic("each root belongs to a factor")
}

// This is `isolate` for one of the factors, and returns none if the root is another's. Where it
// can, it doesn't look for a second root near the start, which the search has ruled out.
fn Factored.disc_in(self, factor: PolynomialInBase, start: Start) -> Disc? fails Problem {
  if start.digits.looks_zero() {
    return factor.isolate(start.digits) catch :no_root { return none }
  }

  // A sole factor is the polynomial that was searched, so its slope is known already.
  scale = factor.scale_at(start.digits.valuation)
  slope = if @powers.size == 1 { start.slope } else { try factor.slope_at_root(start, scale) }

  // The search showed that g1 is below all the later terms, so they're at least 1 above it. A wider
  // margin would save steps of Newton's method, but finding it takes a term for each close root.
  Disc { scale, slope, margin: 1 }
}

// Returns the valuation of a factor's scaled derivative at the start's root, or none if the factor
// doesn't have that root.
fn PolynomialInBase.slope_at_root(self, start: Start, scale: Scale) -> Position? fails Problem {
  center = start.digits.moved_to(0)
  terms = @terms(center, scale, 1, start.slope + center.precision + 1)
  if terms[0].valuation < terms[1].valuation { return none }
  terms[1].valuation - center.precision
}
