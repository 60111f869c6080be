// Lists all of a polynomial's roots. search.stet finds a start for each one, which is then lifted.
part of padic

pub data Root { value: Padic, multiplicity: Size }

// Returns each p-adic root once. Of two roots, the first has the smaller digit at the lowest
// position where they differ. Each is known to `precision`, or less if the coefficients determine
// no more, or more if it takes more to single it out, even from roots in an extension.
//
// It fails with `root_unclear` for the zero polynomial, and if the known digits of p-adic
// coefficients don't settle the list.
pub fn Polynomial.roots(self, prime: Prime, precision: Position) -> List<Root> fails Problem {
  if not @is_in_base(prime) { panic("a coefficient has a different prime") }

  (distinct, powers) = @without_repeats(prime)
  starts = distinct.single_out_roots(prime).map(cluster => cluster.start())

  // The last root reaches furthest to the right, so if it's too long, no other is lifted in vain.
  starts.reversed().map(start => lift_in_factor(powers, start, precision)).reversed()
}

// The digits that single out a root. Unless they're all zero, `slope` is the valuation there of the
// scaled polynomial's derivative.
data Start { digits: Padic, slope: Position }

data Power { factor: Polynomial, exponent: Size }

// Returns a polynomial that has each of the roots once, and the powers whose product has them as
// often as this one does. With a p-adic coefficient, only 0 can be sure to be a repeated root, so
// it's left to the search to refuse any other.
fn Polynomial.without_repeats(self, prime: Prime) -> (Polynomial, List<Power>) fails Problem {
  top = @coefficients.find_last_where(each => not each.is_exact_zero()) else fail :root_unclear
  zeros = @coefficients.find_where(each => not each.is_exact_zero()) else panic("the top isn't 0")
  var rest = Polynomial(@coefficients[zeros..top + 1]), powers = List<Power>()
  if zeros > 0 {
    powers.push(Power { factor: Polynomial.of_ints([0, 1]), exponent: zeros })
  }

  exact = rest.coefficients.filter_map(each => each.to_integer())
  if exact.size < rest.coefficients.size {
    powers.push(Power { factor: rest.converted(prime), exponent: 1 })
  } else {
    sorted = factors.by_multiplicity(exact)
    rest = of_integers(sorted.distinct)
    for each in sorted.factors {
      powers.push(Power {
        factor: of_integers(each.coefficients).converted(prime),
        exponent: each.multiplicity,
      })
    }
  }

  if zeros > 0 { rest.coefficients.insert(0, :int(0)) }
  (rest.converted(prime), powers)
}

fn of_integers(coefficients: [Integer]) -> Polynomial {
  Polynomial(coefficients.map(n => if n.to_int() is some(small) {
    Coefficient.int(small)
  } else {
    :integer(n)
  }))
}

// The start singles out one root, so only one factor has a root that ends in its digits.
fn lift_in_factor(powers: [Power], start: Start, precision: Position) -> Root fails Problem {
  wanted = max(precision, start.digits.precision)
  for power in powers {
    value = power.factor.lift_alone(start, wanted, powers.size == 1) catch :no_root { continue }
    return Root { value, multiplicity: power.exponent }
  }

  panic("each root belongs to a factor")
}

// This is `lift` for one of the factors. It doesn't look for a second root near the start, which
// the search has ruled out, since that takes a term for each root that's close.
fn Polynomial.lift_alone(self, start: Start, precision: Position, is_only_factor: Bool) -> Padic
    fails Problem {
  digits = start.digits
  if digits.looks_zero() { return @lift(digits, precision) }

  scale = @scale_at(digits)
  var slope = start.slope
  if not is_only_factor {
    center = digits.moved_to(0)
    terms = @terms(center, scale, 1, start.slope + center.precision + 1)
    if terms[0].valuation < terms[1].valuation { fail :no_root }
    slope = terms[1].valuation - center.precision
  }

  @refine(Disc { scale, slope, margin: 1 }, digits, precision)
}
