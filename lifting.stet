// Lifts a polynomial's simple roots to more digits.
//
// A start stands for a disc, and a lift compares the polynomial's terms there, which terms.stet
// describes. By Strassman's theorem, if g0's valuation is the lowest the disc has no root. If g1's
// is at most g0's and below all the others, it has exactly one, which is simple, and Newton's
// method finds it. This includes Hensel's lemma, and also covers roots that are close to others or
// aren't whole.
part of padic

// Returns the root that ends in the digits of `start`, up to `precision`, or as far as the
// coefficients determine it if that's less. It fails with `no_root` if the digits prove that
// there's none, and with `root_unclear` if they don't single out one simple root.
pub fn Polynomial.lift_root(self, start: Padic, precision: Position) -> Padic fails Problem {
  // As a `require`, this would draw a warning in every program that calls it.
  if @has_other_prime(start.prime) { panic("a coefficient and the start have different primes") }

  in_base = PolynomialInBase(start.prime, @coefficients)
  if in_base.is_exact_zero() { fail :root_unclear }
  in_base.lift(in_base.isolate_beside_repeats(self, start), start, precision)
}

// Returns the one root in the start's disc.
fn PolynomialInBase.lift(self, disc: Disc, start: Padic, precision: Position) -> Padic
    fails Problem {
  if not start.looks_zero() { return @refine(disc, start, precision) }

  // Newton's method works on every position from the start's valuation up, and there may be any
  // number of zeros between there and the root's digits.
  nearer = @lowest_digit_of_root(precision)
  if nearer.looks_zero() { nearer } else { @refine(@isolate(nearer), nearer, precision) }
}

// If a disc around 0 has just one root, the terms after c0 + c1 x are too small to affect that
// root's lowest significant digit. Returns that digit, or zeros if it isn't known or isn't below
// `precision`.
fn PolynomialInBase.lowest_digit_of_root(self, precision: Position) -> Padic fails Problem {
  [constant, linear, ..] = @coefficients else panic("a constant has no simple root")
  top = constant.valuation(@prime) else return Padic.zero(@prime, precision)
  bottom = linear.valuation(@prime) else panic("the derivative isn't 0 in the disc")
  if top - bottom >= precision { return Padic.zero(@prime, precision) }

  dividend = constant.digits_below(@prime, min(top + 1, max_position))
  dividend.div(linear.digits_below(@prime, bottom + 1)).neg()
}

// What's known of a scaled polynomial on a disc that has exactly one of its roots.
data Disc {
  scale: Scale,

  // The valuation of the derivative, which is the same all over the disc.
  slope: Position,

  // g2 and the later terms have valuations at least this far above g1's. So a step of Newton's
  // method takes n + k correct digits to n + 2k + margin.
  margin: Int where it >= 1,
}

// Fails unless the start's disc has exactly one root, whatever the coefficients' unknown digits
// are.
fn PolynomialInBase.isolate(self, start: Padic) -> Disc fails Problem {
  center = start.moved_to(0)
  @examine_until_settled(center, @scale_at(start.valuation), center.precision + 1)
}

// Doubles the `working` precision for as long as `examine` needs more.
fn PolynomialInBase.examine_until_settled(
  self,
  center: Padic,
  scale: Scale,
  take working: Position,
) -> Disc fails Problem {
  loop {
    if @examine(center, scale, working) is some(disc) { return disc }
    working *= 2
  }
}

// Compares the terms g0, g1, ... as far as the `working` precision. It returns none if they're all
// zero that far, which can't stay so as it grows unless the polynomial is exactly zero.
fn PolynomialInBase.examine(self, center: Padic, scale: Scale, working: Position) -> Disc?
    fails Problem {
  var expansion = @expansion(center, scale, working)
  constant = expansion.next_term()
  linear = expansion.next_term()
  lowest = min(constant.valuation, linear.valuation)
  higher = higher_terms(expansion, min(lowest, working - 1))
  if lowest >= working { return none }
  if constant.valuation < linear.valuation {
    fail if constant.looks_zero() { Problem.root_unclear } else { Problem.no_root }
  }

  if linear.looks_zero() { fail :root_unclear }
  Disc { scale, slope: linear.valuation - center.precision, margin: higher - linear.valuation }
}

// Returns a lower limit on the valuations of the terms that are left, and fails unless it's above
// `floor`. One limit on them all is usually enough, which saves working out each term.
fn higher_terms(take expansion: Expansion, floor: Int) -> Int fails Problem {
  // A higher limit might be true, but this is enough for each step of Newton's method to about
  // double the digits.
  var lowest = floor + expansion.center_precision + 1
  while expansion.lower_limit() is some(limit) {
    decreases expansion.rest.size

    if limit > floor { return min(lowest, limit) }
    lowest = min(lowest, expansion.next_term().valuation)
    if lowest <= floor { fail :root_unclear }
  }

  lowest
}

// Lifts the disc's root from a start that has a significant digit.
fn PolynomialInBase.refine(self, disc: Disc, start: Padic, precision: Position) -> Padic
    fails Problem {
  if precision <= start.precision { return start.truncate(precision) }

  // A coefficient's first unknown digit changes its term, and the root by that over the slope.
  var digits = @known_precision(disc.scale, precision - start.valuation + disc.slope) - disc.slope
  if digits > max_digits { fail :out_of_range }

  // The precisions are found by halving the final one, so no step works out digits that the next
  // won't need.
  var root = start.moved_to(0), steps = List<Position>()
  while digits > root.precision {
    decreases digits - root.precision

    steps.push(digits)
    digits = (digits + root.precision - disc.margin).ceil_div(2)
  }

  for _, next in reverse steps {
    root = @newton_step(disc, root, next)
    if root.precision < next { panic("the coefficients determine the root this far") }
  }

  root.moved_to(start.valuation)
}

// Returns the root up to `precision`, which the disc's margin has to put within reach of one step.
fn PolynomialInBase.newton_step(self, disc: Disc, root: Padic, precision: Position) -> Padic
    fails Problem {
  working = precision + disc.slope

  // This is the exact number that has zeros above the root's digits, which is a point of the disc.
  guess = root.with_precision(working)

  // The value's low digits cancel, so the derivative that divides it needs that many fewer.
  rough_guess = guess.truncate(working - root.precision)
  degree = @coefficients.size - 1
  var value = @scaled_coefficient(degree, disc.scale, working)
  var slope = copy value
  for power in reverse 0..degree {
    if power < degree - 1 { slope = slope.mul(rough_guess).add(value) }
    value = value.mul(guess).add(@scaled_coefficient(power, disc.scale, working))
  }

  guess.sub(value.div(slope)).truncate(precision)
}
