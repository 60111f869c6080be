// Settles what happens near a repeated root, where working out the terms takes too many digits.
//
// A polynomial is the sum of an *exact part*, which has its integer coefficients, and a *p-adic
// part*, which has the rest. The exact part's factors say where its roots are repeated. The p-adic
// part may lie any distance to the left, but on a scale of its own it has only the digits that the
// caller wrote. So each part is cheap by itself, though their sum isn't.
part of padic

// Finding the exact part's factors costs about as much as working out a term of this many words,
// and this many more for each word of the longest integer.
const factoring_words = 256
const factoring_words_per_word = 32

// `digits` is the total length of the terms that would otherwise be worked out next.
fn Polynomial.is_worth_factoring(self, prime: Prime, digits: Int) -> Bool {
  spare = digits / prime.radix.digits_per_word - factoring_words
  spare >= 0 and not @coefficients.any(each => {
    each is :integer(n) and n.magnitude.limbs.size > spare / factoring_words_per_word
  })
}

// Returns the powers whose product is the exact part, apart from a constant.
fn Polynomial.exact_powers(self, prime: Prime) -> List<Power> fails Problem {
  exact = @exact_part()
  if exact.coefficients.all(each => each.is_exact_zero()) { return [] }
  exact.without_repeats(prime).1
}

fn Polynomial.exact_part(self) -> Polynomial {
  coefficients =
    @coefficients.map(each => if each is :padic(_) { Coefficient.int(0) } else { each })
  Polynomial { coefficients, magnitudes: @magnitudes }
}

fn Polynomial.padic_part(self) -> Polynomial {
  Polynomial(@coefficients.map(each => if each is :padic(_) { each } else { Coefficient.int(0) }))
}

// What the p-adic part does to a repeated root of the exact part.
type Fate =
  | lost      // The roots that take its place all lie in extensions.
  | parted    // Some are p-adic, so the list has to reach the digit where they differ.
  | too_long  // That would take over max_digits.

// Returns none unless the cluster is a repeated root of the exact part, and has digits enough to
// tell its fate. It fails if that leaves the list unclear. `powers` keeps the exact part's, once
// they're needed.
fn Polynomial.fate_of_repeat(self, cluster: Cluster, edit powers: List<Power>?) -> Fate?
    fails Problem {
  (center, count, prime) = (cluster.center, cluster.count, cluster.center.prime)
  if center.looks_zero() { return none }

  // To double the digits, the search works out each term a few times, at twice this length.
  if not @is_worth_factoring(prime, 8 * count * cluster.last_term) { return none }

  // With t = 0 at the root, the polynomial is about top * t^count + constant, where the constant
  // is the p-adic part's value. The other terms have to be too small to reach its known digits.
  // They start as many places above these two as the cluster has digits since other roots left it.
  inexact = @padic_part()
  own_scale = Scale.at(cluster.point, inexact.valuations(prime)) else return none
  reach = center.precision - cluster.parted_at
  if inexact.known_precision(own_scale, reach) == reach { return none }

  if powers is none { powers = @exact_powers(prime) }
  start = cluster.start().digits
  if powers?.any(each => each.exponent == count and each.factor.has_one_root(start)) != true {
    return none
  }

  // Every `count` places between the two terms only move t by one, so those are left out.
  scale = @scale_at(start)
  distance = own_scale.term - scale.term
  constant = inexact.terms(center, own_scale, 0, reach)[0].moved_left(Int(distance % count))
  top = @terms(center, scale, count, cluster.top_valuation() + reach)[count]
  var coefficients = List.filled(count + 1, Coefficient.int(0))
  (coefficients[0], coefficients[count]) = (Coefficient.padic(constant), Coefficient.padic(top))

  binomial = Polynomial(coefficients)
  valuations = binomial.valuations(prime)
  singles = binomial.search([Cluster.of_all(prime, valuations)], valuations, _ => none)
  for t in singles {
    if center.precision + distance / count + t.point + t.center.precision > max_digits {
      return :too_long
    }
  }

  if singles.is_empty() { :lost } else { :parted }
}

fn Polynomial.has_one_root(self, start: Padic) -> Bool fails Problem {
  _ = @isolate(start) catch :no_root | :root_unclear { return false }
  true
}

// Fails as `isolate` would, if the exact part has a repeated root and the two parts' own terms show
// that the start can't be lifted. Otherwise it leaves the start to `isolate`.
fn Polynomial.refuse_by_parts(self, start: Padic, scale: Scale) fails Problem {
  (center, prime) = (start.moved_to(0), start.prime)

  // One word of the derivative is enough to show that most starts are far from any repeated root.
  if not @terms(center, scale, 1, prime.radix.digits_per_word)[1].looks_zero() { return }
  powers = @exact_powers(prime)
  if powers.all(each => each.exponent == 1 or each.factor.coefficients[0].is_exact_zero()) {
    return
  }

  // A product's lowest term is the product of its factors'.
  var lowest = LowestTerm {
    valuation: @exact_part().scale_at(start).term,
    power: 0,
    is_known: true,
  }

  for each in powers {
    term = each.factor.lowest_term(center, each.factor.scale_at(start))
    lowest.valuation += each.exponent * term.valuation
    lowest.power += each.exponent * term.power
  }

  inexact = @padic_part()
  if Scale.at(start.valuation, inexact.valuations(prime)) is some(own_scale) {
    var term = inexact.lowest_term(center, own_scale)
    term.valuation += own_scale.term
    lowest = lowest_of_sum(lowest, term) else return
  }

  if lowest.power > 1 or not lowest.is_known { fail :root_unclear }
  if lowest.power == 0 { fail :no_root }
}

// Returns the scaled polynomial's lowest term on the center's disc.
fn Polynomial.lowest_term(self, center: Padic, scale: Scale) -> LowestTerm fails Problem {
  LowestTerm.among(@low_terms(center, scale, @coefficients.size - 1, center.precision + 1))
}

// Returns none if the two parts' known digits may cancel.
fn lowest_of_sum(exact: LowestTerm, inexact: LowestTerm) -> LowestTerm? {
  if exact == inexact { return none }
  if (exact.valuation, -exact.power) < (inexact.valuation, -inexact.power) {
    exact
  } else {
    inexact
  }
}
