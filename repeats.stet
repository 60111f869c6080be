// Settles what happens near a repeated root, where the terms cancel for as far as anyone looks.
//
// A polynomial is the sum of an *exact part*, which has its integer coefficients, and a *p-adic
// part*, which has the rest. The exact part's factors say where its roots are repeated. The p-adic
// part may lie any distance to the left, but on a scale of its own it has only the digits that the
// caller wrote. So each part is cheap by itself, though their sum isn't.
part of padic

// With fewer words than this, it's quicker to work out more digits than to look for factors.
const min_long_words = 32

fn Prime.is_long(self, digits: Size) -> Bool { @radix.words_for(digits) >= min_long_words }

// Returns the powers whose product is the exact part, apart from a constant.
fn Polynomial.exact_powers(self, prime: Prime) -> List<Power> fails Problem {
  exact = @coefficients.map(each => if each is :padic(_) { Coefficient.int(0) } else { each })
  if exact.all(each => each.is_exact_zero()) { return [] }
  Polynomial(exact).without_repeats(prime).1
}

fn Polynomial.padic_part(self) -> Polynomial {
  Polynomial(@coefficients.map(each => if each is :padic(_) { each } else { Coefficient.int(0) }))
}

// What the p-adic part does to a repeated root of the exact part.
type Fate =
  | lost      // The roots that take its place all lie in extensions.
  | parted    // Some are p-adic, so the list has to reach the digit where they differ.
  | too_long  // That would take over max_digits.

// Returns none unless the cluster is a repeated root of the exact part, and has digits enough to
// tell its fate. It fails if that leaves the list unclear. `powers` keeps the exact
// part's, once they're needed.
fn Polynomial.fate_of_repeat(self, cluster: Cluster, edit powers: List<Power>?) -> Fate?
    fails Problem {
  (center, count, prime) = (cluster.center, cluster.count, cluster.center.prime)
  if center.looks_zero() or not prime.is_long(count * cluster.last_term) { return none }

  // If the root is r, the polynomial at r + y is about top * y^count + constant, where the constant
  // is the p-adic part's value. The other terms have to be too small to reach its known digits.
  inexact = @padic_part()
  own_scale = Scale.at(cluster.point, inexact.valuations(prime)) else return none
  reach = center.precision - cluster.parted_at
  if inexact.known_precision(own_scale, reach) == reach { return none }

  if powers is none { powers = @exact_powers(prime) }
  start = cluster.start().digits
  if powers?.any(each => each.exponent == count and each.factor.has_one_root(start)) != true {
    return none
  }

  // Every `count` places between the two terms only move y by one, so those are left out.
  scale = Scale.at(cluster.point, @valuations(prime)) else panic("the polynomial isn't zero")
  distance = own_scale.term - scale.term
  constant = inexact.expanded(center, own_scale, 0, reach)[0].moved_left(Int(distance % count))
  top = @expanded(center, scale, count, cluster.top_valuation() + reach)[count]
  var coefficients = List.filled(count + 1, Coefficient.int(0))
  (coefficients[0], coefficients[count]) = (Coefficient.padic(constant), Coefficient.padic(top))

  binomial = Polynomial(coefficients)
  valuations = binomial.valuations(prime)
  singles = binomial.search([Cluster.of_all(prime, valuations)], valuations, _ => none)
  for y in singles {
    if distance / count + y.point + y.center.precision > max_digits { return :too_long }
  }

  if singles.is_empty() { :lost } else { :parted }
}

fn Polynomial.has_one_root(self, start: Padic) -> Bool fails Problem {
  _ = @isolate(start) catch :no_root | :root_unclear { return false }
  true
}
