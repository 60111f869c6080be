// Settles what happens near a repeated root, where working out the terms takes too many digits.
//
// A polynomial is the sum of an *exact part*, which has its integer coefficients, and a *p-adic
// part*, which has the rest. The exact part's factors say where its roots are repeated. The p-adic
// part may lie any distance to the left, but on a scale of its own it has only the digits that the
// caller wrote. So each part is cheap by itself, though their sum isn't.
part of padic

// Finding the exact part's factors costs about as much as working out a term of this many words,
// and this many more for each word of the longest integer.
const factoring_words = 256
const factoring_words_per_word = 32

// `digits` is the total length of the terms that would otherwise be worked out next.
fn Polynomial.is_worth_factoring(self, prime: Prime, digits: Int) -> Bool {
  spare = digits / prime.radix.digits_per_word - factoring_words
  spare >= 0 and not @coefficients.any(each => {
    each is :integer(n) and n.magnitude.limbs.size > spare / factoring_words_per_word
  })
}

// Returns the powers whose product is the exact part, apart from a constant.
fn Polynomial.exact_powers(self, prime: Prime) -> List<Power> fails Problem {
  exact = @exact_part()
  if exact.coefficients.all(each => each.is_exact_zero()) { return [] }
  exact.factored(prime).powers
}

fn Polynomial.exact_part(self) -> Polynomial {
  coefficients =
    @coefficients.map(each => if each is :padic(_) { Coefficient.int(0) } else { each })
  Polynomial { coefficients, magnitudes: @magnitudes }
}

fn Polynomial.padic_part(self) -> Polynomial {
  Polynomial(@coefficients.map(each => if each is :padic(_) { each } else { Coefficient.int(0) }))
}

// Lists

// What the p-adic part does to a repeated root of the exact part.
type Fate =
  | lost      // The roots that take its place all lie in extensions.
  | parted    // Some are p-adic, so the list has to reach the digit where they differ.
  | too_long  // That would take over max_digits.

// Splits a cluster, in order, as `search` does, but stops at each repeated root of the exact part.
// One that's lost is left out, and one that's parted is returned as a cluster of several roots.
fn Polynomial.settle_repeats(self, take all: Cluster, valuations: [Position?]) -> List<Cluster>
    fails Problem {
  var pending: List<Cluster> = [all], found = List<Cluster>()
  var exact = ExactFactors { polynomial: self }, is_too_long = false
  while pending.pop() is some(cluster) {
    match @fate_of_repeat(cluster, edit exact) {
      some(:lost) => {}
      some(:too_long) => is_too_long = true
      none if cluster.count > 1 => pending.append(@split(cluster, valuations).reversed())
      none | some(:parted) => found.push(cluster)
    }
  }

  // This waits until the end, since a list that's also unclear is refused as that.
  if is_too_long { fail :out_of_range }
  found
}

// Returns none unless the cluster is a repeated root of the exact part, and has digits enough to
// tell its fate. It fails if that leaves the list unclear.
fn Polynomial.fate_of_repeat(self, cluster: Cluster, edit exact: ExactFactors) -> Fate?
    fails Problem {
  if cluster.count < 2 or cluster.center.looks_zero() { return none }
  if not @is_worth_factoring(cluster.center.prime, cluster.cost_of_doubling()) { return none }
  if not @is_close_enough(cluster) or not exact.have_repeat_at(cluster) { return none }
  @binomial_at(cluster).fate(cluster.center.prime)
}

// Returns about how many digits the search works out to double a cluster's. That takes each term
// some four times, at twice the last one's length.
fn Cluster.cost_of_doubling(self) -> Int { 4 * @count * 2 * @last_term }

// The factors of a polynomial's exact part. Most searches never need them, so they're found the
// first time that one does.
type ExactFactors { polynomial: read Polynomial, powers: List<Power>? = none }

// Whether the cluster's disc has a root that's repeated as often as the cluster has roots.
fn ExactFactors.have_repeat_at(edit self, cluster: Cluster) -> Bool fails Problem {
  if @powers is none { @powers = @polynomial.exact_powers(cluster.center.prime) }
  start = cluster.start().digits
  @powers?.any(each => each.exponent == cluster.count and each.factor.has_one_root(start)) == true
}

fn Polynomial.has_one_root(self, start: Padic) -> Bool fails Problem {
  _ = @isolate(start) catch :no_root | :root_unclear { return false }
  true
}

// Around a root that's repeated n times in the exact part, the polynomial is about g0 + g[n] t^n,
// where g0 is the p-adic part's value. Every n places between those two terms only move t by one,
// so they're left out, and a digit of t stands for the root's digit that's `offset` places higher.
data Binomial { polynomial: Polynomial, offset: i128 }

// The other terms start this many places above the binomial's. It's how many digits the cluster has
// gained since other roots left it.
fn Cluster.reach(self) -> Int { @center.precision - @parted_at }

// Whether those other terms are too small to reach the known digits of the p-adic part's value.
fn Polynomial.is_close_enough(self, cluster: Cluster) -> Bool {
  inexact = @padic_part()
  scale = Scale.at(cluster.point, inexact.valuations(cluster.center.prime)) else return false
  inexact.known_precision(scale, cluster.reach()) < cluster.reach()
}

fn Polynomial.binomial_at(self, cluster: Cluster) -> Binomial fails Problem {
  (center, count, inexact) = (cluster.center, cluster.count, @padic_part())
  start = cluster.start().digits
  (scale, own_scale) = (@scale_at(start), inexact.scale_at(start))
  distance = own_scale.term - scale.term
  constant = inexact.terms(center, own_scale, 0, cluster.reach())[0]
  top = @terms(center, scale, count, cluster.top_valuation() + cluster.reach())[count]

  var coefficients = List.filled(count + 1, Coefficient.int(0))
  coefficients[0] = :padic(constant.moved_left(Int(distance % count)))
  coefficients[count] = :padic(top)
  Binomial { polynomial: Polynomial(coefficients), offset: center.precision + distance / count }
}

// Fails if the binomial's known digits don't settle its roots.
fn Binomial.fate(self, prime: Prime) -> Fate fails Problem {
  valuations = @polynomial.valuations(prime)
  roots = @polynomial.search([Cluster.of_all(prime, valuations)], valuations)
  if roots.is_empty() { return :lost }
  if roots.any(t => @offset + t.point + t.center.precision > max_digits) { return :too_long }
  :parted
}

// Lifts

// This is `isolate` for any polynomial and start that a caller may give. At a root that's repeated
// m times, m terms end in m times as many zeros as the start has digits. So once factoring would
// cost less than examining those, it tries that.
fn Polynomial.isolate_beside_repeats(self, start: Padic) -> Disc fails Problem {
  scale = Scale.at(start.valuation, @valuations(start.prime)) else fail :root_unclear
  center = start.moved_to(0)
  var working = center.precision + 1
  if not start.looks_zero() {
    while not @is_worth_factoring(start.prime, working / center.precision * working) {
      if @examine(center, scale, working) is some(disc) { return disc }
      working *= 2
    }

    @refuse_by_parts(start, scale)
  }

  @examine_until_settled(center, scale, working)
}

// Fails as `isolate` would, if the exact part has a repeated root and the two parts' own terms show
// that the start can't be lifted. Otherwise it leaves the start to `isolate`.
fn Polynomial.refuse_by_parts(self, start: Padic, scale: Scale) fails Problem {
  (center, prime) = (start.moved_to(0), start.prime)

  // One word of the derivative is enough to show that most starts are far from any repeated root.
  if not @terms(center, scale, 1, prime.radix.digits_per_word)[1].looks_zero() { return }
  powers = @exact_powers(prime)
  if powers.all(each => each.exponent == 1 or each.factor.coefficients[0].is_exact_zero()) {
    return
  }

  // A product's lowest term is the product of its factors'.
  var lowest = LowestTerm {
    valuation: @exact_part().scale_at(start).term,
    power: 0,
    is_known: true,
  }

  for each in powers {
    term = each.factor.lowest_term(center, each.factor.scale_at(start))
    lowest.valuation += each.exponent * term.valuation
    lowest.power += each.exponent * term.power
  }

  inexact = @padic_part()
  if Scale.at(start.valuation, inexact.valuations(prime)) is some(own_scale) {
    var term = inexact.lowest_term(center, own_scale)
    term.valuation += own_scale.term
    lowest = lowest_of_sum(lowest, term) else return
  }

  if lowest.power > 1 or not lowest.is_known { fail :root_unclear }
  if lowest.power == 0 { fail :no_root }
}

// Returns the scaled polynomial's lowest term on the center's disc.
fn Polynomial.lowest_term(self, center: Padic, scale: Scale) -> LowestTerm fails Problem {
  LowestTerm.among(@low_terms(center, scale, @coefficients.size - 1, center.precision + 1))
}

// Returns none if the two parts' known digits may cancel.
fn lowest_of_sum(exact: LowestTerm, inexact: LowestTerm) -> LowestTerm? {
  if exact == inexact { return none }
  if (exact.valuation, -exact.power) < (inexact.valuation, -inexact.power) {
    exact
  } else {
    inexact
  }
}
