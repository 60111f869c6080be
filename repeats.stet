// Settles what happens near a repeated root, where working out the terms takes too many digits.
//
// A polynomial is the sum of an *exact part*, which has its integer coefficients, and a *p-adic
// part*, which has the rest. The exact part's factors say where its roots are repeated. The p-adic
// part may lie any distance to the left, but on a scale of its own it has only the digits that the
// caller wrote. So each part is cheap by itself, though their sum isn't.
//
// Factoring needs the integers themselves, so it reads the caller's polynomial, `written`.
part of padic

// Finding the exact part's factors costs about as much as working out a term of this many words,
// and this many more for each word of the longest integer.
const factoring_words = 256
const factoring_words_per_word = 32

// `digits` is the total length of the terms that would otherwise be worked out next.
fn Polynomial.is_worth_factoring(self, prime: Prime, digits: Int) -> Bool {
  spare = digits / prime.radix.digits_per_word - factoring_words
  spare >= 0 and not @coefficients.any(each => {
    each is :integer(n) and n.magnitude.limbs.size > spare / factoring_words_per_word
  })
}

// Returns the powers whose product is the exact part, apart from a constant and a power of x.
fn Polynomial.exact_powers(self, prime: Prime) -> List<Power> {
  from constants

  exact = @coefficients.map(each => if each is :padic(_) { Coefficient.int(0) } else { each })
  integers = without_outer_zeros(exact).filter_map(each => each.to_integer())
  if integers.is_empty() { [] } else { Factored.of_integers(prime, integers).powers }
}

fn PolynomialInBase.exact_part(self) -> PolynomialInBase {
  @part_where(each => each is not :padic(_))
}

fn PolynomialInBase.padic_part(self) -> PolynomialInBase { @part_where(each => each is :padic(_)) }

fn PolynomialInBase.part_where(self, is_kept: fn(CoefficientInBase) -> Bool) -> PolynomialInBase {
  from self

  coefficients =
    @coefficients.map(each => if is_kept(each) { each } else { CoefficientInBase.int(0) })
  PolynomialInBase { prime: @prime, coefficients }
}

// Lists

// What the p-adic part does to a repeated root of the exact part.
type Fate =
  | lost      // The roots that take its place all lie in extensions.
  | parted    // Some are p-adic, so the list has to reach the digit where they differ.
  | too_long  // That would take over max_digits.

// Splits the roots, in order, as `search` does, but stops at each repeated root of the exact part.
// One that's lost is left out, and one that's parted is returned as a cluster of several roots.
fn PolynomialInBase.settle_repeats(self, written: Polynomial) -> List<Cluster> fails Problem {
  var pending: List<Cluster> = [@cluster_of_all()], found = List<Cluster>()
  var exact = ExactFactors { written }, is_too_long = false
  while pending.pop() is some(cluster) {
    match @fate_of_repeat(cluster, edit exact) {
      some(:lost) => {}
      some(:too_long) => is_too_long = true
      none if cluster.count > 1 => pending.append(@split(cluster).reversed())
      none | some(:parted) => found.push(cluster)
    }
  }

  // This waits until the end, since a list that's also unclear is refused as that.
  if is_too_long { fail :out_of_range }
  found
}

// Returns none unless the cluster is a repeated root of the exact part, and has digits enough to
// tell its fate. It fails if that leaves the list unclear.
fn PolynomialInBase.fate_of_repeat(self, cluster: Cluster, edit exact: ExactFactors) -> Fate?
    fails Problem {
  if cluster.count < 2 or cluster.center.looks_zero() { return none }
  if not exact.written.is_worth_factoring(@prime, cluster.cost_of_doubling()) { return none }
  if not @is_close_enough(cluster) or not exact.have_repeat_at(cluster) { return none }
  @binomial_at(cluster).fate()
}

// Returns about how many digits the search works out to double a cluster's. That takes each term
// some four times, at twice the last one's length.
fn Cluster.cost_of_doubling(self) -> Int { 4 * @count * 2 * @last_term }

// The factors of a polynomial's exact part. Most searches never need them, so they're found the
// first time that one does.
type ExactFactors { written: read Polynomial, powers: List<Power>? = none }

// Whether the cluster's disc has a root that's repeated as often as the cluster has roots.
fn ExactFactors.have_repeat_at(edit self, cluster: Cluster) -> Bool fails Problem {
  if @powers is none { @powers = @written.exact_powers(cluster.center.prime) }
  start = cluster.start().digits
  @powers?.any(each => each.exponent == cluster.count and each.factor.has_one_root(start)) == true
}

fn PolynomialInBase.has_one_root(self, start: Padic) -> Bool fails Problem {
  _ = @isolate(start) catch :no_root | :root_unclear { return false }
  true
}

// Around a root that's repeated n times in the exact part, the polynomial is about g0 + g[n] t^n,
// where g0 is the p-adic part's value. Every n places between those two terms only move t by one,
// so they're left out, and a digit of t stands for the root's digit that's `offset` places higher.
data Binomial { constant: Padic, top: Padic, degree: Size, offset: i128 }

// The other terms start this many places above the binomial's. It's how many digits the cluster has
// gained since other roots left it.
fn Cluster.reach(self) -> Int { @center.precision - @parted_at }

// Whether those other terms are too small to reach the known digits of the p-adic part's value.
fn PolynomialInBase.is_close_enough(self, cluster: Cluster) -> Bool {
  inexact = @padic_part()
  if inexact.is_exact_zero() { return false }
  inexact.known_precision(inexact.scale_at(cluster.point), cluster.reach()) < cluster.reach()
}

fn PolynomialInBase.binomial_at(self, cluster: Cluster) -> Binomial fails Problem {
  (center, degree, inexact) = (cluster.center, cluster.count, @padic_part())
  (scale, own_scale) = (@scale_at(cluster.point), inexact.scale_at(cluster.point))
  distance = own_scale.term - scale.term
  value = inexact.terms(center, own_scale, 0, cluster.reach())[0]
  Binomial {
    constant: value.moved_left(Int(distance % degree)),
    top: @terms(center, scale, degree, cluster.top_valuation() + cluster.reach())[degree],
    degree,
    offset: center.precision + distance / degree,
  }
}

// Fails if the binomial's known digits don't settle its roots.
fn Binomial.fate(self) -> Fate fails Problem {
  var coefficients = List.filled(@degree + 1, CoefficientInBase.int(0))
  coefficients[0] = :padic(@constant)
  coefficients[@degree] = :padic(@top)
  polynomial = PolynomialInBase { prime: @top.prime, coefficients }

  roots = polynomial.search([polynomial.cluster_of_all()])
  if roots.is_empty() { return :lost }
  if roots.any(t => @offset + t.point + t.center.precision > max_digits) { return :too_long }
  :parted
}

// Lifts

// This is `isolate` for a start that may lie at a repeated root. At a root that's repeated m times,
// m terms end in m times as many zeros as the start has digits. So once factoring would cost less
// than examining those, it tries that.
fn PolynomialInBase.isolate_beside_repeats(self, written: Polynomial, start: Padic) -> Disc
    fails Problem {
  scale = @scale_at(start.valuation)
  center = start.moved_to(0)
  var working = center.precision + 1
  if not start.looks_zero() {
    while not written.is_worth_factoring(@prime, working / center.precision * working) {
      if @examine(center, scale, working) is some(disc) { return disc }
      working *= 2
    }

    @refuse_by_parts(written, start, scale)
  }

  @examine_until_settled(center, scale, working)
}

// Fails as `isolate` would, if the exact part has a repeated root and the two parts' own terms show
// that the start can't be lifted. Otherwise it leaves the start to `isolate`.
fn PolynomialInBase.refuse_by_parts(self, written: Polynomial, start: Padic, scale: Scale)
    fails Problem {
  (center, point) = (start.moved_to(0), start.valuation)

  // One word of the derivative is enough to show that most starts are far from any repeated root.
  if not @terms(center, scale, 1, @prime.radix.digits_per_word)[1].looks_zero() { return }
  powers = written.exact_powers(@prime)
  if powers.all(each => each.exponent == 1) { return }

  // A product's lowest term is the product of its factors'.
  var lowest = LowestTerm {
    valuation: @exact_part().scale_at(point).term,
    power: 0,
    is_known: true,
  }

  for each in powers {
    term = each.factor.lowest_term(center, each.factor.scale_at(point))
    lowest.valuation += each.exponent * term.valuation
    lowest.power += each.exponent * term.power
  }

  inexact = @padic_part()
  if not inexact.is_exact_zero() {
    own_scale = inexact.scale_at(point)
    var term = inexact.lowest_term(center, own_scale)
    term.valuation += own_scale.term
    lowest = lowest_of_sum(lowest, term) else return
  }

  if lowest.power > 1 or not lowest.is_known { fail :root_unclear }
  if lowest.power == 0 { fail :no_root }
}

// Returns the scaled polynomial's lowest term on the center's disc.
fn PolynomialInBase.lowest_term(self, center: Padic, scale: Scale) -> LowestTerm fails Problem {
  LowestTerm.among(@low_terms(center, scale, @coefficients.size - 1, center.precision + 1))
}

// Returns none if the two parts' known digits may cancel.
fn lowest_of_sum(exact: LowestTerm, inexact: LowestTerm) -> LowestTerm? {
  if exact == inexact { return none }
  if (exact.valuation, -exact.power) < (inexact.valuation, -inexact.power) {
    exact
  } else {
    inexact
  }
}
