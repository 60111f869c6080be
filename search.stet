// Searches for the digits that single out each of a polynomial's roots.
//
// The search compares the terms g0, g1, ... on a disc, as a lift does. The lowest digits of the
// lowest terms make a polynomial modulo p, the disc's *reduction*. Its degree is the number of
// roots in the disc, counting those in extensions. Its roots are the digits that can come next, and
// each one's multiplicity is the number of roots that go on that way.
//
// The search only reads digits that are known, so it's the same however the rest are filled in. If
// it needs one that isn't, every number in that disc is a root for some way of filling them in, and
// no list is right for them all.
part of padic

// Some roots that are closer to a disc than any others are. Those that are p-adic lie in it.
data Cluster {
  // The disc is the numbers that end in center * p^point. Unless the center is all zeros, its
  // valuation is 0, so the work stays near the point, even for a disc that's out of range.
  center: Padic,
  point: Int,
  count: Size,

  // The valuation of the scaled polynomial's term g[count], which is below all the later ones.
  last_term: Position,

  // Every other root differs from these at this position, or to the right of it.
  parted_at: Position = 0,
}

// Returns the valuation of the coefficient of (x - center)^count, which is the same all over the
// disc.
fn Cluster.top_valuation(self) -> Int { @last_term - @count * @center.precision }

fn Cluster.start(self) -> Start fails Problem {
  valuation = checked_valuation(@point + @center.valuation, @center.significant_digits())
  Start { digits: @center.moved_to(valuation), slope: @last_term - @center.precision }
}

fn PolynomialInBase.cluster_of_all(self) -> Cluster {
  degree = @coefficients.size - 1
  Cluster {
    center: Padic.zero(@prime, 0),
    point: min(first_crossing(@valuations(degree)) else 0, -max_position),
    count: degree,
    last_term: 0,
  }
}

// Returns the widest disc that singles out each p-adic root, in order. The top coefficient can't be
// an exact zero, and an exact polynomial can't have a repeated root. `written` is the caller's
// polynomial.
fn PolynomialInBase.single_out_roots(self, written: Polynomial) -> List<Cluster> fails Problem {
  // There may be one more root, as far to the right of the point as you like.
  if @coefficients.last() is some(:padic(top)) and top.looks_zero() { fail :root_unclear }

  // Roots that only far digits part are left for last, so that a refusal doesn't wait for them.
  @search(@settle_repeats(written))
}

// Splits the clusters, in order, until each has one root.
fn PolynomialInBase.search(self, take pending: List<Cluster>) -> List<Cluster> fails Problem {
  var found = List<Cluster>()
  pending.reverse()
  while pending.pop() is some(cluster) {
    match cluster.count {
      0 => {}
      1 => found.push(cluster)
      else => pending.append(@split(cluster).reversed())
    }
  }

  found
}

// A split starts with at least this many digits, unless fewer are sure to be enough. In a small
// base they fit in one word, so fewer would save nothing and might take more rounds of doubling.
// This only affects the time.
const min_split_digits = 16

// Returns the smaller clusters that a cluster's p-adic roots lie in, in order.
fn PolynomialInBase.split(self, take cluster: Cluster) -> List<Cluster> fails Problem {
  // Any number of zeros may come before a root's lowest digit, so they're skipped all at once.
  if cluster.center.looks_zero() {
    point = first_crossing(@valuations(cluster.count)) else panic("0 isn't a repeated root")
    cluster = Cluster { ..cluster, center: Padic.zero(@prime, 0), point, last_term: 0 }
  }

  scale = @scale_at(cluster.point)

  // No term is as much as `count` below the last, but the lowest may be nearly that far.
  working =
    min(max(2 * (cluster.last_term - cluster.count), min_split_digits), cluster.last_term) + 1
  terms = @low_terms(cluster.center, scale, cluster.count, working)
  lowest_term = LowestTerm.among(terms)
  lowest = Int(lowest_term.valuation)

  // The other roots have left, so this one needs no next digit, and that may not be known.
  if lowest_term.power == 1 and lowest_term.is_known {
    return [Cluster { ..cluster, count: 1, last_term: lowest }]
  }

  var reduction = terms.map(term => u64(term.digit(lowest) else fail Problem.root_unclear))
  residues.trim(edit reduction)
  residues.roots(word.Divisor(@prime.radix.prime), reduction).map(((digit, count)) => {
    center = cluster.center.with_next_digit(digit)
    parted_at = if count == cluster.count { cluster.parted_at } else { cluster.center.precision }
    next = Cluster { center, point: cluster.point, count, last_term: lowest + count, parted_at }

    // Thousands of roots may share just their lowest digit, as those of x^p - 1 do.
    is_close = count == cluster.count and not cluster.center.looks_zero()
    if is_close { @narrowed(next, scale) } else { next }
  })
}

// Roots that shared their last digit may share a million more. This finds their mean to twice as
// many digits, and keeps those that the roots do share.
fn PolynomialInBase.narrowed(self, take cluster: Cluster, scale: Scale) -> Cluster fails Problem {
  (position, count) = (cluster.center.precision, cluster.count)
  mean = @mean(cluster, scale) else return cluster
  working = cluster.last_term + count * position
  valuations = @terms(mean, scale, count, working).map(term => some(term.valuation))
  shared = mean.precision + (first_crossing(valuations) else panic("there are lower terms"))
  last_term = cluster.last_term + count * (shared - position)
  Cluster { ..cluster, center: mean.with_precision(shared), last_term }
}

// The mean of n close roots is about where the derivative of order n - 1 is zero. This takes steps
// of Newton's method toward that for as long as they shrink, since one costs far less than checking
// it. It returns none if the mean lies outside the disc, as it can if p divides n.
fn PolynomialInBase.mean(self, cluster: Cluster, scale: Scale) -> Padic? fails Problem {
  position = cluster.center.precision

  // A step loses as many digits as its divisor has zeros.
  working = 2 * position + cluster.top_valuation() + @prime.radix.zeros_in(u64(cluster.count))
  derivative = @scaled_derivative(cluster.count - 1, scale, working)
  var mean = cluster.center.with_precision(2 * position), settled = position
  while settled < 2 * position {
    var rest = copy derivative
    guess = mean.with_precision(working)
    value = divide_by_linear(edit rest, guess)
    step = value.div(divide_by_linear(edit rest, guess))
    if step.valuation < settled { break }
    (mean, settled) = (mean.sub(step), step.valuation + 1)
  }

  if settled > position { mean } else { none }
}

// Returns the coefficients of a derivative of the scaled polynomial, over the order's factorial.
fn PolynomialInBase.scaled_derivative(
  self,
  order: Size,
  scale: Scale,
  working: Position,
) -> List<Padic> fails Problem {
  var out = List<Padic>(), binomial = Padic.from_int(@prime, 1, working)
  for power in order..@coefficients.size {
    out.push(@scaled_coefficient(power, scale, working).mul(binomial))

    // No Int ends in 64 zeros, so these lose no significant digit.
    binomial = binomial.mul(Padic.from_int(@prime, power + 1, working + 64))
      .div(Padic.from_int(@prime, power + 1 - order, working + 64))
  }

  out
}

// Takes the valuations of a polynomial's coefficients, with none for an exact zero, and returns the
// lowest valuation of x at which the last term isn't below all the others. No p-adic root has a
// lower one. It returns none if there's no other term.
fn first_crossing(valuations: [Position?]) -> Int? {
  claim every point: Int {
    (result is some(found) and found <= point) == is_crossed(valuations, valuations.size - 1, point)
  }

  degree = valuations.size - 1
  top = valuations[degree] else panic("the top coefficient isn't zero")
  var first: Int? = none
  for power in 0..degree {
    invariant every point: Int {
      (first is some(found) and found <= point) == is_crossed(valuations, power, point)
    }

    valuation = valuations[power] else continue
    crossing = (valuation - top).ceil_div(degree - power)
    first = min(first else crossing, crossing)
  }

  first
}

// Whether one of the first `count` terms is as low as the last, where x has the valuation `point`.
spec fn is_crossed(valuations: [Position?], count: Int, point: Int) -> Bool {
  require count < valuations.size

  any power in 0..count {
    valuations[power] is some(valuation)
      and valuations.last() is some(some(top))
      and valuation + power * point <= top + (valuations.size - 1) * point
  }
}

fn Padic.with_next_digit(self, digit: u64) -> Padic fails Problem {
  @with_precision(@precision + 1).add(Padic.from_int(@prime, Int(digit), 1).moved_left(@precision))
}
