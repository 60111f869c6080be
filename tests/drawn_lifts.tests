// Lifts the roots of drawn polynomials, and judges the answers with exact fractions.
import big { Integer }
import padic { Coefficient, Padic, Polynomial }
import random
import ../core/plain { primes }
import ./draws { Factor, random_factor, random_roots, searched_digits }
import ./inputs { of_integers, to_padic }
import ./model { Exact, ends_in, exact, expect_exactly_known, known_part, place, whole }
import ./root_model { completions, product, roots_near, value_at, with_roots }

test "a start is lifted exactly when one root ends in its digits" (seed: u64) {
  var rng = random.new(seed)
  for p in [2, 3, primes[rng.below(primes.size)]] {
    roots = random_roots(edit rng, p)
    start = start_near(edit rng, p, roots[0])
    precision = rng.between(-3, 90)
    polynomial = of_integers(with_roots(roots))
    expect roots_near(with_roots(roots), start) == roots.count(root => ends_in(root, start))
    match roots.filter(root => ends_in(root, start)) {
      [] => expect polynomial.lift_root(start, precision) fails :no_root
      [root] => {
        found = polynomial.lift_root(start, precision)
        expect found.precision == precision and ends_in(root, found)
      }
      else => expect polynomial.lift_root(start, precision) fails :root_unclear
    }
  }
}

type Verdict = lifted | no_root | root_unclear

// Cuts the coefficients short, and expects the verdict and the digits that all the ways of filling
// them in share. The tests of exact polynomials are what vouch for lifting each of those.
fn expect_determined(f: [Integer], precisions: [Int?], start: Padic) -> Verdict {
  inexact = Polynomial(List.filled_by(f.size, at => match precisions[at] {
    some(precision) => Coefficient.padic(Padic.from_integer(start.prime, f[at], precision))
    none => Coefficient.integer(f[at])
  }))

  // An exact constant may leave the root 0 with no end to its digits.
  wanted = if precisions[0] is none { 150 } else { padic.max_position / 2 }
  possible = completions(f, precisions, start)
  counts = possible.map(each => roots_near(each, start))
  if counts.all(count => count == 0) {
    expect inexact.lift_root(start, wanted) fails :no_root
    return :no_root
  }

  if counts.any(count => count != 1) {
    expect inexact.lift_root(start, wanted) fails :root_unclear
    return :root_unclear
  }

  found = inexact.lift_root(start, wanted)
  roots = possible.map(each => known_part(of_integers(each).lift_root(start, found.precision + 1)))
  expect roots.all(root => ends_in(root, found)) and found.precision <= wanted
  if found.precision < wanted { expect_exactly_known(found, roots) }
  :lifted
}

test "inexact coefficients give a lift exactly the digits that they determine" (seed: u64) {
  var rng = random.new(seed)
  for p in [2, 3, 7] {
    roots = random_roots(edit rng, p)
    start = to_padic(roots[0], p, rng.between(0, 8))
    f = with_roots(roots)
    verdict = expect_determined(f, f.map(_ => some(rng.between(5, 60))), start)
    expect verdict != :no_root
    if verdict == :lifted {
      expect ends_in(roots[0], of_integers(f).lift_root(start, 150))
    }
  }
}

// The coefficients are cut near where they stop settling the verdict, and some are left exact.
fn try_inexact_lift(edit rng: random.Rng, f: [Integer], start: Padic) -> Verdict {
  longest = rng.between(1, 40)
  precisions = f.map(_ => if rng.chance(0.3) { none } else { some(longest - rng.below(4)) })
  expect_determined(f, precisions, start)
}

// Half of these starts have a wrong digit, though it may be beyond their precision.
fn start_near(edit rng: random.Rng, p: Int, point: Exact) -> Padic {
  near = point.add(exact(rng.below(2)).mul(place(p, rng.below(8))))
  to_padic(near, p, rng.between(-3, 9))
}

test "inexact coefficients give a lift exactly the verdict that they determine" (seed: u64) {
  var rng = random.new(seed)
  for p in [2, 3, primes[rng.below(primes.size)]] {
    roots = random_roots(edit rng, p)
    start = start_near(edit rng, p, roots[0])
    _ = try_inexact_lift(edit rng, with_roots(roots), start)
  }
}

test "the drawn inexact lifts reach each verdict at each degree, from short starts and long ones" {
  var rng = random.new(1), seen = Set<(Verdict, Int, Bool)>()
  for _ in 0..1000 {
    p = rng.between(2, 3)
    roots = random_roots(edit rng, p)
    start = start_near(edit rng, p, roots[0])
    verdict = try_inexact_lift(edit rng, with_roots(roots), start)
    seen.add((verdict, roots.size, start.precision > 3))
  }

  expect seen.size == 3 * 5 * 2
}

// Roots that aren't fractions

// An irreducible factor's roots are all equally far from a p-adic number, so its value there tells
// how far that is.
fn Factor.has_extension_roots_near(self, start: Padic) -> Bool {
  degree = @coefficients.size - 1
  distances = value_at(@coefficients, known_part(start)).div(whole(@coefficients[degree]))
  @roots.is_empty() and distances.valuation(start.prime.value()) >= degree * start.precision
}

type Nearby = nothing | one_root | several_roots | extension_roots | both_kinds

fn try_irrational_roots(edit rng: random.Rng, p: Int) -> Nearby {
  factors = random_roots(edit rng, p).first_items(3).map(at => random_factor(edit rng, p, at))
  var f: List<Integer> = [Integer.from_int(1)]
  for factor in factors { f = product(f, factor.coefficients) }
  start = start_near(edit rng, p, factors[0].roots.first() else factors[0].origin)
  precision = rng.between(-3, searched_digits)
  _ = try_inexact_lift(edit rng, f, start)

  roots = factors.flat_map(factor => factor.roots.filter(root => ends_in(root, start)))
  nearby: Nearby = match (roots.size, factors.any(each => each.has_extension_roots_near(start))) {
    (0, false) => :nothing
    (1, false) => :one_root
    (_, false) => :several_roots
    (0, true) => :extension_roots
    (_, true) => :both_kinds
  }

  match nearby {
    :nothing => expect of_integers(f).lift_root(start, precision) fails :no_root
    :one_root => {
      found = of_integers(f).lift_root(start, precision)
      expect found.precision == precision and ends_in(roots[0], found)
    }
    else => expect of_integers(f).lift_root(start, precision) fails :root_unclear
  }

  nearby
}

test "an irrational root is lifted unless another is as close, even in an extension" (seed: u64) {
  var rng = random.new(seed)
  for p in [2, 3, 7] { _ = try_irrational_roots(edit rng, p) }
}

test "the drawn lifts of irrational roots reach each mix of nearby roots" {
  var rng = random.new(1)
  p = each(2, 3, 7)
  expect Set.of(List.filled_by(200, _ => try_irrational_roots(edit rng, p))) == Set.of(Nearby.all)
}
