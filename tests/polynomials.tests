import big { Integer }
import padic { Coefficient, Padic, Polynomial, Prime }
import random
import ../core/plain { primes }
import ./model { Exact, ends_in, exact, known_part }
import ./root_model { completions, product, roots_near }

fn lifted(coefficients: [Int], prime: Int, start: Str, precision: Int) -> Text {
  "{Polynomial.of_ints(coefficients).lift_root(Padic.parse(Prime(prime), start), precision)}"
}

test lifted {
  [-2, 0, 1], 7, "...3", 8            => "...21216213"
  [-2, 0, 1], 7, "...213", 2          => "...13"
  [-1, 0, 0, 0, 1], 5, "...2", 6      => "...431212"
  [-17, 0, 1], 2, "...01", 9          => "...011101001"
  [-1, 75, 0, 0], 5, "...2 * 5^-2", 4 => "...3131.32"
  [0, 1, 1], 5, "...0", 4             => "...0000"
}

expect lifted([-2, 0, 1], 7, "...2", 8) fails :no_root
expect lifted([-2, 0, 1], 7, "...03", 8) fails :no_root
expect lifted([3], 7, "...3", 8) fails :no_root
expect lifted([-2, 0, 1], 5, "...1 * 5^1000000000000", 8) fails :no_root
expect lifted([-17, 0, 1], 2, "...1", 8) fails :root_unclear
expect lifted([1, -2, 1], 7, "...00001", 8) fails :root_unclear
expect lifted([0, 0, 1, 1], 5, "... * 5^1000000000000", 8) fails :root_unclear
expect lifted([0, 0], 7, "...3", 8) fails :root_unclear
expect lifted([], 7, "...3", 8) fails :root_unclear
expect lifted([0, 0, 0, 1], 5, "...1 * 5^1000000000000000000", 8) fails :out_of_range
expect lifted([-2, 0, 1], 7, "...3", padic.max_position) fails :out_of_range

// Returns a few fractions, some of which share their low digits or are equal.
fn random_roots(edit rng: random.Rng, p: Int) -> List<Exact> {
  var roots = List<Exact>()
  for _ in 0..rng.between(1, 5) {
    step = exact(rng.between(-9, 9), rng.between(1, 9)).mul(model.place(p, rng.between(-2, 5)))
    roots.push(
      if rng.chance(0.5) and rng.choice(roots) is some(near) { near.add(step) } else { step }
    )
  }

  roots
}

// Multiplies out the factors (bottom * x - top).
fn with_roots(roots: [Exact]) -> List<Integer> {
  var f: List<Integer> = [Integer.from_int(1)]
  for root in roots { f = product(f, [root.top.neg(), root.bottom]) }
  f
}

fn of_integers(coefficients: [Integer]) -> Polynomial {
  Polynomial(coefficients.map(n => Coefficient.integer(n)))
}

test "a start is lifted exactly when one root ends in its digits" (seed: u64) {
  var rng = random.new(seed)
  for p in [2, 3, primes[rng.below(primes.size)]] {
    roots = random_roots(edit rng, p)
    start = start_near(edit rng, p, roots[0])
    precision = rng.between(-3, 90)
    polynomial = of_integers(with_roots(roots))
    expect roots_near(with_roots(roots), start) == roots.count(root => ends_in(root, start))
    match roots.filter(root => ends_in(root, start)) {
      [] => expect polynomial.lift_root(start, precision) fails :no_root
      [root] => {
        found = polynomial.lift_root(start, precision)
        expect found.precision == precision and ends_in(root, found)
      }
      else => expect polynomial.lift_root(start, precision) fails :root_unclear
    }
  }
}

type Verdict = lifted | no_root | root_unclear

// Cuts the coefficients short, and expects the verdict and the digits that all the ways of filling
// them in share. The tests of exact polynomials are what vouch for lifting each of those.
fn expect_determined(f: [Integer], precisions: [Int?], start: Padic) -> Verdict {
  inexact = Polynomial(List.filled_by(f.size, at => match precisions[at] {
    some(precision) => Coefficient.padic(Padic.from_integer(start.prime, f[at], precision))
    none => Coefficient.integer(f[at])
  }))

  // An exact constant may leave the root 0 with no end to its digits.
  wanted = if precisions[0] is none { 150 } else { padic.max_position / 2 }
  possible = completions(f, precisions, start)
  counts = possible.map(each => roots_near(each, start))
  if counts.all(count => count == 0) {
    expect inexact.lift_root(start, wanted) fails :no_root
    return :no_root
  }

  if counts.any(count => count != 1) {
    expect inexact.lift_root(start, wanted) fails :root_unclear
    return :root_unclear
  }

  found = inexact.lift_root(start, wanted)
  roots = possible.map(each => known_part(of_integers(each).lift_root(start, found.precision + 1)))
  expect roots.all(root => ends_in(root, found)) and found.precision <= wanted
  if found.precision < wanted { model.expect_exactly_known(found, roots) }
  :lifted
}

test "inexact coefficients give exactly the digits that they determine" (seed: u64) {
  var rng = random.new(seed)
  for p in [2, 3, 7] {
    roots = random_roots(edit rng, p)
    start = Padic.from_big_fraction(Prime(p), roots[0].top, roots[0].bottom, rng.between(0, 8))
    f = with_roots(roots)
    verdict = expect_determined(f, f.map(_ => some(rng.between(5, 60))), start)
    expect verdict != :no_root
    if verdict == :lifted {
      expect ends_in(roots[0], of_integers(f).lift_root(start, 150))
    }
  }
}

// The coefficients are cut near where they stop settling the verdict, and some are left exact.
fn try_short_coefficients(edit rng: random.Rng, f: [Integer], start: Padic) -> Verdict {
  longest = rng.between(1, 40)
  precisions = f.map(_ => if rng.chance(0.3) { none } else { some(longest - rng.below(4)) })
  expect_determined(f, precisions, start)
}

// Half of these starts have a wrong digit, though it may be beyond their precision.
fn start_near(edit rng: random.Rng, p: Int, point: Exact) -> Padic {
  near = point.add(exact(rng.below(2)).mul(model.place(p, rng.below(8))))
  Padic.from_big_fraction(Prime(p), near.top, near.bottom, rng.between(-3, 9))
}

test "they give exactly the verdict that they determine" (seed: u64) {
  var rng = random.new(seed)
  for p in [2, 3, primes[rng.below(primes.size)]] {
    roots = random_roots(edit rng, p)
    start = start_near(edit rng, p, roots[0])
    _ = try_short_coefficients(edit rng, with_roots(roots), start)
  }
}

test "those draws reach each verdict at each degree, from short starts and long ones" {
  var rng = random.new(1), seen = Set<(Verdict, Int, Bool)>()
  for _ in 0..1000 {
    p = rng.between(2, 3)
    roots = random_roots(edit rng, p)
    start = start_near(edit rng, p, roots[0])
    verdict = try_short_coefficients(edit rng, with_roots(roots), start)
    seen.add((verdict, roots.size, start.precision > 3))
  }

  expect seen.size == 3 * 5 * 2
}

test "a cube root is known as far as the number is, and one digit less in base 3" {
  (p, lost) = each((5, 0), (3, 1))
  prime = Prime(p)
  cube = Padic.from_int(prime, 28, 20)
  polynomial = Polynomial([:padic(cube.neg()), :int(0), :int(0), :int(1)])
  root = polynomial.lift_root(Padic.from_int(prime, if p == 5 { 2 } else { 1 }, 1 + lost), 100)
  expect root.precision == 20 - lost and root.pow(3) == cube
}

test "a root isn't ruled in or out by digits that a coefficient lacks" {
  five = Prime(5)
  polynomial = Polynomial([:padic(Padic.from_int(five, -1, 2)), :int(1)])
  expect polynomial.lift_root(Padic.from_int(five, each(1, 26), 3), 9) fails :root_unclear
  expect polynomial.lift_root(Padic.from_int(five, 6, 3), 9) fails :no_root
}

test "asking for far more digits than a coefficient has costs nothing" {
  five = Prime(5)
  third = Padic.from_fraction(five, 1, 3, 20)
  polynomial = Polynomial([:padic(third.neg()), :int(1)])
  expect polynomial.lift_root(third.truncate(1), padic.max_position) == third
}
