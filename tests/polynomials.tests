import big { Integer }
import padic { Coefficient, Padic, Polynomial, Prime }
import random
import sim
import tasks
import ../core/plain { power, primes }
import ./model { Exact, ends_in, exact, known_part }
import ./root_model { completions, product, roots_near, substituted, value_at, whole }

fn lifted(coefficients: [Int], prime: Int, start: Str, precision: Int) -> Text {
  "{Polynomial.of_ints(coefficients).lift_root(Padic.parse(Prime(prime), start), precision)}"
}

test lifted {
  [-2, 0, 1], 7, "...3", 8            => "...21216213"
  [-2, 0, 1], 7, "...213", 2          => "...13"
  [-1, 0, 0, 0, 1], 5, "...2", 6      => "...431212"
  [-17, 0, 1], 2, "...01", 9          => "...011101001"
  [-1, 75, 0, 0], 5, "...2 * 5^-2", 4 => "...3131.32"
  [0, 1, 1], 5, "...0", 4             => "...0000"
}

expect lifted([-2, 0, 1], 7, "...2", 8) fails :no_root
expect lifted([-2, 0, 1], 7, "...03", 8) fails :no_root
expect lifted([3], 7, "...3", 8) fails :no_root
expect lifted([-2, 0, 1], 5, "...1 * 5^1000000000000", 8) fails :no_root
expect lifted([-17, 0, 1], 2, "...1", 8) fails :root_unclear
expect lifted([1, -2, 1], 7, "...00001", 8) fails :root_unclear
expect lifted([0, 0, 1, 1], 5, "... * 5^1000000000000", 8) fails :root_unclear
expect lifted([0, 0], 7, "...3", 8) fails :root_unclear
expect lifted([], 7, "...3", 8) fails :root_unclear
expect lifted([0, 0, 0, 1], 5, "...1 * 5^1000000000000000000", 8) fails :no_root
expect lifted([-2, 0, 1], 7, "...3", padic.max_position) fails :out_of_range

test "a long start is lifted beside a double root, and refused at it or at no root" {
  near_one = [0, 1, 2].map(k => power(7, 30).mul_int(k).add_int(1))
  f = of_integers(with_roots([exact(1), exact(1), whole(near_one[1])]))
  starts = near_one.map(n => Padic.from_integer(Prime(7), n, 10_000))
  expect f.lift_root(starts[0], 20_000) fails :root_unclear
  expect f.lift_root(starts[1], 20_000) == Padic.from_integer(Prime(7), near_one[1], 20_000)
  expect f.lift_root(starts[2], 20_000) fails :no_root
}

test "a constant has no root, however long the start is" {
  start = Padic.from_int(Prime(7), 1, each(1, 10_000))
  constant = each(Coefficient.int(3), :padic(Padic.from_int(Prime(7), 3, 2)))
  expect Polynomial([constant]).lift_root(start, 5) fails :no_root
}

// Returns a few fractions, some of which share their low digits or are equal.
pub fn random_roots(edit rng: random.Rng, p: Int) -> List<Exact> {
  var roots = List<Exact>()
  for _ in 0..rng.between(1, 5) {
    step = exact(rng.between(-9, 9), rng.between(1, 9)).mul(model.place(p, rng.between(-2, 5)))
    roots.push(
      if rng.chance(0.5) and rng.choice(roots) is some(near) { near.add(step) } else { step }
    )
  }

  roots
}

// Multiplies out the factors (bottom * x - top).
pub fn with_roots(roots: [Exact]) -> List<Integer> {
  var f: List<Integer> = [Integer.from_int(1)]
  for root in roots { f = product(f, [root.top.neg(), root.bottom]) }
  f
}

pub fn of_integers(coefficients: [Integer]) -> Polynomial {
  Polynomial(coefficients.map(n => Coefficient.integer(n)))
}

test "a start is lifted exactly when one root ends in its digits" (seed: u64) {
  var rng = random.new(seed)
  for p in [2, 3, primes[rng.below(primes.size)]] {
    roots = random_roots(edit rng, p)
    start = start_near(edit rng, p, roots[0])
    precision = rng.between(-3, 90)
    polynomial = of_integers(with_roots(roots))
    expect roots_near(with_roots(roots), start) == roots.count(root => ends_in(root, start))
    match roots.filter(root => ends_in(root, start)) {
      [] => expect polynomial.lift_root(start, precision) fails :no_root
      [root] => {
        found = polynomial.lift_root(start, precision)
        expect found.precision == precision and ends_in(root, found)
      }
      else => expect polynomial.lift_root(start, precision) fails :root_unclear
    }
  }
}

type Verdict = lifted | no_root | root_unclear

// Cuts the coefficients short, and expects the verdict and the digits that all the ways of filling
// them in share. The tests of exact polynomials are what vouch for lifting each of those.
fn expect_determined(f: [Integer], precisions: [Int?], start: Padic) -> Verdict {
  inexact = Polynomial(List.filled_by(f.size, at => match precisions[at] {
    some(precision) => Coefficient.padic(Padic.from_integer(start.prime, f[at], precision))
    none => Coefficient.integer(f[at])
  }))

  // An exact constant may leave the root 0 with no end to its digits.
  wanted = if precisions[0] is none { 150 } else { padic.max_position / 2 }
  possible = completions(f, precisions, start)
  counts = possible.map(each => roots_near(each, start))
  if counts.all(count => count == 0) {
    expect inexact.lift_root(start, wanted) fails :no_root
    return :no_root
  }

  if counts.any(count => count != 1) {
    expect inexact.lift_root(start, wanted) fails :root_unclear
    return :root_unclear
  }

  found = inexact.lift_root(start, wanted)
  roots = possible.map(each => known_part(of_integers(each).lift_root(start, found.precision + 1)))
  expect roots.all(root => ends_in(root, found)) and found.precision <= wanted
  if found.precision < wanted { model.expect_exactly_known(found, roots) }
  :lifted
}

test "inexact coefficients give exactly the digits that they determine" (seed: u64) {
  var rng = random.new(seed)
  for p in [2, 3, 7] {
    roots = random_roots(edit rng, p)
    start = Padic.from_big_fraction(Prime(p), roots[0].top, roots[0].bottom, rng.between(0, 8))
    f = with_roots(roots)
    verdict = expect_determined(f, f.map(_ => some(rng.between(5, 60))), start)
    expect verdict != :no_root
    if verdict == :lifted {
      expect ends_in(roots[0], of_integers(f).lift_root(start, 150))
    }
  }
}

// The coefficients are cut near where they stop settling the verdict, and some are left exact.
fn try_short_coefficients(edit rng: random.Rng, f: [Integer], start: Padic) -> Verdict {
  longest = rng.between(1, 40)
  precisions = f.map(_ => if rng.chance(0.3) { none } else { some(longest - rng.below(4)) })
  expect_determined(f, precisions, start)
}

// Half of these starts have a wrong digit, though it may be beyond their precision.
fn start_near(edit rng: random.Rng, p: Int, point: Exact) -> Padic {
  near = point.add(exact(rng.below(2)).mul(model.place(p, rng.below(8))))
  Padic.from_big_fraction(Prime(p), near.top, near.bottom, rng.between(-3, 9))
}

test "they give exactly the verdict that they determine" (seed: u64) {
  var rng = random.new(seed)
  for p in [2, 3, primes[rng.below(primes.size)]] {
    roots = random_roots(edit rng, p)
    start = start_near(edit rng, p, roots[0])
    _ = try_short_coefficients(edit rng, with_roots(roots), start)
  }
}

test "those draws reach each verdict at each degree, from short starts and long ones" {
  var rng = random.new(1), seen = Set<(Verdict, Int, Bool)>()
  for _ in 0..1000 {
    p = rng.between(2, 3)
    roots = random_roots(edit rng, p)
    start = start_near(edit rng, p, roots[0])
    verdict = try_short_coefficients(edit rng, with_roots(roots), start)
    seen.add((verdict, roots.size, start.precision > 3))
  }

  expect seen.size == 3 * 5 * 2
}

// Roots that aren't fractions

// A polynomial whose roots lie around `origin`. Either they're all p-adic numbers, and `roots` has
// them to a precision of `searched_digits`, or it's irreducible and `roots` is empty.
pub data Factor { coefficients: List<Integer>, origin: Exact, roots: List<Exact> }

pub const searched_digits = 24

pub fn random_factor(edit rng: random.Rng, p: Int, origin: Exact) -> Factor {
  var in_t: List<Integer> = [Integer.from_int(1)], last_digits = List<Int>()
  match rng.below(3) {
    // By Eisenstein's criterion, these roots lie in a ramified extension.
    0 => {
      for _ in 1..rng.between(2, 4) { in_t.insert(0, Integer.from_int(p * rng.between(-9, 9))) }
      in_t.insert(0, Integer.from_int(p * (p * rng.between(-9, 9) + rng.between(1, p - 1))))
    }

    // No digit is a root of this quadratic or cubic, so its roots lie in an unramified one.
    1 => {
      degree = rng.between(2, 3)
      while in_t.size == 1 or next_digit(in_t, p, Integer.from_int(0), 0) is not none {
        in_t = List.filled_by(degree, _ => Integer.from_int(rng.below(99))) + [Integer.from_int(1)]
      }
    }

    // Each root ends in its own digit, and the multiples of p nearly always make it irrational.
    else => {
      last_digits = List.filled_by(p, digit => digit)
      rng.shuffle(edit last_digits)
      last_digits.truncate(rng.between(2, 4))
      in_t = with_roots(last_digits.map(digit => exact(digit)))
      for at in 0..last_digits.size { in_t[at] = in_t[at].add_int(p * rng.between(-999, 999)) }
    }
  }

  step = model.place(p, rng.between(-2, 5))
  Factor {
    coefficients: substituted(in_t, exact(0).sub(origin).div(step), exact(1).div(step)),
    origin,
    roots: last_digits.map(digit => origin.add(step.mul(search_for_root(in_t, p, digit)))),
  }
}

// Tries every digit in each place, which shares nothing with Newton's method.
fn search_for_root(f: [Integer], p: Int, last_digit: Int) -> Exact {
  var root = Integer.from_int(last_digit)
  for position in 1..searched_digits + 2 {
    root = next_digit(f, p, root, position) else panic("a simple root has a next digit")
  }

  whole(root)
}

// Returns the root with one more digit, if any fits.
fn next_digit(f: [Integer], p: Int, root: Integer, position: Size) -> Integer? {
  for digit in 0..p {
    longer = root.add(power(p, position).mul_int(digit))
    if value_at(f, whole(longer)).valuation(p) > position { return longer }
  }

  none
}

// An irreducible factor's roots are all equally far from a p-adic number, so its value there tells
// how far that is.
fn Factor.has_extension_roots_near(self, start: Padic) -> Bool {
  degree = @coefficients.size - 1
  distances = value_at(@coefficients, known_part(start)).div(whole(@coefficients[degree]))
  @roots.is_empty() and distances.valuation(start.prime.value()) >= degree * start.precision
}

type Nearby = nothing | one_root | several_roots | extension_roots | both_kinds

fn try_irrational_roots(edit rng: random.Rng, p: Int) -> Nearby {
  factors = random_roots(edit rng, p).first_items(3).map(at => random_factor(edit rng, p, at))
  var f: List<Integer> = [Integer.from_int(1)]
  for factor in factors { f = product(f, factor.coefficients) }
  start = start_near(edit rng, p, factors[0].roots.first() else factors[0].origin)
  precision = rng.between(-3, searched_digits)
  _ = try_short_coefficients(edit rng, f, start)

  roots = factors.flat_map(factor => factor.roots.filter(root => ends_in(root, start)))
  nearby: Nearby = match (roots.size, factors.any(each => each.has_extension_roots_near(start))) {
    (0, false) => :nothing
    (1, false) => :one_root
    (_, false) => :several_roots
    (0, true) => :extension_roots
    (_, true) => :both_kinds
  }

  match nearby {
    :nothing => expect of_integers(f).lift_root(start, precision) fails :no_root
    :one_root => {
      found = of_integers(f).lift_root(start, precision)
      expect found.precision == precision and ends_in(roots[0], found)
    }
    else => expect of_integers(f).lift_root(start, precision) fails :root_unclear
  }

  nearby
}

test "an irrational root is lifted unless another is as close, even in an extension" (seed: u64) {
  var rng = random.new(seed)
  for p in [2, 3, 7] { _ = try_irrational_roots(edit rng, p) }
}

test "those draws reach each mix of nearby roots" {
  var rng = random.new(1)
  p = each(2, 3, 7)
  expect Set.of(List.filled_by(200, _ => try_irrational_roots(edit rng, p))) == Set.of(Nearby.all)
}

// Fixed cases with p-adic coefficients

test "a cube root is known as far as the number is, and one digit less in base 3" {
  (p, lost) = each((5, 0), (3, 1))
  prime = Prime(p)
  cube = Padic.from_int(prime, 28, 20)
  polynomial = Polynomial([:padic(cube.neg()), :int(0), :int(0), :int(1)])
  root = polynomial.lift_root(Padic.from_int(prime, if p == 5 { 2 } else { 1 }, 1 + lost), 100)
  expect root.precision == 20 - lost and root.pow(3) == cube
}

test "lifting from a start in another base than a coefficient's is the caller's bug" {
  sim.allow_panics(1)
  f = Polynomial([:padic(Padic.from_int(Prime(5), -1, 3)), :int(1)])
  start = Padic.from_int(Prime(7), 1, 1)
  expect tasks.isolated(() => f.lift_root(start, 3)) fails tasks.StopReport { .. }
}

test "a root isn't ruled in or out by digits that a coefficient lacks" {
  five = Prime(5)
  polynomial = Polynomial([:padic(Padic.from_int(five, -1, 2)), :int(1)])
  expect polynomial.lift_root(Padic.from_int(five, each(1, 26), 3), 9) fails :root_unclear
  expect polynomial.lift_root(Padic.from_int(five, 6, 3), 9) fails :no_root
}

test "asking for far more digits than a coefficient has costs nothing" {
  five = Prime(5)
  third = Padic.from_fraction(five, 1, 3, 20)
  polynomial = Polynomial([:padic(third.neg()), :int(1)])
  expect polynomial.lift_root(third.truncate(1), padic.max_position) == third
}

test "a root of more digits than any memory holds is refused, though a coefficient is p-adic" {
  seven = Prime(7)
  polynomial = Polynomial([:int(-2), :padic(Padic.zero(seven, padic.max_position)), :int(1)])
  expect polynomial.lift_root(Padic.from_int(seven, 3, 1), 1 << 50) fails :out_of_range
}

test "the limit is on the digits that a root would get, whichever coefficient sets them" {
  (constant, square, valuation) = each((1, 25, -1), (1, 1, 0), (25, 1, 1))
  power = each(1, 3, 4)
  asked = each(padic.max_digits + 1, 1 << 59, 4)
  determined = each(padic.max_digits + 1, 1 << 59, 6, 3)

  // This term is 0 for `determined` places beyond the lowest digit of the other two.
  five = Prime(5)
  var f: List<Coefficient> = [:int(constant), :int(0), :int(square), :int(0), :int(0)]
  f[power] = :padic(Padic.zero(five, exact(constant).valuation(5) + determined - power * valuation))

  root = Padic.parse(five, "...431212 * 5^{valuation}")
  (start, digits) = (root.truncate(valuation + 1), min(asked, determined))
  if digits > padic.max_digits {
    expect Polynomial(f).lift_root(start, valuation + asked) fails :out_of_range
  } else {
    expect Polynomial(f).lift_root(start, valuation + asked) == root.truncate(valuation + digits)
  }
}
