// Lists the roots of drawn polynomials, and judges the lists with exact fractions.
import big { Integer }
import padic { Coefficient, Padic, Polynomial, Prime, Root, max_position }
import random
import ../core/plain { power, primes }
import ./draws { random_factor, random_roots, random_value, searched_digits }
import ./inputs { of_integers, to_padic }
import ./model { Exact, ends_in, exact, known_part, place }
import ./root_model { product, roots_near, with_roots }

fn comes_before(a: Padic, b: Padic) -> Bool {
  for position in min(a.valuation, b.valuation)..min(a.precision, b.precision) {
    if a.digit(position) is some(x) and b.digit(position) is some(y) and x != y { return x < y }
  }

  false
}

// Expects each entry to be a different root, with the right multiplicity and just enough digits.
// That leaves it to the caller to see that each is p-adic, and that none is missing.
fn checked_roots(f: [Integer], p: Int, precision: Int) -> List<Root> {
  found = of_integers(f).roots(Prime(p), precision)
  for at, root in found {
    x = root.value
    expect at == 0 or comes_before(found[at - 1].value, x)
    expect x.precision >= precision and roots_near(f, x) == root.multiplicity
    expect x.precision == precision
      or roots_near(f, x.truncate(x.precision - 1)) > root.multiplicity
    if root.multiplicity == 1 {
      expect of_integers(f).lift_root(x, x.precision + 3).agrees_with(x)
    }
  }

  found
}

fn expect_same_roots(found: [Root], roots: [Exact]) {
  expect found.sum(root => root.multiplicity) == roots.size
  expect found.all(root => roots.count(each => ends_in(each, root.value)) == root.multiplicity)
}

test "the list for a product of lines is their roots, however close or repeated" (seed: u64) {
  var rng = random.new(seed)
  for p in [2, 3, primes[rng.below(primes.size)]] {
    var roots = random_roots(edit rng, p)
    for _ in 0..rng.below(4) { roots.push(roots[rng.below(roots.size)]) }
    f = product(with_roots(roots), [power(p, rng.below(3)).mul_int(-3)])
    expect_same_roots(checked_roots(f, p, rng.between(-4, 12)), roots)
  }
}

test "irrational roots are listed, and those in an extension aren't" (seed: u64) {
  var rng = random.new(seed)
  for p in [2, 3, 7] {
    var f: List<Integer> = [Integer.from_int(1)], roots = List<Exact>()
    for origin in random_roots(edit rng, p).first_items(3) {
      factor = random_factor(edit rng, p, origin)
      for _ in 0..rng.between(1, 2) {
        f = product(f, factor.coefficients)
        roots.extend(factor.roots)
      }
    }

    expect_same_roots(checked_roots(f, p, rng.between(-4, searched_digits)), roots)
  }
}

// Tries every next digit until each root is alone. It needs a polynomial with no repeated root.
fn searched(f: [Integer], start: Padic) -> List<Padic> {
  count = roots_near(f, start)
  if count <= 1 { return List.filled(count, start) }

  p = start.prime.value()
  List.filled_by(p, digit => digit).flat_map(digit => {
    next = known_part(start).add(exact(digit).mul(place(p, start.precision)))
    searched(f, to_padic(next, p, start.precision + 1))
  })
}

// No drawn polynomial has a root with a digit this far to the right.
const far_right = -12

fn random_integer(edit rng: random.Rng, p: Int) -> Integer {
  power(p, rng.below(3)).mul_int(rng.between(-9, 9))
}

test "the list is the one that trying every digit gives" (seed: u64) {
  var rng = random.new(seed)
  for p in [2, 3, 5] {
    // By Eisenstein's criterion for 11, this has no repeated root.
    var f = List.filled_by(rng.between(1, 9), _ => random_integer(edit rng, p).mul_int(11))
    f[0] = power(p, rng.below(6)).mul_int(11 * rng.between(1, 10))
    f.push(power(p, rng.below(4)))
    found = of_integers(f).roots(Prime(p), far_right)
    expect found.map(root => root.value) == searched(f, Padic.zero(Prime(p), far_right))
  }
}

// p-adic coefficients

test "the roots of x^2 - a are the square roots of a" (seed: u64) {
  var rng = random.new(seed)
  for p in primes {
    x = random_value(edit rng, Prime(p))
    a = if rng.chance(0.3) { x.mul(x) } else { x }
    f = Polynomial([:padic(a.neg()), :int(0), :int(1)])
    match a.squareness() {
      :not_a_square => expect f.roots(a.prime, max_position).is_empty()
      :undecided => expect f.roots(a.prime, max_position) fails :root_unclear
      :square => {
        both = [a.sqrt(), a.sqrt().neg()].map(value => Root { value, multiplicity: 1 })
        expect f.roots(a.prime, max_position) == both
      }
    }
  }
}

// Returns the polynomials that fill in one coefficient's next few digits in every way, and have
// zeros for all the other unknown digits.
fn fillings(known: [Integer], precisions: [Int?], p: Int) -> List<List<Integer>> {
  var all: List<List<Integer>> = [copy known]
  for at, cut in precisions {
    precision = cut else continue
    for digits in 1..p.pow(known.size) {
      var f = copy known
      f[at] = f[at].add(power(p, precision).mul_int(digits))
      all.push(f)
    }
  }

  all
}

// Each root has only the digits that single it out.
fn shortest_list(f: Polynomial, p: Int) -> List<Root>? {
  f.roots(Prime(p), far_right) catch :root_unclear { return none }
}

// Expects the list that every filling has, or a refusal if they differ, and returns its size. The
// tests of exact polynomials are what vouch for each filling's list.
fn try_inexact_list(edit rng: random.Rng, p: Int) -> Int? {
  degree = rng.between(1, 6 - p)
  whole = if rng.chance(0.5) {
    List.filled_by(degree + 1, _ => random_integer(edit rng, p))
  } else {
    with_roots(List.filled_by(degree, _ => exact(rng.between(-9, 9), rng.between(1, 3))))
  }

  longest = rng.between(2, 9)
  precisions = whole.map(_ => if rng.chance(0.4) { none } else { some(longest - rng.below(3)) })
  var known = copy whole, coefficients = whole.map(n => Coefficient.integer(n))
  for at, cut in precisions {
    x = Padic.from_integer(Prime(p), whole[at], cut else continue)
    (known[at], coefficients[at]) = (known_part(x).top, Coefficient.padic(x))
  }

  f = Polynomial(coefficients)
  possible = (fillings(known, precisions, p) + [whole]).map(each => of_integers(each))
  first = shortest_list(possible[0], p)
  shared = if possible.all(each => shortest_list(each, p) == first) { first } else { none }
  expect shortest_list(f, p) == shared

  starts = try shared
  found = f.roots(Prime(p), 40)
  for at, root in of_integers(whole).roots(Prime(p), 40) {
    expect root.value.agrees_with(found[at].value) and root.multiplicity == found[at].multiplicity
    expect root.multiplicity > 1 or found[at].value == f.lift_root(starts[at].value, 40)
    expect root.multiplicity > 1 or found[at].value == f.lift_root(found[at].value, 40)
  }

  found.size
}

test "p-adic coefficients give a list exactly when every filling has the same one" (seed: u64) {
  var rng = random.new(seed)
  for p in [2, 3] { _ = try_inexact_list(edit rng, p) }
}

test "the drawn p-adic coefficients reach a refusal, and lists of each size" {
  var rng = random.new(1)
  expect Set.of(List.filled_by(500, _ => try_inexact_list(edit rng, 2) else -1)).size == 6
}

// README.md tells users to check a guess in this way.
fn is_end_of_root(f: Polynomial, guess: Padic) -> Bool {
  _ = f.lift_root(guess, guess.precision) catch problem {
    return problem == :root_unclear
      and f.roots(guess.prime, guess.precision).any(root => root.value.agrees_with(guess))
  }

  true
}

test "checking a guess passes it exactly when a root ends in its digits" (seed: u64) {
  var rng = random.new(seed)
  for p in [2, 3, 7] {
    (roots, precision) = (random_roots(edit rng, p), rng.between(1, 9))
    near = roots[0].add(place(p, precision - rng.below(3)))
    guess = to_padic(near, p, precision)
    expect is_end_of_root(of_integers(with_roots(roots)), guess)
      == roots.any(root => ends_in(root, guess))
  }
}
