import big { Integer }
import padic { Coefficient, Padic, Polynomial, Prime }
import random
import ../core/plain { power, primes }
import ./model { Exact, ends_in, exact, known_part }

fn lifted(coefficients: [Int], prime: Int, start: Str, precision: Int) -> Text {
  "{Polynomial.of_ints(coefficients).lift_root(Padic.parse(Prime(prime), start), precision)}"
}

test lifted {
  [-2, 0, 1], 7, "...3", 8            => "...21216213"
  [-2, 0, 1], 7, "...213", 2          => "...13"
  [-1, 0, 0, 0, 1], 5, "...2", 6      => "...431212"
  [-17, 0, 1], 2, "...01", 9          => "...011101001"
  [-1, 75, 0, 0], 5, "...2 * 5^-2", 4 => "...3131.32"
  [0, 1, 1], 5, "...0", 4             => "...0000"
}

expect lifted([-2, 0, 1], 7, "...2", 8) fails :no_root
expect lifted([-2, 0, 1], 7, "...03", 8) fails :no_root
expect lifted([3], 7, "...3", 8) fails :no_root
expect lifted([-2, 0, 1], 5, "...1 * 5^1000000000000", 8) fails :no_root
expect lifted([-17, 0, 1], 2, "...1", 8) fails :root_unclear
expect lifted([1, -2, 1], 7, "...00001", 8) fails :root_unclear
expect lifted([0, 0, 1, 1], 5, "... * 5^1000000000000", 8) fails :root_unclear
expect lifted([0, 0], 7, "...3", 8) fails :root_unclear
expect lifted([], 7, "...3", 8) fails :root_unclear
expect lifted([0, 0, 0, 1], 5, "...1 * 5^1000000000000000000", 8) fails :out_of_range
expect lifted([-2, 0, 1], 7, "...3", padic.max_position) fails :out_of_range

// Returns a few fractions, some of which share their low digits or are equal.
fn random_roots(edit rng: random.Rng, p: Int) -> List<Exact> {
  var roots = List<Exact>()
  for _ in 0..rng.between(1, 5) {
    step = exact(rng.between(-9, 9), rng.between(1, 9)).mul(model.place(p, rng.between(-2, 5)))
    roots.push(
      if rng.chance(0.5) and rng.choice(roots) is some(near) { near.add(step) } else { step }
    )
  }

  roots
}

// Multiplies out the factors (bottom * x - top).
fn with_roots(roots: [Exact]) -> List<Integer> {
  zero = Integer.from_int(0)
  var product: List<Integer> = [Integer.from_int(1)]
  for root in roots {
    var next = List.filled(product.size + 1, zero)
    for at, coefficient in product {
      next[at] = next[at].sub(coefficient.mul(root.top))
      next[at + 1] = coefficient.mul(root.bottom)
    }

    product = next
  }

  product
}

fn of_integers(coefficients: [Integer]) -> Polynomial {
  Polynomial(coefficients.map(n => Coefficient.integer(n)))
}

test "a start is lifted exactly when one root ends in its digits" (seed: u64) {
  var rng = random.new(seed)
  for p in [2, 3, primes[rng.below(primes.size)]] {
    roots = random_roots(edit rng, p)
    near = roots[0].add(exact(rng.below(2)).mul(model.place(p, rng.below(8))))
    start = Padic.from_big_fraction(Prime(p), near.top, near.bottom, rng.between(-3, 9))
    precision = rng.between(-3, 90)
    polynomial = of_integers(with_roots(roots))
    match roots.filter(root => ends_in(root, start)) {
      [] => expect polynomial.lift_root(start, precision) fails :no_root
      [root] => {
        found = polynomial.lift_root(start, precision)
        expect found.precision == precision and ends_in(root, found)
      }
      else => expect polynomial.lift_root(start, precision) fails :root_unclear
    }
  }
}

// Each coefficient is cut short, and then changed in turn in its first unknown digit. The test
// above is what vouches for lifting the exact polynomials that this gives.
test "inexact coefficients give exactly the digits that they determine" (seed: u64) {
  var rng = random.new(seed)
  for p in [2, 3, 7] {
    roots = random_roots(edit rng, p)
    start = Padic.from_big_fraction(Prime(p), roots[0].top, roots[0].bottom, rng.between(0, 8))
    whole = with_roots(roots)
    precisions = whole.map(_ => rng.between(5, 60))
    inexact = List.filled_by(whole.size, at => {
      Coefficient.padic(Padic.from_integer(start.prime, whole[at], precisions[at]))
    })

    found = Polynomial(inexact).lift_root(start, padic.max_position / 2) catch e {
      expect e == :root_unclear
      continue
    }

    var answers: List<Exact> = [roots[0]]
    for at, precision in precisions {
      var changed = copy whole
      changed[at] = changed[at].add(power(p, precision))
      answers.push(known_part(of_integers(changed).lift_root(start, found.precision + 1)))
    }

    model.expect_exactly_known(found, answers)
  }
}

test "a cube root is known as far as the number is, and one digit less in base 3" {
  (p, lost) = each((5, 0), (3, 1))
  prime = Prime(p)
  cube = Padic.from_int(prime, 28, 20)
  polynomial = Polynomial([:padic(cube.neg()), :int(0), :int(0), :int(1)])
  root = polynomial.lift_root(Padic.from_int(prime, if p == 5 { 2 } else { 1 }, 1 + lost), 100)
  expect root.precision == 20 - lost and root.pow(3) == cube
}

test "a root isn't ruled in or out by digits that a coefficient lacks" {
  five = Prime(5)
  polynomial = Polynomial([:padic(Padic.from_int(five, -1, 2)), :int(1)])
  expect polynomial.lift_root(Padic.from_int(five, each(1, 26), 3), 9) fails :root_unclear
  expect polynomial.lift_root(Padic.from_int(five, 6, 3), 9) fails :no_root
}

test "asking for far more digits than a coefficient has costs nothing" {
  five = Prime(5)
  third = Padic.from_fraction(five, 1, 3, 20)
  polynomial = Polynomial([:padic(third.neg()), :int(1)])
  expect polynomial.lift_root(third.truncate(1), padic.max_position) == third
}
