// Puts drawn values into drawn polynomials, and judges the answers with exact fractions.
import padic { Coefficient, Padic, Polynomial, Prime }
import random
import ../core/plain { power, primes }
import ./draws { random_roots, random_value }
import ./inputs { to_padic }
import ./model { Exact, completion, ends_in, exact, expect_exactly_known, place, whole }
import ./root_model { with_roots }

// Returns f(x), with `rest` for the unknown digits of the coefficient of x^changed, and zeros for
// those of the others.
fn exact_value(f: [Coefficient], x: Exact, changed: Int = 0, rest: Int = 0) -> Exact {
  var value = exact(0)
  for at, coefficient in reverse f {
    value = value.mul(x).add(match coefficient {
      :int(n) => exact(n)
      :integer(n) => whole(n)
      :padic(c) => completion(c, if at == changed { rest } else { 0 })
    })
  }

  value
}

// Expects every digit to be right for several ways of filling in the unknown ones. If there are
// fewer than x has, two of those ways have to differ in the very next.
fn checked_value(f: [Coefficient], x: Padic) -> Padic {
  var answers = List.filled_by(f.size + 3, rest => exact_value(f, completion(x, rest)))
  for at in 0..f.size {
    answers.push(exact_value(f, completion(x, 1), at, 1))
    answers.push(exact_value(f, completion(x, -987_654_321 + at), at, 123_456_789))
  }

  found = Polynomial(f).value_at(x)
  expect found.prime == x.prime and found.precision <= x.precision
  expect answers.all(answer => ends_in(answer, found))
  if found.precision < x.precision { expect_exactly_known(found, answers) }
  found
}

fn random_coefficient(edit rng: random.Rng, prime: Prime) -> Coefficient {
  match rng.below(5) {
    0 => :int(0)
    1 => :int(rng.between(-99, 99))
    2 => :int(rng.choice([Int.min_value(), Int.max_value(), prime.value()]) else panic("it has 3"))
    3 => :integer(power(prime.value(), rng.below(9)).mul_int(rng.between(-99, 99)))
    else => :padic(random_value(edit rng, prime))
  }
}

test "any mix of coefficients gives x's precision, or all the digits that are determined" (
  seed: u64,
) {
  var rng = random.new(seed)
  for p in [2, 3, primes[rng.below(primes.size)]] {
    f = List.filled_by(rng.below(7), _ => random_coefficient(edit rng, Prime(p)))
    _ = checked_value(f, random_value(edit rng, Prime(p)))
  }
}

// Unknown digits cancel near a repeated root, and where the roots take each digit in turn. Returns
// how many digits the answer has beyond those of the term that's known least far, if it's cut
// short.
fn try_cancelling_terms(edit rng: random.Rng, p: Int) -> Int? {
  origin = exact(rng.between(-9, 9)).mul(place(p, -rng.below(4)))
  precision = rng.between(-4, 3)
  step = place(p, precision + rng.between(-1, 2))
  roots = List.filled_by(rng.between(1, 6), at => origin.add(step.mul(exact(at))))
    + List.filled(rng.below(8), exact(0))
    + random_roots(edit rng, p).first_items(rng.below(3))
  var f = with_roots(roots)
  f[0] = f[0].add_int(rng.below(2))

  x = to_padic(origin, p, precision)
  found = checked_value(f.map(n => Coefficient.integer(n)), x)
  if found.precision == x.precision { return none }

  var plain = Int.max_value()
  for at in 1..f.size {
    if f[at].is_zero() { continue }
    plain = min(plain, whole(f[at]).valuation(p) + (at - 1) * x.valuation + x.precision)
  }

  found.precision - plain
}

test "terms whose unknown digits cancel give all the digits that are determined" (seed: u64) {
  var rng = random.new(seed)
  for p in [2, 3, 5] { _ = try_cancelling_terms(edit rng, p) }
}

test "the drawn cancelling terms reach full answers, and short ones that gain up to 8 digits" {
  var rng = random.new(1)
  seen = Set.of(List.filled_by(1000, _ => try_cancelling_terms(edit rng, 2) else -1))
  expect seen.has_all(Set.of([-1, 0, 1, 2, 3, 4, 5, 6, 7, 8]))
}
