import random

fn integers(f: [Int]) -> List<Integer> { f.map(n => Integer.from_int(n)) }

fn times(a: [Integer], b: [Integer]) -> List<Integer> {
  var out = List.filled(a.size + b.size - 1, Integer.from_int(0))
  for i, x in a {
    for j, y in b { out[i + j] = out[i + j].add(x.mul(y)) }
  }

  out
}

fn are_proportional(a: [Integer], b: [Integer]) -> Bool {
  times(a, b.last_items(1)) == times(b, a.last_items(1))
}

// The factors have to be in order of multiplicity.
fn expect_recovered(constant: Int, factors: [Factor]) {
  var f = integers([constant]), distinct = integers([1])
  for factor in factors {
    distinct = times(distinct, factor.coefficients)
    for _ in 0..factor.multiplicity { f = times(f, factor.coefficients) }
  }

  found = by_multiplicity(f)
  expect are_proportional(found.distinct, distinct)
  expect found.factors.map(each => each.multiplicity) == factors.map(each => each.multiplicity)
  for at, factor in factors {
    expect are_proportional(found.factors[at].coefficients, factor.coefficients)
  }
}

fn random_odd(edit rng: random.Rng) -> Integer {
  Integer.from_int(2 * rng.between(-500, 500) + 1).pow(rng.below(30))
}

test "a product of powers is taken apart again" (seed: u64) {
  var rng = random.new(seed), factors = List<Factor>()
  for multiplicity in 1..6 {
    if rng.chance(0.5) { continue }

    // No two of these share a root, since a root has as many factors of 2 as its multiplicity.
    degree = rng.between(1, 3)
    top = random_odd(edit rng)
    constant = random_odd(edit rng).shl(multiplicity * degree)
    zeros = List.filled(degree - 1, Integer.from_int(0))
    factors.push(Factor { coefficients: [constant] + zeros + [top], multiplicity })
  }

  expect_recovered(2 * rng.between(-50, 50) + 1, factors)
}

// These are the first primes that `gcd` tries.
const unlucky: [Int; 3] = [
  9_223_372_036_854_775_783, 9_223_372_036_854_775_643, 9_223_372_036_854_775_549,
]

test "primes that join two roots, hide one or make a wrong guess look settled do no harm" {
  var n = Integer.from_int(1)
  for prime in unlucky[each(0..2)..each(2..4)].first_items(each(1, 3)) { n = n.mul_int(prime) }

  one = Integer.from_int(1)
  other: List<Integer> = if each(true, false) { [n.add_int(1), one] } else { [one, n] }
  (low, high) = if each(true, false) {
    (integers([1, 1]), other)
  } else {
    (other, integers([1, 1]))
  }

  expect_recovered(1, [
    Factor { coefficients: low, multiplicity: 1 },
    Factor { coefficients: high, multiplicity: 2 },
  ])
}

expect exact_quotient(integers([-1, 0, 4]), integers([1, 2])) == integers([-1, 2])
expect exact_quotient(integers([1, 0, 4]), integers([1, 2])) is none
expect exact_quotient(integers([1, 1]), integers([2, 2])) is none
