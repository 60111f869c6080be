// Sorts an integer polynomial's roots by their multiplicity. That takes exact arithmetic, since no
// number of digits tells a repeated root from two close ones.
//
// The constant comes first, and the top coefficient isn't zero.

must only panic explicitly

import big { Integer, Nat }
import ./residues
import ./word { Divisor }

// A factor has no repeated root, and shares no root with another factor.
pub data Factor { coefficients: List<Integer>, multiplicity: Size }

// `distinct` is the product of the factors, apart from a constant, so it has each root once.
pub data Factors { distinct: List<Integer>, factors: List<Factor> }

// This is Musser's method. A root of f is a root of its derivative one time fewer.
pub fn by_multiplicity(f: [Integer]) -> Factors {
  first = gcd(f, derivative(f))

  // `remaining` has each root of at least this multiplicity, and `surplus` its repeats beyond that.
  var remaining = first.left, surplus = first.common, factors = List<Factor>()
  for multiplicity in 1..f.size {
    if remaining.size == 1 { break }
    next = gcd(surplus, remaining)
    if next.right.size > 1 {
      factors.push(Factor { coefficients: next.right, multiplicity })
    }

    (remaining, surplus) = (next.common, next.left)
  }

  Factors { distinct: first.left, factors }
}

fn derivative(f: [Integer]) -> List<Integer> {
  var out = List<Integer>()
  for power in 1..f.size { out.push(f[power].mul_int(power)) }
  out
}

// A greatest common divisor, and what's left of each side without it.
data Gcd { common: List<Integer>, left: List<Integer>, right: List<Integer> }

// Euclid's algorithm would make the coefficients grow, so it's run modulo more and more primes,
// until the answers spell a polynomial that divides both sides. No prime's answer has too low a
// degree, so that one is the greatest.
fn gcd(a: [Integer], b: [Integer]) -> Gcd {
  var primes = primes_below(1 << 63, 1)
  loop {
    if gcd_by(primes, a, b) is some(found) { return found }
    smallest = primes.last() else panic("there's at least one")
    primes = primes_below(smallest.value, 2 * primes.size)
  }
}

fn primes_below(limit: u64, count: Int) -> List<Divisor> {
  var primes = List<Divisor>(), candidate = limit
  while primes.size < count {
    candidate = candidate.checked_sub(1) else panic("no memory holds so many primes")
    if word.is_prime(candidate) { primes.push(Divisor(candidate)) }
  }

  primes
}

// Returns none if the primes are too few, or one of them misleads.
fn gcd_by(primes: [Divisor], a: [Integer], b: [Integer]) -> Gcd? {
  one = Integer.from_int(1)
  image = try gcd_modulo(primes, a, b, one)
  if image.size == 1 { return Gcd { common: [one], left: a, right: b } }

  // Each coefficient is taken to be the nearest to 0 that fits. A wrong one is nearly always about
  // as long as the modulus, and isn't worth dividing by.
  modulus = product(primes)
  half = modulus.shr(1)
  guess = image.map(n => remainder(n.add(half), modulus).sub(half))
  if guess.any(n => n.abs().compare(modulus.shr(20)) > 0) { return none }

  common = without_content(guess)
  Gcd { common, left: try exact_quotient(a, common), right: try exact_quotient(b, common) }
}

// Returns the greatest common divisor over `weight`, modulo the product of the primes. It's given
// a's top coefficient, so that it has no fractions. The two halves of the primes are joined by the
// Chinese remainder theorem, since taking one at a time is slow for long coefficients.
fn gcd_modulo(primes: [Divisor], a: [Integer], b: [Integer], weight: Integer) -> List<Integer>? {
  decreases primes.size

  if primes.size < 2 {
    prime = primes.first() else panic("there's at least one")
    top = residue(a.last() else panic("the polynomial isn't zero"), prime)
    if top == 0 { return none }
    scale = prime.mul_mod(top, residues.inverse(prime, residue(weight, prime)))
    monic = residues.gcd(prime, reduced(a, prime), reduced(b, prime))
    return monic.map(digit => Integer.from_i128(prime.mul_mod(digit, scale)))
  }

  halves = [primes[..primes.size / 2], primes[primes.size / 2..]]
  moduli = halves.map(half => product(half))
  var shares = List<List<Integer>>()
  for at, half in halves {
    (own, other) = (moduli[at], moduli[1 - at])
    (low_a, low_b) = (a.map(n => remainder(n, own)), b.map(n => remainder(n, own)))
    image = try gcd_modulo(half, low_a, low_b, remainder(weight.mul(other), own))
    shares.push(image.map(n => n.mul(other)))
  }

  // Modulo a few primes, the two sides share more than they really do.
  if shares[0].size != shares[1].size { return none }
  List.filled_by(shares[0].size, at => shares[0][at].add(shares[1][at]))
}

fn product(primes: [Divisor]) -> Integer {
  decreases primes.size

  match primes {
    [] => Integer.from_int(1)
    [prime] => Integer.from_i128(prime.value)
    else => product(primes[..primes.size / 2]).mul(product(primes[primes.size / 2..]))
  }
}

fn remainder(n: Integer, modulus: Integer) -> Integer {
  (n.div_rem_floor(modulus) else panic("a product of primes isn't 0")).remainder
}

fn reduced(f: [Integer], prime: Divisor) -> List<u64> {
  var out = f.map(coefficient => residue(coefficient, prime))
  residues.trim(edit out)
  out
}

fn residue(n: Integer, prime: Divisor) -> u64 {
  claim result < prime.value

  var rest: u64 = 0
  for _, limb in reverse n.magnitude.limbs { rest = prime.divide(rest, limb).1 }
  if n.negative { prime.sub_mod(0, rest) } else { rest }
}

// Divides out the factor that all the coefficients share.
fn without_content(f: [Integer]) -> List<Integer> {
  var content = Nat.zero()
  for _, coefficient in reverse f { content = content.gcd(coefficient.magnitude) }
  exact_quotient(f, [content.to_integer()]) else panic("the content divides each coefficient")
}

// Returns none if there would be a remainder or a fraction.
fn exact_quotient(take rest: List<Integer>, divisor: [Integer]) -> List<Integer>? {
  top = try divisor.last()
  if rest.size < divisor.size { return none }

  var quotient = List.filled(rest.size - divisor.size + 1, Integer.from_int(0))
  for at in reverse 0..quotient.size {
    quotient[at] = (try rest[at + divisor.size - 1].div_rem_truncated(top)).quotient
    for power, coefficient in divisor {
      rest[at + power] = rest[at + power].sub(quotient[at].mul(coefficient))
    }
  }

  if rest.all(coefficient => coefficient.is_zero()) { quotient } else { none }
}
