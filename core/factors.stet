// Sorts an integer polynomial's roots by their multiplicity. That takes exact arithmetic, since no
// number of digits tells a repeated root from two close ones.
//
// The constant comes first, and the top coefficient isn't zero.

must only panic explicitly

import big { Integer, Nat }
import ./residues
import ./word { Divisor }

// A factor has no repeated root, and shares no root with another factor.
pub data Factor { coefficients: List<Integer>, multiplicity: Size }

// `distinct` is the product of the factors, apart from a constant, so it has each root once.
pub data Factors { distinct: List<Integer>, factors: List<Factor> }

// This is Musser's method. A root of f is a root of its derivative one time fewer.
pub fn by_multiplicity(f: [Integer]) -> Factors {
  first = gcd(f, derivative(f))

  // `remaining` has each root of at least this multiplicity, and `surplus` its repeats beyond that.
  var remaining = first.left, surplus = first.common, factors = List<Factor>()
  for multiplicity in 1..f.size {
    if remaining.size == 1 { break }
    next = gcd(surplus, remaining)
    if next.right.size > 1 {
      factors.push(Factor { coefficients: next.right, multiplicity })
    }

    (remaining, surplus) = (next.common, next.left)
  }

  Factors { distinct: first.left, factors }
}

fn derivative(f: [Integer]) -> List<Integer> {
  var out = List<Integer>()
  for power in 1..f.size { out.push(f[power].mul_int(power)) }
  out
}

// A greatest common divisor, and what's left of each side without it.
data Gcd { common: List<Integer>, left: List<Integer>, right: List<Integer> }

// Euclid's algorithm would make the coefficients grow, so it's run modulo one prime after another,
// until the answers spell a polynomial that divides both sides. No prime's answer has too low a
// degree, so that one is the greatest.
fn gcd(a: [Integer], b: [Integer]) -> Gcd {
  top = a.last() else panic("the polynomial isn't zero")
  var guess = Guess(a.size), candidate = u64(Int.max_value())
  loop {
    candidate = candidate.checked_sub(2) else panic("no memory holds the product of these primes")
    if not word.is_prime(candidate) { continue }
    prime = Divisor(candidate)
    scale = residue(top, prime)
    if scale == 0 { continue }

    image = residues.gcd(prime, reduced(a, prime), reduced(b, prime))
    if image.size == 1 {
      return Gcd { common: [Integer.from_int(1)], left: a, right: b }
    }

    // Modulo a few primes, the two sides share more than they really do.
    if image.size < guess.coefficients.size { guess = Guess(image.size) }
    if image.size != guess.coefficients.size { continue }

    // With a's top coefficient as its own, the divisor has no fractions.
    if guess.adjust(prime, image.map(digit => prime.mul_mod(digit, scale))) { continue }
    common = without_content(guess.coefficients)
    left = exact_quotient(copy a, common) else continue
    right = exact_quotient(copy b, common) else continue
    return Gcd { common, left, right }
  }
}

// The smallest coefficients that fit the primes so far, whose product is `modulus`.
data Guess { coefficients: List<Integer>, modulus: Integer }

fn Guess.new(size: Size) -> Guess {
  Guess { coefficients: List.filled(size, Integer.from_int(0)), modulus: Integer.from_int(1) }
}

// Makes the guess fit one more prime, by the Chinese remainder theorem. Returns whether it changed.
fn Guess.adjust(edit self, prime: Divisor, image: [u64]) -> Bool {
  require image.size == @coefficients.size

  inverse = residues.inverse(prime, residue(@modulus, prime))
  var has_changed = false
  for at, edit coefficient in @coefficients {
    steps = prime.mul_mod(prime.sub_mod(image[at], residue(coefficient, prime)), inverse)
    if steps == 0 { continue }
    fewest = if steps > prime.value / 2 { i128(steps) - prime.value } else { i128(steps) }
    coefficient = coefficient.add(@modulus.mul(Integer.from_i128(fewest)))
    has_changed = true
  }

  @modulus = @modulus.mul(Integer.from_i128(prime.value))
  has_changed
}

fn reduced(f: [Integer], prime: Divisor) -> List<u64> {
  var out = f.map(coefficient => residue(coefficient, prime))
  residues.trim(edit out)
  out
}

fn residue(n: Integer, prime: Divisor) -> u64 {
  claim result < prime.value

  var rest: u64 = 0
  for _, limb in reverse n.magnitude.limbs { rest = prime.divide(rest, limb).1 }
  if n.negative { prime.sub_mod(0, rest) } else { rest }
}

// Divides out the factor that all the coefficients share.
fn without_content(f: [Integer]) -> List<Integer> {
  var content = Nat.zero()
  for _, coefficient in reverse f { content = content.gcd(coefficient.magnitude) }
  exact_quotient(f, [content.to_integer()]) else panic("the content divides each coefficient")
}

// Returns none if there would be a remainder or a fraction.
fn exact_quotient(take rest: List<Integer>, divisor: [Integer]) -> List<Integer>? {
  top = try divisor.last()
  if rest.size < divisor.size { return none }

  var quotient = List.filled(rest.size - divisor.size + 1, Integer.from_int(0))
  for at in reverse 0..quotient.size {
    quotient[at] = (try rest[at + divisor.size - 1].div_rem_truncated(top)).quotient
    for power, coefficient in divisor {
      rest[at + power] = rest[at + power].sub(quotient[at].mul(coefficient))
    }
  }

  if rest.all(coefficient => coefficient.is_zero()) { quotient } else { none }
}
