// Polynomials modulo a prime, whose roots are the digits that a p-adic root can have next.
//
// The constant comes first, each coefficient is below the prime, and the top one isn't zero. So the
// zero polynomial is empty. A monic polynomial is one whose top coefficient is 1.

must only panic explicitly

import ./word { Divisor }

// Returns each root with its multiplicity, smallest first.
pub fn roots(prime: Divisor, f: [u64]) -> List<(u64, Size)> {
  if f.size < 2 { return [] }

  // x^p - x has each digit as a root once, and has no other factor.
  var every_digit = power_of_line(prime, 0, prime.value, monic(prime, f))
  subtract_power(prime, edit every_digit, 1)
  digits = split(prime, gcd(prime, f, every_digit))
  digits.sorted().map(digit => (digit, multiplicity(prime, f, digit)))
}

// Returns the roots of a product of different monic lines, by the method of Cantor and Zassenhaus.
// Each pass parts the roots for which root + shift is a square from the rest. Some shift parts any
// two, and about half of all shifts do.
fn split(prime: Divisor, take lines: List<u64>) -> List<u64> {
  var digits = List<u64>(), pending: List<(List<u64>, u64)> = [(lines, 0)]
  while pending.pop() is some((factor, shift)) {
    if factor.size == 2 { digits.push(negative(prime, factor[0])) }
    if factor.size <= 2 { continue }
    if shift >= prime.value { panic("some shift parts any two roots") }

    var squares = power_of_line(prime, shift, prime.value / 2, factor)
    subtract_power(prime, edit squares, 0)
    common = gcd(prime, factor, squares)
    pending.push((divide(prime, factor, common).quotient, shift + 1))
    pending.push((common, shift + 1))
  }

  digits
}

fn multiplicity(prime: Divisor, f: [u64], root: u64) -> Size {
  var rest = copy f
  for count in 0..f.size {
    division = divide(prime, rest, [negative(prime, root), 1])
    if not division.remainder.is_empty() { return count }
    rest = division.quotient
  }

  panic("a polynomial has no more roots than its degree")
}

// Returns the monic greatest common divisor.
pub fn gcd(prime: Divisor, a: [u64], b: [u64]) -> List<u64> {
  var divisor = monic(prime, a), rest = copy b
  while not rest.is_empty() {
    next = monic(prime, rest)
    rest = divide(prime, divisor, next).remainder
    divisor = next
  }

  divisor
}

// Returns the digit whose product with this one ends in 1, by Fermat's little theorem.
pub fn inverse(prime: Divisor, digit: u64) -> u64 {
  prime.pow_mod(digit, prime.value.checked_sub(2) else panic("a prime is at least 2"))
}

fn monic(prime: Divisor, f: [u64]) -> List<u64> {
  scale = inverse(prime, f.last() else return [])
  f.map(coefficient => prime.mul_mod(coefficient, scale))
}

// Returns the remainder of (x + shift)^exponent by a monic polynomial.
fn power_of_line(prime: Divisor, shift: u64, exponent: u64, modulus: [u64]) -> List<u64> {
  var power: List<u64> = [1]
  for bit in reverse 0..exponent.bit_width() {
    power = multiply(prime, power, power)
    if ((exponent >> bit) & 1) == 1 { power = multiply(prime, [shift, 1], power) }
    power = divide(prime, power, modulus).remainder
  }

  power
}

fn multiply(prime: Divisor, a: [u64], b: [u64]) -> List<u64> {
  var out = List.filled(a.size + b.size, u64(0))
  for at, coefficient in a {
    subtract_multiple(prime, edit out[at..], negative(prime, coefficient), b)
  }

  trim(edit out)
  out
}

data Division { quotient: List<u64>, remainder: List<u64> }

// The divisor has to be monic.
fn divide(prime: Divisor, take rest: List<u64>, divisor: [u64]) -> Division {
  if divisor.is_empty() { panic("a monic polynomial isn't zero") }
  if rest.size < divisor.size { return Division { quotient: [], remainder: rest } }

  var quotient = List.filled(rest.size - divisor.size + 1, u64(0))
  for at in reverse 0..quotient.size {
    quotient[at] = rest[at + divisor.size - 1]
    subtract_multiple(prime, edit rest[at..], quotient[at], divisor)
  }

  trim(edit rest)
  Division { quotient, remainder: rest }
}

fn subtract_multiple(prime: Divisor, edit f: [u64], times: u64, other: [u64]) {
  require other.size <= f.size

  for at, coefficient in other {
    f[at] = prime.sub_mod(f[at], prime.mul_mod(times, coefficient))
  }
}

// Subtracts x^power.
fn subtract_power(prime: Divisor, edit f: List<u64>, power: u8) {
  f.grow_to(Int(power) + 1, 0)
  f[power] = prime.sub_mod(f[power], 1)
  trim(edit f)
}

fn negative(prime: Divisor, digit: u64) -> u64 { prime.mul_mod(digit, prime.value - 1) }

// Drops the zeros at the top.
pub fn trim(edit f: List<u64>) {
  while f.last() == 0 { _ = f.pop() }
}
