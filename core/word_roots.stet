// Square roots of a single digit or word, from which longer roots are grown.

part proofs/word_roots

import ./numbers { congruent, transitive }
import ./radix { Radix }
import ./word { Divisor }

// Whether a digit that isn't zero is a square modulo an odd prime, by Euler's criterion.
pub fn is_square(prime: Divisor, digit: u64) -> Bool {
  spec power = Int(digit).power(prime.value / 2)
  claim if prime.value > 1 { result == congruent(power, 1, prime.value) }

  proof is_one(prime.pow_mod(digit, prime.value / 2), power, prime.value)
  prime.pow_mod(digit, prime.value / 2) == 1
}

// Returns the root of a word that's a square, and whose lowest digit isn't zero. Of the two roots,
// it's the one whose lowest digit is smaller, or in base 2 the one that ends in 01. In base 2 its
// top digit isn't determined, and may be wrong.
pub fn root_of_word(radix: Radix, word: u64) -> u64 {
  claim result < radix.base.value

  base = radix.base
  var inverse: u64 = 1
  if radix.prime != 2 {
    prime = Divisor(radix.prime)
    root = root_of_digit(prime, word % radix.prime)
    inverse = prime.pow_mod(min(root, radix.prime - root), radix.prime - 2)
  }

  // Newton's method for 1 / sqrt(word) needs no division, except by 2.
  for _ in 0..radix.doublings() {
    twice = base.sub_mod(3, base.mul_mod(word, base.mul_mod(inverse, inverse)))
    half = (if twice % 2 == 0 { twice } else { twice + base.value }) / 2
    inverse = base.mul_mod(inverse, half)
  }

  base.mul_mod(word, inverse)
}

// The method of Tonelli and Shanks. It keeps root^2 = digit * error, and at least halves the order
// of the error in each pass.
fn root_of_digit(prime: Divisor, digit: u64) -> u64 {
  twos = (prime.value - 1).trailing_zeros()
  odd_part = (prime.value - 1) >> twos
  var root = prime.pow_mod(digit, odd_part / 2 + 1), error = prime.pow_mod(digit, odd_part)
  if error == 1 { return root }

  var step = prime.pow_mod(first_non_square(prime), odd_part)
  for squarings in reverse 0..twos - 1 {
    squared_step = prime.mul_mod(step, step)
    if prime.pow_mod(error, u64(1) << squarings) != 1 {
      root = prime.mul_mod(root, step)
      error = prime.mul_mod(error, squared_step)
    }

    step = squared_step
  }

  root
}

fn first_non_square(prime: Divisor) -> u64 {
  for digit in 2..prime.value {
    if not is_square(prime, digit) { return digit }
  }

  panic("half of an odd prime's digits aren't squares")
}
