// Square roots of a single digit or word, from which longer roots are grown.

part proofs/word_roots

must only panic explicitly

import ./numbers { by_multiple, congruent, multiples_between, products_agree, transitive }
import ./primes { is_prime }
import ./radix { Radix, base_is_large }
import ./word { Divisor }

// Whether a digit that isn't zero is a square modulo an odd prime, by Euler's criterion.
pub fn is_square(prime: Divisor, digit: u64) -> Bool {
  spec power = Int(digit).power(prime.value / 2)
  claim if prime.value > 1 { result == congruent(power, 1, prime.value) }

  prime.pow_mod(digit, prime.value / 2) == 1
}

spec fn is_square_digit(p: Int, digit: Int) -> Bool {
  is_prime(p) and p != 2 and 0 < digit < p and congruent(digit.power(p / 2), 1, p)
}

pub spec fn is_square_word(radix: Radix, word: u64) -> Bool {
  word < radix.base.value
    and if radix.prime == 2 {
      word % 8 == 1
    } else {
      is_square_digit(radix.prime, word % radix.prime)
    }
}

// Returns the root of a word that's a square, and whose lowest digit isn't zero. Of the two roots,
// it's the one whose lowest digit is smaller, or in base 2 the one that ends in 01. In base 2 its
// top digit isn't determined, and may be wrong.
pub fn root_of_word(radix: Radix, word: u64) -> u64 {
  claim result < radix.base.value
  claim if is_square_word(radix, word) { congruent(result * result, word, radix.base.value) }

  base = radix.base
  var inverse: u64 = 1
  if radix.prime != 2 {
    prime = Divisor(radix.prime)
    root = root_of_digit(prime, word % radix.prime)
    inverse = prime.pow_mod(min(root, radix.prime - root), radix.prime - 2)
    proof if is_square_word(radix, word) { first_inverse_root(word, root, inverse, radix.prime) }
  }

  // Newton's method for 1 / sqrt(word) needs no division, except by 2.
  spec extra = 2 * Int(radix.prime == 2)
  proof if radix.prime == 2 and word % 8 == 1 { first_bits(radix, word) }
  for step in 0..radix.doublings() {
    invariant inverse < base.value
    invariant if is_square_word(radix, word) {
      is_inverse_root(inverse, word, radix.place(min((1 << step) + extra, radix.digits_per_word)))
    }

    twice = base.sub_mod(3, base.mul_mod(word, base.mul_mod(inverse, inverse)))
    half = (if twice % 2 == 0 { twice } else { twice + base.value }) / 2
    proof if is_square_word(radix, word) {
      inverse_root_improves(
        radix,
        word,
        inverse,
        half,
        min((1 << step) + extra, radix.digits_per_word),
      )
    }

    inverse = base.mul_mod(inverse, half)
  }

  proof if is_square_word(radix, word) { root_from_inverse(base, word, inverse) }
  base.mul_mod(word, inverse)
}

// The method of Tonelli and Shanks. It keeps root^2 = digit * error, and at least halves the order
// of the error in each pass.
fn root_of_digit(prime: Divisor, digit: u64) -> u64 {
  spec is_valid = is_square_digit(prime.value, digit)
  proved require prime.value >= 2
  claim result < prime.value
  claim if is_valid { congruent(result * result, digit, prime.value) }

  twos = (prime.value - 1).trailing_zeros()
  odd_part = (prime.value - 1) >> twos
  var root = prime.pow_mod(digit, odd_part / 2 + 1), error = prime.pow_mod(digit, odd_part)
  proof if is_valid {
    factors_of_two(prime.value - 1)
    first_guess(digit, odd_part, root, error, prime.value)
    raised_further(error, digit, odd_part, order(twos - 1), 1, prime.value)
  }

  if error == 1 { return root }

  non_square = first_non_square(prime)
  var step = prime.pow_mod(non_square, odd_part)
  proof if is_valid {
    primes.fermat(non_square, prime.value)
    primes.half_power(non_square, prime.value / 2, prime.value)
    raised_further(step, non_square, odd_part, order(twos - 1), -1, prime.value)
  }

  for squarings in reverse 0..twos - 1 {
    invariant root < prime.value and error < prime.value and step < prime.value
    invariant if is_valid { congruent(root * root, digit * error, prime.value) }
    invariant if is_valid {
      congruent(Int(error).power(order(squarings)), 1, prime.value)
    }

    invariant if is_valid {
      congruent(Int(step).power(order(squarings)), -1, prime.value)
    }

    squared_step = prime.mul_mod(step, step)
    proof if is_valid { order_halves(prime, error, step, squarings) }
    if prime.pow_mod(error, u64(1) << squarings) != 1 {
      root = prime.mul_mod(root, step)
      error = prime.mul_mod(error, squared_step)
    }

    step = squared_step
  }

  proof if is_valid { is_one(error, error, prime.value) }
  root
}

fn first_non_square(prime: Divisor) -> u64 {
  claim 2 <= result < prime.value and not is_square(prime, result)

  for digit in 2..prime.value {
    if not is_square(prime, digit) { return digit }
  }

  panic("half of an odd prime's digits aren't squares")
}
