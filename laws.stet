// No digit is shown unless the inputs determine it. Each law takes any numbers at all that the
// inputs could stand for, and says that the exact answer for those has every digit of the result.
part of padic

// This ties `stands_for`, which the other laws use, to the digits that a caller sees.
pub proof fn digits_are_determined(x: Padic, n: Int, lowest: Int, position: Position) {
  require x.stands_for(n, lowest), n >= 0, lowest <= position < x.precision
  claim x.digit(position) is some(digit)
    and digit == n / x.prime.place(position - lowest) % x.prime.value()

  (p, shift) = (x.prime.value(), x.valuation - lowest)
  numbers.same_digit(x.known_from(lowest), n, p, x.precision - lowest, position - lowest)
  if position >= x.valuation {
    numbers.digit_is_shifted(0, x.unit(), p, shift, position - x.valuation)
  } else {
    low_digits_are_zero(x.prime.radix, x.unit(), shift, shift)
    numbers.same_digit(0, x.known_from(lowest), p, shift, position - lowest)
  }
}

pub proof fn sums_are_determined(x: Padic, y: Padic, a: Int, b: Int) {
  spec lowest = min(x.valuation, y.valuation)

  require x.prime == y.prime, x.stands_for(a, lowest), y.stands_for(b, lowest)

  claim if x.add(y) returns sum { sum.stands_for(a + b, lowest) }
  claim if x.sub(y) returns gap { gap.stands_for(a - b, lowest) }

  (p, digits) = (x.prime.value(), min(x.precision, y.precision) - lowest)
  (left, right, modulus) = (x.known_from(lowest), y.known_from(lowest), p.power(digits))
  numbers.fewer_digits(left, a, p, x.precision - lowest, digits)
  numbers.fewer_digits(right, b, p, y.precision - lowest, digits)
  numbers.sums_agree(left, a, right, b, modulus)
  if x.add(y) returns sum {
    transitive(sum.known_from(lowest), left + right, a + b, modulus)
  }

  if x.sub(y) returns gap {
    transitive(gap.known_from(lowest), left - right, a - b, modulus)
  }
}

pub proof fn negatives_are_determined(x: Padic, a: Int) {
  require x.stands_for(a, x.valuation)
  claim if x.neg() returns y { y.stands_for(-a, x.valuation) }

  modulus = x.prime.place(x.significant_digits())
  numbers.sums_agree(0, 0, x.unit(), a, modulus)
  if x.neg() returns y {
    transitive(y.known_from(x.valuation), -x.unit(), -a, modulus)
  }
}

pub proof fn truncations_are_determined(x: Padic, a: Int, precision: Position) {
  spec lowest = min(x.valuation, precision)

  require x.stands_for(a, lowest)

  claim if x.truncate(precision) returns y { y.stands_for(a, lowest) }

  (p, digits) = (x.prime.value(), min(x.precision, precision) - lowest)
  numbers.fewer_digits(x.known_from(lowest), a, p, x.precision - lowest, digits)
  if x.truncate(precision) returns y {
    transitive(y.known_from(lowest), x.known_from(lowest), a, p.power(digits))
  }
}

pub proof fn products_are_determined(x: Padic, y: Padic, a: Int, b: Int) {
  require x.prime == y.prime, x.stands_for(a, x.valuation), y.stands_for(b, y.valuation)
  claim if x.mul(y) returns z {
    if z.is_short() { z.stands_for(a * b, x.valuation + y.valuation) }
  }

  (p, digits) = (x.prime.value(), min(x.significant_digits(), y.significant_digits()))
  numbers.fewer_digits(x.unit(), a, p, x.significant_digits(), digits)
  numbers.fewer_digits(y.unit(), b, p, y.significant_digits(), digits)
  if x.mul(y) returns z {
    if z.is_short() {
      transitive(z.unit(), x.unit() * y.unit(), a * b, p.power(digits))
    }
  }
}

// Since p doesn't divide b, only one string of digits gives a when it's multiplied by b.
pub proof fn quotients_are_determined(x: Padic, y: Padic, a: Int, b: Int) {
  require x.prime == y.prime, x.stands_for(a, x.valuation), y.stands_for(b, y.valuation)
  claim if x.div(y) returns z {
    z.valuation == x.valuation - y.valuation
      and (not z.is_short() or congruent(z.unit() * b, a, x.prime.place(z.significant_digits())))
  }

  (p, digits) = (x.prime.value(), min(x.significant_digits(), y.significant_digits()))
  numbers.fewer_digits(x.unit(), a, p, x.significant_digits(), digits)
  numbers.fewer_digits(y.unit(), b, p, y.significant_digits(), digits)
  if x.div(y) returns z {
    if z.is_short() {
      numbers.same_quotient(z.unit(), x.unit(), y.unit(), a, b, p.power(digits))
    }
  }
}

// This covers the digits that a power gains.
pub proof fn powers_are_determined(x: Padic, a: Int, exponent: Int) {
  require x.stands_for(a, x.valuation), exponent != 0
  claim if x.pow(exponent) returns z { not z.is_short() or z.has_unit_power(a, exponent) }

  if x.pow(exponent) returns z {
    (times, modulus) = (exponent.abs(), x.prime.place(z.significant_digits()))
    powers_share_digits(x, a, times)
    if z.is_short() and exponent > 0 {
      transitive(z.unit(), x.unit().power(times), a.power(times), modulus)
    }

    if z.is_short() and exponent < 0 {
      numbers.same_quotient(z.unit(), 1, x.unit().power(times), 1, a.power(times), modulus)
    }
  }
}

// If any number at all, root * p^lowest, has a square that ends in the known digits, then the value
// isn't declared to have no square root.
pub proof fn no_square_is_refused(x: Padic, root: Int, lowest: Int) {
  require is_prime(x.prime.value()), x.stands_for(root * root, 2 * lowest)
  claim x.squareness() != :not_a_square

  (p, digits, zeros) = (x.prime.value(), x.significant_digits(), x.valuation - 2 * lowest)
  if digits == 0 { return }

  // The square, without its factors of p, ends in the significant digits.
  unknown =
    -numbers.multiples_between(x.known_from(2 * lowest), root * root, p.power(digits + zeros))
  square = x.unit() + unknown * p.power(digits)
  power_of_sum(p, digits, zeros)
  lowest_digit(x)
  numbers.by_multiple(x.unit(), square, p.power(digits), -unknown)
  numbers.both_or_neither_divisible(x.unit(), square, p, digits)
  primes.factors_of_square(root, square, p, zeros)

  if p == 2 {
    numbers.odd_square(unit_of(root, p))
    last_three_bits(x)
    numbers.fewer_digits(x.unit(), square, p, digits, min(digits, 3))
    numbers.same_remainder(x.unit(), square, p.power(min(digits, 3)))
    prove if digits < 3 { x.unit() == 1 } else { x.unit() % 8 == 1 }
  } else {
    numbers.to_remainder(x.unit(), p)
    transitive(x.unit() % p, x.unit(), square, p)
    primes.euler(unit_of(root, p), x.unit() % p, p)
  }
}

// Any number whose square ends in the known digits has every digit of the root, or of its negative.
pub proof fn square_roots_are_determined(x: Padic, root: Int) {
  require is_prime(x.prime.value()), x.is_short(), x.stands_for(root * root, x.valuation)
  claim if x.sqrt() returns z {
    z.stands_for(root, x.valuation / 2) or z.stands_for(-root, x.valuation / 2)
  }

  if x.sqrt() returns z {
    modulus = x.prime.place(x.significant_digits())
    lowest_digit(z)
    transitive(z.unit() * z.unit(), x.unit(), root * root, modulus)
    primes.two_square_roots(z.unit(), root, x.prime.value(), x.significant_digits())
  }
}
