// No digit is shown unless the inputs determine it. Each law takes any numbers at all that the
// inputs could stand for, and says that the exact answer for those has every digit of the result.
part of padic

// This ties `stands_for`, which the other laws use, to the digits that a caller sees.
pub proof fn digits_are_determined(x: Padic, n: Int, lowest: Int, position: Position) {
  require x.stands_for(n, lowest), n >= 0, lowest <= position < x.precision
  claim x.digit(position) is some(digit)
    and digit == n / x.prime.place(position - lowest) % x.prime.value()

  (p, shift) = (x.prime.value(), x.valuation - lowest)
  numbers.same_digit(x.known_from(lowest), n, p, x.precision - lowest, position - lowest)
  if position >= x.valuation {
    numbers.digit_is_shifted(0, x.unit(), p, shift, position - x.valuation)
  } else {
    low_digits_are_zero(x.prime.radix, x.unit(), shift, shift)
    numbers.same_digit(0, x.known_from(lowest), p, shift, position - lowest)
  }
}

pub proof fn sums_are_determined(x: Padic, y: Padic, a: Int, b: Int) {
  spec lowest = min(x.valuation, y.valuation)

  require x.prime == y.prime, x.stands_for(a, lowest), y.stands_for(b, lowest)

  claim if x.add(y) returns sum { sum.stands_for(a + b, lowest) }
  claim if x.sub(y) returns gap { gap.stands_for(a - b, lowest) }

  (p, digits) = (x.prime.value(), min(x.precision, y.precision) - lowest)
  (left, right, modulus) = (x.known_from(lowest), y.known_from(lowest), p.power(digits))
  numbers.fewer_digits(left, a, p, x.precision - lowest, digits)
  numbers.fewer_digits(right, b, p, y.precision - lowest, digits)
  numbers.sums_agree(left, a, right, b, modulus)
  if x.add(y) returns sum {
    transitive(sum.known_from(lowest), left + right, a + b, modulus)
  }

  if x.sub(y) returns gap {
    transitive(gap.known_from(lowest), left - right, a - b, modulus)
  }
}

pub proof fn negatives_are_determined(x: Padic, a: Int) {
  require x.stands_for(a, x.valuation)
  claim if x.neg() returns y { y.stands_for(-a, x.valuation) }

  modulus = x.prime.place(x.significant_digits())
  numbers.sums_agree(0, 0, x.unit(), a, modulus)
  if x.neg() returns y {
    transitive(y.known_from(x.valuation), -x.unit(), -a, modulus)
  }
}

pub proof fn truncations_are_determined(x: Padic, a: Int, precision: Position) {
  spec lowest = min(x.valuation, precision)

  require x.stands_for(a, lowest)

  claim if x.truncate(precision) returns y { y.stands_for(a, lowest) }

  (p, digits) = (x.prime.value(), min(x.precision, precision) - lowest)
  numbers.fewer_digits(x.known_from(lowest), a, p, x.precision - lowest, digits)
  if x.truncate(precision) returns y {
    transitive(y.known_from(lowest), x.known_from(lowest), a, p.power(digits))
  }
}
