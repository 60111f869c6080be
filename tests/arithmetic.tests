import padic { Padic, Prime }
import random
import ../core/plain { power, primes }
import ./draws { random_value }
import ./model { answers, completion, ends_in, exact, expect_exactly_known }

expect Prime(1) fails :not_prime(1)
expect Prime(-5) fails :not_prime(-5)
expect Prime(91) fails :not_prime(91)

test "a digit is reported only below the precision" {
  x = Padic.from_int(Prime(5), 35, 4)
  expect [-1, 0, 1, 2, 3, 4].map(position => x.digit(position)) == [0, 0, 2, 1, 0, none]
  expect (x.valuation, x.precision, x.significant_digits()) == (1, 4, 3)
  expect x.digit(Int.min_value()) == 0 and x.digit(Int.max_value()) is none
}

test "an integer ends in its value's digits" (n: Int, precision: i8) {
  for p in primes {
    x = Padic.from_int(Prime(p), n, precision)
    expect x.precision == precision and ends_in(exact(n), x)
    expect x.valuation == min(exact(n).valuation(p), precision)
  }
}

test "subtracting close values loses significant digits" {
  five = Prime(5)
  difference = Padic.from_int(five, 1 + 3 * 625, 6).sub(Padic.from_int(five, 1, 9))
  expect difference == Padic.from_int(five, 3 * 625, 6) and difference.significant_digits() == 2
}

test "sums and differences have exactly the digits that are determined" (seed: u64) {
  var rng = random.new(seed)
  prime = Prime(primes[rng.below(primes.size)])
  x = random_value(edit rng, prime)
  y = random_value(edit rng, prime)
  expect_exactly_known(x.add(y), answers(x, y, (a, b) => a.add(b)))
  expect_exactly_known(x.sub(y), answers(x, y, (a, b) => a.sub(b)))
  expect_exactly_known(x.neg(), answers(x, y, (a, _) => exact(0).sub(a)))

  // The low digits cancel here, which they seldom do by chance.
  near = x.add(y)
  expect_exactly_known(near.sub(x), answers(near, x, (a, b) => a.sub(b)))
  expect near.sub(x) == y.truncate(near.precision)
}

test "truncating forgets digits and never adds one" (seed: u64, precision: i8) {
  var rng = random.new(seed)
  x = random_value(edit rng, Prime(primes[rng.below(primes.size)]))
  shorter = x.truncate(precision)
  expect shorter.precision == min(x.precision, precision)
  expect ends_in(completion(x, 0), shorter) and shorter.agrees_with(x)
}

test "values agree exactly when they have the same digits wherever both are known" (seed: u64) {
  var rng = random.new(seed)
  x = random_value(edit rng, Prime(primes[rng.below(primes.size)]))
  y = x.add(random_value(edit rng, x.prime))
  known = min(x.precision, y.precision)
  expect x.agrees_with(y)
    == (completion(x, 0).sub(completion(y, 0)).valuation(x.prime.value()) >= known)
}

test "values that differ in a known digit don't agree" {
  expect not Padic.from_int(Prime(5), 26, 3).agrees_with(Padic.from_int(Prime(5), 1, 9))
}

test "a fraction ends in its value's digits" (top: Int, bottom: Int, precision: i8) {
  for p in primes {
    if bottom == 0 {
      expect Padic.from_fraction(Prime(p), top, bottom, precision) fails :zero_divisor
    } else {
      x = Padic.from_fraction(Prime(p), top, bottom, precision)
      expect x.precision == precision and ends_in(exact(top, bottom), x)
    }
  }
}

test "products and quotients have exactly the digits that are determined" (seed: u64) {
  var rng = random.new(seed)
  prime = Prime(primes[rng.below(primes.size)])
  x = random_value(edit rng, prime)
  y = random_value(edit rng, prime)
  expect_exactly_known(x.mul(y), answers(x, y, (a, b) => a.mul(b)))
  if completion(y, 0).top.is_zero() {
    expect x.div(y) fails :zero_divisor
  } else {
    expect_exactly_known(x.div(y), answers(x, y, (a, b) => a.div(b)))
  }
}

test "a divisor is refused until one of its known digits isn't zero" {
  five = Prime(5)
  one = Padic.from_int(five, 1, 10)
  expect one.div(Padic.from_int(five, 125, 3)) fails :zero_divisor
  expect one.div(one.sub(one)) fails :zero_divisor
  expect one.div(Padic.from_int(five, 125, 4)) == Padic.from_fraction(five, 1, 125, -2)
}

test "a result too far from the point is refused" {
  var x = Padic.from_fraction(Prime(3), 1, 3, 5)
  for _ in 0..60 { x = x.mul(x) }
  expect x.valuation == -padic.max_position
  expect x.mul(x) fails :out_of_range
  one = Padic.from_int(Prime(3), 1, 5)
  expect one.div(x) fails :out_of_range
  expect x.add(one) == x
}

test "a value with more digits than any memory holds is refused" {
  five = Prime(5)
  precision = each(padic.max_digits + 1, 1 << 56, (1 << 56) + 1, padic.max_position)
  expect Padic.from_fraction(five, each(1, -1), each(1, 3, 5), precision) fails :out_of_range
  expect Padic.from_int(five, each(1, -1), precision) fails :out_of_range
  expect Padic.from_fraction(five, 1, 5, padic.max_digits) fails :out_of_range
}

test "the last positions are accepted when they need no digits" {
  (five, last) = (Prime(5), padic.max_position)
  expect Padic.from_int(five, 0, last) == Padic.zero(five, last)
  expect Padic.from_fraction(five, 0, 5, last) == Padic.zero(five, last)
  expect Padic.from_fraction(five, each(1, 25), 5, -last) == Padic.zero(five, -last)
}

fn expect_exact_power(x: Padic, exponent: Int) {
  if exponent < 0 and x.looks_zero() {
    expect x.pow(exponent) fails :zero_divisor
  } else {
    expect_exactly_known(
      x.pow(exponent),
      [0, 1, 2, 77].map(rest => completion(x, rest).pow(exponent)),
    )
  }
}

test "powers have exactly the digits that are determined" (seed: u64) {
  var rng = random.new(seed)
  x = random_value(edit rng, Prime(primes[rng.below(primes.size)]))
  expect_exact_power(x, rng.between(1, 10) * if rng.chance(0.5) { 1 } else { -1 })
}

test "the powers of every short value have exactly the digits that are determined" {
  (p, digits) = each((2, 1), (2, 2), (2, 3), (3, 1), (3, 2), (5, 1))
  for n in 0..p.pow(digits) {
    for exponent in -27..=27 {
      if exponent != 0 {
        expect_exact_power(Padic.from_int(Prime(p), n, digits), exponent)
      }
    }
  }
}

test "the extreme exponents work, or are refused as out of range" {
  two = Prime(2)
  expect Padic.from_int(two, 3, 2).pow(Int.min_value()) == Padic.from_int(two, 1, 65)
  expect Padic.from_int(two, 6, 4).pow(0) == Padic.from_int(two, 1, 3)
  expect Padic.zero(two, 4).pow(0) == Padic.from_int(two, 1, 1)
  expect Padic.from_int(two, 2, 4).pow(Int.max_value()) fails :out_of_range
  expect Padic.from_int(two, 4, 4).pow(Int.min_value()) fails :out_of_range
}

// With one digit in a word, these lengths are beyond the proofs, and reach each faster method.
test "long results have the right digits, and as many as short ones would" {
  (p, digits) = (3_037_000_507, each(160, 257, 330, 520))
  x = Padic.from_fraction(Prime(p), 1, 1_000_003 * p, digits - 1)
  y = Padic.from_fraction(Prime(p), -5, 999_983, digits + 7)
  expect x.mul(y) == Padic.from_big_fraction(
    x.prime,
    power(5, 1).neg(),
    power(p, 1).mul_int(1_000_003 * 999_983),
    digits - 1,
  )
  expect x.div(y) == Padic.from_fraction(x.prime, -999_983, 5_000_015 * p, digits - 1)
  expect y.pow(3) == Padic.from_fraction(x.prime, -125, 999_983.pow(3), digits + 7)
  expect y.pow(-3) == Padic.from_fraction(x.prime, 999_983.pow(3), -125, digits + 7)
  root = x.mul(x).sqrt()
  expect root == x or root == x.neg()
}
