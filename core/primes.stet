// The facts about primes that square roots rest on: Euclid's lemma and Fermat's little theorem.
// None of this is built.
import ./numbers {
  by_multiple, congruent, exact_division, multiples_between, unit_of, valuation_of,
}

pub spec fn is_prime(p: Int) -> Bool {
  opaque

  claim if result { p == 2 or (p > 2 and p % 2 == 1) }

  p >= 2 and every factor in 2..p { p % factor != 0 }
}

pub proof fn euclid(a: Int, b: Int, p: Int) {
  require is_prime(p), a % p != 0, b % p != 0
  claim a * b % p != 0

  euclid_for_digit(a.floor_mod(p), b, p)
  if a * b % p == 0 {
    exact_division(a.floor_mod(p) * b, p, a * b / p - a.floor_div(p) * b)
  }
}

// If p divided digit * b, it would divide b times the smaller digit p % digit.
proof fn euclid_for_digit(digit: Int, b: Int, p: Int) {
  require is_prime(p), 0 < digit < p, b % p != 0
  decreases digit
  claim digit * b % p != 0

  if digit > 1 and digit * b % p == 0 {
    euclid_for_digit(p % digit, b, p)
    exact_division(p % digit * b, p, b - p / digit * (digit * b / p))
  }
}

pub proof fn fermat(a: Int, p: Int) {
  require is_prime(p), a >= 0, a % p != 0
  claim congruent(a.power(p - 1), 1, p)

  power_is_itself(a, p)
  exact_division(a * (a.power(p - 1) - 1), p, multiples_between(a.power(p), a, p))
  if (a.power(p - 1) - 1) % p != 0 { euclid(a, a.power(p - 1) - 1, p) }
}

proof fn power_is_itself(a: Int, p: Int) {
  require is_prime(p), a >= 0
  decreases a
  claim congruent(a.power(p), a, p)

  if a > 0 {
    power_is_itself(a - 1, p)
    binomial_theorem(a - 1, p)
    middle_terms_vanish(a - 1, p, p)

    // Only the first and last terms of ((a - 1) + 1)^p are left, and they add up to a.
    numbers.sums_agree(binomial_terms(a - 1, p, p), 1, (a - 1).power(p), a - 1, p)
  }
}

spec fn choose(n: Int, k: Int) -> Int {
  require n >= 0
  decreases n
  claim if k < 0 or k > n { result == 0 }
  claim if k == 0 or k == n { result == 1 }

  if n == 0 { Int(k == 0) } else { choose(n - 1, k - 1) + choose(n - 1, k) }
}

// The first terms of (a + 1)^n.
spec fn binomial_terms(a: Int, n: Int, count: Int) -> Int {
  require n >= 0
  decreases count

  if count <= 0 { return 0 }
  binomial_terms(a, n, count - 1) + choose(n, count - 1) * a.power(count - 1)
}

proof fn next_binomial(a: Int, n: Int, count: Int) {
  require n >= 0, count >= 0
  decreases count
  claim binomial_terms(a, n + 1, count + 1)
    == binomial_terms(a, n, count + 1) + a * binomial_terms(a, n, count)

  if count > 0 { next_binomial(a, n, count - 1) }
}

proof fn binomial_theorem(a: Int, n: Int) {
  require n >= 0
  decreases n
  claim (a + 1).power(n) == binomial_terms(a, n, n + 1)

  if n > 0 {
    binomial_theorem(a, n - 1)
    next_binomial(a, n - 1, n)
  }
}

proof fn absorption(n: Int, k: Int) {
  require n >= 1
  decreases n
  claim k * choose(n, k) == n * choose(n - 1, k - 1)

  if n > 1 {
    absorption(n - 1, k)
    absorption(n - 1, k - 1)
  }
}

proof fn middle_terms_vanish(a: Int, p: Int, count: Int) {
  require is_prime(p), 1 <= count <= p
  decreases count
  claim congruent(binomial_terms(a, p, count), 1, p)

  if count > 1 {
    k = count - 1
    middle_terms_vanish(a, p, k)
    absorption(p, k)
    exact_division(k * choose(p, k), p, choose(p - 1, k - 1))
    if choose(p, k) % p != 0 { euclid(k, choose(p, k), p) }
    by_multiple(choose(p, k) * a.power(k), 0, p, choose(p, k) / p * a.power(k))
    numbers.sums_agree(binomial_terms(a, p, k), 1, choose(p, k) * a.power(k), 0, p)
  }
}

// A square has an even valuation, and what's left without its factors of p is a square too.
pub proof fn factors_of_square(root: Int, unit: Int, p: Int, valuation: Int) {
  require is_prime(p), valuation >= 0, unit % p != 0, root * root == unit * p.power(valuation)
  claim valuation % 2 == 0 and unit == unit_of(root, p) * unit_of(root, p) and root != 0

  (rest, zeros) = (unit_of(root, p), valuation_of(root, p))
  numbers.factors_are_unique(unit, p, valuation)
  euclid(rest, rest, p)
  power_of_sum(p, zeros, zeros)
  numbers.factors_are_unique(rest * rest, p, 2 * zeros)
}

// Every square passes Euler's criterion.
pub proof fn euler(root: Int, digit: Int, p: Int) {
  require is_prime(p), p != 2, root % p != 0, congruent(digit, root * root, p)
  claim congruent(digit.power(p / 2), 1, p)

  size = root.abs()
  fermat(size, p)
  prove size.power(2) == root * root
  power_of_power(size, 2, p / 2)
  numbers.powers_agree(digit, root * root, p, p / 2)
}

// The only square roots of 1 are 1 and -1.
pub proof fn half_power(a: Int, exponent: Int, p: Int) {
  require is_prime(p), exponent >= 0, congruent(a.power(2 * exponent), 1, p)
  claim congruent(a.power(exponent), 1, p) or congruent(a.power(exponent), -1, p)

  root = a.power(exponent)
  power_of_sum(a, exponent, exponent)
  exact_division((root - 1) * (root + 1), p, multiples_between(root * root, 1, p))
  if (root - 1) % p != 0 and (root + 1) % p != 0 { euclid(root - 1, root + 1, p) }
}

proof fn cancel_unit(unit: Int, n: Int, p: Int, digits: Int) {
  require is_prime(p), unit % p != 0, congruent(unit * n, 0, p.power(digits))
  decreases digits
  claim congruent(n, 0, p.power(digits))

  if digits <= 0 { return }

  numbers.both_or_neither_divisible(unit * n, 0, p, digits)
  if n % p != 0 { euclid(unit, n, p) }
  (lower, multiple) = (p.power(digits - 1), multiples_between(unit * n, 0, p.power(digits)))
  scaling_keeps_order(unit * (n / p), multiple * lower, p)
  cancel_unit(unit, n / p, p, digits - 1)
}

// Numbers whose squares end in the same digits do so too, apart from their signs, and from the top
// one in base 2.
pub proof fn two_square_roots(a: Int, b: Int, p: Int, digits: Int) {
  spec modulus = p.power(digits - Int(p == 2))

  require is_prime(p), a % p != 0, digits > Int(p == 2), congruent(a * a, b * b, p.power(digits))

  claim congruent(a, b, modulus) or congruent(a, -b, modulus)

  multiple = multiples_between(a * a, b * b, p.power(digits))
  scale = if p == 2 { 2 } else { 1 }
  left = digits - 2 * Int(p == 2)
  if p == 2 {
    numbers.odd_square(a)
    numbers.both_or_neither_divisible(a * a, b * b, p, digits)
    if b % 2 == 0 { exact_division(b * b, 2, b / 2 * b) }
    prove p.power(digits) == 2 * modulus and modulus == 2 * p.power(left)
  }

  (gap, sum) = if p == 2 { ((a - b) / 2, (a + b) / 2) } else { (a - b, a + b) }
  prove a - b == scale * gap and a + b == scale * sum
  prove gap * sum == multiple * p.power(left) by { cases p == 2 }
  by_multiple(gap * sum, 0, p.power(left), multiple)
  if gap % p != 0 {
    cancel_unit(gap, sum, p, left)
    by_multiple(a, -b, modulus, multiples_between(sum, 0, p.power(left)))
  } else if sum % p != 0 {
    cancel_unit(sum, gap, p, left)
    by_multiple(a, b, modulus, multiples_between(gap, 0, p.power(left)))
  } else if p != 2 {
    exact_division(2 * a, p, gap / p + sum / p)
    euclid(2, a, p)
  }
}
