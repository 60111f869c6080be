// Congruences and powers of exact integers, in which the claims are written. None of this is built.
import big

pub spec fn congruent(a: Int, b: Int, modulus: Int) -> Bool {
  opaque

  claim if result { modulus > 0 }
  claim if a == b and modulus > 0 { result }

  modulus > 0 and (a - b) % modulus == 0
}

// Returns how many moduli apart two congruent numbers are.
pub spec fn multiples_between(a: Int, b: Int, modulus: Int) -> Int {
  opaque

  claim if congruent(a, b, modulus) { a == b + result * modulus }

  if modulus > 0 { (a - b) / modulus } else { 0 }
}

pub proof fn by_multiple(a: Int, b: Int, modulus: Int, multiple: Int) {
  require modulus > 0, a == b + multiple * modulus
  claim congruent(a, b, modulus)
}

pub proof fn symmetric(a: Int, b: Int, modulus: Int) {
  require congruent(a, b, modulus)
  claim congruent(b, a, modulus)
}

pub proof fn transitive(a: Int, b: Int, c: Int, modulus: Int) {
  require congruent(a, b, modulus), congruent(b, c, modulus)
  claim congruent(a, c, modulus)
}

pub proof fn products_agree(a: Int, b: Int, c: Int, d: Int, modulus: Int) {
  require congruent(a, b, modulus), congruent(c, d, modulus)
  claim congruent(a * c, b * d, modulus)
}

pub proof fn to_remainder(a: Int, modulus: Int) {
  require modulus > 0
  claim congruent(a % modulus, a, modulus) and congruent(a, a % modulus, modulus)
}

// One step of raising to a power from the exponent's top bit down.
pub proof fn square_and_multiply(base: Int, done: Int, power: Int, square: Int, modulus: Int) {
  require done >= 0, congruent(power, base.power(done), modulus)
  require congruent(square, power * power, modulus)
  claim congruent(square, base.power(2 * done), modulus)
  claim congruent(square * base, base.power(2 * done + 1), modulus)

  power_of_sum(base, done, done)
}

// The bits of an exponent from this one up.
pub spec fn bits_from(exponent: u64, bit: Int) -> Int {
  opaque

  claim result >= 0

  if 0 <= bit < 64 { exponent >> bit } else { 0 }
}

pub proof fn all_bits(exponent: u64) {
  claim bits_from(exponent, 0) == exponent and bits_from(exponent, exponent.bit_width()) == 0
  claim exponent == 0 or bits_from(exponent, exponent.bit_width() - 1) == 1
}

pub proof fn next_bit(exponent: u64, bit: Int) {
  require 0 <= bit < 64
  claim bits_from(exponent, bit) == 2 * bits_from(exponent, bit + 1) + ((exponent >> bit) & 1)
}

pub proof fn sums_agree(a: Int, b: Int, c: Int, d: Int, modulus: Int) {
  require congruent(a, b, modulus), congruent(c, d, modulus)
  claim congruent(a + c, b + d, modulus) and congruent(a - c, b - d, modulus)
}

pub proof fn same_remainder(a: Int, b: Int, modulus: Int) {
  require congruent(a, b, modulus), a >= 0, b >= 0
  claim a % modulus == b % modulus
  claim if a < modulus { a == b % modulus }
}

// Numbers that share their lowest `many` digits share their lowest `few`.
pub proof fn fewer_digits(a: Int, b: Int, base: Int, many: Int, few: Int) {
  require base >= 1, few <= many, congruent(a, b, base.power(many))
  claim congruent(a, b, base.power(few))

  if few > 0 { power_of_sum(base, few, many - few) }
}

pub proof fn same_quotient(q: Int, top: Int, bottom: Int, a: Int, b: Int, modulus: Int) {
  require congruent(q * bottom, top, modulus),
    congruent(top, a, modulus),
    congruent(bottom, b, modulus)
  claim congruent(q * b, a, modulus)
}

// Digits

pub spec fn digit_of(n: Int, base: Int, at: Int) -> Int {
  opaque

  require base >= 1

  n / base.power(at) % base
}

pub proof fn digit_is_between(n: Int, base: Int, at: Int, low: Int, digit: Int, high: Int) {
  require 0 <= digit < base, 0 <= low < base.power(at), n >= 0
  require n == low + base.power(at) * (digit + base * high)
  claim digit_of(n, base, at) == digit

  division_is_unique(n, base.power(at), digit + base * high, low)
}

pub proof fn same_digit(a: Int, b: Int, base: Int, digits: Int, at: Int) {
  require a >= 0, b >= 0, base >= 1, 0 <= at < digits, congruent(a, b, base.power(digits))
  claim digit_of(a, base, at) == digit_of(b, base, at)

  place = base.power(at)
  fewer_digits(a, b, base, digits, at + 1)
  multiple = multiples_between(a, b, base * place)
  digit_is_between(a, base, at, b % place, b / place % base, b / place / base + multiple)
}

pub proof fn digit_is_shifted(low: Int, high: Int, base: Int, places: Int, at: Int) {
  require base >= 1, places >= 0, at >= 0, 0 <= low < base.power(places), high >= 0
  claim digit_of(low + base.power(places) * high, base, places + at) == digit_of(high, base, at)

  n = low + base.power(places) * high
  power_of_sum(base, places, at)
  division_is_unique(n, base.power(places), high, low)
  big.division_by_product(n, base.power(places), base.power(at))
}

// How many times p divides n, and what's left of n without those factors.
pub spec fn valuation_of(n: Int, p: Int) -> Int {
  require p >= 2
  decreases n.abs()
  claim result >= 0

  if n == 0 or n % p != 0 { 0 } else { 1 + valuation_of(n / p, p) }
}

pub spec fn unit_of(n: Int, p: Int) -> Int {
  require p >= 2
  decreases n.abs()
  claim n == result * p.power(valuation_of(n, p)) and (n == 0 or result % p != 0)

  if n == 0 or n % p != 0 { n } else { unit_of(n / p, p) }
}

pub proof fn factors_are_unique(unit: Int, p: Int, valuation: Int) {
  spec n = unit * p.power(valuation)

  require p >= 2, valuation >= 0, unit % p != 0
  decreases valuation

  claim n != 0 and valuation_of(n, p) == valuation and unit_of(n, p) == unit

  if valuation > 0 { factors_are_unique(unit, p, valuation - 1) }
}

pub proof fn exact_division(n: Int, divisor: Int, quotient: Int) {
  require divisor > 0, n == quotient * divisor
  claim n % divisor == 0 and n / divisor == quotient
}

pub proof fn both_or_neither_divisible(a: Int, b: Int, p: Int, digits: Int) {
  require p >= 1, digits >= 1, congruent(a, b, p.power(digits))
  claim (a % p == 0) == (b % p == 0) and congruent(a, b, p)

  fewer_digits(a, b, p, digits, 1)
  if a % p == 0 { exact_division(b, p, a / p - multiples_between(a, b, p)) }
  if b % p == 0 { exact_division(a, p, b / p + multiples_between(a, b, p)) }
}

// Powers

pub proof fn odd_square(n: Int) {
  require n % 2 != 0
  claim n * n % 8 == 1
}

// The first two terms of the binomial theorem.
proof fn binomial_start(b: Int, step: Int, modulus: Int, n: Int) {
  require modulus > 0, n >= 1
  decreases n
  claim congruent(
    (b + step * modulus).power(n),
    b.power(n) + n * b.power(n - 1) * step * modulus,
    modulus * modulus,
  )

  if n > 1 { binomial_start(b, step, modulus, n - 1) }
}

pub proof fn powers_agree(a: Int, b: Int, modulus: Int, n: Int) {
  require congruent(a, b, modulus)
  decreases n
  claim congruent(a.power(n), b.power(n), modulus)

  if n > 0 { powers_agree(a, b, modulus, n - 1) }
}

// Each factor of p in the exponent makes two powers share one more digit.
pub proof fn powers_gain_digits(a: Int, b: Int, p: Int, digits: Int, n: Int) {
  require p >= 2, digits >= 1, n >= 1, congruent(a, b, p.power(digits))
  decreases n
  claim congruent(a.power(n), b.power(n), p.power(digits + valuation_of(n, p)))

  modulus = p.power(digits)
  if n % p != 0 {
    powers_agree(a, b, modulus, n)
    return
  }

  step = multiples_between(a, b, modulus)
  binomial_start(b, step, modulus, p)
  rest = multiples_between(
    a.power(p),
    b.power(p) + p * b.power(p - 1) * step * modulus,
    modulus * modulus,
  )
  multiply_both_sides(modulus, p * p.power(digits - 1), rest * modulus)
  powers_gain_digits(a.power(p), b.power(p), p, digits + 1, n / p)
  power_of_power(a, p, n / p)
  power_of_power(b, p, n / p)
}
