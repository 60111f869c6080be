// The lemmas behind the claims of word_roots.stet.
part of word_roots

proof fn is_one(remainder: u64, n: Int, modulus: u64) {
  require remainder < modulus, congruent(remainder, n, modulus)
  claim if modulus > 1 { (remainder == 1) == congruent(n, 1, modulus) }
}

// Tonelli and Shanks

spec fn order(squarings: Int) -> Int { Int(2).power(squarings) }

proof fn factors_of_two(n: u64) {
  spec twos = n.trailing_zeros()

  require n > 0, n % 2 == 0

  claim 1 <= twos < 64 and (n >> twos) % 2 == 1 and (n >> twos) * order(twos - 1) == n / 2

  shift_is_power(twos - 1)
}

proof fn raised_further(power: Int, base: Int, first: Int, second: Int, answer: Int, p: Int) {
  require first >= 0, second >= 0, congruent(power, base.power(first), p)
  require congruent(base.power(first * second), answer, p)
  claim congruent(power.power(second), answer, p)

  power_of_power(base, first, second)
  numbers.powers_agree(power, base.power(first), p, second)
}

proof fn first_guess(digit: Int, odd_part: Int, root: Int, error: Int, p: Int) {
  require odd_part % 2 == 1, congruent(root, digit.power(odd_part / 2 + 1), p)
  require congruent(error, digit.power(odd_part), p)
  claim congruent(root * root, digit * error, p)

  half = odd_part / 2 + 1
  power_of_sum(digit, half, half)
  products_agree(digit, digit, digit.power(odd_part), error, p)
}

proof fn order_halves(prime: Divisor, error: u64, step: u64, squarings: Int) {
  spec p = prime.value
  spec squared = prime.mul_mod(step, step)
  spec half = order(squarings)

  require is_prime(p), error < p, step < p, 0 <= squarings < 63
  require congruent(Int(error).power(2 * half), 1, p), congruent(Int(step).power(2 * half), -1, p)

  claim congruent(Int(squared).power(half), -1, p)
  claim if prime.pow_mod(error, u64(1) << squarings) == 1 {
    congruent(Int(error).power(half), 1, p)
  } else {
    congruent(Int(prime.mul_mod(error, squared)).power(half), 1, p)
  }

  shift_is_power(squarings)
  raised_further(squared, step, 2, half, -1, p)
  is_one(prime.pow_mod(error, u64(1) << squarings), Int(error).power(half), p)
  primes.half_power(error, half, p)
  if congruent(Int(error).power(half), -1, p) {
    products_agree(Int(error).power(half), -1, Int(squared).power(half), -1, p)
    power_of_product(error, squared, half)
    raised_further(prime.mul_mod(error, squared), error * squared, 1, half, 1, p)
  }
}

// Newton's method

spec fn is_inverse_root(inverse: Int, word: Int, modulus: Int) -> Bool {
  congruent(word * (inverse * inverse), 1, modulus)
}

proof fn first_inverse_root(word: Int, root: Int, inverse: Int, p: Int) {
  spec smaller = min(root, p - root)

  require is_prime(p), 0 <= root < p, word % p > 0, congruent(root * root, word % p, p)
  require congruent(inverse, smaller.power(p - 2), p)

  claim is_inverse_root(inverse, word, p)

  primes.fermat(smaller, p)
  transitive(smaller * inverse, smaller.power(p - 1), 1, p)
  products_agree(smaller * inverse, 1, smaller * inverse, 1, p)
  multiple = word / p - multiples_between(root * root, word % p, p)
  by_multiple(
    word,
    smaller * smaller,
    p,
    if smaller == root { multiple } else { multiple - p + 2 * root },
  )
  products_agree(word, smaller * smaller, inverse * inverse, inverse * inverse, p)
}

pub proof fn first_bits(radix: Radix, word: u64) {
  require radix.prime == 2, word % 8 == 1
  claim radix.digits_per_word >= 3 and is_inverse_root(1, word, radix.place(3))
}

proof fn inverse_root_improves(radix: Radix, word: u64, inverse: u64, half: u64, digits: Int) {
  spec base = radix.base
  spec lost = Int(radix.prime == 2)
  spec square = base.mul_mod(inverse, inverse)
  spec product = base.mul_mod(word, square)
  spec twice = if product <= 3 { 3 - product } else { 3 - product + base.value }
  spec right = min(2 * (digits - lost), radix.digits_per_word)

  require radix.prime == 2 or radix.prime % 2 == 1, word < base.value, inverse < base.value
  require 1 <= digits <= radix.digits_per_word, is_inverse_root(inverse, word, radix.place(digits))
  require half == (if twice % 2 == 0 { twice } else { twice + base.value }) / 2

  claim is_inverse_root(base.mul_mod(inverse, half), word, radix.place(right))

  (p, near_one, gap) = (radix.prime, word * (inverse * inverse), half - 1)
  transitive(product, word * square, near_one, base.value)
  numbers.fewer_digits(product, near_one, p, radix.digits_per_word, digits)
  numbers.both_or_neither_divisible(product, 1, p, digits)
  parity_of_power(p, radix.digits_per_word)
  wraps = Int(product > 3) + twice % 2
  by_multiple(
    near_one,
    1 - 2 * gap,
    base.value,
    wraps - multiples_between(product, near_one, base.value),
  )
  numbers.fewer_digits(near_one, 1 - 2 * gap, p, radix.digits_per_word, digits)
  error_is_squared(gap, p, digits)

  (better, exact) = (base.mul_mod(inverse, half), (1 - 2 * gap) * (half * half))
  transitive(word * (better * better), near_one * (half * half), exact, base.value)
  numbers.fewer_digits(word * (better * better), exact, p, radix.digits_per_word, right)
  numbers.fewer_digits(exact, 1, p, 2 * (digits - lost), right)
  transitive(word * (better * better), exact, 1, radix.place(right))
}

proof fn parity_of_power(p: Int, n: Int) {
  require p >= 1, n >= 1
  decreases n
  claim p.power(n) % 2 == p % 2

  if n > 1 {
    parity_of_power(p, n - 1)
    prove p.power(n) == 2 * (p / 2 * p.power(n - 1)) + p % 2 * p.power(n - 1)
  }
}

proof fn error_is_squared(gap: Int, p: Int, digits: Int) {
  spec zeros = digits - Int(p == 2)

  require p == 2 or p % 2 == 1, digits >= 1, congruent(0, 2 * gap, p.power(digits))

  claim congruent((1 - 2 * gap) * ((gap + 1) * (gap + 1)), 1, p.power(2 * zeros))

  doubled = -multiples_between(0, 2 * gap, p.power(digits))
  parity_of_power(p, digits)
  multiple = if p == 2 { doubled } else { gap - doubled * (p.power(digits) / 2) }
  prove gap == multiple * p.power(zeros)
  power_of_sum(p, zeros, zeros)
}

proof fn root_from_inverse(base: Divisor, word: u64, inverse: u64) {
  spec root = base.mul_mod(word, inverse)

  require word < base.value, is_inverse_root(inverse, word, base.value)

  claim congruent(root * root, word, base.value)
}
