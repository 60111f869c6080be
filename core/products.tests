import random
import ./plain { power, primes, random_words, remainder, value_of }

fn expect_product(radix: Radix, a: [u64], b: [u64], size: Size) {
  base = radix.base.value
  modulus = power(Int(radix.prime), size * radix.digits_per_word)
  product = multiply(radix, a, b, size)
  expect product.size == size
  expect value_of(product, base) == remainder(value_of(a, base).mul(value_of(b, base)), modulus)
}

fn expect_quotient(radix: Radix, a: [u64], take b: List<u64>, size: Size) {
  if b[0] % radix.prime == 0 { b[0] += 1 }
  base = radix.base.value
  modulus = power(Int(radix.prime), size * radix.digits_per_word)
  quotient = divide(radix, a, b, size)
  expect quotient.size == size
  product = value_of(quotient, base).mul(value_of(b, base))
  expect remainder(product.sub(value_of(a, base)), modulus).is_zero()
}

test "products and quotients agree with big integers" (seed: u64) {
  var rng = random.new(seed)
  for prime in primes {
    radix = Radix(u64(prime))
    a = random_words(edit rng, rng.below(9), radix.base.value)
    b = random_words(edit rng, 1 + rng.below(8), radix.base.value)
    size = 1 + rng.below(18)
    expect_product(radix, a, b, size)
    expect_quotient(radix, a, b, size)
  }
}

test "the largest words fill a column without overflowing it" {
  radix = Radix(u64(primes[each(0..primes.size)]))
  largest = List.filled(40, radix.base.value - 1)
  expect_product(radix, largest, largest, 80)
  expect_quotient(radix, [1], largest, 80)
}

test "long products agree with big integers, on either side of each change of method" {
  radix = Radix(u64(each(2, 7, 3_037_000_507)))
  size = each(min_transform_words - 1, min_transform_words, 256, 257, 329, 330, 600, 657)
  var rng = random.new(u64(size))
  a = random_words(edit rng, size - 1, radix.base.value) + [1]
  b = random_words(edit rng, size - 1, radix.base.value) + [1]
  expect_product(radix, a, b, size)
  expect_product(radix, a, a, size)
  expect_product(radix, a, b[size / 2..], size)
  expect_product(radix, a, b, 2 * size + 3)
}

test "long quotients agree with big integers" {
  radix = Radix(u64(each(2, 7, 3_037_000_507)))
  size = each(min_newton_words - 1, min_newton_words, 2 * min_newton_words + 1)
  var rng = random.new(u64(size))
  a = random_words(edit rng, size, radix.base.value)
  b = random_words(edit rng, size - 1, radix.base.value) + [1]
  expect_quotient(radix, a, b, size)
  expect_quotient(radix, a[..3], b, size + 200)
}

// The proofs stop short of the transforms, and how their columns wrap depends on all three sizes.
test "long products of any shape agree with big integers" (seed: u64) {
  var rng = random.new(seed)
  radix = Radix(u64(primes[rng.below(primes.size)]))
  a = random_words(edit rng, rng.between(max_proved_words, 400), radix.base.value) + [1]
  b = random_words(edit rng, rng.between(max_proved_words, 400), radix.base.value) + [1]
  size = rng.between(max_proved_words, a.size + b.size + 2)

  // Long multiplication is proved at every size, and is quicker to compare with than big integers.
  var expected = List.filled(size, u64(0))
  _ = long_multiply(edit expected, radix.base, a.first_items(size), b)
  expect multiply(radix, a, b, size) == expected
}
