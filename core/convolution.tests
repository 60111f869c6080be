import random
import ./plain { random_words }

fn expect_columns(a: [u64], b: [u64], size: Size) {
  var expected = List.filled(size, Sum {})
  for i, x in a {
    for j, y in b { expected[(i + j) % size].add_product(x, y) }
  }

  columns = Columns.of(a, b, size)
  for column in 0..size {
    var sum = Sum {}
    columns.add_to(edit sum, column)
    expect sum == expected[column]
  }
}

test "the columns are those of a long multiplication" (seed: u64) {
  var rng = random.new(seed)
  size = 1 << rng.between(1, 11)
  a = random_words(edit rng, rng.below(size + 1), 1 << 63)
  b = random_words(edit rng, rng.below(min(size, 40) + 1), 1 << 63)
  expect_columns(a, b, size)
  expect_columns(b, b, size)
}

test "columns of the largest words are exact" {
  size = 1 << each(13, 14)
  largest: u64 = (1 << 63) - 1
  var expected = Sum {}
  for _ in 0..size { expected.add_product(largest, largest) }
  columns = Columns.of(List.filled(size, largest), List.filled(size, largest), size)
  for column in 0..size {
    var sum = Sum {}
    columns.add_to(edit sum, column)
    expect sum == expected
  }
}

fn remainder_of(x: F64, lane: Int) -> i128 {
  i128(x.to_int() else panic("a row holds integers")).floor_mod(moduli[lane])
}

// No transform that fits in memory lets its rows grow this far, so the bound is tried directly.
test "a product of rows is exact at the sizes that the longest transform allows" (seed: u64) {
  var rng = random.new(seed)
  for _ in 0..100 {
    a = by_lane(lane => F64(rng.between(-22 * Int(moduli[lane]), 22 * Int(moduli[lane]))))
    b = by_lane(lane => F64(rng.between(-Int(moduli[lane]), Int(moduli[lane]))))
    product = times(a, b)
    for lane in 0..4 {
      exact = remainder_of(a[lane], lane) * remainder_of(b[lane], lane) % moduli[lane]
      expect remainder_of(product[lane], lane) == exact
      expect product[lane].abs() <= (0.5 + 22.0 / 64.0) * primes[lane]
    }
  }
}

test "the moduli are primes, and their roots have the orders that they should" {
  for lane, modulus in moduli {
    expect word.is_prime(modulus) and modulus < 1 << 46
    expect roots_of_unity[1][lane] == -1.0
  }

  for level in 1..=max_levels {
    expect times(roots_of_unity[level], roots_of_unity[level]) == roots_of_unity[level - 1]
  }
}
