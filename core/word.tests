import big { Nat }
import random

test "division by a reciprocal agrees with the processor's" (value: u64, high: u64, low: u64) {
  divisor = max(value, 1)
  expect Divisor(divisor).divide(high % divisor, low) == (high % divisor).div_wide(low, divisor)
}

test "division by a reciprocal is right for divisors of every width, and at the ends of the range" {
  var rng = random.new(1)
  for shift in 0..64 {
    top_bit = u64(1) << (63 - shift)
    for value in [top_bit, top_bit + 1, u64.max_value() >> shift, (rng.next() >> shift) | top_bit] {
      divisor = Divisor(value)
      for _ in 0..50 {
        for high in [0, value - 1, rng.next() % value] {
          for low in [0, u64.max_value(), rng.next()] {
            expect divisor.divide(high, low) == high.div_wide(low, value)
          }
        }
      }
    }
  }
}

test "a sum of products is exact" (pairs: List<(u64, u64)>) {
  var sum = Sum {}, exact = Nat.zero()
  for (a, b) in pairs {
    sum.add_product(a, b)
    exact = exact.add(Nat.from_u64(a).mul(Nat.from_u64(b)))
  }

  base = Divisor(1_000_000_007)
  division = exact.div_rem(Nat.from_u64(base.value)) else panic("the base isn't 0")
  expect Nat.from_u64(sum.pop_word(base)) == division.remainder
  expect Nat.from_limbs([sum.low, sum.middle, sum.high]) == division.quotient
}

test "small primes are those that trial division finds" {
  for n in 0..3000 {
    var has_factor = false
    for factor in 2..=n.isqrt() {
      if n % factor == 0 { has_factor = true }
    }

    expect is_prime(u64(n)) == (n >= 2 and not has_factor)
  }
}

test is_prime {
  9_223_372_036_854_775_783 => true
  9_223_372_036_854_775_807 => false
  3_215_031_751             => false  // This passes for 2, 3, 5 and 7.
  3_825_123_056_546_413_051 => false  // This passes for every witness but 37.
}

// The proofs about square roots rely on this function, which is only tested.
test "the first composite to pass each run of witnesses is refused" {
  n: u64 = each(
    2047,
    1_373_653,
    25_326_001,
    3_215_031_751,
    2_152_302_898_747,
    3_474_749_660_383,
    341_550_071_728_321,
    3_825_123_056_546_413_051,
  )
  expect passes_miller_rabin(Divisor(n), 2) and not is_prime(n)
}

test "larger primes are those that a sieve finds" {
  start = each(1 << 20, (1 << 32) - 1000, 1 << 40)
  var has_factor = List.filled(2000, false)
  for factor in 2..=(start + 2000).isqrt() {
    var at = (-start).floor_mod(factor)
    while at < 2000 {
      has_factor[at] = true
      at += factor
    }
  }

  for at, is_composite in has_factor { expect is_prime(u64(start + at)) != is_composite }
}
