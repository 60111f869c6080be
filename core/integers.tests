import random
import ./plain { primes, random_words, value_of }
import ./radix { Radix }

test "a number's words have its value" (seed: u64) {
  var rng = random.new(seed)
  for prime in primes {
    base = Radix(u64(prime)).base.value
    n = value_of(random_words(edit rng, rng.below(20), base), base)
    expect value_of(to_words(n.magnitude, base), base) == n
    expect from_words(to_words(n.magnitude, base), base) == n.magnitude
  }
}
