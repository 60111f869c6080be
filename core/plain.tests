// Helpers for comparing packed digits with ordinary big integers.
import big { Integer }
import random

// From 63 digits in a word down to one. The two near 3 billion are either side of where a word
// stops holding two.
pub const primes: [Int; 9] = [
  2, 3, 5, 7, 37, 65_537, 3_037_000_493, 3_037_000_507, 9_223_372_036_854_775_783,
]

pub fn power(prime: Int, exponent: Size) -> Integer { Integer.from_int(prime).pow(exponent) }

pub fn quotient(n: Integer, divisor: Integer) -> Integer {
  (n.div_rem_floor(divisor) else panic("division by zero")).quotient
}

pub fn remainder(n: Integer, divisor: Integer) -> Integer {
  (n.div_rem_floor(divisor) else panic("division by zero")).remainder
}

pub fn value_of(words: [u64], base: u64) -> Integer {
  var value = Integer.from_int(0)
  for _, word in reverse words {
    expect word < base
    value = value.mul(Integer.from_i128(base)).add(Integer.from_i128(word))
  }

  value
}

// Half of the words are 0 or the largest, so that carries run a long way.
pub fn random_words(edit rng: random.Rng, size: Size, base: u64) -> List<u64> {
  List.filled_by(size, _ => match rng.below(4) {
    0 => 0
    1 => base - 1
    else => rng.next() % base
  })
}
