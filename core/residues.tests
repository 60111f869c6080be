import random
import ./plain { primes }

fn value_at(f: [u64], x: u64, prime: u64) -> u64 {
  var value: i128 = 0
  for _, coefficient in reverse f { value = (value * x + coefficient) % prime }
  u64(value)
}

fn times_line(f: [u64], root: u64, prime: u64) -> List<u64> {
  var out: List<u64> = [0]
  out.extend(f)
  for at, coefficient in f {
    out[at] = u64((out[at] + i128(prime - root) * coefficient) % prime)
  }

  out
}

test "the roots are the digits that a search finds" (seed: u64) {
  var rng = random.new(seed)
  for p in [2, 3, 5, 7, 37] {
    var f = List.filled_by(rng.below(12), _ => u64(rng.below(p)))
    f.push(u64(rng.between(1, p - 1)))
    searched = List.filled_by(p, x => u64(x)).filter(x => value_at(f, x, u64(p)) == 0)
    expect roots(Divisor(u64(p)), f).map(root => root.0) == searched
  }
}

test "a product of lines has their roots, each as often as it was used" (seed: u64) {
  var rng = random.new(seed)
  for p in primes {
    digits = Set.of(List.filled_by(rng.below(7), _ => {
      u64(if rng.chance(0.5) { rng.below(p) } else { rng.between(-3, 3).floor_mod(p) })
    }))

    expected: List<(u64, Size)> = digits.keys().sorted().map(digit => (digit, rng.between(1, 4)))
    var f: List<u64> = [u64(rng.between(1, p - 1))]
    for (digit, times) in expected {
      for _ in 0..times { f = times_line(f, digit, u64(p)) }
    }

    expect roots(Divisor(u64(p)), f) == expected
  }
}

// Modulo 7, these are 2 (x - 1) (x - 2) and 3 (x - 1) (x + 1).
expect gcd(Divisor(7), [4, 1, 2], [4, 0, 3]) == [6, 1]
expect gcd(Divisor(7), [4, 1, 2], []) == [2, 4, 1]
expect gcd(Divisor(7), [5], [4, 1, 2]) == [1]
