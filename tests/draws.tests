// Draws the values, roots and factors that several files of tests use.
import big { Integer }
import padic { Padic, Prime }
import random
import ../core/plain { power }
import ./model { Exact, exact, place, whole }
import ./root_model { substituted, value_at, with_roots }

// Returns a value of up to about three words, which is sometimes all zeros.
pub fn random_value(edit rng: random.Rng, prime: Prime) -> Padic {
  p = prime.value()
  span = if rng.chance(0.3) { 4 } else { 200 / u64(p).bit_width() + 2 }
  var n = Integer.from_int(0)
  for _ in 0..span {
    n = n.mul_int(p).add_int(match rng.below(4) {
      0 => 0
      1 => p - 1
      else => rng.below(p)
    })
  }

  zeros = if rng.chance(0.5) { 0 } else { rng.below(span) }
  after_point = if rng.chance(0.5) { 0 } else { rng.below(span) }
  precision = zeros - after_point + rng.below(span) - 1
  Padic.from_big_fraction(prime, n.mul(power(p, zeros)), power(p, after_point), precision)
}

// Returns a few fractions, some of which share their low digits or are equal.
pub fn random_roots(edit rng: random.Rng, p: Int) -> List<Exact> {
  var roots = List<Exact>()
  for _ in 0..rng.between(1, 5) {
    step = exact(rng.between(-9, 9), rng.between(1, 9)).mul(place(p, rng.between(-2, 5)))
    roots.push(
      if rng.chance(0.5) and rng.choice(roots) is some(near) { near.add(step) } else { step }
    )
  }

  roots
}

// A polynomial whose roots lie around `origin`. Either they're all p-adic numbers, and `roots` has
// them to a precision of `searched_digits`, or it's irreducible and `roots` is empty.
pub data Factor { coefficients: List<Integer>, origin: Exact, roots: List<Exact> }

pub const searched_digits = 24

pub fn random_factor(edit rng: random.Rng, p: Int, origin: Exact) -> Factor {
  var in_t: List<Integer> = [Integer.from_int(1)], last_digits = List<Int>()
  match rng.below(3) {
    // By Eisenstein's criterion, these roots lie in a ramified extension.
    0 => {
      for _ in 1..rng.between(2, 4) { in_t.insert(0, Integer.from_int(p * rng.between(-9, 9))) }
      in_t.insert(0, Integer.from_int(p * (p * rng.between(-9, 9) + rng.between(1, p - 1))))
    }

    // No digit is a root of this quadratic or cubic, so its roots lie in an unramified one.
    1 => {
      degree = rng.between(2, 3)
      while in_t.size == 1 or next_digit(in_t, p, Integer.from_int(0), 0) is not none {
        in_t = List.filled_by(degree, _ => Integer.from_int(rng.below(99))) + [Integer.from_int(1)]
      }
    }

    // Each root ends in its own digit, and the multiples of p nearly always make it irrational.
    else => {
      last_digits = List.filled_by(p, digit => digit)
      rng.shuffle(edit last_digits)
      last_digits.truncate(rng.between(2, 4))
      in_t = with_roots(last_digits.map(digit => exact(digit)))
      for at in 0..last_digits.size { in_t[at] = in_t[at].add_int(p * rng.between(-999, 999)) }
    }
  }

  step = place(p, rng.between(-2, 5))
  Factor {
    coefficients: substituted(in_t, exact(0).sub(origin).div(step), exact(1).div(step)),
    origin,
    roots: last_digits.map(digit => origin.add(step.mul(search_for_root(in_t, p, digit)))),
  }
}

// Tries every digit in each place, which shares nothing with Newton's method.
fn search_for_root(f: [Integer], p: Int, last_digit: Int) -> Exact {
  var root = Integer.from_int(last_digit)
  for position in 1..searched_digits + 2 {
    root = next_digit(f, p, root, position) else panic("a simple root has a next digit")
  }

  whole(root)
}

// Returns the root with one more digit, if any fits.
fn next_digit(f: [Integer], p: Int, root: Integer, position: Size) -> Integer? {
  for digit in 0..p {
    longer = root.add(power(p, position).mul_int(digit))
    if value_at(f, whole(longer)).valuation(p) > position { return longer }
  }

  none
}
