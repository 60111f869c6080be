import padic { Padic, Prime }
import random
import ../core/plain { primes }
import ./draws { random_value }
import ./model { ends_in, known_part }

fn root(prime: Int, text: Str) -> Text { "{Padic.parse(Prime(prime), text).sqrt()}" }

test root {
  7, "...00000002"   => "...21216213"
  5, "...444444"     => "...431212"
  5, "...000400"     => "...00020"
  5, "...0.04"       => "...00.2"
  2, "...0000010001" => "...011101001"
  2, "...001"        => "...01"
}

expect root(5, "...0002") fails :not_a_square
expect root(5, "...0010") fails :not_a_square
expect root(5, "...0.1") fails :not_a_square
expect root(2, "...11") fails :not_a_square
expect root(2, "...101") fails :not_a_square
expect root(2, "...10") fails :not_a_square
expect root(2, "...01") fails :too_few_digits
expect root(2, "...100") fails :too_few_digits
expect root(5, "...000") fails :too_few_digits

// The squares are listed to four more digits than the values have, which is enough to tell a
// number that ends in at most `digits` zeros from every square, if it isn't one.
test "every short value gets the verdict that a list of all squares gives" {
  (p, digits) = each((2, 1), (2, 2), (2, 3), (2, 6), (3, 1), (3, 4), (5, 2), (7, 1))
  (short, long) = (p.pow(digits), p.pow(digits + 4))
  var is_square = List.filled(long, false)
  for n in 0..long { is_square[n * n % long] = true }
  for n in 0..short {
    squares = List.filled_by(long / short, high => is_square[high * short + n]).count(yes => yes)
    x = Padic.from_int(Prime(p), n, digits)
    if squares == 0 {
      expect x.squareness() == :not_a_square
      expect x.sqrt() fails :not_a_square
    } else if squares < long / short {
      expect x.squareness() == :undecided
      expect x.sqrt() fails :too_few_digits
    } else {
      expect_exact_root(x.sqrt(), n, short, long)
    }
  }
}

// Every number whose square ends in n ends in the root's digits or its negative's, and those that
// end in the root's don't agree on one more.
fn expect_exact_root(found: Padic, n: Int, short: Int, long: Int) {
  p = found.prime.value()
  value = known_part(found).top.to_int() else panic("it's short")
  known = p.pow(found.precision)
  var next_digits = Set<Int>()
  for r in 0..long {
    if r * r % short != n { continue }
    expect r % known == value or (r + value) % known == 0
    if r % known == value { next_digits.add(r / known % p) }
  }

  expect next_digits.size == p
}

test "the squares among a prime's digits are found" {
  p = each(3, 13, 17, 97, 257)
  squares = Set.of(List.filled_by(p, n => n * n % p))
  for digit in 1..p {
    x = Padic.from_int(Prime(p), digit, 1)
    if squares.has(digit) {
      found = x.sqrt().digit(0) else panic("one digit is known")
      expect found * found % p == digit and found < p - found
    } else {
      expect x.sqrt() fails :not_a_square
    }
  }
}

test "the root of a square is the number or its negative" (seed: u64) {
  var rng = random.new(seed)

  // The last prime is 1 more than a multiple of 2^57, which is the slowest case for a first digit.
  for p in primes.map(p => p) + [4_179_340_454_199_820_289] {
    x = random_value(edit rng, Prime(p))
    lost = Int(p == 2)
    if x.significant_digits() < 1 + 2 * lost { continue }
    found = x.mul(x).sqrt()
    expect found.precision == x.precision - lost
    expect ends_in(known_part(x), found) or ends_in(known_part(x), found.neg())
    expect if p == 2 {
      found.digit(x.valuation + 1) == 0
    } else {
      (found.digit(x.valuation) else p) <= p / 2
    }
  }
}

test "a root is right at each length around the ends of words" {
  (p, n) = each((2, -7), (5, -1), (3_037_000_493, -1))
  for digits in 3..140 {
    x = Padic.from_int(Prime(p), n, digits)
    found = x.sqrt()
    expect found.precision == digits - Int(p == 2)
    expect ends_in(known_part(found).mul(known_part(found)), x)
  }
}
