import padic { Padic, Prime }
import ../core/plain { power, primes }
import ./model { Exact, ends_in }

fn recognized(x: Padic, limit: Int = Int.max_value()) -> Text {
  if x.to_fraction(limit) is some(fraction) { "{fraction}" } else { "none" }
}

fn round_trip(prime: Int, top: Int, bottom: Int, precision: Int) -> Text {
  recognized(Padic.from_fraction(Prime(prime), top, bottom, precision))
}

test round_trip {
  5, 1, 3, 6    => "1/3"
  5, 44, -14, 8 => "-22/7"
  5, 2, 75, 6   => "2/75"
  5, 250, 3, 9  => "250/3"
  2, -7, 1, 9   => "-7"
  5, 125, 1, 3  => "0"
  5, 4, 1, 2    => "none"
  2, 1, 1, 1    => "none"
}

test "any fraction of Ints is recognized from enough digits" (top: Int, bottom: Int) {
  if bottom != 0 and top != Int.min_value() and bottom != Int.min_value() {
    for p in primes {
      x = Padic.from_fraction(Prime(p), top, bottom, 200)
      found = x.to_fraction() else panic("no fraction for {x}")
      common = top.gcd(bottom) * bottom.sign()
      expect found.numerator.to_int() == top / common
      expect found.denominator.to_int() == bottom / common
    }
  }
}

test "every short value gives the fraction that a search finds" {
  (p, digits) = each((2, 7), (3, 5), (5, 3), (13, 2))
  limit = each(3, 100)
  modulus = p.pow(digits)
  bound = min(((modulus - 1) / 2).isqrt(), limit)
  for n in 1..modulus {
    if n % p == 0 { continue }
    var matches = List<Text>()
    for bottom in 1..=bound {
      for top in -bound..=bound {
        if top.gcd(bottom) == 1 and (n * bottom - top) % modulus == 0 {
          matches.push(if bottom == 1 { "{top}" } else { "{top}/{bottom}" })
        }
      }
    }

    expect matches.size <= 1
    expect recognized(Padic.from_int(Prime(p), n, digits), limit) == (matches.first() else "none")
  }
}

test "a fraction that's found has the value's digits" (n: Int, scale: u16, precision: i8) {
  x = Padic.from_fraction(Prime(3), n, Int(scale) + 1, precision)
  if x.to_fraction() is some(found) {
    expect ends_in(Exact { top: found.numerator, bottom: found.denominator }, x)
  }
}

test "one wrong digit, however far to the left, rules a fraction out" {
  five = Prime(5)
  stray = Padic.from_integer(five, power(5, 999), 1000)
  x = Padic.from_fraction(five, 1, 3, 1000).add(stray)
  expect recognized(x) == "none" and recognized(x.truncate(999)) == "1/3"
}

test "the limit covers the factors of the prime too" {
  x = Padic.from_fraction(Prime(5), 2, 75, 20)
  expect recognized(x, 75) == "2/75" and recognized(x, 74) == "none"
  expect recognized(Padic.parse(Prime(5), "...001 * 5^1000000000000")) == "none"
}

test "a fraction is found from the least limit that it's within" {
  (p, other) = (each(2, 3), each(1, -7))
  for zeros in 1..40 {
    for (top, bottom) in [(p.pow(zeros), other.abs()), (other, p.pow(zeros))] {
      x = Padic.from_fraction(Prime(p), top, bottom, 60)
      least = max(top.abs(), bottom)
      expect recognized(x, least) == if bottom == 1 { "{top}" } else { "{top}/{bottom}" }
      expect recognized(x, least - 1) == "none"
    }
  }
}

test "the lowest Int is just over the usual limit" {
  x = Padic.from_int(Prime(each(2, 5)), Int.min_value(), 200)
  expect x.to_fraction() is none
  found = x.to_big_fraction(power(2, 63).magnitude) else panic("no fraction")
  expect "{found}" == "{Int.min_value()}"
}

test "a larger limit finds a longer fraction" {
  (top, bottom) = (power(3, 200).neg(), power(2, 300))
  x = Padic.from_big_fraction(Prime(7), top, bottom, 500)
  expect x.to_fraction() is none
  found = x.to_big_fraction(power(10, 100).magnitude) else panic("no fraction")
  expect found.numerator == top and found.denominator == bottom
}
