import padic { Padic, Prime }
import random
import ../core/plain { primes }
import ./draws { random_value }

fn written(prime: Int, top: Int, bottom: Int, precision: Int) -> Text {
  "{Padic.from_fraction(Prime(prime), top, bottom, precision)}"
}

test written {
  5, 35, 1, 4     => "...0120"
  5, -1, 1, 6     => "...444444"
  5, 1, 3, 6      => "...313132"
  5, 1, 75, 4     => "...3131.32"
  5, 1, 125, 1    => "...0.001"
  5, 0, 1, 3      => "...000"
  2, -3, 1, 5     => "...11101"
  31, -1, 1, 3    => "...uuu"
  37, -2, 1369, 2 => "...36:36.36:35"
  5, 1, 75, 0     => "...32 * 5^-2"
  5, 1, 75, -1    => "...2 * 5^-2"
  5, 1, 1, -2     => "... * 5^-2"
  5, 0, 1, 101    => "... * 5^101"
}

test "a value reads back as it was written" (seed: u64) {
  var rng = random.new(seed)
  for p in primes {
    x = random_value(edit rng, Prime(p))
    expect Padic.parse(x.prime, "{x}") == x
  }
}

test "a value far from the point is written without its zeros" {
  text = each("...12 * 5^1000000000000", "...12 * 5^-1152921504606846976")
  expect "{Padic.parse(Prime(5), text)}" == text
}

test "up to 100 zeros are written out, and more become a power" {
  (five, zeros) = (Prime(5), each(99, 100, 101))
  x = Padic.parse(five, "...12 * 5^{zeros}")
  expect "{x}" == if zeros <= 100 { "...12" + "0".repeat(zeros) } else { "...12 * 5^101" }
  expect "{Padic.zero(five, zeros)}"
    == if zeros <= 100 { "..." + "0".repeat(zeros) } else { "... * 5^101" }
}

// Writes a value one digit at a time, by the rules in README.md and NOTES.md.
fn spelled(x: Padic) -> Text {
  p = x.prime.value()
  has_power = x.digit(0) is none or x.valuation > 100
  lowest = if has_power { x.valuation } else { min(x.valuation, 0) }
  var text = "..."
  for position in reverse lowest..x.precision {
    digit = x.digit(position) else panic("it's known")
    text.add(if p <= 36 { digit.to_radix(p, 1) } else { "{digit}" })
    if position == lowest { break }
    if position == 0 and not has_power { text.push('.') } else if p > 36 { text.push(':') }
  }

  if has_power { "{text} * {p}^{lowest}" } else { text }
}

// Reading a value back wouldn't show a mistake that the writer and the reader shared.
test "a value's text has exactly its known digits" (seed: u64) {
  var rng = random.new(seed)
  for p in primes.map(p => p) + [31] {
    x = random_value(edit rng, Prime(p))
    expect "{x}" == spelled(x)
  }
}

test "spellings that are never printed can still be read" {
  eleven = Prime(11)
  expect Padic.parse(eleven, "…0A") == Padic.from_int(eleven, 10, 2)
  expect Padic.parse(eleven, "...1.0*11^2") == Padic.from_int(eleven, 121, 3)
  expect Padic.parse(eleven, "...") == Padic.zero(eleven, 0)
  expect Padic.parse(Prime(37), "...0:1.0 * 37^1") == Padic.from_int(Prime(37), 37, 3)
}

test "what isn't a string of digits in the base is refused" {
  text = each("", "12", "...15", "...1 2", "...-1", "...1.2.3", "...1 * 7^2", "...1 * 5^", "...é")
  expect Padic.parse(Prime(5), text) fails :malformed
}

test "a bad digit in a large base is refused" {
  expect Padic.parse(Prime(37), each("...37", "...1::2", "...1:", "...a")) fails :malformed
}

test "digits beyond the last position are refused" {
  text = each(
    "...1 * 5^1152921504606846976",
    "...1.1 * 5^-1152921504606846976",
    "... * 5^9223372036854775807",
    "... * 5^9223372036854775808",
    "...1 * 5^-99999999999999999999",
  )
  expect Padic.parse(Prime(5), text) fails :out_of_range
}
