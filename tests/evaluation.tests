import big { Integer }
import padic { Coefficient, Padic, Polynomial, Prime }
import random
import sim
import tasks
import ../core/plain { primes }
import ./draws { random_roots }
import ./inputs { parse_polynomial }
import ./root_model { with_roots }

fn evaluated(coefficients: Str, p: Int, x: Str) -> Text {
  "{parse_polynomial(coefficients, p).value_at(Padic.parse(Prime(p), x))}"
}

test evaluated {
  "1, 0, 1", 7, "...0003"              => "...0013"
  "1, -3, 2", 5, "...4444"             => "...0011"
  "-1, 0, 0, 1", 7, "...203642"        => "...000000"
  "-1, 0, 0, 1", 7, "...203542"        => "...346200"
  "-17, 0, 1", 2, "...11101001"        => "...00000000"
  "1, 1, 1", 2, "...0101"              => "...1111"
  "6", 5, "...123"                     => "...011"
  "0", 5, "...123"                     => "...000"
  "3, 1", 5, "...000"                  => "...003"
  "...666665, 0, 1", 7, "...6213"      => "...0000"
  "...666665, 0, 1", 7, "...0003"      => "...0010"
  "1, 1", 5, "...012.3"                => "...013.3"
  "-1, 5", 5, "...000.1"               => "...000"
  "0, 0, 1", 37, "...1:2"              => "...4:4"
  "1, 1, 0, 0", 5, "...012.3"          => "...013.3"
  "6, 0, 0", 5, "...012.3"             => "...011"
  "0, 0, 0", 5, "...012.3"             => "...000"
  "...4321.1", 5, "...000"             => "...321.1"
  "3, 1", 5, "... * 5^-2"              => "... * 5^-2"

  // The terms' unknown digits cancel. These are x^3 (5x - 1)^2 and, for x = t / 2, (t^4 + t^2) / 4.
  "0, 0, 0, 1, -10, 25", 5, "...000.1" => "...000"
  "0, 0, 1, 0, 4", 2, "... * 2^-1"     => "... * 2^-1"

  // The inputs don't determine as many digits as x has.
  "0, 0, 1", 5, "...012.3"             => "...12.34"
  "0, 0, 1", 5, "... * 5^-2"           => "... * 5^-4"
  "...12, 1", 7, "...0003"             => "...15"
  "...12", 7, "...0003"                => "...12"
  "1, ...12", 7, "...0010"             => "...121"
  "1, 1, ...00", 7, "...0003"          => "...04"
  "0, ...0000.1", 7, "...0003"         => "...000.3"
}

expect "{Polynomial([]).value_at(Padic.parse(Prime(5), "...123"))}" == "...000"

test "a wrong guess can give zeros too, and a lift tells it from the root" {
  f = Polynomial.of_ints([-17, 0, 1])
  (wrong, right) = (Padic.parse(Prime(2), "...01101001"), Padic.parse(Prime(2), "...11101001"))
  expect "{f.value_at(wrong)}" == "...00000000" and "{f.value_at(right)}" == "...00000000"
  expect f.lift_root(wrong, 8) fails :no_root
  expect f.lift_root(right, 8) == right
}

test "a coefficient may be a big integer" {
  zero = Coefficient.integer(Integer.from_int(0))
  f = Polynomial([:int(1), :integer(Integer.from_int(10).pow(30)), zero])
  expect "{f.value_at(Padic.parse(Prime(7), "...0002"))}" == "...2233"
}

test "a coefficient in another base is the caller's bug, even if its term is too small to matter" {
  sim.allow_panics(1)
  f = Polynomial([:int(1), :int(0), :padic(Padic.from_int(Prime(5), 1, 3))])
  expect tasks.isolated(() => f.value_at(Padic.zero(Prime(7), 3))) fails tasks.StopReport { .. }
}

test "a root that's put back in gives only zeros" (seed: u64) {
  var rng = random.new(seed)
  for p in [2, 3, primes[rng.below(primes.size)]] {
    cut = each(0.0, 0.5)
    f = Polynomial(with_roots(random_roots(edit rng, p)).map(n => if rng.chance(cut) {
      Coefficient.padic(Padic.from_integer(Prime(p), n, rng.between(5, 60)))
    } else {
      Coefficient.integer(n)
    }))

    for root in (f.roots(Prime(p), rng.between(-4, 70)) catch :root_unclear { continue }) {
      expect f.value_at(root.value).looks_zero()
      if root.multiplicity == 1 {
        expect f.value_at(f.lift_root(root.value, rng.between(-4, 70))).looks_zero()
      }
    }
  }
}
