// Fixed cases of `lift_root`.
import padic { Coefficient, Padic, Polynomial, Prime }
import sim
import tasks
import ../core/plain { power }
import ./inputs { of_integers }
import ./model { exact, whole }
import ./root_model { with_roots }

fn lifted(coefficients: [Int], prime: Int, start: Str, precision: Int) -> Text {
  "{Polynomial.of_ints(coefficients).lift_root(Padic.parse(Prime(prime), start), precision)}"
}

test lifted {
  [-2, 0, 1], 7, "...3", 8            => "...21216213"
  [-2, 0, 1], 7, "...213", 2          => "...13"
  [-1, 0, 0, 0, 1], 5, "...2", 6      => "...431212"
  [-17, 0, 1], 2, "...01", 9          => "...011101001"
  [-1, 75, 0, 0], 5, "...2 * 5^-2", 4 => "...3131.32"
  [0, 1, 1], 5, "...0", 4             => "...0000"
}

expect lifted([-2, 0, 1], 7, "...2", 8) fails :no_root
expect lifted([-2, 0, 1], 7, "...03", 8) fails :no_root
expect lifted([3], 7, "...3", 8) fails :no_root
expect lifted([-2, 0, 1], 5, "...1 * 5^1000000000000", 8) fails :no_root
expect lifted([-17, 0, 1], 2, "...1", 8) fails :root_unclear
expect lifted([1, -2, 1], 7, "...00001", 8) fails :root_unclear
expect lifted([0, 0, 1, 1], 5, "... * 5^1000000000000", 8) fails :root_unclear
expect lifted([0, 0], 7, "...3", 8) fails :root_unclear
expect lifted([], 7, "...3", 8) fails :root_unclear
expect lifted([0, 0, 0, 1], 5, "...1 * 5^1000000000000000000", 8) fails :no_root
expect lifted([-2, 0, 1], 7, "...3", padic.max_position) fails :out_of_range

test "a long start is lifted beside a double root, and refused at it or at no root" {
  near_one = [0, 1, 2].map(k => power(7, 30).mul_int(k).add_int(1))
  f = of_integers(with_roots([exact(1), exact(1), whole(near_one[1])]))
  starts = near_one.map(n => Padic.from_integer(Prime(7), n, 10_000))
  expect f.lift_root(starts[0], 20_000) fails :root_unclear
  expect f.lift_root(starts[1], 20_000) == Padic.from_integer(Prime(7), near_one[1], 20_000)
  expect f.lift_root(starts[2], 20_000) fails :no_root
}

test "a constant has no root, however long the start is" {
  start = Padic.from_int(Prime(7), 1, each(1, 10_000))
  constant = each(Coefficient.int(3), :padic(Padic.from_int(Prime(7), 3, 2)))
  expect Polynomial([constant]).lift_root(start, 5) fails :no_root
}

// p-adic coefficients

test "a cube root is known as far as the number is, and one digit less in base 3" {
  (p, lost) = each((5, 0), (3, 1))
  prime = Prime(p)
  cube = Padic.from_int(prime, 28, 20)
  polynomial = Polynomial([:padic(cube.neg()), :int(0), :int(0), :int(1)])
  root = polynomial.lift_root(Padic.from_int(prime, if p == 5 { 2 } else { 1 }, 1 + lost), 100)
  expect root.precision == 20 - lost and root.pow(3) == cube
}

test "lifting from a start in another base than a coefficient's is the caller's bug" {
  sim.allow_panics(1)
  f = Polynomial([:padic(Padic.from_int(Prime(5), -1, 3)), :int(1)])
  start = Padic.from_int(Prime(7), 1, 1)
  expect tasks.isolated(() => f.lift_root(start, 3)) fails tasks.StopReport { .. }
}

test "a root isn't ruled in or out by digits that a coefficient lacks" {
  five = Prime(5)
  polynomial = Polynomial([:padic(Padic.from_int(five, -1, 2)), :int(1)])
  expect polynomial.lift_root(Padic.from_int(five, each(1, 26), 3), 9) fails :root_unclear
  expect polynomial.lift_root(Padic.from_int(five, 6, 3), 9) fails :no_root
}

test "asking for far more digits than a coefficient has costs nothing" {
  five = Prime(5)
  third = Padic.from_fraction(five, 1, 3, 20)
  polynomial = Polynomial([:padic(third.neg()), :int(1)])
  expect polynomial.lift_root(third.truncate(1), padic.max_position) == third
}

test "a root of more digits than any memory holds is refused, though a coefficient is p-adic" {
  seven = Prime(7)
  polynomial = Polynomial([:int(-2), :padic(Padic.zero(seven, padic.max_position)), :int(1)])
  expect polynomial.lift_root(Padic.from_int(seven, 3, 1), 1 << 50) fails :out_of_range
}

test "max_digits limits the digits that a root would get, whichever coefficient sets them" {
  (constant, square, valuation) = each((1, 25, -1), (1, 1, 0), (25, 1, 1))
  power = each(1, 3, 4)
  asked = each(padic.max_digits + 1, 1 << 59, 4)
  determined = each(padic.max_digits + 1, 1 << 59, 6, 3)

  // This term is 0 for `determined` places beyond the lowest digit of the other two.
  five = Prime(5)
  var f: List<Coefficient> = [:int(constant), :int(0), :int(square), :int(0), :int(0)]
  f[power] = :padic(Padic.zero(five, exact(constant).valuation(5) + determined - power * valuation))

  root = Padic.parse(five, "...431212 * 5^{valuation}")
  (start, digits) = (root.truncate(valuation + 1), min(asked, determined))
  if digits > padic.max_digits {
    expect Polynomial(f).lift_root(start, valuation + asked) fails :out_of_range
  } else {
    expect Polynomial(f).lift_root(start, valuation + asked) == root.truncate(valuation + digits)
  }
}
