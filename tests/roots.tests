import big { Integer }
import padic { Padic, Polynomial, Prime }
import sim
import tasks
import ../core/plain { power }
import ./inputs { of_integers, parse_polynomial }
import ./root_model { product }

fn written(f: Polynomial, p: Int, precision: Int) -> Text {
  f.roots(Prime(p), precision)
    .map(root => "{root.value}" + if root.multiplicity == 1 { "" } else { " x{root.multiplicity}" })
    .join(", ")
}

// Lists the roots of a product.
fn listed(factors: [List<Int>], p: Int, precision: Int) -> Text {
  var f: List<Integer> = [Integer.from_int(1)]
  for factor in factors { f = product(f, factor.map(n => Integer.from_int(n))) }
  written(Polynomial.of_ints(f.map(n => n.to_int() else panic("it's small"))), p, precision)
}

test listed {
  [[-1, 0, 0, 1]], 7, 6               => "...000001, ...203642, ...463024"
  [[-1, 0, 0, 1]], 5, 6               => "...000001"
  [[1, 0, 1]], 3, 4                   => ""
  [[0, 1, 0, 1]], 3, 4                => "...0000"
  [[6]], 3, 4                         => ""
  [[6, 0, 0]], 3, 4                   => ""
  [[-17, 0, 1]], 2, 8                 => "...11101001, ...00010111"
  [[-5, 0, 1]], 2, 8                  => ""
  [[-2, 0, 1], [-2, 0, 1]], 7, 4      => "...6213 x2, ...0454 x2"
  [[-1, 1], [-2, 1], [-626, 1]], 5, 2 => "...00001, ...10001, ...02"
  [[-1, 1], [82, -2, 1]], 3, 1        => "...001"
  [[0, 1], [-125, 1]], 5, 2           => "...0000, ...1000"
  [[-1, 1], [-125, 1]], 5, 2          => "...00, ...01"
  [[0, 1], [-125, 0, 1]], 5, 1        => "...00"
  [[0, 0, 0, 3]], 5, -4               => "... * 5^-4 x3"
  [[-1, 1], [-1, 1]], 5, -4           => "... * 5^-4 x2"
}

expect listed([[-1, 0, 0, 1]], 2_305_843_009_213_693_951, 2)
  == "...0:1, ...2225190766336599491:636260618972345635, ...80652242877094459:1669582390241348315"

expect listed([[0, 0, 1], [-1, 3, -3, 1], [-1, 5]], 5, 3) == "...000 x2, ...001 x3, ...000.1"

expect listed([[1, -2, 1], [-50, 1], [-8, 1], [-8, 1], [-8, 1]], 7, 1)
  == "...001 x2, ...101, ...11 x3"

expect listed([[0]], 3, 4) fails :root_unclear
expect listed([[0, 0, 0]], 3, 4) fails :root_unclear
expect written(Polynomial([]), 3, 4) fails :root_unclear

test "roots in an extension still stop a lift" {
  f = if each(true, false) {
    Polynomial.of_ints([1, 0, 1])
  } else {
    Polynomial.of_ints([0, 1, 0, 1])
  }

  expect f.lift_root(Padic.parse(Prime(3), "..."), 4) fails :root_unclear
}

fn listed_from_text(coefficients: Str, p: Int, precision: Int) -> Text {
  written(parse_polynomial(coefficients, p), p, precision) catch :root_unclear { "unclear" }
}

test listed_from_text {
  "...6665, 0, 1", 7, 10    => "...6213, ...0454"
  "...111, 0, 1", 2, 10     => "...01, ...11"
  "...011, 0, 1", 2, 10     => ""
  "...11, 0, 1", 2, 10      => "unclear"
  "...0001, -2, 1", 5, 3    => "unclear"
  "1, -2, 1", 5, 3          => "...001 x2"
  "-1, 1, ...000", 5, 3     => "unclear"
  "-1, 1, ...000, 0", 5, 3  => "unclear"
  "-1, 1, 0", 5, 3          => "...001"
  "...000", 5, 3            => "unclear"
  "...010", 5, 3            => ""
  "...00, 1", 5, 3          => "...00"
  "...00, -1, 1", 5, 3      => "...00, ...01"
  "0, ...00, 1", 5, 3       => "unclear"
  "0, 0, ...44, 1, 0", 5, 3 => "...000 x2, ...01"
  "5, ...0, 1", 5, 3        => ""
  "5, ..., 1", 5, 3         => "unclear"
  "...00, 5, 0, 1", 5, 3    => "...0"
  "..., 1, 0, 1", 3, 3      => "unclear"
  "...34, 8, -3, 1", 5, 3   => "...1"
}

test "a far zero doesn't stop a list unless a p-adic root is repeated" {
  zero = "... * 7^{padic.max_position}"
  expect listed_from_text("6, -7, {zero}, 1", 7, 4) == "...0001, ...0002, ...6664"
  expect listed_from_text("1, 0, 2, {zero}, 1", 7, 4) == ""
  expect listed_from_text("2, -3, 0, 1", 7, 4) == "...0001 x2, ...6665"
}

test "a far digit parts a double root, moves it to an extension, or puts the list out of range" {
  parted = ["1", "6"].map(digit => "...{digit}{"0".repeat(499)}1")
  expect listed_from_text("2, -3, ...4 * 7^1000, 1", 7, 4) == "{parted[0]}, {parted[1]}, ...6665"
  expect listed_from_text("2, -3, ...3 * 7^1000, 1", 7, 4) == "...6665"
  expect listed_from_text("2, -3, ...4 * 7^576460752303423488, 1", 7, 4) fails :out_of_range
}

test "one polynomial with a big integer can be used in several bases in turn" {
  f = Polynomial([:integer(power(10, 30).neg()), :int(1)])
  expect written(f, 7, 4) == "...4451"
  expect written(f, 5, 32) == "...44" + "0".repeat(30)
  expect written(f, 3, 4) == "...1001"
  expect "{f.lift_root(Padic.parse(Prime(7), "...1"), 4)}" == "...4451"
  expect "{f.value_at(Padic.parse(Prime(7), "...0002"))}" == "...2221"
}

test "a coefficient in another base is the caller's bug" {
  sim.allow_panics(1)
  f = Polynomial([:padic(Padic.from_int(Prime(5), 1, 3))])
  expect tasks.isolated(() => f.roots(Prime(7), 3)) fails tasks.StopReport { .. }
}

test "roots that share thousands of digits are told apart, whether or not p divides their number" {
  (p, square) = each((2, -7), (3, -2), (7, 2))
  (count, shared) = (each(2, 3, 4), 5000)

  // Each factor is x^2 - a, and their constants differ only from the position `shared` up.
  var f: List<Integer> = [Integer.from_int(1)], expected = List<Padic>()
  for k in 0..count {
    a = Integer.from_int(p).pow(shared).mul_int(k).add_int(square)
    f = product(f, [a.neg(), Integer.from_int(0), Integer.from_int(1)])
    root = Padic.from_integer(Prime(p), a, shared + 9).sqrt()
    expected.extend([root, root.neg()])
  }

  found = of_integers(f).roots(Prime(p), 1)
  expect found.size == expected.size
  for root in expected {
    closest = try expected.filter(x => x != root).map(x => x.sub(root).valuation).max()
    expect found.has(padic.Root { value: root.truncate(closest + 1), multiplicity: 1 })
  }
}

test "no number of digits settles a repeated root" {
  four = Padic.from_int(Prime(7), 4, 30_000)
  f = Polynomial([:padic(four), :int(0), :int(-4), :int(0), :int(1)])
  expect f.roots(Prime(7), 3) fails :root_unclear
}
