// Tries each operation at the ends of the range of positions. The exact model can't hold such
// numbers, so the answers are compared with those for the same digits near the point.
import big { Integer }
import padic { Coefficient, Padic, Polynomial, Prime, Root, max_position }

const far: [Int; 7] = [
  -max_position,
  -max_position / 2 - 1,
  -max_position / 2,
  0,
  max_position / 2 - 2,
  max_position / 2,
  max_position - 4,
]

// Returns x * 5^places, or none if that's out of range.
fn moved(x: Padic, places: Int) -> Padic? {
  if x.valuation + places < -max_position or x.precision + places > max_position { return none }
  var digits = ""
  for position in reverse x.valuation..x.precision {
    digits.add_int(x.digit(position) else panic("it's known"))
  }

  Padic.parse(x.prime, "...{digits} * 5^{x.valuation + places}")
}

fn value(digits: Str, valuation: Int = 0) -> Padic {
  Padic.parse(Prime(5), "...{digits} * 5^{valuation}")
}

fn in_range(operation: fn() -> Padic fails padic.Problem) -> Padic? {
  operation() catch :out_of_range { return none }
}

test "a far product or quotient is refused only if it's out of range" {
  (a, b) = (each("", "4321"), "013")
  for i in far {
    for j in far {
      expect in_range(() => value(a, i).mul(value(b, j))) == moved(value(a).mul(value(b)), i + j)
      expect in_range(() => value(a, i).div(value(b, j))) == moved(value(a).div(value(b)), i - j)
    }
  }
}

test "a far power is refused only if it's out of range" {
  (i, n) = (far[each(0..far.size)], each(-2, -1, 1, 2, 5))
  expect in_range(() => value("4321", i).pow(n)) == moved(value("4321").pow(n), i * n)
}

test "sums, truncation, text, fractions and square roots work at every position" {
  i = far[each(0..far.size)]
  (x, near) = (value("4321", i), value("4321"))
  expect x.add(x) == moved(near.add(near), i) and x.neg() == moved(near.neg(), i)
  expect x.sub(x) == Padic.zero(x.prime, i + 4)
  expect x.add(Padic.zero(x.prime, max_position)) == x
  expect x.truncate(max_position) == x
  expect x.truncate(-max_position) == Padic.zero(x.prime, -max_position)
  expect Padic.parse(x.prime, "{x}") == x
  expect i == 0 or x.to_fraction() is none
  if i % 2 == 0 {
    expect x.sqrt() == moved(near.sqrt(), i / 2)
  } else {
    expect x.sqrt() fails :not_a_square
  }
}

test "a far value is the root of x minus that value" {
  x = value("4321", far[each(0..far.size)])
  expect Polynomial([:padic(x.neg()), :int(1)]).lift_root(x.truncate(x.valuation + 1), max_position)
    == x
}

test "a short root is lifted from zeros that end far below it" {
  expect Polynomial.of_ints([-3, 1]).lift_root(value("", -(1 << 50)), 4) == value("0003")

  root = value("12", 1 << 47)
  polynomial = Polynomial([:padic(root.neg()), :int(1)])
  expect polynomial.lift_root(value("0"), root.precision) == root
}

// The start is only a way to choose a root, so any start that chooses it has to give the same one.
test "a root is the same from every start that singles it out" {
  gap = each(1 << 58, 1 << 47, 1000, 1, 0, -1)
  root = value(each("", "2", "4321"), each(0, 3, -(1 << 50), 1 << 50))
  start = root.truncate(root.valuation - gap)
  three = value("00000003")

  // These are 3 (x - root) and (x - root) (3 - small x), whose other root the start just rules out.
  small = value("1234", 1 - start.valuation)
  constant = Coefficient.padic(root.mul(three).neg())
  linear = Polynomial([constant, :int(3)])
  quadratic = Polynomial([constant, :padic(three.add(root.mul(small))), :padic(small.neg())])
  for wanted in [start.precision - 1, root.valuation, root.valuation + 2, max_position] {
    expect linear.lift_root(start, wanted) == root.truncate(wanted)
    expect quadratic.lift_root(start, wanted) == root.truncate(wanted)
  }
}

test "an exact line's root is the same from every start of zeros, even if it's 0" {
  start = value("", -each(1 << 58, 1 << 47, 1000, 1, 0))
  expect Polynomial.of_ints([-1, 3]).lift_root(start, 4) == value("3132")
  expect Polynomial.of_ints([0, 3]).lift_root(start, max_position) == value("", max_position)
}

test "a far root is lifted though its square is out of range" {
  root = value("4321", max_position / 2 + 5)
  polynomial = Polynomial([:padic(root.neg()), :int(1), :int(each(0, 1))])
  expect polynomial.lift_root(root.truncate(root.valuation + 1), max_position) == root
}

test "a lift has the same verdict and digits wherever its root and its terms lie" {
  i = far[each(0..far.size)]
  (root, two) = (value("4321", i), value("0002"))
  zeros: List<Coefficient> = [:int(0), :integer(Integer.from_int(0)), :int(0)]
  (below, above) = (zeros[..each(0, 1, 3)], zeros[..each(0, 3)])

  // These are (x - root) (x - 2), and x - root times a far constant.
  var polynomials: List<List<Coefficient>> = [
    [:padic(root.mul(two)), :padic(root.add(two).neg()), :int(1)],
  ]

  for j in far {
    constant = in_range(() => root.mul(value("0013", j))) else continue
    polynomials.push([:padic(constant.neg()), :padic(value("0013", j))])
  }

  for coefficients in polynomials {
    f = Polynomial(below + coefficients + above)
    expect f.lift_root(value("1", i), max_position) == root
    expect f.lift_root(value("21", i), -max_position) == value("", -max_position)
    expect f.lift_root(value("31", i), max_position) fails :no_root

    // Every root ends in the digits of this start, so it only singles out that of a line.
    anywhere = value("", -max_position)
    if below.size + coefficients.size == 2 {
      expect f.lift_root(anywhere, max_position) == root
    } else {
      expect f.lift_root(anywhere, max_position) fails :root_unclear
    }
  }
}

test "a root is lifted up to the last position, even if it's all zeros that far" {
  x = each(value("", max_position), value("1", max_position - 1))
  start = each(x, value("0"))
  expect Polynomial([:padic(x.neg()), :int(1)]).lift_root(start, max_position) == x
  expect Polynomial([:padic(x), :padic(value("1", -1))]).lift_root(value("0"), max_position)
    == value("", max_position)
  expect Polynomial([:padic(x.neg()), :int(5)]).lift_root(value("0"), max_position) == moved(x, -1)
}

// Lists of roots

fn roots_of(coefficients: List<Coefficient>, precision: Int) -> List<Padic> {
  Polynomial(coefficients).roots(Prime(5), precision).map(root => root.value)
}

test "a far root is listed, in its place among the others" {
  i = far[each(0..far.size)]
  (root, two) = (value("4321", i), value("0002"))
  expect roots_of([:padic(root.neg()), :int(1)], max_position) == [root]
  expect roots_of([:padic(root.neg()), :int(1)], -max_position) == [value("", -max_position)]

  // This is x^2 (x - root) (x - 2).
  f = Polynomial([:int(0), :int(0), :padic(root.mul(two)), :padic(root.add(two).neg()), :int(1)])
  simple = if i >= 0 { [root, two] } else { [two, root] }
  found = f.roots(Prime(5), max_position)
  expect found[0] == Root { value: value("", max_position), multiplicity: 2 }
  expect found[1..] == simple.map(x => Root { value: x, multiplicity: 1 })

  shortest = f.roots(Prime(5), -max_position).map(each => each.value)
  expect shortest == [value("", max(i, 0) + 1)] + simple.map(x => x.truncate(x.valuation + 1))
}

test "far square roots are listed, and far roots in an extension aren't" {
  x = value("4321", far[each(0..far.size)])
  expected: List<Padic> = if x.valuation % 2 == 0 { [x.sqrt(), x.sqrt().neg()] } else { [] }
  expect roots_of([:padic(x.neg()), :int(0), :int(1)], max_position) == expected
}

test "a list is refused if a root, or a digit that singles it out, is out of range" {
  low = Coefficient.padic(value("1", -max_position))
  high = Coefficient.padic(value("1", max_position - 1))
  expect roots_of([low, each(Coefficient.int(5), high)], 3) fails :out_of_range
  expect roots_of([:int(1), low, high], 3) fails :out_of_range
  expect roots_of([:padic(value("", -max_position)), :int(5)], 3) fails :out_of_range

  // A root beyond the last position is all zeros, until it has to be told from 0.
  expect roots_of([high, low], max_position) == [value("", max_position)]
  expect roots_of([:int(0), high, low], 3) fails :out_of_range
  expect roots_of([:int(0), high, :int(-1)], 3)
    == [value("", max_position), value("1", max_position - 1)]
}

test "a list counts only the significant digits that it would hold" {
  expect roots_of([:int(-1), :int(0), :int(1)], padic.max_digits + 1) fails :out_of_range
  expect roots_of([:int(1), :int(-2), :int(1)], max_position) fails :out_of_range
  expect roots_of([:int(-2), :int(0), :int(1)], max_position).is_empty()
  expect roots_of([:int(0), :int(-2), :int(0), :int(1)], max_position) == [value("", max_position)]

  // The root 1/5 has a digit too many, so the root 1 mustn't be worked out first.
  expect roots_of([:int(1), :int(-6), :int(5)], padic.max_digits) fails :out_of_range
}

// A polynomial's value

fn value_at(coefficients: List<Coefficient>, x: Padic) -> Padic? {
  in_range(() => Polynomial(coefficients).value_at(x))
}

test "a far term is refused only if the answer is out of range" {
  (c, x) = (value(each("", "013")), value(each("", "4321")))
  degree = each(1, 2, 5)
  for i in far {
    for j in far {
      (far_c, far_x) = (try moved(c, j), try moved(x, i))
      found = value_at(List.filled(degree, Coefficient.int(0)) + [:padic(far_c), :int(0)], far_x)
      (term, places) = (c.mul(x.pow(degree)), j + i * degree)
      kept = (far_x.precision - places).clamp(-max_position, max_position)
      if term.valuation + places >= far_x.precision {
        expect found == value("", far_x.precision)
      } else {
        expect found == moved(term.truncate(kept), places)
      }
    }
  }
}

test "terms may be further away than an Int can count" {
  f = List.filled(30, Coefficient.int(0)) + [each(Coefficient.int(1), :padic(value("12")))]
  expect value_at(f, value("4321", max_position - 4)) == value("", max_position)
  expect value_at(f, value(each("", "4321"), -max_position)) is none
}

test "a far root that's put back in gives only zeros, unless even those are out of range" {
  i = far[each(0..far.size)]
  (root, two) = (value("4321", i), value("0002"))
  expect value_at([:padic(root.neg()), :int(1)], root) == value("", root.precision)

  // This is (x - root) (x - 2), whose largest terms cancel.
  f: List<Coefficient> = [:padic(root.mul(two)), :padic(root.add(two).neg()), :int(1)]
  expect value_at(f, root) == moved(value("", 4), min(i, 2 * i))
  expect value_at(f, two) == value("", 4 + min(i, 0))
}

test "a constant may be far from the other terms, on either side" {
  (low, high) = (value("4321", -max_position), value("4321", max_position - 4))
  expect value_at([:padic(low), :int(1)], each(high, value("12"))) == low
  expect value_at([:padic(high), :int(1)], low) == low
  expect value_at([:int(3), :int(1)], low) == low
  expect value_at([:int(3), :padic(high)], value("0012")) == value("0003")
  expect value_at([:int(3), :padic(low)], high) == value("3", 0).add(low.mul(high))
}

test "a value counts only the significant digits that it would hold" {
  x = value(each("", "1"), each(padic.max_digits + 1, max_position - 1))
  expect value_at([:int(3)], x) is none and value_at([:int(3), :int(1)], x) is none
  expect value_at([:integer(Integer.from_int(3).pow(50))], x) is none
  expect value_at([:int(0), :int(1)], x) == x
  expect value_at([:int(0)], x) == value("", x.precision)
  expect value_at([:int(3), :padic(value("", 2 - x.valuation))], x) == value("03")
}
