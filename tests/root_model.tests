// Exact polynomials, which the tests use to judge lifts and lists. The constant comes first.
import big { Integer }
import padic { Padic }
import ./model { Exact, exact, known_part, place, whole }

pub fn product(a: [Integer], b: [Integer]) -> List<Integer> {
  var out = List.filled(a.size + b.size - 1, Integer.from_int(0))
  for i, x in a {
    for j, y in b { out[i + j] = out[i + j].add(x.mul(y)) }
  }

  out
}

// Multiplies out the factors (bottom * x - top).
pub fn with_roots(roots: [Exact]) -> List<Integer> {
  var f: List<Integer> = [Integer.from_int(1)]
  for root in roots { f = product(f, [root.top.neg(), root.bottom]) }
  f
}

pub fn value_at(f: [Integer], x: Exact) -> Exact {
  var value = exact(0)
  for _, coefficient in reverse f { value = value.mul(x).add(whole(coefficient)) }
  value
}

// Returns f(origin + step * t) as a polynomial in t, with its denominators cleared.
pub fn substituted(f: [Integer], origin: Exact, step: Exact) -> List<Integer> {
  line: List<Integer> = [origin.top.mul(step.bottom), step.top.mul(origin.bottom)]
  denominator = origin.bottom.mul(step.bottom)
  var out: List<Integer> = [f[f.size - 1]]
  for power in reverse 0..f.size - 1 {
    out = product(out, line)
    out[0] = out[0].add(f[power].mul(denominator.pow(f.size - 1 - power)))
  }

  out
}

// Counts the roots that are as close to a start as its digits allow, with repeats and those in
// extensions. By Newton's polygon, that's the degree of the last term of the lowest valuation.
pub fn roots_near(f: [Integer], start: Padic) -> Int {
  p = start.prime.value()
  terms = substituted(f, known_part(start), place(p, start.precision))
  valuations = terms.map(term => whole(term).valuation(p))
  if terms.all(term => term.is_zero()) { return Int.max_value() }
  valuations.find_last_where(each => each == valuations.min()) else panic("one is the lowest")
}

// Returns f + change * x^power, with its denominators cleared.
fn changed(f: [Integer], power: Size, change: Exact) -> List<Integer> {
  var out = f.map(coefficient => coefficient.mul(change.bottom))
  out[power] = out[power].add(change.top)
  out
}

// Returns f, and others that have the same digits below each coefficient's precision, which is none
// for an exact one. A coefficient is changed in its first unknown digit, and if its known digits
// allow it, also to 0, and so that the start itself is a root.
pub fn completions(f: [Integer], precisions: [Int?], start: Padic) -> List<List<Integer>> {
  (p, point) = (start.prime.value(), known_part(start))
  var all: List<List<Integer>> = [copy f]
  for power, known in precisions {
    precision = known else continue
    all.push(changed(f, power, place(p, precision)))
    if whole(f[power]).valuation(p) >= precision {
      all.push(changed(f, power, whole(f[power].neg())))
    }

    if power > 0 and point.top.is_zero() { continue }
    cancel = exact(0).sub(value_at(f, point)).div(point.pow(power))
    if cancel.valuation(p) >= precision { all.push(changed(f, power, cancel)) }
  }

  all
}
