// Draws polynomials whose roots are repeated or close, and limits the work that each call may take.
// In a test, that's counted and not timed, so it's the same on every machine.
import big { Integer }
import padic { Padic, Polynomial, Prime, Problem, Root }
import random
import tasks
import ../core/plain { power }
import ./model { Exact, exact, place }
import ./polynomials { of_integers, with_roots }

fn within<T: Owned + Copy>(work: Duration, call: fn() -> T fails Problem) -> T {
  tasks.isolated(limits: tasks.Limits { cpu: :total(work) }, call) catch tasks.StopReport(report) {
    panic("{report}")
  }
}

test "roots that all share a digit take no more work than the square of the degree" (seed: u64) {
  var rng = random.new(seed)
  (p, exponent) = try rng.choice([(2, 9), (2, 10), (3, 6), (5, 4), (23, 2), (521, 1), (1009, 1)])
  degree = p.pow(exponent) * rng.between(1, 2)
  a = if rng.chance(0.5) { 1 } else { p * rng.between(0, 9) + 2 * rng.below(2) - 1 }
  f = Polynomial.of_ints([-a] + List.filled(degree - 1, 0) + [1])
  found = within(1us * degree * degree, () => f.roots(Prime(p), 20))

  // A root's last digit, or its last two in base 2, settles this many more of its power's.
  digits = if p == 2 { 2 } else { 1 }
  ends = List.filled_by(p.pow(digits), end => Padic.from_int(Prime(p), end, digits))
  target = Padic.from_int(Prime(p), a, 20 + exact(degree).valuation(p))
  expect found.size == ends.count(end => end.pow(degree).agrees_with(target))
  expect found.all(root => root.multiplicity == 1 and root.value.pow(degree) == target)
}

// Returns about how many digits a word holds.
fn word_of(p: Int) -> Int { 64 / u64(p - 1).bit_width() }

// Expects each of these fractions, to just the digits that part it from the others.
fn expect_listed(work: Duration, p: Int, roots: [Exact]) {
  f = of_integers(with_roots(roots))
  found = within(work, () => f.roots(Prime(p), 0))
  expect found.sum(root => root.multiplicity) == roots.size
  for root in roots {
    shared = roots.map(other => other.sub(root).valuation(p)).filter(n => n < Int.max_value())
    closest = shared.max() else panic("the roots aren't all the same")
    value = Padic.from_big_fraction(Prime(p), root.top, root.bottom, closest + 1)
    expect found.has(Root { value, multiplicity: roots.size - shared.size })
  }
}

test "n close roots take no more work than n^2 products of their coefficients" (seed: u64) {
  var rng = random.new(seed)
  p = try rng.choice([2, 3, 7, 37, 65_537])
  (count, words) = (rng.between(24, 32), rng.between(1, 2))
  origin = exact(p * rng.between(-9, 9) + 1, try rng.choice([1, 11]))
  gap = place(p, words * word_of(p) + rng.below(3))
  var roots = List.filled_by(count, k => origin.add(gap.mul(exact(k))))
  for _ in 0..rng.below(3) { roots.push(roots[rng.below(count)]) }
  expect_listed(3us * count * count * (count * words), p, roots)
}

test "they take no more than n times that if they part one at a time" (seed: u64) {
  var rng = random.new(seed)
  p = try rng.choice([2, 3, 7, 37])
  (count, gap) = (rng.between(10, 14), 4 * word_of(p) + rng.below(3))
  origin = exact(p * rng.between(-9, 9) + 1, try rng.choice([1, 11]))
  roots = List.filled_by(count, k => origin.add(place(p, (k + 1) * gap)))
  expect_listed(2us * count.pow(3) * (2 * count * count), p, roots)
}
