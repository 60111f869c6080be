// Draws polynomials whose roots are repeated or close, and limits the work that each call may take.
// In a test, that's counted and not timed, so it's the same on every machine.
import padic { Padic, Polynomial, Prime, Problem }
import random
import tasks
import ./model { exact }

fn within<T: Owned + Copy>(work: Duration, call: fn() -> T fails Problem) -> T {
  tasks.isolated(limits: tasks.Limits { cpu: :total(work) }, call) catch tasks.StopReport(report) {
    panic("{report}")
  }
}

test "roots that all share a digit take no more work than the square of the degree" (seed: u64) {
  var rng = random.new(seed)
  (p, exponent) = try rng.choice([(2, 9), (2, 10), (3, 6), (5, 4), (23, 2), (521, 1), (1009, 1)])
  degree = p.pow(exponent) * rng.between(1, 2)
  a = if rng.chance(0.5) { 1 } else { p * rng.between(0, 9) + 2 * rng.below(2) - 1 }
  f = Polynomial.of_ints([-a] + List.filled(degree - 1, 0) + [1])
  found = within(1us * degree * degree, () => f.roots(Prime(p), 20))

  // A root's last digit, or its last two in base 2, settles this many more of its power's.
  digits = if p == 2 { 2 } else { 1 }
  ends = List.filled_by(p.pow(digits), end => Padic.from_int(Prime(p), end, digits))
  target = Padic.from_int(Prime(p), a, 20 + exact(degree).valuation(p))
  expect found.size == ends.count(end => end.pow(degree).agrees_with(target))
  expect found.all(root => root.multiplicity == 1 and root.value.pow(degree) == target)
}
