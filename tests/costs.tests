// Draws polynomials whose roots are repeated or close, and limits the work that each call may take.
// In a test, that's counted and not timed, so it's the same on every machine.
import big { Integer }
import padic { Coefficient, Padic, Polynomial, Prime, Problem, Root, max_position }
import random
import tasks
import ./draws { random_factor, random_roots }
import ./inputs { of_integers, to_padic }
import ./model { Exact, exact, place }
import ./root_model { product, value_at, with_roots }

fn within<T: Owned + Copy>(work: Duration, call: fn() -> T fails Problem) -> T {
  tasks.isolated(limits: tasks.Limits { cpu: :total(work) }, call) catch tasks.StopReport(report) {
    panic("{report}")
  }
}

test "roots that all share a digit take no more work than the square of the degree" (seed: u64) {
  var rng = random.new(seed)
  (p, exponent) = try rng.choice([(2, 9), (2, 10), (3, 6), (5, 4), (23, 2), (521, 1), (1009, 1)])
  degree = p.pow(exponent) * rng.between(1, 2)
  a = if rng.chance(0.5) { 1 } else { p * rng.between(0, 9) + 2 * rng.below(2) - 1 }
  f = Polynomial.of_ints([-a] + List.filled(degree - 1, 0) + [1])
  found = within(1us * degree * degree, () => f.roots(Prime(p), 20))

  // A root's last digit, or its last two in base 2, settles this many more of its power's.
  digits = if p == 2 { 2 } else { 1 }
  ends = List.filled_by(p.pow(digits), end => Padic.from_int(Prime(p), end, digits))
  target = Padic.from_int(Prime(p), a, 20 + exact(degree).valuation(p))
  expect found.size == ends.count(end => end.pow(degree).agrees_with(target))
  expect found.all(root => root.multiplicity == 1 and root.value.pow(degree) == target)
}

// Returns about how many digits a word holds.
fn word_of(p: Int) -> Int { 64 / u64(p - 1).bit_width() }

// Expects each of these fractions, to just the digits that part it from the others.
fn expect_listed(work: Duration, p: Int, roots: [Exact]) {
  f = of_integers(with_roots(roots))
  found = within(work, () => f.roots(Prime(p), 0))
  expect found.sum(root => root.multiplicity) == roots.size
  for root in roots {
    shared = roots.map(other => other.sub(root).valuation(p)).filter(n => n < Int.max_value())
    closest = shared.max() else panic("the roots aren't all the same")
    value = to_padic(root, p, closest + 1)
    expect found.has(Root { value, multiplicity: roots.size - shared.size })
  }
}

test "n close roots take no more work than n^2 products of their coefficients" (seed: u64) {
  var rng = random.new(seed)
  p = try rng.choice([2, 3, 7, 37, 65_537])
  (count, words) = (rng.between(24, 32), rng.between(1, 2))
  origin = exact(p * rng.between(-9, 9) + 1, try rng.choice([1, 11]))
  gap = place(p, words * word_of(p) + rng.below(3))
  var roots = List.filled_by(count, k => origin.add(gap.mul(exact(k))))
  for _ in 0..rng.below(3) { roots.push(roots[rng.below(count)]) }
  expect_listed(3us * count * count * (count * words), p, roots)
}

test "n close roots that part one at a time take no more work than n^3 products" (seed: u64) {
  var rng = random.new(seed)
  p = try rng.choice([2, 3, 7, 37])
  (count, gap) = (rng.between(10, 14), 4 * word_of(p) + rng.below(3))
  origin = exact(p * rng.between(-9, 9) + 1, try rng.choice([1, 11]))
  roots = List.filled_by(count, k => origin.add(place(p, (k + 1) * gap)))
  expect_listed(2us * count.pow(3) * (2 * count * count), p, roots)
}

// Far coefficients

// Returns f(x) f(-x), so that the odd powers are free for a far coefficient. Its roots are of every
// kind but 0, and are often repeated.
fn random_even(edit rng: random.Rng, p: Int) -> List<Integer> {
  var f: List<Integer> = [Integer.from_int(1)]
  while f.size == 1 {
    for origin in random_roots(edit rng, p).first_items(2) {
      factor = if rng.chance(0.5) {
        with_roots([origin])
      } else {
        random_factor(edit rng, p, origin).coefficients
      }

      if factor[0].is_zero() { continue }
      for _ in 0..rng.between(1, 3) { f = product(f, factor) }
    }
  }

  product(f, List.filled_by(f.size, at => if at % 2 == 0 { f[at] } else { f[at].neg() }))
}

// A coefficient's digits, before they're moved.
data Term { power: Size, digits: Text }

fn random_terms(edit rng: random.Rng, p: Int, degree: Size, max_digits: Size) -> List<Term> {
  List.filled_by(rng.between(1, 2), _ => Term {
    power: 2 * rng.below(degree / 2) + 1,
    digits: List.filled_by(rng.between(0, max_digits), _ => "{rng.below(p)}").join(""),
  })
}

fn with_terms(f: [Integer], p: Int, terms: [Term], position: Int) -> Polynomial {
  var coefficients = f.map(n => Coefficient.integer(n))
  for term in terms {
    coefficients[term.power] = :padic(Padic.parse(Prime(p), "...{term.digits} * {p}^{position}"))
  }

  Polynomial(coefficients)
}

type Answer = listed(List<Root>) | refused(Problem)

fn short_list(f: Polynomial, p: Int) -> Answer {
  within(1s, () => Answer.listed(f.roots(Prime(p), 20)) catch problem { Answer.refused(problem) })
}

test "far zeros quickly give the list that exact ones do, or are refused if it has a repeat" (
  seed: u64,
) {
  var rng = random.new(seed)
  p = try rng.choice([2, 3, 7])
  f = random_even(edit rng, p)
  zeros = random_terms(edit rng, p, f.size - 1, 0)
  roots = of_integers(f).roots(Prime(p), 20)
  expected: Answer = if roots.all(root => root.multiplicity == 1) {
    :listed(roots)
  } else {
    :refused(:root_unclear)
  }

  for position in [3000, 1_000_000_000, max_position] {
    expect short_list(with_terms(f, p, zeros, position), p) == expected
  }
}

test "a far zero is quickly refused beside two close roots that are repeated hundreds of times" {
  f = with_roots(List.filled_by(400, at => exact(1 - at % 2 * 2)))
  expect short_list(with_terms(f, 2, [Term { power: 1, digits: "" }], max_position), 2)
    == :refused(:root_unclear)
}

// What far digits do to the p-adic roots that would be repeated without them.
type Repeats = absent | lost | parted | unsettled

// Moving the digits by a multiple of a root's multiplicity only moves the place where it parts. So
// the answer follows from that for near digits, which the search reads one by one.
fn try_far_digits(edit rng: random.Rng, p: Int) -> Repeats {
  f = random_even(edit rng, p)
  terms = random_terms(edit rng, p, f.size - 1, 6)
  near = rng.between(400, 500)
  far = short_list(with_terms(f, p, terms, near + (27_720 << 44)), p)
  answer = short_list(with_terms(f, p, terms, near), p)
  exact_roots = of_integers(f).roots(Prime(p), 20)
  simple = exact_roots.count(root => root.multiplicity == 1)
  repeats: Repeats = match answer {
    :refused(_) => :unsettled
    :listed(roots) if roots.size > simple => :parted
    :listed(_) => if simple < exact_roots.size { :lost } else { :absent }
  }

  expect far == if repeats == :parted { Answer.refused(:out_of_range) } else { answer }
  repeats
}

test "far digits quickly give the list that near ones do, unless it's too long" (seed: u64) {
  var rng = random.new(seed)
  _ = try_far_digits(edit rng, try rng.choice([2, 3, 7]))
}

test "the drawn far digits reach each fate of a repeated root" {
  var rng = random.new(1)
  p = each(2, 3, 7)
  expect Set.of(List.filled_by(60, _ => try_far_digits(edit rng, p))) == Set.of(Repeats.all)
}

test "a refusal doesn't wait for other roots that part far away" {
  // These terms part the double root at one of 1 and -1, and cancel at the other.
  terms: List<Term> = [Term { power: 0, digits: "3" }, Term { power: 1, digits: each("3", "4") }]
  sign = each(1, -1)
  f = with_roots([0, 0, 1, 1, -1, -1].map(n => exact(n))).map(n => n.mul_int(sign))
  expect short_list(with_terms(f, 7, terms, 1_000_000_000_000), 7) == :refused(:root_unclear)
}

// Long starts

fn refusal(work: Duration, f: Polynomial, start: Padic) -> Problem? {
  within(work, () => {
    _ = f.lift_root(start, start.precision + 1) catch problem { return some(problem) }
    none
  })
}

test "a long start takes a few products for each coefficient, however often its root is repeated" (
  seed: u64,
) {
  var rng = random.new(seed)
  p = try rng.choice([2, 3, 7])
  (times, digits) = (rng.between(2, 25), 100 * word_of(p) + rng.below(50))
  root = exact(p * rng.between(0, 3) + 1).mul(place(p, rng.between(-1, 1)))
  both = [root, exact(0).sub(root)]
  f = with_roots(List.filled_by(2 * times, at => both[at % 2]))

  // The start is wrong from this position up, if it reaches that far.
  wrong = digits - try rng.choice([0, 1, 2, digits / 2])
  guess = root.add(place(p, wrong))
  start = to_padic(guess, p, digits)
  work = 2ms * f.size
  expected: Problem = if wrong < digits { :no_root } else { :root_unclear }
  expect refusal(work, of_integers(f), start) == expected

  // A zero in place of the term in x rules a root out only if it's known beyond f's lowest digit.
  lowest = times * value_at(with_roots(both), guess).valuation(p) - root.valuation(p)
  for position in [lowest - 1, lowest, lowest + 1, max_position] {
    inexact = with_terms(f, p, [Term { power: 1, digits: "" }], position)
    expect refusal(work, inexact, start) == if position > lowest { expected } else { :root_unclear }
  }

  // A digit there decides the matter if it comes first.
  for position in [lowest - 1, lowest + 1, max_position - 1] {
    inexact = with_terms(f, p, [Term { power: 1, digits: "1" }], position)
    expect refusal(work, inexact, start) == if position > lowest { expected } else { :no_root }
  }
}
