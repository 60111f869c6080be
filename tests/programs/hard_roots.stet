// Tests large cases of repeated and close roots. Each call has to give the right answer within a
// limit on its time and memory, since the answer alone wouldn't show a search that works out far
// more digits than it needs. test/hard_roots.sh builds and runs this.
import big { Integer }
import padic { Coefficient, Padic, Polynomial, Prime, Problem, max_position }
import tasks

data Missed { call: Text, why: Text }

const max_memory = 1 << 29

fn check(call: Str, time: Duration, expected: Str, answer: fn() -> Text fails Problem) {
  limits = tasks.Limits { cpu: :total(time), memory: max_memory }
  found = tasks.isolated(limits: limits, () => answer() catch problem {
    "{problem}"
  }) catch tasks.StopReport(report) {
    fail Missed { call, why: "{report}" }
  }

  if found != expected { fail Missed { call, why: "it gave {found.last_bytes(200)}" } }
}

fn listed(f: Polynomial, p: Int) -> Text fails Problem {
  f.roots(Prime(p), 20).map(root => "{root.value} x{root.multiplicity}").join(", ")
}

// Returns x^degree - constant.
fn binomial(degree: Size, constant: Int) -> Polynomial {
  Polynomial.of_ints([-constant] + List.filled(degree - 1, 0) + [1])
}

fn check_roots_of_unity() {
  one = Padic.from_int(Prime(4001), 1, 20)
  check("x^4001 - 1", 10s, "{one} x1", () => listed(binomial(4001, 1), 4001))
  check("x^2003 - 2", 10s, "", () => listed(binomial(2003, 2), 2003))
  both = "...00000000000000000001 x1, ...11111111111111111111 x1"
  check("x^4096 - 1", 10s, both, () => listed(binomial(4096, 1), 2))
}

fn with_roots(roots: [Integer]) -> Polynomial {
  var f: List<Integer> = [Integer.from_int(1)]
  for root in roots {
    f.insert(0, Integer.from_int(0))
    for at in 0..f.size - 1 { f[at] = f[at].sub(f[at + 1].mul(root)) }
  }

  Polynomial(f.map(n => Coefficient.integer(n)))
}

fn check_close_roots() {
  order = List.filled_by(50, at => at + 1).sorted_by(k => (k % 7, k / 7 % 7, k / 49))
  roots = order.map(k => Integer.from_int(7).pow(2000).mul_int(k).add_int(1))
  expected = List.filled_by(50, at => {
    precision = if order[at] is 1 | 50 { 2003 } else { 2002 }
    "{Padic.from_integer(Prime(7), roots[at], precision)} x1"
  })

  f = with_roots(roots)
  check("50 close roots", 10s, expected.join(", "), () => listed(f, 7))
}

fn check_far_coefficients() {
  unclear = "{Problem.root_unclear}"
  for precision in [max_position, 1_000_000_000] {
    c = Coefficient.padic(Padic.zero(Prime(7), precision))
    cubic = Polynomial([:int(2), :int(-3), c, :int(1)])
    quartic = Polynomial([:int(4), :int(0), :int(-4), c, :int(1)])
    check("a cubic with a far zero", 1s, unclear, () => listed(cubic, 7))
    check("a quartic with a far zero", 1s, unclear, () => listed(quartic, 7))
  }

  digit = Padic.parse(Prime(7), "...1 * 7^1000000000001")
  f = Polynomial([:int(2), :int(-3), :padic(digit), :int(1)])
  check("a cubic with a far digit", 1s, "...66666666666666666665 x1", () => listed(f, 7))
}

fn check_long_starts() {
  // This is (x^2 - 2)^25.
  var f: List<Int> = [1]
  for _ in 0..25 {
    f = [0, 0] + f
    for at in 0..f.size - 2 { f[at] -= 2 * f[at + 2] }
  }

  start = Padic.from_int(Prime(7), 2, 1_000_000).sqrt()
  wrong = start.add(Padic.parse(Prime(7), "...1 * 7^999999"))
  check("a long start", 5s, "{Problem.root_unclear}", () => doubled(f, start))
  check("a long wrong start", 5s, "{Problem.no_root}", () => doubled(f, wrong))

  f[0] -= 2
  f[2] += 1
  check("a long simple start", 120s, "2000000 ...21216213", () => doubled(f, start))
}

// Lifts to twice the start's precision, and returns the root's precision and its last digits.
fn doubled(f: [Int], start: Padic) -> Text fails Problem {
  root = Polynomial.of_ints(f).lift_root(start, 2 * start.precision)
  "{root.precision} {root.truncate(8)}"
}

fn main() {
  check_roots_of_unity()
  check_close_roots()
  check_far_coefficients()
  check_long_starts()
}
