// A short tour of the package, in base 7.
import padic { Padic, Polynomial, Prime }

fn fraction_of(x: Padic) -> Text {
  if x.to_fraction(limit: 1000) is some(fraction) { "{fraction}" } else { "no small fraction" }
}

fn show_arithmetic(seven: Prime) {
  third = Padic.from_fraction(seven, 1, 3, precision: 12)
  sum = third.add(Padic.from_fraction(seven, 2, 7, precision: 12))
  Console.print("1/3 = {third}")
  Console.print("1/3 + 2/7 = {sum}, which matches {fraction_of(sum)}")

  // These two agree in nine digits, so only three of their difference's are significant.
  close = third.add(Padic.from_int(seven, 7.pow(9), precision: 12))
  gap = close.sub(third)
  Console.print("a difference of close values = {gap}")
  Console.print("1/3 divided by that = {third.div(gap)}")

  _ = third.div(third.sub(third)) catch problem {
    Console.print("1/3 divided by (1/3 - 1/3): {problem}")
  }
}

fn show_square_roots(seven: Prime) {
  for n in [2, 3, 0] {
    root = Padic.from_int(seven, n, precision: 12).sqrt() catch problem {
      Console.print("sqrt({n}): {problem}")
      continue
    }

    Console.print("sqrt({n}) = {root}, which matches {fraction_of(root)}")
  }
}

// Tries each last digit as the start of a root.
fn show_cube_roots_of_one(seven: Prime) {
  polynomial = Polynomial.of_ints([-1, 0, 0, 1])
  for digit in 0..seven.value() {
    start = Padic.from_int(seven, digit, precision: 1)
    root = polynomial.lift_root(start, precision: 30) catch :no_root { continue }
    Console.print("x^3 = 1 at {root}")
  }
}

// Puts a root back in, and then a guess that has only its last two digits right.
fn show_values(seven: Prime) {
  polynomial = Polynomial.of_ints([-1, 0, 0, 1])
  root = polynomial.lift_root(Padic.parse(seven, "...2"), precision: 6)
  for x in [root, Padic.parse(seven, "...203542")] {
    Console.print("      x = {x}")
    Console.print("x^3 - 1 = {polynomial.value_at(x)}")
  }
}

// Both guesses give zeros, though no root ends in the first one's digits.
fn check_guesses() {
  Console.print("Zeros don't prove a guess's digits, so lift it to find out. In base 2:")
  polynomial = Polynomial.of_ints([-17, 0, 1])
  for digits in ["...01101001", "...11101001"] {
    guess = Padic.parse(Prime(2), digits)
    Console.print("x^2 - 17 = {polynomial.value_at(guess)} at {guess}")
    verdict = ("{polynomial.lift_root(guess, guess.precision)}") catch problem { "{problem}" }
    Console.print("lifting that: {verdict}")
  }
}

// This is (x - 1)^2 (x^2 - 2) (7x - 1). Trying each last digit would only find two of its roots.
fn show_all_roots(seven: Prime) {
  for root in Polynomial.of_ints([2, -18, 29, -5, -15, 7]).roots(seven, precision: 12) {
    Console.print(
      "(x - 1)^2 (x^2 - 2) (7x - 1) = 0 at {root.value}, multiplicity {root.multiplicity}"
    )
  }
}

fn main() {
  seven = Prime(7)
  show_arithmetic(seven)
  show_square_roots(seven)
  show_cube_roots_of_one(seven)
  show_values(seven)
  check_guesses()
  show_all_roots(seven)
}
