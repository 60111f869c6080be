// The lemmas behind the claims of square_roots.stet.
part of padic

// In base 2, a root's digits settle one more of its square's.
spec fn Padic.is_root_of(self, unit: Padic) -> Bool {
  @valuation == 0
    and congruent(
      @unit() * @unit(),
      unit.unit(),
      @prime.place(@precision + @prime.lost_by_halving()),
    )
}

// The precisions start at `first`, and each is about twice the next, down to `last`.
spec fn are_halved(precisions: [Position], last: Int, first: Int, lost: Int) -> Bool {
  (precisions.get(0) else last) == first and 1 <= last <= first and every at in 0..precisions.size {
    1 <= precisions[at] <= first
      and (precisions.get(at + 1) else last) == (precisions[at] + lost + 1) / 2
  }
}

proof fn lowest_word_is_square(unit: Padic) {
  spec radix = unit.prime.radix

  require unit.valuation < unit.precision, unit.ends_like_square()

  claim if is_prime(radix.prime) { word_roots.is_square_word(radix, unit.words[0]) }
  claim radix.digits_per_word > 2 * unit.prime.lost_by_halving()

  lowest_digit(unit)
  if radix.prime == 2 {
    numbers.fewer_digits(unit.unit(), unit.words[0], 2, radix.digits_per_word, 3)
  }
}

// A value that has the digits of an integer is a root, if that integer is one.
proof fn is_root_if_integer_is(unit: Padic, n: Int, root: Padic) {
  spec digits = root.precision + root.prime.lost_by_halving()

  require root.prime == unit.prime, root.precision >= 1, unit.valuation < unit.precision
  require root.stands_for(n, 0), congruent(n * n, unit.unit(), unit.prime.place(digits))

  claim root.is_root_of(unit)

  p = unit.prime.value()
  lowest_digit(unit)
  numbers.both_or_neither_divisible(n * n, unit.unit(), p, digits)
  if n % p == 0 { numbers.exact_division(n * n, p, n / p * n) }
  same_valuation(root, n, 0, 0)
  numbers.powers_gain_digits(root.unit(), n, p, root.precision, 2)
  prove n.power(2) == n * n and root.unit().power(2) == root.unit() * root.unit()
  transitive(root.unit() * root.unit(), n * n, unit.unit(), p.power(digits))
}

proof fn first_word_is_root(unit: Padic, first_word: u64, root: Padic) {
  spec radix = unit.prime.radix
  spec digits = root.precision + root.prime.lost_by_halving()

  require root.prime == unit.prime, root.precision >= 1, unit.valuation < unit.precision
  require root.stands_for(first_word, 0), digits <= radix.digits_per_word
  require congruent(first_word * first_word, unit.words[0], radix.base.value)

  claim root.is_root_of(unit)

  lowest_digit(unit)
  numbers.fewer_digits(
    first_word * first_word,
    unit.unit(),
    radix.prime,
    radix.digits_per_word,
    digits,
  )
  is_root_if_integer_is(unit, first_word, root)
}

proof fn valuations_in_step(unit: Padic, guess: Padic, square: Padic, error: Padic, slope: Padic) {
  spec lost = unit.prime.lost_by_halving()

  require guess.prime == unit.prime,
    square.prime == unit.prime,
    error.prime == unit.prime,
    slope.prime == unit.prime
  require unit.valuation < unit.precision,
    guess.valuation < guess.precision,
    square.valuation < square.precision
  require error.precision > lost, error.stands_for(unit.unit() - square.unit(), 0)
  require slope.precision > lost, slope.stands_for(2 * guess.unit(), 0)

  claim slope.valuation == lost and error.valuation >= lost

  p = unit.prime.value()
  lowest_digit(guess)
  if p == 2 {
    lowest_digit(unit)
    lowest_digit(square)
    same_valuation(slope, guess.unit(), 1, 0)
    least_valuation(error, unit.unit() - square.unit(), 1)
  } else {
    if 2 * guess.unit() % p == 0 {
      numbers.exact_division(guess.unit(), p, guess.unit() - 2 * guess.unit() / p * (p / 2))
    }

    same_valuation(slope, 2 * guess.unit(), 0, 0)
  }
}

proof fn least_valuation(x: Padic, n: Int, zeros: Int) {
  require x.stands_for(n, 0), congruent(n, 0, x.prime.place(zeros)), 0 <= zeros <= x.precision
  claim x.valuation >= zeros

  if x.valuation < zeros {
    (p, rest) = (x.prime.value(), zeros - x.valuation - 1)
    numbers.fewer_digits(x.known_from(0), n, p, x.precision, zeros)
    transitive(x.known_from(0), n, 0, p.power(zeros))
    multiple = numbers.multiples_between(x.known_from(0), 0, p.power(zeros)) * p.power(rest)
    power_of_sum(p, rest + 1, x.valuation)
    scaling_keeps_order(x.unit(), multiple * p, p.power(x.valuation))
    numbers.exact_division(x.unit(), p, multiple)
    lowest_digit(x)
  }
}

proof fn error_is_small(unit: Padic, root: Padic, guess: Padic, square: Padic, error: Padic) {
  spec modulus = unit.prime.place(error.precision)
  spec right = root.precision + root.prime.lost_by_halving()
  spec exact = unit.unit() - guess.unit() * guess.unit()

  require root.prime == unit.prime,
    error.prime == unit.prime,
    root.is_root_of(unit),
    0 <= right <= error.precision
  require congruent(guess.unit(), root.unit(), modulus)
  require congruent(square.unit(), guess.unit() * guess.unit(), modulus)
  require error.stands_for(unit.unit() - square.unit(), 0)

  claim error.stands_for(exact, 0) and error.valuation >= right

  (p, g) = (unit.prime.value(), guess.unit())
  transitive(error.known_from(0), unit.unit() - square.unit(), exact, modulus)
  numbers.fewer_digits(g, root.unit(), p, error.precision, right)
  numbers.products_agree(g, root.unit(), g, root.unit(), p.power(right))
  numbers.sums_agree(unit.unit(), unit.unit(), g * g, unit.unit(), p.power(right))
  least_valuation(error, exact, right)
}

proof fn correction_fits(guess: Padic, error: Padic, slope: Padic, correction: Padic) {
  spec prime = error.prime

  require slope.prime == prime, correction.prime == prime, slope.precision == error.precision
  require slope.stands_for(2 * guess.unit(), 0),
    correction.valuation >= 0,
    correction.valuation == error.valuation - slope.valuation
  require congruent(
    correction.unit() * slope.unit(),
    error.unit(),
    prime.place(error.significant_digits()),
  )

  claim congruent(
    correction.known_from(0) * (2 * guess.unit()),
    error.known_from(0),
    prime.place(error.precision),
  )

  (p, digits, modulus) = (prime.value(), error.significant_digits(), prime.place(error.precision))
  multiple =
    numbers.multiples_between(correction.unit() * slope.unit(), error.unit(), p.power(digits))
  power_of_sum(p, correction.valuation, slope.valuation)
  power_of_sum(p, digits, error.valuation)
  multiply_both_sides(
    correction.unit() * slope.unit(),
    error.unit() + multiple * p.power(digits),
    p.power(error.valuation),
  )
  numbers.by_multiple(
    correction.known_from(0) * slope.known_from(0),
    error.known_from(0),
    modulus,
    multiple,
  )
  numbers.same_quotient(
    correction.known_from(0),
    error.known_from(0),
    slope.known_from(0),
    error.known_from(0),
    2 * guess.unit(),
    modulus,
  )
}

// (g + c)^2 is g^2 + 2gc + c^2, where 2gc is the error and c^2 is beyond the precision.
proof fn corrected_is_root(
  unit: Padic,
  guess: Padic,
  error: Padic,
  correction: Padic,
  better: Padic,
) {
  spec modulus = unit.prime.place(error.precision)
  spec g = guess.unit()
  spec c = correction.known_from(0)

  require error.prime == unit.prime, correction.prime == unit.prime, better.prime == unit.prime
  require unit.valuation < unit.precision, better.precision >= 1, better.stands_for(g + c, 0)
  require error.precision == better.precision + unit.prime.lost_by_halving()
  require 2 * correction.valuation >= error.precision, error.stands_for(unit.unit() - g * g, 0)
  require congruent(c * (2 * g), error.known_from(0), modulus)

  claim better.is_root_of(unit)

  power_of_sum(unit.prime.value(), correction.valuation, correction.valuation)
  low_digits_are_zero(
    unit.prime.radix,
    correction.unit() * correction.unit(),
    2 * correction.valuation,
    error.precision,
  )
  transitive(c * (2 * g), error.known_from(0), unit.unit() - g * g, modulus)
  multiple = numbers.multiples_between(c * (2 * g), unit.unit() - g * g, modulus)
    - numbers.multiples_between(0, c * c, modulus)
  numbers.by_multiple((g + c) * (g + c), unit.unit(), modulus, multiple)
  is_root_if_integer_is(unit, g + c, better)
}
