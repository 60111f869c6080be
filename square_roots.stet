// Square roots, and the test for whether one exists.
part of padic

// What a value's known digits say about the numbers that it stands for: that all of them are
// squares, that none is, or that some are and some aren't.
pub type Squareness = square | not_a_square | undecided

pub fn Padic.squareness(self) -> Squareness {
  claim if not @has_nonzero_digit() { result == :undecided }

  // The only other values that are left open are those like ...1 and ...01 in base 2.
  claim if @has_nonzero_digit() {
    (result == :undecided)
      == (@prime.value() == 2
        and @valuation % 2 == 0
        and @significant_digits() < 3
        and @unit() == 1)
  }

  claim (result == :square)
    == (@has_nonzero_digit() and @valuation % 2 == 0 and @ends_like_square())

  if @looks_zero() { return :undecided }
  proof lowest_digit(self)
  if @valuation % 2 != 0 { return :not_a_square }
  prime = @prime.radix.prime
  if prime != 2 {
    return if word_roots.is_square(word.Divisor(prime), @words[0] % prime) {
      :square
    } else {
      :not_a_square
    }
  }

  // In base 2, the odd squares are the numbers that end in 001.
  proof last_three_bits(self)
  for position in @valuation + 1..@valuation + 3 {
    invariant if position > @valuation + 1 { @unit() % 4 == 1 }
    invariant if position > @valuation + 2 { @unit() % 8 == 1 }

    digit = @digit(position) else return :undecided
    if digit != 0 { return :not_a_square }
  }

  :square
}

// Returns the root whose lowest digit that isn't zero is the smaller, or in base 2 the one whose
// significant digits end in 01. The other root is its `neg`. It has as many significant digits as
// this value, or one fewer in base 2.
pub fn Padic.sqrt(self) -> Padic fails Problem {
  claim (fails :not_a_square) == (@squareness() == :not_a_square)
  claim (fails :too_few_digits) == (@squareness() == :undecided)
  claim succeeds == (@squareness() == :square)
  claim if succeeds {
    result.prime == @prime and 2 * result.valuation == @valuation
  }

  claim if succeeds {
    result.significant_digits() == @significant_digits() - Int(@prime.value() == 2)
  }

  claim if succeeds and is_prime(@prime.value()) and @is_short() {
    congruent(result.unit() * result.unit(), @unit(), @prime.place(@significant_digits()))
  }

  match @squareness() {
    :not_a_square => fail :not_a_square
    :undecided => fail :too_few_digits
    :square => {}
  }

  unit = Padic { prime: @prime, valuation: 0, precision: @significant_digits(), words: @words }
  root = root_of_unit(unit)
  from_unit(@prime, @valuation / 2, root.precision, root.words)
}

// Newton's method, from a root of one word. The precisions are found by halving the final one, so
// no step works out digits that the next won't need.
fn root_of_unit(unit: Padic) -> Padic fails Problem {
  spec is_proved = is_prime(unit.prime.value()) and unit.is_short()
  proved require unit.valuation == 0, unit.precision > 0, unit.ends_like_square()
  claim succeeds and result.prime == unit.prime
  claim succeeds and result.precision == unit.precision - unit.prime.lost_by_halving()
  claim if succeeds and is_proved { result.is_root_of(unit) }

  radix = unit.prime.radix
  lost = unit.prime.lost_by_halving()
  proof lowest_word_is_square(unit)
  var precisions = List<Position>(), precision = unit.precision - lost
  while precision > radix.digits_per_word - lost {
    decreases precision
    invariant are_halved(precisions, precision, unit.precision - lost, lost)

    precisions.push(precision)
    precision = (precision + lost).ceil_div(2)
  }

  first_word = word_roots.root_of_word(radix, unit.words[0])
  var root = from_words(unit.prime, [first_word], 0, precision)
  proof if is_proved { first_word_is_root(unit, first_word, root) }
  for at, next in reverse precisions {
    invariant root.prime == unit.prime and root.precision == (precisions.get(at) else precision)

    root = improved_root(unit, root, next)
  }

  root
}

// Each step divides by 2, which in base 2 costs a digit.
fn Prime.lost_by_halving(self) -> Int { Int(@value() == 2) }

fn improved_root(unit: Padic, root: Padic, precision: Position) -> Padic fails Problem {
  spec working = precision + unit.prime.lost_by_halving()
  require root.valuation == 0
  proved require unit.valuation == 0, root.prime == unit.prime, 1 <= root.precision <= precision
  proved require working <= unit.precision, working <= 2 * root.precision
  claim succeeds and result.prime == unit.prime and result.precision == precision
  claim if succeeds and unit.is_short() and root.is_root_of(unit) { result.is_root_of(unit) }

  guess = root.with_precision(precision + unit.prime.lost_by_halving())
  square = guess.mul(guess)
  error = unit.sub(square)
  slope = guess.add(guess)
  proof valuations_in_step(unit, guess, square, error, slope)
  prove not slope.looks_zero()
  correction = error.div(slope)
  better = guess.add(correction)
  proof if unit.is_short() and root.is_root_of(unit) {
    error_is_small(unit, root, guess, square, error)
    correction_fits(guess, error, slope, correction)
    corrected_is_root(unit, guess, error, correction, better)
  }

  better
}
