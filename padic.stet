// p-adic numbers, which track how many of their digits are known.
//
// The digit at position n is worth p^n. A value knows every digit below its `precision`, and
// stands for all the numbers that end in those digits. An operation returns the digits that its
// answer has whichever of those numbers were meant.

pub module

part digit_strings
part evaluation
part fractions
part laws
part lifting
part meaning
part polynomials
part proofs/padic
part proofs/square_roots
part repeats
part roots
part search
part square_roots
part terms

import big { Integer, Nat }
import ./core/factors
import ./core/integers
import ./core/numbers { congruent, transitive, unit_of, valuation_of }
import ./core/primes { is_prime }
import ./core/products
import ./core/radix { Radix, low_digits_are_zero, place_of_word, words_cover_digits }
import ./core/residues
import ./core/values
import ./core/word
import ./core/word_roots

// Positions stop here so that a sum of a few of them fits in an Int.
pub const max_position = 1 << 60

pub type Position = Int where -max_position <= it <= max_position

// No list has more items than this, and that many digits would fill at least 35 terabytes.
pub const max_digits = 1 << 48

pub type Problem =
  | not_prime(Int)
  | zero_divisor    // Every known digit of a divisor is zero.
  | not_a_square    // The known digits prove that there's no square root.
  | too_few_digits  // The known digits don't settle whether there's a square root.
  | no_root         // The known digits prove that no root of the polynomial ends in them.
  | root_unclear    // The known digits don't single out one simple root, or settle a list of roots.
  | out_of_range    // A result's digits would lie beyond max_position, or be over max_digits.
  | malformed       // A text isn't a string of digits in this base.

pub Problem is Shown {
  fn text(self) -> Text {
    match self {
      :not_prime(n) => "{n} isn't a prime"
      :zero_divisor => "the divisor's known digits are all zero"
      :not_a_square => "no number that ends in these digits is a square"
      :too_few_digits => "too few digits are known to tell whether this is a square"
      :no_root => "no root of the polynomial ends in these digits"
      :root_unclear => "the known digits don't single out one simple root"
      :out_of_range => "the result needs over 2^48 digits, or is over 2^60 places from the point"
      :malformed => "expected digits in the prime's base, written like ...1011.01"
    }
  }
}

// The base that a value is written in. The two sides of an operation have to share theirs.
pub type Prime { radix: Radix }
  claim @radix.prime == 2 or @radix.prime % 2 == 1

pub Prime is Equal

pub fn Prime.new(n: Int) -> Prime fails Problem {
  claim if succeeds { result.value() == n }

  if n < 2 or not word.is_prime(u64(n)) { fail :not_prime(n) }
  Prime { radix: Radix(u64(n)) }
}

pub fn Prime.value(self) -> Int { Int(@radix.prime) }

// Two values are `==` if they have the same precision and the same digits.
pub type Padic {
  pub readonly prime: Prime,

  // The position of the lowest digit that isn't zero. If every known digit is zero, this is the
  // precision, and the true valuation may be anything from there up.
  pub readonly valuation: Position,

  // The position of the lowest digit that isn't known.
  pub readonly precision: Position,

  // The digits from the valuation up to the precision, with zeros above them in the top word.
  words: List<u64>,
}
  where valuation <= precision,
    precision - valuation <= 1 << 56,
    precision - valuation <= words.size * prime.radix.digits_per_word,
    valuation == precision or (words.size > 0 and words[0] % prime.radix.prime != 0)
  // So each value has only one spelling, which `==` relies on.
  claim @prime.radix.spells(@words, @prime.radix.value(@words), @precision - @valuation)

pub Padic is Equal

// Returns the value whose digits are all zero below `precision`.
pub fn Padic.zero(prime: Prime, precision: Position) -> Padic {
  claim result.valuation == precision and result.precision == precision
  claim result.prime == prime and result.unit() == 0

  Padic { prime, valuation: precision, precision, words: [] }
}

// Returns the digits of `n` below `precision`.
pub fn Padic.from_int(prime: Prime, n: Int, precision: Position) -> Padic fails Problem {
  claim if succeeds { result.precision == precision and result.prime == prime }
  claim if succeeds {
    result.stands_for(n * prime.place(-precision), min(precision, 0))
  }

  claim if precision > max_digits and n != 0 { fails :out_of_range } else { succeeds }

  Padic.from_integer(prime, Integer.from_int(n), precision)
}

pub fn Padic.from_integer(prime: Prime, n: Integer, precision: Position) -> Padic fails Problem {
  claim if succeeds { result.precision == precision and result.prime == prime }
  claim if succeeds {
    result.stands_for(n.value() * prime.place(-precision), min(precision, 0))
  }

  claim if precision > max_digits and n.value() != 0 { fails :out_of_range } else { succeeds }

  if precision <= 0 or n.is_zero() { return Padic.zero(prime, precision) }
  if precision > max_digits { fail :out_of_range }
  radix = prime.radix
  var words = integers.to_words(n.magnitude, radix.base.value)
  spec modulus = prime.place(precision)
  if n.negative {
    radix.resize(edit words, precision)
    spec magnitude = radix.value(words)
    radix.negate(edit words)
    proof {
      words_cover_digits(radix, radix.value(words), -magnitude, words.size, precision)
    }
  }

  spec spelled = radix.value(words)
  value = from_words(prime, words, 0, precision)
  proof transitive(value.known_from(0), spelled, n.value(), modulus)
  value
}

// Returns the digits of numerator / denominator below `precision`.
pub fn Padic.from_fraction(
  prime: Prime,
  numerator: Int,
  denominator: Int,
  precision: Position,
) -> Padic fails Problem {
  claim (fails :zero_divisor) == (denominator == 0)
  claim if denominator != 0 and precision <= max_digits - 64 { succeeds }
  claim if succeeds { result.precision == precision and result.prime == prime }
  claim if succeeds { result.matches(numerator, denominator) }

  proof int_is_small(prime, denominator)
  Padic.from_big_fraction(
    prime,
    Integer.from_int(numerator),
    Integer.from_int(denominator),
    precision,
  )
}

pub fn Padic.from_big_fraction(
  prime: Prime,
  numerator: Integer,
  denominator: Integer,
  precision: Position,
) -> Padic fails Problem {
  spec p = prime.value()
  claim (fails :zero_divisor) == (denominator.value() == 0)
  claim if denominator.value() != 0
      and precision + valuation_of(denominator.value(), p) <= max_digits {
    succeeds
  }

  claim if succeeds { result.precision == precision and result.prime == prime }
  claim if succeeds and (result.is_short() or prime.is_small(denominator.value())) {
    result.matches(numerator.value(), denominator.value())
  }

  if denominator.is_zero() { fail :zero_divisor }
  if numerator.is_zero() { return Padic.zero(prime, precision) }
  top = whole_magnitude(prime, numerator)
  bottom = whole_magnitude(prime, denominator)
  digits = precision - (top.valuation - bottom.valuation)
  if digits <= 0 { return Padic.zero(prime, precision) }
  if digits > max_digits { fail :out_of_range }
  dividend = top.with_precision(top.valuation + digits)
  divisor = bottom.with_precision(bottom.valuation + digits)
  quotient = dividend.div(divisor)
  spec is_proved = quotient.is_short() or prime.is_small(denominator.value())
  proof if is_proved {
    numbers.same_remainder(divisor.unit(), bottom.unit(), prime.place(digits))
    prove divisor.unit() <= denominator.value().abs()
    prove quotient.is_short() or prime.is_small(divisor.unit())
    numbers.same_quotient(
      quotient.unit(),
      dividend.unit(),
      divisor.unit(),
      top.unit(),
      bottom.unit(),
      prime.place(digits),
    )
    numbers.sums_agree(0, 0, quotient.unit() * bottom.unit(), top.unit(), prime.place(digits))
  }

  if numerator.negative == denominator.negative { return quotient }
  negative = quotient.neg()
  proof if is_proved {
    negative_quotient(quotient, negative, top.unit(), bottom.unit())
  }

  negative
}

// Returns all the digits of an integer without its sign, so any above them really are zeros.
fn whole_magnitude(prime: Prime, n: Integer) -> Padic {
  proved require n.value() != 0
  claim result.prime == prime and result.valuation < result.precision
  claim result.valuation == valuation_of(n.value(), prime.value())
  claim unit_of(n.value(), prime.value()) == if n.negative { -result.unit() } else { result.unit() }
  claim result.unit() <= n.value().abs()

  words = integers.to_words(n.magnitude, prime.radix.base.value)
  precision = words.size * prime.radix.digits_per_word
  proof values.bounded(words, prime.radix.base.value, words.size)
  proof place_of_word(prime.radix, words.size)
  whole = from_words(prime, words, 0, precision)
  proof has_every_digit(whole, n.value())
  whole
}

// Makes a value from digits that start at position `lowest`, and may begin with zeros.
fn from_words(prime: Prime, take words: List<u64>, lowest: Position, precision: Position) -> Padic {
  require lowest <= precision
  proved require prime.radix.holds(words)
  claim result.precision == precision and result.prime == prime
  claim result.stands_for(prime.radix.value(old words), lowest)

  radix = prime.radix
  radix.resize(edit words, precision - lowest)
  zeros = radix.lowest_nonzero(words) else return Padic.zero(prime, precision)
  if zeros > 0 { radix.drop_zeros(edit words, zeros, precision - lowest) }

  Padic { prime, valuation: lowest + zeros, precision, words }
}

// Returns how many digits are known, counting from the lowest that isn't zero.
pub fn Padic.significant_digits(self) -> Size { @precision - @valuation }

// Whether every known digit is zero. The number itself needn't be.
pub fn Padic.looks_zero(self) -> Bool {
  claim result == not @has_nonzero_digit()

  prove if @valuation < @precision { @digit(@valuation) != 0 }
  @valuation == @precision
}

pub spec fn Padic.has_nonzero_digit(self) -> Bool {
  any position: Position { @digit(position) is some(digit) and digit != 0 }
}

// Returns the digit that's worth p^position, or none if it isn't known.
pub fn Padic.digit(self, position: Int) -> Int? {
  claim (result is none) == (position >= @precision)

  claim if result is some(digit) {
    digit
      == if position < @valuation {
        0
      } else {
        numbers.digit_of(@unit(), @prime.value(), position - @valuation)
      }
  }

  if position >= @precision { return none }
  if position < @valuation { return 0 }
  Int(@prime.radix.digit(@words, position - @valuation))
}

// Forgets the digits from `precision` up.
pub fn Padic.truncate(self, precision: Position) -> Padic {
  spec lowest = min(@valuation, precision)
  claim result.precision == min(precision, @precision) and result.prime == @prime
  claim result.stands_for(@known_from(lowest), lowest)

  @with_precision(min(precision, @precision))
}

// Forgets digits, or makes up zeros for those that aren't known. So a caller that raises the
// precision has to have its own reason to trust what it returns.
fn Padic.with_precision(self, precision: Position) -> Padic {
  spec lowest = min(@valuation, precision)
  claim result.precision == precision and result.prime == @prime
  claim result.valuation == if @looks_zero() { precision } else { lowest }
  claim result.stands_for(@known_from(lowest), lowest)

  proof low_digits_are_zero(@prime.radix, @unit(), @valuation - lowest, 0)
  if precision <= @valuation or @looks_zero() { return Padic.zero(@prime, precision) }
  words = @prime.radix.resized(@words, precision - @valuation)
  Padic { prime: @prime, valuation: @valuation, precision, words }
}

// Multiplies by the power of p that gives this valuation.
fn Padic.moved_to(take self, valuation: Position) -> Padic {
  precision = valuation + @significant_digits()
  Padic { ..self, valuation, precision }
}

fn Padic.moved_left(take self, places: Int) -> Padic {
  if places == 0 { return self }
  valuation = @valuation + places
  @moved_to(valuation)
}

// Whether the two have the same digits wherever both are known.
pub fn Padic.agrees_with(self, other: Padic) -> Bool {
  spec lowest = min(@valuation, other.valuation)
  spec modulus = @prime.place(min(@precision, other.precision) - lowest)
  require @prime == other.prime
  claim result == congruent(@known_from(lowest) - other.known_from(lowest), 0, modulus)

  gap = @sub(other)
  proof stands_for_zeros(gap, @known_from(lowest) - other.known_from(lowest), lowest)
  gap.looks_zero()
}

pub fn Padic.neg(self) -> Padic {
  claim result.precision == @precision and result.prime == @prime
  claim result.stands_for(-@unit(), @valuation) and result.valuation == @valuation

  var words = copy @words
  @prime.radix.negate(edit words)
  spec (spelled, digits) = (@prime.radix.value(words), @significant_digits())
  negative = from_words(@prime, words, @valuation, @precision)
  proof words_cover_digits(@prime.radix, spelled, -@unit(), @words.size, digits)
  proof transitive(negative.known_from(@valuation), spelled, -@unit(), @prime.place(digits))
  proof if digits > 0 {
    lowest_digit(self)
    same_valuation(negative, -@unit(), 0, @valuation)
  }

  negative
}

// A sum or a difference is known as far as both sides are. If its low digits cancel, it's left
// with fewer significant digits than either.
pub fn Padic.add(self, other: Padic) -> Padic {
  spec lowest = min(@valuation, other.valuation)
  require @prime == other.prime
  claim result.precision == min(@precision, other.precision) and result.prime == @prime
  claim result.stands_for(@known_from(lowest) + other.known_from(lowest), lowest)

  @combine(other, :plus)
}

pub fn Padic.sub(self, other: Padic) -> Padic {
  spec lowest = min(@valuation, other.valuation)
  require @prime == other.prime
  claim result.precision == min(@precision, other.precision) and result.prime == @prime
  claim result.stands_for(@known_from(lowest) - other.known_from(lowest), lowest)

  @combine(other, :minus)
}

table Sign | factor: Int {
  plus     | 1
  minus    | -1
}

// Lines up the digits that both sides know, and adds or subtracts them.
inline fn Padic.combine(self, other: Padic, sign: Sign) -> Padic {
  spec start = min(@valuation, other.valuation)
  spec exact = @known_from(start) + sign.factor * other.known_from(start)
  proved require @prime == other.prime
  claim result.precision == min(@precision, other.precision) and result.prime == @prime
  claim result.stands_for(exact, start)

  radix = @prime.radix
  lowest = min(@valuation, other.valuation)
  precision = min(@precision, other.precision)
  var words = @digits_between(lowest, precision)
  spec (left, modulus) = (radix.value(words), radix.place(precision - lowest))
  spec var right = other.unit()
  if other.valuation == lowest {
    sign.apply(radix, edit words, other.words)
  } else {
    shifted = other.digits_between(lowest, precision)
    spec right = radix.value(shifted)
    sign.apply(radix, edit words, shifted)
  }

  spec spelled = radix.value(words)
  proof {
    words_cover_digits(radix, spelled, left + sign.factor * right, words.size, precision - lowest)
    numbers.sums_agree(left, @known_from(lowest), right, other.known_from(lowest), modulus)
    transitive(spelled, left + sign.factor * right, exact, modulus)
  }

  total = from_words(@prime, words, lowest, precision)
  proof transitive(total.known_from(lowest), spelled, exact, modulus)
  total
}

inline fn Sign.apply(self, radix: Radix, edit words: [u64], others: [u64]) {
  match self {
    :plus => radix.add(edit words, others)
    :minus => radix.subtract(edit words, others)
  }
}

fn Padic.digits_between(self, lowest: Position, precision: Position) -> List<u64> {
  @prime.radix.shifted_left(@words, @valuation - lowest, precision - lowest)
}

// No product or quotient of two such values is out of range.
pub spec fn Padic.is_near_point(self) -> Bool { -(1 << 58) <= @valuation and @precision <= 1 << 58 }

// A product or a quotient has as many significant digits as the side with fewer.
pub fn Padic.mul(self, other: Padic) -> Padic fails Problem {
  require @prime == other.prime

  claim if succeeds {
    result.significant_digits() == min(@significant_digits(), other.significant_digits())
  }

  // Each side's first unknown digit is moved by the other side's valuation.
  claim if succeeds {
    result.precision == min(@precision + other.valuation, other.precision + @valuation)
  }

  claim succeeds or fails :out_of_range
  claim if @is_near_point() and other.is_near_point() { succeeds }

  claim if succeeds {
    result.valuation == @valuation + other.valuation and result.prime == @prime
  }

  claim if succeeds and result.is_short() {
    congruent(result.unit(), @unit() * other.unit(), @prime.place(result.significant_digits()))
  }

  digits = min(@significant_digits(), other.significant_digits())
  valuation = checked_valuation(@valuation + other.valuation, digits)
  words = products.multiply(@prime.radix, @words, other.words, @prime.radix.words_for(digits))
  spec uncut = words
  product = from_unit(@prime, valuation, digits, words)
  proof cut_keeps_quotient(product, uncut, @unit() * other.unit(), 1)
  product
}

// A divisor whose known digits are all zero is refused, since it might be zero, and the quotient
// could be as large as you like if it isn't.
pub fn Padic.div(self, divisor: Padic) -> Padic fails Problem {
  require @prime == divisor.prime
  claim (fails :zero_divisor) == not divisor.has_nonzero_digit()
  claim succeeds or fails :zero_divisor or fails :out_of_range
  claim if @is_near_point() and divisor.is_near_point() { succeeds == divisor.has_nonzero_digit() }

  claim if succeeds {
    result.significant_digits() == min(@significant_digits(), divisor.significant_digits())
  }

  // An error e in a moves a / b by e / b, and one in b moves it by about e * a / b^2.
  claim if succeeds {
    result.precision
      == min(@precision - divisor.valuation, divisor.precision + @valuation - 2 * divisor.valuation)
  }

  claim if succeeds {
    result.valuation == @valuation - divisor.valuation and result.prime == @prime
  }

  claim if succeeds and (result.is_short() or @prime.is_small(divisor.unit())) {
    congruent(result.unit() * divisor.unit(), @unit(), @prime.place(result.significant_digits()))
  }

  if divisor.looks_zero() { fail :zero_divisor }
  digits = min(@significant_digits(), divisor.significant_digits())
  valuation = checked_valuation(@valuation - divisor.valuation, digits)
  if digits == 0 { return Padic.zero(@prime, valuation) }
  words = products.divide(@prime.radix, @words, divisor.words, @prime.radix.words_for(digits))
  spec uncut = words
  quotient = from_unit(@prime, valuation, digits, words)
  proof cut_keeps_quotient(quotient, uncut, @unit(), divisor.unit())
  quotient
}

// A power can have more digits than repeated multiplication gives, since its factors all share the
// same unknown digits. The power 0 is 1, to as many significant digits as this value, or one.
pub fn Padic.pow(self, exponent: Int) -> Padic fails Problem {
  claim (fails :zero_divisor) == (exponent < 0 and not @has_nonzero_digit())
  claim if exponent != 0 and (@valuation * exponent).abs() <= 1 << 59 {
    succeeds or fails :zero_divisor
  }

  claim if exponent == 0 and @significant_digits() <= max_digits { succeeds }
  claim if succeeds { result.prime == @prime }
  claim if succeeds and exponent == 0 {
    result.stands_for(1, 0) and result.precision == max(@significant_digits(), 1)
  }

  claim if succeeds and exponent != 0 {
    result.valuation == @valuation * exponent
      and result.significant_digits() == @digits_when_raised(exponent.abs())
  }

  claim if succeeds and exponent != 0 and result.is_short() {
    result.has_unit_power(@unit(), exponent)
  }

  if exponent == 0 {
    return Padic.from_int(@prime, 1, max(@significant_digits(), 1))
  }

  if exponent < 0 and @looks_zero() { fail :zero_divisor }
  radix = @prime.radix
  times = u64(i128(exponent).abs())
  digits = @digits_of_power(times)
  valuation = checked_valuation(@valuation.checked_mul(exponent) else fail :out_of_range, digits)
  if digits == 0 { return Padic.zero(@prime, valuation) }
  size = radix.words_for(digits)
  spec exact = @unit().power(times)
  words = products.raise(radix, @words, times, size)
  if exponent > 0 {
    spec uncut = words
    power = from_unit(@prime, valuation, digits, words)
    proof cut_keeps_quotient(power, uncut, exact, 1)
    return power
  }

  inverse = products.divide(radix, [1], words, size)
  proof if size <= products.max_proved_words {
    numbers.same_quotient(
      radix.value(inverse),
      1,
      radix.value(words),
      1,
      exact,
      radix.word_place(size),
    )
  }

  spec uncut = inverse
  power = from_unit(@prime, valuation, digits, inverse)
  proof cut_keeps_quotient(power, uncut, 1, exact)
  power
}

// Each factor of p in the exponent pushes the unknown digits one place to the left. In base 2, a
// single digit gains one more, since every odd square ends in 001.
fn Padic.digits_of_power(self, times: u64) -> Size {
  require times != 0
  claim result == @digits_when_raised(times)

  digits = @significant_digits()
  if digits == 0 { return 0 }
  gained = @prime.radix.zeros_in(times)
  digits + gained + Int(@prime.value() == 2 and digits == 1 and gained > 0)
}

// Fails unless all of a result's digits are in range, so that none is worked out in vain.
fn checked_valuation(valuation: Int, digits: Size) -> Position fails Problem {
  if valuation < -max_position or valuation > max_position - digits { fail :out_of_range }
  valuation
}

// Makes a value whose lowest digit isn't zero, unless it has no digits.
fn from_unit(prime: Prime, valuation: Position, digits: Size, take words: List<u64>) -> Padic {
  proved require prime.radix.holds(words)
  claim result.prime == prime
    and result.valuation == valuation
    and result.precision == valuation + digits
  claim congruent(result.unit(), prime.radix.value(old words), prime.place(digits))

  prime.radix.resize(edit words, digits)
  Padic { prime, valuation, precision: valuation + digits, words }
}
