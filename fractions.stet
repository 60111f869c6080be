// Finds the small fraction that a value's digits belong to.
part of padic

// A fraction in its lowest terms, whose denominator is positive.
pub type Fraction { pub readonly numerator: Integer, pub readonly denominator: Integer }

pub Fraction is Equal

pub spec fn Fraction.is_within(self, limit: Int) -> Bool {
  @numerator.value().abs() <= limit and 1 <= @denominator.value() <= limit
}

pub Fraction is Shown {
  fn text(self) -> Text {
    if @denominator.to_int() == 1 { "{@numerator}" } else { "{@numerator}/{@denominator}" }
  }
}

// Returns the small fraction that has every one of the known digits, if there is one.
//
// Endless fractions match any digits, so two things make one small. Its numerator and denominator
// are at most `limit` in size. And apart from their factors of p, they're below sqrt(p^n / 2) for a
// value of n significant digits, which no two matching fractions can be.
pub fn Padic.to_fraction(self, limit: Int = Int.max_value()) -> Fraction? {
  require limit >= 1
  claim if result is some(found) {
    found.is_within(limit) and @matches(found.numerator.value(), found.denominator.value())
  }

  fraction = @to_big_fraction(Nat.from_u64(u64(limit)))
  proof if fraction is some(found) { int_is_small(@prime, found.denominator.value()) }
  fraction
}

// The time grows with the square of the limit's length, or of the value's if that's shorter.
pub fn Padic.to_big_fraction(self, limit: Nat) -> Fraction? {
  require not limit.is_zero()
  claim if result is some(found) { found.is_within(limit.value()) }
  claim if result is some(found) and (@is_short() or @prime.is_small(found.denominator.value())) {
    @matches(found.numerator.value(), found.denominator.value())
  }

  if @looks_zero() {
    return Fraction { numerator: Integer.from_int(0), denominator: Integer.from_int(1) }
  }

  // The power of p alone would be over the limit, and might not fit in memory.
  if @valuation.abs() >= limit.bit_length() { return none }

  var (top, bottom) = try @reconstruct(limit)
  scale = Integer.from_int(@prime.value()).pow(@valuation.abs())
  if @valuation >= 0 { top = top.mul(scale) } else { bottom = bottom.mul(scale) }
  if top.magnitude.compare(limit) > 0 or bottom.magnitude.compare(limit) > 0 { return none }

  // The candidate came from the lowest digits alone, so it's compared with all of them.
  expansion = Padic.from_big_fraction(@prime, top, bottom, @precision) catch _ {
    panic("a fraction with this value's valuation can be expanded as far as the value")
  }

  if expansion == self { Fraction { numerator: top, denominator: bottom } } else { none }
}

// Returns the only small fraction that the significant digits could be, by Wang's method. It runs
// Euclid's algorithm on a power of p and the digits below it, and stops halfway.
fn Padic.reconstruct(self, limit: Nat) -> (Integer, Integer)? {
  radix = @prime.radix

  // With this many digits, the modulus is above 2 * limit^2, so more wouldn't change the answer.
  enough = (2 * limit.bit_length() + 1).ceil_div(radix.prime.bit_width() - 1)
  digits = min(@significant_digits(), enough)
  modulus = Nat.from_u64(radix.prime).pow(digits)
  widest = modulus.to_integer().sub_int(1).magnitude.shr(1).sqrt()
  bound = if widest.compare(limit) < 0 { widest } else { limit }

  // Modulo the modulus, each remainder is its factor times the digits.
  var larger = modulus
  var smaller = integers.from_words(radix.resized(@words, digits), radix.base.value)
  var previous = Integer.from_int(0), factor = Integer.from_int(1)
  while smaller.compare(bound) > 0 {
    division = larger.div_rem(smaller) else panic("it's above the bound, so it isn't 0")
    (previous, factor) = (factor, previous.sub(factor.mul(division.quotient.to_integer())))
    (larger, smaller) = (smaller, division.remainder)
  }

  if factor.magnitude.compare(bound) > 0 { return none }
  if factor.magnitude.gcd(smaller).to_u64() != 1 { return none }
  (Integer.from_sign_and_magnitude(factor.negative, smaller), factor.abs())
}
