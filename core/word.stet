// Arithmetic on single words: division by a fixed divisor, sums of products, and remainders.

// A divisor with its reciprocal, so that a division takes two multiplications. The method is from
// Möller and Granlund, "Improved division by invariant integers" (2011).
pub type Divisor {
  pub readonly value: u64,
  shift: Shift,
  normalized: u64,  // The value, shifted until its top bit is set.
  reciprocal: u64,
} where value >= 1

pub Divisor is Equal

type Shift = Int where 0 <= it <= 63

pub fn Divisor.new(value: u64) -> Divisor {
  require value >= 1

  shift = value.leading_zeros()
  normalized = value <<% shift
  (reciprocal, _) = (~normalized).div_wide(u64.max_value(), normalized)
  Divisor { value, shift, normalized, reciprocal }
}

// Returns the quotient and the remainder of a number of two words, where `high` is below the
// divisor.
pub inline fn Divisor.divide(self, high: u64, low: u64) -> (u64, u64) {
  top = (high <<% @shift) | ((low >> 1) >> (63 - @shift))
  bottom = low <<% @shift
  fraction = top *% @reciprocal +% bottom
  estimate = top.mul_high(@reciprocal) +% top +% u64(fraction < bottom) +% 1
  rest = bottom -% estimate *% @normalized

  // The estimate is one too large about half of the time, so that's mended without a branch.
  excess = u64(0) -% u64(rest > fraction)
  var quotient = estimate +% excess, remainder = rest +% (excess & @normalized)
  if remainder >= @normalized {
    quotient = quotient +% 1
    remainder -= @normalized
  }

  (quotient, remainder >> @shift)
}

// The operands of the next three are remainders, and so are below the divisor.

pub inline fn Divisor.mul_mod(self, a: u64, b: u64) -> u64 { @divide(a.mul_high(b), a *% b).1 }

pub inline fn Divisor.sub_mod(self, a: u64, b: u64) -> u64 {
  if a >= b { a - b } else { @value - (b - a) }
}

pub fn Divisor.pow_mod(self, base: u64, exponent: u64) -> u64 {
  var power = u64(1) % @value
  for bit in reverse 0..exponent.bit_width() {
    power = @mul_mod(power, power)
    if ((exponent >> bit) & 1) == 1 { power = @mul_mod(power, base) }
  }

  power
}

// A number of three words, which holds one column of a long multiplication and its carry.
pub data Sum { low: u64 = 0, middle: u64 = 0, high: u64 = 0 }

pub inline fn Sum.add_product(edit self, a: u64, b: u64) {
  low = a *% b
  @low = @low +% low
  middle = a.mul_high(b) +% u64(@low < low)
  @middle = @middle +% middle
  @high = @high +% u64(@middle < middle)
}

// Adds a * b, modulo 2^192.
pub inline fn Sum.add_wrapping(edit self, a: u64, b: Sum) {
  @add_product(a, b.low)
  middle = a *% b.middle
  @middle = @middle +% middle
  @high = @high +% a.mul_high(b.middle) +% u64(@middle < middle) +% a *% b.high
}

// Divides the sum by the base, which has to be above its high word, and returns the remainder.
pub inline fn Sum.pop_word(edit self, base: Divisor) -> u64 {
  (middle, rest) = base.divide(@high, @middle)
  (low, remainder) = base.divide(rest, @low)
  self = Sum { low, middle }
  remainder
}

// No composite number below 2^64 passes the Miller-Rabin test for all of these.
const witnesses: [u64; 12] = [2, 3, 5, 7, 11, 13, 17, 19, 23, 29, 31, 37]

pub fn is_prime(n: u64) -> Bool {
  if n < 2 { return false }
  for witness in witnesses {
    if n % witness == 0 { return n == witness }
  }

  modulus = Divisor(n)
  witnesses.all(witness => passes_miller_rabin(modulus, witness))
}

fn passes_miller_rabin(modulus: Divisor, witness: u64) -> Bool {
  minus_one = modulus.value - 1
  twos = minus_one.trailing_zeros()
  var power = modulus.pow_mod(witness, minus_one >> twos)
  if power == 1 { return true }
  for _ in 0..twos {
    if power == minus_one { return true }
    power = modulus.mul_mod(power, power)
  }

  false
}
