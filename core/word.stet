// Arithmetic on single words: division by a fixed divisor, sums of products, and remainders.

part proofs/word

must only panic explicitly

import ./numbers { congruent }

// A divisor with its reciprocal, so that a division takes two multiplications. The method is from
// Möller and Granlund, "Improved division by invariant integers" (2011).
pub type Divisor {
  pub readonly value: u64,
  shift: Shift,
  normalized: u64,  // The value, shifted until its top bit is set.
  reciprocal: u64,
} where value >= 1
  claim @normalized == @value * (1 << @shift) and @normalized >= 1 << 63
  claim is_reciprocal(@reciprocal, @normalized)

// With a 1 above it, the reciprocal is (2^128 - 1) / divisor, rounded down.
spec fn is_reciprocal(reciprocal: Int, divisor: Int) -> Bool {
  opaque
  1 <= (1 << 128) - ((1 << 64) + reciprocal) * divisor <= divisor
}

pub Divisor is Equal

type Shift = Int where 0 <= it <= 63

pub fn Divisor.new(value: u64) -> Divisor {
  require value >= 1
  claim result.value == value

  shift = value.leading_zeros()
  proof shift_normalizes(value, shift)
  normalized = value <<% shift
  (reciprocal, _) = (~normalized).div_wide(u64.max_value(), normalized)
  Divisor { value, shift, normalized, reciprocal }
}

// Returns the quotient and the remainder of a number of two words, where `high` is below the
// divisor.
pub inline fn Divisor.divide(self, high: u64, low: u64) -> (u64, u64) {
  claim result.1 < @value
  claim if high < @value { result.0 * @value + result.1 == high * (1 << 64) + low }

  top = (high <<% @shift) | ((low >> 1) >> (63 - @shift))
  bottom = low <<% @shift
  (quotient, remainder) = @divide_normalized(top, bottom)
  spec scale = 1 << @shift
  proof {
    prove remainder >> @shift == remainder / scale
    if high < @value {
      shift_spans_words(high, low, @shift)
      scaling_keeps_order(high * (1 << 64) + low, @value * (1 << 64), scale)
      quotient_bound(remainder, scale, high * (1 << 64) + low - quotient * @value)
    }
  }

  (quotient, remainder >> @shift)
}

inline fn Divisor.divide_normalized(self, top: u64, bottom: u64) -> (u64, u64) {
  claim result.1 < @normalized
  claim if top < @normalized {
    result.0 * @normalized + result.1 == top * (1 << 64) + bottom
  }

  fraction = top *% @reciprocal +% bottom
  estimate = top.mul_high(@reciprocal) +% top +% u64(fraction < bottom) +% 1
  rest = bottom -% estimate *% @normalized

  spec exact_estimate = top.mul_high(@reciprocal) + top + Int(fraction < bottom) + 1
  spec exact_rest = top * (1 << 64) + bottom - exact_estimate * @normalized
  proof if top < @normalized {
    estimate_is_close(@normalized, @reciprocal, top, bottom, exact_estimate, fraction)
    scaling_keeps_order(exact_estimate, 1 << 64, @normalized)
    prove exact_estimate <= 1 << 64
    prove estimate == exact_estimate or (estimate == 0 and exact_estimate == 1 << 64)
    prove rest == if exact_rest < 0 { exact_rest + (1 << 64) } else { exact_rest }
  }

  // The estimate is one too large about half of the time, so that's mended without a branch.
  excess = u64(0) -% u64(rest > fraction)
  prove (excess & @normalized) == if rest > fraction { @normalized } else { 0 }
  var quotient = estimate +% excess, remainder = rest +% (excess & @normalized)
  if remainder >= @normalized {
    quotient = quotient +% 1
    remainder -= @normalized
  }

  spec correction = if exact_rest < 0 { -1 } else { Int(exact_rest >= @normalized) }
  proof if top < @normalized { prove quotient == exact_estimate + correction }

  (quotient, remainder)
}

// The operands of the next three are remainders, and so are below the divisor.

pub inline fn Divisor.mul_mod(self, a: u64, b: u64) -> u64 {
  claim result < @value
  claim if a < @value { congruent(result, a * b, @value) }

  division = @divide(a.mul_high(b), a *% b)
  proof if a < @value { product_can_be_divided(a, b, @value) }

  division.1
}

pub inline fn Divisor.sub_mod(self, a: u64, b: u64) -> u64 {
  proved require b <= @value
  claim result == if a >= b { a - b } else { a - b + @value }

  if a >= b { a - b } else { @value - (b - a) }
}

pub fn Divisor.pow_mod(self, base: u64, exponent: u64) -> u64 {
  claim result < @value and congruent(result, Int(base).power(exponent), @value)

  var power = u64(1) % @value
  proof numbers.all_bits(exponent)
  for bit in reverse 0..exponent.bit_width() {
    invariant congruent(power, Int(base).power(numbers.bits_from(exponent, bit)), @value)

    spec (done, before) = (numbers.bits_from(exponent, bit + 1), power)
    power = @mul_mod(power, power)
    proof {
      numbers.next_bit(exponent, bit)
      numbers.square_and_multiply(base, done, before, power, @value)
    }

    if ((exponent >> bit) & 1) == 1 { power = @mul_mod(power, base) }
  }

  power
}

// A number of three words, which holds one column of a long multiplication and its carry.
pub data Sum { low: u64 = 0, middle: u64 = 0, high: u64 = 0 }

pub spec fn Sum.value(self) -> Int { @low + @middle * (1 << 64) + @high * (1 << 128) }

pub inline fn Sum.add_product(edit self, a: u64, b: u64) {
  claim if old @high < u64.max_value() { @value() == (old self).value() + a * b }
  claim @high <= old @high + 1

  low = a *% b
  @low = @low +% low
  middle = a.mul_high(b) +% u64(@low < low)
  @middle = @middle +% middle
  @high = @high +% u64(@middle < middle)
}

// Adds a * b, modulo 2^192.
pub inline fn Sum.add_wrapping(edit self, a: u64, b: Sum) {
  @add_product(a, b.low)
  middle = a *% b.middle
  @middle = @middle +% middle
  @high = @high +% a.mul_high(b.middle) +% u64(@middle < middle) +% a *% b.high
}

// Divides the sum by the base, which has to be above its high word, and returns the remainder.
pub inline fn Sum.pop_word(edit self, base: Divisor) -> u64 {
  claim result < base.value and @high == 0
  claim if old @high < base.value { @value() * base.value + result == (old self).value() }

  (middle, rest) = base.divide(@high, @middle)
  (low, remainder) = base.divide(rest, @low)
  self = Sum { low, middle }
  remainder
}

// No composite number below 2^64 passes the Miller-Rabin test for all of these.
const witnesses: [u64; 12] = [2, 3, 5, 7, 11, 13, 17, 19, 23, 29, 31, 37]

pub fn is_prime(n: u64) -> Bool {
  claim if result { n == 2 or n % 2 == 1 }

  if n < 2 { return false }
  for witness in witnesses {
    if n % witness == 0 { return n == witness }
  }

  modulus = Divisor(n)
  witnesses.all(witness => passes_miller_rabin(modulus, witness))
}

fn passes_miller_rabin(modulus: Divisor, witness: u64) -> Bool {
  require modulus.value >= 2

  minus_one = modulus.value - 1
  twos = minus_one.trailing_zeros()
  var power = modulus.pow_mod(witness, minus_one >> twos)
  if power == 1 { return true }
  for _ in 0..twos {
    if power == minus_one { return true }
    power = modulus.mul_mod(power, power)
  }

  false
}
