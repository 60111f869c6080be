import random
import ./plain { power, primes, quotient, random_words, remainder, value_of }

expect Radix(2).digits_per_word == 63
expect Radix(5).digits_per_word == 27
expect Radix(3_037_000_493).digits_per_word == 2
expect Radix(3_037_000_507).digits_per_word == 1

test "sums and differences agree with big integers" (seed: u64) {
  var rng = random.new(seed)
  for prime in primes {
    radix = Radix(u64(prime))
    base = radix.base.value
    a = random_words(edit rng, rng.below(6), base)
    b = random_words(edit rng, rng.below(6), base)
    modulus = power(prime, a.size * radix.digits_per_word)
    var sum = copy a, difference = copy a, negated = copy a
    radix.add(edit sum, b)
    radix.subtract(edit difference, b)
    radix.negate(edit negated)
    (x, y) = (value_of(a, base), value_of(b, base))
    expect value_of(sum, base) == remainder(x.add(y), modulus)
    expect value_of(difference, base) == remainder(x.sub(y), modulus)
    expect value_of(negated, base) == remainder(x.neg(), modulus)
  }
}

test "shifts and single digits agree with big integers" (seed: u64) {
  var rng = random.new(seed)
  for prime in primes {
    radix = Radix(u64(prime))
    base = radix.base.value
    words = random_words(edit rng, 4, base)
    value = value_of(words, base)
    places = rng.below(4 * radix.digits_per_word)
    digits = rng.below(9 * radix.digits_per_word)

    left = radix.shifted_left(words, places, digits)
    expect left.size == radix.words_for(digits)
    expect value_of(left, base) == remainder(value.mul(power(prime, places)), power(prime, digits))

    var right = copy words
    radix.shift_right(edit right, places)
    higher = quotient(value, power(prime, places))
    expect value_of(right, base) == higher
    expect remainder(higher, power(prime, 1)).to_int() == Int(radix.digit(words, places))

    if radix.lowest_nonzero(words) is some(at) {
      expect remainder(value, power(prime, at)).is_zero() and radix.digit(words, at) != 0
    } else {
      expect value.is_zero()
    }
  }
}

test "unpacking gives each digit, and packing undoes it" (seed: u64) {
  var rng = random.new(seed)
  for prime in primes {
    radix = Radix(u64(prime))
    words = random_words(edit rng, 4, radix.base.value)
    count = rng.below(4 * radix.digits_per_word + 1)
    digits = radix.unpack(words, count)
    expect digits == List.filled_by(count, at => radix.digit(words, at))
    expect radix.pack(digits) == radix.resized(words, count)
  }
}
