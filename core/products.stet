// Multiplies and divides strings of words. Both work from the right, and stop after as many words
// as are wanted, since a result's low words never depend on its operands' higher ones.

part proofs/products

must only panic explicitly

import ./convolution { Columns }
import ./numbers { by_multiple, congruent, multiples_between, transitive }
import ./radix { Radix, base_is_large, place_of_word, word_at }
import ./values { all_below, low_value, full_value, word_or_zero }
import ./word { Divisor, Sum, product_can_be_divided }

// Long multiplication is faster than transforms if either side has fewer words than this.
const min_transform_words = 160

// Long division is faster than Newton's method if the divisor has fewer words than this.
const min_newton_words = 500

// The transforms are only tested, so the claims are about operands too short to use them. This
// isn't worked out from the limits above, so that lowering one can't shrink the claims unnoticed.
pub const max_proved_words = 159

pub spec fn is_short(radix: Radix, n: Int) -> Bool {
  opaque
  n < radix.word_place(max_proved_words)
}

// Returns the lowest `size` words of a * b.
pub fn multiply(radix: Radix, a: [u64], b: [u64], size: Size) -> List<u64> {
  spec is_proved =
    size <= max_proved_words or is_short(radix, radix.value(a)) or is_short(radix, radix.value(b))
  claim radix.holds(result) and result.size == size
  claim if is_proved {
    congruent(radix.value(result), radix.value(a) * radix.value(b), radix.word_place(size))
  }

  var out = List.filled(size, u64(0))
  _ = multiply_into(edit out, radix.base, significant(a, size), significant(b, size))
  proof if is_proved {
    (x, y) = (radix.value(significant(a, size)), radix.value(significant(b, size)))
    significant_words(radix, a, size, significant(a, size))
    significant_words(radix, b, size, significant(b, size))
    numbers.products_agree(x, radix.value(a), y, radix.value(b), radix.word_place(size))
  }

  out
}

// Returns the `size` words q for which b * q ends in the same words as a. The lowest digit of b
// can't be zero.
pub fn divide(radix: Radix, a: [u64], b: [u64], size: Size) -> List<u64> {
  require size > 0, b.size > 0, b[0] % radix.prime != 0
  proved require radix.holds(a), radix.holds(b), size <= 1 << 50
  decreases size
  claim radix.holds(result) and result.size == size
  claim if size <= max_proved_words or is_short(radix, radix.value(b)) {
    congruent(radix.value(result) * radix.value(b), radix.value(a), radix.word_place(size))
  }

  divisor = significant(b, size)
  proof significant_words(radix, b, size, divisor)
  if divisor.size < min_newton_words {
    out = long_divide(radix, a, divisor, size)

    return out
  }

  // An inverse of half the length gives the quotient's low half, and then its high half from what
  // that leaves of a. This is Karp and Markstein's form of Newton's method.
  half = size.ceil_div(2)
  inverse = divide(radix, [1], divisor, half)
  var quotient = multiply(radix, a, inverse, half)
  var rest = radix.resized(a, size * radix.digits_per_word)
  radix.subtract(edit rest, multiply(radix, divisor, quotient, size))
  quotient.append(multiply(radix, rest[half..], inverse, size - half))
  quotient
}

// Returns the lowest `size` words of a^exponent.
pub fn raise(radix: Radix, a: [u64], exponent: u64, size: Size) -> List<u64> {
  spec n = radix.value(a)
  spec modulus = radix.word_place(size)
  require exponent >= 1
  proved require radix.holds(a), size <= 1 << 50
  claim radix.holds(result) and result.size == size
  claim if size <= max_proved_words { congruent(radix.value(result), n.power(exponent), modulus) }

  var out = radix.resized(a, size * radix.digits_per_word)
  proof place_of_word(radix, size)
  proof numbers.all_bits(exponent)
  for bit in reverse 0..exponent.bit_width() - 1 {
    invariant if size <= max_proved_words {
      congruent(radix.value(out), n.power(numbers.bits_from(exponent, bit)), modulus)
    }

    spec (done, before) = (numbers.bits_from(exponent, bit + 1), radix.value(out))
    out = multiply(radix, out, out, size)
    spec square = radix.value(out)
    if ((exponent >> bit) & 1) == 1 { out = multiply(radix, out, a, size) }
    proof if size <= max_proved_words {
      numbers.next_bit(exponent, bit)
      numbers.square_and_multiply(n, done, before, square, modulus)
      if ((exponent >> bit) & 1) == 1 {
        transitive(radix.value(out), square * n, n.power(2 * done + 1), modulus)
      }
    }
  }

  out
}

// Leaves out the words that can't affect a result of this size, so that a small integer is cheap
// to use however many of its digits are known.
fn significant(words: [u64], size: Size) -> [u64] {
  claim result.size <= size
  claim is_significant(result, words, size)

  top = words.first_items(size).find_last_where(word => word != 0) else return words[..0]
  words[..top + 1]
}

spec fn is_significant(kept: [u64], words: [u64], size: Int) -> Bool {
  kept.size <= size
    and kept.is_prefix_of(words)
    and kept.last() != 0
    and every at in kept.size..min(size, words.size) { words[at] == 0 }
}

spec fn is_product(out: [u64], a: [u64], b: [u64], base: u64) -> Bool {
  congruent(
    full_value(out, base),
    full_value(a, base) * full_value(b, base),
    Int(base).power(out.size),
  )
}

// Fills `out` with the lowest words of a * b, and returns what their columns carry to the next.
fn multiply_into(edit out: [u64], base: Divisor, a: [u64], b: [u64]) -> Sum {
  require a.size <= out.size, b.size <= out.size
  proved require base.value > 1 << 31
  decreases out.size
  claim all_below(out, base.value)
  claim if min(a.size, b.size) <= max_proved_words { is_product(out, a, b, base.value) }

  if min(a.size, b.size) < min_transform_words { return long_multiply(edit out, base, a, b) }

  // A transform's size is a power of two. If only a few columns don't fit in a smaller one, they're
  // left to wrap around onto the lowest, and those are found by a shorter multiplication.
  count = a.size + b.size - 1
  var size = 1 << u64(count - 1).bit_width(), spoiled = 0, sum = Sum {}
  if out.size <= size / 2 and count - size / 2 <= size / 7 {
    size /= 2
    spoiled = count - size
    sum = multiply_into(edit out[..spoiled], base, a.first_items(spoiled), b.first_items(spoiled))
  }

  if size > convolution.max_size { panic("a transform this long would take terabytes") }
  columns = Columns.of(a, b, size)
  for column in spoiled..out.size {
    if column < count { columns.add_to(edit sum, column) }
    out[column] = sum.pop_word(base)
  }

  sum
}

// Each column's products are added up in binary, so the base is divided out only once a column.
fn long_multiply(edit out: [u64], base: Divisor, a: [u64], b: [u64]) -> Sum {
  proved require a.size <= out.size, min(a.size, b.size) < base.value
  claim all_below(out, base.value) and is_product(out, a, b, base.value)

  var sum = Sum {}
  for column in 0..out.size {
    invariant all_below(out[..column], base.value) and sum.high == 0
    invariant low_value(out, base.value, column) + sum.value() * Int(base.value).power(column)
      == columns_value(a, b, base.value, column, a.size)

    spec (before, total) = (out, sum.value() + column_sum(a, b, column, a.size))
    add_column(edit sum, a, b, column)
    out[column] = sum.pop_word(base)
    proof values.next_word(before, out, base.value, column)
  }

  proof product_without_carry(a, b, base.value, out.size, full_value(out, base.value), sum.value())
  sum
}

// Each word of the quotient is the one that makes the next column of b * q come out as in a.
fn long_divide(radix: Radix, a: [u64], b: [u64], size: Size) -> List<u64> {
  proved require radix.holds(a), radix.holds(b), 0 < b.size < 1 << 31, b[0] % radix.prime != 0
  claim radix.holds(result) and result.size == size
  claim congruent(radix.value(result) * radix.value(b), radix.value(a), radix.word_place(size))

  base = radix.base
  proof base_is_large(radix)
  inverse = invert_word(radix, b[0])
  var quotient = List.filled(size, u64(0)), sum = Sum {}
  for column in 0..size {
    invariant radix.low_value(a, column) + sum.value() * radix.word_place(column)
      == columns_value(quotient, b, base.value, column, column)

    spec (before, total) =
      (quotient, sum.value() + column_sum(quotient[..column], b, column, column))
    add_column(edit sum, quotient[..column], b, column)
    missing = base.sub_mod(word_at(a, column), sum.pop_word(base))
    next = base.mul_mod(missing, inverse)
    quotient[column] = next

    // The column now ends in a's word. What it carries is what next * b[0] holds beyond `missing`,
    // and 1 more if adding `missing` went past the base.
    (carry, rest) = base.divide(next.mul_high(b[0]), next *% b[0])
    proof product_can_be_divided(next, b[0], base.value)
    proof fills_column(next, missing, b[0], inverse, base.value, carry, rest)
    sum.add_product(carry + u64(missing > word_at(a, column)), 1)
    proof next_quotient_word(before, quotient, b, base.value, column)
    proof multiply_both_sides(
      sum.value() * base.value + word_or_zero(a, column),
      total + next * b[0],
      radix.word_place(column),
    )
  }

  proof {
    (low, product) = (radix.low_value(a, size), radix.value(quotient) * radix.value(b))
    product_without_carry(quotient, b, base.value, size, low, sum.value())
    numbers.symmetric(low, product, radix.word_place(size))
    values.low_words_agree(a, base.value, size)
    transitive(product, low, radix.value(a), radix.word_place(size))
  }

  quotient
}

// Adds every a[i] * b[j] for which i + j is the column.
inline fn add_column(edit sum: Sum, a: [u64], b: [u64], column: Size) {
  proved require sum.high <= 1
  claim sum.value() == (old sum).value() + column_sum(a, b, column, a.size)
  claim sum.high <= (old sum).high + min(a.size, b.size)

  first = max(column + 1 - b.size, 0)
  end = min(column + 1, a.size)
  proof empty_rows(a, b, column, 0, min(first, end))
  proof empty_rows(a, b, column, end, a.size)
  if first >= end { return }
  rising = a[first..end]
  falling = b[column + 1 - end..][..rising.size]
  for at, word in rising { sum.add_product(word, falling[rising.size - 1 - at]) }
}

// Returns the word whose product with this one ends in 1. Euclid's algorithm finds its lowest
// digit, and each step of Newton's method doubles the number that are right.
fn invert_word(radix: Radix, word: u64) -> u64 {
  proved require word < radix.base.value, word % radix.prime != 0
  claim congruent(word * result, 1, radix.base.value)

  base = radix.base
  var inverse = invert_digit(Int(word % radix.prime), Int(radix.prime))
  proof inverse_of_lowest_digit(word, inverse, radix.prime)
  for step in 0..radix.doublings() {
    invariant congruent(word * inverse, 1, radix.place(min(1 << step, radix.digits_per_word)))

    proof inverse_improves(radix, word, inverse, min(1 << step, radix.digits_per_word))
    inverse = base.mul_mod(inverse, base.sub_mod(2, base.mul_mod(word, inverse)))
  }

  inverse
}

fn invert_digit(digit: Int, prime: Int) -> u64 {
  require 0 < digit < prime
  claim result < prime and congruent(result * digit, 1, prime)

  var (larger, smaller) = (prime, digit)
  var (previous, factor) = (0, 1)
  proof by_multiple(prime, 0, prime, 1)
  while smaller > 1 {
    decreases smaller
    invariant 0 <= smaller < larger <= prime
    invariant factor.abs() * larger + previous.abs() * smaller == prime
    invariant (factor > 0 and previous <= 0) or (factor < 0 and previous >= 0)
    invariant congruent(larger, previous * digit, prime)
    invariant congruent(smaller, factor * digit, prime)

    proof {
      times = larger / smaller
      factor_stays_small(previous, factor, larger, smaller, prime)
      numbers.products_agree(times, times, smaller, factor * digit, prime)
      numbers.sums_agree(larger, previous * digit, times * smaller, times * (factor * digit), prime)
    }

    (previous, factor) = (factor, previous - larger / smaller * factor)
    (larger, smaller) = (smaller, larger % smaller)
  }

  if smaller != 1 { panic("a prime shares no factor with a digit") }
  proof {
    multiple = multiples_between(1, factor * digit, prime) + factor.floor_div(prime) * digit
    by_multiple(factor.floor_mod(prime) * digit, 1, prime, -multiple)
  }

  u64(factor.floor_mod(prime))
}
