// Multiplies and divides strings of words. Both work from the right, and stop after as many words
// as are wanted, since a result's low words never depend on its operands' higher ones.
import ./convolution { Columns }
import ./radix { Radix, word_at }
import ./values { all_below }
import ./word { Divisor, Sum }

// Long multiplication is faster than transforms if either side has fewer words than this.
const min_transform_words = 160

// Long division is faster than Newton's method if the divisor has fewer words than this.
const min_newton_words = 500

// Returns the lowest `size` words of a * b.
pub fn multiply(radix: Radix, a: [u64], b: [u64], size: Size) -> List<u64> {
  claim radix.holds(result) and result.size == size

  var out = List.filled(size, u64(0))
  _ = multiply_into(edit out, radix.base, significant(a, size), significant(b, size))
  out
}

// Returns the `size` words q for which b * q ends in the same words as a. The lowest digit of b
// can't be zero.
pub fn divide(radix: Radix, a: [u64], b: [u64], size: Size) -> List<u64> {
  proved require radix.holds(a)
  decreases size
  claim radix.holds(result) and result.size == size

  divisor = significant(b, size)
  if divisor.size < min_newton_words { return long_divide(radix, a, divisor, size) }

  // An inverse of half the length gives the quotient's low half, and then its high half from what
  // that leaves of a. This is Karp and Markstein's form of Newton's method.
  half = size.ceil_div(2)
  inverse = divide(radix, [1], divisor, half)
  var quotient = multiply(radix, a, inverse, half)
  var rest = radix.resized(a, size * radix.digits_per_word)
  radix.subtract(edit rest, multiply(radix, divisor, quotient, size))
  quotient.append(multiply(radix, rest[half..], inverse, size - half))
  quotient
}

// Returns the lowest `size` words of a^exponent.
pub fn raise(radix: Radix, a: [u64], exponent: u64, size: Size) -> List<u64> {
  require exponent >= 1
  proved require radix.holds(a)
  claim radix.holds(result) and result.size == size

  var out = radix.resized(a, size * radix.digits_per_word)
  for bit in reverse 0..exponent.bit_width() - 1 {
    invariant radix.holds(out) and out.size == size

    out = multiply(radix, out, out, size)
    if ((exponent >> bit) & 1) == 1 { out = multiply(radix, out, a, size) }
  }

  out
}

// Leaves out the words that can't affect a result of this size, so that a small integer is cheap
// to use however many of its digits are known.
fn significant(words: [u64], size: Size) -> [u64] {
  claim result.size <= size

  top = words.first_items(size).find_last_where(word => word != 0) else return words[..0]
  words[..top + 1]
}

// Fills `out` with the lowest words of a * b, and returns what their columns carry to the next.
fn multiply_into(edit out: [u64], base: Divisor, a: [u64], b: [u64]) -> Sum {
  require a.size <= out.size, b.size <= out.size
  decreases out.size
  claim all_below(out, base.value)

  if min(a.size, b.size) < min_transform_words { return long_multiply(edit out, base, a, b) }

  // A transform's size is a power of two. If only a few columns don't fit in a smaller one, they're
  // left to wrap around onto the lowest, and those are found by a shorter multiplication.
  count = a.size + b.size - 1
  var size = 1 << u64(count - 1).bit_width(), spoiled = 0, sum = Sum {}
  if out.size <= size / 2 and count - size / 2 <= size / 7 {
    size /= 2
    spoiled = count - size
    sum = multiply_into(edit out[..spoiled], base, a.first_items(spoiled), b.first_items(spoiled))
  }

  columns = Columns.of(a, b, size)
  for column in spoiled..out.size {
    invariant all_below(out[..column], base.value)

    if column < count { columns.add_to(edit sum, column) }
    out[column] = sum.pop_word(base)
  }

  sum
}

// Each column's products are added up in binary, so the base is divided out only once a column.
fn long_multiply(edit out: [u64], base: Divisor, a: [u64], b: [u64]) -> Sum {
  claim all_below(out, base.value)

  var sum = Sum {}
  for column in 0..out.size {
    invariant all_below(out[..column], base.value)

    add_column(edit sum, a, b, column)
    out[column] = sum.pop_word(base)
  }

  sum
}

// Each word of the quotient is the one that makes the next column of b * q come out as in a.
fn long_divide(radix: Radix, a: [u64], b: [u64], size: Size) -> List<u64> {
  claim radix.holds(result) and result.size == size

  base = radix.base
  inverse = invert_word(radix, b[0])
  var quotient = List.filled(size, u64(0)), sum = Sum {}
  for column in 0..size {
    invariant radix.holds(quotient)

    add_column(edit sum, quotient[..column], b, column)
    missing = base.sub_mod(word_at(a, column), sum.pop_word(base))
    next = base.mul_mod(missing, inverse)
    quotient[column] = next

    // The column now ends in a's word. What it carries is what next * b[0] holds beyond `missing`,
    // and 1 more if adding `missing` went past the base.
    (carry, _) = base.divide(next.mul_high(b[0]), next *% b[0])
    sum.add_product(carry + u64(missing > word_at(a, column)), 1)
  }

  quotient
}

// Adds every a[i] * b[j] for which i + j is the column.
inline fn add_column(edit sum: Sum, a: [u64], b: [u64], column: Size) {
  first = max(column + 1 - b.size, 0)
  end = min(column + 1, a.size)
  if first >= end { return }
  rising = a[first..end]
  falling = b[column + 1 - end..][..rising.size]
  for at, word in rising { sum.add_product(word, falling[rising.size - 1 - at]) }
}

// Returns the word whose product with this one ends in 1. Euclid's algorithm finds its lowest
// digit, and each step of Newton's method doubles the number that are right.
fn invert_word(radix: Radix, word: u64) -> u64 {
  base = radix.base
  var inverse = invert_digit(Int(word % radix.prime), Int(radix.prime))
  for _ in 0..u64(radix.digits_per_word - 1).bit_width() {
    inverse = base.mul_mod(inverse, base.sub_mod(2, base.mul_mod(word, inverse)))
  }

  inverse
}

fn invert_digit(digit: Int, prime: Int) -> u64 {
  require 0 < digit < prime

  var (larger, smaller) = (prime, digit)
  var (previous, factor) = (0, 1)
  while smaller > 1 {
    decreases smaller

    (previous, factor) = (factor, previous - larger / smaller * factor)
    (larger, smaller) = (smaller, larger % smaller)
  }

  u64(factor.floor_mod(prime))
}
