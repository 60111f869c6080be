// The lemmas behind the claims of products.stet.
part of products

// One column of a long multiplication, counting only a's lowest `rows` words.
spec fn column_sum(a: [u64], b: [u64], column: Int, rows: Int) -> Int {
  decreases rows

  if rows <= 0 { return 0 }
  column_sum(a, b, column, rows - 1)
    + word_or_zero(a, rows - 1) * word_or_zero(b, column + 1 - rows)
}

// What the lowest `size` of those columns are worth.
spec fn columns_value(a: [u64], b: [u64], base: u64, size: Int, rows: Int) -> Int {
  decreases size

  if size <= 0 { return 0 }
  columns_value(a, b, base, size - 1, rows)
    + column_sum(a, b, size - 1, rows) * Int(base).power(size - 1)
}

proof fn empty_rows(a: [u64], b: [u64], column: Int, low: Int, high: Int) {
  require 0 <= low <= high
  require low == high or low >= min(column + 1, a.size) or high <= column + 1 - b.size
  decreases high
  claim column_sum(a, b, column, high) == column_sum(a, b, column, low)

  if low < high { empty_rows(a, b, column, low, high - 1) }
}

proof fn next_row(a: [u64], b: [u64], base: u64, size: Int, row: Int) {
  require row >= 0
  decreases size
  claim columns_value(a, b, base, size, row + 1)
    == columns_value(a, b, base, size, row)
      + word_or_zero(a, row) * Int(base).power(row) * low_value(b, base, size - row)

  if size > 0 {
    next_row(a, b, base, size - 1, row)
    if row < size { power_of_sum(base, row, size - 1 - row) }
  }
}

proof fn no_rows(a: [u64], b: [u64], base: u64, size: Int) {
  decreases size
  claim columns_value(a, b, base, size, 0) == 0

  if size > 0 { no_rows(a, b, base, size - 1) }
}

proof fn columns_make_product(a: [u64], b: [u64], base: u64, size: Int, rows: Int) {
  require base >= 1, 0 <= rows <= size
  decreases rows
  claim congruent(
    columns_value(a, b, base, size, rows),
    low_value(a, base, rows) * full_value(b, base),
    Int(base).power(size),
  )

  if rows == 0 {
    no_rows(a, b, base, size)
  } else {
    (row, whole, modulus) = (rows - 1, full_value(b, base), Int(base).power(size))
    columns_make_product(a, b, base, size, row)
    next_row(a, b, base, size, row)
    values.low_words_agree(b, base, size - row)
    power_of_sum(base, row, size - row)
  }
}

proof fn product_without_carry(a: [u64], b: [u64], base: u64, size: Int, low: Int, carry: Int) {
  require base >= 1, a.size <= size
  require low + carry * Int(base).power(size) == columns_value(a, b, base, size, a.size)
  claim congruent(low, full_value(a, base) * full_value(b, base), Int(base).power(size))

  columns_make_product(a, b, base, size, a.size)
}

proof fn same_column(before: [u64], after: [u64], b: [u64], column: Int, rows: Int) {
  require every at in 0..rows { word_or_zero(before, at) == word_or_zero(after, at) }
  decreases rows
  claim column_sum(before, b, column, rows) == column_sum(after, b, column, rows)

  if rows > 0 { same_column(before, after, b, column, rows - 1) }
}

proof fn next_quotient_word(before: [u64], after: [u64], b: [u64], base: u64, at: Int) {
  require 0 <= at < after.size, before.size == after.size, b.size > 0
  require every lower in 0..at { before[lower] == after[lower] }
  claim columns_value(after, b, base, at + 1, at + 1)
    == columns_value(before, b, base, at, at)
      + (column_sum(before[..at], b, at, at) + after[at] * b[0]) * Int(base).power(at)

  same_column(before[..at], after, b, at, at)
  next_row(after, b, base, at + 1, at)
  prove low_value(b, base, 1) == b[0]
}

// The next word of a quotient, times the divisor's lowest, ends in the word that was missing.
proof fn fills_column(
  next: u64,
  missing: u64,
  word: u64,
  inverse: u64,
  base: u64,
  carry: u64,
  rest: u64,
) {
  require congruent(next, missing * inverse, base), congruent(word * inverse, 1, base)
  require carry * base + rest == next * word, rest < base, missing < base, next < base
  claim rest == missing and carry <= word

  transitive(next * word, missing * inverse * word, missing, base)
}

// A step of Newton's method squares the error, 1 - word * inverse.
proof fn inverse_improves(radix: Radix, word: u64, inverse: u64, digits: Int) {
  spec base = radix.base
  spec better = base.mul_mod(inverse, base.sub_mod(2, base.mul_mod(word, inverse)))

  require word < base.value, inverse < base.value, digits >= 0
  require congruent(word * inverse, 1, radix.place(digits))

  claim congruent(word * better, 1, radix.place(min(2 * digits, radix.digits_per_word)))

  right = min(2 * digits, radix.digits_per_word)
  exact = inverse * (2 - word * inverse)
  power_of_sum(radix.prime, digits, digits)
  numbers.fewer_digits(word * exact, 1, radix.prime, 2 * digits, right)
  numbers.fewer_digits(word * better, word * exact, radix.prime, radix.digits_per_word, right)
  transitive(word * better, word * exact, 1, radix.place(right))
}

proof fn inverse_of_lowest_digit(word: u64, inverse: u64, prime: u64) {
  require prime >= 1, congruent(inverse * (word % prime), 1, prime)
  claim congruent(word * inverse, 1, prime)
}

proof fn significant_words(radix: Radix, words: [u64], size: Size, kept: [u64]) {
  require is_significant(kept, words, size)
  claim congruent(radix.value(kept), radix.value(words), radix.word_place(size))
  claim if is_short(radix, radix.value(words)) { kept.size <= max_proved_words }

  base = radix.base.value
  values.low_words_agree(kept, base, size)
  values.low_words_agree(words, base, size)
  if kept.size > max_proved_words {
    values.splits(words, base, kept.size, words.size)
    power_grows_with_exponent(base, max_proved_words, kept.size - 1)
    prove radix.low_value(words, kept.size) >= radix.word_place(kept.size - 1)
  }
}

proof fn factor_stays_small(previous: Int, factor: Int, larger: Int, smaller: Int, prime: Int) {
  spec next = previous - larger / smaller * factor

  require 0 < smaller < larger, factor.abs() * larger + previous.abs() * smaller == prime
  require (factor > 0 and previous <= 0) or (factor < 0 and previous >= 0)

  claim next.abs() * smaller + factor.abs() * (larger % smaller) == prime
  claim if factor > 0 { -prime <= next < previous } else { previous < next <= prime }
}
