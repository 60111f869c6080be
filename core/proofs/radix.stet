// The lemmas behind the claims of radix.stet.
part of radix

pub proof fn place_of_word(radix: Radix, at: Int) {
  require at >= 0
  claim radix.word_place(at) == radix.place(at * radix.digits_per_word)

  power_of_power(radix.prime, radix.digits_per_word, at)
}

// Enough words for some digits are enough to compare those digits.
pub proof fn words_cover_digits(radix: Radix, a: Int, b: Int, size: Int, digits: Int) {
  require size >= 0, digits <= size * radix.digits_per_word, congruent(a, b, radix.word_place(size))
  claim congruent(a, b, radix.place(digits))

  place_of_word(radix, size)
  numbers.fewer_digits(a, b, radix.prime, size * radix.digits_per_word, digits)
}

// `total` is `start` plus or minus the other number's lowest words, apart from a carry.
proof fn carry_is_dropped(
  radix: Radix,
  total: Int,
  start: Int,
  sign: Int,
  other: [u64],
  size: Int,
  carry: Int,
) {
  require size >= 0, sign == 1 or sign == -1
  require total + sign * carry * radix.word_place(size)
    == start + sign * radix.low_value(other, size)
  claim congruent(total, start + sign * radix.value(other), radix.word_place(size))

  values.low_words_agree(other, radix.base.value, size)
}

proof fn top_word_is_cut(radix: Radix, before: [u64], after: [u64], digits: Int) {
  spec (whole, extra) = (digits / radix.digits_per_word, digits % radix.digits_per_word)

  require digits >= 0, radix.holds(before), after.size == whole + Int(extra > 0)
  require every at in 0..whole { after[at] == word_or_zero(before, at) }
  require extra == 0 or after[whole] == word_or_zero(before, whole) % radix.place(extra)

  claim radix.value(after) < radix.place(digits)
  claim congruent(radix.value(after), radix.value(before), radix.place(digits))

  (base, top) = (radix.base.value, word_or_zero(before, whole))
  values.same_words(before, after, base, whole)
  values.bounded(before, base, whole)
  place_of_word(radix, whole)
  power_of_sum(radix.prime, whole * radix.digits_per_word, extra)
  prove radix.place(digits) == radix.word_place(whole) * radix.place(extra)
  prove radix.value(after)
    == radix.low_value(before, whole) + top % radix.place(extra) * radix.word_place(whole)
  scaling_keeps_order(top % radix.place(extra), radix.place(extra), radix.word_place(whole))
  kept = radix.low_value(before, whole + 1)
  values.low_words_agree(before, base, whole + 1)
  words_cover_digits(radix, kept, radix.value(before), whole + 1, digits)
}

// A word is some low digits and some high ones.
pub proof fn word_has_room(radix: Radix, digits: Int) {
  require 0 <= digits <= radix.digits_per_word
  claim radix.place(digits) * radix.place(radix.digits_per_word - digits) == radix.base.value
  claim radix.place(digits) <= radix.base.value

  power_of_sum(radix.prime, digits, radix.digits_per_word - digits)
}

proof fn parts_fit(word: Int, high: Int, low: Int, divisor: Int, scale: Int) {
  require high * divisor <= word < divisor * scale, 0 <= low < divisor, scale >= 0
  claim high < scale and low * scale + scale <= divisor * scale
}

proof fn digit_of_word(radix: Radix, words: [u64], at: Int, within_word: Int) {
  require radix.holds(words), 0 <= at < words.size, 0 <= within_word < radix.digits_per_word
  claim digit_of(radix.value(words), radix.prime, at * radix.digits_per_word + within_word)
    == digit_of(words[at], radix.prime, within_word)

  (base, high) = (radix.base.value, radix.value(words[at..]))
  values.splits(words, base, at, words.size)
  values.bounded(words, base, at)
  values.lowest_word(words[at..], base)
  place_of_word(radix, at)
  numbers.digit_is_shifted(
    radix.low_value(words, at),
    high,
    radix.prime,
    at * radix.digits_per_word,
    within_word,
  )
  numbers.same_digit(high, words[at], radix.prime, radix.digits_per_word, within_word)
}

proof fn shifted_words_agree(radix: Radix, out: [u64], words: [u64], places: Int, spilled: Int) {
  spec skipped = places / radix.digits_per_word

  require places >= 0, skipped <= out.size
  require radix.value(out) + spilled * radix.word_place(out.size)
    == radix.low_value(words, out.size - skipped) * radix.place(places % radix.digits_per_word)
      * radix.word_place(skipped)

  claim congruent(
    radix.value(out),
    radix.value(words) * radix.place(places),
    radix.word_place(out.size),
  )

  (used, scale) = (out.size - skipped, radix.place(places % radix.digits_per_word))
  values.low_words_agree(words, radix.base.value, used)
  place_splits(radix, places)
  power_of_sum(radix.base.value, used, skipped)
}

proof fn place_splits(radix: Radix, at: Int) {
  require at >= 0
  claim radix.place(at)
    == radix.word_place(at / radix.digits_per_word) * radix.place(at % radix.digits_per_word)

  place_of_word(radix, at / radix.digits_per_word)
  power_of_sum(
    radix.prime,
    at / radix.digits_per_word * radix.digits_per_word,
    at % radix.digits_per_word,
  )
}

pub proof fn low_digits_are_zero(radix: Radix, n: Int, places: Int, digits: Int) {
  require digits <= places
  claim congruent(0, n * radix.place(places), radix.place(digits))

  numbers.fewer_digits(0, n * radix.place(places), radix.prime, places, digits)
}

proof fn ends_in_zeros(radix: Radix, words: [u64], at: Int) {
  require 0 <= at < words.size, words[at] != 0, every lower in 0..at { words[lower] == 0 }

  spec zeros = numbers.valuation_of(words[at], radix.prime)
  claim radix.value(words) > 0
  claim radix.value(words) % radix.place(at * radix.digits_per_word + zeros) == 0
    or not radix.holds(words)

  base = radix.base.value
  values.zeros_between(words, base, 0, at)
  values.splits(words, base, at, words.size)
  values.lowest_word(words[at..], base)
  if radix.holds(words) {
    unit = numbers.unit_of(words[at], radix.prime)
    power_grows_with_exponent(radix.prime, radix.digits_per_word, zeros)
    word_has_room(radix, zeros)
    rest = unit + radix.place(radix.digits_per_word - zeros) * radix.value(words[at..][1..])
    place_of_word(radix, at)
    power_of_sum(radix.prime, at * radix.digits_per_word, zeros)
    prove radix.value(words) == rest * radix.place(at * radix.digits_per_word + zeros)
  }
}

// The fraction, out of 2^64, rounds down to the word's lowest digits out of p^digits.
spec fn is_fraction(fraction: u64, word: u64, p: u64, digits: Int) -> Bool {
  opaque
  p >= 1 and fraction * Int(p).power(digits) / (1 << 64) == word % Int(p).power(digits)
}

proof fn next_fraction(fraction: u64, word: u64, p: u64, at: Int) {
  require at >= 0, p >= 1, is_fraction(fraction, word, p, at + 1)
  claim is_fraction(fraction *% p, word, p, at) and fraction.mul_high(p) == digit_of(word, p, at)

  (place, digit, next) = (Int(p).power(at), fraction.mul_high(p), fraction *% p)
  low = next * place / (1 << 64)
  multiply_both_sides(digit * (1 << 64) + next, fraction * p, place)
  high = word / (p * place)
  numbers.digit_is_between(word, p, at, low, digit, high)
}

proof fn packed_value(radix: Radix, digits: [u64], words: [u64], size: Int) {
  spec per_word = radix.digits_per_word

  require 0 <= size <= words.size
  require every at in 0..size {
    at * per_word <= digits.size
      and words[at] == values.full_value(digits[at * per_word..].first_items(per_word), radix.prime)
  }

  decreases size

  claim radix.low_value(words, size) == values.low_value(digits, radix.prime, size * per_word)

  if size > 0 {
    start = (size - 1) * per_word
    packed_value(radix, digits, words, size - 1)
    values.splits(digits, radix.prime, start, size * per_word)
    values.low_words_agree(digits[start..].first_items(per_word), radix.prime, per_word)
    place_of_word(radix, size - 1)
  }
}

proof fn zeros_leave_digits(radix: Radix, n: Int, zeros: Size, digits: Size) {
  require 0 < n < radix.place(digits), n % radix.place(zeros) == 0
  claim zeros < digits and n / radix.place(zeros) < radix.place(digits - zeros)
  claim (digits - zeros).ceil_div(radix.digits_per_word) + zeros / radix.digits_per_word
    <= radix.words_for(digits)

  power_grows_with_exponent(radix.prime, digits, zeros)
  power_of_sum(radix.prime, digits - zeros, zeros)
}

proof fn top_words_are_zero(radix: Radix, words: [u64], kept: [u64], digits: Int) {
  require kept.is_prefix_of(words), digits <= kept.size * radix.digits_per_word
  require digits >= 0, radix.value(words) < radix.place(digits)
  claim radix.value(kept) == radix.value(words)

  values.splits(words, radix.base.value, kept.size, words.size)
  place_of_word(radix, kept.size)
  power_grows_with_exponent(radix.prime, digits, kept.size * radix.digits_per_word)
}

pub proof fn base_is_large(radix: Radix) { claim radix.base.value > 1 << 31 }
