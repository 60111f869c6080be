// The lemmas behind the claims of radix.stet.
part of radix

pub proof fn place_of_word(radix: Radix, at: Int) {
  require at >= 0
  claim radix.word_place(at) == radix.place(at * radix.digits_per_word)

  power_of_power(radix.prime, radix.digits_per_word, at)
}

// Enough words for some digits are enough to compare those digits.
pub proof fn words_cover_digits(radix: Radix, a: Int, b: Int, size: Int, digits: Int) {
  require size >= 0, digits <= size * radix.digits_per_word, congruent(a, b, radix.word_place(size))
  claim congruent(a, b, radix.place(digits))

  place_of_word(radix, size)
  numbers.fewer_digits(a, b, radix.prime, size * radix.digits_per_word, digits)
}

// `total` is `start` plus or minus the other number's lowest words, apart from a carry.
proof fn carry_is_dropped(
  radix: Radix,
  total: Int,
  start: Int,
  sign: Int,
  other: [u64],
  size: Int,
  carry: Int,
) {
  require size >= 0, sign == 1 or sign == -1
  require total + sign * carry * radix.word_place(size)
    == start + sign * radix.low_value(other, size)
  claim congruent(total, start + sign * radix.value(other), radix.word_place(size))

  modulus = radix.word_place(size)
  values.low_words_agree(other, radix.base.value, size)
  higher = numbers.multiples_between(radix.low_value(other, size), radix.value(other), modulus)
  numbers.by_multiple(total, start + sign * radix.value(other), modulus, sign * (higher - carry))
}

proof fn top_word_is_cut(radix: Radix, before: [u64], after: [u64], digits: Int) {
  spec (whole, extra) = (digits / radix.digits_per_word, digits % radix.digits_per_word)

  require digits >= 0, radix.holds(before), after.size == whole + Int(extra > 0)
  require every at in 0..whole { after[at] == word_or_zero(before, at) }
  require extra == 0 or after[whole] == word_or_zero(before, whole) % radix.place(extra)

  claim radix.value(after) < radix.place(digits)
  claim congruent(radix.value(after), radix.value(before), radix.place(digits))

  (base, top) = (radix.base.value, word_or_zero(before, whole))
  values.same_words(before, after, base, whole)
  values.bounded(before, base, whole)
  place_of_word(radix, whole)
  power_of_sum(radix.prime, whole * radix.digits_per_word, extra)
  prove radix.place(digits) == radix.word_place(whole) * radix.place(extra)
  prove radix.value(after)
    == radix.low_value(before, whole) + top % radix.place(extra) * radix.word_place(whole)
  scaling_keeps_order(top % radix.place(extra), radix.place(extra), radix.word_place(whole))
  kept = radix.low_value(before, whole + 1)
  multiply_both_sides(
    top,
    top / radix.place(extra) * radix.place(extra) + top % radix.place(extra),
    radix.word_place(whole),
  )
  numbers.by_multiple(radix.value(after), kept, radix.place(digits), -(top / radix.place(extra)))
  values.low_words_agree(before, base, whole + 1)
  words_cover_digits(radix, kept, radix.value(before), whole + 1, digits)
  numbers.transitive(radix.value(after), kept, radix.value(before), radix.place(digits))
}

// A word is some low digits and some high ones.
pub proof fn word_has_room(radix: Radix, digits: Int) {
  require 0 <= digits <= radix.digits_per_word
  claim radix.place(digits) * radix.place(radix.digits_per_word - digits) == radix.base.value
  claim radix.place(digits) <= radix.base.value

  power_of_sum(radix.prime, digits, radix.digits_per_word - digits)
  power_grows_with_exponent(radix.prime, digits, radix.digits_per_word)
}

proof fn parts_fit(word: Int, high: Int, low: Int, divisor: Int, scale: Int) {
  require high * divisor <= word < divisor * scale, 0 <= low < divisor, scale >= 0
  claim high < scale and low * scale + scale <= divisor * scale

  scaling_keeps_order(high, scale, divisor)
  scaling_keeps_order(low, divisor, scale)
}
