// The lemmas behind the claims of padic.stet and its laws.
part of padic

proof fn lowest_digit(x: Padic) {
  require x.valuation < x.precision
  claim x.unit() % x.prime.value() == x.words[0] % x.prime.value()
  claim x.unit() % x.prime.value() != 0
    and congruent(x.unit(), x.words[0], x.prime.radix.base.value)

  radix = x.prime.radix
  values.lowest_word(x.words, radix.base.value)
  numbers.by_multiple(x.unit(), x.words[0], radix.base.value, radix.value(x.words[1..]))
  numbers.fewer_digits(x.unit(), x.words[0], radix.prime, radix.digits_per_word, 1)
  numbers.same_remainder(x.unit(), x.words[0], radix.prime)
}

proof fn few_words(radix: Radix, digits: Size) {
  claim (digits <= products.max_proved_words * radix.digits_per_word)
    == (radix.words_for(digits) <= products.max_proved_words)

  scaling_keeps_order(radix.words_for(digits), products.max_proved_words, radix.digits_per_word)
}

// Words that are top / bottom still are once they've been cut down to z's digits.
proof fn cut_keeps_quotient(z: Padic, words: [u64], top: Int, bottom: Int) {
  spec radix = z.prime.radix
  spec modulus = radix.place(z.significant_digits())
  spec is_quotient = congruent(radix.value(words) * bottom, top, radix.word_place(words.size))

  require words.size == radix.words_for(z.significant_digits())
  require congruent(z.unit(), radix.value(words), modulus)

  claim if is_quotient { congruent(z.unit() * bottom, top, modulus) }
  claim z.is_short() == (words.size <= products.max_proved_words)

  few_words(radix, z.significant_digits())
  if is_quotient {
    words_cover_digits(radix, radix.value(words) * bottom, top, words.size, z.significant_digits())
    numbers.products_agree(z.unit(), radix.value(words), bottom, bottom, modulus)
    transitive(z.unit() * bottom, radix.value(words) * bottom, top, modulus)
  }
}

proof fn powers_share_digits(x: Padic, a: Int, times: Int) {
  require x.stands_for(a, x.valuation), times > 0
  claim congruent(x.unit().power(times), a.power(times), x.prime.place(x.digits_when_raised(times)))

  (p, digits, unit) = (x.prime.value(), x.significant_digits(), x.unit())
  if digits == 0 {
    numbers.by_multiple(unit.power(times), a.power(times), 1, unit.power(times) - a.power(times))
    return
  }

  if p == 2 and digits == 1 and times % 2 == 0 {
    lowest_digit(x)
    prove unit == 1 and a == 1 - 2 * numbers.multiples_between(1, a, 2)
    numbers.odd_square(a)
    numbers.by_multiple(1, a * a, 8, -(a * a / 8))
    numbers.powers_gain_digits(1, a * a, 2, 3, times / 2)
    prove a.power(2) == a * a and unit.power(2) == 1
    power_of_power(a, 2, times / 2)
    power_of_power(unit, 2, times / 2)
  } else {
    numbers.powers_gain_digits(unit, a, p, digits, times)
  }
}
