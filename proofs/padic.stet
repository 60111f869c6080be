// The lemmas behind the claims of padic.stet and its laws.
part of padic

proof fn lowest_digit(x: Padic) {
  require x.valuation < x.precision
  claim x.unit() % x.prime.value() == x.words[0] % x.prime.value()
  claim x.unit() % x.prime.value() != 0
    and congruent(x.unit(), x.words[0], x.prime.radix.base.value)

  radix = x.prime.radix
  values.lowest_word(x.words, radix.base.value)
  numbers.by_multiple(x.unit(), x.words[0], radix.base.value, radix.value(x.words[1..]))
  numbers.same_remainder(x.unit(), x.words[0], radix.prime)
}

// Words that are top / bottom still are once they've been cut down to z's digits.
proof fn cut_keeps_quotient(z: Padic, words: [u64], top: Int, bottom: Int) {
  spec radix = z.prime.radix
  spec modulus = radix.place(z.significant_digits())
  spec is_quotient = congruent(radix.value(words) * bottom, top, radix.word_place(words.size))

  require words.size == radix.words_for(z.significant_digits())
  require congruent(z.unit(), radix.value(words), modulus)

  claim if is_quotient { congruent(z.unit() * bottom, top, modulus) }
  claim z.is_short() == (words.size <= products.max_proved_words)

  if is_quotient {
    words_cover_digits(radix, radix.value(words) * bottom, top, words.size, z.significant_digits())
  }
}

proof fn powers_share_digits(x: Padic, a: Int, times: Int) {
  require x.stands_for(a, x.valuation), times > 0
  claim congruent(x.unit().power(times), a.power(times), x.prime.place(x.digits_when_raised(times)))

  (p, digits, unit) = (x.prime.value(), x.significant_digits(), x.unit())
  if digits == 0 { return }

  if p == 2 and digits == 1 and times % 2 == 0 {
    prove unit == 1 and a == 1 - 2 * numbers.multiples_between(1, a, 2)
    numbers.powers_gain_digits(1, a * a, 2, 3, times / 2)
    prove a.power(2) == a * a and unit.power(2) == 1
    power_of_power(a, 2, times / 2)
    power_of_power(unit, 2, times / 2)
  } else {
    numbers.powers_gain_digits(unit, a, p, digits, times)
  }
}

proof fn same_valuation(x: Padic, unit: Int, zeros: Int, lowest: Int) {
  require zeros >= 0, lowest + zeros < x.precision, unit % x.prime.value() != 0
  require x.stands_for(unit * x.prime.place(zeros), lowest)
  claim x.valuation == lowest + zeros

  (p, rest) = (x.prime.value(), x.precision - lowest - zeros)
  multiple =
    numbers.multiples_between(x.known_from(lowest), unit * p.power(zeros), p.power(rest + zeros))
  known = unit + multiple * p.power(rest)
  power_of_sum(p, rest, zeros)
  numbers.both_or_neither_divisible(known, unit, p, rest)
  numbers.factors_are_unique(known, p, zeros)
  prove x.unit() != 0
  lowest_digit(x)
  numbers.factors_are_unique(x.unit(), p, x.valuation - lowest)
}

// A value looks zero exactly when the numbers that it stands for end in zeros that far.
proof fn stands_for_zeros(x: Padic, n: Int, lowest: Int) {
  spec modulus = x.prime.place(x.precision - lowest)

  require x.stands_for(n, lowest)

  claim (x.valuation == x.precision) == congruent(n, 0, modulus)

  (p, zeros) = (x.prime.value(), x.valuation - lowest)
  if x.valuation < x.precision and congruent(n, 0, modulus) {
    lowest_digit(x)
    power_of_sum(p, x.significant_digits(), zeros)
    scaling_keeps_order(x.unit(), p.power(x.significant_digits()), p.power(zeros))
    transitive(x.known_from(lowest), n, 0, modulus)
  }
}

proof fn has_every_digit(x: Padic, n: Int) {
  spec p = x.prime.value()

  require x.stands_for(n.abs(), 0), 0 < n.abs() < x.prime.place(x.precision)

  claim x.valuation < x.precision and x.valuation == valuation_of(n, p) and x.unit() <= n.abs()
  claim unit_of(n, p) == if n < 0 { -x.unit() } else { x.unit() }

  power_of_sum(p, x.significant_digits(), x.valuation)
  scaling_keeps_order(x.unit(), p.power(x.significant_digits()), p.power(x.valuation))
  prove x.unit() * p.power(x.valuation) == n.abs()
  lowest_digit(x)
  numbers.factors_are_unique(x.unit(), p, x.valuation)
  numbers.factors_are_unique(-x.unit(), p, x.valuation)
}

proof fn negative_quotient(quotient: Padic, negative: Padic, top: Int, bottom: Int) {
  spec modulus = quotient.prime.place(quotient.significant_digits())

  require congruent(negative.unit(), -quotient.unit(), modulus)
  require congruent(quotient.unit() * bottom, top, modulus)

  claim congruent(negative.unit() * bottom, -top, modulus)
  claim congruent(negative.unit() * -bottom, top, modulus)
}

proof fn int_is_small(prime: Prime, n: Int) {
  require n.abs() <= 1 << 63
  claim prime.is_small(n) and valuation_of(n, prime.value()) < 64

  (p, base) = (prime.value(), prime.radix.base.value)
  shift_is_power(64)
  power_grows_with_base(2, base, 64)
  power_grows_with_exponent(base, 64, products.max_proved_words)
  power_grows_with_base(2, p, 64)
  power_grows_with_exponent(p, 64, valuation_of(n, p))
  scaling_keeps_order(unit_of(n, p), 0, p.power(valuation_of(n, p)))
}

proof fn last_three_bits(x: Padic) {
  require x.prime.value() == 2
  claim numbers.digit_of(x.unit(), 2, 1) == x.unit() / 2 % 2
  claim numbers.digit_of(x.unit(), 2, 2) == x.unit() / 4 % 2
  claim x.prime.place(1) == 2 and x.prime.place(2) == 4 and x.prime.place(3) == 8
}
