// What a value means, in exact integers. The claims are written in these terms, and none of this is
// built.
part of padic

// p^n, or 1 if n is negative.
pub spec fn Prime.place(self, n: Int) -> Int { @radix.place(n) }

// The integer that the significant digits spell.
pub spec fn Padic.unit(self) -> Int { @prime.radix.value(@words) }

// The integer that the known digits spell from `lowest` up, which can't be above the valuation.
pub spec fn Padic.known_from(self, lowest: Int) -> Int {
  claim result >= 0

  @unit() * @prime.place(@valuation - lowest)
}

// Whether the number n * p^lowest has every digit that this value knows. It's false unless `lowest`
// is low enough to take in all the significant digits.
pub spec fn Padic.stands_for(self, n: Int, lowest: Int) -> Bool {
  lowest <= @valuation and congruent(@known_from(lowest), n, @prime.place(@precision - lowest))
}

// Whether the fraction has every digit that this value knows.
pub spec fn Padic.matches(self, top: Int, bottom: Int) -> Bool {
  p = @prime.value()
  valuation = valuation_of(top, p) - valuation_of(bottom, p)
  if bottom == 0 { return false }
  if top == 0 or valuation >= @precision { return @valuation == @precision }
  @valuation == valuation
    and congruent(
      @unit() * unit_of(bottom, p),
      unit_of(top, p),
      @prime.place(@precision - valuation),
    )
}

// The digits of a product, a quotient, a power or a root are proved if it has at most 159 words,
// which is 3,498 digits in base 7. Longer ones use transforms, which are only tested.
pub spec fn Padic.is_short(self) -> Bool {
  @significant_digits() <= products.max_proved_words * @prime.radix.digits_per_word
}

// An integer of that many words needs no transforms, however long a value it multiplies or divides.
pub spec fn Prime.is_small(self, n: Int) -> Bool { products.is_short(@radix, n.abs()) }

// Whether the significant digits are those of n^exponent, where the exponent may be negative.
pub spec fn Padic.has_unit_power(self, n: Int, exponent: Int) -> Bool {
  modulus = @prime.place(@significant_digits())
  if exponent >= 0 {
    congruent(@unit(), n.power(exponent), modulus)
  } else {
    congruent(@unit() * n.power(-exponent), 1, modulus)
  }
}

// How many significant digits a power has, if its exponent is `times` in size and isn't 0.
pub spec fn Padic.digits_when_raised(self, times: Int) -> Int {
  (p, digits) = (@prime.value(), @significant_digits())
  if digits == 0 { return 0 }
  digits + valuation_of(times, p) + Int(p == 2 and digits == 1 and times % 2 == 0)
}

// Whether the lowest significant digits pass Euler's criterion, or in base 2 are 001.
pub spec fn Padic.ends_like_square(self) -> Bool {
  p = @prime.value()
  if p == 2 { return @significant_digits() >= 3 and @unit() % 8 == 1 }
  congruent((@unit() % p).power(p / 2), 1, p)
}
