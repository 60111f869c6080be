// What a value means, in exact integers. The claims are written in these terms, and none of this is
// built.
part of padic

// p^n, or 1 if n is negative.
pub spec fn Prime.place(self, n: Int) -> Int { @radix.place(n) }

// The integer that the significant digits spell.
pub spec fn Padic.unit(self) -> Int { @prime.radix.value(@words) }

// The integer that the known digits spell from `lowest` up, which can't be above the valuation.
pub spec fn Padic.known_from(self, lowest: Int) -> Int {
  claim result >= 0

  @unit() * @prime.place(@valuation - lowest)
}

// Whether the number n * p^lowest has every digit that this value knows. It's false unless `lowest`
// is low enough to take in all the significant digits.
pub spec fn Padic.stands_for(self, n: Int, lowest: Int) -> Bool {
  lowest <= @valuation and congruent(@known_from(lowest), n, @prime.place(@precision - lowest))
}
