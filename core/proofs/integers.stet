// The lemmas behind the claims of integers.stet.
part of integers

spec fn joined(pieces: [Nat], base: Int) -> Int {
  last = pieces.last() else return 0
  joined(pieces[..pieces.size - 1], base) + last.value() * base.power(pieces.size - 1)
}

// The pieces are n's digits in this base.
spec fn are_digits(pieces: [Nat], base: Int, n: Int) -> Bool {
  joined(pieces, base) == n and every at in 0..pieces.size { pieces[at].value() < base }
}

spec fn square(n: Nat) -> Int { n.value() * n.value() }

proof fn below_square(n: Nat, top: Nat) {
  require 2 * (top.bit_length() - 1) >= n.bit_length()
  claim n.value() < square(top)

  bits = top.bit_length() - 1
  big.exponents_add(2, bits, bits)
  big.power_of_two_is_monotonic(n.bit_length(), 2 * bits)
}

proof fn two_more_pieces(pieces: [Nat], base: Int, at: Int) {
  require at >= 0, pieces.size == 2 * at + 2
  claim joined(pieces, base)
    == joined(pieces[..2 * at], base)
      + (pieces[2 * at].value() + base * pieces[2 * at + 1].value()) * (base * base).power(at)

  power_of_product(base, base, at)
  power_of_sum(base, at, at)
  prove base.power(2 * at + 1) == base * (base * base).power(at)
}

proof fn pieces_are_words(pieces: [Nat], words: [u64], base: u64) {
  require pieces.size <= words.size, every at in 0..pieces.size { pieces[at].value() == words[at] }
  claim joined(pieces, base) == values.low_value(words, base, pieces.size)

  if pieces.size > 0 { pieces_are_words(pieces[..pieces.size - 1], words, base) }
}
