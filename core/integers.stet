// Converts between big integers, which are binary, and words in another base.

part proofs/integers

must only panic explicitly

import big { Nat }
import ./values

// Returns a number's words, lowest first. There may be zeros at the top.
pub fn to_words(n: Nat, base: u64) -> List<u64> {
  require base >= 2
  claim values.all_below(result, base) and values.full_value(result, base) == n.value()

  if n.to_u64() is some(small) and small < base { return [small] }

  // The number is cut in half again and again, since a few long divisions are faster than one
  // short division for each word.
  var powers: List<Nat> = [Nat.from_u64(base)]
  while powers.last() is some(top) and 2 * (top.bit_length() - 1) < n.bit_length() {
    invariant every at in 1..powers.size { powers[at].value() == square(powers[at - 1]) }

    powers.push(top.mul(top))
  }

  var pieces: List<Nat> = [n]
  proof below_square(n, powers[powers.size - 1])
  for at, power in reverse powers {
    invariant are_digits(pieces, if at == 0 { base } else { square(powers[at - 1]) }, n.value())

    pieces = halved(pieces, power)
  }

  words = pieces.map(piece => piece.to_u64() else panic("each piece is below the base"))
  proof pieces_are_words(pieces, words, base)
  words
}

fn halved(pieces: [Nat], power: Nat) -> List<Nat> {
  proved require every at in 0..pieces.size { pieces[at].value() < square(power) }
  claim are_digits(result, power.value(), joined(pieces, square(power)))

  var halves = List<Nat>()
  for at, piece in pieces {
    invariant are_digits(halves, power.value(), joined(pieces[..at], square(power)))

    spec before = halves
    division = piece.div_rem(power) else panic("a power of the base isn't 0")
    halves.push(division.remainder)
    halves.push(division.quotient)
    proof {
      prove halves[..2 * at] == before and pieces[..at + 1][..at] == pieces[..at]
      two_more_pieces(halves, power.value(), at)
    }
  }

  halves
}

pub fn from_words(words: [u64], base: u64) -> Nat {
  scale = Nat.from_u64(base)
  var n = Nat.zero()
  for _, word in reverse words { n = n.mul(scale).add(Nat.from_u64(word)) }
  n
}
