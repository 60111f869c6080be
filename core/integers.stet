// Converts between big integers, which are binary, and words in another base.
import big { Nat }

// Returns a number's words, lowest first. There may be zeros at the top.
pub fn to_words(n: Nat, base: u64) -> List<u64> {
  require base >= 2

  if n.to_u64() is some(small) and small < base { return [small] }

  // The number is cut in half again and again, since a few long divisions are faster than one
  // short division for each word.
  var powers: List<Nat> = [Nat.from_u64(base)]
  while powers.last() is some(top) and 2 * (top.bit_length() - 1) < n.bit_length() {
    powers.push(top.mul(top))
  }

  var pieces: List<Nat> = [n]
  for _, power in reverse powers { pieces = pieces.flat_map(piece => halves(piece, power)) }

  pieces.map(piece => piece.to_u64() else panic("each piece is below the base"))
}

fn halves(n: Nat, power: Nat) -> List<Nat> {
  division = n.div_rem(power) else panic("a power of the base isn't 0")
  [division.remainder, division.quotient]
}

pub fn from_words(words: [u64], base: u64) -> Nat {
  scale = Nat.from_u64(base)
  var n = Nat.zero()
  for _, word in reverse words { n = n.mul(scale).add(Nat.from_u64(word)) }
  n
}
