// The lemmas behind the claims of word_roots.stet.
part of word_roots

proof fn is_one(remainder: u64, n: Int, modulus: u64) {
  require remainder < modulus, congruent(remainder, n, modulus)
  claim if modulus > 1 { (remainder == 1) == congruent(n, 1, modulus) }

  numbers.symmetric(remainder, n, modulus)
  if congruent(n, 1, modulus) {
    transitive(remainder, n, 1, modulus)
    numbers.same_remainder(remainder, 1, modulus)
  }
}
