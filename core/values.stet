// The number that a string of words stands for, in which the claims are written. None of this is
// built.
import ./numbers { congruent }

// The number in the lowest `size` words, with zeros above them if there are too few.
pub spec fn low_value(words: [u64], base: u64, size: Int) -> Int {
  decreases size
  claim result >= 0

  if size <= 0 { return 0 }
  low_value(words, base, size - 1) + word_or_zero(words, size - 1) * Int(base).power(size - 1)
}

pub spec fn full_value(words: [u64], base: u64) -> Int { low_value(words, base, words.size) }

pub spec fn word_or_zero(words: [u64], at: Int) -> Int {
  if 0 <= at < words.size { words[at] } else { 0 }
}

pub spec fn all_below(words: [u64], base: u64) -> Bool {
  every at in 0..words.size { words[at] < base }
}

pub proof fn same_words(a: [u64], b: [u64], base: u64, size: Int) {
  require every at in 0..size { word_or_zero(a, at) == word_or_zero(b, at) }
  decreases size
  claim low_value(a, base, size) == low_value(b, base, size)

  if size > 0 { same_words(a, b, base, size - 1) }
}

// What a loop needs when it has written the next word.
pub proof fn next_word(before: [u64], after: [u64], base: u64, at: Int) {
  require 0 <= at < after.size, before.size == after.size
  require every lower in 0..at { before[lower] == after[lower] }
  claim low_value(after, base, at + 1)
    == low_value(before, base, at) + after[at] * Int(base).power(at)
  claim Int(base).power(at + 1) == base * Int(base).power(at)
}

pub proof fn zeros_between(words: [u64], base: u64, low: Int, high: Int) {
  require 0 <= low <= high, every at in low..high { word_or_zero(words, at) == 0 }
  decreases high
  claim low_value(words, base, high) == low_value(words, base, low)

  if low < high { zeros_between(words, base, low, high - 1) }
}

pub proof fn bounded(words: [u64], base: u64, size: Int) {
  require base >= 1, every at in 0..size { word_or_zero(words, at) < base }
  decreases size
  claim low_value(words, base, size) < Int(base).power(size)

  if size > 0 { bounded(words, base, size - 1) }
}

pub proof fn splits(words: [u64], base: u64, at: Int, size: Int) {
  require 0 <= at <= size, at <= words.size
  decreases size
  claim low_value(words, base, size)
    == low_value(words, base, at) + Int(base).power(at) * low_value(words[at..], base, size - at)

  if at < size {
    splits(words, base, at, size - 1)
    power_of_sum(base, at, size - 1 - at)
  }
}

pub proof fn low_words_agree(words: [u64], base: u64, size: Int) {
  require base >= 1, size >= 0
  claim congruent(low_value(words, base, size), full_value(words, base), Int(base).power(size))
  claim if size >= words.size { low_value(words, base, size) == full_value(words, base) }

  if size < words.size { splits(words, base, size, words.size) }
}

pub proof fn lowest_word(words: [u64], base: u64) {
  require words.size > 0
  claim full_value(words, base) == words[0] + base * full_value(words[1..], base)

  splits(words, base, 1, words.size)
}
