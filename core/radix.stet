// Strings of digits in a prime base, packed into words with the lowest word first.
//
// A word holds as many digits as fit below 2^63, so it's one digit in a larger base, which is a
// power of the prime. Arithmetic then works a word at a time, and reading a digit needs no
// conversion. The spare bit lets two words be added without overflow.
import ./word { Divisor }

const max_base: u64 = 1 << 63

pub type Radix {
  pub readonly prime: u64,
  pub readonly digits_per_word: DigitsPerWord,
  pub readonly base: Divisor,
} where 2 <= prime < max_base

type DigitsPerWord = Int where 1 <= it <= 63

pub fn Radix.new(prime: u64) -> Radix {
  require 2 <= prime < max_base

  var base = prime, digits_per_word = 1
  while base <= max_base / prime {
    base *= prime
    digits_per_word += 1
  }

  Radix { prime, digits_per_word, base: Divisor(base) }
}

pub fn Radix.words_for(self, digits: Size) -> Size { digits.ceil_div(@digits_per_word) }

pub fn Radix.digit(self, words: [u64], at: Size) -> u64 {
  words[at / @digits_per_word] / @prime.pow(at % @digits_per_word) % @prime
}

// Returns the lowest digits, one in each item.
pub fn Radix.unpack(self, words: [u64], count: Size) -> List<u64> {
  var digits = List.filled(@words_for(count) * @digits_per_word, u64(0))
  for at, word in words[..@words_for(count)] {
    // This is word / base in binary, rounded up by less than its last digit is worth. Each
    // multiplication by the prime then brings out the next digit, with no division.
    var fraction = @base.divide(word, 0).0 + 1
    for position in reverse 0..@digits_per_word {
      digits[at * @digits_per_word + position] = fraction.mul_high(@prime)
      fraction = fraction *% @prime
    }
  }

  digits.truncate(count)
  digits
}

pub fn Radix.pack(self, digits: [u64]) -> List<u64> {
  digits.chunks(@digits_per_word).map(chunk => {
    var word: u64 = 0
    for _, digit in reverse chunk { word = word * @prime + digit }
    word
  })
}

// Drops the higher digits or adds zeros, to leave this many.
pub fn Radix.resize(self, edit words: List<u64>, digits: Size) {
  size = @words_for(digits)
  words.truncate(size)
  words.grow_to(size, 0)
  in_top_word = digits % @digits_per_word
  if in_top_word > 0 { words[size - 1] %= @prime.pow(in_top_word) }
}

// Returns the lowest digits, with zeros above them if there are too few.
pub fn Radix.resized(self, words: [u64], digits: Size) -> List<u64> {
  var out = copy words.first_items(@words_for(digits))
  @resize(edit out, digits)
  out
}

// Returns the lowest digits of the number times prime^places.
pub fn Radix.shifted_left(self, words: [u64], places: Int, digits: Size) -> List<u64> {
  require places >= 0

  if places == 0 { return @resized(words, digits) }
  var out = List.filled(@words_for(digits), u64(0))
  if places >= digits { return out }
  skipped = places / @digits_per_word
  within_word = places % @digits_per_word
  staying = Divisor(@prime.pow(@digits_per_word - within_word))
  scale = @prime.pow(within_word)
  var spilled: u64 = 0
  for at in 0..out.size - skipped {
    (high, low) = staying.divide(0, word_at(words, at))
    out[skipped + at] = low * scale + spilled
    spilled = high
  }

  @resize(edit out, digits)
  out
}

// Drops the lowest digits.
pub fn Radix.shift_right(self, edit words: List<u64>, places: Size) {
  words.remove_range(0, places / @digits_per_word)
  within_word = places % @digits_per_word
  if within_word == 0 { return }
  leaving = Divisor(@prime.pow(within_word))
  scale = @prime.pow(@digits_per_word - within_word)
  var spilled: u64 = 0
  for at in reverse 0..words.size {
    (high, low) = leaving.divide(0, words[at])
    words[at] = spilled * scale + high
    spilled = low
  }
}

// Returns the position of the lowest digit that isn't zero.
pub fn Radix.lowest_nonzero(self, words: [u64]) -> Size? {
  at = try words.find_where(word => word != 0)
  at * @digits_per_word + @zeros_in(words[at])
}

// Returns how many times the prime divides a number.
pub fn Radix.zeros_in(self, number: u64) -> Size {
  require number != 0

  var rest = number, zeros = 0
  while rest % @prime == 0 {
    decreases rest

    rest /= @prime
    zeros += 1
  }

  zeros
}

// The next three change `words` in place, and drop what's carried out of its top word.

pub fn Radix.add(self, edit words: [u64], other: [u64]) {
  base = @base.value
  var carry: u64 = 0
  for at, edit word in words {
    total = word +% word_at(other, at) +% carry
    carry = u64(total >= base)
    word = min(total, total -% base)
  }
}

pub fn Radix.subtract(self, edit words: [u64], other: [u64]) {
  var borrow: u64 = 0
  for at, edit word in words {
    (word, borrow) = @subtract_word(word, word_at(other, at) +% borrow)
  }
}

pub fn Radix.negate(self, edit words: [u64]) {
  var borrow: u64 = 0
  for edit word in words { (word, borrow) = @subtract_word(0, word +% borrow) }
}

// Returns the difference and the borrow. A difference that wrapped is the larger of the two
// choices, so `min` picks the right one without a branch.
inline fn Radix.subtract_word(self, a: u64, b: u64) -> (u64, u64) {
  difference = a -% b
  (min(difference, difference +% @base.value), u64(a < b))
}

// A number has endless zeros above its words.
pub inline fn word_at(words: [u64], at: Size) -> u64 { words.get(at) else 0 }
