// Strings of digits in a prime base, packed into words with the lowest word first.
//
// A word holds as many digits as fit below 2^63, so it's one digit in a larger base, which is a
// power of the prime. Arithmetic then works a word at a time, and reading a digit needs no
// conversion. The spare bit lets two words be added without overflow.

part proofs/radix

must only panic explicitly

import big
import ./numbers { congruent, digit_of }
import ./values { word_or_zero }
import ./word { Divisor, product_splits }

const max_base: u64 = 1 << 63

pub type Radix {
  pub readonly prime: u64,
  pub readonly digits_per_word: DigitsPerWord,
  pub readonly base: Divisor,
} where 2 <= prime < max_base
  claim @base.value == Int(@prime).power(@digits_per_word)
  claim @prime <= @base.value <= max_base and @base.value * @prime > max_base

type DigitsPerWord = Int where 1 <= it <= 63

// What a digit, or a word, at this position is worth.
pub spec fn Radix.place(self, at: Int) -> Int { Int(@prime).power(at) }
pub spec fn Radix.word_place(self, at: Int) -> Int { Int(@base.value).power(at) }

pub spec fn Radix.holds(self, words: [u64]) -> Bool { values.all_below(words, @base.value) }
pub spec fn Radix.value(self, words: [u64]) -> Int { values.full_value(words, @base.value) }

pub spec fn Radix.low_value(self, words: [u64], size: Int) -> Int {
  values.low_value(words, @base.value, size)
}

// The words are the lowest digits of n, with zeros above them in the top word.
pub spec fn Radix.spells(self, words: [u64], n: Int, digits: Int) -> Bool {
  @holds(words)
    and words.size == digits.ceil_div(@digits_per_word)
    and @value(words) < @place(digits)
    and congruent(@value(words), n, @place(digits))
}

pub fn Radix.new(prime: u64) -> Radix {
  require 2 <= prime < max_base
  claim result.prime == prime

  var base = prime, digits_per_word = 1
  while base <= max_base / prime {
    invariant base == Int(prime).power(digits_per_word) and digits_per_word >= 1
    invariant prime <= base <= max_base

    base *= prime
    digits_per_word += 1
  }

  proof power_grows_with_base(2, prime, digits_per_word)
  proof power_grows_with_exponent(2, 63, digits_per_word)
  proof shift_is_power(63)
  Radix { prime, digits_per_word, base: Divisor(base) }
}

pub fn Radix.words_for(self, digits: Size) -> Size { digits.ceil_div(@digits_per_word) }

// How many times one digit has to be doubled to fill a word.
pub inline fn Radix.doublings(self) -> Int {
  claim 0 <= result <= 6 and 1 << result >= @digits_per_word

  u64(@digits_per_word - 1).bit_width()
}

inline fn Radix.power(self, exponent: Int) -> u64 {
  proved require 0 <= exponent <= @digits_per_word
  claim result == @place(exponent)

  proof word_has_room(self, exponent)
  @prime.pow(exponent)
}

pub fn Radix.digit(self, words: [u64], at: Size) -> u64 {
  proved require @holds(words), at < words.size * @digits_per_word
  claim result == digit_of(@value(words), @prime, at)

  proof digit_of_word(self, words, at / @digits_per_word, at % @digits_per_word)
  words[at / @digits_per_word] / @power(at % @digits_per_word) % @prime
}

// Returns the lowest digits, one in each item.
pub fn Radix.unpack(self, words: [u64], count: Size) -> List<u64> {
  proved require @holds(words), @words_for(count) <= words.size
  claim result.size == count
  claim every at in 0..count { result[at] == digit_of(@value(words), @prime, at) }

  var digits = List.filled(@words_for(count) * @digits_per_word, u64(0))
  for at, word in words[..@words_for(count)] {
    // This is word / base in binary, rounded up by less than its last digit is worth. Each
    // multiplication by the prime then brings out the next digit, with no division.
    var fraction = @base.divide(word, 0).0 + 1
    for position in reverse 0..@digits_per_word {
      invariant every done in 0..(at + 1) * @digits_per_word {
        0 <= done - at * @digits_per_word < position
          or digits[done] == digit_of(@value(words), @prime, done)
      }

      proof next_fraction(fraction, word, @prime, position)
      proof digit_of_word(self, words, at, position)
      digits[at * @digits_per_word + position] = fraction.mul_high(@prime)
      fraction = fraction *% @prime
    }
  }

  digits.truncate(count)
  digits
}

pub fn Radix.pack(self, digits: [u64]) -> List<u64> {
  proved require values.all_below(digits, @prime)
  claim @holds(result) and @value(result) == values.full_value(digits, @prime)

  words = List.filled_by(@words_for(digits.size), at => {
    @pack_word(digits[at * @digits_per_word..].first_items(@digits_per_word))
  })

  proof packed_value(self, digits, words, words.size)
  proof values.low_words_agree(digits, @prime, words.size * @digits_per_word)
  words
}

fn Radix.pack_word(self, digits: [u64]) -> u64 {
  proved require values.all_below(digits, @prime), digits.size <= @digits_per_word
  claim result < @base.value and result == values.full_value(digits, @prime)

  proof word_has_room(self, digits.size)
  var word: u64 = 0
  for at, digit in reverse digits {
    invariant word < @place(digits.size - at) and word == values.full_value(digits[at..], @prime)

    proof values.lowest_word(digits[at..], @prime)
    proof scaling_keeps_order(word, @place(digits.size - at - 1), @prime)
    proof word_has_room(self, digits.size - at)
    word = word * @prime + digit
  }

  word
}

// Drops the higher digits or adds zeros, to leave this many.
pub fn Radix.resize(self, edit words: List<u64>, digits: Size) {
  proved require @holds(words)
  claim @spells(words, @value(old words), digits)

  size = @words_for(digits)
  words.truncate(size)
  words.grow_to(size, 0)
  in_top_word = digits % @digits_per_word
  if in_top_word > 0 { words[size - 1] %= @power(in_top_word) }
  proof top_word_is_cut(self, old words, words, digits)
}

// Returns the lowest digits, with zeros above them if there are too few.
pub fn Radix.resized(self, words: [u64], digits: Size) -> List<u64> {
  proved require @holds(words)
  claim @spells(result, @value(words), digits)

  var out = copy words.first_items(@words_for(digits))
  spec (size, kept) = (@words_for(digits), @value(out))
  proof {
    values.same_words(out, words, @base.value, size)
    values.low_words_agree(words, @base.value, size)
    words_cover_digits(self, kept, @value(words), size, digits)
  }

  @resize(edit out, digits)
  out
}

// Returns the lowest digits of the number times prime^places.
pub fn Radix.shifted_left(self, words: [u64], places: Int, digits: Size) -> List<u64> {
  require places >= 0
  proved require @holds(words)
  claim @spells(result, @value(words) * @place(places), digits)

  if places == 0 { return @resized(words, digits) }
  var out = List.filled(@words_for(digits), u64(0))
  if places >= digits {
    proof values.zeros_between(out, @base.value, 0, out.size)
    proof low_digits_are_zero(self, @value(words), places, digits)
    return out
  }

  skipped = places / @digits_per_word
  within_word = places % @digits_per_word
  staying = Divisor(@power(@digits_per_word - within_word))
  scale = @power(within_word)
  proof word_has_room(self, within_word)
  var spilled: u64 = 0
  prove skipped <= out.size
  proof values.zeros_between(out, @base.value, 0, skipped)
  for at in 0..out.size - skipped {
    invariant @holds(out) and spilled < scale
    invariant @low_value(out, skipped + at) + spilled * @word_place(skipped + at)
      == @low_value(words, at) * scale * @word_place(skipped)

    spec before = out
    (high, low) = staying.divide(0, word_at(words, at))
    proof parts_fit(word_or_zero(words, at), high, low, staying.value, scale)
    out[skipped + at] = low * scale + spilled
    proof {
      values.next_word(before, out, @base.value, skipped + at)
      power_of_sum(@base.value, skipped, at)
      multiply_both_sides(high * staying.value + low, word_or_zero(words, at), scale)
      multiply_both_sides(
        out[skipped + at] + high * @base.value,
        word_or_zero(words, at) * scale + spilled,
        @word_place(skipped + at),
      )
    }

    spilled = high
  }

  spec (shifted, wanted) = (@value(out), @value(words) * @place(places))
  proof shifted_words_agree(self, out, words, places, spilled)
  proof words_cover_digits(self, shifted, wanted, out.size, digits)
  @resize(edit out, digits)
  out
}

// Drops the lowest digits.
pub fn Radix.shift_right(self, edit words: List<u64>, places: Size) {
  proved require @holds(words), places / @digits_per_word <= words.size
  claim @holds(words) and @value(words) == @value(old words) / @place(places)
  claim words.size == (old words).size - places / @digits_per_word

  spec skipped = places / @digits_per_word
  words.remove_range(0, places / @digits_per_word)
  spec kept = words
  proof {
    values.splits(old words, @base.value, skipped, (old words).size)
    values.bounded(old words, @base.value, skipped)
    division_is_unique(
      @value(old words),
      @word_place(skipped),
      @value(kept),
      @low_value(old words, skipped),
    )
    place_splits(self, places)
    big.division_by_product(
      @value(old words),
      @word_place(skipped),
      @place(places % @digits_per_word),
    )
  }

  within_word = places % @digits_per_word
  if within_word == 0 { return }
  leaving = Divisor(@power(within_word))
  scale = @power(@digits_per_word - within_word)
  proof word_has_room(self, within_word)
  var spilled: u64 = 0
  for at in reverse 0..words.size {
    invariant every lower in 0..at { words[lower] == kept[lower] }
    invariant @value(words[at..]) * leaving.value + spilled == @value(kept[at..])

    spec higher = words[at + 1..]
    (high, low) = leaving.divide(0, words[at])
    proof parts_fit(words[at], high, spilled, leaving.value, scale)
    words[at] = spilled * scale + high
    proof {
      prove words[at..][1..] == higher and kept[at..][1..] == kept[at + 1..]
      values.lowest_word(words[at..], @base.value)
      values.lowest_word(kept[at..], @base.value)
      prove words[at] * leaving.value + low == spilled * @base.value + kept[at]
    }

    spilled = low
  }

  proof division_is_unique(@value(kept), leaving.value, @value(words), spilled)
}

// Drops some of the zeros that end a number of this many digits.
pub fn Radix.drop_zeros(self, edit words: List<u64>, zeros: Size, digits: Size) {
  proved require @spells(words, @value(words), digits),
    @value(words) > 0,
    @value(words) % @place(zeros) == 0
  claim zeros < digits and @spells(words, @value(words), digits - zeros)
  claim @value(words) * @place(zeros) == @value(old words)

  proof zeros_leave_digits(self, @value(words), zeros, digits)
  @shift_right(edit words, zeros)
  spec before = words
  words.truncate(@words_for(digits - zeros))
  proof top_words_are_zero(self, before, words, digits - zeros)
}

// Returns the position of the lowest digit that isn't zero.
pub fn Radix.lowest_nonzero(self, words: [u64]) -> Size? {
  proved require @holds(words)
  claim (result is none) == (@value(words) == 0)
  claim if result is some(zeros) { @value(words) % @place(zeros) == 0 }

  proof if words.all(word => word == 0) { values.zeros_between(words, @base.value, 0, words.size) }
  at = try words.find_where(word => word != 0)
  proof ends_in_zeros(self, words, at)
  at * @digits_per_word + @zeros_in(words[at])
}

// Returns how many times the prime divides a number.
pub fn Radix.zeros_in(self, number: u64) -> Size {
  require number != 0
  claim result == numbers.valuation_of(number, @prime) and result < 64

  var rest = number, zeros = 0
  while rest % @prime == 0 {
    decreases rest
    invariant rest != 0
      and zeros + numbers.valuation_of(rest, @prime) == numbers.valuation_of(number, @prime)
    invariant 0 <= zeros < 64 and rest <= u64.max_value() >> zeros

    prove rest / @prime <= rest / 2
    rest /= @prime
    zeros += 1
  }

  zeros
}

// The next three change `words` in place, and drop what's carried out of its top word.

pub fn Radix.add(self, edit words: [u64], other: [u64]) {
  proved require @holds(words), @holds(other)
  claim @holds(words)
  claim congruent(@value(words), @value(old words) + @value(other), @word_place(words.size))

  base = @base.value
  var carry: u64 = 0
  for at, edit word in words {
    invariant carry <= 1 and @holds(words)
    invariant every later in at..words.size { words[later] == (old words)[later] }
    invariant @low_value(words, at) + carry * @word_place(at)
      == @low_value(old words, at) + @low_value(other, at)

    spec before = words
    total = word +% word_at(other, at) +% carry
    carry = u64(total >= base)
    word = min(total, total -% base)
    proof values.next_word(before, words, base, at)
    proof multiply_both_sides(word + carry * base, total, @word_place(at))
  }

  proof carry_is_dropped(self, @value(words), @value(old words), 1, other, words.size, carry)
}

pub fn Radix.subtract(self, edit words: [u64], other: [u64]) {
  proved require @holds(words), @holds(other)
  claim @holds(words)
  claim congruent(@value(words), @value(old words) - @value(other), @word_place(words.size))

  var borrow: u64 = 0
  for at, edit word in words {
    invariant borrow <= 1 and @holds(words)
    invariant @low_value(words, at) - borrow * @word_place(at)
      == @low_value(old words, at) - @low_value(other, at)

    spec (before, difference) = (words, word - word_or_zero(other, at) - borrow)
    (word, borrow) = @subtract_word(word, word_at(other, at) +% borrow)
    proof values.next_word(before, words, @base.value, at)
    proof multiply_both_sides(word - borrow * @base.value, difference, @word_place(at))
  }

  proof carry_is_dropped(self, @value(words), @value(old words), -1, other, words.size, borrow)
}

pub fn Radix.negate(self, edit words: [u64]) {
  proved require @holds(words)
  claim @holds(words) and congruent(@value(words), -@value(old words), @word_place(words.size))

  var borrow: u64 = 0
  for at, edit word in words {
    invariant borrow <= 1 and @holds(words)
    invariant @low_value(words, at) - borrow * @word_place(at) == -@low_value(old words, at)

    spec (before, difference) = (words, 0 - Int(word) - borrow)
    (word, borrow) = @subtract_word(0, word +% borrow)
    proof values.next_word(before, words, @base.value, at)
  }
}

// Returns the difference and the borrow. A difference that wrapped is the larger of the two
// choices, so `min` picks the right one without a branch.
inline fn Radix.subtract_word(self, a: u64, b: u64) -> (u64, u64) {
  proved require a < @base.value, b <= @base.value
  claim result.1 == Int(a < b) and result.0 == if a < b { a - b + @base.value } else { a - b }

  difference = a -% b
  (min(difference, difference +% @base.value), u64(a < b))
}

// A number has endless zeros above its words.
pub inline fn word_at(words: [u64], at: Size) -> u64 { words.get(at) else 0 }
