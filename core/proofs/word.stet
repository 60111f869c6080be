// The lemmas behind the claims of word.stet.
part of word

proof fn shift_normalizes(value: u64, shift: Int) {
  require value >= 1, shift == value.leading_zeros()
  claim shift <= 63 and (value <<% shift) == value * (1 << shift) and (value <<% shift) >= 1 << 63
}

proof fn shift_spans_words(high: u64, low: u64, shift: Int) {
  require 0 <= shift <= 63, high * (1 << shift) < 1 << 64
  claim ((high <<% shift) | ((low >> 1) >> (63 - shift))) * (1 << 64) + (low <<% shift)
    == (high * (1 << 64) + low) * (1 << shift)
}

pub proof fn product_splits(a: u64, b: u64) {
  claim a.mul_high(b) * (1 << 64) + (a *% b) == a * b
  claim a.mul_high(b) < u64.max_value()
}

pub proof fn product_can_be_divided(a: u64, b: u64, divisor: u64) {
  require a < divisor
  claim a.mul_high(b) < divisor and a.mul_high(b) * (1 << 64) + (a *% b) == a * b

  product_splits(a, b)
}

// This is Theorem 2 of Möller and Granlund. `rest` is what the estimate leaves, before it wraps.
proof fn estimate_is_close(
  divisor: Int,
  reciprocal: Int,
  top: Int,
  bottom: Int,
  estimate: Int,
  fraction: Int,
) {
  require 1 << 63 <= divisor < 1 << 64, is_reciprocal(reciprocal, divisor)
  require 0 <= top < divisor, 0 <= bottom < 1 << 64, 0 <= fraction < 1 << 64
  require (estimate - 1) * (1 << 64) + fraction == top * reciprocal + top * (1 << 64) + bottom

  spec rest = top * (1 << 64) + bottom - estimate * divisor
  claim -divisor <= rest and fraction - (1 << 64) < rest < max((1 << 64) - divisor, fraction)

  spec gap = (1 << 64) - divisor
  multiply_both_sides(
    (estimate - 1) * (1 << 64) + fraction,
    top * reciprocal + top * (1 << 64) + bottom,
    divisor,
  )
  spec error = (1 << 128) - ((1 << 64) + reciprocal) * divisor

  // Both bounds come from this identity, in which the reciprocal's error is at most the divisor.
  prove rest * (1 << 64) == top * error + bottom * gap + fraction * divisor - (1 << 64) * divisor

  product_grows(bottom, gap, (1 << 64) - 1, gap)
  product_grows(gap, gap, max(gap, fraction), gap)
  scaling_keeps_order(fraction, 1 << 64, gap)
}
