// Finds the columns of a long multiplication in n log n time, by number-theoretic transforms.
//
// A column is worked out modulo four primes of 46 bits, which lie side by side in the lanes of one
// vector of floats. So every step is a whole vector instruction, with no shuffles. The floats only
// ever hold integers, and a fused multiply-add recovers what a product rounds away, so the
// arithmetic is exact. The primes' product is above 2^183, and no column is above 2^162.

part proofs/convolution

must only panic explicitly

import big { Nat }
import ./word { Divisor, Sum }

// An integer modulo each prime. It may be negative, or a few times the prime in size.
type Row = [F64; 4]

const max_levels = 36
pub const max_size = 1 << max_levels

// Each is 1 more than a multiple of 2^max_levels, so a power of a non-square has that order.
const moduli: [u64; 4] = [(1020 << 36) + 1, (1005 << 36) + 1, (1002 << 36) + 1, (978 << 36) + 1]
const non_squares: [u64; 4] = [7, 7, 5, 7]

// The columns of a product, where column `size + n` has been added to column n.
pub type Columns { rows: List<Row> } where rows.size > 0

// The size can't be above 2^36, which would take two terabytes for each operand.
pub fn Columns.of(a: [u64], b: [u64], size: Size) -> Columns {
  require size.is_power_of_two(), 2 <= size <= max_size, a.size <= size, b.size <= size

  twiddles = twiddles_for(size)
  scale = scales[size.trailing_zeros()]
  var rows = load(a, size)
  forward(edit rows, twiddles, 0)
  if a == b {
    square_rows(edit rows, scale)
  } else {
    var others = load(b, size)
    forward(edit others, twiddles, 0)
    multiply_rows(edit rows, others, scale)
  }

  backward(edit rows, twiddles, 0)
  Columns { rows }
}

// Adds one column to a sum, by the Chinese remainder theorem. `scales` has already divided each
// lane by the other three primes, so the column is the sum of each lane times those three, less
// some multiple of all four. The column is tiny beside that product, so rounding finds the
// multiple.
pub inline fn Columns.add_to(self, edit sum: Sum, column: Size) {
  // The backward transform uses the same roots as the forward one, which reverses the order.
  row = @rows[(@rows.size - column) & (@rows.size - 1)]
  var multiple = 0.0
  for lane in 0..4 {
    positive = row[lane] + 4.0 * primes[lane]
    sum.add_wrapping(nearest_word(positive), cofactors[lane])
    multiple += positive * reciprocals[lane]
  }

  sum.add_wrapping(nearest_word(multiple), negated_product)
}

// Adding 2^52 rounds a number that's smaller than that, and leaves it in the float's low bits.
inline fn nearest_word(x: F64) -> u64 { (x + 4503599627370496.0).bits() & ((1 << 52) - 1) }

// Arithmetic on rows

// Adding this and taking it away again rounds a float to an integer, if it's below 2^51 in size.
const rounder = 6755399441055744.0

// If the factors are at most c and d times the prime in size, c * d has to be below 32, and the
// result is at most 1/2 + c * d / 64 times the prime.
inline fn times(a: Row, b: Row) -> Row {
  var out = [0.0; 4]
  for lane in 0..4 {
    rounded = a[lane] * b[lane]
    quotient = rounded.mul_add(reciprocals[lane], rounder) - rounder
    out[lane] = quotient.mul_add(-primes[lane], rounded) + a[lane].mul_add(b[lane], -rounded)
  }

  out
}

// The result is at most about half the prime in size.
inline fn reduced(a: Row) -> Row {
  var out = [0.0; 4]
  for lane in 0..4 {
    quotient = a[lane].mul_add(reciprocals[lane], rounder) - rounder
    out[lane] = quotient.mul_add(-primes[lane], a[lane])
  }

  out
}

inline fn plus(a: Row, b: Row) -> Row {
  var out = [0.0; 4]
  for lane in 0..4 { out[lane] = a[lane] + b[lane] }
  out
}

inline fn minus(a: Row, b: Row) -> Row {
  var out = [0.0; 4]
  for lane in 0..4 { out[lane] = a[lane] - b[lane] }
  out
}

simd fn load(words: [u64], size: Size) -> List<Row> {
  require words.size <= size
  claim result.size == size

  var rows = List.filled(size, [0.0; 4])
  for at, word in words {
    high = F64(Int(word >> 32)) * 4294967296.0
    rows[at] = plus(reduced([high; 4]), [F64(Int(word & 0xffff_ffff)); 4])
  }

  rows
}

simd fn multiply_rows(edit rows: [Row], others: [Row], scale: Row) {
  require rows.size == others.size

  for at in 0..rows.size { rows[at] = times(rows[at], times(others[at], scale)) }
}

simd fn square_rows(edit rows: [Row], scale: Row) {
  for at in 0..rows.size { rows[at] = times(rows[at], times(rows[at], scale)) }
}

// Transforms
//
// A block of rows is a polynomial modulo x^size - w^2, where w is the twiddle of the block's node.
// It splits into halves modulo x^(size/2) - w and x^(size/2) + w, at nodes 2n and 2n + 1.

// Blocks of this many rows fit in the fastest cache, so each is finished before the next is begun.
const cached_rows = 256

simd fn twiddles_for(size: Size) -> List<Row> {
  require size.is_power_of_two(), 2 <= size <= max_size
  claim result.size == size / 2

  var twiddles = List.filled(size / 2, [1.0; 4])
  for level in 0..size.trailing_zeros() - 1 {
    done = 1 << level
    root = roots_of_unity[level + 2]
    for at in 0..done { twiddles[done + at] = times(twiddles[at], root) }
  }

  twiddles
}

// Nothing is reduced on the way. A level adds little more than half the prime to each row, so
// after 36 of them a row is below 22 times the prime, which `times` still accepts.
fn forward(edit rows: [Row], twiddles: [Row], node: Size) {
  proved require is_block(rows.size, node, twiddles.size)
  decreases rows.size

  if rows.size.trailing_zeros() % 2 == 1 {
    split_root(edit rows)
    half = rows.size / 2
    for part in 0..2 { forward(edit rows[part * half..][..half], twiddles, part) }
  } else if rows.size > cached_rows {
    split_in_four(edit rows, rows.size, twiddles, node)
    quarter = rows.size / 4
    for part in 0..4 {
      forward(edit rows[part * quarter..][..quarter], twiddles, 4 * node + part)
    }
  } else {
    for pass in 0..rows.size.trailing_zeros() / 2 {
      proof pass_has_twiddles(rows.size, node, twiddles.size, pass)
      split_in_four(edit rows, rows.size >> (2 * pass), twiddles, node << (2 * pass))
    }
  }
}

// This takes `forward`'s steps in the opposite order. Rows stay below 1.1 times the prime, or
// twice that after `split_root`.
fn backward(edit rows: [Row], twiddles: [Row], node: Size) {
  proved require is_block(rows.size, node, twiddles.size)
  decreases rows.size

  if rows.size.trailing_zeros() % 2 == 1 {
    half = rows.size / 2
    for part in 0..2 { backward(edit rows[part * half..][..half], twiddles, part) }
    split_root(edit rows)
  } else if rows.size > cached_rows {
    quarter = rows.size / 4
    for part in 0..4 {
      backward(edit rows[part * quarter..][..quarter], twiddles, 4 * node + part)
    }

    join_four(edit rows, rows.size, twiddles, node)
  } else {
    for pass in reverse 0..rows.size.trailing_zeros() / 2 {
      proof pass_has_twiddles(rows.size, node, twiddles.size, pass)
      join_four(edit rows, rows.size >> (2 * pass), twiddles, node << (2 * pass))
    }
  }
}

// Does one level, so that an even number are left. It's only needed at node 0, whose twiddle is 1,
// so it also joins what it splits.
simd fn split_root(edit rows: [Row]) {
  half = rows.size / 2
  for at in 0..half {
    (a, b) = (rows[at], rows[half + at])
    rows[at] = plus(a, b)
    rows[half + at] = minus(a, b)
  }
}

// Does two levels of each block, where the blocks are at consecutive nodes.
simd fn split_in_four(edit rows: [Row], block_size: Size, twiddles: [Row], first_node: Size) {
  proved require block_size > 0, 2 * (first_node + rows.size / block_size) <= twiddles.size

  quarter = block_size / 4
  for block in 0..rows.size / block_size {
    node = first_node + block
    (w, left_w, right_w) = (twiddles[node], twiddles[2 * node], twiddles[2 * node + 1])
    edit part = rows[block * block_size..][..4 * quarter]
    for at in 0..quarter {
      (a, b) = (part[at], part[quarter + at])
      (c, d) = (times(part[2 * quarter + at], w), times(part[3 * quarter + at], w))
      (left, left_turned) = (plus(a, c), times(plus(b, d), left_w))
      (right, right_turned) = (minus(a, c), times(minus(b, d), right_w))
      part[at] = plus(left, left_turned)
      part[quarter + at] = minus(left, left_turned)
      part[2 * quarter + at] = plus(right, right_turned)
      part[3 * quarter + at] = minus(right, right_turned)
    }
  }
}

simd fn join_four(edit rows: [Row], block_size: Size, twiddles: [Row], first_node: Size) {
  proved require block_size > 0, 2 * (first_node + rows.size / block_size) <= twiddles.size

  quarter = block_size / 4
  for block in 0..rows.size / block_size {
    node = first_node + block
    (w, left_w, right_w) = (twiddles[node], twiddles[2 * node], twiddles[2 * node + 1])
    edit part = rows[block * block_size..][..4 * quarter]
    for at in 0..quarter {
      (a, b) = (part[at], part[quarter + at])
      (c, d) = (part[2 * quarter + at], part[3 * quarter + at])
      (left, left_turned) = (plus(a, b), times(minus(a, b), left_w))
      (right, right_turned) = (plus(c, d), times(minus(c, d), right_w))
      part[at] = reduced(plus(left, right))
      part[quarter + at] = plus(left_turned, right_turned)
      part[2 * quarter + at] = times(minus(left, right), w)
      part[3 * quarter + at] = times(minus(left_turned, right_turned), w)
    }
  }
}

// Tables, which are worked out when the program is built

const primes: Row = by_lane(lane => F64(Int(moduli[lane])))
const reciprocals: Row = by_lane(lane => 1.0 / primes[lane])

// For each lane, the product of the other three primes.
const cofactors: [Sum; 4] = by_lane(lane => three_words(cofactor(lane)))
const negated_product: Sum = negate(cofactor(0).mul(Nat.from_u64(moduli[0])))

// Item n has order 2^n, and is the square of the next.
const roots_of_unity: List<Row> = List.filled_by(max_levels + 1, level => {
  centered(by_lane(lane => {
    Divisor(moduli[lane]).pow_mod(non_squares[lane], (moduli[lane] - 1) >> level)
  }))
})

// Item n divides by each lane's cofactor, and by the 2^n that a pair of transforms multiplies by.
const scales: List<Row> = List.filled_by(max_levels + 1, level => {
  centered(by_lane(lane => {
    modulus = Divisor(moduli[lane])
    var product = u64(1) << level
    for other in moduli {
      if other != modulus.value { product = modulus.mul_mod(product, other % modulus.value) }
    }

    modulus.pow_mod(product, modulus.value - 2)
  }))
})

fn by_lane<T: Plain>(item: fn(Int) -> T) -> [T; 4] { [item(0), item(1), item(2), item(3)] }

fn centered(remainders: [u64; 4]) -> Row { reduced(by_lane(lane => F64(remainders[lane]))) }

fn cofactor(lane: Int) -> Nat {
  var product = Nat.from_u64(1)
  for other, modulus in moduli {
    if other != lane { product = product.mul(Nat.from_u64(modulus)) }
  }

  product
}

fn negate(n: Nat) -> Sum {
  three_words(Nat.from_u64(1).shl(192).checked_sub(n) else panic("it has three words"))
}

fn three_words(n: Nat) -> Sum {
  limbs = n.low_limbs(3)
  Sum { low: limbs[0], middle: limbs[1], high: limbs[2] }
}
