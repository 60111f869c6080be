// Why the transforms stay inside their rows and their twiddles.
part of convolution

spec fn is_block(size: Size, node: Int, twiddles: Int) -> Bool {
  size.is_power_of_two() and (node + 1) * size <= 2 * twiddles
}

proof fn levels_of(size: Size) {
  require size.is_power_of_two()
  claim size.trailing_zeros() <= 56 and size == 1 << size.trailing_zeros()
}

proof fn parts_are_blocks(size: Size, node: Size, twiddles: Size) {
  require is_block(size, node, twiddles)
  claim if size >= 2 {
    every part in 0..2 { is_block(size / 2, part, twiddles) }
  }

  claim if size >= 4 {
    every part in 0..4 { is_block(size / 4, 4 * node + part, twiddles) }
  }

  claim if size >= 8 { 4 * (node + 1) <= twiddles }

  scaling_keeps_order(8, size, node + 1)
  if size >= 4 { multiply_both_sides(size, 4 * (size / 4), node + 1) }
}

proof fn pass_has_twiddles(size: Size, node: Size, twiddles: Size, pass: Int) {
  spec block_size = size >> (2 * pass)

  require is_block(size, node, twiddles), 0 <= pass < size.trailing_zeros() / 2

  claim block_size > 0 and 2 * ((node << (2 * pass)) + size / block_size) <= twiddles

  blocks = 1 << (2 * pass)
  levels_of(size)
  prove block_size >= 4 and size == blocks * block_size by { cases pass }
  prove node << (2 * pass) == node * blocks
  quotient_bound(size, block_size, blocks)
  scaling_keeps_order(4, block_size, (node + 1) * blocks)
}
