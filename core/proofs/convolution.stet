// Why the transforms stay inside their rows and their twiddles.
part of convolution

spec fn is_block(size: Size, node: Int, twiddles: Int) -> Bool {
  size.is_power_of_two() and (node + 1) * size <= 2 * twiddles
}

proof fn pass_has_twiddles(size: Size, node: Size, twiddles: Size, pass: Int) {
  spec block_size = size >> (2 * pass)

  require is_block(size, node, twiddles), 0 <= pass < size.trailing_zeros() / 2

  claim block_size > 0 and 2 * ((node << (2 * pass)) + size / block_size) <= twiddles

  blocks = 1 << (2 * pass)
  prove block_size >= 4 and size == blocks * block_size
}
