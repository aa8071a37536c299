// Facts about the last bits of a number.
part of recent

proof fn ending_bits(n: Position, width: Int) {
  require 0 <= width <= 63

  spec ending = low_bits(n, width)
  claim ending.bit_width() <= width by bits
  claim (ending == 0) == (n.trailing_zeros() >= width) by bits
  claim ending == 0 or ending.trailing_zeros() == n.trailing_zeros() by bits
  claim ending < pow2(width) by { scale.width_is_logarithm(ending, width) }
}

proof fn rounded_down(n: Position, width: Int) {
  require 0 <= width <= 63
  claim (n - low_bits(n, width)).trailing_zeros() >= width by bits
}

proof fn above_ending(n: Position, width: Int) {
  require 0 <= width < n.bit_width()
  claim n - low_bits(n, width) >= pow2(width)

  pow2_is_shift(width)
}

// An ending is a multiple of any power of two that the number is.
proof fn ending_leaves_room(n: Position, zeros: Int, width: Int) {
  require 0 <= zeros <= width < 63, zeros <= n.trailing_zeros()

  spec ending = low_bits(n, width)
  claim ending == 0 or ending >= pow2(zeros)
  claim ending + pow2(zeros) <= pow2(width)

  pow2_is_shift(zeros)
  pow2_is_shift(width)
  prove ending == 0 or ending >= 1 << zeros by bits
  prove ending + (1 << zeros) <= 1 << width by bits
}

proof fn ending_moves(a: Position, b: Position, width: Int) {
  require 0 <= width < 63, 0 <= low_bits(a, width) + b - a < pow2(width)
  claim low_bits(b, width) == low_bits(a, width) + b - a

  pow2_is_shift(width)
}

proof fn same_endings_are_apart(a: Position, b: Position, width: Int) {
  require 0 <= width <= 63, a < b, low_bits(a, width) == low_bits(b, width)
  claim width < 63 and (b - a == pow2(width) or b - a >= 2 * pow2(width))

  pow2_is_shift(width)
}

proof fn beside_bits(round: Position, near: Position, zeros: Int) {
  require round > 0, 0 <= zeros < round.trailing_zeros()
  require near == round + pow2(zeros) or near == round - pow2(zeros)
  claim near > 0 and near.trailing_zeros() == zeros
  decreases zeros

  scale.bits_halve(round)
  if zeros > 0 { beside_bits(round / 2, near / 2, zeros - 1) }
  scale.bits_halve(near)
}
