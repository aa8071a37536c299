// Facts about the last bits of a number.
part of recent

proof fn ending_bits(n: Position, bits: Int) {
  require 0 <= bits <= 63

  spec ending = low_bits(n, bits)
  claim ending.bit_width() <= bits by bits
  claim (ending == 0) == (n.trailing_zeros() >= bits) by bits
  claim ending == 0 or ending.trailing_zeros() == n.trailing_zeros() by bits
  claim ending < pow2(bits) by { scale.bit_width_is_logarithm(ending, bits) }
}

proof fn rounded_down(n: Position, bits: Int) {
  require 0 <= bits <= 63
  claim (n - low_bits(n, bits)).trailing_zeros() >= bits by bits
}

proof fn above_ending(n: Position, bits: Int) {
  require 0 <= bits < n.bit_width()
  claim n - low_bits(n, bits) >= pow2(bits)

  pow2_is_shift(bits)
}

// An ending is a multiple of any power of two that the number is.
proof fn ending_leaves_room(n: Position, zeros: Int, bits: Int) {
  require 0 <= zeros <= bits < 63, zeros <= n.trailing_zeros()

  spec ending = low_bits(n, bits)
  claim ending == 0 or ending >= pow2(zeros)
  claim ending + pow2(zeros) <= pow2(bits)

  pow2_is_shift(zeros)
  pow2_is_shift(bits)
  prove ending == 0 or ending >= 1 << zeros by bits
  prove ending + (1 << zeros) <= 1 << bits by bits
}

proof fn ending_moves(a: Position, b: Position, bits: Int) {
  require 0 <= bits < 63, 0 <= low_bits(a, bits) + b - a < pow2(bits)
  claim low_bits(b, bits) == low_bits(a, bits) + b - a

  pow2_is_shift(bits)
}

proof fn same_endings_are_apart(a: Position, b: Position, bits: Int) {
  require 0 <= bits <= 63, a < b, low_bits(a, bits) == low_bits(b, bits)
  claim bits < 63 and (b - a == pow2(bits) or b - a >= 2 * pow2(bits))

  pow2_is_shift(bits)
}

proof fn beside_bits(round: Position, near: Position, zeros: Int) {
  require round > 0, 0 <= zeros < round.trailing_zeros()
  require near == round + pow2(zeros) or near == round - pow2(zeros)
  claim near > 0 and near.trailing_zeros() == zeros
  decreases zeros

  scale.bits_halve(round)
  if zeros > 0 { beside_bits(round / 2, near / 2, zeros - 1) }
  scale.bits_halve(near)
}
