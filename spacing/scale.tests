expect List.filled_by(14, rank => Scale { bits: 3 }.mark(rank))
  == [0, 1, 2, 3, 4, 5, 6, 7, 8, 10, 12, 14, 16, 20]

expect [1, 2, 3, 4, 5, 256, 257].map(capacity => Scale.for_capacity(capacity).bits)
  == [1, 1, 2, 2, 3, 8, 9]

test "the marks are the positions with few significant bits, in order" {
  scale = Scale { bits: each(1..=6) }
  var marks = 0
  for position in 0..5000 {
    is_short = position.to_radix(2).trim_chars("0").size <= scale.bits
    expect scale.has_mark(position) == is_short
    if is_short {
      expect scale.mark(marks) == position
      marks += 1
    }

    expect scale.rank(position) == marks - 1
  }
}

test "a position's rank leads back to a mark that isn't after it" (scale: Scale, at: Position) {
  mark = scale.mark(scale.rank(at))
  expect mark <= at and scale.has_mark(mark) and scale.rank(mark) == scale.rank(at)
}
