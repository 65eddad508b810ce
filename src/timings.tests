test "without a margin, comparing the floats agrees with the exact ratio" (a: Timing, b: Timing) {
  pair = Pair { baseline: a, candidate: each(a, b) }
  expect pair.side(0) == pair.ratio().side
}
