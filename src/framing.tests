test "the frames that are kept are exactly those that touch the signal" {
  size = each(1..=9)
  framing = Framing { size, hop: each(1..=size) }
  expect framing.center(framing.leading_frames()) == 0
  expect framing.frame_count(0) == 0

  for length in 1..=12 {
    for frame in -3..25 {
      touches = framing.start(frame) < length and framing.start(frame) + size > 0
      expect touches == (0 <= frame < framing.frame_count(length))
    }
  }
}
