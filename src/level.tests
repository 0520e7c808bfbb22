import ./models { tone }

// The weights are as 25, 81 and 25.
expect resting_level([0.0, 131.0, 0.0]).is_near(81.0, 1e-12)

test "a constant is exactly its own level" {
  level = each(9.81, -1e250, 1e-300)
  expect resting_level(List.filled(each(1, 2, 1000), level)) == level
}

test "a tone of five cycles or more moves the level by under 0.4% of its amplitude" {
  for tenths in 50..=320 {
    samples = tone(80, 64.0, F64(tenths) / 10.0)
    for start in 0..16 {
      expect resting_level(samples[start..start + 64]).abs() < 0.004
    }
  }
}
