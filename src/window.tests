fn has_weights(window: Window, expected: [F64]) -> Bool {
  weights_of(window, expected.size).map(weight => weight.round_to(5)) == expected
}

expect has_weights(:rectangular, [1.0, 1.0, 1.0])
expect has_weights(:sine, [0.0, 0.70711, 1.0, 0.70711])
expect has_weights(:hamming, [0.08, 0.54, 1.0, 0.54])
expect has_weights(:hann, [0.0, 0.25, 0.75, 1.0, 0.75, 0.25])
expect has_weights(:blackman, [0.0, 0.34, 1.0, 0.34])
expect has_weights(:blackman_harris, [0.00006, 0.21747, 1.0, 0.21747])
expect has_weights(:custom([-1e300, 4e300, 2e300]), [-0.25, 1.0, 0.5])
expect has_weights(:custom([0.0, 0.0]), [0.0, 0.0])

test "a hole in a window matters only if no other frame fills it" {
  weights = [1.0, 0.0, 1.0, 0.0, -1.0]
  expect first_faint_offset(weights, 1, min_weight) is none
  expect first_faint_offset(weights, 2, min_weight) == 1
  expect first_faint_offset(weights, 3, min_weight) is none
  expect first_faint_offset(weights, 4, min_weight) == 1
}

test "a weight that would magnify rounding too much counts as a hole" {
  expect first_faint_offset([1.0, 1e-5], 2, min_weight) is none
  expect first_faint_offset([1.0, 0.9e-5], 2, min_weight) == 1
}
