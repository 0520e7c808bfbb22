test "a hop that skips samples is refused" {
  expect Plan(8000.0, 64, each(65, Int.max_value()), :rectangular) fails :unrecoverable(64)
}

test "a window that falls to zero needs some overlap" {
  window: Window = each(:sine, :hann, :blackman)
  expect Plan(8000.0, 64, 64, window) fails :unrecoverable(0)
  expect Plan(8000.0, 64, 63, window).framing.hop == 63
}

test "a window that stays above zero needs no overlap" {
  window: Window = each(:rectangular, :hamming, :blackman_harris)
  expect Plan(sample_rate: 8000.0, size: 64, hop: 64, window: window).framing.hop == 64
}

test "custom weights are checked" {
  expect Plan(1.0, 4, 2, :custom([1.0, 0.0, 1.0, 0.0])) fails :unrecoverable(1)
  expect Plan(1.0, 2, 1, :custom([0.0, 0.0])) fails :unrecoverable(0)
  expect Plan(1.0, 3, 1, :custom([1.0, 1.0])) fails :wrong_weight_count
  expect Plan(1.0, 2, 1, :custom([1.0, each(F64.nan(), F64.infinity())])) fails :bad_weight(1)
  expect Plan(1.0, 2, 1, :custom([1.0, -1.0])) fails :not_a_taper
}

test "numbers that mean nothing are refused" {
  expect Plan(each(0.0, -1.0, F64.nan(), F64.infinity()), 8, 2) fails :bad_sample_rate
  expect Plan(1.0, each(0, -8), 2) fails :bad_size
  expect Plan(1.0, 8, each(0, -2)) fails :bad_hop
}
