import ./models { named_windows }
import ./window { weights_of }

test "each named window can be calibrated" {
  refiner = Refiner(weights_of(each(named_windows), each(8, 31, 256)))
  expect refiner.is_calibrated and refiner.known.any(tone => tone.estimate != tone.offset)
}

test "a window that hears all frequencies alike falls back on the parabola" {
  refiner = Refiner([0.0, 0.0, 0.0, 1.0])
  expect not refiner.is_calibrated
  refined =
    refiner.refine([Complex {}, Complex { re: 81.0 }, Complex { re: 16.0 }], [0.0, 81.0, 16.0])
  expect refined.offset.is_near(0.25, 1e-15) and refined.amplitude == 162.0
}
