// Estimates the level that a stretch of a signal swings around.

// Returns a mean that's tapered toward both ends, so that a tone's unfinished cycle hardly counts.
// It doesn't use the plan's window, which may have no taper, or be longer than the signal.
pub fn resting_level(samples: [F64]) -> F64 {
  // Measuring from one of the samples keeps a large offset's rounding out of the sum.
  origin = samples.first() else return 0.0

  var sum = 0.0, weight_sum = 0.0
  for n, sample in samples {
    place = (F64(n) + 0.5) / F64(samples.size)
    weight = (place * (1.0 - place)).powi(2)
    sum += weight * (sample - origin)
    weight_sum += weight
  }

  origin + sum / weight_sum
}
