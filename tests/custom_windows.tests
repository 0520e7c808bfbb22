// A window either measures a tone or is refused, and the usual ones are never refused.

import math { tau }
import stft { Plan, TrackRules, UnfitWindow, Window }
import ../src/models { cosines, flat_top, named_windows, tone, tukey }

const rules = TrackRules { min_amplitude: 0.0, max_jump: 0.0 }

type Level = Int where 1 <= it <= 10
type Factor = Int where -10 <= it <= 10
type FewCycles = Int where 1 <= it <= 2
type ManyCycles = Int where 3 <= it <= 8
type Tenths = Int where 0 <= it <= 9

// Each cosine in a window copies a tone to as many bins away as it has cycles.
test "a custom window is refused, or finds a tone and nothing much stronger" (
  level: Level,
  near: (FewCycles, Factor),
  far: (ManyCycles, Factor),
  between: Tenths,
) {
  var factors = List.filled(9, 0.0)
  (factors[0], factors[near.0], factors[far.0]) = (F64(level), F64(near.1), F64(far.1))
  plan = Plan(256.0, 256, 128, cosines(256, factors)) catch :unrecoverable(_) { return }
  frequency = 64.0 + F64(between) / 10.0
  tracks = plan.analyze(tone(256, 256.0, frequency)).tracks(rules) catch UnfitWindow(_) { return }

  peaks = tracks.flat_map(track => track.peaks).filter(peak => peak.time == 0.5)
  expect peaks.any(
    peak => peak.frequency.is_near(frequency, 0.3) and peak.amplitude.is_near(1.0, 0.02)
  )
  expect peaks.all(peak => peak.amplitude < 1.1)
}

test "no named window is refused, even in the smallest frames" {
  (window, size) = (each(named_windows), each(1..=12))
  plan = Plan(1.0, size, 1, window) catch :unrecoverable(_) { return }
  spectrogram = plan.analyze([0.0])
  expect spectrogram.tracks(rules).is_empty() and spectrogram.peaks(0, 0.0).is_empty()
}

// The modified Bessel function of order 0.
fn bessel(x: F64) -> F64 {
  var sum = 1.0, term = 1.0
  for k in 1..60 {
    term *= (x / 2.0 / F64(k)).powi(2)
    sum += term
  }

  sum
}

type FrameSize = Int where 16 <= it <= 300
type Percent = Int where 0 <= it <= 100

test "nor is a usual custom one, whether it's periodic or symmetric" (
  size: FrameSize,
  is_symmetric: Bool,
  shape: Percent,
) {
  period = F64(if is_symmetric { size - 1 } else { size })
  places = List.filled_by(size, n => 2.0 * F64(n) / period - 1.0)
  share = F64(shape) / 100.0
  kaiser = Window.custom(places.map(x => bessel(20.0 * share * (1.0 - x * x).sqrt())))
  gaussian = Window.custom(places.map(x => (-50.0 * share * x * x).exp()))
  triangle = Window.custom(places.map(x => 1.0 - x.abs()))
  for window in [kaiser, gaussian, triangle, tukey(size, share), cosines(size, flat_top)] {
    expect Plan(1.0, size, 1, window).analyze([]).tracks(rules).is_empty()
  }
}
