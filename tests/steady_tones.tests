// A steady tone is reported at its own frequency and strength, as closely as the README says.

import math { tau }
import stft { Plan, TrackRules, Window }
import ../src/models { named_windows, noise, tukey }

// How near a tone may come to 0 Hz or to half the sample rate, where it meets its mirror image.
table Margin | bins: Int {
  narrow     | 2
  fair       | 5
  wide       | 20
}

// The largest errors in a clean tone's frequency, in bins, and in its amplitude, in percent.
table errors(window: Window, margin: Margin) -> (F64, F64) {
  :rectangular or :custom(_) | :narrow => (0.08, 7.0)
  :rectangular or :custom(_) | :fair   => (0.03, 2.1)
  :rectangular or :custom(_) | :wide   => (0.009, 0.6)
  :sine                      | :narrow => (0.012, 2.0)
  :sine                      | :fair   => (0.0012, 0.4)
  :sine                      | :wide   => (0.0002, 0.04)
  :hamming                   | :narrow => (0.015, 0.6)
  :hamming                   | :fair   => (0.008, 0.4)
  :hamming                   | :wide   => (0.003, 0.12)
  :hann                      | :narrow => (0.012, 0.4)
  :hann                      | :fair   => (0.0006, 0.03)
  :hann                      | :wide   => (0.00003, 0.005)
  :blackman                  | :narrow => (0.003, 0.08)
  :blackman                  | :fair   => (0.0003, 0.012)
  :blackman                  | :wide   => (0.00002, 0.004)
  :blackman_harris           | :narrow => (0.02, 0.12)
  :blackman_harris           | :fair   => (0.00005, 0.004)
  :blackman_harris           | :wide   => (0.00002, 0.004)
}

type Thousandths = Int where 0 <= it < 1000
type Extra = Int where 0 <= it <= 60
type Decades = Int where -6 <= it <= 6

data Tone {
  margin: Margin,
  is_high: Bool,
  beyond: Thousandths,  // Of a bin, past the margin.
  phase: Thousandths,   // Of a turn.
  loudness: Decades,
  rate: Decades,
  extra_size: Extra,
}

// `noise_share` is the noise's root mean square, as a share of the tone's amplitude.
fn Tone.expect_found(self, window_of: fn(Size) -> Window, noise_share: F64 = 0.0, seed: Int = 0) {
  size = 4 * @margin.bins + 16 + @extra_size
  window = window_of(size)
  from_edge = F64(@margin.bins) + F64(@beyond) / 1000.0
  bins = if @is_high { F64(size) / 2.0 - from_edge } else { from_edge }
  (amplitude, sample_rate) = (10.0.powi(@loudness), 10.0.powi(@rate))
  hiss = noise(2 * size, seed).map(sample => noise_share * 3.0.sqrt() * sample)
  signal = List.filled_by(2 * size, n => {
    amplitude * ((tau * (bins * F64(n) / F64(size) + F64(@phase) / 1000.0)).cos() + hiss[n])
  })

  bin_width = sample_rate / F64(size)
  rules = TrackRules { min_amplitude: 0.8 * amplitude, max_jump: bin_width }
  tracks = Plan(sample_rate, size, size / 4, window).analyze(signal).tracks(rules)
  expect tracks.size == 1

  (in_bins, in_percent) = errors(window, @margin)
  from_noise = 12.0 * noise_share / F64(size).sqrt()
  whole = tracks[0].peaks.filter(peak => 0.5 <= peak.time * bin_width <= 1.5)
  expect whole.size >= 3
  for peak in whole {
    expect (peak.frequency / bin_width).is_near(bins, in_bins + from_noise)
    expect (peak.amplitude / amplitude).is_near(1.0, in_percent / 100.0 + from_noise)
  }
}

test "a clean tone is found right up to two bins from either end of the range" (tone: Tone) {
  for window in named_windows { tone.expect_found(_ => window) }
}

type NoiseDecades = Int where -6 <= it <= -1

test "noise moves a tone only in proportion to its own strength" (
  tone: Tone,
  decades: NoiseDecades,
  seed: u8,
) {
  for window in named_windows {
    tone.expect_found(_ => window, 0.5 * 10.0.powi(decades), seed)
  }
}

test "a Tukey window of any taper does as well as the rectangle" (
  tone: Tone,
  tapered: Thousandths,
) {
  tone.expect_found(size => tukey(size, F64(tapered) / 1000.0))
}

test "a tone is found even if its mirror image makes the farther bin the stronger one" {
  (margin, beyond) = each((Margin.narrow, 60), (Margin.fair, 27), (Margin.wide, 7))
  tone = Tone { margin, is_high: true, beyond, phase: 0, loudness: 0, rate: 0, extra_size: 1 }
  for window in named_windows { tone.expect_found(_ => window) }
}
