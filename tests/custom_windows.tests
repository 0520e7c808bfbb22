// A window either measures a tone or is refused, and the usual ones are never refused.

import math { tau }
import stft { Plan, Region, TrackRules, UnfitWindow, Window }
import ../src/models {
  Sine, cosines, flat_top, named_windows, noise, recording, signals_agree, tone, tukey,
}
import ./helpers { analyze_at_8000, any_length, plan_with, sizes_of, whole_frame }

const rules = TrackRules { min_amplitude: 0.0, max_jump: 0.0 }

type Level = Int where 1 <= it <= 10
type Factor = Int where -10 <= it <= 10
type FewCycles = Int where 1 <= it <= 2
type ManyCycles = Int where 3 <= it <= 8
type Tenths = Int where 0 <= it <= 9

// Each cosine in a window copies a tone to as many bins away as it has cycles.
test "a custom window is refused, or finds a tone and nothing much stronger" (
  level: Level,
  near: (FewCycles, Factor),
  far: (ManyCycles, Factor),
  between: Tenths,
) {
  var factors = List.filled(9, 0.0)
  (factors[0], factors[near.0], factors[far.0]) = (F64(level), F64(near.1), F64(far.1))
  plan = Plan(256.0, 256, 128, cosines(256, factors)) catch :unrecoverable(_) { return }
  frequency = 64.0 + F64(between) / 10.0
  tracks = plan.analyze(tone(256, 256.0, frequency)).tracks(rules) catch UnfitWindow(_) { return }

  peaks = tracks.flat_map(track => track.peaks).filter(peak => peak.time == 0.5)
  expect peaks.any(
    peak => peak.frequency.is_near(frequency, 0.3) and peak.amplitude.is_near(1.0, 0.02)
  )
  expect peaks.all(peak => peak.amplitude < 1.1)
}

test "no named window is refused, even in the smallest frames" {
  (window, size) = (each(named_windows), each(1..=12))
  plan = Plan(1.0, size, 1, window) catch :unrecoverable(_) { return }
  spectrogram = plan.analyze([0.0])
  expect spectrogram.tracks(rules).is_empty() and spectrogram.peaks(0, 0.0).is_empty()
}

// The modified Bessel function of order 0.
fn bessel(x: F64) -> F64 {
  var sum = 1.0, term = 1.0
  for k in 1..60 {
    term *= (x / 2.0 / F64(k)).powi(2)
    sum += term
  }

  sum
}

type FrameSize = Int where 16 <= it <= 300
type Percent = Int where 0 <= it <= 100

test "nor is a usual custom one, whether it's periodic or symmetric" (
  size: FrameSize,
  is_symmetric: Bool,
  shape: Percent,
) {
  period = F64(if is_symmetric { size - 1 } else { size })
  places = List.filled_by(size, n => 2.0 * F64(n) / period - 1.0)
  share = F64(shape) / 100.0
  kaiser = Window.custom(places.map(x => bessel(20.0 * share * (1.0 - x * x).sqrt())))
  gaussian = Window.custom(places.map(x => (-50.0 * share * x * x).exp()))
  triangle = Window.custom(places.map(x => 1.0 - x.abs()))
  for window in [kaiser, gaussian, triangle, tukey(size, share), cosines(size, flat_top)] {
    expect Plan(1.0, size, 1, window).analyze([]).tracks(rules).is_empty()
  }
}

test "a custom window with little taper finds a tone between bins at its full strength" {
  plan = plan_with(tukey(256, each(0.01, 0.1, 0.25, 0.5)))
  for frequency in [60.5, 60.33, 60.05, 60.0, 59.8] {
    peaks = plan.analyze(tone(256, 256.0, frequency)).peaks(whole_frame, 0.5)
    expect peaks.size == 1
    expect peaks[0].amplitude.is_near(1.0, 1e-4)
    expect peaks[0].frequency.is_near(frequency, 1e-4)
  }
}

type Shape = triangle | welch | flat_top | slow_decay | fast_decay | zero_padded

fn Shape.weight(self, place: F64) -> F64 {
  match self {
    :triangle => min(place, 1.0 - place)
    :welch => place * (1.0 - place)
    :flat_top => 0.2811 - 0.5209 * (tau * place).cos() + 0.198 * (2.0 * tau * place).cos()
    :slow_decay => (-place).exp()
    :fast_decay => (-4.0 * place).exp()
    :zero_padded => if place < 0.8 { 1.0 } else { 0.0 }
  }
}

test "the other usual custom windows find a tone between bins too" {
  shape = each(Shape.all)
  plan = plan_with(:custom(List.filled_by(256, n => shape.weight(F64(n) / 256.0))))
  for frequency in [60.5, 60.33, 60.05, 60.0, 59.8] {
    peaks = plan.analyze(tone(256, 256.0, frequency)).peaks(whole_frame, 0.5)
    expect peaks.size == 1
    expect peaks[0].amplitude.is_near(1.0, 0.01)
    expect peaks[0].frequency.is_near(frequency, 0.02)
  }
}

test "a flat top measures a tone" {
  spectrogram = analyze_at_8000(recording([Sine(1003.0)]), cosines(512, flat_top))
  tracks = spectrogram.tracks(TrackRules { ..any_length, min_amplitude: 0.3, min_peaks: 5 })
  expect sizes_of(tracks) == [63]
  peak = tracks[0].peaks[31]
  expect peak.time == 0.496
  expect peak.frequency.is_near(1003.0, 0.05) and peak.amplitude.is_near(1.0, 0.005)
}

test "a window that splits a tone in two rebuilds it, but refuses to measure it" {
  window = cosines(512, [each(0.3, 0.01), -1.0])
  signal = recording([Sine(1000.0)])
  spectrogram = analyze_at_8000(signal, window)
  expect signals_agree(spectrogram.rebuild(), signal, 1e-12)
  expect spectrogram.tracks(any_length) fails UnfitWindow {}
  expect analyze_at_8000([], window).tracks(any_length) fails UnfitWindow {}
  for frame in 0..spectrogram.frames.size {
    expect spectrogram.peaks(frame, 0.05) fails UnfitWindow {}
  }
}

test "an unfit window still mutes and masks" {
  signal = recording([Sine(1000.0)])
  var spectrogram = analyze_at_8000(signal, cosines(512, [0.3, -1.0]))
  spectrogram.apply_mask(_ => 0.5)
  expect signals_agree(spectrogram.rebuild(), signal.map(sample => sample / 2.0), 1e-12)
  spectrogram.mute(Region {})
  expect spectrogram.rebuild() == List.filled(8000, 0.0)
  expect spectrogram.tracks(any_length) fails UnfitWindow {}
}

test "a window that copies a tone to far bins is refused, if a copy is as strong as the tone" {
  window = cosines(512, [each(0.3, 0.5), 0.0, 0.0, 0.0, 0.0, -1.0])
  expect analyze_at_8000([], window).tracks(any_length) fails UnfitWindow {}
}

test "weaker copies are still reported" {
  spectrogram =
    analyze_at_8000(recording([Sine(1000.0)]), cosines(512, [0.6, 0.0, 0.0, 0.0, 0.0, -1.0]))
  expect spectrogram.peaks(9, 0.8).map(peak => peak.bin) == [59, 64, 69]
}

// With a hop of 1, the work grows as the square of the size.
type FewWeights = List<u8> where it.size <= 32

test "under any window that has peaks, a peak is finite and within half a bin of its own" (
  rest: FewWeights,
  seed: u8,
) {
  weights = [1.0].list() + rest.map(weight => F64(weight)) + List.filled(6, 0.0)
  plan = Plan(F64(weights.size), weights.size, 1, :custom(weights))
  spectrogram = plan.analyze(noise(8, seed))
  for frame in 0..spectrogram.frames.size {
    peaks = spectrogram.peaks(frame, 0.0) catch UnfitWindow(_) { return }
    for peak in peaks {
      expect peak.frequency.is_near(F64(peak.bin), 0.5) and peak.amplitude.is_finite()
    }
  }
}
