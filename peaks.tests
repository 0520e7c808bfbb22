import math { tau }
import random
import ./src/models { Sine, cosine_windows, named_windows, noise, recording, tone, tukey }

// Bins are 1 Hz apart, and this frame lies wholly on a signal of 256 samples.
const whole_frame = 3

fn plan_with(window: Window) -> Plan { Plan(256.0, 256, 64, window) }

test "a steady tone's frequency and amplitude are found wherever it falls between bins" {
  // What's left is mostly leakage from the tone's mirror image, which Hamming lets through.
  (window, tolerance) = each(
    (Window.rectangular, 2e-4),
    (Window.hamming, 2e-3),
    (Window.sine, 2e-4),
    (Window.hann, 1e-4),
    (Window.blackman, 1e-4),
    (Window.blackman_harris, 1e-4),
  )
  plan = plan_with(window)
  for frequency in [60.0, 60.004, 60.13, 60.37, 60.5, 60.51, 60.88] {
    [peak] = plan.analyze(tone(256, 256.0, frequency, 3.0)).peaks(whole_frame, 0.5)
      else panic("one tone has one peak")
    expect peak.frequency.is_near(frequency, tolerance)
    expect peak.amplitude.is_near(3.0, 3.0 * tolerance)
    expect peak.time == 0.5
  }
}

test "under the rectangle, faint noise hardly moves a tone that's on a bin" {
  (clean, hiss) = (tone(256, 256.0, 60.0), noise(256, each(1..=5)))
  signal = List.filled_by(256, n => clean[n] + 1e-4 * hiss[n])
  peaks = plan_with(:rectangular).analyze(signal).peaks(whole_frame, 0.5)
  expect peaks.size == 1
  expect peaks[0].frequency.is_near(60.0, 2e-5)
  expect peaks[0].amplitude.is_near(1.0, 2e-5)
}

test "under the rectangle, a short tone at the edge of a frame is as strong as its share of it" {
  signal = tone(64, 256.0, 60.0) + List.filled(192, 0.0)
  peaks = plan_with(:rectangular).analyze(signal).peaks(whole_frame, 0.1)
  expect peaks.size == 1 and peaks[0].amplitude.is_near(0.25, 1e-5)
}

test "a custom window with little taper finds a tone between bins at its full strength" {
  plan = plan_with(tukey(256, each(0.01, 0.1, 0.25, 0.5)))
  for frequency in [60.5, 60.33, 60.05, 60.0, 59.8] {
    peaks = plan.analyze(tone(256, 256.0, frequency)).peaks(whole_frame, 0.5)
    expect peaks.size == 1
    expect peaks[0].amplitude.is_near(1.0, 1e-4)
    expect peaks[0].frequency.is_near(frequency, 1e-4)
  }
}

type Shape = triangle | welch | flat_top | slow_decay | fast_decay | zero_padded

fn Shape.weight(self, place: F64) -> F64 {
  match self {
    :triangle => min(place, 1.0 - place)
    :welch => place * (1.0 - place)
    :flat_top => 0.2811 - 0.5209 * (tau * place).cos() + 0.198 * (2.0 * tau * place).cos()
    :slow_decay => (-place).exp()
    :fast_decay => (-4.0 * place).exp()
    :zero_padded => if place < 0.8 { 1.0 } else { 0.0 }
  }
}

test "the other usual custom windows find a tone between bins too" {
  shape = each(Shape.all)
  plan = plan_with(:custom(List.filled_by(256, n => shape.weight(F64(n) / 256.0))))
  for frequency in [60.5, 60.33, 60.05, 60.0, 59.8] {
    peaks = plan.analyze(tone(256, 256.0, frequency)).peaks(whole_frame, 0.5)
    expect peaks.size == 1
    expect peaks[0].amplitude.is_near(1.0, 0.01)
    expect peaks[0].frequency.is_near(frequency, 0.02)
  }
}

test "a tone that glides four bins in a frame is found at its middle" {
  frequency = each(60.0, 60.2, 60.5)
  signal = List.filled_by(256, n => {
    time = F64(n) / 256.0 - 0.5
    (tau * (frequency * time + 2.0 * time * time)).sin()
  })

  peaks = plan_with(:hann).analyze(signal).peaks(whole_frame, 0.1)
  expect peaks.size == 1 and peaks[0].frequency.is_near(frequency, 0.02)
}

test "peaks come from low to high, without weak ones or a constant offset" {
  sines = [Sine(20.2, 0.1, phase: 0.25), Sine(90.7, phase: 0.25)]
  spectrogram = plan_with(:hann).analyze(recording(sines, offset: 5.0, sample_rate: 256.0))
  expect spectrogram.peaks(whole_frame, 0.09).map(peak => peak.bin) == [20, 91]
  expect spectrogram.peaks(whole_frame, 0.11).map(peak => peak.bin) == [91]
}

test "silence has no peaks" {
  expect plan_with(:hann).analyze(List.filled(256, 0.0)).peaks(whole_frame, 0.0).is_empty()
}

test "huge and tiny tones are found too" {
  amplitude = each(1e-300, max_sample)
  plan = plan_with(each(:hann, :rectangular))
  peaks = plan.analyze(tone(256, 256.0, 60.3, amplitude)).peaks(whole_frame, amplitude / 2.0)
  expect peaks.size == 1 and peaks[0].frequency.is_near(60.3, 1e-4)
  expect peaks[0].amplitude.is_near(amplitude, 1e-4 * amplitude)
}

test "a bin between two muted ones keeps its peak as it was" {
  var spectrogram = plan_with(:hann).analyze(tone(256, 256.0, 60.3))
  before = spectrogram.peaks(whole_frame, 0.5)
  spectrogram.apply_mask(cell => if cell.bin == 60 { 1.0 } else { 0.0 })
  expect before.size == 1 and spectrogram.peaks(whole_frame, 0.0) == before
}

test "a huge tone is scaled by gains whose product is too small for a float" {
  var spectrogram = plan_with(:hann).analyze(tone(256, 256.0, 60.3, 1e250))
  for _ in 0..2 { spectrogram.apply_mask(_ => 1e-200) }
  peaks = spectrogram.peaks(whole_frame, 0.5e-150)
  expect peaks.size == 1 and peaks[0].amplitude.is_near(1e-150, 1e-154)
}

// With a hop of 1, the work grows as the square of the size.
type FewWeights = List<u8> where it.size <= 32

test "under any window that has peaks, a peak is finite and within half a bin of its own" (
  rest: FewWeights,
  seed: u8,
) {
  weights = [1.0].list() + rest.map(weight => F64(weight)) + List.filled(6, 0.0)
  plan = Plan(F64(weights.size), weights.size, 1, :custom(weights))
  spectrogram = plan.analyze(noise(8, seed))
  for frame in 0..spectrogram.frames.size {
    peaks = spectrogram.peaks(frame, 0.0) catch UnfitWindow(_) { return }
    for peak in peaks {
      expect peak.frequency.is_near(F64(peak.bin), 0.5) and peak.amplitude.is_finite()
    }
  }
}

test "an offset doesn't move a tone that lies exactly on a bin" {
  signal = recording([Sine(1000.0, 0.2)], offset: each(2048.0, 9.81, 0.0))[..512]
  peaks = Plan(8000.0, 512, 128, :rectangular).analyze(signal).peaks(3, 0.05)
  expect peaks.size == 1
  expect peaks[0].frequency.is_near(1000.0, 1e-9)
}

test "a click is equally strong in every bin, so it has no peaks" {
  var signal = List.filled(256, each(9.81, 0.0))
  signal[100] += 50.0
  expect plan_with(:hann).analyze(signal).peaks(whole_frame, 0.05).size == 0
}

test "a faint click on a large offset has no peaks either" {
  var signal = List.filled(91, 1657.46)
  signal[12] += 10.0
  spectrogram = Plan(46.0, 46, 11, each(cosine_windows)).analyze(signal)
  expect spectrogram.peaks(5, 0.0).size == 0
}

test "an offset doesn't change the bin of a tone that's halfway between two" {
  plan = Plan(48.0, 48, 12, each(cosine_windows))
  signal = tone(60, 48.0, 12.5)
  frame = each(3, 4)
  raised = plan.analyze(signal.map(sample => sample - 35.67)).peaks(frame, 0.5)
  expect raised.map(peak => peak.bin)
    == plan.analyze(signal).peaks(frame, 0.5).map(peak => peak.bin)
}

type FrameSize = Int where 14 <= it <= 48
type Length = Int where 1 <= it <= 100
type Hundredths = Int where -300_000 <= it <= 300_000
type Bin = Int where 0 <= it <= 24

// A click has bins that tie, and so has a tone that's on a bin or halfway between two.
type Sound = hiss(u8) | half_bins(u8) | click(u8)

fn Sound.samples(self, length: Size, size: Size) -> List<F64> {
  match self {
    :hiss(seed) => noise(length, seed)
    :half_bins(count) => tone(length, F64(size), F64(count % size) / 2.0)
    :click(at) => List.filled_by(length, n => if n == at % length { 10.0 } else { 0.0 })
  }
}

type Edit =
  | mute(Bin, Bin, Length?)  // A band, throughout or from a sample on.
  | fade_below(Bin)
  | gate(u8)     // Mutes the cells that are under this many hundredths.
  | scatter(u8)  // A seed for each cell's own gain.

// Makes the edit, and returns the gain that it gave each cell.
fn Edit.apply(self, edit spectrogram: Spectrogram) -> List<List<F64>> {
  gains = match self {
    :mute(a, b, sample) => {
      start = sample.map(n => F64(n - 1) / spectrogram.plan.sample_rate) else -F64.infinity()
      region = Region { start, low: F64(min(a, b)), high: F64(max(a, b)) }
      spectrogram.mute(region)
      return gains_by(spectrogram, cell => {
        if region.touches(spectrogram.extent(cell.frame, cell.bin)) { 0.0 } else { 1.0 }
      })
    }
    :fade_below(bin) => gains_by(spectrogram, cell => if cell.bin < bin { 0.1 } else { 1.0 })
    :gate(level) =>
      gains_by(spectrogram, cell => if cell.amplitude < F64(level) / 100.0 { 0.0 } else { 1.0 })
    :scatter(seed) => {
      var rng = random.new(seed)
      gains_by(spectrogram, _ => F64(rng.below(6)) / 5.0)
    }
  }

  spectrogram.apply_mask(cell => gains[cell.frame][cell.bin])
  gains
}

fn gains_by(spectrogram: Spectrogram, gain_of: fn(Cell) -> F64) -> List<List<F64>> {
  List.filled_by(spectrogram.frames.size, frame => {
    List.filled_by(spectrogram.plan.bin_count(), bin => gain_of(spectrogram.cell(frame, bin)))
  })
}

fn expect_same_peaks(size: Size, length: Size, sound: Sound, offset: F64, change: Edit? = none) {
  signal = sound.samples(length, size)
  rounding = 1e-15 * F64(size) * (offset.abs() + 10.0)
  for window in cosine_windows {
    plan = Plan(F64(size), size, size / 4, window)
    var plain = plan.analyze(signal)
    var raised = plan.analyze(signal.map(sample => sample + offset))
    if change is some(made) {
      gains = made.apply(edit plain)

      // A gate goes by amplitudes, so rounding could make it a different edit on the offset.
      if made is :gate(_) {
        raised.apply_mask(cell => gains[cell.frame][cell.bin])
      } else {
        _ = made.apply(edit raised)
      }
    }

    for frame in 0..plain.frames.size {
      expected = plain.peaks(frame, 0.00123).filter(peak => peak.bin >= 5)
      found = raised.peaks(frame, 0.00123).filter(peak => peak.bin >= 5)
      expect found.map(peak => peak.bin) == expected.map(peak => peak.bin)
      for at, peak in found {
        // The flatter a peak was, the farther the same rounding moves its top.
        around =
          plain.unedited_bins(frame)[peak.bin - 1..peak.bin + 2].map(value => value.magnitude())
        shift = 1e-6 + rounding / (2.0 * around[1] - around[0] - around[2])
        expect peak.frequency.is_near(expected[at].frequency, shift)
        expect peak.amplitude.is_near(expected[at].amplitude, shift * peak.amplitude)
      }
    }
  }
}

test "adding a constant leaves every peak from bin 5 up as it was" (
  size: FrameSize,
  length: Length,
  sound: Sound,
  offset: Hundredths,
  change: Edit?,
) {
  expect_same_peaks(size, length, sound, F64(offset) / 100.0, change)
}

test "an offset doesn't tip bins that nearly tie, or are nearly empty" {
  expect_same_peaks(17, 13, :click(0), 35.74)
  expect_same_peaks(23, 20, :click(0), 1499.99)
  expect_same_peaks(46, 86, :click(85), -1842.9)
  expect_same_peaks(48, 86, :half_bins(34), -2587.95)
  expect_same_peaks(46, 46, :half_bins(34), 2999.99, :fade_below(22))
  expect_same_peaks(46, 3, :click(44), -915.44, :mute(0, 21, none))
}

test "a constant has no peaks in any bin, however it's edited" (
  size: FrameSize,
  length: Length,
  offset: Hundredths,
  edits: [Edit?; 3],
) {
  signal = List.filled(length, F64(offset) / 100.0)
  for window in cosine_windows {
    var spectrogram = Plan(F64(size), size, size / 4, window).analyze(signal)
    for step in edits {
      if step is some(made) { _ = made.apply(edit spectrogram) }
    }

    for frame in 0..spectrogram.frames.size { expect spectrogram.peaks(frame, 0.0).is_empty() }
  }
}

test "a tone in a bin that an offset would fill is still a peak" {
  spectrogram = plan_with(:blackman_harris).analyze(tone(256, 256.0, 3.0))
  expect spectrogram.peaks(whole_frame, 0.5).map(peak => peak.bin) == [3]
}

// The peaks after the edits are those from before them, less any whose own cell was muted.
fn expect_only_muted_peaks_go(signal: [F64], size: Size, edits: [Edit?]) {
  for window in named_windows + [tukey(size, 0.5)] {
    original = Plan(F64(size), size, size / 4, window).analyze(signal)
    var edited = copy original
    for step in edits {
      if step is some(made) { _ = made.apply(edit edited) }
    }

    for frame, bins in edited.frames {
      before = original.peaks(frame, 0.0).map(peak => peak.bin)
      after = edited.peaks(frame, 0.0).map(peak => peak.bin)
      expect after == before.filter(bin => bins[bin] != Complex {})
    }
  }
}

test "edits add no peak in any bin, and remove only those that they mute" (
  size: FrameSize,
  length: Length,
  sound: Sound,
  offset: Hundredths,
  edits: [Edit?; 3],
) {
  signal = sound.samples(length, size).map(sample => sample + F64(offset) / 100.0)
  expect_only_muted_peaks_go(signal, size, edits)
}

// In hundredths of a bin. These reach past all that an offset can hide.
type Rumble = Int where 0 <= it <= 500

test "nor do they add a peak beside an offset or a rumble" (
  size: FrameSize,
  length: Length,
  rumble: Rumble,
  offset: Hundredths?,
  edits: [Edit?; 3],
) {
  signal = tone(length, F64(size), F64(rumble) / 100.0)
  raised = signal.map(sample => sample + F64(offset else 0) / 100.0)
  expect_only_muted_peaks_go(raised, size, edits)
}

test "under each cosine window, muting an offset doesn't uncover a tone in the next bin" {
  (window, bin) =
    each((Window.hamming, 2), (Window.hann, 2), (Window.blackman, 3), (Window.blackman_harris, 4))
  signal = tone(256, 256.0, F64(bin) + each(-0.3, 0.0, 0.3)).map(sample => sample - 2048.0)
  var spectrogram = plan_with(window).analyze(signal)
  expect spectrogram.peaks(whole_frame, 0.5).is_empty()
  spectrogram.mute(Region { high: F64(bin - 1) })
  expect spectrogram.peaks(whole_frame, 0.5).is_empty()
}

test "rebuilding and analyzing again uncovers a weak tone beside a muted one" {
  sines = [Sine(60.0, phase: 0.25), Sine(62.0, 0.1, phase: 0.25)]
  plan = plan_with(:hann)
  var spectrogram = plan.analyze(recording(sines, seconds: 4.0, sample_rate: 256.0))
  spectrogram.mute(Region { low: 59.0, high: 61.0 })
  expect spectrogram.peaks(9, 0.05).is_empty()
  expect plan.analyze(spectrogram.rebuild()).peaks(9, 0.05).map(peak => peak.bin) == [62]
}

test "a tone that's muted along with an offset isn't uncovered in the next bin" {
  signal = tone(100, 32.0, each(1.0, 1.2, 1.4)).map(sample => sample + 100.0)
  expect_only_muted_peaks_go(signal, 32, [Edit.mute(0, 1, none)])
}

test "after any edits, a peak has its old frequency, and its old amplitude times its cell's gains" (
  size: FrameSize,
  length: Length,
  sound: Sound,
  offset: Hundredths?,
  edits: [Edit?; 3],
) {
  signal = sound.samples(length, size).map(sample => sample + F64(offset else 0) / 100.0)
  for window in named_windows + [tukey(size, 0.5)] {
    original = Plan(F64(size), size, size / 4, window).analyze(signal)
    var edited = copy original, given = List<List<List<F64>>>()
    for step in edits {
      if step is some(made) { given.push(made.apply(edit edited)) }
    }

    for frame in 0..original.frames.size {
      (found, loud) = (edited.peaks(frame, 0.0), edited.peaks(frame, 0.05))
      expect loud == found.filter(peak => peak.amplitude >= 0.05)
      for before in original.peaks(frame, 0.0) {
        var gain = 1.0
        for gains in given { gain *= gains[frame][before.bin] }
        after = found.first_where(peak => peak.bin == before.bin)
        expect (after is none) == (gain == 0.0)
        if after is some(peak) {
          expect peak.frequency == before.frequency
          expect peak.amplitude <= before.amplitude
          expect peak.amplitude.is_near(before.amplitude * gain, 1e-14 * peak.amplitude)
        }
      }
    }
  }
}

test "each edit in turn leaves only peaks that were there just before it, and none stronger" (
  size: FrameSize,
  length: Length,
  sound: Sound,
  offset: Hundredths?,
  edits: [Edit; 3],
) {
  signal = sound.samples(length, size).map(sample => sample + F64(offset else 0) / 100.0)
  for window in named_windows + [tukey(size, 0.5)] {
    var spectrogram = Plan(F64(size), size, size / 4, window).analyze(signal)
    for made in edits {
      before = List.filled_by(spectrogram.frames.size, frame => spectrogram.peaks(frame, 0.0))
      _ = made.apply(edit spectrogram)
      for frame, earlier in before {
        for peak in spectrogram.peaks(frame, 0.0) {
          expect earlier.any(other => other.bin == peak.bin and other.amplitude >= peak.amplitude)
        }
      }
    }
  }
}
