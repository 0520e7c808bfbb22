// A constant offset has no peaks of its own, and leaves those of tones alone.

import stft { Plan, Region, TrackRules, Window }
import ../src/models { Sine, cosine_windows, recording, signals_agree, tone }
import ./drawn { Edit, FrameSize, Hundredths, Length, Sound }
import ./helpers {
  analyze_at_800, analyze_at_8000, any_length, expect_one_steady_track, plan_with, sizes_of,
  times_of, whole_frame,
}

test "a vibration on top of gravity has one track" {
  spectrogram = analyze_at_8000(recording([Sine(100.0, 0.2)], offset: each(0.0, 9.81, -9.81)))
  expect_one_steady_track(spectrogram.tracks(any_length), 100.0, 0.2)
}

test "a tone around a converter's midpoint has one track" {
  spectrogram = analyze_at_8000(recording([Sine(440.0, 10.0)], offset: 2048.0))
  tracks = spectrogram.tracks(TrackRules { ..any_length, min_amplitude: 2.0 })
  expect_one_steady_track(tracks, 440.0, 10.0)
}

test "a sensor at rest has no tracks" {
  spectrogram = analyze_at_8000(recording([], offset: 9.81), each(cosine_windows))
  expect spectrogram.tracks(TrackRules { ..any_length, min_amplitude: each(0.05, 0.0) }).size == 0
}

test "a signal that's shorter than a frame has one track, with or without an offset" {
  tracks = analyze_at_8000(recording([Sine(500.0, 0.2)], offset: each(0.0, 9.81))[..400])
    .tracks(any_length)
  expect sizes_of(tracks) == [4]
  expect times_of(tracks[0]) == (0.0, 0.048)
}

test "a tone keeps its one track on an offset that drifts by ten times its amplitude" {
  var signal = recording([Sine(100.0, 0.2)], offset: 9.81)
  for n, edit sample in signal { sample += 2.0 * F64(n) / 8000.0 }
  expect_one_steady_track(analyze_at_8000(signal).tracks(any_length), 100.0, 0.2)
}

test "a larger size finds a tone beside an offset, and so does subtracting the offset" {
  signal = recording([Sine(25.0)], seconds: 4.0, offset: 9.81)
  tracks = Plan(8000.0, 2048, 512).analyze(signal).tracks(any_length)
  expect sizes_of(tracks) == [63]
  expect tracks[0].strongest().frequency.is_near(25.0, 0.5)
  expect tracks[0].strongest().amplitude.is_near(1.0, 0.01)

  centered = analyze_at_8000(signal.map(sample => sample - 9.81)).tracks(any_length)
  expect sizes_of(centered) == [250]
  expect centered[0].peaks[125].frequency.is_near(25.0, 0.5)
}

test "an offset doesn't move a tone that lies exactly on a bin" {
  signal = recording([Sine(1000.0, 0.2)], offset: each(2048.0, 9.81, 0.0))[..512]
  peaks = Plan(8000.0, 512, 128, :rectangular).analyze(signal).peaks(3, 0.05)
  expect peaks.size == 1
  expect peaks[0].frequency.is_near(1000.0, 1e-9)
}

test "a faint click on a large offset has no peaks either" {
  var signal = List.filled(91, 1657.46)
  signal[12] += 10.0
  spectrogram = Plan(46.0, 46, 11, each(cosine_windows)).analyze(signal)
  expect spectrogram.peaks(5, 0.0).size == 0
}

test "an offset doesn't change the bin of a tone that's halfway between two" {
  plan = Plan(48.0, 48, 12, each(cosine_windows))
  signal = tone(60, 48.0, 12.5)
  frame = each(3, 4)
  raised = plan.analyze(signal.map(sample => sample - 35.67)).peaks(frame, 0.5)
  expect raised.map(peak => peak.bin)
    == plan.analyze(signal).peaks(frame, 0.5).map(peak => peak.bin)
}

test "a tone in a bin that an offset would fill is still a peak" {
  spectrogram = plan_with(:blackman_harris).analyze(tone(256, 256.0, 3.0))
  expect spectrogram.peaks(whole_frame, 0.5).map(peak => peak.bin) == [3]
}

test "muting one of two tones on an offset leaves the other's track" {
  var spectrogram = analyze_at_8000(recording([Sine(100.0, 0.2), Sine(1000.0, 0.2)], offset: 9.81))
  spectrogram.mute(Region { low: 50.0, high: 150.0 })
  expect_one_steady_track(spectrogram.tracks(any_length), 1000.0, 0.2)
}

test "muting an offset leaves the tone's track" {
  var spectrogram = analyze_at_8000(recording([Sine(100.0, 0.2)], offset: 9.81))
  spectrogram.mute(Region { low: 0.0, high: 20.0 })
  expect_one_steady_track(spectrogram.tracks(any_length), 100.0, 0.2)
}

test "muting only some of an offset's bins leaves just the tone's track" {
  (window, high) = each((Window.blackman, 20.0), (Window.blackman_harris, 20.0), (Window.hann, 5.0))
  var spectrogram = analyze_at_8000(recording([Sine(1000.0, 0.2)], offset: 9.81), window)
  spectrogram.mute(Region { high })
  expect_one_steady_track(spectrogram.tracks(any_length), 1000.0, 0.2)
}

test "muting part of an offset leaves no track under the sine window either" {
  var spectrogram = analyze_at_8000(recording([], offset: 9.81), :sine)
  spectrogram.mute(Region { high: each(5.0, 20.0) })
  expect spectrogram.tracks(any_length).size == 0
}

fn expect_same_peaks(size: Size, length: Size, sound: Sound, offset: F64, change: Edit? = none) {
  signal = sound.samples(length, size)
  rounding = 1e-15 * F64(size) * (offset.abs() + 10.0)
  for window in cosine_windows {
    plan = Plan(F64(size), size, size / 4, window)
    unedited = plan.analyze(signal)
    var plain = copy unedited
    var raised = plan.analyze(signal.map(sample => sample + offset))
    if change is some(made) {
      gains = made.apply(edit plain, size)

      // A gate goes by amplitudes, so rounding could make it a different edit on the offset.
      if made is :gate(_) {
        raised.apply_mask(cell => gains[cell.frame][cell.bin])
      } else {
        _ = made.apply(edit raised, size)
      }
    }

    for frame in 0..plain.frames.size {
      expected = plain.peaks(frame, 0.00123).filter(peak => peak.bin >= 5)
      found = raised.peaks(frame, 0.00123).filter(peak => peak.bin >= 5)
      expect found.map(peak => peak.bin) == expected.map(peak => peak.bin)
      for at, peak in found {
        // The flatter a peak was, the farther the same rounding moves its top.
        around = unedited.frames[frame][peak.bin - 1..peak.bin + 2].map(value => value.magnitude())
        shift = 1e-6 + rounding / (2.0 * around[1] - around[0] - around[2])
        expect peak.frequency.is_near(expected[at].frequency, shift)
        expect peak.amplitude.is_near(expected[at].amplitude, shift * peak.amplitude)
      }
    }
  }
}

test "adding a constant leaves every peak from bin 5 up as it was" (
  size: FrameSize,
  length: Length,
  sound: Sound,
  offset: Hundredths,
  change: Edit?,
) {
  expect_same_peaks(size, length, sound, F64(offset) / 100.0, change)
}

test "an offset doesn't tip bins that nearly tie, or are nearly empty" {
  expect_same_peaks(17, 13, :click(0), 35.74)
  expect_same_peaks(23, 20, :click(0), 1499.99)
  expect_same_peaks(46, 86, :click(85), -1842.9)
  expect_same_peaks(48, 86, :half_bins(34), -2587.95)
  expect_same_peaks(46, 46, :half_bins(34), 2999.99, :fade_below(22))
  expect_same_peaks(46, 3, :click(44), -915.44, :mute(0, 21, none))
}

test "a constant has no peaks in any bin, however it's edited" (
  size: FrameSize,
  length: Length,
  offset: Hundredths,
  edits: [Edit?; 3],
) {
  signal = List.filled(length, F64(offset) / 100.0)
  for window in cosine_windows {
    var spectrogram = Plan(F64(size), size, size / 4, window).analyze(signal)
    for step in edits {
      if step is some(made) { _ = made.apply(edit spectrogram, size) }
    }

    for frame in 0..spectrogram.frames.size { expect spectrogram.peaks(frame, 0.0).is_empty() }
  }
}

test "from bin 5 up, a steady drift adds under a tenth of its rise over one frame" {
  signal = List.filled_by(300, n => 9.81 + F64(n) / 64.0)
  spectrogram = Plan(1.0, 64, 16, each(cosine_windows)).analyze(signal)
  for frame in 0..spectrogram.frames.size {
    for bin in 5..=32 { expect spectrogram.cell(frame, bin).amplitude < 0.1 }
  }
}

test "the sine window leaks 2% of an offset into bin 5, and 0.5% into bin 10" {
  spectrogram = Plan(1.0, 512, 128, :sine).analyze(List.filled(600, 100.0))
  for frame in 0..spectrogram.frames.size {
    expect spectrogram.cell(frame, 5).amplitude.is_near(2.0, 0.03)
    expect spectrogram.cell(frame, 10).amplitude.is_near(0.5, 0.01)
  }
}

test "a rebuilt signal keeps its offset until everything is muted" {
  signal = recording([Sine(100.0, 0.2)], offset: 9.81)
  var spectrogram = analyze_at_8000(signal)
  expect signals_agree(spectrogram.rebuild(), signal, 1e-12)
  spectrogram.mute(Region {})
  expect spectrogram.rebuild() == List.filled(8000, 0.0)
}

test "a mute keeps or removes an offset right up to the signal's ends" {
  (muted, left) = each((Region { low: 50.0 }, 9.81), (Region { high: 20.0 }, 0.0))
  length = each(1, 40, 200)
  var spectrogram = analyze_at_800(List.filled(length, 9.81))
  spectrogram.mute(muted)
  expect signals_agree(spectrogram.rebuild(), List.filled(length, left), 1e-12)
}
