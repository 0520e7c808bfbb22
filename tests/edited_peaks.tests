// No mute or mask adds a peak or moves one, and only its own cell's gains weaken it.

import stft { Complex, Plan, Region, Track, TrackRules, Window }
import ../src/models { Sine, named_windows, recording, tone, tukey }
import ./drawn { Edit, FrameSize, Hundredths, Length, Sound }
import ./helpers {
  analyze_at_800, analyze_at_8000, any_length, expect_one_steady_track, expect_reading, lasting,
  plan_with, sizes_of, times_of, whole_frame,
}

test "a muted tone has no track" {
  var spectrogram = analyze_at_800(recording([Sine(100.0), Sine(300.0)], sample_rate: 800.0))
  spectrogram.mute(Region { high: 200.0 })
  expect spectrogram.tracks(TrackRules { min_amplitude: 0.3, max_jump: 10.0 })
      .map(track => track.first().bin)
    == [24]
}

test "muting just a tone's own bin leaves no track" {
  var spectrogram = analyze_at_8000(recording([Sine(1003.0)]))
  spectrogram.mute(Region { low: 995.0, high: 1005.0 })
  expect spectrogram.tracks(any_length).size == 0
}

test "muting a loud tone leaves no tracks at the band's edges" {
  var spectrogram = analyze_at_8000(recording([Sine(445.0, 10.0)]))
  spectrogram.mute(Region { low: 413.0, high: 477.0 })
  expect spectrogram.tracks(any_length).size == 0
}

test "a mute beside a tone doesn't move it" {
  var spectrogram = analyze_at_8000(recording([Sine(1007.0)]))
  spectrogram.mute(Region { low: 1010.0 })
  expect_one_steady_track(spectrogram.tracks(any_length), 1007.0, 1.0)
}

test "a mute that starts beside a tone doesn't split its track" {
  var spectrogram = analyze_at_8000(recording([Sine(1007.0)]))
  spectrogram.mute(Region { start: 0.5, low: 1010.0 })
  tracks = spectrogram.tracks(TrackRules { ..any_length, max_jump: 5.0 })
  expect_one_steady_track(tracks, 1007.0, 1.0)
}

test "a mute beside a tone doesn't lift it over the least amplitude" {
  var spectrogram = analyze_at_8000(recording([Sine(1003.0)]))
  spectrogram.mute(Region { low: 0.0, high: 990.0 })
  expect spectrogram.tracks(TrackRules { ..any_length, min_amplitude: 1.05 }).size == 0
}

test "gating out the noise leaves a tone's frequency and strength" {
  var spectrogram = analyze_at_8000(recording([Sine(1001.0, 0.1)]))
  spectrogram.apply_mask(cell => if cell.amplitude < 0.05 { 0.0 } else { 1.0 })
  tracks = spectrogram.tracks(any_length)
  expect sizes_of(tracks) == [62]
  expect times_of(tracks[0]) == (0.016, 0.992)
  expect tracks[0].strongest().frequency.is_near(1001.0, 0.05)
  expect tracks[0].strongest().amplitude.is_near(0.1, 0.0005)
}

test "a tone is scaled by every gain that its own cell is given" {
  var spectrogram = analyze_at_8000(recording([Sine(1003.0)]))
  for _ in 0..2 {
    spectrogram.apply_mask(cell => if cell.frequency == 1000.0 { 0.5 } else { 1.0 })
  }

  expect_one_steady_track(spectrogram.tracks(any_length), 1003.0, 0.25)
}

test "a bin between two muted ones keeps its peak as it was" {
  var spectrogram = plan_with(:hann).analyze(tone(256, 256.0, 60.3))
  before = spectrogram.peaks(whole_frame, 0.5)
  spectrogram.apply_mask(cell => if cell.bin == 60 { 1.0 } else { 0.0 })
  expect before.size == 1 and spectrogram.peaks(whole_frame, 0.0) == before
}

test "a huge tone is scaled by gains whose product is too small for a float" {
  var spectrogram = plan_with(:hann).analyze(tone(256, 256.0, 60.3, 1e250))
  for _ in 0..2 { spectrogram.apply_mask(_ => 1e-200) }
  peaks = spectrogram.peaks(whole_frame, 0.5e-150)
  expect peaks.size == 1 and peaks[0].amplitude.is_near(1e-150, 1e-154)
}

test "after any edits, a peak has its old frequency, and its old amplitude times its cell's gains" (
  size: FrameSize,
  length: Length,
  sound: Sound,
  offset: Hundredths?,
  edits: [Edit?; 3],
) {
  signal = sound.samples(length, size).map(sample => sample + F64(offset else 0) / 100.0)
  for window in named_windows + [tukey(size, 0.5)] {
    original = Plan(F64(size), size, size / 4, window).analyze(signal)
    var edited = copy original, given = List<List<List<F64>>>()
    for step in edits {
      if step is some(made) { given.push(made.apply(edit edited, size)) }
    }

    for frame in 0..original.frames.size {
      (found, loud) = (edited.peaks(frame, 0.0), edited.peaks(frame, 0.05))
      expect loud == found.filter(peak => peak.amplitude >= 0.05)
      for before in original.peaks(frame, 0.0) {
        var gain = 1.0
        for gains in given { gain *= gains[frame][before.bin] }
        after = found.first_where(peak => peak.bin == before.bin)
        expect (after is none) == (gain == 0.0)
        if after is some(peak) {
          expect peak.frequency == before.frequency
          expect peak.amplitude <= before.amplitude
          expect peak.amplitude.is_near(before.amplitude * gain, 1e-14 * peak.amplitude)
        }
      }
    }
  }
}

test "each edit in turn leaves only peaks that were there just before it, and none stronger" (
  size: FrameSize,
  length: Length,
  sound: Sound,
  offset: Hundredths?,
  edits: [Edit; 3],
) {
  signal = sound.samples(length, size).map(sample => sample + F64(offset else 0) / 100.0)
  for window in named_windows + [tukey(size, 0.5)] {
    var spectrogram = Plan(F64(size), size, size / 4, window).analyze(signal)
    for made in edits {
      before = List.filled_by(spectrogram.frames.size, frame => spectrogram.peaks(frame, 0.0))
      _ = made.apply(edit spectrogram, size)
      for frame, earlier in before {
        for peak in spectrogram.peaks(frame, 0.0) {
          expect earlier.any(other => other.bin == peak.bin and other.amplitude >= peak.amplitude)
        }
      }
    }
  }
}

// The peaks after the edits are those from before them, less any whose own cell was muted.
fn expect_only_muted_peaks_go(signal: [F64], size: Size, edits: [Edit?]) {
  for window in named_windows + [tukey(size, 0.5)] {
    original = Plan(F64(size), size, size / 4, window).analyze(signal)
    var edited = copy original
    for step in edits {
      if step is some(made) { _ = made.apply(edit edited, size) }
    }

    for frame, bins in edited.frames {
      before = original.peaks(frame, 0.0).map(peak => peak.bin)
      after = edited.peaks(frame, 0.0).map(peak => peak.bin)
      expect after == before.filter(bin => bins[bin] != Complex {})
    }
  }
}

test "edits add no peak in any bin, and remove only those that they mute" (
  size: FrameSize,
  length: Length,
  sound: Sound,
  offset: Hundredths,
  edits: [Edit?; 3],
) {
  signal = sound.samples(length, size).map(sample => sample + F64(offset) / 100.0)
  expect_only_muted_peaks_go(signal, size, edits)
}

// In hundredths of a bin. These reach past all that an offset can hide.
type Rumble = Int where 0 <= it <= 500

test "nor do they add a peak beside an offset or a rumble" (
  size: FrameSize,
  length: Length,
  rumble: Rumble,
  offset: Hundredths?,
  edits: [Edit?; 3],
) {
  signal = tone(length, F64(size), F64(rumble) / 100.0)
  raised = signal.map(sample => sample + F64(offset else 0) / 100.0)
  expect_only_muted_peaks_go(raised, size, edits)
}

test "a tone that's muted along with an offset isn't uncovered in the next bin" {
  signal = tone(100, 32.0, each(1.0, 1.2, 1.4)).map(sample => sample + 100.0)
  expect_only_muted_peaks_go(signal, 32, [Edit.mute(0, 1, none)])
}

test "under each cosine window, muting an offset doesn't uncover a tone in the next bin" {
  (window, bin) =
    each((Window.hamming, 2), (Window.hann, 2), (Window.blackman, 3), (Window.blackman_harris, 4))
  signal = tone(256, 256.0, F64(bin) + each(-0.3, 0.0, 0.3)).map(sample => sample - 2048.0)
  var spectrogram = plan_with(window).analyze(signal)
  expect spectrogram.peaks(whole_frame, 0.5).is_empty()
  spectrogram.mute(Region { high: F64(bin - 1) })
  expect spectrogram.peaks(whole_frame, 0.5).is_empty()
}

test "muting an offset doesn't uncover a tone right beside it" {
  var spectrogram = analyze_at_8000(recording([Sine(31.25, 0.2)], offset: 9.81))
  expect spectrogram.peaks(9, 0.05).is_empty()
  spectrogram.mute(Region { high: 20.0 })
  expect spectrogram.peaks(9, 0.05).is_empty()
}

test "muting an offset gives no track for the tone that it hid" {
  var spectrogram = analyze_at_8000(recording([Sine(25.0)], seconds: 4.0, offset: 9.81))
  expect spectrogram.tracks(any_length).size == 0
  spectrogram.mute(Region { high: 20.0 })
  expect spectrogram.tracks(any_length).size == 0
}

test "muting the lowest bins doesn't turn a knock into a track" {
  var spectrogram =
    analyze_at_8000(List.filled_by(8000, n => if 4000 <= n < 4100 { 1.0 } else { 0.0 }))
  rules = TrackRules { ..any_length, min_amplitude: 0.2 }
  expect spectrogram.tracks(rules).size == 0
  spectrogram.mute(Region { high: 20.0 })
  expect spectrogram.tracks(rules).size == 0
}

test "a mask that turns a low tone down doesn't report it twice" {
  window = each(Window.hann, Window.hamming)
  var spectrogram = analyze_at_8000(recording([Sine(23.4)], seconds: 4.0), window)
  expect sizes_of(spectrogram.tracks(any_length)) == [250]
  spectrogram.apply_mask(cell => if cell.frequency < 20.0 { 0.2 } else { 1.0 })
  expect sizes_of(spectrogram.tracks(any_length)) == [250]
  if window is :hann {
    [peak] = spectrogram.peaks(28, 0.05) else panic("one tone has one peak")
    expect peak.time == 0.432
    expect peak.frequency.is_near(23.3, 0.5) and peak.amplitude.is_near(0.2, 0.002)
  }
}

fn cells_of(tracks: [Track]) -> List<(Int, Int)> {
  tracks.flat_map(track => track.peaks.map(peak => (peak.frame, peak.bin)))
}

test "muting a slow rumble adds no track above it" {
  var spectrogram = analyze_at_8000(recording([Sine(5.0, 10.0)], offset: each(0.0, 9.81)))

  // Bin 2 has a stray peak of its own where the signal breaks off, or the rumble cancels the
  // offset.
  spared = cells_of(spectrogram.tracks(any_length)).filter(((_, bin)) => bin >= 2)
  expect spared.size <= 2
  spectrogram.mute(Region { high: 20.0 })
  expect cells_of(spectrogram.tracks(any_length)) == spared
}

test "a mute that's narrower than a tone hides its track, but leaves half of it in the signal" {
  var spectrogram = analyze_at_8000(recording([Sine(1007.0)], seconds: 4.0))
  spectrogram.mute(Region { low: 1005.0, high: 1007.5 })
  expect spectrogram.tracks(lasting).is_empty()
  tracks = analyze_at_8000(spectrogram.rebuild()).tracks(lasting)
  expect sizes_of(tracks) == [250]
  expect_reading(tracks[0], time: 2.0, frequency: 1007.0, amplitude: 0.487)
}

test "a mute that's wider than a tone takes it out of the signal too" {
  var spectrogram = analyze_at_8000(recording([Sine(1007.0)], seconds: 4.0))
  spectrogram.mute(Region { low: 950.0, high: 1060.0 })
  expect spectrogram.tracks(lasting).is_empty()
  expect analyze_at_8000(spectrogram.rebuild()).tracks(lasting).is_empty()
}

test "rebuilding and analyzing again uncovers a weak tone beside a muted one" {
  sines = [Sine(60.0, phase: 0.25), Sine(62.0, 0.1, phase: 0.25)]
  plan = plan_with(:hann)
  var spectrogram = plan.analyze(recording(sines, seconds: 4.0, sample_rate: 256.0))
  spectrogram.mute(Region { low: 59.0, high: 61.0 })
  expect spectrogram.peaks(9, 0.05).is_empty()
  expect plan.analyze(spectrogram.rebuild()).peaks(9, 0.05).map(peak => peak.bin) == [62]
}
