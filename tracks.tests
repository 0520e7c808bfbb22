import ./src/models {
  Sine, cosine_windows, cosines, flat_top, noise, recording, signals_agree, tone,
}

// One second of sound. Frames are 20 ms apart and 80 ms long, and bins are 12.5 Hz apart.
fn spectrogram_of(sines: [Sine]) -> Spectrogram {
  Plan(800.0, 64, 16).analyze(recording(sines, sample_rate: 800.0))
}

const usual = TrackRules { min_amplitude: 0.3, max_jump: 10.0 }

test "tracks start, glide and end with their tones" {
  tracks =
    spectrogram_of([Sine(60.0, 2.0, slope: 200.0, start: 0.2, end: 0.7), Sine(303.0)]).tracks(usual)

  expect tracks.map(track => (track.first().time, track.last().time)) == [(0.0, 0.98), (0.2, 0.7)]
  (steady, rising) = (tracks[0], tracks[1])
  expect rising.lifetime().is_near(0.5, 1e-12)
  expect rising.strongest().amplitude.is_near(2.0, 0.02)

  // The first and last two frames are only partly filled by the tone.
  for peak in steady.peaks[2..48] {
    // The other tone starts and stops with a click, which reaches every bin.
    hears_click = peak.time.is_near(0.2, 0.03) or peak.time.is_near(0.7, 0.03)
    expect peak.frequency.is_near(303.0, if hears_click { 0.5 } else { 0.02 })
  }

  for peak in rising.peaks[2..24] { expect peak.frequency.is_near(20.0 + 200.0 * peak.time, 0.1) }
}

test "a leap ends one track and starts another, unless it's allowed" {
  spectrogram = spectrogram_of([Sine(100.0, end: 0.51), Sine(200.0, start: 0.51)])
  expect spectrogram.tracks(TrackRules { min_amplitude: 0.5, max_jump: 95.0 }).size == 2
  expect spectrogram.tracks(TrackRules { min_amplitude: 0.5, max_jump: 105.0 }).size == 1
}

test "a track outlasts a gap of max_gap frames, and no more" {
  spectrogram = spectrogram_of([Sine(100.0, end: 0.4), Sine(100.0, start: 0.5)])
  expect spectrogram.tracks(TrackRules { ..usual, max_gap: 3 }).size == 2
  expect spectrogram.tracks(TrackRules { ..usual, max_gap: each(4, Int.max_value()) }).size == 1
}

test "a track that has gone quiet doesn't capture a tone that glides past it" {
  spectrogram = spectrogram_of([Sine(100.0, slope: 200.0), Sine(250.0, end: 0.2)])
  tracks = spectrogram.tracks(TrackRules { ..usual, max_gap: 50 })
  expect tracks.map(track => track.peaks.size) == [50, 11]
}

test "tracks with too few peaks are left out" {
  spectrogram = spectrogram_of([Sine(100.0, start: 0.4, end: 0.5)])
  expect spectrogram.tracks(TrackRules { ..usual, min_peaks: 6 }).size == 1
  expect spectrogram.tracks(TrackRules { ..usual, min_peaks: 7 }).is_empty()
}

test "a muted tone has no track" {
  var spectrogram = spectrogram_of([Sine(100.0), Sine(300.0)])
  spectrogram.mute(Region { high: 200.0 })
  expect spectrogram.tracks(usual).map(track => track.first().bin) == [24]
}

test "silence and an empty signal have no tracks" {
  spectrogram = Plan(800.0, each(1, 2, 64), 1, :hamming).analyze(List.filled(each(0, 10), 0.0))
  expect spectrogram.tracks(TrackRules { min_amplitude: 0.0, max_jump: F64.infinity() }).is_empty()
}

test "rules that mean nothing are refused" {
  spectrogram = spectrogram_of([])
  bad = each(-1.0, F64.nan())
  expect spectrogram.tracks(TrackRules { ..usual, min_amplitude: bad }) fails :bad_min_amplitude
  expect spectrogram.tracks(TrackRules { ..usual, max_jump: bad }) fails :bad_max_jump
  expect spectrogram.tracks(TrackRules { ..usual, max_gap: -1 }) fails :bad_max_gap
}

test "bad settings are refused in a fixed order" {
  spectrogram = spectrogram_of([])
  var following = Following { max_stray: -1.0, memory: 1, crossing_width: -1.0, max_crossing: -1 }
  var rules = TrackRules { min_amplitude: -1.0, max_jump: -1.0, max_gap: -1, following }
  expect spectrogram.tracks(rules) fails :bad_min_amplitude
  rules.min_amplitude = 0.0
  expect spectrogram.tracks(rules) fails :bad_max_jump
  rules.max_jump = 0.0
  expect spectrogram.tracks(rules) fails :bad_max_gap
  rules.max_gap = 0
  expect spectrogram.tracks(rules) fails :bad_max_stray
  following.max_stray = 0.0
  expect spectrogram.tracks(TrackRules { ..rules, following }) fails :bad_memory
  following.memory = 2
  expect spectrogram.tracks(TrackRules { ..rules, following }) fails :bad_crossing_width
  following.crossing_width = 0.0
  expect spectrogram.tracks(TrackRules { ..rules, following }) fails :bad_max_crossing
  following.max_crossing = 0
  expect spectrogram.tracks(TrackRules { ..rules, following }).is_empty()
}

// Each frame holds just the tone in its own bin, or silence for 0, so that frequencies tie exactly.
fn melody(bins: [Int]) -> Spectrogram {
  notes = bins.flat_map(bin => tone(32, 32.0, F64(bin), amplitude: F64(bin.sign())))
  Plan(32.0, 32, 32, :rectangular).analyze(List.filled(16, 0.0) + notes)
}

// The order of the open tracks decides this, and the one that ends in bin 2 may change that order.
test "of two tracks that paused at the very same frequency, the same one always goes on" {
  (last, sizes) = each((10, [1, 1, 4]), (9, [1, 2, 3]))
  rules = TrackRules { min_amplitude: 0.5, max_jump: 1.5, max_gap: 4 }
  expect melody([2, 10, 12, 11, 10, 0, last]).tracks(rules).map(track => track.peaks.size) == sizes
}

test "and so it does when they're followed" {
  // With a memory of 2, both tracks settle on a level course.
  following = Following { max_stray: 5.0, memory: 2, crossing_width: 0.0, max_crossing: 0 }
  rules = TrackRules { min_amplitude: 0.5, max_jump: 1.5, max_gap: 8, following }
  tracks = melody([2, 10, 10, 12, 12, 11, 10, 10, 0, 0, 10]).tracks(rules)
  expect tracks.map(track => track.peaks.size) == [1, 2, 6]
}

type Few = Int where 0 <= it <= 5

test "in noise, each peak is in exactly one track, and every step is allowed" (
  length: u8,
  seed: u8,
  max_jump: Few,
  max_gap: Few,
) {
  spectrogram = Plan(32.0, 32, 8).analyze(noise(length, seed))
  tracks = spectrogram.tracks(TrackRules { min_amplitude: 0.2, max_jump: F64(max_jump), max_gap })

  var peaks = List<Peak>()
  for frame in 0..spectrogram.frames.size {
    if 0.0 <= spectrogram.time(frame) < F64(length) / 32.0 {
      peaks.append(spectrogram.peaks(frame, 0.2))
    }
  }

  expect tracks.flat_map(track => track.peaks).sorted_by(peak => (peak.frame, peak.bin)) == peaks
  expect tracks.map(track => (track.first().frame, track.first().bin)).is_sorted()
  for track in tracks {
    for at in 1..track.peaks.size {
      (before, after) = (track.peaks[at - 1], track.peaks[at])
      expect after.frequency.is_near(before.frequency, F64(max_jump))
      expect before.time < after.time <= before.time + F64(max_gap + 1) / 4.0
    }
  }
}

// Links peaks as NOTES.md says, by trying every pair of a track and a peak in order.
fn slow_tracks(spectrogram: Spectrogram, rules: TrackRules) -> List<List<Peak>> {
  var tracks = List<List<Peak>>()
  for frame in 0..spectrogram.frames.size {
    duration = F64(spectrogram.signal_length) / spectrogram.plan.sample_rate
    if not (0.0 <= spectrogram.time(frame) < duration) { continue }

    var free = spectrogram.peaks(frame, rules.min_amplitude)
    ends = tracks.map(track => track[track.size - 1])
    var pairs = List<(Int, Peak)>()
    for at, end in ends {
      for peak in free {
        is_near = (peak.frequency - end.frequency).abs() <= rules.max_jump
        if is_near and frame - end.frame <= rules.max_gap + 1 { pairs.push((at, peak)) }
      }
    }

    pairs.sort_by(((at, peak)) => {
      (from, to) = (ends[at].frequency, peak.frequency)
      (ends[at].frame != frame - 1, (to - from).abs(), min(from, to))
    })

    for (at, peak) in pairs {
      if free.has(peak) and tracks[at].last() == ends[at] {
        tracks[at].push(peak)
        free.retain(other => other != peak)
      }
    }

    for peak in free { tracks.push([peak]) }
  }

  tracks.filter(track => track.size >= rules.min_peaks)
}

test "tracks agree with trying every pair, through gaps and a mute" (
  length: u8,
  seed: u8,
  max_jump: Few,
  max_gap: Few,
  min_peaks: Few,
  muted_second: Few,
) {
  var spectrogram = Plan(32.0, 32, 8).analyze(noise(64 + Int(length), seed))
  spectrogram.mute(Region { start: F64(muted_second), end: F64(muted_second) + 0.25 })
  rules = TrackRules { min_amplitude: 0.2, max_jump: F64(max_jump), max_gap, min_peaks }
  expect spectrogram.tracks(rules).map(track => track.peaks) == slow_tracks(spectrogram, rules)
}

fn analyze_sensor(signal: [F64], window: Window = :hann) -> Spectrogram {
  Plan(8000.0, 512, 128, window).analyze(signal)
}

const sensor_rules = TrackRules { min_amplitude: 0.05, max_jump: 20.0 }

fn expect_one_steady_track(tracks: [Track], frequency: F64, amplitude: F64) {
  expect tracks.map(track => track.peaks.size) == [63]
  expect (tracks[0].first().time, tracks[0].last().time) == (0.0, 0.992)
  expect tracks[0].strongest().frequency.is_near(frequency, 0.05)
  expect tracks[0].strongest().amplitude.is_near(amplitude, 0.005 * amplitude)
}

test "a vibration on top of gravity has one track" {
  spectrogram = analyze_sensor(recording([Sine(100.0, 0.2)], offset: each(0.0, 9.81, -9.81)))
  expect_one_steady_track(spectrogram.tracks(sensor_rules), 100.0, 0.2)
}

test "a tone around a converter's midpoint has one track" {
  spectrogram = analyze_sensor(recording([Sine(440.0, 10.0)], offset: 2048.0))
  tracks = spectrogram.tracks(TrackRules { ..sensor_rules, min_amplitude: 2.0 })
  expect_one_steady_track(tracks, 440.0, 10.0)
}

test "a sensor at rest has no tracks" {
  spectrogram = analyze_sensor(recording([], offset: 9.81), each(cosine_windows))
  expect spectrogram.tracks(TrackRules { ..sensor_rules, min_amplitude: each(0.05, 0.0) }).size == 0
}

test "a signal that's shorter than a frame has one track, with or without an offset" {
  tracks = analyze_sensor(recording([Sine(500.0, 0.2)], offset: each(0.0, 9.81))[..400])
    .tracks(sensor_rules)
  expect tracks.map(track => track.peaks.size) == [4]
  expect (tracks[0].first().time, tracks[0].last().time) == (0.0, 0.048)
}

test "muting one of two tones on an offset leaves the other's track" {
  var spectrogram = analyze_sensor(recording([Sine(100.0, 0.2), Sine(1000.0, 0.2)], offset: 9.81))
  spectrogram.mute(Region { low: 50.0, high: 150.0 })
  expect_one_steady_track(spectrogram.tracks(sensor_rules), 1000.0, 0.2)
}

test "muting an offset leaves the tone's track" {
  var spectrogram = analyze_sensor(recording([Sine(100.0, 0.2)], offset: 9.81))
  spectrogram.mute(Region { low: 0.0, high: 20.0 })
  expect_one_steady_track(spectrogram.tracks(sensor_rules), 100.0, 0.2)
}

test "a tone keeps its one track on an offset that drifts by ten times its amplitude" {
  var signal = recording([Sine(100.0, 0.2)], offset: 9.81)
  for n, edit sample in signal { sample += 2.0 * F64(n) / 8000.0 }
  expect_one_steady_track(analyze_sensor(signal).tracks(sensor_rules), 100.0, 0.2)
}

test "muting only some of an offset's bins leaves just the tone's track" {
  (window, high) = each((Window.blackman, 20.0), (Window.blackman_harris, 20.0), (Window.hann, 5.0))
  var spectrogram = analyze_sensor(recording([Sine(1000.0, 0.2)], offset: 9.81), window)
  spectrogram.mute(Region { high })
  expect_one_steady_track(spectrogram.tracks(sensor_rules), 1000.0, 0.2)
}

test "muting an offset doesn't uncover a tone right beside it" {
  var spectrogram = analyze_sensor(recording([Sine(31.25, 0.2)], offset: 9.81))
  expect spectrogram.peaks(9, 0.05).is_empty()
  spectrogram.mute(Region { high: 20.0 })
  expect spectrogram.peaks(9, 0.05).is_empty()
}

test "muting the lowest bins doesn't turn a knock into a track" {
  var spectrogram =
    analyze_sensor(List.filled_by(8000, n => if 4000 <= n < 4100 { 1.0 } else { 0.0 }))
  rules = TrackRules { ..sensor_rules, min_amplitude: 0.2 }
  expect spectrogram.tracks(rules).size == 0
  spectrogram.mute(Region { high: 20.0 })
  expect spectrogram.tracks(rules).size == 0
}

test "a mask that turns a low tone down doesn't report it twice" {
  window = each(Window.hann, Window.hamming)
  var spectrogram = analyze_sensor(recording([Sine(23.4)], seconds: 4.0), window)
  expect spectrogram.tracks(sensor_rules).map(track => track.peaks.size) == [250]
  spectrogram.apply_mask(cell => if cell.frequency < 20.0 { 0.2 } else { 1.0 })
  expect spectrogram.tracks(sensor_rules).map(track => track.peaks.size) == [250]
  if window is :hann {
    [peak] = spectrogram.peaks(28, 0.05) else panic("one tone has one peak")
    expect peak.time == 0.432
    expect peak.frequency.is_near(23.3, 0.5) and peak.amplitude.is_near(0.2, 0.002)
  }
}

test "muting an offset gives no track for the tone that it hid" {
  var spectrogram = analyze_sensor(recording([Sine(25.0)], seconds: 4.0, offset: 9.81))
  expect spectrogram.tracks(sensor_rules).size == 0
  spectrogram.mute(Region { high: 20.0 })
  expect spectrogram.tracks(sensor_rules).size == 0
}

test "a larger size finds a tone beside an offset, and so does subtracting the offset" {
  signal = recording([Sine(25.0)], seconds: 4.0, offset: 9.81)
  tracks = Plan(8000.0, 2048, 512).analyze(signal).tracks(sensor_rules)
  expect tracks.map(track => track.peaks.size) == [63]
  expect tracks[0].strongest().frequency.is_near(25.0, 0.5)
  expect tracks[0].strongest().amplitude.is_near(1.0, 0.01)

  centered = analyze_sensor(signal.map(sample => sample - 9.81)).tracks(sensor_rules)
  expect centered.map(track => track.peaks.size) == [250]
  expect centered[0].peaks[125].frequency.is_near(25.0, 0.5)
}

test "muting a loud tone leaves no tracks at the band's edges" {
  var spectrogram = analyze_sensor(recording([Sine(445.0, 10.0)]))
  spectrogram.mute(Region { low: 413.0, high: 477.0 })
  expect spectrogram.tracks(sensor_rules).size == 0
}

fn cells_of(tracks: [Track]) -> List<(Int, Int)> {
  tracks.flat_map(track => track.peaks.map(peak => (peak.frame, peak.bin)))
}

test "muting a slow rumble adds no track above it" {
  var spectrogram = analyze_sensor(recording([Sine(5.0, 10.0)], offset: each(0.0, 9.81)))

  // Bin 2 has a stray peak of its own where the signal breaks off, or the rumble cancels the
  // offset.
  spared = cells_of(spectrogram.tracks(sensor_rules)).filter(((_, bin)) => bin >= 2)
  expect spared.size <= 2
  spectrogram.mute(Region { high: 20.0 })
  expect cells_of(spectrogram.tracks(sensor_rules)) == spared
}

test "muting part of an offset leaves no track under the sine window either" {
  var spectrogram = analyze_sensor(recording([], offset: 9.81), :sine)
  spectrogram.mute(Region { high: each(5.0, 20.0) })
  expect spectrogram.tracks(sensor_rules).size == 0
}

test "gating out the noise leaves a tone's frequency and strength" {
  var spectrogram = analyze_sensor(recording([Sine(1001.0, 0.1)]))
  spectrogram.apply_mask(cell => if cell.amplitude < 0.05 { 0.0 } else { 1.0 })
  tracks = spectrogram.tracks(sensor_rules)
  expect tracks.map(track => track.peaks.size) == [62]
  expect (tracks[0].first().time, tracks[0].last().time) == (0.016, 0.992)
  expect tracks[0].strongest().frequency.is_near(1001.0, 0.05)
  expect tracks[0].strongest().amplitude.is_near(0.1, 0.0005)
}

test "a mute beside a tone doesn't move it" {
  var spectrogram = analyze_sensor(recording([Sine(1007.0)]))
  spectrogram.mute(Region { low: 1010.0 })
  expect_one_steady_track(spectrogram.tracks(sensor_rules), 1007.0, 1.0)
}

test "a mute that starts beside a tone doesn't split its track" {
  var spectrogram = analyze_sensor(recording([Sine(1007.0)]))
  spectrogram.mute(Region { start: 0.5, low: 1010.0 })
  tracks = spectrogram.tracks(TrackRules { ..sensor_rules, max_jump: 5.0 })
  expect_one_steady_track(tracks, 1007.0, 1.0)
}

test "a mute beside a tone doesn't lift it over the least amplitude" {
  var spectrogram = analyze_sensor(recording([Sine(1003.0)]))
  spectrogram.mute(Region { low: 0.0, high: 990.0 })
  expect spectrogram.tracks(TrackRules { ..sensor_rules, min_amplitude: 1.05 }).size == 0
}

test "a tone is scaled by every gain that its own cell is given" {
  var spectrogram = analyze_sensor(recording([Sine(1003.0)]))
  for _ in 0..2 {
    spectrogram.apply_mask(cell => if cell.frequency == 1000.0 { 0.5 } else { 1.0 })
  }

  expect_one_steady_track(spectrogram.tracks(sensor_rules), 1003.0, 0.25)
}

test "muting just a tone's own bin leaves no track" {
  var spectrogram = analyze_sensor(recording([Sine(1003.0)]))
  spectrogram.mute(Region { low: 995.0, high: 1005.0 })
  expect spectrogram.tracks(sensor_rules).size == 0
}

test "a window that splits a tone in two rebuilds it, but refuses to measure it" {
  window = cosines(512, [each(0.3, 0.01), -1.0])
  signal = recording([Sine(1000.0)])
  spectrogram = analyze_sensor(signal, window)
  expect signals_agree(spectrogram.rebuild(), signal, 1e-12)
  expect spectrogram.tracks(sensor_rules) fails UnfitWindow {}
  expect analyze_sensor([], window).tracks(sensor_rules) fails UnfitWindow {}
  for frame in 0..spectrogram.frames.size {
    expect spectrogram.peaks(frame, 0.05) fails UnfitWindow {}
  }
}

test "an unfit window still mutes and masks" {
  signal = recording([Sine(1000.0)])
  var spectrogram = analyze_sensor(signal, cosines(512, [0.3, -1.0]))
  spectrogram.apply_mask(_ => 0.5)
  expect signals_agree(spectrogram.rebuild(), signal.map(sample => sample / 2.0), 1e-12)
  spectrogram.mute(Region {})
  expect spectrogram.rebuild() == List.filled(8000, 0.0)
  expect spectrogram.tracks(sensor_rules) fails UnfitWindow {}
}

test "a window that copies a tone to far bins is refused, if a copy is as strong as the tone" {
  window = cosines(512, [each(0.3, 0.5), 0.0, 0.0, 0.0, 0.0, -1.0])
  expect analyze_sensor([], window).tracks(sensor_rules) fails UnfitWindow {}
}

test "weaker copies are still reported" {
  spectrogram =
    analyze_sensor(recording([Sine(1000.0)]), cosines(512, [0.6, 0.0, 0.0, 0.0, 0.0, -1.0]))
  expect spectrogram.peaks(9, 0.8).map(peak => peak.bin) == [59, 64, 69]
}

test "a flat top measures a tone" {
  spectrogram = analyze_sensor(recording([Sine(1003.0)]), cosines(512, flat_top))
  tracks = spectrogram.tracks(TrackRules { ..sensor_rules, min_amplitude: 0.3, min_peaks: 5 })
  expect tracks.map(track => track.peaks.size) == [63]
  peak = tracks[0].peaks[31]
  expect peak.time == 0.496
  expect peak.frequency.is_near(1003.0, 0.05) and peak.amplitude.is_near(1.0, 0.005)
}

fn expect_reading(track: Track, time: F64, frequency: F64, amplitude: F64) {
  peak = track.peaks.first_where(peak => peak.time == time) else panic("it has a peak then")
  expect peak.frequency.is_near(frequency, 0.5)
  expect peak.amplitude.is_near(amplitude, 0.01 * amplitude)
}

const lasting = TrackRules { min_amplitude: 0.05, max_jump: 150.0, max_gap: 2, min_peaks: 10 }

test "under Hamming, a steady tone has faint false tracks beside it" {
  signal = recording([Sine(1007.0, 10.0)], seconds: 4.0)
  tracks = analyze_sensor(signal, :hamming).tracks(lasting)
  expect tracks.map(track => track.peaks.size) == [250, 249, 249]
  expect_reading(tracks[0], time: 2.0, frequency: 1007.0, amplitude: 10.0)
  expect_reading(tracks[1], time: 2.0, frequency: 934.7, amplitude: 0.0717)
  expect_reading(tracks[2], time: 2.0, frequency: 1079.2, amplitude: 0.0756)

  under_hann = analyze_sensor(signal).tracks(lasting)
  expect under_hann.map(track => track.peaks.size) == [250]
  expect_reading(under_hann[0], time: 2.0, frequency: 1007.0, amplitude: 10.0)
}

test "a fast glide reads too weak" {
  (slope, frequency, amplitude) = each((2000.0, 1800.0, 0.702), (600.0, 680.0, 0.97))
  signal = recording([Sine(200.0, slope: slope)], seconds: 1.5)
  tracks = analyze_sensor(signal).tracks(lasting)
  expect tracks.map(track => track.peaks.size) == [94]
  expect_reading(tracks[0], time: 0.8, frequency: frequency, amplitude: amplitude)
}

test "a mute that's narrower than a tone hides its track, but leaves half of it in the signal" {
  var spectrogram = analyze_sensor(recording([Sine(1007.0)], seconds: 4.0))
  spectrogram.mute(Region { low: 1005.0, high: 1007.5 })
  expect spectrogram.tracks(lasting).is_empty()
  tracks = analyze_sensor(spectrogram.rebuild()).tracks(lasting)
  expect tracks.map(track => track.peaks.size) == [250]
  expect_reading(tracks[0], time: 2.0, frequency: 1007.0, amplitude: 0.487)
}

test "a mute that's wider than a tone takes it out of the signal too" {
  var spectrogram = analyze_sensor(recording([Sine(1007.0)], seconds: 4.0))
  spectrogram.mute(Region { low: 950.0, high: 1060.0 })
  expect spectrogram.tracks(lasting).is_empty()
  expect analyze_sensor(spectrogram.rebuild()).tracks(lasting).is_empty()
}

test "a beep at the very end has a track, even if frames don't overlap" {
  signal = List.filled(3896, 0.0) + recording([Sine(1000.0)])[..200]
  spectrogram = Plan(8000.0, 512, 512, each(:rectangular, :hamming)).analyze(signal)
  tracks = spectrogram.tracks(TrackRules { ..sensor_rules, min_amplitude: 0.3 })
  expect tracks.map(track => track.strongest().bin) == [64]
}

test "a beep at either end has a track under a window that's padded with zeros" {
  (taper, padding) = (weights_of(:hann, 128), List.filled(384, 0.0))
  plan = Plan(8000.0, 512, 32, :custom(each(taper + padding, padding + taper)))
  beep = recording([Sine(1000.0)])[..128]
  spectrogram = plan.analyze(beep + List.filled(4000, 0.0) + beep)
  tracks = spectrogram.tracks(TrackRules { ..sensor_rules, min_amplitude: 0.8 })
  expect tracks.map(track => track.strongest().bin) == [64, 64]
}

type Stretch = Int where 0 <= it <= 80

test "a beep has a track wherever it lies, at any hop and wherever the window's weight is" (
  padding: (Stretch?, Stretch?),
  extra_width: Stretch,
  overlap: Stretch,
  silence: (Stretch?, Stretch?),
) {
  width = 32 + extra_width
  weights = List.filled(padding.0 else 0, 0.0)
    + List.filled(width, 1.0)
    + List.filled(padding.1 else 0, 0.0)
  plan = Plan(8000.0, weights.size, width - overlap % width, :custom(weights))
  beep = tone(24, 8000.0, 2000.0)
  signal = List.filled(silence.0 else 0, 0.0) + beep + List.filled(silence.1 else 0, 0.0)

  // Some frame hears 12 of its samples or more.
  rules = TrackRules { min_amplitude: 8.0 / F64(width), max_jump: 0.0 }
  expect plan.analyze(signal)
    .tracks(rules)
    .any(track => track.first().frequency.is_near(2000.0, 250.0))
}
