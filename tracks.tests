import ./src/models { Sine, recording, tone }
import ./tests/helpers { analyze_at_800, any_length, sizes_of, times_of }

fn one_second_of(sines: [Sine]) -> Spectrogram {
  analyze_at_800(recording(sines, sample_rate: 800.0))
}

const usual = TrackRules { min_amplitude: 0.3, max_jump: 10.0 }

test "tracks start, glide and end with their tones" {
  tracks =
    one_second_of([Sine(60.0, 2.0, slope: 200.0, start: 0.2, end: 0.7), Sine(303.0)]).tracks(usual)

  expect tracks.map(times_of) == [(0.0, 0.98), (0.2, 0.7)]
  (steady, rising) = (tracks[0], tracks[1])
  expect rising.lifetime().is_near(0.5, 1e-12)
  expect rising.strongest().amplitude.is_near(2.0, 0.02)

  // The first and last two frames are only partly filled by the tone.
  for peak in steady.peaks[2..48] {
    // The other tone starts and stops with a click, which reaches every bin.
    hears_click = peak.time.is_near(0.2, 0.03) or peak.time.is_near(0.7, 0.03)
    expect peak.frequency.is_near(303.0, if hears_click { 0.5 } else { 0.02 })
  }

  for peak in rising.peaks[2..24] { expect peak.frequency.is_near(20.0 + 200.0 * peak.time, 0.1) }
}

test "a leap ends one track and starts another, unless it's allowed" {
  spectrogram = one_second_of([Sine(100.0, end: 0.51), Sine(200.0, start: 0.51)])
  expect spectrogram.tracks(TrackRules { min_amplitude: 0.5, max_jump: 95.0 }).size == 2
  expect spectrogram.tracks(TrackRules { min_amplitude: 0.5, max_jump: 105.0 }).size == 1
}

test "a track outlasts a gap of max_gap frames, and no more" {
  spectrogram = one_second_of([Sine(100.0, end: 0.4), Sine(100.0, start: 0.5)])
  expect spectrogram.tracks(TrackRules { ..usual, max_gap: 3 }).size == 2
  expect spectrogram.tracks(TrackRules { ..usual, max_gap: each(4, Int.max_value()) }).size == 1
}

test "a track that has gone quiet doesn't capture a tone that glides past it" {
  spectrogram = one_second_of([Sine(100.0, slope: 200.0), Sine(250.0, end: 0.2)])
  tracks = spectrogram.tracks(TrackRules { ..usual, max_gap: 50 })
  expect sizes_of(tracks) == [50, 11]
}

test "tracks with too few peaks are left out" {
  spectrogram = one_second_of([Sine(100.0, start: 0.4, end: 0.5)])
  expect spectrogram.tracks(TrackRules { ..usual, min_peaks: 6 }).size == 1
  expect spectrogram.tracks(TrackRules { ..usual, min_peaks: 7 }).is_empty()
}

test "silence and an empty signal have no tracks" {
  spectrogram = Plan(800.0, each(1, 2, 64), 1, :hamming).analyze(List.filled(each(0, 10), 0.0))
  expect spectrogram.tracks(TrackRules { min_amplitude: 0.0, max_jump: F64.infinity() }).is_empty()
}

test "rules that mean nothing are refused" {
  spectrogram = one_second_of([])
  bad = each(-1.0, F64.nan())
  expect spectrogram.tracks(TrackRules { ..usual, min_amplitude: bad }) fails :bad_min_amplitude
  expect spectrogram.tracks(TrackRules { ..usual, max_jump: bad }) fails :bad_max_jump
  expect spectrogram.tracks(TrackRules { ..usual, max_gap: -1 }) fails :bad_max_gap
}

test "bad settings are refused in a fixed order" {
  spectrogram = one_second_of([])
  var following = Following { max_stray: -1.0, memory: 1, crossing_width: -1.0, max_crossing: -1 }
  var rules = TrackRules { min_amplitude: -1.0, max_jump: -1.0, max_gap: -1, following }
  expect spectrogram.tracks(rules) fails :bad_min_amplitude
  rules.min_amplitude = 0.0
  expect spectrogram.tracks(rules) fails :bad_max_jump
  rules.max_jump = 0.0
  expect spectrogram.tracks(rules) fails :bad_max_gap
  rules.max_gap = 0
  expect spectrogram.tracks(rules) fails :bad_max_stray
  following.max_stray = 0.0
  expect spectrogram.tracks(TrackRules { ..rules, following }) fails :bad_memory
  following.memory = 2
  expect spectrogram.tracks(TrackRules { ..rules, following }) fails :bad_crossing_width
  following.crossing_width = 0.0
  expect spectrogram.tracks(TrackRules { ..rules, following }) fails :bad_max_crossing
  following.max_crossing = 0
  expect spectrogram.tracks(TrackRules { ..rules, following }).is_empty()
}

test "a beep at the very end has a track, even if frames don't overlap" {
  signal = List.filled(3896, 0.0) + recording([Sine(1000.0)])[..200]
  spectrogram = Plan(8000.0, 512, 512, each(:rectangular, :hamming)).analyze(signal)
  tracks = spectrogram.tracks(TrackRules { ..any_length, min_amplitude: 0.3 })
  expect tracks.map(track => track.strongest().bin) == [64]
}

test "a beep at either end has a track under a window that's padded with zeros" {
  (taper, padding) = (weights_of(:hann, 128), List.filled(384, 0.0))
  plan = Plan(8000.0, 512, 32, :custom(each(taper + padding, padding + taper)))
  beep = recording([Sine(1000.0)])[..128]
  spectrogram = plan.analyze(beep + List.filled(4000, 0.0) + beep)
  tracks = spectrogram.tracks(TrackRules { ..any_length, min_amplitude: 0.8 })
  expect tracks.map(track => track.strongest().bin) == [64, 64]
}

type Stretch = Int where 0 <= it <= 80

test "a beep has a track wherever it lies, at any hop and wherever the window's weight is" (
  padding: (Stretch?, Stretch?),
  extra_width: Stretch,
  overlap: Stretch,
  silence: (Stretch?, Stretch?),
) {
  width = 32 + extra_width
  weights = List.filled(padding.0 else 0, 0.0)
    + List.filled(width, 1.0)
    + List.filled(padding.1 else 0, 0.0)
  plan = Plan(8000.0, weights.size, width - overlap % width, :custom(weights))
  beep = tone(24, 8000.0, 2000.0)
  signal = List.filled(silence.0 else 0, 0.0) + beep + List.filled(silence.1 else 0, 0.0)

  // Some frame hears 12 of its samples or more.
  rules = TrackRules { min_amplitude: 8.0 / F64(width), max_jump: 0.0 }
  expect plan.analyze(signal)
    .tracks(rules)
    .any(track => track.first().frequency.is_near(2000.0, 250.0))
}
