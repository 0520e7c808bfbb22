// The plans, rules and checks that the tests of several subjects share.

import stft { Following, Plan, Spectrogram, Track, TrackRules, Window }
import ../src/models { Sine, recording }

// Frames are 16 ms apart at the usual hop and 64 ms long, and bins are 15.625 Hz apart.
pub fn analyze_at_8000(signal: [F64], window: Window = :hann, hop: Int = 128) -> Spectrogram {
  Plan(8000.0, 512, hop, window).analyze(signal)
}

pub fn spectrogram_of(sines: [Sine], seconds: F64 = 4.0, hop: Int = 128) -> Spectrogram {
  analyze_at_8000(recording(sines, seconds), hop: hop)
}

// Frames are 20 ms apart and 80 ms long, and bins are 12.5 Hz apart.
pub fn analyze_at_800(signal: [F64]) -> Spectrogram { Plan(800.0, 64, 16).analyze(signal) }

pub fn plan_with(window: Window) -> Plan { Plan(256.0, 256, 64, window) }

// Bins are 1 Hz apart, and this frame lies wholly on a signal of 256 samples.
pub const whole_frame = 3

pub const any_length = TrackRules { min_amplitude: 0.05, max_jump: 20.0 }
pub const lasting = TrackRules { min_amplitude: 0.05, max_jump: 150.0, max_gap: 2, min_peaks: 10 }

pub fn sizes_of(tracks: [Track]) -> List<Int> { tracks.map(track => track.peaks.size) }

pub fn times_of(track: Track) -> (F64, F64) { (track.first().time, track.last().time) }

pub fn expect_one_steady_track(tracks: [Track], frequency: F64, amplitude: F64) {
  expect sizes_of(tracks) == [63]
  expect times_of(tracks[0]) == (0.0, 0.992)
  expect tracks[0].strongest().frequency.is_near(frequency, 0.05)
  expect tracks[0].strongest().amplitude.is_near(amplitude, 0.005 * amplitude)
}

pub fn expect_reading(track: Track, time: F64, frequency: F64, amplitude: F64) {
  peak = track.peaks.first_where(peak => peak.time == time) else panic("it has a peak then")
  expect peak.frequency.is_near(frequency, 0.5)
  expect peak.amplitude.is_near(amplitude, 0.01 * amplitude)
}

pub fn expect_tone(track: Track, to: F64, strongest: F64) {
  expect track.last().frequency.is_near(to, 0.5)
  expect track.strongest().amplitude.is_near(strongest, 0.01 * strongest)
}

pub const settings = Following { max_stray: 20.0 }

pub fn followed(following: Following = settings) -> TrackRules {
  TrackRules { ..lasting, following }
}

pub const clear_only = followed(Following { ..settings, leave_out_blended: true })

pub const glide_and_hum: List<Sine> = [Sine(500.0, slope: 100.0), Sine(701.0, 0.4)]

pub const run_up: List<Sine> = [
  Sine(100.0, slope: 80.0),
  Sine(200.0, 0.5, slope: 160.0),
  Sine(300.0, 0.3, slope: 240.0),
  Sine(600.0, 0.4),
]

pub fn expect_run_up(tracks: [Track]) {
  expect_tone(tracks[0], to: 738.6, strongest: 1.0)
  expect_tone(tracks[1], to: 1477.1, strongest: 0.5)
  expect_tone(tracks[3], to: 598.4, strongest: 0.403)
}
