// Listens to a motor that speeds up, finds its tones, and takes the mains hum out of the recording.

import math { tau }
import random
import stft { Plan, Region, Track, TrackRules }

const sample_rate = 2000.0
const seconds = 4.0

fn main() {
  plan = Plan(sample_rate, size: 256, hop: 64)
  rules = TrackRules { min_amplitude: 0.1, max_jump: 10.0, max_gap: 2, min_peaks: 5 }

  var spectrogram = plan.analyze(recording())
  tracks = spectrogram.tracks(rules)
  draw(tracks)
  describe("As recorded", tracks)

  spectrogram.mute(Region { low: 30.0, high: 70.0 })
  cleaned = spectrogram.rebuild()
  describe("Without the hum", plan.analyze(cleaned).tracks(rules))
}

// A hum at 50 Hz, a shaft that rises from 120 to 440 Hz, a bearing that squeals for a while, and
// noise.
fn recording() -> List<F64> {
  var rng = random.new(1)
  List.filled_by(8000, n => {
    time = F64(n) / sample_rate
    hum = 0.5 * (tau * 50.0 * time).sin()
    shaft = (tau * (120.0 + 40.0 * time) * time).sin()
    squeal = 0.3 * (tau * 525.0 * time + 40.0 * (tau * time).sin()).sin()
    hum + shaft + (if 1.0 <= time < 3.0 { squeal } else { 0.0 }) + 0.05 * rng.normal()
  })
}

fn describe(title: Str, tracks: [Track]) {
  Console.print("\n{title}:")
  for track in tracks {
    (first, last) = (track.first(), track.last())
    times = "{first.time.to_fixed(2)} to {last.time.to_fixed(2)} s"
    frequencies = "{first.frequency.to_fixed(0)} to {last.frequency.to_fixed(0)} Hz"
    Console.print("  {times}, {frequencies}, amplitude {track.strongest().amplitude.to_fixed(1)}")
  }
}

fn draw(tracks: [Track]) {
  (height, width, hertz_per_row) = (24, 64, 25)
  var rows = List.filled(height, List.filled(width, u8(' ')))
  for peak in tracks.flat_map(track => track.peaks) {
    row = (peak.frequency / F64(hertz_per_row)).round().to_int_clamped(0, height - 1)
    column = (peak.time / seconds * F64(width)).to_int_clamped(0, width - 1)
    rows[row][column] = '*'
  }

  for row, marks in reverse rows {
    label = "{row * hertz_per_row} Hz"
    Console.print("{label.pad_start(6)} |{marks.trim_end().utf8_lossy()}")
  }

  Console.print("       0 s" + "{seconds} s".pad_start(width - 2))
}
