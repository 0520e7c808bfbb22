// Takes a long glide out with one small mute for each of its peaks, and times that.

import math { tau }
import stft { Plan, Region, TrackRules }

const sample_rate = 48_000.0
const rules = TrackRules { min_amplitude: 0.2, max_jump: 10.0 }

// The mutes should take about as long as analyzing. This leaves room for a busy machine.
const most_analyses = 5

fn main() -> u8 {
  signal = List.filled_by(600 * 48_000, n => {
    time = F64(n) / sample_rate
    (tau * (440.0 + time) * time).sin()
  })

  began = Clock.monotonic()
  var spectrogram = Plan(sample_rate, size: 1024, hop: 256).analyze(signal)
  analyzing = Clock.monotonic() - began

  tracks = spectrogram.tracks(rules)
  if tracks.map(track => track.peaks.size) != [112_500] {
    Log.line("the glide didn't have one whole track")
    return 1
  }

  first_mute = Clock.monotonic()
  for peak in tracks[0].peaks {
    (low, high) = (peak.frequency - 150.0, peak.frequency + 150.0)
    spectrogram.mute(Region { start: peak.time, end: peak.time, low, high })
  }

  muting = Clock.monotonic() - first_mute
  Console.print("analyzing took {analyzing.ms()} ms, and the mutes {muting.ms()} ms")
  if not spectrogram.tracks(rules).is_empty() {
    Log.line("the mutes left a track")
    return 1
  }

  if muting > analyzing * most_analyses {
    Log.line("the mutes took over {most_analyses} times as long as analyzing")
    return 1
  }

  0
}
