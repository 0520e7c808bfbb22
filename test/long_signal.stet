// Runs a million samples through large frames, which the unit tests are too small to reach.

import math { tau }
import stft { Plan, TrackRules }

const sample_rate = 48_000.0

fn main() -> u8 {
  signal = List.filled_by(1_000_003, n => (tau * 440.25 * F64(n) / sample_rate).sin())
  for size in [4801, 65_536] {
    spectrogram = Plan(sample_rate, size, hop: size / 2).analyze(signal)
    rebuilt = spectrogram.rebuild()
    if rebuilt.size != signal.size
        or any n, sample in signal { not rebuilt[n].is_near(sample, 1e-14) } {
      Log.line("frames of {size} didn't rebuild the signal")
      return 1
    }

    tracks = spectrogram.tracks(TrackRules { min_amplitude: 0.2, max_jump: 5.0 })
    if tracks.size != 1 or not tracks[0].peaks[10].frequency.is_near(440.25, 0.001) {
      Log.line("frames of {size} didn't follow the tone")
      return 1
    }
  }

  0
}
