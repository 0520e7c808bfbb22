// Runs a million samples through large frames, which the unit tests are too small to reach.

import math { tau }
import stft { Plan, Region, Track, TrackRules }

const sample_rate = 48_000.0
const rules = TrackRules { min_amplitude: 0.2, max_jump: 5.0 }

fn main() -> u8 {
  signal = List.filled_by(1_000_003, n => (tau * 440.25 * F64(n) / sample_rate).sin())
  for size in [4801, 65_536] {
    plan = Plan(sample_rate, size, hop: size / 2)
    var spectrogram = plan.analyze(signal)
    rebuilt = spectrogram.rebuild()
    if rebuilt.size != signal.size
        or any n, sample in signal { not rebuilt[n].is_near(sample, 1e-14) } {
      Log.line("frames of {size} didn't rebuild the signal")
      return 1
    }

    tracks = spectrogram.tracks(rules)
    if tracks.size != 1 or not tracks[0].peaks[10].frequency.is_near(440.25, 0.001) {
      Log.line("frames of {size} didn't follow the tone")
      return 1
    }

    raised = plan.analyze(signal.map(sample => sample + 2048.0)).tracks(rules)
    if raised.size != 1 or not tracks_agree(raised[0], tracks[0]) {
      Log.line("in frames of {size}, an offset changed the tone's track")
      return 1
    }

    bin = tracks[0].strongest().bin
    spectrogram.mute(Region { low: spectrogram.frequency(bin + 1) })
    spectrogram.apply_mask(cell => if cell.bin < bin { 0.5 } else { 1.0 })
    if spectrogram.tracks(rules).map(track => track.peaks) != tracks.map(track => track.peaks) {
      Log.line("in frames of {size}, edits beside the tone changed its track")
      return 1
    }
  }

  0
}

fn tracks_agree(a: Track, b: Track) -> Bool {
  a.peaks.size == b.peaks.size and every at, peak in a.peaks {
    peak.frequency.is_near(b.peaks[at].frequency, 1e-9)
      and peak.amplitude.is_near(b.peaks[at].amplitude, 1e-9)
  }
}
