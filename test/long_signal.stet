// Runs a million samples through large frames, which the unit tests are too small to reach.

import math { tau }
import stft { Following, Plan, Region, Track, TrackRules }

const sample_rate = 48_000.0
const rules = TrackRules { min_amplitude: 0.2, max_jump: 5.0 }

fn main() -> u8 {
  signal = List.filled_by(1_000_003, n => (tau * 440.25 * F64(n) / sample_rate).sin())
  for size in [4801, 65_536] {
    plan = Plan(sample_rate, size, hop: size / 2)
    var spectrogram = plan.analyze(signal)
    rebuilt = spectrogram.rebuild()
    if rebuilt.size != signal.size
        or any n, sample in signal { not rebuilt[n].is_near(sample, 1e-14) } {
      Log.line("frames of {size} didn't rebuild the signal")
      return 1
    }

    tracks = spectrogram.tracks(rules)
    if tracks.size != 1 or not tracks[0].peaks[10].frequency.is_near(440.25, 0.001) {
      Log.line("frames of {size} didn't follow the tone")
      return 1
    }

    raised = plan.analyze(signal.map(sample => sample + 2048.0)).tracks(rules)
    if raised.size != 1 or not tracks_agree(raised[0], tracks[0]) {
      Log.line("in frames of {size}, an offset changed the tone's track")
      return 1
    }

    bin = tracks[0].strongest().bin
    spectrogram.mute(Region { low: spectrogram.frequency(bin + 1) })
    spectrogram.apply_mask(cell => if cell.bin < bin { 0.5 } else { 1.0 })
    if spectrogram.tracks(rules).map(track => track.peaks) != tracks.map(track => track.peaks) {
      Log.line("in frames of {size}, edits beside the tone changed its track")
      return 1
    }
  }

  if not follows_crossings() {
    Log.line("two long glides weren't followed through a hum")
    return 1
  }

  0
}

// Over two minutes, a rising and a falling tone cross each other, and each crosses a hum.
fn follows_crossings() -> Bool {
  signal = List.filled_by(1_000_000, n => {
    time = F64(n) / 8000.0
    (tau * (200.0 + 12.0 * time) * time).sin()
      + 0.8 * (tau * (3600.0 - 12.0 * time) * time).sin()
      + 0.4 * (tau * 1000.0 * time).sin()
  })

  spectrogram = Plan(8000.0, size: 512, hop: 128).analyze(signal)
  [(64, false), (1000, false), (64, true), (1000, true)].all(((memory, leave_out_blended)) => {
    following = Following { max_stray: 20.0, memory, max_crossing: 400, leave_out_blended }
    tracks = spectrogram.tracks(TrackRules {
      min_amplitude: 0.05,
      max_jump: 150.0,
      max_gap: 2,
      min_peaks: 10,
      following,
    })

    tracks.size == 3
      and every at, (frequency, amplitude) in [(3200.0, 1.0), (1000.0, 0.4), (600.0, 0.8)] {
        tracks[at].last().frequency.is_near(frequency, 5.0)
          and tracks[at].strongest().amplitude.is_near(amplitude, 0.01 * amplitude)
          and tracks[at].peaks.any(peak => peak.is_blended) != leave_out_blended
      }
  })
}

fn tracks_agree(a: Track, b: Track) -> Bool {
  a.peaks.size == b.peaks.size and every at, peak in a.peaks {
    peak.frequency.is_near(b.peaks[at].frequency, 1e-9)
      and peak.amplitude.is_near(b.peaks[at].amplitude, 1e-9)
  }
}
