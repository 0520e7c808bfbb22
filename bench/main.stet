// Times each call on ten minutes of noisy sound at 48 kHz, for frames of several kinds of size.

import math { tau }
import random
import stft { Following, Plan, Region, TrackRules }

const sample_rate = 48_000.0

fn main() {
  var rng = random.new(1)
  signal = List.filled_by(600 * 48_000, n => {
    time = F64(n) / sample_rate
    (tau * (440.0 + time) * time).sin() + 0.1 * rng.normal()
  })

  for size in [1024, 1000, 1009, 65_536] {
    Console.print("size {size}")
    plan = timed("plan", () => Plan(sample_rate, size, hop: size / 4))
    var spectrogram = timed("analyze", () => plan.analyze(signal))
    rebuilt = timed("rebuild", () => spectrogram.rebuild())
    tones = timed("track the tone", () => spectrogram.tracks(TrackRules {
      min_amplitude: 0.2,
      max_jump: 10.0,
    }))

    _ = timed("track all noise", () => spectrogram.tracks(TrackRules {
      min_amplitude: 0.0,
      max_jump: F64.infinity(),
    }))

    following = Following { max_stray: 20.0 }
    _ = timed("follow the tone", () => spectrogram.tracks(TrackRules {
      min_amplitude: 0.2,
      max_jump: 10.0,
      following,
    }))

    _ = timed("follow all noise", () => spectrogram.tracks(TrackRules {
      min_amplitude: 0.0,
      max_jump: F64.infinity(),
      following,
    }))

    _ = timed("leave out blends", () => spectrogram.tracks(TrackRules {
      min_amplitude: 0.0,
      max_jump: F64.infinity(),
      following: Following { ..following, leave_out_blended: true },
    }))

    timed("mute", () => spectrogram.mute(Region { high: 100.0 }))
    timed("mask", () => spectrogram.apply_mask(cell => min(cell.amplitude, 1.0)))

    var error = 0.0
    for n, sample in signal { error = max(error, (rebuilt[n] - sample).abs()) }
    Console.print("  {tones.size} track for the tone, and the largest error was {error}")
  }
}

fn timed<T, E>(name: Str, work: fn() -> T fails E) -> T fails E {
  start = Clock.monotonic()
  answer = work()
  Console.print("  {name.pad_end(16)} {(Clock.monotonic() - start).ms()} ms")
  answer
}
