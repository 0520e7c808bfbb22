// A mute of a few frames takes about as long in any signal, wherever it lies.

import stft { Plan, Region, Spectrogram }

// The long signal has 200 times the frames. This leaves room for a search, and a busy machine.
const most_slowdown = 10

type Place = start | middle | end | before | after

// There's one sample a second, and the last is at `last`.
fn Place.region(self, last: F64) -> Region {
  match self {
    :start => Region { end: 8.0 }
    :middle => Region { start: last / 2.0, end: last / 2.0 + 8.0, low: 0.1, high: 0.2 }
    :end => Region { start: last - 8.0 }
    :before => Region { end: -1.0 }
    :after => Region { start: last + 1.0 }
  }
}

fn main() -> u8 {
  plan = Plan(1.0, size: 16, hop: 4)
  var short = plan.analyze(List.filled(2000, 1.0)), long = plan.analyze(List.filled(400_000, 1.0))
  for place in Place.all {
    (in_short, in_long) = (time_mutes(edit short, place), time_mutes(edit long, place))
    if in_long > in_short * most_slowdown {
      Log.line("mutes ({place}) took {in_long} in a long signal, and {in_short} in a short one")
      return 1
    }
  }

  0
}

// Returns the best of several rounds, since any one of them may be interrupted.
fn time_mutes(edit spectrogram: Spectrogram, place: Place) -> Duration {
  region = place.region(last: F64(spectrogram.signal_length - 1))
  var best = 1h
  for _ in 0..20 {
    began = Clock.monotonic()
    for _ in 0..200 { spectrogram.mute(region) }
    best = min(best, Clock.monotonic() - began)
  }

  best
}
