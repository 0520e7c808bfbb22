import math { tau }
import ./src/models { cosines }

// A tone of `amplitude` that starts at `from` hertz, and gains `slope` hertz a second.
data Sweep { amplitude: F64, from: F64, slope: F64 = 0.0 }

fn sweeping(seconds: Int, sweeps: [Sweep]) -> Spectrogram {
  Plan(8000.0, 512, 128).analyze(List.filled_by(8000 * seconds, n => {
    time = F64(n) / 8000.0
    var sample = 0.0
    for sweep in sweeps {
      sample += sweep.amplitude
        * (tau * (sweep.from * time + sweep.slope * time * time / 2.0)).sin()
    }

    sample
  }))
}

const unfollowed = TrackRules { min_amplitude: 0.05, max_jump: 150.0, max_gap: 2, min_peaks: 10 }
const settings = Following { max_stray: 20.0 }

fn followed(following: Following = settings) -> TrackRules {
  TrackRules { ..unfollowed, following }
}

fn sizes_of(tracks: [Track]) -> List<Int> { tracks.map(track => track.peaks.size) }

test "a followed track doesn't take up another tone after a gap" {
  var spectrogram = Plan(8000.0, 512, 128).analyze(List.filled_by(16_000, n => {
    (tau * (if n < 8000 { 1000.0 } else { 1100.0 }) * F64(n) / 8000.0).sin()
  }))

  spectrogram.mute(Region { start: 0.9, end: 1.1 })
  expect sizes_of(spectrogram.tracks(TrackRules { ..followed(), max_gap: 20 })) == [56, 55]
  expect sizes_of(spectrogram.tracks(TrackRules { ..unfollowed, max_gap: 20 })) == [111]
}

test "a followed glide is found again after a gap, unless that's longer than max_gap" {
  var spectrogram = sweeping(2, [Sweep { amplitude: 1.0, from: 500.0, slope: 250.0 }])
  spectrogram.mute(Region { start: 0.9, end: 1.1 })
  expect sizes_of(spectrogram.tracks(TrackRules { ..followed(), max_gap: 20 })) == [111]
  expect sizes_of(spectrogram.tracks(followed())) == [56, 55]
}

test "settings that mean nothing are refused by name, ahead of an unfit window" {
  window = each(Window.hann, cosines(512, [0.3, -1.0]))
  spectrogram = Plan(8000.0, 512, 128, window).analyze([])
  bad = each(-1.0, F64.nan())
  (following, error, name) = each(
    (Following { max_stray: bad }, RulesError.bad_max_stray, "max_stray"),
    (Following { ..settings, memory: 1 }, RulesError.bad_memory, "memory"),
  )

  expect spectrogram.tracks(followed(following)) fails RulesError(refusal) and refusal == error
  expect "{error}".starts_with(name)
}

test "with good settings, an empty signal has no tracks and an unfit window is refused" {
  rules = followed(
    each(
      settings,
      Following { max_stray: 0.0, memory: 2 },
      Following { max_stray: F64.infinity(), memory: Int.max_value() },
    )
  )

  expect sweeping(0, []).tracks(rules).is_empty()
  expect Plan(8000.0, 512, 128, cosines(512, [0.3, -1.0]))
    .analyze([])
    .tracks(rules) fails UnfitWindow {}
}
