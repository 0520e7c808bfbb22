import math { tau }
import ./src/models { cosines }

// A tone of `amplitude` that starts at `from` hertz, and gains `slope` hertz a second.
data Sweep { amplitude: F64, from: F64, slope: F64 = 0.0 }

fn sweeping(seconds: Int, sweeps: [Sweep]) -> Spectrogram {
  Plan(8000.0, 512, 128).analyze(List.filled_by(8000 * seconds, n => {
    time = F64(n) / 8000.0
    var sample = 0.0
    for sweep in sweeps {
      sample += sweep.amplitude
        * (tau * (sweep.from * time + sweep.slope * time * time / 2.0)).sin()
    }

    sample
  }))
}

const unfollowed = TrackRules { min_amplitude: 0.05, max_jump: 150.0, max_gap: 2, min_peaks: 10 }
const settings = Following { max_stray: 20.0 }

fn followed(following: Following = settings) -> TrackRules {
  TrackRules { ..unfollowed, following }
}

fn sizes_of(tracks: [Track]) -> List<Int> { tracks.map(track => track.peaks.size) }

fn times_of(track: Track) -> (F64, F64) { (track.first().time, track.last().time) }

fn Track.blended(self) -> List<Peak> { @peaks.filter(peak => peak.is_blended) }

fn expect_tone(track: Track, to: F64, strongest: F64) {
  expect track.last().frequency.is_near(to, 0.5)
  expect track.strongest().amplitude.is_near(strongest, 0.01 * strongest)
}

const glide_and_hum: List<Sweep> = [
  Sweep { amplitude: 1.0, from: 500.0, slope: 100.0 },
  Sweep { amplitude: 0.4, from: 701.0 },
]

test "a glide and a hum keep their tracks and strengths, and the peaks that they share are blended" {
  spectrogram = sweeping(4, glide_and_hum)
  tracks = spectrogram.tracks(followed())
  expect sizes_of(tracks) == [250, 208]
  expect tracks[0].first().frequency.is_near(500.0, 0.5)
  expect tracks[1].first().frequency.is_near(704.3, 0.5)
  expect_tone(tracks[0], to: 898.2, strongest: 1.0)
  expect_tone(tracks[1], to: 700.0, strongest: 0.403)
  expect tracks.map(track => track.blended().size) == [78, 36]
  for track in tracks {
    expect times_of(track) == (0.0, 3.984)
    for peak in track.peaks { expect peak.is_blended == (1.392 <= peak.time <= 2.624) }
  }

  broken = spectrogram.tracks(unfollowed)
  expect broken.map(track => track.blended().size) == [0, 0, 0]
  expect broken[0].strongest().amplitude.is_near(1.4, 0.014)
}

test "a rising and a falling tone pass through each other" {
  spectrogram = sweeping(4, [
    Sweep { amplitude: 1.0, from: 800.0, slope: 100.0 },
    Sweep { amplitude: 0.8, from: 1200.0, slope: -100.0 },
  ])

  tracks = spectrogram.tracks(followed())
  expect tracks.map(times_of) == [(0.0, 3.984), (0.0, 3.984)]
  expect tracks[0].first().frequency.is_near(800.1, 0.5)
  expect tracks[1].first().frequency.is_near(1199.7, 0.5)
  expect_tone(tracks[0], to: 1198.2, strongest: 1.0)
  expect_tone(tracks[1], to: 801.6, strongest: 0.8)
  expect spectrogram.tracks(unfollowed).size == 4
}

const run_up: List<Sweep> = [
  Sweep { amplitude: 1.0, from: 100.0, slope: 80.0 },
  Sweep { amplitude: 0.5, from: 200.0, slope: 160.0 },
  Sweep { amplitude: 0.3, from: 300.0, slope: 240.0 },
  Sweep { amplitude: 0.4, from: 600.0 },
]

fn expect_run_up(tracks: [Track]) {
  expect_tone(tracks[0], to: 738.6, strongest: 1.0)
  expect_tone(tracks[1], to: 1477.1, strongest: 0.5)
  expect_tone(tracks[3], to: 598.4, strongest: 0.403)
}

test "three orders sweep through a hum, and leave four tracks" {
  spectrogram = sweeping(8, run_up)
  tracks = spectrogram.tracks(followed())
  expect tracks.map(times_of) == List.filled(4, (0.0, 7.984))
  expect_run_up(tracks)
  expect_tone(tracks[2], to: 2215.8, strongest: 0.299)
  expect spectrogram.tracks(unfollowed).size == 8
}

test "the largest jump still limits a step over a crossing" {
  tracks = sweeping(8, run_up).tracks(TrackRules { ..followed(), max_jump: 20.0 })
  whole = (0.0, 7.984)
  expect tracks.map(times_of) == [whole, whole, (0.0, 1.12), whole, (1.408, 7.984)]
  expect_run_up(tracks)
  expect tracks[2].last().frequency.is_near(565.3, 0.5)
  expect tracks[4].first().frequency.is_near(639.7, 0.5)
}

test "close tones whose courses don't meet aren't blended" {
  tracks = sweeping(4, [
    Sweep { amplitude: 1.0, from: 1000.0 },
    Sweep { amplitude: 1.0, from: 1050.0 },
  ]).tracks(followed())
  expect sizes_of(tracks) == [250, 250]
  expect tracks.map(track => track.blended().size) == [0, 0]
}

test "a crossing that's longer than max_crossing breaks the weaker track" {
  tracks = sweeping(4, glide_and_hum).tracks(followed(Following { ..settings, max_crossing: 20 }))
  expect tracks.map(track => track.blended().size) == [0, 0, 0]
  expect tracks[0].peaks.size == 250 and tracks[0].strongest().amplitude.is_near(1.4, 0.014)
  expect tracks[1].last().time == 1.712 and tracks[2].first().time == 2.368
}

test "a followed track doesn't take up another tone after a gap" {
  var spectrogram = Plan(8000.0, 512, 128).analyze(List.filled_by(16_000, n => {
    (tau * (if n < 8000 { 1000.0 } else { 1100.0 }) * F64(n) / 8000.0).sin()
  }))

  spectrogram.mute(Region { start: 0.9, end: 1.1 })
  expect sizes_of(spectrogram.tracks(TrackRules { ..followed(), max_gap: 20 })) == [56, 55]
  expect sizes_of(spectrogram.tracks(TrackRules { ..unfollowed, max_gap: 20 })) == [111]
}

test "a followed glide is found again after a gap, unless that's longer than max_gap" {
  var spectrogram = sweeping(2, [Sweep { amplitude: 1.0, from: 500.0, slope: 250.0 }])
  spectrogram.mute(Region { start: 0.9, end: 1.1 })
  expect sizes_of(spectrogram.tracks(TrackRules { ..followed(), max_gap: 20 })) == [111]
  expect sizes_of(spectrogram.tracks(followed())) == [56, 55]
}

test "settings that mean nothing are refused by name, ahead of an unfit window" {
  window = each(Window.hann, cosines(512, [0.3, -1.0]))
  spectrogram = Plan(8000.0, 512, 128, window).analyze([])
  bad = each(-1.0, F64.nan())
  (following, error, name) = each(
    (Following { max_stray: bad }, RulesError.bad_max_stray, "max_stray"),
    (Following { ..settings, memory: 1 }, RulesError.bad_memory, "memory"),
    (
      Following { ..settings, crossing_width: bad },
      RulesError.bad_crossing_width,
      "crossing_width",
    ),
    (Following { ..settings, max_crossing: -1 }, RulesError.bad_max_crossing, "max_crossing"),
  )

  expect spectrogram.tracks(followed(following)) fails RulesError(refusal) and refusal == error
  expect "{error}".starts_with(name)
}

test "with good settings, an empty signal has no tracks and an unfit window is refused" {
  rules = followed(
    each(
      settings,
      Following { max_stray: 0.0, memory: 2, crossing_width: 0.0, max_crossing: 0 },
      Following {
        max_stray: F64.infinity(),
        memory: Int.max_value(),
        crossing_width: F64.infinity(),
      },
    )
  )

  expect sweeping(0, []).tracks(rules).is_empty()
  expect Plan(8000.0, 512, 128, cosines(512, [0.3, -1.0]))
    .analyze([])
    .tracks(rules) fails UnfitWindow {}
}
