import ./src/models { Sine }
import ./tests/helpers {
  clear_only, expect_run_up, expect_tone, followed, glide_and_hum, run_up, sizes_of, spectrogram_of,
  times_of,
}

test "with blended peaks left out, a glide and a hum each read their own strength throughout" {
  tracks = spectrogram_of(glide_and_hum).tracks(clear_only)
  expect sizes_of(tracks) == [172, 172]
  for at, track in tracks {
    expect times_of(track) == (0.0, 3.984)
    amplitude = glide_and_hum[at].amplitude
    for peak in track.peaks {
      expect not peak.is_blended and not (1.376 < peak.time < 2.64)
      if 0.064 <= peak.time <= 3.92 { expect peak.amplitude.is_near(amplitude, 0.01 * amplitude) }
    }
  }
}

test "a recording that stops during a crossing ends its tracks at their last clear peaks" {
  spectrogram = spectrogram_of(glide_and_hum, seconds: 2.5)
  tracks = spectrogram.tracks(clear_only)
  expect sizes_of(tracks) == [87, 87]
  expect tracks.map(track => track.lifetime()) == [1.376, 1.376]
  expect_tone(tracks[0], to: 637.6, strongest: 1.0)
  expect_tone(tracks[1], to: 700.9, strongest: 0.4)

  blended = spectrogram.tracks(followed())
  expect blended.map(track => track.lifetime()) == [2.496, 2.496]
  expect_tone(blended[0], to: 751.1, strongest: 1.0)
  expect_tone(blended[1], to: 693.3, strongest: 0.4)
}

test "peaks that are left out don't count toward min_peaks" {
  spectrogram = spectrogram_of(glide_and_hum)
  expect spectrogram.tracks(TrackRules { ..clear_only, min_peaks: 172 }).size == 2
  expect spectrogram.tracks(TrackRules { ..clear_only, min_peaks: 173 }).size == 0
  expect spectrogram.tracks(TrackRules { ..followed(), min_peaks: 173 }).size == 2
}

test "a mask keeps the clear tracks, and a min_peaks under 1 is the same as 1" {
  var spectrogram = spectrogram_of(glide_and_hum)
  for (glide, hum) in [(1.0, 0.403), (0.5, 0.202)] {
    spectrogram.apply_mask(_ => glide)
    tracks = spectrogram.tracks(clear_only)
    expect sizes_of(tracks) == [172, 172]
    expect_tone(tracks[0], to: 898.2, strongest: glide)
    expect_tone(tracks[1], to: 700.0, strongest: hum)

    all = spectrogram.tracks(TrackRules { ..clear_only, min_peaks: 1 })
    for min_peaks in [0, -3] {
      expect spectrogram.tracks(TrackRules { ..clear_only, min_peaks }) == all
    }
  }
}

test "with a long max_gap, a tone that has stopped still crosses another" {
  spectrogram = spectrogram_of([Sine(500.0, slope: 100.0, end: 1.0), Sine(701.0, 0.4)])
  expect sizes_of(spectrogram.tracks(clear_only)) == [64, 250]

  tracks = spectrogram.tracks(TrackRules { ..clear_only, max_gap: 30 })
  expect sizes_of(tracks) == [64, 168]
  expect tracks[1].peaks.map(peak => peak.time).filter(time => 1.392 <= time <= 2.72)
    == [1.392, 2.72]
}

test "a run-up keeps its four tracks with blended peaks left out" {
  tracks = spectrogram_of(run_up, seconds: 8.0).tracks(clear_only)
  expect sizes_of(tracks) == [402, 451, 467, 320]
  expect tracks.map(times_of) == List.filled(4, (0.0, 7.984))
  expect_run_up(tracks)
  expect_tone(tracks[2], to: 2215.8, strongest: 0.299)
}

test "frames that are left out aren't a gap, but muted ones after the crossing are" {
  var spectrogram = spectrogram_of(glide_and_hum)
  spectrogram.mute(Region { start: 3.0, end: 3.2 })
  tracks = spectrogram.tracks(clear_only)
  expect sizes_of(tracks) == [109, 109, 49, 49]
  expect tracks.map(times_of) == [(0.0, 2.976), (0.0, 2.976), (3.216, 3.984), (3.216, 3.984)]
}

test "with blended peaks left out, an empty signal has no tracks and a bad stray is refused" {
  spectrogram = spectrogram_of([], seconds: 0.0)
  expect spectrogram.tracks(clear_only).is_empty()
  following = Following { max_stray: -1.0, leave_out_blended: true }
  expect spectrogram.tracks(followed(following)) fails :bad_max_stray
}

test "a track is cut where leaving its blended peaks out would make it jump too far" {
  spectrogram = spectrogram_of(glide_and_hum)
  expect sizes_of(spectrogram.tracks(TrackRules { ..followed(), max_jump: 126.0 })) == [250, 208]
  expect sizes_of(spectrogram.tracks(TrackRules { ..clear_only, max_jump: 127.0 })) == [172, 172]

  rules = TrackRules { ..clear_only, max_jump: 126.0 }
  tracks = spectrogram.tracks(rules)
  expect sizes_of(tracks) == [87, 172, 85]
  expect tracks.map(times_of) == [(0.0, 1.376), (0.0, 3.984), (2.64, 3.984)]
  expect sizes_of(spectrogram.tracks(TrackRules { ..rules, min_peaks: 86 })) == [87, 172]
}

// A run-up that gathers speed, and passes a hum after three seconds.
fn quickening_run_up() -> Spectrogram {
  spectrogram_of([Sine(200.0, bend: 450.0), Sine(2200.0, 0.4)])
}

test "a fast tone keeps its clear peaks after a cut, as one track" {
  tracks = quickening_run_up().tracks(TrackRules { ..clear_only, min_peaks: each(10, 1, 60) })
  expect sizes_of(tracks) == [184, 244, 60]
  expect tracks.map(times_of) == [(0.0, 2.928), (0.0, 3.984), (3.04, 3.984)]
  expect tracks[2].first().frequency.is_near(2279.6, 0.5)
  expect tracks[2].last().frequency.is_near(3768.0, 0.5)
}

test "the part after a cut needs min_peaks, and a larger max_jump spares the cut" {
  spectrogram = quickening_run_up()
  expect sizes_of(spectrogram.tracks(TrackRules { ..clear_only, min_peaks: 61 })) == [184, 244]
  expect sizes_of(spectrogram.tracks(TrackRules { ..clear_only, max_jump: 160.0 })) == [244, 244]
}

test "crossings that overlap leave one hole, which max_jump has to cover" {
  spectrogram = spectrogram_of(glide_and_hum + [Sine(780.0, 0.4)])
  expect sizes_of(spectrogram.tracks(clear_only)) == [87, 172, 171, 35]
  expect sizes_of(spectrogram.tracks(TrackRules { ..clear_only, min_peaks: 100 })) == [172, 171]
}

test "the part after a cut stays whole, though it would stray from a course of its own" {
  // The first three peaks set a course that rises by 30 Hz a frame, but a new one would be level.
  frequencies = [100.0, 115.0, 145.0, 175.0, 205.0, 235.0]
  track = Track {
    peaks: List.filled_by(6, frame => {
      frequency = frequencies[frame]
      Peak { frame, bin: 1, time: F64(frame), frequency, amplitude: 1.0, is_blended: frame == 3 }
    }),
  }

  expect sizes_of(track.clear_parts(max_jump: 150.0)) == [5]
  expect sizes_of(track.clear_parts(max_jump: 50.0)) == [3, 2]
}
