import ./src/models { Sine, cosines, recording }
import ./tests/helpers {
  analyze_at_8000, expect_run_up, expect_tone, followed, glide_and_hum, lasting, run_up, settings,
  sizes_of, spectrogram_of, times_of,
}

fn Track.blended(self) -> List<Peak> { @peaks.filter(peak => peak.is_blended) }

test "a glide and a hum keep their tracks and strengths, and the peaks that they share are blended" {
  spectrogram = spectrogram_of(glide_and_hum)
  tracks = spectrogram.tracks(followed())
  expect sizes_of(tracks) == [250, 208]
  expect tracks[0].first().frequency.is_near(500.0, 0.5)
  expect tracks[1].first().frequency.is_near(704.3, 0.5)
  expect_tone(tracks[0], to: 898.2, strongest: 1.0)
  expect_tone(tracks[1], to: 700.0, strongest: 0.403)
  expect tracks.map(track => track.blended().size) == [78, 36]
  for track in tracks {
    expect times_of(track) == (0.0, 3.984)
    for peak in track.peaks { expect peak.is_blended == (1.392 <= peak.time <= 2.624) }
  }

  broken = spectrogram.tracks(lasting)
  expect broken.map(track => track.blended().size) == [0, 0, 0]
  expect broken[0].strongest().amplitude.is_near(1.4, 0.014)
}

test "a rising and a falling tone pass through each other" {
  spectrogram = spectrogram_of([Sine(800.0, slope: 100.0), Sine(1200.0, 0.8, slope: -100.0)])

  tracks = spectrogram.tracks(followed())
  expect tracks.map(times_of) == [(0.0, 3.984), (0.0, 3.984)]
  expect tracks[0].first().frequency.is_near(800.1, 0.5)
  expect tracks[1].first().frequency.is_near(1199.7, 0.5)
  expect_tone(tracks[0], to: 1198.2, strongest: 1.0)
  expect_tone(tracks[1], to: 801.6, strongest: 0.8)
  expect spectrogram.tracks(lasting).size == 4
}

test "three orders sweep through a hum, and leave four tracks" {
  spectrogram = spectrogram_of(run_up, seconds: 8.0)
  tracks = spectrogram.tracks(followed())
  expect tracks.map(times_of) == List.filled(4, (0.0, 7.984))
  expect_run_up(tracks)
  expect_tone(tracks[2], to: 2215.8, strongest: 0.299)
  expect spectrogram.tracks(lasting).size == 8
}

test "tones are followed through a crossing at an odd size, under a wider window" {
  sines = [Sine(2000.0, slope: 500.0), Sine(3001.0, 0.4)]
  signal = recording(sines, seconds: 4.0, sample_rate: 44_100.0)
  spectrogram = Plan(44_100.0, 2001, 500, :blackman).analyze(signal)
  rules = TrackRules { ..lasting, max_jump: 300.0 }
  expect sizes_of(spectrogram.tracks(rules)) == [353, 167, 166]

  following = Following { ..settings, crossing_width: 6.0 }
  tracks = spectrogram.tracks(TrackRules { ..rules, following })
  expect sizes_of(tracks) == [353, 333]
  expect tracks.map(track => track.blended().size) == [46, 26]
  expect tracks[0].strongest().amplitude.is_near(0.996, 0.00996)
  expect tracks[1].strongest().amplitude.is_near(0.4, 0.004)

  without = Following { ..following, leave_out_blended: true }
  expect sizes_of(spectrogram.tracks(TrackRules { ..rules, following: without })) == [307, 307]
}

test "the largest jump still limits a step over a crossing" {
  tracks = spectrogram_of(run_up, seconds: 8.0).tracks(TrackRules { ..followed(), max_jump: 20.0 })
  whole = (0.0, 7.984)
  expect tracks.map(times_of) == [whole, whole, (0.0, 1.12), whole, (1.408, 7.984)]
  expect_run_up(tracks)
  expect tracks[2].last().frequency.is_near(565.3, 0.5)
  expect tracks[4].first().frequency.is_near(639.7, 0.5)
}

test "a crossing that's longer than max_crossing breaks the weaker track" {
  tracks =
    spectrogram_of(glide_and_hum).tracks(followed(Following { ..settings, max_crossing: 20 }))
  expect tracks.map(track => track.blended().size) == [0, 0, 0]
  expect tracks[0].peaks.size == 250 and tracks[0].strongest().amplitude.is_near(1.4, 0.014)
  expect tracks[1].last().time == 1.712 and tracks[2].first().time == 2.368
}

test "a followed track doesn't take up another tone after a gap" {
  var spectrogram = spectrogram_of([Sine(1000.0, end: 1.0), Sine(1100.0, start: 1.0)], seconds: 2.0)
  spectrogram.mute(Region { start: 0.9, end: 1.1 })
  expect sizes_of(spectrogram.tracks(TrackRules { ..followed(), max_gap: 20 })) == [56, 55]
  expect sizes_of(spectrogram.tracks(TrackRules { ..lasting, max_gap: 20 })) == [111]
}

test "a followed glide is found again after a gap, unless that's longer than max_gap" {
  var spectrogram = spectrogram_of([Sine(500.0, slope: 250.0)], seconds: 2.0)
  spectrogram.mute(Region { start: 0.9, end: 1.1 })
  expect sizes_of(spectrogram.tracks(TrackRules { ..followed(), max_gap: 20 })) == [111]
  expect sizes_of(spectrogram.tracks(followed())) == [56, 55]
}

test "settings that mean nothing are refused by name, ahead of an unfit window" {
  window = each(Window.hann, cosines(512, [0.3, -1.0]))
  spectrogram = analyze_at_8000([], window)
  bad = each(-1.0, F64.nan())
  (following, error, name) = each(
    (Following { max_stray: bad }, RulesError.bad_max_stray, "max_stray"),
    (Following { ..settings, memory: 1 }, RulesError.bad_memory, "memory"),
    (
      Following { ..settings, crossing_width: bad },
      RulesError.bad_crossing_width,
      "crossing_width",
    ),
    (Following { ..settings, max_crossing: -1 }, RulesError.bad_max_crossing, "max_crossing"),
  )

  expect spectrogram.tracks(followed(following)) fails RulesError(refusal) and refusal == error
  expect "{error}".starts_with(name)
}

test "with good settings, an empty signal has no tracks and an unfit window is refused" {
  rules = followed(
    each(
      settings,
      Following { max_stray: 0.0, memory: 2, crossing_width: 0.0, max_crossing: 0 },
      Following {
        max_stray: F64.infinity(),
        memory: Int.max_value(),
        crossing_width: F64.infinity(),
      },
    )
  )

  expect spectrogram_of([], seconds: 0.0).tracks(rules).is_empty()
  expect analyze_at_8000([], cosines(512, [0.3, -1.0])).tracks(rules) fails UnfitWindow {}
}

test "muted frames are excused while a track is crossing" {
  var spectrogram = spectrogram_of(glide_and_hum)
  spectrogram.mute(Region { start: 1.5, end: 2.5 })
  expect spectrogram.tracks(followed()).map(times_of) == [(0.0, 3.984), (0.0, 3.984)]
}

test "a tone that bends during a crossing breaks its track, unless it may stray that far" {
  (before, after) = (Sine(500.0, slope: 100.0, end: 2.0), Sine(700.0, slope: 200.0, start: 2.0))
  spectrogram = spectrogram_of([before, after, Sine(701.0, 0.4)])
  expect spectrogram.tracks(followed()).size == 3
  expect spectrogram.tracks(followed(Following { max_stray: 80.0 })).map(times_of)
    == [(0.0, 3.984), (0.0, 3.984)]
}

test "tones that meet before their tracks settle aren't crossing" {
  tracks =
    spectrogram_of([Sine { ..glide_and_hum[0], hertz: 680.0 }, glide_and_hum[1]]).tracks(followed())
  expect tracks.map(track => track.blended().size) == [0, 0]
  expect tracks[0].strongest().amplitude > 1.3
}
