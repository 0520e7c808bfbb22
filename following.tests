import ./src/course { Line }
import ./src/models { Sine, cosines, noise, recording, slow_line }
import ./tests/helpers { lasting, sizes_of, spectrogram_of, times_of }

const settings = Following { max_stray: 20.0 }

fn followed(following: Following = settings) -> TrackRules { TrackRules { ..lasting, following } }

fn Track.blended(self) -> List<Peak> { @peaks.filter(peak => peak.is_blended) }

fn expect_tone(track: Track, to: F64, strongest: F64) {
  expect track.last().frequency.is_near(to, 0.5)
  expect track.strongest().amplitude.is_near(strongest, 0.01 * strongest)
}

const glide_and_hum: List<Sine> = [Sine(500.0, slope: 100.0), Sine(701.0, 0.4)]

test "a glide and a hum keep their tracks and strengths, and the peaks that they share are blended" {
  spectrogram = spectrogram_of(glide_and_hum)
  tracks = spectrogram.tracks(followed())
  expect sizes_of(tracks) == [250, 208]
  expect tracks[0].first().frequency.is_near(500.0, 0.5)
  expect tracks[1].first().frequency.is_near(704.3, 0.5)
  expect_tone(tracks[0], to: 898.2, strongest: 1.0)
  expect_tone(tracks[1], to: 700.0, strongest: 0.403)
  expect tracks.map(track => track.blended().size) == [78, 36]
  for track in tracks {
    expect times_of(track) == (0.0, 3.984)
    for peak in track.peaks { expect peak.is_blended == (1.392 <= peak.time <= 2.624) }
  }

  broken = spectrogram.tracks(lasting)
  expect broken.map(track => track.blended().size) == [0, 0, 0]
  expect broken[0].strongest().amplitude.is_near(1.4, 0.014)
}

test "a rising and a falling tone pass through each other" {
  spectrogram = spectrogram_of([Sine(800.0, slope: 100.0), Sine(1200.0, 0.8, slope: -100.0)])

  tracks = spectrogram.tracks(followed())
  expect tracks.map(times_of) == [(0.0, 3.984), (0.0, 3.984)]
  expect tracks[0].first().frequency.is_near(800.1, 0.5)
  expect tracks[1].first().frequency.is_near(1199.7, 0.5)
  expect_tone(tracks[0], to: 1198.2, strongest: 1.0)
  expect_tone(tracks[1], to: 801.6, strongest: 0.8)
  expect spectrogram.tracks(lasting).size == 4
}

const run_up: List<Sine> = [
  Sine(100.0, slope: 80.0),
  Sine(200.0, 0.5, slope: 160.0),
  Sine(300.0, 0.3, slope: 240.0),
  Sine(600.0, 0.4),
]

fn expect_run_up(tracks: [Track]) {
  expect_tone(tracks[0], to: 738.6, strongest: 1.0)
  expect_tone(tracks[1], to: 1477.1, strongest: 0.5)
  expect_tone(tracks[3], to: 598.4, strongest: 0.403)
}

test "three orders sweep through a hum, and leave four tracks" {
  spectrogram = spectrogram_of(run_up, seconds: 8.0)
  tracks = spectrogram.tracks(followed())
  expect tracks.map(times_of) == List.filled(4, (0.0, 7.984))
  expect_run_up(tracks)
  expect_tone(tracks[2], to: 2215.8, strongest: 0.299)
  expect spectrogram.tracks(lasting).size == 8
}

test "tones are followed through a crossing at an odd size, under a wider window" {
  sines = [Sine(2000.0, slope: 500.0), Sine(3001.0, 0.4)]
  signal = recording(sines, seconds: 4.0, sample_rate: 44_100.0)
  spectrogram = Plan(44_100.0, 2001, 500, :blackman).analyze(signal)
  rules = TrackRules { ..lasting, max_jump: 300.0 }
  expect sizes_of(spectrogram.tracks(rules)) == [353, 167, 166]

  following = Following { ..settings, crossing_width: 6.0 }
  tracks = spectrogram.tracks(TrackRules { ..rules, following })
  expect sizes_of(tracks) == [353, 333]
  expect tracks.map(track => track.blended().size) == [46, 26]
  expect tracks[0].strongest().amplitude.is_near(0.996, 0.00996)
  expect tracks[1].strongest().amplitude.is_near(0.4, 0.004)

  without = Following { ..following, leave_out_blended: true }
  expect sizes_of(spectrogram.tracks(TrackRules { ..rules, following: without })) == [307, 307]
}

test "the largest jump still limits a step over a crossing" {
  tracks = spectrogram_of(run_up, seconds: 8.0).tracks(TrackRules { ..followed(), max_jump: 20.0 })
  whole = (0.0, 7.984)
  expect tracks.map(times_of) == [whole, whole, (0.0, 1.12), whole, (1.408, 7.984)]
  expect_run_up(tracks)
  expect tracks[2].last().frequency.is_near(565.3, 0.5)
  expect tracks[4].first().frequency.is_near(639.7, 0.5)
}

test "close tones whose courses don't meet aren't blended" {
  tracks = close_tones(hop: 128, apart: 50.0).tracks(followed())
  expect sizes_of(tracks) == [250, 250]
  expect tracks.map(track => track.blended().size) == [0, 0]
}

test "a crossing that's longer than max_crossing breaks the weaker track" {
  tracks =
    spectrogram_of(glide_and_hum).tracks(followed(Following { ..settings, max_crossing: 20 }))
  expect tracks.map(track => track.blended().size) == [0, 0, 0]
  expect tracks[0].peaks.size == 250 and tracks[0].strongest().amplitude.is_near(1.4, 0.014)
  expect tracks[1].last().time == 1.712 and tracks[2].first().time == 2.368
}

test "a followed track doesn't take up another tone after a gap" {
  var spectrogram = spectrogram_of([Sine(1000.0, end: 1.0), Sine(1100.0, start: 1.0)], seconds: 2.0)
  spectrogram.mute(Region { start: 0.9, end: 1.1 })
  expect sizes_of(spectrogram.tracks(TrackRules { ..followed(), max_gap: 20 })) == [56, 55]
  expect sizes_of(spectrogram.tracks(TrackRules { ..lasting, max_gap: 20 })) == [111]
}

test "a followed glide is found again after a gap, unless that's longer than max_gap" {
  var spectrogram = spectrogram_of([Sine(500.0, slope: 250.0)], seconds: 2.0)
  spectrogram.mute(Region { start: 0.9, end: 1.1 })
  expect sizes_of(spectrogram.tracks(TrackRules { ..followed(), max_gap: 20 })) == [111]
  expect sizes_of(spectrogram.tracks(followed())) == [56, 55]
}

test "settings that mean nothing are refused by name, ahead of an unfit window" {
  window = each(Window.hann, cosines(512, [0.3, -1.0]))
  spectrogram = Plan(8000.0, 512, 128, window).analyze([])
  bad = each(-1.0, F64.nan())
  (following, error, name) = each(
    (Following { max_stray: bad }, RulesError.bad_max_stray, "max_stray"),
    (Following { ..settings, memory: 1 }, RulesError.bad_memory, "memory"),
    (
      Following { ..settings, crossing_width: bad },
      RulesError.bad_crossing_width,
      "crossing_width",
    ),
    (Following { ..settings, max_crossing: -1 }, RulesError.bad_max_crossing, "max_crossing"),
  )

  expect spectrogram.tracks(followed(following)) fails RulesError(refusal) and refusal == error
  expect "{error}".starts_with(name)
}

test "with good settings, an empty signal has no tracks and an unfit window is refused" {
  rules = followed(
    each(
      settings,
      Following { max_stray: 0.0, memory: 2, crossing_width: 0.0, max_crossing: 0 },
      Following {
        max_stray: F64.infinity(),
        memory: Int.max_value(),
        crossing_width: F64.infinity(),
      },
    )
  )

  expect spectrogram_of([], seconds: 0.0).tracks(rules).is_empty()
  expect Plan(8000.0, 512, 128, cosines(512, [0.3, -1.0]))
    .analyze([])
    .tracks(rules) fails UnfitWindow {}
}

test "muted frames are excused while a track is crossing" {
  var spectrogram = spectrogram_of(glide_and_hum)
  spectrogram.mute(Region { start: 1.5, end: 2.5 })
  expect spectrogram.tracks(followed()).map(times_of) == [(0.0, 3.984), (0.0, 3.984)]
}

test "a tone that bends during a crossing breaks its track, unless it may stray that far" {
  (before, after) = (Sine(500.0, slope: 100.0, end: 2.0), Sine(700.0, slope: 200.0, start: 2.0))
  spectrogram = spectrogram_of([before, after, Sine(701.0, 0.4)])
  expect spectrogram.tracks(followed()).size == 3
  expect spectrogram.tracks(followed(Following { max_stray: 80.0 })).map(times_of)
    == [(0.0, 3.984), (0.0, 3.984)]
}

test "tones that meet before their tracks settle aren't crossing" {
  tracks =
    spectrogram_of([Sine { ..glide_and_hum[0], hertz: 680.0 }, glide_and_hum[1]]).tracks(followed())
  expect tracks.map(track => track.blended().size) == [0, 0]
  expect tracks[0].strongest().amplitude > 1.3
}

const clear_only = followed(Following { ..settings, leave_out_blended: true })

test "with blended peaks left out, a glide and a hum each read their own strength throughout" {
  tracks = spectrogram_of(glide_and_hum).tracks(clear_only)
  expect sizes_of(tracks) == [172, 172]
  for at, track in tracks {
    expect times_of(track) == (0.0, 3.984)
    amplitude = glide_and_hum[at].amplitude
    for peak in track.peaks {
      expect not peak.is_blended and not (1.376 < peak.time < 2.64)
      if 0.064 <= peak.time <= 3.92 { expect peak.amplitude.is_near(amplitude, 0.01 * amplitude) }
    }
  }
}

test "a recording that stops during a crossing ends its tracks at their last clear peaks" {
  spectrogram = spectrogram_of(glide_and_hum, seconds: 2.5)
  tracks = spectrogram.tracks(clear_only)
  expect sizes_of(tracks) == [87, 87]
  expect tracks.map(track => track.lifetime()) == [1.376, 1.376]
  expect_tone(tracks[0], to: 637.6, strongest: 1.0)
  expect_tone(tracks[1], to: 700.9, strongest: 0.4)

  blended = spectrogram.tracks(followed())
  expect blended.map(track => track.lifetime()) == [2.496, 2.496]
  expect_tone(blended[0], to: 751.1, strongest: 1.0)
  expect_tone(blended[1], to: 693.3, strongest: 0.4)
}

test "peaks that are left out don't count toward min_peaks" {
  spectrogram = spectrogram_of(glide_and_hum)
  expect spectrogram.tracks(TrackRules { ..clear_only, min_peaks: 172 }).size == 2
  expect spectrogram.tracks(TrackRules { ..clear_only, min_peaks: 173 }).size == 0
  expect spectrogram.tracks(TrackRules { ..followed(), min_peaks: 173 }).size == 2
}

test "a mask keeps the clear tracks, and a min_peaks under 1 is the same as 1" {
  var spectrogram = spectrogram_of(glide_and_hum)
  for (glide, hum) in [(1.0, 0.403), (0.5, 0.202)] {
    spectrogram.apply_mask(_ => glide)
    tracks = spectrogram.tracks(clear_only)
    expect sizes_of(tracks) == [172, 172]
    expect_tone(tracks[0], to: 898.2, strongest: glide)
    expect_tone(tracks[1], to: 700.0, strongest: hum)

    all = spectrogram.tracks(TrackRules { ..clear_only, min_peaks: 1 })
    for min_peaks in [0, -3] {
      expect spectrogram.tracks(TrackRules { ..clear_only, min_peaks }) == all
    }
  }
}

test "with a long max_gap, a tone that has stopped still crosses another" {
  spectrogram = spectrogram_of([Sine(500.0, slope: 100.0, end: 1.0), Sine(701.0, 0.4)])
  expect sizes_of(spectrogram.tracks(clear_only)) == [64, 250]

  tracks = spectrogram.tracks(TrackRules { ..clear_only, max_gap: 30 })
  expect sizes_of(tracks) == [64, 168]
  expect tracks[1].peaks.map(peak => peak.time).filter(time => 1.392 <= time <= 2.72)
    == [1.392, 2.72]
}

test "a run-up keeps its four tracks with blended peaks left out" {
  tracks = spectrogram_of(run_up, seconds: 8.0).tracks(clear_only)
  expect sizes_of(tracks) == [402, 451, 467, 320]
  expect tracks.map(times_of) == List.filled(4, (0.0, 7.984))
  expect_run_up(tracks)
  expect_tone(tracks[2], to: 2215.8, strongest: 0.299)
}

test "frames that are left out aren't a gap, but muted ones after the crossing are" {
  var spectrogram = spectrogram_of(glide_and_hum)
  spectrogram.mute(Region { start: 3.0, end: 3.2 })
  tracks = spectrogram.tracks(clear_only)
  expect sizes_of(tracks) == [109, 109, 49, 49]
  expect tracks.map(times_of) == [(0.0, 2.976), (0.0, 2.976), (3.216, 3.984), (3.216, 3.984)]
}

test "close tones that never cross have nothing to leave out" {
  spectrogram = close_tones(hop: 128, apart: 50.0)
  tracks = spectrogram.tracks(clear_only)
  expect sizes_of(tracks) == [250, 250]
  expect tracks == spectrogram.tracks(followed())
}

test "with blended peaks left out, an empty signal has no tracks and a bad stray is refused" {
  spectrogram = spectrogram_of([], seconds: 0.0)
  expect spectrogram.tracks(clear_only).is_empty()
  following = Following { max_stray: -1.0, leave_out_blended: true }
  expect spectrogram.tracks(followed(following)) fails :bad_max_stray
}

test "a track is cut where leaving its blended peaks out would make it jump too far" {
  spectrogram = spectrogram_of(glide_and_hum)
  expect sizes_of(spectrogram.tracks(TrackRules { ..followed(), max_jump: 126.0 })) == [250, 208]
  expect sizes_of(spectrogram.tracks(TrackRules { ..clear_only, max_jump: 127.0 })) == [172, 172]

  rules = TrackRules { ..clear_only, max_jump: 126.0 }
  tracks = spectrogram.tracks(rules)
  expect sizes_of(tracks) == [87, 172, 85]
  expect tracks.map(times_of) == [(0.0, 1.376), (0.0, 3.984), (2.64, 3.984)]
  expect sizes_of(spectrogram.tracks(TrackRules { ..rules, min_peaks: 86 })) == [87, 172]
}

// A run-up that gathers speed, and passes a hum after three seconds.
fn quickening_run_up() -> Spectrogram {
  spectrogram_of([Sine(200.0, bend: 450.0), Sine(2200.0, 0.4)])
}

test "a fast tone keeps its clear peaks after a cut, as one track" {
  tracks = quickening_run_up().tracks(TrackRules { ..clear_only, min_peaks: each(10, 1, 60) })
  expect sizes_of(tracks) == [184, 244, 60]
  expect tracks.map(times_of) == [(0.0, 2.928), (0.0, 3.984), (3.04, 3.984)]
  expect tracks[2].first().frequency.is_near(2279.6, 0.5)
  expect tracks[2].last().frequency.is_near(3768.0, 0.5)
}

test "the part after a cut needs min_peaks, and a larger max_jump spares the cut" {
  spectrogram = quickening_run_up()
  expect sizes_of(spectrogram.tracks(TrackRules { ..clear_only, min_peaks: 61 })) == [184, 244]
  expect sizes_of(spectrogram.tracks(TrackRules { ..clear_only, max_jump: 160.0 })) == [244, 244]
}

test "crossings that overlap leave one hole, which max_jump has to cover" {
  spectrogram = spectrogram_of(glide_and_hum + [Sine(780.0, 0.4)])
  expect sizes_of(spectrogram.tracks(clear_only)) == [87, 172, 171, 35]
  expect sizes_of(spectrogram.tracks(TrackRules { ..clear_only, min_peaks: 100 })) == [172, 171]
}

test "the part after a cut stays whole, though it would stray from a course of its own" {
  // The first three peaks set a course that rises by 30 Hz a frame, but a new one would be level.
  frequencies = [100.0, 115.0, 145.0, 175.0, 205.0, 235.0]
  track = Track {
    peaks: List.filled_by(6, frame => {
      frequency = frequencies[frame]
      Peak { frame, bin: 1, time: F64(frame), frequency, amplitude: 1.0, is_blended: frame == 3 }
    }),
  }

  expect sizes_of(track.clear_parts(max_jump: 150.0)) == [5]
  expect sizes_of(track.clear_parts(max_jump: 50.0)) == [3, 2]
}

// The settings that the README advises for close tones, at any hop.
fn advised_for(hop: Int) -> TrackRules {
  followed(Following {
    ..settings,
    memory: max(64, 8 * 512 / hop),
    max_crossing: 50 * 512 / hop,
    leave_out_blended: true,
  })
}

fn close_tones(hop: Int, apart: F64, upper_amplitude: F64 = 1.0) -> Spectrogram {
  spectrogram_of([Sine(1000.0), Sine(1000.0 + apart, upper_amplitude)], hop: hop)
}

const longer_memory = followed(Following { ..settings, memory: 64, leave_out_blended: true })

test "close tones that wobble pass for a crossing, unless the memory is longer" {
  spectrogram = close_tones(hop: 128, apart: 36.0)
  expect sizes_of(spectrogram.tracks(clear_only)) == [68, 68]
  for rules in [longer_memory, advised_for(hop: 128)] {
    expect sizes_of(spectrogram.tracks(rules)) == [250, 250]
  }

  for max_crossing in [80, 0] {
    following = Following { ..settings, max_crossing, leave_out_blended: true }
    expect sizes_of(spectrogram.tracks(followed(following))) == [250, 250]
  }
}

test "at a short hop, the default memory breaks tones that are farther apart" {
  spectrogram = close_tones(hop: 32, apart: 50.0)
  expect spectrogram.tracks(clear_only).size == 4
  for rules in [longer_memory, advised_for(hop: 32)] {
    expect sizes_of(spectrogram.tracks(rules)) == [1000, 1000]
  }
}

test "at a short hop, a real crossing needs a longer max_crossing too" {
  spectrogram = spectrogram_of(glide_and_hum, hop: 32)
  expect spectrogram.tracks(longer_memory)[1].strongest().amplitude.is_near(0.435, 0.004)
  tracks = spectrogram.tracks(advised_for(hop: 32))
  expect tracks.map(times_of) == [(0.0, 3.996), (0.0, 3.996)]
  expect tracks[0].strongest().amplitude.is_near(1.0, 0.01)
  expect tracks[1].strongest().amplitude.is_near(0.404, 0.004)
}

type Halvings = Int where 1 <= it <= 4
type Closeness = Int where 40 <= it <= 70

test "the README's settings keep close tones whole and apart, at a hop from 1/16 to half the size" (
  halvings: Halvings,
  apart: Closeness,
  is_equal: Bool,
) {
  hop = 512 >> halvings
  tracks = close_tones(hop, F64(apart), if is_equal { 1.0 } else { 0.4 }).tracks(advised_for(hop))
  expect tracks.size == 2
  for track in tracks {
    // The signal's ends can merge the tones, in frames that hang over them.
    inner = track.peaks.filter(peak => 0.032 <= peak.time <= 3.968)
    expect inner.size == 31_488 / hop + 1
    is_lower = inner[0].frequency < 1020.0
    expect inner.all(peak => (peak.frequency < 1020.0) == is_lower)
  }
}

// A track in the slow model, with the frames that it has missed since its last peak.
data SlowTrack { peaks: List<Peak>, counted: Int = 0, excused: Int = 0 }

fn slow_points(peaks: [Peak]) -> List<Point> {
  peaks
    .filter(peak => not peak.is_blended)
    .map(peak => Point { frame: F64(peak.frame), frequency: peak.frequency })
}

fn slow_course(peaks: [Peak], memory: Int) -> Line {
  slow_line(slow_points(peaks).last_items(memory))
}

fn lines_cross(a: Line, b: Line, frame: F64, width: F64, max_crossing: Int) -> Bool {
  distance = (a.at(frame) - b.at(frame)).abs()
  distance <= width
    and (distance == 0.0 or distance / (a.slope - b.slope).abs() <= F64(max_crossing) / 2.0)
}

// Follows tracks in the ticket's words, by fitting each course afresh and trying every pair.
fn slow_following(
  spectrogram: Spectrogram,
  rules: TrackRules,
  following: Following,
) -> List<List<Peak>> {
  var tracks = List<SlowTrack>()
  for frame in 0..spectrogram.frames.size {
    duration = F64(spectrogram.signal_length) / spectrogram.plan.sample_rate
    if not (0.0 <= spectrogram.time(frame) < duration) { continue }

    open = List.filled_by(tracks.size, at => at).filter(at => tracks[at].counted <= rules.max_gap)
    settled = open.filter(at => slow_points(tracks[at].peaks).size >= following.memory)
    courses = tracks.map(track => slow_course(track.peaks, following.memory))
    width = following.crossing_width * spectrogram.plan.bin_width()
    crossing = settled.filter(at => settled.any(other => {
      other != at
        and lines_cross(courses[at], courses[other], F64(frame), width, following.max_crossing)
    }))

    var free = spectrogram.peaks(frame, rules.min_amplitude)
    ends = tracks.map(track => track.peaks[track.peaks.size - 1])
    var pairs = List<(Int, Peak)>()
    for at in open {
      for peak in free {
        if peak.frequency.is_near(courses[at].at(F64(frame)), following.max_stray)
            and peak.frequency.is_near(ends[at].frequency, rules.max_jump) {
          pairs.push((at, peak))
        }
      }
    }

    pairs.sort_by(((at, peak)) => {
      (course, is_heard) = (courses[at].at(F64(frame)), ends[at].frame == frame - 1)
      (not settled.has(at), not is_heard, (peak.frequency - course).abs(), peak.frequency, course)
    })

    var missing = open
    for (at, peak) in pairs {
      if free.has(peak) and missing.has(at) {
        tracks[at] = SlowTrack {
          peaks: tracks[at].peaks + [Peak { ..peak, is_blended: crossing.has(at) }],
        }

        free.retain(other => other != peak)
        missing.retain(other => other != at)
      }
    }

    for at in missing {
      is_excused = crossing.has(at) and tracks[at].excused < following.max_crossing
      if is_excused { tracks[at].excused += 1 } else { tracks[at].counted += 1 }
    }

    for peak in free { tracks.push(SlowTrack { peaks: [peak] }) }
  }

  var reported = tracks.map(track => track.peaks)
  if following.leave_out_blended {
    reported = reported.flat_map(peaks => slow_clear_parts(peaks, rules.max_jump))
    reported.sort_by(peaks => (peaks[0].frame, peaks[0].bin))
  }

  reported.filter(peaks => peaks.size >= rules.min_peaks)
}

fn slow_clear_parts(peaks: [Peak], max_jump: F64) -> List<List<Peak>> {
  var parts: List<List<Peak>> = [[peaks[0]]]
  for peak in peaks[1..].filter(peak => not peak.is_blended) {
    part = parts[parts.size - 1]
    jumps = not peak.frequency.is_near(part[part.size - 1].frequency, max_jump)
    if jumps { parts.push([peak]) } else { parts[parts.size - 1].push(peak) }
  }

  parts
}

type Few = Int where 0 <= it <= 5

// A limit of none is infinite.
data Choices {
  max_jump: Few?,
  max_gap: Few,
  min_peaks: Few,
  max_stray: Few?,
  extra_memory: Few,
  crossing_width: Few?,
  max_crossing: (Few, Few),
}

fn limit_of(choice: Few?) -> F64 { choice.map(halves => F64(halves) / 2.0) else F64.infinity() }

fn Choices.following(self) -> Following {
  Following {
    max_stray: limit_of(@max_stray),
    memory: 2 + @extra_memory,
    crossing_width: limit_of(@crossing_width),
    max_crossing: @max_crossing.0 * @max_crossing.1,
  }
}

fn Choices.rules(self) -> TrackRules {
  TrackRules {
    min_amplitude: 0.2,
    max_jump: 2.0 * limit_of(@max_jump),
    max_gap: @max_gap,
    min_peaks: @min_peaks,
    following: @following(),
  }
}

// Bins are 0.5 Hz apart, and frames half a second.
fn noise_with_a_mute(length: u8, seed: u8, muted_frames: Few) -> Spectrogram {
  var spectrogram = Plan(16.0, 32, 8).analyze(noise(160 + Int(length), seed))
  if muted_frames > 0 {
    spectrogram.mute(Region { start: 7.0, end: 6.5 + F64(muted_frames) / 2.0 })
  }

  spectrogram
}

test "following agrees with trying every pair, through gaps and a mute" (
  length: u8,
  seed: u8,
  muted_frames: Few,
  choices: Choices,
) {
  spectrogram = noise_with_a_mute(length, seed, muted_frames)
  for leave_out_blended in [false, true] {
    following = Following { ..choices.following(), leave_out_blended }
    rules = TrackRules { ..choices.rules(), following }
    expect spectrogram.tracks(rules).map(track => track.peaks)
      == slow_following(spectrogram, rules, following)
  }
}

test "in noise, each peak is in one followed track, near its course, and never strongest if blended" (
  length: u8,
  seed: u8,
  muted_frames: Few,
  choices: Choices,
) {
  spectrogram = noise_with_a_mute(length, seed, muted_frames)
  (rules, following) = (TrackRules { ..choices.rules(), min_peaks: 1 }, choices.following())
  tracks = spectrogram.tracks(rules)
  taken = tracks.flat_map(track => track.peaks.map(peak => Peak { ..peak, is_blended: false }))
  singles = spectrogram.tracks(TrackRules { min_amplitude: rules.min_amplitude, max_jump: 0.0 })
  expect taken.sorted_by(peak => (peak.frame, peak.bin))
    == singles.flat_map(track => track.peaks).sorted_by(peak => (peak.frame, peak.bin))

  for track in tracks {
    expect track.strongest()
      == track.peaks.filter(peak => not peak.is_blended).max_by(peak => peak.amplitude)
    expect_allowed_steps(track, rules.max_jump, following)
  }
}

test "in noise, leaving blended peaks out keeps just the clear ones, and every step is allowed" (
  length: u8,
  seed: u8,
  muted_frames: Few,
  choices: Choices,
) {
  spectrogram = noise_with_a_mute(length, seed, muted_frames)
  rules = TrackRules { ..choices.rules(), min_peaks: 1 }
  wholes = spectrogram.tracks(rules)
  clear = wholes.flat_map(track => track.peaks.filter(peak => not peak.is_blended))
  following = Following { ..choices.following(), leave_out_blended: true }
  tracks = spectrogram.tracks(TrackRules { ..rules, following })
  expect tracks.flat_map(track => track.peaks).sorted_by(peak => (peak.frame, peak.bin))
    == clear.sorted_by(peak => (peak.frame, peak.bin))
  for track in tracks {
    whole = wholes.first_where(other => other.peaks.has(track.first())) else panic("it's clear")
    earlier = whole.peaks.filter(peak => peak.frame < track.first().frame)
    expect_allowed_steps(track, rules.max_jump, following, earlier)
  }
}

type Tenths = Int where 0 <= it <= 10

// Noise seldom has a long track that's cut, and a fast one needs its course to keep hold of it.
test "however fast a tone passes a hum, its clear peaks are split only where they jump too far" (
  quickening: Tenths,
  hum: Tenths,
  max_stray: Few,
  max_jump: Tenths,
  min_peaks: Few,
) {
  // Bins are 1 Hz apart, and the tone gains from 0.3 to 0.65 Hz a frame as it passes the hum.
  sines = [Sine(5.0, bend: 0.24 + 0.012 * F64(quickening)), Sine(F64(20 + 2 * hum), 0.4)]
  signal = recording(sines, seconds: 18.0, sample_rate: 128.0)
  spectrogram = Plan(128.0, 128, 16).analyze(signal)
  following = Following { max_stray: 0.2 + 0.2 * F64(max_stray), memory: 4 }
  rules = TrackRules { min_amplitude: 0.2, max_jump: 2.0 + F64(max_jump), following }
  expected = spectrogram.tracks(rules)
    .flat_map(track => slow_clear_parts(track.peaks, rules.max_jump))
    .filter(peaks => peaks.size >= min_peaks)
    .sorted_by(peaks => (peaks[0].frame, peaks[0].bin))

  without = Following { ..following, leave_out_blended: true }
  tracks = spectrogram.tracks(TrackRules { ..rules, min_peaks, following: without })
  expect tracks.map(track => track.peaks) == expected
}

// A track that was cut keeps the course of the earlier peaks that it was followed through.
fn expect_allowed_steps(track: Track, max_jump: F64, following: Following, earlier: [Peak] = []) {
  for at in 1..track.peaks.size {
    peak = track.peaks[at]
    course = slow_course(earlier + track.peaks[..at], following.memory).at(F64(peak.frame))
    expect peak.frequency.is_near(course, following.max_stray + 1e-9)
    expect peak.frequency.is_near(track.peaks[at - 1].frequency, max_jump)
  }
}
