// Tracks are compared with slow versions that try every pair, and checked step by step in noise.

import ./src/course { Line }
import ./src/models { Sine, noise, recording, slow_line, tone }
import ./tests/helpers { sizes_of }

// Each frame holds just the tone in its own bin, or silence for 0, so that frequencies tie exactly.
fn melody(bins: [Int]) -> Spectrogram {
  notes = bins.flat_map(bin => tone(32, 32.0, F64(bin), amplitude: F64(bin.sign())))
  Plan(32.0, 32, 32, :rectangular).analyze(List.filled(16, 0.0) + notes)
}

// The order of the open tracks decides this, and the one that ends in bin 2 may change that order.
test "of two tracks that paused at the very same frequency, the same one always goes on" {
  (last, sizes) = each((10, [1, 1, 4]), (9, [1, 2, 3]))
  rules = TrackRules { min_amplitude: 0.5, max_jump: 1.5, max_gap: 4 }
  expect melody([2, 10, 12, 11, 10, 0, last]).tracks(rules).map(track => track.peaks.size) == sizes
}

test "and so it does when they're followed" {
  // With a memory of 2, both tracks settle on a level course.
  following = Following { max_stray: 5.0, memory: 2, crossing_width: 0.0, max_crossing: 0 }
  rules = TrackRules { min_amplitude: 0.5, max_jump: 1.5, max_gap: 8, following }
  tracks = melody([2, 10, 10, 12, 12, 11, 10, 10, 0, 0, 10]).tracks(rules)
  expect sizes_of(tracks) == [1, 2, 6]
}

type Few = Int where 0 <= it <= 5

test "in noise, each peak is in exactly one track, and every step is allowed" (
  length: u8,
  seed: u8,
  max_jump: Few,
  max_gap: Few,
) {
  spectrogram = Plan(32.0, 32, 8).analyze(noise(length, seed))
  tracks = spectrogram.tracks(TrackRules { min_amplitude: 0.2, max_jump: F64(max_jump), max_gap })

  var peaks = List<Peak>()
  for frame in 0..spectrogram.frames.size {
    if 0.0 <= spectrogram.time(frame) < F64(length) / 32.0 {
      peaks.append(spectrogram.peaks(frame, 0.2))
    }
  }

  expect tracks.flat_map(track => track.peaks).sorted_by(peak => (peak.frame, peak.bin)) == peaks
  expect tracks.map(track => (track.first().frame, track.first().bin)).is_sorted()
  for track in tracks {
    for at in 1..track.peaks.size {
      (before, after) = (track.peaks[at - 1], track.peaks[at])
      expect after.frequency.is_near(before.frequency, F64(max_jump))
      expect before.time < after.time <= before.time + F64(max_gap + 1) / 4.0
    }
  }
}

// Links peaks as README.md and NOTES.md say, by trying every pair of a track and a peak in order.
fn slow_tracks(spectrogram: Spectrogram, rules: TrackRules) -> List<List<Peak>> {
  var tracks = List<List<Peak>>()
  for frame in 0..spectrogram.frames.size {
    duration = F64(spectrogram.signal_length) / spectrogram.plan.sample_rate
    if not (0.0 <= spectrogram.time(frame) < duration) { continue }

    var free = spectrogram.peaks(frame, rules.min_amplitude)
    ends = tracks.map(track => track[track.size - 1])
    var pairs = List<(Int, Peak)>()
    for at, end in ends {
      for peak in free {
        is_near = (peak.frequency - end.frequency).abs() <= rules.max_jump
        if is_near and frame - end.frame <= rules.max_gap + 1 { pairs.push((at, peak)) }
      }
    }

    pairs.sort_by(((at, peak)) => {
      (from, to) = (ends[at].frequency, peak.frequency)
      (ends[at].frame != frame - 1, (to - from).abs(), min(from, to))
    })

    for (at, peak) in pairs {
      if free.has(peak) and tracks[at].last() == ends[at] {
        tracks[at].push(peak)
        free.retain(other => other != peak)
      }
    }

    for peak in free { tracks.push([peak]) }
  }

  tracks.filter(track => track.size >= rules.min_peaks)
}

test "tracks agree with trying every pair, through gaps and a mute" (
  length: u8,
  seed: u8,
  max_jump: Few,
  max_gap: Few,
  min_peaks: Few,
  muted_second: Few,
) {
  var spectrogram = Plan(32.0, 32, 8).analyze(noise(64 + Int(length), seed))
  spectrogram.mute(Region { start: F64(muted_second), end: F64(muted_second) + 0.25 })
  rules = TrackRules { min_amplitude: 0.2, max_jump: F64(max_jump), max_gap, min_peaks }
  expect spectrogram.tracks(rules).map(track => track.peaks) == slow_tracks(spectrogram, rules)
}

// A track in the slow model, with the frames that it has missed since its last peak.
data SlowTrack { peaks: List<Peak>, counted: Int = 0, excused: Int = 0 }

fn slow_points(peaks: [Peak]) -> List<Point> {
  peaks
    .filter(peak => not peak.is_blended)
    .map(peak => Point { frame: F64(peak.frame), frequency: peak.frequency })
}

fn slow_course(peaks: [Peak], memory: Int) -> Line {
  slow_line(slow_points(peaks).last_items(memory))
}

fn lines_cross(a: Line, b: Line, frame: F64, width: F64, max_crossing: Int) -> Bool {
  distance = (a.at(frame) - b.at(frame)).abs()
  distance <= width
    and (distance == 0.0 or distance / (a.slope - b.slope).abs() <= F64(max_crossing) / 2.0)
}

// Follows tracks as README.md and NOTES.md say, by fitting each course afresh and trying every
// pair.
fn slow_following(
  spectrogram: Spectrogram,
  rules: TrackRules,
  following: Following,
) -> List<List<Peak>> {
  var tracks = List<SlowTrack>()
  for frame in 0..spectrogram.frames.size {
    duration = F64(spectrogram.signal_length) / spectrogram.plan.sample_rate
    if not (0.0 <= spectrogram.time(frame) < duration) { continue }

    open = List.filled_by(tracks.size, at => at).filter(at => tracks[at].counted <= rules.max_gap)
    settled = open.filter(at => slow_points(tracks[at].peaks).size >= following.memory)
    courses = tracks.map(track => slow_course(track.peaks, following.memory))
    width = following.crossing_width * spectrogram.plan.bin_width()
    crossing = settled.filter(at => settled.any(other => {
      other != at
        and lines_cross(courses[at], courses[other], F64(frame), width, following.max_crossing)
    }))

    var free = spectrogram.peaks(frame, rules.min_amplitude)
    ends = tracks.map(track => track.peaks[track.peaks.size - 1])
    var pairs = List<(Int, Peak)>()
    for at in open {
      for peak in free {
        if peak.frequency.is_near(courses[at].at(F64(frame)), following.max_stray)
            and peak.frequency.is_near(ends[at].frequency, rules.max_jump) {
          pairs.push((at, peak))
        }
      }
    }

    pairs.sort_by(((at, peak)) => {
      (course, is_heard) = (courses[at].at(F64(frame)), ends[at].frame == frame - 1)
      (not settled.has(at), not is_heard, (peak.frequency - course).abs(), peak.frequency, course)
    })

    var missing = open
    for (at, peak) in pairs {
      if free.has(peak) and missing.has(at) {
        tracks[at] = SlowTrack {
          peaks: tracks[at].peaks + [Peak { ..peak, is_blended: crossing.has(at) }],
        }

        free.retain(other => other != peak)
        missing.retain(other => other != at)
      }
    }

    for at in missing {
      is_excused = crossing.has(at) and tracks[at].excused < following.max_crossing
      if is_excused { tracks[at].excused += 1 } else { tracks[at].counted += 1 }
    }

    for peak in free { tracks.push(SlowTrack { peaks: [peak] }) }
  }

  var reported = tracks.map(track => track.peaks)
  if following.leave_out_blended {
    reported = reported.flat_map(peaks => slow_clear_parts(peaks, rules.max_jump))
    reported.sort_by(peaks => (peaks[0].frame, peaks[0].bin))
  }

  reported.filter(peaks => peaks.size >= rules.min_peaks)
}

fn slow_clear_parts(peaks: [Peak], max_jump: F64) -> List<List<Peak>> {
  var parts: List<List<Peak>> = [[peaks[0]]]
  for peak in peaks[1..].filter(peak => not peak.is_blended) {
    part = parts[parts.size - 1]
    jumps = not peak.frequency.is_near(part[part.size - 1].frequency, max_jump)
    if jumps { parts.push([peak]) } else { parts[parts.size - 1].push(peak) }
  }

  parts
}

// A limit of none is infinite.
data Choices {
  max_jump: Few?,
  max_gap: Few,
  min_peaks: Few,
  max_stray: Few?,
  extra_memory: Few,
  crossing_width: Few?,
  max_crossing: (Few, Few),
}

fn limit_of(choice: Few?) -> F64 { choice.map(halves => F64(halves) / 2.0) else F64.infinity() }

fn Choices.following(self) -> Following {
  Following {
    max_stray: limit_of(@max_stray),
    memory: 2 + @extra_memory,
    crossing_width: limit_of(@crossing_width),
    max_crossing: @max_crossing.0 * @max_crossing.1,
  }
}

fn Choices.rules(self) -> TrackRules {
  TrackRules {
    min_amplitude: 0.2,
    max_jump: 2.0 * limit_of(@max_jump),
    max_gap: @max_gap,
    min_peaks: @min_peaks,
    following: @following(),
  }
}

// Bins are 0.5 Hz apart, and frames half a second.
fn noise_with_a_mute(length: u8, seed: u8, muted_frames: Few) -> Spectrogram {
  var spectrogram = Plan(16.0, 32, 8).analyze(noise(160 + Int(length), seed))
  if muted_frames > 0 {
    spectrogram.mute(Region { start: 7.0, end: 6.5 + F64(muted_frames) / 2.0 })
  }

  spectrogram
}

test "following agrees with trying every pair, through gaps and a mute" (
  length: u8,
  seed: u8,
  muted_frames: Few,
  choices: Choices,
) {
  spectrogram = noise_with_a_mute(length, seed, muted_frames)
  for leave_out_blended in [false, true] {
    following = Following { ..choices.following(), leave_out_blended }
    rules = TrackRules { ..choices.rules(), following }
    expect spectrogram.tracks(rules).map(track => track.peaks)
      == slow_following(spectrogram, rules, following)
  }
}

test "in noise, each peak is in one followed track, near its course, and never strongest if blended" (
  length: u8,
  seed: u8,
  muted_frames: Few,
  choices: Choices,
) {
  spectrogram = noise_with_a_mute(length, seed, muted_frames)
  (rules, following) = (TrackRules { ..choices.rules(), min_peaks: 1 }, choices.following())
  tracks = spectrogram.tracks(rules)
  taken = tracks.flat_map(track => track.peaks.map(peak => Peak { ..peak, is_blended: false }))
  singles = spectrogram.tracks(TrackRules { min_amplitude: rules.min_amplitude, max_jump: 0.0 })
  expect taken.sorted_by(peak => (peak.frame, peak.bin))
    == singles.flat_map(track => track.peaks).sorted_by(peak => (peak.frame, peak.bin))

  for track in tracks {
    expect track.strongest()
      == track.peaks.filter(peak => not peak.is_blended).max_by(peak => peak.amplitude)
    expect_allowed_steps(track, rules.max_jump, following)
  }
}

test "in noise, leaving blended peaks out keeps just the clear ones, and every step is allowed" (
  length: u8,
  seed: u8,
  muted_frames: Few,
  choices: Choices,
) {
  spectrogram = noise_with_a_mute(length, seed, muted_frames)
  rules = TrackRules { ..choices.rules(), min_peaks: 1 }
  wholes = spectrogram.tracks(rules)
  clear = wholes.flat_map(track => track.peaks.filter(peak => not peak.is_blended))
  following = Following { ..choices.following(), leave_out_blended: true }
  tracks = spectrogram.tracks(TrackRules { ..rules, following })
  expect tracks.flat_map(track => track.peaks).sorted_by(peak => (peak.frame, peak.bin))
    == clear.sorted_by(peak => (peak.frame, peak.bin))
  for track in tracks {
    whole = wholes.first_where(other => other.peaks.has(track.first())) else panic("it's clear")
    earlier = whole.peaks.filter(peak => peak.frame < track.first().frame)
    expect_allowed_steps(track, rules.max_jump, following, earlier)
  }
}

type Tenths = Int where 0 <= it <= 10

// Noise seldom has a long track that's cut, and a fast one needs its course to keep hold of it.
test "however fast a tone passes a hum, its clear peaks are split only where they jump too far" (
  quickening: Tenths,
  hum: Tenths,
  max_stray: Few,
  max_jump: Tenths,
  min_peaks: Few,
) {
  // Bins are 1 Hz apart, and the tone gains from 0.3 to 0.65 Hz a frame as it passes the hum.
  sines = [Sine(5.0, bend: 0.24 + 0.012 * F64(quickening)), Sine(F64(20 + 2 * hum), 0.4)]
  signal = recording(sines, seconds: 18.0, sample_rate: 128.0)
  spectrogram = Plan(128.0, 128, 16).analyze(signal)
  following = Following { max_stray: 0.2 + 0.2 * F64(max_stray), memory: 4 }
  rules = TrackRules { min_amplitude: 0.2, max_jump: 2.0 + F64(max_jump), following }
  expected = spectrogram.tracks(rules)
    .flat_map(track => slow_clear_parts(track.peaks, rules.max_jump))
    .filter(peaks => peaks.size >= min_peaks)
    .sorted_by(peaks => (peaks[0].frame, peaks[0].bin))

  without = Following { ..following, leave_out_blended: true }
  tracks = spectrogram.tracks(TrackRules { ..rules, min_peaks, following: without })
  expect tracks.map(track => track.peaks) == expected
}

// A track that was cut keeps the course of the earlier peaks that it was followed through.
fn expect_allowed_steps(track: Track, max_jump: F64, following: Following, earlier: [Peak] = []) {
  for at in 1..track.peaks.size {
    peak = track.peaks[at]
    course = slow_course(earlier + track.peaks[..at], following.memory).at(F64(peak.frame))
    expect peak.frequency.is_near(course, following.max_stray + 1e-9)
    expect peak.frequency.is_near(track.peaks[at - 1].frequency, max_jump)
  }
}
