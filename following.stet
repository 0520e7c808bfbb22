// Follows where each track is heading, which carries it through a crossing.

part of stft

import ./src/bidding { Bidder }
import ./src/course { Course, Point, line_of }
import ./src/crossings { Heading, find_crossings }

// A track's course is the least-squares line of frequency against time through its latest clear
// peaks, and the track is settled once it has `memory` of them.
//
// Two settled tracks are crossing if their courses are within `crossing_width`, and meet no more
// than half of `max_crossing` before or after. A peak that either takes then is blended, and a
// frame that it misses doesn't count toward `max_gap`.
pub data Following {
  max_stray: F64,  // The most hertz between a peak and its track's course.
  memory: Int = 16,  // In peaks.
  crossing_width: F64 = 4.0,  // In bins.
  max_crossing: Int = 200,  // In frames. It's also the most that are excused between two peaks.
  leave_out_blended: Bool = false,  // Tracks still take blended peaks, but don't report them.
}

fn Following.check(self) fails RulesError {
  claim succeeds == @is_valid()

  if not (@max_stray >= 0.0) { fail :bad_max_stray }
  if @memory < 2 { fail :bad_memory }
  if not (@crossing_width >= 0.0) { fail :bad_crossing_width }
  if @max_crossing < 0 { fail :bad_max_crossing }
}

fn Peak.point(self) -> Point { Point { frame: F64(@frame), frequency: @frequency } }

fn OpenTrack.bidder(self, frame: Int) -> Bidder {
  proved require @course is not none

  course = @course else panic("a followed track has a course")
  Bidder {
    course: course.line.at(F64(frame)),
    last: @last_frequency,
    is_settled: course.is_settled(),
    is_paused: @is_paused(frame),
  }
}

// Marks the tracks that are crossing in this frame, and excuses it in case they miss it. A track
// that takes a peak starts its count again.
fn mark_crossings(edit open: List<OpenTrack>, frame: Int, following: Following, bin_width: F64) {
  claim identical(tracks_of(open), tracks_of(old open))
  claim open.size == (old open).size and every index, one in open {
    before = (old open)[index]
    identical(one.track, before.track)
      and identical(one.course, before.course)
      and before.excused <= one.excused <= max(before.excused, following.max_crossing)
  }

  width = following.crossing_width * bin_width
  reach = F64(following.max_crossing) / 2.0
  is_crossing = find_crossings(open.map(one => one.heading(frame)), width, reach)
  for index, edit one in open {
    one.is_crossing = is_crossing[index]
    if one.is_crossing and one.excused < following.max_crossing { one.excused += 1 }
  }
}

// Only a settled track can cross another.
fn OpenTrack.heading(self, frame: Int) -> Heading? {
  course = try @course
  if not course.is_settled() { return none }
  Heading { frequency: course.line.at(F64(frame)), slope: course.line.slope }
}

// Returns the followed tracks without their blended peaks, in no particular order.
fn Spectrogram.clear_tracks(self, rules: TrackRules, following: Following) -> List<Track> {
  proved require @plan.measures_tones and rules.are_valid()
  proved require identical(rules.following, some(following))

  spec followed = @linked_tracks(rules)
  claim every part in result { part.is_clear_part(rules) and @has_peaks_of(part, rules) }
  claim every frame: Int {
    every bin: Int { times_used(result, frame, bin) <= 1 }
  }

  claim holds_clear_peaks_of(result, followed)
  claim every part in result {
    any track in followed {
      track.keeps_course(following) and part.is_cut_from(track, rules)
    }
  }

  claim every track in followed {
    holds_runs_of(result, clear_peaks(track.peaks), rules.max_jump, 1)
  }

  without_blended(@linked_tracks(rules), rules)
}

fn without_blended(take tracks: List<Track>, rules: TrackRules) -> List<Track> {
  proved require every track in tracks { steps_within(track.peaks, rules.max_jump) }

  claim every part in result { part.is_clear_part(rules) }
  claim holds_clear_peaks_of(result, old tracks)
  claim every part in result {
    any track in old tracks { part.is_cut_from(track, rules) }
  }

  claim every track in old tracks {
    holds_runs_of(result, clear_peaks(track.peaks), rules.max_jump, 1)
  }

  claim every frame: Int {
    every bin: Int {
      times_used(result, frame, bin) <= times_used(old tracks, frame, bin)
    }
  }

  var clear = List<Track>()
  for at, track in take tracks {
    invariant every part in clear { part.is_clear_part(rules) }
    invariant holds_clear_peaks_of(clear, (old tracks)[..at])
    invariant every part in clear {
      any whole in old tracks { part.is_cut_from(whole, rules) }
    }

    invariant every done in (old tracks)[..at] {
      holds_runs_of(clear, clear_peaks(done.peaks), rules.max_jump, 1)
    }

    invariant every frame: Int {
      every bin: Int {
        times_used(clear, frame, bin) <= times_used((old tracks)[..at], frame, bin)
      }
    }

    if track.peaks.any(peak => peak.is_blended) {
      clear.append(track.clear_parts(rules))
    } else {
      proof filter_all(track.peaks, peak => not peak.is_blended)
      prove is_run(clear_peaks(track.peaks), 0, track.peaks.size, rules.max_jump)
      clear.push(track)
    }
  }

  clear
}

// A track's clear peaks, usually as one track. But blended peaks can bridge more than `max_jump`,
// and there it's cut.
fn Track.clear_parts(self, rules: TrackRules) -> List<Track> {
  proved require steps_within(@peaks, rules.max_jump)

  claim every part in result { part.is_clear_part(rules) and part.is_cut_from(self, rules) }
  claim holds_runs_of(result, clear_peaks(@peaks), rules.max_jump, 1)
  claim every frame: Int {
    every bin: Int {
      times_used(result, frame, bin) == clear_count_at(@peaks, frame, bin)
    }
  }

  clear = @peaks.filter(peak => not peak.is_blended)
  proof clear_peaks_are_kept_in_order(@peaks, rules.max_jump)
  prove identical(clear, clear_peaks(@peaks))
  var parts = List<Track>(), from = 0
  for at in 1..clear.size {
    invariant 0 <= from < at and breaks_at(clear, from, rules.max_jump)
    invariant every inner in from + 1..at { not breaks_at(clear, inner, rules.max_jump) }
    invariant every part in parts { part.is_clear_part(rules) and part.is_cut_from(self, rules) }
    invariant every start: Int {
      every end: Int {
        if is_run(clear, start, end, rules.max_jump) and start < from {
          any part in parts { identical(part.peaks, clear[start..end]) }
        }
      }
    }

    invariant every frame: Int {
      every bin: Int {
        times_used(parts, frame, bin) == count_at(clear[..from], frame, bin)
      }
    }

    if (clear[at].frequency - clear[at - 1].frequency).abs() <= rules.max_jump { continue }

    prove is_run(clear, from, at, rules.max_jump)
    parts.push(Track { peaks: clear[from..at] })
    from = at
  }

  prove is_run(clear, from, clear.size, rules.max_jump)
  parts.push(Track { peaks: clear[from..] })
  prove every frame: Int {
    every bin: Int { times_used(parts, frame, bin) == count_at(clear, frame, bin) }
  }

  parts
}

pub spec fn Following.is_valid(self) -> Bool {
  @max_stray >= 0.0 and @memory >= 2 and @crossing_width >= 0.0 and @max_crossing >= 0
}

// Each peak is within `max_stray` of the course that the clear peaks before it gave.
pub spec fn Track.keeps_course(self, following: Following) -> Bool {
  every at in 1..@peaks.size { is_on_course(@peaks[at], @peaks[..at], following) }
}

spec fn is_on_course(peak: Peak, earlier: [Peak], following: Following) -> Bool {
  course = line_of(clear_points(earlier), following.memory)
  (peak.frequency - course.at(F64(peak.frame))).abs() <= following.max_stray
}

spec fn clear_points(peaks: [Peak]) -> [Point] {
  peaks
    .filter(peak => not peak.is_blended)
    .map(peak => Point { frame: F64(peak.frame), frequency: peak.frequency })
}

pub spec fn clear_peaks(peaks: [Peak]) -> [Peak] { peaks.filter(peak => not peak.is_blended) }

spec fn clear_count_at(peaks: [Peak], frame: Int, bin: Int) -> Int {
  peaks.count(peak => peak.frame == frame and peak.bin == bin and not peak.is_blended)
}

// The parts hold each of the tracks' clear peaks just as often, and no other peak.
pub spec fn holds_clear_peaks_of(parts: [Track], tracks: [Track]) -> Bool {
  every frame: Int {
    every bin: Int {
      times_used(parts, frame, bin) == tracks.sum(track => clear_count_at(track.peaks, frame, bin))
    }
  }
}

// The peaks start or end here, or else jump too far from the one before.
pub spec fn breaks_at(peaks: [Peak], at: Int, max_jump: F64) -> Bool {
  not (0 < at < peaks.size and (peaks[at].frequency - peaks[at - 1].frequency).abs() <= max_jump)
}

// A run reaches from one break to the next.
pub spec fn is_run(peaks: [Peak], from: Int, to: Int, max_jump: F64) -> Bool {
  0 <= from < to <= peaks.size
    and breaks_at(peaks, from, max_jump)
    and breaks_at(peaks, to, max_jump)
    and every at in from + 1..to { not breaks_at(peaks, at, max_jump) }
}

// Each run of `min_peaks` or more is one of the parts, whole.
pub spec fn holds_runs_of(parts: [Track], peaks: [Peak], max_jump: F64, min_peaks: Int) -> Bool {
  every from: Int {
    every to: Int {
      if is_run(peaks, from, to, max_jump) and to - from >= min_peaks {
        any part in parts { identical(part.peaks, peaks[from..to]) }
      }
    }
  }
}

// This track is one run of the other's clear peaks.
pub spec fn Track.is_cut_from(self, whole: Track, rules: TrackRules) -> Bool {
  clear = clear_peaks(whole.peaks)
  any from: Int {
    any to: Int {
      is_run(clear, from, to, rules.max_jump) and identical(@peaks, clear[from..to])
    }
  }
}

spec fn Track.is_clear_part(self, rules: TrackRules) -> Bool {
  @is_clear() and steps_within(@peaks, rules.max_jump)
}

proof fn clear_peaks_are_kept_in_order(peaks: [Peak], max_jump: F64) {
  require steps_within(peaks, max_jump)

  spec clear = clear_peaks(peaks)
  claim every at in 1..clear.size { clear[at - 1].frame < clear[at].frame }
  claim if clear.size > 0 { clear[clear.size - 1].frame <= peaks[peaks.size - 1].frame }
  claim every frame: Int {
    every bin: Int {
      count_at(clear, frame, bin) == clear_count_at(peaks, frame, bin)
    }
  }

  if peaks.size > 0 {
    clear_peaks_are_kept_in_order(peaks[..peaks.size - 1], max_jump)
  }
}
