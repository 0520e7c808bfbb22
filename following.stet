// Links peaks into tracks by where each track is heading, which carries it through a crossing.

part of stft

import ./src/bidding { Bidder, Limits, pair_on_course }
import ./src/course { Course, Point, line_of }
import ./src/crossings { Heading, find_crossings }

// A track's course is the least-squares line of frequency against time through its latest clear
// peaks, and the track is settled once it has `memory` of them.
//
// Two settled tracks are crossing if their courses are within `crossing_width`, and meet no more
// than half of `max_crossing` before or after. A peak that either takes then is blended, and a
// frame that it misses doesn't count toward `max_gap`.
pub data Following {
  max_stray: F64,  // The most hertz between a peak and its track's course.
  memory: Int = 16,  // In peaks.
  crossing_width: F64 = 4.0,  // In bins.
  max_crossing: Int = 200,  // In frames. It's also the most that are excused between two peaks.
  leave_out_blended: Bool = false,  // Tracks still take blended peaks, but don't report them.
}

fn Following.check(self) fails RulesError {
  claim succeeds == @is_valid()

  if not (@max_stray >= 0.0) { fail :bad_max_stray }
  if @memory < 2 { fail :bad_memory }
  if not (@crossing_width >= 0.0) { fail :bad_crossing_width }
  if @max_crossing < 0 { fail :bad_max_crossing }
}

// A track that hasn't ended, and the frames that it has been excused since its last peak.
type Follower { track: Track, course: Course, excused: Int = 0 }
  claim identical(@course.points, clear_points(@track.peaks))

fn Follower.new(peak: Peak, memory: Int) -> Follower {
  proved require not peak.is_blended

  claim identical(result.track.peaks, [peak])
    and result.course.memory == memory
    and result.excused == 0

  Follower { track: Track { peaks: [peak] }, course: Course(peak.point(), memory) }
}

fn Peak.point(self) -> Point { Point { frame: F64(@frame), frequency: @frequency } }

fn Follower.add(edit self, peak: Peak, is_blended: Bool) {
  claim identical(@track.peaks, old @track.peaks + [Peak { ..peak, is_blended }])
  claim @course.memory == old @course.memory and @excused == 0

  @track.peaks.push(Peak { ..peak, is_blended })
  if not is_blended { @course.add(peak.point()) }
  @excused = 0
}

fn Follower.bidder(self, frame: Int) -> Bidder {
  Bidder {
    course: @course.line.at(F64(frame)),
    last: @track.last().frequency,
    is_settled: @course.is_settled(),
    is_paused: @track.last().frame < frame - 1,
  }
}

// Only a settled track can cross another.
fn Follower.heading(self, frame: Int) -> Heading? {
  if not @course.is_settled() { return none }
  Heading { frequency: @course.line.at(F64(frame)), slope: @course.line.slope }
}

fn Follower.can_reach(self, frame: Int, rules: TrackRules) -> Bool {
  frame - @track.last().frame - 1 - @excused <= rules.max_gap
}

// Returns the tracks of any length, in no particular order.
fn Spectrogram.followed_tracks(self, rules: TrackRules, following: Following) -> List<Track> {
  proved require @plan.measures_tones and rules.max_gap >= 0
  proved require identical(rules.following, some(following)) and following.is_valid()

  claim every track in result {
    track.is_followed(rules, following) and @has_peaks_of(track, rules)
  }

  claim @is_covered_by(result, rules)
  claim every frame: Int {
    every bin: Int { times_used(result, frame, bin) <= 1 }
  }

  width = following.crossing_width * @plan.bin_width()
  reach = F64(following.max_crossing) / 2.0
  var open = List<Follower>(), ended = List<Track>()
  for frame in 0..@frames.size {
    invariant every follower in open {
      follower.is_sound(rules, following) and follower.is_open(frame, rules)
    }

    invariant every track in ended { track.is_followed(rules, following) }
    invariant every follower in open { @has_peaks_of(follower.track, rules) }
    invariant every track in ended { @has_peaks_of(track, rules) }
    invariant every other: Int {
      every bin: Int {
        times_held(open, other, bin) + times_used(ended, other, bin)
          <= if other < frame { 1 } else { 0 }
      }
    }

    invariant every peak: Peak {
      if peak.frame < frame and @has_peak(peak, rules) {
        times_held(open, peak.frame, peak.bin) + times_used(ended, peak.frame, peak.bin) >= 1
      }
    }

    is_crossing = find_crossings(open.map(follower => follower.heading(frame)), width, reach)
    follow(edit open, @peaks_to_link(frame, rules), frame, is_crossing, rules, following)
    prove every follower in open { @has_peaks_of(follower.track, rules) }
    excuse(edit open, frame, is_crossing, following.max_crossing)
    end_lost_followers(edit open, edit ended, frame + 1, rules)
  }

  ended + tracks_of(open)
}

fn tracks_of(take open: List<Follower>) -> List<Track> {
  claim identical(result, (old open).map(follower => follower.track))

  var tracks = List<Track>()
  for follower in take open { tracks.push(follower.track) }
  tracks
}

// Adds each of a frame's peaks to an open track, or starts a new track with it.
fn follow(
  edit open: List<Follower>,
  peaks: [Peak],
  frame: Int,
  is_crossing: [Bool],
  rules: TrackRules,
  following: Following,
) {
  proved require identical(rules.following, some(following)) and following.is_valid()
  proved require every follower in open {
    follower.is_sound(rules, following) and follower.is_open(frame, rules)
  }

  proved require every peak in peaks { peak.frame == frame and not peak.is_blended }

  claim every follower in open {
    follower.is_sound(rules, following) and follower.track.last().frame <= frame
  }

  claim every other: Int {
    every bin: Int {
      times_held(open, other, bin) == times_held(old open, other, bin) + count_at(peaks, other, bin)
    }
  }

  claim every follower in open {
    every peak in follower.track.peaks {
      is_among(peak.unblended(), peaks)
        or any earlier in old open { is_among(peak, earlier.track.peaks) }
    }
  }

  limits = Limits { max_stray: following.max_stray, max_jump: rules.max_jump }
  bidders = open.map(follower => follower.bidder(frame))
  chosen = pair_on_course(bidders, peaks.map(peak => peak.frequency), limits)
  for at, peak in peaks {
    // A track is chosen only once, so it's still as it was when it bid.
    invariant open.size >= (old open).size
    invariant every later in at..peaks.size {
      if chosen[later] is some(index) { identical(open[index], (old open)[index]) }
    }

    invariant every follower in open {
      follower.is_sound(rules, following) and follower.track.last().frame <= frame
    }

    invariant every other: Int {
      every bin: Int {
        times_held(open, other, bin)
          == times_held(old open, other, bin) + count_at(peaks[..at], other, bin)
      }
    }

    match chosen[at] {
      some(index) => {
        spec before = open[index]
        open[index].add(peak, is_blended: is_crossing[index])
        proof allowed_step_is_sound(before, open[index], peak, rules, following)
      }
      none => open.push(Follower(peak, following.memory))
    }
  }
}

// Excuses this frame for the tracks that missed it while crossing.
fn excuse(edit open: List<Follower>, frame: Int, is_crossing: [Bool], max_crossing: Int) {
  claim open.size == (old open).size and every index, follower in open {
    before = (old open)[index]
    identical(follower.track, before.track)
      and identical(follower.course, before.course)
      and follower.excused <= max(before.excused, max_crossing)
  }

  for index in 0..is_crossing.size {
    edit follower = open[index]
    if is_crossing[index]
        and follower.track.last().frame < frame
        and follower.excused < max_crossing {
      follower.excused += 1
    }
  }
}

// Moves the tracks that can't reach the next frame to `ended`. Noise keeps many tracks open, so
// this doesn't move the rest to keep them in order.
fn end_lost_followers(
  edit open: List<Follower>,
  edit ended: List<Track>,
  next_frame: Int,
  rules: TrackRules,
) {
  claim every follower in open {
    follower.can_reach(next_frame, rules)
      and any earlier in old open { identical(earlier, follower) }
  }

  claim every track in ended {
    (any earlier in old ended { identical(earlier, track) })
      or any earlier in old open { identical(earlier.track, track) }
  }

  claim every frame: Int {
    every bin: Int {
      times_held(open, frame, bin) + times_used(ended, frame, bin)
        == times_held(old open, frame, bin) + times_used(old ended, frame, bin)
    }
  }

  for index in reverse 0..open.size {
    if not open[index].can_reach(next_frame, rules) { ended.push(open.swap_remove(index).track) }
  }
}

// Returns the followed tracks without their blended peaks, in no particular order.
fn Spectrogram.clear_tracks(self, rules: TrackRules, following: Following) -> List<Track> {
  proved require @plan.measures_tones and rules.max_gap >= 0
  proved require identical(rules.following, some(following)) and following.is_valid()

  spec followed = @followed_tracks(rules, following)
  claim every part in result { part.is_clear_part(rules) and @has_peaks_of(part, rules) }
  claim every frame: Int {
    every bin: Int { times_used(result, frame, bin) <= 1 }
  }

  claim holds_clear_peaks_of(result, followed)
  claim every part in result {
    any track in followed {
      track.keeps_course(following) and part.is_cut_from(track, rules)
    }
  }

  claim every track in followed {
    holds_runs_of(result, clear_peaks(track.peaks), rules.max_jump, 1)
  }

  without_blended(@followed_tracks(rules, following), rules)
}

fn without_blended(take tracks: List<Track>, rules: TrackRules) -> List<Track> {
  proved require every track in tracks { steps_within(track.peaks, rules.max_jump) }

  claim every part in result { part.is_clear_part(rules) }
  claim holds_clear_peaks_of(result, old tracks)
  claim every part in result {
    any track in old tracks { part.is_cut_from(track, rules) }
  }

  claim every track in old tracks {
    holds_runs_of(result, clear_peaks(track.peaks), rules.max_jump, 1)
  }

  claim every frame: Int {
    every bin: Int {
      times_used(result, frame, bin) <= times_used(old tracks, frame, bin)
    }
  }

  var clear = List<Track>()
  for at, track in take tracks {
    invariant every part in clear { part.is_clear_part(rules) }
    invariant holds_clear_peaks_of(clear, (old tracks)[..at])
    invariant every part in clear {
      any whole in old tracks { part.is_cut_from(whole, rules) }
    }

    invariant every done in (old tracks)[..at] {
      holds_runs_of(clear, clear_peaks(done.peaks), rules.max_jump, 1)
    }

    invariant every frame: Int {
      every bin: Int {
        times_used(clear, frame, bin) <= times_used((old tracks)[..at], frame, bin)
      }
    }

    if track.peaks.any(peak => peak.is_blended) {
      clear.append(track.clear_parts(rules))
    } else {
      proof filter_all(track.peaks, peak => not peak.is_blended)
      prove is_run(clear_peaks(track.peaks), 0, track.peaks.size, rules.max_jump)
      clear.push(track)
    }
  }

  clear
}

// A track's clear peaks, usually as one track. But blended peaks can bridge more than `max_jump`,
// and there it's cut.
fn Track.clear_parts(self, rules: TrackRules) -> List<Track> {
  proved require steps_within(@peaks, rules.max_jump)

  claim every part in result { part.is_clear_part(rules) and part.is_cut_from(self, rules) }
  claim holds_runs_of(result, clear_peaks(@peaks), rules.max_jump, 1)
  claim every frame: Int {
    every bin: Int {
      times_used(result, frame, bin) == clear_count_at(@peaks, frame, bin)
    }
  }

  clear = @peaks.filter(peak => not peak.is_blended)
  proof clear_peaks_are_kept_in_order(@peaks, rules.max_jump)
  prove identical(clear, clear_peaks(@peaks))
  var parts = List<Track>(), from = 0
  for at in 1..clear.size {
    invariant 0 <= from < at and breaks_at(clear, from, rules.max_jump)
    invariant every inner in from + 1..at { not breaks_at(clear, inner, rules.max_jump) }
    invariant every part in parts { part.is_clear_part(rules) and part.is_cut_from(self, rules) }
    invariant every start: Int {
      every end: Int {
        if is_run(clear, start, end, rules.max_jump) and start < from {
          any part in parts { identical(part.peaks, clear[start..end]) }
        }
      }
    }

    invariant every frame: Int {
      every bin: Int {
        times_used(parts, frame, bin) == count_at(clear[..from], frame, bin)
      }
    }

    if (clear[at].frequency - clear[at - 1].frequency).abs() <= rules.max_jump { continue }

    prove is_run(clear, from, at, rules.max_jump)
    parts.push(Track { peaks: clear[from..at] })
    from = at
  }

  prove is_run(clear, from, clear.size, rules.max_jump)
  parts.push(Track { peaks: clear[from..] })
  prove every frame: Int {
    every bin: Int { times_used(parts, frame, bin) == count_at(clear, frame, bin) }
  }

  parts
}

pub spec fn Following.is_valid(self) -> Bool {
  @max_stray >= 0.0 and @memory >= 2 and @crossing_width >= 0.0 and @max_crossing >= 0
}

// Each peak is within `max_stray` of the course that the clear peaks before it gave.
pub spec fn Track.keeps_course(self, following: Following) -> Bool {
  every at in 1..@peaks.size { is_on_course(@peaks[at], @peaks[..at], following) }
}

spec fn is_on_course(peak: Peak, earlier: [Peak], following: Following) -> Bool {
  course = line_of(clear_points(earlier), following.memory)
  (peak.frequency - course.at(F64(peak.frame))).abs() <= following.max_stray
}

spec fn clear_points(peaks: [Peak]) -> [Point] {
  peaks
    .filter(peak => not peak.is_blended)
    .map(peak => Point { frame: F64(peak.frame), frequency: peak.frequency })
}

pub spec fn clear_peaks(peaks: [Peak]) -> [Peak] { peaks.filter(peak => not peak.is_blended) }

spec fn clear_count_at(peaks: [Peak], frame: Int, bin: Int) -> Int {
  peaks.count(peak => peak.frame == frame and peak.bin == bin and not peak.is_blended)
}

// The parts hold each of the tracks' clear peaks just as often, and no other peak.
pub spec fn holds_clear_peaks_of(parts: [Track], tracks: [Track]) -> Bool {
  every frame: Int {
    every bin: Int {
      times_used(parts, frame, bin) == tracks.sum(track => clear_count_at(track.peaks, frame, bin))
    }
  }
}

// The peaks start or end here, or else jump too far from the one before.
pub spec fn breaks_at(peaks: [Peak], at: Int, max_jump: F64) -> Bool {
  not (0 < at < peaks.size and (peaks[at].frequency - peaks[at - 1].frequency).abs() <= max_jump)
}

// A run reaches from one break to the next.
pub spec fn is_run(peaks: [Peak], from: Int, to: Int, max_jump: F64) -> Bool {
  0 <= from < to <= peaks.size
    and breaks_at(peaks, from, max_jump)
    and breaks_at(peaks, to, max_jump)
    and every at in from + 1..to { not breaks_at(peaks, at, max_jump) }
}

// Each run of `min_peaks` or more is one of the parts, whole.
pub spec fn holds_runs_of(parts: [Track], peaks: [Peak], max_jump: F64, min_peaks: Int) -> Bool {
  every from: Int {
    every to: Int {
      if is_run(peaks, from, to, max_jump) and to - from >= min_peaks {
        any part in parts { identical(part.peaks, peaks[from..to]) }
      }
    }
  }
}

// This track is one run of the other's clear peaks.
pub spec fn Track.is_cut_from(self, whole: Track, rules: TrackRules) -> Bool {
  clear = clear_peaks(whole.peaks)
  any from: Int {
    any to: Int {
      is_run(clear, from, to, rules.max_jump) and identical(@peaks, clear[from..to])
    }
  }
}

spec fn Track.is_clear_part(self, rules: TrackRules) -> Bool {
  @is_clear() and steps_within(@peaks, rules.max_jump)
}

spec fn Track.is_followed(self, rules: TrackRules, following: Following) -> Bool {
  @obeys(rules) and @keeps_course(following)
}

spec fn Follower.is_sound(self, rules: TrackRules, following: Following) -> Bool {
  @track.is_followed(rules, following)
    and @course.memory == following.memory
    and @excused <= following.max_crossing
}

spec fn Follower.is_open(self, frame: Int, rules: TrackRules) -> Bool {
  0 <= frame - @track.last().frame - 1 <= rules.max_gap + @excused
}

// How often the peak in this frame and bin appears, over all the open tracks.
spec fn times_held(open: [Follower], frame: Int, bin: Int) -> Int {
  open.sum(follower => count_at(follower.track.peaks, frame, bin))
}

proof fn allowed_step_is_sound(
  before: Follower,
  after: Follower,
  peak: Peak,
  rules: TrackRules,
  following: Following,
) {
  require identical(rules.following, some(following)) and following.is_valid()
  require before.is_sound(rules, following) and before.is_open(peak.frame, rules)
  require (peak.frequency - before.course.line.at(F64(peak.frame))).abs() <= following.max_stray
  require (peak.frequency - before.track.last().frequency).abs() <= rules.max_jump
  require identical(
    after.track.peaks,
    before.track.peaks + [Peak { ..peak, is_blended: after.track.last().is_blended }],
  )
  require after.course.memory == following.memory and after.excused == 0

  claim after.is_sound(rules, following)

  prove every at in 0..=before.track.peaks.size {
    identical(after.track.peaks[..at], before.track.peaks[..at])
  }

  prove after.track.obeys(rules)
  prove after.track.keeps_course(following)
}

proof fn clear_peaks_are_kept_in_order(peaks: [Peak], max_jump: F64) {
  require steps_within(peaks, max_jump)

  spec clear = clear_peaks(peaks)
  claim every at in 1..clear.size { clear[at - 1].frame < clear[at].frame }
  claim if clear.size > 0 { clear[clear.size - 1].frame <= peaks[peaks.size - 1].frame }
  claim every frame: Int {
    every bin: Int {
      count_at(clear, frame, bin) == clear_count_at(peaks, frame, bin)
    }
  }

  if peaks.size > 0 {
    clear_peaks_are_kept_in_order(peaks[..peaks.size - 1], max_jump)
  }
}
