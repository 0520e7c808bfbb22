// Links peaks into tracks by where each track is heading, which carries it through a crossing.

part of stft

import ./src/bidding { Bidder, Limits, pair_on_course }
import ./src/course { Course, Point }
import ./src/crossings { Heading, find_crossings }

// A track's course is the least-squares line of frequency against time through its latest clear
// peaks, and the track is settled once it has `memory` of them.
//
// Two settled tracks are crossing if their courses are within `crossing_width`, and meet no more
// than half of `max_crossing` before or after. A peak that either takes then is blended, and a
// frame that it misses doesn't count toward `max_gap`.
pub data Following {
  max_stray: F64,             // The most hertz between a peak and its track's course.
  memory: Int = 16,           // In peaks.
  crossing_width: F64 = 4.0,  // In bins.
  max_crossing: Int = 200,    // In frames. It's also the most that are excused between two peaks.
}

fn Following.check(self) fails RulesError {
  if not (@max_stray >= 0.0) { fail :bad_max_stray }
  if @memory < 2 { fail :bad_memory }
  if not (@crossing_width >= 0.0) { fail :bad_crossing_width }
  if @max_crossing < 0 { fail :bad_max_crossing }
}

// A track that hasn't ended, and the frames that it has been excused since its last peak.
type Follower { track: Track, course: Course, excused: Int = 0 }

fn Follower.new(peak: Peak, memory: Int) -> Follower {
  Follower { track: Track { peaks: [peak] }, course: Course(peak.point(), memory) }
}

fn Peak.point(self) -> Point { Point { frame: F64(@frame), frequency: @frequency } }

fn Follower.add(edit self, peak: Peak, is_blended: Bool) {
  @track.peaks.push(Peak { ..peak, is_blended })
  if not is_blended { @course.add(peak.point()) }
  @excused = 0
}

fn Follower.bidder(self, frame: Int) -> Bidder {
  Bidder {
    course: @course.line.at(F64(frame)),
    last: @track.last().frequency,
    is_settled: @course.is_settled(),
    is_paused: @track.last().frame < frame - 1,
  }
}

// Only a settled track can cross another.
fn Follower.heading(self, frame: Int) -> Heading? {
  if not @course.is_settled() { return none }
  Heading { frequency: @course.line.at(F64(frame)), slope: @course.line.slope }
}

fn Follower.can_reach(self, frame: Int, rules: TrackRules) -> Bool {
  frame - @track.last().frame - 1 - @excused <= rules.max_gap
}

// Returns the tracks of any length, in no particular order.
fn Spectrogram.followed_tracks(self, rules: TrackRules, following: Following) -> List<Track> {
  proved require @plan.measures_tones

  limits = Limits { max_stray: following.max_stray, max_jump: rules.max_jump }
  width = following.crossing_width * @plan.bin_width()
  reach = F64(following.max_crossing) / 2.0
  var open = List<Follower>(), ended = List<Track>()
  for frame in 0..@frames.size {
    is_crossing = find_crossings(open.map(follower => follower.heading(frame)), width, reach)
    follow(edit open, @peaks_to_link(frame, rules), frame, is_crossing, limits, following.memory)
    excuse(edit open, frame, is_crossing, following.max_crossing)
    end_lost_followers(edit open, edit ended, frame + 1, rules)
  }

  for follower in take open { ended.push(follower.track) }
  ended
}

// Adds each of a frame's peaks to an open track, or starts a new track with it.
fn follow(
  edit open: List<Follower>,
  peaks: [Peak],
  frame: Int,
  is_crossing: [Bool],
  limits: Limits,
  memory: Int,
) {
  bidders = open.map(follower => follower.bidder(frame))
  chosen = pair_on_course(bidders, peaks.map(peak => peak.frequency), limits)
  for at, peak in peaks {
    match chosen[at] {
      some(index) => open[index].add(peak, is_blended: is_crossing[index])
      none => open.push(Follower(peak, memory))
    }
  }
}

// Excuses this frame for the tracks that missed it while crossing.
fn excuse(edit open: List<Follower>, frame: Int, is_crossing: [Bool], max_crossing: Int) {
  for index in 0..is_crossing.size {
    edit follower = open[index]
    if is_crossing[index]
        and follower.track.last().frame < frame
        and follower.excused < max_crossing {
      follower.excused += 1
    }
  }
}

// Moves the tracks that can't reach the next frame to `ended`. Noise keeps many tracks open, so
// this doesn't move the rest to keep them in order.
fn end_lost_followers(
  edit open: List<Follower>,
  edit ended: List<Track>,
  next_frame: Int,
  rules: TrackRules,
) {
  for index in reverse 0..open.size {
    if not open[index].can_reach(next_frame, rules) { ended.push(open.swap_remove(index).track) }
  }
}
