// Links peaks into tracks by where each track is heading.

part of stft

import ./src/bidding { Bidder, Limits, pair_on_course }
import ./src/course { Course, Point }

// A track's course is the least-squares line of frequency against time through its latest peaks.
// The track is settled once it has `memory` of them.
pub data Following {
  max_stray: F64,    // The most hertz between a peak and its track's course.
  memory: Int = 16,  // How many peaks a course goes through.
}

fn Following.check(self) fails RulesError {
  if not (@max_stray >= 0.0) { fail :bad_max_stray }
  if @memory < 2 { fail :bad_memory }
}

// A track that hasn't ended.
type Follower { track: Track, course: Course }

fn Follower.new(peak: Peak, memory: Int) -> Follower {
  Follower { track: Track { peaks: [peak] }, course: Course(peak.point(), memory) }
}

fn Peak.point(self) -> Point { Point { frame: F64(@frame), frequency: @frequency } }

fn Follower.add(edit self, peak: Peak) {
  @track.peaks.push(peak)
  @course.add(peak.point())
}

fn Follower.bidder(self, frame: Int) -> Bidder {
  Bidder {
    course: @course.line.at(F64(frame)),
    last: @track.last().frequency,
    is_settled: @course.is_settled(),
    is_paused: @track.last().frame < frame - 1,
  }
}

// Returns the tracks of any length, in no particular order.
fn Spectrogram.followed_tracks(self, rules: TrackRules, following: Following) -> List<Track> {
  proved require @plan.measures_tones

  var open = List<Follower>(), ended = List<Track>()
  for frame in 0..@frames.size {
    follow(edit open, @peaks_to_link(frame, rules), frame, rules, following)
    open = end_lost_followers(open, edit ended, frame + 1, rules)
  }

  for follower in take open { ended.push(follower.track) }
  ended
}

// Adds each of a frame's peaks to an open track, or starts a new track with it.
fn follow(
  edit open: List<Follower>,
  peaks: [Peak],
  frame: Int,
  rules: TrackRules,
  following: Following,
) {
  chosen = pair_on_course(
    open.map(follower => follower.bidder(frame)),
    peaks.map(peak => peak.frequency),
    Limits { max_stray: following.max_stray, max_jump: rules.max_jump },
  )

  for at, peak in peaks {
    match chosen[at] {
      some(index) => open[index].add(peak)
      none => open.push(Follower(peak, following.memory))
    }
  }
}

// Moves the tracks that can't reach the next frame to `ended`, and returns the rest.
fn end_lost_followers(
  take open: List<Follower>,
  edit ended: List<Track>,
  next_frame: Int,
  rules: TrackRules,
) -> List<Follower> {
  var still_open = List<Follower>()
  for follower in take open {
    if follower.track.can_reach(next_frame, rules) {
      still_open.push(follower)
    } else {
      ended.push(follower.track)
    }
  }

  still_open
}
