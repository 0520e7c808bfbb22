// Follows where each track is heading, which carries it through a crossing.

part of stft

import ./src/bidding { Bidder }
import ./src/course { Course, Point, line_of }
import ./src/crossings { Heading, find_crossings }

// A track's course is the least-squares line of frequency against time through its latest clear
// peaks, and the track is settled once it has `memory` of them.
//
// Two settled tracks are crossing if their courses are within `crossing_width`, and meet no more
// than half of `max_crossing` before or after. A peak that either takes then is blended, and a
// frame that it misses doesn't count toward `max_gap`.
pub data Following {
  max_stray: F64,  // The most hertz between a peak and its track's course.
  memory: Int = 16,  // In peaks.
  crossing_width: F64 = 4.0,  // In bins.
  max_crossing: Int = 200,  // In frames. It's also the most that are excused between two peaks.
  leave_out_blended: Bool = false,  // Tracks still take blended peaks, but don't report them.
}

fn Following.check(self) fails RulesError {
  claim succeeds == @is_valid()

  if not (@max_stray >= 0.0) { fail :bad_max_stray }
  if @memory < 2 { fail :bad_memory }
  if not (@crossing_width >= 0.0) { fail :bad_crossing_width }
  if @max_crossing < 0 { fail :bad_max_crossing }
}

fn Peak.point(self) -> Point { Point { frame: F64(@frame), frequency: @frequency } }

fn OpenTrack.bidder(self, frame: Int) -> Bidder {
  proved require @course is not none

  course = @course else panic("a followed track has a course")
  Bidder {
    course: course.line.at(F64(frame)),
    last: @last_frequency,
    is_settled: course.is_settled(),
    is_paused: @is_paused(frame),
  }
}

// Marks the tracks that are crossing, and excuses this frame for them ahead of linking. One that
// then takes a peak starts its count again.
fn mark_crossings(edit open: List<OpenTrack>, frame: Int, following: Following, bin_width: F64) {
  claim identical(tracks_of(open), tracks_of(old open))
  claim open.size == (old open).size and every index, one in open {
    before = (old open)[index]
    identical(one.track, before.track)
      and identical(one.course, before.course)
      and before.excused <= one.excused <= max(before.excused, following.max_crossing)
  }

  width = following.crossing_width * bin_width
  reach = F64(following.max_crossing) / 2.0
  is_crossing = find_crossings(open.map(one => one.heading(frame)), width, reach)
  for index, edit one in open {
    one.is_crossing = is_crossing[index]
    if one.is_crossing and one.excused < following.max_crossing { one.excused += 1 }
  }
}

// Only a settled track can cross another.
fn OpenTrack.heading(self, frame: Int) -> Heading? {
  course = try @course
  if not course.is_settled() { return none }
  Heading { frequency: course.line.at(F64(frame)), slope: course.line.slope }
}

pub spec fn Following.is_valid(self) -> Bool {
  @max_stray >= 0.0 and @memory >= 2 and @crossing_width >= 0.0 and @max_crossing >= 0
}

// Each peak is within `max_stray` of the course that the clear peaks before it gave.
pub spec fn Track.keeps_course(self, following: Following) -> Bool {
  every at in 1..@peaks.size { is_on_course(@peaks[at], @peaks[..at], following) }
}

spec fn is_on_course(peak: Peak, earlier: [Peak], following: Following) -> Bool {
  course = line_of(clear_points(earlier), following.memory)
  (peak.frequency - course.at(F64(peak.frame))).abs() <= following.max_stray
}

spec fn clear_points(peaks: [Peak]) -> [Point] {
  peaks
    .filter(peak => not peak.is_blended)
    .map(peak => Point { frame: F64(peak.frame), frequency: peak.frequency })
}
