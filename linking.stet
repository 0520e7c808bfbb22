// Links each frame's peaks to the tracks that are still open, whether or not they're followed.

part of stft

import ./src/bidding { Limits, pair_on_course }
import ./src/pairing { End, pair_closest }

// A track that hasn't ended. Only one that's followed has a course, or is ever crossing.
//
// A long `max_gap` keeps thousands open, and every frame visits them all. So the course is boxed to
// keep this small, and the last peak's place is at hand.
type OpenTrack {
  track: Track,
  last_frame: Int,
  last_frequency: F64,
  course: Box<Course>?,
  is_crossing: Bool = false,
  excused: Int = 0,  // The frames since its last peak that don't count toward `max_gap`.
}
  claim @last_frame == @track.last().frame and identical(@last_frequency, @track.last().frequency)
  claim if @course is some(course) { identical(course.points, clear_points(@track.peaks)) }

fn OpenTrack.new(peak: Peak, rules: TrackRules) -> OpenTrack {
  proved require rules.are_valid() and not peak.is_blended

  claim identical(result.track.peaks, [peak]) and result.is_sound(rules)

  OpenTrack {
    track: Track { peaks: [peak] },
    last_frame: peak.frame,
    last_frequency: peak.frequency,
    course: rules.following.map(following => Box.of(Course(peak.point(), following.memory))),
  }
}

fn OpenTrack.add(edit self, peak: Peak) {
  claim identical(@track.peaks, old @track.peaks + [Peak { ..peak, is_blended: old @is_crossing }])
  claim @course?.memory == (old @course)?.memory and @excused == 0

  @track.peaks.push(Peak { ..peak, is_blended: @is_crossing })
  (@last_frame, @last_frequency, @excused) = (peak.frame, peak.frequency, 0)
  if not @is_crossing and edit @course is some(course) { course.add(peak.point()) }
}

fn OpenTrack.is_paused(self, frame: Int) -> Bool { @last_frame < frame - 1 }

fn OpenTrack.can_reach(self, frame: Int, rules: TrackRules) -> Bool {
  @last_frame < frame and frame - @last_frame - 1 - @excused <= rules.max_gap
}

// Returns the tracks of any length, with their blended peaks, in no particular order.
fn Spectrogram.linked_tracks(self, rules: TrackRules) -> List<Track> {
  proved require @plan.measures_tones and rules.are_valid()

  claim @is_linked_into(result, rules)

  var open = List<OpenTrack>(), ended = List<Track>()
  for frame in 0..@frames.size {
    invariant every one in open { one.is_sound(rules) and one.can_reach(frame, rules) }
    invariant every one in open { @has_peaks_of(one.track, rules) }
    invariant every track in ended { track.obeys(rules) and @has_peaks_of(track, rules) }
    invariant every other: Int {
      every bin: Int {
        times_used(ended + tracks_of(open), other, bin) <= if other < frame { 1 } else { 0 }
      }
    }

    invariant every peak: Peak {
      if peak.frame < frame and @has_peak(peak, rules) {
        times_used(ended + tracks_of(open), peak.frame, peak.bin) >= 1
      }
    }

    if rules.following is some(following) {
      mark_crossings(edit open, frame, following, @plan.bin_width())
    }

    link(edit open, @peaks_to_link(frame, rules), frame, rules)
    prove every one in open { @has_peaks_of(one.track, rules) }
    end_lost_tracks(edit open, edit ended, frame + 1, rules)
  }

  end_tracks(open, edit ended)
  ended
}

fn Spectrogram.peaks_to_link(self, frame: Int, rules: TrackRules) -> List<Peak> {
  require 0 <= frame < @frames.size
  proved require @plan.measures_tones

  claim every peak in result {
    peak.frame == frame and not peak.is_blended and @has_peak(peak, rules)
  }

  claim every peak: Peak {
    if peak.frame == frame and @has_peak(peak, rules) { count_at(result, frame, peak.bin) >= 1 }
  }

  claim every other: Int {
    every bin: Int {
      count_at(result, other, bin) <= if other == frame { 1 } else { 0 }
    }
  }

  if @is_tracked(frame) { @find_peaks(frame, rules.min_amplitude) } else { [] }
}

// A frame that's centered outside the signal only counts if the next one inward misses that end.
fn Spectrogram.is_tracked(self, frame: Int) -> Bool {
  require 0 <= frame < @frames.size

  claim if @is_centered_on_signal(frame) { result }

  (framing, reach) = (@plan.framing, @plan.reach)
  if framing.center(frame) < 0 { return framing.start(frame + 1) + reach.first > 0 }

  framing.center(frame) < @signal_length
    or framing.start(frame - 1) + reach.last < @signal_length - 1
}

// Adds each of a frame's peaks to an open track, or starts a new track with it.
fn link(edit open: List<OpenTrack>, peaks: [Peak], frame: Int, rules: TrackRules) {
  proved require rules.are_valid()
  proved require every one in open { one.is_sound(rules) and one.can_reach(frame, rules) }
  proved require every peak in peaks { peak.frame == frame and not peak.is_blended }

  claim every one in open { one.is_sound(rules) }
  claim every other: Int {
    every bin: Int {
      times_used(tracks_of(open), other, bin)
        == times_used(tracks_of(old open), other, bin) + count_at(peaks, other, bin)
    }
  }

  claim every one in open {
    every peak in one.track.peaks {
      is_among(peak.unblended(), peaks)
        or any earlier in old open { is_among(peak, earlier.track.peaks) }
    }
  }

  chosen = choose_tracks(open, peaks, frame, rules)
  for at, peak in peaks {
    // A track is chosen only once, so it's still as it was when it was chosen.
    invariant open.size >= (old open).size
    invariant every later in at..peaks.size {
      if chosen[later] is some(index) { identical(open[index], (old open)[index]) }
    }

    invariant every one in open { one.is_sound(rules) }
    invariant every other: Int {
      every bin: Int {
        times_used(tracks_of(open), other, bin)
          == times_used(tracks_of(old open), other, bin) + count_at(peaks[..at], other, bin)
      }
    }

    match chosen[at] {
      some(index) => {
        spec before = open[index].track.peaks
        open[index].add(peak)
        spec after = open[index].track
        prove every end in 0..=before.size { identical(after.peaks[..end], before[..end]) }
        prove steps_within(after.peaks, rules.max_jump)
        prove if rules.following is some(following) { after.keeps_course(following) }
        prove open[index].is_sound(rules)
      }
      none => open.push(OpenTrack(peak, rules))
    }
  }
}

// Returns the index of the track that each peak continues. A followed track goes by its course, and
// any other by its last peak. src/bidding.stet says why that takes two searches.
fn choose_tracks(open: [OpenTrack], peaks: [Peak], frame: Int, rules: TrackRules) -> List<Int?> {
  proved require every one in open { one.is_sound(rules) }
  proved require every peak in peaks { peak.frame == frame }

  claim result.size == peaks.size and every at, chosen in result {
    if chosen is some(index) {
      0 <= index < open.size and open[index].may_take(peaks[at], rules)
    }
  }

  claim every at in 0..result.size {
    every earlier in 0..at { result[at] is none or result[at] != result[earlier] }
  }

  frequencies = peaks.map(peak => peak.frequency)
  match rules.following {
    some(following) => {
      limits = Limits { max_stray: following.max_stray, max_jump: rules.max_jump }
      pair_on_course(open.map(one => one.bidder(frame)), frequencies, limits)
    }
    none => pair_closest(open.map(one => one.end(frame)), frequencies, rules.max_jump)
  }
}

fn OpenTrack.end(self, frame: Int) -> End {
  End { frequency: @last_frequency, is_paused: @is_paused(frame) }
}

// Moves the tracks that can't reach the next frame to `ended`.
//
// The order of the rest decides exact ties, so taking them out one way for both kinds of track
// would change some answers.
fn end_lost_tracks(
  edit open: List<OpenTrack>,
  edit ended: List<Track>,
  next_frame: Int,
  rules: TrackRules,
) {
  claim every one in open {
    one.can_reach(next_frame, rules) and any earlier in old open { identical(earlier, one) }
  }

  claim every track in ended {
    (any earlier in old ended { identical(earlier, track) })
      or any earlier in old open { identical(earlier.track, track) }
  }

  claim every frame: Int {
    every bin: Int {
      times_used(ended + tracks_of(open), frame, bin)
        == times_used(old ended + tracks_of(old open), frame, bin)
    }
  }

  if rules.following is not none {
    // Noise keeps many followed tracks open, so this doesn't move the rest to keep them in order.
    for index in reverse 0..open.size {
      if not open[index].can_reach(next_frame, rules) { ended.push(open.swap_remove(index).track) }
    }
  } else {
    // The others stay in the order that they started.
    var kept = 0
    for index in 0..open.size {
      if open[index].can_reach(next_frame, rules) {
        open.swap(kept, index)
        kept += 1
      }
    }

    // This spares the claim on counts a long search.
    prove identical(tracks_of(open), tracks_of(open[..kept]) + tracks_of(open[kept..]))
    end_tracks(open.split_off(kept), edit ended)
  }
}

fn end_tracks(take open: List<OpenTrack>, edit ended: List<Track>) {
  claim identical(ended, old ended + tracks_of(old open))

  for one in take open { ended.push(one.track) }
}

spec fn tracks_of(open: [OpenTrack]) -> [Track] { open.map(one => one.track) }

// The track has kept the rules so far, and is followed exactly if they say so.
spec fn OpenTrack.is_sound(self, rules: TrackRules) -> Bool {
  @track.obeys(rules) and match rules.following {
    some(following) => @course?.memory == following.memory and @excused <= following.max_crossing
    none => @course is none and @excused == 0 and not @is_crossing
  }
}

spec fn OpenTrack.may_take(self, peak: Peak, rules: TrackRules) -> Bool {
  (peak.frequency - @last_frequency).abs() <= rules.max_jump
    and if rules.following is some(following) and @course is some(course) {
      (peak.frequency - course.line.at(F64(peak.frame))).abs() <= following.max_stray
    }
}
