// Links peaks into tracks that follow each tone from frame to frame.

part of stft

import ./src/pairing { End, pair_closest }

pub data TrackRules {
  min_amplitude: F64,  // Weaker peaks are ignored.
  max_jump: F64,  // The most hertz from one of a track's peaks to the next, even across a gap.
  max_gap: Int = 0,  // The most frames in a row that a track may miss.
  min_peaks: Int = 1,  // Shorter tracks are left out.
  following: Following? = none,  // Links peaks by each track's course, and not by its last peak.
}

pub type RulesError =
  | bad_min_amplitude
  | bad_max_jump
  | bad_max_gap
  | bad_max_stray
  | bad_memory
  | bad_crossing_width
  | bad_max_crossing

RulesError is Shown {
  fn text(self) -> Text {
    match self {
      :bad_min_amplitude =>
        "min_amplitude must be 0 or more, in the signal's units and not decibels"
      :bad_max_jump => "max_jump must be 0 or more"
      :bad_max_gap => "max_gap must be 0 or more"
      :bad_max_stray => "max_stray must be 0 or more"
      :bad_memory => "memory must be 2 or more"
      :bad_crossing_width => "crossing_width must be 0 or more"
      :bad_max_crossing => "max_crossing must be 0 or more"
    }
  }
}

// One tone's peaks, in order of time.
pub type Track { pub readonly peaks: List<Peak> } where peaks.size >= 1
  claim not @peaks[0].is_blended

pub fn Track.first(self) -> Peak { @peaks[0] }

pub fn Track.last(self) -> Peak { @peaks[@peaks.size - 1] }

// The strongest peak that isn't blended.
pub fn Track.strongest(self) -> Peak {
  claim is_among(result, @peaks) and not result.is_blended
  claim every peak in @peaks { peak.is_blended or not (peak.amplitude > result.amplitude) }

  var strongest = @first()
  for peak in @peaks {
    if not peak.is_blended and peak.amplitude > strongest.amplitude { strongest = peak }
  }

  strongest
}

// The seconds from the first peak to the last.
pub fn Track.lifetime(self) -> F64 { @last().time - @first().time }

// Follows the tones from the signal's first sample to its last. Tracks come in the order that they
// start, and from low to high if they start together.
pub fn Spectrogram.tracks(self, rules: TrackRules) -> List<Track> fails RulesError | UnfitWindow {
  claim succeeds
    == (rules.min_amplitude >= 0.0
      and rules.max_jump >= 0.0
      and rules.max_gap >= 0
      and (if rules.following is some(following) { following.is_valid() })
      and @plan.measures_tones)
  claim if succeeds {
    every track in result {
      steps_within(track.peaks, rules.max_jump) and track.peaks.size >= rules.min_peaks
    }
  }

  // Blended peaks that are left out can leave a hole of any length.
  claim if succeeds {
    every track in result {
      if rules.leaves_out_blended() { track.is_clear() } else { track.obeys(rules) }
    }
  }

  claim if succeeds {
    every frame: Int {
      every bin: Int { times_used(result, frame, bin) <= 1 }
    }
  }

  claim if succeeds {
    every track in result { track.never_runs_backward() }
  }

  // A cut doesn't restart the course, which is that of the whole track as it was followed.
  claim if succeeds {
    every track in result {
      match rules.following {
        some(following) if following.leave_out_blended => {
          followed = @followed_tracks(rules, following)
          any whole in followed {
            whole.keeps_course(following) and track.is_cut_from(whole, rules)
          }
        }
        some(following) => track.keeps_course(following)
        none => track.is_clear()
      }
    }
  }

  // No peak is made up, or altered but for being marked as blended.
  claim if succeeds {
    every track in result { @has_peaks_of(track, rules) }
  }

  // No peak is left out, unless its track is too short, or it's blended and the rules say so.
  claim if succeeds and rules.min_peaks <= 1 and not rules.leaves_out_blended() {
    @is_covered_by(result, rules)
  }

  claim if succeeds and rules.following is some(following) and following.leave_out_blended {
    followed = @followed_tracks(rules, following)
    if rules.min_peaks <= 1 { holds_clear_peaks_of(result, followed) }
  }

  // A track is cut only where it would jump too far, and no part that's long enough is lost.
  claim if succeeds and rules.following is some(following) and following.leave_out_blended {
    every track in @followed_tracks(rules, following) {
      holds_runs_of(result, clear_peaks(track.peaks), rules.max_jump, rules.min_peaks)
    }
  }

  claim if succeeds {
    is_permutation(result, @all_tracks(rules).filter(track => track.peaks.size >= rules.min_peaks))
  }

  claim if succeeds { is_in_order(result) }

  if not (rules.min_amplitude >= 0.0) { fail RulesError.bad_min_amplitude }
  if not (rules.max_jump >= 0.0) { fail RulesError.bad_max_jump }
  if rules.max_gap < 0 { fail RulesError.bad_max_gap }
  if rules.following is some(following) { following.check() }
  if not @plan.measures_tones { fail UnfitWindow {} }

  tracks = @all_tracks(rules)
  prove every track in tracks { @has_peaks_of(track, rules) }
  prove every track in tracks { track.never_runs_backward() } by {
    times_follow_frames(self, track, rules)
  }

  spec all = tracks
  long = long_tracks_in_order(tracks, rules.min_peaks)
  prove every track in long {
    any other in all { identical(other, track) }
  }

  long
}

// Returns the tracks of any length, in no particular order.
fn Spectrogram.all_tracks(self, rules: TrackRules) -> List<Track> {
  proved require @plan.measures_tones and rules.max_gap >= 0
  proved require if rules.following is some(following) { following.is_valid() }

  match rules.following {
    some(following) if following.leave_out_blended => @clear_tracks(rules, following)
    some(following) => @followed_tracks(rules, following)
    none => @nearest_tracks(rules)
  }
}

// Each track takes the peak that's nearest to its last one.
fn Spectrogram.nearest_tracks(self, rules: TrackRules) -> List<Track> {
  require rules.max_gap >= 0
  proved require @plan.measures_tones and rules.following is none

  claim every track in result {
    track.obeys(rules) and @has_peaks_of(track, rules) and track.is_clear()
  }

  claim @is_covered_by(result, rules)
  claim every frame: Int {
    every bin: Int { times_used(result, frame, bin) <= 1 }
  }

  var open = List<Track>(), ended = List<Track>()
  for frame in 0..@frames.size {
    // An open track can still take a peak in this frame.
    invariant every track in open { track.obeys(rules) and track.can_reach(frame, rules) }
    invariant every track in ended { track.obeys(rules) }
    invariant every other: Int {
      every bin: Int {
        times_used(open, other, bin) + times_used(ended, other, bin)
          <= if other < frame { 1 } else { 0 }
      }
    }

    invariant every track in open { @has_peaks_of(track, rules) and track.is_clear() }
    invariant every track in ended { @has_peaks_of(track, rules) and track.is_clear() }
    invariant every peak: Peak {
      if peak.frame < frame and @has_peak(peak, rules) {
        times_used(open, peak.frame, peak.bin) + times_used(ended, peak.frame, peak.bin) >= 1
      }
    }

    peaks = @peaks_to_link(frame, rules)
    link(edit open, peaks, frame, rules)
    prove every peak in peaks { identical(peak.unblended(), peak) }
    prove every track in open { track.is_clear() }
    prove every track in open { @has_peaks_of(track, rules) }
    open = end_lost_tracks(open, edit ended, frame + 1, rules)
  }

  ended + open
}

fn Spectrogram.peaks_to_link(self, frame: Int, rules: TrackRules) -> List<Peak> {
  require 0 <= frame < @frames.size
  proved require @plan.measures_tones

  claim every peak in result {
    peak.frame == frame and not peak.is_blended and @has_peak(peak, rules)
  }

  claim every peak: Peak {
    if peak.frame == frame and @has_peak(peak, rules) { count_at(result, frame, peak.bin) >= 1 }
  }

  claim every other: Int {
    every bin: Int {
      count_at(result, other, bin) <= if other == frame { 1 } else { 0 }
    }
  }

  if @is_tracked(frame) { @find_peaks(frame, rules.min_amplitude) } else { [] }
}

// A frame that's centered outside the signal only counts if the next one inward misses that end.
fn Spectrogram.is_tracked(self, frame: Int) -> Bool {
  require 0 <= frame < @frames.size

  claim if @is_centered_on_signal(frame) { result }

  (framing, reach) = (@plan.framing, @plan.reach)
  if framing.center(frame) < 0 { return framing.start(frame + 1) + reach.first > 0 }

  framing.center(frame) < @signal_length
    or framing.start(frame - 1) + reach.last < @signal_length - 1
}

fn long_tracks_in_order(take tracks: List<Track>, min_peaks: Int) -> List<Track> {
  claim every frame: Int {
    every bin: Int {
      times_used(result, frame, bin) <= times_used(old tracks, frame, bin)
    }
  }

  claim is_permutation(result, (old tracks).filter(track => track.peaks.size >= min_peaks))
  claim is_in_order(result)
  claim if min_peaks <= 1 {
    every frame: Int {
      every bin: Int {
        times_used(result, frame, bin) == times_used(old tracks, frame, bin)
      }
    }
  }

  tracks.retain(track => track.peaks.size >= min_peaks)
  tracks.sort_by(track => (track.first().frame, track.first().bin))
  tracks
}

// Adds each of a frame's peaks to an open track, or starts a new track with it.
fn link(edit open: List<Track>, peaks: [Peak], frame: Int, rules: TrackRules) {
  proved require rules.following is none
  proved require every track in open { track.obeys(rules) and track.can_reach(frame, rules) }
  proved require every peak in peaks { peak.frame == frame and not peak.is_blended }

  claim every track in open { track.obeys(rules) }
  claim every other: Int {
    every bin: Int {
      times_used(open, other, bin) == times_used(old open, other, bin) + count_at(peaks, other, bin)
    }
  }

  claim every track in open {
    every peak in track.peaks {
      is_among(peak, peaks) or any earlier in old open { is_among(peak, earlier.peaks) }
    }
  }

  ends = open.map(track => End {
    frequency: track.last().frequency,
    is_paused: track.last().frame < frame - 1,
  })

  chosen = pair_closest(ends, peaks.map(peak => peak.frequency), rules.max_jump)
  for at, peak in peaks {
    // A track is chosen only once, so it still ends where its jump was measured from.
    invariant every later in at..peaks.size {
      if chosen[later] is some(index) { identical(open[index], (old open)[index]) }
    }

    invariant every other: Int {
      every bin: Int {
        times_used(open, other, bin)
          == times_used(old open, other, bin) + count_at(peaks[..at], other, bin)
      }
    }

    match chosen[at] {
      some(index) => open[index].peaks.push(peak)
      none => open.push(Track { peaks: [peak] })
    }
  }
}

// Moves the tracks that can't reach the next frame to `ended`, and returns the rest.
fn end_lost_tracks(
  take open: List<Track>,
  edit ended: List<Track>,
  next_frame: Int,
  rules: TrackRules,
) -> List<Track> {
  proved require every track in open + ended { track.obeys(rules) }

  claim every track in result { track.obeys(rules) and track.can_reach(next_frame, rules) }
  claim every track in ended { track.obeys(rules) }
  claim every track in result {
    any earlier in old open { identical(earlier, track) }
  }

  claim every track in ended {
    any earlier in old open + old ended { identical(earlier, track) }
  }

  claim every frame: Int {
    every bin: Int {
      times_used(result, frame, bin) + times_used(ended, frame, bin)
        == times_used(old open, frame, bin) + times_used(old ended, frame, bin)
    }
  }

  var still_open = List<Track>()
  for at, track in take open {
    invariant every frame: Int {
      every bin: Int {
        times_used(still_open, frame, bin) + times_used(ended, frame, bin)
          == times_used((old open)[..at], frame, bin) + times_used(old ended, frame, bin)
      }
    }

    if track.can_reach(next_frame, rules) { still_open.push(track) } else { ended.push(track) }
  }

  still_open
}

fn Track.can_reach(self, frame: Int, rules: TrackRules) -> Bool {
  0 <= frame - @last().frame - 1 <= rules.max_gap
}

// Each step goes forward in time, and neither jumps nor skips more than the rules allow.
pub spec fn Track.obeys(self, rules: TrackRules) -> Bool {
  every at in 1..@peaks.size {
    (@peaks[at].frequency - @peaks[at - 1].frequency).abs() <= rules.max_jump
      and 1 <= @peaks[at].frame - @peaks[at - 1].frame <= rules.max_gap + rules.most_excused() + 1
  }
}

// Each step goes to a later frame, and jumps no more than this.
pub spec fn steps_within(peaks: [Peak], max_jump: F64) -> Bool {
  every at in 1..peaks.size {
    (peaks[at].frequency - peaks[at - 1].frequency).abs() <= max_jump
      and peaks[at - 1].frame < peaks[at].frame
  }
}

pub spec fn TrackRules.leaves_out_blended(self) -> Bool {
  @following is some(following) and following.leave_out_blended
}

pub spec fn TrackRules.most_excused(self) -> Int {
  if @following is some(following) { following.max_crossing } else { 0 }
}

pub spec fn Track.is_clear(self) -> Bool {
  every peak in @peaks { not peak.is_blended }
}

pub spec fn Track.never_runs_backward(self) -> Bool {
  every at in 1..@peaks.size { @peaks[at - 1].time <= @peaks[at].time }
}

pub spec fn Spectrogram.is_centered_on_signal(self, frame: Int) -> Bool {
  0 <= frame < @frames.size
    and 0 <= @plan.framing.sample_at(frame, @plan.framing.size / 2) < @signal_length
}

// `peaks` returns this very peak, for a frame that's tracked.
pub spec fn Spectrogram.has_peak(self, peak: Peak, rules: TrackRules) -> Bool {
  opaque

  0 <= peak.frame < @frames.size
    and @is_tracked(peak.frame)
    and not rules.min_amplitude.is_nan()
    and @plan.measures_tones
    and @find_peaks(peak.frame, rules.min_amplitude) returns _
    and is_among(peak, @find_peaks(peak.frame, rules.min_amplitude))
}

pub spec fn Spectrogram.has_peaks_of(self, track: Track, rules: TrackRules) -> Bool {
  every peak in track.peaks { @has_peak(peak.unblended(), rules) }
}

spec fn Peak.unblended(self) -> Peak { Peak { ..self, is_blended: false } }

pub spec fn Spectrogram.is_covered_by(self, tracks: [Track], rules: TrackRules) -> Bool {
  every peak: Peak {
    if @has_peak(peak, rules) { times_used(tracks, peak.frame, peak.bin) == 1 }
  }
}

spec fn is_among(peak: Peak, peaks: [Peak]) -> Bool {
  any other in peaks { identical(other, peak) }
}

pub spec fn is_in_order(tracks: [Track]) -> Bool {
  every at in 1..tracks.size {
    (before, after) = (tracks[at - 1].peaks[0], tracks[at].peaks[0])
    (before.frame, before.bin) <= (after.frame, after.bin)
  }
}

// How often the peak in this frame and bin appears, over all the tracks.
pub spec fn times_used(tracks: [Track], frame: Int, bin: Int) -> Int {
  tracks.sum(track => count_at(track.peaks, frame, bin))
}

spec fn count_at(peaks: [Peak], frame: Int, bin: Int) -> Int {
  peaks.count(peak => peak.frame == frame and peak.bin == bin)
}

proof fn times_follow_frames(spectrogram: Spectrogram, track: Track, rules: TrackRules) {
  require steps_within(track.peaks, rules.max_jump), spectrogram.has_peaks_of(track, rules)

  claim track.never_runs_backward()

  prove every at in 1..track.peaks.size { track.peaks[at - 1].time <= track.peaks[at].time } by {
    later_frames_are_later(spectrogram, track.peaks[at - 1].frame, track.peaks[at].frame)
  }
}

proof fn later_frames_are_later(spectrogram: Spectrogram, earlier: Int, later: Int) {
  require 0 <= earlier < later < spectrogram.frames.size

  claim spectrogram.time(earlier) <= spectrogram.time(later)

  spec framing = spectrogram.plan.framing
  prove -framing.size
    <= framing.center(earlier)
    < framing.center(later)
    < spectrogram.signal_length + framing.size
  prove F64(framing.center(earlier)) <= F64(framing.center(later))
}
