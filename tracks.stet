// Tracks that follow each tone from frame to frame, and the rules that they keep.

part of stft

pub data TrackRules {
  min_amplitude: F64,  // Weaker peaks are ignored.
  max_jump: F64,  // The most hertz from one of a track's peaks to the next, even across a gap.
  max_gap: Int = 0,  // The most frames in a row that a track may miss.
  min_peaks: Int = 1,  // Shorter tracks are left out.
  following: Following? = none,  // Links peaks by each track's course, and not by its last peak.
}

pub type RulesError =
  | bad_min_amplitude
  | bad_max_jump
  | bad_max_gap
  | bad_max_stray
  | bad_memory
  | bad_crossing_width
  | bad_max_crossing

RulesError is Shown {
  fn text(self) -> Text {
    match self {
      :bad_min_amplitude =>
        "min_amplitude must be 0 or more, in the signal's units and not decibels"
      :bad_max_jump => "max_jump must be 0 or more"
      :bad_max_gap => "max_gap must be 0 or more"
      :bad_max_stray => "max_stray must be 0 or more"
      :bad_memory => "memory must be 2 or more"
      :bad_crossing_width => "crossing_width must be 0 or more"
      :bad_max_crossing => "max_crossing must be 0 or more"
    }
  }
}

fn TrackRules.check(self) fails RulesError {
  claim succeeds == @are_valid()

  if not (@min_amplitude >= 0.0) { fail :bad_min_amplitude }
  if not (@max_jump >= 0.0) { fail :bad_max_jump }
  if @max_gap < 0 { fail :bad_max_gap }
  if @following is some(following) { following.check() }
}

// One tone's peaks, in order of time.
pub type Track { pub readonly peaks: List<Peak> } where peaks.size >= 1
  claim not @peaks[0].is_blended

pub fn Track.first(self) -> Peak { @peaks[0] }

pub fn Track.last(self) -> Peak { @peaks[@peaks.size - 1] }

// The strongest peak that isn't blended.
pub fn Track.strongest(self) -> Peak {
  claim is_among(result, @peaks) and not result.is_blended
  claim every peak in @peaks { peak.is_blended or not (peak.amplitude > result.amplitude) }

  var strongest = @first()
  for peak in @peaks {
    if not peak.is_blended and peak.amplitude > strongest.amplitude { strongest = peak }
  }

  strongest
}

// The seconds from the first peak to the last.
pub fn Track.lifetime(self) -> F64 { @last().time - @first().time }

// Follows the tones from the signal's first sample to its last. Tracks come in the order that they
// start, and from low to high if they start together.
pub fn Spectrogram.tracks(self, rules: TrackRules) -> List<Track> fails RulesError | UnfitWindow {
  claim succeeds == (rules.are_valid() and @plan.measures_tones)
  claim if succeeds { share_no_peak(result) and is_in_order(result) }
  claim if succeeds {
    every track in result {
      @has_peaks_of(track, rules)
        and steps_within(track.peaks, rules.max_jump)
        and track.never_runs_backward()
        and track.peaks.size >= rules.min_peaks
    }
  }

  // Gaps and courses go by the whole track as it was linked, so leaving blended peaks out can make
  // a hole of any length, and a cut doesn't restart the course.
  claim if succeeds {
    linked = @linked_tracks(rules)
    @is_linked_into(linked, rules)
      and if rules.leaves_out_blended() {
        are_clear_parts_of(result, linked, rules.max_jump, rules.min_peaks)
      } else {
        is_permutation(result, linked.filter(track => track.peaks.size >= rules.min_peaks))
      }
  }

  rules.check()
  if not @plan.measures_tones { fail UnfitWindow {} }

  var tracks = @linked_tracks(rules)
  if rules.following is some(following) and following.leave_out_blended {
    spec linked = tracks
    tracks = without_blended(tracks, rules.max_jump)
    proof parts_make_up_no_peak(self, tracks, linked, rules)
  }

  prove every track in tracks { @has_peaks_of(track, rules) }
  prove every track in tracks { track.never_runs_backward() } by {
    times_follow_frames(self, track, rules)
  }

  spec all = tracks
  long = long_tracks_in_order(tracks, rules.min_peaks)
  prove every track in long {
    any other in all { identical(other, track) }
  }

  // This spares the claim on clear parts a long search.
  prove every track in all {
    track.peaks.size < rules.min_peaks or any other in long { identical(other.peaks, track.peaks) }
  }

  long
}

fn long_tracks_in_order(take tracks: List<Track>, min_peaks: Int) -> List<Track> {
  claim every frame: Int {
    every bin: Int {
      times_used(result, frame, bin) <= times_used(old tracks, frame, bin)
    }
  }

  claim is_permutation(result, (old tracks).filter(track => track.peaks.size >= min_peaks))
  claim is_in_order(result)

  tracks.retain(track => track.peaks.size >= min_peaks)
  tracks.sort_by(track => (track.first().frame, track.first().bin))
  tracks
}

pub spec fn TrackRules.are_valid(self) -> Bool {
  @min_amplitude >= 0.0
    and @max_jump >= 0.0
    and @max_gap >= 0
    and if @following is some(following) { following.is_valid() }
}

// The rules for a track as it's linked, before any blended peaks are left out.
pub spec fn Track.obeys(self, rules: TrackRules) -> Bool {
  steps_within(@peaks, rules.max_jump) and match rules.following {
    some(following) =>
      @skips_at_most(rules.max_gap + following.max_crossing) and @keeps_course(following)
    none => @skips_at_most(rules.max_gap) and @is_clear()
  }
}

// Each step goes to a later frame, and jumps no more than this.
pub spec fn steps_within(peaks: [Peak], max_jump: F64) -> Bool {
  every at in 1..peaks.size {
    (peaks[at].frequency - peaks[at - 1].frequency).abs() <= max_jump
      and peaks[at - 1].frame < peaks[at].frame
  }
}

pub spec fn TrackRules.leaves_out_blended(self) -> Bool {
  @following is some(following) and following.leave_out_blended
}

pub spec fn Track.skips_at_most(self, frames: Int) -> Bool {
  every at in 1..@peaks.size { @peaks[at].frame - @peaks[at - 1].frame - 1 <= frames }
}

pub spec fn Track.is_clear(self) -> Bool {
  every peak in @peaks { not peak.is_blended }
}

pub spec fn Track.never_runs_backward(self) -> Bool {
  every at in 1..@peaks.size { @peaks[at - 1].time <= @peaks[at].time }
}

pub spec fn Spectrogram.is_centered_on_signal(self, frame: Int) -> Bool {
  0 <= frame < @frames.size
    and 0 <= @plan.framing.sample_at(frame, @plan.framing.size / 2) < @signal_length
}

// `peaks` returns this very peak, for a frame that's tracked.
pub spec fn Spectrogram.has_peak(self, peak: Peak, rules: TrackRules) -> Bool {
  opaque

  0 <= peak.frame < @frames.size
    and @is_tracked(peak.frame)
    and not rules.min_amplitude.is_nan()
    and @plan.measures_tones
    and @find_peaks(peak.frame, rules.min_amplitude) returns _
    and is_among(peak, @find_peaks(peak.frame, rules.min_amplitude))
}

// No peak is made up, or altered but for being marked as blended.
pub spec fn Spectrogram.has_peaks_of(self, track: Track, rules: TrackRules) -> Bool {
  every peak in track.peaks { @has_peak(peak.unblended(), rules) }
}

spec fn Peak.unblended(self) -> Peak { Peak { ..self, is_blended: false } }

// Each peak is in exactly one of the tracks, and they all obey the rules and hold nothing else.
pub spec fn Spectrogram.is_linked_into(self, tracks: [Track], rules: TrackRules) -> Bool {
  (every track in tracks { track.obeys(rules) and @has_peaks_of(track, rules) })
    and @is_covered_by(tracks, rules)
    and share_no_peak(tracks)
}

pub spec fn Spectrogram.is_covered_by(self, tracks: [Track], rules: TrackRules) -> Bool {
  every peak: Peak {
    if @has_peak(peak, rules) { times_used(tracks, peak.frame, peak.bin) == 1 }
  }
}

spec fn is_among(peak: Peak, peaks: [Peak]) -> Bool {
  any other in peaks { identical(other, peak) }
}

pub spec fn is_in_order(tracks: [Track]) -> Bool {
  every at in 1..tracks.size {
    (before, after) = (tracks[at - 1].peaks[0], tracks[at].peaks[0])
    (before.frame, before.bin) <= (after.frame, after.bin)
  }
}

// No peak is in two tracks, or twice in one.
pub spec fn share_no_peak(tracks: [Track]) -> Bool {
  every frame: Int {
    every bin: Int { times_used(tracks, frame, bin) <= 1 }
  }
}

// How often the peak in this frame and bin appears, over all the tracks.
pub spec fn times_used(tracks: [Track], frame: Int, bin: Int) -> Int {
  tracks.sum(track => count_at(track.peaks, frame, bin))
}

spec fn count_at(peaks: [Peak], frame: Int, bin: Int) -> Int {
  peaks.count(peak => peak.frame == frame and peak.bin == bin)
}

proof fn times_follow_frames(spectrogram: Spectrogram, track: Track, rules: TrackRules) {
  require steps_within(track.peaks, rules.max_jump), spectrogram.has_peaks_of(track, rules)

  claim track.never_runs_backward()

  prove every at in 1..track.peaks.size { track.peaks[at - 1].time <= track.peaks[at].time } by {
    later_frames_are_later(spectrogram, track.peaks[at - 1].frame, track.peaks[at].frame)
  }
}

proof fn later_frames_are_later(spectrogram: Spectrogram, earlier: Int, later: Int) {
  require 0 <= earlier < later < spectrogram.frames.size

  claim spectrogram.time(earlier) <= spectrogram.time(later)

  spec framing = spectrogram.plan.framing
  prove -framing.size
    <= framing.center(earlier)
    < framing.center(later)
    < spectrogram.signal_length + framing.size
  prove F64(framing.center(earlier)) <= F64(framing.center(later))
}
