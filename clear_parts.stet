// Leaves blended peaks out of tracks that have been linked.

part of stft

// Returns the tracks' clear parts, in no particular order.
fn without_blended(take tracks: List<Track>, max_jump: F64) -> List<Track> {
  proved require every track in tracks { steps_within(track.peaks, max_jump) }

  claim are_clear_parts_of(result, old tracks, max_jump, 1)
  claim every part in result { steps_within(part.peaks, max_jump) }
  claim every frame: Int {
    every bin: Int {
      times_used(result, frame, bin) <= times_used(old tracks, frame, bin)
    }
  }

  var parts = List<Track>()
  for at, track in take tracks {
    // The parts so far are those of the tracks so far.
    invariant are_clear_parts_of(parts, (old tracks)[..at], max_jump, 1)
    invariant every frame: Int {
      every bin: Int {
        times_used(parts, frame, bin) <= times_used((old tracks)[..at], frame, bin)
      }
    }

    // Most tracks have no blended peak, and this saves copying them.
    if track.peaks.any(peak => peak.is_blended) {
      parts.append(track.clear_parts(max_jump))
    } else {
      proof filter_all(track.peaks, peak => not peak.is_blended)
      prove is_run(clear_peaks(track.peaks), 0, track.peaks.size, max_jump)
      parts.push(track)
    }
  }

  parts
}

// A track's clear peaks, usually as one track. But blended peaks can bridge more than `max_jump`,
// and there it's cut.
fn Track.clear_parts(self, max_jump: F64) -> List<Track> {
  proved require steps_within(@peaks, max_jump)

  claim every part in result {
    part.is_clear() and steps_within(part.peaks, max_jump) and part.is_cut_from(self, max_jump)
  }

  claim holds_runs_of(result, clear_peaks(@peaks), max_jump, 1)
  claim every frame: Int {
    every bin: Int {
      times_used(result, frame, bin) <= count_at(@peaks, frame, bin)
    }
  }

  clear = @peaks.filter(peak => not peak.is_blended)
  proof clear_peaks_are_kept_in_order(@peaks, max_jump)
  prove identical(clear, clear_peaks(@peaks))
  var parts = List<Track>(), from = 0
  for at in 1..clear.size {
    invariant 0 <= from < at and breaks_at(clear, from, max_jump)
    invariant every inner in from + 1..at { not breaks_at(clear, inner, max_jump) }
    invariant every part in parts {
      part.is_clear() and steps_within(part.peaks, max_jump) and part.is_cut_from(self, max_jump)
    }

    invariant every start: Int {
      every end: Int {
        if is_run(clear, start, end, max_jump) and start < from {
          any part in parts { identical(part.peaks, clear[start..end]) }
        }
      }
    }

    invariant every frame: Int {
      every bin: Int {
        times_used(parts, frame, bin) == count_at(clear[..from], frame, bin)
      }
    }

    if (clear[at].frequency - clear[at - 1].frequency).abs() <= max_jump { continue }

    prove is_run(clear, from, at, max_jump)
    parts.push(Track { peaks: clear[from..at] })
    from = at
  }

  prove is_run(clear, from, clear.size, max_jump)
  parts.push(Track { peaks: clear[from..] })
  prove every frame: Int {
    every bin: Int { times_used(parts, frame, bin) == count_at(clear, frame, bin) }
  }

  parts
}

// The parts are the runs of the tracks' clear peaks, and no run of `min_peaks` or more is missing.
pub spec fn are_clear_parts_of(
  parts: [Track],
  tracks: [Track],
  max_jump: F64,
  min_peaks: Int,
) -> Bool {
  are_runs = every part in parts {
    part.is_clear() and any track in tracks { part.is_cut_from(track, max_jump) }
  }

  are_runs and every track in tracks {
    holds_runs_of(parts, clear_peaks(track.peaks), max_jump, min_peaks)
  }
}

// This track is one run of the other's clear peaks.
pub spec fn Track.is_cut_from(self, whole: Track, max_jump: F64) -> Bool {
  clear = clear_peaks(whole.peaks)
  any from: Int {
    any to: Int {
      is_run(clear, from, to, max_jump) and identical(@peaks, clear[from..to])
    }
  }
}

// Each run of `min_peaks` or more is one of the parts, whole.
pub spec fn holds_runs_of(parts: [Track], peaks: [Peak], max_jump: F64, min_peaks: Int) -> Bool {
  every from: Int {
    every to: Int {
      if is_run(peaks, from, to, max_jump) and to - from >= min_peaks {
        any part in parts { identical(part.peaks, peaks[from..to]) }
      }
    }
  }
}

// A run reaches from one break to the next.
pub spec fn is_run(peaks: [Peak], from: Int, to: Int, max_jump: F64) -> Bool {
  0 <= from < to <= peaks.size
    and breaks_at(peaks, from, max_jump)
    and breaks_at(peaks, to, max_jump)
    and every at in from + 1..to { not breaks_at(peaks, at, max_jump) }
}

// The peaks start or end here, or else jump too far from the one before.
pub spec fn breaks_at(peaks: [Peak], at: Int, max_jump: F64) -> Bool {
  not (0 < at < peaks.size and (peaks[at].frequency - peaks[at - 1].frequency).abs() <= max_jump)
}

pub spec fn clear_peaks(peaks: [Peak]) -> [Peak] { peaks.filter(peak => not peak.is_blended) }

// The runs leave nothing out, so with a `min_peaks` of 1, every clear peak comes back.
pub proof fn no_clear_peak_is_lost(spectrogram: Spectrogram, rules: TrackRules, parts: [Track]) {
  require rules.leaves_out_blended(), rules.min_peaks <= 1
  require spectrogram.tracks(rules) returns tracks and identical(parts, tracks)

  claim every track in spectrogram.linked_tracks(rules) {
    every peak in clear_peaks(track.peaks) {
      any part in parts { is_among(peak, part.peaks) }
    }
  } by {
    runs_hold_every_peak(parts, clear_peaks(track.peaks), rules.max_jump, rules.min_peaks)
  }
}

proof fn runs_hold_every_peak(parts: [Track], peaks: [Peak], max_jump: F64, min_peaks: Int) {
  require holds_runs_of(parts, peaks, max_jump, min_peaks), min_peaks <= 1, peaks.size <= 1 << 48

  claim every peak in peaks {
    any part in parts { is_among(peak, part.peaks) }
  }

  prove every at in 0..peaks.size {
    any part in parts { is_among(peaks[at], part.peaks) }
  } by {
    spec from = break_before(peaks, at, max_jump)
    spec to = break_after(peaks, at, max_jump)
    prove is_run(peaks, from, to, max_jump)
    prove identical(peaks[from..to][at - from], peaks[at])
  }
}

spec fn break_before(peaks: [Peak], at: Int, max_jump: F64) -> Int {
  require 0 <= at < peaks.size

  claim 0 <= result <= at and breaks_at(peaks, result, max_jump)
  claim every inner in result + 1..at + 1 { not breaks_at(peaks, inner, max_jump) }

  if breaks_at(peaks, at, max_jump) { at } else { break_before(peaks, at - 1, max_jump) }
}

spec fn break_after(peaks: [Peak], at: Int, max_jump: F64) -> Int {
  require 0 <= at < peaks.size
  decreases peaks.size - at

  claim at < result <= peaks.size and breaks_at(peaks, result, max_jump)
  claim every inner in at + 1..result { not breaks_at(peaks, inner, max_jump) }

  if breaks_at(peaks, at + 1, max_jump) { at + 1 } else { break_after(peaks, at + 1, max_jump) }
}

proof fn parts_make_up_no_peak(
  spectrogram: Spectrogram,
  parts: [Track],
  tracks: [Track],
  rules: TrackRules,
) {
  require are_clear_parts_of(parts, tracks, rules.max_jump, 1)
  require every track in tracks { spectrogram.has_peaks_of(track, rules) }

  claim every part in parts { spectrogram.has_peaks_of(part, rules) }

  prove every track in tracks {
    every peak in clear_peaks(track.peaks) { spectrogram.has_peak(peak.unblended(), rules) }
  }
}

proof fn clear_peaks_are_kept_in_order(peaks: [Peak], max_jump: F64) {
  require steps_within(peaks, max_jump)

  spec clear = clear_peaks(peaks)
  claim every at in 1..clear.size { clear[at - 1].frame < clear[at].frame }
  claim if clear.size > 0 { clear[clear.size - 1].frame <= peaks[peaks.size - 1].frame }
  claim every frame: Int {
    every bin: Int { count_at(clear, frame, bin) <= count_at(peaks, frame, bin) }
  }

  if peaks.size > 0 {
    clear_peaks_are_kept_in_order(peaks[..peaks.size - 1], max_jump)
  }
}
