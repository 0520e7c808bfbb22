// Edits to a transform: muting regions, and scaling cells by a mask.

part of stft

import ./src/region

pub type Region = region.Region

// One bin of one frame, as a mask sees it. `amplitude` is that of a steady tone at this frequency
// that would fill the cell. A frame that's centered outside the signal has the time of the nearest
// sample, so that a mask from time 0 covers it.
pub data Cell { frame: Int, bin: Int, time: F64, frequency: F64, amplitude: F64 }

// The plan gives some sample a weight under 0.1 in every frame, so rebuilding would turn an edit
// into spikes. It still rebuilds an unedited signal, and gives peaks and tracks.
pub data HopTooLong {}

HopTooLong is Shown {
  fn text(self) -> Text {
    "the frames overlap too little for a mute or a mask under this window, so use a shorter hop"
  }
}

pub data BadRegion {}

BadRegion is Shown {
  fn text(self) -> Text { "a region needs start <= end and low <= high" }
}

pub data BadGain { frame: Int, bin: Int }

BadGain is Shown {
  fn text(self) -> Text {
    "the gain for bin {@bin} of frame {@frame} isn't from 0 to 1"
  }
}

// Zeroes each cell that the region touches. In the rebuilt signal, its edges fade over one frame.
pub fn Spectrogram.mute(edit self, muted: Region) fails HopTooLong | BadRegion {
  claim (fails HopTooLong) == not @suits_edits()
  claim succeeds == (@suits_edits() and muted.start <= muted.end and muted.low <= muted.high)
  claim if fails { identical(self, old self) }
  claim @has_same_analysis_as(old self) and @keeps_zeros_of(old self)
  claim if succeeds {
    every frame, bins in @frames {
      every bin, value in bins { identical(value, (old self).after_muting(muted, frame, bin)) }
    }
  }

  if not @plan.allows_edits { fail HopTooLong {} }
  if not muted.is_valid() { fail BadRegion {} }

  is_in_band = List.filled_by(@plan.bin_count(), bin => muted.touches(@bin_extent(bin)))
  (first, end) = @frames_touched_by(muted)
  for frame in first..end {
    invariant every other, bins in old @frames {
      if first <= other < frame {
        every bin, value in @frames[other] {
          identical(value, (old self).after_muting(muted, other, bin))
        }
      } else {
        identical(@frames[other], bins)
      }
    }

    @replace_frame(frame, List.filled_by(@frames[frame].size, bin => {
      if is_in_band[bin] { Complex {} } else { @frames[frame][bin] }
    }))
  }
}

// Returns the first frame that a region touches, and the one after the last.
fn Spectrogram.frames_touched_by(self, muted: Region) -> (Int, Int) {
  proved require muted.is_valid()

  claim 0 <= result.0 <= @frames.size and 0 <= result.1 <= @frames.size
  claim every frame in 0..@frames.size {
    muted.touches(@frame_extent(frame)) == (result.0 <= frame < result.1)
  }

  first = @frames.size.partition_point(frame => @frame_extent(frame).end < muted.start)
  end = @frames.size.partition_point(frame => @frame_extent(frame).start <= muted.end)
  prove every frame in 0..@frames.size {
    (muted.start <= @frame_extent(frame).end) == (first <= frame)
  } by {
    if frame < first {
      frame_extents_rise(self, frame, first - 1)
    } else {
      frame_extents_rise(self, first, frame)
    }
  }

  prove every frame in 0..@frames.size {
    (@frame_extent(frame).start <= muted.end) == (frame < end)
  } by {
    if frame < end {
      frame_extents_rise(self, frame, end - 1)
    } else {
      frame_extents_rise(self, end, frame)
    }
  }

  (first, end)
}

spec fn Spectrogram.after_muting(self, muted: Region, frame: Int, bin: Int) -> Complex {
  if muted.touches(@extent(frame, bin)) { Complex {} } else { @frames[frame][bin] }
}

// Multiplies each cell by a gain from 0, which mutes it, to 1, which keeps it.
pub fn Spectrogram.apply_mask(edit self, gain_of: fn(Cell) -> F64) fails HopTooLong | BadGain {
  claim (fails HopTooLong) == not @suits_edits()
  claim succeeds
    == (@suits_edits() and every frame, bins in old @frames {
      every bin in 0..bins.size { 0.0 <= gain_of((old self).cell(frame, bin)) <= 1.0 }
    })

  claim if fails { identical(self, old self) }
  claim @has_same_analysis_as(old self) and @keeps_zeros_of(old self)
  claim if succeeds {
    every frame, bins in old @frames {
      every bin, value in bins {
        identical(@frames[frame][bin], value * gain_of((old self).cell(frame, bin)))
      }
    }
  }

  if not @plan.allows_edits { fail HopTooLong {} }

  // Every gain is checked before any is applied, so that a failure changes nothing.
  var gains = List<List<F64>>()
  for frame, bins in @frames {
    invariant gains.size == frame and every done, row in gains {
      row.size == @frames[done].size and every bin, gain in row {
        identical(gain, gain_of(@cell(done, bin))) and 0.0 <= gain <= 1.0
      }
    }

    row = List.filled_by(bins.size, bin => gain_of(@cell(frame, bin)))
    if row.find_where(gain => not (0.0 <= gain <= 1.0)) is some(bin) { fail BadGain { frame, bin } }
    gains.push(row)
  }

  for frame, row in gains {
    invariant every other, bins in old @frames {
      if other < frame {
        is_scaled(@frames[other], bins, gains[other])
      } else {
        identical(@frames[other], bins)
      }
    }

    @replace_frame(frame, scaled(@frames[frame], row))
  }

  prove every frame, bins in old @frames {
    every bin, value in bins {
      if value == Complex {} { @frames[frame][bin] == Complex {} }
    }
  } by {
    zero_stays_zero(value, gains[frame][bin])
  }
}

fn scaled(bins: [Complex], gains: [F64]) -> List<Complex> {
  proved require gains.size == bins.size

  claim is_scaled(result, bins, gains)

  List.filled_by(bins.size, bin => bins[bin] * gains[bin])
}

spec fn is_scaled(bins: [Complex], before: [Complex], gains: [F64]) -> Bool {
  bins.size == before.size
    and bins.size == gains.size
    and every bin, value in bins { identical(value, before[bin] * gains[bin]) }
}

// Every edit goes through here, so that peaks can still be measured from the unedited bins.
fn Spectrogram.replace_frame(edit self, frame: Int, take bins: List<Complex>) {
  proved require 0 <= frame < @frames.size and bins.size == @plan.bin_count()
  proved require @suits_edits()

  claim @has_same_analysis_as(old self)
  claim every other, values in @frames {
    identical(values, if other == frame { old bins } else { (old @frames)[other] })
  }

  replaced = replace(edit @frames[frame], bins)
  if not @originals.has(frame) { @originals[frame] = replaced }
}

fn Spectrogram.unedited_bins(self, frame: Int) -> [Complex] {
  @originals.get(frame) else @frames[frame]
}

pub fn Spectrogram.cell(self, frame: Int, bin: Int) -> Cell {
  require 0 <= frame < @frames.size, 0 <= bin < @frames[frame].size

  claim result.frame == frame and result.bin == bin

  // A tone is shared between a bin and its mirror image, unless they're the same bin.
  shares = if bin == 0 or 2 * bin == @plan.framing.size { 1.0 } else { 2.0 }
  Cell {
    frame,
    bin,
    time: @time_in_signal(half_samples: 2 * @plan.framing.center(frame)),
    frequency: @frequency(bin),
    amplitude: @frames[frame][bin].magnitude() * shares / @plan.weight_sum,
  }
}

// The region that a cell stands for, which reaches halfway to its neighbors.
pub fn Spectrogram.extent(self, frame: Int, bin: Int) -> Region {
  band = @bin_extent(bin)
  Region { ..@frame_extent(frame), low: band.low, high: band.high }
}

fn Spectrogram.bin_extent(self, bin: Int) -> Region {
  Region {
    low: @plan.hertz_at(half_bins: max(2 * bin - 1, 0)),
    high: @plan.hertz_at(half_bins: min(2 * bin + 1, @plan.framing.size)),
  }
}

fn Spectrogram.frame_extent(self, frame: Int) -> Region {
  (center, hop) = (@plan.framing.center(frame), @plan.framing.hop)
  Region {
    start: @time_in_signal(half_samples: 2 * center - hop),
    end: @time_in_signal(half_samples: 2 * center + hop),
  }
}

// The time of the point on the signal that's nearest to a position.
fn Spectrogram.time_in_signal(self, half_samples: Int) -> F64 {
  last = max(@signal_length - 1, 0)
  if half_samples >= 2 * last { return F64(last) / @plan.sample_rate }

  F64(max(half_samples, 0)) / 2.0 / @plan.sample_rate
}

// Each sample has a weight of at least 0.1 in some frame.
pub spec fn Spectrogram.suits_edits(self) -> Bool {
  all_have_weight(@plan.weights, @plan.framing.hop, promised_edit_weight)
}

// Both come from the same analysis, with the same plan, tops and unedited bins. Only their edits
// may differ.
pub spec fn Spectrogram.has_same_analysis_as(self, other: Spectrogram) -> Bool {
  identical(@plan, other.plan)
    and @signal_length == other.signal_length
    and identical(@tops, other.tops)
    and @frames.size == other.frames.size
    and every frame, bins in @frames { bins.size == other.frames[frame].size }
    and every frame in 0..@frames.size {
      identical(@unedited_bins(frame), other.unedited_bins(frame))
    }
}

// No cell that was empty or muted has come back.
pub spec fn Spectrogram.keeps_zeros_of(self, other: Spectrogram) -> Bool {
  every frame, bins in other.frames {
    every bin, value in bins {
      if value == Complex {} { @has_cell(frame, bin) and @frames[frame][bin] == Complex {} }
    }
  }
}

proof fn zero_stays_zero(value: Complex, gain: F64) {
  require 0.0 <= gain <= 1.0

  claim if value == Complex {} { value * gain == Complex {} }
}
