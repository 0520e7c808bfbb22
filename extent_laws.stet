// Laws about the cells' extents, on which the claims of `mute` rest. This part is only here for its
// proofs.

part of stft

// From the first sample to the last, and from 0 Hz to half the sample rate.
pub spec fn Spectrogram.whole(self) -> Region {
  Region {
    start: 0.0,
    end: F64(@signal_length - 1) / @plan.sample_rate,
    low: 0.0,
    high: @plan.sample_rate / 2.0,
  }
}

pub spec fn Spectrogram.has_cell(self, frame: Int, bin: Int) -> Bool {
  0 <= frame < @frames.size and 0 <= bin < @frames[frame].size
}

// Times and frequencies neither overflow nor lose their precision.
pub spec fn Spectrogram.has_ordinary_scale(self) -> Bool { @plan.has_ordinary_rate() }

spec fn Plan.has_ordinary_rate(self) -> Bool { 1e-30 <= @sample_rate <= 1e30 }

// A cell starts exactly where its neighbor ends, so they neither overlap nor leave a gap.
pub proof fn neighbors_meet(spectrogram: Spectrogram, frame: Int, bin: Int) {
  require spectrogram.has_cell(frame, bin), spectrogram.has_ordinary_scale()

  spec extent = spectrogram.extent(frame, bin)
  claim if frame > 0 { extent.start == spectrogram.extent(frame - 1, bin).end }
  claim if bin > 0 { extent.low == spectrogram.extent(frame, bin - 1).high }

  spec framing = spectrogram.plan.framing
  spec edge = 2 * framing.center(frame) - framing.hop
  times_rise(spectrogram, edge, edge)
  if bin > 0 { hertz_rise(spectrogram.plan, 2 * bin - 1, 2 * bin - 1) }
}

// An extent holds its cell's own time and frequency, and reaches nowhere outside the signal.
pub proof fn extent_holds_its_cell(spectrogram: Spectrogram, frame: Int, bin: Int) {
  require spectrogram.has_cell(frame, bin), spectrogram.has_ordinary_scale()

  spec cell = spectrogram.cell(frame, bin)
  spec extent = spectrogram.extent(frame, bin)
  claim 0.0 <= extent.start <= cell.time <= extent.end <= spectrogram.whole().end
  claim 0.0 <= extent.low <= cell.frequency <= extent.high <= spectrogram.whole().high

  spec plan = spectrogram.plan
  spec center = 2 * plan.framing.center(frame)
  times_rise(spectrogram, center - plan.framing.hop, center)
  times_rise(spectrogram, center, center + plan.framing.hop)
  hertz_rise(plan, max(2 * bin - 1, 0), 2 * bin)
  hertz_rise(plan, 2 * bin, min(2 * bin + 1, plan.framing.size))
}

// Two neighbors meet halfway between their centers, within rounding.
pub proof fn edges_lie_halfway(spectrogram: Spectrogram, frame: Int, bin: Int) {
  require spectrogram.has_cell(frame, bin), spectrogram.has_ordinary_scale()

  spec plan = spectrogram.plan
  spec extent = spectrogram.extent(frame, bin)
  spec centers = plan.framing.center(frame - 1) + plan.framing.center(frame)
  claim if bin > 0 {
    is_about(2.0 * extent.low / plan.bin_width(), (bin - 1) + bin)
  }

  claim if 0 < centers < 2 * (spectrogram.signal_length - 1) {
    is_about(2.0 * extent.start * plan.sample_rate, centers)
  }

  if bin > 0 { hertz_are_accurate(plan, 2 * bin - 1) }
  if 0 < centers < 2 * (spectrogram.signal_length - 1) { times_are_accurate(spectrogram, centers) }
}

spec fn is_about(value: F64, exact: Size) -> Bool {
  (value - F64(exact)).abs() <= 1e-14 * F64(exact)
}

// Any time and frequency in the signal belongs to some cell, so no mute can slip between them.
pub proof fn cells_cover_the_signal(spectrogram: Spectrogram, time: F64, frequency: F64) {
  require spectrogram.has_ordinary_scale(), spectrogram.signal_length > 0
  require spectrogram.whole().has(time, frequency)

  claim any frame, bins in spectrogram.frames {
    any bin in 0..bins.size { spectrogram.extent(frame, bin).has(time, frequency) }
  }

  spec frame = frame_at(spectrogram, time, spectrogram.frames.size - 1)
  spec bin = bin_at(spectrogram, frequency, spectrogram.plan.bin_count() - 1)
  neighbors_meet(spectrogram, frame, 0)
  neighbors_meet(spectrogram, 0, bin)
  outer_cells_reach_the_ends(spectrogram)
  prove spectrogram.extent(frame, bin).has(time, frequency)
}

proof fn outer_cells_reach_the_ends(spectrogram: Spectrogram) {
  require spectrogram.has_ordinary_scale(), spectrogram.signal_length > 0

  claim spectrogram.extent(0, 0).start == 0.0
  claim spectrogram.extent(0, 0).low == 0.0
  claim spectrogram.extent(spectrogram.frames.size - 1, 0).end == spectrogram.whole().end
  claim spectrogram.extent(0, spectrogram.plan.bin_count() - 1).high == spectrogram.whole().high
}

// Steps down from a frame while the one before it still reaches the time.
spec fn frame_at(spectrogram: Spectrogram, time: F64, from: Size) -> Size {
  claim result <= from and (result == from or time <= spectrogram.extent(result, 0).end)
  claim result == 0 or not (time <= spectrogram.extent(result - 1, 0).end)

  if from > 0 and time <= spectrogram.extent(from - 1, 0).end {
    frame_at(spectrogram, time, from - 1)
  } else {
    from
  }
}

spec fn bin_at(spectrogram: Spectrogram, frequency: F64, from: Size) -> Size {
  claim result <= from and (result == from or frequency <= spectrogram.extent(0, result).high)
  claim result == 0 or not (frequency <= spectrogram.extent(0, result - 1).high)

  if from > 0 and frequency <= spectrogram.extent(0, from - 1).high {
    bin_at(spectrogram, frequency, from - 1)
  } else {
    from
  }
}

// This holds at any scale, so a mute can search for its frames.
proof fn frame_extents_rise(spectrogram: Spectrogram, earlier: Int, later: Int) {
  require 0 <= earlier <= later < spectrogram.frames.size

  claim spectrogram.frame_extent(earlier).start <= spectrogram.frame_extent(later).start
  claim spectrogram.frame_extent(earlier).end <= spectrogram.frame_extent(later).end

  spec framing = spectrogram.plan.framing
  times_never_fall(
    spectrogram,
    2 * framing.center(earlier) - framing.hop,
    2 * framing.center(later) - framing.hop,
  )
  times_never_fall(
    spectrogram,
    2 * framing.center(earlier) + framing.hop,
    2 * framing.center(later) + framing.hop,
  )
}

proof fn times_never_fall(spectrogram: Spectrogram, earlier: Int, later: Int) {
  require -(1 << 60) <= earlier <= later <= 1 << 60

  claim spectrogram.time_in_signal(earlier) <= spectrogram.time_in_signal(later)

  spec rate = spectrogram.plan.sample_rate
  spec last = max(spectrogram.signal_length - 1, 0)
  spec low = F64(max(earlier, 0)) / 2.0
  spec high = F64(max(later, 0)) / 2.0
  if earlier >= 2 * last {
    quotients_rise(F64(last), F64(last), rate)  // Both lie at the last sample.
  } else if later >= 2 * last {
    quotients_rise(low, F64(last), rate)
  } else {
    quotients_rise(low, high, rate)
  }
}

proof fn quotients_rise(low: F64, high: F64, divisor: F64) {
  require 0.0 <= low <= high, high.is_finite(), divisor > 0.0, divisor.is_finite()

  claim low / divisor <= high / divisor
}

proof fn hertz_rise(plan: Plan, lower: Int, upper: Int) {
  require 0 <= lower <= upper <= plan.framing.size, plan.has_ordinary_rate()

  claim 0.0 <= plan.hertz_at(lower)
  claim plan.hertz_at(lower) <= plan.hertz_at(upper)
  claim plan.hertz_at(upper) <= plan.sample_rate / 2.0
}

proof fn times_rise(spectrogram: Spectrogram, earlier: Int, later: Int) {
  require -(1 << 60) <= earlier <= later <= 1 << 60,
    spectrogram.has_ordinary_scale(),
    spectrogram.signal_length > 0

  claim 0.0 <= spectrogram.time_in_signal(earlier)
  claim spectrogram.time_in_signal(earlier) <= spectrogram.time_in_signal(later)
  claim spectrogram.time_in_signal(later) <= spectrogram.whole().end

  times_never_fall(spectrogram, earlier, later)  // This spares the proof a long search.
}

proof fn hertz_are_accurate(plan: Plan, half_bins: Int) {
  require 0 < half_bins < plan.framing.size, plan.has_ordinary_rate()

  claim is_about(2.0 * plan.hertz_at(half_bins) / plan.bin_width(), half_bins)
}

proof fn times_are_accurate(spectrogram: Spectrogram, half_samples: Int) {
  require 0 < half_samples < 2 * (spectrogram.signal_length - 1), spectrogram.has_ordinary_scale()

  claim is_about(
    2.0 * spectrogram.time_in_signal(half_samples) * spectrogram.plan.sample_rate,
    half_samples,
  )
}
