// The tones that stand out in one frame.

part of stft

// A tone in one frame. `bin` is where it's strongest, and `frequency` is refined to lie between
// bins. `amplitude` is in the signal's units, so a sine that swings from -3 to 3 has amplitude 3.
pub data Peak { frame: Int, bin: Int, time: F64, frequency: F64, amplitude: F64 }

// What a frame's constant offset does to its bins. It's measured before any edit, since muting bin
// 0 doesn't undo it.
data Baseline {
  rounding: F64,   // The most that its rounding adds to any bin.
  last_bin: Size,  // Bins fall from 0 Hz to here, so only an edit could make one of them a peak.
}

fn Baseline.new(bins: [Complex], last_constant_bin: Size) -> Baseline {
  var last_bin: Size = 0
  for bin in 1..min(last_constant_bin + 1, bins.size) {
    if bins[bin].magnitude() > bins[bin - 1].magnitude() { break }
    last_bin = bin
  }

  Baseline { rounding: rounding_share * bins[0].magnitude(), last_bin }
}

// The transform spreads up to about 1e-15 of bin 0 over the other bins. This leaves a margin.
const rounding_share = 1e-14

// Bins this close are a tie. It's wide enough that only a huge offset's rounding is wider, so
// the same bins tie with an offset as without.
const tie_share = 1e-7

fn Baseline.is_stronger(self, magnitude: F64, other: F64) -> Bool {
  magnitude - other > max(tie_share * magnitude, @rounding)
}

// Returns a frame's peaks of at least `min_amplitude`, from low to high. A peak is a bin that's
// stronger than the one below and no weaker than the one above, so the first and last bins never
// are. Bins that differ only by rounding count as equal, and an offset's own bins are skipped.
pub fn Spectrogram.peaks(self, frame: Int, min_amplitude: F64) -> List<Peak> {
  require 0 <= frame < @frames.size, not min_amplitude.is_nan()

  claim every peak in result { peak.frame == frame and peak.amplitude >= min_amplitude }
  claim every peak in result { identical(peak.time, @time(frame)) }
  claim every bin: Int { result.count(peak => peak.bin == bin) <= 1 }
  claim every peak in result {
    @stands_out(frame, peak.bin) and identical(peak, @peak_at(frame, peak.bin))
  }

  claim every bin in 0..@frames[frame].size {
    if @stands_out(frame, bin) and @peak_at(frame, bin).amplitude >= min_amplitude {
      any peak in result { peak.bin == bin }
    }
  }

  baseline = @baselines[frame]
  bins = @frames[frame]
  magnitudes = bins.map(value => value.magnitude())
  var peaks = List<Peak>()
  for bin in baseline.last_bin + 1..magnitudes.size - 1 {
    invariant every other: Int {
      peaks.count(peak => peak.bin == other) <= if other < bin { 1 } else { 0 }
    }

    invariant every other in 0..bin {
      if @stands_out(frame, other) and @peak_at(frame, other).amplitude >= min_amplitude {
        any peak in peaks { peak.bin == other }
      }
    }

    (below, middle, above) = (magnitudes[bin - 1], magnitudes[bin], magnitudes[bin + 1])
    if not baseline.is_stronger(middle, below) or baseline.is_stronger(above, middle) { continue }

    around = [bins[bin - 1], bins[bin], bins[bin + 1]]
    Refined { offset, amplitude } =
      @plan.refiner.refine(around, [below, middle, min(above, middle)])
    if amplitude >= min_amplitude {
      frequency = (F64(bin) + offset) * @plan.bin_width()
      peaks.push(Peak { frame, bin, time: @time(frame), frequency, amplitude })
    }
  }

  peaks
}

spec fn Spectrogram.stands_out(self, frame: Int, bin: Int) -> Bool {
  require 0 <= frame < @frames.size

  (baseline, bins) = (@baselines[frame], @frames[frame])
  baseline.last_bin < bin < bins.size - 1
    and baseline.is_stronger(bins[bin].magnitude(), bins[bin - 1].magnitude())
    and not baseline.is_stronger(bins[bin + 1].magnitude(), bins[bin].magnitude())
}

// What the refiner makes of a bin and its two neighbors. Only claims call this.
fn Spectrogram.peak_at(self, frame: Int, bin: Int) -> Peak {
  require 0 <= frame < @frames.size, 0 < bin < @frames[frame].size - 1

  bins = @frames[frame]
  (below, middle, above) =
    (bins[bin - 1].magnitude(), bins[bin].magnitude(), bins[bin + 1].magnitude())
  around = [bins[bin - 1], bins[bin], bins[bin + 1]]
  Refined { offset, amplitude } = @plan.refiner.refine(around, [below, middle, min(above, middle)])
  Peak {
    frame,
    bin,
    time: @time(frame),
    frequency: (F64(bin) + offset) * @plan.bin_width(),
    amplitude,
  }
}
