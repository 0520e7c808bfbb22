// The tones that stand out in one frame.

part of stft

// A tone in one frame. `bin` is where it's strongest, and `frequency` is refined to lie between
// bins. `amplitude` is in the signal's units, so a sine that swings from -3 to 3 has amplitude 3.
pub data Peak {
  frame: Int,
  bin: Int,
  time: F64,
  frequency: F64,
  amplitude: F64,
  is_blended: Bool = false,  // A followed track took it while crossing, so two tones may share it.
}

// The plan's custom window can't be calibrated, so any peaks would be false. It still rebuilds.
pub data UnfitWindow {}

UnfitWindow is Shown {
  fn text(self) -> Text {
    "the custom window can't be calibrated to measure a tone, so use another for peaks or tracks"
  }
}

// Where a frame's tones lie. It's measured before any edit, since the first bin that a mute spares
// on a tone's flank looks just like a tone.
data Baseline {
  rounding: F64,       // The most that an offset's rounding adds to any bin.
  is_top: List<Bool>,  // Whether each bin stands above its neighbors.
}

fn Baseline.new(bins: [Complex]) -> Baseline {
  claim result.marks_tops_of(bins)

  var baseline = Baseline { rounding: rounding_share * bins[0].magnitude(), is_top: [] }
  magnitudes = bins.map(value => value.magnitude())
  baseline.is_top = List.filled_by(bins.size, bin => {
    0 < bin < bins.size - 1
      and baseline.is_crest(magnitudes[bin - 1], magnitudes[bin], magnitudes[bin + 1])
  })

  baseline
}

spec fn Baseline.marks_tops_of(self, bins: [Complex]) -> Bool {
  @is_top.size == bins.size and every bin, is_top in @is_top {
    is_top
      == (0 < bin < bins.size - 1
        and @is_stronger(bins[bin].magnitude(), bins[bin - 1].magnitude())
        and not @is_stronger(bins[bin + 1].magnitude(), bins[bin].magnitude()))
  }
}

// The transform spreads up to about 1e-15 of bin 0 over the other bins. This leaves a margin.
const rounding_share = 1e-14

// Bins this close are a tie. It's wide enough that only a huge offset's rounding is wider, so
// the same bins tie with an offset as without.
const tie_share = 1e-7

fn Baseline.is_stronger(self, magnitude: F64, other: F64) -> Bool {
  magnitude - other > max(tie_share * magnitude, @rounding)
}

fn Baseline.is_crest(self, below: F64, middle: F64, above: F64) -> Bool {
  @is_stronger(middle, below) and not @is_stronger(above, middle)
}

// Returns a frame's peaks of at least `min_amplitude`, from low to high. A peak is a bin that was
// stronger than the one below and no weaker than the one above before any edit, and isn't muted.
// Bins that differ only by rounding count as equal.
//
// Edits neither add a peak nor move one, and only its own cell's gains weaken it.
pub fn Spectrogram.peaks(self, frame: Int, min_amplitude: F64) -> List<Peak> fails UnfitWindow {
  require 0 <= frame < @frames.size, not min_amplitude.is_nan()

  claim succeeds == @plan.measures_tones
  claim if succeeds { identical(result, @find_peaks(frame, min_amplitude)) }

  if not @plan.measures_tones { fail UnfitWindow {} }
  @find_peaks(frame, min_amplitude)
}

fn Spectrogram.find_peaks(self, frame: Int, min_amplitude: F64) -> List<Peak> {
  require 0 <= frame < @frames.size, not min_amplitude.is_nan()
  proved require @plan.measures_tones

  claim every peak in result { peak.frame == frame and peak.amplitude >= min_amplitude }
  claim every peak in result { identical(peak.time, @time(frame)) }
  claim every bin: Int { result.count(peak => peak.bin == bin) <= 1 }
  claim every peak in result {
    @stands_out(frame, peak.bin)
      and @peak_at(frame, peak.bin) returns _
      and identical(peak, @peak_at(frame, peak.bin))
  }

  claim every bin in 0..@frames[frame].size {
    if @stands_out(frame, bin) and @peak_at(frame, bin).amplitude >= min_amplitude {
      any peak in result { peak.bin == bin }
    }
  }

  baseline = @baselines[frame]
  bins = @frames[frame]
  unedited = @unedited_bins(frame)
  var peaks = List<Peak>()
  for bin in 1..bins.size - 1 {
    invariant every other: Int {
      peaks.count(peak => peak.bin == other) <= if other < bin { 1 } else { 0 }
    }

    invariant every other in 0..bin {
      if @stands_out(frame, other) and @peak_at(frame, other).amplitude >= min_amplitude {
        any peak in peaks { peak.bin == other }
      }
    }

    if not baseline.is_top[bin] or bins[bin] == Complex {} { continue }
    if @measure(frame, bin, unedited, min_amplitude) is some(peak) { peaks.push(peak) }
  }

  peaks
}

// Measures a peak from the unedited bins, and fades it as its own cell has been. It's none if it's
// too weak.
inline fn Spectrogram.measure(self, frame: Int, bin: Int, source: [Complex], least: F64) -> Peak? {
  proved require 0 <= frame < @frames.size and 0 < bin < @frames[frame].size - 1
  proved require identical(source, @unedited_bins(frame))

  spec peak = @peak_at(frame, bin)
  claim if result is not none { @peak_at(frame, bin) returns _ }
  claim if peak.amplitude >= least { identical(result, some(peak)) } else { result is none }

  around = [source[bin - 1], source[bin], source[bin + 1]]
  (below, middle, above) = (around[0].magnitude(), around[1].magnitude(), around[2].magnitude())

  // A tie may have left a neighbor the stronger.
  refined = @plan.refiner.refine(around, [min(below, middle), middle, min(above, middle)])
  if refined.amplitude < least { return none }  // This only saves time, on the many peaks of noise.

  amplitude = faded(refined.amplitude, from: middle, to: @frames[frame][bin].magnitude())
  if not (amplitude >= least) { return none }

  frequency = (F64(bin) + refined.offset) * @plan.bin_width()
  Peak { frame, bin, time: @time(frame), frequency, amplitude }
}

// Scales an amplitude as edits scaled its cell's magnitude.
fn faded(amplitude: F64, from: F64, to: F64) -> F64 {
  // `to / from` could underflow, and rounding mustn't make the amplitude larger.
  if to == from { amplitude } else { min(amplitude / from * to, amplitude) }
}

spec fn Spectrogram.stands_out(self, frame: Int, bin: Int) -> Bool {
  require 0 <= frame < @frames.size

  0 < bin < @frames[frame].size - 1
    and @baselines[frame].is_top.get(bin) == true
    and @frames[frame][bin] != Complex {}
}

// What the refiner makes of a bin and its two neighbors. Only claims call this.
fn Spectrogram.peak_at(self, frame: Int, bin: Int) -> Peak {
  require 0 <= frame < @frames.size, 0 < bin < @frames[frame].size - 1

  bins = @unedited_bins(frame)
  (below, middle, above) =
    (bins[bin - 1].magnitude(), bins[bin].magnitude(), bins[bin + 1].magnitude())
  around = [bins[bin - 1], bins[bin], bins[bin + 1]]
  Refined { offset, amplitude } =
    @plan.refiner.refine(around, [min(below, middle), middle, min(above, middle)])
  Peak {
    frame,
    bin,
    time: @time(frame),
    frequency: (F64(bin) + offset) * @plan.bin_width(),
    amplitude: faded(amplitude, from: middle, to: @frames[frame][bin].magnitude()),
  }
}
