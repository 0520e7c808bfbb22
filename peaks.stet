// The tones that stand out in one frame.

part of stft

// A tone in one frame. `bin` is where it's strongest, and `frequency` is refined to lie between
// bins. `amplitude` is in the signal's units, so a sine that swings from -3 to 3 has amplitude 3.
pub data Peak {
  frame: Int,
  bin: Int,
  time: F64,
  frequency: F64,
  amplitude: F64,
  is_blended: Bool = false,  // A followed track took it while crossing, so two tones may share it.
}

// The plan's custom window can't be calibrated, so any peaks would be false. It still rebuilds.
pub data UnfitWindow {}

UnfitWindow is Shown {
  fn text(self) -> Text {
    "the custom window can't be calibrated to measure a tone, so use another for peaks or tracks"
  }
}

// Returns whether each bin stands above its neighbors. That's judged once, before any edit, since
// the first bin that a mute spares on a tone's flank looks just like a tone.
fn find_tops(bins: [Complex]) -> List<Bool> {
  claim are_tops_of(result, bins)

  magnitudes = bins.map(value => value.magnitude())
  rounding = rounding_share * magnitudes[0]
  List.filled_by(bins.size, bin => {
    0 < bin < bins.size - 1
      and is_stronger(magnitudes[bin], magnitudes[bin - 1], rounding)
      and not is_stronger(magnitudes[bin + 1], magnitudes[bin], rounding)
  })
}

spec fn are_tops_of(tops: [Bool], bins: [Complex]) -> Bool {
  tops.size == bins.size and every bin, is_top in tops {
    rounding = rounding_share * bins[0].magnitude()
    is_top
      == (0 < bin < bins.size - 1
        and is_stronger(bins[bin].magnitude(), bins[bin - 1].magnitude(), rounding)
        and not is_stronger(bins[bin + 1].magnitude(), bins[bin].magnitude(), rounding))
  }
}

// The transform spreads up to about 1e-15 of bin 0 over the other bins. This leaves a margin.
const rounding_share = 1e-14

// Bins this close are a tie. It's wide enough that only a huge offset's rounding is wider, so
// the same bins tie with an offset as without.
const tie_share = 1e-7

// `rounding` is the most that an offset's rounding adds to a bin. Without it, a constant would have
// peaks in its empty bins.
fn is_stronger(magnitude: F64, other: F64, rounding: F64) -> Bool {
  magnitude - other > max(tie_share * magnitude, rounding)
}

// Returns a frame's peaks of at least `min_amplitude`, from low to high. A peak is a bin that was
// stronger than the one below and no weaker than the one above before any edit, and isn't muted.
// Bins that differ only by rounding count as equal.
//
// Edits neither add a peak nor move one, and only its own cell's gains weaken it.
pub fn Spectrogram.peaks(self, frame: Int, min_amplitude: F64) -> List<Peak> fails UnfitWindow {
  require 0 <= frame < @frames.size, not min_amplitude.is_nan()

  claim succeeds == @plan.measures_tones
  claim if succeeds { identical(result, @find_peaks(frame, min_amplitude)) }

  if not @plan.measures_tones { fail UnfitWindow {} }
  @find_peaks(frame, min_amplitude)
}

fn Spectrogram.find_peaks(self, frame: Int, min_amplitude: F64) -> List<Peak> {
  require 0 <= frame < @frames.size, not min_amplitude.is_nan()
  proved require @plan.measures_tones

  claim every peak in result { peak.frame == frame and peak.amplitude >= min_amplitude }
  claim every peak in result { identical(peak.time, @time(frame)) }
  claim every bin: Int { result.count(peak => peak.bin == bin) <= 1 }
  claim every peak in result {
    @stands_out(frame, peak.bin)
      and @peak_at(frame, peak.bin) returns _
      and identical(peak, @peak_at(frame, peak.bin))
  }

  claim every bin in 0..@frames[frame].size {
    if @stands_out(frame, bin) and @peak_at(frame, bin).amplitude >= min_amplitude {
      any peak in result { peak.bin == bin }
    }
  }

  // A peak is measured from the unedited bins, and then faded as its own cell has been.
  is_top = @tops[frame]
  bins = @frames[frame]
  unedited = @unedited_bins(frame)
  var peaks = List<Peak>()
  for bin in 1..bins.size - 1 {
    invariant every other: Int {
      peaks.count(peak => peak.bin == other) <= if other < bin { 1 } else { 0 }
    }

    invariant every other in 0..bin {
      if @stands_out(frame, other) and @peak_at(frame, other).amplitude >= min_amplitude {
        any peak in peaks { peak.bin == other }
      }
    }

    if not is_top[bin] or bins[bin] == Complex {} { continue }

    around = [unedited[bin - 1], unedited[bin], unedited[bin + 1]]
    (below, middle, above) = (around[0].magnitude(), around[1].magnitude(), around[2].magnitude())

    // A tie may have left a neighbor the stronger.
    refined = @plan.refiner.refine(around, [min(below, middle), middle, min(above, middle)])

    // This only saves time, on the many peaks of noise.
    if refined.amplitude < min_amplitude { continue }

    amplitude = faded(refined.amplitude, from: middle, to: bins[bin].magnitude())
    if not (amplitude >= min_amplitude) { continue }

    frequency = (F64(bin) + refined.offset) * @plan.bin_width()
    peaks.push(Peak { frame, bin, time: @time(frame), frequency, amplitude })
  }

  peaks
}

// Scales an amplitude as edits scaled its cell's magnitude.
fn faded(amplitude: F64, from: F64, to: F64) -> F64 {
  // `to / from` could underflow, and rounding mustn't make the amplitude larger.
  if to == from { amplitude } else { min(amplitude / from * to, amplitude) }
}

spec fn Spectrogram.stands_out(self, frame: Int, bin: Int) -> Bool {
  require 0 <= frame < @frames.size

  0 < bin < @frames[frame].size - 1
    and @tops[frame].get(bin) == true
    and @frames[frame][bin] != Complex {}
}

// What the refiner makes of a bin and its two neighbors. Only claims call this, and it's kept
// apart from `find_peaks` so that one slip can't change both.
fn Spectrogram.peak_at(self, frame: Int, bin: Int) -> Peak {
  require 0 <= frame < @frames.size, 0 < bin < @frames[frame].size - 1

  bins = @unedited_bins(frame)
  (below, middle, above) =
    (bins[bin - 1].magnitude(), bins[bin].magnitude(), bins[bin + 1].magnitude())
  around = [bins[bin - 1], bins[bin], bins[bin + 1]]
  Refined { offset, amplitude } =
    @plan.refiner.refine(around, [min(below, middle), middle, min(above, middle)])
  Peak {
    frame,
    bin,
    time: @time(frame),
    frequency: (F64(bin) + offset) * @plan.bin_width(),
    amplitude: faded(amplitude, from: middle, to: @frames[frame][bin].magnitude()),
  }
}
