// The tones that stand out in one frame.

part of stft

// A tone in one frame. `bin` is where it's strongest, and `frequency` is refined to lie between
// bins. `amplitude` is in the signal's units, so a sine that swings from -3 to 3 has amplitude 3.
pub data Peak { frame: Int, bin: Int, time: F64, frequency: F64, amplitude: F64 }

// Returns a frame's peaks of at least `min_amplitude`, from low to high. A peak is a bin that's
// stronger than the one below and no weaker than the one above, so the first and last bins never
// are.
pub fn Spectrogram.peaks(self, frame: Int, min_amplitude: F64) -> List<Peak> {
  require 0 <= frame < @frames.size, not min_amplitude.is_nan()

  claim every peak in result { peak.frame == frame and peak.amplitude >= min_amplitude }
  claim every bin: Int { result.count(peak => peak.bin == bin) <= 1 }

  magnitudes = @frames[frame].map(value => value.magnitude())
  var peaks = List<Peak>()
  for bin in 1..magnitudes.size - 1 {
    invariant every other: Int {
      peaks.count(peak => peak.bin == other) <= if other < bin { 1 } else { 0 }
    }

    (below, middle, above) = (magnitudes[bin - 1], magnitudes[bin], magnitudes[bin + 1])
    if middle <= below or middle < above { continue }

    Refined { offset, amplitude } = @plan.refiner.refine(below, middle, above)
    if amplitude >= min_amplitude {
      frequency = (F64(bin) + offset) * @plan.bin_width()
      peaks.push(Peak { frame, bin, time: @time(frame), frequency, amplitude })
    }
  }

  peaks
}
