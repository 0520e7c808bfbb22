// Looks for a tone in the first bin that a constant doesn't reach. An offset in the bin below can
// keep such a tone from being a peak.

import ./complex { Complex }
import ./refiner { gain_at }
import ./window { Window, last_constant_bin }

pub type LowBin = Int where 1 <= it < 5

pub type AboveOffset {
  pub readonly bin: LowBin,
  offset_share: F64,  // What a constant puts in the bin below, as a share of bin 0.
  least_share: F64,   // The least that a tone in this bin puts in the next, as a share of this one.
}

pub fn AboveOffset.new(window: Window, weights: [F64]) -> AboveOffset {
  last = last_constant_bin(window)
  AboveOffset {
    bin: last + 1,
    offset_share: gain_at(weights, F64(last)).re / gain_at(weights, 0.0).re,
    least_share: gain_at(weights, 1.5).magnitude() / gain_at(weights, 0.5).magnitude(),
  }
}

// The bin would top its neighbors without the offset, and isn't on a slower tone's steep flank.
pub fn AboveOffset.has_tone(self, bins: [Complex]) -> Bool {
  // Taking the offset away empties bin 0, so anything slow would pass for a tone in bin 1.
  if not (1 < @bin < bins.size - 1) { return false }

  below = (bins[@bin - 1] - bins[0] * @offset_share).magnitude()
  (middle, above) = (bins[@bin].magnitude(), bins[@bin + 1].magnitude())
  below < middle and @least_share * middle <= above <= middle
}
