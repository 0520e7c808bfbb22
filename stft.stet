// An invertible short-time Fourier transform, with masks and tracks of spectral peaks.
//
// Sizes and hops are in samples, times in seconds from the first sample, and frequencies in hertz.

pub module

import math
import ./src/framing { Framing }
import ./src/window as windows { first_lost_offset, keeps_offset, weights_of }

pub type Window = windows.Window

pub type PlanError =
  | bad_sample_rate
  | bad_size
  | bad_hop
  | wrong_weight_count
  | bad_weight(Int)
  | not_a_taper
  | unrecoverable(Int)

PlanError is Shown {
  fn text(self) -> Text {
    match self {
      :bad_sample_rate => "the sample rate must be finite and above 0"
      :bad_size => "the frame size must be at least 1"
      :bad_hop => "the hop must be at least 1"
      :wrong_weight_count => "a custom window needs one weight for each sample of a frame"
      :bad_weight(at) => "the window's weight {at} isn't finite"
      :not_a_taper => "the window's weights must add up to more than 0"
      :unrecoverable(at) =>
        "sample {at} from the start of each frame would be lost, so use a shorter hop"
    }
  }
}

// A window and a hop that lose no sample. One plan serves any number of signals.
pub type Plan { pub readonly sample_rate: F64, framing: Framing, weights: List<F64> }
  claim @weights.size == @framing.size
  claim every offset in 0..@framing.hop { keeps_offset(@weights, @framing.hop, offset) }

// Plans frames of `size` samples that start `hop` samples apart. A larger size tells closer
// frequencies apart, and blurs time more. A quarter of the size is a good hop.
pub fn Plan.new(sample_rate: F64, size: Int, hop: Int, window: Window = :hann) -> Plan
    fails PlanError {
  if not (sample_rate.is_finite() and sample_rate > 0.0) { fail :bad_sample_rate }
  if size < 1 { fail :bad_size }
  if hop < 1 { fail :bad_hop }
  if hop > size { fail :unrecoverable(size) }
  if window is :custom(given) {
    if given.size != size { fail :wrong_weight_count }
    if given.find_where(weight => not weight.is_finite()) is some(at) { fail :bad_weight(at) }
  }

  weights = weights_of(window, size)
  if first_lost_offset(weights, hop) is some(offset) { fail :unrecoverable(offset) }

  // A tone's strength is measured against this sum.
  if math.sum(weights) < windows.min_weight { fail :not_a_taper }

  Plan { sample_rate, framing: Framing { size, hop }, weights }
}
