// Estimates a tone's frequency and amplitude from the three bins around its peak.
//
// A parabola through the bins gives a first estimate. That treats both sides alike, so it holds up
// when a glide widens the peak, but it has a bias that depends on the window. A table of what the
// parabola says for known tones takes the bias out.

import ./complex { Complex }

// Tones from 0 to half a bin above a bin's center, in order of both `offset` and `estimate`.
pub type Refiner { known: List<KnownTone> }

// `gain` is the magnitude of the middle bin for a tone of amplitude 1.
type KnownTone { offset: F64, estimate: F64, gain: F64 }

// `offset` is in bins from the middle one, and lies between -0.5 and 0.5.
pub data Refined { offset: F64, amplitude: F64 }

const steps = 48

// A bin counts as empty if it has less than this share of another's magnitude. That's far above a
// float's precision, since a faint tone's bins also carry the rounding of a large offset.
const empty_share = 1e-6

pub fn Refiner.new(weights: [F64]) -> Refiner {
  // The offsets crowd toward 0 and 0.5. There a neighboring bin can fall in one of the window's
  // nulls, which bends the estimate sharply.
  offsets = List.filled_by(steps + 1, step => {
    share = F64(step) / F64(steps)
    share * share * (1.5 - share)
  })

  if calibrate(weights, offsets) is some(known) { return Refiner { known } }

  // The table can't be read backward, so the parabola's estimate stands.
  gain = gain_at(weights, 0.0)
  Refiner { known: offsets.map(offset => KnownTone { offset, estimate: offset, gain }) }
}

// Takes the magnitudes of three bins, of which the middle one is the largest.
pub fn Refiner.refine(self, below: F64, middle: F64, above: F64) -> Refined {
  estimate = first_estimate(below, middle, above)
  at = @known[1..steps].partition_point(tone => tone.estimate <= estimate.abs())
  (left, right) = (@known[at], @known[at + 1])
  share = (estimate.abs() - left.estimate) / (right.estimate - left.estimate)
  Refined {
    offset: (left.offset + share * (right.offset - left.offset)).copysign(estimate),
    amplitude: middle / (left.gain + share * (right.gain - left.gain)),
  }
}

// A neighbor in one of the window's nulls holds only rounding, which a fourth root would magnify
// from 1e-12 to 0.001. So it's taken as 0.
fn first_estimate(below: F64, middle: F64, above: F64) -> F64 {
  if max(below, above) < empty_share * middle { return 0.0 }
  if below < empty_share * above { return parabola_top(0.0, middle, above) }
  if above < empty_share * below { return parabola_top(below, middle, 0.0) }
  parabola_top(below, middle, above)
}

// Returns none for a custom window that doesn't give a tone one clear peak.
fn calibrate(weights: [F64], offsets: [F64]) -> List<KnownTone>? {
  var known = List<KnownTone>()
  for offset in offsets {
    gain = gain_at(weights, offset)
    (below, above) = (gain_at(weights, 1.0 + offset), gain_at(weights, 1.0 - offset))
    if gain <= below or gain < above { return none }

    estimate = parabola_top(below, gain, above)
    if known.last() is some(previous) and estimate <= previous.estimate { return none }
    known.push(KnownTone { offset, estimate, gain })
  }

  known
}

// The magnitude that a tone of amplitude 1 gives a bin that's `distance` bins from it.
fn gain_at(weights: [F64], distance: F64) -> F64 {
  rotation = Complex.from_turns(distance / F64(weights.size))
  var sum = Complex {}
  for weight in weights { sum = sum * rotation + Complex { re: weight } }
  sum.magnitude() / 2.0
}

// Fourth roots make a peak about as round as the usual logarithms do, and can take a muted bin's 0.
fn parabola_top(below: F64, middle: F64, above: F64) -> F64 {
  rise = middle.sqrt().sqrt() - below.sqrt().sqrt()
  fall = middle.sqrt().sqrt() - above.sqrt().sqrt()
  if rise == fall { 0.0 } else { 0.5 * (rise - fall) / (rise + fall) }
}
