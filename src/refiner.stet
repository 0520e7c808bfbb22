// Estimates a tone's frequency and amplitude from the three bins around its peak.
//
// A parabola through the bins gives a first estimate. That treats both sides alike, so it holds up
// when a glide widens the peak, but it has a bias that depends on the window. A table of what the
// parabola says for known tones takes the bias out.

import ./complex { Complex }
import ./real_fft { RealFft }

// Tones from 0 to half a bin above a bin's center, in order of both `offset` and `estimate`.
pub type Refiner { pub readonly is_calibrated: Bool, fit: Fit, known: List<KnownTone> }

// What the parabola goes through. Magnitudes follow a glide best. But under a window with little
// taper, a neighboring bin passes through 0 as a tone moves, and only its phase shows which side of
// that it's on.
type Fit = magnitudes | coefficients

// What a parabola says of a peak's offset and strength, before the table corrects it.
type Top { estimate: F64, height: F64 }

// `gain` is the height for a tone of amplitude 1.
type KnownTone { offset: F64, estimate: F64, gain: F64 }

// `offset` is in bins from the middle one, and lies between -0.5 and 0.5.
pub data Refined { offset: F64, amplitude: F64 }

const steps = 48

// A bin counts as empty if it has less than this share of another's magnitude. That's far above a
// float's precision, since a faint tone's bins also carry the rounding of a large offset.
const empty_share = 1e-6

pub fn Refiner.new(weights: [F64]) -> Refiner {
  // The offsets crowd toward 0 and 0.5. There a neighboring bin can fall in one of the window's
  // nulls, which bends the estimate sharply.
  offsets = List.filled_by(steps + 1, step => {
    share = F64(step) / F64(steps)
    share * share * (1.5 - share)
  })

  responses = offsets.map(offset => response(weights, offset))
  if has_null_beside_peak(responses)
      and calibrate(:coefficients, offsets, responses) is some(refiner) {
    return refiner
  }

  if calibrate(:magnitudes, offsets, responses) is some(refiner) { return refiner }

  // The table can't be read backward, so the parabola's estimate stands.
  gain = responses[0][1].magnitude()
  known = offsets.map(offset => KnownTone { offset, estimate: offset, gain })
  Refiner { is_calibrated: false, fit: :magnitudes, known }
}

// Takes three bins and their magnitudes, of which the middle one is the largest.
pub inline fn Refiner.refine(self, bins: [Complex; 3], magnitudes: [F64; 3]) -> Refined {
  top = @fit.top(bins, magnitudes)
  estimate = top.estimate.abs()
  at = @known[1..steps].partition_point(tone => tone.estimate <= estimate)
  (left, right) = (@known[at], @known[at + 1])

  // Bins that aren't a lone tone's can give an estimate beyond the table's last.
  share = (min(estimate, right.estimate) - left.estimate) / (right.estimate - left.estimate)
  Refined {
    offset: (left.offset + share * (right.offset - left.offset)).copysign(top.estimate),
    amplitude: top.height / (left.gain + share * (right.gain - left.gain)),
  }
}

inline fn Fit.top(self, bins: [Complex; 3], magnitudes: [F64; 3]) -> Top {
  match self {
    :magnitudes => Top {
      estimate: first_estimate(magnitudes[0], magnitudes[1], magnitudes[2]),
      height: magnitudes[1],
    }
    :coefficients => top_of_coefficients(bins[0], bins[1], bins[2])
  }
}

// A neighbor in one of the window's nulls holds only rounding, which a fourth root would magnify
// from 1e-12 to 0.001. So it's taken as 0.
fn first_estimate(below: F64, middle: F64, above: F64) -> F64 {
  if max(below, above) < empty_share * middle { return 0.0 }
  if below < empty_share * above { return parabola_top(0.0, middle, above) }
  if above < empty_share * below { return parabola_top(below, middle, 0.0) }
  parabola_top(below, middle, above)
}

// This is Jacobsen's estimate, the real part of (below - above) / bend. What leaks from other tones
// is much the same in all three bins, so it cancels. The bend also misses a sound at the edge of
// the frame, so the height is never less than the middle bin's.
fn top_of_coefficients(below: Complex, middle: Complex, above: Complex) -> Top {
  bend = middle * 2.0 - below - above
  scale = bend.magnitude()
  height = max(scale / 2.0, middle.magnitude())
  if scale == 0.0 { return Top { estimate: 0.0, height } }

  // Dividing twice avoids the square of a huge or tiny scale.
  Top { estimate: ((below - above) * (bend / scale).conjugate()).re / scale, height }
}

// Without one, the bin below a peak only gets weaker as the tone moves up and away from it.
fn has_null_beside_peak(responses: [[Complex; 3]]) -> Bool {
  not responses.map(bins => -bins[0].magnitude()).is_sorted()
}

// Returns none if a tone has no one clear peak, or if two tones would get the same estimate.
fn calibrate(fit: Fit, offsets: [F64], responses: [[Complex; 3]]) -> Refiner? {
  var known = List<KnownTone>()
  for at, bins in responses {
    (below, middle, above) = (bins[0].magnitude(), bins[1].magnitude(), bins[2].magnitude())
    if middle <= below or middle < above { return none }

    Top { estimate, height } = fit.top(bins, [below, middle, above])
    if known.last() is some(previous) and estimate <= previous.estimate { return none }
    known.push(KnownTone { offset: offsets[at], estimate, gain: height })
  }

  Refiner { is_calibrated: true, fit, known }
}

// A tone that's on a bin, or halfway between two, is weaker in every farther bin. Calibrating only
// looks at three bins, so it would miss a copy of the tone beyond them.
pub fn has_one_peak(weights: [F64]) -> Bool {
  // Padding gives the window's response at every half bin.
  fft = RealFft(2 * weights.size)
  bins = fft.bins_of(weights + List.filled(weights.size, 0.0), fft.scratch())
  gains = bins.map(value => value.magnitude())

  // The margin keeps rounding from deciding a tie.
  every half_bins in 2..gains.size { gains[half_bins] < (1.0 - 1e-9) * gains[half_bins % 2] }
}

// What a tone of amplitude 1 gives three bins in a row, if it's `offset` bins above the middle one.
fn response(weights: [F64], offset: F64) -> [Complex; 3] {
  [gain_at(weights, offset + 1.0), gain_at(weights, offset), gain_at(weights, offset - 1.0)]
}

// What a tone of amplitude 1 gives the bin that's `distance` bins below it.
fn gain_at(weights: [F64], distance: F64) -> Complex {
  rotation = Complex.from_turns(distance / F64(weights.size))
  var sum = Complex {}
  for weight in reverse weights { sum = sum * rotation + Complex { re: weight } }
  sum / 2.0
}

// Fourth roots make a peak about as round as the usual logarithms do, and can take the 0 of a bin
// that's in one of the window's nulls.
fn parabola_top(below: F64, middle: F64, above: F64) -> F64 {
  rise = middle.sqrt().sqrt() - below.sqrt().sqrt()
  fall = middle.sqrt().sqrt() - above.sqrt().sqrt()
  if rise == fall { 0.0 } else { 0.5 * (rise - fall) / (rise + fall) }
}
