// The tapers that frames are multiplied by, and the test of whether one suits a hop.

import math { tau }

// The named windows are periodic, as is usual for overlapping frames. They're listed from the
// narrowest peaks to the least leakage. Custom weights are scaled so that the largest is 1 or -1.
pub type Window =
  | rectangular
  | sine
  | hamming
  | hann
  | blackman
  | blackman_harris
  | custom(List<F64>)

// Rebuilding divides a sample's rounding errors by its weight. Below this weight, that would cost
// more than five of a float's sixteen digits, so the sample counts as lost.
pub const min_weight = 1e-5

// It divides an edit's changes by the weight too. Below this one, they'd grow more than tenfold.
pub const min_edit_weight = 0.1

// The same two limits, as README.md promises them. Only claims use these, and only code uses those
// above, so that a slip in either fails a proof.
pub const promised_weight = 1e-5
pub const promised_edit_weight = 0.1

pub fn weights_of(window: Window, size: Size) -> List<F64> {
  match window {
    :rectangular => List.filled(size, 1.0)
    :sine => List.filled_by(size, n => (tau * F64(n) / F64(2 * size)).sin())
    :hamming => cosine_sum([0.54, -0.46], size)
    :hann => cosine_sum([0.5, -0.5], size)
    :blackman => cosine_sum([0.42, -0.5, 0.08], size)
    :blackman_harris => cosine_sum([0.35875, -0.48829, 0.14128, -0.01168], size)
    :custom(weights) => scaled_to_one(weights)
  }
}

fn cosine_sum(terms: [F64], size: Size) -> List<F64> {
  List.filled_by(size, n => {
    var weight = 0.0
    for order, term in terms {
      weight += term * (tau * F64(order) * F64(n) / F64(size)).cos()
    }

    weight
  })
}

fn scaled_to_one(weights: [F64]) -> List<F64> {
  var largest = 0.0
  for weight in weights { largest = max(largest, weight.abs()) }
  if largest == 0.0 { weights } else { weights.map(weight => weight / largest) }
}

// A sample meets the window at positions that are a hop apart. This says that one of them has
// a weight of at least `least`, for the samples whose first position is `offset`.
pub spec fn has_weight(weights: [F64], hop: Int, offset: Int, least: F64) -> Bool {
  hop >= 1 and any at in 0..weights.size { at % hop == offset and weights[at].abs() >= least }
}

// Every sample has a weight of at least `least` in some frame.
pub spec fn all_have_weight(weights: [F64], hop: Int, least: F64) -> Bool {
  every offset in 0..hop { has_weight(weights, hop, offset, least) }
}

// Returns the first offset into a frame whose sample has a weight under `least` in every frame.
pub fn first_faint_offset(weights: [F64], hop: Size, least: F64) -> Int? {
  require hop >= 1

  claim (result is none) == all_have_weight(weights, hop, least)

  var is_weighted = List.filled(hop, false)
  for at, weight in weights {
    invariant every offset in 0..hop {
      is_weighted[offset] == has_weight(weights[..at], hop, offset, least)
    }

    if weight.abs() >= least { is_weighted[at % hop] = true }
  }

  is_weighted.find(false)
}

// The first and last positions in a frame whose samples aren't lost.
pub data Reach { first: Int, last: Int }

pub fn Reach.new(weights: [F64]) -> Reach {
  Reach {
    first: weights.find_where(weight => weight.abs() >= min_weight) else panic("a plan has weight"),
    last: weights.find_last_where(weight => weight.abs() >= min_weight)
      else panic("a plan has weight"),
  }
}

// Returns the weights that rebuilding multiplies each frame by before it adds them up. They undo
// the window exactly, and after an edit they give the signal whose transform is nearest, by least
// squares.
pub fn inverse_weights_of(weights: [F64], hop: Size) -> List<F64> {
  require hop >= 1

  var energy = List.filled(hop, 0.0)
  for at, weight in weights { energy[at % hop] += weight * weight }
  List.filled_by(weights.size, at => weights[at] / energy[at % hop])
}
