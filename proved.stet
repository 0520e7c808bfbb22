// Laws that span several calls. This file is only here for its proofs.

import ./src/framing { Framing }
import ./src/window { keeps_offset }
import ./stft { Plan }

pub fn round_trip(plan: Plan, signal: [F64]) -> List<F64> {
  claim if succeeds { result.size == signal.size }

  plan.analyze(signal).rebuild()
}

// What a Plan claims of its window is enough for every sample of every signal, even at its ends.
pub proof fn no_sample_is_lost(framing: Framing, weights: [F64], length: Size, sample: Size) {
  require weights.size == framing.size, sample < length
  require every offset in 0..framing.hop { keeps_offset(weights, framing.hop, offset) }

  claim any frame in 0..framing.frame_count(length) {
    weights.get(sample - framing.start(frame)) is some(weight) and weight.abs() >= 1e-5
  }

  spec distance = sample + framing.leading_frames() * framing.hop + framing.size / 2
  prove keeps_offset(weights, framing.hop, distance % framing.hop)
  prove every at in 0..weights.size {
    if at % framing.hop == distance % framing.hop and weights[at].abs() >= 1e-5 {
      any frame in 0..framing.frame_count(length) { sample - framing.start(frame) == at }
    }
  } by {
    spec frame = distance / framing.hop - at / framing.hop
    prove sample - framing.start(frame) == at
    prove frame < framing.frame_count(length)
  }
}
