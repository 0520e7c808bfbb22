// Laws that span several calls. This file is only here for its proofs.

import ./src/framing { Framing }
import ./src/real_fft { RealFft }
import ./src/window { all_have_weight, has_weight, promised_weight, weights_of }
import ./stft { Complex, Plan, Region, Spectrogram, Window }

pub fn round_trip(plan: Plan, signal: [F64]) -> List<F64> {
  claim if succeeds { result.size == signal.size }

  plan.analyze(signal).rebuild()
}

// Where edits are allowed, no cell outlives a mute if its own time and frequency are in the region.
pub fn muted(spectrogram: Spectrogram, region: Region, frame: Int, bin: Int) -> Complex {
  proved require spectrogram.has_cell(frame, bin) and spectrogram.has_ordinary_scale()

  spec cell = spectrogram.cell(frame, bin)
  claim if spectrogram.suits_edits() and region.has(cell.time, cell.frequency) {
    succeeds and result == Complex {}
  }

  proof stft.extent_holds_its_cell(spectrogram, frame, bin)
  var edited = spectrogram
  edited.mute(region)
  edited.frames[frame][bin]
}

// The claims on `apply_mask` only cover the closures in this package. Any mask that goes by its
// cell alone amounts to a table of gains, so this passes it every such table.
pub fn masked(spectrogram: Spectrogram, gains: [List<F64>]) -> Spectrogram {
  proved require gains.size == spectrogram.frames.size
  proved require every frame, bins in spectrogram.frames { gains[frame].size == bins.size }

  claim succeeds
    == (spectrogram.suits_edits() and every row in gains {
      every gain in row { 0.0 <= gain <= 1.0 }
    })

  claim if succeeds {
    every frame, bins in spectrogram.frames {
      every bin, value in bins {
        identical(result.frames[frame][bin], value * gains[frame][bin])
      }
    }
  }

  var edited = spectrogram
  edited.apply_mask(cell => gains[cell.frame][cell.bin])
  edited
}

// Whatever size, hop and window are accepted, any sample of any signal goes into one of the frames
// that `analyze` returns, at a place where that window's weight is at least 0.00001.
pub fn no_sample_is_lost(
  sample_rate: F64,
  size: Int,
  hop: Int,
  window: Window,
  signal: [F64],
  sample: Size,
) -> Spectrogram {
  require sample < signal.size

  claim if succeeds {
    any frame, bins in result.frames {
      at = sample - Framing { size, hop }.start(frame)
      weights_of(window, size).get(at) is some(weight)
        and weight.abs() >= promised_weight
        and has_input(RealFft(size), bins, at, signal[sample] * weight)
    }
  }

  plan = Plan(sample_rate, size, hop, window)
  spectrogram = plan.analyze(signal)
  proof every_sample_has_weight(
    Framing { size, hop },
    weights_of(window, size),
    signal.size,
    sample,
  )
  prove every frame, bins in spectrogram.frames {
    every at, value in plan.input_of(signal, frame) { has_input(RealFft(size), bins, at, value) }
  }

  spectrogram
}

// The bins are the transform of samples that have this value at this position.
spec fn has_input(fft: RealFft, bins: [Complex], at: Int, value: F64) -> Bool {
  any samples: List<F64> {
    fft.transforms(samples, bins) and 0 <= at < samples.size and identical(samples[at], value)
  }
}

// What a Plan claims of its window is enough for every sample of every signal, even at its ends.
pub proof fn every_sample_has_weight(framing: Framing, weights: [F64], length: Size, sample: Size) {
  require weights.size == framing.size, sample < length
  require all_have_weight(weights, framing.hop, promised_weight)

  claim any frame in 0..framing.frame_count(length) {
    weights.get(sample - framing.start(frame)) is some(weight) and weight.abs() >= promised_weight
  }

  spec distance = sample + framing.leading_frames() * framing.hop + framing.size / 2
  prove has_weight(weights, framing.hop, distance % framing.hop, promised_weight)
  prove every at in 0..weights.size {
    if at % framing.hop == distance % framing.hop and weights[at].abs() >= promised_weight {
      any frame in 0..framing.frame_count(length) { sample - framing.start(frame) == at }
    }
  } by {
    spec frame = distance / framing.hop - at / framing.hop
    prove sample - framing.start(frame) == at
  }
}
