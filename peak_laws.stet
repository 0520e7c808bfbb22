// What edits may do to peaks. This part is only here for its proofs.

part of stft

// No edit moves a peak or makes it stronger, and edits to other cells leave it just as it was.
//
// `analyze` claims that its result is unedited, and `mute` and `apply_mask` that they keep the
// shape. So this covers any number of them, in any order.
pub proof fn edits_keep_peaks(original: Spectrogram, edited: Spectrogram, frame: Int, least: F64) {
  require original.is_unedited(), edited.has_shape_of(original)
  require 0 <= frame < original.frames.size, least >= 0.0, original.plan.measures_tones

  claim every before in original.find_peaks(frame, least) {
    every after in edited.find_peaks(frame, least) {
      if after.bin == before.bin and original.was_top(frame, before.bin) {
        is_spared = identical(edited.frames[frame][before.bin], original.frames[frame][before.bin])
        identical(after.frequency, before.frequency)
          and after.amplitude <= before.amplitude
          and (if is_spared { identical(after, before) })
      }
    }
  } by {
    edits_only_fade(original, edited, frame, before.bin)
  }
}

// No edit adds a peak: each one that's found after edits was found without them.
pub proof fn edits_add_no_peak(original: Spectrogram, edited: Spectrogram, frame: Int, least: F64) {
  require original.is_unedited(), edited.has_shape_of(original)
  require 0 <= frame < original.frames.size, not least.is_nan(), original.plan.measures_tones

  claim every after in edited.find_peaks(frame, least) {
    any before in original.find_peaks(frame, least) { before.bin == after.bin }
  }
}

// The bin stood above its neighbors before any edit.
pub spec fn Spectrogram.was_top(self, frame: Int, bin: Int) -> Bool {
  0 <= frame < @frames.size and @baselines[frame].is_top.get(bin) == true
}

proof fn edits_only_fade(original: Spectrogram, edited: Spectrogram, frame: Int, bin: Int) {
  require original.is_unedited(), edited.has_shape_of(original)
  require 0 <= frame < original.frames.size, 0 < bin < original.frames[frame].size - 1

  claim if original.was_top(frame, bin)
      and original.peak_at(frame, bin) returns before
      and edited.peak_at(frame, bin) returns after {
    not (before.amplitude >= 0.0 and after.amplitude > before.amplitude)
  }
}
