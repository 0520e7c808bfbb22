// What edits may do to peaks. This part is only here for its proofs.

part of stft

// No edit moves a peak or makes it stronger, and edits to other cells leave it just as it was.
//
// `analyze` claims that its result is unedited, and `mute` and `apply_mask` that they keep the
// analysis and the zeros. So these laws cover any number of them, in any order.
pub proof fn edits_keep_peaks(original: Spectrogram, edited: Spectrogram, frame: Int, least: F64) {
  require original.is_unedited(), edited.has_same_analysis_as(original)
  require 0 <= frame < original.frames.size, least >= 0.0, original.plan.measures_tones

  claim every before in original.find_peaks(frame, least) {
    every after in edited.find_peaks(frame, least) {
      if after.bin == before.bin {
        is_spared = identical(edited.frames[frame][before.bin], original.frames[frame][before.bin])
        identical(after.frequency, before.frequency)
          and after.amplitude <= before.amplitude
          and (if is_spared { identical(after, before) })
      }
    }
  } by {
    edits_only_fade(original, edited, frame, before.bin)
  }
}

// No edit adds a peak: each one that's found after edits was found without them.
pub proof fn edits_add_no_peak(original: Spectrogram, edited: Spectrogram, frame: Int, least: F64) {
  require original.is_unedited(),
    edited.has_same_analysis_as(original),
    edited.keeps_zeros_of(original)
  require 0 <= frame < original.frames.size, not least.is_nan(), original.plan.measures_tones

  claim if original.find_peaks(frame, least) returns peaks {
    every after in edited.find_peaks(frame, least) {
      any before in peaks { before.bin == after.bin }
    }
  }

  prove every after in edited.find_peaks(frame, least) {
    original.stands_out(frame, after.bin) and original.peak_at(frame, after.bin).amplitude >= least
  } by {
    was_as_strong(original, edited, frame, after.bin, least)
  }
}

proof fn edits_only_fade(original: Spectrogram, edited: Spectrogram, frame: Int, bin: Int) {
  require original.is_unedited(), edited.has_same_analysis_as(original)
  require 0 <= frame < original.frames.size, 0 < bin < original.frames[frame].size - 1

  claim if original.peak_at(frame, bin) returns before
      and edited.peak_at(frame, bin) returns after {
    not (before.amplitude >= 0.0 and after.amplitude > before.amplitude)
  }
}

proof fn was_as_strong(
  original: Spectrogram,
  edited: Spectrogram,
  frame: Int,
  bin: Int,
  least: F64,
) {
  require original.is_unedited(), edited.has_same_analysis_as(original)
  require 0 <= frame < original.frames.size, 0 < bin < original.frames[frame].size - 1

  claim if edited.peak_at(frame, bin) returns after and after.amplitude >= least {
    original.peak_at(frame, bin).amplitude >= least
  }
}
