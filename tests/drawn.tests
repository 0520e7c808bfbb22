// The sounds and edits that tests draw at random. Their bins are 1 Hz apart.

import random
import stft { Cell, Region, Spectrogram }
import ../src/models { noise, tone }

pub type FrameSize = Int where 14 <= it <= 48
pub type Length = Int where 1 <= it <= 100
pub type Hundredths = Int where -300_000 <= it <= 300_000
pub type Bin = Int where 0 <= it <= 24

// A click has bins that tie, and so has a tone that's on a bin or halfway between two.
pub type Sound = hiss(u8) | half_bins(u8) | click(u8)

pub fn Sound.samples(self, length: Size, size: Size) -> List<F64> {
  match self {
    :hiss(seed) => noise(length, seed)
    :half_bins(count) => tone(length, F64(size), F64(count % size) / 2.0)
    :click(at) => List.filled_by(length, n => if n == at % length { 10.0 } else { 0.0 })
  }
}

pub type Edit =
  | mute(Bin, Bin, Length?)  // A band, throughout or from a sample on.
  | fade_below(Bin)
  | gate(u8)     // Mutes the cells that are under this many hundredths.
  | scatter(u8)  // A seed for each cell's own gain.

// Makes the edit, and returns the gain that it gave each cell.
pub fn Edit.apply(self, edit spectrogram: Spectrogram, size: Size) -> List<List<F64>> {
  gains = match self {
    :mute(a, b, sample) => {
      start = sample.map(n => F64(n - 1) / F64(size)) else -F64.infinity()
      region = Region { start, low: F64(min(a, b)), high: F64(max(a, b)) }
      spectrogram.mute(region)
      return gains_by(spectrogram, cell => {
        if region.touches(spectrogram.extent(cell.frame, cell.bin)) { 0.0 } else { 1.0 }
      })
    }
    :fade_below(bin) => gains_by(spectrogram, cell => if cell.bin < bin { 0.1 } else { 1.0 })
    :gate(level) =>
      gains_by(spectrogram, cell => if cell.amplitude < F64(level) / 100.0 { 0.0 } else { 1.0 })
    :scatter(seed) => {
      var rng = random.new(seed)
      gains_by(spectrogram, _ => F64(rng.below(6)) / 5.0)
    }
  }

  spectrogram.apply_mask(cell => gains[cell.frame][cell.bin])
  gains
}

fn gains_by(spectrogram: Spectrogram, gain_of: fn(Cell) -> F64) -> List<List<F64>> {
  List.filled_by(spectrogram.frames.size, frame => {
    List.filled_by(spectrogram.frames[frame].size, bin => gain_of(spectrogram.cell(frame, bin)))
  })
}
