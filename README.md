# stft: frequencies over time
A Stet package for signals whose pitch changes as they go. It cuts a signal into overlapping tapered frames and finds the frequencies in each. You can mute regions of time and frequency and rebuild the signal, or ask for tracks that follow each tone from frame to frame.

Add it to your project with `stet add DIR signal/stft`, where DIR is this folder.

```stet
import math { tau }
import signal/stft { Plan, Region, TrackRules }

fn main() {
  // One second of a tone at 440 Hz, under a whine at 3,000 Hz.
  samples = List.filled_by(8000, n => {
    time = F64(n) / 8000.0
    (tau * 440.0 * time).sin() + 0.5 * (tau * 3000.0 * time).sin()
  })

  plan = Plan(sample_rate: 8000.0, size: 512, hop: 128)
  var spectrogram = plan.analyze(samples)

  for track in spectrogram.tracks(TrackRules { min_amplitude: 0.1, max_jump: 20.0 }) {
    peak = track.strongest()
    Console.print("{peak.frequency.to_fixed(1)} Hz at {peak.amplitude.to_fixed(2)} for {track.lifetime()} s")
  }

  spectrogram.mute(Region { start: 0.5, low: 2900.0, high: 3100.0 })
  Console.print("rebuilt {spectrogram.rebuild().size} samples")
}
```
```text
440.0 Hz at 1.00 for 0.992 s
3000.0 Hz at 0.50 for 0.992 s
rebuilt 8000 samples
```
The demo draws the tracks of a motor that speeds up: `stet build demo/main.stet -o tmp/demo && tmp/demo`.

## Calls
Sizes and hops are in samples, times in seconds and frequencies in hertz. Amplitudes are in the signal's own units.

| Call | What it does |
|-|-|
| `Plan(sample_rate, size, hop, window)` | Checks your choices, and fails if any sample would be unrecoverable. The window is `:hann` unless you pass `:rectangular`, `:sine`, `:hamming`, `:blackman`, `:blackman_harris` or `:custom(weights)`. |
| `plan.analyze(samples)` | Returns the `Spectrogram` of a signal of any length. |
| `spectrogram.frames[frame][bin]` | A complex coefficient, which `time(frame)` and `frequency(bin)` label. `cell(frame, bin)` gives its amplitude. |
| `spectrogram.mute(region)` | Zeroes each cell that the region touches. A side that you leave out is open. |
| `spectrogram.apply_mask(cell => gain)` | Scales each cell by a gain from 0 to 1, which you choose from its time, frequency and amplitude. |
| `spectrogram.rebuild()` | Returns the signal, with your edits. |
| `spectrogram.peaks(frame, min_amplitude)` | Returns one frame's peaks, with frequencies and amplitudes refined between bins. |
| `spectrogram.tracks(rules)` | Links peaks into tracks. Besides `min_amplitude` and `max_jump`, the rules have `max_gap`, the frames in a row that a track may miss, and `min_peaks`, which drops short tracks. |
| `track.peaks`, `first()`, `last()`, `strongest()`, `lifetime()` | A track's course. |

## Choosing a size and a hop
- Bins are `sample_rate / size` hertz apart. Under the Hann window, tones need about four bins between them to be measured well, and two from 0 Hz and from half the sample rate.
- Use a hop of a quarter of the size, or at most half if you edit. A longer one can rebuild an unedited signal, but it magnifies edits where frames meet.
- A mute fades in and out over one frame, so to silence a stretch fully, widen it by half a frame on each side. A tone fills two bins on each side of it, so widen the band too.
- Within half a frame of a tone's start or end, or the signal's, it reads weaker and its frequency is rougher.
- Any size works. One with a prime factor above 5 is several times slower. The whole transform is held in memory, at about `8 * size / hop` bytes a sample.

With a size of 1,024 and a hop of 256, analyzing, rebuilding or tracking a tone through ten minutes of 48 kHz sound each take about a second or less (bench/main.stet).

## Signals with an offset
You needn't subtract a sensor's resting level. Under the rectangular, Hamming, Hann, Blackman and Blackman-Harris windows, a constant has no track of its own, and adding one leaves the peaks five or more bins above 0 Hz as they were, within rounding. That holds in every frame, for a signal of any length, and after a mute or a mask. Rounding grows with the offset, and shows first in faint peaks that barely rise above their neighbors.

- **Frames at the ends.** A frame that hangs over an end has the coefficients of the signal continued at a constant level. That's a weighted mean of the `size` samples nearest that end, or of all of them if there are fewer. Sample `n` of those `m` has the weight `(x * (1 - x))^2`, where `x = (n + 0.5) / m`. Nothing is subtracted from any frame.
- **Tones nearer to 0 Hz.** An offset fills bin 0 under the rectangular window, bins 0 and 1 under Hamming and Hann, 0 to 2 under Blackman, and 0 to 3 under Blackman-Harris. It can hide a tone in those bins or the next, or give it the wrong frequency and strength. Choose a `size` of at least `5 * sample_rate / frequency` for your lowest tone.
- **Rebuilding.** The offset comes back whole unless you edit those bins. Mute them all to remove it, since muting only some leaves part of it.
- **An offset that drifts** is part of the signal, and isn't removed. From bin 5 up, a steady drift adds up to a tenth of its rise over one frame to a cell's amplitude. That's at the signal's ends, or throughout under the rectangular window. It can bend tones that weak, or give false tracks, so keep `min_amplitude` well above it. A sudden step reaches every bin of the frames around it.
- **The sine window** spreads an offset over all bins: about 2% of it at bin 5, 0.5% at bin 10, and a quarter as much at each doubling. That can bend or hide weak tones and give false tracks. **A custom window** spreads it as its own transform does, and has no such promise either. With these, subtract the offset first.

## What's proved, and what's tested
These are proved for every input, for calls that return:
- A plan that's accepted gives every sample of every signal a weight of at least 0.00001 in some frame.
- A rebuilt signal has exactly the original's length, even after a mute.
- Muting zeroes exactly the cells whose extent touches the region. Working out those extents is only tested.
- A mute that's refused changes nothing.
- Each peak joins at most one track, and only once.
- Each step of a track goes to a later frame, jumps at most `max_jump` and skips at most `max_gap` frames.

These are only tested:
- The coefficients match the Fourier transform's definition, and a window and hop that lose nothing are accepted.
- An unedited signal comes back, with its offset, within 1e-14 of its scale when named windows overlap by half or more, and within 1e-9 at the faintest weight that's accepted.
- A mask scales the right cells, or changes nothing if it's refused. Muted tones vanish from the rebuilt signal.
- Under the Hann window, a lone steady tone in the middle of the range is found to within 0.0001 of a bin and 0.01% of its amplitude.
- A constant offset has no peaks and leaves those of tones alone, within the limits above.
- The closest track and peak are linked first, and no peak is left out unless its track is too short.

Indexes and integer arithmetic are checked at run time. Passing `cell` or `peaks` a frame or a bin that doesn't exist panics, as does a NaN for `peaks`.
