# stft: frequencies over time
This Stet package is for sound, vibration and sensor signals whose pitch changes as they go. It cuts a signal into overlapping tapered frames, and finds the frequencies in each. You can ask for tracks that follow each tone from frame to frame, or mute regions of time and frequency and rebuild the signal.

## Finding the tones in a signal
Add the package to your project with `stet add DIR signal/stft`, where DIR is this folder. Then save this program as src/main.stet, and run it with `stet run src/main.stet`.

```stet
import math { tau }
import signal/stft { Plan, Region, TrackRules }

fn main() {
  // One second of a tone at 440 Hz, under a whine at 3,000 Hz.
  samples = List.filled_by(8000, n => {
    time = F64(n) / 8000.0
    (tau * 440.0 * time).sin() + 0.5 * (tau * 3000.0 * time).sin()
  })

  plan = Plan(sample_rate: 8000.0, size: 512, hop: 128)
  var spectrogram = plan.analyze(samples)

  for track in spectrogram.tracks(TrackRules { min_amplitude: 0.1, max_jump: 20.0 }) {
    peak = track.strongest()
    Console.print("{peak.frequency.to_fixed(1)} Hz at {peak.amplitude.to_fixed(2)} for {track.lifetime()} s")
  }

  spectrogram.mute(Region { start: 0.5, low: 2900.0, high: 3100.0 })
  Console.print("rebuilt {spectrogram.rebuild().size} samples")
}
```
```text
440.0 Hz at 1.00 for 0.992 s
3000.0 Hz at 0.50 for 0.992 s
rebuilt 8000 samples
```
A **frame** is `size` samples long, starts a **hop** after the one before, and is tapered by the weights of a **window**. Its frequencies fall into **bins**, and one bin of one frame is a **cell**. A **peak** is a tone in one frame, and a **track** links one tone's peaks. An **edit** is a mute, or a mask that scales each cell. Times are in seconds, frequencies are in hertz, and amplitudes are in the signal's own units.

For a larger example, the demo in this folder draws the tracks of a motor that speeds up. Run it with `stet build demo/main.stet -o tmp/demo && tmp/demo`.

## What's proved, and what's only tested
In short, it's proved that a plan loses no sample, that a rebuilt signal has its original length, that edits change just the cells that you name, that each peak joins at most one track, and that no track jumps farther than you allow. How accurate the numbers are, and whether a track follows one real tone, are only tested.

The proofs hold for every input, for calls that return. `stet prove` checks them, and `stet test --scripts` runs the tests.

- **Planning**
  - *Proved:* A plan is accepted exactly if its arguments are valid, every sample gets a weight of at least 0.00001 in some frame, and the weights add up to that much. It's made from the size, hop and window that you passed.
  - *Only tested:* Each window has the right weights.
- **Analyzing**
  - *Proved:* Every frame that touches the signal is kept, and is what the FFT gives for the samples there times the window. So every sample goes into some frame with at least that weight.
  - *Only tested:* The FFT matches the Fourier transform's definition, whatever its working memory held. Frames see the right level past the signal's ends, and frames and bins have the right times and frequencies.
- **Rebuilding**
  - *Proved:* The signal has exactly the original's length, even after an edit. Each sample is the sum of the inverse FFTs of the frames that cover it, each in its place and times its inverse weight.
  - *Only tested:* That undoes the analysis, offset included, even with uneven and negative weights.
- **Refusing an edit**
  - *Proved:* An edit is refused for its hop exactly if some sample has no weight of 0.1 or more in any frame, whatever the region or the gains. Otherwise a mute is refused exactly if its region is backward or has a NaN, and a mask exactly if a gain isn't from 0 to 1. A refused edit changes nothing.
  - *Only tested:* Each named window allows the hops that are listed below.
- **Muting**
  - *Proved:* A mute zeroes exactly the cells whose extent touches the region. Extents cover the signal from its first sample to its last and from 0 Hz to half the sample rate, and no more. Each holds its cell's time and frequency. Neighbors meet with no gap, and inside the signal that's halfway between their centers, within rounding. The laws on extents are for sample rates from 1e-30 to 1e30.
  - *Only tested:* Muted tones vanish from the rebuilt signal. Muting a cell moves no sample by more than ten times what the cell held. A small mute takes about as long in a long signal as in a short one.
- **Masking**
  - *Proved:* Each cell is multiplied by its own gain, if that gain depends only on the cell.
  - *Only tested:* The mask is shown the right amplitude, time and frequency for each cell.
- **Refusing peaks and tracks**
  - *Proved:* `peaks` fails exactly if the plan found its window unfit, which is never so for a named one. `tracks` fails exactly then, or for a `memory` under 2, or for any other negative or NaN setting but `min_peaks`.
  - *Only tested:* The error names the bad setting. A custom window made of cosines is refused, or else finds a tone and nothing much stronger.
- **Finding peaks**
  - *Proved:* A frame's peaks are exactly its bins that stood above their neighbors before any edit, aren't muted and reach `min_amplitude`. Each comes once, with its frame's time.
  - *Only tested:* Bins that differ only by rounding tie. A steady tone has its own frequency and strength, and a constant offset has no peaks, within the limits below.
- **Peaks after edits**
  - *Proved:* Compared with the unedited transform, no edits add a peak, move one or make it stronger. A peak whose own cell is unchanged is unchanged too. This is for a `min_amplitude` of 0 or more.
  - *Only tested:* A peak's amplitude is multiplied by every gain that its own cell was given, within rounding. An edit doesn't bring back a peak that an earlier one removed.
- **Tracking**
  - *Proved:* Tracks hold only peaks that `peaks` returns, unaltered but for `is_blended`, and none twice. They come in the order that they start. Each step goes to a later frame and no earlier time, and jumps at most `max_jump`. Unless you leave blended peaks out, a step skips at most `max_gap` frames, plus `max_crossing` if you follow. Every peak of a frame centered on the signal is then in a track, unless that has fewer than `min_peaks`.
  - *Only tested:* The closest track and peak are linked first, as in a slow version that tries every pair. A beep has a track wherever it lies, even at the signal's ends, at any hop and under a flat window with any padding.
- **[Following](#following-tones-through-a-crossing)**
  - *Proved:* Each peak after a track's first is within `max_stray` of a course that's worked out from the clear peaks before it, and from no blended one. A track's strongest peak is its strongest clear one. Unless you follow, no peak is blended.
  - *Only tested:* The course is a least-squares line, and tracks keep their tones through crossings. The links, the blended peaks and the excused frames match those of a slow version. No proof says that a clear peak measures just one tone.
- **[Leaving blended peaks out](#leaving-blended-peaks-out)**
  - *Proved:* No track holds one. A followed track is cut exactly where two clear peaks in a row are more than `max_jump` apart, and every part that has `min_peaks` comes back whole. So no clear peak is lost at a `min_peaks` of 1. Strays still go by the whole track's course.
  - *Only tested:* The setting doesn't change which peaks are linked or blended.

Indexes and integer arithmetic are checked at run time. Passing `cell` or `peaks` a frame or a bin that doesn't exist panics, as does a NaN for `peaks`. A `size` too large for memory stops the program.

The rest of this page lists the calls, and then gives the limits and the advice for each job.

## Calls
| Call | What it does |
|-|-|
| `Plan(sample_rate, size, hop, window)` | Checks your choices. The window is `:hann` unless you pass `:rectangular`, `:sine`, `:hamming`, `:blackman`, `:blackman_harris` or `:custom(weights)`. |
| `plan.analyze(samples)` | Returns the `Spectrogram` of a signal of any length. |
| `spectrogram.frames[frame][bin]` | Holds a complex coefficient, which `time(frame)` and `frequency(bin)` label. `cell(frame, bin)` gives its amplitude, and `extent(frame, bin)` the region that it stands for. |
| `spectrogram.mute(region)` | Zeroes a region, in which a side that you leave out is open. |
| `spectrogram.apply_mask(cell => gain)` | Scales each cell by a gain, which you choose from its time, frequency and amplitude. |
| `spectrogram.rebuild()` | Returns the signal, with your edits. |
| `spectrogram.peaks(frame, min_amplitude)` | Returns one frame's peaks, with frequencies and amplitudes refined between bins. |
| `spectrogram.tracks(rules)` | Links peaks into tracks. Besides `min_amplitude` and `max_jump`, the rules have `max_gap`, the frames in a row that a track may miss, `min_peaks`, which drops short tracks, and `following`, which carries tracks through crossings. |
| `track.peaks`, `first()`, `last()`, `strongest()`, `lifetime()` | Give a track's peaks, and the seconds that they span. |

## Choosing a size and a hop
- Bins are `sample_rate / size` hertz apart. Under the Hann window, tones need about four bins between them to be measured well.
- Use a hop of a quarter of the size, or at most half if you edit or track. A longer one can rebuild an unedited signal, but where frames meet it magnifies edits and can miss a short tone.
- An unedited signal comes back within 1e-14 of its scale, under a named window with a hop from 1/128 to half of the size. With a shorter hop, that grows to `1e-16 * size / hop`. It's within 1e-9 at the faintest weight that's accepted.

## Measuring a tone
### Steady tones
Near 0 Hz and half the sample rate, a tone meets its own mirror image. These are the largest errors in a lone tone's frequency, in bins, and in its amplitude, by its distance from the nearer end. They're for frames that the tone fills, with the other end at least eight bins farther off. In a smaller frame they can be up to twice as large.

| Window | From 2 bins | From 5 bins | From 20 bins |
|-|-|-|-|
| Rectangular, or a custom Tukey | 0.08, 7% | 0.03, 2.1% | 0.009, 0.6% |
| Sine | 0.012, 2% | 0.0012, 0.4% | 0.0002, 0.04% |
| Hamming | 0.015, 0.6% | 0.008, 0.4% | 0.003, 0.12% |
| Hann | 0.012, 0.4% | 0.0006, 0.03% | 0.00003, 0.005% |
| Blackman | 0.003, 0.08% | 0.0003, 0.012% | 0.00002, 0.004% |
| Blackman-Harris | 0.02, 0.12% | 0.00005, 0.004% | 0.00002, 0.004% |

- White noise whose root mean square is a share `r` of the amplitude adds up to about `12 * r / sqrt(size)` to each: that many bins, and that share of the amplitude. It's tested up to `r = 0.05`.
- Within two bins of either end, a tone can be missed, or be off by most of a bin and a fifth of its amplitude or more. Use a larger `size`.

### Weak readings and false tracks
The figures here are for the first example's plan.
- **A fast glide reads too weak,** so a run-up that gathers speed can seem to fade. A tone of 1 reads about 0.97 if it rises by 600 Hz a second, and about 0.70 at 2,000.
- **Under Hamming, a steady tone has faint false tracks beside it for as long as it lasts.** A tone of 10 at 1,007 Hz has two of about 0.07, at 935 and 1,079 Hz. They look like real sidebands, and `min_peaks` can't drop them. Raise `min_amplitude` above them, or use Hann.
- Within half a frame of a tone's start or end, or the signal's, it reads weaker and its frequency is rougher. It can also have faint false peaks beside it, up to about a seventh of its amplitude under the rectangle.
- A peak needn't stand far above its neighbors, so a loud click gives many short tracks if it's in noise or near an end. Set `min_peaks` above `size / hop` to drop them.

### Custom windows
A custom window is calibrated from its weights, which works if it gives a tone one clear peak: the nearest bin is the strongest of all, and the reading from that bin and its two neighbors rises as the tone does. Otherwise `peaks` and `tracks` fail with `UnfitWindow`, whatever the signal, though the plan still analyzes, mutes, masks and rebuilds. The usual Kaiser, Gaussian, Tukey, triangle and flat-top windows aren't refused, apart from a few that measure badly in frames of about 20 samples or fewer.

- The usual ones are within 0.02 of a bin and 1% at 60 bins from either end. A steep decay, or a rectangle that's mostly padding, can be three times worse. The limit on noise doesn't cover them: under a flat top, noise can move a frequency 15 times as far.
- Passing doesn't make a window a good one, so try a known tone under an unusual window. The check tries 49 places of a tone against the three bins, and two against all the others: on a bin, and halfway between two. High side lobes can still give false peaks about as strong as the tone, and the weights `0.6 - cos(10πn/size)` give two at 0.83 of it. A window that barely passes can be off by 0.3 of a bin, or more.
- A time is that of the frame's center, so pad a custom window with zeros on both sides alike. With its weight to one side, tones are reported early or late.

### Signals with an offset
You needn't subtract a sensor's resting level. Under every named window but the sine, a constant has no track of its own, and adding one leaves the peaks five or more bins above 0 Hz as they were, within rounding. That holds in every frame, for a signal of any length, and after an edit. Rounding grows with the offset, and shows first in faint peaks that barely rise above their neighbors.

- An offset fills bin 0 under the rectangular window, bins 0 and 1 under Hamming and Hann, 0 to 2 under Blackman, and 0 to 3 under Blackman-Harris. To remove it from the rebuilt signal, mute them all, since muting only some leaves part of it.
- **It can hide a tone in those bins or the next,** or give it the wrong frequency and strength. Muting the offset doesn't help. Subtract it from the samples first, or choose a `size` of at least `5 * sample_rate / frequency` for your lowest tone. At 8,000 samples a second, a tone of 1 at 25 Hz on an offset of 9.81 has no track at a size of 512, and reads 25.0 Hz and 1.00 at 2,048.
- An offset that drifts is part of the signal, and isn't removed. From bin 5 up, a steady drift adds up to a tenth of its rise over one frame to a cell's amplitude. That's at the signal's ends, or throughout under the rectangular window. It can bend tones that weak, or give false tracks, so keep `min_amplitude` well above it. A sudden step reaches every bin of the frames around it.
- The sine window spreads an offset over all bins: about 2% of it at bin 5, 0.5% at bin 10, and a quarter as much at each doubling. That can bend or hide weak tones and give false tracks. A custom window spreads it as its own transform does. With these, subtract the offset first.
- A frame that hangs over an end has the coefficients of the signal continued at a constant level. That's a weighted mean of the `size` samples nearest that end, or of all of them if there are fewer. Sample `n` of those `m` has the weight `(x * (1 - x))^2`, where `x = (n + 0.5) / m`. Nothing is subtracted from any frame.

## Muting and masking
- A mute fades in and out over one frame, so to silence a stretch fully, widen it by half a frame on each side. A tone fills two bins on each side of it, so widen the band too. What leaks past the band stays in the rebuilt signal, as faint tones at its edges.
- If an edit cuts through a tone's bins, the rebuilt signal can hold more or less of it than its peak says. Muting just a tone's own bin removes its track, but can leave half of the tone. To measure what's really left, rebuild and analyze again: `plan.analyze(spectrogram.rebuild())`.
- A weak tone that had no peak beside a loud one doesn't get one when you mute the loud one. Rebuilding and analyzing again can uncover it, and so can a larger `size`.
- **If frames overlap too little, every edit fails with `HopTooLong`,** ahead of a bad region or gain, since rebuilding would turn it into spikes. Such a plan still analyzes, rebuilds, and gives peaks and tracks. The limit of 0.1 on weights ignores their sign, and a custom window is first scaled so that its largest is 1. Close to the limit, an edit can still be magnified up to ten times where frames meet. No named window is refused at a hop of half the size or less.

  | Window | Longest hop for edits, at size 512 | As a share of the size |
  |-|-|-|
  | Rectangular | 512 | All of it |
  | Sine | 479 | About 93% |
  | Hamming | 463 | About 90% |
  | Hann | 407 | About 79% |
  | Blackman | 359 | About 70% |
  | Blackman-Harris | 309 | About 60% |

## Following tones through a crossing
A track normally takes the peak nearest to its last one. Where two tones cross they share a peak, so their tracks break or swap, and read too strong. With `following`, each track keeps to its own course.

```stet
import math { tau }
import signal/stft { Following, Plan, TrackRules }

fn main() {
  // A tone of 1 rises from 500 Hz, through a hum of 0.4 at 701 Hz.
  samples = List.filled_by(32_000, n => {
    time = F64(n) / 8000.0
    (tau * (500.0 + 50.0 * time) * time).sin() + 0.4 * (tau * 701.0 * time).sin()
  })

  spectrogram = Plan(sample_rate: 8000.0, size: 512, hop: 128).analyze(samples)
  following = Following { max_stray: 20.0 }
  rules = TrackRules { min_amplitude: 0.05, max_jump: 150.0, max_gap: 2, min_peaks: 10, following }
  for track in spectrogram.tracks(rules) {
    span = "{track.first().frequency.to_fixed(0)} to {track.last().frequency.to_fixed(0)} Hz"
    blended = "{track.peaks.count(peak => peak.is_blended)} of {track.peaks.size} peaks blended"
    Console.print("{span} at {track.strongest().amplitude.to_fixed(2)}, with {blended}")
  }
}
```
```text
500 to 898 Hz at 1.00, with 78 of 250 peaks blended
704 to 700 Hz at 0.40, with 36 of 208 peaks blended
```
Without `following`, the hum breaks into two tracks and the rising tone reads 1.40.

- A track's **course** is the least-squares line of frequency against time through its latest `memory` clear peaks, and is level if there's just one. With that many, the track is **settled**.
- Settled tracks choose their peaks first, and then the rest. Within each kind, those heard in the frame before go first, and the peak that strays least from a course wins.
- Two settled tracks are **crossing** while their courses are within `crossing_width`, and meet no more than half of `max_crossing` before or after.
- A peak that a track takes while crossing is **blended**, and every other is **clear**. It counts toward `min_peaks`, `first()`, `last()` and `lifetime()`.
- Frames that a track misses while crossing are **excused** from `max_gap`, up to `max_crossing` of them between two peaks. Nothing is filled in for them.

| Setting | Default | How to choose it |
|-|-|-|
| `max_stray`, in hertz | None | Start with a bin or so. It has to cover how far a tone bends from a straight line over the memory and a crossing. A new track's course is level, so it also has to cover a tone's rise in one frame. It may be infinite. |
| `memory`, in peaks | 16 | A longer one steadies a course in noise. A shorter one follows bends, and settles sooner. |
| `crossing_width`, in bins | 4 | Use the distance at which two tones disturb each other. That's about 4 under Hann, and more under Blackman or Blackman-Harris, or beside a much louder tone. It may be infinite. |
| `max_crossing`, in frames | 200 | Allow at least the frames that two tones spend within the width: twice the width in hertz, over the hertz a frame by which they close. The example needs 2 × 62.5 / 1.6 = 78. |
| `leave_out_blended` | `false` | Turn it on to plot or measure each tone's level or frequency. Leave it off to see how long a track was heard, crossings included. |
| `max_jump`, in hertz | None | It limits the step over a crossing too. Allow for all that a tone moves while it's hidden, and for a shared peak that lies off its course. Twice the width in hertz suits a tone that crosses a hum, and two that move the same way need more. It can be generous, since `max_stray` keeps tones apart. |

### The limits of following
- A course runs straight on through a crossing. A tone that bends there by more than `max_stray` gets a new track, and two that come together and turn back may swap.
- Tones that meet before both tracks have settled aren't crossing. Nor are close tones whose courses don't meet, or the ends of a crossing that's longer than `max_crossing`. Their peaks count as clear, so they can bend a course or read too strong.
- A blended peak measures both tones, so don't read either one's frequency or strength from it. A tone that's loudest during a crossing is reported at its loudest outside it.
- Tracks of noise settle and cross too, even those that `min_peaks` drops, and so blend a real tone's peaks. Keep `min_amplitude` above the noise.
- **With a long `max_gap`, a tone that has stopped still crosses others,** since its course runs on until its track ends. If the example's rising tone stops at 1 s, a `max_gap` of 30 blends 82 of the hum's peaks while nothing else sounds, and a `max_gap` of 2 blends none. Keep `max_gap` as short as your signal allows.

### Close tones and short hops
Two steady tones within `crossing_width` beat, so their peaks wobble. A memory that spans too little time takes the wobble for a slope, and the tracks then count as crossing, even under the defaults. **They can swap, break or lose most of their peaks, with no warning.** A short hop makes it worse, since the same `memory` spans less time. Here are four seconds of two tones of 1, with the example's other settings and blended peaks left out:

| Tones | Hop | With the defaults | With `memory: 64` |
|-|-|-|-|
| 1,000 and 1,036 Hz | 128 | Two tracks that swap, and keep 68 of their 250 peaks | Two of 250 peaks |
| 1,000 and 1,050 Hz | 32 | Four tracks | Two of 1,000 peaks |

- **Set `memory` to `8 * size / hop`, or 64 if that's more.** That's 64 for the first pair, and 128 for the second. The price is that a real crossing within a track's first `memory` peaks is missed.
- **Keep `max_crossing` near what your slowest real crossing needs.** The longer it is, the fainter a wobble that counts. A `max_crossing` of 80 also mends the first pair. If your tones never cross, set it to 0, or don't follow.
- **At a short hop, scale `max_crossing` too,** since a crossing spans more frames. The default suits a hop of a quarter of the size, and `50 * size / hop` spans the same time at any other. At a hop of 32, the example's hum reads 0.435 with 200 and a memory of 64, and 0.404 with 800 and 128.

Those two formulas keep both pairs whole. They're tested under Hann, on tones from 2.6 to 4.5 bins apart, at hops from 1/16 to half of the size. Tones about two bins apart or less share a peak in some frames, and need a larger `size`.

### Leaving blended peaks out
Blended peaks spoil a plot: in the example, the tone of 1 swings from 0.72 to 1.40 while it crosses the hum. With `Following { max_stray: 20.0, leave_out_blended: true }`, the example prints:
```text
500 to 898 Hz at 1.00, with 0 of 172 peaks blended
704 to 700 Hz at 0.40, with 0 of 172 peaks blended
```
- A track still takes blended peaks as it goes, so they keep it alive, and neither go to another track nor start one. Their frames don't count toward `max_gap`, so they can leave a hole of any length, and nothing fills it.
- `min_peaks`, `first()`, `last()` and `lifetime()` then go by the clear peaks. So a recording that stops during a crossing has tracks that end before it.
- **`max_jump` has to cover all that a tone moves during a whole crossing,** or its track is cut in two there, and each part needs `min_peaks` of its own. For a tone that crosses a hum, that's a little over twice the width in hertz: the example needs 127. Crossings that overlap need more.

## Time and memory
With a size of 1,024 and a hop of 256, analyzing, rebuilding or tracking a tone through ten minutes of 48 kHz sound each take about a second or less (bench/main.stet).
- Any size works, but one with a prime factor above 5 is several times slower.
- The whole transform is held in memory, at about `9 * size / hop` bytes a sample. A frame that you edit takes nearly twice as much, since its unedited bins are kept for its peaks.
- A mask always visits every cell, but a mute's time goes by the frames that it touches. One small mute for each of that tone's 112,500 peaks takes no longer than analyzing (test/many_mutes.stet).
- Tracking visits every track that's in a gap, in every frame. So with a long `max_gap` and a small `max_jump`, keep `min_amplitude` above the noise, or it can take a hundred times as long.
- Following usually takes up to twice as long as plain tracking, in noise too, whether or not you leave blended peaks out. A long but limited `max_gap` can make that three times. Some settings keep thousands of tracks open in noise, and take longer still. A `memory` of 2 to 4 took up to 13 times as long. With a `max_stray` under a tenth of a bin as well, or with that stray and a `max_gap` of 200, it took up to 40 times.
- **Following with no limit on gaps slows with the square of the length, even above the noise,** since no track ever ends. Ten minutes of 0.1 s chirps at random pitches, with the plan above and a jump and a stray of 50 Hz, took 41 s to follow and 3.3 s to track plainly. With a `max_gap` of 200, following took 0.2 s.
