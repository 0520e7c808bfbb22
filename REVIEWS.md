# Reviews

## 2027-01-08, at cf7a6e8
Unless a case says otherwise, it has the ticket's settings: 8,000 samples a second, size 512, hop 128, Hann, `min_amplitude` 0.05, `max_jump` 150, `max_gap` 2, `min_peaks` 10, and following with a `max_stray` of 20 and `leave_out_blended` on.

### Bugs
**1. Leaving blended peaks out can lose all of a tone after a crossing.**
- Input: four seconds of `sin(2π(200t + 75t³)) + 0.4 sin(2π 2200t)`, a run-up that gathers speed and passes a hum.
- Right: with the setting off, the run-up is one track of 250 peaks from 199 to 3,768 Hz, and 244 of them are clear. All 244 should come back, since "leaving them out loses no clear peak, unless its track is too short" (the ticket, and rule 14). The last 60 are in consecutive frames, and no step between them is over 29 Hz. So whether the track stays whole or is cut at the crossing, they aren't too short.
- Seen: one track of 184 peaks, which ends at 2.928 s and 2,129 Hz. The 60 peaks from 3.04 s on are in no track, with no warning, even at a `min_peaks` of 2. At 1 they come as 60 tracks of one peak each. With a `max_jump` of 151, all 244 come as one track. The README says that a later part may be cut again, but not that all of it can go.

**2. A mute makes up a track from a knock, where there's no offset and no tone.**
- Input: 8,000 samples of 0, but for samples 4,000 to 4,099, which are 1. Mute `Region { high: 20.0 }`, and ask for tracks with `TrackRules { min_amplitude: 0.2, max_jump: 20.0 }`.
- Right: no tracks, as before the mute. By rule 8, a mute makes up no peak, and can only uncover a tone that an offset hid.
- Seen: a track at 37.9 Hz, strongest at 0.61, with 2 peaks from 0.496 s (6 at a hop of 32). A half-sine knock of the same length gives 38.4 Hz at 0.45, and a decay `exp(-n/200)` gives 37.4 Hz at 0.30. In four seconds of white noise with no offset, muting the same bins added 26 peaks. These tracks are short, so a `min_peaks` of 10 would hide those of the knocks.

### For the owner to decide
These follow the rules as they're written, but can hurt.
1. **The cut at `max_jump`** (the open question in NOTES.md) **can drop a whole tone.** Add a steady 0.4 at 780 Hz to case 1. The rising tone has 122 clear peaks, and is one track with the setting off. With it on, it's two, of 87 and 35 peaks, and with a `min_peaks` of 100 it's gone. Two tones that move the same way are cut too: 1 from 500 Hz at 200 Hz/s, with 0.4 from 700 Hz at 100 Hz/s. Should `max_jump` apply over a hole that the track was heard through?
2. **Close steady tones can count as crossing, with the default `max_crossing`.** The README only warns of this for a much longer one. Four seconds of two tones of 1, at 1,000 and 1,036 Hz, are two right tracks of 250 peaks without following. Followed, they swap tones, and the setting leaves 68 peaks of each. Case 6's tones, at a hop of 32, break into four tracks, with a hole from 0.06 to about 0.3 s. A `memory` of 64 mended both.
3. **Faint noise can cut a lone tone short, if `min_amplitude` is 0.** The README warns that noise blends a tone's peaks, but the setting now removes them. A tone of 1 at 1,000 Hz, in noise of 0.001, kept 68 to 162 of its 250 peaks over eight seeds. In one run, its track ended after 1.1 of the 4 seconds.
4. **A recording that starts during a crossing still spoils the plot,** as the README's limits imply. Start case 1's rising tone at 660 Hz. No peak is left out, it reads up to 1.35, and the hum's track only starts at 0.752 s.

### Tried, with nothing wrong
All of this went through a caller outside the project.
- The ticket's cases 1, 2, 4 and 6, an empty signal, and frames of 1 to 5 samples.
- Following, against a model written afresh from the README, on 300 random mixes of glides, noise and a mute, with varied settings. All matched. At a `min_peaks` of 1, the setting kept exactly the clear peaks, in tracks that were in order.
- Rebuilding under each named window, at sizes from 1 to 65,537 with primes among them, and hops from 1/128 of the size to all of it.
- The README's table of errors, beeps that might read too strong, an offset of 32,768, and mutes beside one slow tone.
- Times on 20 seconds of 48 kHz noise, at sizes up to 65,536, with infinite and largest settings. No call to `tracks` took a second. The setting added little. Following took up to 7 times as long as plain tracking, where the noise hopped between bands under an infinite stray and jump.

## 2027-01-08, second review, at d2385c6
The code is as it was in the review above, so its findings still stand. This one looked elsewhere. Unless a case says otherwise, it has four seconds at 8,000 samples a second, size 512, hop 128, Hann, `min_amplitude` 0.05, `max_jump` 150, `max_gap` 2 and `min_peaks` 10, with no following.

### Bugs
**1. A mask can report one steady tone twice, where there's no offset.**
- Input: `sin(2π 23.4t)`, then `apply_mask(cell => if cell.frequency < 20.0 { 0.2 } else { 1.0 })`, and `TrackRules { min_amplitude: 0.05, max_jump: 20.0 }`.
- Right: one track of 250 peaks, as before the mask, with each peak scaled by its cell's gain. By rule 8, a mask makes up no peak, and can only uncover a tone that an offset hid. This tone already had a peak in every frame.
- Seen: 42 tracks. 41 frames hold a second peak, four times as strong as the real one. At 0.432 s, the one peak at 23.3 Hz of 1.00 becomes 23.3 Hz of 0.20 and 31.2 Hz of 0.85. Under Hamming there are 64 tracks, with 119 extra peaks.
- It breaks the same rule as bug 2 above, but with a lone tone, so check a fix against both. It only showed near 1.5 bins: from 23.35 to 23.85 Hz under Hann, and 23.05 to 23.45 under Hamming. Blackman and Blackman-Harris had none.

**2. Muting along a track takes a minute and a half, where a second would do.**
- Input: ten minutes of `sin(2π(440 + t)t)` at 48 kHz, with size 1,024 and hop 256, which is the README's benchmark without its noise. Get its one track, with `TrackRules { min_amplitude: 0.2, max_jump: 10.0 }`. To take that glide out, call `mute` for each of its 112,500 peaks, with `Region { start: peak.time, end: peak.time, low: peak.frequency - 150.0, high: peak.frequency + 150.0 }`.
- Right: a second or so. Each mute touches about seven cells of one frame, and one mask that zeroes the same band takes 0.6 s. The README gives no warning about many mutes.
- Seen: 87 s, and 94 s in another run. The time grows with the square of the length: 0.8 s for one minute of sound, 4.8 s for two and a half, and 23 s for five.

### For the owner to decide
These follow the rules as they're written, but can hurt.
1. **Under Hamming, a lone steady tone has two false tracks that last as long as it does.** `10 sin(2π 1007t)` also gives tracks of 249 peaks at 935 and 1,079 Hz, of about 0.08 and 0.07. They look like real sidebands, and `min_peaks` can't drop them. Blackman can give one at 0.07% of the tone. The README warns of side lobes only for custom windows, and near a tone's ends.
2. **A fast glide reads too weak, and the README gives no limit for glides.** A tone of 1 that rises at 600 Hz/s reads 0.96 to 0.97. At 1,000 Hz/s it's 0.89 to 0.93, and at 2,000 it's 0.69 to 0.78. So a run-up that gathers speed would seem to fade. Under the rectangle, at 2,000 Hz/s, it reads about 0.5, and has peaks up to 29 Hz off.
3. **A tone that has stopped still crosses others.** Take a tone of 1 from 500 Hz at 100 Hz/s that stops at 1 s, 100 Hz short of a steady 0.4 at 701 Hz. Follow with a `max_stray` of 20, `leave_out_blended` on and a `max_gap` of 30. The hum loses 82 peaks, between 1.392 and 2.72 s, when nothing else is sounding. At a `max_gap` of 2 it keeps all 250. A lone tone whose track breaks can cross its own old course in the same way. Should a track cross others if it had gone quiet before it came near?
4. **Following with no limit on gaps slows with the square of the length, even above the noise.** Ten minutes of 0.1 s chirps at random pitches (48 kHz, size 1,024, hop 256, `max_stray` 50, the largest `max_gap`) took 14 to 18 s. That's five or six times plain tracking, where the README says three. A `max_gap` of 200 took 1.1 s.
5. **Three gaps that the README names can give a believable wrong answer.**
   - A mute that's narrower than a tone hides its track, but leaves half of it. Mute 1,005 to 1,007.5 Hz on a tone of 1 at 1,007 Hz. There are no tracks, but the rebuilt signal holds the tone at 0.53.
   - An uncovered tone can have a steady track at the wrong frequency. For `9.81 + sin(2π 25t)`, muted up to 15.625 Hz, all 247 peaks read 35.5 to 35.6 Hz. Nothing in a peak says that it was uncovered.
   - A hop near the size is accepted, and a mute then makes spikes. Two seconds of a tone of 1 at 440 Hz and 0.5 at 3,003 Hz, muted from 2,900 to 3,100 Hz, rebuild with a sample of 2.7 at a hop of 500, and of 38 at 511.

### Tried, with nothing wrong
All of this went through a caller outside the project, which added the package as the README says.
- About 4,900 custom windows: Kaiser, Gaussian and Tukey over their range, 18 flat tops and others, periodic and symmetric, at sizes from 256 to 4,096. None was refused. All were within the README's errors, but for one at 0.021 of a bin.
- 1,500 random masks on noise. A mask and its complement rebuilt to the original, a refused mask changed nothing, and peaks from bin 5 up kept their frequencies and followed their gains through two masks.
- The same signals times 2^800 and 2^-900, with the sample rate times 2^-30 and 2^30. Plain and followed tracks were linked the same.
- 3,000 random mutes of a stretch, widened by half a frame, at odd and even sizes. Each silenced its stretch exactly, and left distant samples alone.
- A constant, before and after muting its lowest bins, at sizes from 3 to 1,000,003. It never had a track.
- Steady tones in frames of 8 to 40 samples, a tone on a slow swing, and following a lone tone through pauses, vibrato and a turn.
