# Reviews

## 2027-01-08, at cf7a6e8
Unless a case says otherwise, it has the ticket's settings: 8,000 samples a second, size 512, hop 128, Hann, `min_amplitude` 0.05, `max_jump` 150, `max_gap` 2, `min_peaks` 10, and following with a `max_stray` of 20 and `leave_out_blended` on.

### Bugs
**1. Leaving blended peaks out can lose all of a tone after a crossing.**
- Input: four seconds of `sin(2π(200t + 75t³)) + 0.4 sin(2π 2200t)`, a run-up that gathers speed and passes a hum.
- Right: with the setting off, the run-up is one track of 250 peaks from 199 to 3,768 Hz, and 244 of them are clear. All 244 should come back, since "leaving them out loses no clear peak, unless its track is too short" (the ticket, and rule 14). The last 60 are in consecutive frames, and no step between them is over 29 Hz. So whether the track stays whole or is cut at the crossing, they aren't too short.
- Seen: one track of 184 peaks, which ends at 2.928 s and 2,129 Hz. The 60 peaks from 3.04 s on are in no track, with no warning, even at a `min_peaks` of 2. At 1 they come as 60 tracks of one peak each. With a `max_jump` of 151, all 244 come as one track. The README says that a later part may be cut again, but not that all of it can go.

**2. A mute makes up a track from a knock, where there's no offset and no tone.**
- Input: 8,000 samples of 0, but for samples 4,000 to 4,099, which are 1. Mute `Region { high: 20.0 }`, and ask for tracks with `TrackRules { min_amplitude: 0.2, max_jump: 20.0 }`.
- Right: no tracks, as before the mute. By rule 8, a mute makes up no peak, and can only uncover a tone that an offset hid.
- Seen: a track at 37.9 Hz, strongest at 0.61, with 2 peaks from 0.496 s (6 at a hop of 32). A half-sine knock of the same length gives 38.4 Hz at 0.45, and a decay `exp(-n/200)` gives 37.4 Hz at 0.30. In four seconds of white noise with no offset, muting the same bins added 26 peaks. These tracks are short, so a `min_peaks` of 10 would hide those of the knocks.

### For the owner to decide
These follow the rules as they're written, but can hurt.
1. **The cut at `max_jump`** (the open question in NOTES.md) **can drop a whole tone.** Add a steady 0.4 at 780 Hz to case 1. The rising tone has 122 clear peaks, and is one track with the setting off. With it on, it's two, of 87 and 35 peaks, and with a `min_peaks` of 100 it's gone. Two tones that move the same way are cut too: 1 from 500 Hz at 200 Hz/s, with 0.4 from 700 Hz at 100 Hz/s. Should `max_jump` apply over a hole that the track was heard through?
2. **Close steady tones can count as crossing, with the default `max_crossing`.** The README only warns of this for a much longer one. Four seconds of two tones of 1, at 1,000 and 1,036 Hz, are two right tracks of 250 peaks without following. Followed, they swap tones, and the setting leaves 68 peaks of each. Case 6's tones, at a hop of 32, break into four tracks, with a hole from 0.06 to about 0.3 s. A `memory` of 64 mended both.
3. **Faint noise can cut a lone tone short, if `min_amplitude` is 0.** The README warns that noise blends a tone's peaks, but the setting now removes them. A tone of 1 at 1,000 Hz, in noise of 0.001, kept 68 to 162 of its 250 peaks over eight seeds. In one run, its track ended after 1.1 of the 4 seconds.
4. **A recording that starts during a crossing still spoils the plot,** as the README's limits imply. Start case 1's rising tone at 660 Hz. No peak is left out, it reads up to 1.35, and the hum's track only starts at 0.752 s.

### Tried, with nothing wrong
All of this went through a caller outside the project.
- The ticket's cases 1, 2, 4 and 6, an empty signal, and frames of 1 to 5 samples.
- Following, against a model written afresh from the README, on 300 random mixes of glides, noise and a mute, with varied settings. All matched. At a `min_peaks` of 1, the setting kept exactly the clear peaks, in tracks that were in order.
- Rebuilding under each named window, at sizes from 1 to 65,537 with primes among them, and hops from 1/128 of the size to all of it.
- The README's table of errors, beeps that might read too strong, an offset of 32,768, and mutes beside one slow tone.
- Times on 20 seconds of 48 kHz noise, at sizes up to 65,536, with infinite and largest settings. No call to `tracks` took a second. The setting added little. Following took up to 7 times as long as plain tracking, where the noise hopped between bands under an infinite stray and jump.
