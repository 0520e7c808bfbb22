# Notes

## Open questions
None.

## Rules that must always hold
1. A window and hop that would lose any sample of my signal are refused.
2. If I edit nothing, I get my signal back with its offset: exactly as long, and equal within rounding.
3. A mute that's accepted zeroes the cells in the region that I named, and leaves the rest of the transform alone.
4. Each peak joins at most one track.
5. No track jumps farther than I allow, and none runs backward in time.
6. A steady tone is reported at its own frequency and strength, even if it falls between two bins. That holds within the README's errors, in frames that the tone fills, two bins or more from 0 Hz and from half the sample rate, and clear of other tones and of an offset's or a drift's leakage. Under an unusual custom window, it's only as good as that window. After an edit, rule 9 gives its strength.
7. A constant offset has no track of its own, and leaves my peaks from five bins above 0 Hz as they were, within rounding. That holds in every frame, at any length and after a mute, under every named window but the sine.
8. A mute or a mask never adds a peak, in any bin, under any window.
9. No mute or mask moves a peak that I had, or makes it stronger. It keeps its exact frequency, and its amplitude is multiplied by its own cell's gains, within rounding.
10. Under a custom window that can't be calibrated I get a refusal, never peaks or tracks, and I still get my signal back. No named window is refused at any size.
11. When I follow, no peak lies farther from its track's course than I allow. That's the course of the whole track as it was followed, which a cut doesn't restart.
12. A blended peak never steers a course or counts as the strongest. Unless I follow, no peak is blended.
13. When I leave blended peaks out, no track holds one.
14. Leaving them out loses no clear peak, unless its track is too short.
15. Leaving them out cuts a track only where it would jump farther than I allow.
16. An edit is refused, and changes nothing, if the window and hop weight any sample by less than 0.1 in every frame. No named window is refused at a hop of half the size or less.

## Other rules
- A sample that's NaN, or beyond 1e250 either way, is refused by its index, so that no sum overflows.
- A sample counts as lost if no frame weights it by at least 0.00001.
- Custom weights are scaled so that the largest is 1 or -1. They must be finite, and then add up to at least 0.00001, since amplitudes are measured against their sum.
- Frames are centered on multiples of the hop. Every frame that touches the signal is kept, so the first few can have negative times. An empty signal has no frames.
- To a mute or a mask, a frame that's centered outside the signal lies at the nearest sample.
- Tracks leave such a frame out, unless the next one inward doesn't reach that end of the signal with a weight of 0.00001. So a track can start or end up to half a frame outside the signal.
- A region that's backward or has a NaN is refused. One that lies outside the signal mutes nothing.
- A region's side that lies exactly halfway between two cells mutes both. The last bin reaches to exactly half the sample rate, even if the size is odd.
- The first and last bins are never peaks. Other peaks within two bins of either end are reported, though a tone there merges with its mirror image.
- A peak needn't stand well above its neighbors.
- A drift isn't taken out, nor is an offset under the sine window or a custom one. Both can give false tracks, and so can a slow swing that cancels an offset, below bin 5.
- A time is the frame's center, even if that's outside the signal or the window is lopsided.
- In finding peaks, two bins count as equal if they differ by no more than one part in ten million, or 1e-14 of the frame's unedited bin 0. So a lone click away from the signal's ends has no peaks, and nor has the rounding of an offset.
- Unless I follow, a track takes the nearest frequency, with no regard to its slope, so two that cross may swap, or one may end and start again.
- A gap allows no larger jump: `max_jump` limits each step, however many frames it spans, even over a crossing.
- Tracks that were heard in the frame before choose their peaks ahead of those in a gap. A tie goes to the lower frequency.
- When I follow, settled tracks choose ahead of the rest, and the line above applies within each kind. The least stray is linked first. A tie goes to the lower peak, and then the lower course.
- A blended peak counts as hearing its track, and the next jump is measured from it.
- Leaving blended peaks out doesn't change how peaks are linked, or which are blended. Their frames don't count toward `max_gap`, and `min_peaks`, the first and last peaks and the lifetime go by the peaks that are left.
- The parts of a track that's cut are each ordered by their own start.
- Crossings are judged before a frame's peaks are linked, among all settled tracks that haven't ended, even those later dropped as too short. Each limit includes its own value. Parallel courses never meet, unless they're the same line.
- A muted frame is missed like any other: it's excused if the track is crossing, and otherwise counts toward `max_gap`.
- Tracks come in the order that they start, and from low to high if they start together. A track of one peak has a lifetime of 0.
- A negative or NaN `min_amplitude`, `max_jump` or `max_gap` is refused by `tracks`. Next, so is such a setting for following, or a `memory` under 2. Both come before refusing the window.
- Tracking noise with a long `max_gap` may be slow, and `size` has no limit.
