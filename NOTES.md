# Notes

## Open questions
None.

## Rules that must always hold
1. A window and hop that would lose any sample of my signal are refused.
2. If I edit nothing, I get my signal back with its offset: exactly as long, and equal within rounding.
3. An edit is refused, and changes nothing, if the window and hop weight any sample by less than 0.1 in every frame. No named window is refused at a hop of half the size or less.
4. A mute that's accepted zeroes the cells in the region that I named, and leaves the rest of the transform alone.
5. No mute or mask adds a peak, moves one or makes one stronger, in any bin, under any window. A peak keeps its exact frequency, and its amplitude is multiplied by its own cell's gains, within rounding.
6. A steady tone is reported at its own frequency and strength, even if it falls between two bins. That holds within the README's errors, in frames that the tone fills, two bins or more from 0 Hz and from half the sample rate, and clear of other tones and of an offset's or a drift's leakage. Under an unusual custom window, it's only as good as that window. After an edit, rule 5 gives its strength.
7. A constant offset has no track of its own, and leaves my peaks from five bins above 0 Hz as they were, within rounding. That holds in every frame, at any length and after a mute, under every named window but the sine.
8. Under a custom window that can't be calibrated I get a refusal, never peaks or tracks, and I still get my signal back. No named window is refused at any size.
9. Each peak joins at most one track.
10. No track runs backward in time, or jumps farther than I allow, even over a gap or a crossing.
11. When I follow, no peak lies farther from its track's course than I allow. That's the course of the whole track as it was followed, which a cut doesn't restart.
12. A peak is only blended when I follow, and then it never steers a course or counts as the strongest.
13. When I leave blended peaks out, no track holds one. A track is cut only where it would then jump farther than I allow, and no clear peak is lost unless its part is too short.

## Other rules
- A sample that's NaN, or beyond 1e250 either way, is refused by its index, so that no sum overflows.
- Custom weights must be finite. They're scaled so that the largest is 1 or -1 before any limit on weights applies.
- Frames are centered on multiples of the hop, so the first few can have negative times. An empty signal has no frames.
- To a mute or a mask, a frame that's centered outside the signal lies at the nearest sample.
- Tracks leave such a frame out, unless the next one inward doesn't reach that end of the signal with a weight of 0.00001. So a track can start or end up to half a frame outside the signal.
- A region that lies outside the signal mutes nothing. A side that lies exactly halfway between two cells mutes both.
- The first and last bins are never peaks.
- In finding peaks, two bins count as equal if they differ by no more than one part in ten million, or 1e-14 of the frame's unedited bin 0. So a lone click away from the signal's ends has no peaks, and nor has the rounding of an offset.
- A slow swing that cancels an offset can give false tracks below bin 5.
- Tracks that were heard in the frame before choose their peaks ahead of those in a gap, even if I don't follow. A tie goes to the lower frequency. When I follow, that's the lower peak, and then the lower course.
- A blended peak counts as hearing its track, and the next jump is measured from it.
- Crossings are judged before a frame's peaks are linked, and each of their limits includes its own value. Parallel courses never meet, unless they're the same line.
- A muted frame is missed like any other: it's excused if the track is crossing, and otherwise counts toward `max_gap`.
- Tracks that start together come from low to high. Each part of a track that's cut is ordered by its own start.
- `tracks` refuses the first bad setting in this order: `min_amplitude`, `max_jump`, `max_gap`, `max_stray`, `memory`, `crossing_width`, `max_crossing`. An unfit window comes after them all.
