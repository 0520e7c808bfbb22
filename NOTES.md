# Notes

## Rules that must always hold
1. A window and hop that would lose any sample of my signal are refused.
2. If I edit nothing, I get my signal back: exactly as long, and equal within rounding.
3. Muting silences the region that I named, and leaves the rest of the transform alone.
4. Each peak joins at most one track.
5. No track jumps farther than I allow, and none runs backward in time.
6. A steady tone is reported at its own frequency and strength, even if it falls between two bins.
