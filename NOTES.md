# Notes

## Open questions
- **What should happen to a peak that was clipped at full scale?** It may neither shrink nor overflow, so
  there's nothing to put in its place, and making room would change samples outside the repairs. It's
  reported as `no_headroom` and left alone. The editor can lower the volume and call again.
- **What do the editor's samples look like?** The spec doesn't say. The library takes one channel of signed
  16-bit samples.
- **What is the length limit?** The spec gives no number, so the caller sets it. The default is 10 ms.

## Rules that must always hold
1. Every sample outside the listed repairs stays exactly as I recorded it.
2. Damage that's longer than the limit is reported, and left alone.
3. A rebuilt clipped peak keeps its sign, and is never smaller than the clipped value.
4. A repair never overflows the sample range, so it never wraps around into a new click.
5. The list is in order, lies inside my recording, and names no sample twice.
6. Undamaged speech isn't "repaired", and a repair brings damaged speech closer to what was said.
7. No recording, however odd, crashes the editor.
