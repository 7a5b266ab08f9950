# Notes

## Open questions
- **What should happen to a peak that was clipped at full scale?** It may neither shrink nor overflow, so
  there's nothing to put in its place, and making room would change samples outside the repairs. It's
  reported as `no_headroom` and left alone. The editor can lower the volume and call again.
- **What do the editor's samples look like?** The spec doesn't say. The library takes one channel of signed
  16-bit samples.
- **What is the length limit?** The spec gives no number, so the caller sets it. The default is 10 ms.

## Rules that must always hold
1. Every sample outside the listed repairs stays exactly as I recorded it.
2. Damage that's longer than the limit is reported, and left alone.
3. A rebuilt clipped peak keeps its sign, and is never smaller than the clipped value.
4. A repair never overflows the sample range, so it never wraps around into a new click.
5. The list is in order, lies inside my recording, and names no sample twice.
6. Undamaged speech isn't "repaired", and a repair brings damaged speech closer to what was said.
7. No recording, however odd, crashes the editor.

## Other rules that a user would notice
- Damage of different kinds that touches is one stretch, and its whole length counts toward the limit. It's
  listed as a dropout if it has one, and otherwise as a click. Its clipped samples still never shrink.
- A dropout is a run of zeros, of one stuck sample or of faint hiss, with lively sound on both sides.
  Silence at either end of the buffer isn't one, but digital silence that an edit put between two sounds is.
- Clipping is found from a flat top of at least three equal samples, at least 1,024 from zero. Briefer peaks
  at that level, on either side of zero, count too if they're within a second of it.
- A clipped peak whose estimate is no higher than the ceiling is listed as mended, and keeps its values.
- A click that leaps to the ceiling isn't a clipped peak, even with `clip_level`, so it may be made smaller.
- A burst of noise is listed as a click. One that's longer than 30 ms is only found if it starts and stops
  abruptly, and is listed with up to 2 ms to spare on each side. Noise that fades is taken for a consonant.
- Damage at an end of the buffer is rebuilt from the one side that it has.
- The WAV caller repairs each channel separately, copies all other bytes, and never overwrites a file.
