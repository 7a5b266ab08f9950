# Notes

## Rules that must always hold
1. Every sample outside the listed repairs stays exactly as I recorded it. That's about calls that return.
   If memory runs out, the editor loads the recording again.
2. Damage that's longer than the limit is reported, and left alone.
3. A clipped peak keeps its sign, and is never smaller than the clipped value, even if it rises steeply
   or its top ripples by 2 either way.
4. A repair never overflows the sample range, so it never wraps around into a new click.
5. The list is in order, lies inside my recording, and names no sample twice.
6. Undamaged speech and the pauses that it fades into aren't "repaired", and a repair brings damaged speech
   closer to what was said. That's so with or without a constant offset.
7. No recording, however odd, crashes the editor.
8. If the sound stops and comes back abruptly, and leaves 2 ms or more of hiss whose root-mean-square level
   is at most a hundredth of that of the 10 ms on each side, that's one dropout. It's listed whole, with at
   most 1 ms to spare on each side unless other damage touches it. Beyond the limit none of it changes.
   Within the limit it's rebuilt whole, given enough sound around it, and never just at its edges.
   The levels are measured from any constant offset of up to 1,000, of either sign.
   With a tick inside, it's still one dropout, tick and all.
9. A thump starts with a leap from one sample to the next of at least 2,000, and at least twice the highest
   peak of the speech under it and within 25 ms. It dies away by a steady share each sample, to a tenth in 3 to
   100 ms. If it isn't clipped, and no other damage or end of the buffer is within 25 ms, it's one click. That
   starts at most 1 ms before the leap, and from there lasts until the thump has fallen to a tenth, or up to
   twice as long. Beyond the limit none of it changes. Within the limit it's rebuilt whole, given enough sound
   around it.
10. A sample that I marked to keep never changes.
11. Turning down one repair changes no other. Keep marks and "only what's marked" leave every other stretch
    with exactly the entry and the samples that it would get without them, however near it is.
12. Rules 1 to 5 and 7 hold whatever I mark. Rule 3 covers each sample that's marked or found clipped, and a
    zero stays zero. Rules 6, 8, 9, 16 and 17 are about what's found, which no mark affects.
13. No repair gives a sample a new value that's further from zero than my peak level.
14. Without a peak level, nothing is held short of full scale, and the setting costs no time.
15. Mending clicks never makes the pause between them loud.
16. Every plain click in crackle is mended, or is inside a stretch that's listed as left alone, however many
    others are near it and however long the crackle lasts. A plain click lasts up to four samples, and leaps in one
    sample by at least 2,000, and by four times the largest step of the speech within 5 ms. Those that are 1 ms or
    more apart are mended, within the limit. Closer ones may be listed together as one click. But rule 17 comes
    first, so a plain click that can't be told from the speech stays as recorded, and isn't listed.
17. Undamaged speech isn't taken for crackle, even if it has sharp pulses or a loud consonant.

## Other rules that a user would notice
- A stretch that mixes kinds is listed as a dropout if it has one, and otherwise as a click.
- All that a stretch is listed with counts toward the limit. That includes what it has to spare on each side, which is up
  to three samples for plain clicks that are listed together, and up to 2 ms for noise that lasts over 30 ms.
- No repair learns from damage, even if it's left alone, and a clipped sample only says how high the sound was at least.
  But found damage and clipped samples may count when the recorder's offset is measured.
- Damage at an end of the buffer is rebuilt from the one side that it has.
- A constant offset, or a slow swell with no leap, is no damage. An offset stays, and a repair carries it on.
- Digital silence of 1 ms or more at an end is no damage. It's set aside, up to the first sound of over 30 ms, and each
  part is searched for clicks by itself. Noise that's the only sound between two silent ends isn't listed, even if
  they're dithered by 1.
- A run of zeros, of one stuck sample or of faint hiss is a dropout if both sides are lively. That includes true zeros
  in a recording with an offset, and a flat run that the sound passes within 25 ms on both sides.
- A tick is never the sound on one side of a dropout. It's under 1 ms long, or under 3 ms if it's flat or dies
  away on one side of center, or under 8 ms if it's noise that switches on and off. Rule 6 outranks rule 8, so hiss
  that follows less than 10 ms of sound, which itself leapt out of a pause, is a pause.
- Clipping is found from a flat top of three or more equal samples, or from nearby peaks that have four samples at
  exactly one height, or from six on one side of zero that are within 4 of one height if few others come close. The
  height has to be at least 1,024. Other peaks at that height, on either side of zero, count if they're within a second.
- A clipped peak whose estimate is no higher than the ceiling is listed as mended, and keeps its values.
- What leaps to the ceiling in one sample, or climbs steeply and then leaps away, is a click and may be made smaller,
  even with `clip_level` or beside clipped peaks. So are plain clicks that overload the recorder, and a burst of noise
  that does if it has 5 ms of far smoother, unclipped sound on each side.
- A smooth burst that rises over several samples, and has others like it within 25 ms, is a pulse of the voice. A click
  of up to four samples is listed without a pulse that's next to it, if they can be told apart.
- Below 32 kHz, a plain click has to be one of three in a row that are up to 3 ms apart, or else leap 2.5 times as far as
  the speech within 25 ms, or else stand out by its prediction error.
- A square click of up to 3 ms is listed whole, if both of its leaps are at least 600 and stand far above the sound.
- A burst of noise is listed as a click. One of over 3 ms that fades out of a pause, or into one, is taken for speech,
  and one of over 30 ms is only found if it starts and stops abruptly.
- A `click_threshold` above 10 raises the four times that a plain click has to leap, in proportion, and a lower one
  doesn't lower it. Thumps are found whatever it is.
- The WAV caller leaves no file if it can't write all of it, or the list. It refuses a file whose header gives the
  sound's size as 0 when more follows.
- The WAV caller checks the whole marks file before it lists anything, and names the first line that's wrong,
  counting blank ones. Tabs and Windows line ends are accepted. A second `--marks` is refused.
