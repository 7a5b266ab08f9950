# Notes

## Rules that must always hold
1. Every sample outside the listed repairs stays exactly as I recorded it. That's about calls that return.
   If memory runs out, the editor loads the recording again.
2. Damage that's longer than the limit is reported, and left alone.
3. A clipped peak keeps its sign, and is never smaller than the clipped value, even if it rises steeply
   or its top ripples by 2 either way.
4. A repair never overflows the sample range, so it never wraps around into a new click.
5. The list is in order, lies inside my recording, and names no sample twice.
6. Undamaged speech and the pauses that it fades into aren't "repaired", and a repair brings damaged speech
   closer to what was said. That's so with or without a constant offset.
7. No recording, however odd, crashes the editor.
8. If the sound stops and comes back abruptly, and leaves 2 ms or more of hiss whose root-mean-square level
   is at most a hundredth of that of the 10 ms on each side, that's one dropout. It's listed whole, with at
   most 1 ms to spare on each side unless other damage touches it. Beyond the limit none of it changes.
   Within the limit it's rebuilt whole, given enough sound around it, and never just at its edges.
   The levels are measured from any constant offset of up to 1,000, of either sign.
   With a tick inside, it's still one dropout, tick and all.
9. A thump starts with a leap from one sample to the next of at least 2,000, and at least twice the highest
   peak of the speech under it and within 25 ms. It dies away by a steady share each sample, to a tenth in 3 to
   100 ms. If it isn't clipped, and no other damage or end of the buffer is within 25 ms, it's one click. That
   starts at most 1 ms before the leap, and from there lasts until the thump has fallen to a tenth, or up to
   twice as long. Beyond the limit none of it changes. Within the limit it's rebuilt whole, given enough sound
   around it.
10. A sample that I marked to keep never changes.
11. Turning down one repair changes no other. Keep marks and "only what's marked" leave every other stretch
    with exactly the entry and the samples that it would get without them, however near it is.
12. Rules 1 to 5 and 7 hold whatever I mark. Rule 3 covers each sample that's marked or found clipped, and a
    zero stays zero. Rules 6, 8, 9, 16 and 17 are about what's found, which no mark affects.
13. No repair gives a sample a new value that's further from zero than my peak level.
14. Without a peak level, nothing is held short of full scale, and the setting costs no time.
15. Mending clicks never makes the pause between them loud.
16. Every plain click in crackle is mended, or is inside a stretch that's listed as left alone, however many
    others are near it and however long the crackle lasts. A plain click lasts up to four samples, and leaps in one
    sample by at least 2,000, and by four times the largest step of the speech within 5 ms. Those that are 1 ms or
    more apart are mended, within the limit. Closer ones may be listed together as one click. But rule 17 comes
    first, so a plain click that can't be told from the speech stays as recorded, and isn't listed.
17. Undamaged speech isn't taken for crackle, even if it has sharp pulses or a loud consonant.

## Other rules that a user would notice
- Damage that overlaps or touches is one stretch, whether marked or found, and its whole length counts toward
  the limit. If it mixes kinds, it's listed as a dropout if it has one, and otherwise as a click. Its clipped
  samples still never shrink.
- Every sample under a damage mark is damage, and a mark is never widened. Where a sample has several kinds,
  clipped beats dropout, and dropout beats click. Marks may overlap and repeat, and their order never matters.
- No repair learns from damage, even if it's left alone. A clipped sample only says how high the sound was at least.
  But found damage and clipped samples may count when the recorder's offset is measured.
- A stretch with any sample under a keep mark is left alone whole, as "kept". With "only what's marked", so is
  one with no sample under a damage mark, as "not marked". A mark that merely touches it doesn't count.
- The first outcome that applies is given: too long, kept, not marked, no headroom, no context.
- A mark is bad if its start is negative, its length is under 1, or it reaches past the buffer. The call is
  refused with the first one's place in the list, from 0, and changes nothing. A bad setting is reported first.
- A repair that would have a sample beyond the peak level, on either side of zero, is held there and capped.
  Reaching the level exactly isn't capped. Holding one repair changes no other.
- Rules 3 and 6 outrank holding. A clipped sample that was recorded beyond the level keeps its value. A stretch
  that was all found is "no headroom" if its held repair would be further from the full one than the recording
  is, by the sum of the squares. That doesn't apply to one with any sample that's only marked.
- Where holding a repair would leave all of its samples as recorded, it's "no headroom" and isn't capped,
  whether it was found or marked. That includes one that full scale stops at a level of 32,767.
- The peak level plays no part in finding damage, and sound that isn't being mended may stay beyond it.
- A peak level outside 1 to 32,767 is a bad setting. It's reported after the other four, and before a bad mark.
- On an hour's recording, 100,000 keep marks add a few seconds at most, however long or overlapping they are.
- What a dropout is listed with to spare counts toward the limit, so one right at the limit may be too long.
- All that a thump is listed with counts too, so one that takes over about 7 ms to fall to a tenth is too long
  for the usual limit. Thumps are found whatever `click_threshold` is. A slow swell with no leap is no damage.
- A tick is never the sound on one side of a dropout. It's under 1 ms long, or under 3 ms if it's flat or dies
  away on one side of center, or under 8 ms if it's noise that switches on and off.
- Rule 6 outranks rule 8. So hiss that follows less than 10 ms of sound, which itself leapt out of a pause,
  is a pause.
- A fade of 5 ms or more is a fade, and a briefer one may count as abrupt.
- A scrap of speech of under 15 ms between two pauses may be taken for a click.
- A run of zeros, of one stuck sample or of other faint hiss is a dropout too, if both sides are lively.
  Silence at either end of the buffer isn't one, but digital silence that an edit put between two sounds is.
  True zeros are a dropout in a recording with an offset too.
- Clipping is found from a flat top of at least three equal samples, or from nearby peaks that have four
  samples at exactly one height, at least 1,024 from zero. Other peaks at that level, on either side of zero,
  count too if they're within a second.
- A top that ripples is found from six or more samples on one side of zero that are within 4 of one height,
  if few others come close. Then any peak within 4 of that height counts, as above.
- A flat run that the sound passes within 25 ms on both sides is a stuck sample, and not a clipped peak.
- A clipped peak whose estimate is no higher than the ceiling is listed as mended, and keeps its values.
- A smooth burst that rises over several samples, and has others like it within 25 ms, is a pulse of the voice.
- A click of up to four samples is listed without a pulse of the voice that's next to it, if they can be told apart.
- A square click of up to 3 ms is listed whole, if both of its leaps are at least 600 and stand far above the sound.
- A click that leaps to the ceiling in one sample, or climbs steeply and then leaps away, isn't a clipped peak,
  even with `clip_level`, at 16 kHz or beside clipped peaks, so it may be made smaller. Nor is crackle that overloads
  the recorder, if its clicks are plain or it has 5 ms of far smoother, unclipped sound on each side.
- A `click_threshold` above 10 raises the four times that a plain click has to leap, in proportion. A lower one
  doesn't lower it.
- Plain clicks that are listed together have up to three samples to spare on each side, which count toward the limit.
- A burst of noise is listed as a click. One that's longer than 30 ms is only found if it starts and stops
  abruptly, and is listed with up to 2 ms to spare on each side. Noise that fades is taken for a consonant.
- A burst of over 3 ms that fades out of a pause, or into one, is taken for speech and isn't listed.
- Digital silence of 1 ms or more at an end is set aside, up to the first sound of over 30 ms, and each part is
  searched for clicks by itself. Noise that's the only sound between two silent ends isn't static, even if
  they're dithered by 1.
- A constant offset is no damage. It stays in the recording, and a repair carries it on.
- Damage at an end of the buffer is rebuilt from the one side that it has.
- The WAV caller repairs each channel separately, copies all other bytes, and never overwrites a file.
  It leaves no file if it can't write all of it, or the list. It refuses one whose header gives the sound's
  size as 0 when more follows.
- The WAV caller checks the whole marks file before it lists anything, and names the first line that's wrong,
  counting blank ones. Tabs and Windows line ends are accepted. A second `--marks` is refused.
- The WAV caller's `--peak-level` is for all channels. A second one, or one that isn't a whole number in range,
  gets the usage and exit code 2.
