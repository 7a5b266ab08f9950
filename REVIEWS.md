# Reviews

## 2027-01-08, of 7bcfbde
Found four bugs, all in what's taken for damage. None is in the peak level or the marks.

I called the C library and the WAV caller, on synthetic sound only. I tried undamaged phrases at 8 to 96 kHz
(quiet, filtered, echoing, mu-law, and with hum, wind or an offset), tones, flat and uneven clipping, gaps, crackle,
thumps, tiny buffers and extreme settings. On 400 drawn recordings with marks and a level, no new value passed the
level, the marks' order never mattered, and both calls agreed when there were no marks. The WAV caller handled bad
options, a file cut short, a link, and an output that's its input. An hour with a peak level took 57 s.

The inputs below are at 48 kHz, with default settings and no marks. Samples count from 0.
- voice(i) is 6000 sin(140 w) + 3000 sin(420 w) + 1500 sin(700 w), rounded, where w = 2πi / 48,000.
- hiss(i) is (s(i+1) mod 41) − 20, where s(0) = 1 and s(k+1) = 48271 s(k) mod 2147483647.
- ramp(x) is x / 960, held to between 0 and 1, which makes a fade of 20 ms.

### Bug 1: crackle at the end of a word is turned into a loud blast
- **Input:** 24,000 samples of round(voice(i) × ramp(10,000 − i)) + hiss(i), which is a word that fades into a
  pause. Add 16,000 to samples 10,000, 10,200, 10,400 and 10,600.
- **Right answer:** four mended clicks, and a pause that stays quiet (rule 6). That's what the same clicks get
  in hiss alone. Crackle from a loose cable is the job that SPEC.md names.
- **What it did:** it listed the pause between the clicks as mended dropouts, 200 samples at 10,000 and 200 at
  10,201, and one click at 10,600. The pause was within 20 of zero, and now reaches 15,976. The click at 10,200
  stays, and isn't listed. The result is 13.7 dB further from the original than the damage was.
- With ten such clicks, 200 samples apart, 1,592 good samples change, and the pause is "mended up to full scale".
- **How often:** I put 30 clicks of 1,000 to 8,000, up to 5 ms apart, into each of 100 phrases, starting in a word.
  At 48 kHz, 16 came out over 1 dB worse. At 16 kHz, 34 did.

### Bug 2: clipping that isn't exactly flat is made far worse, and peaks change sign
- **Input:** with the helpers in speech.tests, `with_hiss(clipped(vowel(48_000, 6, 24_000.0), 16_000), 2)`. That's
  a clipped vowel with noise of ±2 added afterward, about what dither adds.
- **Right answer:** peaks that keep their sign and don't shrink (rule 3), and sound that's closer to the original
  (rule 6), or else no change. Without the noise it's mended by 35 dB.
- **What it did:** it listed 40 mended clicks, and left the vowel 17.8 dB further from the original. Sample 8,767
  was truly 16,042, was recorded as 15,999, and became −12,205.
- **How often:** of 100 clipped vowels, 29 came out over 1 dB worse with that noise, 23 when turned down with
  dither, and 27 after a 5 Hz high-pass filter, such as a recorder has. None did when the tops were flat.
- README.md offers `clip_level` for such clipping, and the right level does help. But it doesn't say that leaving
  it out ruins the sound, and the WAV caller can't set it. The gap that it admits is for peaks that are clipped at
  only a few samples.

### Bug 3: silence at both ends makes a whole interview one click, and nothing in it is mended
- **Input:** 96,000 samples of round(voice(i) / 4 × ramp(min(t − 6,000, 18,000 − t))) + hiss(i), where t is
  i mod 24,000. That's four quiet words with pauses. Add 8,000 to samples 10,000, 34,000 and 58,000. Then put 4,800
  zeros before it and 4,800 after it, as an editor's export may.
- **Right answer:** three mended clicks, as without the zeros. Undamaged speech isn't damage (rule 6), NOTES.md says
  that silence at an end isn't a dropout, and damage within the limit is to be mended.
- **What it did:** it listed one click of 96,096 samples at 4,752, as too long, and changed nothing.
- A minute of the same words at full strength, with hiss of ±100, gave one click of 2,880,096 samples. Marking one
  of the real clicks doesn't get it mended.
- **How often:** with phrases that peak at up to 8,000, at 44.1 and 48 kHz, it happened to 12 of 12 where the
  hiss's root-mean-square level was 60, 1 of 12 at 20, and none at 6.

### Bug 4: loud, dense crackle is neither mended nor listed
- **Input:** 24,000 samples of voice(i) + hiss(i). Add 8,000 to 30 samples, 70 apart, from sample 5,000.
- **Right answer:** mended clicks, or a stretch that's listed as too long, as SPEC.md says. Each is higher than
  the voice, and the crackle starts and stops abruptly, so it's none of the misses that README.md gives.
- **What it did:** the list was empty, so the recording looks clean. So it was with clicks of either sign, from
  1,000 to 8,000, though ten of those are listed.

### For the owner to decide
I tried these gaps, and each could hurt a user. NOTES.md or README.md gives the first four.
- **"Mended up to the peak level" can mean that nothing changed.** Take 5 × (voice + hiss), clipped at 31,000, with
  `--peak-level 29204`. All 280 peaks get that line, but the samples are the same and still reach 31,000. An editor
  who trusts it airs them. Should they have another outcome?
- **A peak level can leave a click in.** In round(4.7 × voice) + hiss, set sample 10,087, which was 31,820, to
  32,767. With a level of 29,204 it's "no headroom", where the ticket says that it's held.
- **A mark that's one sample too wide overrides that care.** In voice + hiss, set sample 10,300 to 7,118, with a
  level of 3,000. With the mark (10300, 1, click) it's left alone. With (10300, 2, click) both samples become 3,000,
  between 4,854 and 5,616, which is a bigger click.
- **Pauses of true silence are listed as dropouts,** even after fades of 10 to 25 ms, as a noise gate would leave.
  All 48 such phrases had them. Those that I looked at were too long to be changed, but they fill the list.
- **A WAV header that gives too small a size** has only that much of its sound looked at. The rest is copied with
  its clicks, and the caller exits with 0 and no warning. Only a size of 0 is refused.
- **A gap's repair can be further from the original than the gap was** at the usual rates too. Of 60 runs of zeros
  of up to 10 ms in phrases at 48 kHz, 6 were, by up to 3.8 dB.
- **A mark kind that isn't one of the four aborts a C host,** and isn't refused as a bad mark.

## 2027-01-08, second review, of ec5801e
Found six more bugs, numbered on from those above. The code is the same, so those four are still open.

I looked where the first review didn't, with the released C library and the WAV caller, on synthetic sound only. I
tried one fault inside another, clicks of other shapes, gaps that leave hum, clearer and lower voices, two speakers,
selections, deep clipping, and marks on what was partly found. Nothing went wrong with eight threads at once, a click
at 300 positions, or WAV files with six channels, odd chunks, a WAV inside a chunk or a streamed size. Of 24 odd
signals and settings, none took over 11 s for 20 s of sound, and the time grew in step with the length.

The inputs use voice, hiss, ramp and w from above, at 48 kHz unless they say otherwise, with default settings and no
marks. The plain recording is 24,000 samples of voice(i) + hiss(i).

### Bug 5: one tick inside a long dropout hides it, and its edges are changed
- **Input:** the plain recording, with hiss(i) alone in samples 10,000 to 19,599, which is 200 ms. Add 2,000 to
  sample 14,800, as a loose cable may while it's out.
- **Right answer:** a dropout that's too long, and no change, as without the tick. SPEC.md says that such damage is
  reported and left alone. Even with the tick, the gap's level is under a hundredth of its sides' (rule 8).
- **What it did:** it listed three mended clicks, 121 samples at 10,000, 1 at 14,800 and 121 at 19,600, and changed
  243 samples, of which 121 were good. The list says that all is mended, and 200 ms of speech is missing. Adding
  just 100 hides the dropout too.
- **How often:** of 100 gaps of 50 to 200 ms in vowels, with such a tick in the middle half, none was listed as too
  long, at 16 or 48 kHz. Without the tick, all were.
- **In a short gap, the tick stays and isn't listed.** Put hiss alone in 10,000 to 10,239, and add 5,000 to 10,120.
  It listed mended dropouts on both sides of that sample, and left it at 4,991, where the original is −2,313.

### Bug 6: a clear, undamaged voice has its pulses replaced as clicks
- **Input:** in a copy of speech.tests, change the breath noise in `voiced` from `0.02 * rng.normal()` to
  `0.005 * rng.normal()`. Then mend `with_hiss(words(16_000, 9), 3)`, at 16 kHz.
- **Right answer:** an empty list and no change (rule 6), as with 0.02. There's no damage, only a less breathy voice.
- **What it did:** it listed five mended clicks, of 131 samples in all. Sample 4,106 went from 13,228 to −12,269.
- **How often:** of seeds 0 to 99, 24 had something listed at 16 kHz, and 1 at 48 kHz. With 0.002, it was 38 and 4.
  Low voices fare worst. In a like model at 110 Hz, with 0.005, 32 of 40 phrases had something listed at 16 kHz.
- It depends on how sharply the vocal folds close. With the closing smoothed over 0.3 ms, I saw none. So try real
  recordings of low voices before judging how much it matters.

### Bug 7: a square click of over 3 ms is listed as mended, but stays, and marking it may not help
- **Input:** the plain recording, with 8,000 added to samples 10,000 to 10,399, which is 8.3 ms.
- **Right answer:** one click that's rebuilt whole, since it's within the limit. One of 100 samples is mended by 52 dB.
- **What it did:** it listed two mended clicks, 121 samples at 10,000 and 121 at 10,400. The second is all good sound.
  The 279 samples between them are still 8,000 off, and the result is 0.2 dB closer to the original.
- With the exact mark (10000, 400, click), it's one click of 521 samples, too long, and nothing is mended.
- With 8,000 added for 50 ms, the list has two such mended clicks, and nothing that's too long.
- **How often:** of 100 such clicks of 4 to 8 ms in vowels, all were listed as mended and came under 3 dB closer at
  48 kHz, and 97 at 16 kHz. README.md says of square clicks only that a few are listed as too wide.

### Bug 8: flat-topped peaks that rise steeply are cut down as clicks
- **Input:** 12,000 samples of round(pulse(i mod 500) × ramp(min(i − 2,000, 10,000 − i))) + hiss(i), held to between
  −12,000 and 12,000. pulse(i) is exp(−i / 60) × (14000 sin(700 w) + 8000 sin(2000 w) + 4000 sin(2600 w)). That's a
  vowel at 96 Hz whose pulses are clipped by 3 dB, at 91 samples. The top at 6,503 is flat for 7.
- **Right answer:** clipped peaks that keep their sign and don't shrink (rule 3). Unclipped, nothing in it is listed.
- **What it did:** it listed 14 mended clicks and no clipped peak. All 91 samples shrank, and the vowel ended 15.8 dB
  further from the original. Sample 6,509 was truly 13,968, was recorded as 12,000, and became −313.
- Unlike in bug 2, the tops are exactly flat, and a `clip_level` of 12,000 gives the same answer.
- **How often:** seldom. Clipped samples shrank in 4 of 288 such vowels, and in 1 of 800 clipped phrases.

### Bug 9: a loud click that rings is neither mended nor listed
- **Input:** the plain recording. From sample 10,000 on, add 20,000 exp(−t / 48) cos(2π × 3000 t / 48,000), rounded,
  where t is i − 10,000. That leaps to three times the voice's peak, and dies away in a few milliseconds.
- **Right answer:** a mended click. It isn't faint or near an "s", so it's none of the misses that README.md gives.
  One of 12,000 with exp(−t / 10) is mended by 44 dB.
- **What it did:** the list was empty.
- **How often:** in 100 vowels, with a ring of 1 to 6 kHz, the list was empty for 73 at 48 kHz and 69 at 16 kHz.

### Bug 10: a gap in a pause is filled with the next word's sound
- **Input:** 24,000 samples of round(voice(i) × ramp(i − 10,500)) + hiss(i), with zeros in 10,200 to 10,439.
- **Right answer:** a pause that stays within about 20 of zero (rule 6).
- **What it did:** it listed a mended dropout, which reaches −248 and is 19 dB further from the original than the
  zeros were. In a phrase, a pause that was within 17 of zero reached 1,059. The first review saw at most 3.8 dB.

### For the owner to decide
README.md gives the first two as gaps.
- **A long dropout that leaves mains hum is listed as two mended clicks.** Put hiss(i) + 100 sin(50 w) in samples
  10,000 to 19,599 of the plain recording. As in bug 5, nothing says that 200 ms is missing. So it is when 5 ms of
  the sound falls to a tenth. A loose cable can do both. Should such edges get an outcome other than "mended"?
- **A dropout that rests off center may not be listed at all.** Put sample 9,999 plus hiss(i) in 10,000 to 12,399.
  The list is empty, though 50 ms is lost.
- **The ends of an undamaged selection can be "mended".** Of 100 selections of 0.3 s at 16 kHz, 5 had something listed
  that the whole phrase didn't. At 48 kHz it was 2 of 140. Those that I looked at were clicks at the first or last
  samples. README.md invites selections.
- **An option in the output's place is taken for its name.** `mend_wav in.wav --only-marked` mends everything, and
  writes a file called `--only-marked`.
