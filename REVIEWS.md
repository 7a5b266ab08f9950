# Reviews

## 2027-01-08, of 7bcfbde
Found four bugs, all in what's taken for damage. None is in the peak level or the marks.

I called the C library and the WAV caller, on synthetic sound only. I tried undamaged phrases at 8 to 96 kHz
(quiet, filtered, echoing, mu-law, and with hum, wind or an offset), tones, flat and uneven clipping, gaps, crackle,
thumps, tiny buffers and extreme settings. On 400 drawn recordings with marks and a level, no new value passed the
level, the marks' order never mattered, and both calls agreed when there were no marks. The WAV caller handled bad
options, a file cut short, a link, and an output that's its input. An hour with a peak level took 57 s.

The inputs below are at 48 kHz, with default settings and no marks. Samples count from 0.
- voice(i) is 6000 sin(140 w) + 3000 sin(420 w) + 1500 sin(700 w), rounded, where w = 2πi / 48,000.
- hiss(i) is (s(i+1) mod 41) − 20, where s(0) = 1 and s(k+1) = 48271 s(k) mod 2147483647.
- ramp(x) is x / 960, held to between 0 and 1, which makes a fade of 20 ms.

### Bug 1: crackle at the end of a word is turned into a loud blast
- **Input:** 24,000 samples of round(voice(i) × ramp(10,000 − i)) + hiss(i), which is a word that fades into a
  pause. Add 16,000 to samples 10,000, 10,200, 10,400 and 10,600.
- **Right answer:** four mended clicks, and a pause that stays quiet (rule 6). That's what the same clicks get
  in hiss alone. Crackle from a loose cable is the job that SPEC.md names.
- **What it did:** it listed the pause between the clicks as mended dropouts, 200 samples at 10,000 and 200 at
  10,201, and one click at 10,600. The pause was within 20 of zero, and now reaches 15,976. The click at 10,200
  stays, and isn't listed. The result is 13.7 dB further from the original than the damage was.
- With ten such clicks, 200 samples apart, 1,592 good samples change, and the pause is "mended up to full scale".
- **How often:** I put 30 clicks of 1,000 to 8,000, up to 5 ms apart, into each of 100 phrases, starting in a word.
  At 48 kHz, 16 came out over 1 dB worse. At 16 kHz, 34 did.

### Bug 2: clipping that isn't exactly flat is made far worse, and peaks change sign
- **Input:** with the helpers in speech.tests, `with_hiss(clipped(vowel(48_000, 6, 24_000.0), 16_000), 2)`. That's
  a clipped vowel with noise of ±2 added afterward, about what dither adds.
- **Right answer:** peaks that keep their sign and don't shrink (rule 3), and sound that's closer to the original
  (rule 6), or else no change. Without the noise it's mended by 35 dB.
- **What it did:** it listed 40 mended clicks, and left the vowel 17.8 dB further from the original. Sample 8,767
  was truly 16,042, was recorded as 15,999, and became −12,205.
- **How often:** of 100 clipped vowels, 29 came out over 1 dB worse with that noise, 23 when turned down with
  dither, and 27 after a 5 Hz high-pass filter, such as a recorder has. None did when the tops were flat.
- README.md offers `clip_level` for such clipping, and the right level does help. But it doesn't say that leaving
  it out ruins the sound, and the WAV caller can't set it. The gap that it admits is for peaks that are clipped at
  only a few samples.

### Bug 3: silence at both ends makes a whole interview one click, and nothing in it is mended
- **Input:** 96,000 samples of round(voice(i) / 4 × ramp(min(t − 6,000, 18,000 − t))) + hiss(i), where t is
  i mod 24,000. That's four quiet words with pauses. Add 8,000 to samples 10,000, 34,000 and 58,000. Then put 4,800
  zeros before it and 4,800 after it, as an editor's export may.
- **Right answer:** three mended clicks, as without the zeros. Undamaged speech isn't damage (rule 6), NOTES.md says
  that silence at an end isn't a dropout, and damage within the limit is to be mended.
- **What it did:** it listed one click of 96,096 samples at 4,752, as too long, and changed nothing.
- A minute of the same words at full strength, with hiss of ±100, gave one click of 2,880,096 samples. Marking one
  of the real clicks doesn't get it mended.
- **How often:** with phrases that peak at up to 8,000, at 44.1 and 48 kHz, it happened to 12 of 12 where the
  hiss's root-mean-square level was 60, 1 of 12 at 20, and none at 6.

### Bug 4: loud, dense crackle is neither mended nor listed
- **Input:** 24,000 samples of voice(i) + hiss(i). Add 8,000 to 30 samples, 70 apart, from sample 5,000.
- **Right answer:** mended clicks, or a stretch that's listed as too long, as SPEC.md says. Each is higher than
  the voice, and the crackle starts and stops abruptly, so it's none of the misses that README.md gives.
- **What it did:** the list was empty, so the recording looks clean. So it was with clicks of either sign, from
  1,000 to 8,000, though ten of those are listed.

### For the owner to decide
I tried these gaps, and each could hurt a user. NOTES.md or README.md gives the first four.
- **"Mended up to the peak level" can mean that nothing changed.** Take 5 × (voice + hiss), clipped at 31,000, with
  `--peak-level 29204`. All 280 peaks get that line, but the samples are the same and still reach 31,000. An editor
  who trusts it airs them. Should they have another outcome?
- **A peak level can leave a click in.** In round(4.7 × voice) + hiss, set sample 10,087, which was 31,820, to
  32,767. With a level of 29,204 it's "no headroom", where the ticket says that it's held.
- **A mark that's one sample too wide overrides that care.** In voice + hiss, set sample 10,300 to 7,118, with a
  level of 3,000. With the mark (10300, 1, click) it's left alone. With (10300, 2, click) both samples become 3,000,
  between 4,854 and 5,616, which is a bigger click.
- **Pauses of true silence are listed as dropouts,** even after fades of 10 to 25 ms, as a noise gate would leave.
  All 48 such phrases had them. Those that I looked at were too long to be changed, but they fill the list.
- **A WAV header that gives too small a size** has only that much of its sound looked at. The rest is copied with
  its clicks, and the caller exits with 0 and no warning. Only a size of 0 is refused.
- **A gap's repair can be further from the original than the gap was** at the usual rates too. Of 60 runs of zeros
  of up to 10 ms in phrases at 48 kHz, 6 were, by up to 3.8 dB.
- **A mark kind that isn't one of the four aborts a C host,** and isn't refused as a bad mark.
