# mend
A library for C programs that mends clicks, dropouts and clipped peaks in recorded speech. It learns how
each short passage normally continues, marks the samples that depart from it, and solves for replacements
that suit the sound on both sides. It repairs the buffer in place, and lists all the damage that it found.
The person listening can mark damage that it missed, and sound that it has to keep.

## Try it
This builds the library and a small caller, which mends a 16-bit WAV file into a new one.

```sh
stet release mend.stet --lib c -o dist/c
cc -O2 -iquote dist/c hosts/c/mend_wav.c dist/c/mend_rt.c dist/c/libmend.a -pthread -o dist/mend_wav
dist/mend_wav interview.wav mended.wav
```

It prints a line for each stretch of damage:

```text
channel 2, 0.100 s, sample 1600, length 80: dropout, mended
channel 2, 0.300 s, sample 4800, length 800: dropout, left alone: too long
```

## List, listen and turn down a repair
Mend the recording, and listen to the new file at each time that's listed.

```console
$ dist/mend_wav interview.wav first.wav
channel 2, 0.208 s, sample 10000, length 1: click, mended
channel 2, 0.215 s, sample 10300, length 1: click, mended
```

Say the first repair took away a real sound, and there's a knock in channel 1 that wasn't found. Write a marks
file, with a channel (from 1), a start and a length in samples, and `click`, `dropout`, `clipped` or `keep` on
each line. Then mend **the original recording** again.

```console
$ cat marks.txt
2 10000 1 keep
1 10000 240 click
$ dist/mend_wav --marks marks.txt interview.wav second.wav
channel 1, 0.208 s, sample 10000, length 240: click, mended
channel 2, 0.208 s, sample 10000, length 1: click, left alone: kept
channel 2, 0.215 s, sample 10300, length 1: click, mended
```

A keep mark changes no other repair, so you needn't hear the others again. A new damage mark can change the
repairs near it. With `--only-marked`, damage that no damage mark overlaps is "left alone: not marked", so that
option by itself lists everything and changes nothing. If a line of the marks file is wrong, the caller names
it, exits with 1 and writes no file.

## Keep repairs within a peak level
A rebuilt peak can be far higher than the clipped one. To hold the repairs of all channels within the station's
level, give it as a distance from zero, from 1 to 32,767. For 1 dB under full scale, that's 29204.

```console
$ dist/mend_wav --peak-level 4000 interview.wav held.wav
channel 1, 0.208 s, sample 10000, length 1: click, mended
channel 1, 0.215 s, sample 10300, length 1: click, mended up to the peak level
```

If the level isn't a whole number in range, or is given twice, the caller prints its usage and exits with 2.

The level only holds repairs, so **what was recorded beyond it can still be there**:
- Sound that isn't being mended stays as recorded, and isn't listed for being loud.
- A clipped sample never shrinks. If it was clipped at or beyond the level, it stays as recorded.
- If holding a repair would leave all of its samples as recorded, it's "left alone: no headroom", even if you marked it.
- Where the speech itself is beyond the level, a held repair is a notch in it. If that would be further from the
  full repair than the damage is, the stretch is "left alone: no headroom". One that a damage mark adds to is
  held anyway.

For such a recording, lower the volume first, and then mend it.

## Call it
Pass one channel of signed 16-bit samples, as a whole recording or a selection with some sound around the
damage. Several threads may each repair a buffer of their own.

```c
#include <stdio.h>
#include "mend.h"

bool mend_interview(int16_t *samples, size_t count) {
  mend_Settings settings = mend_default_settings(48000);
  mend_DamageListOrBadSetting result = mend_repair((mend_MutableI16Slice){samples, count}, &settings);
  if (result.kind != mend_DamageListOrBadSetting_ok) return false;

  for (size_t i = 0; i < result.ok.size; i++) {
    mend_Damage damage = result.ok.data[i];
    printf("%lld samples at %lld: %s\n", (long long)damage.length, (long long)damage.start,
           damage.outcome == mend_Outcome_mended ? "mended" : "left alone");
  }
  mend_drop_DamageList(&result.ok);
  return true;
}
```

| Setting | Default | Meaning |
|-|-|-|
| `sample_rate` | | From 8,000 to 384,000 |
| `max_length` | 10 ms | The most samples in a row that may be rebuilt. With 0, damage is only reported |
| `clip_level` | none | For clipping that isn't flat: the distance from zero at which a peak counts as clipped. Tops that are flat to within ±2 are found without it |
| `click_threshold` | 10 | How many times the usual prediction error a click has to be. Lower finds more clicks, and takes more of the voice for them. Above 10, a plain click has to leap further too |
| `peak_level` | none | The distance from zero, from 1 to 32,767, at which both calls hold repairs. Set it with `(mend_IntOrNone){.is_some = true, .value = 29204}` |

| Outcome | Meaning |
|-|-|
| `mended` | The samples were rebuilt. `is_capped` says if one had to be held at the peak level or at full scale |
| `too_long` | Left alone, since it's longer than `max_length` |
| `no_headroom` | Left alone, since a peak that's clipped at full scale can't grow, or since a repair that's held at the peak level would change nothing, or be worse than the damage. Halve the volume, without dither, and call again |
| `no_context` | Left alone, since the sound around it isn't enough to predict from |
| `kept` | Left alone, since some of it is under a keep mark |
| `not_marked` | Left alone, since only what's marked was asked for, and none of it is under a damage mark |

To give the editor a say, call `mend_repair_with_marks`, with `mend_Scope_everything` or `mend_Scope_only_marked`.

```c
mend_EditorMark marks[] = {{.start = 10000, .length = 240, .kind = mend_MarkKind_click},
                           {.start = 15000, .length = 1, .kind = mend_MarkKind_keep}};
mend_DamageListOrRefusal result = mend_repair_with_marks((mend_MutableI16Slice){samples, count}, &settings,
                                                         (mend_EditorMarkSlice){marks, 2}, mend_Scope_everything);
if (result.kind == mend_DamageListOrRefusal_ok) {
  mend_drop_DamageList(&result.ok);
} else if (result.failed.kind == mend_Refusal_bad_mark) {
  printf("mark %lld is empty, or isn't inside the buffer\n", (long long)result.failed.bad_mark);
}
```

Marked damage is added to what's found, and is one stretch with any that it touches. A stretch is mended or left
alone whole. Where several outcomes apply, it gets the first of `too_long`, `kept`, `not_marked`, `no_headroom`
and `no_context`.

An hour at 48 kHz with occasional damage takes about a minute on one core, and with crackle throughout about ten.
Heavy clipping throughout can take 4 times as long as the recording plays, 12 times at 96 kHz, and 60 times at
384 kHz. A call needs about 3 bytes of memory for each sample, 2 more if there's crackle and 3 more if there's a
thump. Crackle throughout can take that to 12. It also needs up to 5 KB for each sample of its longest repair, so
keep `max_length` small.

The call with marks works on a copy, so it needs at least 4 bytes a sample. It works out even the repairs that are
turned down, since the others can depend on them, so keep marks and `only_marked` save no time. On an hour's
recording it takes up to about 3 seconds more than the plain call, even with 100,000 keep marks.

Running out of memory aborts the process, unless the call is inside `mend_TRY`. Then there's no list, and the
buffer may be partly repaired, so **load the recording again**.

## What's proved
**Finding the damage and estimating what it hid aren't proved.** The rules below are about what's done with the
damage that was found, rightly or wrongly. So `mended` doesn't promise that a stretch is better. Good sound that's
taken for damage is replaced, a clipped peak that's taken for a click can shrink or change sign, and long damage
that's only partly found can be partly changed. The sections below give the known limits, and so do bugs 6, 7, 9
and 10 in [REVIEWS.md](REVIEWS.md).

These hold of both calls, for every recording and all settings:
- Every sample outside the stretches listed as `mended` stays exactly as recorded.
- The list has every sample that was found damaged or that you marked as damage, and no other.
- The list is in order, lies inside the buffer, and names no sample twice.
- A listed stretch is `too_long` exactly when it's longer than the limit, and then none of it changes.
- A sample that's found or marked clipped keeps its sign and never shrinks, even where it's part of a click or a
  dropout. If it's zero, it stays zero. A peak inside a burst of crackle, or under a plain click, may be found
  as a click instead.
- A stretch within the limit is mended, unless you turn it down or it has `no_headroom` or `no_context`.
- A stretch has `no_context` only if too little sound near it is intact, or if the solver gave up somewhere in
  that call. Too little is under 2 ms or under twice its length, and near is within 25 ms or twice its length.
- A call is refused exactly when a setting is out of range or a mark is bad, and then changes nothing.
- Given enough memory, a call always ends, and never panics. That assumes valid arguments from C: a mark kind
  that isn't one of the four aborts the process.

With no peak level:
- Each mended sample is the solver's estimate, rounded, unless that would shrink a clipped sample.
- An estimate beyond the sample range stops at the range's end, and never wraps. `is_capped` is set exactly
  when one did.
- A stretch that's within the limit and isn't turned down has `no_headroom` exactly when it's a clipped peak
  whose samples are all at full scale (32,767 or more from zero).

With a peak level:
- No sample gets a new value that's further from zero than the level. A recorded value can stay beyond it, even
  in a stretch that's listed as mended and capped.
- Every capped entry has a sample that changed.
- A stretch whose repair stays within the level uncapped, or that's left alone anyway, has the entry and the samples that
  it gets with no level.
- Any other repair is held and capped. Its samples that would pass the level stop there, but one that was clipped
  beyond the level stays as recorded.
- There are two exceptions, which have `no_headroom`, aren't capped and don't change. One is where holding would
  leave every sample as recorded. The other is where it would leave a stretch further from its full repair than the
  damage is, by the sum of the squares, and your marks add no sample to it.

With marks, in either scope:
- A sample under a keep mark never changes.
- Turning down one repair changes no other. The stretches are the same as with no keep marks and `everything`,
  and each that isn't `kept` or `not_marked` has the same entry and the same samples.
- A stretch within the limit is `kept` exactly when a keep mark overlaps it. Otherwise it's `not_marked` exactly
  when the scope is `only_marked` and no damage mark overlaps it.
- Where a sample has several kinds of damage, clipped beats dropout, and dropout beats click.
- A call is refused for a setting if one is out of range, and otherwise for the first bad mark.

That each estimate is a finite number is checked on every call, and the solver gives up if one isn't.

## What's only tested
Finding the damage, telling its kinds apart, leaving good speech alone and how close a repair comes to the
original are only tested, as is the C caller. That includes finding the whole of a thump, ignoring an offset and
carrying it on, finding steep or rippled peaks, keeping the pause between clicks quiet, finding a dropout that
has a tick in it, and listing every plain click of a crackle. It's also only tested that the solver doesn't give up, which no known input makes
it do. The tests use synthetic speech, so listen to the first real results.

Of the call with marks, it's only tested that it gives the plain call's answers when there are none, that their
order doesn't matter, and that no repair learns from marked damage. Damage that was found, and clipped samples,
still count when the recorder's offset is measured. `sh slow/hour.sh` times 100,000 keep marks on an hour.

Of the peak level, it's only tested that a bad one is reported after the other settings, and that a held click
is no further from the original than it was, to within 0.5 dB. The library can only judge that by its own estimate.

Faint clicks in loud sounds can be missed, more often at low sample rates, and so can even loud ones in or
beside an "s", or between two clipped peaks that are close together. Crackle is now and then taken for a
sound that fades. A sharp, isolated sound such as a lip smack or a click consonant can be taken for damage,
and so can a scrap of speech between two pauses, mostly one of under 15 ms.

These gaps were measured on synthetic speech, and no test holds their figures:
- Every 3 ms scrap of speech between two pauses is changed, and about a quarter of those of 6 to 10 ms.
- About 1 in 10 clipped vowels that also have a click isn't mended well.
- A peak that's clipped at fewer than four samples in a fifth of a second can be taken for a click, and made
  smaller. With ten or more, that happens in about 1 sound in 2,000.
- At 8 kHz, 7 in 8 brief loud clicks in a loud vowel are missed, and a fifth of the crackle that overloads the
  recorder is taken for clipped peaks. A sound that's clipped very hard can be taken for crackle.
- At 16 kHz and below, light clipping ends up further from the original in up to 1 sound in 12.
- At 8 kHz, a brief gap in the lull of a vowel is on rare occasions made worse by its repair.
- At 192 kHz and above, a gap of several milliseconds is rebuilt poorly, and now and then made worse.
- Up to 1 in 7 undamaged phrases that were rounded to 8 bits has something listed.

Where the library isn't always right, tests on fixed sets of phrases fail if these counts get worse:

| | 8 kHz | 16 kHz | 48 kHz |
|-|-|-|-|
| Dropouts to hiss that are listed whole, with at most 1 ms to spare and nothing else | 369 of 400 | 285 of 300 | 194 of 200 |
| Those that aren't listed as a whole dropout at all | 15 of 400 | 11 of 300 | 4 of 200 |
| Pauses, put anywhere in a phrase, that lead to something being listed | 13 of 300 | 5 of 200 | 1 of 100 |
| Loud clicks of up to 8 ms that are mended by over 10 dB | | 72 of 100 | 49 of 60 |

## Which clipped peaks can be missed
A top may be uneven by up to 2 either way, as dither leaves it, with no setting needed. It takes six or more such
samples on one side of zero within a fifth of a second, and few others that come close.

**Beyond ±2, clipping isn't found unless you give `clip_level`,** which the WAV caller can't set. Most such peaks
are left as recorded and aren't listed. But a long top can be taken for a dropout, and a corner for a click, and
then it can shrink. With a ripple of ±4, that's up to a third of synthetic vowels, and about 1 in 10 or fewer end
up worse. At 16 kHz it's nearly all of those with very sharp pulses.

A peak may rise as steeply as it likes, if it takes two samples or more. The step before the last has to be an eighth
of the last, and three times the mean step of the 10 ms before. **What leaps to the ceiling in one sample is a
click,** and so is what climbs steeply and then leaps away. At 16 kHz a very sharp pulse can do that, and be cut down.

A smooth tone that's clipped for most of its length can end up further from the original, though no peak shrinks.

## Small clicks, crackle and silent ends
A click of up to four samples is mended by itself, without any pulse of the voice beside it. Where it can't be told
from a pulse that has others like it within 25 ms, it's mostly left as recorded and isn't listed, even if it's
larger. A few small clicks next to a pulse are still made worse. For one sample, that's under 1 in 100 at 48 kHz
and 2 in 100 at 16 kHz. For three samples at 16 kHz, it's up to 1 in 12.

A tick is never taken for the sound on one side of a dropout, so the pause between clicks isn't filled. A tick
leaps out of hiss, and falls back into it within 1 ms. It may last 3 ms if it's flat or dies away, and 8 ms if it's
noise that switches on and off. Anything else is taken for a scrap of speech. Where crackle begins on the fade of
a word, some samples of the pause can still be rebuilt louder than 300. That's about 1 crackle in 100 with clicks
of one sample, and up to 1 in 9 with bursts of a millisecond or more. A burst that hides the fade can get the whole
crackle listed as a dropout that's too long.

Digital silence at either end is no damage, and the speech is searched as it would be without it. So noise that's
the only sound between two silent ends isn't listed. Ends that are dithered by ±1 don't make the speech a click
either, but louder hiss at both ends can, if the recording's own is eight times as rough.

## When crackle can be partly listed
A plain click lasts up to four samples, and leaps in one sample by at least 2,000, and by four times the largest
step of the speech within 5 ms. It's looked for however many others are near it, and however long the crackle
lasts. Those that are 1 ms or more apart are mended one by one. Closer ones may be listed together as one click,
which is left alone if it's too long.

Where a click can't be told from the speech, it's left as recorded and isn't listed. Then **the list can still say
"mended" of some clicks while others stay**, so listen to a crackle before you air it. That can happen with:
- **Clicks that aren't plain.** Fainter ones are often missed in a dense crackle, and can hide a plain one within
  5 ms. Where clicks die away over more than four samples, many stay, or are mended without their tails.
- **An "s".** Clicks with under three good samples between them have to stand far above the sound on both sides
  of the group. A click's faint first or last sample can be left out of its entry.
- **Rates below 32 kHz,** where a pulse of the voice can be as brief as a click. Three or more clicks in a row, up
  to 3 ms apart, are crackle. Any other has to leap 2.5 times as far as the speech within 25 ms, unless it stands
  out by its prediction error.
- **Rates below 12 kHz.** Long runs of very close clicks are often missed. So are clicks of four samples that are
  just 1 ms apart, since they're half of the sound.
- **A dropout or an end of the buffer.** Close or lone clicks within 5 ms of a dropout, and very close ones within
  1 ms of an end, are only found if they stand out by their prediction error.

This is how many plain clicks went unlisted in synthetic phrases and words, "s" and all. They were of every shape,
and one to four times the least size unless it says otherwise. No test holds these figures.

| Clicks | 8 kHz | 16 kHz | 48 kHz |
|-|-|-|-|
| 1 to 2.5 ms apart | 0.4% | 0.1% | 0.02% |
| The same, but only just plain | 4% | 1.3% | 0.2% |
| 3 to 20 ms apart | 2.6% | 1.5% | none |
| From touching to 2.5 ms apart | 10% | 1.3% | 0.2% |
| From touching to 0.5 ms apart | 41% | 5% | 1.6% |

Of those that are 1 to 2.5 ms apart, about 3% at 8 kHz, 0.7% at 16 kHz and 0.05% at 48 kHz are left alone, listed
together with the sound between them. At 22 kHz and below, about 1 undamaged phrase or loud consonant in 1,000 has
a pulse or a burst taken for plain clicks. None did at 32 or 48 kHz.

## Which thumps can be missed
When a plug moves, the wave leaps off center and drifts back. Such a thump is looked for where it leaps in one
sample by at least 2,000 and twice the highest peak within 25 ms, and then falls steadily to a tenth in 3 to
100 ms. It's listed as one click, which lasts about 40% longer than that fall, or 12 ms if that's less. What's
left of it after that, about 4 to 8% of the leap, stays in the recording. A slow swell, as from wind, is no damage.

These can be missed, and **a missed thump may still be listed as mended when only its start was**:
- A fainter one. Nearly all at one and a half times the speech's peak are found, and few at its peak.
- One that's clipped, rises over several samples, swings back past center, or takes over 100 ms to fall.
- One with other damage or an end of the buffer under it or within 25 ms.
- About 1 in 10,000 of those that are looked for, in synthetic speech, counting any that's listed with too much.
  It's more for the briefest and faintest of them, up to about 1 in 2,000.

A square or ringing click of a few milliseconds can be taken for a thump, and listed as up to three or four
times its length. That's about 1 square click in 200 at 44.1 kHz, 1 in 25 at 16 kHz and 1 in 9 at 8 kHz.

## Which dropouts can be missed
A dropout that leaves hiss is looked for where it lasts 2 ms or more, the sound stops and comes back
abruptly, and the hiss is at most a hundredth (40 dB) of the level of the 10 ms on each side. It's listed
whole, with at most 1 ms to spare on each side. Runs of zeros or of a stuck sample are found too.
With a tick inside, it's still one dropout, tick and all.
A recorder's constant offset of up to 1,000 is ignored. It stays in the recording, and repairs carry it on.

These can be missed, and **a missed dropout may still be listed as mended clicks at its edges**:
- One that's briefer, or whose hiss is louder, as in quiet speech. Hum counts as hiss, and so does the part
  of an offset that's beyond 1,000.
- One that the sound fades into or out of, or that's within about 20 ms of an end of the buffer.
- One whose cut looks like a fade, because the sound happened to be faint just there. In synthetic speech
  that's about 1 in 500 in vowels, up to 1 in 60 in an "s" at 8 kHz, and half in a creaky voice that dies
  away between its pulses.
- One with a longer sound inside than a tick, or with a tick right at an edge. That's within two samples for a tick
  of one sample, six if it's faint, and half a millisecond for a longer one. With ticks drawn anywhere, and a fifth
  of them near an edge, up to 1 in 40 was split or missed with ticks of one sample (1 in 16 at 8 kHz), and up to 1
  in 5 with longer ticks (1 in 4 at 8 kHz).
- One that begins within 10 ms of a sharp start after a pause, as in a "t", which looks like a click in
  that pause.

The last 30 ms or so of a consonant that a dropout cuts short can be taken for crackle, and listed with
it. A pause can be taken for a dropout if the voice fades in less than about 5 ms, and on rare occasions
after a slower fade, mostly where the next sound starts sharply.
