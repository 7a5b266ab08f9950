# mend
This library mends clicks, dropouts and clipped peaks in recorded speech, such as an interview that was spoiled by
a loose cable. A sound editor that's written in C passes it the samples. It finds the damaged ones, and rebuilds
just those from the sound on both sides. It repairs the buffer in place, and lists all the damage that it found,
including any that's too long to mend. The person listening can mark damage that it missed, and sound that it has
to keep.

It has only been tried on synthetic speech, so listen to what it does to real recordings.

## Mend a recording
From this folder, build the library and `mend_wav`, a small caller that mends a 16-bit WAV file into a new one. You
need Stet, a C compiler and, for the example, Python 3.

```sh
stet release mend.stet --lib c -o dist/c
cc -O2 -iquote dist/c hosts/c/mend_wav.c dist/c/mend_rt.c dist/c/libmend.a -pthread -o dist/mend_wav
```

Make a short damaged recording, and mend it. The caller prints a line for each stretch of damage.

```console
$ python3 hosts/c/make_interview.py dist/interview.wav
$ dist/mend_wav dist/interview.wav dist/first.wav
channel 2, 0.208 s, sample 10000, length 1: click, mended
channel 2, 0.215 s, sample 10300, length 1: click, mended
channel 2, 0.300 s, sample 14400, length 240: dropout, mended
channel 2, 0.400 s, sample 19200, length 1920: dropout, left alone: too long
```

Now listen to the new file at each time that's listed. The caller mends each channel separately, and copies all
other bytes. It never overwrites a file, so remove these files before you run an example again.

### Turn down a repair, or ask for one
Suppose that the first repair took away a real sound, and that you hear a knock in channel 1 that wasn't found.
Write a marks file. Each line has a channel (from 1), a start and a length in samples, and then `click`, `dropout`,
`clipped` or `keep`. Then mend **the original recording** again.

```console
$ echo "2 10000 1 keep" > dist/marks.txt
$ echo "1 10000 240 click" >> dist/marks.txt
$ dist/mend_wav --marks dist/marks.txt dist/interview.wav dist/second.wav
channel 1, 0.208 s, sample 10000, length 240: click, mended
channel 2, 0.208 s, sample 10000, length 1: click, left alone: kept
channel 2, 0.215 s, sample 10300, length 1: click, mended
channel 2, 0.300 s, sample 14400, length 240: dropout, mended
channel 2, 0.400 s, sample 19200, length 1920: dropout, left alone: too long
```

A keep mark changes no other repair, so you needn't hear the others again. A new damage mark can change the
repairs near it. With `--only-marked`, damage that no damage mark overlaps is "left alone: not marked", so that
option by itself lists everything and changes nothing. If a line of the marks file is wrong, the caller names
it, exits with 1 and writes no file.

### Keep repairs within a peak level
A rebuilt peak can be far higher than the clipped one. To hold the repairs of all channels within the station's
level, give it as a distance from zero, from 1 to 32,767. For 1 dB under full scale, that's 29204.

```console
$ dist/mend_wav --peak-level 4000 dist/interview.wav dist/held.wav
channel 2, 0.208 s, sample 10000, length 1: click, mended
channel 2, 0.215 s, sample 10300, length 1: click, mended up to the peak level
channel 2, 0.300 s, sample 14400, length 240: dropout, mended up to the peak level
channel 2, 0.400 s, sample 19200, length 1920: dropout, left alone: too long
```

If the level isn't a whole number in range, or is given twice, the caller prints its usage and exits with 2.

The level only holds repairs, and plays no part in finding damage. So **what was recorded beyond it can still be
there**, and sound isn't listed for being loud. If a recording is louder than the level, lower its volume first,
and then mend it.

## Call it from C
Pass one channel of signed 16-bit samples, as a whole recording or a selection with some sound around the
damage. Several threads may each repair a buffer of their own.

```c
#include <stdio.h>
#include "mend.h"

bool mend_interview(int16_t *samples, size_t count) {
  mend_Settings settings = mend_default_settings(48000);
  mend_DamageListOrBadSetting result = mend_repair((mend_MutableI16Slice){samples, count}, &settings);
  if (result.kind != mend_DamageListOrBadSetting_ok) return false;

  for (size_t i = 0; i < result.ok.size; i++) {
    mend_Damage damage = result.ok.data[i];
    printf("%lld samples at %lld: %s\n", (long long)damage.length, (long long)damage.start,
           damage.outcome == mend_Outcome_mended ? "mended" : "left alone");
  }
  mend_drop_DamageList(&result.ok);
  return true;
}
```

| Setting | Default | Meaning |
|-|-|-|
| `sample_rate` | | Samples per second, from 8,000 to 384,000 |
| `max_length` | 10 ms | The most samples in a row that may be rebuilt. With 0, damage is only reported |
| `clip_level` | none | For clipping that isn't flat: the distance from zero at which a peak counts as clipped. Tops that are flat to within ±2 are found without it |
| `click_threshold` | 10 | How many times the usual prediction error a click has to be. Lower finds more clicks, and takes more of the voice for them. Above 10, a plain click has to leap further too |
| `peak_level` | none | The distance from zero, from 1 to 32,767, at which both calls hold repairs. Set it with `(mend_IntOrNone){.is_some = true, .value = 29204}` |

| Outcome | Meaning |
|-|-|
| `mended` | The samples were rebuilt. `is_capped` says if one had to be held at the peak level or at full scale |
| `too_long` | Left alone, since it's longer than `max_length` |
| `no_headroom` | Left alone, since a peak that's clipped at full scale can't grow, or since a repair that's held at the peak level would change nothing, or be worse than the damage. Halve the volume, without dither, and call again |
| `no_context` | Left alone, since the sound around it isn't enough to predict from |
| `kept` | Left alone, since some of it is under a keep mark |
| `not_marked` | Left alone, since only what's marked was asked for, and none of it is under a damage mark |

To give the editor a say, call `mend_repair_with_marks`, with `mend_Scope_everything` or `mend_Scope_only_marked`.

```c
mend_EditorMark marks[] = {{.start = 10000, .length = 240, .kind = mend_MarkKind_click},
                           {.start = 15000, .length = 1, .kind = mend_MarkKind_keep}};
mend_DamageListOrRefusal result = mend_repair_with_marks((mend_MutableI16Slice){samples, count}, &settings,
                                                         (mend_EditorMarkSlice){marks, 2}, mend_Scope_everything);
if (result.kind == mend_DamageListOrRefusal_ok) {
  mend_drop_DamageList(&result.ok);
} else if (result.failed.kind == mend_Refusal_bad_mark) {
  printf("mark %lld is empty, or isn't inside the buffer\n", (long long)result.failed.bad_mark);
}
```

Marked damage is added to what's found. Damage that overlaps or touches is one stretch, which is mended or left
alone whole. Where several outcomes apply, it gets the first of `too_long`, `kept`, `not_marked`, `no_headroom`
and `no_context`. Marks may overlap and repeat. A bad one is given by its place in the list, from 0.

### Time and memory
An hour at 48 kHz with occasional damage takes about a minute on one core, and with crackle throughout about ten.
Heavy clipping throughout can take 4 times as long as the recording plays, 12 times at 96 kHz, and 60 times at
384 kHz. A call needs about 3 bytes of memory for each sample, 2 more if there's crackle and 3 more if there's a
thump. Crackle throughout can take that to 12. It also needs up to 5 KB for each sample of its longest repair, so
keep `max_length` small.

The call with marks works on a copy, so it needs at least 4 bytes a sample. It works out even the repairs that are
turned down, since the others can depend on them, so keep marks and `only_marked` save no time. On an hour's
recording it takes up to about 3 seconds more than the plain call, even with 100,000 keep marks of any length.

Running out of memory aborts the process, unless the call is inside `mend_TRY`. Then there's no list, and the
buffer may be partly repaired, so **load the recording again**.

## What's proved
**Finding the damage and estimating what it hid aren't proved.** The rules below are about what's done with the
damage that was found, rightly or wrongly. So `mended` doesn't promise that a stretch is better. Good sound that's
taken for damage is replaced, a clipped peak that's taken for a click can shrink or change sign, and long damage
that's only partly found can be partly changed. See [Limits](#limits).

These hold of both calls, for every recording and all settings:
- Every sample outside the stretches listed as `mended` stays exactly as recorded.
- The list has every sample that was found damaged or that you marked as damage, and no other.
- The list is in order, lies inside the buffer, and names no sample twice.
- A listed stretch is `too_long` exactly when it's longer than the limit, and then none of it changes.
- A sample that's found or marked clipped keeps its sign and never shrinks, even where it's part of a click or a
  dropout. If it's zero, it stays zero. A peak inside a burst of noise, or under a plain click, may be found
  as a click instead.
- A stretch within the limit is mended, unless you turn it down or it has `no_headroom` or `no_context`.
- A stretch has `no_context` only if too little sound near it is intact, or if the solver gave up somewhere in
  that call. Too little is under 2 ms or under twice its length, and near is within 25 ms or twice its length.
- A call is refused exactly when a setting is out of range or a mark is bad, and then changes nothing.
- Given enough memory, a call always ends, and never panics. That assumes valid arguments from C: a mark kind
  that isn't one of the four aborts the process.

These hold when there's no peak level:
- Each mended sample is the solver's estimate, rounded, unless that would shrink a clipped sample.
- An estimate beyond the sample range stops at the range's end, and never wraps. `is_capped` is set exactly
  when one did.
- A stretch that's within the limit and isn't turned down has `no_headroom` exactly when it's a clipped peak
  whose samples are all at full scale (32,767 or more from zero).

These hold when there is one:
- No sample gets a new value that's further from zero than the level. A recorded value can stay beyond it, even
  in a stretch that's listed as mended and capped.
- Every capped entry has a sample that changed.
- A stretch whose repair stays within the level uncapped, or that's left alone anyway, has the entry and the samples that
  it gets with no level.
- Any other repair is held and capped. Its samples that would pass the level stop there, but one that was clipped
  beyond the level stays as recorded.
- There are two exceptions, which have `no_headroom`, aren't capped and don't change. One is where holding would
  leave every sample as recorded. The other is where it would leave a stretch further from its full repair than the
  damage is, by the sum of the squares, and your marks add no sample to it.

These hold of the call with marks, in either scope:
- A sample under a keep mark never changes.
- Turning down one repair changes no other. The stretches are the same as with no keep marks and `everything`,
  and each that isn't `kept` or `not_marked` has the same entry and the same samples.
- A stretch within the limit is `kept` exactly when a keep mark overlaps it. Otherwise it's `not_marked` exactly
  when the scope is `only_marked` and no damage mark overlaps it.
- Where a sample has several kinds of damage, clipped beats dropout, and dropout beats click.
- A call is refused for a setting if one is out of range, and otherwise for the first bad mark.

That each estimate is a finite number is checked on every call, and the solver gives up if one isn't.

## What's only tested
Finding the damage, telling its kinds apart, leaving good speech alone and how close a repair comes to the original
are only tested, on synthetic speech. So are the WAV caller and the examples of it above. It's also only tested that
the solver doesn't give up, which no known input makes it do.

Of the call with marks, it's only tested that it gives the plain call's answers when there are none, that their
order doesn't matter, and that no repair learns from marked damage. Of the peak level, it's only tested that a bad
one is reported after the other settings, and that a held click is no further from the original than it was, to
within 0.5 dB.

Where the library isn't always right, tests on fixed sets of phrases fail if these counts get worse:

| | 8 kHz | 16 kHz | 48 kHz |
|-|-|-|-|
| Dropouts to hiss that are listed whole, with at most 1 ms to spare and nothing else | 369 of 400 | 285 of 300 | 194 of 200 |
| Those that aren't listed as a whole dropout at all | 15 of 400 | 11 of 300 | 4 of 200 |
| Pauses, put anywhere in a phrase, that lead to something being listed | 13 of 300 | 5 of 200 | 1 of 100 |
| Loud clicks of up to 8 ms that are mended by over 10 dB | | 72 of 100 | 49 of 60 |

## Limits
Damage that's missed isn't listed, and damage that's partly found can be listed as mended. So **listen before you air
a recording**, and mark what you hear. Most limits are worse at low sample rates, so record at 44.1 or 48 kHz if you
can. The figures here were measured on synthetic speech, and no test holds them.

### Good speech
- A clear, low voice can have its pulses replaced as clicks, mostly at 16 kHz and below.
- A sharp, isolated sound, such as a lip smack or a click consonant, can be taken for a click. So can a scrap of speech
  of under 15 ms between two pauses, and the first or last samples of a selection.
- Pauses of true silence, as from a noise gate, are listed as dropouts. Any other pause can be too, if the voice
  fades into it in under about 5 ms, and on rare occasions after a slower fade.
- Speech between two ends of faint hiss can be listed as one long click, if its own hiss is eight times as rough.
- Up to 1 in 7 undamaged phrases that were rounded to 8 bits has something listed.

### Clicks
- A loud click that rings may not be listed.
- A square click, which leaps off course and then leaps back, can be listed as mended and yet stay, if it lasts over 3 ms.
- A faint click in a loud sound can be missed. So can even a loud one in or beside an "s", or between two close
  clipped peaks. At 8 kHz, most brief clicks in a loud vowel are missed.
- A click that's like a pulse of the voice, or right next to one, is sometimes left as recorded. A small one there is now
  and then made worse.
- A burst of noise that seems to fade in or out is taken for a consonant, and isn't listed.

### Crackle
A crackle is a run of clicks. The library looks for each *plain* click, however many others are near it. That's one
of up to four samples, which leaps by at least 2,000, and by four times the largest step of the speech within 5 ms.
- A plain click that can't be told from the speech stays as recorded, while others near it are listed as mended. That
  happens mostly below 32 kHz, in an "s", and beside a dropout or an end of the buffer. The table says how often.
- Clicks that are under 1 ms apart may be listed together as one click, which is left alone if it's too long. So may a
  few that are further apart, mostly at 16 kHz and below.
- Below 12 kHz, long runs of very close clicks are often missed, and so are clicks of four samples that are 1 ms apart.
- In a dense crackle, fainter clicks are often missed. Those that die away over more than four samples often stay, or
  are listed as mended without their tails.
- Where crackle begins on the fade of a word, some of the pause can be rebuilt too loud, or the whole crackle can be
  listed as a dropout that's too long.

| Plain clicks that go unlisted | 8 kHz | 16 kHz | 48 kHz |
|-|-|-|-|
| 3 to 20 ms apart | 2.6% | 1.5% | none |
| 1 to 2.5 ms apart | 0.4% | 0.1% | 0.02% |
| The same, but only just plain | 4% | 1.3% | 0.2% |
| From touching to 0.5 ms apart | 41% | 5% | 1.6% |

### Thumps
When a plug moves, the wave leaps off center and drifts back. Such a thump is looked for where it leaps in one sample
by at least 2,000 and twice the highest peak near it, and falls steadily to a tenth in 3 to 100 ms.
- It's listed as one click, which lasts about 40% longer than that fall, or 12 ms longer if that's less. So one that
  takes over about 7 ms to fall is too long for the usual limit. A faint tail, 4 to 8% of the leap, stays after a repair.
- A thump can be missed if it's fainter or slower, is clipped, rises over several samples or swings back past center.
  So can one within 25 ms of other damage or an end of the buffer. It may then be listed as mended when only its start was.
- A square or ringing click can be taken for a thump, and listed as up to four times its length.

### Dropouts
Runs of zeros or of a stuck sample are found. A dropout that leaves hiss is looked for where it lasts 2 ms or more, the
sound stops and comes back abruptly, and the hiss is at least 40 dB below the sound on each side.
- A dropout can be missed if it's briefer, or if its hiss is louder, as in quiet speech. Hum counts as hiss, and so does
  the part of a recorder's constant offset that's beyond 1,000.
- It can also be missed if the sound fades there or happens to be faint, as in a creaky voice, or if it's just after a
  sharp start such as a "t", or within about 20 ms of an end of the buffer.
- One with a click right at its edge, or with a longer sound inside, can be split or missed.
- A missed dropout may be listed as mended clicks at its edges, with nothing to say that sound was lost.
- The last 30 ms or so of a consonant that a dropout cuts short can be listed with it.
- A gap in a pause can be filled with the next word's sound.
- A gap's repair is now and then further from the original than the gap was. At 192 kHz and above, a gap of several
  milliseconds is rebuilt poorly.

### Clipped peaks
- Tops that are uneven by more than 2 either way aren't found unless you give `clip_level`, which the WAV caller can't
  set. Most of them stay as recorded, but some are taken for dropouts or clicks, and can shrink.
- A peak can be taken for a click, and cut down, if fewer than four samples in a fifth of a second are clipped, or if it
  leaps to the ceiling in one sample. At 16 kHz a very sharp pulse of the voice can do that.
- At 8 kHz, a burst of noise that overloads the recorder can be kept as clipped peaks, and a sound that's clipped very
  hard can be taken for such a burst.
- Rebuilt peaks can be further from the original than the clipped ones were. That happens in a smooth tone that's clipped
  for most of its length, and in up to 1 lightly clipped sound in 12 at 16 kHz and below.
- About 1 in 10 clipped vowels that also have a click isn't mended well.

### The WAV caller
- It trusts a header that gives too small a size for the sound. The rest is copied with its damage, and no warning.
- It takes an option in the output's place for its name. So `mend_wav in.wav --only-marked` mends everything, into a
  file called `--only-marked`. Give the options first.

## Work on the library
mend.stet has the two calls and their claims. search.stet gives the stages of the search for damage, and says what each
detector of clicks is for. repairs.stet decides what to do with the damage, and rules.stet and proved.stet define what's
proved. [NOTES.md](NOTES.md) has the rules that every change has to keep.

The tests are filed by subject. They share the sounds in speech.tests, the recordings in recordings.tests, and the
helpers in answers.tests, which call the library and judge its answers. To check a change, run `stet prove --thorough`
and `stet test --thorough --scripts`. To time 100,000 keep marks on an hour's recording, run `sh slow/hour.sh`.
