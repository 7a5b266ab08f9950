// Recordings that the tests of several subjects share, made from the sounds in speech.tests.

import math
import random
import ./answers { BriefMark }
import ./choices { MarkKind }
import ./durations { SampleRate }
import ./speech
import ./states { Span }

pub fn zeros(size: Size) -> List<i16> { List.filled(size, i16(0)) }

// Half a second of a hum over hiss, with no damage.
pub fn plain_recording(rate: SampleRate = 48_000) -> List<i16> {
  speech.with_hiss(speech.hum(rate, 140.0), 20)
}

// The plain recording with a smooth bump at 10,000, which the library doesn't find.
pub fn knock(length: Size = 240) -> List<i16> {
  var samples = plain_recording()
  for i, edit sample in samples[10_000..10_000 + length] {
    sample += i16(
      (6000.0 * (math.pi * F64(i) / F64(length)).sin().powi(2)).round().to_int_clamped()
    )
  }

  samples
}

// The plain recording with three clicks of one sample.
pub fn spikes() -> List<i16> {
  var samples = plain_recording()
  for at in [10_000, 10_300, 15_000] { samples[at] += 8000 }
  samples
}

// The voice stops for each hole, and the recorder's hiss goes on.
pub fn with_holes(voice: [i16], holes: [Span], hiss: Int = 20) -> List<i16> {
  var cut = copy voice
  for hole in holes { cut[hole.start..hole.end].fill(0) }
  speech.with_hiss(cut, hiss)
}

// The plain recording with a dropout of 5 ms.
pub fn short_hole() -> List<i16> {
  with_holes(speech.hum(48_000, 140.0), [Span { start: 10_000, end: 10_240 }])
}

pub table Recorder | rate: SampleRate {
  telephone        | 8_000
  memo             | 16_000
  disc             | 44_100
  field            | 48_000
  studio           | 96_000
}

pub type Offset = i16 where -1000 <= it <= 1000

pub type Voice = hum | vowel

// A fifth of a second, at a pitch that the seed chooses.
pub fn Voice.sound(self, rate: SampleRate, seed: Int) -> List<i16> {
  match self {
    :hum => speech.hum(rate, F64(90 + seed % 200))[..rate / 5].list()
    :vowel => speech.vowel(rate, seed)
  }
}

// A tenth of a second at 8 kHz, with clipped peaks, a click and a dropout that lie close together.
pub fn crowded_recording(seed: u16) -> List<i16> {
  var rng = random.new(seed)
  vowel = speech.vowel(8_000, seed, peak: 30_000.0)[..800].list()
  var samples = speech.clipped(speech.with_offset(vowel, 500), i16(rng.between(18_000, 30_000)))
  speech.add_click(edit samples, rng.below(790), rng.between(1, 10), 20_000)
  samples[rng.below(800)..].first_items(rng.below(60)).fill(0)
  samples
}

// Up to 15 marks of any kind, for a crowded recording.
pub fn drawn_marks(seed: u16) -> List<BriefMark> {
  var rng = random.stream(seed, 3)
  List.filled_by(rng.below(16), _ => {
    (start, longest) = (rng.below(800), [2, 10, 40, 120][rng.below(4)])
    length = min(rng.between(1, longest), 800 - start)
    (start, length, MarkKind.all[rng.below(4)])
  })
}
