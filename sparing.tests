// Tests that a repair spares the sound around the damage, and that the list doesn't mislead.

import math
import random
import ./answers { entries, listing_of, mended }
import ./mend { Damage, default_settings }
import ./recordings { Voice, zeros }
import ./repairs { Kind, Outcome }
import ./speech
import ./states { SampleRate, Span, samples_in }

test "a small click just before a pulse is made smaller" {
  (height, decibels) = each((i16(500), 0.0), (i16(1000), 10.0))
  original = speech.pulses(is_soft: true)
  var damaged = copy original
  damaged[5970] += height
  expect speech.improvement(original, damaged, mended(damaged).1) > decibels
}

// A vowel of pulses, a steady vowel, a phrase or some words, at 48 kHz.
fn speech_under_small_click(seed: Int) -> List<i16> {
  match seed % 4 {
    0 => speech.pulses(is_soft: true)
    1 => speech.vowel(48_000, seed)
    2 => speech.phrase(48_000, seed)
    else => speech.with_hiss(speech.words(48_000, seed), 4)
  }
}

test "no click of one sample is made worse, however small it is and wherever it falls" {
  set_time_limit(120s)
  worse = List.filled_by(160, seed => seed).filter(seed => {
    var rng = random.new(seed)
    original = speech_under_small_click(seed)
    var at = rng.between(original.size / 4, 3 * original.size / 4), damaged = copy original

    // Half are moved on to a crest, which is where the voice is hardest to predict.
    is_on_crest = rng.chance(0.5)
    while is_on_crest and original[at + 1].abs() > original[at].abs() { at += 1 }
    damaged[at] += i16([150, 300, 500, 1000, 3000][rng.below(5)] * (2 * rng.below(2) - 1))
    speech.improvement(original, damaged, mended(damaged).1) < 0.0
  })

  expect worse == []
}

test "a small click in a vowel of sharp pulses doesn't get a pulse replaced" {
  (at, height) = each((4149, i16(-162)), (3625, i16(171)), (8992, i16(3017)))
  var damaged = speech.pulses()
  damaged[at] += height
  expect mended(damaged).0.all(damage => (damage.start, damage.length) == (at, 1))
}

test "crackle at the end of a word is mended, and the pause stays quiet" {
  pause = Span { start: 10_000, end: 24_000 }
  var damaged = speech.with_hiss(speech.with_pause(speech.hum(48_000, 140.0), pause, 960), 20)
  clicks = List.filled_by(each(4, 10), i => 10_000 + 200 * i)
  for at in clicks { damaged[at] += 16_000 }

  (report, samples) = mended(damaged)
  expect entries(report) == clicks.map(at => (Size(at), Size(1), Kind.click, Outcome.mended))
  expect samples[10_000..].all(sample => sample.abs() <= 100)
}

fn with_ticking_hole(hole: Span, tick: Size, height: i16) -> List<i16> {
  var voice = speech.hum(48_000, 140.0)
  voice[hole.start..hole.end].fill(0)
  voice[tick] = height
  speech.with_hiss(voice, 20)
}

test "a long dropout with a tick inside is reported whole, and left alone" {
  hole = Span { start: 10_000, end: 19_600 }
  damaged = with_ticking_hole(hole, 14_800, each(2000, 100))
  (report, samples) = mended(damaged)
  expect listing_of([hole], report) == :exact and samples == damaged
}

test "a short dropout with a tick inside is rebuilt whole" {
  hole = Span { start: 10_000, end: 10_240 }
  (report, samples) = mended(with_ticking_hole(hole, 10_120, 5000))
  expect listing_of([hole], report) == :exact and (samples[10_120] + 2313).abs() <= 500
}

fn vowel_or_hum(rate: SampleRate, seed: Int) -> List<i16> {
  if seed % 2 == 0 { Voice.vowel.sound(rate, seed) } else { Voice.hum.sound(rate, 7 * seed) }
}

test "no crackle at the end of a word makes the pause after it loud" {
  set_time_limit(120s)
  (rate, longest) = (each(16_000, 48_000), each(0.0, 0.2, 2.5))
  loud = List.filled_by(40, seed => seed).filter(seed => {
    var rng = random.new(seed)
    pause = Span { start: rate / 10, end: rate / 5 }
    fade = rng.between(samples_in(5, rate), samples_in(25, rate))
    original = speech.with_hiss(speech.with_pause(vowel_or_hum(rate, seed), pause, fade), 20)
    var damaged = copy original, at = pause.start + rng.between(-rate / 500, rate / 500)
    height = rng.between(4000, 30_000)
    for _ in 0..rng.between(2, 10) {
      length = 1 + rng.between(0, (longest * F64(rate) / 1000.0).to_int_clamped(0, rate))
      speech.add_click(edit damaged, at, length, height)
      at += length + rng.between(samples_in(2, rate), samples_in(7, rate))
    }

    (report, samples) = mended(damaged, default_settings(rate))
    quiet =
      List.filled_by(pause.size(), i => pause.start + i).filter(i => damaged[i] == original[i])

    // A long burst can hide the foot of the fade, and then it may all be a dropout that's too long.
    quiet.any(i => samples[i].abs() > 200)
      or report.any(
        damage => damage.kind != :click and (longest < 1.0 or damage.outcome == :mended)
      )
  })

  expect loud == []
}

type Remains = hiss | zeros | stuck

test "any dropout with a tick inside is still one dropout" {
  set_time_limit(120s)
  (rate, remains) = (each(16_000, 48_000), each(Remains.all))
  split = List.filled_by(40, seed => seed).filter(seed => {
    var rng = random.new(seed), voice = vowel_or_hum(rate, seed)
    length = rng.between(samples_in(3, rate), samples_in(if seed % 4 < 2 { 9 } else { 100 }, rate))
    start = rng.between(rate / 30, voice.size - length - rate / 30)
    (hole, last) = (Span { start, end: start + length }, voice[start])
    voice[start..hole.end].fill(0)
    var damaged = speech.with_hiss(voice, 4)
    if remains != :hiss {
      damaged[start..hole.end].fill(if remains == :stuck { last } else { 0 })
    }

    (size, margin) = (rng.between(1, rate / 8000), rate / 2000)
    tick = rng.between(start + margin, hole.end - margin - size)
    speech.add_click(edit damaged, tick, size, [50, 100, 2000, 20_000][rng.below(4)])

    (report, samples) = mended(damaged, default_settings(rate))
    listing_of([hole], report, default_settings(rate)) != :exact
      or (length > rate / 100 and samples != damaged)
  })

  expect split == []
}

test "an interview between two silent ends isn't damage, and its clicks are mended" {
  words = List.filled_by(96_000, i => {
    (age, angle) = (i % 24_000, math.tau * F64(i) / 48_000.0)
    voice = 6000.0 * (140.0 * angle).sin()
      + 3000.0 * (420.0 * angle).sin()
      + 1500.0 * (700.0 * angle).sin()
    fade = F64(min(age - 6000, 18_000 - age).clamp(0, 960)) / 960.0
    i16((voice.round() / 4.0 * fade).round().to_int_clamped())
  })

  var damaged = zeros(4800) + speech.with_hiss(words, 20) + zeros(4800)
  clicks = [14_800, 38_800, 62_800].first_items(each(3, 0))
  for at in clicks { damaged[at] += 8000 }
  expect entries(mended(damaged).0)
    == clicks.map(at => (Size(at), Size(1), Kind.click, Outcome.mended))
}

test "silence at either end changes nothing that's listed" {
  set_time_limit(120s)
  rate: SampleRate = each(16_000, 48_000)
  changed = List.filled_by(24, seed => seed).filter(seed => {
    var rng = random.new(seed)
    var sound = match seed % 3 {
      0 => speech.vowel(rate, seed)
      1 => speech.sibilant(rate, seed)
      else => speech.with_hiss(speech.words(rate, seed).map(sample => sample / 4), 60)
    }

    for _ in 0..rng.below(3) { sound[rng.below(sound.size)] += 8000 }
    sizes =
      List.filled_by(2, _ => if rng.chance(0.2) { 0 } else { rng.between(rate / 1000, rate / 5) })
    expected = mended(sound, default_settings(rate)).0
      .map(damage => Damage { ..damage, start: sizes[0] + damage.start })
    mended(zeros(sizes[0]) + sound + zeros(sizes[1]), default_settings(rate)).0 != expected
  })

  expect changed == []
}

test "silent ends may be dithered, or have clicks of their own" {
  sound = speech.with_hiss(speech.words(48_000, 1).map(sample => sample / 4), 60)
  dither = speech.with_hiss(zeros(4800), 1)
  expect mended(dither + sound + dither).0 == []

  var damaged = zeros(4800) + sound + zeros(4800)
  clicks = [2000, damaged.size - 2000]
  for at in clicks { damaged[at] = 8000 }
  expect entries(mended(damaged).0)
    == clicks.map(at => (Size(at), Size(1), Kind.click, Outcome.mended))
}

test "a square click at the end of a word isn't carried on into the pause" {
  pause = Span { start: 10_000, end: 24_000 }
  original = speech.with_hiss(speech.with_pause(speech.hum(48_000, 140.0), pause, 960), 20)
  (length, lead, height) = (each(60, 100, 140), each(0, 20), each(i16(4000), i16(-16_000)))
  var damaged = copy original
  end = 10_000 - lead
  for edit sample in damaged[end - length..end] { sample += height }

  (_, samples) = mended(damaged)
  expect samples[10_000..].all(sample => sample.abs() <= 100)
  expect speech.improvement(original, damaged, samples) > 10.0
}
