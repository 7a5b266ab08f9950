// Tests that undamaged speech, and the pauses that it fades into, are left alone.

import math
import random
import ./answers { mended }
import ./durations { SampleRate, samples_in }
import ./mend { default_settings }
import ./recordings { Offset, Recorder, Voice }
import ./speech
import ./states { Span }

// Whether nothing is listed, and nothing changes.
fn is_left_alone(recorded: [i16], rate: SampleRate) -> Bool {
  mended(recorded, default_settings(rate)) == ([], recorded.list())
}

test "undamaged speech is left exactly as it is" {
  rate: SampleRate = each(8_000, 16_000, 44_100)
  original = speech.phrase(rate, each(0..6))
  (report, samples) = mended(original, default_settings(rate))
  expect report.is_empty()
  expect samples == original
}

test "a vowel of separate pulses has nothing listed" {
  expect mended(speech.pulses(is_soft: each(false, true))).0 == []
}

test "a voice over hiss is left alone, with or without a pause" {
  voice = speech.hum(48_000, 140.0)
  paused = speech.with_pause(voice, Span { start: 10_000, end: 11_920 }, 960)
  expect is_left_alone(speech.with_hiss(each(voice, paused), 20), 48_000)
}

test "a short pause that a voice fades into isn't filled, however faint the hiss" {
  start: Size = 3200 + each(0..20)
  paused = speech.with_pause(speech.hum(16_000, 140.0), Span { start, end: start + 128 }, 160)
  expect is_left_alone(speech.with_hiss(paused, 2), 16_000)
}

// Fades a sound out and in again, for a pause of 2 to 40 ms that's well inside it.
fn with_drawn_pause(sound: [i16], rate: SampleRate, seed: Int) -> List<i16> {
  var rng = random.new(seed)
  start = rng.between(samples_in(50, rate), sound.size - samples_in(100, rate))
  pause = Span { start, end: start + rng.between(samples_in(2, rate), samples_in(40, rate)) }
  speech.with_pause(sound, pause, rng.between(samples_in(5, rate), samples_in(25, rate)))
}

const hisses: List<Int> = [1, 4, 20, 60]

test "nothing is listed in or beside a pause that a voice fades into" (
  voice: Voice,
  recorder: Recorder,
  seed: u16,
) {
  paused = with_drawn_pause(voice.sound(recorder.rate, seed), recorder.rate, seed)
  for hiss in hisses {
    expect is_left_alone(speech.with_hiss(paused, hiss), recorder.rate)
  }
}

test "a quick fade of a smooth voice isn't mended as a click" {
  paused = speech.with_pause(speech.hum(8_000, 208.0), Span { start: 451, end: 605 }, 43)
  expect is_left_alone(speech.with_hiss(paused, 1), 8_000)
}

test "words that fade into their pauses are left alone" {
  set_time_limit(120s)
  (rate, count) = each((8_000, 100), (16_000, 50), (48_000, 10))
  for seed in 0..count {
    expect is_left_alone(speech.with_hiss(speech.words(rate, seed), hisses[seed % 4]), rate)
  }
}

test "a swell or a pause is left alone, with or without an offset" {
  var swollen = speech.hum(48_000, 140.0)
  paused = speech.with_pause(swollen, Span { start: 10_000, end: 11_920 }, 960)
  for i, edit sample in swollen[10_000..12_400] {
    swell = 16_000.0 * (math.pi * F64(i) / 2_400.0).sin().powi(2)
    sample += i16(swell.round().to_int_clamped())
  }

  recorded = speech.with_offset(speech.with_hiss(each(swollen, paused), 20), each(0, 100, -1000))
  expect is_left_alone(recorded, 48_000)
}

test "an \"s\" between pauses isn't taken for static under an offset" {
  words = speech.with_hiss(speech.words(8_000, 14), 4)
  expect is_left_alone(speech.with_offset(words, 1000), 8_000)
}

test "words and their pauses are left alone under any offset" (seed: u16, offset: Offset) {
  set_time_limit(120s)
  rate: SampleRate = [8_000, 16_000, 22_050][seed % 3]
  words = speech.with_hiss(speech.words(rate, seed), hisses[seed % 4])
  expect is_left_alone(speech.with_offset(words, offset), rate)
}

// A pause that falls anywhere can leave just a scrap of a sound, which is much like a click. So
// this holds the library to the share that it reaches today.
test "few pauses in a phrase have the sound beside them listed" {
  set_time_limit(120s)
  (rate, count, most) = each((8_000, 300, 13), (16_000, 200, 5), (48_000, 100, 1))
  listed = List.filled_by(count, seed => seed).filter(seed => {
    paused = with_drawn_pause(speech.phrase(rate, seed), rate, seed)
    not is_left_alone(speech.with_hiss(paused, hisses[seed % 4]), rate)
  })

  expect listed.size <= most
}
