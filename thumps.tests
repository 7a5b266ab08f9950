import random
import ./answers { listing_of, mended }
import ./mend { Settings, default_settings }
import ./recordings { Recorder, Voice, plain_recording, with_holes, zeros }
import ./repairs { Kind, Outcome }
import ./speech

fn starts(samples: [i16], rate: SampleRate) -> List<Size> {
  find_thumps(samples, rate).map(thump => thump.start)
}

test "speech has no thumps, even where it's cut in and out" {
  rate: SampleRate = each(8_000, 16_000, 48_000)
  var samples = List.filled_by(10, seed => speech.phrase(rate, seed)).flatten()
  expect starts(samples, rate) == []
  for start in 0..samples.size - rate / 20 by rate / 9 { samples[start..start + rate / 20].fill(0) }
  expect starts(samples, rate) == []
}

test "a click that dies away within 2 ms isn't a thump, and nor is a leap that stays" {
  vowel = speech.vowel(48_000, each(0..3), peak: 4000.0)
  expect starts(speech.with_thump(vowel, 3000, 16_000.0, each(10.0, 40.0, 1e9)), 48_000) == []
}

test "a square click or a stuck sample isn't a thump" {
  var samples = speech.vowel(48_000, each(0..3), peak: 4000.0)
  is_stuck = each(false, true)
  for edit sample in samples[3000..3000 + each(10, 100, 300)] {
    sample = if is_stuck { 16_000 } else { sample + 16_000 }
  }

  expect starts(samples, 48_000) == []
}

test "a thump that takes two samples to rise is found once" {
  var samples = speech.with_thump(speech.vowel(48_000, 1, peak: 1000.0), 3000, 16_000.0, 480.0)
  samples[3000] -= 8000
  expect starts(samples, 48_000) == [3000]
}

test "a thump that the recording cuts short is marked up to its end" {
  samples = speech.with_thump(speech.vowel(48_000, 1, peak: 4000.0), 8000, 16_000.0, 1500.0)
  var states = List.filled(samples.size, State.intact)
  mark_thumps(find_thumps(samples, 48_000), edit states, 48_000)
  expect states == List.filled(8000, State.intact) + List.filled(1600, State.click)
}

// Expects the list to have just one click, which starts at most a millisecond before `leap`, and
// lasts from `fall` samples after it to twice that. Returns its outcome and the repaired samples.
fn expect_thump(
  recorded: [i16],
  leap: Size,
  fall: Size,
  settings: Settings,
) -> (Outcome, List<i16>) {
  (report, samples) = mended(recorded, settings)
  expect report.map(damage => damage.kind) == [:click]
  expect 0 <= leap - report[0].start <= settings.sample_rate / 1000
  expect fall <= report[0].start + report[0].length - leap <= 2 * fall
  (report[0].outcome, samples)
}

test "a long thump is reported whole, and left alone" {
  (rate, leap, height, decay, fall) = each(
    (48_000, 10_000, 16_000.0, 480.0, 1_106),
    (48_000, 10_000, -16_000.0, 960.0, 2_211),
    (16_000, 3_333, 16_000.0, 160.0, 369),
  )
  damaged = speech.with_thump(plain_recording(rate), leap, height, decay)
  expect expect_thump(damaged, leap, fall, default_settings(rate)) == (:too_long, damaged)
}

test "a long thump in a pause is reported whole, and left alone" {
  hiss = speech.with_hiss(zeros(24_000), 20)
  damaged = speech.with_thump(hiss, 10_000, 4000.0, 480.0)
  expect expect_thump(damaged, 10_000, 1_106, default_settings(48_000)) == (:too_long, damaged)
}

test "a short thump is rebuilt whole, unless the limit is shorter" {
  (original, settings) = (plain_recording(), default_settings(48_000))
  damaged = speech.with_thump(original, 10_000, 16_000.0, 90.0)
  (outcome, samples) = expect_thump(damaged, 10_000, 208, settings)
  expect outcome == :mended and speech.improvement(original, damaged, samples) >= 12.0
  expect expect_thump(damaged, 10_000, 208, Settings { ..settings, max_length: 150 })
    == (:too_long, damaged)
}

// A steady voice, an "s", a phrase or some words, as the seed chooses.
fn speech_under_thump(rate: SampleRate, seed: u16) -> List<i16> {
  match seed % 5 {
    0 => Voice.hum.sound(rate, seed)
    1 => speech.vowel(rate, seed)
    2 => speech.sibilant(rate, seed)
    3 => speech.phrase(rate, seed)
    else => speech.words(rate, seed)
  }
}

test "any thump of twice the speech's height is one whole click" (recorder: Recorder, seed: u16) {
  set_time_limit(120s)
  var rng = random.new(seed)
  (rate, side) = (recorder.rate, recorder.rate / 40)
  sound = speech.with_hiss(speech_under_thump(rate, seed).map(sample => sample / 4), 4)
  fall_ms = [3.0, 3.0 + 7.0 * rng.float(), 10.0 + 90.0 * rng.float(), 100.0][rng.below(4)]
  fall = (fall_ms * F64(rate) / 1000.0).ceil().to_int() else panic("not finite")
  leap = rng.between(side, sound.size - fall - side)

  // Most are as faint as the rule allows, given that the speech may step against the leap.
  sign = if rng.chance(0.5) { 1 } else { -1 }
  peak = sound[leap - side..leap + fall + side].map(sample => Int(sample).abs()).max() else 0
  least = max(2000, 2 * peak) + max(sign * (Int(sound[leap - 1]) - sound[leap]), 0)
  height = sign * (if rng.chance(0.7) { least } else { rng.between(least, 26_000) })
  original =
    speech.with_offset(sound, if rng.chance(0.5) { 0 } else { i16(rng.between(-1000, 1000)) })
  damaged = speech.with_thump(original, leap, F64(height), F64(fall) / 10.0.ln())

  (outcome, samples) = expect_thump(damaged, leap, fall, default_settings(rate))
  if outcome == :mended {
    expect speech.improvement(original, damaged, samples) > 0.0
  } else {
    expect outcome == :too_long and samples == damaged
  }
}

test "a pause or a consonant just before a thump isn't listed with it" {
  // The pause begins at 4,998, and the "t" at 5,998.
  leap: Size = each(5_110, 6_060, 6_160)
  damaged = speech.with_thump(
    speech.phrase(16_000, each(0..4)).map(sample => sample / 3),
    leap,
    20_000.0,
    160.0,
  )
  expect expect_thump(damaged, leap, 369, default_settings(16_000)) == (:too_long, damaged)
}

test "damage 25 ms after a thump is listed by itself, though the thump's tail goes on" {
  (voice, next) = (plain_recording(), 10_000 + 4_800 + 1_200)
  var samples = speech.with_thump(voice, 10_000, 20_000.0, 4_800.0 / 10.0.ln())
  kind: Kind = each(:click, :dropout)
  if kind == :click {
    samples = speech.with_thump(samples, next, -16_000.0, 90.0)
  } else {
    samples[next..next + 240].fill(0)
  }

  (report, _) = mended(samples)
  expect report.map(damage => (damage.start, damage.kind, damage.outcome))
    == [(10_000, :click, :too_long), (next, kind, :mended)]
}

test "a dropout to hiss is found under a thump's tail" {
  start: Size = 16_000 + 500 * each(0..8)
  hole = Span { start, end: start + each(240, 1_920) }
  cut = with_holes(speech.hum(48_000, 140.0), [hole], 4)
  samples = speech.with_thump(cut, 10_000, 20_000.0, 2000.0)
  (report, _) = mended(samples)
  expect report[0].start == 10_000 and listing_of([hole], report[1..]) == :exact
}
