import random
import ./answers { entries, listing_of, mended }
import ./mend { default_settings }
import ./recordings { Voice, zeros }
import ./repairs { Kind, Outcome }
import ./speech

fn without_ticks(samples: [i16], rate: SampleRate) -> List<i16> {
  erased(samples, List.filled(samples.size, State.intact), rate)
}

test "a spike, a square, a decay or a burst of noise in hiss is erased" {
  var samples = speech.with_hiss(List.filled(2000, i16(0)), 20)
  match each(0..4) {
    0 => samples[1000] += 100
    1 => for edit sample in samples[1000..1100] { sample += 4000 }
    2 => samples = speech.with_thump(samples, 1000, 16_000.0, 15.0)
    else => speech.add_click(edit samples, 1000, 300, 4000)
  }

  expect without_ticks(samples, 48_000).all(sample => sample.abs() < 60)
}

test "a millisecond of the voice between two gaps isn't a tick" {
  start: Size = 1000 + 16 * each(0..8)
  silence = List.filled(100, i16(0))
  samples = silence + speech.hum(16_000, 140.0)[start..start + 16] + silence
  expect without_ticks(samples, 16_000) == samples
}

test "a voice has no ticks" {
  voice = each(speech.vowel(48_000, 1), speech.pulses())
  expect without_ticks(voice, 48_000) == voice
}

test "a dip in a clipped top isn't a tick" {
  var samples = List.filled(200, i16(8000))
  samples[100] = 7000
  states = samples.map(sample => if sample == 8000 { State.clipped } else { :intact })
  expect erased(samples, states, 48_000) == samples
}

test "crackle at the end of a word is mended, and the pause stays quiet" {
  pause = Span { start: 10_000, end: 24_000 }
  var damaged = speech.with_hiss(speech.with_pause(speech.hum(48_000, 140.0), pause, 960), 20)
  clicks = List.filled_by(each(4, 10), i => 10_000 + 200 * i)
  for at in clicks { damaged[at] += 16_000 }

  (report, samples) = mended(damaged)
  expect entries(report) == clicks.map(at => (Size(at), Size(1), Kind.click, Outcome.mended))
  expect samples[10_000..].all(sample => sample.abs() <= 100)
}

fn with_ticking_hole(hole: Span, tick: Size, height: i16) -> List<i16> {
  var voice = speech.hum(48_000, 140.0)
  voice[hole.start..hole.end].fill(0)
  voice[tick] = height
  speech.with_hiss(voice, 20)
}

test "a long dropout with a tick inside is reported whole, and left alone" {
  hole = Span { start: 10_000, end: 19_600 }
  damaged = with_ticking_hole(hole, 14_800, each(2000, 100))
  (report, samples) = mended(damaged)
  expect listing_of([hole], report) == :exact and samples == damaged
}

test "a short dropout with a tick inside is rebuilt whole" {
  hole = Span { start: 10_000, end: 10_240 }
  (report, samples) = mended(with_ticking_hole(hole, 10_120, 5000))
  expect listing_of([hole], report) == :exact and (samples[10_120] + 2313).abs() <= 500
}

fn vowel_or_hum(rate: SampleRate, seed: Int) -> List<i16> {
  if seed % 2 == 0 { Voice.vowel.sound(rate, seed) } else { Voice.hum.sound(rate, 7 * seed) }
}

test "no crackle at the end of a word makes the pause after it loud" {
  set_time_limit(120s)
  (rate, longest) = (each(16_000, 48_000), each(0.0, 0.2, 2.5))
  loud = List.filled_by(40, seed => seed).filter(seed => {
    var rng = random.new(seed)
    pause = Span { start: rate / 10, end: rate / 5 }
    fade = rng.between(samples_in(5, rate), samples_in(25, rate))
    original = speech.with_hiss(speech.with_pause(vowel_or_hum(rate, seed), pause, fade), 20)
    var damaged = copy original, at = pause.start + rng.between(-rate / 500, rate / 500)
    height = rng.between(4000, 30_000)
    for _ in 0..rng.between(2, 10) {
      length = 1 + rng.between(0, (longest * F64(rate) / 1000.0).to_int_clamped(0, rate))
      speech.add_click(edit damaged, at, length, height)
      at += length + rng.between(samples_in(2, rate), samples_in(7, rate))
    }

    (report, samples) = mended(damaged, default_settings(rate))
    quiet =
      List.filled_by(pause.size(), i => pause.start + i).filter(i => damaged[i] == original[i])

    // A long burst can hide the foot of the fade, and then it may all be a dropout that's too long.
    quiet.any(i => samples[i].abs() > 200)
      or report.any(
        damage => damage.kind != :click and (longest < 1.0 or damage.outcome == :mended)
      )
  })

  expect loud == []
}

type Remains = hiss | zeros | stuck

test "any dropout with a tick inside is still one dropout" {
  set_time_limit(120s)
  (rate, remains) = (each(16_000, 48_000), each(Remains.all))
  split = List.filled_by(40, seed => seed).filter(seed => {
    var rng = random.new(seed), voice = vowel_or_hum(rate, seed)
    length = rng.between(samples_in(3, rate), samples_in(if seed % 4 < 2 { 9 } else { 100 }, rate))
    start = rng.between(rate / 30, voice.size - length - rate / 30)
    (hole, last) = (Span { start, end: start + length }, voice[start])
    voice[start..hole.end].fill(0)
    var damaged = speech.with_hiss(voice, 4)
    if remains != :hiss {
      damaged[start..hole.end].fill(if remains == :stuck { last } else { 0 })
    }

    (size, margin) = (rng.between(1, rate / 8000), rate / 2000)
    tick = rng.between(start + margin, hole.end - margin - size)
    speech.add_click(edit damaged, tick, size, [50, 100, 2000, 20_000][rng.below(4)])

    (report, samples) = mended(damaged, default_settings(rate))
    listing_of([hole], report, default_settings(rate)) != :exact
      or (length > rate / 100 and samples != damaged)
  })

  expect split == []
}
