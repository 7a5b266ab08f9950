import random
import ./answers { mended }
import ./mend { Damage, default_settings }
import ./recordings { zeros }
import ./speech
import ./states { damaged_spans }

fn found(samples: [i16], rate: SampleRate, threshold: F64 = 10.0) -> List<Span> {
  var states = List.filled(samples.size, State.intact)
  mark_unpredicted_clicks(samples, edit states, threshold, rate)
  damaged_spans(states)
}

test "a click is found, even where two passages meet" {
  (start, length) = (each(3000, 3835, 3840), each(1, 10, 100))
  var samples = speech.vowel(48_000, each(0..3))
  speech.add_click(edit samples, start, length, 3000)
  [click] = found(samples, 48_000)[..] else panic("there should be one click")

  // A large error of the voice's own joins the click if it's within a quarter of a millisecond.
  expect start - 12 <= click.start <= start and click.end == start + length
}

test "a click on the first or the last sample is found" {
  var samples = speech.vowel(48_000, 1)
  at: Size = each(0, samples.size - 1)
  samples[at] += 9000
  [click] = found(samples, 48_000)[..] else panic("there should be one click")
  expect click.start <= at < click.end and click.size() <= 33
}

test "a click that decays smoothly is taken with its tail" {
  var samples = speech.vowel(48_000, each(0..3))
  for i in 0..100 {
    samples[5000 + i] += i16((8000.0 * (F64(-i) / 10.0).exp()).to_int_clamped())
  }

  [click] = found(samples, 48_000)[..] else panic("there should be one click")
  expect click.start == 5000 and 25 <= click.size() <= 100
}

test "the threshold decides how faint a click may be" {
  var samples = speech.vowel(48_000, 1)
  samples[5000] += 400
  expect found(samples, 48_000) == [Span { start: 5000, end: 5001 }]
  expect found(samples, 48_000, each(100.0, F64.infinity())).is_empty()
}

test "a plosive that dies away isn't a click" {
  expect found(List.filled_by(13, seed => speech.phrase(16_000, seed)).flatten(), 16_000).is_empty()
}

test "a small click just before a pulse is made smaller" {
  (height, decibels) = each((i16(500), 0.0), (i16(1000), 10.0))
  original = speech.pulses(is_soft: true)
  var damaged = copy original
  damaged[5970] += height
  expect speech.improvement(original, damaged, mended(damaged).1) > decibels
}

// A vowel of pulses, a steady vowel, a phrase or some words, at 48 kHz.
fn speech_under_small_click(seed: Int) -> List<i16> {
  match seed % 4 {
    0 => speech.pulses(is_soft: true)
    1 => speech.vowel(48_000, seed)
    2 => speech.phrase(48_000, seed)
    else => speech.with_hiss(speech.words(48_000, seed), 4)
  }
}

test "no click of one sample is made worse, however small it is and wherever it falls" {
  set_time_limit(120s)
  worse = List.filled_by(160, seed => seed).filter(seed => {
    var rng = random.new(seed)
    original = speech_under_small_click(seed)
    var at = rng.between(original.size / 4, 3 * original.size / 4), damaged = copy original

    // Half are moved on to a crest, which is where the voice is hardest to predict.
    is_on_crest = rng.chance(0.5)
    while is_on_crest and original[at + 1].abs() > original[at].abs() { at += 1 }
    damaged[at] += i16([150, 300, 500, 1000, 3000][rng.below(5)] * (2 * rng.below(2) - 1))
    speech.improvement(original, damaged, mended(damaged).1) < 0.0
  })

  expect worse == []
}

test "a small click in a vowel of sharp pulses doesn't get a pulse replaced" {
  (at, height) = each((4149, i16(-162)), (3625, i16(171)), (8992, i16(3017)))
  var damaged = speech.pulses()
  damaged[at] += height
  expect mended(damaged).0.all(damage => (damage.start, damage.length) == (at, 1))
}

test "a burst of noise early in a word is mended" {
  original = speech.with_hiss(speech.words(48_000, 8), 4)
  var damaged = copy original
  speech.add_click(edit damaged, 31723, 233, 9000)

  (report, samples) = mended(damaged)
  expect report.size == 1
  expect speech.improvement(original, damaged, samples) > 6.0
}

test "a burst of noise is found anywhere in a vowel, whatever came before that" (
  seed: u16,
  is_after_s: Bool,
) {
  var rng = random.new(seed)
  lead_in = if is_after_s { speech.sibilant(48_000, seed) } else { zeros(9600) }
  onset = rng.between(4000, 6000)
  word = lead_in.last_items(onset) + speech.vowel(48_000, seed)
  var samples = speech.with_hiss(speech.with_pause(word, Span { start: onset, end: onset }, 480), 4)
  (start, length) = (onset + rng.between(720, 3840), rng.between(1, 384))
  speech.add_click(edit samples, start, length, 9000)

  expect mended(samples).0
    .any(damage => damage.start <= start and damage.start + damage.length >= start + length)
}

// A click in a loud hiss can be missed, so this too holds the library to today's share.
test "most clicks anywhere in words are mended, and no repair makes the words worse" {
  set_time_limit(120s)
  (rate, count, least) = each((16_000, 100, 72), (48_000, 60, 49))
  gains = List.filled_by(count, seed => {
    original = speech.with_hiss(speech.words(rate, seed), 4)
    var damaged = copy original, rng = random.new(seed)
    length = rng.between(1, samples_in(8, rate))
    speech.add_click(edit damaged, rng.below(damaged.size - length), length, 9000)

    (_, samples) = mended(damaged, default_settings(rate))
    speech.improvement(original, damaged, samples)
  })

  expect gains.all(decibels => decibels >= 0.0)
  expect gains.count(decibels => decibels > 10.0) >= least
}

test "a burst of noise beyond the limit is reported whole, wherever it falls" {
  start: Size = 1100 + 80 * each(0..8)
  var damaged = speech.vowel(16_000, 1)
  speech.add_click(edit damaged, start, 320, 9000)

  (report, samples) = mended(damaged, default_settings(16_000))
  expect report
    == [Damage { start, length: 320, kind: :click, outcome: :too_long, is_capped: false }]
  expect samples == damaged
}
