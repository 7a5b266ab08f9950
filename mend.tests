import random
import ./answers { mended }
import ./recordings { zeros }
import ./speech
import ./states { Span, samples_in }

test "a short dropout is mended, and a long one is reported and left alone" {
  original = speech.vowel(16_000, 2)
  var damaged = copy original
  damaged[800..880].fill(0)
  damaged[2000..2400].fill(0)

  (report, samples) = mended(damaged, default_settings(16_000))
  expect report == [
    Damage { start: 800, length: 80, kind: :dropout, outcome: :mended, is_capped: false },
    Damage { start: 2000, length: 400, kind: :dropout, outcome: :too_long, is_capped: false },
  ]
  expect samples[..800] == damaged[..800] and samples[880..] == damaged[880..]
  expect speech.improvement(original[..2000], damaged[..2000], samples[..2000]) > 10.0
}

test "crackle or static in a pause, or over a fade, is still listed" {
  (start, length) = (each(7_000, 9_400, 12_000), samples_in(each(5, 20, 50), 48_000))
  paused = speech.with_pause(speech.hum(48_000, 140.0), Span { start: 7_600, end: 16_000 }, 960)
  var samples = speech.with_hiss(paused, 4)
  speech.add_click(edit samples, start, length, each(1000, 9000))

  [damage] = mended(samples).0[..] else panic("there should be one")
  expect damage.kind == :click
  expect damage.start <= start and damage.start + damage.length >= start + length
}

test "a crackle is mended" {
  rate: SampleRate = each(16_000, 48_000)
  original = speech.vowel(rate, each(0..3))
  var damaged = copy original
  for i in 0..12 {
    speech.add_click(edit damaged, rate / 20 + i * rate / 150, 1 + i % 5, 9000)
  }

  (report, samples) = mended(damaged, default_settings(rate))
  expect report.size == 12
  expect report.all(damage => damage.kind == :click and damage.outcome == :mended)
  expect speech.improvement(original, damaged, samples) > 15.0
}

test "crackle early in a word is mended" {
  original = speech.with_hiss(speech.words(48_000, 8), 4)
  var damaged = copy original
  speech.add_click(edit damaged, 31723, 233, 9000)

  (report, samples) = mended(damaged)
  expect report.size == 1
  expect speech.improvement(original, damaged, samples) > 6.0
}

test "crackle is found anywhere in a vowel, whatever came before that" (
  seed: u16,
  is_after_s: Bool,
) {
  var rng = random.new(seed)
  lead_in = if is_after_s { speech.sibilant(48_000, seed) } else { zeros(9600) }
  onset = rng.between(4000, 6000)
  word = lead_in.last_items(onset) + speech.vowel(48_000, seed)
  var samples = speech.with_hiss(speech.with_pause(word, Span { start: onset, end: onset }, 480), 4)
  (start, length) = (onset + rng.between(720, 3840), rng.between(1, 384))
  speech.add_click(edit samples, start, length, 9000)

  expect mended(samples).0
    .any(damage => damage.start <= start and damage.start + damage.length >= start + length)
}

// A click in a loud hiss can be missed, so this too holds the library to today's share.
test "most clicks anywhere in words are mended, and no repair makes the words worse" {
  set_time_limit(120s)
  (rate, count, least) = each((16_000, 100, 72), (48_000, 60, 49))
  gains = List.filled_by(count, seed => {
    original = speech.with_hiss(speech.words(rate, seed), 4)
    var damaged = copy original, rng = random.new(seed)
    length = rng.between(1, samples_in(8, rate))
    speech.add_click(edit damaged, rng.below(damaged.size - length), length, 9000)

    (_, samples) = mended(damaged, default_settings(rate))
    speech.improvement(original, damaged, samples)
  })

  expect gains.all(decibels => decibels >= 0.0)
  expect gains.count(decibels => decibels > 10.0) >= least
}

test "a burst of crackle beyond the limit is reported whole, wherever it falls" {
  start: Size = 1100 + 80 * each(0..8)
  var damaged = speech.vowel(16_000, 1)
  speech.add_click(edit damaged, start, 320, 9000)

  (report, samples) = mended(damaged, default_settings(16_000))
  expect report
    == [Damage { start, length: 320, kind: :click, outcome: :too_long, is_capped: false }]
  expect samples == damaged
}

test "static is reported and left alone" {
  var damaged = speech.vowel(48_000, 1)
  speech.add_click(edit damaged, 2000, 4800, 9000)

  (report, samples) = mended(damaged)
  expect report.map(damage => (damage.kind, damage.outcome)) == [(:click, :too_long)]
  expect samples == damaged
}

test "the usual limit is 10 ms" {
  expect default_settings(44_100) == Settings {
    sample_rate: 44_100,
    max_length: 441,
    clip_level: none,
    click_threshold: 10.0,
    peak_level: none,
  }
}

test "an empty recording has no damage" {
  var samples = List<i16>()
  expect repair(edit samples, default_settings(48_000)).is_empty()
}

test "settings that are out of range are refused" {
  var samples: List<i16> = [1, 2, 3]
  usual = default_settings(48_000)
  expect repair(edit samples, default_settings(each(-1, 0, 7_999, 384_001))) fails :sample_rate
  expect repair(edit samples, Settings { ..usual, max_length: -1 }) fails :max_length
  expect repair(edit samples, Settings { ..usual, clip_level: each(0, 32_769) }) fails :clip_level
  expect repair(edit samples, Settings {
    ..usual,
    click_threshold: each(1.0, F64.nan()),
  }) fails :click_threshold
}

fn is_extreme(sample: i16) -> Bool { sample is 32_767 | -32_767 | -32_768 }

// Whether too few of the samples near a stretch are unlisted. A proof allows `no_context` when the
// solver gives up too, so the tests that use this show that it doesn't.
fn lacks_sound(damage: Damage, report: [Damage], size: Size, settings: Settings) -> Bool {
  reach = max(settings.sample_rate / 40, 2 * damage.length)
  (start, end) = (max(damage.start - reach, 0), min(damage.start + damage.length + reach, size))
  listed =
    report.sum(other => max(min(other.start + other.length, end) - max(other.start, start), 0))
  end - start - listed < max(settings.sample_rate / 500, 2 * damage.length)
}

// The spec's rules, checked on one call without using any of the library's own helpers.
fn expect_rules(recorded: [i16], settings: Settings) {
  (report, samples) = mended(recorded, settings)
  var untouched_from = 0
  for i, damage in report {
    (start, end) = (damage.start, damage.start + damage.length)
    expect start < end <= samples.size and (i == 0 or start > untouched_from)
    expect samples[untouched_from..start] == recorded[untouched_from..start]
    expect (damage.outcome == :too_long) == (damage.length > settings.max_length)
    expect damage.outcome == :mended or samples[start..end] == recorded[start..end]
    expect damage.outcome != :no_context or lacks_sound(damage, report, samples.size, settings)
    expect damage.outcome == :too_long
      or (damage.outcome == :no_headroom)
        == (damage.kind == :clipped and recorded[start..end].all(sample => is_extreme(sample)))
    for at in start..end {
      if damage.kind == :clipped {
        expect samples[at].sign() == recorded[at].sign()
        expect Int(samples[at]).abs() >= Int(recorded[at]).abs()
      }
    }

    untouched_from = end
  }

  expect samples[untouched_from..] == recorded[untouched_from..]
}

type Harm = click(i16) | stuck(i16) | silence | clipping(i16) | square_wave(i16)

fn do_harm(edit samples: [i16], harm: Harm) {
  for at, edit sample in samples {
    sample = match harm {
      :click(height) => i16.wrap(Int(height) * (at * at + 1))
      :stuck(value) => value
      :silence => 0
      :clipping(level) => i16(Int(sample).clamp(-Int(level).abs(), Int(level).abs()))
      :square_wave(level) => if at / 4 % 2 == 0 { level } else { ~level }
    }
  }
}

test "the rules hold for any mix of damage" (harms: List<(u16, u8, Harm)>, limit: u8, level: u16) {
  var samples = speech.vowel(8_000, limit % 4)[..800].list()
  for (place, length, harm) in harms {
    start = Int(place) * 37 % samples.size
    do_harm(edit samples[start..].first_items(length), harm)
  }

  clip_level = if 1 <= level <= 32_768 { Int(level) } else { none }
  expect_rules(samples, Settings { ..default_settings(8_000), max_length: limit, clip_level })
}

test "the rules hold for any samples at all" (samples: List<i16>, rate: SampleRate, limit: Size) {
  expect_rules(samples, default_settings(rate))
  expect_rules(samples, Settings {
    sample_rate: rate,
    max_length: limit,
    clip_level: 9,
    click_threshold: 1.01,
    peak_level: none,
  })
}
