// Tests the plain call as a whole: its settings, and the rules that hold for any recording.

import ./answers { mended }
import ./speech

test "a short dropout is mended, and a long one is reported and left alone" {
  original = speech.vowel(16_000, 2)
  var damaged = copy original
  damaged[800..880].fill(0)
  damaged[2000..2400].fill(0)

  (report, samples) = mended(damaged, default_settings(16_000))
  expect report == [
    Damage { start: 800, length: 80, kind: :dropout, outcome: :mended, is_capped: false },
    Damage { start: 2000, length: 400, kind: :dropout, outcome: :too_long, is_capped: false },
  ]
  expect samples[..800] == damaged[..800] and samples[880..] == damaged[880..]
  expect speech.improvement(original[..2000], damaged[..2000], samples[..2000]) > 10.0
}

test "the usual limit is 10 ms" {
  expect default_settings(44_100) == Settings {
    sample_rate: 44_100,
    max_length: 441,
    clip_level: none,
    click_threshold: 10.0,
    peak_level: none,
  }
}

test "an empty recording has no damage" {
  var samples = List<i16>()
  expect repair(edit samples, default_settings(48_000)).is_empty()
}

test "settings that are out of range are refused" {
  var samples: List<i16> = [1, 2, 3]
  usual = default_settings(48_000)
  expect repair(edit samples, default_settings(each(-1, 0, 7_999, 384_001))) fails :sample_rate
  expect repair(edit samples, Settings { ..usual, max_length: -1 }) fails :max_length
  expect repair(edit samples, Settings { ..usual, clip_level: each(0, 32_769) }) fails :clip_level
  expect repair(edit samples, Settings {
    ..usual,
    click_threshold: each(1.0, F64.nan()),
  }) fails :click_threshold
}

fn is_extreme(sample: i16) -> Bool { sample is 32_767 | -32_767 | -32_768 }

// Whether too few of the samples near a stretch are unlisted. A proof allows `no_context` when the
// solver gives up too, so the tests that use this show that it doesn't.
fn lacks_sound(damage: Damage, report: [Damage], size: Size, settings: Settings) -> Bool {
  reach = max(settings.sample_rate / 40, 2 * damage.length)
  (start, end) = (max(damage.start - reach, 0), min(damage.start + damage.length + reach, size))
  listed =
    report.sum(other => max(min(other.start + other.length, end) - max(other.start, start), 0))
  end - start - listed < max(settings.sample_rate / 500, 2 * damage.length)
}

// The spec's rules, checked on one call without using any of the library's own helpers.
fn expect_rules(recorded: [i16], settings: Settings) {
  (report, samples) = mended(recorded, settings)
  var untouched_from = 0
  for i, damage in report {
    (start, end) = (damage.start, damage.start + damage.length)
    expect start < end <= samples.size and (i == 0 or start > untouched_from)
    expect samples[untouched_from..start] == recorded[untouched_from..start]
    expect (damage.outcome == :too_long) == (damage.length > settings.max_length)
    expect damage.outcome == :mended or samples[start..end] == recorded[start..end]
    expect damage.outcome != :no_context or lacks_sound(damage, report, samples.size, settings)
    expect damage.outcome == :too_long
      or (damage.outcome == :no_headroom)
        == (damage.kind == :clipped and recorded[start..end].all(sample => is_extreme(sample)))
    for at in start..end {
      if damage.kind == :clipped {
        expect samples[at].sign() == recorded[at].sign()
        expect Int(samples[at]).abs() >= Int(recorded[at]).abs()
      }
    }

    untouched_from = end
  }

  expect samples[untouched_from..] == recorded[untouched_from..]
}

type Harm = click(i16) | stuck(i16) | silence | clipping(i16) | square_wave(i16)

fn do_harm(edit samples: [i16], harm: Harm) {
  for at, edit sample in samples {
    sample = match harm {
      :click(height) => i16.wrap(Int(height) * (at * at + 1))
      :stuck(value) => value
      :silence => 0
      :clipping(level) => i16(Int(sample).clamp(-Int(level).abs(), Int(level).abs()))
      :square_wave(level) => if at / 4 % 2 == 0 { level } else { ~level }
    }
  }
}

test "the rules hold for any mix of damage" (harms: List<(u16, u8, Harm)>, limit: u8, level: u16) {
  var samples = speech.vowel(8_000, limit % 4)[..800].list()
  for (place, length, harm) in harms {
    start = Int(place) * 37 % samples.size
    do_harm(edit samples[start..].first_items(length), harm)
  }

  clip_level = if 1 <= level <= 32_768 { Int(level) } else { none }
  expect_rules(samples, Settings { ..default_settings(8_000), max_length: limit, clip_level })
}

test "the rules hold for any samples at all" (samples: List<i16>, rate: SampleRate, limit: Size) {
  expect_rules(samples, default_settings(rate))
  expect_rules(samples, Settings {
    sample_rate: rate,
    max_length: limit,
    clip_level: 9,
    click_threshold: 1.01,
    peak_level: none,
  })
}
