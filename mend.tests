import random
import ./answers { at_48_khz, listing_of, mended, shrunken }
import ./recordings { Recorder, Voice, plain_recording, with_holes, zeros }
import ./speech
import ./states { Span, samples_in }

test "a short dropout is mended, and a long one is reported and left alone" {
  original = speech.vowel(16_000, 2)
  var damaged = copy original
  damaged[800..880].fill(0)
  damaged[2000..2400].fill(0)

  (report, samples) = mended(damaged, default_settings(16_000))
  expect report == [
    Damage { start: 800, length: 80, kind: :dropout, outcome: :mended, is_capped: false },
    Damage { start: 2000, length: 400, kind: :dropout, outcome: :too_long, is_capped: false },
  ]
  expect samples[..800] == damaged[..800] and samples[880..] == damaged[880..]
  expect speech.improvement(original[..2000], damaged[..2000], samples[..2000]) > 10.0
}

test "crackle or static in a pause, or over a fade, is still listed" {
  (start, length) = (each(7_000, 9_400, 12_000), samples_in(each(5, 20, 50), 48_000))
  paused = speech.with_pause(speech.hum(48_000, 140.0), Span { start: 7_600, end: 16_000 }, 960)
  var samples = speech.with_hiss(paused, 4)
  speech.add_click(edit samples, start, length, each(1000, 9000))

  [damage] = mended(samples).0[..] else panic("there should be one")
  expect damage.kind == :click
  expect damage.start <= start and damage.start + damage.length >= start + length
}

test "clipped peaks are rebuilt outward, close to what they were" {
  // At 8 kHz a peak is only a sample or two, which say little about their neighbors.
  (rate, decibels) = each((8_000, 0.0), (48_000, 10.0))
  original = speech.vowel(rate, each(0..3))
  damaged = speech.clipped(original, 7000)

  (report, samples) = mended(damaged, default_settings(rate))
  expect report.all(damage => damage.kind == :clipped and damage.outcome == :mended)
  for at, sample in damaged {
    match sample {
      7000 => expect samples[at] >= 7000
      -7000 => expect samples[at] <= -7000
      else => expect samples[at] == sample
    }
  }

  expect speech.improvement(original, damaged, samples) > decibels
}

test "peaks that are all too brief to look flat aren't cut down as clicks" {
  damaged = speech.clipped(speech.vowel(16_000, 178), 10_000)
  expect shrunken(damaged, mended(damaged, default_settings(16_000)).1, 10_000) == []
}

test "a peak that leaps to the other ceiling isn't cut down as a dropout" {
  damaged = speech.clipped(speech.phrase(16_000, 181), 11_995)
  expect shrunken(damaged, mended(damaged, default_settings(16_000)).1, 11_995) == []
}

// It takes a few clipped samples to show a ceiling, so the lightest clipping here cuts ten.
test "no sample that was really clipped is made smaller" (seed: u16, is_bright: Bool) {
  set_time_limit(120s)
  rate: SampleRate = [8_000, 16_000, 22_050][seed % 3]
  sound = if is_bright { speech.phrase(rate, seed) } else { speech.vowel(rate, seed) }
  heights = sound.map(sample => sample.abs()).sorted().reversed()
  for count in [10, 30, 100, 500] {
    level = i16(heights[count])
    damaged = speech.clipped(sound, level)
    (_, samples) = mended(damaged, default_settings(rate))
    expect shrunken(damaged, samples, level).filter(at => sound[at].abs() > level) == []
  }
}

test "peaks clipped at full scale are reported, and mended once the volume is halved" {
  half = speech.vowel(16_000, 1, peak: 24_000.0)
  damaged = half.map(sample => i16((2 * Int(sample)).clamp(-32_768, 32_767)))
  (report, samples) = mended(damaged, default_settings(16_000))
  expect report.size > 0 and report.all(damage => damage.outcome == :no_headroom)
  expect samples == damaged

  quieter = damaged.map(sample => sample / 2)
  (second_report, rebuilt) = mended(quieter, default_settings(16_000))
  expect second_report.map(damage => damage.outcome) == List.filled(report.size, :mended)
  expect speech.improvement(half, quieter, rebuilt) > 10.0
}

test "clipping under a little noise is mended if its level is given" {
  original = speech.vowel(16_000, 1)
  var damaged = speech.clipped(original, 7000)
  for at, edit sample in damaged { sample += i16(at % 7 - 3) }

  (_, samples) = mended(damaged, Settings { ..default_settings(16_000), clip_level: 6990 })
  expect speech.improvement(original, damaged, samples) > 10.0
}

test "a crackle is mended" {
  rate: SampleRate = each(16_000, 48_000)
  original = speech.vowel(rate, each(0..3))
  var damaged = copy original
  for i in 0..12 {
    speech.add_click(edit damaged, rate / 20 + i * rate / 150, 1 + i % 5, 9000)
  }

  (report, samples) = mended(damaged, default_settings(rate))
  expect report.size == 12
  expect report.all(damage => damage.kind == :click and damage.outcome == :mended)
  expect speech.improvement(original, damaged, samples) > 15.0
}

test "crackle early in a word is mended" {
  original = speech.with_hiss(speech.words(48_000, 8), 4)
  var damaged = copy original
  speech.add_click(edit damaged, 31723, 233, 9000)

  (report, samples) = mended(damaged)
  expect report.size == 1
  expect speech.improvement(original, damaged, samples) > 6.0
}

test "crackle is found anywhere in a vowel, whatever came before that" (
  seed: u16,
  is_after_s: Bool,
) {
  var rng = random.new(seed)
  lead_in = if is_after_s { speech.sibilant(48_000, seed) } else { zeros(9600) }
  onset = rng.between(4000, 6000)
  word = lead_in.last_items(onset) + speech.vowel(48_000, seed)
  var samples = speech.with_hiss(speech.with_pause(word, Span { start: onset, end: onset }, 480), 4)
  (start, length) = (onset + rng.between(720, 3840), rng.between(1, 384))
  speech.add_click(edit samples, start, length, 9000)

  expect mended(samples).0
    .any(damage => damage.start <= start and damage.start + damage.length >= start + length)
}

// A click in a loud hiss can be missed, so this too holds the library to today's share.
test "most clicks anywhere in words are mended, and no repair makes the words worse" {
  set_time_limit(120s)
  (rate, count, least) = each((16_000, 100, 72), (48_000, 60, 49))
  gains = List.filled_by(count, seed => {
    original = speech.with_hiss(speech.words(rate, seed), 4)
    var damaged = copy original, rng = random.new(seed)
    length = rng.between(1, samples_in(8, rate))
    speech.add_click(edit damaged, rng.below(damaged.size - length), length, 9000)

    (_, samples) = mended(damaged, default_settings(rate))
    speech.improvement(original, damaged, samples)
  })

  expect gains.all(decibels => decibels >= 0.0)
  expect gains.count(decibels => decibels > 10.0) >= least
}

test "a click that hits full scale is mended, and isn't kept as a peak" {
  original = speech.vowel(48_000, each(0..3))
  var damaged = copy original
  damaged[5000..5008].fill(each(32_767, -32_768))

  (report, samples) = mended(damaged, Settings { ..at_48_khz, clip_level: each(none, 30_000) })
  expect report.map(damage => damage.outcome) == [:mended]
  expect speech.improvement(original, damaged, samples) > 30.0
}

test "crackle that overloads the recorder is mended, and isn't kept as peaks" {
  original = speech.vowel(48_000, 1)
  var damaged = copy original
  speech.add_noise(edit damaged, Span { start: 5000, end: 5200 }, 40_000.0)

  (report, samples) = mended(damaged)
  expect speech.improvement(original, damaged, samples) > 20.0
  expect report.map(damage => (damage.kind, damage.outcome)) == [(:click, :mended)]
}

// At 8 kHz a loud voice is itself nearly as rough as crackle, so README.md lists that as a gap.
test "crackle is one click, however hard it overloads the recorder" (seed: u16, is_long: Bool) {
  var rng = random.new(seed)
  rate: SampleRate = [16_000, 44_100, 48_000][seed % 3]
  (shortest, longest) = if is_long { (rate / 80, rate / 15) } else { (rate / 1000, rate / 125) }
  start = rng.between(rate / 50, rate / 10)
  burst = Span { start, end: start + rng.between(shortest, longest) }
  original = speech.vowel(rate, seed, peak: 8000.0)
  var damaged = copy original
  speech.add_noise(edit damaged, burst, 25_000.0 + 50_000.0 * rng.float())

  clip_level = if rng.chance(0.5) { 30_000 } else { none }
  (report, samples) = mended(damaged, Settings { ..default_settings(rate), clip_level })
  expect report.map(damage => damage.kind) == [:click]
  if is_long {
    expect samples == damaged
  } else {
    expect speech.improvement(original, damaged, samples) > 10.0
  }
}

test "a burst of crackle beyond the limit is reported whole, wherever it falls" {
  start: Size = 1100 + 80 * each(0..8)
  var damaged = speech.vowel(16_000, 1)
  speech.add_click(edit damaged, start, 320, 9000)

  (report, samples) = mended(damaged, default_settings(16_000))
  expect report
    == [Damage { start, length: 320, kind: :click, outcome: :too_long, is_capped: false }]
  expect samples == damaged
}

// Expects the list to have just one click, which starts at most a millisecond before `leap`, and
// lasts from `fall` samples after it to twice that. Returns its outcome and the repaired samples.
fn expect_thump(
  recorded: [i16],
  leap: Size,
  fall: Size,
  settings: Settings,
) -> (repairs.Outcome, List<i16>) {
  (report, samples) = mended(recorded, settings)
  expect report.map(damage => damage.kind) == [:click]
  expect 0 <= leap - report[0].start <= settings.sample_rate / 1000
  expect fall <= report[0].start + report[0].length - leap <= 2 * fall
  (report[0].outcome, samples)
}

test "a long thump is reported whole, and left alone" {
  (rate, leap, height, decay, fall) = each(
    (48_000, 10_000, 16_000.0, 480.0, 1_106),
    (48_000, 10_000, -16_000.0, 960.0, 2_211),
    (16_000, 3_333, 16_000.0, 160.0, 369),
  )
  damaged = speech.with_thump(plain_recording(rate), leap, height, decay)
  expect expect_thump(damaged, leap, fall, default_settings(rate)) == (:too_long, damaged)
}

test "a long thump in a pause is reported whole, and left alone" {
  hiss = speech.with_hiss(zeros(24_000), 20)
  damaged = speech.with_thump(hiss, 10_000, 4000.0, 480.0)
  expect expect_thump(damaged, 10_000, 1_106, default_settings(48_000)) == (:too_long, damaged)
}

test "a short thump is rebuilt whole, unless the limit is shorter" {
  (original, settings) = (plain_recording(), default_settings(48_000))
  damaged = speech.with_thump(original, 10_000, 16_000.0, 90.0)
  (outcome, samples) = expect_thump(damaged, 10_000, 208, settings)
  expect outcome == :mended and speech.improvement(original, damaged, samples) >= 12.0
  expect expect_thump(damaged, 10_000, 208, Settings { ..settings, max_length: 150 })
    == (:too_long, damaged)
}

// A steady voice, an "s", a phrase or some words, as the seed chooses.
fn speech_under_thump(rate: SampleRate, seed: u16) -> List<i16> {
  match seed % 5 {
    0 => Voice.hum.sound(rate, seed)
    1 => speech.vowel(rate, seed)
    2 => speech.sibilant(rate, seed)
    3 => speech.phrase(rate, seed)
    else => speech.words(rate, seed)
  }
}

test "any thump of twice the speech's height is one whole click" (recorder: Recorder, seed: u16) {
  set_time_limit(120s)
  var rng = random.new(seed)
  (rate, side) = (recorder.rate, recorder.rate / 40)
  sound = speech.with_hiss(speech_under_thump(rate, seed).map(sample => sample / 4), 4)
  fall_ms = [3.0, 3.0 + 7.0 * rng.float(), 10.0 + 90.0 * rng.float(), 100.0][rng.below(4)]
  fall = (fall_ms * F64(rate) / 1000.0).ceil().to_int() else panic("not finite")
  leap = rng.between(side, sound.size - fall - side)

  // Most are as faint as the rule allows, given that the speech may step against the leap.
  sign = if rng.chance(0.5) { 1 } else { -1 }
  peak = sound[leap - side..leap + fall + side].map(sample => Int(sample).abs()).max() else 0
  least = max(2000, 2 * peak) + max(sign * (Int(sound[leap - 1]) - sound[leap]), 0)
  height = sign * (if rng.chance(0.7) { least } else { rng.between(least, 26_000) })
  original =
    speech.with_offset(sound, if rng.chance(0.5) { 0 } else { i16(rng.between(-1000, 1000)) })
  damaged = speech.with_thump(original, leap, F64(height), F64(fall) / 10.0.ln())

  (outcome, samples) = expect_thump(damaged, leap, fall, default_settings(rate))
  if outcome == :mended {
    expect speech.improvement(original, damaged, samples) > 0.0
  } else {
    expect outcome == :too_long and samples == damaged
  }
}

test "a pause or a consonant just before a thump isn't listed with it" {
  // The pause begins at 4,998, and the "t" at 5,998.
  leap: Size = each(5_110, 6_060, 6_160)
  damaged = speech.with_thump(
    speech.phrase(16_000, each(0..4)).map(sample => sample / 3),
    leap,
    20_000.0,
    160.0,
  )
  expect expect_thump(damaged, leap, 369, default_settings(16_000)) == (:too_long, damaged)
}

test "damage 25 ms after a thump is listed by itself, though the thump's tail goes on" {
  (voice, next) = (plain_recording(), 10_000 + 4_800 + 1_200)
  var samples = speech.with_thump(voice, 10_000, 20_000.0, 4_800.0 / 10.0.ln())
  kind: repairs.Kind = each(:click, :dropout)
  if kind == :click {
    samples = speech.with_thump(samples, next, -16_000.0, 90.0)
  } else {
    samples[next..next + 240].fill(0)
  }

  (report, _) = mended(samples)
  expect report.map(damage => (damage.start, damage.kind, damage.outcome))
    == [(10_000, :click, :too_long), (next, kind, :mended)]
}

test "a dropout to hiss is found under a thump's tail" {
  start: Size = 16_000 + 500 * each(0..8)
  hole = Span { start, end: start + each(240, 1_920) }
  cut = with_holes(speech.hum(48_000, 140.0), [hole], 4)
  samples = speech.with_thump(cut, 10_000, 20_000.0, 2000.0)
  (report, _) = mended(samples)
  expect report[0].start == 10_000 and listing_of([hole], report[1..]) == :exact
}

test "static is reported and left alone" {
  var damaged = speech.vowel(48_000, 1)
  speech.add_click(edit damaged, 2000, 4800, 9000)

  (report, samples) = mended(damaged)
  expect report.map(damage => (damage.kind, damage.outcome)) == [(:click, :too_long)]
  expect samples == damaged
}

test "a click doesn't make the clipped peak that it touches smaller" {
  var damaged = speech.clipped(speech.vowel(48_000, 1), 7000)
  peak = 4000 + (damaged[4000..].find(7000) else panic("it should be clipped"))
  speech.add_click(edit damaged, peak - 12, 12, 3000)

  (report, samples) = mended(damaged)
  expect report.any(
    damage => damage.kind == :click and damage.start < peak < damage.start + damage.length
  )
  for at, sample in damaged {
    if at >= peak and sample == 7000 { expect samples[at] >= 7000 }
  }
}

test "the usual limit is 10 ms" {
  expect default_settings(44_100) == Settings {
    sample_rate: 44_100,
    max_length: 441,
    clip_level: none,
    click_threshold: 10.0,
    peak_level: none,
  }
}

test "an empty recording has no damage" {
  var samples = List<i16>()
  expect repair(edit samples, default_settings(48_000)).is_empty()
}

test "settings that are out of range are refused" {
  var samples: List<i16> = [1, 2, 3]
  usual = default_settings(48_000)
  expect repair(edit samples, default_settings(each(-1, 0, 7_999, 384_001))) fails :sample_rate
  expect repair(edit samples, Settings { ..usual, max_length: -1 }) fails :max_length
  expect repair(edit samples, Settings { ..usual, clip_level: each(0, 32_769) }) fails :clip_level
  expect repair(edit samples, Settings {
    ..usual,
    click_threshold: each(1.0, F64.nan()),
  }) fails :click_threshold
}

fn is_extreme(sample: i16) -> Bool { sample is 32_767 | -32_767 | -32_768 }

// Whether too few of the samples near a stretch are unlisted. A proof allows `no_context` when the
// solver gives up too, so the tests that use this show that it doesn't.
fn lacks_sound(damage: Damage, report: [Damage], size: Size, settings: Settings) -> Bool {
  reach = max(settings.sample_rate / 40, 2 * damage.length)
  (start, end) = (max(damage.start - reach, 0), min(damage.start + damage.length + reach, size))
  listed =
    report.sum(other => max(min(other.start + other.length, end) - max(other.start, start), 0))
  end - start - listed < max(settings.sample_rate / 500, 2 * damage.length)
}

// The spec's rules, checked on one call without using any of the library's own helpers.
fn expect_rules(recorded: [i16], settings: Settings) {
  (report, samples) = mended(recorded, settings)
  var untouched_from = 0
  for i, damage in report {
    (start, end) = (damage.start, damage.start + damage.length)
    expect start < end <= samples.size and (i == 0 or start > untouched_from)
    expect samples[untouched_from..start] == recorded[untouched_from..start]
    expect (damage.outcome == :too_long) == (damage.length > settings.max_length)
    expect damage.outcome == :mended or samples[start..end] == recorded[start..end]
    expect damage.outcome != :no_context or lacks_sound(damage, report, samples.size, settings)
    expect damage.outcome == :too_long
      or (damage.outcome == :no_headroom)
        == (damage.kind == :clipped and recorded[start..end].all(sample => is_extreme(sample)))
    for at in start..end {
      if damage.kind == :clipped {
        expect samples[at].sign() == recorded[at].sign()
        expect Int(samples[at]).abs() >= Int(recorded[at]).abs()
      }
    }

    untouched_from = end
  }

  expect samples[untouched_from..] == recorded[untouched_from..]
}

type Harm = click(i16) | stuck(i16) | silence | clipping(i16) | square_wave(i16)

fn do_harm(edit samples: [i16], harm: Harm) {
  for at, edit sample in samples {
    sample = match harm {
      :click(height) => i16.wrap(Int(height) * (at * at + 1))
      :stuck(value) => value
      :silence => 0
      :clipping(level) => i16(Int(sample).clamp(-Int(level).abs(), Int(level).abs()))
      :square_wave(level) => if at / 4 % 2 == 0 { level } else { ~level }
    }
  }
}

test "the rules hold for any mix of damage" (harms: List<(u16, u8, Harm)>, limit: u8, level: u16) {
  var samples = speech.vowel(8_000, limit % 4)[..800].list()
  for (place, length, harm) in harms {
    start = Int(place) * 37 % samples.size
    do_harm(edit samples[start..].first_items(length), harm)
  }

  clip_level = if 1 <= level <= 32_768 { Int(level) } else { none }
  expect_rules(samples, Settings { ..default_settings(8_000), max_length: limit, clip_level })
}

test "the rules hold for any samples at all" (samples: List<i16>, rate: SampleRate, limit: Size) {
  expect_rules(samples, default_settings(rate))
  expect_rules(samples, Settings {
    sample_rate: rate,
    max_length: limit,
    clip_level: 9,
    click_threshold: 1.01,
    peak_level: none,
  })
}
