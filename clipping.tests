import random
import ./answers { at_48_khz, mended, shrunken }
import ./mend { Settings, default_settings }
import ./speech
import ./states { damaged_spans }

fn found(samples: [i16], rate: SampleRate) -> List<Span> {
  damaged_spans(find_peaks(samples, none, rate))
}

fn runs_at(samples: [i16], level: Int) -> List<Span> {
  damaged_spans(samples.map(sample => if sample.abs() == level { State.clipped } else { :intact }))
}

test "every clipped sample is found, in light clipping and in heavy" {
  level: i16 = each(1500, 6000, 9000)
  samples = speech.clipped(speech.vowel(48_000, each(0..4)), level)
  expect found(samples, 48_000) == runs_at(samples, level)
}

test "takes that were clipped at different levels are each found" {
  first = speech.clipped(speech.vowel(48_000, 1), 8000)
  second = speech.clipped(speech.vowel(48_000, 2, peak: 5000.0), 3000)
  expect found(first + second, 48_000).size
    == runs_at(first, 8000).size + runs_at(second, 3000).size
}

test "a click above the ceiling doesn't hide it" {
  var samples = speech.clipped(speech.vowel(48_000, 1), 8000)
  expected = runs_at(samples, 8000)
  quiet = expected[4].end + 20
  samples[quiet..quiet + 4].fill(25_000)
  expect found(samples, 48_000) == expected
}

test "speech that wasn't clipped has no flat tops" {
  rate: SampleRate = each(8_000, 48_000)
  expect found(speech.phrase(rate, each(0..4)), rate).is_empty()
}

test "coarse samples that repeat weren't clipped" {
  rate: SampleRate = each(8_000, 48_000)
  expect found(speech.coarse(speech.phrase(rate, each(0..4))), rate).is_empty()
}

test "the crests of a hum weren't clipped" {
  hum = List.filled_by(4800, i => 1500.0 * (314.0 * F64(i) / 48_000.0).sin())
  expect found(hum.map(value => i16(value.round().to_int_clamped())), 48_000).is_empty()
}

test "a click that hits full scale isn't a peak" {
  var samples = speech.vowel(48_000, each(0..4))
  samples[5000..5008].fill(each(32_767, -32_768))
  expect found(samples, 48_000).is_empty()
}

test "peaks that are too brief to look flat are found from flat ones on the other side" {
  samples = speech.clipped(speech.vowel(8_000, 2), 7000)
  expect found(samples, 8_000) == runs_at(samples, 7000)
}

test "four brief peaks at one height show a ceiling, and three may be chance" {
  (count, sound) = (each(3, 4), speech.vowel(8_000, 1)[..800].list())
  level = i16(sound.map(sample => sample.abs()).sorted()[sound.size - count])
  samples = speech.clipped(sound, level)
  expect found(samples, 8_000) == if count == 4 { runs_at(samples, level) } else { [] }
}

test "the equal crests of an exact tone weren't clipped" {
  rate: SampleRate = each(8_000, 16_000, 48_000)
  expect found(speech.hum(rate, each(100.0, 250.0, 440.0, 1000.0)), rate).is_empty()
}

test "a brief peak only counts within a second of a flat top" {
  var samples = speech.clipped(speech.vowel(8_000, 2), 7000)
  crest: List<i16> = [0, 2000, 4000, 5500, 6500, 7000, 6500, 5500, 4000, 2000, 0]
  (distance, is_found) = each((6_000, true), (8_000, false))
  samples += List.filled(distance, i16(0)) + crest
  expect found(samples, 8_000).any(peak => peak.start == samples.size - 6) == is_found
}

test "a flat top only counts from 1,024 up" {
  level: i16 = each(1023, 1024)
  samples = speech.clipped(speech.vowel(48_000, 1, peak: 4000.0), level)
  expect found(samples, 48_000).is_empty() == (level == 1023)
}

test "every sample of a top that ripples is found, even under an offset" {
  flat = speech.clipped(speech.vowel(48_000, each(0..4)), 6000)
  samples = speech.with_offset(speech.with_hiss(flat, each(1, 2)), each(0, 300))
  peaks = found(samples, 48_000)
  for run in runs_at(flat, 6000) {
    expect peaks.any(peak => peak.start <= run.start and run.end <= peak.end)
  }
}

test "the crests of a tone or of coarse samples weren't clipped, though they're dithered" {
  rate: SampleRate = each(8_000, 48_000)
  sound = each(speech.hum(rate, 250.0), speech.coarse(speech.phrase(rate, 1)))
  expect found(speech.with_hiss(sound, each(1, 2)), rate).is_empty()
}

test "clipped peaks are rebuilt outward, close to what they were" {
  // At 8 kHz a peak is only a sample or two, which say little about their neighbors.
  (rate, decibels) = each((8_000, 0.0), (48_000, 10.0))
  original = speech.vowel(rate, each(0..3))
  damaged = speech.clipped(original, 7000)

  (report, samples) = mended(damaged, default_settings(rate))
  expect report.all(damage => damage.kind == :clipped and damage.outcome == :mended)
  for at, sample in damaged {
    match sample {
      7000 => expect samples[at] >= 7000
      -7000 => expect samples[at] <= -7000
      else => expect samples[at] == sample
    }
  }

  expect speech.improvement(original, damaged, samples) > decibels
}

test "peaks that are all too brief to look flat aren't cut down as clicks" {
  damaged = speech.clipped(speech.vowel(16_000, 178), 10_000)
  expect shrunken(damaged, mended(damaged, default_settings(16_000)).1, 10_000) == []
}

test "a peak that leaps to the other ceiling isn't cut down as a dropout" {
  damaged = speech.clipped(speech.phrase(16_000, 181), 11_995)
  expect shrunken(damaged, mended(damaged, default_settings(16_000)).1, 11_995) == []
}

// It takes a few clipped samples to show a ceiling, so the lightest clipping here cuts ten.
test "no sample that was really clipped is made smaller" (seed: u16, is_bright: Bool) {
  set_time_limit(120s)
  rate: SampleRate = [8_000, 16_000, 22_050][seed % 3]
  sound = if is_bright { speech.phrase(rate, seed) } else { speech.vowel(rate, seed) }
  heights = sound.map(sample => sample.abs()).sorted().reversed()
  for count in [10, 30, 100, 500] {
    level = i16(heights[count])
    damaged = speech.clipped(sound, level)
    (_, samples) = mended(damaged, default_settings(rate))
    expect shrunken(damaged, samples, level).filter(at => sound[at].abs() > level) == []
  }
}

test "peaks clipped at full scale are reported, and mended once the volume is halved" {
  half = speech.vowel(16_000, 1, peak: 24_000.0)
  damaged = half.map(sample => i16((2 * Int(sample)).clamp(-32_768, 32_767)))
  (report, samples) = mended(damaged, default_settings(16_000))
  expect report.size > 0 and report.all(damage => damage.outcome == :no_headroom)
  expect samples == damaged

  quieter = damaged.map(sample => sample / 2)
  (second_report, rebuilt) = mended(quieter, default_settings(16_000))
  expect second_report.map(damage => damage.outcome) == List.filled(report.size, :mended)
  expect speech.improvement(half, quieter, rebuilt) > 10.0
}

test "clipping under a little noise is mended if its level is given" {
  original = speech.vowel(16_000, 1)
  var damaged = speech.clipped(original, 7000)
  for at, edit sample in damaged { sample += i16(at % 7 - 3) }

  (_, samples) = mended(damaged, Settings { ..default_settings(16_000), clip_level: 6990 })
  expect speech.improvement(original, damaged, samples) > 10.0
}

test "flat peaks that rise steeply aren't cut down, with or without their level" {
  original = speech.pulses()
  damaged = speech.clipped(original, 12_000)
  expect damaged.count(sample => sample.abs() == 12_000) == 91

  (_, samples) = mended(damaged, Settings { ..at_48_khz, clip_level: each(none, 12_000) })
  expect shrunken(damaged, samples, 12_000) == []
  expect speech.improvement(original, damaged, samples) >= 0.0
}

test "peaks whose tops ripple aren't cut down, and flat ones are still mended well" {
  (ripple, decibels) = each((1, 0.0), (0, 20.0))
  original = speech.pulses()
  var damaged = speech.clipped(original, 10_000)
  for i, edit sample in damaged { sample += i16(ripple * (i % 5 - 2)) }
  expect damaged.count(sample => sample.abs() >= 9998) == 143

  (_, samples) = mended(damaged)
  expect shrunken(damaged, samples, 9998) == []
  expect speech.improvement(original, damaged, samples) >= decibels
}

// Clips voices of either polarity at any level. Returns the seeds for which a sample that was
// really clipped shrinks, whatever it was taken for, or the voice ends further from the original.
fn harmed_by_clipping(ripple: Int) -> List<Int> {
  List.filled_by(32, seed => seed).filter(seed => {
    var rng = random.new(seed)
    voice = if seed % 2 == 0 { speech.pulses(seed % 8 == 0) } else { speech.vowel(48_000, seed) }
    sign = i16(2 * rng.below(2) - 1)
    original = voice[2900..5900].map(sample => sign * sample)
    top = original.map(sample => Int(sample).abs()).max() else 0
    level = rng.between(top / 3, 19 * top / 20)
    damaged = speech.with_hiss(speech.clipped(original, i16(level)), ripple)

    clip_level = if rng.chance(0.3) { level } else { none }
    (_, samples) = mended(damaged, Settings { ..at_48_khz, clip_level })
    shrunken(damaged, samples, level - ripple).any(at => original[at].abs() >= level)
      or speech.improvement(original, damaged, samples) < 0.0
  })
}

test "no clipped voice is harmed, however steeply it rises" {
  set_time_limit(120s)
  expect harmed_by_clipping(0) == []
}

test "no clipped voice is harmed if its tops ripple by up to 2" {
  set_time_limit(120s)
  expect harmed_by_clipping(each(1, 2)) == []
}

test "a click that leaps to the ceiling of a clipped voice is still a click" {
  (original, length) = (speech.pulses(), each(1, 7))
  var damaged = speech.clipped(original, 12_000)
  damaged[6300..6300 + length].fill(each(12_000, -12_000))

  (report, samples) = mended(damaged, Settings { ..at_48_khz, clip_level: each(none, 12_000) })
  around = report.filter(damage => 6100 < damage.start < 6490)
  expect around.map(damage => (damage.kind, damage.outcome)) == [(:click, :mended)]
  expect samples[6300..6310].all(sample => sample.abs() < 300)
}

test "a click doesn't make the clipped peak that it touches smaller" {
  var damaged = speech.clipped(speech.vowel(48_000, 1), 7000)
  peak = 4000 + (damaged[4000..].find(7000) else panic("it should be clipped"))
  speech.add_click(edit damaged, peak - 12, 12, 3000)

  (report, samples) = mended(damaged)
  expect report.any(
    damage => damage.kind == :click and damage.start < peak < damage.start + damage.length
  )
  for at, sample in damaged {
    if at >= peak and sample == 7000 { expect samples[at] >= 7000 }
  }
}

test "a click that hits full scale is mended, and isn't kept as a peak" {
  original = speech.vowel(48_000, each(0..3))
  var damaged = copy original
  damaged[5000..5008].fill(each(32_767, -32_768))

  (report, samples) = mended(damaged, Settings { ..at_48_khz, clip_level: each(none, 30_000) })
  expect report.map(damage => damage.outcome) == [:mended]
  expect speech.improvement(original, damaged, samples) > 30.0
}
