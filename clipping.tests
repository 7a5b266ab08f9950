import ./speech
import ./states { damaged_spans }

fn found(samples: [i16], rate: SampleRate) -> List<Span> {
  damaged_spans(find_peaks(samples, none, rate))
}

fn runs_at(samples: [i16], level: Int) -> List<Span> {
  damaged_spans(samples.map(sample => if sample.abs() == level { State.clipped } else { :intact }))
}

test "every clipped sample is found, in light clipping and in heavy" {
  level: i16 = each(1500, 6000, 9000)
  samples = speech.clipped(speech.vowel(48_000, each(0..4)), level)
  expect found(samples, 48_000) == runs_at(samples, level)
}

test "takes that were clipped at different levels are each found" {
  first = speech.clipped(speech.vowel(48_000, 1), 8000)
  second = speech.clipped(speech.vowel(48_000, 2, peak: 5000.0), 3000)
  expect found(first + second, 48_000).size
    == runs_at(first, 8000).size + runs_at(second, 3000).size
}

test "a click above the ceiling doesn't hide it" {
  var samples = speech.clipped(speech.vowel(48_000, 1), 8000)
  expected = runs_at(samples, 8000)
  quiet = expected[4].end + 20
  samples[quiet..quiet + 4].fill(25_000)
  expect found(samples, 48_000) == expected
}

test "speech that wasn't clipped has no flat tops" {
  rate: SampleRate = each(8_000, 48_000)
  expect found(speech.phrase(rate, each(0..4)), rate).is_empty()
}

test "coarse samples that repeat weren't clipped" {
  rate: SampleRate = each(8_000, 48_000)
  expect found(speech.coarse(speech.phrase(rate, each(0..4))), rate).is_empty()
}

test "the crests of a hum weren't clipped" {
  hum = List.filled_by(4800, i => 1500.0 * (314.0 * F64(i) / 48_000.0).sin())
  expect found(hum.map(value => i16(value.round().to_int_clamped())), 48_000).is_empty()
}

test "a click that hits full scale isn't a peak" {
  var samples = speech.vowel(48_000, each(0..4))
  samples[5000..5008].fill(each(32_767, -32_768))
  expect found(samples, 48_000).is_empty()
}

test "peaks that are too brief to look flat are found from flat ones on the other side" {
  samples = speech.clipped(speech.vowel(8_000, 2), 7000)
  expect found(samples, 8_000) == runs_at(samples, 7000)
}

test "four brief peaks at one height show a ceiling, and three may be chance" {
  (count, sound) = (each(3, 4), speech.vowel(8_000, 1)[..800].list())
  level = i16(sound.map(sample => sample.abs()).sorted()[sound.size - count])
  samples = speech.clipped(sound, level)
  expect found(samples, 8_000) == if count == 4 { runs_at(samples, level) } else { [] }
}

test "the equal crests of an exact tone weren't clipped" {
  rate: SampleRate = each(8_000, 16_000, 48_000)
  expect found(speech.hum(rate, each(100.0, 250.0, 440.0, 1000.0)), rate).is_empty()
}

test "a brief peak only counts within a second of a flat top" {
  var samples = speech.clipped(speech.vowel(8_000, 2), 7000)
  crest: List<i16> = [0, 2000, 4000, 5500, 6500, 7000, 6500, 5500, 4000, 2000, 0]
  (distance, is_found) = each((6_000, true), (8_000, false))
  samples += List.filled(distance, i16(0)) + crest
  expect found(samples, 8_000).any(peak => peak.start == samples.size - 6) == is_found
}

test "a flat top only counts from 1,024 up" {
  level: i16 = each(1023, 1024)
  samples = speech.clipped(speech.vowel(48_000, 1, peak: 4000.0), level)
  expect found(samples, 48_000).is_empty() == (level == 1023)
}

test "every sample of a top that ripples is found, even under an offset" {
  flat = speech.clipped(speech.vowel(48_000, each(0..4)), 6000)
  samples = speech.with_offset(speech.with_hiss(flat, each(1, 2)), each(0, 300))
  peaks = found(samples, 48_000)
  for run in runs_at(flat, 6000) {
    expect peaks.any(peak => peak.start <= run.start and run.end <= peak.end)
  }
}

test "the crests of a tone or of coarse samples weren't clipped, though they're dithered" {
  rate: SampleRate = each(8_000, 48_000)
  sound = each(speech.hum(rate, 250.0), speech.coarse(speech.phrase(rate, 1)))
  expect found(speech.with_hiss(sound, each(1, 2)), rate).is_empty()
}
