import random
import ./speech
import ./states { damaged_spans }

fn found(samples: [i16], rate: SampleRate) -> List<Span> {
  var states = List.filled(samples.size, State.intact)
  mark_dropouts(samples, edit states, rate)
  damaged_spans(states)
}

test "zeros and a stuck sample are found exactly" {
  rate: SampleRate = each(8_000, 48_000)
  gap = Span { start: rate / 10, end: rate / 10 + samples_in(each(1, 30), rate) }
  var samples = speech.vowel(rate, each(0..3))
  samples[gap.start..gap.end].fill(each(0, samples[gap.start]))
  expect found(samples, rate) == [gap]
}

test "a dropout to hiss is found" {
  rate: SampleRate = each(8_000, 48_000)
  gap = Span { start: rate / 10, end: rate / 10 + samples_in(each(2, 30), rate) }
  var samples = speech.vowel(rate, each(0..3)), rng = random.new(1)
  for at in gap.start..gap.end { samples[at] = i16(rng.between(-8, 8)) }
  expect found(samples, rate) == [gap]
}

test "dropouts a millisecond apart are each found" {
  var samples = speech.vowel(16_000, 1)
  gaps = List.filled_by(4, i => Span { start: 1000 + 64 * i, end: 1048 + 64 * i })
  for gap in gaps { samples[gap.start..gap.end].fill(0) }
  expect found(samples, 16_000) == gaps
}

test "speech and its pauses have no dropouts" {
  rate: SampleRate = each(8_000, 16_000, 48_000)
  expect found(List.filled_by(30, seed => speech.phrase(rate, seed)).flatten(), rate).is_empty()
}

test "coarse samples that repeat aren't dropouts" {
  expect found(speech.coarse(speech.phrase(16_000, each(0..4))), 16_000).is_empty()
}

test "a pause between two bursts of crackle isn't a dropout" {
  var samples = speech.phrase(48_000, 1)[..3000].list()
  for start in [300, 2000] { speech.add_click(edit samples, start, 240, 8000) }
  expect found(samples, 48_000).is_empty()
}

test "a pause between a click and a sharp start isn't a dropout" {
  var samples = speech.with_hiss(List.filled(3000, i16(0)) + speech.hum(48_000, 140.0), 20)
  speech.add_click(edit samples, each(1000, 2500), each(5, 240), 20_000)
  expect found(samples, 48_000).is_empty()
}

test "silence at either end of a recording isn't a dropout" {
  padding = List.filled(100, i16(0))
  expect found(padding + speech.vowel(8_000, 1) + padding, 8_000).is_empty()
}

test "the flat crests of a quiet hum aren't dropouts" {
  rate: SampleRate = each(8_000, 48_000)
  height = each(20.0, 200.0, 2000.0)
  hum = List.filled_by(rate / 10, i => height * (314.0 * F64(i) / F64(rate)).sin())
  expect found(hum.map(value => i16(value.round().to_int_clamped())), rate).is_empty()
}

test "true zeros under an offset are found exactly, in a voice or in a pause" {
  voice = each(speech.hum(48_000, 140.0), List.filled(24_000, i16(0)))
  var samples = speech.with_offset(speech.with_hiss(voice, each(1, 20)), each(100, -1000))
  gaps: List<Span> = [Span { start: 8_000, end: 8_240 }, Span { start: 10_000, end: 11_920 }]
  for gap in gaps { samples[gap.start..gap.end].fill(0) }
  expect found(samples, 48_000) == gaps
}

test "zeros and the hiss on an offset that they touch are one dropout" {
  var voice = speech.hum(48_000, 140.0)
  voice[10_000..11_920].fill(0)
  var samples = speech.with_offset(speech.with_hiss(voice, 1), each(100, -1000))
  start: Size = each(10_000, 11_000)
  samples[start..start + 920].fill(0)
  expect found(samples, 48_000) == [Span { start: 10_000, end: 11_920 }]
}

test "a pause on an offset isn't a dropout, even between digital silence and a sharp start" {
  word = speech.with_hiss(List.filled(3000, i16(0)) + speech.hum(48_000, 140.0), 4)
  expect found(List.filled(1000, i16(0)) + speech.with_offset(word, 1000), 48_000).is_empty()
}

test "a low, flat peak under hiss isn't taken for a gap on an offset" {
  tone = List.filled_by(4800, i => i16((1200.0 * (0.01 * F64(i)).sin()).to_int_clamped()))
  expect found(speech.with_hiss(speech.clipped(tone, 800), 4), 48_000).is_empty()
}
