import random
import ./marks { damaged_spans }
import ./speech

fn found(samples: [i16], rate: SampleRate) -> List<Span> {
  var marks = List.filled(samples.size, Mark.intact)
  mark_dropouts(samples, edit marks, rate)
  damaged_spans(marks)
}

test "zeros and a stuck sample are found exactly" {
  rate: SampleRate = each(8_000, 48_000)
  gap = Span { start: rate / 10, end: rate / 10 + samples_in(each(1, 30), rate) }
  var samples = speech.vowel(rate, each(0..3))
  samples[gap.start..gap.end].fill(each(0, samples[gap.start]))
  expect found(samples, rate) == [gap]
}

test "a dropout to hiss is found" {
  rate: SampleRate = each(8_000, 48_000)
  gap = Span { start: rate / 10, end: rate / 10 + samples_in(each(2, 30), rate) }
  var samples = speech.vowel(rate, each(0..3)), rng = random.new(1)
  for at in gap.start..gap.end { samples[at] = i16(rng.between(-8, 8)) }
  expect found(samples, rate) == [gap]
}

test "dropouts a millisecond apart are each found" {
  var samples = speech.vowel(16_000, 1)
  gaps = List.filled_by(4, i => Span { start: 1000 + 64 * i, end: 1048 + 64 * i })
  for gap in gaps { samples[gap.start..gap.end].fill(0) }
  expect found(samples, 16_000) == gaps
}

test "speech and its pauses have no dropouts" {
  rate: SampleRate = each(8_000, 16_000, 48_000)
  expect found(List.filled_by(30, seed => speech.phrase(rate, seed)).flatten(), rate).is_empty()
}

test "coarse samples that repeat aren't dropouts" {
  expect found(speech.coarse(speech.phrase(16_000, each(0..4))), 16_000).is_empty()
}

test "a pause between two bursts of crackle isn't a dropout" {
  var samples = speech.phrase(48_000, 1)[..3000].list()
  for start in [300, 2000] { speech.add_click(edit samples, start, 240, 8000) }
  expect found(samples, 48_000).is_empty()
}

test "a pause between a click and a sharp start isn't a dropout" {
  var samples = speech.with_hiss(List.filled(3000, i16(0)) + speech.hum(48_000, 140.0), 20)
  speech.add_click(edit samples, each(1000, 2500), each(5, 240), 20_000)
  expect found(samples, 48_000).is_empty()
}

test "silence at either end of a recording isn't a dropout" {
  padding = List.filled(100, i16(0))
  expect found(padding + speech.vowel(8_000, 1) + padding, 8_000).is_empty()
}

test "the flat crests of a quiet hum aren't dropouts" {
  rate: SampleRate = each(8_000, 48_000)
  height = each(20.0, 200.0, 2000.0)
  hum = List.filled_by(rate / 10, i => height * (314.0 * F64(i) / F64(rate)).sin())
  expect found(hum.map(value => i16(value.round().to_int_clamped())), rate).is_empty()
}
