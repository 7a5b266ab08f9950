import ./speech
import ./states { damaged_spans }

fn found(samples: [i16], rate: SampleRate, threshold: F64 = 10.0) -> List<Span> {
  var states = List.filled(samples.size, State.intact)
  mark_clicks(samples, edit states, threshold, rate)
  damaged_spans(states)
}

test "a click is found, even where two passages meet" {
  (start, length) = (each(3000, 3835, 3840), each(1, 10, 100))
  var samples = speech.vowel(48_000, each(0..3))
  speech.add_click(edit samples, start, length, 3000)
  [click] = found(samples, 48_000)[..] else panic("there should be one click")

  // A large error of the voice's own joins the click if it's within a quarter of a millisecond.
  expect start - 12 <= click.start <= start and click.end == start + length
}

test "a click on the first or the last sample is found" {
  var samples = speech.vowel(48_000, 1)
  at: Size = each(0, samples.size - 1)
  samples[at] += 9000
  [click] = found(samples, 48_000)[..] else panic("there should be one click")
  expect click.start <= at < click.end and click.size() <= 33
}

test "a click that decays smoothly is taken with its tail" {
  var samples = speech.vowel(48_000, each(0..3))
  for i in 0..100 {
    samples[5000 + i] += i16((8000.0 * (F64(-i) / 10.0).exp()).to_int_clamped())
  }

  [click] = found(samples, 48_000)[..] else panic("there should be one click")
  expect click.start == 5000 and 25 <= click.size() <= 100
}

test "the threshold decides how faint a click may be" {
  var samples = speech.vowel(48_000, 1)
  samples[5000] += 400
  expect found(samples, 48_000) == [Span { start: 5000, end: 5001 }]
  expect found(samples, 48_000, each(100.0, F64.infinity())).is_empty()
}

test "a plosive that dies away isn't a click" {
  expect found(List.filled_by(13, seed => speech.phrase(16_000, seed)).flatten(), 16_000).is_empty()
}
