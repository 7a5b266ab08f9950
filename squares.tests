import ./answers { mended }
import ./speech

test "a square click at the end of a word isn't carried on into the pause" {
  pause = Span { start: 10_000, end: 24_000 }
  original = speech.with_hiss(speech.with_pause(speech.hum(48_000, 140.0), pause, 960), 20)
  (length, lead, height) = (each(60, 100, 140), each(0, 20), each(i16(4000), i16(-16_000)))
  var damaged = copy original
  end = 10_000 - lead
  for edit sample in damaged[end - length..end] { sample += height }

  (_, samples) = mended(damaged)
  expect samples[10_000..].all(sample => sample.abs() <= 100)
  expect speech.improvement(original, damaged, samples) > 10.0
}
