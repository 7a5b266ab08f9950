import ./answers { mended }
import ./speech
import ./states { damaged_spans }

fn found(samples: [i16], rate: SampleRate) -> List<Span> {
  var states = List.filled(samples.size, State.intact)
  mark_static(samples, edit states, rate)
  damaged_spans(states)
}

test "static is found whole, to within two milliseconds" {
  rate: SampleRate = each(16_000, 48_000)
  (start, length) = (rate / 20 + each(0, 5, 15), samples_in(each(31, 100), rate))
  var samples = speech.vowel(rate, each(0..4))
  speech.add_click(edit samples, start, length, 12_000)

  [burst] = found(samples, rate)[..] else panic("there should be one burst")
  expect 0 <= start - burst.start <= samples_in(2, rate)
  expect 0 <= burst.end - (start + length) <= samples_in(2, rate)
}

test "consonants aren't static" {
  rate: SampleRate = each(8_000, 16_000, 48_000)
  expect found(List.filled_by(20, seed => speech.phrase(rate, seed)).flatten(), rate).is_empty()
}

test "a vowel that's cut in and out isn't static" {
  silence = List.filled(2000, i16(0))
  expect found(silence + speech.vowel(48_000, each(0..4)) + silence, 48_000).is_empty()
}

test "static is reported and left alone" {
  var damaged = speech.vowel(48_000, 1)
  speech.add_click(edit damaged, 2000, 4800, 9000)

  (report, samples) = mended(damaged)
  expect report.map(damage => (damage.kind, damage.outcome)) == [(:click, :too_long)]
  expect samples == damaged
}

test "a burst of noise or static in a pause, or over a fade, is still listed" {
  (start, length) = (each(7_000, 9_400, 12_000), samples_in(each(5, 20, 50), 48_000))
  paused = speech.with_pause(speech.hum(48_000, 140.0), Span { start: 7_600, end: 16_000 }, 960)
  var samples = speech.with_hiss(paused, 4)
  speech.add_click(edit samples, start, length, each(1000, 9000))

  [damage] = mended(samples).0[..] else panic("there should be one")
  expect damage.kind == :click
  expect damage.start <= start and damage.start + damage.length >= start + length
}
