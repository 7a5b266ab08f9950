import ./speech

fn starts(samples: [i16], rate: SampleRate) -> List<Size> {
  find_thumps(samples, rate).map(thump => thump.start)
}

test "speech has no thumps, even where it's cut in and out" {
  rate: SampleRate = each(8_000, 16_000, 48_000)
  var samples = List.filled_by(10, seed => speech.phrase(rate, seed)).flatten()
  expect starts(samples, rate) == []
  for start in 0..samples.size - rate / 20 by rate / 9 { samples[start..start + rate / 20].fill(0) }
  expect starts(samples, rate) == []
}

test "a click that dies away within 2 ms isn't a thump, and nor is a leap that stays" {
  vowel = speech.vowel(48_000, each(0..3), peak: 4000.0)
  expect starts(speech.with_thump(vowel, 3000, 16_000.0, each(10.0, 40.0, 1e9)), 48_000) == []
}

test "a square click or a stuck sample isn't a thump" {
  var samples = speech.vowel(48_000, each(0..3), peak: 4000.0)
  is_stuck = each(false, true)
  for edit sample in samples[3000..3000 + each(10, 100, 300)] {
    sample = if is_stuck { 16_000 } else { sample + 16_000 }
  }

  expect starts(samples, 48_000) == []
}

test "a thump that takes two samples to rise is found once" {
  var samples = speech.with_thump(speech.vowel(48_000, 1, peak: 1000.0), 3000, 16_000.0, 480.0)
  samples[3000] -= 8000
  expect starts(samples, 48_000) == [3000]
}

test "a thump that the recording cuts short is marked up to its end" {
  samples = speech.with_thump(speech.vowel(48_000, 1, peak: 4000.0), 8000, 16_000.0, 1500.0)
  var states = List.filled(samples.size, State.intact)
  mark_thumps(find_thumps(samples, 48_000), edit states, 48_000)
  expect states == List.filled(8000, State.intact) + List.filled(1600, State.click)
}
