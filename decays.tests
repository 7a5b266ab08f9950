import ./speech

expect Decay { height: -4000.0, fall: 100.0 }.after(100) == -400.0

test "a swing is measured to within a tenth, under a vowel of half its height" {
  rate: SampleRate = each(8_000, 44_100)
  (start, side) = (rate / 10, rate / 40)
  (height, fall) = (each(16_000.0, -16_000.0), F64(rate) * each(0.003, 0.03))
  vowel = speech.vowel(rate, each(0..3), peak: 8000.0)
  samples = speech.with_thump(vowel, start, height, fall / 10.0.ln())
  (before, after) = (samples[start - side..start], samples[start..start + side])

  decay = fit(before, after, fit(before, after, none, rate), rate)
  expect 0.9 < decay.height / height < 1.1 and 0.9 < decay.fall / fall < 1.1
}

test "a constant is no swing" {
  constant = List.filled(200, i16(1000))
  expect fit(constant, constant, none, 8_000).height == 0.0
}
