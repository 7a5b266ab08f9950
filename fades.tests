import ./speech

// A burst of noise between pauses, with the given fades at its start and its end.
fn is_burst_faded(length: Size, fade_in: Size, fade_out: Size, rate: SampleRate) -> Bool {
  burst = Span { start: 1000, end: 1000 + length }
  var sound = speech.with_hiss(List.filled(burst.end + 1000, i16(0)), 5000)
  sound = speech.with_pause(sound, Span { start: 0, end: burst.start }, fade_in)
  sound = speech.with_pause(sound, Span { start: burst.end, end: sound.size }, fade_out)
  is_faded(speech.with_hiss(sound, 10), burst, rate)
}

test "noise is faded if either of its ends is" {
  rate: SampleRate = each(8_000, 44_100, 384_000)
  (length, fade) = (samples_in(each(12, 60), rate), samples_in(each(5, 10), rate))
  expect not is_burst_faded(length, 1, 1, rate)
  expect is_burst_faded(length, fade, 1, rate)
  expect is_burst_faded(length, 1, fade, rate)
}

test "a sound with no pause beside it isn't faded" {
  expect not is_faded(speech.vowel(16_000, each(0..4)), Span { start: 1000, end: 1200 }, 16_000)
}
