import ./speech

expect offset_of([98, 103, 100]) == 100.0
expect offset_of([-5000]) == -1000.0
expect own_level([1003, 997]) == 3.0

test "an offset is found under speech, whatever a click does to the mean" {
  offset: i16 = each(0, 100, -1000)
  var samples = speech.with_offset(speech.phrase(16_000, each(0..4)), offset)
  click = Span { start: 5500, end: 5550 }
  samples[click.start..click.end].fill(30_000)
  expect (offset_near(samples, click, 16_000) - F64(offset)).abs() <= 10.0
}
