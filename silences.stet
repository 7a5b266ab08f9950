// Finds the digital silence at the ends of a recording, which an export often adds. Any sound
// stands far above it, so the speech is only compared with itself.

import ./durations { SampleRate, max_burst_ms, samples_in }
import ./states { Span }

// Returns the silence before the speech, the speech, and the silence after it. Either silence may
// be empty, or have clicks in it.
pub fn parts(samples: [i16], rate: SampleRate) -> List<Span> {
  claim every part in result { part.end <= samples.size }

  start = silence_size(samples, false, rate)
  end = samples.size - silence_size(samples[start..], true, rate)
  [Span { start: 0, end: start }, Span { start, end }, Span { start: end, end: samples.size }]
}

// Returns how many samples there are before the first sound that's too long to be a click, if the
// recording begins with silence. With `is_backward`, it counts from the end.
fn silence_size(samples: [i16], is_backward: Bool, rate: SampleRate) -> Size {
  claim result <= samples.size

  rest = (if is_backward { samples.last() } else { samples.first() }) else return 0
  shortest = samples_in(1, rate)
  var size: Size = 0, run: Size = 0
  for i in 0..samples.size {
    sample = samples[if is_backward { samples.size - 1 - i } else { i }]
    run = if sample == rest { run + 1 } else { 0 }
    if run >= shortest { size = i + 1 }
    if i - size >= samples_in(max_burst_ms, rate) or (size == 0 and run == 0) { return size }
  }

  0
}
