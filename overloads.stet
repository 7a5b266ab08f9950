// Tells a burst of noise that overloaded the recorder from a voice that did. Both pile up at the
// ceiling, but the noise has to be made smaller, and a clipped peak never is.

import ./durations { SampleRate, samples_in }
import ./states { Span, State, damaged_spans, mark_span }
import ./steps { is_noise, roughness, step_to }

// A leap is a step of at least this fraction of the ceiling.
const leap_divisor = 4

// A burst of noise goes no longer than this without a leap.
const max_lull_ms = 1

// It's this many times as rough as the sound on both sides...
const min_contrast = 10

// ...both right next to it, where a consonant would fade, and as far as a voice's next pulse.
const near_ms = 1
const far_ms = 5

// Marks each burst of noise that has clipped peaks in it as a click, along with those peaks.
pub fn mark_noise_bursts(samples: [i16], edit states: [State], rate: SampleRate) {
  require states.size == samples.size
  claim every at in 0..states.size { states[at] == (old states)[at] or states[at] == :click }

  var burst = Span { start: 0, end: 0 }, is_fault = false
  for peak in damaged_spans(states) {
    if peak.end >= burst.end {
      burst = leaps_around(samples, peak, rate)
      is_fault = is_noise_burst(samples, states, burst, rate)
      if is_fault { mark_span(edit states, burst, :click) }
    }

    // A peak with leaps on only one side is the voice's own, and the noise just touches it.
    if is_fault and burst.start < peak.start and peak.end < burst.end {
      states[peak.start..peak.end].fill(:click)
    }
  }
}

// Follows the leaps both ways from `peak`, across brief lulls.
fn leaps_around(samples: [i16], peak: Span, rate: SampleRate) -> Span {
  require peak.is_within(samples.size)
  claim result.end <= samples.size

  (leap, lull) = (Int(samples[peak.start]).abs() / leap_divisor, samples_in(max_lull_ms, rate))
  var start = peak.start, end = peak.end
  for at in reverse 1..=peak.start {
    if start - at > lull { break }
    if step_to(samples, at) >= leap { start = at - 1 }
  }

  for at in peak.end..samples.size {
    if at - end > lull { break }
    if step_to(samples, at) >= leap { end = at + 1 }
  }

  Span { start, end }
}

fn is_noise_burst(samples: [i16], states: [State], burst: Span, rate: SampleRate) -> Bool {
  require states.size == samples.size, burst.end <= samples.size

  is_wild(samples[burst.start..burst.end], rate)
    and stands_out(samples, states, burst, samples_in(near_ms, rate))
    and stands_out(samples, states, burst, samples_in(far_ms, rate))
}

// Whether a sound is noise that swings over much of its range, and doesn't fade in and out.
fn is_wild(sound: [i16], rate: SampleRate) -> Bool {
  (whole, size) = (roughness(sound), samples_in(near_ms, rate))
  ends = max(roughness(sound.first_items(size)), roughness(sound.last_items(size)))
  is_noise(sound) and sound.all(sample => Int(sample).abs() <= 2 * whole) and 2 * ends >= whole
}

// Whether the burst is far rougher than the `size` samples on each side of it.
fn stands_out(samples: [i16], states: [State], burst: Span, size: Size) -> Bool {
  require states.size == samples.size, burst.end <= samples.size

  inside = roughness(samples[burst.start..burst.end])
  [burst.start - size, burst.end].all(start => {
    side = samples.slice(start, start + size) else return false

    // A side that's clipped too may only be smooth because it's flat.
    inside > min_contrast * roughness(side) and not states[start..start + size].has(:clipped)
  })
}
