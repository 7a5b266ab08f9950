// Finds square clicks, where the wave leaps off course and then leaps back. Prediction errors only
// show the two leaps, and rebuilding the second would carry the click on into the sound after it.

import ./durations { SampleRate, samples_in, samples_in_micros }
import ./states { Span, State, mark_span, only_adds }
import ./steps { largest_step, mean_step, rise_to, step_to }

// How far apart a square's two leaps can be.
pub const max_square_ms = 3

// A square that's briefer than this, or has fewer samples, is found whole by its errors.
const min_square_us = 250
const min_square_size = 4

// A smaller leap does little harm, and may be a step or two of coarse samples.
const min_leap = 600

// A leap is this many times any step near it.
const min_suddenness = 4

// Marks the squares whose leaps stand far above the steps in and around them.
pub fn mark_squares(samples: [i16], edit states: [State], threshold: F64, rate: SampleRate) {
  require states.size == samples.size
  claim only_adds(old states, states, :click)

  var resume_at = 0
  for at in 2..samples.size {
    leap = step_to(samples, at)
    if leap < max(min_leap, min_suddenness * step_to(samples, at - 1)) { continue }
    if at < resume_at or states[at] != :intact { continue }
    square = square_from(samples, at, threshold, rate) else continue
    mark_span(edit states, square, :click)
    resume_at = square.end + 1
  }
}

// Returns the square that the leap to `start` begins, if it does.
fn square_from(samples: [i16], start: Size, threshold: F64, rate: SampleRate) -> Span? {
  require 1 <= start < samples.size
  claim result is not some(square) or square.end <= samples.size

  (leap, side) = (rise_to(samples, start), samples_in(1, rate))
  if not is_calm(samples[..start].last_items(side), leap, threshold) { return none }
  for end in start + 1..min(start + samples_in(max_square_ms, rate) + 1, samples.size) {
    back = rise_to(samples, end)
    if 2 * back.abs() < leap.abs() { continue }

    is_square = end - start >= max(samples_in_micros(min_square_us, rate), min_square_size)
      and 4 * (leap + back).abs() <= leap.abs()
      and is_calm(samples[start..end], leap, threshold)
      and is_calm(samples[end..].first_items(side), leap, threshold)
    return if is_square { Span { start, end } } else { none }
  }

  none
}

// Whether a sound's steps are all small beside `leap`.
fn is_calm(sound: [i16], leap: Int, threshold: F64) -> Bool {
  2.0 * threshold * F64(mean_step(sound)) < F64(leap).abs()
    and F64(min_suddenness * largest_step(sound)) < F64(leap).abs()
}
