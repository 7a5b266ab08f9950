// Estimates what the damaged samples of a passage would have been.

import ./durations { SampleRate, samples_in }
import ./interpolation { Unsolvable }
import ./offsets { offset_near }
import ./passages { Passage }
import ./states { Span, State }

// The least sound on each side that a repair learns from. Speech changes little in that time.
const context_ms = 25

// A predictor that reaches back this far sees the last pitch period of even a low voice.
const max_reach_ms = 12

// Bounds the work at high sample rates, since it grows with the square of the order.
const max_order = 600

// How many times a passage is filled in. Clipping hides the same part of every pitch period, so
// there the predictor takes longer to settle.
const rounds = 2
const clipped_rounds = 4

// The intact sound near the damage is under 2 ms, or under twice its length. Near means within
// 25 ms, or within twice its length if that's more.
pub spec fn lacks_context(states: [State], start: Int, length: Int, rate: Int) -> Bool {
  if not (0 <= start <= start + length <= states.size) { return false }
  reach = max(rate / 40, 2 * length)
  near = states[max(start - reach, 0)..min(start + length + reach, states.size)]
  near.count(state => state == :intact) < max(rate / 500, 2 * length)
}

// Returns an estimate for each sample of `target`, whose longest stretch of damage has `longest`
// samples. Returns none if the sound around it isn't enough to predict from.
pub fn estimate(
  samples: [i16],
  states: [State],
  target: Span,
  longest: Size,
  rate: SampleRate,
) -> List<F64>? {
  require states.size == samples.size, target.end <= samples.size
  claim if result is some(values) { values.size == target.size() and are_finite(values) }
  claim if result is none and longest == target.size() {
    lacks_context(states, target.start, longest, rate) or solve failed _
  }

  window = target.widened(max(samples_in(context_ms, rate), 2 * longest), samples.size)
  known = states[window.start..window.end].count(state => state == :intact)
  if known < max(2 * longest, samples_in(2, rate)) { return none }

  order = min(order_for(longest, rate), known / 3)
  offset = offset_near(samples, target, rate)
  solve(samples, states, target, window, order, offset) catch Unsolvable {} { none }
}

// Returns the samples of `target`, once all the damage in `window` has been filled in. It's
// public so that claims can make an exception of its failure.
pub fn solve(
  samples: [i16],
  states: [State],
  target: Span,
  window: Span,
  order: Size,
  offset: F64,
) -> List<F64> fails Unsolvable {
  require states.size == samples.size, window.end <= samples.size
  require window.start <= target.start, target.end <= window.end
  claim if succeeds { result.size == target.size() and are_finite(result) }

  // The window only needs unknown samples beyond it where the recording ends. The recorder's offset
  // is taken out, or it would fade from the middle of a long gap along with the voice.
  var passage = Passage(
    samples[window.start..window.end],
    states[window.start..window.end],
    lead: if window.start == 0 { order } else { 0 },
    tail: if window.end == samples.size { order } else { 0 },
    offset: offset,
  )
  is_clipped = states[target.start..target.end].has(:clipped)
  _ = passage.fill(order, if is_clipped { clipped_rounds } else { rounds })

  start = passage.inside.start + target.start - window.start
  values = passage.sound[start..start + target.size()].map(value => value + offset)

  // A NaN would be stored as a full-scale click.
  if not values.all(value => value.is_finite()) { fail Unsolvable {} }
  values
}

pub spec fn are_finite(values: [F64]) -> Bool {
  every value in values { value.is_finite() }
}

// A longer gap needs a predictor that reaches further, or its middle fades to silence. From about a
// millisecond on it may hide a pulse of the voice, which only the neighboring periods can supply.
fn order_for(gap: Size, rate: SampleRate) -> Size {
  min(min(samples_in(2, rate) + 12 * gap, samples_in(max_reach_ms, rate)), max_order)
}
