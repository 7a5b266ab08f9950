// Estimates what the damaged samples of a passage would have been.

import ./durations { SampleRate, samples_in }
import ./interpolation { Unsolvable, are_rising, interpolate }
import ./offsets { offset_near }
import ./predictor { Predictor }
import ./states { Span, State, intact_spans }

// The least sound on each side that a repair learns from. Speech changes little in that time.
const context_ms = 25

// A predictor that reaches back this far sees the last pitch period of even a low voice.
const max_reach_ms = 12

// Bounds the work at high sample rates, since it grows with the square of the order.
const max_order = 600

// The predictor is learned from the intact samples, and then again from the filled-in passage.
// Clipping hides the same part of every pitch period, so there it takes longer to settle.
const rounds = 2
const clipped_rounds = 4

// Pinning a clipped sample can make another fall short, but after a few solves that's rare.
const max_solves = 3

// The intact sound near the damage is under 2 ms, or under twice its length. Near means within
// 25 ms, or within twice its length if that's more.
pub spec fn lacks_context(states: [State], start: Int, length: Int, rate: Int) -> Bool {
  if not (0 <= start <= start + length <= states.size) { return false }
  reach = max(rate / 40, 2 * length)
  near = states[max(start - reach, 0)..min(start + length + reach, states.size)]
  near.count(state => state == :intact) < max(rate / 500, 2 * length)
}

// Returns an estimate for each sample of `target`, whose longest stretch of damage has `longest`
// samples. Returns none if the sound around it isn't enough to predict from.
pub fn estimate(
  samples: [i16],
  states: [State],
  target: Span,
  longest: Size,
  rate: SampleRate,
) -> List<F64>? {
  require states.size == samples.size, target.end <= samples.size
  claim if result is some(values) { values.size == target.size() and are_finite(values) }
  claim if result is none and longest == target.size() {
    lacks_context(states, target.start, longest, rate) or solve failed _
  }

  window = target.widened(max(samples_in(context_ms, rate), 2 * longest), samples.size)
  known = states[window.start..window.end].count(state => state == :intact)
  if known < max(2 * longest, samples_in(2, rate)) { return none }

  order = min(order_for(longest, rate), known / 3)
  offset = offset_near(samples, target, rate)
  solve(samples, states, target, window, order, offset) catch Unsolvable {} { none }
}

// Returns the samples of `target`, once all the damage in `window` has been filled in. It's
// public so that claims can make an exception of its failure.
pub fn solve(
  samples: [i16],
  states: [State],
  target: Span,
  window: Span,
  order: Size,
  offset: F64,
) -> List<F64> fails Unsolvable {
  require states.size == samples.size, window.end <= samples.size
  require window.start <= target.start, target.end <= window.end
  claim if succeeds { result.size == target.size() and are_finite(result) }

  var passage = Passage.new(samples, states, window, order, offset)
  var lessons = intact_spans(passage.states)
  is_clipped = states[target.start..target.end].has(:clipped)
  for _ in 0..(if is_clipped { clipped_rounds } else { rounds }) {
    passage.fill(Predictor.learn(passage.sound, lessons, order))
    lessons = [Span { start: passage.lead, end: passage.lead + window.size() }]
  }

  start = passage.lead + target.start - window.start
  values = passage.sound[start..start + target.size()].map(value => value + offset)

  // A NaN would be stored as a full-scale click.
  if not values.all(value => value.is_finite()) { fail Unsolvable {} }
  values
}

pub spec fn are_finite(values: [F64]) -> Bool {
  every value in values { value.is_finite() }
}

// A longer gap needs a predictor that reaches further, or its middle fades to silence. From about a
// millisecond on it may hide a pulse of the voice, which only the neighboring periods can supply.
fn order_for(gap: Size, rate: SampleRate) -> Size {
  min(min(samples_in(2, rate) + 12 * gap, samples_in(max_reach_ms, rate)), max_order)
}

// A working copy of a window of the recording, which begins at `lead`. The recorder's `offset` is
// taken out of it, or that would fade from the middle of a long gap along with the voice.
type Passage { recorded: List<F64>, sound: List<F64>, states: List<State>, lead: Size, offset: F64 }
  where sound.size == recorded.size and states.size == recorded.size

// Where the window reaches an end of the recording, `order` unknown samples are added beyond it.
// Otherwise the solver would take that for silence, and pull a repair near the end toward zero.
fn Passage.new(samples: [i16], states: [State], window: Span, order: Size, offset: F64) -> Passage {
  require states.size == samples.size, window.end <= samples.size

  lead = if window.start == 0 { order } else { 0 }
  tail = if window.end == samples.size { order } else { 0 }
  recorded = List.filled(lead, 0.0)
    + samples[window.start..window.end].map(sample => F64(sample) - offset)
    + List.filled(tail, 0.0)
  padded_states = List.filled(lead, State.dropout)
    + states[window.start..window.end]
    + List.filled(tail, State.dropout)
  Passage { recorded, sound: recorded, states: padded_states, lead, offset }
}

// Solves for every damaged sample. A clipped one that comes out short of its recorded value is
// pinned there, and the rest are solved again, so that the peak is shaped around it.
fn Passage.fill(edit self, predictor: Predictor) fails Unsolvable {
  var holes = List<Size>()
  for at, state in @states {
    invariant are_rising(holes, at)

    if state != :intact { holes.push(at) }
  }

  for _ in 0..max_solves {
    interpolate(edit @sound, holes, predictor)
    short = holes.filter(at => @is_short(at))
    if short.is_empty() { return }
    holes.retain(at => not @is_short(at))
    for at in short { @sound[at] = @recorded[at] }
  }
}

fn Passage.is_short(self, at: Size) -> Bool {
  require at < @sound.size

  @states[at] == :clipped and (@sound[at] - @recorded[at]) * (@recorded[at] + @offset) < 0.0
}
