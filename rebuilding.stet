// Estimates what the damaged samples of a passage would have been.

import ./interpolation { interpolate }
import ./marks { Mark, SampleRate, Span, intact_spans, samples_in }
import ./predictor { Predictor }

// The least sound on each side that a repair learns from. Speech changes little in that time.
const context_ms = 25

// A predictor that reaches back this far sees the last pitch period of even a low voice.
const max_reach_ms = 12

// Bounds the work at high sample rates, since it grows with the square of the order.
const max_order = 600

// The predictor is learned from the intact samples, and then again from the filled-in passage.
const rounds = 2

// Returns an estimate for each sample of `target`, whose longest stretch of damage has `longest`
// samples. Returns none if the sound around it isn't enough to predict from.
pub fn estimate(
  samples: [i16],
  marks: [Mark],
  target: Span,
  longest: Size,
  rate: SampleRate,
) -> List<F64>? {
  require marks.size == samples.size, target.end <= samples.size
  claim if result is some(values) { values.size == target.size() }

  window = target.widened(max(samples_in(context_ms, rate), 2 * longest), samples.size)
  known = marks[window.start..window.end].count(mark => mark == :intact)
  if known < max(2 * longest, samples_in(2, rate)) { return none }

  order = min(order_for(longest, rate), known / 3)
  var passage = Passage.new(samples, marks, window, order)
  var lessons = intact_spans(passage.marks)
  for _ in 0..rounds {
    predictor = Predictor.learn(passage.sound, lessons, order)
    interpolate(edit passage.sound, passage.holes(), predictor) catch _ { return none }
    lessons = [Span { start: passage.lead, end: passage.lead + window.size() }]
  }

  start = passage.lead + target.start - window.start
  copy passage.sound[start..start + target.size()]
}

// A longer gap needs a predictor that reaches further, or its middle fades to silence. From about a
// millisecond on it may hide a pulse of the voice, which only the neighboring periods can supply.
fn order_for(gap: Size, rate: SampleRate) -> Size {
  min(min(samples_in(2, rate) + 12 * gap, samples_in(max_reach_ms, rate)), max_order)
}

// A working copy of a window of the recording, which begins at `lead`.
type Passage { sound: List<F64>, marks: List<Mark>, lead: Size }

// Where the window reaches an end of the recording, `order` unknown samples are added beyond it.
// Otherwise the solver would take that for silence, and pull a repair near the end toward zero.
fn Passage.new(samples: [i16], marks: [Mark], window: Span, order: Size) -> Passage {
  lead = if window.start == 0 { order } else { 0 }
  tail = if window.end == samples.size { order } else { 0 }
  Passage {
    sound: List.filled(lead, 0.0)
      + samples[window.start..window.end].map(sample => F64(sample))
      + List.filled(tail, 0.0),
    marks: List.filled(lead, Mark.dropout)
      + marks[window.start..window.end]
      + List.filled(tail, Mark.dropout),
    lead,
  }
}

fn Passage.holes(self) -> List<Size> {
  var holes = List<Size>()
  for at, mark in @marks {
    if mark != :intact { holes.push(at) }
  }

  holes
}
