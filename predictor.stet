// Learns how a short passage of sound normally continues.

import math
import ./states { Span }

// A linear predictor. Its error at a sample is that sample times `weights[0]`, which is 1, plus the
// one before it times `weights[1]`, and so on. The same weights predict backward in time.
pub type Predictor { pub readonly weights: List<F64> } where weights.size >= 1

// The power of the noise that rounding to whole numbers adds to a sample. Counting it keeps the
// predictor stable on silence and on pure tones.
const rounding_noise = 1.0 / 12.0

// Learns from the given spans of `sound`, by Burg's method, and looks at no other sample. The order
// is lower than `max_order` if the spans are too short to support it.
pub fn Predictor.learn(sound: [F64], spans: [Span], max_order: Size) -> Predictor {
  require spans.all(span => span.end <= sound.size)

  var forward = copy sound, backward = copy sound
  var weights: List<F64> = [1.0]
  for order in 1..=max_order {
    usable = spans.filter(span => span.size() > order)
    examples = math.sum_of(usable, span => F64(span.size() - order))
    if examples < F64(2 * order) { break }

    var cross = 0.0, power = 2.0 * rounding_noise * examples
    for span in usable {
      (span_cross, span_power) =
        correlate(forward[span.start + order..span.end], backward[span.start..span.end - order])
      cross += span_cross
      power += span_power
    }

    reflection = -2.0 * cross / power
    for span in usable {
      reflect(
        edit forward[span.start + order..span.end],
        edit backward[span.start..span.end - order],
        reflection,
      )
    }

    weights.push(0.0)
    for i in 0..=order / 2 {
      (low, high) = (weights[i], weights[order - i])
      weights[i] = low + reflection * high
      weights[order - i] = high + reflection * low
    }
  }

  Predictor { weights }
}

// Expects the wave to go on along the curve of its last three samples. A pulse of the voice only
// misleads it for that long.
pub fn Predictor.smooth() -> Predictor { Predictor { weights: [1.0, -3.0, 3.0, -1.0] } }

// Returns how closely two series of errors move together, and their total power.
simd fn correlate(forward: [F64], backward: [F64]) -> (F64, F64) {
  require forward.size == backward.size

  (math.dot(forward, backward), math.dot(forward, forward) + math.dot(backward, backward))
}

// Turns the errors of one order into those of the next.
simd fn reflect(edit forward: [F64], edit backward: [F64], reflection: F64) {
  require forward.size == backward.size

  for i in 0..forward.size {
    (ahead, behind) = (forward[i], backward[i])
    forward[i] = ahead + reflection * behind
    backward[i] = behind + reflection * ahead
  }
}

// How many neighbors each prediction uses.
pub fn Predictor.order(self) -> Size { @weights.size - 1 }

// Returns how far each sample is from what the samples before it predict. Silence is assumed before
// the first.
pub fn Predictor.forward_errors(self, sound: [F64]) -> List<F64> {
  claim result.size == sound.size

  var errors = List.filled(sound.size, 0.0)
  for lag, weight in @weights.first_items(sound.size) {
    add_scaled(edit errors[lag..], sound[..sound.size - lag], weight)
  }

  errors
}

// Returns how far each sample is from what the samples after it predict. Silence is assumed after
// the last.
pub fn Predictor.backward_errors(self, sound: [F64]) -> List<F64> {
  claim result.size == sound.size

  var errors = List.filled(sound.size, 0.0)
  for lag, weight in @weights.first_items(sound.size) {
    add_scaled(edit errors[..sound.size - lag], sound[lag..], weight)
  }

  errors
}

simd fn add_scaled(edit totals: [F64], values: [F64], scale: F64) {
  require totals.size == values.size

  for i in 0..totals.size { totals[i] += scale * values[i] }
}
