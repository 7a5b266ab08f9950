// Measures a swing that dies away by a steady share each sample, with a voice on top of it.

import math
import ./durations { SampleRate }
import ./levels { mean }
import ./predictor { Predictor }
import ./states { Span }

// The swing is slow, so the sound is averaged down to about this many cells a second. That makes
// the work about the same at every sample rate.
const cell_rate = 4000

// Half a period of a low voice looks much like a brief swing. A predictor that reaches back this
// many cells expects it, from the period before.
const order = 48

// The falls that are tried, in cells. They run from about 1 ms to 350 ms.
const falls: List<F64> = List.filled_by(150, i => 4.0 * 1.04.pow(F64(i)))

// A swing that starts at `height`, and takes `fall` samples to fall to a tenth of that.
pub data Decay { height: F64, fall: F64 }

// Returns what's left of the swing after `age` samples.
pub fn Decay.after(self, age: Int) -> F64 { @height * 0.1.pow(F64(age) / @fall) }

// Returns the decay that best fits the start of `after`. It's judged by prediction errors, which
// leave out most of the voice. That takes a `guess` to tell the voice from the swing, and without
// one the fit is rough.
pub fn fit(before: [i16], after: [i16], guess: Decay?, rate: SampleRate) -> Decay {
  cell = rate / cell_rate
  lead_in = before[before.size % cell..].chunks(cell).map(part => mean(part))
  swing = after.chunks(cell).map(part => mean(part))
  voice: List<F64> = if guess is some(decay) {
    centered(lead_in + List.filled_by(swing.size, i => swing[i] - decay.after(i * cell + cell / 2)))
  } else {
    []
  }

  predictor = Predictor.learn(voice, [Span { start: 0, end: voice.size }], order)
  best = best_fit(lead_in, swing, predictor)

  // The first cell's mean is the height at its middle.
  Decay {
    height: best.height * 10.0.pow(F64(cell - 1) / F64(2 * cell) / best.fall),
    fall: best.fall * F64(cell),
  }
}

// Finds the decay, in cells, that leaves the least squared error, along with any constant offset.
fn best_fit(lead_in: [F64], swing: [F64], predictor: Predictor) -> Decay {
  all_errors = predictor.forward_errors(lead_in + swing)
  errors = centered(all_errors.last_items(max(all_errors.size - predictor.order(), swing.size)))
  var best = Decay { height: 0.0, fall: 1.0 }, best_saving = 0.0
  for fall in falls {
    // `shape` is each error in turn that a decay of height 1 would cause.
    share = 0.1.pow(1.0 / fall)
    var shape = 0.0, total = 0.0, power = 0.0, overlap = 0.0
    for age, error in errors.last_items(swing.size) {
      shape *= share
      if age < predictor.weights.size { shape += predictor.weights[age] }
      total += shape
      power += shape * shape
      overlap += shape * error
    }

    height = overlap / (power - total * total / F64(errors.size))
    saving = height * overlap
    if saving > best_saving { (best, best_saving) = (Decay { height, fall }, saving) }
  }

  best
}

// Takes the mean out of a sound.
pub fn centered(sound: [F64]) -> List<F64> {
  center = math.sum(sound) / F64(sound.size)
  sound.map(value => value - center)
}
