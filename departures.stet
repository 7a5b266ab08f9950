// Measures how far each sample of a passage departs from its prediction, and how far is usual.

import math
import ./durations { SampleRate, samples_in }
import ./predictor { Predictor }
import ./states { State, intact_spans }

// The usual departure is judged over this many blocks of a millisecond, which is a pitch period or
// more.
pub const level_blocks = 12

// Nothing can be predicted more closely than a sample is rounded.
pub const min_error = 0.5

// The sizes of the prediction errors. A click's forward errors begin where it does and trail after
// it, while its backward errors end where it does. Both are 0 where there's nothing to judge by.
pub type Departures {
  pub readonly forward: List<F64>,
  pub readonly backward: List<F64>,
  block_size: Size,
  // The mean forward error of each block that could be measured.
  block_levels: List<F64?>,
}
  where backward.size == forward.size
    and block_size > 0
    and block_levels.size == forward.size.ceil_div(block_size)

// Next to known damage or an end of the passage, only one direction can be predicted, and it stands
// in for the other.
pub fn Departures.new(
  sound: [F64],
  states: [State],
  predictor: Predictor,
  rate: SampleRate,
) -> Departures {
  require states.size == sound.size
  claim result.forward.size == sound.size

  ahead = predictor.forward_errors(sound)
  behind = predictor.backward_errors(sound)
  var forward = List.filled(sound.size, 0.0), backward = List.filled(sound.size, 0.0)
  for span in intact_spans(states) {
    for at in span.start..span.end {
      has_past = at - span.start >= predictor.order()
      has_future = span.end - at > predictor.order()
      if has_past or has_future {
        forward[at] = max((if has_past { ahead[at] } else { behind[at] }).abs(), min_error)
        backward[at] = max((if has_future { behind[at] } else { ahead[at] }).abs(), min_error)
      }
    }
  }

  block_size = samples_in(1, rate)
  block_levels = forward.chunks(block_size).map(block => block_level(block))
  Departures { forward, backward, block_size, block_levels }
}

// The one or two errors that a block may have next to a dropout can be tiny by chance.
fn block_level(errors: [F64]) -> F64? {
  if errors.count(error => error > 0.0) > 2 { mean_error(errors) } else { none }
}

// Returns the mean of the errors that could be measured, if any could.
pub fn mean_error(errors: [F64]) -> F64? {
  measured = errors.count(error => error > 0.0)
  if measured == 0 { none } else { math.sum(errors) / F64(measured) }
}

// Returns the usual departure just before the block that `at` is in.
pub fn Departures.level_before(self, at: Size) -> F64? {
  require at <= @forward.size

  median(@block_levels[..at / @block_size].last_items(level_blocks))
}

// Returns the usual departure from the first block that begins at or after `at`.
pub fn Departures.level_after(self, at: Size) -> F64? {
  require at <= @forward.size

  median(@block_levels[at.ceil_div(@block_size)..].first_items(level_blocks))
}

// A median isn't raised by other clicks, so long as they touch fewer than half of the blocks.
fn median(levels: [F64?]) -> F64? {
  var known = levels.filter_map(level => level)
  known.sort_by(level => level)
  try known.get(known.size / 2)
}
