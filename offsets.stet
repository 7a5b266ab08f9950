// Finds the constant that a recorder may add to every sample, which nobody can hear.

import math
import ./durations { SampleRate, samples_in }
import ./levels { level, mean }
import ./states { Span, State }

// What's further from zero than this counts as sound.
const max_offset = 1000.0

// Under a voice, the offset shows in the centers of passages of this length, within this reach.
const passage_ms = 30
const reach_ms = 100

// The voice can pull all of those centers short of the offset, by this share and this much more.
const center_share_error = 0.25
const center_error = 50.0

// Returns the offset that hiss rests on.
pub fn offset_of(hiss: [i16]) -> F64 { nearest_offset(mean(hiss)) }

// Returns the offset of a whole recording, measured from its intact samples, or 0 if it has none.
pub fn intact_offset(samples: [i16], states: [State]) -> F64 {
  require states.size == samples.size

  var total = 0.0, count = 0.0
  for at, state in states {
    if state == :intact { (total, count) = (total + F64(samples[at]), count + 1.0) }
  }

  if count > 0.0 { nearest_offset(total / count) } else { 0.0 }
}

fn nearest_offset(center: F64) -> F64 { center.round().clamp(-max_offset, max_offset) }

// Returns the level of a sound, measured from its own offset.
pub fn own_level(samples: [i16]) -> F64 { level(samples, offset_of(samples)) }

// Whether the sound in and around `span` bears out an offset that large.
pub fn is_likely_offset(offset: F64, samples: [i16], span: Span, rate: SampleRate) -> Bool {
  require span.end <= samples.size

  least = (1.0 - center_share_error) * offset.abs() - center_error
  least <= 0.0
    or centers_near(samples, span, rate).any(center => center * offset >= least * offset.abs())
}

// Returns the offset of the sound in and around `span`, or 0 unless most of its passages agree on
// one. Damage and the ends of words throw a few of them off center.
pub fn offset_near(samples: [i16], span: Span, rate: SampleRate) -> F64 {
  require span.end <= samples.size

  centers = centers_near(samples, span, rate).sorted_by(center => center)
  median = centers.get(centers.size / 2) else return 0.0
  agreeing = centers.count(center => 0.5 < center / median < 1.5)
  if 2 * agreeing > centers.size { nearest_offset(median) } else { 0.0 }
}

// Returns a mean for each passage near `span`. It tapers toward the passage's ends, so that part of
// a period there counts for little.
fn centers_near(samples: [i16], span: Span, rate: SampleRate) -> List<F64> {
  require span.end <= samples.size

  nearby = span.widened(samples_in(reach_ms, rate), samples.size)
  size = min(samples_in(passage_ms, rate), nearby.size())
  weights = List.filled_by(size, i => (F64(i + 1) * F64(size - i)).powi(2))
  var centers = List<F64>()
  for start in nearby.start..=nearby.end - size by samples_in(passage_ms / 2, rate) {
    centers.push(weighted_mean(samples[start..start + size], weights))
  }

  centers
}

simd fn weighted_mean(samples: [i16], weights: [F64]) -> F64 {
  require samples.size == weights.size

  math.sum_of_pairs(samples, weights, (sample, weight) => F64(sample) * weight) / math.sum(weights)
}
