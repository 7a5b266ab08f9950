// Tells a sound that fades out of or into a pause from a burst of noise. Both stand far above the
// pause, but a fault switches on and off at full strength.

import math
import ./durations { SampleRate, samples_in, samples_in_micros }
import ./offsets { offset_near }
import ./states { Span }

// The briefest fade that speech is taken to have.
const fade_ms = 5

// A pause is this many times quieter than the sound beside it.
const min_pause_contrast = 4.0

// How much of the pause gives its level. The rest may hold the foot of a fade.
const quiet_ms = 2

// Sizes are averaged over this time, which is one sample at the lowest rate. That makes the odds
// and the work about the same at every rate.
const cell_us = 125

// No level counts as lower than the error of rounding a sample.
const min_size = 0.5

// How much better a fade has to fit than a switch, as the logarithm of the odds.
const min_fade_odds = 1.0

// Faint noise may ride on a voice that fades. It shows as roughness that fits a switch by at
// least this much.
const min_switch_odds = 5.0

// Whether the sound of `span` fades from a pause before it, or into one after it.
pub fn is_faded(samples: [i16], span: Span, rate: SampleRate) -> Bool {
  require span.end <= samples.size

  (sound, fade) = (samples[span.start..span.end], samples_in(fade_ms, rate))
  offset = offset_near(samples, span, rate)
  swells(samples[..span.start].last_items(fade), sound, offset, rate)
    or swells(samples[span.end..].first_items(fade).reversed(), sound.reversed(), offset, rate)
}

// Whether `lead_in` is a pause, from which `sound` grows gradually.
fn swells(lead_in: [i16], sound: [i16], offset: F64, rate: SampleRate) -> Bool {
  (outside, inside) = (heights(lead_in, offset), heights(sound, offset))
  min_pause_contrast * mean(outside) <= mean(inside)
    and fade_odds(outside, inside, rate) > min_fade_odds
    and fade_odds(bends(lead_in), bends(sound), rate) > -min_switch_odds
}

fn heights(samples: [i16], offset: F64) -> List<F64> {
  samples.map(sample => (F64(sample) - offset).abs())
}

// How far each sample is from a straight line, which is little in a voice and much in noise.
fn bends(samples: [i16]) -> List<F64> {
  List.filled_by(max(samples.size - 2, 0), i => {
    (F64(samples[i]) - 2.0 * F64(samples[i + 1]) + F64(samples[i + 2])).abs()
  })
}

fn mean(sizes: [F64]) -> F64 {
  if sizes.is_empty() { min_size } else { max(math.sum(sizes) / F64(sizes.size), min_size) }
}

// Returns the logarithm of the odds that the sizes rise by a fade, and not by a switch.
fn fade_odds(outside: [F64], inside: [F64], rate: SampleRate) -> F64 {
  (quiet, loud) = (mean(outside.first_items(samples_in(quiet_ms, rate))), mean(inside))

  // The last third is left out, since the sound may be dying away again by then.
  fade = samples_in(fade_ms, rate)
  rise = outside + inside.first_items(min(2 * inside.size / 3, 2 * fade))

  cell = samples_in_micros(cell_us, rate)
  sizes = rise.chunks(cell).map(part => mean(part))

  // A brief sound that fades has reached its mean level by its middle.
  length = F64(min(fade, inside.size / 2)) / F64(cell)
  misfit(sizes, quiet, loud, 1.0) - misfit(sizes, quiet, loud, length)
}

// Returns how badly the sizes fit a straight rise from `quiet` to `loud` over `length` of them,
// wherever that fits best. It's the negative logarithm of their likelihood.
fn misfit(sizes: [F64], quiet: F64, loud: F64, length: F64) -> F64 {
  var least = F64.infinity()
  for start in 0..sizes.size {
    var total = 0.0
    for at, size in sizes {
      expected = max(quiet, loud * min(F64(at + 1 - start) / length, 1.0))
      total += expected.ln() + size / expected
    }

    least = min(least, total)
  }

  least
}
