// Tells a sound that was cut off from one that faded, where it meets a stretch of hiss.

import math
import ./durations { SampleRate, max_brief_ms, samples_in, samples_in_micros }
import ./levels { level, min_level }
import ./offsets { offset_of }
import ./steps { mean_step, smallest_step }

// No sample of hiss is more than this many times its level...
pub const hiss_crest = 6.0

// ...and no stretch of it is more than this many times.
pub const hiss_swell = 2.0

// A sound whose last millisecond is less than this many times the hiss has died away.
const min_edge_contrast = 8.0

// A leap is this many times the steps next to it, and at least this fraction of the sound's level.
const min_leap = 4.0
const leap_divisor = 8.0

// How much of the sound is matched with another of its periods, and how far off that may be.
const match_ms = 5
const max_period_ms = 20
const min_correlation = 0.7

// How much of the sound next to the gap gives the level that it ends at.
const final_us = 500

// How much of a sound with no period gives its level.
const noise_ms = 10

// A sound has faded if it ends this many times quieter than expected.
const min_fade_fall = 4.0

// It was cut off if it ends no more than this many times quieter.
const max_abrupt_fall = 3.0

// The sound on one side of a gap, starting from the sample next to it, and the level of the gap's
// hiss. All levels are measured from the offset that the hiss rests on.
pub type Edge { sound: List<i16>, hiss: F64, offset: F64, rate: SampleRate }

fn Edge.new(sound: [i16], hiss: [i16], rate: SampleRate) -> Edge {
  // Coarse samples, as from a telephone, round far louder hiss down to nothing.
  grain = [sound, hiss].filter_map(part => smallest_step(part)).min() else 1
  offset = offset_of(hiss)
  Edge { sound, hiss: max(level(hiss, offset), min_level * F64(grain)), offset, rate }
}

pub fn Edge.before(sound: [i16], hiss: [i16], rate: SampleRate) -> Edge {
  Edge(sound.last_items(samples_in(max_period_ms + match_ms, rate)).reversed(), hiss, rate)
}

pub fn Edge.after(sound: [i16], hiss: [i16], rate: SampleRate) -> Edge {
  Edge(sound.first_items(samples_in(max_period_ms + match_ms, rate)), hiss, rate)
}

// Leaves out the sound that's further from the gap.
pub fn Edge.nearest(self, milliseconds: u16) -> Edge {
  Edge { ..self, sound: @sound.first_items(samples_in(milliseconds, @rate)) }
}

// Returns the level of the sound within some milliseconds of the gap.
pub fn Edge.level_within(self, milliseconds: u16) -> F64 {
  level(@sound.first_items(samples_in(milliseconds, @rate)), @offset)
}

// Whether the sound keeps its strength right up to the gap.
pub fn Edge.is_abrupt(self) -> Bool {
  if @leaps() { return true }
  if @level_within(1) < min_edge_contrast * @hiss { return false }

  // The gap takes in the end of a fade, so even a fade stops a little above the hiss.
  (actual, expected) = @final_levels()
  max_abrupt_fall * (actual - hiss_swell * @hiss) >= expected
}

// Whether the sound clearly dies away. An edge that's in doubt neither fades nor is abrupt.
pub fn Edge.fades(self) -> Bool {
  if @leaps() { return false }
  (actual, expected) = @final_levels()
  min_fade_fall * actual < expected
}

// Returns the level of the sound right next to the gap, and what it would be without a fade.
fn Edge.final_levels(self) -> (F64, F64) {
  // A voice may be cut as it crosses zero or in a lull, so it's compared with the same part of
  // another period.
  size = samples_in_micros(final_us, @rate)
  if @level_a_period_away(size) is some(other) {
    return (level(@sound.first_items(size), @offset), other)
  }

  // Noise has no period, and it takes more of it to compare with its own level.
  (level(@sound.first_items(3 * size / 2), @offset), @level_within(noise_ms))
}

// Whether the step into the gap is one that no fade could leave.
fn Edge.leaps(self) -> Bool {
  height = level(@sound.first_items(1), @offset) - hiss_crest * @hiss
  height > min_leap * F64(mean_step(@sound.first_items(samples_in(1, @rate))))
    and leap_divisor * height > @level_within(match_ms)
}

// Returns the level of the nearest `size` samples in the period that best matches the one next to
// the gap, or none if the sound doesn't repeat.
fn Edge.level_a_period_away(self, size: Size) -> F64? {
  sound = @sound.map(sample => F64(sample) - @offset)
  near = sound.first_items(samples_in(match_ms, @rate))
  var found: F64? = none, best = min_correlation
  for lag in near.size..sound.size - near.size {
    likeness = correlation(near, sound[lag..lag + near.size])
    if not (likeness > best) { continue }
    other = level(@sound[lag..].first_items(size), @offset)

    // A much quieter match is the ringing in a lull, and one that begins in hiss is another gap.
    is_quieter = 2.0 * level(@sound[lag..lag + near.size], @offset) < @level_within(match_ms)
    if not is_quieter and other > hiss_swell * @hiss { (found, best) = (other, likeness) }
  }

  found
}

// Returns NaN if either is silent.
simd fn correlation(a: [F64], b: [F64]) -> F64 {
  require a.size == b.size

  math.dot(a, b) / (math.dot(a, a) * math.dot(b, b)).sqrt()
}

// Whether the sound is a click in a pause: it begins out of more hiss within `milliseconds` of the
// gap, and is either very brief or has no fade-in.
pub fn Edge.is_burst(self, milliseconds: u16) -> Bool {
  quiet = samples_in(2, @rate)
  for size in 0..min(samples_in(milliseconds, @rate), @sound.size - quiet) {
    if level(@sound[size..size + quiet], @offset) > hiss_swell * @hiss { continue }
    burst = @sound[..size]
    return size <= samples_in(max_brief_ms, @rate)
      or 2.0 * level(burst.last_items(size / 4), @offset) >= level(burst, @offset)
  }

  false
}
