// Finds thumps, where the wave leaps off center and drifts back. Prediction errors only show the
// leap, since the drift is smoother than the voice.

import ./decays { Decay, centered }
import ./dropouts
import ./durations { SampleRate, samples_in }
import ./levels { mean }
import ./rounding { nearest_sample }
import ./states { Span, State, damaged_spans, mark_span, only_adds, steady_run }
import ./steps { mean_step, rise_to, step_to }
import ./ticks

// A leap of 2,000 has to be found, and the voice may be moving the other way.
const min_leap = 1500

// A thump is this many times the highest peak near it. Twice has to be found, and the rest allows
// for error in measuring it.
const min_contrast = 1.4

// How much of the sound on each side a thump is compared with. Other damage may lie beyond that.
const side_ms = 25

// A leap may be noise if it's less than this many times the mean step of this many samples.
const noise_leap = 4.0
const noise_size = 32

// Over its first half millisecond, even a brief thump under a loud voice stays off center by this
// share of its leap.
const min_hold = 0.2

// How long a thump takes to fall to a tenth. From 3 to 100 ms has to be found. A briefer one is an
// ordinary click, and a much slower one is a change of offset.
const min_fall_ms = 2.2
const max_fall_ms = 200.0

// A thump is marked for this share longer than its fall, which allows for error either way in
// measuring that. But it has to stay clear of other damage that's a side away.
const spare_share = 0.4
const max_spare_ms = 12

// How many times a thump is fitted, each time with the help of the last.
const rounds = 5

// Speech doesn't leap by this share of a thump's leap, and then stay there for this many samples.
const plateau_share = 0.7
const plateau_size = 6

pub type Thump { start: Size, decay: Decay }

pub spec fn are_within(thumps: [Thump], size: Int) -> Bool {
  every thump in thumps { thump.start < size }
}

// Returns the thumps in order.
pub simd fn find_thumps(samples: [i16], rate: SampleRate) -> List<Thump> {
  claim are_within(result, samples.size)

  var thumps = List<Thump>(), resume_at = 0
  for at in 1..samples.size {
    if step_to(samples, at) < min_leap or at < resume_at { continue }
    if not leaps_off_center(samples, at, rate) { continue }
    decay = decay_from(samples, at, rate) else continue
    thumps.push(Thump { start: at, decay })
    resume_at = at + samples_in(side_ms, rate)
  }

  thumps
}

pub fn mark_thumps(thumps: [Thump], edit states: [State], rate: SampleRate) {
  proved require are_within(thumps, states.size)
  claim only_adds(old states, states, :click)

  for thump in thumps {
    fall = thump.decay.fall
    spare = min(spare_share * fall, F64(samples_in(max_spare_ms, rate)))
    end = (F64(thump.start) + fall + spare).to_int_clamped(thump.start, states.size)
    mark_span(edit states, Span { start: thump.start, end }, :click)
  }
}

// Returns the sound that lies under the thumps, or none if there are no thumps.
pub fn leveled(samples: [i16], thumps: [Thump]) -> List<i16>? {
  claim result is not some(sound) or sound.size == samples.size

  if thumps.is_empty() { return none }
  var sound = copy samples
  for thump in thumps {
    for at in thump.start..samples.size {
      swing = thump.decay.after(at - thump.start).round()
      if swing == 0.0 { break }
      sound[at] = nearest_sample(F64(sound[at]) - swing)
    }
  }

  sound
}

// Marks the dropouts that show with the thumps left in. One may have silenced a thump's tail too,
// and then taking that out puts a swing into the gap.
pub fn mark_dropouts_among(
  samples: [i16],
  thumps: [Thump],
  edit states: [State],
  rate: SampleRate,
) {
  require states.size == samples.size
  claim only_adds(old states, states, :dropout)

  if thumps.is_empty() { return }
  var gaps = copy states
  dropouts.mark_dropouts(ticks.erased(samples, states, rate), edit gaps, rate)
  for gap in damaged_spans(gaps) {
    // A pause seems to end abruptly if a thump soon follows it.
    next = thumps.get(thumps.partition_point(thump => thump.start <= gap.start))
    if next is some(thump) and thump.start - gap.end < samples_in(side_ms, rate) { continue }
    mark_span(edit states, gap, :dropout)
  }
}

// Whether the step to `at` might start a thump. This saves fitting one to nearly all other sound.
fn leaps_off_center(samples: [i16], at: Size, rate: SampleRate) -> Bool {
  require 1 <= at < samples.size

  // It takes some sound on both sides to tell a thump from a change of offset.
  side = samples_in(side_ms, rate)
  if min(at, samples.size - at) < side / 2 { return false }
  (before, leap) = (samples[..at].last_items(side), F64(rise_to(samples, at)))

  // Loud noise is full of leaps, but they seldom land beyond all that came before, as a thump does.
  is_in_noise = leap.abs() < noise_leap * F64(mean_step(before.last_items(noise_size)))
  if is_in_noise and before.any(sample => (F64(sample) - F64(samples[at])) * leap > 0.0) {
    return false
  }

  var low = samples[at - 1], high = samples[at - 1]
  for sample in reverse before {
    (low, high) = (min(low, sample), max(high, sample))
    if min_contrast * (F64(high) - F64(low)) > 2.0 * leap.abs() { return false }
  }

  start = samples[at..].first_items(samples_in(1, rate))
  is_stuck = steady_run(start, 0).size() == start.size
  not is_stuck and (mean(start[..start.size / 2]) - mean(before)) / leap >= min_hold
}

// Returns how the leap to `at` dies away, or none if it isn't a thump's.
fn decay_from(samples: [i16], at: Size, rate: SampleRate) -> Decay? {
  require 1 <= at < samples.size

  side = samples_in(side_ms, rate)
  (before, rest) = (samples[..at].last_items(side), samples[at..])
  var size = side, decay = decays.fit(before, rest.first_items(side), none, rate)
  for round in 1..rounds {
    // An early fit may be far too slow, and mustn't lead the next one into other damage.
    size = side + (decay.fall / (1.0 + spare_share)).to_int_clamped(0, (round - 1) * side)
    decay = decays.fit(before, rest.first_items(size), decay, rate)
  }

  is_thump = min_fall_ms <= 1000.0 * decay.fall / F64(rate) <= max_fall_ms
    and explains(decay, F64(rise_to(samples, at)), before, rest.first_items(size))
  if is_thump { decay } else { none }
}

// Whether a decay accounts for a leap, and leaves a much fainter sound that could be speech.
fn explains(decay: Decay, leap: F64, before: [i16], after: [i16]) -> Bool {
  under = List.filled_by(after.size, age => F64(after[age]) - decay.after(age))
  sound = centered(before.map(sample => F64(sample)) + under)
  decay.height / leap >= 0.5
    and sound.all(value => min_contrast * value.abs() <= decay.height.abs())
    and not has_plateau(sound, plateau_share * leap.abs())
}

// Whether a sound leaps by `leap` and stays there, as it does where a square click ends.
fn has_plateau(sound: [F64], leap: F64) -> Bool {
  for at in plateau_size..sound.size - plateau_size {
    (before, after) = (sound[at - plateau_size..at], sound[at..at + plateau_size])
    direction = if sound[at] > sound[at - 1] { 1.0 } else { -1.0 }
    if before.all(from => after.all(to => direction * (to - from) >= leap)) { return true }
  }

  false
}
