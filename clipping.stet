// Finds clipped peaks. A recording may have been turned up or down since it was clipped, so the
// ceiling is found from the flat tops of each passage, and isn't taken to be full scale.

import math
import ./durations { SampleRate, samples_in }
import ./states { Span, State, mark_span, only_adds, steady_run }
import ./steps { mean_step, step_to }

// Below this level, which is 30 dB under full scale, a flat top is taken to be rounding.
const min_ceiling = 1024

// Two equal samples can straddle any peak, so a flat top has at least three.
const min_flat_top = 3

// This many samples near a flat top have to be at its level, to rule out chance.
const min_samples_at_ceiling = 5

// They have to be this many times those beyond it, and those at the next level down.
const pile_up_ratio = 4

// A natural crest that rounds to a flat top falls by only a few steps within its own length again.
const min_shoulder_drop = 64

// How much sound on each side a flat top is judged by. This takes in several pitch periods.
const neighborhood_ms = 25

// How far a ceiling extends from a flat top. It catches peaks that are too brief to look flat.
const ceiling_reach_ms = 1000

// The loudest peak of each passage is compared with the passages beside it.
const passage_ms = 100

// It's at a ceiling if at least this many samples of their peaks have the same height...
const min_equal_samples = 4.0

// ...and the square of their number is this many times the number of near misses.
const near_miss_weight = 10.0
const near_miss = 32

// Samples are coarse if over a quarter of this many, those nearest to a level, repeat another.
const runners_up = 64

// How far apart the samples of one top can be, with a ripple of 2 either way.
const max_ripple = 4

// Peaks come within that of one another by chance far more often than they're equal, so near misses
// are counted further down, and weigh more. They can never outnumber the samples at the ceiling.
const rippled_miss = 64
const rippled_miss_weight = 30

// A step this many times the mean of the surrounding sound isn't part of that sound.
const min_jump = 12
const jump_context_ms = 10

// It's part of a slope if the next step out is this many times that mean, and this fraction of it.
const min_slope = 3
const slope_divisor = 8

// Returns states in which the clipped peaks are the only damage.
pub fn find_peaks(samples: [i16], clip_level: Int?, rate: SampleRate) -> List<State> {
  claim result.size == samples.size

  var states = List.filled(samples.size, State.intact)
  mark_rippled_tops(samples, edit states, rate)
  mark_flat_tops(samples, edit states, rate)
  mark_equal_peaks(samples, edit states, rate)
  if clip_level is some(level) { mark_from_level(samples, edit states, level, rate) }
  states
}

// Marks the peaks that were cut flat.
fn mark_flat_tops(samples: [i16], edit states: [State], rate: SampleRate) {
  require states.size == samples.size
  claim only_adds(old states, states, :clipped)

  var at: Size = 0
  while at < samples.size {
    run = steady_run(samples, at)
    at = run.end
    if states[run.start] != :intact or not is_flat_top(samples, run) { continue }
    if is_ceiling(samples, run, rate) { mark_ceiling(samples, edit states, run, 0, rate) }
  }
}

// Marks the peaks that were cut at one height, even if none looks flat, as with light clipping.
fn mark_equal_peaks(samples: [i16], edit states: [State], rate: SampleRate) {
  require states.size == samples.size
  claim only_adds(old states, states, :clipped)

  size = samples_in(passage_ms, rate)
  for start in 0..samples.size by size {
    var loudest = start
    for at in start..min(start + size, samples.size) {
      if height(samples[at]) > height(samples[loudest]) { loudest = at }
    }

    peak = Span { start: loudest, end: loudest + 1 }
    if states[loudest] == :intact and is_shared_height(samples, peak, rate) {
      mark_ceiling(samples, edit states, peak, 0, rate)
    }
  }
}

// Marks the peaks that were cut at one height, and then had faint noise such as dither added.
fn mark_rippled_tops(samples: [i16], edit states: [State], rate: SampleRate) {
  require states.size == samples.size
  claim only_adds(old states, states, :clipped)

  // The passages are short, since a click can be higher than the ceiling of one.
  size = samples_in(passage_ms / 2, rate)
  for start in 0..samples.size by size {
    var highest = start, lowest = start
    for at in start..min(start + size, samples.size) {
      if samples[at] > samples[highest] { highest = at }
      if samples[at] < samples[lowest] { lowest = at }
    }

    for at in [highest, lowest] {
      if states[at] != :intact or not is_rippled_ceiling(samples, at, rate) { continue }
      mark_ceiling(samples, edit states, Span { start: at, end: at + 1 }, max_ripple, rate)
    }
  }
}

// Marks the peaks that are within reach of `top`, and at its level.
fn mark_ceiling(samples: [i16], edit states: [State], top: Span, ripple: u8, rate: SampleRate) {
  require states.size == samples.size, top.is_within(samples.size)
  claim only_adds(old states, states, :clipped)

  for peak in peaks_like(samples, top, ripple, ceiling_reach_ms, rate) {
    mark_span(edit states, peak, :clipped)
  }
}

// Returns the peaks on either side of zero that are as high as `top`, give or take `ripple`, and
// within `reach_ms` of it.
fn peaks_like(
  samples: [i16],
  top: Span,
  ripple: u8,
  reach_ms: u16,
  rate: SampleRate,
) -> List<Span> {
  require top.is_within(samples.size)
  claim every peak in result { peak.end <= samples.size }

  nearby = top.widened(samples_in(reach_ms, rate), samples.size)
  var peaks = List<Span>()
  for level in levels_of_ceiling(samples[top.start]) {
    peaks += peaks_at(samples, level, ripple, nearby, rate)
  }

  peaks
}

type Height = Int where 0 <= it <= 32_768

fn height(sample: i16) -> Height { Int(sample).abs() }

// What clips one side of a wave clips the other, where the peaks may all be too brief to look flat.
// The negative side can reach one step further, as it does at full scale.
fn levels_of_ceiling(level: i16) -> List<i16> {
  [Int(level), -Int(level), -Int(level) - 1].filter_map(each_level => i16.of(each_level))
}

// Marks the peaks that reach `level` on either side of zero, whether they're flat or not.
fn mark_from_level(samples: [i16], edit states: [State], level: Int, rate: SampleRate) {
  require states.size == samples.size
  claim only_adds(old states, states, :clipped)

  var start: Size = 0
  while start < samples.size {
    var end = start
    while end < samples.size and height(samples[end]) >= level { end += 1 }
    peak = Span { start, end }
    if start < end and not is_jump(samples, peak, rate) { mark_span(edit states, peak, :clipped) }
    start = end + 1
  }
}

// Returns how far `sample` is short of `level`, toward zero. It's negative if the sample is beyond.
fn shortfall(sample: i16, level: i16) -> Int {
  if level > 0 { Int(level) - sample } else { Int(sample) - level }
}

// Whether the samples at `distance` on both sides of a run are at least `drop` short of its level.
// A side that's outside the recording counts as falling.
fn falls_away(samples: [i16], run: Span, distance: Size, drop: Int) -> Bool {
  require run.is_within(samples.size)

  [run.start - distance, run.end - 1 + distance].all(at => {
    sample = samples.get(at) else return true
    shortfall(sample, samples[run.start]) >= drop
  })
}

fn is_flat_top(samples: [i16], run: Span) -> Bool {
  require run.is_within(samples.size)

  if run.size() < min_flat_top or height(samples[run.start]) < min_ceiling { return false }
  if run.size() == samples.size or not falls_away(samples, run, 1, 1) { return false }
  for distance in 1..=run.size() {
    if falls_away(samples, run, distance, min_shoulder_drop) { return true }
  }

  false
}

// Returns the peaks of the sound that begin within `nearby`, and reach to within `ripple` of
// `level`.
fn peaks_at(samples: [i16], level: i16, ripple: u8, nearby: Span, rate: SampleRate) -> List<Span> {
  require nearby.end <= samples.size

  var peaks = List<Span>()
  for at in nearby.start..nearby.end {
    if not is_near(samples[at], level, ripple) { continue }
    if at > 0 and is_near(samples[at - 1], level, ripple) { continue }
    run = run_near(samples, at, level, ripple)
    if falls_away(samples, run, 1, 1) and not is_jump(samples, run, rate) { peaks.push(run) }
  }

  peaks
}

fn is_near(sample: i16, level: i16, ripple: u8) -> Bool { (Int(sample) - level).abs() <= ripple }

// Returns the sample at `at`, with those on both sides of it that are within `ripple` of `level`.
fn run_near(samples: [i16], at: Size, level: i16, ripple: u8) -> Span {
  require at < samples.size
  claim result.start <= at < result.end <= samples.size

  var start = at, end = at + 1
  while start > 0 and is_near(samples[start - 1], level, ripple) { start -= 1 }
  while end < samples.size and is_near(samples[end], level, ripple) { end += 1 }
  Span { start, end }
}

// Tells a ceiling from a chance run or a stuck sample. Samples pile up at a ceiling, and few pass
// it. Some may, since a click can come after the stage that clipped.
fn is_ceiling(samples: [i16], run: Span, rate: SampleRate) -> Bool {
  require run.is_within(samples.size)

  if is_jump(samples, run, rate) or drops(samples, run, rate) { return false }
  level = samples[run.start]
  nearby = run.widened(samples_in(neighborhood_ms, rate), samples.size)
  shortfalls = samples[nearby.start..nearby.end].map(sample => shortfall(sample, level))
  at_level = shortfalls.count(gap => gap == 0)
  if at_level < min_samples_at_ceiling { return false }
  if pile_up_ratio * shortfalls.count(gap => gap < 0) > at_level { return false }
  if is_stuck(samples, run, 0, rate) { return false }

  // Coarse samples, as from a telephone, have flat tops too, but they pile up at every level.
  next = shortfalls.filter(gap => gap > 0).min() else return false
  pile_up_ratio * shortfalls.count(gap => gap == next) <= at_level
}

// Whether the sample at `at` is on a rippled ceiling. Samples pile up within a ripple of one, and
// few come near it or pass it.
fn is_rippled_ceiling(samples: [i16], at: Size, rate: SampleRate) -> Bool {
  require at < samples.size

  level = samples[at]
  if height(level) < min_ceiling { return false }
  nearby = Span { start: at, end: at + 1 }.widened(samples_in(passage_ms, rate), samples.size)
  sound = samples[nearby.start..nearby.end]
  at_level = sound.count(sample => is_near(sample, level, max_ripple))
  if at_level < min_samples_at_ceiling { return false }
  misses = sound.count(sample => max_ripple < shortfall(sample, level) <= rippled_miss)
  if at_level * min(at_level, rippled_miss_weight) < rippled_miss_weight * (misses + 1) {
    return false
  }

  shortfalls = sound.map(sample => shortfall(sample, level))
  if pile_up_ratio * shortfalls.count(gap => gap < -max_ripple) > at_level { return false }

  // Coarse samples, and those of an exact tone, pile up at every level.
  next = shortfalls.filter(gap => gap > max_ripple).min() else return false
  at_next = shortfalls.count(gap => next <= gap <= next + max_ripple)
  if pile_up_ratio * at_next > at_level { return false }

  // A flat top is found exactly, without the samples that happened to come close to it.
  highest = shortfalls.filter(gap => gap >= -max_ripple).min() else return false
  if 4 * shortfalls.count(gap => gap == highest) >= 3 * at_level { return false }

  // A stuck sample is flat too, but a crest beside it may be a little higher.
  run = longest_run_near(samples, nearby, level)
  steady_run(samples, run.start + run.size() / 2).size() < samples_in(1, rate)
    and not is_stuck(samples, run, max_ripple, rate)
}

// Returns the longest run in `nearby` that's within a ripple of `level`.
fn longest_run_near(samples: [i16], nearby: Span, level: i16) -> Span {
  require nearby.is_within(samples.size)
  claim result.is_within(samples.size)

  var longest = Span { start: nearby.start, end: nearby.start + 1 }, at = nearby.start
  while at < nearby.end {
    decreases nearby.end - at

    if not is_near(samples[at], level, max_ripple) {
      at += 1
      continue
    }

    run = run_near(samples, at, level, max_ripple)
    if run.size() >= longest.size() { longest = run }
    at = run.end
  }

  longest
}

// A long run piles up by itself, so it's a stuck sample if the sound passes it on both sides.
fn is_stuck(samples: [i16], run: Span, ripple: u8, rate: SampleRate) -> Bool {
  require run.is_within(samples.size)

  level = samples[run.start]
  var start = run.start, end = run.end

  // It may go on beyond a tick.
  reach = run.widened(samples_in(1, rate), samples.size)
  for at in [reach.start, reach.end - 1] {
    if not is_near(samples[at], level, ripple) { continue }
    more = run_near(samples, at, level, ripple)
    (start, end) = (min(start, more.start), max(end, more.end))
  }

  size = samples_in(neighborhood_ms, rate)
  [samples[..start].last_items(size), samples[end..].first_items(size)].all(side => {
    side.count(sample => shortfall(sample, level) < -Int(ripple))
      > side.count(sample => is_near(sample, level, ripple))
  })
}

// Natural peaks seldom reach exactly the same height, unless many others come close to it.
fn is_shared_height(samples: [i16], top: Span, rate: SampleRate) -> Bool {
  require top.is_within(samples.size)

  level = height(samples[top.start])
  if level < min_ceiling { return false }

  peaks = peaks_like(samples, top, 0, passage_ms, rate)

  // A long run counts for no more than a short one, since it may be a stuck sample.
  at_level = math.sum_of(peaks, peak => F64(min(peak.size(), min_flat_top)))
  if at_level < min_equal_samples { return false }

  nearby = top.widened(samples_in(passage_ms, rate), samples.size)
  ceiling = levels_of_ceiling(samples[top.start])
  others = samples[nearby.start..nearby.end].filter(sample => not ceiling.has(sample))
  gaps = others.map(sample => (height(sample) - level).abs()).sorted()
  if at_level * at_level < near_miss_weight * F64(gaps.count(gap => gap <= near_miss)) {
    return false
  }

  // Coarse samples, and those of an exact tone, pile up at every level.
  4 * Set.of(gaps.first_items(runners_up)).size >= 3 * runners_up
}

// A loud click hits the ceiling too, but it leaps there from outside the sound. It mustn't count as
// a peak, or it could never be made smaller. A pulse of the voice may leap away from the ceiling,
// or climb to it steeply, but it doesn't do both.
fn is_jump(samples: [i16], run: Span, rate: SampleRate) -> Bool {
  require run.is_within(samples.size)

  if run.start == 0 { return leaps_at(samples, run, run.end, rate) }
  if not leaps_at(samples, run, run.start, rate) { return false }
  before = samples[..run.start].last_items(samples_in(jump_context_ms, rate))
  not slopes_away(before.reversed(), samples[run.start]) or drops(samples, run, rate)
}

// Whether the wave leaves a run in one leap.
fn drops(samples: [i16], run: Span, rate: SampleRate) -> Bool {
  require run.is_within(samples.size)

  after = samples[run.end..].first_items(samples_in(jump_context_ms, rate))
  leaps_at(samples, run, run.end, rate) and not slopes_away(after, samples[run.start])
}

// Whether a sound, starting from the sample next to a top at `level`, goes on falling steeply.
fn slopes_away(side: [i16], level: i16) -> Bool {
  [near, far, ..] = side else return false
  step = shortfall(far, level) - shortfall(near, level)
  step >= min_slope * mean_step(side) and slope_divisor * step >= shortfall(near, level)
}

// Whether the step at one `edge` of a run is far too large for the sound around the run.
fn leaps_at(samples: [i16], run: Span, edge: Size, rate: SampleRate) -> Bool {
  require run.is_within(samples.size), edge > 0

  if edge >= samples.size { return false }
  (step, level) = (step_to(samples, edge), height(samples[run.start]))
  if 4 * step < level { return false }

  // Heavily clipped sound leaps too, but it stays near the ceiling.
  context = samples_in(jump_context_ms, rate)
  sides = [samples[..run.start].last_items(context), samples[run.end..].first_items(context)]
  sides.all(
    side => step >= min_jump * mean_step(side)
      and 2 * side.sum(sample => height(sample)) <= level * side.size
  )
}
