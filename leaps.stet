// Finds the places where the wave leaps far more than the speech around it does. Other clicks may
// be near, so all that leaps out of the steps right beside it is set aside first. What's left is
// the speech. That can take in a pulse of the voice too, so what's found here is only suspected.

import math
import ./durations { SampleRate, max_brief_ms, samples_in, samples_in_micros }
import ./states { Span }
import ./steps { Step, largest_step, rise_to, step_to }

// A plain click has up to this many samples, and so one more step.
pub const max_size = 4

// A leap of 2,000 has to be found, and the speech may be moving the other way.
pub const min_leap = 1500

// How far from a click the speech's steps count.
pub const reach_ms = 5

// A smaller step can't hide even the least leap, so it needn't be set aside.
const min_step = 500

// A leap is set aside if it's this many times the steps beside it...
const min_contrast = 2.5

// ...and it's likely to be a click if it's this many times all those within reach.
const likely_contrast = 3

// Likely suspects with less than this time between them are made into one.
const likely_gap_us = 500

// Clicks can be told apart if they have this many steps of the speech between them.
const min_gap = 3

// Closer ones are a cluster, which is compared with a millisecond on each side. Noise has lulls by
// chance, so it takes at least this many steps.
const min_flank = 12

// The steps that a cluster is made of, from the largest down. One of these lies between the steps
// of any speech and the leaps of its plain clicks.
const leap_sizes: [Int] = [24_000, 12_000, 6000, 3000, 1500, 750]

// Each end of a cluster has a step this many times the largest beside it, and a change of step this
// many times the mean. A voice is smooth, so that tells a click from its own pulses and lulls.
const min_edge_step = 2
const min_edge_change = 16

// In a long cluster the speech shows through, in at least one of this many steps.
const calm_divisor = 8

// The samples between the first and last large steps of a click or a cluster, which are none if
// there's only one such step.
pub data Suspect { span: Span, is_likely: Bool }

pub spec fn are_within(suspects: [Suspect], size: Int) -> Bool {
  every suspect in suspects { suspect.span.end <= size }
}

// Returns the suspects in order.
pub fn find_suspects(samples: [i16], rate: SampleRate) -> List<Suspect> {
  claim are_within(result, samples.size)

  // Each is the step to the sample at that place, until it's set aside.
  var steps = List.filled(samples.size, u16(0)), spans = List<Span>()
  for at in 1..samples.size { steps[at] = u16(step_to(samples, at)) }

  // A dense crackle is taken whole, since few of its clicks can be told apart.
  spans += set_aside_clusters(edit steps, dense_gap(rate), samples_in(max_brief_ms, rate), rate)
  for at in 1..samples.size {
    if steps[at] < min_step { continue }
    if click_at(samples, steps, at) is some(leaps) { spans.push(set_aside(edit steps, leaps)) }
  }

  spans += set_aside_clusters(edit steps, flank_size(rate) + max_size, 0, rate)
  suspects = spans.map(span => Suspect { span, is_likely: is_likely(samples, steps, span, rate) })
  likely =
    joined(suspects.filter(suspect => suspect.is_likely), samples_in_micros(likely_gap_us, rate))
  joined(likely + suspects.filter(suspect => not suspect.is_likely), min_gap + 1)
}

// Returns the largest step into, within or out of `span`.
pub fn leap_of(samples: [i16], span: Span) -> Step {
  require span.end <= samples.size

  wave = span.widened(1, samples.size)
  largest_step(samples[wave.start..wave.end])
}

// A run of steps that holds the leaps of a click or a cluster, and the largest step beside it.
type Leaps { span: Span, calm: u16 }

// Brings the leaps down to the steps beside them, and returns the samples between the outermost.
fn set_aside(edit steps: [u16], leaps: Leaps) -> Span {
  require leaps.span.end <= steps.size
  claim result.end <= steps.size

  var first = leaps.span.end, last = leaps.span.start
  for at in leaps.span.start..leaps.span.end {
    if steps[at] > leaps.calm { (first, last, steps[at]) = (min(first, at), at, leaps.calm) }
  }

  Span { start: min(first, last), end: last }
}

// Returns the steps of a click that has its leap at `at`, and isn't close to another.
fn click_at(samples: [i16], steps: [u16], at: Size) -> Leaps? {
  require steps.size == samples.size, 1 <= at < steps.size
  claim result is not some(leaps) or leaps.span.end <= steps.size

  if largest(steps[at - 1..].first_items(3)) > steps[at] { return none }
  var start = at, most = 0
  for first in max(at - max_size, 1)..=at {
    power = steps[first..].first_items(max_size + 1).sum(step => Int(step) * step)
    if power > most { (start, most) = (first, power) }
  }

  span = Span { start, end: min(start + max_size + 1, steps.size) }
  calm = largest_beside(steps, span, min_gap)
  is_click = stands_out(steps[at], calm) or (steps[at] > calm and leaves_slope(samples, span, at))
  if is_click { Leaps { span, calm } } else { none }
}

// Whether the step to `at` is far from the slope on both sides of `span`. That finds a smaller
// click where the voice is steep.
fn leaves_slope(samples: [i16], span: Span, at: Size) -> Bool {
  require 1 <= at < samples.size

  beside = [span.start - 3, span.start - 2, span.start - 1, span.end, span.end + 1, span.end + 2]
  slope = beside.sum(other => slope_at(samples, other)) / beside.size
  leap = (rise_to(samples, at) - slope).abs()
  beside.all(other => stands_out(leap, (slope_at(samples, other) - slope).abs()))
}

// The wave counts as level outside the recording.
fn slope_at(samples: [i16], at: Int) -> Int {
  if 1 <= at < samples.size { rise_to(samples, at) } else { 0 }
}

// Sets aside the clusters of over `shortest` steps, whose leaps are less than `gap` apart.
fn set_aside_clusters(
  edit steps: [u16],
  gap: Size,
  shortest: Size,
  rate: SampleRate,
) -> List<Span> {
  claim every span in result { span.end <= steps.size }

  var spans = List<Span>()
  for least in leap_sizes {
    for run in runs_of(steps, least, gap) {
      if run.size() <= shortest { continue }
      if cluster_of(steps, run, rate) is some(leaps) { spans.push(set_aside(edit steps, leaps)) }
    }
  }

  spans
}

// Returns each longest run that has a step of `least` at both ends, and within every `gap` steps.
fn runs_of(steps: [u16], least: Int, gap: Size) -> List<Span> {
  claim every run in result { run.end <= steps.size }

  var runs = List<Span>()
  for at, step in steps {
    if step < least { continue }
    if edit runs.last() is some(run) and at - run.end < gap {
      run.end = at + 1
    } else {
      runs.push(Span { start: at, end: at + 1 })
    }
  }

  runs
}

// Returns the steps of a run, if it begins and ends with the leap of a click.
fn cluster_of(steps: [u16], run: Span, rate: SampleRate) -> Leaps? {
  require run.end <= steps.size
  claim result is not some(leaps) or leaps.span.end <= steps.size

  (span, flank) = (run.widened(max_size - 1, steps.size), flank_size(rate))
  inside = steps[span.start..span.end]
  (first, last) = (inside.first_items(2 * max_size), inside.last_items(2 * max_size))
  if not is_edge(first, try steps.slice(span.start - flank, span.start)) { return none }
  if not is_edge(last, try steps.slice(span.end, span.end + flank)) { return none }

  // A consonant is weakest at its ends, and has no speech between its leaps. At the lowest rates, a
  // whole word can pass both of those tests.
  if inside.size > samples_in(max_brief_ms, rate) {
    usual = largest_beside(steps, span, samples_in(reach_ms, rate))
    is_crackle = F64(min(largest(first), largest(last))) >= mean(inside)
      and calm_divisor * inside.count(step => step <= usual) >= inside.size
    if not is_crackle or samples_in(1, rate) < min_flank { return none }
  }

  Leaps { span, calm: largest_beside(steps, span, flank) }
}

// The leaps of a dense crackle are less than two thirds of a millisecond apart. That's too short to
// join clicks that are a millisecond apart, which have to be mended one by one.
fn dense_gap(rate: SampleRate) -> Size { samples_in(2, rate) / 3 }

fn flank_size(rate: SampleRate) -> Size { max(samples_in(1, rate), min_flank) }

// Whether the steps at one `edge` of a cluster leap out of those on that `side` of it.
fn is_edge(edge: [u16], side: [u16]) -> Bool {
  largest(edge) >= min_edge_step * Int(largest(side))
    and F64(largest(changes(edge))) >= F64(min_edge_change) * mean(changes(side))
}

// Returns how much each step differs in size from the next.
fn changes(steps: [u16]) -> List<u16> {
  List.filled_by(max(steps.size - 1, 0), i => u16((Int(steps[i + 1]) - steps[i]).abs()))
}

// `speech` has the steps that are left once all suspects are set aside.
fn is_likely(samples: [i16], speech: [u16], span: Span, rate: SampleRate) -> Bool {
  require speech.size == samples.size, span.end <= samples.size

  usual = largest_beside(speech, span, samples_in(reach_ms, rate))
  leap_of(samples, span) >= max(min_leap, likely_contrast * Int(usual))
}

// Returns the suspects in order, with any that have under `gap` samples between them made into one.
fn joined(suspects: [Suspect], gap: Size) -> List<Suspect> {
  claim every one in result {
    any suspect in suspects { one.span.end == suspect.span.end }
  }

  var all = List<Suspect>()
  for next in suspects.sorted_by(suspect => suspect.span.start) {
    if edit all.last() is some(last) and next.span.start - last.span.end < gap {
      last.span.end = max(last.span.end, next.span.end)
      last.is_likely = last.is_likely or next.is_likely
    } else {
      all.push(next)
    }
  }

  all
}

fn stands_out(leap: Int, calm: Int) -> Bool { F64(leap) >= min_contrast * F64(calm) }

// Returns the largest of the `size` steps on each side of `span`.
fn largest_beside(steps: [u16], span: Span, size: Size) -> u16 {
  require span.end <= steps.size

  max(largest(steps[..span.start].last_items(size)), largest(steps[span.end..].first_items(size)))
}

fn largest(steps: [u16]) -> u16 { steps.max() else 0 }

fn mean(steps: [u16]) -> F64 { math.sum_of(steps, step => F64(step)) / F64(steps.size) }
