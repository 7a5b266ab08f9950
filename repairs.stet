// Decides what to do about each stretch of damage, and does it. This is the only module that
// writes to the recording.

part drafts, holds, rules

import ./choices { Choices, EditorMark, Scope, is_asked_for, is_partly_under, is_under }
import ./durations { SampleRate, samples_in }
import ./offsets { intact_offset }
import ./rebuilding
import ./rounding { nearest_sample }
import ./states { Span, State, are_apart, damaged_spans }

// A stretch that mixes kinds counts as a dropout if it has one, and otherwise as a click.
pub type Kind = click | dropout | clipped

pub type Outcome =
  // The samples were rebuilt. After any other outcome they're as they were recorded.
  | mended
  // The damage is longer than the limit.
  | too_long
  // The peak was clipped at full scale, so it can't grow, or a repair that's held at the peak level
  // would change nothing or be worse than the damage. Lower the volume and try again.
  | no_headroom
  // The intact sound around the damage isn't enough to predict from.
  | no_context
  // The editor marked some of it to keep.
  | kept
  // Only what's marked was to be mended, and none of it is under a damage mark.
  | not_marked

// A stretch of damage, and what became of it.
pub data Damage {
  // The index of its first sample.
  start: Size,
  // How many samples it has.
  length: Size,
  kind: Kind,
  outcome: Outcome,
  // Whether a rebuilt sample was held at the peak level or at full scale, because it would have
  // gone beyond that.
  is_capped: Bool,
}

// Damage that begins within this time of other damage is estimated along with it, to save work.
const batch_ms = 15

// Estimates for the samples of `span`, or none if they couldn't be made.
type Batch { span: Span, values: List<F64>? }
  where values is not some(estimates) or estimates.size == span.size()

spec fn Batch.is_estimated(self) -> Bool {
  @values is not some(estimates)
    or (rebuilding.are_finite(estimates)
      and any rebuilding.estimate(_, _, target, _, _) returned some(values) {
        target == @span and identical(values, estimates)
      })
}

// Mends each stretch of damaged samples that's no longer than `limit`, and lists them all.
pub fn mend_damage(
  edit samples: [i16],
  states: [State],
  limit: Size,
  rate: SampleRate,
) -> List<Damage> {
  require states.size == samples.size
  claim is_orderly(result, samples.size)
  claim only_repairs_differ(result, old samples, samples)
  claim respects_limit(result, limit, old samples, samples)
  claim peaks_only_grow(result, old samples, samples)
  claim lists_damage(result, states)
  claim clipped_samples_only_grow(states, old samples, samples)
  claim holds_estimates(result, states, old samples, samples)
  claim only_repairs_are_capped(result)
  claim turns_none_down(result)
  claim explains_no_headroom(result, limit, old samples)
  claim explains_no_context(result, states, rate) or rebuilding.solve failed _

  spans = damaged_spans(states)
  var report = List<Damage>(), batch = Batch { span: Span { start: 0, end: 0 }, values: none }
  for i, span in spans {
    invariant report.size == i
    invariant every k in 0..i { describes(report[k], spans[k], states, limit) }
    invariant only_repairs_differ(report, old samples, samples)
    invariant holds_estimates(report, states, old samples, samples)
    invariant batch.is_estimated()
    invariant batch.values is not none or every k in i..spans.size { spans[k].end > batch.span.end }

    if refusal(samples, states, span, limit) is some(outcome) {
      report.push(describe(states, span, outcome))
      continue
    }

    if span.end > batch.span.end { batch = next_batch(samples, states, spans[i..], limit, rate) }
    report.push(mend_span(edit samples, states, span, batch))
  }

  report
}

spec fn describes(damage: Damage, span: Span, states: [State], limit: Int) -> Bool {
  damage.start == span.start
    and damage.start + damage.length == span.end
    and (damage.outcome == :too_long) == (damage.length > limit)
    and has_right_kind(damage, states)
}

// Returns the reason to leave a stretch of damage alone, if there is one.
fn refusal(samples: [i16], states: [State], span: Span, limit: Size) -> Outcome? {
  require states.size == samples.size, span.end <= samples.size

  if span.size() > limit { return :too_long }
  if kind_of(states[span.start..span.end]) == :clipped
      and samples[span.start..span.end].all(sample => is_full_scale(sample)) {
    return :no_headroom
  }

  none
}

// Some recorders clip symmetrically, at -32767.
fn is_full_scale(sample: i16) -> Bool { Int(sample).abs() >= i16.max_value() }

// Estimates the first of `spans`, and those that closely follow it and are short enough to mend.
fn next_batch(
  samples: [i16],
  states: [State],
  spans: [Span],
  limit: Size,
  rate: SampleRate,
) -> Batch {
  require states.size == samples.size, spans.size > 0
  proved require are_apart(spans) and every span in spans { span.end <= samples.size }
  claim result.span.start == spans[0].start and result.span.end >= spans[0].end
  claim result.is_estimated()
  claim if result.values is none { result.span == spans[0] }
  claim if result.values is none {
    rebuilding.lacks_context(states, spans[0].start, spans[0].size(), rate)
      or rebuilding.solve failed _
  }

  start = spans[0].start
  var end = spans[0].end, longest = spans[0].size()
  for span in spans[1..] {
    if span.start - start > samples_in(batch_ms, rate) or span.size() > limit { break }
    (end, longest) = (span.end, max(longest, span.size()))
  }

  // A longer neighbor needs more sound around it, and the first mustn't be refused for that.
  (first, all) = (spans[0], Span { start, end })
  if end > first.end and rebuilding.estimate(samples, states, all, longest, rate) is some(values) {
    return Batch { span: all, values }
  }

  Batch { span: first, values: rebuilding.estimate(samples, states, first, first.size(), rate) }
}

fn mend_span(edit samples: [i16], states: [State], span: Span, batch: Batch) -> Damage {
  require states.size == samples.size, span.end <= samples.size
  require batch.span.start <= span.start, span.end <= batch.span.end
  claim result.outcome == if batch.values is none { :no_context } else { :mended }
  claim result.start == span.start and result.length == span.size()
  claim result.kind == kind_of(states[span.start..span.end])
  claim every at in 0..samples.size {
    samples[at] == (old samples)[at] or (result.outcome == :mended and result.has(at))
  }

  claim every at in 0..samples.size {
    if states[at] == :clipped { is_outward((old samples)[at], samples[at]) }
  }

  claim if batch.values is some(values) and rebuilding.are_finite(values) {
    is_stored(result, values, batch.span.start, states, old samples, samples)
  }

  claim if result.is_capped { result.outcome == :mended }

  values = batch.values else return describe(states, span, :no_context)
  var is_capped = false
  for at in span.start..span.end {
    // These two make the proof far quicker to find.
    invariant if rebuilding.are_finite(values) {
      every k in span.start..at {
        stands_for(samples[k], values[k - batch.span.start], (old samples)[k], states[k])
      }
    }

    invariant is_capped
      == any k in span.start..at { was_capped(samples[k], values[k - batch.span.start]) }

    estimate = values[at - batch.span.start]
    samples[at] = replacement(samples[at], states[at], estimate)
    if is_held(samples[at], estimate) { is_capped = true }
  }

  Damage { ..describe(states, span, :mended), is_capped }
}

// Whether a sample is at an end of the range, and its estimate would round to beyond that.
fn is_held(sample: i16, estimate: F64) -> Bool {
  (sample == i16.max_value() and estimate.round() > F64(sample))
    or (sample == i16.min_value() and estimate.round() < F64(sample))
}

// Returns the sample nearest to `estimate` that may stand in for a recorded one. Clipping only ever
// made a sample smaller, so the true one was at least as far from zero.
fn replacement(recorded: i16, state: State, estimate: F64) -> i16 {
  claim never panics
  claim if state == :clipped { is_outward(recorded, result) }
  claim if estimate.is_finite() { stands_for(result, estimate, recorded, state) }

  // An estimate beyond the range stops at its end, and never wraps around to the other sign.
  claim if state != :clipped or recorded > 0 {
    if estimate >= 32_767.0 { result == 32_767 }
  }

  claim if state != :clipped or recorded < 0 {
    if estimate <= -32_768.0 { result == -32_768 }
  }

  low = if state == :clipped and recorded >= 0 { recorded } else { i16.min_value() }
  high = if state == :clipped and recorded <= 0 { recorded } else { i16.max_value() }
  rounded = estimate.round()
  sample = i16(rounded.to_int_clamped(low, high))
  prove if rounded <= F64(low) { sample == low }
  prove if rounded >= F64(high) { sample == high }
  prove if F64(low) < rounded < F64(high) { F64(sample) == rounded }
  prove if estimate.is_finite() { not rounded.is_nan() }
  sample
}

fn describe(states: [State], span: Span, outcome: Outcome) -> Damage {
  require span.end <= states.size

  kind = kind_of(states[span.start..span.end])
  Damage { start: span.start, length: span.size(), kind, outcome, is_capped: false }
}

fn kind_of(states: [State]) -> Kind {
  if states.all(state => state == :clipped) { return :clipped }
  if states.has(:dropout) { :dropout } else { :click }
}
