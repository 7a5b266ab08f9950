// Decides what to do about each stretch of marked damage, and does it. This is the only module that
// writes to the recording.

import ./marks { Mark, SampleRate, Span, damaged_spans, samples_in }
import ./rebuilding

// A stretch that mixes kinds counts as a dropout if it has one, and otherwise as a click.
pub type Kind = click | dropout | clipped

pub type Outcome =
  // The samples were rebuilt. After any other outcome they're as they were recorded.
  | mended
  // The damage is longer than the limit.
  | too_long
  // The peak was clipped at full scale, so it can't grow. Lower the volume and try again.
  | no_headroom
  // The intact sound around the damage isn't enough to predict from.
  | no_context

// A stretch of damage, and what became of it.
pub data Damage {
  // The index of its first sample.
  start: Size,
  // How many samples it has.
  length: Size,
  kind: Kind,
  outcome: Outcome,
  // Whether a rebuilt sample was held at full scale, because its estimate lay beyond that.
  is_capped: Bool,
}

// Damage that begins within this time of other damage is estimated along with it, to save work.
const batch_ms = 15

// Estimates for the samples of `span`, or none if they couldn't be made.
type Batch { span: Span, values: List<F64>? }

// Mends each stretch of marked samples that's no longer than `limit`, and lists them all.
pub fn mend_marked(
  edit samples: [i16],
  marks: [Mark],
  limit: Size,
  rate: SampleRate,
) -> List<Damage> {
  require marks.size == samples.size

  spans = damaged_spans(marks)
  var report = List<Damage>(), batch = Batch { span: Span { start: 0, end: 0 }, values: none }
  for i, span in spans {
    if refusal(samples, marks, span, limit) is some(outcome) {
      report.push(describe(marks, span, outcome))
      continue
    }

    if span.end > batch.span.end { batch = next_batch(samples, marks, spans[i..], limit, rate) }
    report.push(mend_span(edit samples, marks, span, batch))
  }

  report
}

// Returns the reason to leave a stretch of damage alone, if there is one.
fn refusal(samples: [i16], marks: [Mark], span: Span, limit: Size) -> Outcome? {
  if span.size() > limit { return :too_long }
  if kind_of(marks[span.start..span.end]) == :clipped
      and samples[span.start..span.end].all(sample => is_full_scale(sample)) {
    return :no_headroom
  }

  none
}

// Some recorders clip symmetrically, at -32767.
fn is_full_scale(sample: i16) -> Bool { Int(sample).abs() >= i16.max_value() }

// Estimates the first of `spans`, and those that closely follow it and are short enough to mend.
fn next_batch(
  samples: [i16],
  marks: [Mark],
  spans: [Span],
  limit: Size,
  rate: SampleRate,
) -> Batch {
  start = spans[0].start
  var end = spans[0].end, longest = spans[0].size()
  for span in spans[1..] {
    if span.start - start > samples_in(batch_ms, rate) or span.size() > limit { break }
    (end, longest) = (span.end, max(longest, span.size()))
  }

  span = Span { start, end }
  Batch { span, values: rebuilding.estimate(samples, marks, span, longest, rate) }
}

fn mend_span(edit samples: [i16], marks: [Mark], span: Span, batch: Batch) -> Damage {
  values = batch.values else return describe(marks, span, :no_context)
  var is_capped = false
  for at in span.start..span.end {
    estimate = values[at - batch.span.start].round()
    samples[at] = replacement(samples[at], marks[at], estimate)
    if estimate < F64(i16.min_value()) or estimate > F64(i16.max_value()) { is_capped = true }
  }

  Damage { ..describe(marks, span, :mended), is_capped }
}

// Returns the sample nearest to `estimate` that may stand in for a recorded one. Clipping only ever
// made a sample smaller, so the true one was at least as far from zero.
fn replacement(recorded: i16, mark: Mark, estimate: F64) -> i16 {
  low = if mark == :clipped and recorded >= 0 { recorded } else { i16.min_value() }
  high = if mark == :clipped and recorded <= 0 { recorded } else { i16.max_value() }
  i16(estimate.to_int_clamped(low, high))
}

fn describe(marks: [Mark], span: Span, outcome: Outcome) -> Damage {
  kind = kind_of(marks[span.start..span.end])
  Damage { start: span.start, length: span.size(), kind, outcome, is_capped: false }
}

fn kind_of(marks: [Mark]) -> Kind {
  if marks.all(mark => mark == :clipped) { return :clipped }
  if marks.has(:dropout) { :dropout } else { :click }
}
