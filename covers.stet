// Estimates the speech that lies under the suspects of a passage, and which of their samples are
// really off. A suspect that's only a swing of the voice is predicted well, and so keeps its shape.

import math
import ./clicks { search_order }
import ./departures { min_error }
import ./durations { SampleRate }
import ./interpolation { Unsolvable, interpolate }
import ./leaps { max_size }
import ./predictor { Predictor }
import ./rounding { nearest_sample }
import ./spikes { fault_in, peak }
import ./states { Span, State, intact_spans, mark_span }
import ./steps { step_to }

// The first predictor has to learn from any tails that the suspects' leaps didn't show.
const rounds = 2

// A sample is off if replacing it takes away an error of this many times the usual.
const min_error_ratio = 4.0

// A cover suits the sound if it leaves no error above this many times the usual.
const max_error_ratio = 6.0

// The samples of a suspect that were replaced, and the largest step of what that took away.
pub data Cover { span: Span, leap: F64 = 0.0, suits: Bool = false }

pub spec fn are_within(covers: [Cover], size: Int) -> Bool {
  every cover in covers { cover.span.end <= size }
}

// Returns the speech, and a cover for each suspect. That of a cluster takes in all of it.
pub fn cover_all(samples: [i16], suspects: [Span], rate: SampleRate) -> (List<i16>, List<Cover>) {
  proved require every span in suspects { span.end <= samples.size }
  claim result.0.size == samples.size and result.1.size == suspects.size
  claim are_within(result.1, samples.size)

  var passage = Passage.new(samples, rate)
  var all = suspects.map(span => Cover { span: first_guess(samples, span) })
  for _ in 0..rounds {
    guesses = all.map(cover => cover.span)
    predictor = passage.fill(all) catch Unsolvable {} { return (copy samples, all) }
    for i, span in suspects {
      if span.size() > max_size { continue }
      if passage.refit(span, predictor) is some(cover) { all[i] = cover }
    }

    // Another round would give the same answers.
    if all.map(cover => cover.span) == guesses { break }
  }

  speech = passage.sound[passage.lead..passage.lead + samples.size]
  (speech.map(value => nearest_sample(value)), all)
}

// Returns the samples that may be off. A tail's steps can be too small to be part of a suspect, and
// a predictor would learn to expect the tails of a regular crackle.
fn first_guess(samples: [i16], suspect: Span) -> Span {
  require suspect.end <= samples.size
  claim result.end <= samples.size

  // A lone leap may have the click on either side of it, and so may one at an end of the recording.
  (start, end) = (suspect.start, suspect.end)
  if not (1 <= suspect.size() <= max_size and 1 < start and end < samples.size - 1) {
    return suspect.widened(1, samples.size)
  }

  // The tail is on the side of the smaller step, if the two differ much.
  (first, last) = (step_to(samples, start), step_to(samples, end))
  if 3 * last < 2 * first {
    return Span { start, end: min(start + max_size, samples.size) }
  }

  if 3 * first < 2 * last { return Span { start: max(end - max_size, 0), end } }
  suspect
}

// A working copy of what was `recorded`. It has `lead` unknown samples beyond each end, so that a
// suspect there can be judged like any other.
type Passage { recorded: List<F64>, sound: List<F64>, order: Size, lead: Size }
  where sound.size == recorded.size + 2 * lead

fn Passage.new(samples: [i16], rate: SampleRate) -> Passage {
  order = search_order(rate)
  (recorded, lead) = (samples.map(sample => F64(sample)), 2 * order)
  Passage { recorded, sound: List.filled(samples.size + 2 * lead, 0.0), order, lead }
}

// Replaces the samples of the covers, and returns the predictor that it used. The sound between
// close clicks is too brief to learn much from, so that's learned again once they're filled in.
fn Passage.fill(edit self, all: [Cover]) -> Predictor fails Unsolvable {
  proved require are_within(all, @recorded.size)

  var states = List.filled(@recorded.size, State.intact), holes = List<Size>()
  for cover in all { mark_span(edit states, cover.span, :click) }
  unknown = List.filled(@lead, State.dropout)
  for at, state in unknown + states + unknown {
    if state != :intact { holes.push(at) }
  }

  inside = Span { start: @lead, end: @lead + @recorded.size }
  @sound[inside.start..inside.end].copy_from(@recorded)
  interpolate(edit @sound, holes, Predictor.learn(@recorded, intact_spans(states), @order))
  predictor = Predictor.learn(@sound, [inside], @order)
  interpolate(edit @sound, holes, predictor)
  predictor
}

// Puts back what was recorded around a suspect, and replaces just the samples that are off.
// Returns none if they can't be solved for.
fn Passage.refit(edit self, suspect: Span, predictor: Predictor) -> Cover? {
  require suspect.end <= @recorded.size
  claim result is not some(cover) or cover.span.end <= @recorded.size

  (order, room) = (predictor.order(), suspect.widened(max_size - 1, @recorded.size))
  origin = room.start - 2 * order
  var near = copy try @sound.slice(@lead + origin, @lead + room.end + order)
  usual = rms(predictor.forward_errors(near)[order..])
  inside = Span { start: 2 * order, end: 2 * order + room.size() }
  near[inside.start..inside.end].copy_from(@recorded[room.start..room.end])

  span = try likeliest_click(near, inside, predictor, usual)
  fault = try fault_in(near, span, predictor)
  for i, value in fault { near[span.start + i] -= value }
  @sound[@lead + room.start..@lead + room.end].copy_from(near[inside.start..inside.end])

  errors = predictor.forward_errors(near)
  level = rms(errors[order..span.start] + errors[span.end..].last_items(order / 2))
  Cover {
    span: Span { start: origin + span.start, end: origin + span.end },
    leap: leap_in(fault),
    suits: peak(errors[span.start..].first_items(span.size() + max_size))
      <= max_error_ratio * level,
  }
}

// Returns the samples within `room` whose replacement takes away the most error, less what's usual
// for so many. They're none if no sample is off.
fn likeliest_click(sound: [F64], room: Span, predictor: Predictor, usual: F64) -> Span? {
  require room.end <= sound.size
  claim result is not some(span) or (room.start <= span.start and span.end <= room.end)

  pulls = predictor.backward_errors(predictor.forward_errors(sound))
  var best = Span { start: room.start, end: room.start }, most = 0.0
  for start in room.start..room.end {
    for end in start + 1..=min(start + max_size, room.end) {
      span = Span { start, end }
      gain = math.dot(try fault_in(sound, span, predictor), pulls[start..end])
        - F64(span.size()) * (min_error_ratio * usual).powi(2)
      if gain > most { (best, most) = (span, gain) }
    }
  }

  best
}

// Returns the largest step into, within or out of a fault.
fn leap_in(fault: [F64]) -> F64 {
  var leap = 0.0, last = 0.0
  for value in fault { (leap, last) = (max(leap, (value - last).abs()), value) }
  max(leap, last.abs())
}

fn rms(errors: [F64]) -> F64 {
  max((math.dot(errors, errors) / F64(max(errors.size, 1))).sqrt(), min_error)
}
