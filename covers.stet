// Estimates the speech that lies under the suspects of a passage, and which of their samples are
// really off. A suspect that's only a swing of the voice is predicted well, and so keeps its shape.

import math
import ./clicks { search_order }
import ./departures { min_error }
import ./durations { SampleRate }
import ./interpolation { Unsolvable }
import ./leaps { max_size }
import ./passages { Passage }
import ./predictor { Predictor }
import ./rounding { nearest_sample }
import ./spikes { fault_in, peak }
import ./states { Span, State, mark_span }
import ./steps { step_to }

// The first predictor has to learn from any tails that the suspects' leaps didn't show.
const rounds = 2

// The sound between close clicks is too brief to learn much from, so in each round the passage is
// filled in again, with what's learned once they're gone.
const fills = 2

// A sample is off if replacing it takes away an error of this many times the usual.
const min_error_ratio = 4.0

// A cover suits the sound if it leaves no error above this many times the usual.
const max_error_ratio = 6.0

// The samples of a suspect that were replaced, and the largest step of what that took away.
pub data Cover { span: Span, leap: F64 = 0.0, suits: Bool = false }

pub spec fn are_within(covers: [Cover], size: Int) -> Bool {
  every cover in covers { cover.span.end <= size }
}

// Returns the speech, and a cover for each suspect. That of a cluster takes in all of it.
pub fn cover_all(samples: [i16], suspects: [Span], rate: SampleRate) -> (List<i16>, List<Cover>) {
  proved require every span in suspects { span.end <= samples.size }
  claim result.0.size == samples.size and result.1.size == suspects.size
  claim are_within(result.1, samples.size)

  var all = suspects.map(span => Cover { span: first_guess(samples, span) })
  var speech = List<i16>()
  for _ in 0..rounds {
    guesses = all.map(cover => cover.span)
    var passage = passage_of(samples, all, rate)
    predictor = passage.fill(search_order(rate), fills) catch Unsolvable {} {
      return (copy samples, all)
    }

    for i, span in suspects {
      if span.size() > max_size { continue }
      if refit(edit passage, span, predictor) is some(cover) { all[i] = cover }
    }

    speech =
      passage.sound[passage.inside.start..passage.inside.end].map(value => nearest_sample(value))

    // Another round would give the same answers.
    if all.map(cover => cover.span) == guesses { break }
  }

  (speech, all)
}

// Returns the samples that may be off. A tail's steps can be too small to be part of a suspect, and
// a predictor would learn to expect the tails of a regular crackle.
fn first_guess(samples: [i16], suspect: Span) -> Span {
  require suspect.end <= samples.size
  claim result.end <= samples.size

  // A lone leap may have the click on either side of it, and so may one at an end of the recording.
  (start, end) = (suspect.start, suspect.end)
  if not (1 <= suspect.size() <= max_size and 1 < start and end < samples.size - 1) {
    return suspect.widened(1, samples.size)
  }

  // The tail is on the side of the smaller step, if the two differ much.
  (first, last) = (step_to(samples, start), step_to(samples, end))
  if 3 * last < 2 * first {
    return Span { start, end: min(start + max_size, samples.size) }
  }

  if 3 * first < 2 * last { return Span { start: max(end - max_size, 0), end } }
  suspect
}

// Returns a passage in which the samples of the covers are to be replaced. It has enough unknown
// samples beyond each end that a suspect there can be judged like any other.
fn passage_of(samples: [i16], all: [Cover], rate: SampleRate) -> Passage {
  proved require are_within(all, samples.size)
  claim result.inside.size() == samples.size

  var states = List.filled(samples.size, State.intact)
  for cover in all { mark_span(edit states, cover.span, :click) }
  margin = 2 * search_order(rate)
  Passage(samples, states, margin, margin)
}

// Puts back what was recorded around a suspect, and replaces just the samples that are off.
// Returns none if they can't be solved for.
fn refit(edit passage: Passage, suspect: Span, predictor: Predictor) -> Cover? {
  require suspect.end <= passage.inside.size()
  claim result is not some(cover) or cover.span.end <= passage.inside.size()

  (order, lead) = (predictor.order(), passage.inside.start)
  room = suspect.widened(max_size - 1, passage.inside.size())
  origin = room.start - 2 * order
  var near = copy try passage.sound.slice(lead + origin, lead + room.end + order)
  usual = rms(predictor.forward_errors(near)[order..])
  inside = Span { start: 2 * order, end: 2 * order + room.size() }
  near[inside.start..inside.end].copy_from(passage.recorded[lead + room.start..lead + room.end])

  span = try likeliest_click(near, inside, predictor, usual)
  fault = try fault_in(near, span, predictor)
  for i, value in fault { near[span.start + i] -= value }
  passage.sound[lead + room.start..lead + room.end].copy_from(near[inside.start..inside.end])

  errors = predictor.forward_errors(near)
  level = rms(errors[order..span.start] + errors[span.end..].last_items(order / 2))
  Cover {
    span: Span { start: origin + span.start, end: origin + span.end },
    leap: leap_in(fault),
    suits: peak(errors[span.start..].first_items(span.size() + max_size))
      <= max_error_ratio * level,
  }
}

// Returns the samples within `room` whose replacement takes away the most error, less what's usual
// for so many. They're none if no sample is off.
fn likeliest_click(sound: [F64], room: Span, predictor: Predictor, usual: F64) -> Span? {
  require room.end <= sound.size
  claim result is not some(span) or (room.start <= span.start and span.end <= room.end)

  pulls = predictor.backward_errors(predictor.forward_errors(sound))
  var best = Span { start: room.start, end: room.start }, most = 0.0
  for start in room.start..room.end {
    for end in start + 1..=min(start + max_size, room.end) {
      span = Span { start, end }
      gain = math.dot(try fault_in(sound, span, predictor), pulls[start..end])
        - F64(span.size()) * (min_error_ratio * usual).powi(2)
      if gain > most { (best, most) = (span, gain) }
    }
  }

  best
}

// Returns the largest step into, within or out of a fault.
fn leap_in(fault: [F64]) -> F64 {
  var leap = 0.0, last = 0.0
  for value in fault { (leap, last) = (max(leap, (value - last).abs()), value) }
  max(leap, last.abs())
}

fn rms(errors: [F64]) -> F64 {
  max((math.dot(errors, errors) / F64(max(errors.size, 1))).sqrt(), min_error)
}
