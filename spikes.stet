// Narrows a click to the few samples that are really off. Its errors run into those of any pulse of
// the voice that's near, and replacing a pulse does more harm than a small click.

import ./interpolation { Unsolvable, interpolate }
import ./predictor { Predictor }
import ./states { Span }
import ./steps { mean_step, roughness }

// A spike has up to this many samples, and a click up to this many spikes.
const max_size = 4
const max_spikes = 8

// Both ends of a spike are this many times as far off as the `margin` samples on each side of it.
const min_contrast = 4.0
const margin = 2

// How many of the places that are furthest off are tried, since a pulse looks off too.
const max_places = 8

// Returns the spikes that account for `click`, or none if it has other damage too. Errors up to
// `usual` are no damage, and nor are those of a voice up to `most`.
pub fn spikes_in(
  sound: [F64],
  click: Span,
  predictor: Predictor,
  usual: F64,
  most: F64,
) -> List<Span>? {
  claim result is not some(spikes) or every spike in spikes { spike.end <= sound.size }

  lead = predictor.order() + max_size + margin
  var near = copy try sound.slice(click.start - lead, click.end + lead)
  inside = Span { start: lead, end: lead + click.size() }
  var spikes = List<Span>()
  for _ in 0..max_spikes {
    spike = take_spike(edit near, inside, predictor, usual)
      else try take_spike(edit near, inside, Predictor.smooth(), usual)
    spikes.push(Span {
      start: click.start - lead + spike.start,
      end: click.start - lead + spike.end,
    })

    left = peak(predictor.forward_errors(near)[inside.start..inside.end])
    if left <= usual { return spikes }

    // A few samples of noise can be smooth by chance.
    could_be_voice = left <= most and click.size() > 2 * max_size
    if could_be_voice and is_smooth(try fault_in(near, inside, predictor)) { return spikes }
  }

  none
}

// Mends a spike of at least `least` that overlaps `span`, and returns where it was.
fn take_spike(edit sound: [F64], span: Span, predictor: Predictor, least: F64) -> Span? {
  require max_size + margin <= span.start, span.end + max_size + margin <= sound.size

  // This is in proportion to how far each sample is from what those on both sides predict.
  var pulls = predictor.backward_errors(predictor.forward_errors(sound))
  for _ in 0..max_places {
    at = span.start + try pulls[span.start..span.end].find_max_by(pull => pull.abs())
    if pulls[at] == 0.0 { break }
    pulls[at - margin..=at + margin].fill(0.0)
    for size in 1..=max_size {
      for start in at + 1 - size..=at {
        spike = Span { start, end: start + size }
        if not is_spike(sound, spike, predictor, least) { continue }
        for i, fault in try fault_in(sound, spike, predictor) { sound[start + i] -= fault }
        return spike
      }
    }
  }

  none
}

fn is_spike(sound: [F64], spike: Span, predictor: Predictor, least: F64) -> Bool {
  require margin <= spike.start, spike.is_within(sound.size - margin)

  wider = Span { start: spike.start - margin, end: spike.end + margin }
  fault = fault_in(sound, wider, predictor) else return false
  outside = max(peak(fault.first_items(margin)), peak(fault.last_items(margin)))
  min(fault[margin].abs(), fault[fault.size - 1 - margin].abs())
    >= max(min_contrast * outside, least)
}

// Returns `span` as it would be replaced, with `predictor.order()` samples of sound on each side.
// Returns none if there aren't so many, or if it can't be solved for.
pub fn trial_of(sound: [F64], span: Span, predictor: Predictor) -> List<F64>? {
  claim result is not some(trial)
    or (span.end <= sound.size and trial.size == span.size() + 2 * predictor.order())

  order = predictor.order()
  var trial = copy try sound.slice(span.start - order, span.end + order)
  holes: List<Size> = List.filled_by(span.size(), i => order + i)
  interpolate(edit trial, holes, predictor) catch Unsolvable {} { return none }
  trial
}

// Returns what replacing `span` would take out of the sound, if there's enough sound around it.
pub fn fault_in(sound: [F64], span: Span, predictor: Predictor) -> List<F64>? {
  claim result is not some(fault) or fault.size == span.size()

  trial = try trial_of(sound, span, predictor)
  List.filled_by(span.size(), i => sound[span.start + i] - trial[predictor.order() + i])
}

// Whether a fault could be a piece of the voice, with no spikes or noise in it.
pub fn is_smooth(fault: [F64]) -> Bool {
  (samples, rest) = (fault.map(value => i16(value.to_int_clamped(-32_768, 32_767))), [i16(0), 0])
  whole = rest + samples + rest
  4 * roughness(whole) <= 3 * mean_step(whole)
}

pub fn peak(values: [F64]) -> F64 { values.map(value => value.abs()).max() else 0.0 }
