// Finds where a loud sound was cut down to hiss, by their levels. Their steps can't tell them
// apart, since a low voice moves little from one sample to the next, and hiss moves a lot.
// Each level is measured from the offset that the hiss rests on.

import ./durations { SampleRate, samples_in, samples_in_micros }
import ./edges { Edge, hiss_crest, hiss_swell }
import ./levels { energy, level, level_of, mean }
import ./offsets { is_likely_offset, offset_of, own_level }
import ./states { Span, State, mark_span, only_adds }

const min_gap_ms = 2

// How far apart the places are at which a gap is looked for.
const stride_us = 500

// Anything that stays at zero for less time than this may be the voice crossing it.
const min_zeros_us = 500

// How much of the sound on each side a gap is compared with.
const side_ms = 10

// Both sides are this many times as loud as the gap. A hundred times has to be found, and the rest
// allows for error in measuring it.
const min_contrast = 70.0

// The start of a gap is worth a look at less contrast, since it may be louder than the rest.
const seed_contrast = 40.0

pub fn mark_cuts(samples: [i16], edit states: [State], rate: SampleRate) {
  require states.size == samples.size
  claim only_adds(old states, states, :dropout)

  // Even the shortest gap holds a whole seed, which starts less than a stride into it.
  stride = samples_in_micros(stride_us, rate)
  seed_size = samples_in(min_gap_ms, rate) - stride
  side = samples_in(side_ms, rate).round_up(stride) + stride
  var side_energy = 0.0, side_total = 0.0, judged_to = 0, judged_level = 0.0
  for at in stride..=samples.size - seed_size by stride {
    (gained, lost) = (samples[at - stride..at], samples[..max(at - side, 0)].last_items(stride))
    side_energy += energy(gained) - energy(lost)
    side_total += F64(stride) * (mean(gained) - mean(lost))

    seed = Span { start: at, end: at + seed_size }
    offset = offset_of(samples[at..seed.end])
    seed_level = level(samples[at..seed.end], offset)
    side_level = level_of(side_energy - offset * (2.0 * side_total - offset * F64(side)), side)
    if seed_contrast * seed_level > side_level { continue }

    // What was judged already may have been a faint sound, with a quieter gap inside it.
    if seed.end <= judged_to and hiss_swell * seed_level >= judged_level { continue }
    gap = quiet_around(samples, seed) else continue

    // A moment of a faint voice can pass for hiss on an offset that the rest of it doesn't share.
    gap_offset = offset_of(samples[gap.start..gap.end])
    if seed_contrast * level(samples[at..seed.end], gap_offset) > side_level { continue }
    if is_cut(samples, states, gap, rate) { mark_span(edit states, gap, :dropout) }
    (judged_to, judged_level) = (gap.end, own_level(samples[gap.start..gap.end]))
  }
}

// Returns the whole stretch of hiss that `seed` is in, or none if the seed holds more than hiss.
fn quiet_around(samples: [i16], seed: Span) -> Span? {
  require seed.end <= samples.size

  rough = run_like(samples, seed.start, samples[seed.start..seed.end])

  // The middle of that run measures the hiss better than the seed did.
  margin = max(rough.size() - seed.size(), 0) / 3
  gap = run_like(samples, seed.start, middle_of(samples, rough, margin))
  if gap.end >= seed.end { gap } else { none }
}

fn middle_of(samples: [i16], span: Span, margin: Size) -> [i16] {
  require span.end <= samples.size, 2 * margin <= span.size()

  samples[span.start + margin..span.end - margin]
}

// Returns the samples on both sides of `at` that could be more of the given hiss.
fn run_like(samples: [i16], at: Size, hiss: [i16]) -> Span {
  require at <= samples.size

  run_around(samples, at, own_level(hiss), offset_of(hiss))
}

// Returns the samples on both sides of `at` that could be hiss of the given level and offset.
fn run_around(samples: [i16], at: Size, hiss: F64, offset: F64) -> Span {
  require at <= samples.size
  claim result.start <= at <= result.end <= samples.size

  peak = hiss_crest * hiss
  var start = at, end = at
  while start > 0 and (F64(samples[start - 1]) - offset).abs() <= peak { start -= 1 }
  while end < samples.size and (F64(samples[end]) - offset).abs() <= peak { end += 1 }
  Span { start, end }
}

fn is_cut(samples: [i16], states: [State], gap: Span, rate: SampleRate) -> Bool {
  require states.size == samples.size, gap.end <= samples.size

  if gap.size() < samples_in(min_gap_ms, rate) { return false }

  // The ends of a gap may be faint samples of the voice, which would hide its contrast.
  quiet = samples[gap.start..gap.end]
  hiss = min(own_level(quiet), own_level(middle_of(samples, gap, gap.size() / 4)))
  silence = with_zeros(samples, gap, hiss, rate)
  before = Edge.before(samples[..silence.start], quiet, rate)
  after = Edge.after(samples[silence.end..], quiet, rate)
  if min(before.level_within(side_ms), after.level_within(side_ms)) < min_contrast * hiss {
    return false
  }

  // A lull in a voice, or a low, flat peak, can rest off center too.
  if not is_likely_offset(offset_of(quiet), samples, gap, rate) { return false }

  // A click in a pause stops abruptly too. But a scrap of sound that follows a dropout is no click.
  follows_dropout = states[..silence.start].last_items(samples_in(side_ms + 1, rate)).has(:dropout)
  if not before.is_abrupt() or (before.is_burst(side_ms) and not follows_dropout) { return false }

  // The sound may come back in a consonant, just before a far louder vowel.
  after.nearest(side_ms / 2).is_abrupt() or after.is_abrupt()
}

// Adds any silence at zero that touches a gap. Measured from an offset, it would pass for a sound.
fn with_zeros(samples: [i16], gap: Span, hiss: F64, rate: SampleRate) -> Span {
  require gap.end <= samples.size
  claim result.end <= samples.size

  (start, end) =
    (run_around(samples, gap.start, hiss, 0.0).start, run_around(samples, gap.end, hiss, 0.0).end)

  shortest = samples_in_micros(min_zeros_us, rate)
  Span {
    start: if gap.start - start >= shortest { start } else { gap.start },
    end: if end - gap.end >= shortest { end } else { gap.end },
  }
}
