// Finds where a loud sound was cut down to hiss, by their levels. Their steps can't tell them
// apart, since a low voice moves little from one sample to the next, and hiss moves a lot.

import ./edges { Edge, hiss_crest, hiss_swell }
import ./levels { energy, level, level_of }
import ./marks { Mark, SampleRate, Span, add_marks, only_adds, samples_in }

const min_gap_ms = 2

// How much of the sound on each side a gap is compared with.
const side_ms = 10

// Both sides are this many times as loud as the gap. A hundred times has to be found, and the rest
// allows for error in measuring it.
const min_contrast = 70.0

// The start of a gap is worth a look at less contrast, since it may be louder than the rest.
const seed_contrast = 40.0

pub fn mark_cuts(samples: [i16], edit marks: [Mark], rate: SampleRate) {
  require marks.size == samples.size
  claim only_adds(old marks, marks, :dropout)

  // Even the shortest gap holds a whole seed, which starts less than a stride into it.
  stride = rate / 2000
  seed_size = samples_in(min_gap_ms, rate) - stride
  side = samples_in(side_ms, rate).round_up(stride) + stride
  var side_energy = 0.0, judged_to = 0, judged_level = 0.0
  for at in stride..=samples.size - seed_size by stride {
    side_energy += energy(samples[at - stride..at])
    if at > side {
      side_energy -= energy(samples[..at - side].last_items(stride))
    }

    seed = Span { start: at, end: at + seed_size }
    seed_level = level(samples[at..seed.end])
    if seed_contrast * seed_level > level_of(side_energy, side) { continue }

    // What was judged already may have been a faint sound, with a quieter gap inside it.
    if seed.end <= judged_to and hiss_swell * seed_level >= judged_level { continue }
    gap = quiet_around(samples, seed) else continue
    if is_cut(samples, marks, gap, rate) { add_marks(edit marks, gap, :dropout) }
    (judged_to, judged_level) = (gap.end, level(samples[gap.start..gap.end]))
  }
}

// Returns the whole stretch of hiss that `seed` is in, or none if the seed holds more than hiss.
fn quiet_around(samples: [i16], seed: Span) -> Span? {
  require seed.end <= samples.size

  rough = run_around(samples, seed.start, level(samples[seed.start..seed.end]))

  // The middle of that run measures the hiss better than the seed did.
  margin = max(rough.size() - seed.size(), 0) / 3
  gap = run_around(samples, seed.start, inner_level(samples, rough, margin))
  if gap.end >= seed.end { gap } else { none }
}

fn inner_level(samples: [i16], span: Span, margin: Size) -> F64 {
  require span.end <= samples.size, 2 * margin <= span.size()

  level(samples[span.start + margin..span.end - margin])
}

// Returns the samples on both sides of `at` that could be hiss of the given level.
fn run_around(samples: [i16], at: Size, hiss: F64) -> Span {
  require at <= samples.size
  claim result.end <= samples.size

  peak = hiss_crest * hiss
  var start = at, end = at
  while start > 0 and F64(samples[start - 1]).abs() <= peak { start -= 1 }
  while end < samples.size and F64(samples[end]).abs() <= peak { end += 1 }
  Span { start, end }
}

fn is_cut(samples: [i16], marks: [Mark], gap: Span, rate: SampleRate) -> Bool {
  require marks.size == samples.size, gap.end <= samples.size

  if gap.size() < samples_in(min_gap_ms, rate) { return false }
  (before, after) = (Edge.before(samples, gap, rate), Edge.after(samples, gap, rate))

  // The ends of a gap may be faint samples of the voice, which would hide its contrast.
  hiss = min(level(samples[gap.start..gap.end]), inner_level(samples, gap, gap.size() / 4))
  if min(before.level_within(side_ms), after.level_within(side_ms)) < min_contrast * hiss {
    return false
  }

  // A click in a pause stops abruptly too. But a scrap of sound that follows a dropout is no click.
  follows_dropout = marks[..gap.start].last_items(samples_in(side_ms + 1, rate)).has(:dropout)
  if not before.is_abrupt() or (before.is_burst(side_ms) and not follows_dropout) { return false }

  // The sound may come back in a consonant, just before a far louder vowel.
  after.nearest(side_ms / 2).is_abrupt() or after.is_abrupt()
}
