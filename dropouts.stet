// Finds dropouts, where the sound abruptly stops moving and then abruptly comes back. Prediction
// errors only show their edges, since nothing is easier to predict than silence.

import ./marks { Mark, SampleRate, Span, add_marks, samples_in, steady_run }
import ./steps { mean_step, median_step, step_to }

// How much of the sound on each side a run is compared with.
const side_ms = 4

// Sound whose steps are smaller than this repeats its samples naturally.
const min_lively_step = 3

// A run of equal samples has to be less likely than one in 2 to this power to arise by chance.
const min_surprise_bits = 36.0

// A dropout's hiss stays within this fraction of a typical step of the sound on either side.
const hiss_divisor = 4

// The steps of the sound on both sides are at least this many times those of the hiss.
const min_hiss_contrast = 16

// The shortest silence that speech leaves, as it does before a "t".
const min_pause_ms = 20

pub fn mark_dropouts(samples: [i16], edit marks: [Mark], rate: SampleRate) {
  require marks.size == samples.size

  mark_frozen_runs(samples, edit marks, rate)
  mark_hissing_runs(samples, edit marks, rate)
}

// Anything shorter is left to be found as a click.
fn min_length(rate: SampleRate) -> Size { max(rate / 2000, 6) }

fn side_before(samples: [i16], at: Size, rate: SampleRate) -> [i16] {
  samples[..at].last_items(samples_in(side_ms, rate))
}

fn side_after(samples: [i16], at: Size, rate: SampleRate) -> [i16] {
  samples[at..].first_items(samples_in(side_ms, rate))
}

// A digital fault leaves zeros, or repeats one sample.
fn mark_frozen_runs(samples: [i16], edit marks: [Mark], rate: SampleRate) {
  var at: Size = 0
  while at < samples.size {
    run = steady_run(samples, at)
    if run.size() >= min_length(rate) and is_frozen(samples, run, rate) {
      add_marks(edit marks, run, :dropout)
    }

    at = run.end
  }
}

fn is_frozen(samples: [i16], run: Span, rate: SampleRate) -> Bool {
  step = min(
    mean_step(side_before(samples, run.start, rate)),
    mean_step(side_after(samples, run.end, rate)),
  )

  // In noise, about one sample in three times the mean step repeats the one before it.
  step >= min_lively_step and F64(run.size() - 1) * F64(3 * step).log2() >= min_surprise_bits
}

// A cable that loses contact leaves the recorder's own hiss.
fn mark_hissing_runs(samples: [i16], edit marks: [Mark], rate: SampleRate) {
  side = samples_in(side_ms, rate)
  var recent_steps = 0, resume_at: Size = side
  for at in 1..samples.size - min_length(rate) {
    // The running mean rules out most places cheaply, before a median has to be found.
    rough_tolerance = recent_steps / (side * hiss_divisor)
    recent_steps += step_to(samples, at)
    if at > side { recent_steps -= step_to(samples, at - side) }
    if at < resume_at or rough_tolerance < min_lively_step { continue }
    if steady_run(samples[..at + min_length(rate)], at, rough_tolerance).size() < min_length(rate) {
      continue
    }

    tolerance = median_step(side_before(samples, at, rate)) / hiss_divisor
    run = steady_run(samples, at, tolerance)
    if tolerance < min_lively_step or run.size() < min_length(rate) { continue }

    resume_at = run.end
    if is_hissing(samples, run, rate) and marks[run.start..run.end].all(mark => mark == :intact) {
      add_marks(edit marks, run, :dropout)
    }
  }
}

fn is_hissing(samples: [i16], run: Span, rate: SampleRate) -> Bool {
  if run.end == samples.size { return false }
  before = median_step(side_before(samples, run.start, rate))
  step = min(before, median_step(side_after(samples, run.end, rate)))
  is_quiet = step >= min_hiss_contrast * max(mean_step(samples[run.start..run.end]), 1)

  // The crest of a slow wave is quiet too, but the wave glides in and out of it.
  has_edge = max(step_to(samples, run.start), step_to(samples, run.end)) >= step

  // So is a pause in speech, but the voice fades into it.
  pause = samples_in(min_pause_ms, rate)
  is_pause =
    run.size() >= pause and 3 * before < median_step(samples[..run.start].last_items(pause))

  is_quiet and has_edge and not is_pause
}
