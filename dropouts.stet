// Finds dropouts, where the sound abruptly stops moving and then abruptly comes back. Prediction
// errors only show their edges, since nothing is easier to predict than silence.

import ./cuts
import ./durations { SampleRate, samples_in, samples_in_micros }
import ./edges { Edge }
import ./states { Span, State, mark_span, only_adds, steady_run }
import ./steps { mean_step, median_step, smallest_step, step_to }

// How much of the sound on each side a run is compared with.
const side_ms = 4

// A dropout lasts at least this long, and has at least this many samples. Anything shorter is left
// to be found as a click.
const min_run_us = 500
const min_run_size = 6

// Sound whose steps are smaller than this repeats its samples naturally.
const min_lively_step = 3

// A run of equal samples has to be less likely than one in 2 to this power to arise by chance.
const min_surprise_bits = 36.0

// A dropout's hiss stays within this fraction of a typical step of the sound on either side.
const hiss_divisor = 4

// The steps of the sound on both sides are at least this many times those of the hiss.
const min_hiss_contrast = 16

// The shortest silence that speech leaves, as it does before a "t".
const min_pause_ms = 20
const pause_side_ms = 60

// A sound has faded if it ends this many times quieter than it was.
const fade_ratio = 4

// Any ticks have to have been erased, or they'd be taken for the edges of gaps.
pub fn mark_dropouts(samples: [i16], edit states: [State], rate: SampleRate) {
  require states.size == samples.size
  claim only_adds(old states, states, :dropout)

  mark_frozen_runs(samples, edit states, rate)
  cuts.mark_cuts(samples, edit states, rate)
  mark_hissing_runs(samples, edit states, rate)
}

pub fn min_length(rate: SampleRate) -> Size {
  max(samples_in_micros(min_run_us, rate), min_run_size)
}

fn side_before(samples: [i16], at: Size, rate: SampleRate) -> [i16] {
  require at <= samples.size

  samples[..at].last_items(samples_in(side_ms, rate))
}

fn side_after(samples: [i16], at: Size, rate: SampleRate) -> [i16] {
  require at <= samples.size

  samples[at..].first_items(samples_in(side_ms, rate))
}

// How lively a sound is at its very end. That's small if it died away, and wasn't cut off.
fn final_step(samples: [i16], rate: SampleRate) -> Int {
  mean_step(samples.last_items(min_length(rate)))
}

// A digital fault leaves zeros, or repeats one sample.
fn mark_frozen_runs(samples: [i16], edit states: [State], rate: SampleRate) {
  require states.size == samples.size
  claim only_adds(old states, states, :dropout)

  shortest = min_length(rate)
  var at: Size = 0
  while at < samples.size {
    run = steady_run(samples, at)
    if run.size() >= shortest and is_frozen(samples, run, rate) {
      mark_span(edit states, run, :dropout)
    }

    at = run.end
  }
}

fn is_frozen(samples: [i16], run: Span, rate: SampleRate) -> Bool {
  require run.is_within(samples.size)

  before = side_before(samples, run.start, rate)
  after = side_after(samples, run.end, rate)

  // Coarse samples, as from a telephone, repeat more often, so steps are counted in the smallest.
  grain = min(smallest_step(before) else return false, smallest_step(after) else return false)
  step = min(min(mean_step(before), mean_step(after)), final_step(before, rate)) / grain

  // In noise, about one sample in three times the mean step repeats the one before it.
  step >= min_lively_step and F64(run.size() - 1) * F64(3 * step).log2() >= min_surprise_bits
}

// A cable that loses contact leaves the recorder's own hiss. Where that is too brief or too loud to
// be found by its level, it may still be found by its steps.
fn mark_hissing_runs(samples: [i16], edit states: [State], rate: SampleRate) {
  require states.size == samples.size
  claim only_adds(old states, states, :dropout)

  side = samples_in(side_ms, rate)

  // The lull at the end of a pitch period can be as long as the shortest frozen run.
  shortest = 2 * min_length(rate)
  var resume_at: Size = side, rough_tolerance = 0
  for at in 1..samples.size - shortest {
    // A mean that's taken now and then rules out most places, before a median has to be found.
    if at % shortest == 0 {
      rough_tolerance = mean_step(side_before(samples, at, rate)) / hiss_divisor
    }

    if at < resume_at or rough_tolerance < min_lively_step { continue }
    if steady_run(samples[..at + shortest], at, rough_tolerance).size() < shortest { continue }

    tolerance = median_step(side_before(samples, at, rate)) / hiss_divisor
    run = steady_run(samples, at, tolerance)
    if tolerance < min_lively_step or run.size() < shortest { continue }

    resume_at = run.end
    if is_hissing(samples, run, rate)
        and states[run.start..run.end].all(state => state == :intact) {
      mark_span(edit states, run, :dropout)
    }
  }
}

fn is_hissing(samples: [i16], run: Span, rate: SampleRate) -> Bool {
  require run.start > 0, run.is_within(samples.size)

  if run.end == samples.size { return false }
  var step = min(
    median_step(side_before(samples, run.start, rate)),
    median_step(side_after(samples, run.end, rate)),
  )

  // A pause may lie between two bursts of noise, or a word that fades and one that starts
  // sharply. So what's as long as a pause needs loud sound well into both sides, and no fade.
  if run.size() >= samples_in(min_pause_ms, rate) {
    side = samples_in(pause_side_ms, rate)
    before = samples[..run.start].last_items(side)
    if fade_ratio * final_step(before, rate) < mean_step(before) { return false }
    step = min(step, min(median_step(before), median_step(samples[run.end..].first_items(side))))
  }

  // A dropout is as quiet at its ends as in its middle, while a voice fades in and out.
  hiss = samples[run.start..run.end]
  parts = [hiss, hiss.first_items(min_length(rate)), hiss.last_items(min_length(rate))]
  grain = smallest_step(hiss) else return false
  is_quiet = parts.all(part => step >= min_hiss_contrast * max(mean_step(part), grain))

  // The crest of a slow wave is quiet too, but the wave glides in and out of it.
  is_quiet
    and max(step_to(samples, run.start), step_to(samples, run.end)) >= step
    and not Edge.before(samples[..run.start], hiss, rate).fades()
}
