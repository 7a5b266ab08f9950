// Measures how lively a sound is by the steps between its samples, which a constant offset doesn't
// affect.

// The distance between two samples.
pub type Step = Int where 0 <= it <= 65_535

// Returns the step from the sample before `at` to the one at it, with its sign.
pub fn rise_to(samples: [i16], at: Size) -> Int {
  require 1 <= at < samples.size

  Int(samples[at]) - samples[at - 1]
}

// Returns the size of that step.
pub fn step_to(samples: [i16], at: Size) -> Step {
  require 1 <= at < samples.size

  rise_to(samples, at).abs()
}

// Returns 0 if there are no steps.
pub fn mean_step(samples: [i16]) -> Step {
  if samples.size < 2 { return 0 }
  var total: i128 = 0
  for at in 1..samples.size { total += step_to(samples, at) }

  Int(total / (samples.size - 1))
}

// Unlike the mean, this isn't raised by a click. Returns 0 if there are no steps.
pub fn median_step(samples: [i16]) -> Step {
  if samples.size < 2 { return 0 }
  steps = List.filled_by(samples.size - 1, i => step_to(samples, i + 1)).sorted()
  steps[steps.size / 2]
}

// Returns the smallest step that isn't 0, if there is one.
pub fn smallest_step(samples: [i16]) -> Step? {
  var smallest: Step? = none
  for at in 1..samples.size {
    step = step_to(samples, at)
    if step > 0 { smallest = min(step, smallest else step) }
  }

  smallest
}

// Returns 0 if there are no steps.
pub fn largest_step(samples: [i16]) -> Step {
  var largest: Step = 0
  for at in 1..samples.size { largest = max(largest, step_to(samples, at)) }
  largest
}

pub type Roughness = Int where 1 <= it <= 4 * 32_768

// The mean error of predicting each sample to continue in a straight line, and at least 1. That
// needs no learning, and it's small for a voice and large for noise.
pub fn roughness(samples: [i16]) -> Roughness {
  if samples.size < 3 { return 1 }
  var total: i128 = 0
  for at in 2..samples.size {
    total += (Int(samples[at]) - 2 * Int(samples[at - 1]) + samples[at - 2]).abs()
  }

  max(Int(total / (samples.size - 2)), 1)
}

// A voice is smoother than noise, even where it was cut in and out abruptly.
pub fn is_noise(samples: [i16]) -> Bool { roughness(samples) > mean_step(samples) }
