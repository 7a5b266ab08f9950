// Measures how loud a sound is.

import math

// Rounding to whole samples leaves about this much noise, so no sound counts as quieter.
pub const min_level = 0.4

// Returns the root-mean-square distance from `offset`.
pub fn level(samples: [i16], offset: F64 = 0.0) -> F64 {
  level_of(energy(samples, offset), samples.size)
}

// Returns the level of `size` samples whose squares add up to `total`.
pub fn level_of(total: F64, size: Size) -> F64 {
  if size == 0 { min_level } else { max((total / F64(size)).sqrt(), min_level) }
}

// Returns the sum of the squares, which is exact for up to eight million samples.
pub simd fn energy(samples: [i16], offset: F64 = 0.0) -> F64 {
  math.sum_of(samples, sample => (F64(sample) - offset) * (F64(sample) - offset))
}

// Returns 0 if there are no samples.
pub simd fn mean(samples: [i16]) -> F64 {
  if samples.is_empty() { return 0.0 }
  math.sum_of(samples, sample => F64(sample)) / F64(samples.size)
}
