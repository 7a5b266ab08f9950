// Tests that a repair spares the sound around the damage, and that the list doesn't mislead.

import ./mend { Damage, Settings, default_settings, repair }
import ./marks { SampleRate }
import ./speech

// Returns the list and the samples.
fn mended(
  recorded: [i16],
  rate: SampleRate = 48_000,
  clip_level: Int? = none,
) -> (List<Damage>, List<i16>) {
  var samples = copy recorded
  report = repair(edit samples, Settings { ..default_settings(rate), clip_level })
  (report, samples)
}

test "a vowel of separate pulses has nothing listed" {
  expect mended(speech.pulses(is_soft: each(false, true))).0 == []
}

test "a small click just before a pulse is made smaller" {
  (height, decibels) = each((i16(500), 0.0), (i16(1000), 10.0))
  original = speech.pulses(is_soft: true)
  var damaged = copy original
  damaged[5970] += height
  expect speech.improvement(original, damaged, mended(damaged).1) > decibels
}
