import ./speech

fn covered(samples: [i16], rate: SampleRate) -> List<i16> {
  erased(samples, List.filled(samples.size, State.intact), rate)
}

test "a spike, a square, a decay or a burst of noise in hiss is covered" {
  var samples = speech.with_hiss(List.filled(2000, i16(0)), 20)
  match each(0..4) {
    0 => samples[1000] += 100
    1 => for edit sample in samples[1000..1100] { sample += 4000 }
    2 => samples = speech.with_thump(samples, 1000, 16_000.0, 15.0)
    else => speech.add_click(edit samples, 1000, 300, 4000)
  }

  expect covered(samples, 48_000).all(sample => sample.abs() < 60)
}

test "a millisecond of the voice between two gaps isn't a tick" {
  start: Size = 1000 + 16 * each(0..8)
  silence = List.filled(100, i16(0))
  samples = silence + speech.hum(16_000, 140.0)[start..start + 16] + silence
  expect covered(samples, 16_000) == samples
}

test "a voice has no ticks" {
  voice = each(speech.vowel(48_000, 1), speech.pulses())
  expect covered(voice, 48_000) == voice
}

test "a dip in a clipped top isn't a tick" {
  var samples = List.filled(200, i16(8000))
  samples[100] = 7000
  states = samples.map(sample => if sample == 8000 { State.clipped } else { :intact })
  expect erased(samples, states, 48_000) == samples
}
