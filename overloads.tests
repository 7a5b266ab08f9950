import ./speech

// Whether a sound that's clipped at `level` keeps all its peaks, and gains no damage.
fn stays_clipped(sound: [i16], level: i16, rate: SampleRate) -> Bool {
  samples = speech.clipped(sound, level)
  peaks = samples.map(sample => if sample.abs() == level { State.clipped } else { :intact })
  var states = copy peaks
  mark_crackle(samples, edit states, rate)
  states == peaks
}

test "speech isn't crackle, however hard it's clipped" {
  rate: SampleRate = each(8_000, 16_000, 48_000)
  sound = List.filled_by(10, seed => speech.phrase(rate, seed)).flatten()
  expect stays_clipped(sound, each(1100, 2000, 12_000), rate)
}

test "a scrap of clipped voice between two dropouts isn't crackle" {
  silence = List.filled(200, i16(0))
  scrap = speech.vowel(16_000, each(0..20))[1000..1048].list()
  expect stays_clipped(silence + scrap + silence, 3000, 16_000)
}
