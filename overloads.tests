import random
import ./answers { mended }
import ./mend { Settings, default_settings }
import ./speech

// Whether a sound that's clipped at `level` keeps all its peaks, and gains no damage.
fn stays_clipped(sound: [i16], level: i16, rate: SampleRate) -> Bool {
  samples = speech.clipped(sound, level)
  peaks = samples.map(sample => if sample.abs() == level { State.clipped } else { :intact })
  var states = copy peaks
  mark_noise_bursts(samples, edit states, rate)
  states == peaks
}

test "speech isn't a burst of noise, however hard it's clipped" {
  rate: SampleRate = each(8_000, 16_000, 48_000)
  sound = List.filled_by(10, seed => speech.phrase(rate, seed)).flatten()
  expect stays_clipped(sound, each(1100, 2000, 12_000), rate)
}

test "a scrap of clipped voice between two dropouts isn't a burst of noise" {
  silence = List.filled(200, i16(0))
  scrap = speech.vowel(16_000, each(0..20))[1000..1048].list()
  expect stays_clipped(silence + scrap + silence, 3000, 16_000)
}

test "a burst of noise that overloads the recorder is mended, and isn't kept as peaks" {
  original = speech.vowel(48_000, 1)
  var damaged = copy original
  speech.add_noise(edit damaged, Span { start: 5000, end: 5200 }, 40_000.0)

  (report, samples) = mended(damaged)
  expect speech.improvement(original, damaged, samples) > 20.0
  expect report.map(damage => (damage.kind, damage.outcome)) == [(:click, :mended)]
}

// At 8 kHz a loud voice is itself nearly as rough as noise, so README.md lists that as a gap.
test "a burst of noise is one click, however hard it overloads the recorder" (
  seed: u16,
  is_long: Bool,
) {
  var rng = random.new(seed)
  rate: SampleRate = [16_000, 44_100, 48_000][seed % 3]
  (shortest, longest) = if is_long { (rate / 80, rate / 15) } else { (rate / 1000, rate / 125) }
  start = rng.between(rate / 50, rate / 10)
  burst = Span { start, end: start + rng.between(shortest, longest) }
  original = speech.vowel(rate, seed, peak: 8000.0)
  var damaged = copy original
  speech.add_noise(edit damaged, burst, 25_000.0 + 50_000.0 * rng.float())

  clip_level = if rng.chance(0.5) { 30_000 } else { none }
  (report, samples) = mended(damaged, Settings { ..default_settings(rate), clip_level })
  expect report.map(damage => damage.kind) == [:click]
  if is_long {
    expect samples == damaged
  } else {
    expect speech.improvement(original, damaged, samples) > 10.0
  }
}
