import math
import random
import ./speech

// Spoils a gap in a vowel, and returns how many decibels below the vowel its estimate's error is.
// The gap's own level would be no yardstick, since it may fall where the wave crosses zero.
fn accuracy(rate: SampleRate, seed: Int, gap: Span) -> F64 {
  original = speech.vowel(rate, seed)
  var damaged = copy original, states = List.filled(original.size, State.intact)
  damaged[gap.start..gap.end].fill(30_000)
  states[gap.start..gap.end].fill(:dropout)

  values = estimate(damaged, states, gap, gap.size(), rate) else panic("there's no estimate")
  errors = List.filled_by(gap.size(), i => values[i] - F64(original[gap.start + i]))
  10.0 * (mean_power(original.map(sample => F64(sample))) / mean_power(errors)).log10()
}

fn mean_power(sound: [F64]) -> F64 { math.dot(sound, sound) / F64(sound.size) }

test "a gap of a millisecond in a vowel is rebuilt closely" {
  // At a low rate, more of each sample is breath noise that nothing could predict.
  (rate, decibels) = each((8_000, 9.0), (16_000, 15.0), (48_000, 25.0))
  gap = Span { start: rate / 10, end: rate / 10 + rate / 1000 }
  expect accuracy(rate, each(0..4), gap) > decibels
}

test "a gap of a whole pitch period is rebuilt from the periods around it" {
  expect accuracy(16_000, each(0..4), Span { start: 1600, end: 1760 }) > 8.0
}

test "a gap at either end is rebuilt from one side" {
  start: Size = each(0, 3196)
  expect accuracy(16_000, each(0..4), Span { start, end: start + 4 }) > 6.0
}

test "there's no estimate without enough sound to learn from" {
  states: List<State> = [:intact, :intact, :click, :intact]
  expect estimate([1, 2, 900, 4], states, Span { start: 2, end: 3 }, 1, 8_000) is none
}

test "the solver doesn't give up on sounds that are perfectly predictable" {
  rate: SampleRate = each(8_000, 48_000, 384_000)
  (turn, height) = (each(0.0, 0.001, 0.1, math.pi), each(0.0, 1.0, 32_767.0))
  samples = List.filled_by(4000, i => i16((height * (turn * F64(i)).cos()).to_int_clamped()))
  start: Size = each(0, 2000)
  gap = Span { start, end: start + 80 }
  var states = List.filled(samples.size, State.intact)
  states[gap.start..gap.end].fill(:dropout)
  expect estimate(samples, states, gap, gap.size(), rate) is not none
}

// Returns how much higher a gap's estimate is, on average, when the vowel around it has an offset.
fn carried(offset: i16, rate: SampleRate, seed: Int, gap: Span) -> F64 {
  vowel = speech.vowel(rate, seed)
  var states = List.filled(vowel.size, State.intact)
  states[gap.start..gap.end].fill(:dropout)
  totals = [vowel, speech.with_offset(vowel, offset)].map(samples => {
    math.sum(estimate(samples, states, gap, gap.size(), rate) else panic("there's no estimate"))
  })

  (totals[1] - totals[0]) / F64(gap.size())
}

test "a long gap at a high rate keeps the recorder's offset" {
  expect 900.0 < carried(1000, 192_000, 1, Span { start: 19_200, end: 21_000 }) < 1100.0
}

test "any gap keeps any offset, to within a hundredth of the vowel's peak" (seed: u16) {
  set_time_limit(120s)
  var rng = random.new(seed)
  rate: SampleRate = [8_000, 16_000, 48_000, 96_000][seed % 4]
  (offset, length) = (i16(rng.between(-1000, 1000)), rng.between(1, rate / 100))
  start = rng.below(rate / 5 - length)
  expect (carried(offset, rate, seed, Span { start, end: start + length }) - F64(offset)).abs()
    < 120.0
}
