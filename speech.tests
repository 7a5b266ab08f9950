// Synthetic speech for the tests, and a measure of how far a repair is from it.

import math { pi, tau }
import random
import ./durations { SampleRate }
import ./states { Span }

// One resonance of the mouth.
type Formant { feedback: F64, damping: F64, last: F64 = 0.0, before_last: F64 = 0.0 }

fn Formant.new(hertz: F64, bandwidth: F64, rate: SampleRate) -> Formant {
  radius = (-pi * bandwidth / F64(rate)).exp()
  Formant { feedback: 2.0 * radius * (tau * hertz / F64(rate)).cos(), damping: radius * radius }
}

fn Formant.filter(edit self, input: F64) -> F64 {
  output = input + @feedback * @last - @damping * @before_last
  (@last, @before_last) = (output, @last)
  output
}

// The slope of the airflow through the vocal folds, which snap shut once in each period.
fn glottal_pulse(phase: F64) -> F64 {
  open = phase / 0.6
  if open < 1.0 { 2.0 * open - 3.0 * open * open } else { 0.0 }
}

fn scaled_to(sound: [F64], peak: F64) -> List<F64> {
  largest = sound.map(value => value.abs()).max() else return []
  sound.map(value => value * peak / largest)
}

// A vowel whose pitch wavers. The seed chooses the voice and the vowel.
fn voiced(
  size: Size,
  rate: SampleRate,
  seed: Int,
  peak: F64,
  is_bright: Bool = false,
) -> List<F64> {
  var rng = random.new(seed)
  pitch = 90.0 + 150.0 * rng.float()
  var formants: List<Formant> = [
    Formant(300.0 + 450.0 * rng.float(), 80.0, rate),
    Formant(1000.0 + 1100.0 * rng.float(), 110.0, rate),
    Formant(2400.0 + 500.0 * rng.float(), 160.0, rate),
    Formant(3500.0, 250.0, rate),
  ]

  // Higher resonances lift each pulse well above the noise, where it's easily taken for a click.
  if is_bright {
    for hertz in 4500..min(rate / 2, 9000) by 1000 {
      formants.push(Formant(F64(hertz), 500.0, rate))
    }
  }

  var sound = List<F64>(), phase = 0.0, jitter = 1.0
  for _ in 0..size {
    phase += jitter * pitch / F64(rate)
    if phase >= 1.0 { (phase, jitter) = (phase - 1.0, 1.0 + 0.005 * rng.normal()) }
    var value = glottal_pulse(phase) + 0.02 * rng.normal()
    for edit formant in formants { value = formant.filter(value) }
    sound.push(value)
  }

  scaled_to(sound, peak)
}

// A hiss, as in "s".
fn fricative(size: Size, rate: SampleRate, seed: Int) -> List<F64> {
  var rng = random.new(seed), formant = Formant(min(5000.0, 0.4 * F64(rate)), 1500.0, rate)
  scaled_to(List.filled_by(size, _ => formant.filter(rng.normal())), 3000.0)
}

// Fades a sound in and out over `edge` samples.
fn faded(sound: [F64], edge: Size) -> List<F64> {
  List.filled_by(sound.size, i => sound[i] * min(F64(min(i, sound.size - i)) / F64(edge), 1.0))
}

// Adds a recorder's own noise, and rounds to samples.
fn recorded(sound: [F64], seed: Int) -> List<i16> {
  var rng = random.stream(seed, 1)
  sound.map(value => rounded(value + 6.0 * rng.normal()))
}

// A fifth of a second from the middle of a vowel.
pub fn vowel(rate: SampleRate, seed: Int, peak: F64 = 12_000.0) -> List<i16> {
  recorded(voiced(rate / 4, rate, seed, peak).last_items(rate / 5), seed)
}

// A fifth of a second from the middle of an "s".
pub fn sibilant(rate: SampleRate, seed: Int) -> List<i16> {
  recorded(fricative(rate / 5, rate, seed), seed)
}

// Something like "sa, ta" between pauses, which lasts about two thirds of a second.
pub fn phrase(rate: SampleRate, seed: Int) -> List<i16> {
  pause = List.filled(rate / 16, 0.0)
  hiss = fricative(rate / 12, rate, seed)
  burst = List.filled_by(rate / 30, i => hiss[i] * (-80.0 * F64(i) / F64(rate)).exp())
  loud = faded(voiced(rate / 6, rate, seed, 20_000.0, is_bright: true), rate / 100)
  soft = faded(voiced(rate / 6, rate, seed + 1000, 5000.0), rate / 200)
  recorded(pause + faded(hiss, rate / 100) + loud + pause + burst + soft + pause, seed)
}

// Four vowels or hisses of any length and strength, with pauses between them and no noise. Each
// fades in and out over 5 to 20 ms.
pub fn words(rate: SampleRate, seed: Int) -> List<i16> {
  var sound = List.filled(rate / 20, 0.0), rng = random.stream(seed, 2)
  for _ in 0..4 {
    (size, voice, gain) = (rng.between(rate / 25, rate / 5), rng.below(100_000), 0.15 + rng.float())
    word = if rng.chance(0.35) {
      scaled_to(fricative(size, rate, voice), 6000.0 * gain)
    } else {
      voiced(size + rate / 20, rate, voice, 18_000.0 * gain, is_bright: rng.chance(0.5))
    }

    sound += faded(word.last_items(size), rng.between(rate / 200, rate / 50))
    sound.grow_by(rng.between(rate / 200, rate / 10), 0.0)
  }

  sound.map(value => rounded(value))
}

// Half a second of a pitch and two of its harmonics, with no noise at all. It's much smoother than
// a vowel.
pub fn hum(rate: SampleRate, pitch: F64) -> List<i16> {
  List.filled_by(rate / 2, i => {
    angle = pitch * tau * F64(i) / F64(rate)
    rounded(6000.0 * angle.sin() + 3000.0 * (3.0 * angle).sin() + 1500.0 * (5.0 * angle).sin())
  })
}

// A quarter of a second at 48 kHz of a vowel whose pulses leap up within three samples, or with
// `is_soft` swell for a millisecond. Each has died away before the next.
pub fn pulses(is_soft: Bool = false) -> List<i16> {
  voice = List.filled_by(12_000, i => {
    (age, fade) = (F64(i % 500), F64(min(i - 2000, 10_000 - i).clamp(0, 960)) / 960.0)
    angle = tau * age / 48_000.0
    ring = 14_000.0 * (700.0 * angle).sin()
      + 8000.0 * (2000.0 * angle).sin()
      + 4000.0 * (2600.0 * angle).sin()
    rounded(ring * (-age / 60.0).exp() * (if is_soft { age / 60.0 } else { 1.0 }) * fade)
  })

  with_hiss(voice, 20)
}

fn rounded(value: F64) -> i16 { i16(value.round().to_int() else panic("not finite")) }

// Silences `pause`, with a straight fade of `fade` samples on each side.
pub fn with_pause(samples: [i16], pause: Span, fade: Size) -> List<i16> {
  List.filled_by(samples.size, i => {
    distance = max(pause.start - i, i - pause.end).clamp(0, fade)
    rounded(F64(samples[i]) * F64(distance) / F64(fade))
  })
}

// Adds hiss that's spread evenly from `-peak` to `peak`.
pub fn with_hiss(samples: [i16], peak: Int) -> List<i16> {
  var hissing = copy samples, state = 1
  for edit sample in hissing {
    state = 48_271 * state % 2_147_483_647
    sample += i16(state % (2 * peak + 1) - peak)
  }

  hissing
}

// Adds a constant to every sample, as some recorders do.
pub fn with_offset(samples: [i16], offset: i16) -> List<i16> {
  samples.map(sample => sample + offset)
}

// Adds a click of `length` samples, each of which is off by between a half and all of `height`.
pub fn add_click(edit samples: [i16], start: Size, length: Size, height: Int) {
  var rng = random.new(start)
  for edit sample in samples[start..start + length] {
    error = rng.between(height / 2, height) * (if rng.chance(0.5) { 1 } else { -1 })
    sample = i16((sample + error).clamp(-32_768, 32_767))
  }
}

// Adds noise of the given root-mean-square level to `burst`, and clips it at full scale.
pub fn add_noise(edit samples: [i16], burst: Span, level: F64) {
  var rng = random.new(burst.start)
  for edit sample in samples[burst.start..burst.end] {
    sample = rounded((F64(sample) + level * rng.normal()).clamp(-32_768.0, 32_767.0))
  }
}

// Adds a leap of `height` at `start`, which then shrinks by a factor of e every `decay` samples.
pub fn with_thump(samples: [i16], start: Size, height: F64, decay: F64) -> List<i16> {
  List.filled_by(samples.size, i => {
    thump = if i < start { 0.0 } else { height * (F64(start - i) / decay).exp() }
    samples[i] + rounded(thump)
  })
}

// Rounds to 8 bits.
pub fn coarse(samples: [i16]) -> List<i16> { samples.map(sample => sample / 256 * 256) }

pub fn clipped(samples: [i16], level: i16) -> List<i16> {
  samples.map(sample => sample.clamp(-level, level))
}

// Returns how many decibels nearer to the original `mended` is than `damaged` was.
pub fn improvement(original: [i16], damaged: [i16], mended: [i16]) -> F64 {
  10.0 * (squared_distance(original, damaged) / squared_distance(original, mended)).log10()
}

fn squared_distance(a: [i16], b: [i16]) -> F64 {
  var total = 0.0
  for i, sample in a { total += (F64(sample) - F64(b[i])).powi(2) }
  total
}
