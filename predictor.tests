import random

// Noise through a resonance, in which each sample is 1.6 times the last, less 0.8 times the one
// before that, plus something new.
fn resonance(size: Size) -> List<F64> {
  var rng = random.new(1)
  var sound: List<F64> = [0.0, 0.0]
  for i in 2..size {
    sound.push(1.6 * sound[i - 1] - 0.8 * sound[i - 2] + 100.0 * rng.normal())
  }

  sound
}

fn learn_all(sound: [F64], max_order: Size) -> Predictor {
  Predictor.learn(sound, [Span { start: 0, end: sound.size }], max_order)
}

test "it learns the rule that made the sound" {
  weights = learn_all(resonance(4000), 3).weights
  expect weights.size == 4
  for i, expected in [1.0, -1.6, 0.8, 0.0] { expect (weights[i] - expected).abs() < 0.05 }
}

test "samples outside the spans teach it nothing" {
  spans = [Span { start: 0, end: 200 }, Span { start: 220, end: 400 }]
  var damaged = resonance(400)
  damaged[200..220].fill(30_000.0)
  expect Predictor.learn(damaged, spans, 8).weights
    == Predictor.learn(resonance(400), spans, 8).weights
}

test "a short passage gets a low order" {
  expect learn_all(resonance(30), 32).order() == 10
  expect learn_all([], 32).order() == 0
}

test "silence predicts silence" {
  expect learn_all(List.filled(50, 0.0), 2).weights == [1.0, 0.0, 0.0]
}

test "errors look backward and forward" {
  predictor = Predictor { weights: [1.0, -0.5] }
  expect predictor.forward_errors([2.0, 4.0, 8.0]) == [2.0, 3.0, 6.0]
  expect predictor.backward_errors([2.0, 4.0, 8.0]) == [0.0, 0.0, 8.0]
  expect predictor.forward_errors([]).is_empty()
}

test "any samples give finite weights" (samples: List<i16>) {
  expect learn_all(samples.map(sample => F64(sample)), 16).weights.all(weight => weight.is_finite())
}
