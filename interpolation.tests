import random
import ./states { Span }

fn two_tones(size: Size) -> List<F64> {
  List.filled_by(size, i => 8000.0 * (0.07 * F64(i)).sin() + 3000.0 * (0.31 * F64(i)).cos())
}

test "a gap in two tones is filled to within a few steps" {
  original = two_tones(1000)
  spans = [Span { start: 0, end: 480 }, Span { start: 520, end: 1000 }]
  var sound = copy original
  sound[480..520].fill(30_000.0)

  interpolate(edit sound, List.filled_by(40, i => 480 + i), Predictor.learn(sound, spans, 64))
  for i, value in sound { expect (value - original[i]).abs() < 3.0 }
}

// The squared prediction error, straight from its definition, with silence all around the sound.
fn total_error(sound: [F64], weights: [F64]) -> F64 {
  var total = 0.0
  for at in 0..sound.size + weights.size {
    var error = 0.0
    for lag, weight in weights { error += weight * (sound.get(at - lag) else 0.0) }
    total += error * error
  }

  total
}

test "no other value in a hole fits better, and nothing else changes" (
  is_hole: [Bool; 40],
  seed: u8,
) {
  var rng = random.new(seed)
  original = two_tones(40).map(value => value + 500.0 * rng.normal())
  predictor = Predictor.learn(original, [Span { start: 0, end: 40 }], Int(seed % 7))
  var holes = List<Size>()
  for i in 0..40 {
    if is_hole[i] { holes.push(i) }
  }

  var sound = copy original
  interpolate(edit sound, holes, predictor)

  for i in 0..40 { expect is_hole[i] or sound[i] == original[i] }
  least = total_error(sound, predictor.weights)
  for hole in holes {
    for nudge in [-0.1, 0.1] {
      var other = copy sound
      other[hole] += nudge
      expect total_error(other, predictor.weights) > least
    }
  }
}

test "equations with no solution are refused" {
  expect factor([0, 1], [1.0, 2.0]) fails Unsolvable {}
}
